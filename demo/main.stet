// A brain-signal recorder. An urgent spike detector shares the machine with a filter and a slow
// power estimate, and each job analyzes 16 samples of one signal. Then a chain of jobs decides
// whether to stimulate.

import overlap { Activity, Job, Machine, Report, Task, Work }

// An analysis's position here is its task's number.
table Analysis | letter: Char | priority: Int {
  spikes       | 'S'          | 0
  filter       | 'F'          | 1
  power        | 'P'          | 2
  detect       | 'D'          | 1
  decide       | 'X'          | 0
}

const machine = Machine { half_size: 64, bytes_per_tick: 8, setup_ticks: 1 }

// The "code" is a table that `analyze` reads: thresholds, filter taps and window weights.
const tasks: List<Task> = [
  Task { code: List.filled(16, 90), output_size: 1, compute_ticks: 6 },
  Task { code: [1, 2, 3, 4, 4, 3, 2, 1], output_size: 4, compute_ticks: 9 },
  Task { code: List.filled_by(16, i => u8(1 + min(i, 15 - i))), output_size: 1, compute_ticks: 14 },
  Task { code: List.filled(4, 30), output_size: 1, compute_ticks: 4 },
  Task { code: [2], output_size: 1, compute_ticks: 2 },
]

const signal: [u8] = [
  12, 15, 11, 18, 14, 120, 16, 13, 17, 12, 15, 19, 14, 11, 16, 13,
  15, 12, 110, 131, 17, 14, 12, 98, 16, 13, 18, 15, 11, 14, 17, 12,
]

fn job(analysis: Analysis, release: Size, from: Size) -> Job {
  Job { task: Int(analysis), priority: analysis.priority, release, input: signal[from..from + 16] }
}

// A later stage of a chain. It's released with its window, and waits for its sources by itself.
fn stage(analysis: Analysis, sources: [Size]) -> Job {
  Job { task: Int(analysis), priority: analysis.priority, release: 0, input: [], sources }
}

fn analyze(work: Work, edit output: [u8]) {
  match Analysis.all[work.task] {
    :spikes | :detect => for i, sample in work.input { output[0] += u8(Int(sample > work.code[i])) }
    :filter => for i, edit mean in output { mean = weighted_mean(work.input[2 * i..], work.code) }
    :power => output[0] = weighted_mean(work.input, work.code)
    :decide => output[0] = u8(Int(work.input[0] >= work.code[0]))
  }
}

fn weighted_mean(samples: [u8], weights: [u8]) -> u8 {
  var total = 0
  for i, weight in weights { total += Int(weight) * samples[i] }
  u8(total / weights.sum(weight => Int(weight)))
}

// Draws a tick as a character: a capital for a compute, a small letter for a load, and ^ for an
// unload.
fn draw(timeline: [Activity], half: Int, jobs: [Job]) -> Text {
  var row = ""
  for entry in timeline.filter(entry => entry.half == half) {
    letter = Analysis.all[jobs[entry.job].task].letter
    mark = match entry.phase {
      :load => letter.lower_ascii()
      :compute => letter
      :unload => '^'
    }

    row = row.pad_end(entry.span.start) + "{mark}".repeat(entry.span.ticks())
  }

  row
}

fn print_timelines(report: Report, jobs: [Job]) {
  ruler = List.filled_by(8, n => "{10 * n}".pad_end(10)).join("")
  Console.print("tick         {ruler.trim_end()}")
  for half in 0..2 {
    Console.print("half {half} copy  {draw(report.schedule.copy_timeline(), half, jobs)}")
    Console.print("       cpu   {draw(report.schedule.processor_timeline(), half, jobs)}")
  }
}

fn print_jobs(report: Report) {
  Console.print("job  task    urgency  release  ready  response  blocked  code     result")
  for visit in report.schedule.visits {
    cells = [
      "{visit.job}".pad_end(3),
      Analysis.all[visit.task].name.pad_end(6),
      "{visit.urgency}".pad_start(7),
      "{visit.release}".pad_start(7),
      "{visit.ready}".pad_start(5),
      "{visit.response_ticks()}".pad_start(8),
      "{report.schedule.blocking(visit.job).total()}".pad_start(7),
      if visit.skipped_code { "skipped" } else { "loaded " },
      "{report.result(visit.job).map(byte => Int(byte))}",
    ]

    Console.print(cells.join("  "))
  }
}

fn show(jobs: [Job]) {
  report = overlap.run(machine, tasks, jobs, analyze)
  print_timelines(report, jobs)
  Console.print("")
  print_jobs(report)
}

fn main() {
  show([
    job(:power, 0, 0),
    job(:filter, 1, 0),
    job(:filter, 2, 16),
    job(:spikes, 8, 0),
    job(:spikes, 44, 8),
    job(:spikes, 64, 16),
  ])

  Console.print(
    "\nA chain: filter a window, detect spikes in that, and decide whether to stimulate."
  )
  show([job(:filter, 0, 16), stage(:detect, [0]), stage(:decide, [1]), job(:power, 0, 16)])
}
