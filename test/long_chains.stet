// Runs a million jobs in one chain, and then one job with 100,000 sources, and checks every result.

import overlap { Job, Machine, Task }

// Each job adds one to what the last wrote. They're released last first, and only the last is
// urgent.
fn run_one_chain(count: Size) {
  tasks = [Task { code: [1], output_size: 4, compute_ticks: 1 }]
  zero = List.filled(4, u8(0))
  var jobs = List<Job>()
  jobs.push(Job { task: 0, priority: count, release: count, input: zero })
  for number in 1..count {
    left = count - number
    jobs.push(Job { task: 0, priority: left, release: left, input: "", sources: [number - 1] })
  }

  machine = Machine { half_size: 9, bytes_per_tick: 5 }
  report = overlap.run(machine, tasks, jobs, (work, edit output) => {
    so_far = work.input.le32(0) else panic("job {work.job} has too little input")
    output.copy_from((so_far + 1).le_bytes())
  })

  for number in 0..count {
    if report.result(number).le32(0) != u32(number + 1) {
      panic("job {number} has the wrong result")
    }

    // Each of a job's three phases takes one tick.
    visit = report.schedule.visit(number)
    if (visit.ready, visit.urgency) != (count + 3 * number, 1) {
      panic("job {number} was ready at {visit.ready}, with urgency {visit.urgency}")
    }

    if report.schedule.blocking(number).total() != 0 { panic("job {number} was blocked") }
  }
}

// The sources run in the order of the list. The last job names them in the order given.
fn run_one_reader(sources: [Size]) {
  tasks = [1, 0].map(output_size => Task { code: [], output_size, compute_ticks: 1 })
  var jobs = List.filled(sources.size, Job { task: 0, priority: 5, release: 0, input: "" })
  jobs.push(Job { task: 1, priority: 0, release: 0, input: "", sources })

  var seen = List<u8>()
  machine = Machine { half_size: sources.size, bytes_per_tick: 1 }
  report = overlap.run(machine, tasks, jobs, (work, edit output) => {
    if work.task == 0 { output[0] = u8(work.job % 251) } else { seen.extend(work.input) }
  })

  if seen != sources.map(source => u8(source % 251)) { panic("the reader saw the wrong bytes") }
  if report.schedule.visit(sources.size).ready
      != report.schedule.visit(sources.size - 1).unload.end {
    panic("the reader was ready at the wrong time")
  }
}

fn main() {
  run_one_chain(1_000_000)

  sources = List<Size>.filled_by(100_000, number => number)
  run_one_reader(sources)
  run_one_reader(sources.reversed())
}
