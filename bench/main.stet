// Times the kernel on a recorder with 64 channels, first keeping up and then overloaded, when most
// of its jobs wait in the queue at once. The argument is the number of jobs.

import overlap { Job, Machine, Schedule, Task }
import random

const machine = Machine { half_size: 4096, bytes_per_tick: 64, setup_ticks: 2 }
const channels = 64
const window = 256

data BadCount {}

BadCount is Shown {
  fn text(self) -> Text { "give the number of jobs as the only argument" }
}

fn measure(label: Str, count: Size, ticks_apart: Int) {
  var rng = random.new(1)
  signal = List.filled_by(1 << 20, _ => u8(rng.below(256)))
  tasks = List.filled_by(8, n => {
    Task { code: List.filled(1024, u8(n)), output_size: 16, compute_ticks: 20 + 4 * n }
  })

  var jobs = List<Job>()
  for n in 0..count {
    from = n * window % signal.size
    task = rng.below(tasks.size)
    release = n / channels * channels * ticks_apart
    jobs.push(Job { task, priority: task, release, input: signal[from..from + window] })
  }

  started = Clock.monotonic()
  skipped = Schedule.new(machine, tasks, jobs).visits.count(visit => visit.skipped_code)
  scheduled = Clock.monotonic()
  report = overlap.run(machine, tasks, jobs, (work, edit output) => {
    output.copy_from(work.input[..output.size])
  })

  ran = Clock.monotonic()
  var worst = 0
  for job in 0..count { worst = max(worst, report.schedule.blocking(job).total()) }
  measured = Clock.monotonic()

  for number, job in jobs {
    if report.result(number) != job.input[..16] { panic("job {number} has the wrong result") }
  }

  Console.print("{label}: {count} jobs, {skipped} code loads skipped, worst blocking {worst} ticks")
  Console.print(
    "  schedule {scheduled - started}, run {ran - scheduled}, blocking {measured - ran}"
  )
}

fn main() {
  [argument] = Env.args() else fail BadCount {}
  count = Size.of(argument.to_int() else fail BadCount {}) else fail BadCount {}
  measure("keeping up", count, 40)
  measure("overloaded", count, 1)
}
