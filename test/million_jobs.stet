// Runs a million jobs, listed out of order and released faster than they can run, and checks every
// result.

import overlap { Job, Machine, Task }
import random

fn main() {
  var rng = random.new(7)
  signal = List.filled_by(4096, _ => u8(rng.below(256)))
  tasks = List.filled_by(5, n => Task { code: [u8(n)], output_size: 4, compute_ticks: 1 + n })
  var jobs = List<Job>()
  for _ in 0..1_000_000 {
    from = rng.below(signal.size - 4)
    jobs.push(Job {
      task: rng.below(tasks.size),
      priority: rng.below(1000),
      release: rng.below(2_000_000),
      input: signal[from..from + 4],
    })
  }

  machine = Machine { half_size: 9, bytes_per_tick: 4 }
  report = overlap.run(machine, tasks, jobs, (work, edit output) => {
    for i, byte in work.input { output[i] = byte ^ work.code[0] }
  })

  // Two less urgent jobs can go first, and a third can get to the copy engine before the unload.
  longest_load = 2
  longest_job = longest_load + 5 + 1
  for number, job in jobs {
    if report.result(number) != job.input.map(byte => byte ^ u8(job.task)) {
      panic("job {number} has the wrong result")
    }

    if report.schedule.blocking(number).total() > 2 * longest_job + longest_load {
      panic("job {number} was blocked for too long")
    }
  }
}
