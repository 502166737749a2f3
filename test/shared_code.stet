// Runs a million jobs of 100,000 tasks that share their code, and then a million that share a
// megabyte of it. Either would take far too long if tasks were compared in pairs, or for each job.

import overlap { Job, Machine, Task }

const job_count = 1_000_000

// Each name is used by two neighboring tasks. The jobs go around the tasks in order, and each is
// released after the last has ended.
fn run_pairs(name_count: Size, code_size: Size, expected_loads: Size) {
  tasks = List.filled_by(2 * name_count, number => Task {
    code: List.filled(code_size, u8(number / 2 % 251)),
    output_size: 1 + number % 2,
    compute_ticks: 1,
    code_name: "detector {number / 2}",
  })

  jobs = List.filled_by(job_count, number => {
    Job { task: number % tasks.size, priority: 0, release: 3 * number, input: "" }
  })

  machine = Machine { half_size: code_size + 2, bytes_per_tick: code_size }
  report = overlap.run(machine, tasks, jobs, (work, edit output) => {
    output.fill(work.code[work.job % code_size])
  })

  for number, job in jobs {
    task = tasks[job.task]
    if report.result(number) != task.code[..task.output_size] {
      panic("job {number} has the wrong result")
    }
  }

  loads = report.schedule.visits.count(visit => not visit.skipped_code)
  if loads != expected_loads { panic("{loads} jobs loaded their code") }
}

fn main() {
  run_pairs(name_count: 50_000, code_size: 64, expected_loads: job_count / 2)
  run_pairs(name_count: 1, code_size: 1 << 20, expected_loads: 1)
}
