// What an urgent reader does to other jobs, and the two remedies that the README gives.

import overlap { Job, Machine, Schedule, Task }
import ./helpers { job }

const machine = Machine { half_size: 64, bytes_per_tick: 1 }
const quick = 0
const slow = 1

const tasks: List<Task> = [
  Task { code: "", output_size: 1, compute_ticks: 1 },
  Task { code: "", output_size: 1, compute_ticks: 100 },
]

// The response and the blocking of an urgent job that comes after fifty slow ones. If there's a
// summary, it reads those fifty a billion ticks later.
fn urgent_figures(summary_priority: Int?) -> (Int, Int) {
  var jobs = List.filled(50, job(slow, priority: 9))
  jobs.push(job(quick, priority: 0, release: 5))
  if summary_priority is some(priority) {
    slow_jobs = List.filled_by(50, i => Size(i))
    jobs.push(job(quick, priority: priority, release: 1_000_000_000, sources: slow_jobs))
  }

  schedule = Schedule.new(machine, tasks, jobs)
  (schedule.visit(50).response_ticks(), schedule.blocking(50).total())
}

test "an urgent reader that's far off delays an unrelated job, and that isn't blocking" {
  expect urgent_figures(none) == (198, 195)
  expect urgent_figures(0) == (4998, 0)
}

test "a reader that's no more urgent than its sources doesn't hurry them" {
  expect urgent_figures(9) == (198, 195)
}

// The jobs, in the order that the program is called for them.
fn calls(jobs: [Job]) -> List<Size> {
  var ran = List<Size>()
  _ = overlap.run(machine, tasks, jobs, (work, edit _) => ran.push(work.job))
  ran
}

test "an urgent reader makes two windows of one task run out of order" {
  jobs = [job(quick, priority: 5), job(quick, priority: 5), job(quick, priority: 0, sources: [1])]
  expect calls(jobs) == [1, 0, 2]
}

test "a window that reads the last one runs after it" {
  jobs = [
    job(quick, priority: 5),
    job(quick, priority: 5, sources: [0]),
    job(quick, priority: 0, sources: [1]),
  ]
  expect calls(jobs) == [0, 1, 2]
}
