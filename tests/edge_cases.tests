// Worked examples at the edges of the rules, and where several of them meet.

import overlap { Blocking, Job, Machine, Schedule, Task }
import ./helpers { job, refusal_of, shown }

const machine = Machine { half_size: 32, bytes_per_tick: 1 }
const a = 0
const b = 1
const c = 2

const tasks: List<Task> = [
  Task { code: "aa", output_size: 2, compute_ticks: 4 },
  Task { code: "b", output_size: 1, compute_ticks: 9 },
]

test "a run of nothing succeeds, and never calls the program" {
  schedule = overlap.run(machine, [], [], (_, edit _) => panic("a job ran")).schedule
  expect schedule.visits.is_empty()
  expect schedule.processor_timeline().is_empty() and schedule.copy_timeline().is_empty()
}

test "a task that can't fit is only refused once a job names it" {
  with_c = tasks + [Task { code: List.filled(40, u8(0)), output_size: 1, compute_ticks: 1 }]
  report = overlap.run(machine, with_c, [job(a)], (_, edit _) => {})
  expect report.schedule.visit(0).unload.end == 8
  expect refusal_of(machine, with_c, [job(a), job(c)])
    == "job 1 needs 41 bytes, but a half holds 32"
}

test "a chain that forks and joins runs at its last job's urgency" {
  schedule = Schedule.new(machine, tasks, [
    job(a, priority: 5),
    job(b, priority: 7, sources: [0]),
    job(a, priority: 6, sources: [0]),
    job(b, priority: 2, sources: [1, 2]),
  ])

  expect schedule.copy_timeline().map(entry => "{entry.phase} {entry.job} at {shown(entry.span)}")
    == [
      "load 0 at 0-2",
      "unload 0 at 6-8",
      "load 1 at 8-11",
      "load 2 at 11-13",
      "unload 1 at 20-21",
      "unload 2 at 24-26",
      "load 3 at 26-29",
      "unload 3 at 38-39",
    ]

  visits = List.filled_by(4, number => schedule.visit(number))
  expect visits.map(visit => visit.urgency) == [2, 2, 2, 2]
  expect visits.map(visit => Int(visit.half)) == [0, 1, 0, 1]
  expect visits.map(visit => visit.skipped_code) == [false, false, true, true]
}

test "a job that loaded while two readers waited for their source blocks them both" {
  reader = job(a, priority: 1, sources: [0])
  schedule =
    Schedule.new(machine, tasks, [job(a, priority: 1), reader, reader, job(b, priority: 5)])

  first = schedule.visit(1)
  expect (first.ready, shown(first.load)) == (8, "8-10")
  expect schedule.blocking(1) == Blocking { before_load: 0, before_compute: 5, before_unload: 0 }

  second = schedule.visit(2)
  expect (second.ready, shown(second.load), second.loads_before_release) == (8, "16-20", 0)
  expect schedule.blocking(2) == Blocking { before_load: 6, before_compute: 0, before_unload: 0 }
}

data Crashed { job: Int }

test "a failure stops a reader whose own source has run" {
  jobs = [job(a, priority: 5), job(a, priority: 1), job(b, priority: 1, sources: [1])]
  var ran = List<Size>()
  expect overlap.run(machine, tasks, jobs, (work, edit _) => {
    ran.push(work.job)
    if work.job == 0 { fail Crashed { job: work.job } }
  }) fails Crashed { job: 0 }

  expect ran == [1, 0]
}

test "a running total passes from each job to the next" {
  jobs = [
    job(b, priority: 5, input: [1]),
    job(b, priority: 5, input: [2], sources: [0]),
    job(b, priority: 5, input: [4], sources: [1]),
    job(b, priority: 0, sources: [2]),
  ]

  report = overlap.run(machine, tasks, jobs, (work, edit output) => {
    output[0] = u8(work.input.sum(byte => Int(byte)))
  })

  for number, total in [1, 3, 7, 7] { expect report.result(number) == [u8(total)] }
}

// The response and the blocking of an urgent job, if two other jobs' tasks have this code name.
fn urgent_figures(code_name: Str) -> (Int, Int) {
  p = Task { code: List.filled(20, u8(1)), output_size: 1, compute_ticks: 1, code_name }
  r = Task { code: [], output_size: 1, compute_ticks: 50 }
  s = Task { ..r, compute_ticks: 1 }
  schedule = Schedule.new(
    machine,
    [p, p, r, s],
    [
      job(0, priority: 9),
      job(1, priority: 9, release: 100),
      job(2, priority: 9, release: 100),
      job(3, priority: 0, release: 110),
    ],
  )

  (schedule.visit(3).response_ticks(), schedule.blocking(3).total())
}

test "saving a load can let a less urgent job start ahead of an urgent one" {
  expect urgent_figures("") == (13, 10)
  expect urgent_figures("shared") == (44, 41)
}
