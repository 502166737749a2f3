// The worked examples of tasks that share their code by name.

import overlap { Job, Machine, Schedule, Task }
import ./helpers { job, phases, refusal_of, shown }

const machine = Machine { half_size: 16, bytes_per_tick: 1 }
const filter: List<u8> = [1, 2, 3, 4, 5, 6]
const s = 0
const l = 1
const d = 2

const named: List<Task> = [
  Task { code: filter, output_size: 1, compute_ticks: 4, code_name: "filter" },
  Task { code: filter, output_size: 3, compute_ticks: 10, code_name: "filter" },
  Task { code: [8, 9], output_size: 1, compute_ticks: 5 },
]

// What a job's program was given.
data Seen { task: Size = 0, code: List<u8> = [], input: List<u8> = [], output_size: Size = 0 }

// Runs the jobs, each of which writes 7, 8, 9 or as much of that as fits.
fn run(tasks: [Task], jobs: [Job]) -> (Schedule, List<Seen>) {
  var seen = List.filled(jobs.size, Seen {})
  report = overlap.run(machine, tasks, jobs, (work, edit output) => {
    seen[work.job] = Seen {
      task: work.task,
      code: work.code,
      input: work.input,
      output_size: output.size,
    }

    for i, edit byte in output { byte = u8(7 + i) }
  })

  (report.schedule, seen)
}

// Each load in order, with its half and what became of its code.
fn loads(schedule: Schedule) -> List<Text> {
  schedule.visits.map(visit => {
    code = if visit.skipped_code { "skipped" } else { "loaded" }
    "{shown(visit.load)} in {visit.half}, {code}"
  })
}

test "a job skips code that another task of its name left, and keeps its own task, size and time" {
  jobs = [job(s, input: "in"), job(l, release: 20, input: "in")]
  (schedule, seen) = run(named, jobs)
  expect loads(schedule) == ["0-8 in 0, loaded", "20-22 in 0, skipped"]
  expect phases(schedule.visit(0)) == "0-8 8-12 12-13"
  expect phases(schedule.visit(1)) == "20-22 22-32 32-35"
  expect schedule.visit(1).task == l
  expect seen[1] == Seen { task: l, code: filter, input: "in", output_size: 3 }
}

test "tasks with no names, empty names or different names each load their code" {
  unnamed = named.map(task => {
    Task { code: task.code, output_size: task.output_size, compute_ticks: task.compute_ticks }
  })

  empty = named.map(task => Task { ..task, code_name: "" })
  capital: List<Task> = [named[s], Task { ..named[l], code_name: "Filter" }]
  jobs = [job(s, input: "in"), job(l, release: 20, input: "in")]
  (schedule, _) = run(each(unnamed, empty, capital), jobs)
  expect loads(schedule) == ["0-8 in 0, loaded", "20-28 in 1, loaded"]
  expect phases(schedule.visit(1)) == "20-28 28-38 38-41"
}

test "each half has to load the named code once" {
  jobs = [job(s, input: "in"), job(l, input: "in"), job(l, input: "in"), job(s, input: "in")]
  (schedule, _) = run(named, jobs)
  expect schedule.visits.map(visit => visit.job) == [0, 1, 2, 3]
  expect loads(schedule)
    == ["0-8 in 0, loaded", "8-16 in 1, loaded", "17-19 in 0, skipped", "29-31 in 1, skipped"]
}

test "named code waits in its half while another task uses the other" {
  jobs = [job(s, input: "in"), job(d, release: 20, input: "in"), job(l, release: 40, input: "in")]
  (schedule, _) = run(named, jobs)
  expect loads(schedule) == ["0-8 in 0, loaded", "20-24 in 1, loaded", "40-42 in 0, skipped"]
}

test "named code that has been overwritten is loaded again" {
  jobs = [
    job(s, input: "in"),
    job(d, input: "in"),
    job(d, input: "in"),
    job(l, release: 40, input: "in"),
  ]
  (schedule, _) = run(named, jobs)
  expect loads(schedule)
    == ["0-8 in 0, loaded", "8-12 in 1, loaded", "13-17 in 0, loaded", "40-48 in 1, loaded"]
}

test "a reader skips the code that its source left" {
  jobs = [job(l, input: "in"), job(s, sources: [0])]
  (schedule, seen) = run(named, jobs)
  expect schedule.visit(1).ready == 21 and phases(schedule.visit(1)) == "21-24 24-28 28-29"
  expect loads(schedule)[1] == "21-24 in 0, skipped"
  expect seen[1].input == [7, 8, 9]
}

test "code counts toward fitting in a half, even if its load would be skipped" {
  jobs = [job(s, input: "in"), job(l, release: 20, input: "12345678")]
  expect refusal_of(machine, named, jobs) == "job 1 needs 17 bytes, but a half holds 16"
}

test "a job whose code is waiting doesn't go ahead of an earlier one" {
  jobs = [job(s, input: "in"), job(d, release: 20, input: "in"), job(l, release: 20, input: "in")]
  (schedule, _) = run(named, jobs)
  expect schedule.visits.map(visit => visit.job) == [0, 1, 2]
}

test "a job sees its own code, even if its task's name is also used for other bytes" {
  other = each<List<u8>>([1, 2, 3, 4, 5, 0], [1, 2, 3], [1, 2, 3, 4, 5, 6, 7], [])
  tasks = [Task { ..named[s], code: other }, named[s], named[l]]
  jobs = [
    job(0, input: "in"),
    job(1, release: 20, input: "in"),
    job(2, release: 40, input: "in"),
    job(0, release: 60, input: "in"),
  ]
  (schedule, seen) = run(tasks, jobs)
  expect seen.map(given => given.code) == [other, filter, filter, other]
  expect schedule.visits.map(visit => (Int(visit.half), visit.skipped_code))
    == [(0, false), (1, false), (1, true), (0, true)]
}
