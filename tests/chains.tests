// The worked examples of jobs that read other jobs' results.

import overlap { BadSource, Blocking, Job, Machine, Report, Schedule, Task }
import ./helpers { job, phases, refusal_of, shown }

const machine = Machine { half_size: 16, bytes_per_tick: 1 }
const f = 0
const d = 1
const z = 2

const tasks: List<Task> = [
  Task { code: "ff", output_size: 4, compute_ticks: 10 },
  Task { code: "ddd", output_size: 1, compute_ticks: 5 },
  Task { code: "z", output_size: 0, compute_ticks: 3 },
]

// Runs the jobs, and returns the input that each one saw too. F writes 1, 2, 3, 4, and D writes 7.
fn run(jobs: [Job]) -> (Report, List<List<u8>>) {
  var seen = List.filled(jobs.size, List<u8>())
  report = overlap.run(machine, tasks, jobs, (work, edit output) => {
    seen[work.job] = work.input
    for i, edit byte in output {
      byte = if work.task == f { u8(i + 1) } else { 7 }
    }
  })

  (report, seen)
}

test "a reader loads its own input and its source's results, once those are in main memory" {
  (report, seen) = run([job(f, input: "abcd"), job(d, input: "\t", sources: [0])])
  expect phases(report.schedule.visit(0)) == "0-6 6-16 16-20"
  expect phases(report.schedule.visit(1)) == "20-28 28-33 33-34"

  reader = report.schedule.visit(1)
  expect (reader.ready, reader.half, reader.response_ticks()) == (20, 1, 34)
  expect report.schedule.blocking(1).total() == 0
  expect seen[1] == [9, 1, 2, 3, 4] and report.result(0) == [1, 2, 3, 4]
}

test "a reader that's released after its source's unload is ready at its release" {
  jobs = [job(f, input: "abcd"), job(d, release: 50, input: "\t", sources: [0])]
  reader = Schedule.new(machine, tasks, jobs).visit(1)
  expect (reader.ready, shown(reader.load), reader.response_ticks()) == (50, "50-58", 14)
}

test "pushing back a source's unload makes its reader ready later, but doesn't block it" {
  schedule = Schedule.new(machine, tasks, [
    job(f, input: "abcd"),
    job(d, input: "\t", sources: [0]),
    job(f, priority: 5, release: 14, input: "abcdefgh"),
  ])

  expect phases(schedule.visit(2)) == "14-24 24-34 36-40"
  expect shown(schedule.visit(0).unload) == "24-28" and schedule.blocking(0).total() == 8
  expect phases(schedule.visit(1)) == "28-36 36-41 41-42"
  expect (schedule.visit(1).ready, schedule.visit(1).half) == (28, 0)
  expect schedule.blocking(1).total() == 0
}

test "a whole chain is as urgent as its last reader, even before that's released" {
  schedule = Schedule.new(machine, tasks, [
    job(f, priority: 9),
    job(d, priority: 8, sources: [0]),
    job(z, priority: 1, release: 100, sources: [1]),
    job(d, priority: 5),
  ])

  visits = List.filled_by(4, number => schedule.visit(number))
  expect visits.map(visit => visit.urgency) == [1, 1, 1, 5]
  expect visits.map(visit => visit.priority) == [9, 8, 1, 5]
  expect visits.map(visit => shown(visit.load)) == ["0-2", "16-23", "100-102", "2-5"]
  expect shown(visits[3].unload) == "23-24"
}

test "results arrive in the order named, as often as they're named, and to every reader" {
  (report, seen) = run([job(f), job(d), job(d, sources: [1, 0, 1]), job(z, sources: [0])])
  schedule = report.schedule
  expect (schedule.visit(3).ready, shown(schedule.visit(3).load)) == (16, "16-21")
  expect seen[3] == [1, 2, 3, 4]
  expect shown(schedule.visit(1).unload) == "21-22"

  reader = schedule.visit(2)
  expect (reader.ready, shown(reader.load), reader.half) == (22, "22-28", 1) and reader.skipped_code
  expect seen[2] == [7, 1, 2, 3, 4, 7]
}

test "a source with no output still has to be unloaded first" {
  (report, seen) = run([job(z), job(d, sources: [0]), job(f, priority: 5)])
  expect phases(report.schedule.visit(0)) == "0-1 1-4 4-5"
  expect phases(report.schedule.visit(2)) == "1-3 4-14 14-18"
  expect phases(report.schedule.visit(1)) == "5-8 14-19 19-20"
  expect report.schedule.visit(1).ready == 5 and seen[1].is_empty()
  expect report.schedule.blocking(1)
    == Blocking { before_load: 0, before_compute: 6, before_unload: 0 }
}

test "a tie goes to the earlier release, and not to the job that was ready first" {
  schedule = Schedule.new(machine, tasks, [job(f), job(z, release: 14), job(d, sources: [0])])
  expect shown(schedule.visit(0).unload) == "12-16"
  expect (schedule.visit(1).ready, schedule.visit(2).ready) == (14, 16)
  expect (shown(schedule.visit(2).load), shown(schedule.visit(1).load)) == ("16-23", "23-24")
}

test "a reader has to fit in a half along with its sources' results" {
  just_fits = [job(f), job(d, input: "abcd", sources: [0, 0])]
  (report, _) = run(just_fits)
  expect shown(report.schedule.visit(1).load) == "16-31"
  expect refusal_of(machine, tasks, [job(f), job(d, input: "abcde", sources: [0, 0])])
    == "job 1 needs 17 bytes, but a half holds 16"
}

test "a reader is refused for its first bad source, ahead of its size" {
  input = List.filled(50, u8(0))
  jobs = [job(f), job(d, input: input, sources: [0, 1, 7])]
  expect refusal_of(machine, tasks, jobs) == "job 1 names source 1, which isn't an earlier job"
  expect Schedule.new(machine, tasks, jobs) fails :bad_source(BadSource { job: 1, source: 1 })
}
