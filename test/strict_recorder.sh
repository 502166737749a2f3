#!/bin/sh
# The worked examples of a recorder that mustn't crash, which runs two jobs and reads the report.
set -eu
. test/support/recorder.sh

# Takes a program's first line and its jobs. Releases a recorder that runs them, and then does what's
# on standard input.
release_recorder() {
  write_recorder "$1" 1 <<STET
  jobs = $2
  report = overlap.run(machine, tasks, jobs, (_, edit output) => output.fill(1))
$(cat)
STET

  expect_release
}

# Takes the same two arguments.
examples() {
  release_recorder "$1" "$2" <<'STET'
  for job in 0..report.schedule.visits.size {
    done = report.schedule.visit(job).unload.end
    Console.print("{report.result(job)[0]} {done} {report.schedule.blocking(job).total()}")
  }
STET
  expect_output "1 15 0
1 25 6" 5@0 1@4

  release_recorder "$1" "$2" <<'STET'
  for visit in report.schedule.visits {
    Console.print("{report.result(visit.job).map(byte => Int(byte))}")
  }
STET
  expect_output "[1]
[1]" 5@0 1@4

  release_recorder "$1" "$2" <<'STET'
  if Env.args().last()?.to_int() is some(job) and 0 <= job < report.schedule.visits.size {
    Console.print("{report.result(job)[0]}")
  } else {
    Console.print("no such job")
  }
STET
  expect_output "1" 5@0 1@4 1
  expect_output "no such job" 5@0 1@4 2

  release_recorder "$1" "$2" <<'STET'
  planned = overlap.Schedule.new(machine, tasks, jobs)
  for job in 0..report.schedule.visits.size {
    done = report.schedule.visit(job).unload.end
    Console.print("{report.result(job)[0]} {done} {report.schedule.blocking(job).total()}")
  }

  for job in 0..planned.visits.size { Console.print("{planned.visit(job).unload.end}") }
STET
  expect_output "1 15 0
1 25 6
15
25" 5@0 1@4
}

fixed='[
    Job { task: 0, priority: 5, release: 0, input: "abc" },
    Job { task: 0, priority: 1, release: 4, input: "abc" },
  ]'

# Each argument such as 5@0 is a job's priority and release.
given='Env.args().filter_map(arg => {
    word = arg.utf8_lossy()
    (priority, release) = word.cut_text("@")
    Job {
      task: 0,
      priority: try priority.to_int(),
      release: try overlap.Ticks.of(try release?.to_int()),
      input: "abc",
    }
  })'

for line in "must only panic explicitly" "must not panic"; do
  for jobs in "$fixed" "$given"; do examples "$line" "$jobs"; done
done
