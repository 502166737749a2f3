#!/bin/sh
# A closure that really may panic is rejected under `must not panic`, and the package isn't blamed.
# `must only panic explicitly` allows it.
set -eu
. test/support/recorder.sh

# Takes the program's first line.
write_panicking() {
  write_recorder "$1" 1 <<'STET'
  input = Env.args().filter_map(arg => u8.of(try arg.to_int()))
  jobs = [
    Job { task: 0, priority: 5, release: 0, input },
    Job { task: 0, priority: 1, release: 4, input },
  ]

  report = overlap.run(machine, tasks, jobs, (work, edit output) => {
    if work.input.first() == 0 { panic("no signal") }
    output.fill(1)
  })

  for visit in report.schedule.visits {
    Console.print("{report.schedule.visit(visit.job).unload.end}")
  }
STET
}

write_panicking "must not panic"
expect_rejection "Can't prove that this \`panic\` is never reached"

write_panicking "must only panic explicitly"
expect_release
expect_output "15
25" 7 8 9
