#!/bin/sh
# A closure that really may panic is rejected under `must not panic`, and the package isn't blamed.
# `must only panic explicitly` allows it.
set -eu
. test/support/caller.sh

recorder() {
  cat >src/main.stet <<STET
$1

import lab/overlap { Job, Machine, Task }

fn main() {
  machine = Machine { half_size: 64, bytes_per_tick: 2, setup_ticks: 1 }
  tasks = [Task { code: [100], output_size: 1, compute_ticks: 10 }]
  input = Env.args().filter_map(arg => u8.of(try arg.to_int()))
  jobs = [
    Job { task: 0, priority: 5, release: 0, input },
    Job { task: 0, priority: 1, release: 4, input },
  ]

  report = overlap.run(machine, tasks, jobs, (work, edit output) => {
    if work.input.first() == 0 { panic("no signal") }
    output.fill(1)
  })

  for visit in report.schedule.visits {
    Console.print("{report.schedule.visit(visit.job).unload.end}")
  }
}
STET
}

recorder "must not panic"
expect_rejection "Can't prove that this \`panic\` is never reached"

recorder "must only panic explicitly"
expect_release
expect_output "15
25" 7 8 9
