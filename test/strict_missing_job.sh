#!/bin/sh
# A job that doesn't exist never gets an answer. A strict program that asks for one is told which
# count to check, and any other panics.
set -eu
. test/support/caller.sh

for answer in "result(job).size" "schedule.visit(job).ready" "schedule.blocking(job).total()"; do
  cat >program.txt <<STET
import lab/overlap { Job, Machine, Task }

fn print_answer(report: overlap.Report, job: Size) { Console.print("{report.$answer}") }

fn main() {
  machine = Machine { half_size: 64, bytes_per_tick: 2 }
  tasks = [Task { code: [100], output_size: 0, compute_ticks: 10 }]
  jobs = [Job { task: 0, priority: 0, release: 0, input: "in" }]
  report = overlap.run(machine, tasks, jobs, (_, edit _) => {})
  print_answer(report, Env.args().size)
}
STET

  cp program.txt src/main.stet
  expect_release
  expect_output 0
  if out/main past-the-end >release.log 2>&1; then give_up "A missing job got an answer."; fi

  { printf 'must only panic explicitly\n\n'; cat program.txt; } >src/main.stet
  expect_rejection "Can't prove \`job < report.schedule.visits.size\`"
done
