#!/bin/sh
# A job that doesn't exist never gets an answer. A strict program that asks for one is told which
# count to check, and any other panics.
set -eu
. test/support/recorder.sh

# Takes the program's first line, and what it reads from the report.
ask_for() {
  write_recorder "$1" 0 <<'STET'
  jobs = [Job { task: 0, priority: 0, release: 0, input: "in" }]
  report = overlap.run(machine, tasks, jobs, (_, edit _) => {})
  print_answer(report, Env.args().size)
STET

  cat >>src/main.stet <<STET

fn print_answer(report: overlap.Report, job: Size) { Console.print("{report.$2}") }
STET
}

for answer in "result(job).size" "schedule.visit(job).ready" "schedule.blocking(job).total()"; do
  ask_for "" "$answer"
  expect_release
  expect_output 0
  if out/main past-the-end >release.log 2>&1; then give_up "A missing job got an answer."; fi

  ask_for "must only panic explicitly" "$answer"
  expect_rejection "Can't prove \`job < report.schedule.visits.size\`"
done
