#!/bin/sh
# A recorder that mustn't crash says `must not panic` or `must only panic explicitly`. This checks
# that such a program can use all of the package with no proof steps, whatever its workload is and
# wherever it gets a job's number from.
set -eu
. test/support/caller.sh

# Writes a program that starts with this line, and gives the `record` that's on standard input a
# workload that the prover knows nothing about.
program() {
  cat >src/main.stet <<STET
$1

import lab/overlap { Job, Machine, Schedule, Task }

fn print_visit(schedule: Schedule, job: Size) {
  require job < schedule.visits.size

  Console.print("ready at {schedule.visit(job).ready}, urgency {schedule.visit(job).urgency}")
  Console.print("took {schedule.visit(job).response_ticks()}")
  Console.print("blocked for {schedule.blocking(job).total()}")
}

$(cat)

fn main() {
  numbers = Env.args().filter_map(arg => Size.of(try arg.to_int()))
  [half_size, bus, setup_ticks, ..] = numbers else return
  machine = Machine { half_size, bytes_per_tick: bus + 1, setup_ticks }
  bytes = numbers.map(number => u8.wrap(number))
  tasks = numbers.chunks(3).filter_map(row => {
    [code_size, output_size, ticks] = row else return none
    code = bytes.first_items(code_size)
    Task { code, output_size, compute_ticks: ticks + 1, code_name: "{code_size}" }
  })

  jobs = numbers.chunks(5).filter_map(row => {
    [task, priority, release, input_size, source_count] = row else return none
    sources = numbers.last_items(source_count)
    Job { task, priority, release, input: bytes.first_items(input_size), sources }
  })

  Console.print("a half takes {machine.copy_ticks(half_size) else 0}")
  record(machine, tasks, jobs) catch problem { Log.line("{problem}") }
}
STET
}

for line in "must only panic explicitly" "must not panic"; do
  program "$line" <<'STET'
fn record(machine: Machine, tasks: [Task], jobs: [Job]) {
  schedule = Schedule.new(machine, tasks, jobs)
  for job in 0..jobs.size { print_visit(schedule, job) }
  for entry in schedule.processor_timeline() { Console.print("ran for {entry.span.ticks()}") }
  for entry in schedule.copy_timeline() { Console.print("copied for {entry.span.ticks()}") }
}
STET
  expect_release

  program "$line" <<'STET'
data NoSignal {}

fn print_job(report: overlap.Report, job: Size) {
  require job < report.schedule.visits.size

  Console.print("{report.result(job).size} bytes")
  print_visit(report.schedule, job)
}

fn record(machine: Machine, tasks: [Task], jobs: [Job]) {
  // This closure fails, keeps state and uses a port.
  var state: u8 = 0
  report = overlap.run(machine, tasks, jobs, (work, edit output) => {
    if work.input.is_empty() { fail NoSignal {} }
    Console.print("running {work.job}")
    for sample in work.input { state = state +% sample }
    for edit byte in output { byte = state }
  })

  for job in 0..jobs.size { print_job(report, job) }
  for job in 0..report.schedule.visits.size { print_job(report, job) }
  for visit in report.schedule.visits { print_job(report, visit.job) }
  for entry in report.schedule.processor_timeline() { print_job(report, entry.job) }
  for entry in report.schedule.copy_timeline() { print_job(report, entry.job) }

  for number, job in jobs {
    for i in 0..tasks[job.task].output_size { Console.print("{report.result(number)[i]}") }
  }

  planned = Schedule.new(machine, tasks, jobs)
  for job in 0..jobs.size { print_visit(planned, job) }
  for visit in planned.visits { print_job(report, visit.job) }
}
STET
  expect_release
done
