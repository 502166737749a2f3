#!/bin/sh
# A recorder that mustn't crash says `must not panic`. This checks that such a program, in a project
# of its own, can read every figure of a schedule with no proof steps.
set -eu

package=$PWD
project=$(mktemp -d)
trap 'rm -rf "$project"' EXIT

stet new "$project" tool empty >/dev/null
cd "$project"
stet add "$package" lab/overlap >/dev/null
cat >src/main.stet <<'STET'
must not panic

import lab/overlap { Job, Machine, Schedule, Task }

fn print_figures(machine: Machine, tasks: [Task], jobs: [Job]) {
  schedule = Schedule.new(machine, tasks, jobs)
  for job in 0..jobs.size {
    Console.print("ready at {schedule.visit(job).ready}, urgency {schedule.visit(job).urgency}")
    Console.print("took {schedule.visit(job).response_ticks()}")
    Console.print("blocked for {schedule.blocking(job).total()}")
  }

  for entry in schedule.processor_timeline() { Console.print("ran for {entry.span.ticks()}") }
  for entry in schedule.copy_timeline() { Console.print("copied for {entry.span.ticks()}") }
}

fn main() {
  machine = Machine { half_size: 64, bytes_per_tick: 2 }
  tasks = [Task { code: [100], output_size: 1, compute_ticks: 10 }]
  jobs = Env.args().map(_ => Job { task: 0, priority: 0, release: 0, input: "in" })
  print_figures(machine, tasks, jobs)
}
STET

stet prove
