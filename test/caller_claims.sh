#!/bin/sh
# A program in another project can prove claims of its own from what the package promises.
set -eu
. test/support/caller.sh

cat >src/main.stet <<'STET'
import lab/overlap { Job, Machine, Report, Schedule, Task }

// One consequence of each rule that ties a schedule to its workload.
spec fn is_as_asked(schedule: Schedule, machine: Machine, tasks: [Task], jobs: [Job]) -> Bool {
  visits = schedule.visits
  visits.size == jobs.size
    and (every job in jobs {
      job.task < tasks.size and tasks[job.task].code.size <= machine.half_size
    })
    and (every visit in visits {
      (visit.task, visit.release) == (jobs[visit.job].task, jobs[visit.job].release)
        and visit.compute.end - visit.compute.start == tasks[visit.task].compute_ticks
        and visit.urgency <= jobs[visit.job].priority
        and every reader in visits {
          if jobs[reader.job].sources.has(visit.job) {
            visit.urgency <= reader.urgency and visit.unload.end <= reader.ready
          }
        }
    })
    and (every visit in visits {
      if every job in jobs { not job.sources.has(visit.job) } { visit.urgency == visit.priority }
    })
    and (visits.size == 0 or not visits[0].skipped_code)
    and every i in 1..visits.size {
      if visits[i].task == visits[i - 1].task and visits[i - 1].unload.end <= visits[i].load.start {
        visits[i].half == visits[i - 1].half
      }
    }
}

fn plan(machine: Machine, tasks: [Task], jobs: [Job]) -> Schedule {
  claim if succeeds { is_as_asked(result, machine, tasks, jobs) }
  claim if succeeds { every job in 0..jobs.size { result.visit(job).job == job } }

  // These hold of any schedule.
  claim if succeeds {
    every j, later in result.visits {
      every earlier in result.visits[..j] {
        earlier.compute.end <= later.compute.start
          and (later.ready > earlier.load.start or earlier.urgency <= later.urgency)
      }
    }
  }

  Schedule.new(machine, tasks, jobs)
}

fn record(machine: Machine, tasks: [Task], jobs: [Job]) -> Report {
  claim if succeeds { is_as_asked(result.schedule, machine, tasks, jobs) }
  claim if succeeds {
    every number, job in jobs { result.result(number).size == tasks[job.task].output_size }
  }

  overlap.run(machine, tasks, jobs, (_, edit output) => output.fill(1))
}

fn main() {
  machine = Machine { half_size: 8, bytes_per_tick: 1 }
  Console.print("{plan(machine, [], []).visits.size} {record(machine, [], []).schedule.visits.size}")
}
STET

expect_release
expect_output "0 0"
