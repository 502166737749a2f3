// A simulated real-time kernel that splits fast local memory in two. One copy engine loads the next
// job and unloads the last in one half, while the processor computes in the other.

pub module

import ./kernel/blocking
import ./kernel/local_memory { call_program }
import ./kernel/rules
import ./kernel/runner
import ./kernel/schedule
import ./kernel/timeline
import ./kernel/visit
import ./kernel/workload

// What goes in.
pub type Ticks = workload.Ticks
pub type Positive = workload.Positive
pub type Machine = workload.Machine
pub type Task = workload.Task
pub type Job = workload.Job
pub type Refusal = workload.Refusal
pub type UnknownTask = workload.UnknownTask
pub type BadSource = workload.BadSource
pub type TooLarge = workload.TooLarge

// The timing. `Schedule.new` works it out without running any job.
pub type Schedule = schedule.Schedule
pub type Visit = visit.Visit
pub type Half = visit.Half
pub type Span = visit.Span
pub type Activity = timeline.Activity
pub type Phase = timeline.Phase
pub type Blocking = blocking.Blocking

// The bytes.
pub type Work = local_memory.Work
pub type Report = runner.Report

// Schedules the jobs, which may be in any order that puts sources before their readers, and runs
// each of them. `program` stands for the processor: it's called once for each job, and fills in an
// output that starts as zeros. If it fails, the run ends with its failure. A workload that's
// refused never reaches it.
pub fn run<E>(
  machine: Machine,
  tasks: [Task],
  jobs: [Job],
  program: fn(Work, edit [u8]) fails E,
) -> Report fails Refusal | E {
  // Callers look here for what they can rely on, so these repeat the claims of `Schedule.new` and
  // `runner.run`. The rules themselves are listed once, in the spec functions that they name.
  claim if succeeds {
    rules.is_schedule_of(result.schedule.visits, machine, tasks, jobs)
  }

  claim before call_program(work, output) { runner.starts_right(work, output, tasks, jobs) }
  claim if succeeds { runner.has_every_result(result, tasks, jobs) }
  claim if succeeds {
    Schedule.new(machine, tasks, jobs) returns planned and planned.visits == result.schedule.visits
  }

  claim if fails Refusal(refusal) {
    rules.justifies(refusal, machine, tasks, jobs) and call_program never called
  }

  runner.run(machine, tasks, jobs, program)
}
