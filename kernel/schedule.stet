// The kernel's decisions for a whole workload, and the ways to look at them.

import ./blocking { Blocking }
import ./planner
import ./rules
import ./timeline { Activity }
import ./visit { Visit }
import ./workload { Job, Machine, Refusal, Task }

pub type Schedule {
  pub readonly visits: List<Visit>,  // One for each job, in the order that they ran.
  positions: List<Size>,             // Where each job is in `visits`.
}
  claim @visits.all_distinct(visit => visit.job)
    and every visit in @visits { visit.job < @visits.size }
  claim rules.is_well_planned(@visits)
  claim @positions.size == @visits.size
    and every job, position in @positions { @visits.get(position)?.job == job }

// Works out the timing alone. It moves no bytes, and reads none but the code of tasks with names.
pub fn Schedule.new(machine: Machine, tasks: [Task], jobs: [Job]) -> Schedule fails Refusal {
  claim never panics
  claim terminates
  claim if succeeds { rules.is_schedule_of(result.visits, machine, tasks, jobs) }
  claim if fails refusal { rules.justifies(refusal, machine, tasks, jobs) }

  visits = planner.plan(machine, tasks, jobs)
  var positions = List<Size>.filled(jobs.size, 0)
  for position, visit in visits {
    invariant positions.size == jobs.size
      and every i in 0..position { positions[visits[i].job] == i }

    positions[visit.job] = position
  }

  Schedule { visits, positions }
}

// What happened to the job at this position in the list of jobs.
pub fn Schedule.visit(self, job: Size) -> Visit {
  require job < @visits.size
  claim never panics
  claim result.job == job and @visits.has(result)

  @visits[@positions[job]]
}

// How long less urgent jobs kept the job at this position in the list of jobs waiting.
pub fn Schedule.blocking(self, job: Size) -> Blocking {
  require job < @visits.size

  spec own = @visit(job)

  claim never panics
  claim result.before_load == rules.copy_blocking(@visits, own.urgency, own.ready, own.load.start)
  claim result.before_compute
    == rules.compute_blocking(@visits, own.urgency, own.load.end, own.compute.start)
  claim result.before_unload
    == rules.copy_blocking(@visits, own.urgency, own.compute.end, own.unload.start)

  blocking.suffered_by(@visits, @positions[job])
}

// What the processor did, in order of time.
pub fn Schedule.processor_timeline(self) -> List<Activity> {
  claim never panics

  timeline.of_processor(@visits)
}

// The copy engine's loads and unloads, in order of time.
pub fn Schedule.copy_timeline(self) -> List<Activity> {
  claim never panics

  timeline.of_copy_engine(@visits)
}
