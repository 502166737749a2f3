// Checks the rules in NOTES.md on the timelines that a caller gets, with no model to compare with.
// The model only says how urgent each job is.

import overlap { Activity, Phase, Schedule, Task }
import ./model { urgency_of }
import ./workloads { Workload, for_workloads }

// The one entry that a job has for this phase.
fn only(timeline: [Activity], job: Int, phase: Phase) -> Activity {
  [entry] = timeline.filter(entry => entry.job == job and entry.phase == phase)
    else panic("job {job} doesn't {phase} exactly once")
  entry
}

// When a job has been released, and the timeline shows that all its sources have been unloaded.
fn ready_at(work: Workload, copies: [Activity], number: Int) -> Int {
  job = work.jobs[number]
  var ready = job.release
  for source in job.sources { ready = max(ready, only(copies, source, :unload).span.end) }
  ready
}

test "every job loads, then computes, then unloads, once each and in one half" (seed: u32) {
  for_workloads(seed, work => {
    schedule = Schedule.new(work.machine, work.tasks, work.jobs)
    copies = schedule.copy_timeline()
    runs = schedule.processor_timeline()
    expect copies.size == 2 * work.jobs.size and runs.size == work.jobs.size
    for number, job in work.jobs {
      load = only(copies, number, :load)
      compute = only(runs, number, :compute)
      unload = only(copies, number, :unload)
      expect job.release <= ready_at(work, copies, number) <= load.span.start
      expect load.span.end <= compute.span.start and compute.span.end <= unload.span.start
      expect load.half == compute.half and compute.half == unload.half

      visit = schedule.visit(number)
      expect visit.ready == ready_at(work, copies, number)
      expect (load.span, compute.span, unload.span) == (visit.load, visit.compute, visit.unload)
    }
  })
}

test "each unit does one thing at a time, and never in the other's half" (seed: u32) {
  for_workloads(seed, work => {
    schedule = Schedule.new(work.machine, work.tasks, work.jobs)
    copies = schedule.copy_timeline()
    runs = schedule.processor_timeline()
    for timeline in [copies, runs] {
      for i in 1..timeline.size { expect timeline[i - 1].span.end <= timeline[i].span.start }
    }

    for transfer in copies {
      for run in runs.filter(run => run.half == transfer.half) {
        expect transfer.span.end <= run.span.start or run.span.end <= transfer.span.start
      }
    }
  })
}

test "a half's results go out before anything else comes in" (seed: u32) {
  for_workloads(seed, work => {
    var tenants: [Size?; 2] = [none, none]
    for transfer in Schedule.new(work.machine, work.tasks, work.jobs).copy_timeline() {
      is_load = transfer.phase == :load
      expect tenants[transfer.half] == if is_load { none } else { some(transfer.job) }
      tenants[transfer.half] = if is_load { transfer.job } else { none }
    }

    expect tenants.all(tenant => tenant is none)
  })
}

test "no load passes over a more urgent job that's ready" (seed: u32) {
  for_workloads(seed, work => {
    copies = Schedule.new(work.machine, work.tasks, work.jobs).copy_timeline()
    loads = copies.filter(transfer => transfer.phase == :load)
    for i, load in loads {
      for later in loads[i + 1..] {
        expect ready_at(work, copies, later.job) > load.span.start
          or urgency_of(work.jobs, later.job) >= urgency_of(work.jobs, load.job)
      }
    }
  })
}

test "at most two less urgent jobs compute while a ready job waits for its turn" (seed: u32) {
  for_workloads(seed, work => {
    schedule = Schedule.new(work.machine, work.tasks, work.jobs)
    runs = schedule.processor_timeline()
    for i, run in runs {
      urgency = urgency_of(work.jobs, run.job)
      ready = ready_at(work, schedule.copy_timeline(), run.job)
      blockers = runs[..i].count(earlier => {
        earlier.span.end > ready and urgency_of(work.jobs, earlier.job) > urgency
      })

      expect blockers <= 2
    }
  })
}

test "all of the most urgent job's waiting is blocking, and none of the least's" (seed: u32) {
  for_workloads(seed, work => {
    schedule = Schedule.new(work.machine, work.tasks, work.jobs)
    for visit in schedule.visits {
      working = visit.load.ticks() + visit.compute.ticks() + visit.unload.ticks()
      waiting = visit.response_ticks() - (visit.ready - visit.release) - working
      blocked = schedule.blocking(visit.job).total()
      expect 0 <= blocked <= waiting

      less_urgent = schedule.visits.count(other => other.urgency > visit.urgency)
      if less_urgent == 0 { expect blocked == 0 }
      if less_urgent == work.jobs.size - 1 { expect blocked == waiting }
    }
  })
}

test "names change nothing where no two tasks have the same one" (seed: u32) {
  for_workloads(seed, work => {
    unnamed = work.tasks.map(task => Task { ..task, code_name: "" })
    unique = List.filled_by(unnamed.size, n => Task { ..unnamed[n], code_name: "task {n}" })
    expect Schedule.new(work.machine, unique, work.jobs).visits
      == Schedule.new(work.machine, unnamed, work.jobs).visits
  })
}
