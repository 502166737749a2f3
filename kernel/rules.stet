// The rules that a schedule is proved to keep. Nothing here is compiled.
//
// Many `proved require` lines use these, so they mustn't call ordinary code. AGENTS.md says why.

part rules/blocked, rules/choices, rules/promptness, rules/refusals
part rules/sizes, rules/sources, rules/waiting

import ./visit { Span, Visit }
import ./workload { Job, Machine, Refusal, Task }

// Every rule for a schedule is in one of these two lists. This one has the rules that can be seen
// in the visits alone, so a `Schedule` keeps them wherever it came from.
pub spec fn is_well_planned(visits: [Visit]) -> Bool {
  is_safe(visits)
    and loads_most_urgent_first(visits)
    and is_prompt(visits)
    and settles_its_ties(visits)
    and counts_loads_before_release(visits)
}

// This one has the rules that tie the visits to their workload, which a `Schedule` doesn't store.
pub spec fn is_schedule_of(visits: [Visit], machine: Machine, tasks: [Task], jobs: [Job]) -> Bool {
  all_fit(machine, tasks, jobs)
    and runs_each_once(visits, jobs)
    and all_take_their_time(visits, machine, tasks, jobs)
    and all_wait_for_their_sources(visits, jobs)
    and run_at_their_urgencies(visits, jobs)
    and skips_just_the_code_that_is_there(visits, tasks)
    and picks_its_halves(visits, tasks)
}

pub spec fn are_apart(a: Span, b: Span) -> Bool { a.end <= b.start or b.end <= a.start }

// A job is released, then becomes ready, then loads, then computes, then unloads.
pub spec fn keeps_its_order(visit: Visit) -> Bool {
  visit.release <= visit.ready <= visit.load.start < visit.load.end <= visit.compute.start
    and visit.compute.start < visit.compute.end <= visit.unload.start < visit.unload.end
}

// Two jobs never share the processor, the copy engine or a half.
pub spec fn take_turns(earlier: Visit, later: Visit) -> Bool {
  earlier.load.end <= later.load.start
    and earlier.compute.end <= later.compute.start
    and earlier.unload.end <= later.unload.start
    and are_apart(earlier.unload, later.load)
    and (earlier.half != later.half or earlier.unload.end <= later.load.start)
}

pub spec fn is_safe(visits: [Visit]) -> Bool {
  (every visit in visits { keeps_its_order(visit) })
    and (every j in 0..visits.size {
      every i in 0..j { take_turns(visits[i], visits[j]) }
    })
    and every j in 0..visits.size {
      // A job's results are out before the next job but one starts to load.
      every i in 0..j - 1 { visits[i].unload.end <= visits[j].load.start }
    }
}

// Each visit is for a different job, and gives that job's own task, priority and release.
pub spec fn are_of(visits: [Visit], jobs: [Job]) -> Bool {
  visits.all_distinct(visit => visit.job) and every visit in visits {
    jobs.get(visit.job) is some(job)
      and (visit.task, visit.priority, visit.release) == (job.task, job.priority, job.release)
  }
}

pub spec fn runs_each_once(visits: [Visit], jobs: [Job]) -> Bool {
  visits.size == jobs.size and are_of(visits, jobs) and every job in 0..jobs.size {
    any visit in visits { visit.job == job }
  }
}

// Whether a load was right to go ahead of a job that was still to be loaded.
pub spec fn may_pass(visit: Visit, urgency: Int, ready: Int) -> Bool {
  ready > visit.load.start or urgency >= visit.urgency
}

pub spec fn loads_most_urgent_first(visits: [Visit]) -> Bool {
  every j in 0..visits.size {
    every i in 0..j { may_pass(visits[i], visits[j].urgency, visits[j].ready) }
  }
}

// Each visit says how many loads started before its release. Those are the first ones.
pub spec fn counts_loads_before_release(visits: [Visit]) -> Bool {
  every visit in visits {
    visit.loads_before_release <= visits.size and every i, other in visits {
      (i < visit.loads_before_release) == (other.load.start < visit.release)
    }
  }
}

// Whether a job of one task can use the code that a job of the other left behind.
pub spec fn share_code(tasks: [Task], a: Size, b: Size) -> Bool {
  a == b
    or (tasks.get(a) is some(one)
      and tasks.get(b) is some(other)
      and one.code_name != ""
      and one.code_name == other.code_name
      and one.code == other.code)
}

// Whether the last of these visits to use a half left this task's code there.
pub spec fn left_code(visits: [Visit], tasks: [Task], half: Int, task: Size) -> Bool {
  any i in 0..visits.size {
    visits[i].half == half
      and share_code(tasks, visits[i].task, task)
      and every k in i + 1..visits.size { visits[k].half != half }
  }
}

pub spec fn skips_just_the_code_that_is_there(visits: [Visit], tasks: [Task]) -> Bool {
  every j, visit in visits {
    visit.skipped_code == left_code(visits[..j], tasks, visit.half, visit.task)
  }
}

// A copy lasts long enough for its setup and its bytes, and a tick less wouldn't do.
pub spec fn is_copy_of(machine: Machine, span: Span, bytes: Int) -> Bool {
  moving = span.end - span.start - machine.setup_ticks
  moving * machine.bytes_per_tick >= bytes
    and (span.end - span.start == 1 or (moving - 1) * machine.bytes_per_tick < bytes)
}

pub spec fn takes_its_time(visit: Visit, machine: Machine, task: Task, input_size: Int) -> Bool {
  code_size = if visit.skipped_code { 0 } else { task.code.size }
  is_copy_of(machine, visit.load, code_size + input_size)
    and visit.compute.end - visit.compute.start == task.compute_ticks
    and is_copy_of(machine, visit.unload, task.output_size)
}

pub spec fn all_take_their_time(
  visits: [Visit],
  machine: Machine,
  tasks: [Task],
  jobs: [Job],
) -> Bool {
  every visit in visits {
    jobs.get(visit.job) is some(job)
      and tasks.get(job.task) is some(task)
      and takes_its_time(visit, machine, task, input_size_of(tasks, jobs, job))
  }
}
