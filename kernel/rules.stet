// The rules that a schedule is proved to keep. Nothing here is compiled.

import ./visit { Span, Visit }
import ./workload { Job }

pub spec fn are_apart(a: Span, b: Span) -> Bool { a.end <= b.start or b.end <= a.start }

// A job is released, then loads, then computes, then unloads.
pub spec fn keeps_its_order(visit: Visit) -> Bool {
  visit.release <= visit.load.start < visit.load.end <= visit.compute.start
    and visit.compute.start < visit.compute.end <= visit.unload.start < visit.unload.end
}

// Two jobs never share the processor, the copy engine or a half.
pub spec fn take_turns(earlier: Visit, later: Visit) -> Bool {
  earlier.load.end <= later.load.start
    and earlier.compute.end <= later.compute.start
    and earlier.unload.end <= later.unload.start
    and are_apart(earlier.unload, later.load)
    and (earlier.half != later.half or earlier.unload.end <= later.load.start)
}

pub spec fn is_safe(visits: [Visit]) -> Bool {
  (every visit in visits { keeps_its_order(visit) })
    and (every j in 0..visits.size {
      every i in 0..j { take_turns(visits[i], visits[j]) }
    })
    and every j in 0..visits.size {
      // A job's results are out before the next job but one starts to load.
      every i in 0..j - 1 { visits[i].unload.end <= visits[j].load.start }
    }
}

// Each visit is for a different job, and gives that job's own task, priority and release.
pub spec fn are_of(visits: [Visit], jobs: [Job]) -> Bool {
  visits.all_distinct(visit => visit.job) and every visit in visits {
    jobs.get(visit.job) is some(job)
      and (visit.task, visit.priority, visit.release) == (job.task, job.priority, job.release)
  }
}

pub spec fn runs_each_once(visits: [Visit], jobs: [Job]) -> Bool {
  are_of(visits, jobs) and every job in 0..jobs.size {
    any visit in visits { visit.job == job }
  }
}

// Whether a load was right to go ahead of a job that was still to be loaded.
pub spec fn may_pass(visit: Visit, priority: Int, release: Int) -> Bool {
  release > visit.load.start or priority >= visit.priority
}

pub spec fn loads_most_urgent_first(visits: [Visit]) -> Bool {
  every j in 0..visits.size {
    every i in 0..j { may_pass(visits[i], visits[j].priority, visits[j].release) }
  }
}
