// The choices that SPEC.md leaves open, as NOTES.md settles them.

part of rules

// Whether a load was right to go ahead of a ready job of equal urgency: the earlier release goes
// first, and then the earlier place in the list.
pub spec fn wins_a_tie(visit: Visit, job: Int, urgency: Int, release: Int, ready: Int) -> Bool {
  ready > visit.load.start
    or urgency != visit.urgency
    or visit.release < release
    or (visit.release == release and visit.job < job)
}

pub spec fn breaks_ties_by_arrival(visits: [Visit]) -> Bool {
  every j, later in visits {
    every i in 0..j {
      wins_a_tie(visits[i], later.job, later.urgency, later.release, later.ready)
    }
  }
}

// Whether the unload before this position's load was right to go ahead of a job that was still to
// be loaded. It has to be the more urgent, if that job was ready.
pub spec fn unload_may_pass(visits: [Visit], position: Int, urgency: Int, ready: Int) -> Bool {
  require 0 <= position < visits.size

  if position == 0 { return true }
  previous = visits[position - 1]
  visits[position].load.start < previous.unload.start
    or ready > previous.unload.start
    or previous.urgency < urgency
}

pub spec fn unloads_pass_only_less_urgent_loads(visits: [Visit]) -> Bool {
  every j, later in visits {
    every i in 0..=j { unload_may_pass(visits, i, later.urgency, later.ready) }
  }
}

// A load that starts just as the last job's unload could have is at least as urgent.
pub spec fn loads_pass_no_more_urgent_unload(visits: [Visit]) -> Bool {
  every i in 1..visits.size {
    previous = visits[i - 1]
    if max(previous.compute.end, room_at(visits, i)) == visits[i].load.start {
      visits[i].urgency <= previous.urgency
    }
  }
}

// A job follows the last one into its half just when that half is free and has its code.
pub spec fn picks_its_halves(visits: [Visit], tasks: [Task]) -> Bool {
  every i in 1..visits.size {
    previous = visits[i - 1]
    (visits[i].half == previous.half)
      == (previous.unload.end <= visits[i].load.start
        and share_code(tasks, previous.task, visits[i].task))
  }
}

pub spec fn settles_its_ties(visits: [Visit]) -> Bool {
  breaks_ties_by_arrival(visits)
    and unloads_pass_only_less_urgent_loads(visits)
    and loads_pass_no_more_urgent_unload(visits)
}
