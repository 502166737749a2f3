// Blocking as NOTES.md defines it: tick by tick, and against every other job.

part of rules

pub spec fn compute_is_blocked(visits: [Visit], urgency: Int, tick: Int) -> Bool {
  any other in visits { other.urgency > urgency and covers(other.compute, tick) }
}

// A copy waits for the job that's being copied or, if there's none, for the one on the processor.
pub spec fn copy_is_blocked(visits: [Visit], urgency: Int, tick: Int) -> Bool {
  if engine_is_busy(visits, tick) {
    any other in visits { other.urgency > urgency and is_copied(other, tick) }
  } else {
    compute_is_blocked(visits, urgency, tick)
  }
}

// How many of the ticks in `from..until` would block a job that's waiting to compute.
pub spec fn compute_blocking(visits: [Visit], urgency: Int, from: Int, until: Int) -> Int {
  range_list(from, until).count(tick => compute_is_blocked(visits, urgency, tick))
}

// The same, for a job that's waiting for a load or an unload.
pub spec fn copy_blocking(visits: [Visit], urgency: Int, from: Int, until: Int) -> Int {
  range_list(from, until).count(tick => copy_is_blocked(visits, urgency, tick))
}
