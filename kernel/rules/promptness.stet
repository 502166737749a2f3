// Each phase starts as soon as it can. These rules compare a visit with its neighbors, which suits
// the planner. proved.stet says what they come to on each tick.

part of rules

// When the load before this position's has ended, and the job before that has left its half.
pub spec fn room_at(visits: [Visit], position: Int) -> Int {
  require 0 <= position <= visits.size

  if position == 0 { return 0 }
  if position == 1 { return visits[0].load.end }
  max(visits[position - 1].load.end, visits[position - 2].unload.end)
}

pub spec fn computes_promptly(visits: [Visit], position: Int) -> Bool {
  require 0 <= position < visits.size

  visit = visits[position]
  processor_free = if position == 0 { 0 } else { visits[position - 1].compute.end }
  visit.compute.start == max(visit.load.end, processor_free)
}

// An unload only waits for the unload before it, and for a load that started no later than it
// could.
pub spec fn unloads_promptly(visits: [Visit], position: Int) -> Bool {
  require 0 <= position < visits.size

  visit = visits[position]
  earliest = max(visit.compute.end, room_at(visits, position + 1))
  if position + 1 < visits.size and visits[position + 1].load.start < visit.unload.start {
    next = visits[position + 1]
    next.load.start <= earliest and visit.unload.start == max(earliest, next.load.end)
  } else {
    visit.unload.start == earliest
  }
}

// Whether the load at this position started in good time, given a job that was still to be loaded.
// It may wait for an unload that started no later than it could.
pub spec fn loads_promptly(visits: [Visit], position: Int, ready: Int) -> Bool {
  require 0 <= position < visits.size

  visit = visits[position]
  earliest = max(ready, room_at(visits, position))
  if position > 0 and visits[position - 1].unload.start < visit.load.start {
    previous = visits[position - 1]
    previous.unload.start <= earliest and visit.load.start <= max(earliest, previous.unload.end)
  } else {
    visit.load.start <= earliest
  }
}

pub spec fn all_compute_and_unload_promptly(visits: [Visit]) -> Bool {
  every i in 0..visits.size { computes_promptly(visits, i) and unloads_promptly(visits, i) }
}

pub spec fn all_load_promptly(visits: [Visit]) -> Bool {
  every j in 0..visits.size {
    every i in 0..=j { loads_promptly(visits, i, visits[j].ready) }
  }
}

pub spec fn is_prompt(visits: [Visit]) -> Bool {
  all_load_promptly(visits) and all_compute_and_unload_promptly(visits)
}
