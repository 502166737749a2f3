// What the machine is doing on one tick, and why a job may be waiting then.

part of rules

pub spec fn covers(span: Span, tick: Int) -> Bool { span.start <= tick < span.end }

pub spec fn is_copied(visit: Visit, tick: Int) -> Bool {
  covers(visit.load, tick) or covers(visit.unload, tick)
}

pub spec fn engine_is_busy(visits: [Visit], tick: Int) -> Bool {
  any visit in visits { is_copied(visit, tick) }
}

// One job is computing, and the next has been loaded into the other half.
pub spec fn both_halves_are_full(visits: [Visit], tick: Int) -> Bool {
  any i in 1..visits.size {
    covers(visits[i - 1].compute, tick) and visits[i].load.end <= tick
  }
}

pub proof fn why_a_compute_waits(visits: [Visit], position: Int, tick: Int) {
  require is_safe(visits) and is_prompt(visits) and 0 <= position < visits.size
  require visits[position].load.end <= tick < visits[position].compute.start

  claim position > 0 and covers(visits[position - 1].compute, tick)
}

pub proof fn why_an_unload_waits(visits: [Visit], position: Int, tick: Int) {
  require is_safe(visits) and is_prompt(visits) and 0 <= position < visits.size
  require visits[position].compute.end <= tick < visits[position].unload.start

  claim (position > 0 and covers(visits[position - 1].unload, tick))
    or (position + 1 < visits.size and covers(visits[position + 1].load, tick))
}

// The job at `position` is waiting, and the load at `later` has yet to start.
pub proof fn why_a_load_waits(visits: [Visit], position: Int, later: Int, tick: Int) {
  require is_safe(visits) and is_prompt(visits) and 0 <= later <= position < visits.size
  require visits[position].ready <= tick < visits[later].load.start
  decreases later

  claim engine_is_busy(visits, tick) or both_halves_are_full(visits, tick)

  if later > 0 and tick < visits[later - 1].load.start {
    why_a_load_waits(visits, position, later - 1, tick)
  }
}
