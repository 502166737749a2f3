// Why looking at a few neighbors gives the same figures as counting every tick against every job.
// The lemmas say who can block a job on one tick of a wait, and then add those ticks up.

part of blocking

// How many loads started before this tick.
spec fn loads_before(visits: [Visit], tick: Int) -> Int {
  visits.find_where(visit => visit.load.start >= tick) else visits.size
}

// Whether there's a visit at `other`, and it's less urgent than the one at `position`.
spec fn is_less_urgent(visits: [Visit], other: Int, position: Int) -> Bool {
  0 <= other < visits.size
    and 0 <= position < visits.size
    and visits[other].urgency > visits[position].urgency
}

spec fn ticks_within(from: Int, until: Int, start: Int, end: Int) -> Int {
  max(min(until, end) - max(from, start), 0)
}

// Whether the job at `resident` is what a load would be waiting for on this tick.
spec fn holds_up_loads(visits: [Visit], resident: Int, tick: Int) -> Bool {
  0 <= resident < visits.size - 1
    and (rules.is_copied(visits[resident], tick)
      or visits[resident + 1].load.end <= tick < visits[resident].compute.end)
}

// For how many ticks before `until` the job at `resident` blocked the load at `position`.
spec fn ticks_held(visits: [Visit], resident: Int, position: Int, until: Int) -> Int {
  if not is_less_urgent(visits, resident, position) or resident + 1 == visits.size { return 0 }
  holder = visits[resident]
  from = visits[position].ready
  ticks_within(from, until, holder.load.start, holder.load.end)
    + ticks_within(from, until, visits[resident + 1].load.end, holder.compute.end)
    + ticks_within(from, until, holder.unload.start, holder.unload.end)
}

// Only the last two jobs that started to load before a job was ready can block its load.
proof fn who_blocks_a_load(visits: [Visit], position: Int, tick: Int) {
  require rules.is_well_planned(visits) and 0 <= position < visits.size

  spec own = visits[position]
  spec first = loads_before(visits, own.ready) - 2

  require own.ready <= tick < own.load.start

  claim Int(rules.copy_is_blocked(visits, own.urgency, tick))
    == Int(is_less_urgent(visits, first, position) and holds_up_loads(visits, first, tick))
      + Int(is_less_urgent(visits, first + 1, position) and holds_up_loads(visits, first + 1, tick))

  rules.why_a_load_waits(visits, position, position, tick)
  prove any i in 0..position { holds_up_loads(visits, i, tick) }

  // The jobs before those two had left by the time it was ready. The jobs after them started to
  // load while this one was waiting, so they're at least as urgent.
  prove every i in 0..first { visits[i].unload.end <= own.ready }
  prove every i in first + 2..position { visits[i].urgency <= own.urgency }
}

proof fn count_before_load(visits: [Visit], position: Int, until: Int) {
  require rules.is_well_planned(visits) and 0 <= position < visits.size

  spec own = visits[position]
  spec first = loads_before(visits, own.ready) - 2

  require own.ready <= until <= own.load.start
  decreases until

  claim rules.copy_blocking(visits, own.urgency, own.ready, until)
    == ticks_held(visits, first, position, until) + ticks_held(visits, first + 1, position, until)

  if until > own.ready {
    count_before_load(visits, position, until - 1)
    who_blocks_a_load(visits, position, until - 1)

    // The tick goes to whichever of the two jobs held the load up, if either did. The prover only
    // needs help with the first.
    held_one_more_tick(visits, first, position, until - 1)
  }
}

proof fn held_one_more_tick(visits: [Visit], resident: Int, position: Int, tick: Int) {
  require rules.is_safe(visits) and 0 <= position < visits.size and visits[position].ready <= tick

  claim ticks_held(visits, resident, position, tick + 1)
    == ticks_held(visits, resident, position, tick)
      + Int(is_less_urgent(visits, resident, position) and holds_up_loads(visits, resident, tick))
}

proof fn count_before_compute(visits: [Visit], position: Int, until: Int) {
  require rules.is_well_planned(visits) and 0 <= position < visits.size

  spec own = visits[position]

  require own.load.end <= until <= own.compute.start
  decreases until

  claim rules.compute_blocking(visits, own.urgency, own.load.end, until)
    == if is_less_urgent(visits, position - 1, position) { until - own.load.end } else { 0 }

  if until > own.load.end { count_before_compute(visits, position, until - 1) }
}

proof fn who_blocks_an_unload(visits: [Visit], position: Int, tick: Int) {
  require rules.is_well_planned(visits) and 0 <= position < visits.size
  require visits[position].compute.end <= tick < visits[position].unload.start

  claim Int(rules.copy_is_blocked(visits, visits[position].urgency, tick))
    == Int(
      is_less_urgent(visits, position - 1, position)
        and rules.covers(visits[position - 1].unload, tick)
    )
      + Int(
        is_less_urgent(visits, position + 1, position)
          and rules.covers(visits[position + 1].load, tick)
      )
}

proof fn count_before_unload(visits: [Visit], position: Int, until: Int) {
  require rules.is_well_planned(visits) and 0 <= position < visits.size

  spec own = visits[position]
  spec from = own.compute.end
  spec by_previous = if is_less_urgent(visits, position - 1, position) {
    ticks_within(from, until, visits[position - 1].unload.start, visits[position - 1].unload.end)
  } else {
    0
  }

  spec by_next = if is_less_urgent(visits, position + 1, position) {
    ticks_within(from, until, visits[position + 1].load.start, visits[position + 1].load.end)
  } else {
    0
  }

  require from <= until <= own.unload.start
  decreases until

  claim rules.copy_blocking(visits, own.urgency, from, until) == by_previous + by_next

  if until > from {
    count_before_unload(visits, position, until - 1)
    who_blocks_an_unload(visits, position, until - 1)
  }
}
