// Measures how long less urgent jobs kept a job waiting.
//
// A job that waits to compute is waiting for the job on the processor. One that waits for a load or
// an unload is waiting for the job that's being copied. If the copy engine is idle, both halves are
// full, and so it's waiting for the job on the processor to finish with one.

part proofs/blocking

import ./rules
import ./visit { Span, Visit }
import ./workload { Ticks }

// The ticks for which a job waited on less urgent ones, before each of its phases. They're all
// ticks of one schedule, so an Int can count their total.
pub data Blocking { before_load: Ticks, before_compute: Ticks, before_unload: Ticks }
  where before_load <= Int.max_value() - before_compute - before_unload

pub fn Blocking.total(self) -> Int { @before_load + @before_compute + @before_unload }

// `visits` are in the order that they ran.
internal fn suffered_by(visits: [Visit], position: Size) -> Blocking {
  require position < visits.size
  proved require rules.is_well_planned(visits)

  spec own = visits[position]

  claim result.before_load == rules.copy_blocking(visits, own.urgency, own.ready, own.load.start)
  claim result.before_compute
      == rules.compute_blocking(visits, own.urgency, own.load.end, own.compute.start) by {
    count_before_compute(visits, position, own.compute.start)
  }

  claim result.before_unload
      == rules.copy_blocking(visits, own.urgency, own.compute.end, own.unload.start) by {
    count_before_unload(visits, position, own.unload.start)
  }

  visit = visits[position]
  var before_compute = 0, before_unload = 0

  // Once a job is loaded, only its neighbors in the other half can get in its way.
  unload_wait = Span { start: visit.compute.end, end: visit.unload.start }
  if visits.get(position - 1) is some(previous) and previous.urgency > visit.urgency {
    before_compute = visit.compute.start - visit.load.end
    before_unload += shared_ticks(unload_wait, previous.unload)
  }

  if visits.get(position + 1) is some(next) and next.urgency > visit.urgency {
    before_unload += shared_ticks(unload_wait, next.load)
  }

  Blocking { before_load: before_load(visits, position), before_compute, before_unload }
}

// No less urgent job starts to load while this one waits. So only the last two that started before
// it was ready can block it, however long it waits.
fn before_load(visits: [Visit], position: Size) -> Int {
  proved require position < visits.size and rules.is_well_planned(visits)

  spec own = visits[position]

  claim result == rules.copy_blocking(visits, own.urgency, own.ready, own.load.start) by {
    count_before_load(visits, position, own.load.start)
  }

  visit = visits[position]
  wait = Span { start: visit.ready, end: visit.load.start }
  begun = loads_before_ready(visits, visit)
  var ticks = 0
  for resident in max(begun - 2, 0)..begun {
    spec first = begun - 2

    invariant ticks
      == (if first < resident { ticks_held(visits, first, position, wait.end) } else { 0 })
        + (if first + 1 < resident { ticks_held(visits, first + 1, position, wait.end) } else { 0 })

    holder = visits[resident]
    if holder.urgency <= visit.urgency { continue }
    both_halves_full = Span { start: visits[resident + 1].load.end, end: holder.compute.end }
    for held in [holder.load, both_halves_full, holder.unload] { ticks += shared_ticks(wait, held) }
  }

  ticks
}

// How many loads started before a job was ready. It only takes a search if a source was late.
fn loads_before_ready(visits: [Visit], visit: Visit) -> Size {
  if visit.ready == visit.release { return visit.loads_before_release }
  visits.partition_point(other => other.load.start < visit.ready)
}

// A span that ends before it starts shares nothing.
fn shared_ticks(a: Span, b: Span) -> Int { max(min(a.end, b.end) - max(a.start, b.start), 0) }
