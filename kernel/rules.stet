// The rules that a schedule is proved to keep. Nothing here is compiled.

import ./visit { Span, Visit }

pub spec fn are_apart(a: Span, b: Span) -> Bool { a.end <= b.start or b.end <= a.start }

// A job is released, then loads, then computes, then unloads.
pub spec fn keeps_its_order(visit: Visit) -> Bool {
  visit.release <= visit.load.start < visit.load.end <= visit.compute.start
    and visit.compute.start < visit.compute.end <= visit.unload.start < visit.unload.end
}

// Two jobs never share the processor, the copy engine or a half.
pub spec fn take_turns(earlier: Visit, later: Visit) -> Bool {
  earlier.load.end <= later.load.start
    and earlier.compute.end <= later.compute.start
    and earlier.unload.end <= later.unload.start
    and are_apart(earlier.unload, later.load)
    and (earlier.half != later.half or earlier.unload.end <= later.load.start)
}

pub spec fn is_safe(visits: [Visit]) -> Bool {
  (every visit in visits { keeps_its_order(visit) })
    and (every j in 0..visits.size {
      every i in 0..j { take_turns(visits[i], visits[j]) }
    })
    and every j in 0..visits.size {
      // A job's results are out before the next job but one starts to load.
      every i in 0..j - 1 { visits[i].unload.end <= visits[j].load.start }
    }
}
