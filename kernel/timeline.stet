// Lays visits out as what each of the two units did, in order of time.

import ./visit { Half, Span, Visit }

pub type Phase = load | compute | unload

// One entry on a timeline. A unit is idle between its entries.
pub data Activity { job: Size, half: Half, phase: Phase, span: Span }

pub fn of_processor(visits: [Visit]) -> List<Activity> {
  visits.map(visit => activity(visit, :compute))
}

// A job's unload comes either just before or just after the next job's load.
pub fn of_copy_engine(visits: [Visit]) -> List<Activity> {
  var copies = List<Activity>()
  copies.reserve(2 * visits.size)
  for position, visit in visits {
    if position == 0 {
      copies.push(activity(visit, :load))
    } else if visits[position - 1].unload.start < visit.load.start {
      copies.push(activity(visits[position - 1], :unload))
      copies.push(activity(visit, :load))
    } else {
      copies.push(activity(visit, :load))
      copies.push(activity(visits[position - 1], :unload))
    }
  }

  if visits.last() is some(last) { copies.push(activity(last, :unload)) }
  copies
}

fn activity(visit: Visit, phase: Phase) -> Activity {
  span = match phase {
    :load => visit.load
    :compute => visit.compute
    :unload => visit.unload
  }

  Activity { job: visit.job, half: visit.half, phase, span }
}
