// Lays visits out as what each of the two units did, in order of time.

import ./visit { Half, Span, Visit }

pub type Phase = load | compute | unload

// One entry on a timeline. A unit is idle between its entries.
pub data Activity { job: Size, half: Half, phase: Phase, span: Span }

pub fn of_processor(visits: [Visit]) -> List<Activity> {
  visits.map(visit => activity(visit, :compute))
}

pub fn of_copy_engine(visits: [Visit]) -> List<Activity> {
  List.filled_by(2 * visits.size, number => {
    (position, phase) = nth_copy(visits, number)
    activity(visits[position], phase)
  })
}

// Returns the position of the visit that the copy engine's nth copy is for, and which copy that is.
// Between the first load and the last unload, copies come in pairs: a job's unload and the next
// job's load, in either order.
fn nth_copy(visits: [Visit], number: Size) -> (Size, Phase) {
  require number < 2 * visits.size

  if number == 0 { return (0, :load) }
  next = (number + 1) / 2
  if next == visits.size { return (next - 1, :unload) }

  unload_leads = visits[next - 1].unload.start < visits[next].load.start
  is_first_of_pair = number % 2 == 1
  if unload_leads == is_first_of_pair { (next - 1, :unload) } else { (next, :load) }
}

fn activity(visit: Visit, phase: Phase) -> Activity {
  span = match phase {
    :load => visit.load
    :compute => visit.compute
    :unload => visit.unload
  }

  Activity { job: visit.job, half: visit.half, phase, span }
}
