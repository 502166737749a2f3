// Laws about what a caller gets back. This file is only here for its proofs.

import ./kernel/rules { are_apart }
import ./kernel/schedule { Schedule }

pub proof fn the_copy_engine_never_touches_the_half_in_use(schedule: Schedule) {
  claim every transfer in schedule.copy_timeline() {
    every run in schedule.processor_timeline() {
      transfer.half != run.half or are_apart(transfer.span, run.span)
    }
  }
}

pub proof fn each_unit_does_one_thing_at_a_time(schedule: Schedule) {
  spec runs = schedule.processor_timeline()
  spec copies = schedule.copy_timeline()

  claim runs.size == schedule.visits.size and copies.size == 2 * schedule.visits.size
  claim every entry in runs + copies { entry.span.start < entry.span.end }
  claim every i in 1..runs.size { runs[i - 1].span.end <= runs[i].span.start }
  claim every i in 1..copies.size { copies[i - 1].span.end <= copies[i].span.start }
}
