import /tests/helpers { job }

// Accepts every offer, as a copy engine would that needs `ticks_each` for a job.
fn drain(jobs: [Job], ticks_each: Ticks) -> List<(Size, Ticks)> {
  var queue = ReadyQueue.new(jobs), accepted = List<(Size, Ticks)>(), free_at: Ticks = 0
  while queue.offer(free_at) is some(offer) {
    queue.accept()
    accepted.push((offer.job, offer.at))
    free_at = offer.at + ticks_each
  }

  accepted
}

test "with no jobs there's no offer" { expect drain([], 1).is_empty() }

test "an urgent job goes first, but not before its release" {
  jobs = [
    job(priority: 5),
    job(priority: 4),
    job(priority: 1, release: 10),
    job(priority: 0, release: 11),
  ]
  expect drain(jobs, 10) == [(1, 0), (2, 10), (3, 20), (0, 30)]
}

test "a tie goes to the earlier release, and then to the earlier place in the list" {
  jobs = [
    job(priority: 1, release: 3),
    job(priority: 1, release: 2),
    job(priority: 1, release: 3),
    job(priority: 1),
  ]
  expect drain(jobs, 10) == [(3, 0), (1, 10), (0, 20), (2, 30)]
}

test "time skips to the next release when nothing is waiting" {
  jobs = [job(priority: 0, release: 1_000_000), job(priority: 9, release: 50)]
  expect drain(jobs, 1) == [(1, 50), (0, 1_000_000)]
}

test "an offer that isn't accepted can be overtaken, and time never runs back" {
  jobs = [job(priority: 5, release: 10), job(priority: 1, release: 12)]
  var queue = ReadyQueue.new(jobs)
  expect queue.offer(0) == Offer { job: 0, urgency: 5, at: 10, loads_before_release: 0 }
  expect queue.offer(4) == Offer { job: 0, urgency: 5, at: 10, loads_before_release: 0 }
  expect queue.offer(12) == Offer { job: 1, urgency: 1, at: 12, loads_before_release: 0 }
}

test "an offer says how many jobs had been accepted before its job's release" {
  jobs = [
    job(priority: 5),
    job(priority: 5),
    job(priority: 9, release: 1),
    job(priority: 0, release: 11),
  ]
  var queue = ReadyQueue.new(jobs), counts = List<(Size, Size)>()
  while queue.offer(10 * counts.size) is some(offer) {
    queue.accept()
    counts.push((offer.job, offer.loads_before_release))
  }

  expect counts == [(0, 0), (1, 0), (3, 2), (2, 1)]
}

test "a reader isn't offered until its source's unload is known, and time waits for that" {
  jobs = [job(priority: 5), job(priority: 0, sources: [0]), job(priority: 5, release: 100)]
  var queue = ReadyQueue.new(jobs)
  expect queue.offer(0)?.job == 0
  queue.accept()
  expect queue.offer(2, 16) is none

  queue.record_unload(0, 20)
  expect queue.offer(20) == Offer { job: 1, urgency: 0, at: 20, loads_before_release: 0 }
}
