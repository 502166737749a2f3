// Holds the jobs that haven't been loaded, and offers the most urgent one that's ready.

import ./held_jobs { HeldJobs }
import ./rules
import ./urgency
import ./workload { Job, Ticks }

// The job that should be loaded next, and the earliest tick at which that can start. The
// count is its Arrival's, on its way to the Visit.
pub data Offer { job: Size, urgency: Int, at: Ticks, loads_before_release: Size }

// `arrival` is a position in `arrivals`, so it also breaks ties between equal urgencies.
type Waiting { urgency: Int, arrival: Size }

// `loads_before_release` is filled in when the job is released, since it costs nothing to count
// then. It's passed on in the job's Offer and Visit, to spare `blocking.loads_before_ready` a
// search.
type Arrival { job: Size, loads_before_release: Size = 0 }

pub type ReadyQueue {
  pub readonly jobs: [Job],
  pub readonly urgencies: List<Int>,
  arrivals: List<Arrival>,          // In order of release.
  released: Size = 0,               // How many of those have been released by `now`.
  pub readonly held: HeldJobs,      // The released jobs that are waiting for a source.
  waiting: Heap<Waiting> = Heap(),  // The ready ones.
  loads: Size = 0,                  // How many have been accepted.
  pub readonly now: Ticks = 0,
  pub readonly accepted: ProofOnly<List<Size>> = proof_only([]),
  pub readonly accepted_at: ProofOnly<List<Ticks>> = proof_only([]),
}
  // Each job arrives once, in order of release, and then of its place in the list.
  claim @released <= @arrivals.size == @jobs.size
  claim every arrival in @arrivals { arrival.job < @jobs.size }
  claim @arrivals.all_distinct(arrival => arrival.job)
  claim every job in 0..@jobs.size {
    any arrival in @arrivals { arrival.job == job }
  }
  claim every j in 0..@arrivals.size {
    every i in 0..j { arrives_before(@jobs, @arrivals[i].job, @arrivals[j].job) }
  }
  claim every i in 0..@released { @jobs[@arrivals[i].job].release <= @now }

  // A released job is held just while it has a source to wait for.
  claim identical(@held.jobs, @jobs) and @urgencies.size == @jobs.size
  claim every i, arrival in @arrivals {
    @held.arrival_of(arrival.job)
      == if i < @released and not @held.is_clear(arrival.job) { some(i) } else { none }
  }

  // The heap has exactly the jobs that have been released, and neither held nor accepted.
  claim @loads == @accepted.size and every job in @accepted { @held.is_clear(job) }
  claim is_heap(@waiting.items(), goes_before)
  claim @waiting.items().all_distinct(entry => entry.arrival)
  claim every entry in @waiting.items() {
    entry.arrival < @released
      and entry.urgency == @urgencies[@arrivals[entry.arrival].job]
      and @can_offer(@arrivals[entry.arrival].job)
  }
  claim every i in 0..@released {
    if @can_offer(@arrivals[i].job) {
      any entry in @waiting.items() { entry.arrival == i }
    }
  }
  claim every i in @released..@arrivals.size { not @accepted.has(@arrivals[i].job) }

  // No job is accepted between another's release and its being counted, so each count is right.
  claim @accepted_at.size == @accepted.size and every moment in @accepted_at { moment <= @now }
  claim (@released == 0 and @loads == 0)
    or every i in @released..@arrivals.size { @jobs[@arrivals[i].job].release > @now }
  claim every i in 0..@released {
    is_count_before(
      @arrivals[i].loads_before_release,
      @accepted_at,
      @jobs[@arrivals[i].job].release,
    )
  }

internal fn ReadyQueue.new(jobs: [Job]) -> ReadyQueue {
  proved require rules.all_read_earlier_jobs(jobs)
  claim rules.are_urgencies_of(result.urgencies, jobs)
  claim every end in result.held.unloaded_at { end is none }
  claim result.accepted.is_empty() and identical(result.jobs, jobs) and result.now == 0

  var arrivals = List.filled_by(jobs.size, job => Arrival { job })
  if not jobs.is_sorted_by(job => job.release) {
    arrivals.sort_by_int(arrival => jobs[arrival.job].release)
  }

  ReadyQueue { jobs, urgencies: urgency.of_each(jobs), arrivals, held: HeldJobs.new(jobs) }
}

// Moves time on to `earliest`, or further if no job is ready by then, and returns the most urgent
// ready job without removing it. Returns none if no job is ready by `latest`.
pub fn ReadyQueue.offer(edit self, earliest: Ticks, latest: Ticks = Int.max_value()) -> Offer? {
  spec start = max(old @now, earliest)

  claim @has_the_jobs_of(old self) and @held.unloaded_at == old @held.unloaded_at
  claim identical(@accepted, old @accepted) and identical(@accepted_at, old @accepted_at)
  claim if result is some(offer) {
    @is_offering(offer) and every number, job in @jobs {
      if @can_offer(number) and job.release <= offer.at { @urgencies[number] >= offer.urgency }
    }
  } else {
    every number, job in @jobs {
      if @can_offer(number) { job.release > latest }
    }
  }

  // Among jobs of its urgency, it's the first to arrive.
  claim if result is some(offer) {
    every number in 0..@jobs.size {
      if @can_offer(number) and @urgencies[number] == offer.urgency {
        number == offer.job or arrives_before(@jobs, offer.job, number)
      }
    }
  }

  // Time moves no further than it has to.
  claim start <= @now <= max(start, latest)
  claim every number, job in @jobs {
    if @can_offer(number) { @now <= max(start, job.release) }
  }

  @now = max(@now, earliest)
  while @released < @arrivals.size {
    invariant every i in @released..@arrivals.size {
      every moment in @accepted_at { moment < @jobs[@arrivals[i].job].release }
    }

    invariant start <= @now <= max(start, latest)
    invariant every arrival in @arrivals {
      if @can_offer(arrival.job) { @now <= max(start, @jobs[arrival.job].release) }
    }

    number = @arrivals[@released].job
    job = @jobs[number]
    if job.release > @now and (job.release > latest or not @waiting.is_empty()) { break }
    @now = max(@now, job.release)
    @arrivals[@released].loads_before_release = @loads
    if not @held.hold(number, @released) {
      @waiting.push(Waiting { urgency: @urgencies[number], arrival: @released }, goes_before)
    }

    @released += 1
  }

  entry = try @waiting.peek()
  first = @arrivals[entry.arrival]
  Offer {
    job: first.job,
    urgency: entry.urgency,
    at: @now,
    loads_before_release: first.loads_before_release,
  }
}

// Removes the job that was last offered.
internal fn ReadyQueue.accept(edit self) {
  require @waiting.size > 0
  proved require @accepted.size < @jobs.size
  claim @has_the_jobs_of(old self)
    and @held.unloaded_at == old @held.unloaded_at
    and @now == old @now
  claim @accepted == old @accepted + [(old self).offered()]
  claim @accepted_at == old @accepted_at + [@now]

  @accepted = proof_only(@accepted + [@offered()])
  @accepted_at = proof_only(@accepted_at + [@now])
  @loads += 1
  @waiting.pop(goes_before)
}

// Records when a job's unload ends, which lets its readers be offered. So the next offer mustn't be
// for an earlier tick.
internal fn ReadyQueue.record_unload(edit self, job: Size, end: Ticks) {
  proved require job < @jobs.size
  claim @has_the_jobs_of(old self) and @now == old @now
  claim identical(@accepted, old @accepted) and identical(@accepted_at, old @accepted_at)
  claim @held.unloaded_at == (old @held.unloaded_at).with_item_at(job, end)

  freed = @held.record_unload(job, end)
  prove every reader in freed {
    any i, arrival in @arrivals {
      arrival.job == reader.job and i == reader.arrival < @released
    }
  } by {
    prove (old @held).arrival_of(reader.job) == reader.arrival and reader.job < @jobs.size
    prove any arrival in @arrivals { arrival.job == reader.job }
  }

  prove every reader in freed {
    reader.arrival < @released
      and @arrivals[reader.arrival].job == reader.job
      and not @accepted.has(reader.job)
  }

  for done, reader in freed {
    invariant @waiting.items().all_distinct(entry => entry.arrival)
    invariant every entry in @waiting.items() {
      every i in done..freed.size { entry.arrival != freed[i].arrival }
    }

    invariant every i in 0..@released {
      if (old self).can_offer(@arrivals[i].job) {
        any entry in @waiting.items() { entry.arrival == i }
      }
    }

    invariant every i in 0..done {
      any entry in @waiting.items() { entry.arrival == freed[i].arrival }
    }

    @waiting.push(Waiting { urgency: @urgencies[reader.job], arrival: reader.arrival }, goes_before)
  }

  prove every i in 0..@released {
    if @can_offer(@arrivals[i].job) and not (old self).can_offer(@arrivals[i].job) {
      any reader in freed { reader.arrival == i }
    }
  }
}

// Whether `count` is how many of these moments are before `release`. Those are the first ones.
pub spec fn is_count_before(count: Int, moments: [Ticks], release: Int) -> Bool {
  count <= moments.size and every i, moment in moments { (i < count) == (moment < release) }
}

pub spec fn arrives_before(jobs: [Job], a: Size, b: Size) -> Bool {
  a < jobs.size
    and b < jobs.size
    and (jobs[a].release < jobs[b].release or (jobs[a].release == jobs[b].release and a < b))
}

pub spec fn ReadyQueue.has_the_jobs_of(self, other: ReadyQueue) -> Bool {
  identical(@jobs, other.jobs) and @urgencies == other.urgencies
}

// Whether a job is still to be loaded, and has nothing to wait for but its release.
pub spec fn ReadyQueue.can_offer(self, job: Size) -> Bool {
  @held.is_clear(job) and not @accepted.has(job)
}

// Whether this is the offer that `accept` would take up, and its figures are right. A
// `proved require` leads here, so it counts `items()`. AGENTS.md says why.
pub spec fn ReadyQueue.is_offering(self, offer: Offer) -> Bool {
  @waiting.items().size > 0
    and offer.job == @offered() < @jobs.size
    and @can_offer(offer.job)
    and offer.urgency == @urgencies[offer.job]
    and offer.at == @now >= @jobs[offer.job].release
    and is_count_before(offer.loads_before_release, @accepted_at, @jobs[offer.job].release)
}

pub spec fn ReadyQueue.offered(self) -> Size {
  first = @waiting.items().first() else return 0
  @arrivals.get(first.arrival)?.job else 0
}

fn goes_before(a: Waiting, b: Waiting) -> Bool {
  a.urgency < b.urgency or (a.urgency == b.urgency and a.arrival < b.arrival)
}
