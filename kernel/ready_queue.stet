// Holds the jobs that haven't been loaded, and offers the most urgent one that has been released.

import ./workload { Job, Ticks }

// The job that should be loaded next, and the earliest tick at which that can start.
pub data Offer { job: Size, at: Ticks, loads_before_release: Size }

// `arrival` is a position in `arrivals`, so it also breaks ties between equal priorities.
type Waiting { priority: Int, arrival: Size }

// The count is filled in when the job is released.
type Arrival { job: Size, loads_before_release: Size = 0 }

pub type ReadyQueue {
  jobs: [Job],
  arrivals: List<Arrival>,  // In order of release.
  released: Size = 0,       // How many of those have been released by `now`.
  waiting: Heap<Waiting> = Heap(),
  now: Ticks = 0,
}
  claim @released <= @arrivals.size and every arrival in @arrivals { arrival.job < @jobs.size }
  claim every i in 0..@released { @jobs[@arrivals[i].job].release <= @now }
  claim every entry in @waiting.items() { entry.arrival < @released }

pub fn ReadyQueue.new(jobs: [Job]) -> ReadyQueue {
  var arrivals = List.filled_by(jobs.size, job => Arrival { job })
  if not jobs.is_sorted_by(job => job.release) {
    arrivals.sort_by_int(arrival => jobs[arrival.job].release)
  }

  ReadyQueue { jobs, arrivals }
}

// Moves time on to `earliest`, or further if no job has been released by then, and returns the most
// urgent released job without removing it. Returns none once every job has been removed.
pub fn ReadyQueue.offer(edit self, earliest: Ticks) -> Offer? {
  claim if result is some(offer) {
    offer.at >= earliest and offer.at >= @jobs[offer.job].release
  }

  @now = max(@now, earliest)
  if @waiting.is_empty() {
    @now = max(@now, @jobs[(try @arrivals.get(@released)).job].release)
  }

  while @released < @arrivals.size {
    job = @jobs[@arrivals[@released].job]
    if job.release > @now { break }
    @arrivals[@released].loads_before_release = @released - @waiting.size
    @waiting.push(Waiting { priority: job.priority, arrival: @released }, goes_before)
    @released += 1
  }

  first = @arrivals[(try @waiting.peek()).arrival]
  Offer { job: first.job, at: @now, loads_before_release: first.loads_before_release }
}

// Removes the job that was last offered.
pub fn ReadyQueue.accept(edit self) {
  require @waiting.size > 0

  @waiting.pop(goes_before)
}

fn goes_before(a: Waiting, b: Waiting) -> Bool {
  a.priority < b.priority or (a.priority == b.priority and a.arrival < b.arrival)
}
