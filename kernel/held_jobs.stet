// Holds jobs back until all their sources have been unloaded.
//
// A job is filed under the first source that it's still waiting for. When that one is unloaded, the
// job carries on along its list, so each source is only passed once. Jobs with no sources are never
// filed at all.

import ./workload { Job, Ticks }

// `arrival` is what the caller knows the job by, and `next` is a position in the job's sources.
type Held { job: Size, arrival: Size, next: Size }

pub type HeldJobs {
  pub readonly jobs: [Job],
  pub readonly unloaded_at: List<Ticks?>,  // When each job's unload ends, once that's settled.
  by_source: Map<Size, List<Held>> = Map(),
}

pub fn HeldJobs.new(jobs: [Job]) -> HeldJobs {
  HeldJobs { jobs, unloaded_at: List<Ticks?>.filled(jobs.size, none) }
}

// Holds a job if it has a source that hasn't been unloaded, and returns whether it has.
pub fn HeldJobs.hold(edit self, job: Size, arrival: Size) -> Bool {
  file(edit @by_source, Held { job, arrival, next: 0 }, @jobs[job].sources, @unloaded_at)
}

// Records when a job's unload ends. Returns the arrivals of the jobs that only waited for that.
pub fn HeldJobs.record_unload(edit self, source: Size, end: Ticks) -> List<Size> {
  @unloaded_at[source] = end
  var freed = List<Size>()
  readers = @by_source.swap_remove(source) else return freed
  for held in readers {
    if not file(edit @by_source, held, @jobs[held.job].sources, @unloaded_at) {
      freed.push(held.arrival)
    }
  }

  freed
}

// When a job is ready, or none if one of its sources hasn't been unloaded.
pub fn HeldJobs.ready_at(self, job: Size) -> Ticks? {
  var ready = @jobs[job].release
  for source in @jobs[job].sources { ready = max(ready, try @unloaded_at[source]) }
  ready
}

// Files a job under the next source that it has to wait for. Returns false if there's none.
fn file(
  edit by_source: Map<Size, List<Held>>,
  held: Held,
  sources: [Size],
  unloaded_at: [Ticks?],
) -> Bool {
  for next in held.next..sources.size {
    if unloaded_at[sources[next]] is none {
      by_source.get_or_insert(sources[next], []).push(Held { ..held, next })
      return true
    }
  }

  false
}
