// Holds jobs back until all their sources have been unloaded.
//
// A job is filed under the first source that it's still waiting for. When that one is unloaded, the
// job carries on along its list, so each source is only passed once. Jobs with no sources are never
// filed at all.

import ./rules
import ./workload { Job, Ticks }

// `arrival` is what the caller knows the job by, and `next` is a position in the job's sources.
pub type Held { pub readonly job: Size, pub readonly arrival: Size, next: Size }

type Files { by_source: Map<Size, List<Held>> = Map(), by_job: ProofOnly<List<Held?>> }

pub type HeldJobs {
  pub readonly jobs: [Job],
  pub readonly unloaded_at: List<Ticks?>,  // When each job's unload ends, once that's settled.
  files: Files,
}
  claim rules.all_read_earlier_jobs(@jobs) and @unloaded_at.size == @jobs.size
  claim @files.are_in_order(@jobs, @unloaded_at, [])

pub spec fn have_unloaded(sources: [Size], unloaded_at: [Ticks?]) -> Bool {
  every source in sources {
    source < unloaded_at.size and unloaded_at[source] is not none
  }
}

// Whether a job has no source left to wait for.
pub spec fn HeldJobs.is_clear(self, job: Int) -> Bool {
  0 <= job < @jobs.size and have_unloaded(@jobs[job].sources, @unloaded_at)
}

// The arrival that a job is held under, or none if it isn't held.
pub spec fn HeldJobs.arrival_of(self, job: Int) -> Size? { @files.entry(job)?.arrival }

// Whether `ready` is the later of a job's release and the end of its sources' last unload.
pub spec fn is_ready_at(ready: Int, job: Job, unloaded_at: [Ticks?]) -> Bool {
  ready >= job.release
    and (every source in job.sources {
      source < unloaded_at.size and unloaded_at[source] is some(end) and end <= ready
    })
    and (ready == job.release
      or any source in job.sources { unloaded_at[source] is some(end) and end == ready })
}

spec fn Files.under(self, source: Size) -> [Held] { @by_source.get(source) else [] }

spec fn Files.entry(self, job: Int) -> Held? {
  if 0 <= job < @by_job.size { @by_job[job] } else { none }
}

// Whether all the sources before a held job's next one have been unloaded.
spec fn has_got_that_far(held: Held, jobs: [Job], unloaded_at: [Ticks?]) -> Bool {
  held.job < jobs.size and held.next <= jobs[held.job].sources.size and every k in 0..held.next {
    jobs[held.job].sources[k] < unloaded_at.size
      and unloaded_at[jobs[held.job].sources[k]] is not none
  }
}

// Each held job is filed once, under the first source that it's waiting for. The exceptions are
// `loose`, which have been taken out to be filed again.
spec fn Files.are_in_order(self, jobs: [Job], unloaded_at: [Ticks?], loose: [Held]) -> Bool {
  @by_job.size == jobs.size == unloaded_at.size
    and (every source: Size { @under(source).all_distinct(held => held.job) })
    and (every source: Size {
      every held in @under(source) {
        @entry(held.job) == held
          and held.next < jobs[held.job].sources.size
          and jobs[held.job].sources[held.next] == source < unloaded_at.size
          and unloaded_at[source] is none
      }
    })
    and every job, entry in @by_job {
      if entry is some(held) {
        held.job == job
          and has_got_that_far(held, jobs, unloaded_at)
          and held.next < jobs[job].sources.size
          and (loose.has(held) or @under(jobs[job].sources[held.next]).has(held))
      }
    }
}

internal fn HeldJobs.new(jobs: [Job]) -> HeldJobs {
  proved require rules.all_read_earlier_jobs(jobs)
  claim identical(result.jobs, jobs)
  claim every job in 0..jobs.size {
    result.unloaded_at[job] is none and result.arrival_of(job) is none
  }

  unloaded_at = List<Ticks?>.filled(jobs.size, none)
  HeldJobs {
    jobs,
    unloaded_at,
    files: Files { by_job: proof_only(List<Held?>.filled(jobs.size, none)) },
  }
}

// Holds a job if it has a source that hasn't been unloaded, and returns whether it has.
internal fn HeldJobs.hold(edit self, job: Size, arrival: Size) -> Bool {
  proved require job < @jobs.size and @arrival_of(job) is none
  claim identical(@jobs, old @jobs) and @unloaded_at == old @unloaded_at
  claim result == not @is_clear(job)
  claim @arrival_of(job) == if result { some(arrival) } else { none }
  claim every other in 0..@jobs.size {
    other == job or @arrival_of(other) == (old self).arrival_of(other)
  }

  @files.file(Held { job, arrival, next: 0 }, @jobs, @unloaded_at, proof_only([]))
}

// Records when a job's unload ends. Returns the jobs that were only waiting for that.
internal fn HeldJobs.record_unload(edit self, source: Size, end: Ticks) -> List<Held> {
  proved require source < @jobs.size
  claim identical(@jobs, old @jobs) and @unloaded_at == (old @unloaded_at).with_item_at(source, end)
  claim every job in 0..@jobs.size {
    @arrival_of(job) == if @is_clear(job) { none } else { (old self).arrival_of(job) }
  }

  claim result.all_distinct(held => held.job)
  claim every held in result {
    @is_clear(held.job) and (old self).arrival_of(held.job) == held.arrival
  }

  claim every job in 0..@jobs.size {
    if @is_clear(job) and (old self).arrival_of(job) is not none {
      any held in result { held.job == job }
    }
  }

  @unloaded_at[source] = end
  var freed = List<Held>()
  readers = @files.by_source.swap_remove(source) else return freed
  for done, held in readers {
    invariant @files.are_in_order(@jobs, @unloaded_at, readers[done..])
    invariant every i in done..readers.size { @files.entry(readers[i].job) == readers[i] }
    invariant freed.all_distinct(held => held.job)
    invariant every held in freed {
      held.job < @jobs.size
        and have_unloaded(@jobs[held.job].sources, @unloaded_at)
        and @files.entry(held.job) is none
        and (old self).arrival_of(held.job) == held.arrival
    }

    invariant every job in 0..@jobs.size {
      @files.entry(job)?.arrival == (old self).arrival_of(job)
        or any held in freed { held.job == job }
    }

    if not @files.file(held, @jobs, @unloaded_at, proof_only(readers[done + 1..])) {
      freed.push(held)
    }
  }

  freed
}

// When a job is ready, or none if one of its sources hasn't been unloaded.
pub fn HeldJobs.ready_at(self, job: Size) -> Ticks? {
  require job < @jobs.size
  claim if result is some(ready) {
    is_ready_at(ready, @jobs[job], @unloaded_at)
  } else {
    not @is_clear(job)
  }

  var ready = @jobs[job].release
  for source in @jobs[job].sources { ready = max(ready, try @unloaded_at[source]) }
  ready
}

// Files a job under the next source that it has to wait for. Returns false if there's none.
fn Files.file(
  edit self,
  held: Held,
  jobs: [Job],
  unloaded_at: [Ticks?],
  loose: ProofOnly<List<Held>>,
) -> Bool {
  proved require rules.all_read_earlier_jobs(jobs) and has_got_that_far(held, jobs, unloaded_at)
  proved require @are_in_order(jobs, unloaded_at, [held] + loose)
  proved require every source: Size {
    every other in @under(source) { other.job != held.job }
  }

  claim @are_in_order(jobs, unloaded_at, loose)
  claim result == not have_unloaded(jobs[held.job].sources, unloaded_at)
  claim @entry(held.job)?.arrival == if result { some(held.arrival) } else { none }
  claim every other in 0..jobs.size {
    other == held.job or @entry(other) == (old self).entry(other)
  }

  sources = jobs[held.job].sources[..]
  for next in held.next..sources.size {
    if unloaded_at[sources[next]] is none {
      @by_source.get_or_insert(sources[next], []).push(Held { ..held, next })
      @by_job = proof_only(@by_job.with_item_at(held.job, Held { ..held, next }))
      return true
    }
  }

  @by_job = proof_only(@by_job.with_item_at(held.job, none))
  false
}
