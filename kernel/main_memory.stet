// Main memory, where each job's results go when it's unloaded.

import ./workload { Job }

pub type MainMemory {
  bytes: List<u8> = [],  // The results, in the order that they were unloaded.
  places: List<Place>,   // Where each job's results are.
}
  claim every place in @places { place.start <= place.end <= @bytes.size }

type Place { start: Size, end: Size }

pub fn MainMemory.new(job_count: Size) -> MainMemory {
  claim result.job_count() == job_count

  MainMemory { places: List.filled(job_count, Place { start: 0, end: 0 }) }
}

pub spec fn MainMemory.job_count(self) -> Size { @places.size }

// A job's results, which are empty until it has been unloaded.
pub spec fn MainMemory.result_of(self, job: Size) -> [u8] {
  place = @places.get(job) else return []
  @bytes[place.start..place.end]
}

// The same, for code. A `proved require` may only lead to the spec function, as AGENTS.md explains.
internal fn MainMemory.result(self, job: Size) -> [u8] {
  proved require job < @job_count()
  claim result == @result_of(job)

  @bytes[@places[job].start..@places[job].end]
}

// These jobs' results, one after another.
pub spec fn MainMemory.results_of(self, sources: [Size]) -> [u8] {
  last = sources.last() else return []
  @results_of(sources[..sources.size - 1]) + @result_of(last)
}

// What a job's load would bring in now, besides its code.
pub spec fn MainMemory.input_of(self, job: Job) -> [u8] { job.input + @results_of(job.sources) }

pub spec fn MainMemory.differs_only_in(self, before: MainMemory, job: Size) -> Bool {
  @job_count() == before.job_count() and every other in 0..@job_count() {
    other == job or @result_of(other) == before.result_of(other)
  }
}

internal fn MainMemory.store(edit self, job: Size, output: [u8]) {
  proved require job < @job_count()
  claim @differs_only_in(old self, job) and @result_of(job) == output

  start = @bytes.size
  @bytes.extend(output)
  @places[job] = Place { start, end: @bytes.size }
}
