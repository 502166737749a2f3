// Main memory, where each job's results go when it's unloaded.

import ./workload { Job }

pub type MainMemory {
  bytes: List<u8> = [],  // The results, in the order that they were unloaded.
  places: List<Place>,   // Where each job's results are.
}
  claim every place in @places { place.start <= place.end <= @bytes.size }

type Place { start: Size, end: Size }

pub fn MainMemory.new(job_count: Size) -> MainMemory {
  claim result.job_count() == job_count

  MainMemory { places: List.filled(job_count, Place { start: 0, end: 0 }) }
}

pub spec fn MainMemory.job_count(self) -> Size { @places.size }

// A job's results, which are empty until it has been unloaded.
pub fn MainMemory.result(self, job: Size) -> [u8] {
  require job < @places.size

  @bytes[@places[job].start..@places[job].end]
}

// These jobs' results, one after another. It doesn't call `result`, because a `proved require` uses
// it. If one of those leads to ordinary code of ours, an importer's release only assumes that the
// code returns, and then won't rule out any panic by this package's claims.
pub spec fn MainMemory.results_of(self, sources: [Size]) -> [u8] {
  last = sources.last() else return []
  earlier = @results_of(sources[..sources.size - 1])
  place = @places.get(last) else return earlier
  earlier + @bytes[place.start..place.end]
}

pub proof fn results_grow(main: MainMemory, sources: [Size], count: Int) {
  require 0 <= count <= sources.size
  decreases sources.size

  claim main.results_of(sources[..count]).size <= main.results_of(sources).size

  if count < sources.size { results_grow(main, sources[..sources.size - 1], count) }
}

// What a job's load would bring in now, besides its code.
pub spec fn MainMemory.input_of(self, job: Job) -> [u8] { job.input + @results_of(job.sources) }

pub spec fn MainMemory.differs_only_in(self, before: MainMemory, job: Size) -> Bool {
  @job_count() == before.job_count()
    and every other in 0..@job_count() { other == job or @result(other) == before.result(other) }
}

pub fn MainMemory.store(edit self, job: Size, output: [u8]) {
  require job < @places.size
  claim @differs_only_in(old self, job) and @result(job) == output

  start = @bytes.size
  @bytes.extend(output)
  @places[job] = Place { start, end: @bytes.size }
}
