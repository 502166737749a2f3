// Records one job's stay in local memory.

import ./workload { Ticks }

pub type Half = Int where 0 <= it <= 1

// The ticks from `start` up to, but not including, `end`.
pub data Span { start: Ticks, end: Ticks }

pub fn Span.ticks(self) -> Int { @end - @start }

// A job holds its half from the start of its load to the end of its unload.
pub data Visit {
  job: Size,  // A position in the list of jobs.
  task: Size,
  priority: Int,
  urgency: Int,  // The most urgent priority of this job and all that depend on it.
  release: Ticks,

  // How many visits had begun before that tick. It spares `blocking.loads_before_ready` a search.
  loads_before_release: Size,
  ready: Ticks,  // The later of the release and the end of its sources' last unload.
  half: Half,
  skipped_code: Bool,  // The half already held the code, so only the input was loaded.
  load: Span,
  compute: Span,
  unload: Span,
}

// The ticks from the job's release until its results are in main memory.
pub fn Visit.response_ticks(self) -> Int { @unload.end - @release }
