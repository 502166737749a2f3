// Describes a machine and the work that it's given, and says what that work costs.

import ./rules

// A moment, counted from 0, or a length of time. The caller decides how long a tick is.
pub type Ticks = Int where it >= 0
pub type Positive = Int where it >= 1

pub data Machine {
  half_size: Size,           // The bytes in each half of local memory.
  bytes_per_tick: Positive,  // The share of the memory bus that the copy engine can count on.
  setup_ticks: Ticks = 0,    // What it costs to start a load or an unload.
}

// A program that jobs run. Jobs of the same task share its code.
pub data Task {
  code: List<u8>,
  output_size: Size,
  compute_ticks: Positive,
  code_name: Text = "",  // Tasks with the same name and the same code share it. Empty is no name.
}

// One run of a task on one input.
pub data Job {
  task: Size,     // A position in the list of tasks.
  priority: Int,  // A smaller number is more urgent.
  release: Ticks,
  input: [u8],
  sources: List<Size> = [],  // The positions of earlier jobs, whose results follow `input`.
}

// Why a workload can't run. Each `job` is a position in the list of jobs.
pub type Refusal =
  | unknown_task(UnknownTask)
  | too_large(TooLarge)
  | clock_overflow
  | bad_source(BadSource)

pub data UnknownTask { job: Size, task: Size }
pub data BadSource { job: Size, source: Size }

// `needed` is the largest Int if the job needs even more.
pub data TooLarge { job: Size, needed: Int, half_size: Size }

pub Refusal is Shown {
  fn text(self) -> Text {
    match self {
      :unknown_task(e) => "job {e.job} names task {e.task}, which doesn't exist"
      :bad_source(e) => "job {e.job} names source {e.source}, which isn't an earlier job"
      :too_large(e) if e.needed == Int.max_value() =>
        "job {e.job} needs at least {e.needed} bytes, but a half holds {e.half_size}"
      :too_large(e) => "job {e.job} needs {e.needed} bytes, but a half holds {e.half_size}"
      :clock_overflow => "the schedule would end after the last tick that an Int can count"
    }
  }
}

// The bytes of a job's own input and its sources' results. Until the job is known to fit, they may
// be more than an Int can count.
internal inline fn input_size(tasks: [Task], jobs: [Job], job: Job) -> i128 {
  proved require rules.has_known_sources(tasks, jobs, job)
  claim result == rules.input_size_of(tasks, jobs, job)

  var size = i128(job.input.size)
  for source in job.sources { size += tasks[jobs[source].task].output_size }
  size
}

// The bytes of a half that a job fills.
internal fn footprint(tasks: [Task], jobs: [Job], job: Job) -> i128 {
  proved require job.task < tasks.size and rules.has_known_sources(tasks, jobs, job)

  task = tasks[job.task]
  input_size(tasks, jobs, job) + task.code.size + task.output_size
}

// Refuses the first job that could never run on this machine.
pub fn check_jobs(machine: Machine, tasks: [Task], jobs: [Job]) fails Refusal {
  claim succeeds == rules.all_fit(machine, tasks, jobs)
  claim if fails refusal { rules.justifies(refusal, machine, tasks, jobs) }

  for number, job in jobs {
    if job.task >= tasks.size {
      fail :unknown_task(UnknownTask { job: number, task: job.task })
    }

    if job.sources.first_where(source => source >= number) is some(source) {
      fail :bad_source(BadSource { job: number, source })
    }

    needed = Int.of(footprint(tasks, jobs, job)) else Int.max_value()
    if needed > machine.half_size {
      fail :too_large(TooLarge { job: number, needed, half_size: machine.half_size })
    }
  }
}

// How long one load or unload takes, or none if an Int can't count that high. Even a copy of
// nothing takes a tick, so that every phase has its own place on a timeline.
pub fn Machine.copy_ticks(self, bytes: Size) -> Positive? {
  max(1, try @setup_ticks.checked_add(bytes.ceil_div(@bytes_per_tick)))
}
