// Workloads for generated tests. Their times are small, so that ties are common and the model can
// step through every tick.

import overlap { Job, Machine, Task }
import random

pub data Workload { machine: Machine, tasks: List<Task>, jobs: List<Job> }

const signal = "The quick brown fox jumps over the lazy dog"

// Makes anything from an idle machine to an overloaded one, bound by its copies or its processor.
pub fn random_workload(edit rng: random.Rng) -> Workload {
  machine = Machine {
    half_size: 18,  // The largest job fills it exactly.
    bytes_per_tick: 1 + rng.below(4),
    setup_ticks: rng.below(3),
  }

  longest_compute = 1 + rng.below(12)
  tasks = List.filled_by(1 + rng.below(4), _ => Task {
    code: List.filled_by(rng.below(7), _ => u8(rng.below(256))),
    output_size: rng.below(7),
    compute_ticks: 1 + rng.below(longest_compute),
  })

  count = rng.below(14)
  period = 1 + rng.below(15 * count + 1)
  var jobs = List<Job>()
  for _ in 0..count {
    from = rng.below(signal.size - 6)
    jobs.push(Job {
      task: rng.below(tasks.size),
      priority: rng.below(4) - 1,
      release: rng.below(period),
      input: signal.bytes[from..from + rng.below(7)],
    })
  }

  Workload { machine, tasks, jobs }
}

// Up to three of the jobs before this one, near or far, and perhaps the same one twice.
pub fn random_sources(edit rng: random.Rng, number: Size) -> List<Size> {
  if number == 0 { return [] }
  reach = 1 + rng.below(number)
  List.filled_by(rng.below(4), _ => number - 1 - rng.below(reach))
}

// Makes some or all of the jobs read others. The half grows to hold three of the largest output.
fn chained(edit rng: random.Rng, take work: Workload) -> Workload {
  one_in = 1 + rng.below(3)
  for number, edit job in work.jobs {
    if rng.below(one_in) == 0 { job.sources = random_sources(edit rng, number) }
  }

  work.machine.half_size += 3 * (work.tasks.map(task => task.output_size).max() else 0)
  work
}

// Names most of the tasks, and gives many of them an earlier one's code. So tasks may be alike in
// their names, their bytes, both or neither.
fn named(edit rng: random.Rng, take work: Workload) -> Workload {
  names = ["", "filter", "filter", "filter", "Filter"]
  for number in 0..work.tasks.size {
    work.tasks[number].code_name = names[rng.below(names.size)]
    if number > 0 and rng.below(3) > 0 {
      work.tasks[number].code = work.tasks[rng.below(number)].code
    }
  }

  work
}

// Gives `check` a workload as it is, with sources, with code names, and with both.
fn check_each_form<E>(edit rng: random.Rng, work: Workload, check: fn(Workload) fails E) fails E {
  for form in [work, chained(edit rng, work)] {
    check(form)
    check(named(edit rng, form))
  }
}

// Gives `check` a batch of workloads, each in all its forms.
pub fn for_workloads<E>(seed: u32, check: fn(Workload) fails E) fails E {
  var rng = random.new(seed)
  for _ in 0..20 {
    work = random_workload(edit rng)
    check_each_form(edit rng, work, check)
  }
}

// A size at or beside a power of two, which is where a copy in words or blocks would slip.
fn awkward_size(edit rng: random.Rng, max_bits: Int) -> Size {
  (1 << rng.below(max_bits + 1)) + rng.below(3) - 1
}

// Gives `check` a workload whose code, inputs and outputs each have up to about 2^max_bits bytes.
pub fn with_large_jobs<E>(seed: u32, max_bits: Int, check: fn(Workload) fails E) fails E {
  var rng = random.new(seed)
  small = random_workload(edit rng)
  noise = List.filled_by((2 << max_bits) + 2, _ => u8(rng.below(256)))
  tasks = small.tasks.map(task => {
    code = noise[rng.below(1 << max_bits)..][..awkward_size(edit rng, max_bits)]
    Task { ..task, code, output_size: awkward_size(edit rng, max_bits) }
  })

  var jobs = List<Job>()
  for job in small.jobs {
    input = noise[rng.below(1 << max_bits)..][..awkward_size(edit rng, max_bits)]
    jobs.push(Job { ..job, input })
  }

  machine = Machine {
    ..small.machine,
    half_size: 3 * (1 << max_bits) + 3,
    bytes_per_tick: 1 + (1 << max_bits) / (1 + rng.below(8)),
  }

  check_each_form(edit rng, Workload { machine, tasks, jobs }, check)
}
