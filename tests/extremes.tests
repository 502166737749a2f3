import overlap { Blocking, Job, Machine, Refusal, Schedule, Task }
import ./helpers { refusal_of }
import ./workloads { for_workloads }

// A failure is fine here, but a panic isn't.
test "any numbers at all get a schedule or a refusal" (
  machine: Machine,
  task: Task,
  arrivals: List<(Int, overlap.Ticks)>,
) {
  jobs = arrivals.map(((priority, release)) => Job { task: 0, priority, release, input: "in" })
  fits = task.code.size + 2 + task.output_size <= machine.half_size
  schedule = Schedule.new(machine, [task], jobs) catch refusal {
    expect if fits { refusal == Refusal.clock_overflow } else { refusal is :too_large(_) }
    return
  }

  expect fits or jobs.is_empty()
  for job in 0..jobs.size {
    expect 0 <= schedule.blocking(job).total() < schedule.visit(job).response_ticks()
  }
}

test "a workload runs the same far in the future, and with extreme priorities" (seed: u32) {
  far = Int.max_value() - 1000
  extremes = [Int.min_value(), -1, Int.max_value() - 1, Int.max_value()]
  for_workloads(seed, work => {
    moved = work.jobs.map(job => {
      Job { ..job, release: job.release + far, priority: extremes[job.priority + 1] }
    })

    now = Schedule.new(work.machine, work.tasks, work.jobs)
    later = Schedule.new(work.machine, work.tasks, moved)
    for job in 0..moved.size {
      expect later.visit(job).unload.end == now.visit(job).unload.end + far
      expect later.blocking(job) == now.blocking(job)
    }
  })
}

test "any workload may end on the last tick that an Int can count, but not after it" (seed: u32) {
  for_workloads(seed, work => {
    last = Schedule.new(work.machine, work.tasks, work.jobs).visits.last() else return
    spare = Int.max_value() - last.unload.end
    in_time = work.jobs.map(job => Job { ..job, release: job.release + spare })
    expect Schedule.new(work.machine, work.tasks, in_time).visit(last.job).unload.end
      == Int.max_value()

    too_late = in_time.map(job => Job { ..job, release: job.release + 1 })
    expect Schedule.new(work.machine, work.tasks, too_late) fails :clock_overflow
  })
}

test "a job can be blocked for nearly every tick that an Int can count" {
  long = Int.max_value() / 2 - 2
  machine = Machine { half_size: 0, bytes_per_tick: 1 }
  tasks = [long, 1].map(compute_ticks => Task { code: [], output_size: 0, compute_ticks })
  slow = Job { task: 0, priority: 1, release: 0, input: "" }
  urgent = Job { task: 1, priority: 0, release: 2, input: "" }
  schedule = Schedule.new(machine, tasks, [slow, slow, urgent])
  expect schedule.blocking(2)
    == Blocking { before_load: long, before_compute: long - 2, before_unload: 0 }
  expect schedule.blocking(2).total() == 2 * long - 2
  expect schedule.visit(2).response_ticks() == 2 * long + 1
}

test "the fastest bus moves anything in a tick" {
  machine = Machine { half_size: 1 << 56, bytes_per_tick: Int.max_value() }
  task = Task { code: [1, 2], output_size: (1 << 56) - 2, compute_ticks: 1 }
  job = Job { task: 0, priority: 0, release: 0, input: "" }
  expect Schedule.new(machine, [task], [job]).visit(0).response_ticks() == 3
}

fn refusal_of_reader(source_count: Size) -> Text? {
  machine = Machine { half_size: 1 << 56, bytes_per_tick: 1 }
  tasks = [1 << 56, 0].map(output_size => Task { code: [], output_size, compute_ticks: 1 })
  source = Job { task: 0, priority: 0, release: 0, input: "" }
  reader = Job { ..source, task: 1, sources: List.filled(source_count, 0) }
  refusal_of(machine, tasks, [source, reader])
}

test "a job whose sources write more than an Int can count is refused" {
  expect refusal_of_reader(1) is none
  expect refusal_of_reader(127) == "job 1 needs {127 << 56} bytes, but a half holds {1 << 56}"
  expect refusal_of_reader(each(128, 256, 100_000))
    == "job 1 needs at least {Int.max_value()} bytes, but a half holds {1 << 56}"
}
