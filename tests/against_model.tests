import overlap { Job, Machine, Schedule, Span, Task }
import random
import ./model
import ./workloads { Workload, for_workloads, random_sources, with_large_jobs }

fn pair(span: Span) -> (Int, Int) { (span.start, span.end) }

fn check_against_model(work: Workload) {
  schedule = Schedule.new(work.machine, work.tasks, work.jobs)
  expect schedule.visits.size == work.jobs.size
  for job, expected in model.simulate_ticks(work.machine, work.tasks, work.jobs) {
    visit = schedule.visit(job)
    expect (visit.job, visit.half, visit.skipped_code)
      == (job, expected.half, expected.skipped_code)
    expect (visit.priority, visit.urgency) == (work.jobs[job].priority, expected.urgency)
    expect expected.ready == Int(visit.ready)
    expect pair(visit.load) == expected.load
    expect pair(visit.compute) == expected.compute
    expect pair(visit.unload) == expected.unload
    expect visit.loads_before_release == schedule.visits.count(v => v.load.start < visit.release)

    blocking = schedule.blocking(job)
    expect [blocking.before_load, blocking.before_compute, blocking.before_unload]
      == expected.blocked
  }
}

test "every job gets the same half, times and blocking as in the model" (seed: u32) {
  for_workloads(seed, check_against_model)
}

test "so do jobs of thousands of bytes" (seed: u32) {
  with_large_jobs(seed, 12, check_against_model)
}

test "so do hundreds of jobs, in a queue that's deep or nearly empty" {
  ticks_apart = each(1, 7)
  var rng = random.new(ticks_apart)
  tasks = List.filled_by(3, n => Task { code: [1, 2], output_size: n, compute_ticks: 1 + 3 * n })
  jobs = List.filled_by(300, _ => Job {
    task: rng.below(3),
    priority: rng.below(20),
    release: rng.below(300 * ticks_apart),
    input: "in",
  })

  machine = Machine { half_size: 6, bytes_per_tick: 1 }
  check_against_model(Workload { machine, tasks, jobs })

  var chained = List<Job>()
  for number, job in jobs {
    chained.push(Job { ..job, sources: random_sources(edit rng, number) })
  }

  check_against_model(Workload {
    machine: Machine { ..machine, half_size: 12 },
    tasks,
    jobs: chained,
  })
}
