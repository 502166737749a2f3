import overlap { Schedule, Span }
import ./model
import ./workloads { for_workloads }

fn pair(span: Span) -> (Int, Int) { (span.start, span.end) }

test "every job gets the same half, times and blocking as in the model" (seed: u32) {
  for_workloads(seed, work => {
    schedule = Schedule.new(work.machine, work.tasks, work.jobs)
    expect schedule.visits.size == work.jobs.size
    for job, expected in model.simulate_ticks(work.machine, work.tasks, work.jobs) {
      visit = schedule.visit(job)
      expect (visit.job, visit.half, visit.skipped_code)
        == (job, expected.half, expected.skipped_code)
      expect pair(visit.load) == expected.load
      expect pair(visit.compute) == expected.compute
      expect pair(visit.unload) == expected.unload
      expect visit.loads_before_release == schedule.visits.count(v => v.load.start < visit.release)

      blocking = schedule.blocking(job)
      expect [blocking.before_load, blocking.before_compute, blocking.before_unload]
        == expected.blocked
    }
  })
}
