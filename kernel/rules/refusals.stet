// When a workload may be refused.

part of rules

// Whether nothing is wrong with any of the first `count` jobs.
pub spec fn fit_up_to(machine: Machine, tasks: [Task], jobs: [Job], count: Int) -> Bool {
  count <= jobs.size and every number in 0..count {
    tasks.get(jobs[number].task) is some(task)
      and reads_earlier_jobs(jobs[number], number)
      and bytes_of(task, input_size_of(tasks, jobs, jobs[number])) <= machine.half_size
  }
}

pub spec fn all_fit(machine: Machine, tasks: [Task], jobs: [Job]) -> Bool {
  fit_up_to(machine, tasks, jobs, jobs.size)
}

// Whether an Int could count to the end even if the jobs ran one at a time, after the last release.
pub spec fn has_time_for(machine: Machine, tasks: [Task], jobs: [Job]) -> Bool {
  work = jobs.sum(job => ticks_alone(machine, tasks, jobs, job))
  every job in jobs { job.release + work <= Int.max_value() }
}

// Whether a refusal tells the truth about a workload. One that names a job names the first bad one.
pub spec fn justifies(refusal: Refusal, machine: Machine, tasks: [Task], jobs: [Job]) -> Bool {
  match refusal {
    :unknown_task(e) => jobs.get(e.job) is some(job)
      and fit_up_to(machine, tasks, jobs, e.job)
      and e.task == job.task >= tasks.size
    :bad_source(e) => jobs.get(e.job) is some(job)
      and fit_up_to(machine, tasks, jobs, e.job)
      and job.task < tasks.size
      and any i, source in job.sources {
        e.source == source >= e.job and every k in 0..i { job.sources[k] < e.job }
      }
    :too_large(e) => jobs.get(e.job) is some(job)
      and fit_up_to(machine, tasks, jobs, e.job)
      and tasks.get(job.task) is some(task)
      and reads_earlier_jobs(job, e.job)
      and e.needed == min(bytes_of(task, input_size_of(tasks, jobs, job)), Int.max_value())
      and e.needed > machine.half_size == e.half_size
    :clock_overflow => all_fit(machine, tasks, jobs) and not has_time_for(machine, tasks, jobs)
  }
}
