// What a job's sources mean for when it's ready, and for how urgent they are.

part of rules

pub spec fn has_known_sources(tasks: [Task], jobs: [Job], job: Job) -> Bool {
  every source in job.sources { source < jobs.size and jobs[source].task < tasks.size }
}

pub spec fn reads_earlier_jobs(job: Job, number: Int) -> Bool {
  every source in job.sources { source < number }
}

pub spec fn all_read_earlier_jobs(jobs: [Job]) -> Bool {
  every number, job in jobs { reads_earlier_jobs(job, number) }
}

// Whether the visit at this position was ready at the later of its release and the end of its
// sources' last unload. Each of those is an earlier visit.
pub spec fn is_ready_after(visits: [Visit], position: Int, sources: [Size]) -> Bool {
  require 0 <= position < visits.size

  visit = visits[position]
  (every source in sources {
    any i in 0..position {
      visits[i].job == source and visits[i].unload.end <= visit.ready
    }
  })
    and (visit.ready == visit.release or any i in 0..position {
      sources.has(visits[i].job) and visits[i].unload.end == visit.ready
    })
}

pub spec fn all_wait_for_their_sources(visits: [Visit], jobs: [Job]) -> Bool {
  every position, visit in visits {
    visit.job < jobs.size and is_ready_after(visits, position, jobs[visit.job].sources)
  }
}

// Each job is at least as urgent as its own priority and as each of its readers, and no more urgent
// than one of those makes it.
pub spec fn are_urgencies_of(urgencies: [Int], jobs: [Job]) -> Bool {
  urgencies.size == jobs.size
    and (every number, job in jobs {
      urgencies[number] <= job.priority and every source in job.sources {
        source < number and urgencies[source] <= urgencies[number]
      }
    })
    and every number, job in jobs {
      urgencies[number] == job.priority or any reader in 0..jobs.size {
        jobs[reader].sources.has(number) and urgencies[reader] == urgencies[number]
      }
    }
}

// Whether the visits' urgencies are those, once they're put in the order of the jobs.
pub spec fn run_at_their_urgencies(visits: [Visit], jobs: [Job]) -> Bool {
  any urgencies: List<Int> {
    are_urgencies_of(urgencies, jobs)
      and every visit in visits { urgencies.get(visit.job) == visit.urgency }
  }
}

pub spec fn reads(jobs: [Job], reader: Size, source: Size) -> Bool {
  reader < jobs.size and jobs[reader].sources.has(source)
}
