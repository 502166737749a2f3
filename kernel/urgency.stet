// Works out how urgent each job is, so that an urgent reader doesn't starve behind its sources.

import ./rules
import ./workload { Job }

// Returns each job's urgency. Readers come after their sources, so one pass from the end will do.
internal fn of_each(jobs: [Job]) -> List<Int> {
  proved require rules.all_read_earlier_jobs(jobs)
  claim rules.are_urgencies_of(result, jobs)

  var urgencies = List.filled(jobs.size, Int.max_value())
  for reader, job in reverse jobs {
    urgencies[reader] = min(urgencies[reader], job.priority)
    for done, source in job.sources {
      invariant urgencies.size == jobs.size and are_passed_on(urgencies, jobs, reader + 1)
      invariant are_explained(urgencies, jobs, reader) and urgencies[reader] <= job.priority
      invariant every i in 0..done { urgencies[job.sources[i]] <= urgencies[reader] }

      urgencies[source] = min(urgencies[source], urgencies[reader])
    }
  }

  urgencies
}

// The jobs from `from` on are finished, and have passed their urgency to their sources.
spec fn are_passed_on(urgencies: [Int], jobs: [Job], from: Int) -> Bool {
  require 0 <= from and urgencies.size == jobs.size

  every reader in from..jobs.size {
    urgencies[reader] <= jobs[reader].priority and every source in jobs[reader].sources {
      source < reader and urgencies[source] <= urgencies[reader]
    }
  }
}

// Each urgency is the one that a job starts with, or else comes from a reader.
spec fn are_explained(urgencies: [Int], jobs: [Job], from: Int) -> Bool {
  0 <= from and urgencies.size == jobs.size and every number, job in jobs {
    urgencies[number] == (if number < from { Int.max_value() } else { job.priority })
      or any reader in from..jobs.size {
        jobs[reader].sources.has(number) and urgencies[reader] == urgencies[number]
      }
  }
}
