// Works out how urgent each job is, so that an urgent reader doesn't starve behind its sources.

import ./rules
import ./workload { Job }

// Returns each job's urgency. Readers come after their sources, so one pass from the end will do.
pub fn of_each(jobs: [Job]) -> List<Int> {
  claim if rules.all_read_earlier_jobs(jobs) { rules.are_urgencies_of(result, jobs) }

  var urgencies = List.filled(jobs.size, Int.max_value())
  for reader, job in reverse jobs {
    urgencies[reader] = min(urgencies[reader], job.priority)
    for source in job.sources {
      urgencies[source] = min(urgencies[source], urgencies[reader])
    }
  }

  urgencies
}
