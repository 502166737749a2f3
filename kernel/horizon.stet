// Bounds how late a schedule can end, to prove that the planner only runs out of ticks when the
// workload is too long. Nothing here is compiled.

import ./rules { has_time_for, ticks_alone }
import ./workload { Job, Machine, Task }

spec fn last_release(jobs: [Job]) -> Int {
  claim every job in jobs { job.release <= result }
  claim result >= 0 and (jobs.size == 0 or any job in jobs { job.release == result })

  last = jobs.last() else return 0
  max(last_release(jobs[..jobs.size - 1]), last.release)
}

// When the jobs with these numbers would end, if they ran one at a time after the last release.
pub spec fn of(numbers: [Size], machine: Machine, tasks: [Task], jobs: [Job]) -> Int {
  opaque

  claim result >= 0 and every job in jobs { job.release <= result }

  last_release(jobs) + work_of(numbers, machine, tasks, jobs, jobs.size)
}

// The time for those of the numbers that are below `count`.
spec fn work_of(numbers: [Size], machine: Machine, tasks: [Task], jobs: [Job], count: Int) -> Int {
  require 0 <= count <= jobs.size
  claim 0 <= result <= jobs[..count].sum(job => ticks_alone(machine, tasks, jobs, job))

  if count == 0 { return 0 }
  earlier = work_of(numbers, machine, tasks, jobs, count - 1)
  if any number in numbers { number == count - 1 } {
    earlier + ticks_alone(machine, tasks, jobs, jobs[count - 1])
  } else {
    earlier
  }
}

pub proof fn one_more(numbers: [Size], next: Size, machine: Machine, tasks: [Task], jobs: [Job]) {
  require next < jobs.size and not numbers.has(next)

  spec later = of(numbers + [next], machine, tasks, jobs)

  claim later == of(numbers, machine, tasks, jobs) + ticks_alone(machine, tasks, jobs, jobs[next])
  claim if has_time_for(machine, tasks, jobs) { later <= Int.max_value() }
}
