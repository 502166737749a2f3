// Carries a schedule out on real bytes.

import ./local_memory { LocalMemory, Work }
import ./schedule { Schedule }
import ./timeline
import ./workload { Job, Machine, Refusal, Task }

pub type Report {
  pub readonly schedule: Schedule,
  main_memory: List<u8>,  // The results, in the order that they were unloaded.
  places: List<Place>,    // Where each job's results are.
}

type Place { start: Size, end: Size }

// Every load, compute and unload takes effect in the order of its start, so `program` sees what
// the real machine would have had in that half.
pub fn run<E>(
  machine: Machine,
  tasks: [Task],
  jobs: [Job],
  program: fn(Work, edit [u8]) fails E,
) -> Report fails Refusal | E {
  schedule = Schedule.new(machine, tasks, jobs)
  visits = schedule.visits[..]

  // The bytes of a half that no job reaches aren't worth allocating.
  var largest: Size = 0
  for job in jobs {
    largest = max(largest, workload.footprint(tasks[job.task], job))
  }

  var local = LocalMemory.new(largest)

  var main_memory = List<u8>(), places = List.filled(jobs.size, Place { start: 0, end: 0 })
  var computed = 0
  for number in 0..2 * visits.size {
    (position, phase) = timeline.nth_copy(visits, number)
    visit = visits[position]
    starts_at = if phase == :load { visit.load.start } else { visit.unload.start }
    while visits.get(computed) is some(due) and due.compute.start <= starts_at {
      local.compute(due, tasks[due.task], jobs[due.job], program)
      computed += 1
    }

    if phase == :load {
      local.load(visit, tasks[visit.task], jobs[visit.job])
    } else {
      start = main_memory.size
      local.unload(visit, tasks[visit.task], jobs[visit.job], edit main_memory)
      places[visit.job] = Place { start, end: main_memory.size }
    }
  }

  Report { schedule, main_memory, places }
}

// The bytes that reached main memory for the job at this position in the list of jobs.
pub fn Report.result(self, job: Size) -> [u8] {
  require job < @places.size

  @main_memory[@places[job].start..@places[job].end]
}
