// Carries a schedule out on real bytes.

part proofs/runner

import ./local_memory { LocalMemory, Work, call_program, has_job, is_fresh_start, output_in }
import ./main_memory { MainMemory }
import ./rules
import ./schedule { Schedule }
import ./timeline
import ./visit { Visit }
import ./workload { Job, Machine, Refusal, Task }

pub type Report { pub readonly schedule: Schedule, main: MainMemory }
  claim @main.job_count() == @schedule.visits.size

// Whether the program has been called once for each job.
pub spec fn ran_each_once(jobs: [Job]) -> Bool {
  call_program.calls.size == jobs.size and every job in 0..jobs.size {
    any call_program(work) returned _ { work.job == job }
  }
}

// Whether each job's result is just what the program left in that job's output.
pub spec fn has_what_was_written(report: Report) -> Bool {
  every call_program(work, output) returned _ {
    work.job < report.main.job_count() and report.result(work.job) == output
  }
}

// Whether each job's result has as many bytes as its task's output. A strict caller needs that to
// index one.
pub spec fn has_whole_results(report: Report, tasks: [Task], jobs: [Job]) -> Bool {
  report.schedule.visits.size == jobs.size and every job in 0..jobs.size {
    report.result(job).size == rules.output_size_of(tasks, jobs, job)
  }
}

// Whether these are as many bytes as a job's nth source writes, and they're in the job's input just
// after its own and those of the sources that it names first.
spec fn is_nth_result(
  bytes: [u8],
  n: Int,
  input: [u8],
  job: Job,
  tasks: [Task],
  jobs: [Job],
) -> Bool {
  0 <= n < job.sources.size
    and bytes.size == rules.output_size_of(tasks, jobs, job.sources[n])
    and appears_at(input, bytes, job.input.size + rules.results_size(tasks, jobs, job.sources[..n]))
}

// Whether the program has already run each of a job's sources, and the job is given what it wrote.
pub spec fn has_its_sources_results(work: Work, tasks: [Task], jobs: [Job]) -> Bool {
  jobs.get(work.job) is some(job) and every n, source in job.sources {
    any call_program(earlier, output) returned _ {
      earlier.job == source and is_nth_result(output, n, work.input, job, tasks, jobs)
    }
  }
}

// Every load, compute and unload takes effect in the order of its start, so `program` sees what
// the real machine would have had in that half.
pub fn run<E>(
  machine: Machine,
  tasks: [Task],
  jobs: [Job],
  program: fn(Work, edit [u8]) fails E,
) -> Report fails Refusal | E {
  claim if fails Refusal(refusal) {
    rules.justifies(refusal, machine, tasks, jobs) and call_program never called
  }

  claim if succeeds {
    Schedule.new(machine, tasks, jobs) returns planned and planned.visits == result.schedule.visits
  }

  claim before call_program(work, output) { is_fresh_start(work, output, tasks, jobs) }
  claim before call_program(work, _) { has_its_sources_results(work, tasks, jobs) }
  claim if succeeds { ran_each_once(jobs) }
  claim if succeeds { has_what_was_written(result) }
  claim if succeeds { has_whole_results(result, tasks, jobs) }

  schedule = Schedule.new(machine, tasks, jobs)
  visits = schedule.visits[..]

  // The bytes of a half that no job reaches aren't worth allocating.
  var largest: Size = 0
  for number, job in jobs {
    invariant every i in 0..number {
      rules.bytes_of(tasks[jobs[i].task], rules.input_size_of(tasks, jobs, jobs[i])) <= largest
    }

    largest = max(largest, Size(workload.footprint(tasks, jobs, job)))
  }

  var local = LocalMemory.new(largest), main = MainMemory.new(jobs.size)
  var computed = 0
  spec var written: List<List<u8>> = []  // What each job has written, in the order that they ran.
  spec var inputs: List<List<u8>> = []   // What each was loaded with, besides its code.
  spec plan = Plan { visits, tasks, jobs, half_size: largest }
  prove plan.is_valid()
  for number in 0..2 * visits.size {
    spec loaded = loads_among(visits, number)
    spec unloaded = number - loaded

    invariant inputs.size == loaded and plan.is_in(local, unloaded, written, inputs)
    invariant plan.are_inputs(inputs, written)
    invariant written.size == computed and records_the_calls(visits, written)
    invariant main.job_count() == jobs.size
    invariant has_results(main, visits, unloaded, written)

    proof next_copy(visits, number)
    (position, phase) = timeline.nth_copy(visits, number)
    visit = visits[position]
    starts_at = if phase == :load { visit.load.start } else { visit.unload.start }
    while visits.get(computed) is some(due) and due.compute.start <= starts_at {
      invariant plan.is_in(local, unloaded, written, inputs)
      invariant plan.are_inputs(inputs, written)
      invariant written.size == computed and records_the_calls(visits, written)
      invariant has_results(main, visits, unloaded, written)

      proof computing(plan, local, unloaded, written, inputs)
      proof what_a_job_sees(plan, written, inputs)
      input_size = Size(workload.input_size(tasks, jobs, jobs[due.job]))
      local.compute(due, tasks[due.task], input_size, program)
      spec written = written + [output_in(local.halves[due.half], tasks[due.task], input_size)]

      // That call has joined the record, and the earlier ones are still in it.
      prove any call_program(work, output) returned _ {
        work.job == due.job and output == written[computed]
      }

      prove every i in 0..computed {
        any call_program(work, output) returned _ {
          work.job == visits[i].job and output == written[i]
        }
      }

      computed += 1
    }

    if phase == :load {
      // Jobs run out of the list's order, so the computer can't guess which it will read next.
      if visits.get(position + 8) is some(soon) { jobs.prefetch(soon.job) }
      spec input = main.input_of(jobs[visit.job])
      proof gathering(plan, main, unloaded, written, inputs)
      proof loading(plan, local, unloaded, written, inputs, input)
      local.load(visit, tasks[visit.task], jobs[visit.job], main)
      spec inputs = inputs + [input]
    } else {
      proof unloading(plan, local, unloaded, written, inputs)
      input_size = Size(workload.input_size(tasks, jobs, jobs[visit.job]))
      local.unload(visit, tasks[visit.task], input_size, edit main)
    }
  }

  Report { schedule, main }
}

// The bytes that reached main memory for the job at this position in the list of jobs.
pub fn Report.result(self, job: Size) -> [u8] {
  require job < @schedule.visits.size
  claim never panics

  @main.result(job)
}
