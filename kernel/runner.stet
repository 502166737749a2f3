// Carries a schedule out on real bytes.

part proofs/runner

import ./local_memory { LocalMemory, Work, call_program, has_job, is_fresh_start, output_in }
import ./main_memory { MainMemory }
import ./rules
import ./schedule { Schedule }
import ./timeline { Phase }
import ./visit { Visit }
import ./workload { Job, Machine, Refusal, Task }

pub type Report { pub readonly schedule: Schedule, main: MainMemory }
  claim @main.job_count() == @schedule.visits.size

// The bytes that reached main memory for the job at this position in the list of jobs.
pub fn Report.result(self, job: Size) -> [u8] {
  require job < @schedule.visits.size
  claim never panics

  @main.result(job)
}

// The rules on what the program is given: one job's own bytes, and then its sources' results.
pub spec fn starts_right(work: Work, output: [u8], tasks: [Task], jobs: [Job]) -> Bool {
  is_fresh_start(work, output, tasks, jobs) and has_its_sources_results(work, tasks, jobs)
}

// The rules on what a run returns: each job ran once, and its result is all that it wrote.
pub spec fn has_every_result(report: Report, tasks: [Task], jobs: [Job]) -> Bool {
  ran_each_once(jobs) and has_what_was_written(report) and has_whole_results(report, tasks, jobs)
}

// Whether the program has been called once for each job.
spec fn ran_each_once(jobs: [Job]) -> Bool {
  call_program.calls.size == jobs.size and every job in 0..jobs.size {
    any call_program(work) returned _ { work.job == job }
  }
}

// Whether each job's result is just what the program left in that job's output.
spec fn has_what_was_written(report: Report) -> Bool {
  every call_program(work, output) returned _ {
    work.job < report.main.job_count() and report.result(work.job) == output
  }
}

// Whether each job's result has as many bytes as its task's output. A strict caller needs that to
// index one.
spec fn has_whole_results(report: Report, tasks: [Task], jobs: [Job]) -> Bool {
  report.schedule.visits.size == jobs.size and every job in 0..jobs.size {
    report.result(job).size == rules.output_size_of(tasks, jobs, job)
  }
}

// Whether these are as many bytes as a job's nth source writes, and they're in the job's input just
// after its own and those of the sources that it names first.
spec fn is_nth_result(
  bytes: [u8],
  n: Int,
  input: [u8],
  job: Job,
  tasks: [Task],
  jobs: [Job],
) -> Bool {
  0 <= n < job.sources.size
    and bytes.size == rules.output_size_of(tasks, jobs, job.sources[n])
    and appears_at(input, bytes, job.input.size + rules.results_size(tasks, jobs, job.sources[..n]))
}

// Whether the program has already run each of a job's sources, and the job is given what it wrote.
spec fn has_its_sources_results(work: Work, tasks: [Task], jobs: [Job]) -> Bool {
  jobs.get(work.job) is some(job) and every n, source in job.sources {
    any call_program(earlier, output) returned _ {
      earlier.job == source and is_nth_result(output, n, work.input, job, tasks, jobs)
    }
  }
}

// Every load, compute and unload takes effect in the order of its start, so `program` sees what
// the real machine would have had in that half.
pub fn run<E>(
  machine: Machine,
  tasks: [Task],
  jobs: [Job],
  program: fn(Work, edit [u8]) fails E,
) -> Report fails Refusal | E {
  claim before call_program(work, output) { starts_right(work, output, tasks, jobs) }
  claim if succeeds { has_every_result(result, tasks, jobs) }

  // This can't move into a spec function, where the call wouldn't be known to return.
  claim if succeeds {
    Schedule.new(machine, tasks, jobs) returns planned and planned.visits == result.schedule.visits
  }

  claim if fails Refusal(refusal) {
    rules.justifies(refusal, machine, tasks, jobs) and call_program never called
  }

  schedule = Schedule.new(machine, tasks, jobs)
  var runner = Runner.new(schedule.visits, tasks, jobs)
  while runner.unloaded < jobs.size {
    invariant runner.is_running(schedule.visits, tasks, jobs) and runner.has_the_right_bytes()
    invariant matches_the_calls(schedule.visits, runner.outputs)
    decreases 3 * jobs.size - runner.loaded - runner.computed - runner.unloaded

    match runner.next_phase() {
      :load => runner.load()
      :compute => runner.compute(program)
      :unload => runner.unload()
    }
  }

  Report { schedule, main: take runner.main }
}

// Jobs go through each phase in the order of their visits, so three counts say how far a run is.
// The methods that the loop calls are `inline`, since a run is slower if they aren't.
type Runner {
  visits: [Visit],
  tasks: [Task],
  jobs: [Job],
  local: LocalMemory,
  main: MainMemory,
  loaded: Size = 0,
  computed: Size = 0,
  unloaded: Size = 0,
  inputs: ProofOnly<List<List<u8>>> = proof_only([]),   // What each visit loaded, besides its code.
  outputs: ProofOnly<List<List<u8>>> = proof_only([]),  // What each visit's compute wrote.
}

fn Runner.new(visits: [Visit], tasks: [Task], jobs: [Job]) -> Runner {
  proved require can_be_run(visits, tasks, jobs)
  claim result.is_running(visits, tasks, jobs) and result.has_the_right_bytes()
  claim result.outputs.is_empty()

  local = LocalMemory.new(largest_footprint(tasks, jobs))
  Runner { visits, tasks, jobs, local, main: MainMemory.new(jobs.size) }
}

// The bytes of a half that no job reaches aren't worth allocating.
fn largest_footprint(tasks: [Task], jobs: [Job]) -> Size {
  proved require all_fit_in(largest_size, tasks, jobs)
  claim all_fit_in(result, tasks, jobs)

  var largest: Size = 0
  for number, job in jobs {
    invariant every i in 0..number {
      rules.bytes_of(tasks[jobs[i].task], rules.input_size_of(tasks, jobs, jobs[i])) <= largest
    }

    largest = max(largest, Size(workload.footprint(tasks, jobs, job)))
  }

  largest
}

// Which of the next load, the next compute and the next unload starts first.
inline fn Runner.next_phase(self) -> Phase {
  proved require @has_the_right_bytes() and @unloaded < @visits.size
  claim match result {
    :load => @can_load()
    :compute => @computed < @loaded
    :unload => @unloaded < @computed
  }

  load_at = @visits.get(@loaded)?.load.start else Int.max_value()
  compute_at = @visits.get(@computed)?.compute.start else Int.max_value()
  unload_at = @visits[@unloaded].unload.start
  if compute_at <= min(load_at, unload_at) { return :compute }
  if load_at < unload_at { :load } else { :unload }
}

inline fn Runner.load(edit self) {
  proved require @has_the_right_bytes() and @can_load()
  claim @has_the_right_bytes() and @loaded == old @loaded + 1

  // Jobs run out of the list's order, so the computer can't guess which it will read next.
  if @visits.get(@loaded + 8) is some(soon) { @jobs.prefetch(soon.job) }

  visit = @visits[@loaded]
  spec input = @main.input_of(@jobs[visit.job])
  proof sources_are_in_main_memory(self)
  @local.load(visit, @tasks[visit.task], @jobs[visit.job], @main)
  @inputs = proof_only(@inputs + [input])
  @loaded += 1
}

inline fn Runner.compute<E>(edit self, program: fn(Work, edit [u8]) fails E) fails E {
  proved require @has_the_right_bytes() and @computed < @loaded

  spec before = old self
  spec due = before.visits[before.computed]

  claim before call_program(work, output) {
    work.job == due.job
      and is_fresh_start(work, output, before.tasks, before.jobs)
      and before.is_input_of(work.input, before.jobs[due.job])
  }

  claim if succeeds { @has_the_right_bytes() and @computed == before.computed + 1 }
  claim if succeeds { @outputs == before.outputs + [@outputs[before.computed]] }
  claim if succeeds { called_once_for(due.job, @outputs[before.computed]) }

  visit = @visits[@computed]
  @local.compute(visit, @tasks[visit.task], @input_size(visit), program)
  @outputs = proof_only(@outputs + [@output_of(visit)])
  @computed += 1
}

inline fn Runner.unload(edit self) {
  proved require @has_the_right_bytes() and @unloaded < @computed
  claim @has_the_right_bytes() and @unloaded == old @unloaded + 1

  visit = @visits[@unloaded]
  @local.unload(visit, @tasks[visit.task], @input_size(visit), edit @main)
  @unloaded += 1
}

inline fn Runner.input_size(self, visit: Visit) -> Size {
  proved require can_be_run(@visits, @tasks, @jobs) and visit.job < @jobs.size
  claim result == @input_size_of(visit)

  Size(workload.input_size(@tasks, @jobs, @jobs[visit.job]))
}
