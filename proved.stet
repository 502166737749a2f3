// Laws about what a caller gets back. This file is only here for its proofs.

import ./kernel/local_memory { Work, call_program }
import ./kernel/rules { are_apart, covers }
import ./kernel/runner { Report }
import ./kernel/schedule { Schedule }
import ./kernel/timeline { Activity, Phase }
import ./kernel/visit { Span, Visit }
import ./kernel/workload { Job, Machine, Refusal, Task }
import ./overlap

pub proof fn the_copy_engine_never_touches_the_half_in_use(schedule: Schedule) {
  claim every transfer in schedule.copy_timeline() {
    every run in schedule.processor_timeline() {
      transfer.half != run.half or are_apart(transfer.span, run.span)
    }
  }
}

pub proof fn each_unit_does_one_thing_at_a_time(schedule: Schedule) {
  spec runs = schedule.processor_timeline()
  spec copies = schedule.copy_timeline()

  claim runs.size == schedule.visits.size and copies.size == 2 * schedule.visits.size
  claim every entry in runs + copies { entry.span.start < entry.span.end }
  claim every i in 1..runs.size { runs[i - 1].span.end <= runs[i].span.start }
  claim every i in 1..copies.size { copies[i - 1].span.end <= copies[i].span.start }
}

spec fn shows(entry: Activity, visit: Visit, phase: Phase, span: Span) -> Bool {
  (entry.job, entry.half, entry.phase, entry.span) == (visit.job, visit.half, phase, span)
}

// With their sizes, this leaves the timelines no room for anything else.
pub proof fn the_timelines_show_every_phase(schedule: Schedule, position: Size) {
  require position < schedule.visits.size

  spec visit = schedule.visits[position]
  spec copies = schedule.copy_timeline()

  claim shows(schedule.processor_timeline()[position], visit, :compute, visit.compute)
  claim shows(copies[2 * position], visit, :load, visit.load)
    or shows(copies[2 * position - 1], visit, :load, visit.load)
  claim shows(copies[2 * position + 1], visit, :unload, visit.unload)
    or shows(copies[2 * position + 2], visit, :unload, visit.unload)
}

// Whether an earlier job is less urgent, and still in local memory when a later one is ready.
spec fn is_in_the_way(earlier: Visit, later: Visit) -> Bool {
  earlier.urgency > later.urgency and earlier.unload.end > later.ready
}

// Any two that are in a job's way ran one right after the other, so there can't be a third.
pub proof fn at_most_two_less_urgent_jobs_go_first(schedule: Schedule, i: Size, j: Size, k: Size) {
  require i < j < k < schedule.visits.size

  spec visits = schedule.visits

  claim if is_in_the_way(visits[i], visits[k]) and is_in_the_way(visits[j], visits[k]) {
    j == i + 1
  }
}

pub proof fn a_good_workload_is_never_refused(machine: Machine, tasks: [Task], jobs: [Job]) {
  require rules.all_fit(machine, tasks, jobs) and rules.has_time_for(machine, tasks, jobs)

  claim Schedule.new(machine, tasks, jobs) succeeds
}

pub proof fn the_processor_never_idles_while_a_job_is_loaded(
  schedule: Schedule,
  position: Size,
  tick: Int,
) {
  spec visits = schedule.visits

  require position < visits.size
  require visits[position].load.end <= tick < visits[position].compute.start

  claim any other in visits { covers(other.compute, tick) }
}

pub proof fn the_copy_engine_never_idles_while_results_wait(
  schedule: Schedule,
  position: Size,
  tick: Int,
) {
  spec visits = schedule.visits

  require position < visits.size
  require visits[position].compute.end <= tick < visits[position].unload.start

  claim rules.engine_is_busy(visits, tick)
}

pub proof fn a_ready_job_only_waits_for_a_copy_or_a_half(
  schedule: Schedule,
  position: Size,
  tick: Int,
) {
  spec visits = schedule.visits

  require position < visits.size
  require visits[position].ready <= tick < visits[position].load.start

  claim rules.engine_is_busy(visits, tick) or rules.both_halves_are_full(visits, tick)

  rules.why_a_load_waits(visits, position, position, tick)
}

// The next load doesn't wait for a job to finish computing. It starts as soon as that job is
// loaded, the other half is free, and any job is ready.
pub proof fn one_loads_while_another_runs(schedule: Schedule, running: Size, waiting: Size) {
  spec visits = schedule.visits

  require running < waiting < visits.size

  spec other_half_free = if running == 0 { 0 } else { visits[running - 1].unload.end }
  spec earliest = max(max(visits[running].load.end, other_half_free), visits[waiting].ready)

  claim if earliest < visits[running].compute.end { visits[running + 1].load.start <= earliest }
}

// All the ticks after a job was ready that it didn't spend loading, computing or unloading.
spec fn ticks_waited(visit: Visit) -> Int {
  (visit.load.start - visit.ready)
    + (visit.compute.start - visit.load.end)
    + (visit.unload.start - visit.compute.end)
}

pub proof fn a_response_is_all_waiting_and_working(schedule: Schedule, job: Size) {
  require job < schedule.visits.size

  spec visit = schedule.visit(job)

  claim visit.response_ticks()
    == (visit.ready - visit.release)
      + ticks_waited(visit)
      + visit.load.ticks()
      + visit.compute.ticks()
      + visit.unload.ticks()
  claim visit.release + visit.response_ticks() == visit.unload.end
}

// The figure that gets quoted is never more than the job waited, and blames no one who isn't less
// urgent.
pub proof fn blocking_is_never_invented(schedule: Schedule, job: Size) {
  require job < schedule.visits.size

  spec visit = schedule.visit(job)
  spec blocking = schedule.blocking(job)

  claim blocking.total() == blocking.before_load + blocking.before_compute + blocking.before_unload
  claim 0 <= blocking.total() <= ticks_waited(visit) < visit.response_ticks()
  claim if every other in schedule.visits { other.urgency <= visit.urgency } {
    blocking.total() == 0
  }
}

// A job that's more urgent than all the others has no one else to wait for.
pub proof fn blocking_is_never_hidden(schedule: Schedule, position: Size) {
  spec visits = schedule.visits

  require position < visits.size

  spec visit = visits[position]

  require every i, other in visits { i == position or other.urgency > visit.urgency }

  claim schedule.blocking(visit.job).total() == ticks_waited(visit)

  prove schedule.visit(visit.job) == visit
  prove every tick in visit.ready..visit.load.start {
    rules.copy_is_blocked(visits, visit.urgency, tick)
  } by {
    rules.why_a_load_waits(visits, position, position, tick)
  }

  prove every tick in visit.load.end..visit.compute.start {
    rules.compute_is_blocked(visits, visit.urgency, tick)
  } by {
    rules.why_a_compute_waits(visits, position, tick)
  }

  prove every tick in visit.compute.end..visit.unload.start {
    rules.copy_is_blocked(visits, visit.urgency, tick)
  } by {
    rules.why_an_unload_waits(visits, position, tick)
  }
}

pub proof fn no_job_loads_before_its_sources_are_unloaded(
  machine: Machine,
  tasks: [Task],
  jobs: [Job],
  reader: Size,
  source: Size,
) {
  require rules.reads(jobs, reader, source)

  claim if Schedule.new(machine, tasks, jobs) returns schedule {
    schedule.visit(source).unload.end
      <= schedule.visit(reader).ready
      <= schedule.visit(reader).load.start
  }
}

// Whether each of these jobs is read by the next.
spec fn is_chain(jobs: [Job], chain: [Size]) -> Bool {
  (every job in chain { job < jobs.size })
    and every i in 1..chain.size { rules.reads(jobs, chain[i], chain[i - 1]) }
}

// However long a chain is, its first job is at least as urgent as its last one asked to be.
pub proof fn an_urgent_reader_hurries_its_whole_chain(
  machine: Machine,
  tasks: [Task],
  jobs: [Job],
  chain: [Size],
) {
  require is_chain(jobs, chain) and chain.size > 0
  decreases chain.size

  claim if Schedule.new(machine, tasks, jobs) returns schedule {
    schedule.visit(chain[0]).urgency <= jobs[chain[chain.size - 1]].priority
  }

  if chain.size > 1 {
    an_urgent_reader_hurries_its_whole_chain(machine, tasks, jobs, chain[1..])
  }
}

// So a caller that names no sources gets the rules in terms of its own releases and priorities.
pub proof fn a_job_outside_any_chain_keeps_its_release_and_priority(
  machine: Machine,
  tasks: [Task],
  jobs: [Job],
  job: Size,
) {
  require job < jobs.size

  claim if Schedule.new(machine, tasks, jobs) returns schedule {
    (if jobs[job].sources.is_empty() { schedule.visit(job).ready == jobs[job].release })
      and if every other in jobs { not other.sources.has(job) } {
        schedule.visit(job).urgency == jobs[job].priority
      }
  }
}

// Whether the job at `earlier` was the last to use the half of the one at `later`.
spec fn is_last_in_its_half(visits: [Visit], earlier: Int, later: Int) -> Bool {
  0 <= earlier < later < visits.size
    and visits[earlier].half == visits[later].half
    and every between in earlier + 1..later { visits[between].half != visits[later].half }
}

// However the tasks are named, a load is only skipped after a job with the very same code.
pub proof fn a_name_never_passes_off_other_code(
  machine: Machine,
  tasks: [Task],
  jobs: [Job],
  position: Size,
) {
  require position < jobs.size

  claim if Schedule.new(machine, tasks, jobs) returns schedule {
    visits = schedule.visits
    not visits[position].skipped_code or any earlier in 0..position {
      is_last_in_its_half(visits, earlier, position)
        and tasks[visits[earlier].task].code == tasks[visits[position].task].code
    }
  }
}

// So a caller that names no task gets the rule in terms of its own tasks.
pub proof fn a_task_with_no_name_shares_with_no_other(
  machine: Machine,
  tasks: [Task],
  jobs: [Job],
  earlier: Size,
  later: Size,
) {
  claim if Schedule.new(machine, tasks, jobs) returns schedule {
    visits = schedule.visits
    if is_last_in_its_half(visits, earlier, later)
        and (tasks[visits[earlier].task].code_name == ""
          or tasks[visits[later].task].code_name == "") {
      visits[later].skipped_code == (visits[earlier].task == visits[later].task)
    }
  }
}

pub data Crashed {}

// A claim on `overlap.run` is only proved for the closures that this package passes it. A proof
// knows nothing of what a port does, so this one stands for any program: it may write anything, or
// fail.
pub port Processor {
  compute(work: Work, edit output: [u8]) fails Crashed
}

pub fn run_any_program(machine: Machine, tasks: [Task], jobs: [Job]) -> Report
    fails Refusal | Crashed {
  claim never panics
  claim terminates

  // The claims of `overlap.run` are about `call_program`, and only for the closures that it's
  // given. So they're made again here, of any program's own calls.
  claim before Processor.compute(work, output) { runner.starts_right(work, output, tasks, jobs) }
  claim if succeeds { Processor.compute.calls.size == call_program.calls.size }
  claim if succeeds { runner.has_every_result(result, tasks, jobs) }
  claim if succeeds {
    Schedule.new(machine, tasks, jobs) returns planned and planned.visits == result.schedule.visits
  }

  // The program is called in the schedule's order, and never again once it has failed.
  claim before Processor.compute(work, _) {
    Schedule.new(machine, tasks, jobs) returns schedule
      and schedule.visits.get(Processor.compute.calls.size)?.job == work.job
  }

  claim before Processor.compute(_, _) { Processor.compute never failed }

  // A run only fails if its workload is rightly refused, before any job, or if the program fails.
  claim if fails Refusal(refusal) {
    rules.justifies(refusal, machine, tasks, jobs) and Processor.compute never called
  }

  claim (fails Crashed) == (Processor.compute failed _)

  overlap.run(machine, tasks, jobs, (work, edit output) => Processor.compute(work, edit output))
}

// Two of those claims go by what `call_program` leaves in an output. That's just what the program
// left.
pub fn call_any_program(work: Work, edit output: [u8]) fails Crashed {
  claim if succeeds { Processor.compute.calls.size == 1 }
  claim if succeeds {
    every Processor.compute(given, written) returned _ { given == work and written == output }
  }

  call_program(work, edit output, (given, edit bytes) => Processor.compute(given, edit bytes))
}

// Whatever a caller reads from a report is there, and can be worked out without a panic. The laws
// above can't show that, since they only cover the calls that return.
pub fn read_any_report(machine: Machine, tasks: [Task], jobs: [Job]) fails Refusal | Crashed {
  claim never panics

  report = run_any_program(machine, tasks, jobs)
  for job in 0..jobs.size {
    _ = report.result(job)
    _ = report.schedule.visit(job).response_ticks()
    _ = report.schedule.blocking(job).total()
  }

  for entry in report.schedule.processor_timeline() { _ = entry.span.ticks() }
  for entry in report.schedule.copy_timeline() { _ = entry.span.ticks() }
}
