// Decides when each job loads, computes and unloads, and in which half.
//
// Jobs compute and unload in the order that they load, so the planner needs no clock. It places one
// whole job at a time, with its unload as early as possible. The only thing that a later job can
// change is to push that unload back, by getting to the copy engine first. So an unload is only
// settled, and its readers let into the queue, once the next job has been placed, or can't be
// loaded in time to do that.

part proofs/planner

import ./code_ids
import ./held_jobs
import ./horizon
import ./ready_queue { Offer, ReadyQueue }
import ./rules
import ./visit { Half, Span, Visit }
import ./workload { Job, Machine, Positive, Refusal, Task, Ticks }

// `load` and `place` are `inline`, since planning is slower if they aren't.
type Planner {
  machine: Machine,
  tasks: [Task],
  jobs: [Job],
  code_ids: List<Size>,  // One for each task.
  visits: List<Visit> = [],
  settled: Size = 0,                   // How many of those have an unload that can no longer move.
  engine_free: Ticks = 0,              // When every copy has ended, apart from the last unload.
  code_in: [Size?; 2] = [none, none],  // The id of the code that each half holds.
}

// Returns a visit for each job, in the order that they run.
pub fn plan(machine: Machine, tasks: [Task], jobs: [Job]) -> List<Visit> fails Refusal {
  claim never panics
  claim terminates
  claim if succeeds { rules.is_well_planned(result) }
  claim if succeeds { rules.is_schedule_of(result, machine, tasks, jobs) }
  claim if fails refusal { rules.justifies(refusal, machine, tasks, jobs) }

  workload.check_jobs(machine, tasks, jobs)

  var planner = Planner { machine, tasks, jobs, code_ids: code_ids.of_each(tasks) }
  var queue = ReadyQueue.new(jobs)
  planner.visits.reserve(jobs.size)
  while planner.visits.size < jobs.size {
    // Each pass is one copy, and the rules hold for the visits so far.
    invariant planner.keeps_the_rules(queue)
    decreases 2 * jobs.size - planner.visits.size - planner.settled

    match planner.choose(edit queue) {
      some(offer) => planner.load(offer, edit queue)
      none => planner.settle_unload(edit queue)
    }
  }

  proof a_visit_each_matches_the_workload(planner.visits, machine, tasks, jobs, queue.urgencies)
  proof fair_loads_are_in_order(planner.visits, jobs, queue.urgencies)
  take planner.visits
}

// Chooses the copy engine's next copy. Returns the job to load, or none if an unload goes first.
fn Planner.choose(self, edit queue: ReadyQueue) -> Offer? {
  proved require @keeps_the_rules(queue) and queue.now <= @earliest_load()
  proved require @visits.size < @jobs.size
  claim never panics
  claim @keeps_the_rules(queue)
  claim if result is some(offer) { @may_load(offer, queue) } else { @may_unload(queue) }

  // Both halves are taken until the older job leaves.
  if @settled + 2 == @visits.size { return none }

  // The last job's unload is still to come, and a load may get ahead of it.
  if @visits.get(@settled) is some(last) {
    proof can_offer_each_rival(@visits, queue, last.unload.end - 1)
    offer = try queue.offer(@engine_free, last.unload.start)
    return if unloads_first(last, offer) { none } else { offer }
  }

  // Both halves are free. A more urgent job may have become ready during the last unload.
  proof some_job_is_clear(@visits, @jobs)
  proof can_offer_each_rival(@visits, queue, Int.max_value())
  earliest = @visits.last()?.unload.end else 0
  queue.offer(earliest) else panic("the first job that's left has no source to wait for")
}

// Whether the last job's unload gets the copy engine before the load that's on offer. If both could
// start together, the more urgent goes first. A tie goes to the load, since that keeps the
// processor fed.
fn unloads_first(last: Visit, next: Offer) -> Bool {
  last.unload.start < next.at or (last.unload.start == next.at and last.urgency < next.urgency)
}

// Lets the next unload go ahead at the time that it has now. Its readers can then be offered.
fn Planner.settle_unload(edit self, edit queue: ReadyQueue) {
  proved require @keeps_the_rules(queue) and @may_unload(queue)
  claim @keeps_the_rules(queue) and queue.now <= @earliest_load()
  claim @settled == old @settled + 1

  visit = @visits[@settled]
  queue.record_unload(visit.job, visit.unload.end)
  @settled += 1
}

// Takes the job that's on offer out of the queue, and gives it a visit.
inline fn Planner.load(edit self, offer: Offer, edit queue: ReadyQueue) fails Refusal {
  proved require @keeps_the_rules(queue) and @may_load(offer, queue) and @visits.size < @jobs.size
  claim if succeeds { @keeps_the_rules(queue) and queue.now <= @earliest_load() }
  claim if succeeds { @visits.size == old @visits.size + 1 }
  claim if fails refusal {
    refusal is :clock_overflow and not rules.has_time_for(@machine, @tasks, @jobs)
  }

  proof horizon.one_more(queue.accepted, offer.job, @machine, @tasks, @jobs)
  ready = queue.held.ready_at(offer.job) else panic("a job that's held isn't offered")
  queue.accept()
  @place(offer, ready)

  proof still_match_their_jobs(old @visits, self, queue)
  proof still_fair(old @visits, @visits, offer, @jobs, queue.urgencies)
  proof still_yields_to_unloads(old @visits, @visits, offer, @jobs)
}

// Starts a job's load at the time of its offer, and its other phases as soon as they can follow.
inline fn Planner.place(edit self, offer: Offer, ready: Ticks) fails Refusal {
  proved require @is_valid() and @has_room_for(offer, ready)

  spec deadline = (old self).end_if_alone(offer)

  // The job adds no more time than it would take alone, and only a lack of ticks can stop it.
  claim if succeeds { @end() <= deadline and offer.at <= @engine_free }
  claim if fails refusal { refusal is :clock_overflow and deadline > Int.max_value() }

  // These are the parts of `is_valid` that can change. As one claim, they take too long to prove.
  claim if succeeds { @is_safe() and adds_one_visit(old @visits, @visits) }
  claim if succeeds { @tracks_its_code() }
  claim if succeeds { @is_prompt() }
  claim if succeeds { rules.picks_its_halves(@visits, @tasks) }
  claim if succeeds { @ends_with_a_visit_for(offer, ready) }

  job = @jobs[offer.job]
  task = @tasks[job.task]
  code_id = @code_ids[job.task]
  half = @half_for(code_id, offer.at)
  skipped_code = @code_in[half] == code_id
  code_size = if skipped_code { 0 } else { task.code.size }
  input_size = Size(workload.input_size(@tasks, @jobs, job))
  load = copy_span(@machine, offer.at, code_size + input_size)

  var processor_free: Ticks = 0, engine_free = load.end
  if edit @visits.last() is some(last) {
    processor_free = last.compute.end
    if load.start < last.unload.end {
      last.unload = span(max(last.unload.start, load.end), last.unload.ticks())
      engine_free = last.unload.end
    }
  }

  compute = span(max(load.end, processor_free), task.compute_ticks)
  unload = copy_span(@machine, max(compute.end, engine_free), task.output_size)
  @engine_free = engine_free
  @code_in[half] = code_id
  @visits.push(Visit {
    job: offer.job,
    task: job.task,
    priority: job.priority,
    urgency: offer.urgency,
    release: job.release,
    loads_before_release: offer.loads_before_release,
    ready,
    half,
    skipped_code,
    load,
    compute,
    unload,
  })

  proof same_code_is_left(old @visits, @visits, @tasks)
}

// The halves take turns, except that a job follows the last one into its half if that's free and
// holds the right code.
fn Planner.half_for(self, code_id: Size, at: Ticks) -> Half {
  last = @visits.last() else return 0
  if last.unload.end <= at and @code_in[last.half] == code_id { last.half } else { 1 - last.half }
}

fn copy_span(machine: Machine, start: Ticks, bytes: Size) -> Span fails Refusal {
  span(start, machine.copy_ticks(bytes) else fail :clock_overflow)
}

fn span(start: Ticks, ticks: Positive) -> Span fails Refusal {
  Span { start, end: start.checked_add(ticks) else fail :clock_overflow }
}
