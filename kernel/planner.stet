// Decides when each job loads, computes and unloads, and in which half.
//
// Jobs compute and unload in the order that they load, so the planner needs no clock or event
// loop. It places one whole job at a time, with its unload as early as possible. The only thing
// that a later job can change is to push that unload back, by getting to the copy engine first.
// So a job's readers are only let into the queue once the next job has been chosen, or can't be
// chosen in time to do that.

part proofs/planner

import ./code_ids
import ./held_jobs
import ./horizon
import ./ready_queue { Offer, ReadyQueue }
import ./rules
import ./visit { Half, Span, Visit }
import ./workload { Job, Machine, Positive, Refusal, Task, Ticks }

type Planner {
  visits: List<Visit> = [],
  engine_free: Ticks = 0,  // When every copy has ended, apart from the last job's unload.
  code_in: [Size?; 2] = [none, none],  // The id of the code that each half holds.
}

spec fn Planner.is_safe(self) -> Bool {
  rules.is_safe(@visits)
    and (every i in 0..@visits.size - 1 { @visits[i].unload.end <= @engine_free })
    and if @visits.last() is some(last) { last.load.end <= @engine_free <= last.unload.start }
}

spec fn Planner.tracks_its_code(self, tasks: [Task], ids: [Size]) -> Bool {
  rules.skips_just_the_code_that_is_there(@visits, tasks) and every half in 0..2 {
    every task, id in ids {
      (@code_in[half] == id) == rules.left_code(@visits, tasks, half, task)
    }
  }
}

spec fn Planner.is_prompt(self) -> Bool {
  rules.all_compute_and_unload_promptly(@visits)
    and @engine_free == rules.room_at(@visits, @visits.size)
}

spec fn Planner.is_valid(self, tasks: [Task], ids: [Size]) -> Bool {
  @is_safe() and @tracks_its_code(tasks, ids) and @is_prompt()
}

spec fn Planner.end(self) -> Int { @visits.last()?.unload.end else 0 }

// Returns a visit for each job, in the order that they run.
pub fn plan(machine: Machine, tasks: [Task], jobs: [Job]) -> List<Visit> fails Refusal {
  claim never panics
  claim terminates
  claim if succeeds { rules.is_well_planned(result) }
  claim if succeeds { rules.is_schedule_of(result, machine, tasks, jobs) }
  claim if fails refusal { rules.justifies(refusal, machine, tasks, jobs) }

  workload.check_jobs(machine, tasks, jobs)

  ids = code_ids.of_each(tasks)
  var planner = Planner {}, queue = ReadyQueue.new(jobs)
  planner.visits.reserve(jobs.size)
  spec urgencies = queue.urgencies
  while planner.visits.size < jobs.size {
    // The rules hold for the visits so far.
    invariant planner.is_valid(tasks, ids)
    invariant match_their_jobs(planner.visits, machine, tasks, jobs, urgencies)

    // No load has passed over a job that's still queued, or a more urgent job's unload.
    invariant are_fair(planner.visits, jobs, urgencies)
      and rules.loads_pass_no_more_urgent_unload(planner.visits)

    // A job has only followed another into its half to use the code that it left.
    invariant rules.picks_its_halves(planner.visits, tasks)

    // The queue's jobs and urgencies never change.
    invariant identical(queue.jobs, jobs) and queue.urgencies == urgencies

    // It knows of every load.
    invariant queue.accepted == planner.visits.map(visit => visit.job)

    // It knows of every unload but the last.
    invariant has_unload_ends(queue.held.unloaded_at, planner.visits, planner.visits.size - 1)

    // The queue counts loads by when it gave them out, which is when they started.
    invariant queue.accepted_at == planner.visits.map(visit => visit.load.start)
    invariant rules.counts_loads_before_release(planner.visits)

    // The jobs so far end no later than they would one at a time.
    invariant queue.now <= planner.engine_free
    invariant planner.end() <= horizon.of(queue.accepted, machine, tasks, jobs)

    spec left = jobs.size - queue.accepted.size

    decreases left

    spec before = planner.visits
    offer = planner.choose(edit queue)
    ready = queue.held.ready_at(offer.job) else panic("a job that's held isn't offered")

    // So if this job runs out of ticks, the workload was too long.
    prove offer.at <= horizon.of(queue.accepted, machine, tasks, jobs)
    proof horizon.one_more(queue.accepted, offer.job, machine, tasks, jobs)
    queue.accept()
    job = jobs[offer.job]
    input_size = Size(workload.input_size(tasks, jobs, job))
    spec limit = horizon.of(queue.accepted, machine, tasks, jobs)
    prove max(planner.end(), offer.at) + rules.ticks_of(machine, tasks[job.task], input_size)
      <= limit

    // A workload that has time for all its jobs has time for these.
    prove if rules.has_time_for(machine, tasks, jobs) { limit <= Int.max_value() }
    planner.place(machine, tasks, ids, job, input_size, offer, ready)
    proof still_match_their_jobs(
      before, planner.visits, machine, tasks, jobs, urgencies, queue.held.unloaded_at,
    )
    proof still_fair(before, planner.visits, offer, jobs, urgencies)
    proof still_yields_to_unloads(before, planner.visits, offer, jobs)
    proof still_has_unload_ends(before, planner.visits, queue.held.unloaded_at)

    // If that load went ahead of an unload, the unload's time is now settled too.
    if planner.visits.get(planner.visits.size - 2) is some(previous)
        and offer.at < previous.unload.start {
      queue.record_unload(previous.job, previous.unload.end)
    }
  }

  proof a_visit_each_matches_the_workload(planner.visits, machine, tasks, jobs, urgencies)
  proof fair_loads_are_in_order(planner.visits, jobs, urgencies)
  take planner.visits
}

// Chooses the next job to load. If the last job's unload goes first, the queue is told of it.
fn Planner.choose(self, edit queue: ReadyQueue) -> Offer {
  proved require @is_safe() and @engine_free == rules.room_at(@visits, @visits.size)
  proved require @visits.size < queue.jobs.size and rules.are_of(@visits, queue.jobs)
  proved require queue.accepted == @visits.map(visit => visit.job) and queue.now <= @engine_free
  proved require has_unload_ends(queue.held.unloaded_at, @visits, @visits.size - 1)

  claim never panics
  claim queue.has_the_jobs_of(old queue) and queue.is_offering(result)
  claim queue.accepted == old queue.accepted and queue.accepted_at == old queue.accepted_at
  claim has_unload_ends(queue.held.unloaded_at, @visits, settled_by(@visits, result.at))
  claim is_fair_offer(@visits, queue.jobs, queue.urgencies, result)
  claim @engine_free <= result.at <= max(@end(), queue.jobs[result.job].release)
  claim if @visits.last() is some(last) {
    last.unload.end <= result.at or not unloads_first(last, result)
  }

  var earliest = @engine_free
  if @visits.last() is some(last) {
    proof can_offer_each_rival(@visits, queue, last.unload.end - 1)
    if queue.offer(earliest, last.unload.start) is some(offer) and not unloads_first(last, offer) {
      return offer
    }

    // No job could have loaded sooner than that unload, or had the right to load instead.
    prove every rival: Rival {
      if is_queued(@visits, queue.jobs, queue.urgencies, rival)
          and rival.ready <= last.unload.start {
        max(rival.ready, @engine_free) == last.unload.start and last.urgency < rival.urgency
      }
    }

    // A more urgent job may be ready by the end of the unload, so the choice is made again.
    queue.record_unload(last.job, last.unload.end)
    earliest = last.unload.end
  }

  proof some_job_is_clear(@visits, queue.jobs)
  proof can_offer_each_rival(@visits, queue, Int.max_value())
  queue.offer(earliest) else panic("the first job that's left has no source to wait for")
}

// Whether the last job's unload gets the copy engine before the load that's on offer. If both could
// start together, the more urgent goes first. A tie goes to the load, since that keeps the
// processor fed.
fn unloads_first(last: Visit, next: Offer) -> Bool {
  last.unload.start < next.at or (last.unload.start == next.at and last.urgency < next.urgency)
}

// Starts a job's load at the time of its offer.
fn Planner.place(
  edit self,
  machine: Machine,
  tasks: [Task],
  ids: [Size],
  job: Job,
  input_size: Size,
  offer: Offer,
  ready: Ticks,
) fails Refusal {
  proved require code_ids.are_for(ids, tasks) and job.task < tasks.size
  proved require @is_valid(tasks, ids)
    and offer.at >= @engine_free
    and offer.at >= ready >= job.release
  proved require rules.bytes_of(tasks[job.task], input_size) <= machine.half_size
  proved require if @visits.last() is some(last) {
    not last.unload.start < offer.at < last.unload.end
  }

  spec deadline = max(old @end(), offer.at) + rules.ticks_of(machine, tasks[job.task], input_size)

  // The job adds no more time than it would take alone, and only a lack of ticks can stop it.
  claim if succeeds { @end() <= deadline and offer.at <= @engine_free }
  claim if fails refusal { refusal is :clock_overflow and deadline > Int.max_value() }

  // These are the parts of `is_valid`. As one claim, they take too long to prove.
  claim if succeeds { @is_safe() and @visits.size == old @visits.size + 1 }
  claim if succeeds { @tracks_its_code(tasks, ids) }
  claim if succeeds { @is_prompt() }
  claim if succeeds and rules.picks_its_halves(old @visits, tasks) {
    rules.picks_its_halves(@visits, tasks)
  }

  claim if succeeds { adds_one_visit(old @visits, @visits) }

  claim if succeeds and @visits.last() is some(added) {
    (added.job, added.load.start) == (offer.job, offer.at)
      and (added.task, added.priority, added.release) == (job.task, job.priority, job.release)
      and (added.urgency, added.ready) == (offer.urgency, ready)
      and added.loads_before_release == offer.loads_before_release
      and rules.takes_its_time(added, machine, tasks[job.task], input_size)
  }

  task = tasks[job.task]
  code_id = ids[job.task]
  half = @half_for(code_id, offer.at)
  skipped_code = @code_in[half] == code_id
  code_size = if skipped_code { 0 } else { task.code.size }
  load = copy_span(machine, offer.at, code_size + input_size)

  var processor_free: Ticks = 0, engine_free = load.end
  if edit @visits.last() is some(last) {
    processor_free = last.compute.end
    if load.start < last.unload.end {
      last.unload = span(max(last.unload.start, load.end), last.unload.ticks())
      engine_free = last.unload.end
    }
  }

  compute = span(max(load.end, processor_free), task.compute_ticks)
  unload = copy_span(machine, max(compute.end, engine_free), task.output_size)
  @engine_free = engine_free
  @code_in[half] = code_id
  @visits.push(Visit {
    job: offer.job,
    task: job.task,
    priority: job.priority,
    urgency: offer.urgency,
    release: job.release,
    loads_before_release: offer.loads_before_release,
    ready,
    half,
    skipped_code,
    load,
    compute,
    unload,
  })

  proof same_code_is_left(old @visits, @visits, tasks)
}

// The halves take turns, except that a job follows the last one into its half if that's free and
// holds the right code.
fn Planner.half_for(self, code_id: Size, at: Ticks) -> Half {
  last = @visits.last() else return 0
  if last.unload.end <= at and @code_in[last.half] == code_id { last.half } else { 1 - last.half }
}

fn copy_span(machine: Machine, start: Ticks, bytes: Size) -> Span fails Refusal {
  span(start, machine.copy_ticks(bytes) else fail :clock_overflow)
}

fn span(start: Ticks, ticks: Positive) -> Span fails Refusal {
  Span { start, end: start.checked_add(ticks) else fail :clock_overflow }
}
