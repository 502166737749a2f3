// Why the planner's choices, one at a time, add up to a schedule that keeps the rules.

part of planner

// What holds between any two of the copy engine's copies.
spec fn Planner.keeps_the_rules(self, queue: ReadyQueue) -> Bool {
  @is_valid()
    and @is_in_step_with(queue)
    and match_their_jobs(@visits, @machine, @tasks, @jobs, queue.urgencies)
    and are_fair(@visits, @jobs, queue.urgencies)
    and rules.loads_pass_no_more_urgent_unload(@visits)
    and rules.counts_loads_before_release(@visits)
    and (@settled < @visits.size or @last_unload_goes_first(queue.urgencies))
    // The jobs so far end no later than they would one at a time.
    and @end() <= horizon.of(queue.accepted, @machine, @tasks, @jobs)
}

// What `place` keeps true, whichever job it's given.
spec fn Planner.is_valid(self) -> Bool {
  rules.all_fit(@machine, @tasks, @jobs)
    and code_ids.are_for(@code_ids, @tasks)
    and @is_safe()
    and @tracks_its_code()
    and @is_prompt()
    and rules.picks_its_halves(@visits, @tasks)
}

spec fn Planner.is_safe(self) -> Bool {
  rules.is_safe(@visits)
    and (every i in 0..@visits.size - 1 { @visits[i].unload.end <= @engine_free })
    and if @visits.last() is some(last) { last.load.end <= @engine_free <= last.unload.start }
}

spec fn Planner.tracks_its_code(self) -> Bool {
  rules.skips_just_the_code_that_is_there(@visits, @tasks) and every half in 0..2 {
    every task, id in @code_ids {
      (@code_in[half] == id) == rules.left_code(@visits, @tasks, half, task)
    }
  }
}

spec fn Planner.is_prompt(self) -> Bool {
  rules.all_compute_and_unload_promptly(@visits)
    and @engine_free == rules.room_at(@visits, @visits.size)
}

// The queue has these jobs, and knows of every load and of each unload that's settled.
spec fn Planner.is_in_step_with(self, queue: ReadyQueue) -> Bool {
  identical(queue.jobs, @jobs)
    and rules.are_urgencies_of(queue.urgencies, @jobs)
    and queue.accepted == @visits.map(visit => visit.job)
    and queue.accepted_at == @visits.map(visit => visit.load.start)
    and @visits.size - 2 <= @settled
    and has_unload_ends(queue.held.unloaded_at, @visits, @settled)
}

spec fn Planner.end(self) -> Int { @visits.last()?.unload.end else 0 }

// The earliest tick at which the next load could start.
spec fn Planner.earliest_load(self) -> Int {
  if @settled < @visits.size { @engine_free } else { @end() }
}

// No queued job could load sooner than the last unload, or has the right to load instead.
spec fn Planner.last_unload_goes_first(self, urgencies: [Int]) -> Bool {
  last = @visits.last() else return true
  every rival: Rival {
    if is_queued(@visits, @jobs, urgencies, rival) and rival.ready <= last.unload.start {
      max(rival.ready, @engine_free) == last.unload.start and last.urgency < rival.urgency
    }
  }
}

// Whether it's right for the next copy to be an unload.
spec fn Planner.may_unload(self, queue: ReadyQueue) -> Bool {
  (@settled + 2 == @visits.size and queue.now <= @engine_free)
    or (@settled + 1 == @visits.size
      and queue.now <= @end()
      and @last_unload_goes_first(queue.urgencies))
}

// Whether it's right for the next copy to be this offer's load.
spec fn Planner.may_load(self, offer: Offer, queue: ReadyQueue) -> Bool {
  queue.is_offering(offer)
    and is_fair_offer(@visits, @jobs, queue.urgencies, offer)
    and @engine_free <= offer.at <= max(@end(), queue.jobs[offer.job].release)
    and @settled == settled_by(@visits, offer.at)
    and yields_to_the_last_unload(@visits, offer)
}

// A load that goes ahead of the last unload starts sooner, or on the same tick and is as urgent.
spec fn yields_to_the_last_unload(visits: [Visit], offer: Offer) -> Bool {
  last = visits.last() else return true
  last.unload.end <= offer.at
    or offer.at < last.unload.start
    or (offer.at == last.unload.start and offer.urgency <= last.urgency)
}

// Whether the offer's job is ready by its tick, and the copy engine is free then.
spec fn Planner.has_room_for(self, offer: Offer, ready: Ticks) -> Bool {
  offer.job < @jobs.size
    and offer.at >= ready >= @jobs[offer.job].release
    and offer.at >= @engine_free
    and if @visits.last() is some(last) { not last.unload.start < offer.at < last.unload.end }
}

// When the offer's job would end if it waited for all the others, and had to load its code.
spec fn Planner.end_if_alone(self, offer: Offer) -> Int {
  require offer.job < @jobs.size

  max(@end(), offer.at) + rules.ticks_alone(@machine, @tasks, @jobs, @jobs[offer.job])
}

// Whether the last visit has this offer's figures and its job's, and takes that job's time.
spec fn Planner.ends_with_a_visit_for(self, offer: Offer, ready: Ticks) -> Bool {
  @visits.last() is some(added)
    and (added.job, added.urgency, added.load.start) == (offer.job, offer.urgency, offer.at)
    and (added.ready, added.loads_before_release) == (ready, offer.loads_before_release)
    and @is_true_to_its_job(added)
}

spec fn Planner.is_true_to_its_job(self, visit: Visit) -> Bool {
  @jobs.get(visit.job) is some(job)
    and (visit.task, visit.priority, visit.release) == (job.task, job.priority, job.release)
    and @tasks.get(job.task) is some(task)
    and rules.takes_its_time(visit, @machine, task, rules.input_size_of(@tasks, @jobs, job))
}

// A job that competes for a load, and a tick by which it's ready.
spec data Rival { job: Int, urgency: Int, release: Int, ready: Int }

spec fn rival_of(visit: Visit) -> Rival {
  Rival { job: visit.job, urgency: visit.urgency, release: visit.release, ready: visit.ready }
}

// Whether the load at this position started in good time, and was right not to be the rival's.
spec fn is_fair_to(visits: [Visit], position: Int, rival: Rival) -> Bool {
  require 0 <= position < visits.size

  visit = visits[position]
  rules.may_pass(visit, rival.urgency, rival.ready)
    and (visit.job == rival.job
      or rules.wins_a_tie(visit, rival.job, rival.urgency, rival.release, rival.ready))
    and rules.loads_promptly(visits, position, rival.ready)
    and rules.unload_may_pass(visits, position, rival.urgency, rival.ready)
}

// The same for an offer, before it's placed after these visits.
spec fn offer_is_fair_to(visits: [Visit], offer: Offer, release: Int, rival: Rival) -> Bool {
  earliest = max(rival.ready, rules.room_at(visits, visits.size))
  (offer.urgency < rival.urgency
      or (offer.urgency == rival.urgency
        and (release < rival.release or (release == rival.release and offer.job <= rival.job))))
    and if visits.last() is some(last) and last.unload.start < offer.at {
      last.unload.start <= earliest
        and offer.at <= max(earliest, last.unload.end)
        and (rival.ready > last.unload.start or last.urgency < rival.urgency)
    } else {
      offer.at <= earliest
    }
}

// Whether a job is still to be loaded, and these visits have made it ready by the rival's tick.
spec fn is_queued(visits: [Visit], jobs: [Job], urgencies: [Int], rival: Rival) -> Bool {
  0 <= rival.job < jobs.size == urgencies.size
    and (rival.urgency, rival.release) == (urgencies[rival.job], jobs[rival.job].release)
    and rival.release <= rival.ready
    and is_left(visits, rival.job)
    and every source in jobs[rival.job].sources {
      any visit in visits { visit.job == source and visit.unload.end <= rival.ready }
    }
}

// Every load was fair to each job that ran after it, and to each that's still queued.
spec fn are_fair(visits: [Visit], jobs: [Job], urgencies: [Int]) -> Bool {
  opaque

  (every j, later in visits {
    every i in 0..=j { is_fair_to(visits, i, rival_of(later)) }
  })
    and every rival: Rival {
      if is_queued(visits, jobs, urgencies, rival) {
        every i in 0..visits.size { is_fair_to(visits, i, rival) }
      }
    }
}

spec fn is_fair_offer(visits: [Visit], jobs: [Job], urgencies: [Int], offer: Offer) -> Bool {
  opaque

  offer.job < jobs.size and every rival: Rival {
    if is_queued(visits, jobs, urgencies, rival) and rival.ready <= offer.at {
      offer_is_fair_to(visits, offer, jobs[offer.job].release, rival)
    }
  }
}

// Whether `unloaded_at` has the ends of just the first `count` visits' unloads.
spec fn has_unload_ends(unloaded_at: [Ticks?], visits: [Visit], count: Int) -> Bool {
  count <= visits.size
    and (every i in 0..count {
      visits[i].job < unloaded_at.size and unloaded_at[visits[i].job] == visits[i].unload.end
    })
    and every job, end in unloaded_at {
      end is none or any i in 0..count { visits[i].job == job }
    }
}

// How many of the visits are sure to have been unloaded first, if a load starts at this tick.
spec fn settled_by(visits: [Visit], tick: Int) -> Int {
  if visits.last() is some(last) and tick < last.unload.end { visits.size - 1 } else { visits.size }
}

// Whether `after` has one more visit. Of the earlier visits, only the last one's unload can change,
// and only by being pushed back behind the new load.
spec fn adds_one_visit(before: [Visit], after: [Visit]) -> Bool {
  after.size == before.size + 1
    and (every i in 0..before.size - 1 { after[i] == before[i] })
    and if before.last() is some(last) {
      unload = after[before.size - 1].unload
      at = after[before.size].load.start
      after[before.size - 1] == Visit { ..last, unload }
        and unload.ticks() == last.unload.ticks()
        and if at < last.unload.end {
          at <= last.unload.start and at < unload.start
        } else {
          unload == last.unload
        }
    }
}

spec fn is_left(visits: [Visit], job: Int) -> Bool {
  every visit in visits { visit.job != job }
}

// A job with no source left to load is always to be found, since each source is an earlier job.
// The first job that's left will do.
proof fn some_job_is_clear(visits: [Visit], jobs: [Job]) {
  require rules.all_read_earlier_jobs(jobs) and visits.size < jobs.size

  claim any number, job in jobs {
    is_left(visits, number) and every source in job.sources { not is_left(visits, source) }
  }

  if not any number in 0..jobs.size { is_left(visits, number) } {
    pigeonhole(range_list(0, jobs.size), number => number, visits.map(visit => Int(visit.job)))
  }
}

// The queue knows of each rival that's ready by a tick, if it knows of the unloads that end by
// then.
proof fn can_offer_each_rival(visits: [Visit], queue: ReadyQueue, tick: Int) {
  require queue.accepted == visits.map(visit => visit.job)
  require has_unload_ends(queue.held.unloaded_at, visits, settled_by(visits, tick))

  claim every rival: Rival {
    if is_queued(visits, queue.jobs, queue.urgencies, rival) and rival.ready <= tick {
      queue.can_offer(rival.job)
    }
  }
}

// Whether `after` adds a visit for this offer, and both keep the rules for sharing the machine.
spec fn adds_the_offer(before: [Visit], after: [Visit], offer: Offer, jobs: [Job]) -> Bool {
  adds_one_visit(before, after)
    and rules.is_safe(before)
    and rules.is_safe(after)
    and offer.job < jobs.size
    and after.last() is some(added)
    and (added.job, added.urgency, added.load.start) == (offer.job, offer.urgency, offer.at)
    and added.release == jobs[offer.job].release
}

proof fn fair_to_one_rival(
  before: [Visit],
  after: [Visit],
  offer: Offer,
  jobs: [Job],
  urgencies: [Int],
  rival: Rival,
) {
  require adds_the_offer(before, after, offer, jobs)
  require are_fair(before, jobs, urgencies) and is_fair_offer(before, jobs, urgencies, offer)
  require rival.ready > offer.at or is_queued(before, jobs, urgencies, rival)

  claim every i in 0..after.size { is_fair_to(after, i, rival) }
}

proof fn still_fair(before: [Visit], after: [Visit], offer: Offer, jobs: [Job], urgencies: [Int]) {
  require adds_the_offer(before, after, offer, jobs)
  require are_fair(before, jobs, urgencies) and is_fair_offer(before, jobs, urgencies, offer)
  require is_queued(before, jobs, urgencies, rival_of(after[before.size]))

  claim are_fair(after, jobs, urgencies)

  fair_to_one_rival(before, after, offer, jobs, urgencies, rival_of(after[before.size]))
  prove every j, later in before {
    every i in 0..=j { is_fair_to(before, i, rival_of(later)) }
  }

  // A job that reads an unload which is still to end isn't ready until after the new load starts.
  prove every rival: Rival {
    if is_queued(after, jobs, urgencies, rival) {
      every i in 0..after.size { is_fair_to(after, i, rival) }
    }
  }
}

// Loads that were each fair keep the rules on which job loads next, and when.
proof fn fair_loads_are_in_order(visits: [Visit], jobs: [Job], urgencies: [Int]) {
  require are_fair(visits, jobs, urgencies) and visits.all_distinct(visit => visit.job)

  claim rules.loads_most_urgent_first(visits) and rules.all_load_promptly(visits)
  claim rules.breaks_ties_by_arrival(visits) and rules.unloads_pass_only_less_urgent_loads(visits)
}

// Each visit is for its own job, with the right times, urgency and tick of becoming ready.
spec fn match_their_jobs(
  visits: [Visit],
  machine: Machine,
  tasks: [Task],
  jobs: [Job],
  urgencies: [Int],
) -> Bool {
  opaque

  claim if result { rules.are_of(visits, jobs) }

  rules.are_of(visits, jobs)
    and rules.all_take_their_time(visits, machine, tasks, jobs)
    and rules.all_wait_for_their_sources(visits, jobs)
    and every visit in visits { urgencies.get(visit.job) == visit.urgency }
}

proof fn still_match_their_jobs(before: [Visit], planner: Planner, queue: ReadyQueue) {
  spec after = planner.visits
  spec jobs = planner.jobs
  spec urgencies = queue.urgencies

  require adds_one_visit(before, after)
  require match_their_jobs(before, planner.machine, planner.tasks, jobs, urgencies)

  spec added = after[before.size]

  require added.job < jobs.size == urgencies.size and is_left(before, added.job)
  require planner.is_true_to_its_job(added) and added.urgency == urgencies[added.job]
  require has_unload_ends(queue.held.unloaded_at, before, settled_by(before, added.load.start))
  require held_jobs.is_ready_at(added.ready, jobs[added.job], queue.held.unloaded_at)

  claim match_their_jobs(after, planner.machine, planner.tasks, jobs, urgencies)
  claim is_queued(before, jobs, urgencies, rival_of(added))

  prove rules.all_take_their_time(after, planner.machine, planner.tasks, jobs)

  prove rules.all_wait_for_their_sources(before, jobs)
  prove every position in 0..before.size {
    rules.is_ready_after(after, position, jobs[after[position].job].sources)
  }

  prove rules.is_ready_after(after, before.size, jobs[added.job].sources)
}

// As many visits as jobs, with no two for one job, leave no job out.
proof fn a_visit_each_matches_the_workload(
  visits: [Visit],
  machine: Machine,
  tasks: [Task],
  jobs: [Job],
  urgencies: [Int],
) {
  require match_their_jobs(visits, machine, tasks, jobs, urgencies) and visits.size == jobs.size
  require rules.are_urgencies_of(urgencies, jobs) and urgencies.size <= Size.max_items()

  claim rules.runs_each_once(visits, jobs) and rules.run_at_their_urgencies(visits, jobs)
  claim rules.all_take_their_time(visits, machine, tasks, jobs)
  claim rules.all_wait_for_their_sources(visits, jobs)

  pigeonhole_in_range(visits, visit => visit.job, 0, jobs.size)
}

proof fn still_yields_to_unloads(before: [Visit], after: [Visit], offer: Offer, jobs: [Job]) {
  require adds_the_offer(before, after, offer, jobs)
    and rules.loads_pass_no_more_urgent_unload(before)
  require rules.all_compute_and_unload_promptly(before)
  require yields_to_the_last_unload(before, offer)

  claim rules.loads_pass_no_more_urgent_unload(after)
}

// Pushing an unload back changes nothing about whose code is where.
proof fn same_code_is_left(before: [Visit], after: [Visit], tasks: [Task]) {
  require after.size == before.size + 1 and rules.skips_just_the_code_that_is_there(before, tasks)
  require every i, visit in before {
    (after[i].half, after[i].task, after[i].skipped_code)
      == (visit.half, visit.task, visit.skipped_code)
  }

  spec added = after[before.size]

  require added.skipped_code == rules.left_code(before, tasks, added.half, added.task)

  claim rules.skips_just_the_code_that_is_there(after, tasks)
}
