// What the two memories hold at each point of a run.

part of runner

spec data Plan { visits: List<Visit>, tasks: List<Task>, jobs: List<Job>, half_size: Int }

spec fn Plan.input_size(self, visit: Visit) -> Int {
  job = @jobs.get(visit.job) else return 0
  rules.input_size_of(@tasks, @jobs, job)
}

// The visits keep the rules, and each is for its own job, which fits in a half.
spec fn Plan.is_valid(self) -> Bool {
  rules.is_safe(@visits)
    and rules.skips_just_the_code_that_is_there(@visits)
    and every visit in @visits {
      visit.job < @jobs.size
        and visit.task < @tasks.size
        and rules.bytes_of(@tasks[visit.task], @input_size(visit)) <= @half_size
    }
}

spec fn Plan.has_loaded(self, local: LocalMemory, visit: Visit) -> Bool {
  visit.task < @tasks.size
    and visit.job < @jobs.size
    and has_job(local.halves[visit.half], @tasks[visit.task], @jobs[visit.job].input)
}

spec fn Plan.output(self, local: LocalMemory, visit: Visit) -> [u8] {
  if visit.task >= @tasks.size or visit.job >= @jobs.size { return [] }
  output_in(local.halves[visit.half], @tasks[visit.task], @input_size(visit))
}

// Each half has the code and the input of the last job that was loaded into it, and what a job
// wrote is still there until it's unloaded.
spec fn Plan.is_in(self, local: LocalMemory, unloaded: Int, written: [[u8]], loaded: Int) -> Bool {
  opaque

  claim if result {
    0 <= unloaded <= written.size <= loaded <= @visits.size and local.has_half_size(@half_size)
  }

  0 <= unloaded <= written.size <= loaded <= @visits.size
    and local.has_half_size(@half_size)
    and (every i in unloaded..loaded { is_latest(@visits, i, loaded) })
    and (every i in 0..loaded {
      if is_latest(@visits, i, loaded) { @has_loaded(local, @visits[i]) }
    })
    and every i in unloaded..written.size { @output(local, @visits[i]) == written[i] }
}

// How many of the copy engine's first `copies` copies are loads.
spec fn loads_among(visits: [Visit], copies: Int) -> Int {
  require 0 <= copies <= 2 * visits.size
  claim 0 <= copies - result <= result <= visits.size

  begun = (copies + 1) / 2
  if copies % 2 == 0
      and 0 < begun < visits.size
      and visits[begun].load.start <= visits[begun - 1].unload.start {
    begun + 1
  } else {
    begun
  }
}

// Whether a job was the last to use its half, once `loaded` jobs have been loaded.
spec fn is_latest(visits: [Visit], position: Int, loaded: Int) -> Bool {
  require 0 <= position and loaded <= visits.size

  every later in position + 1..loaded { visits[later].half != visits[position].half }
}

proof fn next_copy(visits: [Visit], number: Size) {
  require rules.is_safe(visits) and number < 2 * visits.size

  spec loaded = loads_among(visits, number)
  spec unloaded = number - loaded
  spec position = timeline.nth_copy(visits, number).0

  claim if timeline.nth_copy(visits, number).1 == :load {
    position == loaded < visits.size
      and loads_among(visits, number + 1) == loaded + 1
      and every i in unloaded..loaded { visits[i].half != visits[position].half }
  } else {
    position == unloaded < loaded
      and loads_among(visits, number + 1) == loaded
      and (loaded == visits.size or visits[position].unload.start < visits[loaded].load.start)
  }
}

// Skipped code is in the half, and a load leaves the other half's job alone.
proof fn loading(plan: Plan, local: LocalMemory, unloaded: Int, written: [[u8]], loaded: Int) {
  require plan.is_valid()
    and plan.is_in(local, unloaded, written, loaded)
    and loaded < plan.visits.size

  spec visit = plan.visits[loaded]
  spec code = plan.tasks[visit.task].code

  require every i in unloaded..loaded { plan.visits[i].half != visit.half }

  claim if visit.skipped_code { local.halves[visit.half][..code.size] == code }
  claim every next: LocalMemory {
    if next.differs_only_in(local, visit.half) and plan.has_loaded(next, visit) {
      plan.is_in(next, unloaded, written, loaded + 1)
    }
  }
}

// A job that has been loaded is still whole, and computing it leaves the other half's job alone.
proof fn computing(plan: Plan, local: LocalMemory, unloaded: Int, written: [[u8]], loaded: Int) {
  require plan.is_in(local, unloaded, written, loaded) and written.size < loaded

  spec visit = plan.visits[written.size]

  claim plan.has_loaded(local, visit)
  claim every next: LocalMemory {
    if next.differs_only_in(local, visit.half) and plan.has_loaded(next, visit) {
      plan.is_in(next, unloaded, written + [plan.output(next, visit)], loaded)
    }
  }
}

// What's unloaded is what the job wrote.
proof fn unloading(plan: Plan, local: LocalMemory, unloaded: Int, written: [[u8]], loaded: Int) {
  require plan.is_in(local, unloaded, written, loaded) and unloaded < written.size

  claim plan.output(local, plan.visits[unloaded]) == written[unloaded]
  claim plan.is_in(local, unloaded + 1, written, loaded)
}

// What each unloaded job wrote is in main memory.
spec fn has_results(main: MainMemory, visits: [Visit], unloaded: Int, written: [[u8]]) -> Bool {
  unloaded <= written.size <= visits.size and every i in 0..unloaded {
    visits[i].job < main.job_count() and main.result(visits[i].job) == written[i]
  }
}

// The program has been called for just the first visits, and left these bytes in their outputs.
spec fn records_the_calls(visits: [Visit], written: [[u8]]) -> Bool {
  call_program.calls.size == written.size <= visits.size
    and (every i in 0..written.size {
      any call_program(work) returned _ { work.job == visits[i].job }
    })
    and every call_program(work, output) returned _ {
      any i in 0..written.size { visits[i].job == work.job and written[i] == output }
    }
}
