// What the two memories hold at each point of a run.

part of runner

spec data Plan { visits: List<Visit>, tasks: List<Task>, jobs: List<Job>, half_size: Int }

spec fn Plan.input_size(self, visit: Visit) -> Int {
  job = @jobs.get(visit.job) else return 0
  rules.input_size_of(@tasks, @jobs, job)
}

// The visits keep the rules, and each is for its own job, which fits in a half.
spec fn Plan.is_valid(self) -> Bool {
  rules.is_safe(@visits)
    and rules.skips_just_the_code_that_is_there(@visits, @tasks)
    and rules.all_wait_for_their_sources(@visits, @jobs)
    and every visit in @visits {
      visit.job < @jobs.size
        and visit.task == @jobs[visit.job].task < @tasks.size
        and rules.bytes_of(@tasks[visit.task], @input_size(visit)) <= @half_size
    }
}

spec fn Plan.has_loaded(self, local: LocalMemory, visit: Visit, input: [u8]) -> Bool {
  visit.task < @tasks.size
    and visit.job < @jobs.size
    and input.size == @input_size(visit)
    and has_job(local.halves[visit.half], @tasks[visit.task], input)
}

spec fn Plan.output(self, local: LocalMemory, visit: Visit) -> [u8] {
  if visit.task >= @tasks.size or visit.job >= @jobs.size { return [] }
  output_in(local.halves[visit.half], @tasks[visit.task], @input_size(visit))
}

// Each half has the code and the input of the last job that was loaded into it, and what a job
// wrote is still there until it's unloaded.
spec fn Plan.is_in(
  self,
  local: LocalMemory,
  unloaded: Int,
  written: [[u8]],
  inputs: [[u8]],
) -> Bool {
  opaque

  claim if result {
    0 <= unloaded <= written.size <= inputs.size <= @visits.size and local.has_half_size(@half_size)
  }

  0 <= unloaded <= written.size <= inputs.size <= @visits.size
    and local.has_half_size(@half_size)
    and (every i in unloaded..inputs.size { is_latest(@visits, i, inputs.size) })
    and (every i, input in inputs {
      if is_latest(@visits, i, inputs.size) { @has_loaded(local, @visits[i], input) }
    })
    and every i in unloaded..written.size { @output(local, @visits[i]) == written[i] }
}

// Whether this is a job's own input, followed by what each of its sources wrote.
spec fn Plan.is_input_of(self, input: [u8], job: Job, written: [[u8]]) -> Bool {
  written.size <= @visits.size
    and input.size == rules.input_size_of(@tasks, @jobs, job)
    and input[..job.input.size] == job.input
    and every n, source in job.sources {
      any i, output in written {
        @visits[i].job == source and is_nth_result(output, n, input, job, @tasks, @jobs)
      }
    }
}

// Each job so far was loaded with the right input, and wrote as many bytes as its task says.
spec fn Plan.are_inputs(self, inputs: [[u8]], written: [[u8]]) -> Bool {
  opaque

  written.size <= inputs.size <= @visits.size
    and (every i, output in written {
      output.size == rules.output_size_of(@tasks, @jobs, @visits[i].job)
    })
    and every i, input in inputs {
      @visits[i].job < @jobs.size and @is_input_of(input, @jobs[@visits[i].job], written)
    }
}

// How many of the copy engine's first `copies` copies are loads.
spec fn loads_among(visits: [Visit], copies: Int) -> Int {
  require 0 <= copies <= 2 * visits.size
  claim 0 <= copies - result <= result <= visits.size

  begun = (copies + 1) / 2
  if copies % 2 == 0
      and 0 < begun < visits.size
      and visits[begun].load.start <= visits[begun - 1].unload.start {
    begun + 1
  } else {
    begun
  }
}

// Whether a job was the last to use its half, once `loaded` jobs have been loaded.
spec fn is_latest(visits: [Visit], position: Int, loaded: Int) -> Bool {
  require 0 <= position and loaded <= visits.size

  every later in position + 1..loaded { visits[later].half != visits[position].half }
}

proof fn next_copy(visits: [Visit], number: Size) {
  require rules.is_safe(visits) and number < 2 * visits.size

  spec loaded = loads_among(visits, number)
  spec unloaded = number - loaded
  spec position = timeline.nth_copy(visits, number).0

  claim if timeline.nth_copy(visits, number).1 == :load {
    position == loaded < visits.size
      and loads_among(visits, number + 1) == loaded + 1
      and every i in unloaded..loaded {
        visits[i].half != visits[position].half
          and visits[i].unload.end > visits[position].load.start
      }
  } else {
    position == unloaded < loaded
      and loads_among(visits, number + 1) == loaded
      and (loaded == visits.size or visits[position].unload.start < visits[loaded].load.start)
  }
}

// Each source's results have their own place among all of them.
proof fn laying_out(main: MainMemory, sources: [Size], tasks: [Task], jobs: [Job]) {
  require every source in sources {
    source < main.job_count()
      and main.result_of(source).size == rules.output_size_of(tasks, jobs, source)
  }

  decreases sources.size

  claim main.results_of(sources).size == rules.results_size(tasks, jobs, sources)
  claim every n, source in sources {
    appears_at(
      main.results_of(sources),
      main.result_of(source),
      rules.results_size(tasks, jobs, sources[..n]),
    )
  }

  if sources.size > 0 { laying_out(main, sources[..sources.size - 1], tasks, jobs) }
}

// When a job starts to load, what each of its sources wrote is in main memory.
proof fn gathering(plan: Plan, main: MainMemory, unloaded: Int, written: [[u8]], inputs: [[u8]]) {
  require plan.is_valid() and plan.are_inputs(inputs, written) and inputs.size < plan.visits.size
  require 0 <= unloaded and has_results(main, plan.visits, unloaded, written)

  spec visit = plan.visits[inputs.size]
  spec job = plan.jobs[visit.job]

  require every i in unloaded..inputs.size { plan.visits[i].unload.end > visit.load.start }

  claim every source in job.sources { source < main.job_count() }
  claim main.input_of(job).size == plan.input_size(visit)
  claim plan.are_inputs(inputs + [main.input_of(job)], written)

  // The sources' unloads ended before this load, so they aren't among those that are still to come.
  prove every source in job.sources {
    any i in 0..unloaded { plan.visits[i].job == source }
  }

  laying_out(main, job.sources, plan.tasks, plan.jobs)
  prove every n, source in job.sources {
    is_nth_result(main.result_of(source), n, main.input_of(job), job, plan.tasks, plan.jobs)
  }
}

// The next job to compute has the right input, and what it writes changes no job's input.
proof fn what_a_job_sees(plan: Plan, written: [[u8]], inputs: [[u8]]) {
  require plan.is_valid()
    and plan.are_inputs(inputs, written)
    and written.size < inputs.size <= plan.visits.size

  spec visit = plan.visits[written.size]

  claim plan.is_input_of(inputs[written.size], plan.jobs[visit.job], written)
  claim every output: List<u8> {
    if output.size == plan.tasks[visit.task].output_size {
      plan.are_inputs(inputs, written + [output])
    }
  }
}

// Skipped code is in the half, and a load leaves the other half's job alone.
proof fn loading(
  plan: Plan,
  local: LocalMemory,
  unloaded: Int,
  written: [[u8]],
  inputs: [[u8]],
  input: [u8],
) {
  require plan.is_valid()
    and plan.is_in(local, unloaded, written, inputs)
    and inputs.size < plan.visits.size

  spec visit = plan.visits[inputs.size]
  spec code = plan.tasks[visit.task].code

  require every i in unloaded..inputs.size { plan.visits[i].half != visit.half }

  claim if visit.skipped_code { local.halves[visit.half][..code.size] == code }
  claim every next: LocalMemory {
    if next.differs_only_in(local, visit.half) and plan.has_loaded(next, visit, input) {
      plan.is_in(next, unloaded, written, inputs + [input])
    }
  }
}

// A job that has been loaded is still whole, and computing it leaves the other half's job alone.
proof fn computing(plan: Plan, local: LocalMemory, unloaded: Int, written: [[u8]], inputs: [[u8]]) {
  require plan.is_in(local, unloaded, written, inputs) and written.size < inputs.size

  spec visit = plan.visits[written.size]
  spec input = inputs[written.size]

  claim plan.has_loaded(local, visit, input)
  claim every next: LocalMemory {
    if next.differs_only_in(local, visit.half) and plan.has_loaded(next, visit, input) {
      plan.is_in(next, unloaded, written + [plan.output(next, visit)], inputs)
    }
  }
}

// What's unloaded is what the job wrote.
proof fn unloading(plan: Plan, local: LocalMemory, unloaded: Int, written: [[u8]], inputs: [[u8]]) {
  require plan.is_in(local, unloaded, written, inputs) and unloaded < written.size

  claim plan.output(local, plan.visits[unloaded]) == written[unloaded]
  claim plan.is_in(local, unloaded + 1, written, inputs)
}

// What each unloaded job wrote is in main memory.
spec fn has_results(main: MainMemory, visits: [Visit], unloaded: Int, written: [[u8]]) -> Bool {
  unloaded <= written.size <= visits.size and every i in 0..unloaded {
    visits[i].job < main.job_count() and main.result_of(visits[i].job) == written[i]
  }
}

// The program has been called for just the first visits, and left these bytes in their outputs.
spec fn records_the_calls(visits: [Visit], written: [[u8]]) -> Bool {
  call_program.calls.size == written.size <= visits.size
    and (every i in 0..written.size {
      any call_program(work, output) returned _ {
        work.job == visits[i].job and output == written[i]
      }
    })
    and every call_program(work, output) returned _ {
      any i in 0..written.size { visits[i].job == work.job and written[i] == output }
    }
}
