// What the two memories hold at each point of a run.

part of runner

// A `proved require` can't call `Size.largest()`, as AGENTS.md explains.
const largest_size = 1 << 56

// Each job names a task, reads only earlier jobs, and fits in this many bytes.
spec fn all_fit_in(half_size: Int, tasks: [Task], jobs: [Job]) -> Bool {
  rules.all_read_earlier_jobs(jobs) and every job in jobs {
    job.task < tasks.size
      and rules.bytes_of(tasks[job.task], rules.input_size_of(tasks, jobs, job)) <= half_size
  }
}

// The rules of a schedule that a run depends on.
spec fn can_be_run(visits: [Visit], tasks: [Task], jobs: [Job]) -> Bool {
  all_fit_in(largest_size, tasks, jobs)
    and rules.is_safe(visits)
    and rules.are_of(visits, jobs)
    and rules.skips_just_the_code_that_is_there(visits, tasks)
    and rules.all_wait_for_their_sources(visits, jobs)
}

spec fn Runner.is_running(self, visits: [Visit], tasks: [Task], jobs: [Job]) -> Bool {
  identical(@visits, visits) and identical(@tasks, tasks) and identical(@jobs, jobs)
}

// What holds between any two phases of a run.
spec fn Runner.has_the_right_bytes(self) -> Bool {
  can_be_run(@visits, @tasks, @jobs)
    and @unloaded <= @computed <= @loaded <= @visits.size
    and (@inputs.size, @outputs.size) == (@loaded, @computed)
    and @local.halves[0].size == @local.halves[1].size
    and all_fit_in(@local.halves[0].size, @tasks, @jobs)
    and @halves_are_right()
    and @inputs_are_right()
    and @results_are_right()
}

// Each half has the code and the input of the last job that was loaded into it, and what a job
// wrote is still there until it's unloaded.
spec fn Runner.halves_are_right(self) -> Bool {
  @outputs.size <= @inputs.size <= @visits.size
    and (every i in @unloaded..@inputs.size { is_latest(@visits, i, @inputs.size) })
    and (every i, input in @inputs {
      if is_latest(@visits, i, @inputs.size) { @has_loaded(@visits[i], input) }
    })
    and every i in @unloaded..@outputs.size { @output_of(@visits[i]) == @outputs[i] }
}

// Each job so far was loaded with the right input, and wrote as many bytes as its task says.
spec fn Runner.inputs_are_right(self) -> Bool {
  @outputs.size <= @inputs.size <= @visits.size
    and (every i, output in @outputs {
      output.size == rules.output_size_of(@tasks, @jobs, @visits[i].job)
    })
    and every i, input in @inputs {
      @visits[i].job < @jobs.size and @is_input_of(input, @jobs[@visits[i].job])
    }
}

// What each unloaded job wrote is in main memory.
spec fn Runner.results_are_right(self) -> Bool {
  @main.job_count() == @jobs.size
    and @unloaded <= @outputs.size <= @visits.size
    and every i in 0..@unloaded { @main.result_of(@visits[i].job) == @outputs[i] }
}

// The program has been called for just the first visits, and left these bytes in their outputs.
spec fn matches_the_calls(visits: [Visit], outputs: [[u8]]) -> Bool {
  call_program.calls.size == outputs.size <= visits.size
    and (every i in 0..outputs.size {
      any call_program(work, output) returned _ {
        work.job == visits[i].job and output == outputs[i]
      }
    })
    and every call_program(work, output) returned _ {
      any i in 0..outputs.size { visits[i].job == work.job and outputs[i] == output }
    }
}

// Whether the program has been called just once, for this job, and left these bytes in its output.
spec fn called_once_for(job: Size, bytes: [u8]) -> Bool {
  call_program.calls.size == 1
    and (any call_program(work, output) returned _ { work.job == job and output == bytes })
    and every call_program(work, output) returned _ { work.job == job and output == bytes }
}

// Whether there's a job left to load, and those in local memory leave later and use the other half.
spec fn Runner.can_load(self) -> Bool {
  @loaded < @visits.size and every i in @unloaded..@loaded {
    @visits[i].half != @visits[@loaded].half and @visits[i].unload.end > @visits[@loaded].load.start
  }
}

spec fn Runner.input_size_of(self, visit: Visit) -> Int {
  job = @jobs.get(visit.job) else return 0
  rules.input_size_of(@tasks, @jobs, job)
}

spec fn Runner.has_loaded(self, visit: Visit, input: [u8]) -> Bool {
  visit.task < @tasks.size
    and visit.job < @jobs.size
    and input.size == @input_size_of(visit)
    and has_job(@local.halves[visit.half], @tasks[visit.task], input)
}

spec fn Runner.output_of(self, visit: Visit) -> [u8] {
  if visit.task >= @tasks.size or visit.job >= @jobs.size { return [] }
  output_in(@local.halves[visit.half], @tasks[visit.task], @input_size_of(visit))
}

// Whether this is a job's own input, followed by what each of its sources wrote.
spec fn Runner.is_input_of(self, input: [u8], job: Job) -> Bool {
  @outputs.size <= @visits.size
    and input.size == rules.input_size_of(@tasks, @jobs, job)
    and input[..job.input.size] == job.input
    and every n, source in job.sources {
      any i, output in @outputs {
        @visits[i].job == source and is_nth_result(output, n, input, job, @tasks, @jobs)
      }
    }
}

// Whether a job was the last to use its half, once `loaded` jobs have been loaded.
spec fn is_latest(visits: [Visit], position: Int, loaded: Int) -> Bool {
  require 0 <= position and loaded <= visits.size

  every later in position + 1..loaded { visits[later].half != visits[position].half }
}

// Each source's results have their own place among all of them.
proof fn results_follow_each_other(main: MainMemory, sources: [Size], tasks: [Task], jobs: [Job]) {
  require every source in sources {
    source < main.job_count()
      and main.result_of(source).size == rules.output_size_of(tasks, jobs, source)
  }

  decreases sources.size

  claim main.results_of(sources).size == rules.results_size(tasks, jobs, sources)
  claim every n, source in sources {
    appears_at(
      main.results_of(sources),
      main.result_of(source),
      rules.results_size(tasks, jobs, sources[..n]),
    )
  }

  if sources.size > 0 {
    results_follow_each_other(main, sources[..sources.size - 1], tasks, jobs)
  }
}

// When a job starts to load, what each of its sources wrote is in main memory. Their unloads ended
// before this load, so they aren't among those that are still to come.
proof fn sources_are_in_main_memory(runner: Runner) {
  require runner.has_the_right_bytes() and runner.can_load()

  spec main = runner.main
  spec job = runner.jobs[runner.visits[runner.loaded].job]

  claim every source in job.sources { source < main.job_count() }
  claim runner.is_input_of(main.input_of(job), job)

  results_follow_each_other(main, job.sources, runner.tasks, runner.jobs)
}
