// A slow, plain kernel that steps through every tick. It's written from the words of SPEC.md and
// NOTES.md, and calls nothing of the real one.

import overlap { Job, Machine, Task }

pub type Stage = unloaded | loading | loaded | computing | computed | unloading | done

// What the model knows of a job. Each phase is a pair of its first tick and the tick after its
// last.
pub data Progress {
  stage: Stage = :unloaded,
  urgency: Int,
  ready: Int? = none,
  half: Int = 0,
  skipped_code: Bool = false,
  load: (Int, Int) = (0, 0),
  compute: (Int, Int) = (0, 0),
  unload: (Int, Int) = (0, 0),
  blocked: [Int; 3] = [0, 0, 0],  // Before its load, its compute and its unload.
}

type Model {
  machine: Machine,
  tasks: [Task],
  jobs: [Job],
  progress: List<Progress>,
  last_task_in: [Int?; 2] = [none, none],
  last_half: Int = 1,
  now: Int = 0,
}

// Returns what happened to each job, in the order that they were given.
pub fn simulate_ticks(machine: Machine, tasks: [Task], jobs: [Job]) -> List<Progress> {
  progress = List.filled_by(jobs.size, number => Progress { urgency: urgency_of(jobs, number) })
  var model = Model { machine, tasks, jobs, progress }
  while model.progress.any(job => job.stage != :done) {
    model.finish_phases()
    model.note_ready_jobs()
    model.start_processor()
    model.start_engine()
    model.count_blocking()
    model.now += 1
  }

  model.progress
}

// The most urgent priority of a job and all the jobs that read it, directly or through others.
pub fn urgency_of(jobs: [Job], number: Size) -> Int {
  var dependents = Set.of([number]), urgency = jobs[number].priority
  for reader, job in jobs {
    if job.sources.any(source => dependents.has(source)) {
      dependents.add(reader)
      urgency = min(urgency, job.priority)
    }
  }

  urgency
}

fn Model.job_in(self, stage: Stage) -> Int? { @progress.find_where(job => job.stage == stage) }

fn Model.copying(self) -> Int? { @job_in(:loading) else @job_in(:unloading) }

fn Model.finish_phases(edit self) {
  for edit job in @progress {
    if job.stage == :loading and job.load.1 == @now { job.stage = :loaded }
    if job.stage == :computing and job.compute.1 == @now { job.stage = :computed }
    if job.stage == :unloading and job.unload.1 == @now { job.stage = :done }
  }
}

fn Model.note_ready_jobs(edit self) {
  for number, job in @jobs {
    is_ready = job.release <= @now and job.sources.all(source => @progress[source].stage == :done)
    if is_ready and @progress[number].ready is none { @progress[number].ready = @now }
  }
}

fn Model.start_processor(edit self) {
  if @job_in(:computing) is not none { return }
  number = @job_in(:loaded) else return
  @progress[number].stage = :computing
  @progress[number].compute = (@now, @now + @tasks[@jobs[number].task].compute_ticks)
}

fn Model.start_engine(edit self) {
  if @copying() is not none { return }
  finished = @job_in(:computed)
  if @most_urgent() is some(next) and @free_half(@jobs[next].task) is some(half) {
    must_yield = finished is some(other) and @progress[other].urgency < @progress[next].urgency
    if not must_yield {
      @start_load(next, half)
      return
    }
  }

  number = finished else return
  @progress[number].stage = :unloading
  @progress[number].unload = @copy_of(@tasks[@jobs[number].task].output_size)
}

fn Model.most_urgent(self) -> Int? {
  List
    .filled_by(@jobs.size, number => number)
    .filter(number => @progress[number].stage == :unloaded and @progress[number].ready is not none)
    .map(number => (@progress[number].urgency, Int(@jobs[number].release), number))
    .min()
    .map(best => best.2)
}

// Whether the last job in a half was of this task, or of one with the same name and bytes.
fn Model.has_code(self, half: Int, task: Int) -> Bool {
  last = @last_task_in[half] else return false
  if @tasks[task].code_name.is_empty() { return last == task }
  @tasks[last].code_name == @tasks[task].code_name and @tasks[last].code == @tasks[task].code
}

fn Model.free_half(self, task: Int) -> Int? {
  free = [@last_half, 1 - @last_half].filter(half => {
    not @progress.any(job => job.half == half and job.stage is not :unloaded | :done)
  })

  with_code = free.filter(half => @has_code(half, task))
  if with_code.is_empty() { try free.last() } else { with_code[0] }
}

fn Model.start_load(edit self, number: Int, half: Int) {
  job = @jobs[number]
  skipped_code = @has_code(half, job.task)
  results = job.sources.sum(source => Int(@tasks[@jobs[source].task].output_size))
  bytes = job.input.size + results + if skipped_code { 0 } else { @tasks[job.task].code.size }
  load = @copy_of(bytes)
  @progress[number] = Progress { ..@progress[number], stage: :loading, half, skipped_code, load }
  @last_task_in[half] = job.task
  @last_half = half
}

fn Model.copy_of(self, bytes: Int) -> (Int, Int) {
  var ticks = Int(@machine.setup_ticks), left = bytes
  while left > 0 or ticks == 0 {
    left -= @machine.bytes_per_tick
    ticks += 1
  }

  (@now, @now + ticks)
}

fn Model.count_blocking(edit self) {
  for number in 0..@jobs.size {
    (phase, holder) = match @progress[number].stage {
      :unloaded if @progress[number].ready is not none => (0, @copying() else @job_in(:computing))
      :loaded => (1, @job_in(:computing))
      :computed => (2, @copying())
      else => continue
    }

    other = holder else panic("job {number} waits for nothing")
    if @progress[other].urgency > @progress[number].urgency {
      @progress[number].blocked[phase] += 1
    }
  }
}
