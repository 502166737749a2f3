// How many bytes a job has, and how many ticks it needs.

part of rules

pub spec fn output_size_of(tasks: [Task], jobs: [Job], number: Size) -> Int {
  job = jobs.get(number) else return 0
  tasks.get(job.task)?.output_size else 0
}

pub spec fn results_size(tasks: [Task], jobs: [Job], sources: [Size]) -> Int {
  claim result >= 0

  sources.sum(source => output_size_of(tasks, jobs, source))
}

// A job's own input, and its sources' results.
pub spec fn input_size_of(tasks: [Task], jobs: [Job], job: Job) -> Int {
  job.input.size + results_size(tasks, jobs, job.sources)
}

// The bytes of a half that a job fills.
pub spec fn bytes_of(task: Task, input_size: Int) -> Int {
  task.code.size + input_size + task.output_size
}

// The ticks that a job would take if it ran alone, and had to load its code.
pub spec fn ticks_alone(machine: Machine, tasks: [Task], jobs: [Job], job: Job) -> Int {
  claim result >= 0

  task = tasks.get(job.task) else return 0
  ticks_of(machine, task, input_size_of(tasks, jobs, job))
}

spec fn ticks_of(machine: Machine, task: Task, input_size: Int) -> Int {
  ticks_to_copy(machine, task.code.size + input_size)
    + task.compute_ticks
    + ticks_to_copy(machine, task.output_size)
}

spec fn ticks_to_copy(machine: Machine, bytes: Int) -> Int {
  max(1, machine.setup_ticks + bytes.ceil_div(machine.bytes_per_tick))
}
