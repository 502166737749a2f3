// The two halves of fast local memory. Each holds a job's code, then its input, then its output.

import ./visit { Visit }
import ./workload { Job, Task }

// What a job can read while it computes. The bytes are those in its half, and not the originals.
pub data Work { job: Size, task: Size, code: [u8], input: [u8] }

pub type LocalMemory { halves: [List<u8>; 2] }

pub fn LocalMemory.new(half_size: Size) -> LocalMemory {
  LocalMemory { halves: [List.filled(half_size, u8(0)), List.filled(half_size, u8(0))] }
}

pub fn LocalMemory.load(edit self, visit: Visit, task: Task, job: Job) {
  edit half = @halves[visit.half]
  if not visit.skipped_code { half[..task.code.size].copy_from(task.code) }
  half[task.code.size..output_start(task, job)].copy_from(job.input)
}

// The output is cleared first, so that no job can see or return what an earlier one left behind.
pub fn LocalMemory.compute<E>(
  edit self,
  visit: Visit,
  task: Task,
  job: Job,
  program: fn(Work, edit [u8]) fails E,
) fails E {
  @halves[visit.half].edit_split(output_start(task, job), (edit loaded, edit rest) => {
    code = loaded[..task.code.size]
    input = loaded[task.code.size..]
    edit output = rest[..task.output_size]
    output.fill(0)
    program(Work { job: visit.job, task: visit.task, code, input }, edit output)
  })
}

pub fn LocalMemory.unload(self, visit: Visit, task: Task, job: Job, edit results: List<u8>) {
  start = output_start(task, job)
  results.extend(@halves[visit.half][start..start + task.output_size])
}

fn output_start(task: Task, job: Job) -> Int { task.code.size + job.input.size }
