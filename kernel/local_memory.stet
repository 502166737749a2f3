// The two halves of fast local memory. Each holds a job's code, then its input, then its output.

import ./main_memory { MainMemory }
import ./rules
import ./visit { Half, Visit }
import ./workload { Job, Task }

// What a job can read while it computes. The bytes are those in its half, and not the originals.
// `input` is the job's own, followed by its sources' results.
pub data Work { job: Size, task: Size, code: [u8], input: [u8] }

// Whether a program is given the whole of one job's code and its own input, then as many bytes as
// its sources wrote, and zeros for its output.
pub spec fn is_fresh_start(work: Work, output: [u8], tasks: [Task], jobs: [Job]) -> Bool {
  job = jobs.get(work.job) else return false
  task = tasks.get(job.task) else return false
  work.task == job.task
    and is_start_of(work, output, task)
    and work.input.size == rules.input_size_of(tasks, jobs, job)
    and work.input[..job.input.size] == job.input
}

spec fn is_start_of(work: Work, output: [u8], task: Task) -> Bool {
  work.code == task.code and output.size == task.output_size and every byte in output { byte == 0 }
}

pub type LocalMemory { pub readonly halves: [List<u8>; 2] }

pub spec fn has_job(half: [u8], task: Task, input: [u8]) -> Bool {
  rules.bytes_of(task, input.size) <= half.size
    and half[..task.code.size] == task.code
    and half[task.code.size..task.code.size + input.size] == input
}

pub spec fn output_in(half: [u8], task: Task, input_size: Int) -> [u8] {
  end = rules.bytes_of(task, input_size)
  if input_size >= 0 and end <= half.size { half[end - task.output_size..end] } else { [] }
}

pub spec fn LocalMemory.has_half_size(self, size: Int) -> Bool {
  @halves[0].size == @halves[1].size == size
}

pub spec fn LocalMemory.differs_only_in(self, before: LocalMemory, half: Half) -> Bool {
  @halves[1 - half] == before.halves[1 - half] and @halves[half].size == before.halves[half].size
}

pub fn LocalMemory.new(half_size: Size) -> LocalMemory {
  claim result.has_half_size(half_size)

  LocalMemory { halves: [List.filled(half_size, u8(0)), List.filled(half_size, u8(0))] }
}

internal fn LocalMemory.load(edit self, visit: Visit, task: Task, job: Job, main: MainMemory) {
  proved require every source in job.sources { source < main.job_count() }
  proved require rules.bytes_of(task, main.input_of(job).size) <= @halves[visit.half].size
  proved require if visit.skipped_code { @halves[visit.half][..task.code.size] == task.code }
  claim has_job(@halves[visit.half], task, main.input_of(job))
    and @differs_only_in(old self, visit.half)

  edit half = @halves[visit.half]
  if not visit.skipped_code { half[..task.code.size].copy_from(task.code) }
  var end = task.code.size + job.input.size
  half[task.code.size..end].copy_from(job.input)
  for done, source in job.sources {
    invariant half[..end] == task.code + job.input + main.results_of(job.sources[..done])

    results = main.result(source)
    half[end..end + results.size].copy_from(results)
    end += results.size
  }
}

// The output is cleared first, so that no job can see or return what an earlier one left behind.
internal fn LocalMemory.compute<E>(
  edit self,
  visit: Visit,
  task: Task,
  input_size: Size,
  program: fn(Work, edit [u8]) fails E,
) fails E {
  proved require rules.bytes_of(task, input_size) <= @halves[visit.half].size
  proved require @halves[visit.half][..task.code.size] == task.code

  spec loaded_input = (old self).halves[visit.half][task.code.size..task.code.size + input_size]

  claim before call_program(work, output) {
    (work.job, work.task) == (visit.job, visit.task)
      and work.input == loaded_input
      and is_start_of(work, output, task)
  }

  claim if succeeds {
    has_job(@halves[visit.half], task, loaded_input) and @differs_only_in(old self, visit.half)
  }

  claim if succeeds { call_program.calls.size == 1 }
  claim if succeeds {
    every call_program(work, output) returned _ {
      work.job == visit.job and output == output_in(@halves[visit.half], task, input_size)
    }
  }

  @halves[visit.half].edit_split(task.code.size + input_size, (edit loaded, edit rest) => {
    code = loaded[..task.code.size]
    input = loaded[task.code.size..]
    edit output = rest[..task.output_size]
    output.fill(0)
    call_program(Work { job: visit.job, task: visit.task, code, input }, edit output, program)
  })
}

// A claim can't name the calls of a closure, so they all go through here.
pub fn call_program<E>(work: Work, edit output: [u8], program: fn(Work, edit [u8]) fails E)
    fails E {
  program(work, edit output)
}

internal fn LocalMemory.unload(
  self,
  visit: Visit,
  task: Task,
  input_size: Size,
  edit main: MainMemory,
) {
  proved require rules.bytes_of(task, input_size) <= @halves[visit.half].size
  proved require visit.job < main.job_count()
  claim main.differs_only_in(old main, visit.job)
  claim main.result_of(visit.job) == output_in(@halves[visit.half], task, input_size)

  start = task.code.size + input_size
  main.store(visit.job, @halves[visit.half][start..start + task.output_size])
}
