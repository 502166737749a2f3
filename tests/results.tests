import overlap { Job, Machine, Schedule, Task, Work }
import random
import ./helpers { job }
import ./workloads { Workload, for_workloads, with_large_jobs }

// Makes each byte of the output depend on the job, and on every byte of its code and input.
fn digest(work: Work, edit output: [u8]) {
  var hash = u32(work.job)
  for byte in work.code { hash = hash *% 31 +% u32(byte) }
  for byte in work.input { hash = hash *% 31 +% u32(byte) }
  for edit byte in output {
    hash = hash *% 1_103_515_245 +% 12_345
    byte ^= u8(hash >> 24)
  }
}

// Each job sees its own bytes once, and its results are what it would compute alone, if the jobs
// were run one at a time in the order of the list.
fn check_bytes(load: Workload) {
  var inputs = List<List<u8>>(), results = List<List<u8>>()
  for number, job in load.jobs {
    task = load.tasks[job.task]
    var input = copy job.input, alone = List.filled(task.output_size, u8(0))
    for source in job.sources { input.extend(results[source]) }
    digest(Work { job: number, task: job.task, code: task.code, input }, edit alone)
    inputs.push(input)
    results.push(alone)
  }

  var ran = List<Size>()
  report = overlap.run(load.machine, load.tasks, load.jobs, (work, edit output) => {
    job = load.jobs[work.job]
    expect work.task == job.task
    expect work.code == load.tasks[job.task].code and work.input == inputs[work.job]
    expect output.all(byte => byte == 0)
    ran.push(work.job)
    digest(work, edit output)
  })

  expect ran == report.schedule.processor_timeline().map(run => run.job)
  for number, alone in results { expect report.result(number) == alone }
}

test "each job sees its own bytes once, and its results are what it would compute alone" (
  seed: u32,
) {
  for_workloads(seed, check_bytes)
}

test "the same holds for jobs of thousands of bytes" (seed: u32) {
  with_large_jobs(seed, 12, check_bytes)
}

test "code that's skipped is whole, after jobs that filled the rest of its half" {
  size = each(255, 256, 257, 65_535, 65_536, 65_537)
  var rng = random.new(1)
  noise = List.filled_by(3 * size, _ => u8(rng.below(256)))
  large = [Task { code: noise[..size], output_size: size, compute_ticks: 1 }]
  inputs = [noise[size..], noise[1..2], noise[..0], noise[..2 * size]]
  jobs = inputs.map(input => Job { task: 0, priority: 0, release: 0, input })
  roomy = Machine { half_size: 4 * size, bytes_per_tick: 64 }
  expect Schedule.new(roomy, large, jobs).visits.map(visit => visit.skipped_code)
    == [false, false, true, true]

  check_bytes(Workload { machine: roomy, tasks: large, jobs })
}

const machine = Machine { half_size: 8, bytes_per_tick: 1 }
const tasks: List<Task> = [Task { code: [7], output_size: 2, compute_ticks: 3 }]

data Crashed { job: Int }

test "a failure in a job's program ends the run, and reaches the caller" {
  var ran = 0
  jobs = [job(input: "a"), job(input: "b"), job(input: "c")]
  expect overlap.run(machine, tasks, jobs, (work, edit _) => {
    ran += 1
    if work.input == "b" { fail Crashed { job: work.job } }
  }) fails Crashed { job: 1 }

  expect ran == 2
}

test "no job runs if any is refused" {
  var ran = 0
  jobs = [job(input: "a"), job(input: "too large")]
  expect overlap.run(machine, tasks, jobs, (_, edit _) => { ran += 1 }) fails :too_large(_)

  expect ran == 0
}

test "a half costs only as much memory as its jobs use" {
  huge = Machine { ..machine, half_size: 1 << 50 }
  jobs = [job(input: "a")]
  report = overlap.run(huge, tasks, jobs, (work, edit output) => output.fill(work.input[0]))
  expect report.result(0) == "aa"
}
