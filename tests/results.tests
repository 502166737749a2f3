import overlap { Job, Machine, Task, Work }
import ./workloads { for_workloads }

// Makes each byte of the output depend on the job, and on every byte of its code and input.
fn digest(work: Work, edit output: [u8]) {
  var hash = u32(work.job)
  for byte in work.code { hash = hash *% 31 +% u32(byte) }
  for byte in work.input { hash = hash *% 31 +% u32(byte) }
  for edit byte in output {
    hash = hash *% 1_103_515_245 +% 12_345
    byte ^= u8(hash >> 24)
  }
}

test "each job sees its own bytes once, and its results are what it would compute alone" (
  seed: u32,
) {
  for_workloads(seed, load => {
    var ran = List<Size>()
    report = overlap.run(load.machine, load.tasks, load.jobs, (work, edit output) => {
      job = load.jobs[work.job]
      expect work.task == job.task
      expect work.code == load.tasks[job.task].code and work.input == job.input
      expect output.all(byte => byte == 0)
      ran.push(work.job)
      digest(work, edit output)
    })

    expect ran == report.schedule.processor_timeline().map(run => run.job)
    for number, job in load.jobs {
      task = load.tasks[job.task]
      var alone = List.filled(task.output_size, u8(0))
      digest(Work { job: number, task: job.task, code: task.code, input: job.input }, edit alone)
      expect report.result(number) == alone
    }
  })
}

const machine = Machine { half_size: 8, bytes_per_tick: 1 }
const tasks: List<Task> = [Task { code: [7], output_size: 2, compute_ticks: 3 }]

fn job(input: [u8]) -> Job { Job { task: 0, priority: 0, release: 0, input } }

data Crashed { job: Int }

test "a failure in a job's program ends the run, and reaches the caller" {
  var ran = 0
  expect overlap.run(machine, tasks, [job("a"), job("b"), job("c")], (work, edit _) => {
    ran += 1
    if work.input == "b" { fail Crashed { job: work.job } }
  }) fails Crashed { job: 1 }

  expect ran == 2
}

test "no job runs if any is refused" {
  var ran = 0
  expect overlap.run(machine, tasks, [job("a"), job("too large")], (_, edit _) => {
    ran += 1
  }) fails :too_large(_)

  expect ran == 0
}

test "a half costs only as much memory as its jobs use" {
  huge = Machine { ..machine, half_size: 1 << 50 }
  report = overlap.run(huge, tasks, [job("a")], (work, edit output) => output.fill(work.input[0]))
  expect report.result(0) == "aa"
}
