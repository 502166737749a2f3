# overlap

This package simulates a real-time kernel that splits fast local memory in two. It's for work such
as a brain-signal recorder's analyses, whose timing mustn't depend on a crowded memory bus. While
the processor computes a job in one half, a copy engine unloads the last job and loads the next in
the other, so computing never touches the bus.

You describe a machine and its work, and the package tells you what the processor and the copy
engine did, what each job's results were, and how long each job was held up. It uses these words:

- A **task** is a program, and a **job** is one run of a task on one input.
- Each job has three **phases**. Its load copies its code and input into a half, its compute runs
  it there, and its unload copies its results out to main memory. That whole stay is its **visit**.
- A job's **sources** are the earlier jobs whose results it reads, if there are any. It's their
  **reader**.
- A job's **release** is the time at which it arrives. It's **ready** once it has been released and
  its sources have all been unloaded.
- You give each job a **priority**, and a smaller number is more urgent. Its **urgency** is the most
  urgent priority of itself and all the jobs that read it, directly or through others. Each load
  goes to the most urgent job that's ready.
- A job's **response** is the time from its release to the end of its unload. Its **blocking** is
  the part of that time for which it was ready, but waited for a less urgent job.

## Using it
Add the package with `stet add PATH/TO/THIS/FOLDER lab/overlap`. Each example on this page is a
whole program, which you can save as your project's src/main.stet and start with `stet run`. The
comment beside each `Console.print` shows what it prints.

```stet
import lab/overlap { Job, Machine, Task }

fn main() {
  machine = Machine { half_size: 64, bytes_per_tick: 2, setup_ticks: 1 }
  tasks = [Task { code: [100], output_size: 1, compute_ticks: 10 }]
  jobs = [
    Job { task: 0, priority: 5, release: 0, input: [20, 130, 40] },
    Job { task: 0, priority: 1, release: 4, input: [150, 140, 9] },
  ]

  // This stands for the processor. It counts the samples that are above the code's threshold.
  report = overlap.run(machine, tasks, jobs, (work, edit output) => {
    output[0] = u8(work.input.count(sample => sample > work.code[0]))
  })

  Console.print("{report.result(1)[0]} spikes")  // 2 spikes
  Console.print("done at {report.schedule.visit(1).unload.end}")  // done at 25
  Console.print("blocked for {report.schedule.blocking(1).total()}")  // blocked for 6
}
```

- **Time** is in ticks, of whatever length you like. A copy takes `setup_ticks` plus its bytes over
  `bytes_per_tick`, rounded up, and at least one tick. A compute takes its task's `compute_ticks`.
- **A deadline works as a priority,** since smaller is more urgent. No phase is interrupted, and a
  loaded job is never thrown out. Jobs needn't be listed by release, and are known by their
  positions.
- **A half holds** a job's code, input and output. Your closure gets those bytes from the half, with
  the output set to zeros. It can tell tasks apart by `work.task`.
- **A workload is refused** before any job runs if a job names no task, names a source that isn't an
  earlier job or doesn't fit in a half, or if the schedule would outlast an Int.

| Call | What it returns |
|-|-|
| `overlap.run(machine, tasks, jobs, program)` | A report, which has the results and a `schedule` |
| `report.result(job)` | The bytes that reached main memory |
| `Schedule.new(machine, tasks, jobs)` | The schedule alone, without running anything |
| `schedule.processor_timeline()`, `schedule.copy_timeline()` | What each unit did: the job, half, phase and span of each entry |
| `schedule.visit(job)`, `schedule.visits` | When a job was `ready`, its `urgency`, its half, its three spans, and whether its code load was skipped |
| `schedule.blocking(job)` | The ticks that it waited on less urgent jobs before each phase, and their `total()` |

NOTES.md says exactly what counts as blocking, and how ties are settled. **Blocking isn't all the
delay that less urgent jobs cause.** One that only sits in the spare half can make a job later
without blocking it, so check a deadline against `visit(job).response_ticks()`.

To call the package from another language, write a small Stet library that wraps it, and whose
exports take plain numbers.

## Chains
A job can read the results of earlier jobs in the list, by naming their positions as its `sources`:

```stet
import lab/overlap { Job, Machine, Task }

// These are positions in the list of tasks.
const filter = 0
const detect = 1
const decide = 2

fn main() {
  machine = Machine { half_size: 64, bytes_per_tick: 2 }
  tasks = [
    Task { code: [2], output_size: 4, compute_ticks: 10 },
    Task { code: [50], output_size: 1, compute_ticks: 5 },
    Task { code: [], output_size: 1, compute_ticks: 1 },
  ]

  window: List<u8> = [20, 130, 40, 150]
  settings: List<u8> = [2]  // This many spikes call for a stimulus.
  jobs = [
    Job { task: filter, priority: 5, release: 0, input: window },
    Job { task: detect, priority: 5, release: 0, input: [], sources: [0] },
    Job { task: decide, priority: 1, release: 0, input: settings, sources: [1] },
  ]

  report = overlap.run(machine, tasks, jobs, (work, edit output) => {
    if work.task == filter {
      for i, sample in work.input { output[i] = sample / work.code[0] }
    } else if work.task == detect {
      output[0] = u8(work.input.count(sample => sample > work.code[0]))
    } else {
      output[0] = if work.input[1] >= work.input[0] { 1 } else { 0 }
    }
  })

  Console.print("{report.result(1)[0]} spikes")  // 2 spikes
  Console.print("stimulate: {report.result(2)[0] == 1}")  // stimulate: true
  Console.print("took {report.schedule.visit(2).response_ticks()}")  // took 27
}
```

- **A reader's input** is its own `input`, and then each source's results in the order named. It all
  comes in one load, and has to fit in a half. The results can still be read from the report.
- **Waiting for sources isn't blocking,** but it's part of the response. So release every stage with
  its window, and the last one's `response_ticks()` is the whole chain's time.
- **A reader's urgency passes to its sources,** and to theirs. All three of these jobs run at
  urgency 1.

**Take care with an urgent reader.** Its sources are urgent from the start, however far off its own
release is, and that affects other jobs:

- **It can make an unrelated urgent job late, and hide that from its blocking.** A job of priority 0
  that arrives just after fifty long jobs of priority 9 has a response of 198, with blocking 195.
  Add a summary of priority 0 that reads those fifty a billion ticks later, and the response is
  4998, with blocking 0, since they're now as urgent as it is and were released first. So **give a
  reader that isn't in a hurry no more urgency than its sources.** With the summary at priority 9,
  the figures are 198 and 195 again.
- **It can make one task's jobs run out of order.** If two windows of a filter have priority 5, and
  a job of priority 0 reads only the second, the second runs first. That silently changes the
  results of a filter that keeps its state in your closure. So **pass state from one window to the
  next as a source:** write it in each window's output, and name that window in the next one's
  `sources`. They then always run in order.

## Sharing code
To run one program at several sizes, give its tasks the same `code_name`:

```stet
import lab/overlap { Job, Machine, Schedule, Task }

fn main() {
  machine = Machine { half_size: 128, bytes_per_tick: 2 }
  detector = List.filled(40, u8(100))
  tasks = [
    Task { code: detector, output_size: 16, compute_ticks: 20, code_name: "spikes" },
    Task { code: detector, output_size: 64, compute_ticks: 80, code_name: "spikes" },
  ]

  jobs = [
    Job { task: 0, priority: 1, release: 0, input: [20, 130] },
    Job { task: 1, priority: 1, release: 100, input: [150, 140] },
  ]

  schedule = Schedule.new(machine, tasks, jobs)
  Console.print("first load: {schedule.visit(0).load.ticks()}")  // first load: 21
  Console.print("second load: {schedule.visit(1).load.ticks()}")  // second load: 1
}
```

- **A job's code load is skipped** if the last job in its half was of either task, and
  `visit(job).skipped_code` says so. It also follows such a job into its half, if that's free.
- **Names are compared exactly,** and an empty one is none. A task with no name shares with no
  other, even if their bytes are equal.
- **The bytes have to match too.** Tasks with one name but different `code` don't share it, so a job
  never runs another program's bytes. If a load that you meant to save is still there, compare them.
- **A name only saves loads.** Each job keeps its own task, output size and compute time, and
  `work.task` is its own. Skipped code still has to fit in the half, and no job goes first because
  its code is waiting. But a faster load can let a less urgent job start before an urgent one is
  released, so check your deadlines again.

## Programs that mustn't crash
A program that says `must not panic` or `must only panic explicitly` can make every call in the
table above, with no proof steps of its own. Its workload may be fixed, or come from its user.

```stet
must not panic

import lab/overlap { Job, Machine, Task }

fn main() {
  machine = Machine { half_size: 64, bytes_per_tick: 2 }
  tasks = [Task { code: [100], output_size: 1, compute_ticks: 10 }]
  jobs = [Job { task: 0, priority: 5, release: 0, input: [20, 130, 40] }]
  report = overlap.run(machine, tasks, jobs, (_, edit output) => output.fill(1))

  // These stand for job numbers that a user asks about.
  for asked in [0, 7] {
    if 0 <= asked < report.schedule.visits.size {
      for byte in report.result(asked) { Console.print("{byte}") }  // 1
    } else {
      Console.print("no such job")  // no such job
    }
  }
}
```

- **The count of jobs is `schedule.visits.size`.** `result`, `visit` and `blocking` need a number
  that's known to be below it, or `stet release` rejects the program. One that's below `jobs.size`
  will do, and so will the `job` of a visit or of a timeline's entry.
- **Your own indexes and sums have to be proved as usual,** in the closure too. A job's output and
  its result are known to have its task's `output_size`, so `report.result(job)[0]` passes if that's
  known not to be 0. Otherwise loop over the bytes, or use `first()`.
- **Under either line, your closure may fail, keep state and use ports.** Under
  `must only panic explicitly` it may also call `panic`. Under `must not panic`, a closure that may
  panic is rejected.
- **Only `must not panic` covers the package's code too.** Neither covers running out of memory.
- **The first `stet release` may take up to a minute,** since it proves the claims that it needs
  again, for your closure.

## The demo
`stet build demo/main.stet -o tmp/demo && tmp/demo` runs a small brain-signal recorder. A small
letter is a load, a capital is a compute, and `^` is an unload. The first spike detector (job 3)
finds both halves taken, and is blocked. The last (job 5) finds its code waiting.

```text
tick         0         10        20        30        40        50        60        70
half 0 copy  ppppp              ^^sssss        ^^         sss      ^^        sss      ^^
       cpu        PPPPPPPPPPPPPP         SSSSSS              SSSSSS             SSSSSS
half 1 copy       ffff                   ^^fff          ^^
       cpu                      FFFFFFFFF      FFFFFFFFF

job  task    urgency  release  ready  response  blocked  code     result
0    power         2        0      0        21        0  loaded   [23]
1    filter        1        1      1        29       14  loaded   [30, 35, 25, 14]
3    spikes        0        8      8        28       15  loaded   [1]
2    filter        1        2      2        43       15  skipped  [56, 43, 31, 23]
4    spikes        0       44     44        12        1  skipped  [3]
5    spikes        0       64     64        11        0  skipped  [3]
```

It then runs a chain, which filters a window, detects spikes in that, and decides whether to
stimulate. The first two stages have priority 1, but run at the decision's 0.

```text
tick         0         10        20        30        40        50        60        70
half 0 copy  ffff         ^^dd              ^^
       cpu       FFFFFFFFF              DDDD
half 1 copy      ppppp                  ^^    xx  ^^
       cpu                PPPPPPPPPPPPPP        XX

job  task    urgency  release  ready  response  blocked  code     result
0    filter        0        0      0        15        0  loaded   [56, 43, 31, 23]
3    power         2        0      0        29        0  loaded   [34]
1    detect        0        0     15        33       10  loaded   [3]
2    decide        0        0     33        39        0  loaded   [1]
```

## What's proved
`stet prove` shows that all of the following holds for every workload. The rules for a schedule are
listed at the top of kernel/rules.stet, those for the bytes are in kernel/runner.stet, and the laws
that follow from them are in proved.stet. "More urgent" and "less urgent" go by a job's urgency,
which in a chain may not be its own priority.

**The schedule**
- Every job is loaded, computed and unloaded exactly once, in that order, and not before it's ready.
  Each copy lasts as long as its bytes need, and each compute as long as its task says.
- A job is ready exactly at the later of its release and the end of its sources' last unload.
- A job's urgency is the most urgent of its own priority and its readers' urgencies. So the first
  job of any chain is at least as urgent as the last.
- The copy engine never touches the half that the processor is using, and each of them does one
  thing at a time. The two timelines show exactly those phases, in order.
- A job's unload ends before the next load into its half starts.
- No load passes over a more urgent job that's ready. At most two less urgent jobs are in local
  memory between a job's becoming ready and its own load.
- A code load is skipped exactly when the last job in that half was of the same task, or of one with
  the same name and the same bytes. A task with no name shares with no other. Skipped code adds
  nothing to a load's time.
- Ties are settled as NOTES.md says, and so is whether a job follows the last one into its half.
- A job's `response_ticks()` run from its release to the end of its unload. Its
  `loads_before_release` is how many loads started before that release.

**Nothing idles needlessly**
- Whenever a job is waiting to compute, the processor is busy. Whenever one is waiting to unload,
  the copy engine is. Whenever a ready job is waiting to load, the engine is busy or both halves are
  full.
- A load doesn't wait for the running job to finish. It starts as soon as that job is loaded, the
  other half is free, and a job is ready.

**The bytes,** for jobs of any size, and whatever your closure writes
- Your closure is only ever given one job's own code and input, whole, with an output of the right
  size that's all zeros. That includes a job whose code load was skipped, however the tasks are
  named.
- That input is the job's own, followed by exactly what the closure wrote for each of its sources,
  in the order named.
- It's called in the order of the processor's timeline, and never again once it has failed.
- If the run succeeds, the closure was called once for each job, and `report.result(job)` is exactly
  what it left in that job's output, which is as long as its task's `output_size`. The report's
  schedule is the one that `Schedule.new` gives.

**The blocking figures**
- A job's three figures are exactly the ticks for which less urgent jobs blocked it before its load,
  its compute and its unload, as NOTES.md defines blocking.
- The total is never more than the job waited once it was ready. It's 0 if no job is less urgent,
  and it's all of that waiting if every other job is.

**Refusals**
- A workload is accepted if each job names a task, reads only earlier jobs and fits in a half, and
  there's time to spare. That means that an Int could count to the end even if the jobs all started
  after the last release, ran one at a time, and each loaded its code.
- One with a job that names no task, has a bad source or doesn't fit is always refused. The refusal
  names the first such job and its first fault in that order, with the right numbers. A size past
  the largest Int is given as that Int. No job of a refused workload runs.

**No panics**
- `Schedule.new` and `run` always end and never panic, unless your closure hangs or panics. `run`
  fails only with a refusal or your closure's failure. Reading a visit, a timeline, a job's blocking
  or its result never panics, if the job exists. Nor do `total()` and `response_ticks()`.

**Where the proofs stop**
- The blocking figures and the limit of two less urgent jobs are for one job, from when it's ready,
  and not for a whole chain. Each stage can be blocked afresh, and the last may show no blocking
  although its sources were blocked for a long time.
- The proofs suppose that memory doesn't run out. Nothing refuses a workload whose results are too
  large for the computer that's simulating it. The program then stops, unless the run is inside
  `tasks.isolated`.
- They rest on the claims of Stet's own library, such as those of its heap and its sort.
- `run` is proved with a stand-in for your closure, which may write anything or fail. Nothing is
  proved about what yours computes.

## What's only tested
`stet test --scripts` checks these on examples, but they aren't proved:

- A good workload with no time to spare is accepted just when its real schedule ends by the last
  tick that an Int can count.
- The first job gets half 0.
- Each refusal has the right wording.
- A program in another project is released with `must not panic` or `must only panic explicitly`, as
  described above. The scripts test/strict_* release such programs.
- A job that doesn't exist gets no answer.
- The examples on this page print what they show.

The tests also compare schedules and blocking with a plain kernel that steps through every tick
(tests/model.tests). They compare results with each job run alone, for jobs of up to 256 KB. Each
generated workload is tried as it is, with sources, with code names, and with both.

A caller's own mistakes are checked at run time. `visit`, `blocking` and `result` panic if there's
no such job, and so does building a Machine, a Task, a Job or a Blocking with numbers that are
outside its type. With either `must` line, `stet release` rejects a program that might make one of
those mistakes.

## Speed
The kernel's work grows with the number of jobs, their sources and their bytes, and not with the
number of ticks. It keeps all results in memory, and about 200 bytes for each job, or 300 for one
that's waiting for a source. On one core, a million jobs with 256 bytes of input each ran in about
0.1 s, or 0.5 s when nearly all were waiting at once. To time it, run
`stet build bench/main.stet -o tmp/bench && tmp/bench 1000000`. A million jobs in one chain took
0.3 s, and test/long_chains.stet runs such a chain and a job with 100,000 sources.

Each call also goes through the list of tasks once, and reads the name and code of each that has a
name. No names or code are compared for each job. test/shared_code.stet runs a million jobs of
100,000 named tasks, and a million that share a megabyte of code, in about 0.3 s together.
