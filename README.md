# overlap

A simulated real-time kernel that splits fast local memory in two. While the processor computes a
job in one half, a copy engine unloads the last job and loads the next in the other. Computing never
touches the memory bus, so its timing doesn't depend on how crowded that is. You get both timelines,
each job's results, and how long less urgent jobs blocked it.

## Using it
Add the package with `stet add PATH/TO/THIS/FOLDER lab/overlap`, and then:

```stet
import lab/overlap { Job, Machine, Task }

fn main() {
  machine = Machine { half_size: 64, bytes_per_tick: 2, setup_ticks: 1 }
  tasks = [Task { code: [100], output_size: 1, compute_ticks: 10 }]
  jobs = [
    Job { task: 0, priority: 5, release: 0, input: [20, 130, 40] },
    Job { task: 0, priority: 1, release: 4, input: [150, 140, 9] },
  ]

  // This stands for the processor. It counts the samples that are above the code's threshold.
  report = overlap.run(machine, tasks, jobs, (work, edit output) => {
    output[0] = u8(work.input.count(sample => sample > work.code[0]))
  })

  Console.print("{report.result(1)[0]} spikes")  // 2 spikes
  Console.print("done at {report.schedule.visit(1).unload.end}")  // done at 25
  Console.print("blocked for {report.schedule.blocking(1).total()}")  // blocked for 6
}
```

- **Time** is in ticks, of whatever length you like. A copy takes `setup_ticks` plus its bytes over
  `bytes_per_tick`, rounded up, and at least one tick. A compute takes its task's `compute_ticks`.
- **A smaller priority is more urgent,** so a deadline works as one. No phase is interrupted, and a
  loaded job is never thrown out. Jobs can be listed in any order, and are known by their positions.
- **A half holds** a job's code, input and output. Your closure gets those bytes from the half, with
  the output set to zeros. It can tell tasks apart by `work.task`.
- **A workload is refused** before any job runs if a job names no task, if one doesn't fit in a half,
  or if the schedule would outlast an Int.

| Call | What it returns |
|-|-|
| `overlap.run(machine, tasks, jobs, program)` | A report, which has the results and a `schedule` |
| `report.result(job)` | The bytes that reached main memory |
| `Schedule.new(machine, tasks, jobs)` | The schedule alone, without running anything |
| `schedule.processor_timeline()`, `schedule.copy_timeline()` | What each unit did: the job, half, phase and span of each entry |
| `schedule.visit(job)`, `schedule.visits` | A job's half, its three spans, and whether its code load was skipped |
| `schedule.blocking(job)` | The ticks that it waited on less urgent jobs before each phase, and their `total()` |

NOTES.md says exactly what counts as blocking, and how ties are settled.

## The demo
`stet build demo/main.stet -o tmp/demo && tmp/demo` runs a small brain-signal recorder. A small
letter is a load, a capital is a compute, and `^` is an unload. The first spike detector (job 3)
finds both halves taken, and is blocked. The last (job 5) finds its code waiting.

```text
tick         0         10        20        30        40        50        60        70
half 0 copy  ppppp              ^^sssss        ^^         sss      ^^        sss      ^^
       cpu        PPPPPPPPPPPPPP         SSSSSS              SSSSSS             SSSSSS
half 1 copy       ffff                   ^^fff          ^^
       cpu                      FFFFFFFFF      FFFFFFFFF

job  task    release  response  blocked  code     result
0    power         0        21        0  loaded   [23]
1    filter        1        29       14  loaded   [30, 35, 25, 14]
3    spikes        8        28       15  loaded   [1]
2    filter        2        43       15  skipped  [56, 43, 31, 23]
4    spikes       44        12        1  skipped  [3]
5    spikes       64        11        0  skipped  [3]
```

## What's proved
Of every schedule that's returned:
- Every job is loaded, computed and unloaded exactly once, in that order, and not before its release.
  Each copy lasts as long as its bytes need, and each compute as long as its task says.
- The copy engine never touches the half that the processor is using, and each of them does one
  thing at a time. The two timelines show exactly those phases, in order.
- A job's unload ends before the next load into its half starts.
- No load passes over a more urgent job that has been released. At most two less urgent jobs are in
  local memory between a job's release and its own load.
- A code load is skipped exactly when the last job in that half was of the same task.

## What's only tested
- **The bytes.** That a job sees its own code and input, and that its results arrive unchanged, is
  tested by comparing each job with the same one run alone.
- **The blocking figures, the ties, the choice of half, and that nothing waits for no reason.** These
  are compared with a plain kernel that steps through every tick (tests/model.tests).
- **Which workloads are refused,** and that no others panic. Indexes and sums that aren't proved are
  checked at run time.

## Speed
The kernel's work grows with the number of jobs and their bytes, and not with the number of ticks.
It keeps all results in memory, and under 200 bytes for each job. On one core, a million jobs with
256 bytes of input each ran in about 0.1 s, or 0.5 s when nearly all were waiting at once. To time it,
run `stet build bench/main.stet -o tmp/bench && tmp/bench 1000000`.
