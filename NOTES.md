# Notes

## Open questions
- **What does "results reach main memory exactly before that half is reused" ask for?** It's read
  here as: exactly once, byte for byte, and before anything else is loaded into that half. It could
  also mean that results stay in the half until the moment that it's needed again. That would keep
  the last results of a quiet spell from ever arriving, so the kernel doesn't wait.
- **What counts as blocking?** SPEC.md doesn't define it. Here it's each tick that a job spends
  waiting for a less urgent one's copy or compute, from its release until its results go out. It's
  reported for every job, since any job but the least urgent can suffer it.
  **That can be less than the delay that less urgent jobs cause, and even 0.** A job that only sits
  in a half isn't blamed, and nor is one that overwrites useful code. In an example in
  kernel/schedule.tests, a one-tick job takes the spare half, and an urgent job ends at 232 instead
  of 152 with a blocking of 0. There are two alternatives:
  - Also count each tick that a job waits to load while a less urgent one holds a half. That says
    139 for the example's 80, since it takes in time that the job would have waited anyway.
  - Report how much later the job ends than it would with no less urgent jobs. That's exact, but it
    takes another schedule for each priority, and can be negative.
- **Is "the right code" the same task's, or any equal bytes?** Here it's the same task's. A task has
  one compute time and one output size, so an analysis that's run on two window sizes is two tasks,
  and each loads its code. Comparing bytes would skip more loads, and so change schedules.
- **Should there be a limit on the results' size?** SPEC.md gives main memory no size, so none is
  set. If the results don't fit in the simulating computer, the run stops as out of memory,
  perhaps after some jobs have run. A size for main memory in `Machine` would allow a refusal.

## What must always hold
1. A job computes only after all its bytes have loaded, and it sees its own code and input.
2. The copy engine never touches the half that the processor is using, and each of the two does one
   thing at a time.
3. No result is lost: every job runs once, and its results reach main memory, exactly as computed,
   before its half is reused.
4. Each new load goes to the most urgent released job.
5. A code load is skipped when that half already holds the right code, and never otherwise.
6. The blocking that's reported is what the job really suffered, as the last rule below defines it,
   and at most two less urgent jobs compute between its release and its own turn.
7. Neither the processor nor the copy engine is idle while it has something that it could do.
8. A workload is refused only if a job names no task or doesn't fit in a half, or if its schedule
   would outlast an Int.

## Other rules
- Among released jobs of equal priority, the earlier release loads first, and then the earlier place
  in the list.
- If a load and an unload could both start, the more urgent job's goes first, and a tie goes to the
  load.
- A job that's released on a tick can be chosen on that tick.
- The first job gets half 0. A job follows the last one into its half if that half is free and has
  its code. Otherwise it gets the other half, so it never waits for a busy half to save a load.
- "The right code" means the same task's. Two tasks with equal bytes don't share them.
- A job that waits to compute is waiting for the job on the processor. One that waits for a load or
  an unload is waiting for the job being copied or, if there's none, for the one on the processor.
  The tick is blocking only if that job is strictly less urgent.
