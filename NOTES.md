# Notes

## What must always hold
1. A job computes only after all its bytes have loaded. It sees its own code, and its own input
   followed by exactly its sources' results, in the order named.
2. The copy engine never touches the half that the processor is using, and each of the two does one
   thing at a time.
3. No result is lost: every accepted job runs once, and its results reach main memory, exactly as
   computed, before its half is reused. Reading them doesn't change them.
4. No job starts to load until it's ready: it has been released, and all its sources' unloads have
   ended, even those with no output. Until then it takes no half, and holds nobody up.
5. Each new load goes to the most urgent ready job, even one that became ready on that very tick. A
   job is as urgent as the most urgent of itself and all the jobs that read it, directly or through
   others, whether or not they've been released.
6. A code load is skipped when that half already holds the right code, and never otherwise.
   README.md says which tasks share their code.
7. The blocking that's reported is what the job really suffered, as it's defined below, and at most
   two less urgent jobs compute between its becoming ready and its own turn.
8. Neither the processor nor the copy engine is idle while it has something that it could do. So
   results don't wait for their half to be needed before they go out.
9. A workload is refused only if a job names no task, names a source that isn't an earlier job or
   doesn't fit in a half, or if its schedule would outlast an Int.
10. A job that doesn't exist never gets a result, a visit or a blocking figure.
11. A program that says `must not panic` or `must only panic explicitly` can plan, run and read any
    job below a count that it can see, with no proof steps of its own. Under the first line, a
    closure that may panic is still rejected.

## Other rules
- Among ready jobs of equal urgency, the earlier release loads first, and then the earlier place in
  the list. It doesn't matter which became ready first.
- If a load and an unload could both start, the more urgent job's goes first, and a tie goes to the
  load.
- The first job gets half 0. A job follows the last one into its half if that half is free and has
  its code. Otherwise it gets the other half, so it never waits for a busy half to save a load.
- A source's results come from main memory, even if they're still in the reader's half. They count
  toward its load's time and toward fitting in a half once for each time they're named.
- Blocking is each tick that a job waits for a strictly less urgent one, from when it's ready until
  its results go out. A job that waits to compute is waiting for the job on the processor. One that
  waits for a load or an unload is waiting for the job being copied or, if there's none, for the one
  on the processor. A job that only sits in a half, or overwrites useful code, isn't blamed.
- A job with several bad sources is refused for the first. One that needs more bytes than an Int can
  count is said to need "at least" the largest Int.
- A new feature may need a small edit from a caller that lists every kind of refusal, builds a
  `Visit` by hand, or has a pattern that lists every field of a task. Other callers should need
  none.
