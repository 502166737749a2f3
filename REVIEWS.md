# Reviews

## 2027-01-09, of cf596fd
**No bug found:** no wrong schedule, result, blocking figure or refusal, no panic, and nothing slow.

### What was tried
All of it was from callers in other projects, which added the package with `stet add`.
- 160,000 random workloads, against a separate simulator written in Python. Every span, half, skip,
  blocking figure, result, timeline entry, order of calls and refusal's wording agreed. They had up
  to 90 jobs, with many ties, repeated sources, empty code, input and output, extreme priorities and
  bus speeds, names that differ by case, an accent's encoding or a NUL, and schedules that end on
  the clock's last tick or one to either side of it.
- A million jobs in 16 shapes, such as one chain, one source for all, 50 sources each, a million
  names, and one name for a million different programs. The slowest, with three random sources each,
  ran in 3.5 s. None took more than about 260 bytes a job. Also 5,000 jobs that each read all the
  earlier ones, in 0.5 s.
- A closure that fails, a run inside a closure, and 32 TB of output, which stops the program unless
  it's inside `tasks.isolated`, as the README says.
- The README's example and demo, which print what it shows, and a trial like the ticket's, in which
  3000 code loads become one.

### For the owner to decide
Each of these was seen, and could hurt a user. The first is a refusal at release and not a wrong
answer, and the others follow from choices that README.md or NOTES.md already states.
Unless it says otherwise, a half holds 64 bytes, a copy moves 1 byte a tick with no setup, a task
has no code and 1 byte of output, and a job has no input.

1. **A program that says `must not panic` can't be released if it calls `overlap.run`.** With one
   task, one job and the closure `(_, edit output) => output.fill(1)`, `stet release` fails with
   "`run` may panic", although the README says that it's proved not to. The compiler suggests
   `must only panic explicitly`. That allows the call, but rejects `report.result(job)` and
   `report.schedule.visit(job)`, even for `job in 0..jobs.size` or
   `0..report.schedule.visits.size`: "Can't prove `job < report.main.places.size`". That field is
   private, so the caller can't test it. Moving the reading to a module of its own didn't help.
   Callers of `Schedule.new` alone pass, and so do those with neither line. Commit 54a48b6 treated
   the same trouble with `total()` as a bug. Should a recorder that mustn't crash be able to run
   jobs and read their results?
2. **The last job of a chain can report no blocking, when nearly all of its response was blocking.**
   Job 0 has priority 9 and computes for 100. Jobs 1 and 2 have priority 0 and release 1, and
   compute for 1, and job 2 reads job 1. Job 2's response is 105 and its blocking is 0, while job
   1's is 99. The limit of two less urgent jobs is for each stage too: a chain of six such jobs,
   released at 0 with six like job 0, waited for three of them and took 312 ticks. Is a figure for a
   whole chain wanted?
3. **A less urgent job can delay an urgent one without being blamed.**
   - By sitting in the spare half. Job 0 has priority 0 and computes for 100. Job 1 has priority 9.
     Job 2 has priority 0, release 5 and 50 bytes of input. Those two compute for 1. Job 2's
     response is 149, or 98 without job 1, and its blocking is 0 both ways.
   - By overwriting its code. A task with 50 bytes of code that computes for 1 runs at 0 and at 200.
     The second response is 3. If less urgent jobs of two other tasks run at 100, it's 52, with
     blocking 0.
4. **One name on different bytes is accepted without a word, and isn't shared.** Take the ticket's
   case 1, and change L's last byte of code to 7. Job 1 loads at 20-28 in half 1, where the ticket's
   words give 20-22 in half 0. This is the first open question in NOTES.md.
5. **Naming tasks can make an urgent job later.** Tasks A and B have the same 20 bytes of code and
   compute for 1, C computes for 50, and D for 1. Jobs of A, B and C have priority 9 and releases 0,
   100 and 100. A job of D has priority 0 and release 110. Its response is 13, and becomes 44 once A
   and B share a name. The README warns of this.
6. **An old caller may need an edit that the ticket didn't allow.** The pattern
   `Task { code, output_size, compute_ticks } = task` no longer compiles without `..`. This is the
   second open question in NOTES.md.

## 2027-01-09, again, of 4d442ef
**No bug found.** This review looked where the one above didn't: long workloads checked in full,
other targets, releases, runs that overlap in time, and large results.

### What was tried
All of it was from callers in other projects, apart from the benchmark and the package's release.
- 120 workloads of 127 to 200,000 jobs, two million in all, against a new simulator in Python. Every
  span, half, skip, urgency, ready tick and blocking figure agreed, and so did each result's sum.
  Releases were reversed, nearly sorted, heavily tied or spread over 62 bits, and many had chains.
- A library that wraps the package, built for JavaScript, WebAssembly and Python. The three gave the
  same answers for 24,000 workloads, with ticks around 2^31, 2^32, 2^53 and the clock's end. The
  first two also ran 200,000 jobs in five shapes, in about a second at worst.
- 200 runs at once, whose closures sleep halfway through their output. Also a run that passes its
  deadline, a closure that panics inside `tasks.isolated` and a run after that, a closure that keeps
  its inputs, and a report that's read after its tasks and jobs are gone.
- 5 GB of results, two results of over 2 GB each, and results that grow past a memory limit inside
  `tasks.isolated`. Ten million jobs in the benchmark ran in 7 s at worst, and it refuses a bad
  count.
- `stet release` of the package and of the README's example, and `stet prove deps` in a caller. All
  pass, and a caller can prove claims of its own from the package's. `stet verify` couldn't be
  tried, since its tools aren't installed.

### For the owner to decide
Each of these was seen. None is a wrong answer by the spec, the tickets or NOTES.md. The machine,
tasks and jobs have the same defaults as in the review above, and a release is 0 unless it's given.

1. **One urgent reader, however far off, can hold up other urgent jobs and hide their blocking.**
   Jobs 0 to 49 have priority 9 and compute for 100. Job 50 has priority 0 and release 5, and
   computes for 1. Its response is 198, with blocking 195. Now add a summary like job 50 that reads
   jobs 0 to 49, with release 1,000,000,000. Job 50 has nothing to do with it, but its response
   becomes 4998, with blocking 0, since all fifty now run at urgency 0 and were released first. The
   ticket on chains asked for this. The README doesn't say that urgency passes on before the
   reader's release, though NOTES.md does. Should it warn of that?
2. **A reader can make one task's jobs run out of order.** Jobs 0 and 1 are two windows for one
   filter, both with priority 5, and the closure is called for 0 and then 1. Add job 2, with
   priority 0 and source 1, and it's called for 1 and then 0. A filter that keeps its state in the
   closure would give other results, with no warning. This follows from the same rule. Should the
   README say to pass such state on through `sources`?
3. **Point 1 of the review above goes further than the README says.** Under
   `must only panic explicitly`, a program that calls `overlap.run` can't be released if it calls
   `schedule.blocking(job)` either, even for the jobs in `schedule.visits`. And the call of `run`
   spoils other schedules. Reading `Schedule.new(…).visit(job)` for `job in 0..jobs.size` passes a
   release, and fails one once an unrelated `run` is added: "Can't prove `j < s.positions.size`".
   There's a way around part of it, which does pass: copy each output inside the closure, and loop
   over `schedule.visits` and the timelines. I found none for the blocking figures.
4. **A wrapper for Python can't use the package's types.** The package has no exports of its own,
   and `export fn plan(machine: Machine, tasks: [Task], jobs: [Job]) -> List<Visit> fails Refusal`
   is rejected: "`machine` has Machine, which isn't pub, or is in a private module". The compiler
   says the same of Rust, Go, Swift and Kotlin. It builds for C, JavaScript and WebAssembly, and a
   wrapper that takes plain numbers works from Python. Are callers in those languages wanted?
