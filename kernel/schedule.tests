import /tests/helpers { job, phases }

// Copies move a byte a tick, so loading code takes 2 ticks, and an unload takes 3.
const machine = Machine { half_size: 64, bytes_per_tick: 1 }
const slow = 0
const quick = 1

const tasks: List<Task> = [
  Task { code: [1, 1], output_size: 3, compute_ticks: 10 },
  Task { code: [2, 2], output_size: 3, compute_ticks: 1 },
]

// A line for each visit: its job, its half, and when it loaded, computed and unloaded.
fn outline(jobs: [Job]) -> List<Text> {
  Schedule.new(machine, tasks, jobs).visits.map(v => "job {v.job} in {v.half}: {phases(v)}")
}

test "no jobs make an empty schedule" { expect outline([]).is_empty() }

test "a lone job loads, computes and unloads without waiting" {
  jobs = [job(slow, release: 5, input: "abc")]
  expect outline(jobs) == ["job 0 in 0: 5-10 10-20 20-23"]
  expect Schedule.new(machine, tasks, jobs).visit(0).response_ticks() == 18
}

test "the next job loads and the last unloads while the current one computes" {
  expect outline([job(slow), job(slow), job(quick)]) == [
    "job 0 in 0: 0-2 2-12 12-15",
    "job 1 in 1: 2-4 12-22 22-25",
    "job 2 in 0: 15-17 22-23 25-28",
  ]
}

test "a job that's released during an unload can take the next load" {
  jobs = [
    job(slow),
    job(slow, priority: 1),
    job(quick, priority: 2),
    job(quick, priority: 0, release: 15),
  ]
  schedule = Schedule.new(machine, tasks, jobs)
  expect schedule.visits.map(v => v.job) == [0, 1, 3, 2]
  expect schedule.visit(3).load.start == 15
}

test "when a load and an unload could both start, the more urgent goes first" {
  expect outline([job(slow, priority: 1), job(quick, priority: 2, release: 12)])
    == ["job 0 in 0: 0-2 2-12 12-15", "job 1 in 1: 15-17 17-18 18-21"]
  for priority in [0, 1] {
    expect outline([job(slow, priority: 1), job(quick, priority: priority, release: 12)])
      == ["job 0 in 0: 0-2 2-12 14-17", "job 1 in 1: 12-14 14-15 17-20"]
  }
}

fn code_use(jobs: [Job]) -> List<(Int, Bool)> {
  Schedule.new(machine, tasks, jobs).visits.map(v => (Int(v.half), v.skipped_code))
}

test "only the input is loaded when the code is already there" {
  expect outline([job(slow, input: "abc"), job(slow, release: 100, input: "abc")])
    == ["job 0 in 0: 0-5 5-15 15-18", "job 1 in 0: 100-103 103-113 113-116"]
}

test "two tasks that take turns each keep a half" {
  jobs = [job(slow), job(quick, release: 100), job(quick, release: 200), job(slow, release: 300)]
  expect code_use(jobs) == [(0, false), (1, false), (1, true), (0, true)]
}

test "a job doesn't wait for the busy half that has its code" {
  expect code_use([job(slow), job(slow), job(slow)]) == [(0, false), (1, false), (0, true)]
}

test "code that has been overwritten is loaded again" {
  jobs = [job(slow), job(quick), job(quick), job(slow, release: 100)]
  expect code_use(jobs) == [(0, false), (1, false), (0, false), (1, false)]
}

test "two tasks with equal code each load it" {
  twins = [tasks[slow], Task { ..tasks[slow], compute_ticks: 20 }]
  schedule = Schedule.new(machine, twins, [job(0), job(1, release: 100)])
  expect schedule.visits.map(v => v.skipped_code) == [false, false]
}

test "an urgent job that finds both halves taken is blocked by both jobs" {
  jobs = [
    job(slow, priority: 5),
    job(slow, priority: 5),
    job(quick, priority: 5),
    job(quick, priority: 0, release: 3),
  ]
  expect outline(jobs)[2] == "job 3 in 0: 15-17 22-23 25-28"

  blocking = Schedule.new(machine, tasks, jobs).blocking(3)
  expect blocking == Blocking { before_load: 12, before_compute: 5, before_unload: 2 }
  expect blocking.total() == 19
}

test "a less urgent load can hold up an urgent job's results" {
  jobs = [job(slow), job(quick, priority: 5, release: 11, input: "abc")]
  expect Schedule.new(machine, tasks, jobs).blocking(0)
    == Blocking { before_load: 0, before_compute: 0, before_unload: 4 }
}

test "waiting for jobs that are at least as urgent isn't blocking" {
  jobs = [job(slow), job(slow, priority: 1), job(quick, priority: 1, release: 3)]
  expect Schedule.new(machine, tasks, jobs).blocking(2).total() == 0
}

test "a less urgent job that only takes up a half can delay a job without blocking it" {
  analyses = [
    Task { code: [], output_size: 40, compute_ticks: 100 },
    Task { code: [], output_size: 1, compute_ticks: 1 },
    Task { code: [], output_size: 1, compute_ticks: 50 },
  ]

  samples = List.filled(40, u8(0))
  urgent = [job(0), job(2, release: 2, input: samples)]
  expect Schedule.new(machine, analyses, urgent).visit(1).unload.end == 152

  crowded = Schedule.new(machine, analyses, urgent + [job(1, priority: 9, release: 1)])
  expect crowded.visit(1).unload.end == 232
  expect crowded.blocking(1).total() == 0
}

test "a schedule may end on the last tick that an Int can count, but not after it" {
  ends_in_time = job(slow, release: Int.max_value() - 15)
  expect Schedule.new(machine, tasks, [ends_in_time]).visit(0).unload.end == Int.max_value()

  too_late = Job { ..ends_in_time, release: Int.max_value() - each(0..15) }
  expect Schedule.new(machine, tasks, [too_late]) fails :clock_overflow
}

test "a workload with a bad job is refused" {
  expect Schedule.new(machine, tasks, [job(slow), job(2)]) fails :unknown_task(_)
}
