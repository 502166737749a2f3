import /tests/helpers { job }

const machine = Machine { half_size: 8, bytes_per_tick: 4, setup_ticks: 2 }
const tasks: List<Task> = [Task { code: [1, 2, 3], output_size: 2, compute_ticks: 1 }]

test "a copy takes its setup, and then whole ticks for its bytes" {
  expect [0, 1, 4, 5].map(bytes => machine.copy_ticks(bytes)) == [2, 3, 3, 4]
}

test "a copy takes at least a tick" {
  expect Machine { ..machine, setup_ticks: 0 }.copy_ticks(0) == 1
}

test "a copy that's too long to count has no length" {
  expect Machine { ..machine, setup_ticks: Int.max_value() }.copy_ticks(1) is none
}

test "code, input and output may fill a half, but not overflow it" {
  expect check_jobs(machine, tasks, [job(0, input: "abc")]) succeeds

  jobs = [job(0, input: "abc"), job(0, input: "abcd")]
  expect check_jobs(machine, tasks, jobs) fails :too_large(TooLarge {
    job: 1,
    needed: 9,
    half_size: 8,
  })
}

test "a source's results count toward fitting, once for each time it's named" {
  expect check_jobs(machine, tasks, [job(0), job(0, input: "a", sources: [0])]) succeeds
  expect check_jobs(machine, tasks, [job(0), job(0, sources: [0, 0])]) fails :too_large(TooLarge {
    job: 1,
    needed: 9,
    half_size: 8,
  })
}

test "a job has to name a task that exists" {
  expect check_jobs(machine, tasks, [job(1)]) fails :unknown_task(UnknownTask { job: 0, task: 1 })
}

test "a source has to be an earlier job, whatever its release" {
  late = job(0, release: 100)
  expect check_jobs(machine, tasks, [late, job(0, sources: [0])]) succeeds

  source = each(1, 2, 3, 1 << 56)
  jobs = [late, job(0, sources: [0, source, 9]), late]
  expect check_jobs(machine, tasks, jobs) fails :bad_source(BadSource { job: 1, source })
}

test "the first faulty job is refused: for its task, then its sources, then its size" {
  three_faults = [job(1, input: "too large", sources: [0])]
  expect check_jobs(machine, tasks, three_faults) fails :unknown_task(_)

  two_faults = [job(0, input: "too large", sources: [0]), job(1)]
  expect check_jobs(machine, tasks, two_faults) fails :bad_source(_)

  one_fault = [job(0, input: "too large"), job(1, sources: [1])]
  expect check_jobs(machine, tasks, one_fault) fails :too_large(_)
}

test "a refusal says which job is at fault" {
  expect "{Refusal.unknown_task(UnknownTask { job: 3, task: 7 })}"
    == "job 3 names task 7, which doesn't exist"
  expect "{Refusal.bad_source(BadSource { job: 1, source: 4 })}"
    == "job 1 names source 4, which isn't an earlier job"
  expect "{Refusal.too_large(TooLarge { job: 1, needed: 9, half_size: 8 })}"
    == "job 1 needs 9 bytes, but a half holds 8"
  expect "{Refusal.clock_overflow}"
    == "the schedule would end after the last tick that an Int can count"
}
