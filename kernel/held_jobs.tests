import /tests/helpers { job }

test "a job with no sources isn't held, and is ready at its release" {
  jobs = [job(release: 7)]
  var held = HeldJobs.new(jobs)
  expect not held.hold(0, 0)
  expect held.ready_at(0) == 7
}

test "a job is freed once, by the last of its sources to be unloaded" {
  jobs = [job(), job(), job(sources: [1, 0, 1])]
  var held = HeldJobs.new(jobs)
  expect held.hold(2, 9)

  first = each(0, 1)
  expect held.record_unload(first, 10).is_empty()
  expect held.ready_at(2) is none
  expect held.record_unload(1 - first, 20).map(freed => freed.arrival) == [9]
  expect held.ready_at(2) == 20
}

test "one source frees all the readers that only wait for it" {
  jobs = [job(), job(sources: [0]), job(sources: [0, 1]), job(sources: [0])]
  var held = HeldJobs.new(jobs)
  for number in 1..4 { expect held.hold(number, number) }
  expect held.record_unload(0, 10).map(freed => freed.arrival) == [1, 3]
  expect held.record_unload(1, 20).map(freed => freed.arrival) == [2]
}

test "a job that's released after its sources were unloaded isn't held" {
  jobs = [job(), job(release: 50, sources: [0])]
  var held = HeldJobs.new(jobs)
  expect held.record_unload(0, 10).is_empty()
  expect not held.hold(1, 1)
  expect held.ready_at(1) == 50
}
