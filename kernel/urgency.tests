import /tests/helpers { job }

test "a job that nothing reads keeps its priority" {
  expect of_each([]).is_empty()
  expect of_each([job(priority: 9), job(priority: -3)]) == [9, -3]
}

test "a job is as urgent as its most urgent reader, directly or through others" {
  jobs = [
    job(priority: 9),
    job(priority: 4, sources: [0]),
    job(priority: 8, sources: [0]),
    job(priority: 1, sources: [2]),
    job(priority: 7, sources: [0]),
  ]
  expect of_each(jobs) == [1, 4, 1, 1, 7]
}

test "a reader gains nothing from its sources, or from their other readers" {
  jobs = [job(priority: 1), job(priority: 5, sources: [0]), job(priority: 0, sources: [0])]
  expect of_each(jobs) == [0, 5, 0]
}
