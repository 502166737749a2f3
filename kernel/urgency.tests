fn job(priority: Int, sources: [Size] = []) -> Job {
  Job { task: 0, priority, release: 0, input: "", sources }
}

test "a job that nothing reads keeps its priority" {
  expect of_each([]).is_empty()
  expect of_each([job(9), job(-3)]) == [9, -3]
}

test "a job is as urgent as its most urgent reader, directly or through others" {
  expect of_each([job(9), job(4, [0]), job(8, [0]), job(1, [2]), job(7, [0])]) == [1, 4, 1, 1, 7]
}

test "a reader gains nothing from its sources, or from their other readers" {
  expect of_each([job(1), job(5, [0]), job(0, [0])]) == [0, 5, 0]
}
