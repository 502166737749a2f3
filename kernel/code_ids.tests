fn task(code_name: Str, code: [u8] = "abc") -> Task {
  Task { code, output_size: 1, compute_ticks: 1, code_name }
}

test "no tasks have no ids" { expect of_each([]).is_empty() }

test "any number of tasks may share a name, whatever their outputs and times" {
  larger = Task { ..task("a"), output_size: 9, compute_ticks: 9 }
  expect of_each([task("a"), task("b"), larger, task("b"), task("a")]) == [0, 1, 0, 1, 0]
}

test "a task with no name shares with no other, even if their bytes are equal" {
  expect of_each([task(""), task(""), task("a"), task("")]) == [0, 1, 2, 3]
}

test "names are compared exactly" {
  names = ["filter", "Filter", "filter ", "filte", " ", "\u{e9}", "e\u{301}", " "]
  expect of_each(names.map(name => task(name))) == [0, 1, 2, 3, 4, 5, 6, 4]
}

test "of the tasks with one name, just those with the same bytes share them" {
  codes = ["abc", "abd", "ab", "", "abd", "abc", ""]
  expect of_each(codes.map(code => task("a", code))) == [0, 1, 2, 3, 1, 0, 3]
}

test "a name doesn't run on into the code" {
  expect of_each([task("ab", "c"), task("a", "bc")]) == [0, 1]
}
