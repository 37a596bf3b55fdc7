fn lines_of(starts: [Int]) -> List<Int> {
  lines = tag_lines(starts)
  starts.map(start => lines[start])
}

test "a tag only hangs lower if it would reach the next firing, whichever was added first" {
  expect lines_of([0, 70, 139]) == [0, 1, 0]
  expect lines_of([160, 34, 150]) == [0, 0, 1]
  expect tag_lines([]).is_empty()
}

test "after seven lines the tags begin again at the top" {
  expect lines_of([0, 10, 20, 30, 40, 50, 60, 70, 80]) == [1, 0, 6, 5, 4, 3, 2, 1, 0]
}
