test "a repeated word is stored once" {
  rows: List<List<Size>> = [[1, 2], [2, 1], [1, 2], [1, 2]]
  expect share(rows) == Shared { words: [[1, 2], [2, 1]], pointers: [0, 1, 0, 0] }
}
