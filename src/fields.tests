import ./samples { lettered }

test "three signals and the idle code take two bits" {
  rows = lettered("ab c - d").rows
  field = Field.of([0, 2, 3], rows) else panic("they're exclusive")
  expect field.width() == 2
  expect rows.map(row => field.encode(row.signals)) == [1, 2, 0, 3]
  expect field.decode(0) is none and field.decode(2) == 2
}

test "a field that every row uses needs no idle code" {
  rows = lettered("ac bc").rows
  expect Field.of([0, 1], rows) == Field { signals: [0, 1], has_idle_code: false }
  expect Field.of([0, 1], rows)?.width() == 1
  expect Field.of([2], rows)?.width() == 0
}

test "one row that uses two signals keeps them apart" {
  expect Field.of([0, 1, 2], lettered("a b c ac").rows) is none
}
