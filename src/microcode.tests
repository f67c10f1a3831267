import ./samples { lettered }

test "the wide version's bits and chips count signals, successors and the dispatch table" {
  var wide = lettered("ab c - a d")
  expect wide.bit_count() == 5 * 4

  wide.rows[0].successor = :dispatch
  wide.rows[4].successor = :branch(1, 3)  // Step 4 takes three bits, and target 3 takes two.
  wide.dispatch_table = [1, 4]
  expect wide.bit_count() == 5 * (4 + 3 + 2) + 2 * 3
  expect wide.chip_count(Chip { word_count: 4, word_width: 4 }) == 2 * 3 + 1
}

expect lettered("ad - a").use_counts() == [2, 0, 0, 1]
