import ./costs { cost_for, least_cost, shapes_for }

// The first `linked` columns are drawn together, from a few words. The rest are noise.
pub fn sample(
  seed: Int,
  row_count: Size,
  word_count: Size,
  linked: Size,
  noisy: Size,
) -> List<Column> {
  var rng = random.new(seed)
  picks = List.filled_by(row_count, _ => rng.below(word_count))
  List.filled_by(linked + noisy, index => {
    limit = 2 << rng.below(3)
    by_word = List<Size>.filled_by(word_count, _ => rng.below(limit))
    Column.of(picks.map(pick => if index < linked {
      by_word[pick]
    } else {
      Size(rng.below(limit))
    }))
  })
}

test "finds the best of all choices for a few columns" {
  columns = sample(each(0..10), 40, each(3, 8, 20), 4, 3)
  expect cost_for(columns, best_climb(columns, 5, 40, none).is_moved) == least_cost(columns)
}

test "picks the columns that repeat together out of many that don't" {
  columns = sample(each(0..5), 500, 60, 20, 12)
  planted = List.filled_by(32, index => index < 20)
  expect cost_for(columns, best_climb(columns, 30, 500, none).is_moved)
    <= cost_for(columns, planted)
}

test "finds the fewest chips, and then bits, for a few columns" {
  columns = sample(each(0..4), 40, each(3, 8, 20), 4, 3)
  chip = each(Chip { word_count: 8, word_width: 4 }, Chip { word_count: 64, word_width: 8 })
  found = branch_and_bound(columns, 40, chip, best_climb(columns, 5, 40, chip))
  expect cost_for(columns, found.is_moved, chip) == least_cost(columns, chip)
}

test "finds the fewest chips where every climb misses them" {
  (columns, chip) = each(
    (sample(284, 21, 10, 11, 1), Chip { word_count: 8, word_width: 16 }),
    (sample(162, 127, 22, 11, 0), Chip { word_count: 16, word_width: 16 }),
  )

  row_count = columns[0].values.size
  climbed = best_climb(columns, columns.size - 2, row_count, chip)
  found = branch_and_bound(columns, row_count, chip, climbed)
  expect cost_for(columns, found.is_moved, chip) == least_cost(columns, chip)
}

test "with no help from a climb, no choice that's skipped is better" (seed: u32) {
  var rng = random.new(seed)
  row_count = rng.between(1, 40)
  columns = sample(seed, row_count, rng.between(1, 20), rng.between(1, 5), rng.below(3))
  chip = Chip { word_count: 2 << rng.below(5), word_width: rng.between(1, 10) }
  none_moved = List.filled(columns.size, false)
  cost = cost_for(columns, none_moved, chip)
  one_level = Choice { is_moved: none_moved, cost: (cost.chip_count, cost.bit_count) }
  found = branch_and_bound(columns, row_count, chip, one_level)
  expect cost_for(columns, found.is_moved, chip) == least_cost(columns, chip)
}

test "the words are counted right for any choice, up to the largest store that's tried in full" {
  (row_count, linked, noisy) = each((1, 2, 1), (63, 4, 3), (64, 4, 3), (65, 4, 3), (1000, 12, 6))
  columns = sample(row_count, row_count, 30, linked, noisy)
  counts = count_words(columns, row_count)
  var rng = random.new(0)
  for choice in [0, counts.size - 1].list() + List.filled_by(200, _ => rng.below(counts.size)) {
    is_moved = List.filled_by(columns.size, index => (choice >> index) & 1 == 1)
    expect counts[choice] == shapes_for(columns, is_moved)[1].word_count
  }
}
