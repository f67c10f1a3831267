test "a repeated word is stored once" {
  rows: List<List<Size>> = [[1, 2], [2, 1], [1, 2], [1, 2]]
  expect share(rows) == Shared { words: [[1, 2], [2, 1]], pointers: [0, 1, 0, 0] }
}

// The words and width of both tables, worked out with no hashing.
fn plain_shapes(columns: [Column], is_moved: [Bool]) -> [(Int, Int); 2] {
  row_count = columns[0].values.size
  var words = List.filled(row_count, List<Size>()), moved_width = 0, kept_width = 0
  for index, column in columns {
    if is_moved[index] {
      moved_width += column.width
      for row, value in column.values { words[row].push(value) }
    } else {
      kept_width += column.width
    }
  }

  word_count = Set.of(words).size
  [(row_count, kept_width + u64(word_count - 1).bit_width()), (word_count, moved_width)]
}

fn plain_bit_count(columns: [Column], is_moved: [Bool]) -> Int {
  plain_shapes(columns, is_moved).sum(((words, width)) => words * width)
}

// The chips and bits that are bought: those of one level, unless the choice saves both.
fn plain_cost(columns: [Column], is_moved: [Bool], chip: Chip) -> (Int, Int) {
  [one, two] = [List.filled(columns.size, false), copy is_moved].map(choice => {
    shapes = plain_shapes(columns, choice)
    chip_count = shapes.sum(
      ((words, width)) => words.ceil_div(chip.word_count) * width.ceil_div(chip.word_width)
    )
    (chip_count, shapes.sum(((words, width)) => words * width))
  }) else panic("there are two")

  if two.0 < one.0 and two.1 < one.1 { two } else { one }
}

fn least_plain_cost(columns: [Column], chip: Chip) -> (Int, Int)? {
  List
    .filled_by(1 << columns.size, mask => {
      plain_cost(columns, List.filled_by(columns.size, index => (mask >> index) & 1 == 1), chip)
    })
    .min()
}

// The first `linked` columns are drawn together, from a few words. The rest are noise.
fn sample(seed: Int, row_count: Size, word_count: Size, linked: Size, noisy: Size) -> List<Column> {
  var rng = random.new(seed)
  picks = List.filled_by(row_count, _ => rng.below(word_count))
  List.filled_by(linked + noisy, index => {
    limit = 2 << rng.below(3)
    by_word = List<Size>.filled_by(word_count, _ => rng.below(limit))
    Column.of(picks.map(pick => if index < linked {
      by_word[pick]
    } else {
      Size(rng.below(limit))
    }))
  })
}

test "finds the best of all choices for a few columns" {
  columns = sample(each(0..10), 40, each(3, 8, 20), 4, 3)
  sizes = List.filled_by(1 << 7, mask => {
    plain_bit_count(columns, List.filled_by(7, index => (mask >> index) & 1 == 1))
  })

  expect plain_bit_count(columns, choose_columns(columns, 5, 40)) == sizes.min()
}

test "picks the columns that repeat together out of many that don't" {
  columns = sample(each(0..5), 500, 60, 20, 12)
  planted = List.filled_by(32, index => index < 20)
  expect plain_bit_count(columns, choose_columns(columns, 30, 500))
    <= plain_bit_count(columns, planted)
}

test "finds the fewest chips, and then bits, for a few columns" {
  columns = sample(each(0..4), 40, each(3, 8, 20), 4, 3)
  chip = each(Chip { word_count: 8, word_width: 4 }, Chip { word_count: 64, word_width: 8 })
  expect plain_cost(columns, choose_columns(columns, 5, 40, chip), chip)
    == least_plain_cost(columns, chip)
}

test "finds the fewest chips where every climb misses them" {
  (columns, chip) = each(
    (sample(284, 21, 10, 11, 1), Chip { word_count: 8, word_width: 16 }),
    (sample(162, 127, 22, 11, 0), Chip { word_count: 16, word_width: 16 }),
  )

  is_moved = choose_columns(columns, columns.size - 2, columns[0].values.size, chip)
  expect plain_cost(columns, is_moved, chip) == least_plain_cost(columns, chip)
}

test "with no help from a climb, no choice that's skipped is better" (seed: u32) {
  var rng = random.new(seed)
  row_count = rng.between(1, 40)
  columns = sample(seed, row_count, rng.between(1, 20), rng.between(1, 5), rng.below(3))
  chip = Chip { word_count: 2 << rng.below(5), word_width: rng.between(1, 10) }
  none_moved = List.filled(columns.size, false)
  one_level = Choice { is_moved: none_moved, cost: plain_cost(columns, none_moved, chip) }
  found = try_all(columns, row_count, chip, one_level)
  expect plain_cost(columns, found.is_moved, chip) == least_plain_cost(columns, chip)
}

test "the words are counted right for any choice, up to the largest store that's tried in full" {
  (row_count, linked, noisy) = each((1, 2, 1), (63, 4, 3), (64, 4, 3), (65, 4, 3), (1000, 12, 6))
  columns = sample(row_count, row_count, 30, linked, noisy)
  counts = count_words(columns, row_count)
  var rng = random.new(0)
  for choice in [0, counts.size - 1].list() + List.filled_by(200, _ => rng.below(counts.size)) {
    is_moved = List.filled_by(columns.size, index => (choice >> index) & 1 == 1)
    expect counts[choice] == plain_shapes(columns, is_moved)[1].0
  }
}

test "a second look keeps any choice that's as good as its own" {
  // The last column takes no bits, so it costs the same in either table.
  columns = sample(0, 40, 3, 4, 1) + [Column.of(List.filled(40, 0))]
  is_moved = [true, true, true, true, false, each(false, true)].list()
  expect improve(columns, 40, is_moved) == is_moved
}
