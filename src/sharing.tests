test "a repeated word is stored once" {
  rows: List<List<Size>> = [[1, 2], [2, 1], [1, 2], [1, 2]]
  expect share(rows) == Shared { words: [[1, 2], [2, 1]], pointers: [0, 1, 0, 0] }
}

// The size of both tables, worked out with no hashing.
fn plain_bit_count(columns: [Column], is_moved: [Bool]) -> Int {
  row_count = columns[0].values.size
  var words = List.filled(row_count, List<Size>()), moved_width = 0, kept_width = 0
  for index, column in columns {
    if is_moved[index] {
      moved_width += column.width
      for row, value in column.values { words[row].push(value) }
    } else {
      kept_width += column.width
    }
  }

  word_count = Set.of(words).size
  row_count * (kept_width + u64(word_count - 1).bit_width()) + word_count * moved_width
}

// The first `linked` columns are drawn together, from a few words. The rest are noise.
fn sample(seed: Int, row_count: Size, word_count: Size, linked: Size, noisy: Size) -> List<Column> {
  var rng = random.new(seed)
  picks = List.filled_by(row_count, _ => rng.below(word_count))
  List.filled_by(linked + noisy, index => {
    limit = 2 << rng.below(3)
    by_word = List<Size>.filled_by(word_count, _ => rng.below(limit))
    Column.of(picks.map(pick => if index < linked {
      by_word[pick]
    } else {
      Size(rng.below(limit))
    }))
  })
}

test "finds the best of all choices for a few columns" {
  columns = sample(each(0..10), 40, each(3, 8, 20), 4, 3)
  sizes = List.filled_by(1 << 7, mask => {
    plain_bit_count(columns, List.filled_by(7, index => (mask >> index) & 1 == 1))
  })

  expect plain_bit_count(columns, choose_columns(columns, 5, 40)) == sizes.min()
}

test "picks the columns that repeat together out of many that don't" {
  columns = sample(each(0..5), 500, 60, 20, 12)
  planted = List.filled_by(32, index => index < 20)
  expect plain_bit_count(columns, choose_columns(columns, 30, 500))
    <= plain_bit_count(columns, planted)
}
