// Finds the best of all choices, for a store that's small enough.
//
// A choice is a number here, with a bit for each column that's moved.
part of sharing

const max_exact_columns = 16 + 2  // The fields, the step and the target.
const max_exact_rows = 1000

// Of choices that tie, returns the lowest, so no column is moved for nothing.
fn best_of_all(columns: [Column], row_count: Size, chip: Chip?) -> Choice {
  row_width = columns.sum(column => Int(column.width))
  word_counts = count_words(columns, row_count)
  costs = List.filled_by(word_counts.size, choice => {
    var moved_width = 0
    for index, column in columns {
      if has_column(choice, index) { moved_width += column.width }
    }

    split = Split { row_count, row_width, moved_width, word_count: word_counts[choice] }
    split.cost(chip)
  })

  best = costs.find_min_by(cost => cost) else panic("moving nothing is a choice")
  Choice {
    is_moved: List.filled_by(columns.size, index => has_column(best, index)),
    cost: costs[best],
  }
}

inline fn has_column(choice: Size, index: Size) -> Bool { (choice >> index) & 1 == 1 }

// Returns the number of words in the second table for each choice.
//
// A row adds a word unless an earlier row agrees with it in every moved column. So each earlier row
// rules out one choice, and all that move just a part of that. This takes 64 rows at a time, with a
// bit for each, which is far quicker than going through the rows for every choice.
fn count_words(columns: [Column], row_count: Size) -> List<Size> {
  var counts = List<Size>.filled(1 << columns.size, 0)
  for first_row in 0..row_count by 64 {
    batch_size = min(64, row_count - first_row)
    var adds_word = List.filled(counts.size, u64.max_value())
    for bit in 0..batch_size {
      for earlier in 0..first_row + bit {
        adds_word[agreement(columns, first_row + bit, earlier)] &= ~(u64(1) << bit)
      }
    }

    for index in 0..columns.size {
      for choice in 0..counts.size { adds_word[choice] &= adds_word[choice | (1 << index)] }
    }

    for choice, rows in adds_word { counts[choice] += (rows <<% (64 - batch_size)).count_ones() }
  }

  counts
}

// Returns the choice that moves just the columns in which two rows agree.
fn agreement(columns: [Column], row: Size, other: Size) -> Size {
  var choice = 0
  for index, column in columns {
    choice += Int(column.values[row] == column.values[other]) << index
  }

  choice
}
