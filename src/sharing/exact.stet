// Finds the best of all choices, for a store that's small enough.
//
// A choice is a number here, with a bit for each column that's moved.
part of sharing

const max_exact_fields = 16
pub const max_exact_columns = column_count(max_exact_fields)
pub const max_exact_rows = 1000

// Of choices that tie, returns the lowest, so no column is moved for nothing.
pub fn best_of_all(columns: [Column], row_count: Size, chip: Chip?) -> Choice {
  proved require are_countable(columns, row_count), columns.size <= max_exact_columns
  claim never panics
  claim result.is_moved.size == columns.size

  word_counts = count_words(columns, row_count)
  costs = List.filled_by(word_counts.size, choice => {
    Split.of(columns, row_count, word_counts[choice], index => has_column(choice, index)).cost(chip)
  })

  best = costs.find_min_by(cost => cost) else panic("moving nothing is a choice")
  Choice {
    is_moved: List.filled_by(columns.size, index => has_column(best, index)),
    cost: costs[best],
  }
}

inline fn has_column(choice: Size, index: Size) -> Bool {
  require index < max_exact_columns

  (choice >> index) & 1 == 1
}

// Returns the number of words in the second table for each choice. This takes 64 rows at a time,
// which is far quicker than going through the rows for every choice.
fn count_words(columns: [Column], row_count: Size) -> List<Size> {
  proved require are_countable(columns, row_count), columns.size <= max_exact_columns
  claim never panics
  claim result.size == 1 << columns.size and every count in result { count <= row_count }

  var counts = List<Size>.filled(1 << columns.size, 0), done = 0
  while done < row_count {
    invariant 0 <= done <= row_count and every count in counts { count <= done }

    batch_size = min(64, row_count - done)
    adding = rows_adding_words(columns, done, batch_size)
    counts = List.filled_by(counts.size, choice => {
      counts[choice] + count_low_ones(adding[choice], batch_size)
    })

    done += batch_size
  }

  counts
}

// Returns a bit for each row from `first_row` and for each choice, which is 1 if it adds a word.
//
// A row does unless an earlier one agrees with it in every moved column. So each earlier row rules
// out one choice, and all that move just a part of that.
fn rows_adding_words(columns: [Column], first_row: Size, batch_size: Size) -> List<u64> {
  proved require columns.size <= max_exact_columns, batch_size <= 64
  proved require every column in columns { first_row + batch_size <= column.values.size }
  proved require first_row <= 1 << 48
  claim never panics
  claim result.size == 1 << columns.size

  var adding = List.filled(1 << columns.size, u64.max_value())
  for bit in 0..batch_size {
    for earlier in 0..first_row + bit {
      adding[agreement(columns, first_row + bit, earlier)] &= ~(u64(1) << bit)
    }
  }

  for index in 0..columns.size {
    for choice in 0..adding.size { adding[choice] &= adding[choice | (1 << index)] }
  }

  adding
}

inline fn count_low_ones(bits: u64, width: Size) -> Size {
  require 1 <= width <= 64
  claim result <= width by bits

  (bits <<% (64 - width)).count_ones()
}

// Returns the choice that moves just the columns in which two rows agree.
fn agreement(columns: [Column], row: Size, other: Size) -> Size {
  proved require columns.size <= max_exact_columns
  proved require every column in columns { row < column.values.size and other < column.values.size }
  claim never panics
  claim result < 1 << columns.size

  var choice = 0
  for index, column in columns {
    invariant 0 <= choice < 1 << index

    choice += Int(column.values[row] == column.values[other]) << index
  }

  choice
}
