// Searches for the columns to move to the second table. packing.stet says which searches run.
//
// Moving a column there stores it once for each distinct word, and not once for each row. But each
// row then needs a pointer, and each column that moves can make more of the words distinct.
part sharing/branching, sharing/climbs, sharing/exact, sharing/neighbors, sharing/tally

import parallel
import random
import ./chips { Chip }
import ./columns { Column, are_countable, column_count, total_width }
import ./rom { max_width, width_for }

// The chips that both tables take, which count first, and then their bits.
pub type Cost = (Size, Size)

// Whether to move each column, and what that costs for the chip, if any, that the search was given.
// It may save nothing.
pub data Choice { is_moved: List<Bool>, cost: Cost }

// All that a choice's cost depends on. `word_count` is that of the second table.
type Split { row_count: Size, row_width: Size, moved_width: Size, word_count: Size }
  claim @moved_width <= @row_width and @word_count <= @row_count
  claim @row_width <= 1 << 55 and @row_count * (@row_width + max_width) <= 1 << 55

inline fn Split.of(
  columns: [Column],
  row_count: Size,
  word_count: Size,
  is_moved: fn(Size) -> Bool,
) -> Split {
  proved require are_countable(columns, row_count), word_count <= row_count

  var row_width = 0, moved_width = 0
  for index, column in columns {
    invariant 0 <= moved_width <= row_width and row_width == total_width(columns[..index])

    row_width += column.width
    if is_moved(index) { moved_width += column.width }
  }

  Split { row_count, row_width, moved_width, word_count }
}

// With no chip, only bits count. A choice that doesn't save both chips and bits can't be used, so
// it's charged the chips of one level. That way it never hides one that can.
fn Split.cost(self, chip: Chip?) -> Cost {
  claim never panics

  first_width = @row_width - @moved_width + width_for(max(@word_count - 1, 0))
  bit_count = @row_count * first_width + @word_count * @moved_width
  kind = chip else return (0, bit_count)

  one_level = kind.count_for(@row_count, @row_width)
  if bit_count >= @row_count * @row_width { return (one_level, bit_count) }

  two_levels = kind.count_for(@row_count, first_width) + kind.count_for(@word_count, @moved_width)
  (min(two_levels, one_level), bit_count)
}
