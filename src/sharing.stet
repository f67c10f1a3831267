// Decides what goes in the second table.
//
// Moving a column there stores it once for each distinct word, and not once for each row. But each
// row then needs a pointer, and each column that moves can make more of the words distinct.
part sharing/branching, sharing/climbs, sharing/exact, sharing/neighbors, sharing/tally

import parallel
import random
import ./chips { Chip }
import ./columns { Column, are_countable, column_count, total_width }
import ./rom { max_width, width_for }

// Returns whether to move each column. This is the best choice that several hill climbs found, and
// it may still save nothing. The first climb starts with every column moved, the second with just
// the first `field_count`, and the rest at random. For a chip, `branch_and_bound` then looks for a
// better one.
pub fn choose_columns(
  columns: [Column],
  field_count: Size,
  row_count: Size,
  chip: Chip? = none,
) -> List<Bool> {
  proved require are_countable(columns, row_count)
  claim never panics
  claim result.size == columns.size

  choices = parallel.filled_by(climb_count, seed => {
    var rng = random.new(seed)
    chance = rng.float()
    start = List.filled_by(columns.size, index => match seed {
      0 => true
      1 => index < field_count
      else => rng.chance(chance)
    })

    climb(columns, row_count, chip, start, edit rng)
  })

  best = choices.min_by(choice => choice.cost) else panic("there's at least one climb")
  if chip is some(kind) {
    branch_and_bound(columns, row_count, kind, best).is_moved
  } else {
    best.is_moved
  }
}

// Takes a second look, and returns `is_moved` unless that finds a choice that costs less. For a
// small store, the result is the best of all.
pub fn improve(
  columns: [Column],
  row_count: Size,
  is_moved: [Bool],
  chip: Chip? = none,
) -> List<Bool> {
  proved require are_countable(columns, row_count), is_moved.size == columns.size
  claim never panics
  claim result.size == columns.size

  found = if columns.size <= max_exact_columns and row_count <= max_exact_rows {
    best_of_all(columns, row_count, chip)
  } else {
    climb_from_neighbors(columns, row_count, chip)
  }

  var rng = random.new(0)
  var tally = Tally.new(columns, row_count, edit rng)
  tally.toggle_all(is_moved)
  if found.cost < tally.split().cost(chip) { found.is_moved } else { is_moved }
}

// The chips that both tables take, which count first, and then their bits.
type Cost = (Size, Size)

type Choice { is_moved: List<Bool>, cost: Cost }

// All that a choice's cost depends on. `word_count` is that of the second table.
type Split { row_count: Size, row_width: Size, moved_width: Size, word_count: Size }
  claim @moved_width <= @row_width and @word_count <= @row_count
  claim @row_width <= 1 << 55 and @row_count * (@row_width + max_width) <= 1 << 55

inline fn Split.of(
  columns: [Column],
  row_count: Size,
  word_count: Size,
  is_moved: fn(Size) -> Bool,
) -> Split {
  proved require are_countable(columns, row_count), word_count <= row_count

  var row_width = 0, moved_width = 0
  for index, column in columns {
    invariant 0 <= moved_width <= row_width and row_width == total_width(columns[..index])

    row_width += column.width
    if is_moved(index) { moved_width += column.width }
  }

  Split { row_count, row_width, moved_width, word_count }
}

// With no chip, only bits count. A choice that doesn't save both chips and bits can't be used, so
// it's charged the chips of one level. That way it never hides one that can.
fn Split.cost(self, chip: Chip?) -> Cost {
  claim never panics

  first_width = @row_width - @moved_width + width_for(max(@word_count - 1, 0))
  bit_count = @row_count * first_width + @word_count * @moved_width
  kind = chip else return (0, bit_count)

  one_level = kind.count_for(@row_count, @row_width)
  if bit_count >= @row_count * @row_width { return (one_level, bit_count) }

  two_levels = kind.count_for(@row_count, first_width) + kind.count_for(@word_count, @moved_width)
  (min(two_levels, one_level), bit_count)
}
