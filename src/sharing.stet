// Decides what goes in the second table.
//
// Moving a column there stores it once for each distinct word, and not once for each row. But each
// row then needs a pointer, and each column that moves can make more of the words distinct.
part sharing/exact, sharing/neighbors

import parallel
import random
import ./chips { Chip }
import ./columns { Column, are_countable, column_count, total_width }
import ./rom { max_width, width_for }

const climb_count = 48
const try_all_effort = 1 << 27  // The rows and columns that it may look at, in about a second.

// Returns whether to move each column. This is the best choice that several hill climbs found, and
// it may still save nothing. The first climb starts with every column moved, the second with just
// the first `field_count`, and the rest at random. For a chip, `try_all` then looks for a better
// one.
pub fn choose_columns(
  columns: [Column],
  field_count: Size,
  row_count: Size,
  chip: Chip? = none,
) -> List<Bool> {
  proved require are_countable(columns, row_count)
  claim never panics
  claim result.size == columns.size

  choices = parallel.filled_by(climb_count, seed => {
    var rng = random.new(seed)
    chance = rng.float()
    start = List.filled_by(columns.size, index => match seed {
      0 => true
      1 => index < field_count
      else => rng.chance(chance)
    })

    climb(columns, row_count, chip, start, edit rng)
  })

  best = choices.min_by(choice => choice.cost) else panic("there's at least one climb")
  if chip is some(kind) { try_all(columns, row_count, kind, best).is_moved } else { best.is_moved }
}

// Takes a second look, and returns `is_moved` unless that finds a choice that costs less. For a
// small store, the result is the best of all.
pub fn improve(
  columns: [Column],
  row_count: Size,
  is_moved: [Bool],
  chip: Chip? = none,
) -> List<Bool> {
  proved require are_countable(columns, row_count), is_moved.size == columns.size
  claim never panics
  claim result.size == columns.size

  found = if columns.size <= max_exact_columns and row_count <= max_exact_rows {
    best_of_all(columns, row_count, chip)
  } else {
    climb_from_neighbors(columns, row_count, chip)
  }

  var rng = random.new(0)
  var trial = Trial.new(columns, row_count, edit rng)
  trial.toggle_all(is_moved)
  if found.cost < trial.split().cost(chip) { found.is_moved } else { is_moved }
}

// The chips that both tables take, which count first, and then their bits.
type Cost = (Size, Size)

type Choice { is_moved: List<Bool>, cost: Cost }

// All that a choice's cost depends on. `word_count` is that of the second table.
type Split { row_count: Size, row_width: Size, moved_width: Size, word_count: Size }
  claim @moved_width <= @row_width and @word_count <= @row_count
  claim @row_width <= 1 << 55 and @row_count * (@row_width + max_width) <= 1 << 55

// With no chip, only bits count. A choice that doesn't save both chips and bits can't be used, so
// it's charged the chips of one level. That way it never hides one that can.
fn Split.cost(self, chip: Chip?) -> Cost {
  claim never panics

  first_width = @row_width - @moved_width + width_for(max(@word_count - 1, 0))
  bit_count = @row_count * first_width + @word_count * @moved_width
  kind = chip else return (0, bit_count)

  one_level = kind.count_for(@row_count, @row_width)
  if bit_count >= @row_count * @row_width { return (one_level, bit_count) }

  two_levels = kind.count_for(@row_count, first_width) + kind.count_for(@word_count, @moved_width)
  (min(two_levels, one_level), bit_count)
}

// Returns false if moving more can't cost less than `limit`, even if that adds no words, given that
// `kept_width` bits stay. It then never pays to keep a whole slice more than those.
fn Split.may_beat(self, limit: Cost, kept_width: Size, chip: Chip) -> Bool {
  claim never panics

  most = @row_width - kept_width
  for moved_width in max(@moved_width, most - chip.word_width + 1)..=most {
    split = Split { ..self, moved_width }
    if split.cost(chip) < limit { return true }
  }

  false
}

// A climb can miss a choice that only just fits its chips. So this goes through every choice that
// may beat the best so far, until there are no more or its effort is spent.
fn try_all(columns: [Column], row_count: Size, chip: Chip, take best: Choice) -> Choice {
  proved require are_countable(columns, row_count), best.is_moved.size == columns.size
  claim never panics
  claim result.is_moved.size == columns.size

  // Wide columns add the most words, so trying them first rules choices out soonest.
  order = List<Size>
    .filled_by(columns.size, index => index)
    .filter(index => columns[index].width > 0)
    .sorted_by(index => -columns[index].width)

  var rng = random.new(0)
  var trial = Trial.new(columns, row_count, edit rng)
  var moved = List<Size>(), next = 0  // These are places in `order`.
  for _ in 0..try_all_effort / (row_count + columns.size + 1) {
    invariant trial.columns.size == columns.size and best.is_moved.size == columns.size
    invariant 0 <= next <= order.size and every place in moved { place < order.size }

    if next == order.size {
      next = moved.pop() else break
      trial.toggle(order[next])
    } else {
      trial.toggle(order[next])
      split = trial.split()
      cost = split.cost(chip)
      if cost < best.cost { best = Choice { is_moved: trial.is_moved, cost } }

      kept_width = order[..next].sum(index => if trial.is_moved[index] {
        0
      } else {
        Int(columns[index].width)
      })

      if split.may_beat(best.cost, kept_width, chip) {
        moved.push(next)
      } else {
        trial.toggle(order[next])
      }
    }

    next += 1
  }

  best
}

// Moves one column at a time, either way, for as long as that helps. A column also comes back if
// that makes no difference, since otherwise a climb would be stuck wherever all the words differ.
fn climb(
  columns: [Column],
  row_count: Size,
  chip: Chip?,
  start: [Bool],
  edit rng: random.Rng,
) -> Choice {
  proved require are_countable(columns, row_count), start.size == columns.size
  claim never panics
  claim result.is_moved.size == columns.size

  var trial = Trial.new(columns, row_count, edit rng)
  trial.toggle_all(start)

  var order = List<Size>.filled_by(columns.size, index => index)
  var least = trial.split().cost(chip), is_settled = false
  while not is_settled {
    invariant trial.columns.size == columns.size and every index in order { index < columns.size }
    decreases (least.0, least.1, trial.moved_count(), Int(not is_settled))

    spec (least_before, moved_before) = (least, trial.moved_count())
    is_settled = true
    rng.shuffle(edit order)
    for index in order {
      invariant least <= least_before and trial.columns.size == columns.size
      invariant least < least_before
        or trial.moved_count() < moved_before
        or (is_settled and trial.moved_count() == moved_before)

      trial.toggle(index)
      cost = trial.split().cost(chip)
      if cost < least or (cost == least and not trial.is_moved[index]) {
        (least, is_settled) = (cost, false)
      } else {
        trial.toggle(index)
      }
    }
  }

  Choice { is_moved: trial.is_moved, cost: least }
}

// A row's hash is a sum over its moved columns, so that moving one doesn't read the others. A
// collision could only lead to a worse choice, since `share` compares whole words.
type Trial {
  columns: [Column],
  multipliers: List<u64>,  // One for each column.
  is_moved: List<Bool>,
  hashes: List<u64>,  // One for each row.
  seen: List<u64>,    // A hash table for counting them, in which 0 is an empty place.
}
  claim are_countable(@columns, @hashes.size)
  claim @multipliers.size == @columns.size and @is_moved.size == @columns.size
  claim @seen.size > @hashes.size and @seen.size.is_power_of_two()

fn Trial.new(columns: [Column], row_count: Size, edit rng: random.Rng) -> Trial {
  from columns
  proved require are_countable(columns, row_count)
  claim never panics
  claim result.columns.size == columns.size

  // Hashes start odd and multipliers are even, so no hash is ever 0.
  Trial {
    columns,
    multipliers: columns.map(_ => (rng.next() <<% 2) | 2),
    is_moved: List.filled(columns.size, false),
    hashes: List.filled(row_count, u64(1)),
    seen: List.filled(4 << width_for(row_count), u64(0)),
  }
}

spec fn Trial.moved_count(self) -> Int { @is_moved.count(is_moved => is_moved) }

fn Trial.toggle(edit self, index: Size) {
  require index < @columns.size
  claim never panics
  claim @is_moved == (old @is_moved).with_item_at(index, not (old @is_moved)[index])

  multiplier = if @is_moved[index] { u64(0) -% @multipliers[index] } else { @multipliers[index] }
  for row, value in @columns[index].values {
    @hashes[row] = @hashes[row] +% u64(value) *% multiplier
  }

  @is_moved[index] = not @is_moved[index]
}

fn Trial.toggle_all(edit self, chosen: [Bool]) {
  require chosen.size == @columns.size
  claim never panics

  for index, is_chosen in chosen {
    if is_chosen { @toggle(index) }
  }
}

fn Trial.split(edit self) -> Split {
  claim never panics

  var row_width = 0, moved_width = 0
  for index, column in @columns {
    invariant 0 <= moved_width <= row_width and row_width == total_width(@columns[..index])

    row_width += column.width
    if @is_moved[index] { moved_width += column.width }
  }

  word_count = count_distinct(@hashes, edit @seen)
  Split { row_count: @hashes.size, row_width, moved_width, word_count }
}

fn count_distinct(hashes: [u64], edit seen: [u64]) -> Size {
  require seen.size > hashes.size, seen.size.is_power_of_two()
  claim never panics
  claim result <= hashes.size

  seen.fill(0)
  var count = 0
  for done, hash in hashes {
    invariant 0 <= count <= done and seen.count(place => place == 0) >= seen.size - done

    // There's always an empty place, and each probe gets nearer to it.
    spec empty = seen.find_where(place => place == 0) else 0
    var at = first_place(hash, seen.size)
    while seen[at] != 0 and seen[at] != hash {
      invariant at < seen.size
      decreases if at <= empty { empty - at } else { empty + seen.size - at }

      at = (at + 1) & (seen.size - 1)
    }

    count += Int(seen[at] == 0)
    seen[at] = hash
  }

  count
}

inline fn first_place(hash: u64, place_count: Size) -> Size {
  require place_count > 0
  claim never panics
  claim result < place_count

  mixed = hash *% 0x9e37_79b9_7f4a_7c15
  prove Int(mixed) * place_count < (1 << 64) * place_count
  Int(mixed.mul_high(u64(place_count)))
}
