// Decides what goes in the second table.
//
// Moving a column there stores it once for each distinct word, and not once for each row. But each
// row then needs a pointer, and each column that moves can make more of the words distinct.
import parallel
import random
import ./rom { Width, widest, width_for }

const climb_count = 48

// One number from every row.
pub type Column { pub readonly values: List<Size>, pub readonly width: Width }
  claim every value in @values { value < 1 << @width }

pub fn Column.new(take values: List<Size>, width: Width) -> Column {
  proved require every value in values { value < 1 << width }

  Column { values, width }
}

// Returns a column that's as wide as its largest value needs.
pub fn Column.of(take values: List<Size>) -> Column {
  width = widest(values)
  Column { values, width }
}

// Each distinct word, in the order that they first appear, and which of them each row uses.
pub data Shared { words: List<List<Size>>, pointers: List<Size> }

pub fn share(rows: [List<Size>]) -> Shared {
  claim result.pointers.size == rows.size
  claim every i, pointer in result.pointers {
    pointer < result.words.size and result.words[pointer] == rows[i]
  }

  // No word is stored twice, or for nothing.
  claim result.words.all_distinct(word => word) and result.words.size <= rows.size
  claim every word in result.words { rows.has(word) }

  var words = List<List<Size>>(), pointers = List<Size>(), known = Map<List<Size>, Size>()
  for row in rows {
    invariant every word, place in known { place < words.size and words[place] == word }
    invariant every place, word in words { known.get(word) == place and rows.has(word) }

    pointer = known.get_or_insert(row, words.size)
    if pointer == words.size { words.push(row) }
    pointers.push(pointer)
  }

  Shared { words, pointers }
}

// Returns whether to move each column. This is the best choice that several hill climbs found, and
// it may still save nothing. The first climb starts with every column moved, the second with just
// the first `field_count`, and the rest at random.
pub fn choose_columns(columns: [Column], field_count: Size, row_count: Size) -> List<Bool> {
  choices = parallel.filled_by(climb_count, seed => {
    var rng = random.new(seed)
    chance = rng.float()
    start = List.filled_by(columns.size, index => match seed {
      0 => true
      1 => index < field_count
      else => rng.chance(chance)
    })

    climb(columns, row_count, start, edit rng)
  })

  best = choices.min_by(choice => choice.bit_count) else panic("there's at least one climb")
  best.is_moved
}

type Choice { is_moved: List<Bool>, bit_count: Int }

// Moves one column at a time, either way, for as long as that helps. A column also comes back if
// that makes no difference, since otherwise a climb would be stuck wherever all the words differ.
fn climb(columns: [Column], row_count: Size, start: [Bool], edit rng: random.Rng) -> Choice {
  var trial = Trial.new(columns, row_count, edit rng)
  for index, is_moved in start {
    if is_moved { trial.toggle(index) }
  }

  var order = List<Size>.filled_by(columns.size, index => index)
  var least = trial.bit_count(), is_settled = false
  while not is_settled {
    is_settled = true
    rng.shuffle(edit order)
    for index in order {
      trial.toggle(index)
      bit_count = trial.bit_count()
      if bit_count < least or (bit_count == least and not trial.is_moved[index]) {
        (least, is_settled) = (bit_count, false)
      } else {
        trial.toggle(index)
      }
    }
  }

  Choice { is_moved: trial.is_moved, bit_count: least }
}

// A row's hash is a sum over its moved columns, so that moving one doesn't read the others. A
// collision could only lead to a worse choice, since `share` compares whole words.
type Trial {
  columns: [Column],
  multipliers: List<u64>,  // One for each column.
  is_moved: List<Bool>,
  hashes: List<u64>,  // One for each row.
  seen: List<u64>,    // A hash table for counting them, in which 0 is an empty place.
}

fn Trial.new(columns: [Column], row_count: Size, edit rng: random.Rng) -> Trial {
  from columns

  // Hashes start odd and multipliers are even, so no hash is ever 0.
  Trial {
    columns,
    multipliers: columns.map(_ => (rng.next() <<% 2) | 2),
    is_moved: List.filled(columns.size, false),
    hashes: List.filled(row_count, u64(1)),
    seen: List.filled(4 << width_for(row_count), u64(0)),
  }
}

fn Trial.toggle(edit self, index: Size) {
  multiplier = if @is_moved[index] { u64(0) -% @multipliers[index] } else { @multipliers[index] }
  for row, value in @columns[index].values {
    @hashes[row] = @hashes[row] +% u64(value) *% multiplier
  }

  @is_moved[index] = not @is_moved[index]
}

// Returns the size of both tables.
fn Trial.bit_count(edit self) -> Int {
  word_count = count_distinct(@hashes, edit @seen)
  var bits = @hashes.size * width_for(max(word_count - 1, 0))
  for index, column in @columns {
    bits += column.width * if @is_moved[index] { word_count } else { @hashes.size }
  }

  bits
}

fn count_distinct(hashes: [u64], edit seen: [u64]) -> Size {
  require seen.size > hashes.size, seen.size.is_power_of_two()

  seen.fill(0)
  var count = 0
  for hash in hashes {
    var at = Int((hash *% 0x9e37_79b9_7f4a_7c15).mul_high(u64(seen.size)))
    while seen[at] != 0 and seen[at] != hash { at = (at + 1) & (seen.size - 1) }
    count += Int(seen[at] == 0)
    seen[at] = hash
  }

  count
}
