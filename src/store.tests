import random
import ./machine
import ./samples { Sketch, lettered, patterned }

fn words(table: Rom) -> List<Text> { List.filled_by(table.word_count, at => table.binary(at)) }

test "a store with one level, worked by hand" {
  var wide = lettered("a b c -")
  wide.rows[2].successor = :goto(1)
  wide.rows[3].successor = :goto(2)
  wide.dispatch_table = [0, 3]
  packed = pack(wide)

  // From the left, a word has two bits of target, one of step and two of code.
  expect words(packed.first) == ["00001", "00010", "01111", "10100"]
  expect words(packed.dispatch) == ["00", "11"]
  expect packed.bit_count() == 4 * 5 + 2 * 2
}

test "successors can be shared too" {
  var wide = lettered("a b c -")
  wide.rows[3].successor = :goto(2)
  wide.dispatch_table = [0, 3]
  packed = pack(wide)
  expect words(packed.first) == ["001", "010", "011", "100"]
  expect words(packed.second) == ["000", "101"]
  expect packed.bit_count() == 4 * 3 + 2 * 3 + 2 * 2
}

test "a store with two levels, worked by hand" {
  packed = pack(lettered("abc - abc abd abc - abd abc - -"))

  // There are fields for a, for b, and for c or d, which is in the two highest bits.
  expect words(packed.second) == ["0111", "0000", "1011"]
  expect words(packed.first) == ["00", "01", "00", "10", "00", "01", "10", "00", "01", "01"]
  expect packed.bit_count() == 10 * 2 + 3 * 4 and packed.one_level_bit_count() == 10 * 4
}

test "a pinned field keeps its codes in either table" {
  wide = Microcode { ..lettered("ac b b ac d"), pinned_fields: [[3, 1, 0]] }
  fields = grouping.group_signals(wide)
  is_moved = each(false, true)
  packed = Store.new(wide, fields, columns_of(wide, fields), [is_moved, false, false, false])

  // The pinned field is on the right. The field for c and then the pointer stay in the first table.
  if is_moved {
    expect words(packed.first) == ["001", "010", "010", "001", "100"]
    expect words(packed.second) == ["11", "10", "01"]
  } else {
    expect words(packed.first) == ["111", "010", "010", "111", "001"]
  }
}

test "pinning each signal alone is no larger than the wide version" {
  wide = Microcode { ..lettered("ac"), pinned_fields: [[0], [1], [2]] }
  expect words(pack(wide).first) == ["101"] and pack(wide).bit_count() == wide.bit_count()
}

test "a second level that only breaks even isn't used" {
  // Four rows of two bits take 8, and so do four pointers and two words.
  expect not pack(lettered("ab - ab -")).has_second_level()
  expect pack(lettered("ab - ab - -")).bit_count() == 5 + 2 * 2
}

test "a second level that saves nothing takes no bits" {
  packed = pack(lettered("a b ab -"))
  expect packed.second.bit_count() == 0 and packed.pointer.width == 0 and packed.bit_count() == 8
}

test "the size with one level is that of a real store" (sketch: Sketch) {
  wide = sketch.microcode()
  packed = pack(wide)
  columns = columns_of(wide, packed.fields)
  flat = Store.new(wide, packed.fields, columns, List.filled(columns.size, false))
  expect flat.expands_to(wide) and flat.bit_count() == packed.one_level_bit_count()
  expect packed.has_second_level() == (packed.bit_count() < flat.bit_count())
}

test "any choice of columns to move gives the same rows" (sketch: Sketch, choice: u16) {
  wide = sketch.microcode()
  fields = grouping.group_signals(wide)
  columns = columns_of(wide, fields)
  is_moved = List.filled_by(columns.size, index => (choice >> index) & 1 == 1)
  expect Store.new(wide, fields, columns, is_moved).expands_to(wide)
}

test "every row expands to its signals and successor, in no more bits" (sketch: Sketch) {
  wide = sketch.microcode()
  packed = pack(wide)
  for address, row in wide.rows {
    expect packed.expand(address).signals.list() == row.signals.list()
    expect packed.expand(address).successor == row.successor
  }

  expect packed.bit_count() <= wide.bit_count()
}

test "the check notices any flipped bit" {
  var wide = lettered("ad b c -")
  wide.rows[0].successor = :goto(1)
  wide.rows[1].successor = :goto(0)
  wide.dispatch_table = [1]
  var packed = pack(wide)
  expect packed.expands_to(wide)

  edit table = if each(true, false) { packed.first } else { packed.dispatch }
  address = each(0..min(table.word_count, 2))
  bit = Slot { offset: each(0..table.word_width), width: 1 }
  table.put(address, bit, 1 - table.get(address, bit))
  expect not packed.expands_to(wide)
}

test "the widest successors and first rows are kept whole" {
  largest = 1 << 56
  var wide = lettered("a b ab")
  wide.rows[0].successor = :goto(largest)
  wide.rows[1].successor = :branch(largest - 3, largest - 1)
  wide.dispatch_table = [largest, 0, largest - 1]
  packed = pack(wide)
  expect [0, 1, 2].map(at => packed.expand(at).successor) == wide.rows.map(row => row.successor)
  expect packed.dispatch.word(0) == largest and packed.dispatch.word(2) == largest - 1
}

// Counts a chip wherever one starts.
fn plain_chip_count(tables: [(Size, Size)], chip: Chip) -> Int {
  tables.sum(((word_count, word_width)) => {
    List.filled_by(word_count, word => Int(word % chip.word_count == 0)).sum()
      * List.filled_by(word_width, bit => Int(bit % chip.word_width == 0)).sum()
  })
}

fn shapes(packed: Store) -> List<(Size, Size)> {
  Table.all.map(table => (packed.rom(table).word_count, packed.rom(table).word_width))
}

test "packing for a chip keeps the fields, and never takes more chips" (sketch: Sketch, seed: u8) {
  chip = Chip { word_count: 2 << (seed % 4), word_width: 1 + seed / 8 }
  wide = sketch.microcode()
  (usual, packed) = (pack(wide), pack_for(wide, chip))
  expect packed.fields == usual.fields and packed.expands_to(wide)

  count = plain_chip_count(shapes(packed), chip)
  dispatch = shapes(usual)[2]
  one_level = plain_chip_count([(wide.rows.size, usual.one_level_width()), dispatch], chip)
  expect count == packed.chip_count(chip) and count <= plain_chip_count(shapes(usual), chip)
  expect count <= plain_chip_count([(wide.rows.size, wide.row_width()), dispatch], chip)
  if packed.has_second_level() {
    expect count < one_level and packed.bit_count() < usual.one_level_bit_count()
  } else {
    expect count == one_level and packed.bit_count() == usual.one_level_bit_count()
  }
}

// Each field is pinned, and has one signal or three. Some follow a few words and the rest are
// noise, so that the best second table saves little and is hard to climb to.
fn with_fields(field_count: Size, row_count: Size, edit rng: random.Rng) -> Microcode {
  rows = List.filled(row_count, Row { signals: BitSet.new(), successor: :next })
  var wide = Microcode { signal_count: 0, rows, dispatch_table: [] }
  word_count = rng.between(2, 12)
  picks = List.filled_by(row_count, _ => rng.below(word_count))
  for _ in 0..field_count {
    signals =
      List<Size>.filled_by(if rng.chance(0.3) { 3 } else { 1 }, at => wide.signal_count + at)
    by_word = List.filled_by(word_count, _ => rng.below(signals.size + 1))
    is_noise = rng.chance(0.8)
    for address, pick in picks {
      code = if is_noise { rng.below(signals.size + 1) } else { by_word[pick] }
      if code > 0 { wide.rows[address].signals.add(signals[code - 1]) }
    }

    wide.signal_count += signals.size
    wide.pinned_fields.push(signals)
  }

  wide.rows[row_count - 1].successor = :goto(rng.below(2))
  wide
}

// Returns the shapes of both tables for every choice of columns to move, with none moved first.
// `words` has a number for each row, which is the same for rows whose moved columns agree so far.
fn all_shapes(
  columns: [Column],
  words: [Int],
  kept_width: Size = 0,
  moved_width: Size = 0,
) -> List<[(Size, Size); 2]> {
  column = columns.first() else {
    word_count = Set.of(words).size
    pointer_width = u64(word_count - 1).bit_width()
    return [[(words.size, kept_width + pointer_width), (word_count, moved_width)]]
  }

  longer = List.filled_by(words.size, row => (words[row] << column.width) + column.values[row])
  all_shapes(columns[1..], words, kept_width + column.width, moved_width)
    + all_shapes(columns[1..], longer, kept_width, moved_width + column.width)
}

fn check_is_best_for_its_fields(wide: Microcode, chip: Chip) {
  packed = pack(wide)
  costs = all_shapes(columns_of(wide, packed.fields), List.filled(wide.rows.size, 0))
    .map(tables => {
      (plain_chip_count(tables, chip), tables.sum(((count, width)) => count * width))
    })

  expect packed.bit_count() == costs.map(cost => cost.1).min()

  one_level = costs[0]
  allowed = costs.filter(cost => cost.0 < one_level.0 and cost.1 < one_level.1)
  for_chip = pack_for(wide, chip)
  expect (for_chip.chip_count(chip), for_chip.bit_count()) == (allowed.min() else one_level)
}

test "a small store has the fewest bits for its fields, or the fewest chips and then bits" {
  var rng = random.new(each(0..100))
  wide = with_fields(rng.between(7, 11), rng.between(16, 64), edit rng)
  chip = Chip { word_count: 2 << rng.below(6), word_width: rng.between(1, 8) }
  check_is_best_for_its_fields(wide, chip)
}

// The climbs stop at 24,512 bits. `all_shapes` gives 24,035 too, but is too slow to run here.
test "so does a store of 16 fields and 1,000 rows" {
  var rng = random.new(17)
  expect pack(with_fields(16, 1000, edit rng)).bit_count() == 24_035
}

test "the first layout that's found for a chip stays, if a second look only ties with it" {
  var rng = random.new(642)
  wide = with_fields(rng.between(7, 11), rng.between(16, 64), edit rng)
  chip = Chip { word_count: 2 << rng.below(6), word_width: rng.between(1, 8) }
  (usual, packed) = (pack(wide), pack_for(wide, chip))
  expect usual.chip_count(chip) == packed.chip_count(chip)
  expect usual.bit_count() == packed.bit_count() and usual.places != packed.places
  expect packed.places.map(place => Int(place.level)) == [0, 1, 0, 0, 0, 0, 0, 0, 1, 0, 1, 1, 0]
}

test "24 signals that repeat together are found among 88" {
  wide = patterned(1)
  chip = Chip { word_count: 256, word_width: 8 }
  expect pack(wide).bit_count() <= 40_000
  expect pack_for(wide, chip).chip_count(chip) <= 21
}

const campus8: [u8] = embed "../examples/campus8.machine"

test "the example takes few chips" {
  (word_count, most) = each((256, 5), (64, 8), (32, 14))
  chip = Chip { word_count, word_width: 8 }
  expect pack_for(machine.parse(campus8.utf8_lossy()).microcode, chip).chip_count(chip) <= most
}
