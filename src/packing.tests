import bitset { BitSet }
import random
import ./costs { Cost, Shape, cost_for, cost_of, least_cost }
import ./machine
import ./microcode { Row }
import ./rom { Rom }
import ./samples { Sketch, campus8, lettered, patterned }
import ./store { Table }

test "a second level that only breaks even isn't used" {
  // Four rows of two bits take 8, and so do four pointers and two words.
  expect not pack(lettered("ab - ab -")).has_second_level()
  expect pack(lettered("ab - ab - -")).bit_count() == 5 + 2 * 2
}

test "a second level that saves nothing takes no bits" {
  packed = pack(lettered("a b ab -"))
  expect packed.second.bit_count() == 0 and packed.pointer.width == 0 and packed.bit_count() == 8
}

fn shape(table: Rom) -> Shape {
  Shape { word_count: table.word_count, word_width: table.word_width }
}

fn plain_chips(packed: Store, chip: Chip) -> Int {
  cost_of(Table.all.map(table => shape(packed.rom(table))), chip).chip_count
}

// Counts the store's chips if it had one level, whose rows were this wide.
fn plain_chips_with(word_width: Int, packed: Store, chip: Chip) -> Int {
  rows = Shape { word_count: packed.first.word_count, word_width }
  cost_of([rows, shape(packed.dispatch)], chip).chip_count
}

test "packing for a chip keeps the fields, and never takes more chips" (sketch: Sketch, seed: u8) {
  chip = Chip { word_count: 2 << (seed % 4), word_width: 1 + seed / 8 }
  wide = sketch.microcode()
  (usual, packed) = (pack(wide), pack_for(wide, chip))
  expect packed.fields == usual.fields and packed.expands_to(wide)

  count = plain_chips(packed, chip)
  one_level = plain_chips_with(usual.one_level_width(), usual, chip)
  expect count == packed.chip_count(chip) and count <= plain_chips(usual, chip)
  expect count <= plain_chips_with(wide.row_width(), usual, chip)
  if packed.has_second_level() {
    expect count < one_level and packed.bit_count() < usual.one_level_bit_count()
  } else {
    expect count == one_level and packed.bit_count() == usual.one_level_bit_count()
  }
}

test "the example takes few chips" {
  (word_count, most) = each((256, 5), (64, 8), (32, 14))
  chip = Chip { word_count, word_width: 8 }
  expect pack_for(machine.parse(campus8).microcode, chip).chip_count(chip) <= most
}

// Each field is pinned, and has one signal or three. Some follow a few words and the rest are
// noise, so that the best second table saves little and is hard to climb to.
fn with_fields(field_count: Size, row_count: Size, edit rng: random.Rng) -> Microcode {
  rows = List.filled(row_count, Row { signals: BitSet.new(), successor: :next })
  var wide = Microcode { signal_count: 0, rows, dispatch_table: [] }
  word_count = rng.between(2, 12)
  picks = List.filled_by(row_count, _ => rng.below(word_count))
  for _ in 0..field_count {
    signals =
      List<Size>.filled_by(if rng.chance(0.3) { 3 } else { 1 }, at => wide.signal_count + at)
    by_word = List.filled_by(word_count, _ => rng.below(signals.size + 1))
    is_noise = rng.chance(0.8)
    for address, pick in picks {
      code = if is_noise { rng.below(signals.size + 1) } else { by_word[pick] }
      if code > 0 { wide.rows[address].signals.add(signals[code - 1]) }
    }

    wide.signal_count += signals.size
    wide.pinned_fields.push(signals)
  }

  wide.rows[row_count - 1].successor = :goto(rng.below(2))
  wide
}

fn small_store_and_chip(seed: Int) -> (Microcode, Chip) {
  var rng = random.new(seed)
  wide = with_fields(rng.between(7, 11), rng.between(16, 64), edit rng)
  (wide, Chip { word_count: 2 << rng.below(6), word_width: rng.between(1, 8) })
}

test "a small store has the fewest bits for its fields, or the fewest chips and then bits" {
  (wide, chip) = small_store_and_chip(each(0..100))
  (usual, packed) = (pack(wide), pack_for(wide, chip))
  columns = columns_of(wide, usual.fields)
  expect usual.bit_count() == least_cost(columns).bit_count
  expect Cost { chip_count: packed.chip_count(chip), bit_count: packed.bit_count() }
    == least_cost(columns, chip)
}

// The climbs stop at 24,512 bits. `least_cost` gives 24,035 too, but is too slow to run here.
test "a store of 16 fields and 1,000 rows has the fewest bits for its fields" {
  var rng = random.new(17)
  expect pack(with_fields(16, 1000, edit rng)).bit_count() == 24_035
}

test "an earlier choice wins a tie with the best of all" {
  // The last column takes no bits, so it costs the same in either table.
  columns = sharing.sample(0, 40, 3, 4, 1) + [Column.of(List.filled(40, 0))]
  is_moved = [true, true, true, true, false, each(false, true)].list()
  earlier = Choice { is_moved, cost: (0, cost_for(columns, is_moved).bit_count) }
  expect cheaper_of(earlier, sharing.best_of_all(columns, 40, none)).is_moved == is_moved
}

// In these seeds, the last search finds another second table with as few bits.
test "the climbs' layout wins a tie with the last search's" {
  (wide, _) = small_store_and_chip(each(10, 14, 26))
  packer = Packer.new(wide)
  (climbed, last) = (packer.best_climb(none), packer.last_search(none))
  expect climbed.cost == last.cost and climbed.is_moved != last.is_moved
  expect pack(wide).places.map(place => place.level is :second) == climbed.is_moved
}

// This is the only such tie in the first 1,500 seeds. The climbs for bits stop at 715, and the
// search for the chip and the one that tries every choice then find different second tables
// with 692.
test "the layout that's found for a chip wins a tie with the one for bits that's found later" {
  (wide, chip) = small_store_and_chip(642)
  (usual, packed) = (pack(wide), pack_for(wide, chip))
  expect usual.chip_count(chip) == packed.chip_count(chip)
  expect usual.bit_count() == packed.bit_count() and usual.places != packed.places
  expect packed.places.map(place => Int(place.level)) == [0, 1, 0, 0, 0, 0, 0, 0, 1, 0, 1, 1, 0]
}

test "24 signals that repeat together are found among 88" {
  wide = patterned(1)
  chip = Chip { word_count: 256, word_width: 8 }
  expect pack(wide).bit_count() <= 40_000
  expect pack_for(wide, chip).chip_count(chip) <= 21
}
