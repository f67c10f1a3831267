import ./columns { columns_of }
import ./grouping
import ./packing { pack }
import ./samples { Sketch, lettered }

fn words(table: Rom) -> List<Text> { List.filled_by(table.word_count, at => table.binary(at)) }

test "a store with one level, worked by hand" {
  var wide = lettered("a b c -")
  wide.rows[2].successor = :goto(1)
  wide.rows[3].successor = :goto(2)
  wide.dispatch_table = [0, 3]
  packed = pack(wide)

  // From the left, a word has two bits of target, one of step and two of code.
  expect words(packed.first) == ["00001", "00010", "01111", "10100"]
  expect words(packed.dispatch) == ["00", "11"]
  expect packed.bit_count() == 4 * 5 + 2 * 2
}

test "successors can be shared too" {
  var wide = lettered("a b c -")
  wide.rows[3].successor = :goto(2)
  wide.dispatch_table = [0, 3]
  packed = pack(wide)
  expect words(packed.first) == ["001", "010", "011", "100"]
  expect words(packed.second) == ["000", "101"]
  expect packed.bit_count() == 4 * 3 + 2 * 3 + 2 * 2
}

test "a store with two levels, worked by hand" {
  packed = pack(lettered("abc - abc abd abc - abd abc - -"))

  // There are fields for a, for b, and for c or d, which is in the two highest bits.
  expect words(packed.second) == ["0111", "0000", "1011"]
  expect words(packed.first) == ["00", "01", "00", "10", "00", "01", "10", "00", "01", "01"]
  expect packed.bit_count() == 10 * 2 + 3 * 4 and packed.one_level_bit_count() == 10 * 4
}

test "a pinned field keeps its codes in either table" {
  wide = Microcode { ..lettered("ac b b ac d"), pinned_fields: [[3, 1, 0]] }
  fields = grouping.group_signals(wide)
  is_moved = each(false, true)
  packed = Store.new(wide, fields, columns_of(wide, fields), [is_moved, false, false, false])

  // The pinned field is on the right. The field for c and then the pointer stay in the first table.
  if is_moved {
    expect words(packed.first) == ["001", "010", "010", "001", "100"]
    expect words(packed.second) == ["11", "10", "01"]
  } else {
    expect words(packed.first) == ["111", "010", "010", "111", "001"]
  }
}

test "pinning each signal alone is no larger than the wide version" {
  wide = Microcode { ..lettered("ac"), pinned_fields: [[0], [1], [2]] }
  expect words(pack(wide).first) == ["101"] and pack(wide).bit_count() == wide.bit_count()
}

test "the size with one level is that of a real store" (sketch: Sketch) {
  wide = sketch.microcode()
  packed = pack(wide)
  columns = columns_of(wide, packed.fields)
  flat = Store.new(wide, packed.fields, columns, List.filled(columns.size, false))
  expect flat.expands_to(wide) and flat.bit_count() == packed.one_level_bit_count()
  expect packed.has_second_level() == (packed.bit_count() < flat.bit_count())
}

test "any choice of columns to move gives the same rows" (sketch: Sketch, choice: u16) {
  wide = sketch.microcode()
  fields = grouping.group_signals(wide)
  columns = columns_of(wide, fields)
  is_moved = List.filled_by(columns.size, index => (choice >> index) & 1 == 1)
  expect Store.new(wide, fields, columns, is_moved).expands_to(wide)
}

test "every row expands to its signals and successor, in no more bits" (sketch: Sketch) {
  wide = sketch.microcode()
  packed = pack(wide)
  for address, row in wide.rows {
    expect packed.expand(address).signals.list() == row.signals.list()
    expect packed.expand(address).successor == row.successor
  }

  expect packed.bit_count() <= wide.bit_count()
}

test "the check notices any flipped bit" {
  var wide = lettered("ad b c -")
  wide.rows[0].successor = :goto(1)
  wide.rows[1].successor = :goto(0)
  wide.dispatch_table = [1]
  var packed = pack(wide)
  expect packed.expands_to(wide)

  edit table = if each(true, false) { packed.first } else { packed.dispatch }
  address = each(0..min(table.word_count, 2))
  bit = Slot { offset: each(0..table.word_width), width: 1 }
  table.put(address, bit, 1 - table.get(address, bit))
  expect not packed.expands_to(wide)
}

test "the widest successors and first rows are kept whole" {
  largest = 1 << 56
  var wide = lettered("a b ab")
  wide.rows[0].successor = :goto(largest)
  wide.rows[1].successor = :branch(largest - 3, largest - 1)
  wide.dispatch_table = [largest, 0, largest - 1]
  packed = pack(wide)
  expect [0, 1, 2].map(at => packed.expand(at).successor) == wide.rows.map(row => row.successor)
  expect packed.dispatch.word(0) == largest and packed.dispatch.word(2) == largest - 1
}
