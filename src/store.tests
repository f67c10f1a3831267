import ./samples { Sketch, lettered }

fn words(table: Rom) -> List<Text> { List.filled_by(table.word_count, at => table.binary(at)) }

test "a store, worked by hand" {
  var wide = lettered("a b c -")
  wide.rows[3].successor = :goto(2)
  wide.dispatch_table = [0, 3]
  packed = pack(wide)

  // From the left, a word has two bits of target, one of step and two of code.
  expect words(packed.first) == ["00001", "00010", "00011", "10100"]
  expect words(packed.dispatch) == ["00", "11"]
  expect packed.bit_count() == 4 * 5 + 2 * 2
}

test "every row expands to its signals and successor, in no more bits" (sketch: Sketch) {
  wide = sketch.microcode()
  packed = pack(wide)
  for address, row in wide.rows {
    expect packed.expand(address).signals.list() == row.signals.list()
    expect packed.expand(address).successor == row.successor
  }

  expect packed.bit_count() <= wide.bit_count()
}

test "the check notices any flipped bit" {
  var wide = lettered("ad b c -")
  wide.rows[0].successor = :goto(1)
  wide.rows[1].successor = :goto(0)
  wide.dispatch_table = [1]
  var packed = pack(wide)
  expect packed.expands_to(wide)

  edit table = if each(true, false) { packed.first } else { packed.dispatch }
  address = each(0..min(table.word_count, 2))
  bit = Slot { offset: each(0..table.word_width), width: 1 }
  table.put(address, bit, 1 - table.get(address, bit))
  expect not packed.expands_to(wide)
}
