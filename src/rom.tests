test "words follow each other with no padding" {
  table = Rom.of([5, 1, 6])
  expect table.word_width == 3 and table.bit_count() == 9
  expect table.bytes[..2] == [0b10_001_101, 0b1]
  expect table.word(2) == 6 and table.binary(2) == "110"
}

test "a table of zeros takes no bits" {
  expect Rom.of([0, 0]).bit_count() == 0 and Rom.of([0, 0]).word(1) == 0
  expect Rom.of([]).bit_count() == 0
}

test "the widest number fits at each offset in a byte" {
  slot = Slot { offset: each(0..8), width: 57 }
  var table = Rom.new(1, slot.end())
  table.put(0, slot, 1 << 56)
  expect table.get(0, slot) == 1 << 56
}

data Write { address: u8, offset: u8, width: Width, value: Size }

test "matches a plain list of bits" (writes: List<Write>) {
  word_count = 3
  word_width = 77
  var table = Rom.new(word_count, word_width)
  var bits = List.filled(word_count, List.filled(word_width, 0))
  for write in writes {
    address = Int(write.address) % word_count
    offset = Int(write.offset) % (word_width - write.width + 1)
    value = write.value % (1 << write.width)
    table.put(address, Slot { offset, width: write.width }, value)
    for k in 0..write.width { bits[address][offset + k] = (value >> k) & 1 }
  }

  for address, word in bits {
    expect table.binary(address) == word.reversed().map(bit => "{bit}").join("")
  }
}
