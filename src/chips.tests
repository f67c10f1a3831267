import random

test "a chip is its words and its bits, in decimal" {
  expect Chip.read("256x8") == Chip { word_count: 256, word_width: 8 }
  expect Chip.read("2x1") == Chip { word_count: 2, word_width: 1 }
  expect Chip.read("1048576x32") == Chip { word_count: 1_048_576, word_width: 32 }
  expect Chip.read("016x010") == Chip { word_count: 16, word_width: 10 }
}

test "anything else isn't a chip" {
  out_of_range = ["0x8", "1x8", "100x8", "2097152x8", "8x0", "8x33", "18446744073709551624x8"]
  misspelled = ["", "x", "8", "8x", "x8", "8X8", "8x8x8", "0x10x8", "+8x8", "8x-8", "8 x 8", "1kx8"]
  for text in out_of_range { expect Chip.read(text) is none }
  for text in misspelled { expect Chip.read(text) is none }
}

test "a table with no bits takes no chips" {
  chip = Chip { word_count: 4, word_width: 4 }
  (word_count, word_width) = each((9, 0), (0, 9))
  expect chip.count_for(word_count, word_width) == 0
  expect chip.cut(Rom.new(word_count, word_width)).is_empty()
}

test "images, worked by hand" {
  chip = Chip { word_count: 2, word_width: 12 }
  table = Rom.of([0x1234, 0x2abc, 0x0001])
  expect chip.cut(table).map(piece => chip.image(table, piece)) == [
    [0x34, 0xf2, 0xbc, 0xfa],
    [0xfd, 0xff, 0xfe, 0xff],
    [0x01, 0xf0, 0xff, 0xff],
    [0xfc, 0xff, 0xff, 0xff],
  ]
}

test "a checksum wraps at 65,536" {
  expect checksum(List.filled(257, u8(0xff))) == 0xffff
  expect checksum(List.filled(258, u8(0xff))) == 0x00fe
}

test "each bit of each image is the table's, or else is 1" (seed: u32, word_width: WordWidth) {
  var rng = random.new(seed)
  chip = Chip { word_count: 2 << rng.below(4), word_width }
  words = List.filled_by(rng.between(1, 20), _ => List.filled_by(70, _ => rng.below(2)))
  var table = Rom.new(words.size, rng.between(1, 70))
  for address, word in words {
    for offset in 0..table.word_width {
      table.put(address, Slot { offset, width: 1 }, word[offset])
    }
  }

  var expected = List<List<Int>>()
  for first_word in 0..words.size by chip.word_count {
    for first_bit in 0..table.word_width by word_width {
      var bits = List<Int>()
      for address in first_word..first_word + chip.word_count {
        for bit in 0..word_width.round_up(8) {
          is_used = address < words.size and bit < word_width and first_bit + bit < table.word_width
          bits.push(if is_used { words[address][first_bit + bit] } else { 1 })
        }
      }

      expected.push(bits)
    }
  }

  images = chip.cut(table).map(piece => chip.image(table, piece))
  expect images.map(
    image => List.filled_by(8 * image.size, at => Int(image[at / 8] >> (at % 8)) % 2)
  ) == expected
  expect chip.count_for(table.word_count, table.word_width) == expected.size
}
