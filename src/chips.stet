// Memory chips, and how a table is cut up to fit them.
//
// A table is cut into banks of as many words as a chip has, and each bank into slices of as many
// bits. Each slice of each bank is one chip.
import ./rom { Rom, Slot }

type WordCount = Int where 2 <= it <= 1_048_576
type WordWidth = Int where 1 <= it <= 32

// A kind of chip, which is written as 256x8.
pub data Chip { word_count: WordCount, word_width: WordWidth }

pub Chip is Shown {
  fn text(self) -> Text { "{@word_count}x{@word_width}" }
}

pub Chip is FromText {
  misfit = "must be WORDSxBITS, with a power of two from 2 to 1048576 words, and from 1 to 32 bits"

  fn read(text: Str) -> Chip? {
    (words, bits) = text.cut('x')
    word_count = try WordCount.of(try words.parse_digits(10))
    word_width = try WordWidth.of(try (try bits).parse_digits(10))
    if word_count.is_power_of_two() { Chip { word_count, word_width } } else { none }
  }
}

// Returns the number of chips that a table of this shape takes.
pub fn Chip.count_for(self, word_count: Size, word_width: Size) -> Size {
  word_count.ceil_div(@word_count) * word_width.ceil_div(@word_width)
}

// The part of a table that one chip holds: the same slot of several words.
pub data Piece { bank: Size, slice: Size, first_word: Size, word_count: Size, slot: Slot }

// Returns a piece for each chip, by bank and then by slice.
pub fn Chip.cut(self, table: Rom) -> List<Piece> {
  var pieces = List<Piece>()
  for bank in 0..table.word_count.ceil_div(@word_count) {
    first_word = bank * @word_count
    word_count = min(@word_count, table.word_count - first_word)
    for slice in 0..table.word_width.ceil_div(@word_width) {
      offset = slice * @word_width
      slot = Slot { offset, width: min(@word_width, table.word_width - offset) }
      pieces.push(Piece { bank, slice, first_word, word_count, slot })
    }
  }

  pieces
}

// Returns the bytes to burn into a chip. Each word takes whole bytes, with the low one first, and a
// bit that the piece doesn't use is 1, as on an erased chip.
pub fn Chip.image(self, table: Rom, piece: Piece) -> List<u8> {
  word_size = @word_width.ceil_div(8)
  var bytes = List.filled(@word_count * word_size + 8, u8(0xff))  // `write_bits` needs 8 to spare.
  for address in 0..piece.word_count {
    value = table.get(piece.first_word + address, piece.slot)
    rom.write_bits(edit bytes, 8 * word_size * address, piece.slot.width, value)
  }

  bytes.truncate(@word_count * word_size)
  bytes
}

// Returns the sum that a chip burner shows.
pub fn checksum(image: [u8]) -> Int { image.sum(byte => Int(byte)) % 65_536 }
