// Memory chips, and how a table is cut up to fit them.
//
// A table is cut into banks of as many words as a chip has, and each bank into slices of as many
// bits. Each slice of each bank is one chip.
import cursor/low_bits { bit_at, number_at }
import ./rom { Rom, Slot }

type WordCount = Int where 2 <= it <= 1_048_576
type WordWidth = Int where 1 <= it <= 32

// A kind of chip, which is written as 256x8.
pub data Chip { word_count: WordCount, word_width: WordWidth }

pub Chip is Shown {
  fn text(self) -> Text { "{@word_count}x{@word_width}" }
}

pub Chip is FromText {
  misfit = "must be WORDSxBITS, with a power of two from 2 to 1048576 words, and from 1 to 32 bits"

  fn read(text: Str) -> Chip? {
    (words, bits) = text.cut('x')
    word_count = try WordCount.of(try words.parse_digits(10))
    word_width = try WordWidth.of(try (try bits).parse_digits(10))
    if word_count.is_power_of_two() { Chip { word_count, word_width } } else { none }
  }
}

// The banks times the slices. Claims count chips with this, and never with the code below.
pub spec fn Chip.needed_for(self, word_count: Int, word_width: Int) -> Int {
  ((word_count + @word_count - 1) / @word_count) * ((word_width + @word_width - 1) / @word_width)
}

pub proof fn narrower_needs_no_more(chip: Chip, word_count: Int, narrow: Int, wide: Int) {
  require word_count >= 0, 0 <= narrow <= wide
  claim chip.needed_for(word_count, narrow) <= chip.needed_for(word_count, wide)
}

// Returns the number of chips that a table of this shape takes.
pub fn Chip.count_for(self, word_count: Size, word_width: Size) -> Size {
  require word_count * word_width <= 1 << 56
  claim never panics
  claim result == @needed_for(word_count, word_width)
  claim result <= word_count * word_width

  word_count.ceil_div(@word_count) * word_width.ceil_div(@word_width)
}

// The part of a table that one chip holds: the same slot of several words.
pub data Piece { bank: Size, slice: Size, first_word: Size, word_count: Size, slot: Slot }

pub spec fn Piece.holds(self, address: Int, bit: Int) -> Bool {
  @first_word <= address < @first_word + @word_count
    and @slot.offset <= bit < @slot.offset + @slot.width
}

// The piece is inside the table, starts where its bank and its slice do, and fits in one chip.
pub spec fn Chip.can_hold(self, table: Rom, piece: Piece) -> Bool {
  piece.first_word == piece.bank * @word_count
    and piece.slot.offset == piece.slice * @word_width
    and 1 <= piece.word_count <= @word_count
    and 1 <= piece.slot.width <= @word_width
    and piece.first_word + piece.word_count <= table.word_count
    and table.has_room_for(piece.slot)
}

// Returns a piece for each chip, by bank and then by slice.
pub fn Chip.cut(self, table: Rom) -> List<Piece> {
  claim result.size == @needed_for(table.word_count, table.word_width)
  claim every piece in result { @can_hold(table, piece) }

  // No bit of the table is left without a chip.
  claim every address in 0..table.word_count {
    every bit in 0..table.word_width {
      any piece in result { piece.holds(address, bit) }
    }
  }

  var pieces = List<Piece>()
  slice_count = table.word_width.ceil_div(@word_width)
  for bank in 0..table.word_count.ceil_div(@word_count) {
    invariant pieces.size == bank * slice_count

    // The banks that are done have a chip for each of their bits.
    invariant every address in 0..min(bank * @word_count, table.word_count) {
      every bit in 0..table.word_width {
        any piece in pieces { piece.holds(address, bit) }
      }
    }

    first_word = bank * @word_count
    word_count = min(@word_count, table.word_count - first_word)
    for slice in 0..slice_count {
      invariant every address in 0..first_word + word_count {
        every bit in 0..table.word_width {
          (address >= first_word and bit >= slice * @word_width)
            or any piece in pieces { piece.holds(address, bit) }
        }
      }

      offset = slice * @word_width
      slot = Slot { offset, width: min(@word_width, table.word_width - offset) }
      pieces.push(Piece { bank, slice, first_word, word_count, slot })
    }
  }

  pieces
}

// Returns the bytes to burn into a chip. Each word takes whole bytes, with the low one first, and a
// bit that the piece doesn't use is 1, as on an erased chip.
pub fn Chip.image(self, table: Rom, piece: Piece) -> List<u8> {
  proved require @can_hold(table, piece)
  claim never panics

  spec stride = 8 * ((@word_width + 7) / 8)
  claim 8 * result.size == @word_count * stride
  claim every address in 0..piece.word_count {
    number_at(result, address * stride, piece.slot.width)
      == table.number(piece.first_word + address, piece.slot)
  }

  claim every address in 0..@word_count {
    every bit in 0..stride {
      (address < piece.word_count and bit < piece.slot.width)
        or bit_at(result, address * stride + bit) == 1
    }
  }

  word_size = @word_width.ceil_div(8)
  var bytes = List.filled(@word_count * word_size + 8, u8(0xff))  // `write_bits` needs 8 to spare.
  for address in 0..piece.word_count {
    invariant every done in 0..address {
      number_at(bytes, done * stride, piece.slot.width)
        == table.number(piece.first_word + done, piece.slot)
    }

    invariant every other in 0..@word_count {
      every bit in 0..stride {
        (other < address and bit < piece.slot.width) or bit_at(bytes, other * stride + bit) == 1
      }
    }

    value = table.get(piece.first_word + address, piece.slot)
    rom.write_bits(edit bytes, address * 8 * word_size, piece.slot.width, value)
  }

  spec padded = bytes
  bytes.truncate(@word_count * word_size)
  prove every done in 0..piece.word_count {
    number_at(bytes, done * stride, piece.slot.width)
      == number_at(padded, done * stride, piece.slot.width)
  } by {
    prove (done + 1) * stride <= @word_count * stride
  }

  bytes
}

// Returns the sum that a chip burner shows.
pub fn checksum(image: [u8]) -> Int { image.sum(byte => Int(byte)) % 65_536 }
