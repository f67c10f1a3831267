// A table of words of any width, stored end to end with no padding, lowest bit first.

// A number of up to 57 bits fits in one 64-bit load, wherever in a byte it starts.
pub type Width = Int where 0 <= it <= 57

// A run of bits in a word, which holds one number.
pub data Slot { offset: Size, width: Width }

pub fn Slot.end(self) -> Size { @offset + @width }

// There are eight spare bytes at the end, so that the last word can be loaded like any other.
pub type Rom { pub readonly word_count: Size, pub readonly word_width: Size, bytes: List<u8> }

// Returns the fewest bits that can hold each number from 0 to `largest`.
pub fn width_for(largest: Size) -> Width {
  claim largest < 1 << result
  claim result == 0 or largest >= 1 << (result - 1)

  u64(largest).bit_width()
}

// Returns a table whose bits are all zero.
pub fn Rom.new(word_count: Size, word_width: Size) -> Rom {
  Rom { word_count, word_width, bytes: List.filled(word_count * word_width / 8 + 8, u8(0)) }
}

// Returns a table with one word for each number, which is as wide as the largest needs.
pub fn Rom.of(numbers: [Size]) -> Rom {
  width = width_for(numbers.max() else 0)
  var table = Rom.new(numbers.size, width)
  for address, number in numbers { table.put(address, Slot { offset: 0, width }, number) }
  table
}

pub fn Rom.bit_count(self) -> Size { @word_count * @word_width }

// Every read and write goes through here, so no bit is used that `bit_count` leaves out.
inline fn Rom.position(self, address: Size, slot: Slot) -> Size {
  require address < @word_count, slot.end() <= @word_width
  claim result + slot.width <= @bit_count()

  address * @word_width + slot.offset
}

pub inline fn Rom.get(self, address: Size, slot: Slot) -> Size {
  at = @position(address, slot)
  Int((@bytes.load_le64(at / 8) >> (at % 8)) & low_bits(slot.width))
}

// Returns a whole word, which has to be narrow enough to be one number.
pub fn Rom.word(self, address: Size) -> Size {
  @get(address, Slot { offset: 0, width: @word_width })
}

pub fn Rom.put(edit self, address: Size, slot: Slot, value: Size) {
  require value < 1 << slot.width
  tested claim @get(address, slot) == value

  at = @position(address, slot)
  others = @bytes.load_le64(at / 8) & ~(low_bits(slot.width) << (at % 8))
  @bytes.store_le64(at / 8, others | (u64(value) << (at % 8)))
}

// Returns a word in binary, highest bit first.
pub fn Rom.binary(self, address: Size) -> Text {
  var digits = ""
  for offset in reverse 0..@word_width { digits.add_int(@get(address, Slot { offset, width: 1 })) }
  digits
}

inline fn low_bits(width: Width) -> u64 { (u64(1) << width) - 1 }
