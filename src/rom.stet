// A table of words of any width, stored end to end with no padding, lowest bit first.
import cursor/low_bits { bit_at, number_at }

// A number of up to 57 bits fits in one 64-bit load, wherever in a byte it starts.
pub const max_width = 57

pub type Width = Int where 0 <= it <= max_width

// A run of bits in a word, which holds one number.
pub data Slot { offset: Size, width: Width }

pub fn Slot.end(self) -> Size { @offset + @width }

// The two slots have no bit in common.
pub spec fn Slot.is_apart_from(self, other: Slot) -> Bool {
  @offset + @width <= other.offset or other.offset + other.width <= @offset
}

// There are eight spare bytes at the end, so that the last word can be loaded like any other.
pub type Rom { pub readonly word_count: Size, pub readonly word_width: Size, bytes: List<u8> }
  claim @word_count * @word_width <= 1 << 56
  claim @bytes.size == @word_count * @word_width / 8 + 8

pub spec fn Rom.has_room_for(self, slot: Slot) -> Bool { slot.offset + slot.width <= @word_width }

// The number in a slot of a word, worked out a bit at a time.
pub spec fn Rom.number(self, address: Int, slot: Slot) -> Int {
  opaque
  number_at(@bytes, address * @word_width + slot.offset, slot.width)
}

// Each word is one of these numbers, in order.
pub spec fn Rom.lists(self, numbers: [Size]) -> Bool {
  @word_count == numbers.size and @word_width <= max_width and every address, number in numbers {
    @number(address, Slot { offset: 0, width: @word_width }) == number
  }
}

// How many digits a number has in binary, where 0 has none. Claims count sizes with this, and
// never with the code below.
pub spec fn digit_count(number: Int) -> Int {
  decreases number
  claim 0 <= result <= max(number, 0)

  if number <= 0 { 0 } else { 1 + digit_count(number / 2) }
}

// How many digits the largest of these numbers has.
pub spec fn most_digits(numbers: [Int]) -> Int { digit_count(largest_of(numbers)) }

spec fn largest_of(numbers: [Int]) -> Int {
  claim result >= 0 and every number in numbers { number <= result }
  claim result == 0 or any number in numbers { number == result }

  last = numbers.last() else return 0
  max(largest_of(numbers[..numbers.size - 1]), last)
}

// Returns the fewest bits that can hold each number from 0 to `largest`.
pub fn width_for(largest: Size) -> Width {
  claim largest < 1 << result
  claim result == 0 or largest >= 1 << (result - 1)
  claim result == digit_count(largest) by { digits_between(largest, result) }

  u64(largest).bit_width()
}

// Returns the fewest bits that can hold each of these numbers.
pub fn widest(numbers: [Size]) -> Width {
  claim every number in numbers { number < 1 << result }
  claim result == most_digits(numbers)

  width_for(numbers.max() else 0)
}

pub proof fn digits_at_most(number: Int, width: Int) {
  require 0 <= width <= max_width, number < 1 << width
  decreases width
  claim digit_count(number) <= width

  if width > 0 { digits_at_most(number / 2, width - 1) }
}

pub proof fn more_takes_no_fewer_digits(less: Int, more: Int) {
  require less <= more
  decreases more
  claim digit_count(less) <= digit_count(more)

  if less > 0 { more_takes_no_fewer_digits(less / 2, more / 2) }
}

pub proof fn digits_between(number: Int, width: Int) {
  require 0 <= width <= max_width,
    0 <= number < 1 << width,
    width == 0 or number >= 1 << (width - 1)
  decreases width
  claim digit_count(number) == width

  if width > 0 { digits_between(number / 2, width - 1) }
}

// Returns a table whose bits are all zero.
pub fn Rom.new(word_count: Size, word_width: Size) -> Rom {
  Rom { word_count, word_width, bytes: List.filled(word_count * word_width / 8 + 8, u8(0)) }
}

// Returns a table with one word for each number, which is as wide as the largest needs.
pub fn Rom.of(numbers: [Size]) -> Rom {
  claim never panics
  claim result.lists(numbers) and result.word_width == most_digits(numbers)

  width = widest(numbers)
  var table = Rom.new(numbers.size, width)
  table.put_column(Slot { offset: 0, width }, numbers)
  table
}

pub fn Rom.bit_count(self) -> Size { @word_count * @word_width }

// Every read and write goes through here, so no bit is used that `bit_count` leaves out.
inline fn Rom.position(self, address: Size, slot: Slot) -> Size {
  require address < @word_count, slot.end() <= @word_width
  claim result + slot.width <= @bit_count()

  address * @word_width + slot.offset
}

pub inline fn Rom.get(self, address: Size, slot: Slot) -> Int {
  require address < @word_count, slot.end() <= @word_width
  claim never panics
  claim result == @number(address, slot)

  at = @position(address, slot)
  proof {
    low_bits.shifted_load_matches(@bytes, at)
    low_bits.field_is_number(@bytes.load_le64(at / 8) >> (at % 8), @bytes, at, 0, slot.width)
  }

  Int((@bytes.load_le64(at / 8) >> (at % 8)) & mask(slot.width))
}

// Returns a whole word, which has to be narrow enough to be one number.
pub fn Rom.word(self, address: Size) -> Int {
  require address < @word_count, @word_width <= max_width
  claim never panics
  claim result == @number(address, Slot { offset: 0, width: @word_width })

  @get(address, Slot { offset: 0, width: @word_width })
}

pub fn Rom.put(edit self, address: Size, slot: Slot, value: Size) {
  require address < @word_count, slot.end() <= @word_width, value < 1 << slot.width
  claim @number(address, slot) == value

  // No other slot changes, in this word or in any other.
  claim every other: Size {
    every place: Slot {
      if @has_room_for(place) and (other != address or place.is_apart_from(slot)) {
        @number(other, place) == (old self).number(other, place)
      }
    }
  } by {
    // Words don't overlap, so the other slot has none of the bits that were written.
    prove if other < address { (other + 1) * @word_width <= address * @word_width }
    prove if other > address { (address + 1) * @word_width <= other * @word_width }

    // So its number is made of the same bits as before.
    spec start = other * @word_width + place.offset
    if @has_room_for(place) and (other != address or place.is_apart_from(slot)) {
      low_bits.same_bits_give_same_number(@bytes, start, old @bytes, start, place.width)
    }
  }

  write_bits(edit @bytes, @position(address, slot), slot.width, value)
}

// Puts one value in the same slot of each word.
pub fn Rom.put_column(edit self, slot: Slot, values: [Size]) {
  require values.size == @word_count, slot.end() <= @word_width
  proved require every value in values { value < 1 << slot.width }
  claim never panics
  claim @word_count == old @word_count and @word_width == old @word_width
  claim every address, value in values { @number(address, slot) == value }
  claim every address: Size {
    every place: Slot {
      if @has_room_for(place) and place.is_apart_from(slot) {
        @number(address, place) == (old self).number(address, place)
      }
    }
  }

  for address, value in values { @put(address, slot, value) }
}

// Returns a word in binary, highest bit first.
pub fn Rom.binary(self, address: Size) -> Text {
  var digits = ""
  for offset in reverse 0..@word_width { digits.add_int(@get(address, Slot { offset, width: 1 })) }
  digits
}

// Overwrites `width` bits, from bit `at` on.
pub inline fn write_bits(edit bytes: [u8], at: Size, width: Width, value: Size) {
  require at / 8 + 8 <= bytes.size, value < 1 << width
  claim number_at(bytes, at, width) == value
  claim every bit in 0..8 * bytes.size {
    at <= bit < at + width or bit_at(bytes, bit) == bit_at(old bytes, bit)
  }

  word = with_field(bytes.load_le64(at / 8), at % 8, width, u64(value))
  proof low_bits.load_matches(bytes, at / 8)
  bytes.store_le64(at / 8, word)
  proof low_bits.stored_word_matches(word, bytes, at / 8)
  proof low_bits.field_is_number(word, bytes, 8 * (at / 8), at % 8, width)
  prove every i in 0..64 {
    at % 8 <= i < at % 8 + width
      or bit_at(bytes, 8 * (at / 8) + i) == bit_at(old bytes, 8 * (at / 8) + i)
  }
}

// Returns the word with `value` in place of `width` of its bits, from bit `start` on.
inline fn with_field(word: u64, start: Size, width: Width, value: u64) -> u64 {
  require start < 8, value <= mask(width)
  claim (result >> start) & mask(width) == value by bits
  claim every i in 0..64 {
    start <= i < start + width or has_bit(result, i) == has_bit(word, i)
  } by bits

  (word & ~(mask(width) <<% start)) | (value <<% start)
}

inline fn mask(width: Width) -> u64 { (u64(1) << width) - 1 }
