// The packed control store: its tables, and their sizes.
part store/checking, store/decoding

import bitset { BitSet }
import ./chips { Chip }
import ./columns { Column, Role, are_columns_of, are_countable, column_count, total_width }
import ./fields { Field, can_keep_pins, is_grouping, keeps_pins, total_digits }
import ./microcode { Microcode, Row, Successor, step_number, target_number }
import ./placing { Place, Tables, are_in_bounds, number_in }
import ./rom { Rom, Slot, max_width, most_digits }

pub type Table = first | second | dispatch

// With only one level, the pointer and the second table are both zero bits wide.
pub type Store {
  pub readonly fields: List<Field>,
  pub readonly places: List<Place>,  // Where each column is.
  pub readonly pointer: Slot,        // Where a first word has the address of its second.
  pub readonly first: Rom,           // A word for each row.
  pub readonly second: Rom,          // Each distinct word of the columns that were moved.
  pub readonly dispatch: Rom,        // The first row of each opcode.
}
  claim @places.size == column_count(@fields.size)

  claim are_in_bounds(@places, @pointer, @first, @second)
  claim every address in 0..@first.word_count { @can_decode(address) }

  // Its size with one level can be counted.
  claim @first.word_count * @places.sum(place => Int(place.slot.width))
      + @dispatch.word_count * @dispatch.word_width
    <= 1 << 56

// Its columns and its dispatch table are no larger than its fields and the microcode call for, and
// with one level, it has nothing else.
pub spec fn Store.is_sized_for(self, wide: Microcode) -> Bool {
  @first.word_count == wide.rows.size
    and @one_level_width() == total_digits(@fields) + wide.successor_width()
    and @dispatch.word_count == wide.dispatch_table.size
    and @dispatch.word_width == most_digits(wide.dispatch_table)
    and (@has_second_level()
      or (@first.word_width == @one_level_width() and @second.word_width == 0))
}

// Moves the chosen columns to the second table, and leaves the others in the first.
pub fn Store.new(
  wide: Microcode,
  take fields: List<Field>,
  columns: [Column],
  is_moved: [Bool],
) -> Store {
  require is_moved.size == columns.size
  proved require wide.is_valid(), is_grouping(fields, wide), are_columns_of(columns, wide, fields)
  proved require are_countable(columns, wide.rows.size)
  claim never panics
  claim result.stands_for(wide)
  claim result.first.word_count * result.first.word_width
      + result.second.word_count * result.second.word_width
    <= wide.rows.size * (total_width(columns) + max_width)
  claim result.fields == old fields
  claim result.has_second_level() == is_moved.has(true)
  claim result.one_level_width() == total_width(columns)
  claim result.dispatch.word_width == most_digits(wide.dispatch_table)
  claim is_moved.has(true)
    or (result.first.word_width == total_width(columns) and result.second.word_width == 0)
  claim result.first.word_count == wide.rows.size and result.dispatch.lists(wide.dispatch_table)

  Tables { places, pointer, first, second } = take Tables.of(columns, is_moved, wide.rows.size)
  Store { fields, places, pointer, first, second, dispatch: Rom.of(wide.dispatch_table) }
}

pub fn Store.rom(self, table: Table) -> read Rom {
  match table {
    :first => @first
    :second => @second
    :dispatch => @dispatch
  }
}

pub inline fn Store.place(self, role: Role) -> Place { @places[role.index(@fields.size)] }

pub fn Store.has_second_level(self) -> Bool { @places.any(place => place.level is :second) }

pub fn Store.bit_count(self) -> Size {
  claim result
    == @first.word_count * @first.word_width
      + @second.word_count * @second.word_width
      + @dispatch.word_count * @dispatch.word_width

  @first.bit_count() + @second.bit_count() + @dispatch.bit_count()
}

// Returns the width of a row if all of its columns were in the first table.
pub fn Store.one_level_width(self) -> Size { @places.sum(place => Int(place.slot.width)) }

pub fn Store.one_level_bit_count(self) -> Size {
  claim never panics

  @first.word_count * @one_level_width() + @dispatch.bit_count()
}

pub fn Store.chip_count(self, chip: Chip) -> Size {
  claim result
    == chip.needed_for(@first.word_count, @first.word_width)
      + chip.needed_for(@second.word_count, @second.word_width)
      + chip.needed_for(@dispatch.word_count, @dispatch.word_width)

  chip.count_for(@first.word_count, @first.word_width)
    + chip.count_for(@second.word_count, @second.word_width)
    + chip.count_for(@dispatch.word_count, @dispatch.word_width)
}

pub fn Store.one_level_chip_count(self, chip: Chip) -> Size {
  claim result
    == chip.needed_for(@first.word_count, @one_level_width())
      + chip.needed_for(@dispatch.word_count, @dispatch.word_width)

  chip.count_for(@first.word_count, @one_level_width())
    + chip.count_for(@dispatch.word_count, @dispatch.word_width)
}
