// The packed control store.
import bitset { BitSet }
import ./chips { Chip }
import ./columns {
  Column, Role, are_columns_of, are_countable, column_count, columns_of, total_width,
}
import ./fields {
  Field, are_exclusive, beats_every_cut, can_keep_pins, grouping_is_no_wider, is_grouping,
  keeps_pins, total_digits,
}
import ./grouping
import ./microcode { Microcode, Row, Successor, step_number, target_number }
import ./placing { Place, Tables, are_in_bounds, number_in }
import ./rom { Rom, Slot, max_width, most_digits }
import ./sharing

pub type Table = first | second | dispatch

// With only one level, the pointer and the second table are both zero bits wide.
pub type Store {
  pub readonly fields: List<Field>,
  pub readonly places: List<Place>,  // Where each column is.
  pub readonly pointer: Slot,        // Where a first word has the address of its second.
  pub readonly first: Rom,           // A word for each row.
  pub readonly second: Rom,          // Each distinct word of the columns that were moved.
  pub readonly dispatch: Rom,        // The first row of each opcode.
}
  claim @places.size == column_count(@fields.size)

  claim are_in_bounds(@places, @pointer, @first, @second)
  claim every address in 0..@first.word_count { @can_decode(address) }

  // Its size with one level can be counted.
  claim @first.word_count * @places.sum(place => Int(place.slot.width))
      + @dispatch.word_count * @dispatch.word_width
    <= 1 << 56

pub fn pack(wide: Microcode) -> Store {
  // This is `is_countable`, which only proofs can call.
  require (wide.rows.size + 1) * (wide.signal_count + 256) <= 1 << 55
  proved require wide.is_valid(), can_keep_pins(wide)
  claim never panics
  claim terminates
  claim result.stands_for(wide)
  claim keeps_pins(result.fields, wide) and result.fits_decoders(wide)
  claim result.first.word_count == wide.rows.size
  claim every address, row in wide.rows { is_same_row(result.expand(address), row) }
  claim every opcode, address in wide.dispatch_table { result.dispatch.word(opcode) == address }
  claim every field in result.fields { are_exclusive(field.signals, wide.rows) }
  claim beats_every_cut(result.fields, wide)
  claim if result.has_second_level() { result.bit_count() < result.one_level_bit_count() }

  // That size is worked out here from the microcode and its fields, and not from the store. It's
  // also the size of the store that's built when there's no second level.
  spec one_level_size = wide.size_with(total_digits(result.fields))
  claim is_grouping(result.fields, wide) and result.is_sized_for(wide)
  claim result.one_level_bit_count() == one_level_size
  claim if not result.has_second_level() { result.bit_count() == one_level_size }

  // Packing never makes the store larger.
  claim result.bit_count() <= wide.size_with(wide.signal_count)

  fields = grouping.group_signals(wide)
  proof grouping_is_no_wider(fields, wide)
  columns = columns_of(wide, fields)
  for_bits = sharing.choose_columns(columns, fields.size, wide.rows.size)
  packed = smallest_from(wide, fields, columns, for_bits)
  packed.check_against(wide)
  packed
}

// Returns the store for this choice, or for a better one if a second look finds any. It has just
// one level if neither saves bits.
fn smallest_from(wide: Microcode, fields: [Field], columns: [Column], is_moved: [Bool]) -> Store {
  proved require wide.is_valid(), is_grouping(fields, wide), are_columns_of(columns, wide, fields)
  proved require are_countable(columns, wide.rows.size), is_moved.size == columns.size
  claim never panics
  claim result.stands_for(wide) and result.fields == fields and result.is_sized_for(wide)
  claim not result.has_second_level() or result.bit_count() < result.one_level_bit_count()

  packed = Store.new(wide, fields, columns, sharing.improve(columns, wide.rows.size, is_moved))
  if packed.bit_count() < packed.one_level_bit_count() { return packed }
  Store.new(wide, fields, columns, List.filled(columns.size, false))
}

// Packs into the same fields as `pack`, but for the fewest chips and then the fewest bits.
pub fn pack_for(wide: Microcode, chip: Chip) -> Store {
  require (wide.rows.size + 1) * (wide.signal_count + 256) <= 1 << 55
  proved require wide.is_valid(), can_keep_pins(wide)
  claim never panics
  claim terminates
  claim result.stands_for(wide)
  claim keeps_pins(result.fields, wide) and result.fits_decoders(wide)
  claim every address, row in wide.rows { is_same_row(result.expand(address), row) }
  claim every opcode, address in wide.dispatch_table { result.dispatch.word(opcode) == address }
  claim result.fields == pack(wide).fields

  spec signal_width = total_digits(result.fields)
  claim result.one_level_bit_count() == wide.size_with(signal_width)
  claim if result.has_second_level() {
    result.chip_count(chip) < wide.chips_with(signal_width, chip)
      and result.bit_count() < wide.size_with(signal_width)
  } else {
    result.chip_count(chip) == wide.chips_with(signal_width, chip)
      and result.bit_count() == wide.size_with(signal_width)
  }

  // Naming a chip never means buying more of them, and the store is still never larger.
  claim result.chip_count(chip) <= pack(wide).chip_count(chip)
  claim result.chip_count(chip) <= wide.chips_with(wide.signal_count, chip)
  claim result.bit_count() <= wide.size_with(wide.signal_count)

  fields = grouping.group_signals(wide)
  proof {
    grouping_is_no_wider(fields, wide)
    rest = wide.successor_width()
    chips.narrower_needs_no_more(
      chip,
      wide.rows.size,
      total_digits(fields) + rest,
      wide.signal_count + rest,
    )
  }

  prove wide.size_with(total_digits(fields)) <= wide.size_with(wide.signal_count)
  columns = columns_of(wide, fields)
  for_bits = sharing.choose_columns(columns, fields.size, wide.rows.size)
  for_chips = sharing.choose_columns(columns, fields.size, wide.rows.size, chip)
  usual = smallest_from(wide, fields, columns, for_bits)
  prove identical(usual, pack(wide))
  improved = sharing.improve(columns, wide.rows.size, for_chips, chip)

  // A search for chips may miss the layout for bits, so that's a candidate too. The earlier one
  // wins a tie, so a second look never changes a machine's wiring for nothing.
  var packed = Store.new(wide, fields, columns, List.filled(columns.size, false))
  packed = better_of(packed, Store.new(wide, fields, columns, for_bits), chip)
  packed = better_of(packed, Store.new(wide, fields, columns, for_chips), chip)
  packed = better_of(packed, usual, chip)
  packed = better_of(packed, Store.new(wide, fields, columns, improved), chip)
  packed.check_against(wide)
  proof pinned_codes_fit(packed, wide)
  packed
}

// Returns the candidate if it saves both chips and bits over one level, and costs less than `best`.
fn better_of(take best: Store, take candidate: Store, chip: Chip) -> Store {
  chip_count = candidate.chip_count(chip)
  bit_count = candidate.bit_count()
  saves_both = chip_count < candidate.one_level_chip_count(chip, candidate.one_level_width())
    and bit_count < candidate.one_level_bit_count()
  if saves_both and (chip_count, bit_count) < (best.chip_count(chip), best.bit_count()) {
    candidate
  } else {
    best
  }
}

pub spec fn is_same_row(a: Row, b: Row) -> Bool {
  a.successor == b.successor
    and every signal: Int { a.signals.has(signal) == b.signals.has(signal) }
}

spec fn Store.number(self, role: Role, address: Int) -> Int {
  place = @places.get(role.index(@fields.size)) else return 0
  number_in(place, address, @pointer, @first, @second)
}

spec fn Store.turns_on(self, address: Int, signal: Int) -> Bool {
  any index, field in @fields { field.turns_on(@number(:field(index), address), signal) }
}

// The bits at an address stand for just this row.
pub spec fn Store.has_row(self, address: Int, row: Row) -> Bool {
  0 <= address < @first.word_count
    and (every index, field in @fields {
      field.is_code_for(@number(:field(index), address), row.signals)
    })
    and (every signal: Int {
      not row.signals.has(signal) or any field in @fields { field.signals.has(signal) }
    })
    and @number(:step, address) == step_number(row.successor) <= 1 << 56
    and @number(:target, address) == target_number(row.successor)
}

pub spec fn Store.stands_for(self, wide: Microcode) -> Bool {
  @first.word_count == wide.rows.size
    and (every address, row in wide.rows { @has_row(address, row) })
    and @dispatch.lists(wide.dispatch_table)
}

// A decoder that was soldered from a `field` line, and is fed that field's bits, turns on just the
// row's signals. It never gets a code that it doesn't have.
pub spec fn Store.fits_decoders(self, wide: Microcode) -> Bool {
  every index, signals in wide.pinned_fields {
    every address, row in wide.rows {
      code = @number(:field(index), address)
      0 <= code <= signals.size
        and every at, signal in signals { row.signals.has(signal) == (code == at + 1) }
    }
  }
}

proof fn pinned_codes_fit(packed: Store, wide: Microcode) {
  require packed.stands_for(wide), can_keep_pins(wide), keeps_pins(packed.fields, wide)
  claim packed.fits_decoders(wide)
}

// Its columns and its dispatch table are no larger than its fields and the microcode call for, and
// with one level, it has nothing else.
spec fn Store.is_sized_for(self, wide: Microcode) -> Bool {
  @first.word_count == wide.rows.size
    and @one_level_width() == total_digits(@fields) + wide.successor_width()
    and @dispatch.word_count == wide.dispatch_table.size
    and @dispatch.word_width == most_digits(wide.dispatch_table)
    and (@has_second_level()
      or (@first.word_width == @one_level_width() and @second.word_width == 0))
}

// Each number at an address means something, so the row can be decoded.
spec fn Store.can_decode(self, address: Int) -> Bool {
  @number(:step, address) <= 1 << 56
    and @number(:target, address) <= 1 << 56
    and every index, field in @fields {
      @number(:field(index), address) < field.signals.size + Int(field.has_idle_code)
    }
}

fn Store.new(
  wide: Microcode,
  take fields: List<Field>,
  columns: [Column],
  is_moved: [Bool],
) -> Store {
  require is_moved.size == columns.size
  proved require wide.is_valid(), is_grouping(fields, wide), are_columns_of(columns, wide, fields)
  proved require are_countable(columns, wide.rows.size)
  claim never panics
  claim result.stands_for(wide)
  claim result.first.word_count * result.first.word_width
      + result.second.word_count * result.second.word_width
    <= wide.rows.size * (total_width(columns) + max_width)
  claim result.fields == old fields
  claim result.has_second_level() == is_moved.has(true)
  claim result.one_level_width() == total_width(columns)
  claim result.dispatch.word_width == most_digits(wide.dispatch_table)
  claim is_moved.has(true)
    or (result.first.word_width == total_width(columns) and result.second.word_width == 0)
  claim result.first.word_count == wide.rows.size and result.dispatch.lists(wide.dispatch_table)

  Tables { places, pointer, first, second } = take Tables.of(columns, is_moved, wide.rows.size)
  Store { fields, places, pointer, first, second, dispatch: Rom.of(wide.dispatch_table) }
}

pub fn Store.rom(self, table: Table) -> read Rom {
  match table {
    :first => @first
    :second => @second
    :dispatch => @dispatch
  }
}

pub inline fn Store.place(self, role: Role) -> Place { @places[role.index(@fields.size)] }

pub fn Store.has_second_level(self) -> Bool { @places.any(place => place.level is :second) }

pub fn Store.bit_count(self) -> Size {
  claim result
    == @first.word_count * @first.word_width
      + @second.word_count * @second.word_width
      + @dispatch.word_count * @dispatch.word_width

  @first.bit_count() + @second.bit_count() + @dispatch.bit_count()
}

// Returns the width of a row if all of its columns were in the first table.
pub fn Store.one_level_width(self) -> Size { @places.sum(place => Int(place.slot.width)) }

pub fn Store.one_level_bit_count(self) -> Size {
  claim never panics

  @first.word_count * @one_level_width() + @dispatch.bit_count()
}

pub fn Store.chip_count(self, chip: Chip) -> Size {
  claim result
    == chip.needed_for(@first.word_count, @first.word_width)
      + chip.needed_for(@second.word_count, @second.word_width)
      + chip.needed_for(@dispatch.word_count, @dispatch.word_width)

  chip.count_for(@first.word_count, @first.word_width)
    + chip.count_for(@second.word_count, @second.word_width)
    + chip.count_for(@dispatch.word_count, @dispatch.word_width)
}

// Returns the count with one level whose rows are this wide, which goes for the wide version too.
pub fn Store.one_level_chip_count(self, chip: Chip, row_width: Size) -> Size {
  claim result
    == chip.needed_for(@first.word_count, row_width)
      + chip.needed_for(@dispatch.word_count, @dispatch.word_width)

  chip.count_for(@first.word_count, row_width)
    + chip.count_for(@dispatch.word_count, @dispatch.word_width)
}

// Does what the hardware does in each cycle: reads a row from the tables, and decodes it. `signals`
// is overwritten.
pub fn Store.fetch(self, address: Size, edit signals: BitSet) -> Successor {
  require address < @first.word_count
  claim every signal: Int { signals.has(signal) == @turns_on(address, signal) }
  claim result == Successor.of(@number(:step, address), @number(:target, address))
  claim never panics

  pointer = @first.get(address, @pointer)
  signals.clear()
  for index, field in @fields {
    if field.decode(@column(:field(index), address, pointer)) is some(signal) {
      signals.add(signal)
    }
  }

  Successor.of(@column(:step, address, pointer), @column(:target, address, pointer))
}

inline fn Store.column(self, role: Role, address: Size, pointer: Size) -> Size {
  require role.index(@fields.size) < @places.size, address < @first.word_count
  proved require pointer == @first.number(address, @pointer)
  claim never panics
  claim result == @number(role, address)

  place = @place(role)
  match place.level {
    :first => @first.get(address, place.slot)
    :second => @second.get(pointer, place.slot)
  }
}

pub fn Store.expand(self, address: Size) -> Row {
  require address < @first.word_count
  claim never panics
  claim terminates
  claim every row: Row { not @has_row(address, row) or is_same_row(result, row) }

  var signals = BitSet.new()
  successor = @fetch(address, edit signals)
  Row { signals, successor }
}

// This is proved to pass. It stays, since it's cheap and a build need not have been proved.
fn Store.check_against(self, wide: Microcode) {
  proved require @stands_for(wide)
  claim never panics
  claim every address, row in wide.rows { is_same_row(@expand(address), row) }

  if not @expands_to(wide) { panic("the packed store doesn't expand to the microcode") }
}

fn Store.expands_to(self, wide: Microcode) -> Bool {
  proved require @stands_for(wide)
  claim never panics
  claim result
  claim every address, row in wide.rows { is_same_row(@expand(address), row) }

  if @first.word_count != wide.rows.size { return false }
  for address, row in wide.rows {
    expanded = @expand(address)
    if expanded.successor != row.successor { return false }
    if not expanded.signals.has_all(row.signals) { return false }
    if not row.signals.has_all(expanded.signals) { return false }
  }

  for opcode, address in wide.dispatch_table {
    if @dispatch.word(opcode) != address { return false }
  }

  true
}
