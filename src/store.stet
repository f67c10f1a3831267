// The packed control store.
//
// A row is a list of numbers, which are its columns: a code for each field, and then its
// successor's step and target. Each column is either in the row's own word of the first table, or
// in a word of the second table, which the row points to and may share with others.
import bitset { BitSet }
import ./fields { Field, are_exclusive }
import ./grouping
import ./microcode { Microcode, Row, Successor }
import ./rom { Rom, Slot, widest }
import ./sharing { Column }

pub type Level = first | second
pub data Place { level: Level, slot: Slot }

// With only one level, the pointer and the second table are both zero bits wide.
pub type Store {
  pub readonly fields: List<Field>,
  pub readonly places: List<Place>,  // Where each column is.
  pub readonly pointer: Slot,        // Where a first word has the address of its second.
  pub readonly first: Rom,           // A word for each row.
  pub readonly second: Rom,          // Each distinct word of the columns that were moved.
  pub readonly dispatch: Rom,        // The first row of each opcode.
}

pub fn pack(wide: Microcode) -> Store {
  proved require wide.is_valid()
  claim result.first.word_count == wide.rows.size
  claim every address, row in wide.rows { is_same_row(result.expand(address), row) }
  claim every opcode, address in wide.dispatch_table { result.dispatch.word(opcode) == address }
  claim every field in result.fields { are_exclusive(field.signals, wide.rows) }
  claim if result.has_second_level() { result.bit_count() < result.one_level_bit_count() }

  fields = grouping.group_signals(wide)
  columns = columns_of(wide, fields)
  is_moved = sharing.choose_columns(columns, fields.size, wide.rows.size)
  var packed = Store.new(wide, fields, columns, is_moved)
  if packed.bit_count() >= packed.one_level_bit_count() {
    packed = Store.new(wide, fields, columns, List.filled(columns.size, false))
  }

  if not packed.expands_to(wide) { panic("the packed store doesn't expand to the microcode") }
  packed
}

spec fn is_same_row(a: Row, b: Row) -> Bool {
  a.successor == b.successor
    and every signal: Int { a.signals.has(signal) == b.signals.has(signal) }
}

fn columns_of(wide: Microcode, fields: [Field]) -> List<Column> {
  codes = fields.map(field => Column.of(wide.rows.map(row => field.encode(row.signals))))
  codes + [Column.of(wide.steps()), Column.of(wide.targets())]
}

fn Store.new(
  wide: Microcode,
  take fields: List<Field>,
  columns: [Column],
  is_moved: [Bool],
) -> Store {
  require is_moved.size == columns.size
  claim result.fields == old fields
  claim if result.has_second_level() { is_moved.has(true) }

  places = lay_out(columns, is_moved)
  moved = List<Size>.filled_by(columns.size, index => index).filter(index => is_moved[index])
  shared = sharing.share(
    List.filled_by(wide.rows.size, address => moved.map(index => columns[index].values[address]))
  )

  var second = Rom.new(shared.words.size, level_width(places, :second))
  for address, word in shared.words {
    for at, value in word { second.put(address, places[moved[at]].slot, value) }
  }

  pointer_width = widest(shared.pointers)
  pointer = Slot { offset: level_width(places, :first), width: pointer_width }
  var first = Rom.new(wide.rows.size, pointer.end())
  for address, value in shared.pointers { first.put(address, pointer, value) }
  for index, column in columns {
    if is_moved[index] { continue }
    for address, value in column.values { first.put(address, places[index].slot, value) }
  }

  Store { fields, places, pointer, first, second, dispatch: Rom.of(wide.dispatch_table) }
}

// Puts each level's columns side by side, from bit 0.
fn lay_out(columns: [Column], is_moved: [Bool]) -> List<Place> {
  require is_moved.size == columns.size
  claim if result.any(place => place.level is :second) { is_moved.has(true) }

  var places = List<Place>(), ends = [Size(0), 0]
  for index, column in columns {
    level: Level = if is_moved[index] { :second } else { :first }
    slot = Slot { offset: ends[Int(is_moved[index])], width: column.width }
    places.push(Place { level, slot })
    ends[Int(is_moved[index])] = slot.end()
  }

  places
}

fn level_width(places: [Place], level: Level) -> Size {
  places.filter(place => place.level == level).sum(place => Int(place.slot.width))
}

pub fn Store.has_second_level(self) -> Bool { @places.any(place => place.level is :second) }

pub fn Store.bit_count(self) -> Size {
  claim result
    == @first.word_count * @first.word_width
      + @second.word_count * @second.word_width
      + @dispatch.word_count * @dispatch.word_width

  @first.bit_count() + @second.bit_count() + @dispatch.bit_count()
}

// Returns the width of a row if all of its columns were in the first table.
pub fn Store.one_level_width(self) -> Size { @places.sum(place => Int(place.slot.width)) }

pub fn Store.one_level_bit_count(self) -> Size {
  @first.word_count * @one_level_width() + @dispatch.bit_count()
}

// Does what the hardware does in each cycle: reads a row from the tables, and decodes it. `signals`
// is overwritten.
pub fn Store.fetch(self, address: Size, edit signals: BitSet) -> Successor {
  pointer = @first.get(address, @pointer)
  signals.clear()
  for index, field in @fields {
    if field.decode(@column(index, address, pointer)) is some(signal) { signals.add(signal) }
  }

  Successor.of(@column(@fields.size, address, pointer), @column(@fields.size + 1, address, pointer))
}

inline fn Store.column(self, index: Size, address: Size, pointer: Size) -> Size {
  place = @places[index]
  match place.level {
    :first => @first.get(address, place.slot)
    :second => @second.get(pointer, place.slot)
  }
}

pub fn Store.expand(self, address: Size) -> Row {
  var signals = BitSet.new()
  successor = @fetch(address, edit signals)
  Row { signals, successor }
}

fn Store.expands_to(self, wide: Microcode) -> Bool {
  if @first.word_count != wide.rows.size { return false }
  for address, row in wide.rows {
    expanded = @expand(address)
    if expanded.successor != row.successor { return false }
    if not expanded.signals.has_all(row.signals) { return false }
    if not row.signals.has_all(expanded.signals) { return false }
  }

  for opcode, address in wide.dispatch_table {
    if @dispatch.word(opcode) != address { return false }
  }

  true
}
