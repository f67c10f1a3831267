// The packed control store.
//
// A row is a list of numbers, which are its columns: a code for each field, and then its
// successor's step and target.
import bitset { BitSet }
import ./fields { Field, are_exclusive }
import ./grouping
import ./microcode { Microcode, Row, Successor }
import ./rom { Rom, Slot, width_for }

pub type Store {
  pub readonly fields: List<Field>,
  pub readonly slots: List<Slot>,  // Where each column is.
  pub readonly first: Rom,         // A word for each row.
  pub readonly dispatch: Rom,      // The first row of each opcode.
}

pub fn pack(wide: Microcode) -> Store {
  claim result.first.word_count == wide.rows.size
  claim every address, row in wide.rows { is_same_row(result.expand(address), row) }
  claim every opcode, address in wide.dispatch_table { result.dispatch.word(opcode) == address }
  claim every field in result.fields { are_exclusive(field.signals, wide.rows) }

  fields = grouping.group_signals(wide)
  packed = Store.new(wide, fields, columns_of(wide, fields))
  if not packed.expands_to(wide) { panic("the packed store doesn't expand to the microcode") }
  packed
}

spec fn is_same_row(a: Row, b: Row) -> Bool {
  a.successor == b.successor
    and every signal: Int { a.signals.has(signal) == b.signals.has(signal) }
}

// One number from every row.
data Column { values: List<Size>, width: rom.Width }

fn Column.of(take values: List<Size>) -> Column {
  width = width_for(values.max() else 0)
  Column { values, width }
}

fn columns_of(wide: Microcode, fields: [Field]) -> List<Column> {
  codes = fields.map(field => Column.of(wide.rows.map(row => field.encode(row.signals))))
  codes + [Column.of(wide.steps()), Column.of(wide.targets())]
}

fn Store.new(wide: Microcode, take fields: List<Field>, columns: [Column]) -> Store {
  slots = rom.side_by_side(columns.map(column => column.width))
  var first = Rom.new(wide.rows.size, slots.sum(slot => Int(slot.width)))
  for index, column in columns {
    for address, value in column.values { first.put(address, slots[index], value) }
  }

  Store { fields, slots, first, dispatch: Rom.of(wide.dispatch_table) }
}

pub fn Store.bit_count(self) -> Size { @first.bit_count() + @dispatch.bit_count() }

// Does what the hardware does in each cycle: reads a row from the tables, and decodes it. `signals`
// is overwritten.
pub fn Store.fetch(self, address: Size, edit signals: BitSet) -> Successor {
  signals.clear()
  for index, field in @fields {
    if field.decode(@first.get(address, @slots[index])) is some(signal) { signals.add(signal) }
  }

  step = @first.get(address, @slots[@fields.size])
  Successor.of(step, @first.get(address, @slots[@fields.size + 1]))
}

pub fn Store.expand(self, address: Size) -> Row {
  var signals = BitSet.new()
  successor = @fetch(address, edit signals)
  Row { signals, successor }
}

fn Store.expands_to(self, wide: Microcode) -> Bool {
  if @first.word_count != wide.rows.size { return false }
  for address, row in wide.rows {
    expanded = @expand(address)
    if expanded.successor != row.successor { return false }
    if not expanded.signals.has_all(row.signals) { return false }
    if not row.signals.has_all(expanded.signals) { return false }
  }

  for opcode, address in wide.dispatch_table {
    if @dispatch.word(opcode) != address { return false }
  }

  true
}
