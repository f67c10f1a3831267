// Reads rows back from the tables.
part of store

spec fn Store.number(self, role: Role, address: Int) -> Int {
  place = @places.get(role.index(@fields.size)) else return 0
  number_in(place, address, @pointer, @first, @second)
}

spec fn Store.turns_on(self, address: Int, signal: Int) -> Bool {
  any index, field in @fields { field.turns_on(@number(:field(index), address), signal) }
}

// Each number at an address means something, so the row can be decoded.
spec fn Store.can_decode(self, address: Int) -> Bool {
  @number(:step, address) <= 1 << 56
    and @number(:target, address) <= 1 << 56
    and every index, field in @fields {
      @number(:field(index), address) < field.signals.size + Int(field.has_idle_code)
    }
}

// Does what the hardware does in each cycle: reads a row from the tables, and decodes it. `signals`
// is overwritten.
pub fn Store.fetch(self, address: Size, edit signals: BitSet) -> Successor {
  require address < @first.word_count
  claim every signal: Int { signals.has(signal) == @turns_on(address, signal) }
  claim result == Successor.of(@number(:step, address), @number(:target, address))
  claim never panics

  pointer = @first.get(address, @pointer)
  signals.clear()
  for index, field in @fields {
    if field.decode(@column(:field(index), address, pointer)) is some(signal) {
      signals.add(signal)
    }
  }

  Successor.of(@column(:step, address, pointer), @column(:target, address, pointer))
}

inline fn Store.column(self, role: Role, address: Size, pointer: Size) -> Size {
  require role.index(@fields.size) < @places.size, address < @first.word_count
  proved require pointer == @first.number(address, @pointer)
  claim never panics
  claim result == @number(role, address)

  place = @place(role)
  match place.level {
    :first => @first.get(address, place.slot)
    :second => @second.get(pointer, place.slot)
  }
}

pub fn Store.expand(self, address: Size) -> Row {
  require address < @first.word_count
  claim never panics
  claim terminates
  claim every row: Row { not @has_row(address, row) or is_same_row(result, row) }

  var signals = BitSet.new()
  successor = @fetch(address, edit signals)
  Row { signals, successor }
}
