// What it means for a store to hold some microcode, and the check that it does.
part of store

pub spec fn is_same_row(a: Row, b: Row) -> Bool {
  a.successor == b.successor
    and every signal: Int { a.signals.has(signal) == b.signals.has(signal) }
}

// The bits at an address stand for just this row.
pub spec fn Store.has_row(self, address: Int, row: Row) -> Bool {
  0 <= address < @first.word_count
    and (every index, field in @fields {
      field.is_code_for(@number(:field(index), address), row.signals)
    })
    and (every signal: Int {
      not row.signals.has(signal) or any field in @fields { field.signals.has(signal) }
    })
    and @number(:step, address) == step_number(row.successor) <= 1 << 56
    and @number(:target, address) == target_number(row.successor)
}

pub spec fn Store.stands_for(self, wide: Microcode) -> Bool {
  @first.word_count == wide.rows.size
    and (every address, row in wide.rows { @has_row(address, row) })
    and @dispatch.lists(wide.dispatch_table)
}

// A decoder that was soldered from a `field` line, and is fed that field's bits, turns on just the
// row's signals. It never gets a code that it doesn't have.
pub spec fn Store.fits_decoders(self, wide: Microcode) -> Bool {
  every index, signals in wide.pinned_fields {
    every address, row in wide.rows {
      code = @number(:field(index), address)
      0 <= code <= signals.size
        and every at, signal in signals { row.signals.has(signal) == (code == at + 1) }
    }
  }
}

pub proof fn pinned_codes_fit(packed: Store, wide: Microcode) {
  require packed.stands_for(wide), can_keep_pins(wide), keeps_pins(packed.fields, wide)
  claim packed.fits_decoders(wide)
}

// This is proved to pass. It stays, since it's cheap and a build need not have been proved.
pub fn Store.check_against(self, wide: Microcode) {
  proved require @stands_for(wide)
  claim never panics
  claim every address, row in wide.rows { is_same_row(@expand(address), row) }

  if not @expands_to(wide) { panic("the packed store doesn't expand to the microcode") }
}

pub fn Store.expands_to(self, wide: Microcode) -> Bool {
  proved require @stands_for(wide)
  claim never panics
  claim result
  claim every address, row in wide.rows { is_same_row(@expand(address), row) }

  if @first.word_count != wide.rows.size { return false }
  for address, row in wide.rows {
    expanded = @expand(address)
    if expanded.successor != row.successor { return false }
    if not expanded.signals.has_all(row.signals) { return false }
    if not row.signals.has_all(expanded.signals) { return false }
  }

  for opcode, address in wide.dispatch_table {
    if @dispatch.word(opcode) != address { return false }
  }

  true
}
