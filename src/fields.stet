// A field holds the code of whichever of its signals is on.
import bitset { BitSet }
import ./microcode { Microcode, Row }
import ./rom { Width, digit_count, width_for }

// The signals take the codes in order. They start at 1, and 0 turns them all off, unless every row
// uses one of them and the field isn't pinned. Then there's no idle code, and they start at 0.
pub data Field { signals: List<Size>, has_idle_code: Bool, is_pinned: Bool = false }

// Its decoder is already wired, so its codes don't depend on the rows.
pub fn Field.pinned(take signals: List<Size>) -> Field {
  Field { signals, has_idle_code: true, is_pinned: true }
}

// Returns none if a row uses two of the signals, since they then can't share a field.
pub fn Field.of(take signals: List<Size>, rows: [Row]) -> Field? {
  claim (result is not none) == are_exclusive(signals, rows)
  claim if result is some(field) {
    field.signals == old signals and field.suits(rows) and not field.is_pinned
  }

  var has_idle_code = false
  for row in rows {
    used = signals.count(signal => row.signals.has(signal))
    if used > 1 { return none }
    if used == 0 { has_idle_code = true }
  }

  Field { signals, has_idle_code }
}

// No row uses two of these signals.
pub spec fn are_exclusive(signals: [Size], rows: [Row]) -> Bool {
  every row in rows { signals.count(signal => row.signals.has(signal)) <= 1 }
}

// One of the field's codes stands for just those of its signals that are on.
pub spec fn Field.can_hold(self, on: BitSet) -> Bool {
  used = @signals.count(signal => on.has(signal))
  used == 1 or (used == 0 and @has_idle_code)
}

// It has a code for every row, and an idle code only if it's pinned or some row needs one.
pub spec fn Field.suits(self, rows: [Row]) -> Bool {
  (every row in rows { @can_hold(row.signals) })
    and (not @has_idle_code
      or @is_pinned
      or any row in rows { @signals.count(signal => row.signals.has(signal)) == 0 })
}

// Each pinned signal exists and is pinned once, and no row uses two of the same field.
pub spec fn can_keep_pins(wide: Microcode) -> Bool {
  are_pinned_once(wide.pinned_fields, wide.signal_count)
    and every signals in wide.pinned_fields { are_exclusive(signals, wide.rows) }
}

pub spec fn are_pinned_once(pinned_fields: [List<Size>], signal_count: Int) -> Bool {
  every index, signals in pinned_fields {
    signals.all_distinct(signal => signal) and every signal in signals {
      signal < signal_count and every earlier in 0..index { not pinned_fields[earlier].has(signal) }
    }
  }
}

// The pinned fields come first and in order, each with code 0 and then just its own signals. No
// other field has one of those.
pub spec fn keeps_pins(fields: [Field], wide: Microcode) -> Bool {
  fields.size >= wide.pinned_fields.size and every index, field in fields {
    if index < wide.pinned_fields.size {
      field.is_pinned and field.has_idle_code and field.signals == wide.pinned_fields[index]
    } else {
      not field.is_pinned and every signal in field.signals { not wide.is_pinned(signal) }
    }
  }
}

// Each signal that a row uses or that's pinned has a place in a field, and there are no other
// places. So these fields lose nothing, and have no code to spare but the pinned ones.
pub spec fn is_grouping(fields: [Field], wide: Microcode) -> Bool {
  (every field in fields { field.suits(wide.rows) })
    and (every signal in 0..wide.signal_count {
      not wide.uses(signal) or any field in fields { field.signals.has(signal) }
    })
    and fields.sum(field => Int(field.signals.size)) == range_list(0, wide.signal_count)
      .count(signal => wide.uses(signal) or wide.is_pinned(signal))
}

// The bits that it takes to write the field's last code.
pub spec fn Field.digit_count(self) -> Int { digit_count(@signals.size + Int(@has_idle_code) - 1) }

// The bits that a row needs for all of its fields.
pub spec fn total_digits(fields: [Field]) -> Int { fields.sum(field => field.digit_count()) }

// The runs have just these signals, in order, and no row uses two of a run.
pub spec fn is_cut(runs: [Field], signals: [Int], rows: [Row]) -> Bool {
  runs.flat_map(run => run.signals) == signals
    and every run in runs { run.suits(rows) and not run.is_pinned }
}

pub spec fn no_cut_is_below(width: Int, signals: [Int], rows: [Row]) -> Bool {
  every runs: List<Field> {
    if is_cut(runs, signals, rows) { width <= total_digits(runs) }
  }
}

// However the signals that are used and not pinned are cut into runs, that takes at least as many
// bits as the fields that follow the pinned ones.
pub spec fn beats_every_cut(fields: [Field], wide: Microcode) -> Bool {
  opaque
  signals = range_list(0, wide.signal_count)
    .filter(signal => wide.uses(signal) and not wide.is_pinned(signal))

  fields.size >= wide.pinned_fields.size
    and no_cut_is_below(total_digits(fields[wide.pinned_fields.size..]), signals, wide.rows)
}

// Fields never take more than the one bit for each signal that they replace.
pub proof fn grouping_is_no_wider(fields: [Field], wide: Microcode) {
  require is_grouping(fields, wide)
  claim 0 <= total_digits(fields) <= wide.signal_count
}

pub fn width_of(signal_count: Size, has_idle_code: Bool) -> Width {
  width_for(max(signal_count + Int(has_idle_code) - 1, 0))
}

pub fn Field.width(self) -> Width {
  claim result == @digit_count()
  claim @code_count() <= 1 << result

  width_of(@signals.size, @has_idle_code)
}

fn Field.first_code(self) -> Size { Int(@has_idle_code) }

pub fn Field.code_count(self) -> Size { @first_code() + @signals.size }

pub spec fn Field.turns_on(self, code: Int, signal: Int) -> Bool {
  @signals.get(code - Int(@has_idle_code)) == signal
}

// The code is one of the field's, and turns on just those of its signals that are in `on`.
pub spec fn Field.is_code_for(self, code: Int, on: BitSet) -> Bool {
  0 <= code < @signals.size + Int(@has_idle_code) and every signal: Int {
    @turns_on(code, signal) == (on.has(signal) and @signals.has(signal))
  }
}

pub fn Field.encode(self, on: BitSet) -> Size {
  claim never panics
  claim if @can_hold(on) { @is_code_for(result, on) }

  // Decoding turns on no signal that was off, and loses none of the field's that was on.
  claim if @can_hold(on) and @decode(result) is some(signal) { on.has(signal) }
  claim if @can_hold(on) {
    every signal in @signals {
      if on.has(signal) { @decode(result) == signal }
    }
  }

  position = @signals.find_where(signal => on.has(signal)) else return 0
  @first_code() + position
}

// Returns the signal that a code turns on, if any.
pub inline fn Field.decode(self, code: Size) -> Size? {
  if code < @first_code() { none } else { @signals[code - @first_code()] }
}
