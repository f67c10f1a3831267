// A field holds the code of whichever of its signals is on.
import bitset { BitSet }
import ./microcode { Row }
import ./rom { Width, width_for }

// The signals take the codes in order. They start at 1, and 0 turns them all off, unless every row
// uses one of them. Then there's no idle code, and they start at 0.
pub data Field { signals: List<Size>, has_idle_code: Bool }

// Returns none if a row uses two of the signals, since they then can't share a field.
pub fn Field.of(take signals: List<Size>, rows: [Row]) -> Field? {
  claim (result is not none) == are_exclusive(signals, rows)
  claim if result is some(field) {
    field.signals == old signals and every row in rows { field.can_hold(row.signals) }
  }

  var has_idle_code = false
  for row in rows {
    used = signals.count(signal => row.signals.has(signal))
    if used > 1 { return none }
    if used == 0 { has_idle_code = true }
  }

  Field { signals, has_idle_code }
}

// No row uses two of these signals.
pub spec fn are_exclusive(signals: [Size], rows: [Row]) -> Bool {
  every row in rows { signals.count(signal => row.signals.has(signal)) <= 1 }
}

// One of the field's codes stands for just those of its signals that are on.
pub spec fn Field.can_hold(self, on: BitSet) -> Bool {
  used = @signals.count(signal => on.has(signal))
  used == 1 or (used == 0 and @has_idle_code)
}

pub fn width_of(signal_count: Size, has_idle_code: Bool) -> Width {
  width_for(max(signal_count + Int(has_idle_code) - 1, 0))
}

pub fn Field.width(self) -> Width { width_of(@signals.size, @has_idle_code) }

fn Field.first_code(self) -> Size { Int(@has_idle_code) }

pub fn Field.code_count(self) -> Size { @first_code() + @signals.size }

pub fn Field.encode(self, on: BitSet) -> Size {
  // Decoding turns on no signal that was off, and loses none of the field's that was on.
  claim if @can_hold(on) and @decode(result) is some(signal) { on.has(signal) }
  claim if @can_hold(on) {
    every signal in @signals {
      if on.has(signal) { @decode(result) == signal }
    }
  }

  position = @signals.find_where(signal => on.has(signal)) else return 0
  @first_code() + position
}

// Returns the signal that a code turns on, if any.
pub inline fn Field.decode(self, code: Size) -> Size? {
  if code < @first_code() { none } else { @signals[code - @first_code()] }
}
