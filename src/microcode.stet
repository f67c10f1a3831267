// The wide microcode: one row for each cycle, with a bit for each signal. Signals, conditions and
// rows are all known by their numbers, counted from 0.
import bitset { BitSet }
import ./chips { Chip }
import ./rom { Rom, most_digits, widest }

// Which row comes after this one.
pub type Successor =
  | next                                   // the row below
  | goto(Size)                             // that row
  | dispatch                               // the row that the dispatch table gives for the opcode
  | branch(condition: Size, target: Size)  // the target if the condition holds, or the row below

pub data Row { signals: BitSet, successor: Successor }

pub data Microcode {
  signal_count: Size,
  rows: List<Row>,
  dispatch_table: List<Size>,            // The first row of each opcode.
  pinned_fields: List<List<Size>> = [],  // The signals of each, in the order of their codes.
}

// No number in the set is negative, or as large as `limit`.
pub spec fn are_below(numbers: BitSet, limit: Int) -> Bool {
  every number: Int { not numbers.has(number) or 0 <= number < limit }
}

// Each row uses only signals that exist, and has a step that's small enough to store.
pub spec fn Microcode.is_valid(self) -> Bool {
  every row in @rows {
    are_below(row.signals, @signal_count) and step_number(row.successor) <= 1 << 56
  }
}

pub spec fn Microcode.is_pinned(self, signal: Int) -> Bool {
  any field in @pinned_fields { is_among(signal, field) }
}

pub spec fn is_among(signal: Int, signals: [Size]) -> Bool {
  any each in signals { each == signal }
}

// Every size that packing works out fits in a Size. Only a wide store of petabytes breaks this.
// The 256 is room for a row's step, target and pointer.
pub spec fn Microcode.is_countable(self) -> Bool {
  (@rows.size + 1) * (@signal_count + 256) <= 1 << 55
}

// Both versions store a successor as the same two numbers, its step and its target. A step's code
// doesn't depend on which other kinds the machine uses.
pub fn Successor.step(self) -> Size {
  claim Successor.of(result, @target()) == self

  match self {
    :next => 0
    :goto(_) => 1
    :dispatch => 2
    :branch(condition, _) => 3 + condition
  }
}

pub fn Successor.target(self) -> Size {
  match self {
    :next | :dispatch => 0
    :goto(target) | :branch(_, target) => target
  }
}

pub fn Successor.of(step: Size, target: Size) -> Successor {
  match step {
    0 => :next
    1 => :goto(target)
    2 => :dispatch
    else => :branch(step - 3, target)
  }
}

pub fn Microcode.steps(self) -> List<Size> {
  proved require @is_valid()
  claim never panics
  claim result == @rows.map(row => step_number(row.successor))

  @rows.map(row => row.successor.step())
}

pub fn Microcode.targets(self) -> List<Size> {
  claim result == @rows.map(row => target_number(row.successor))

  @rows.map(row => row.successor.target())
}

pub spec fn step_number(successor: Successor) -> Int {
  match successor {
    :next => 0
    :goto(_) => 1
    :dispatch => 2
    :branch(condition, _) => 3 + condition
  }
}

pub spec fn target_number(successor: Successor) -> Int {
  if successor is :goto(target) | :branch(_, target) { target } else { 0 }
}

// The bits that a row needs for the largest step and the largest target.
pub spec fn Microcode.successor_width(self) -> Int {
  most_digits(@rows.map(row => step_number(row.successor)))
    + most_digits(@rows.map(row => target_number(row.successor)))
}

// The size of a store with one level, if a row's signals take this many bits.
pub spec fn Microcode.size_with(self, signal_width: Int) -> Int {
  @rows.size * (signal_width + @successor_width())
    + @dispatch_table.size * most_digits(@dispatch_table)
}

// The number of chips that the same store takes.
pub spec fn Microcode.chips_with(self, signal_width: Int, chip: Chip) -> Int {
  chip.needed_for(@rows.size, signal_width + @successor_width())
    + chip.needed_for(@dispatch_table.size, most_digits(@dispatch_table))
}

pub fn Microcode.row_width(self) -> Size {
  proved require @is_valid()
  claim result == @signal_count + @successor_width()

  @signal_count + widest(@steps()) + widest(@targets())
}

// Returns the size of the wide version.
pub fn Microcode.bit_count(self) -> Size {
  proved require @is_valid()
  claim result == @size_with(@signal_count)

  @rows.size * @row_width() + Rom.of(@dispatch_table).bit_count()
}

// Returns the number of chips that the wide version takes.
pub fn Microcode.chip_count(self, chip: Chip) -> Size {
  proved require @is_valid()
  claim result == @chips_with(@signal_count, chip)

  chip.count_for(@rows.size, @row_width())
    + chip.count_for(@dispatch_table.size, widest(@dispatch_table))
}

pub spec fn Microcode.uses(self, signal: Int) -> Bool {
  any row in @rows { row.signals.has(signal) }
}

pub fn Microcode.pinned_signals(self) -> BitSet {
  claim never panics
  claim every signal: Int { result.has(signal) == @is_pinned(signal) }

  var pinned = BitSet.new()
  for field in @pinned_fields {
    for signal in field { pinned.add(signal) }
  }

  pinned
}

// Returns the number of rows that use each signal.
pub fn Microcode.use_counts(self) -> List<Size> {
  proved require @is_valid()
  claim never panics
  claim result.size == @signal_count
  claim every signal, count in result { count == @rows.count(row => row.signals.has(signal)) }

  var counts = List<Size>.filled(@signal_count, 0)
  for done, row in @rows {
    invariant every signal, count in counts {
      count == @rows[..done].count(each => each.signals.has(signal))
    }

    spec before = counts
    signals = row.signals.list()
    for at, signal in signals {
      invariant every other, count in counts {
        count == before[other] + Int(signals[..at].has(other))
      }

      prove every k in 0..at { signals[k] < signal }
      counts[signal] += 1
    }
  }

  counts
}
