// Machines and microcode for the tests of several modules.
import bitset { BitSet }
import random
import ./microcode { Microcode, Row, Successor }

pub const campus8: Str = embed "../examples/campus8.machine"

// Each word is a row, whose letters are the signals that it turns on: a is signal 0, b is signal 1
// and so on. A dash turns on none.
pub fn lettered(words: Str) -> Microcode {
  rows = words.words().map(word => Row {
    signals: BitSet.of(word.bytes.filter(c => c != '-').map(c => Size(c - 'a'))),
    successor: :next,
  })

  signal_count = rows.filter_map(row => row.signals.last()).map(last => last + 1).max() else 0
  Microcode { signal_count, rows, dispatch_table: [] }
}

// Returns a machine's file. Each letter is a signal, and the rows have semicolons between them.
pub fn lettered_machine(letters: Str, rows: Str) -> Text {
  letters.char_list().map(letter => "signal {letter}\n").join("") + rows.replace(";", "\n")
}

// Each row uses each signal with the given chance.
pub fn scattered(seed: Int, row_count: Size, signal_count: Size, chance: F64) -> Microcode {
  var rng = random.new(seed)
  rows = List.filled_by(row_count, _ => {
    var signals = BitSet.new()
    for signal in 0..signal_count {
      if rng.chance(chance) { signals.add(signal) }
    }

    Row { signals, successor: :next }
  })

  Microcode { signal_count, rows, dispatch_table: [] }
}

// Generated microcode draws its rows from a few words, so that they repeat.
pub data Sketch { words: List<(u8, Successor)>, picks: List<u8>, dispatch_table: List<Size> }

pub fn Sketch.microcode(self) -> Microcode {
  words = @words.map(((mask, successor)) => Row {
    signals: BitSet.of_words([u64(mask)]),
    successor: match successor {
      :branch(condition, target) => :branch(condition % 9, target)
      else => successor
    },
  })

  repeats = if words.is_empty() { [] } else { @picks.map(pick => words[pick % words.size]) }
  Microcode { signal_count: 8, rows: words + repeats, dispatch_table: @dispatch_table }
}

// In each of 512 rows, the same 24 signals hold one of 128 random patterns, and each of 64 others
// is on with even odds. The signals are in a random order, and the last row jumps to the first.
pub fn patterned(seed: Int) -> Microcode {
  var rng = random.new(seed), order = List<Size>.filled_by(88, signal => signal)
  rng.shuffle(edit order)
  patterns = List.filled_by(128, _ => List.filled_by(24, _ => rng.chance(0.5)))
  rows = List.filled_by(512, address => {
    bits = patterns[rng.below(128)] + List.filled_by(64, _ => rng.chance(0.5))
    Row {
      signals: BitSet.of(order.filter(signal => bits[order[signal]])),
      successor: if address == 511 { :goto(0) } else { :next },
    }
  })

  Microcode { signal_count: 88, rows, dispatch_table: [] }
}
