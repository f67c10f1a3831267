// Microcode for the tests of several modules.
import bitset { BitSet }
import ./microcode { Microcode, Row }

// Each word is a row, whose letters are the signals that it turns on: a is signal 0, b is signal 1
// and so on. A dash turns on none.
pub fn lettered(words: Str) -> Microcode {
  rows = words.words().map(word => Row {
    signals: BitSet.of(word.bytes.filter(c => c != '-').map(c => Size(c - 'a'))),
    successor: :next,
  })

  signal_count = rows.filter_map(row => row.signals.last()).map(last => last + 1).max() else 0
  Microcode { signal_count, rows, dispatch_table: [] }
}
