// Which signals clash, and how wide a field for some of them is.
part of grouping

// Two signals clash if a row uses both. `signals` leaves out the unused and the pinned ones.
type Graph { signals: List<Size>, clashes: List<BitSet>, use_counts: List<Size>, row_count: Size }
  claim @use_counts.size == @clashes.size
  claim @signals.all_distinct(signal => signal)
    and every signal in @signals { signal < @clashes.size }
  claim every count in @use_counts { count <= @row_count }
  claim (@clashes.size + 1) * @row_count <= 1 << 56

// Each of the two is known to clash with the other.
spec fn Graph.has_clash(self, a: Int, b: Int) -> Bool {
  0 <= a < @clashes.size and 0 <= b < @clashes.size and @clashes[a].has(b) and @clashes[b].has(a)
}

// Two signals clash just when one of these rows uses both, and the counts are of these rows.
spec fn Graph.describes(self, rows: [Row]) -> Bool {
  (every row in rows { are_recorded(row.signals, @clashes) })
    and are_witnessed(@clashes, rows)
    and @row_count == rows.size
    and (every signal, count in @use_counts { count == rows.count(row => row.signals.has(signal)) })
    and every signal in @signals { @use_counts[signal] > 0 }
}

// Each clash is in some row.
spec fn are_witnessed(clashes: [BitSet], rows: [Row]) -> Bool {
  every a, clashing in clashes {
    every b: Int {
      not clashing.has(b) or any row in rows { row.signals.has(a) and row.signals.has(b) }
    }
  }
}

// Finds the signals that need a field, which of them clash, and how many rows use each.
fn Graph.of(wide: Microcode) -> Graph {
  proved require wide.is_valid(), wide.is_countable()
  claim never panics
  claim result.clashes.size == wide.signal_count
  claim result.signals == range_list(0, wide.signal_count)
    .filter(signal => wide.uses(signal) and not wide.is_pinned(signal))
  claim result.describes(wide.rows)

  var clashes = List.filled(wide.signal_count, BitSet.new())
  for done, row in wide.rows {
    invariant clashes.size == wide.signal_count and are_witnessed(clashes, wide.rows)
    invariant every earlier in wide.rows[..done] { are_recorded(earlier.signals, clashes) }

    record_clashes(row.signals, edit clashes)
  }

  use_counts = wide.use_counts()
  all_signals = List<Size>.filled_by(wide.signal_count, signal => signal)

  // A signal's count is above 0 just when some row uses it.
  prove every signal, count in use_counts { (count > 0) == wide.uses(signal) }
  pinned = wide.pinned_signals()
  signals = all_signals.filter(signal => use_counts[signal] > 0 and not pinned.has(signal))
  prove signals == all_signals.filter(signal => wide.uses(signal) and not wide.is_pinned(signal))
  prove all_signals == range_list(0, wide.signal_count)
  Graph { signals, clashes, use_counts, row_count: wide.rows.size }
}

// Each of these signals is listed as clashing with all of them.
spec fn are_recorded(signals: BitSet, clashes: [BitSet]) -> Bool {
  every a, clashing in clashes {
    not signals.has(a) or every b: Int { not signals.has(b) or clashing.has(b) }
  }
}

fn record_clashes(signals: BitSet, edit clashes: [BitSet]) {
  proved require are_below(signals, clashes.size)
  claim never panics
  claim every a, clashing in clashes {
    every b: Int {
      clashing.has(b) == ((old clashes)[a].has(b) or (signals.has(a) and signals.has(b)))
    }
  }

  listed = signals.list()
  for at, signal in listed {
    invariant every a, clashing in clashes {
      every b: Int {
        clashing.has(b) == ((old clashes)[a].has(b) or (listed[..at].has(a) and signals.has(b)))
      }
    }

    clashes[signal].add_all(signals)
  }
}

inline fn Graph.field_width(self, size: Size, use_count: Size) -> Int {
  width_of(size, use_count < @row_count)
}

spec fn Graph.digits_of(self, size: Int, use_count: Int) -> Int {
  digit_count(size + Int(use_count < @row_count) - 1)
}
