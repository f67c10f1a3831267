// Decides which signals share a field.
//
// Finding the narrowest fields is as hard as coloring a graph, so this searches for them by
// annealing. That can miss fields that are plain to see, when the signals are declared field by
// field. So the best cut of the declared order into runs is used instead, if that's narrower.
part grouping/annealing, grouping/graph, grouping/runs, proofs/annealing, proofs/pins, proofs/runs

import bitset { BitSet }
import parallel
import random
import ./fields {
  Field, are_exclusive, are_pinned_once, can_keep_pins, beats_every_cut, is_cut, is_grouping,
  keeps_pins, no_cut_is_below, total_digits, width_of,
}
import ./microcode { Microcode, Row, are_below, is_among }
import ./rom {
  Width, digit_count, digits_at_most, digits_between, max_width, more_takes_no_fewer_digits,
  width_for,
}

// Returns the pinned fields, and then fields for all the other signals that some row uses, in the
// order of their first signals.
pub fn group_signals(wide: Microcode) -> List<Field> {
  proved require wide.is_valid(), wide.is_countable(), can_keep_pins(wide)
  claim never panics
  claim every field in result { are_exclusive(field.signals, wide.rows) }
  claim is_grouping(result, wide) and keeps_pins(result, wide)
  claim beats_every_cut(result, wide)

  graph = Graph.of(wide)
  pinned = wide.pinned_fields.map(signals => Field.pinned(signals))
  annealed = annealed_fields(graph, wide)
  grouped = best_cut_below(annealed.sum(field => Int(field.width())), graph, wide) else annealed
  prove are_fields_for(grouped, graph.signals, wide.rows)
  proof pinned_and_grouped(pinned, grouped, wide)
  pinned + grouped
}

// The fields suit the rows and aren't pinned, and have one place for each of these signals.
spec fn are_fields_for(fields: [Field], signals: [Size], rows: [Row]) -> Bool {
  (every field in fields { field.suits(rows) and not field.is_pinned })
    and (every field in fields {
      every signal in field.signals { signals.has(signal) }
    })
    and (every signal in signals {
      any field in fields { field.signals.has(signal) }
    })
    and fields.sum(field => Int(field.signals.size)) == signals.size
}
