// Lemmas for the proof that the search keeps clashing signals apart, and never panics.
part of grouping

// If no two of the signals are on together, at most one is on.
proof fn at_most_one(signals: [Size], on: BitSet) {
  claim if every i in 0..signals.size {
    every j in 0..i { not (on.has(signals[i]) and on.has(signals[j])) }
  } {
    signals.count(signal => on.has(signal)) <= 1
  }
}

// A group has room for one more signal's uses.
proof fn tallies_are_bounded(group: Group, graph: Graph) {
  require group.is_tallied(graph.use_counts)
  claim group.size <= graph.clashes.size and group.use_count + graph.row_count <= 1 << 56

  sum_bounds(
    range_list(0, graph.use_counts.size),
    signal => uses_in(group.members, graph.use_counts, signal),
    0,
    graph.row_count,
  )
}

// What one more member does to the totals.
proof fn one_more_member(fewer: BitSet, more: BitSet, signal: Int, use_counts: [Size]) {
  require 0 <= signal < use_counts.size, not fewer.has(signal)
  require every other: Int { more.has(other) == (other == signal or fewer.has(other)) }

  spec signals = range_list(0, use_counts.size)
  claim signals.count(each => more.has(each)) == signals.count(each => fewer.has(each)) + 1
  claim signals.sum(each => uses_in(more, use_counts, each))
    == signals.sum(each => uses_in(fewer, use_counts, each)) + use_counts[signal]
  claim signals.sum(each => uses_in(fewer, use_counts, each)) >= 0

  sum_differs_at(
    signals,
    signal,
    each => uses_in(more, use_counts, each),
    each => uses_in(fewer, use_counts, each),
  )
}

// The pinned fields have as many places as there are pinned signals.
proof fn count_pinned(pinned_fields: [List<Size>], signal_count: Size) {
  require are_pinned_once(pinned_fields, signal_count)
  claim pinned_fields.sum(field => Int(field.size))
    == range_list(0, signal_count)
      .count(signal => any field in pinned_fields { is_among(signal, field) })

  if pinned_fields.last() is some(last) {
    count_pinned(pinned_fields[..pinned_fields.size - 1], signal_count)
    count_listed(last, signal_count)
  }
}

proof fn count_listed(signals: [Size], signal_count: Size) {
  require signals.all_distinct(signal => signal), every signal in signals { signal < signal_count }
  claim signals.size == range_list(0, signal_count).count(signal => is_among(signal, signals))

  if signals.last() is some(last) {
    rest = signals[..signals.size - 1]
    count_listed(rest, signal_count)
    count_differs_at(
      range_list(0, signal_count),
      last,
      each => is_among(each, signals),
      each => is_among(each, rest),
    )
  }
}

// The pinned fields and fields for the other signals add up to a grouping.
proof fn pinned_and_grouped(pinned: [Field], grouped: [Field], wide: Microcode) {
  spec others = range_list(0, wide.signal_count)
    .filter(signal => wide.uses(signal) and not wide.is_pinned(signal))

  require can_keep_pins(wide), pinned.size == wide.pinned_fields.size
  require every index, field in pinned {
    field.is_pinned and field.has_idle_code and field.signals == wide.pinned_fields[index]
  }

  require every field in grouped { field.suits(wide.rows) }
  require every signal in others {
    any field in grouped { field.signals.has(signal) }
  }

  require grouped.sum(field => Int(field.signals.size)) == others.size

  claim is_grouping(pinned + grouped, wide)

  count_pinned(wide.pinned_fields, wide.signal_count)
  prove pinned.sum(field => Int(field.signals.size))
    == wide.pinned_fields.sum(field => Int(field.size))
  prove every signal in 0..wide.signal_count {
    not wide.is_pinned(signal) or any field in pinned { field.signals.has(signal) }
  }

  prove every signal in 0..wide.signal_count {
    wide.is_pinned(signal) or not wide.uses(signal) or others.has(signal)
  }
}
