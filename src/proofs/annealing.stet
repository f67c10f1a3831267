// Lemmas for the proof that the annealing keeps clashing signals apart, and never panics.
part of grouping

// If no two of the signals are on together, at most one is on.
proof fn at_most_one(signals: [Size], on: BitSet) {
  claim if every i in 0..signals.size {
    every j in 0..i { not (on.has(signals[i]) and on.has(signals[j])) }
  } {
    signals.count(signal => on.has(signal)) <= 1
  }
}

// A group has room for one more signal's uses.
proof fn tallies_are_bounded(group: Group, graph: Graph) {
  require group.is_tallied(graph.use_counts)
  claim group.size <= graph.clashes.size and group.use_count + graph.row_count <= 1 << 56

  sum_bounds(
    range_list(0, graph.use_counts.size),
    signal => uses_in(group.members, graph.use_counts, signal),
    0,
    graph.row_count,
  )
}

// What one more member does to the totals.
proof fn one_more_member(fewer: BitSet, more: BitSet, signal: Int, use_counts: [Size]) {
  require 0 <= signal < use_counts.size, not fewer.has(signal)
  require every other: Int { more.has(other) == (other == signal or fewer.has(other)) }

  spec signals = range_list(0, use_counts.size)
  claim signals.count(each => more.has(each)) == signals.count(each => fewer.has(each)) + 1
  claim signals.sum(each => uses_in(more, use_counts, each))
    == signals.sum(each => uses_in(fewer, use_counts, each)) + use_counts[signal]
  claim signals.sum(each => uses_in(fewer, use_counts, each)) >= 0

  sum_differs_at(
    signals,
    signal,
    each => uses_in(more, use_counts, each),
    each => uses_in(fewer, use_counts, each),
  )
}
