// Cuts the signals, in their declared order, into the runs whose fields take the fewest bits.
part of grouping

// The longest run that ends at some signal: where it starts, and the width of its field.
type Run { start: Size, width: Width }

// A cut of the first signals: where its last run starts, and the width of all of its fields.
type Cut { last_start: Size, width: Size }

// Returns the longest run that ends at each signal.
fn longest_runs(graph: Graph) -> List<Run> {
  var runs = List<Run>(), members = BitSet.new(), start = 0, use_count = 0
  for at, signal in graph.signals {
    while members.has_any(graph.clashes[signal]) {
      members.remove(graph.signals[start])
      use_count -= graph.use_counts[graph.signals[start]]
      start += 1
    }

    members.add(signal)
    use_count += graph.use_counts[signal]
    runs.push(Run { start, width: graph.field_width(at + 1 - start, use_count) })
  }

  runs
}

// Returns the best cut of the first `count` signals, for each count from 0.
fn best_cuts(longest: [Run]) -> List<Cut> {
  var cuts: List<Cut> = [Cut { last_start: 0, width: 0 }]
  for run in longest { cuts.push(next_cut(cuts, run)) }
  cuts
}

// Returns the best cut that has one more signal than the last of `cuts`. Fewer signals never take
// more bits, so of the last runs that have the same width, only the longest has to be tried.
fn next_cut(cuts: [Cut], longest: Run) -> Cut {
  var best = Cut { last_start: longest.start, width: cuts[longest.start].width + longest.width }

  // A shorter run leaves out a signal that some row uses, so it needs an idle code.
  for width in 1..width_for(cuts.size - longest.start) {
    start = cuts.size - ((1 << width) - 1)
    cut = Cut { last_start: start, width: cuts[start].width + width }
    if cut.width < best.width { best = cut }
  }

  best
}

// Returns a field for each run of the last cut.
fn fields_of_runs(graph: Graph, cuts: [Cut], wide: Microcode) -> List<Field> {
  var found = List<Field>(), end = graph.signals.size
  while end > 0 {
    start = cuts[end].last_start
    signals = copy graph.signals[start..end]
    found.push(Field.of(signals, wide.rows) else panic("a run's signals never clash"))
    end = start
  }

  found.reversed()
}
