// Cuts the signals, in their declared order, into the runs whose fields take the fewest bits.
part of grouping

// The longest run that ends at some signal: where it starts, and the width of its field.
type Run { start: Size, width: Width }

// A cut of the first signals: where its last run starts, and the width of all of its fields.
type Cut { last_start: Size, width: Size }

// Returns a field for each run of the best cut, or none if that isn't narrower than `limit`.
fn best_cut_below(limit: Int, graph: Graph, wide: Microcode) -> List<Field>? {
  proved require graph.describes(wide.rows)
  claim never panics
  claim if result is some(fields) { are_fields_for(fields, graph.signals, wide.rows) }
  claim no_cut_is_below(
    if result is some(fields) { total_digits(fields) } else { limit },
    graph.signals,
    wide.rows,
  )

  longest = longest_runs(graph)
  cuts = best_cuts(longest)
  width = cuts[graph.signals.size].width
  prove every runs: List<Field> {
    if is_cut(runs, graph.signals, wide.rows) { width <= total_digits(runs) }
  } by {
    no_cut_is_narrower(graph, wide.rows, longest, cuts, runs, graph.signals.size)
  }

  if width >= limit { return none }

  var found = List<Field>(), end = graph.signals.size
  while end > 0 {
    invariant 0 <= end <= graph.signals.size
    invariant are_fields_for(found, graph.signals[end..], wide.rows)
    invariant total_digits(found) + cuts[end].width == width
    decreases end

    start = cuts[end].last_start
    signals = copy graph.signals[start..end]
    proof run_is_exclusive(graph, wide.rows, start, end)
    field = Field.of(signals, wide.rows) else panic("a run's signals never clash")
    proof width_of_run(graph, wide.rows, longest[end - 1], field, start, end)
    found.push(field)
    end = start
  }

  found.reversed()
}

// Returns the longest run that ends at each signal.
fn longest_runs(graph: Graph) -> List<Run> {
  claim never panics
  claim graph.has_longest(result) and are_in_step(result)

  signals = graph.signals
  var runs = List<Run>(), members = BitSet.new(), start = 0, use_count = 0
  for at, signal in signals {
    invariant 0 <= start <= at and runs.size == at and are_in_step(runs)
    invariant every i, run in runs { run.start <= start and graph.is_longest(run, i + 1) }
    invariant graph.are_members(members, start, at) and use_count == graph.uses_of(start, at)
    invariant graph.is_run(start, at) and (start == 0 or not graph.is_run(start - 1, at))

    while members.has_any(graph.clashes[signal]) {
      invariant graph.are_members(members, start, at) and use_count == graph.uses_of(start, at)
      invariant graph.is_run(start, at) and (start == 0 or not graph.is_run(start - 1, at + 1))
      decreases at - start

      prove start < at and not graph.is_run(start, at + 1)
      proof uses_at_the_ends(graph, start, at)
      members.remove(signals[start])
      use_count -= graph.use_counts[signals[start]]
      start += 1
    }

    proof uses_at_the_ends(graph, start, at + 1)
    members.add(signal)
    use_count += graph.use_counts[signal]
    proof more_takes_no_fewer_digits(at - start, at + 1 - start)
    runs.push(Run { start, width: graph.field_width(at + 1 - start, use_count) })
  }

  runs
}

// Returns the best cut of the first `count` signals, for each count from 0.
fn best_cuts(longest: [Run]) -> List<Cut> {
  proved require are_in_step(longest)
  claim never panics
  claim result.size == longest.size + 1 and are_best(result, longest)

  var cuts: List<Cut> = [Cut { last_start: 0, width: 0 }]
  for run in longest {
    cut = next_cut(cuts, run)
    proof one_more_cut(cuts, cut, longest)
    cuts.push(cut)
  }

  cuts
}

// Returns the best cut that has one more signal than the last of `cuts`. Fewer signals never take
// more bits, so of the last runs that have the same width, only the longest has to be tried.
fn next_cut(cuts: [Cut], longest: Run) -> Cut {
  proved require longest.can_end_at(cuts.size), never_narrow(cuts)
  claim never panics
  claim is_best(result, cuts.size, cuts, longest)

  var best = Cut { last_start: longest.start, width: cuts[longest.start].width + longest.width }

  // A shorter run leaves out a signal that some row uses, so it needs an idle code.
  for width in 1..width_for(cuts.size - longest.start) {
    invariant best.width
      == cuts[best.last_start].width + longest.width_from(best.last_start, cuts.size)
    invariant best.width <= cuts[longest.start].width + longest.width
    invariant every start in longest.start + 1..cuts.size {
      digit_count(cuts.size - start) >= width
        or best.width <= cuts[start].width + digit_count(cuts.size - start)
    }

    start = cuts.size - ((1 << width) - 1)
    proof widest_run(width)
    cut = Cut { last_start: start, width: cuts[start].width + width }
    if cut.width < best.width { best = cut }
  }

  best
}
