// Terms and lemmas for the proof that no cut into runs is narrower than the one that's made.
// `start` and `end` are always places in the graph's list of signals.
part of grouping

spec fn Graph.signals_in(self, start: Int, end: Int) -> [Size] {
  if 0 <= start <= end <= @signals.size { @signals[start..end] } else { [] }
}

spec fn Graph.are_members(self, members: BitSet, start: Int, end: Int) -> Bool {
  0 <= start <= end <= @signals.size and every signal: Int {
    members.has(signal) == any at in start..end { @signals[at] == signal }
  }
}

// No two of these signals clash.
spec fn Graph.is_run(self, start: Int, end: Int) -> Bool {
  0 <= start <= end <= @signals.size and every later in start..end {
    every earlier in start..later { not @clashes[@signals[later]].has(@signals[earlier]) }
  }
}

spec fn Graph.uses_of(self, start: Int, end: Int) -> Int {
  opaque
  @signals_in(start, end).sum(signal => Int(@use_counts.get(signal) else 0))
}

spec fn Graph.is_longest(self, run: Run, end: Int) -> Bool {
  @is_run(run.start, end)
    and (run.start == 0 or not @is_run(run.start - 1, end))
    and run.width == @digits_of(end - run.start, @uses_of(run.start, end))
}

spec fn Graph.has_longest(self, runs: [Run]) -> Bool {
  runs.size == @signals.size and every at, run in runs { @is_longest(run, at + 1) }
}

// It has a signal, and a code for each, and perhaps an idle one.
spec fn Run.can_end_at(self, end: Int) -> Bool {
  @start < end and digit_count(end - @start - 1) <= @width <= digit_count(end - @start)
}

// Each run ends at its own signal, and starts no sooner than the one before it.
spec fn are_in_step(runs: [Run]) -> Bool {
  every at, run in runs {
    run.can_end_at(at + 1) and (at == 0 or runs[at - 1].start <= run.start)
  }
}

// The width of a field for the part of this run that's from `start` on.
spec fn Run.width_from(self, start: Int, end: Int) -> Int {
  if start == @start { @width } else { digit_count(end - start) }
}

// The cut adds one run to an earlier cut, and no other run would give a narrower one.
spec fn is_best(cut: Cut, end: Int, cuts: [Cut], longest: Run) -> Bool {
  longest.start <= cut.last_start < end <= cuts.size
    and cut.width == cuts[cut.last_start].width + longest.width_from(cut.last_start, end)
    and every start in longest.start..end {
      cut.width <= cuts[start].width + longest.width_from(start, end)
    }
}

// One more signal never saves a bit, and never takes more than one.
spec fn never_narrow(cuts: [Cut]) -> Bool {
  every end, cut in cuts {
    cut.width <= end and every earlier in 0..end { cuts[earlier].width <= cut.width }
  }
}

spec fn are_best(cuts: [Cut], longest: [Run]) -> Bool {
  1 <= cuts.size <= longest.size + 1
    and never_narrow(cuts)
    and every end in 1..cuts.size { is_best(cuts[end], end, cuts, longest[end - 1]) }
}

proof fn uses_at_the_ends(graph: Graph, start: Int, end: Int) {
  require 0 <= start < end <= graph.signals.size

  spec uses = graph.uses_of(start, end)
  claim uses == graph.use_counts[graph.signals[start]] + graph.uses_of(start + 1, end)
  claim uses == graph.uses_of(start, end - 1) + graph.use_counts[graph.signals[end - 1]]
  claim 0 <= uses <= 1 << 56 and graph.uses_of(start + 1, end) >= 0

  signals = graph.signals[start..end]
  sum_bounds(signals, signal => Int(graph.use_counts.get(signal) else 0), 0, graph.row_count)
  pigeonhole_in_range(graph.signals, signal => signal, 0, graph.clashes.size)
}

// A field of this width has room for so many signals and an idle code, and no more.
proof fn widest_run(width: Int) {
  require 1 <= width <= 56
  claim digit_count((1 << width) - 1) == width
  claim every size: Int { size < 1 << width or digit_count(size) > width } by {
    digits_between(1 << width, width + 1)
    if size >= 1 << width { more_takes_no_fewer_digits(1 << width, size) }
  }
}

proof fn one_more_cut(cuts: [Cut], cut: Cut, longest: [Run]) {
  require are_in_step(longest), are_best(cuts, longest), cuts.size <= longest.size
  require is_best(cut, cuts.size, cuts, longest[cuts.size - 1])
  claim are_best(cuts + [cut], longest)

  // Without its last signal, the new cut is one of those that the cut before it was the best of.
  prove cuts[cuts.size - 1].width <= cut.width
}

// Signals can share a field just when no two of them clash.
proof fn run_is_exclusive(graph: Graph, rows: [Row], start: Int, end: Int) {
  require graph.describes(rows), 0 <= start <= end <= graph.signals.size
  claim graph.is_run(start, end) == are_exclusive(graph.signals[start..end], rows)
}

// The uses of a run add up to the rows that don't need its idle code.
proof fn uses_of_run(graph: Graph, rows: [Row], start: Int, end: Int) {
  require graph.describes(rows), 0 <= start <= end <= graph.signals.size

  spec signals = graph.signals[start..end]

  require are_exclusive(signals, rows)

  claim graph.uses_of(start, end) <= rows.size
  claim (graph.uses_of(start, end) < rows.size)
    == any row in rows { signals.count(signal => row.signals.has(signal)) == 0 }

  sum_by_rows_or_columns(
    rows,
    signals,
    (row, signal) => Int(row.signals.has(signal)),
    row => signals.count(signal => row.signals.has(signal)),
    signal => Int(graph.use_counts.get(signal) else 0),
  )
}

// Any field for a run is a part of the longest run, and has the width that the cuts count on.
proof fn width_of_run(graph: Graph, rows: [Row], longest: Run, field: Field, start: Int, end: Int) {
  require graph.describes(rows), 0 <= start < end <= graph.signals.size
  require graph.is_longest(longest, end)
  require field.signals == graph.signals[start..end], field.suits(rows), not field.is_pinned
  claim longest.start <= start and field.digit_count() == longest.width_from(start, end)

  run_is_exclusive(graph, rows, start, end)
  uses_of_run(graph, rows, start, end)

  // A row that uses the signal before a shorter run uses none of that run, so it has an idle code.
  if start > longest.start { uses_of_run(graph, rows, start - 1, end) }
}

// By induction on the runs, none of the cuts of the first `end` signals is narrower than the best.
proof fn no_cut_is_narrower(
  graph: Graph,
  rows: [Row],
  longest: [Run],
  cuts: [Cut],
  runs: [Field],
  end: Int,
) {
  require graph.describes(rows), graph.has_longest(longest), are_best(cuts, longest)
  require cuts.size == graph.signals.size + 1, 0 <= end <= graph.signals.size
  require is_cut(runs, graph.signals[..end], rows)
  decreases runs.size
  claim cuts[end].width <= total_digits(runs)

  if runs.last() is some(last) {
    rest = runs[..runs.size - 1]
    start = end - last.signals.size
    no_cut_is_narrower(graph, rows, longest, cuts, rest, start)
    if start < end {
      width_of_run(graph, rows, longest[end - 1], last, start, end)
    }
  }
}
