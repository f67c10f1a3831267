// Decides which signals share a field.
//
// Finding the narrowest fields is as hard as coloring a graph, so this anneals: it moves a signal
// to another group, finds new groups for any that it clashes with there, and now and then keeps a
// move that made things worse. The search only proposes. `Field.of` decides what may share.
part proofs/grouping

import bitset { BitSet }
import parallel
import random
import ./fields { Field, are_exclusive, is_grouping, width_of }
import ./microcode { Microcode, are_below }
import ./rom { digit_count, digits_at_most }

// The number of searches is fixed, and so are their seeds, so each run finds the same fields.
const search_count = 4
const moves_per_signal = 2000
const max_group_visits = 100_000_000  // A move may look at every group.
const max_evictions = 3
const first_temperature = 0.1

// Returns fields for all the signals that some row uses, in the order of their first signals.
pub fn group_signals(wide: Microcode) -> List<Field> {
  proved require wide.is_valid(), wide.is_countable()
  claim never panics
  claim every field in result { are_exclusive(field.signals, wide.rows) }
  claim is_grouping(result, wide)

  graph = Graph.of(wide)
  seeds = List.filled_by(search_count, seed => seed)
  plans = parallel.map(seeds, seed => anneal(graph, seed))
  best = plans.min_by(plan => plan.width) else panic("there's at least one search")

  fields_of(graph, best.group_of, wide)
}

// Returns a field for each group.
fn fields_of(graph: Graph, group_of: [Size?], wide: Microcode) -> List<Field> {
  proved require is_solution(group_of, graph),
    every row in wide.rows { are_recorded(row.signals, graph.clashes) }
  claim never panics
  claim every field in result { field.suits(wide.rows) }
  claim every signal in graph.signals {
    any field in result { field.signals.has(signal) }
  }

  claim result.sum(field => Int(field.signals.size)) == graph.signals.size

  signals = graph.signals
  var groups = Map<Size?, List<Size>>()
  for at, signal in signals {
    invariant every key, group in groups {
      key is not none
        and group.all_distinct(each => each)
        and every member in group { signals[..at].has(member) and group_of[member] == key }
    }

    invariant groups.entry_list().sum(each => Int(each.value.size)) == at
    invariant every done in signals[..at] {
      groups.get(group_of[done]) is some(group) and group.has(done)
    }

    groups.get_or_insert(group_of[signal], []).push(signal)
  }

  entries = groups.entry_list()
  var found = List<Field>()
  for at, entry in entries {
    invariant found.size == at
      and every i, field in found { field.signals == entries[i].value and field.suits(wide.rows) }
    invariant found.sum(field => Int(field.signals.size))
      == entries[..at].sum(each => Int(each.value.size))

    prove every row in wide.rows { entry.value.count(signal => row.signals.has(signal)) <= 1 } by {
      at_most_one(entry.value, row.signals)
    }

    found.push(Field.of(entry.value, wide.rows) else panic("a group's signals never clash"))
  }

  found
}

// Two signals clash if a row uses both. `signals` leaves out those that no row uses.
type Graph {
  signals: List<Size>,
  clashes: List<BitSet>,
  use_counts: List<Size>,
  row_count: Size,
  slopes: List<F64>,  // The part of a group's energy that depends only on its size.
}
  claim @use_counts.size == @clashes.size and @slopes.size == @clashes.size + 2
  claim @signals.all_distinct(signal => signal)
    and every signal in @signals { signal < @clashes.size }
  claim every count in @use_counts { count <= @row_count }
  claim (@clashes.size + 1) * @row_count <= 1 << 56

// Each of the two is known to clash with the other.
spec fn Graph.has_clash(self, a: Int, b: Int) -> Bool {
  0 <= a < @clashes.size and 0 <= b < @clashes.size and @clashes[a].has(b) and @clashes[b].has(a)
}

// A field's width only changes at 2, 4, 8… signals, so most moves leave it alone. The slope rewards
// a move from a small group to a large one, which is a step toward narrowing the small one.
fn Graph.of(wide: Microcode) -> Graph {
  proved require wide.is_valid(), wide.is_countable()
  claim never panics
  claim result.clashes.size == wide.signal_count
  claim result.signals == range_list(0, wide.signal_count).filter(signal => wide.uses(signal))
  claim every row in wide.rows { are_recorded(row.signals, result.clashes) }

  var clashes = List.filled(wide.signal_count, BitSet.new())
  for done, row in wide.rows {
    invariant clashes.size == wide.signal_count
    invariant every earlier in wide.rows[..done] { are_recorded(earlier.signals, clashes) }

    record_clashes(row.signals, edit clashes)
  }

  use_counts = wide.use_counts()
  all_signals = List<Size>.filled_by(wide.signal_count, signal => signal)

  // A signal's count is above 0 just when some row uses it.
  prove every signal, count in use_counts { (count > 0) == wide.uses(signal) }
  signals = all_signals.filter(signal => use_counts[signal] > 0)
  prove signals == all_signals.filter(signal => wide.uses(signal))
  prove all_signals == range_list(0, wide.signal_count)
  slopes = List.filled_by(wide.signal_count + 2, size => F64(size + 1).log2())
  Graph { signals, clashes, use_counts, row_count: wide.rows.size, slopes }
}

// Each of these signals is listed as clashing with all of them.
spec fn are_recorded(signals: BitSet, clashes: [BitSet]) -> Bool {
  every a, clashing in clashes {
    not signals.has(a) or every b: Int { not signals.has(b) or clashing.has(b) }
  }
}

fn record_clashes(signals: BitSet, edit clashes: [BitSet]) {
  proved require are_below(signals, clashes.size)
  claim never panics
  claim every a, clashing in clashes {
    every b: Int {
      clashing.has(b) == ((old clashes)[a].has(b) or (signals.has(a) and signals.has(b)))
    }
  }

  listed = signals.list()
  for at, signal in listed {
    invariant every a, clashing in clashes {
      every b: Int {
        clashing.has(b) == ((old clashes)[a].has(b) or (listed[..at].has(a) and signals.has(b)))
      }
    }

    clashes[signal].add_all(signals)
  }
}

inline fn Graph.field_width(self, size: Size, use_count: Size) -> Int {
  width_of(size, use_count < @row_count)
}

// Returns how much the width and the energy rise if a signal joins a group that it isn't in.
inline fn Graph.rise(self, signal: Size, group: Group) -> (Int, F64) {
  proved require signal < @clashes.size, group.is_tallied(@use_counts)
  claim never panics
  claim result.0
    == @digits_of(group.size + 1, group.use_count + @use_counts[signal])
      - @digits_of(group.size, group.use_count)

  proof tallies_are_bounded(group, self)
  width = @field_width(group.size + 1, group.use_count + @use_counts[signal])
    - @field_width(group.size, group.use_count)

  (width, F64(width) + @slopes[group.size + 1] - @slopes[group.size])
}

spec fn Graph.digits_of(self, size: Int, use_count: Int) -> Int {
  digit_count(size + Int(use_count < @row_count) - 1)
}

// The group of each signal that has one, and the total width of the groups' fields.
type Plan { group_of: List<Size?>, width: Int }

// No two signals that clash are in the same group.
spec fn keeps_apart(group_of: [Size?], graph: Graph) -> Bool {
  group_of.size == graph.clashes.size and every a, group in group_of {
    every b in 0..a {
      group is none or group != group_of[b] or not graph.has_clash(a, b)
    }
  }
}

spec fn is_solution(group_of: [Size?], graph: Graph) -> Bool {
  keeps_apart(group_of, graph) and every signal in graph.signals { group_of[signal] is not none }
}

fn anneal(graph: Graph, seed: Int) -> Plan {
  claim never panics
  claim is_solution(result.group_of, graph)

  var rng = random.new(seed), search = Search.new(graph)

  // It starts by placing the signals that clash most, since they have the fewest choices.
  order = graph.signals.sorted_by(signal => -graph.clashes[signal].count())
  prove order.all_distinct(signal => signal)
  for at, signal in order {
    invariant every other, group in search.plan.group_of {
      (group is not none) == order[..at].has(other)
    }

    search.join(signal, search.cheapest_group(signal))
  }

  var best = search.plan
  affordable_moves = max_group_visits / max(search.groups.size, 1)
  move_count = min(moves_per_signal * graph.signals.size, affordable_moves)
  for move in 0..move_count {
    invariant is_solution(search.plan.group_of, graph) and is_solution(best.group_of, graph)

    signal = graph.signals[rng.below(graph.signals.size)]
    temperature = first_temperature * F64(move_count - move) / F64(move_count)
    allowed_rise = -temperature * (1.0 - rng.float()).ln()
    search.try_move(signal, rng.below(search.groups.size), allowed_rise)
    if search.plan.width < best.width { best = search.plan }
  }

  best
}

// As the members are exclusive, `use_count` is the number of rows that use any of them.
type Group { members: BitSet = BitSet.new(), size: Size = 0, use_count: Size = 0 }

// The two running totals are those of the members.
spec fn Group.is_tallied(self, use_counts: [Size]) -> Bool {
  opaque
  signals = range_list(0, use_counts.size)
  @size == signals.count(signal => @members.has(signal))
    and @use_count == signals.sum(signal => uses_in(@members, use_counts, signal))
}

spec fn uses_in(members: BitSet, use_counts: [Size], signal: Int) -> Int {
  if members.has(signal) { use_counts.get(signal) else 0 } else { 0 }
}

fn Group.empty(graph: Graph) -> Group {
  claim never panics
  claim result.is_tallied(graph.use_counts) and result.size == 0 and result.use_count == 0
  claim every signal: Int { not result.members.has(signal) }

  Group {}
}

inline fn Group.add(edit self, signal: Size, graph: Graph) {
  proved require signal < graph.clashes.size,
    not @members.has(signal),
    @is_tallied(graph.use_counts)
  claim never panics
  claim @is_tallied(graph.use_counts)
  claim every other: Int {
    @members.has(other) == (other == signal or (old @members).has(other))
  }

  claim @size == old @size + 1 and @use_count == old @use_count + graph.use_counts[signal]

  proof tallies_are_bounded(self, graph)
  @members.add(signal)
  proof one_more_member(old @members, @members, signal, graph.use_counts)
  @size += 1
  @use_count += graph.use_counts[signal]
}

inline fn Group.remove(edit self, signal: Size, graph: Graph) {
  proved require signal < graph.clashes.size, @members.has(signal), @is_tallied(graph.use_counts)
  claim never panics
  claim @is_tallied(graph.use_counts)
  claim every other: Int {
    @members.has(other) == (other != signal and (old @members).has(other))
  }

  claim @size == old @size - 1 and @use_count == old @use_count - graph.use_counts[signal]

  @members.remove(signal)
  proof one_more_member(@members, old @members, signal, graph.use_counts)
  @size -= 1
  @use_count -= graph.use_counts[signal]
}

type Search {
  graph: read Graph,
  groups: List<Group>,
  plan: Plan,
  energy: F64,               // What the search tries to lower.
  evicted: List<Size> = [],  // Scratch space for `try_move`.
}
  claim keeps_apart(@plan.group_of, @graph)

  // The groups and the plan agree, and their running totals never drift.
  claim every group in @plan.group_of { group is not some(index) or index < @groups.size }
  claim every index, group in @groups {
    every signal: Int {
      group.members.has(signal)
        == (0 <= signal < @plan.group_of.size and @plan.group_of[signal] == index)
    }
  }
  claim every group in @groups { group.is_tallied(@graph.use_counts) }
  claim @plan.width == @groups.sum(group => @graph.digits_of(group.size, group.use_count))

fn Search.new(graph: Graph) -> Search {
  claim never panics
  claim identical(result.graph, graph) and every group in result.plan.group_of { group is none }

  Search {
    graph,
    groups: [],
    plan: Plan { group_of: List.filled(graph.clashes.size, none), width: 0 },
    energy: 0.0,
  }
}

// The signal clashes with nothing in that group.
spec fn Search.can_join(self, signal: Int, index: Int) -> Bool {
  every other, group in @plan.group_of { group != index or not @graph.has_clash(signal, other) }
}

fn Search.join(edit self, signal: Size, index: Size) {
  proved require signal < @plan.group_of.size, @plan.group_of[signal] is none
  proved require index <= @groups.size, @can_join(signal, index)
  claim never panics
  claim @plan.group_of == (old @plan.group_of).with_item_at(signal, index)
  claim @groups.size >= old @groups.size

  prove every group in @groups { 0 <= @graph.digits_of(group.size, group.use_count) <= 57 } by {
    digits_at_most(group.size + Int(group.use_count < @graph.row_count) - 1, 57)
  }

  if index == @groups.size { @groups.push(Group.empty(@graph)) }
  (width, energy) = @graph.rise(signal, @groups[index])
  @plan.width += width
  @energy += energy
  @plan.group_of[signal] = index
  @groups[index].add(signal, @graph)
}

fn Search.leave(edit self, signal: Size) {
  proved require signal < @plan.group_of.size, @plan.group_of[signal] is not none
  claim never panics
  claim @plan.group_of == (old @plan.group_of).with_item_at(signal, none)
  claim @groups.size == old @groups.size

  index = @plan.group_of[signal].take() else panic("only a signal that's in a group leaves one")
  @groups[index].remove(signal, @graph)
  (width, energy) = @graph.rise(signal, @groups[index])
  @plan.width -= width
  @energy -= energy
}

// Returns the best group for a signal that's in none, or the index for a new one if it clashes with
// them all.
fn Search.cheapest_group(self, signal: Size) -> Size {
  proved require signal < @plan.group_of.size
  claim never panics
  claim result <= @groups.size and @can_join(signal, result)

  var cheapest = @groups.size, least = F64.infinity()
  for index, group in @groups {
    if group.members.has_any(@graph.clashes[signal]) { continue }
    (_, energy) = @graph.rise(signal, group)
    if energy < least { (cheapest, least) = (index, energy) }
  }

  cheapest
}

// Moves a signal to a group, and whatever it clashes with there to the cheapest others. That's all
// undone if the energy rises by more than is allowed.
fn Search.try_move(edit self, signal: Size, to: Size, allowed_rise: F64) {
  proved require signal < @plan.group_of.size, @plan.group_of[signal] is not none, to < @groups.size
  claim never panics
  claim every other, group in @plan.group_of {
    (group is none) == ((old @plan.group_of)[other] is none)
  }

  from = @plan.group_of[signal] else panic("only a signal that's in a group moves")
  clashes = @graph.clashes[signal]
  if to == from or @groups[to].members.count_shared(clashes) > max_evictions { return }

  list_shared(@groups[to].members, clashes, edit @evicted)
  energy_before = @energy
  @leave(signal)
  @evict()
  @join(signal, to)
  @rehouse_evicted()
  if @energy <= energy_before + allowed_rise { return }

  @evict()
  @leave(signal)
  @return_evicted(to)
  @join(signal, from)
}

// Overwrites `shared` with the members that are also in `others`.
inline fn list_shared(members: BitSet, others: BitSet, edit shared: List<Size>) {
  claim never panics
  claim shared.all_distinct(signal => signal)
  claim every signal: Size {
    shared.has(signal) == (members.has(signal) and others.has(signal))
  }

  shared.clear()
  var start = 0
  while members.first_from(start) is some(member) {
    invariant every signal: Size {
      shared.has(signal) == (signal < start and members.has(signal) and others.has(signal))
    }

    if others.has(member) { shared.push(member) }
    start = member + 1
  }
}

// The evicted signals are different ones, and either all have a group or all have none.
spec fn Search.evicted_are(self, placed: Bool) -> Bool {
  @evicted.all_distinct(signal => signal) and every signal in @evicted {
    signal < @plan.group_of.size and (@plan.group_of[signal] is not none) == placed
  }
}

inline fn Search.evict(edit self) {
  proved require @evicted_are(true)
  claim never panics
  claim @groups.size == old @groups.size
  claim every signal, group in @plan.group_of {
    group == if @evicted.has(signal) { none } else { (old @plan.group_of)[signal] }
  }

  for i in 0..@evicted.size {
    invariant every signal, group in @plan.group_of {
      group == if @evicted[..i].has(signal) { none } else { (old @plan.group_of)[signal] }
    }

    @leave(@evicted[i])
  }
}

inline fn Search.rehouse_evicted(edit self) {
  proved require @evicted_are(false)
  claim never panics
  claim @groups.size >= old @groups.size
  claim every signal, group in @plan.group_of {
    if @evicted.has(signal) { group is not none } else { group == (old @plan.group_of)[signal] }
  }

  for i in 0..@evicted.size { @join(@evicted[i], @cheapest_group(@evicted[i])) }
}

inline fn Search.return_evicted(edit self, to: Size) {
  proved require @evicted_are(false), to < @groups.size
  proved require every signal in @evicted { @can_join(signal, to) }
  proved require every a in @evicted {
    every b in @evicted { a == b or not @graph.has_clash(a, b) }
  }

  claim never panics
  claim @groups.size >= old @groups.size
  claim every signal, group in @plan.group_of {
    group == if @evicted.has(signal) { some(to) } else { (old @plan.group_of)[signal] }
  }

  for i in 0..@evicted.size {
    invariant every signal, group in @plan.group_of {
      group == if @evicted[..i].has(signal) { some(to) } else { (old @plan.group_of)[signal] }
    }

    @join(@evicted[i], to)
  }
}
