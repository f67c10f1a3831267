// Decides which signals share a field.
//
// Finding the narrowest fields is as hard as coloring a graph, so this anneals: it moves a signal
// to another group, finds new groups for any that it clashes with there, and now and then keeps a
// move that made things worse. The search only proposes. `Field.of` decides what may share.
import bitset { BitSet }
import parallel
import random
import ./fields { Field, are_exclusive, is_grouping, width_of }
import ./microcode { Microcode }

// The number of searches is fixed, and so are their seeds, so each run finds the same fields.
const search_count = 4
const moves_per_signal = 2000
const max_group_visits = 100_000_000  // A move may look at every group.
const max_evictions = 3
const first_temperature = 0.1

// Returns fields for all the signals that some row uses, in the order of their first signals.
pub fn group_signals(wide: Microcode) -> List<Field> {
  proved require wide.is_valid()
  claim every field in result { are_exclusive(field.signals, wide.rows) }
  claim is_grouping(result, wide)

  graph = Graph.of(wide)
  seeds = List.filled_by(search_count, seed => seed)
  plans = parallel.map(seeds, seed => anneal(graph, seed))
  best = plans.min_by(plan => plan.width) else panic("there's at least one search")

  fields_of(graph.signals, best.group_of, wide)
}

// Returns a field for each group.
fn fields_of(signals: [Size], group_of: [Size], wide: Microcode) -> List<Field> {
  proved require every signal in signals { signal < group_of.size }
  claim every field in result { field.suits(wide.rows) }
  claim every signal in signals {
    any field in result { field.signals.has(signal) }
  }

  claim result.sum(field => Int(field.signals.size)) == signals.size

  var groups = Map<Size, List<Size>>()
  for at, signal in signals {
    invariant groups.entry_list().sum(each => Int(each.value.size)) == at
    invariant every done in signals[..at] {
      groups.get(group_of[done]) is some(group) and group.has(done)
    }

    groups.get_or_insert(group_of[signal], []).push(signal)
  }

  entries = groups.entry_list()
  var found = List<Field>()
  for at, entry in entries {
    invariant found.size == at
      and every i, field in found { field.signals == entries[i].value and field.suits(wide.rows) }
    invariant found.sum(field => Int(field.signals.size))
      == entries[..at].sum(each => Int(each.value.size))

    found.push(Field.of(entry.value, wide.rows) else panic("a group's signals never clash"))
  }

  found
}

// Two signals clash if a row uses both. `signals` leaves out those that no row uses.
type Graph { signals: List<Size>, clashes: List<BitSet>, use_counts: List<Size>, row_count: Size }

fn Graph.of(wide: Microcode) -> Graph {
  proved require wide.is_valid()
  claim result.signals == range_list(0, wide.signal_count).filter(signal => wide.uses(signal))

  var clashes = List.filled(wide.signal_count, BitSet.new())
  for row in wide.rows {
    for signal in row.signals.iter() { clashes[signal].add_all(row.signals) }
  }

  use_counts = wide.use_counts()
  all_signals = List<Size>.filled_by(wide.signal_count, signal => signal)
  signals = all_signals.filter(signal => use_counts[signal] > 0)
  Graph { signals, clashes, use_counts, row_count: wide.rows.size }
}

// The group of each signal, and the total width of the groups' fields.
type Plan { group_of: List<Size>, width: Int }

fn anneal(graph: Graph, seed: Int) -> Plan {
  claim result.group_of.size == graph.clashes.size

  var rng = random.new(seed), search = Search.new(graph)

  // It starts by placing the signals that clash most, since they have the fewest choices.
  for signal in graph.signals.sorted_by(signal => -graph.clashes[signal].count()) {
    search.join(signal, search.cheapest_group(signal))
  }

  var best = search.plan
  affordable_moves = max_group_visits / max(search.groups.size, 1)
  move_count = min(moves_per_signal * graph.signals.size, affordable_moves)
  for move in 0..move_count {
    signal = graph.signals[rng.below(graph.signals.size)]
    temperature = first_temperature * F64(move_count - move) / F64(move_count)
    allowed_rise = -temperature * (1.0 - rng.float()).ln()
    search.try_move(signal, rng.below(search.groups.size), allowed_rise)
    if search.plan.width < best.width { best = search.plan }
  }

  best
}

// As the members are exclusive, `use_count` is the number of rows that use any of them.
type Group { members: BitSet = BitSet.new(), size: Size = 0, use_count: Size = 0 }

type Search {
  graph: read Graph,
  groups: List<Group>,
  plan: Plan,
  energy: F64,               // What the search tries to lower.
  slopes: List<F64>,         // The part of a group's energy that depends only on its size.
  evicted: List<Size> = [],  // Scratch space for `try_move`.
}

// A field's width only changes at 2, 4, 8… signals, so most moves leave it alone. The slope rewards
// a move from a small group to a large one, which is a step toward narrowing the small one.
fn Search.new(graph: Graph) -> Search {
  Search {
    graph,
    groups: [],
    plan: Plan { group_of: List.filled(graph.clashes.size, 0), width: 0 },
    energy: 0.0,
    slopes: List.filled_by(graph.signals.size + 2, size => F64(size + 1).log2()),
  }
}

inline fn Search.field_width(self, size: Size, use_count: Size) -> Int {
  width_of(size, use_count < @graph.row_count)
}

// Returns how much the width and the energy rise if a signal joins a group that it isn't in.
inline fn Search.rise(self, signal: Size, group: Group) -> (Int, F64) {
  width = @field_width(group.size + 1, group.use_count + @graph.use_counts[signal])
    - @field_width(group.size, group.use_count)

  (width, F64(width) + @slopes[group.size + 1] - @slopes[group.size])
}

fn Search.join(edit self, signal: Size, index: Size) {
  if index == @groups.size { @groups.push(Group {}) }
  (width, energy) = @rise(signal, @groups[index])
  @plan.width += width
  @energy += energy
  @plan.group_of[signal] = index

  edit group = @groups[index]
  group.members.add(signal)
  group.size += 1
  group.use_count += @graph.use_counts[signal]
}

fn Search.leave(edit self, signal: Size) {
  index = @plan.group_of[signal]
  edit group = @groups[index]
  group.members.remove(signal)
  group.size -= 1
  group.use_count -= @graph.use_counts[signal]

  (width, energy) = @rise(signal, @groups[index])
  @plan.width -= width
  @energy -= energy
}

// Returns the best group for a signal that's in none, or the index for a new one if it clashes with
// them all.
fn Search.cheapest_group(self, signal: Size) -> Size {
  var cheapest = @groups.size, least = F64.infinity()
  for index, group in @groups {
    if group.members.has_any(@graph.clashes[signal]) { continue }
    (_, energy) = @rise(signal, group)
    if energy < least { (cheapest, least) = (index, energy) }
  }

  cheapest
}

// Moves a signal to a group, and whatever it clashes with there to the cheapest others. That's all
// undone if the energy rises by more than is allowed.
fn Search.try_move(edit self, signal: Size, to: Size, allowed_rise: F64) {
  from = @plan.group_of[signal]
  clashes = @graph.clashes[signal]
  if to == from or @groups[to].members.count_shared(clashes) > max_evictions { return }

  @evicted.clear()
  for member in @groups[to].members.iter() {
    if clashes.has(member) { @evicted.push(member) }
  }

  energy_before = @energy
  @leave(signal)
  for i in 0..@evicted.size { @leave(@evicted[i]) }
  @join(signal, to)
  for i in 0..@evicted.size { @join(@evicted[i], @cheapest_group(@evicted[i])) }
  if @energy <= energy_before + allowed_rise { return }

  for i in 0..@evicted.size { @leave(@evicted[i]) }
  @leave(signal)
  for i in 0..@evicted.size { @join(@evicted[i], to) }
  @join(signal, from)
}
