// Searches for narrow fields by annealing.
//
// A search moves a signal to another group, finds new groups for any that it clashes with there,
// and now and then keeps a move that made things worse. It only proposes. `Field.of` decides what
// may share.
part of grouping

// The number of searches is fixed, and so are their seeds, so each run finds the same fields.
const search_count = 4
const moves_per_signal = 2000
const max_group_visits = 100_000_000  // A move may look at every group.
const max_evictions = 3
const first_temperature = 0.1

// Returns the narrowest fields that any of the searches found.
fn annealed_fields(graph: Graph, wide: Microcode) -> List<Field> {
  proved require graph.describes(wide.rows)
  claim never panics
  claim are_fields_for(result, graph.signals, wide.rows)

  seeds = List.filled_by(search_count, seed => seed)
  plans = parallel.map(seeds, seed => anneal(graph, seed))
  best = plans.min_by(plan => plan.width) else panic("there's at least one search")
  fields_of(graph, best.group_of, wide)
}

// The group of each signal that has one, and the total width of the groups' fields.
type Plan { group_of: List<Size?>, width: Int }

// No two signals that clash are in the same group.
spec fn keeps_apart(group_of: [Size?], graph: Graph) -> Bool {
  group_of.size == graph.clashes.size and every a, group in group_of {
    every b in 0..a {
      group is none or group != group_of[b] or not graph.has_clash(a, b)
    }
  }
}

spec fn is_solution(group_of: [Size?], graph: Graph) -> Bool {
  keeps_apart(group_of, graph) and every signal in graph.signals { group_of[signal] is not none }
}

fn anneal(graph: Graph, seed: Int) -> Plan {
  claim never panics
  claim is_solution(result.group_of, graph)

  var rng = random.new(seed), search = Search.new(graph)

  // It starts by placing the signals that clash most, since they have the fewest choices. A clash
  // with a pinned signal rules none out.
  to_place = BitSet.of(graph.signals)
  order = graph.signals.sorted_by(signal => -graph.clashes[signal].count_shared(to_place))
  prove order.all_distinct(signal => signal)
  for at, signal in order {
    invariant every other, group in search.plan.group_of {
      (group is not none) == order[..at].has(other)
    }

    search.join(signal, search.cheapest_group(signal))
  }

  var best = search.plan
  affordable_moves = max_group_visits / max(search.groups.size, 1)
  move_count = min(moves_per_signal * graph.signals.size, affordable_moves)
  for move in 0..move_count {
    invariant is_solution(search.plan.group_of, graph) and is_solution(best.group_of, graph)

    signal = graph.signals[rng.below(graph.signals.size)]
    temperature = first_temperature * F64(move_count - move) / F64(move_count)
    allowed_rise = -temperature * (1.0 - rng.float()).ln()
    search.try_move(signal, rng.below(search.groups.size), allowed_rise)
    if search.plan.width < best.width { best = search.plan }
  }

  best
}

// Returns a field for each group.
fn fields_of(graph: Graph, group_of: [Size?], wide: Microcode) -> List<Field> {
  proved require is_solution(group_of, graph),
    every row in wide.rows { are_recorded(row.signals, graph.clashes) }
  claim never panics
  claim are_fields_for(result, graph.signals, wide.rows)

  signals = graph.signals
  var groups = Map<Size?, List<Size>>()
  for at, signal in signals {
    invariant every key, group in groups {
      key is not none
        and group.all_distinct(each => each)
        and every member in group { signals[..at].has(member) and group_of[member] == key }
    }

    invariant groups.entry_list().sum(each => Int(each.value.size)) == at
    invariant every done in signals[..at] {
      groups.get(group_of[done]) is some(group) and group.has(done)
    }

    groups.get_or_insert(group_of[signal], []).push(signal)
  }

  entries = groups.entry_list()
  var found = List<Field>()
  for at, entry in entries {
    invariant found.size == at and every i, field in found {
      field.signals == entries[i].value and field.suits(wide.rows) and not field.is_pinned
    }

    invariant found.sum(field => Int(field.signals.size))
      == entries[..at].sum(each => Int(each.value.size))

    prove every row in wide.rows { entry.value.count(signal => row.signals.has(signal)) <= 1 } by {
      at_most_one(entry.value, row.signals)
    }

    found.push(Field.of(entry.value, wide.rows) else panic("a group's signals never clash"))
  }

  found
}

// As the members are exclusive, `use_count` is the number of rows that use any of them.
type Group { members: BitSet = BitSet.new(), size: Size = 0, use_count: Size = 0 }

// The two running totals are those of the members.
spec fn Group.is_tallied(self, use_counts: [Size]) -> Bool {
  opaque
  signals = range_list(0, use_counts.size)
  @size == signals.count(signal => @members.has(signal))
    and @use_count == signals.sum(signal => uses_in(@members, use_counts, signal))
}

spec fn uses_in(members: BitSet, use_counts: [Size], signal: Int) -> Int {
  if members.has(signal) { use_counts.get(signal) else 0 } else { 0 }
}

fn Group.empty(graph: Graph) -> Group {
  claim never panics
  claim result.is_tallied(graph.use_counts) and result.size == 0 and result.use_count == 0
  claim every signal: Int { not result.members.has(signal) }

  Group {}
}

inline fn Group.add(edit self, signal: Size, graph: Graph) {
  proved require signal < graph.clashes.size,
    not @members.has(signal),
    @is_tallied(graph.use_counts)
  claim never panics
  claim @is_tallied(graph.use_counts)
  claim every other: Int {
    @members.has(other) == (other == signal or (old @members).has(other))
  }

  claim @size == old @size + 1 and @use_count == old @use_count + graph.use_counts[signal]

  proof tallies_are_bounded(self, graph)
  @members.add(signal)
  proof one_more_member(old @members, @members, signal, graph.use_counts)
  @size += 1
  @use_count += graph.use_counts[signal]
}

inline fn Group.remove(edit self, signal: Size, graph: Graph) {
  proved require signal < graph.clashes.size, @members.has(signal), @is_tallied(graph.use_counts)
  claim never panics
  claim @is_tallied(graph.use_counts)
  claim every other: Int {
    @members.has(other) == (other != signal and (old @members).has(other))
  }

  claim @size == old @size - 1 and @use_count == old @use_count - graph.use_counts[signal]

  @members.remove(signal)
  proof one_more_member(@members, old @members, signal, graph.use_counts)
  @size -= 1
  @use_count -= graph.use_counts[signal]
}

// Returns how much the width and the energy rise if a signal that isn't in the group joins it.
inline fn Group.rise(self, signal: Size, graph: Graph, slopes: [F64]) -> (Int, F64) {
  proved require signal < graph.clashes.size, @is_tallied(graph.use_counts)
  proved require slopes.size == graph.clashes.size + 2
  claim never panics
  claim result.0
    == graph.digits_of(@size + 1, @use_count + graph.use_counts[signal])
      - graph.digits_of(@size, @use_count)

  proof tallies_are_bounded(self, graph)
  width = graph.field_width(@size + 1, @use_count + graph.use_counts[signal])
    - graph.field_width(@size, @use_count)

  (width, F64(width) + slopes[@size + 1] - slopes[@size])
}

// A search lowers its energy, which is the width of each group's field plus a slope for its size. A
// width only changes at 2, 4, 8… signals, so most moves leave it alone. The slope rewards a move
// from a small group to a large one, which is a step toward narrowing the small one.
type Search {
  graph: read Graph,
  groups: List<Group>,
  plan: Plan,
  energy: F64,
  slopes: List<F64>,         // One for each size of group.
  evicted: List<Size> = [],  // What `try_move` has to find new groups for.
}
  claim keeps_apart(@plan.group_of, @graph) and @slopes.size == @graph.clashes.size + 2

  // The groups and the plan agree, and their running totals never drift.
  claim every group in @plan.group_of { group is not some(index) or index < @groups.size }
  claim every index, group in @groups {
    every signal: Int {
      group.members.has(signal)
        == (0 <= signal < @plan.group_of.size and @plan.group_of[signal] == index)
    }
  }
  claim every group in @groups { group.is_tallied(@graph.use_counts) }
  claim @plan.width == @groups.sum(group => @graph.digits_of(group.size, group.use_count))

fn Search.new(graph: Graph) -> Search {
  claim never panics
  claim identical(result.graph, graph) and every group in result.plan.group_of { group is none }

  Search {
    graph,
    groups: [],
    plan: Plan { group_of: List.filled(graph.clashes.size, none), width: 0 },
    energy: 0.0,
    slopes: List.filled_by(graph.clashes.size + 2, size => F64(size + 1).log2()),
  }
}

// The signal clashes with nothing in that group.
spec fn Search.can_join(self, signal: Int, index: Int) -> Bool {
  every other, group in @plan.group_of { group != index or not @graph.has_clash(signal, other) }
}

fn Search.join(edit self, signal: Size, index: Size) {
  proved require signal < @plan.group_of.size, @plan.group_of[signal] is none
  proved require index <= @groups.size, @can_join(signal, index)
  claim never panics
  claim @plan.group_of == (old @plan.group_of).with_item_at(signal, index)
  claim @groups.size >= old @groups.size

  prove every group in @groups {
    0 <= @graph.digits_of(group.size, group.use_count) <= max_width
  } by {
    digits_at_most(group.size + Int(group.use_count < @graph.row_count) - 1, max_width)
  }

  if index == @groups.size { @groups.push(Group.empty(@graph)) }
  (width, energy) = @groups[index].rise(signal, @graph, @slopes)
  @plan.width += width
  @energy += energy
  @plan.group_of[signal] = index
  @groups[index].add(signal, @graph)
}

fn Search.leave(edit self, signal: Size) {
  proved require signal < @plan.group_of.size, @plan.group_of[signal] is not none
  claim never panics
  claim @plan.group_of == (old @plan.group_of).with_item_at(signal, none)
  claim @groups.size == old @groups.size

  index = @plan.group_of[signal].take() else panic("only a signal that's in a group leaves one")
  @groups[index].remove(signal, @graph)
  (width, energy) = @groups[index].rise(signal, @graph, @slopes)
  @plan.width -= width
  @energy -= energy
}

// Returns the best group for a signal that's in none, or the index for a new one if it clashes with
// them all.
fn Search.cheapest_group(self, signal: Size) -> Size {
  proved require signal < @plan.group_of.size
  claim never panics
  claim result <= @groups.size and @can_join(signal, result)

  var cheapest = @groups.size, least = F64.infinity()
  for index, group in @groups {
    if group.members.has_any(@graph.clashes[signal]) { continue }
    (_, energy) = group.rise(signal, @graph, @slopes)
    if energy < least { (cheapest, least) = (index, energy) }
  }

  cheapest
}

// Moves a signal to a group, and whatever it clashes with there to the cheapest others. That's all
// undone if the energy rises by more than is allowed.
fn Search.try_move(edit self, signal: Size, to: Size, allowed_rise: F64) {
  proved require signal < @plan.group_of.size, @plan.group_of[signal] is not none, to < @groups.size
  claim never panics
  claim every other, group in @plan.group_of {
    (group is none) == ((old @plan.group_of)[other] is none)
  }

  from = @plan.group_of[signal] else panic("only a signal that's in a group moves")
  clashes = @graph.clashes[signal]
  if to == from or @groups[to].members.count_shared(clashes) > max_evictions { return }

  @evicted = list_shared(@groups[to].members, clashes)
  energy_before = @energy
  @leave(signal)
  @evict()
  @join(signal, to)
  @rehouse_evicted()
  if @energy <= energy_before + allowed_rise { return }

  @evict()
  @leave(signal)
  @return_evicted(to)
  @join(signal, from)
}

// Returns the members that are also in `others`. A group may have thousands, so this works on 64 of
// them at a time.
inline fn list_shared(members: BitSet, others: BitSet) -> List<Size> {
  claim never panics
  claim result.all_distinct(signal => signal)
  claim every signal: Size {
    result.has(signal) == (members.has(signal) and others.has(signal))
  }

  var shared = copy members
  shared.retain_all(others)
  shared.list()
}

// The evicted signals are different ones, and either all have a group or all have none.
spec fn Search.evicted_are(self, placed: Bool) -> Bool {
  @evicted.all_distinct(signal => signal) and every signal in @evicted {
    signal < @plan.group_of.size and (@plan.group_of[signal] is not none) == placed
  }
}

inline fn Search.evict(edit self) {
  proved require @evicted_are(true)
  claim never panics
  claim @groups.size == old @groups.size
  claim every signal, group in @plan.group_of {
    group == if @evicted.has(signal) { none } else { (old @plan.group_of)[signal] }
  }

  for i in 0..@evicted.size {
    invariant every signal, group in @plan.group_of {
      group == if @evicted[..i].has(signal) { none } else { (old @plan.group_of)[signal] }
    }

    @leave(@evicted[i])
  }
}

inline fn Search.rehouse_evicted(edit self) {
  proved require @evicted_are(false)
  claim never panics
  claim @groups.size >= old @groups.size
  claim every signal, group in @plan.group_of {
    if @evicted.has(signal) { group is not none } else { group == (old @plan.group_of)[signal] }
  }

  for i in 0..@evicted.size { @join(@evicted[i], @cheapest_group(@evicted[i])) }
}

inline fn Search.return_evicted(edit self, to: Size) {
  proved require @evicted_are(false), to < @groups.size
  proved require every signal in @evicted { @can_join(signal, to) }
  proved require every a in @evicted {
    every b in @evicted { a == b or not @graph.has_clash(a, b) }
  }

  claim never panics
  claim @groups.size >= old @groups.size
  claim every signal, group in @plan.group_of {
    group == if @evicted.has(signal) { some(to) } else { (old @plan.group_of)[signal] }
  }

  for i in 0..@evicted.size {
    invariant every signal, group in @plan.group_of {
      group == if @evicted[..i].has(signal) { some(to) } else { (old @plan.group_of)[signal] }
    }

    @join(@evicted[i], to)
  }
}
