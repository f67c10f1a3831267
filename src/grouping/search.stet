// The groups that a search has made so far, and the moves that change them.
part of grouping

// As the members are exclusive, `use_count` is the number of rows that use any of them.
type Group { members: BitSet = BitSet.new(), size: Size = 0, use_count: Size = 0 }

// The two running totals are those of the members.
spec fn Group.is_tallied(self, use_counts: [Size]) -> Bool {
  opaque
  signals = range_list(0, use_counts.size)
  @size == signals.count(signal => @members.has(signal))
    and @use_count == signals.sum(signal => uses_in(@members, use_counts, signal))
}

spec fn uses_in(members: BitSet, use_counts: [Size], signal: Int) -> Int {
  if members.has(signal) { use_counts.get(signal) else 0 } else { 0 }
}

fn Group.empty(graph: Graph) -> Group {
  claim never panics
  claim result.is_tallied(graph.use_counts) and result.size == 0 and result.use_count == 0
  claim every signal: Int { not result.members.has(signal) }

  Group {}
}

inline fn Group.add(edit self, signal: Size, graph: Graph) {
  proved require signal < graph.clashes.size,
    not @members.has(signal),
    @is_tallied(graph.use_counts)
  claim never panics
  claim @is_tallied(graph.use_counts)
  claim every other: Int {
    @members.has(other) == (other == signal or (old @members).has(other))
  }

  claim @size == old @size + 1 and @use_count == old @use_count + graph.use_counts[signal]

  proof tallies_are_bounded(self, graph)
  @members.add(signal)
  proof one_more_member(old @members, @members, signal, graph.use_counts)
  @size += 1
  @use_count += graph.use_counts[signal]
}

inline fn Group.remove(edit self, signal: Size, graph: Graph) {
  proved require signal < graph.clashes.size, @members.has(signal), @is_tallied(graph.use_counts)
  claim never panics
  claim @is_tallied(graph.use_counts)
  claim every other: Int {
    @members.has(other) == (other != signal and (old @members).has(other))
  }

  claim @size == old @size - 1 and @use_count == old @use_count - graph.use_counts[signal]

  @members.remove(signal)
  proof one_more_member(@members, old @members, signal, graph.use_counts)
  @size -= 1
  @use_count -= graph.use_counts[signal]
}

type Search {
  graph: read Graph,
  groups: List<Group>,
  plan: Plan,
  energy: F64,               // What the search tries to lower.
  evicted: List<Size> = [],  // What `try_move` has to find new groups for.
}
  claim keeps_apart(@plan.group_of, @graph)

  // The groups and the plan agree, and their running totals never drift.
  claim every group in @plan.group_of { group is not some(index) or index < @groups.size }
  claim every index, group in @groups {
    every signal: Int {
      group.members.has(signal)
        == (0 <= signal < @plan.group_of.size and @plan.group_of[signal] == index)
    }
  }
  claim every group in @groups { group.is_tallied(@graph.use_counts) }
  claim @plan.width == @groups.sum(group => @graph.digits_of(group.size, group.use_count))

fn Search.new(graph: Graph) -> Search {
  claim never panics
  claim identical(result.graph, graph) and every group in result.plan.group_of { group is none }

  Search {
    graph,
    groups: [],
    plan: Plan { group_of: List.filled(graph.clashes.size, none), width: 0 },
    energy: 0.0,
  }
}

// The signal clashes with nothing in that group.
spec fn Search.can_join(self, signal: Int, index: Int) -> Bool {
  every other, group in @plan.group_of { group != index or not @graph.has_clash(signal, other) }
}

fn Search.join(edit self, signal: Size, index: Size) {
  proved require signal < @plan.group_of.size, @plan.group_of[signal] is none
  proved require index <= @groups.size, @can_join(signal, index)
  claim never panics
  claim @plan.group_of == (old @plan.group_of).with_item_at(signal, index)
  claim @groups.size >= old @groups.size

  prove every group in @groups { 0 <= @graph.digits_of(group.size, group.use_count) <= 57 } by {
    digits_at_most(group.size + Int(group.use_count < @graph.row_count) - 1, 57)
  }

  if index == @groups.size { @groups.push(Group.empty(@graph)) }
  (width, energy) = @graph.rise(signal, @groups[index])
  @plan.width += width
  @energy += energy
  @plan.group_of[signal] = index
  @groups[index].add(signal, @graph)
}

fn Search.leave(edit self, signal: Size) {
  proved require signal < @plan.group_of.size, @plan.group_of[signal] is not none
  claim never panics
  claim @plan.group_of == (old @plan.group_of).with_item_at(signal, none)
  claim @groups.size == old @groups.size

  index = @plan.group_of[signal].take() else panic("only a signal that's in a group leaves one")
  @groups[index].remove(signal, @graph)
  (width, energy) = @graph.rise(signal, @groups[index])
  @plan.width -= width
  @energy -= energy
}

// Returns the best group for a signal that's in none, or the index for a new one if it clashes with
// them all.
fn Search.cheapest_group(self, signal: Size) -> Size {
  proved require signal < @plan.group_of.size
  claim never panics
  claim result <= @groups.size and @can_join(signal, result)

  var cheapest = @groups.size, least = F64.infinity()
  for index, group in @groups {
    if group.members.has_any(@graph.clashes[signal]) { continue }
    (_, energy) = @graph.rise(signal, group)
    if energy < least { (cheapest, least) = (index, energy) }
  }

  cheapest
}

// Moves a signal to a group, and whatever it clashes with there to the cheapest others. That's all
// undone if the energy rises by more than is allowed.
fn Search.try_move(edit self, signal: Size, to: Size, allowed_rise: F64) {
  proved require signal < @plan.group_of.size, @plan.group_of[signal] is not none, to < @groups.size
  claim never panics
  claim every other, group in @plan.group_of {
    (group is none) == ((old @plan.group_of)[other] is none)
  }

  from = @plan.group_of[signal] else panic("only a signal that's in a group moves")
  clashes = @graph.clashes[signal]
  if to == from or @groups[to].members.count_shared(clashes) > max_evictions { return }

  @evicted = list_shared(@groups[to].members, clashes)
  energy_before = @energy
  @leave(signal)
  @evict()
  @join(signal, to)
  @rehouse_evicted()
  if @energy <= energy_before + allowed_rise { return }

  @evict()
  @leave(signal)
  @return_evicted(to)
  @join(signal, from)
}

// Returns the members that are also in `others`. A group may have thousands, so this works on 64 of
// them at a time.
inline fn list_shared(members: BitSet, others: BitSet) -> List<Size> {
  claim never panics
  claim result.all_distinct(signal => signal)
  claim every signal: Size {
    result.has(signal) == (members.has(signal) and others.has(signal))
  }

  var shared = copy members
  shared.retain_all(others)
  shared.list()
}

// The evicted signals are different ones, and either all have a group or all have none.
spec fn Search.evicted_are(self, placed: Bool) -> Bool {
  @evicted.all_distinct(signal => signal) and every signal in @evicted {
    signal < @plan.group_of.size and (@plan.group_of[signal] is not none) == placed
  }
}

inline fn Search.evict(edit self) {
  proved require @evicted_are(true)
  claim never panics
  claim @groups.size == old @groups.size
  claim every signal, group in @plan.group_of {
    group == if @evicted.has(signal) { none } else { (old @plan.group_of)[signal] }
  }

  for i in 0..@evicted.size {
    invariant every signal, group in @plan.group_of {
      group == if @evicted[..i].has(signal) { none } else { (old @plan.group_of)[signal] }
    }

    @leave(@evicted[i])
  }
}

inline fn Search.rehouse_evicted(edit self) {
  proved require @evicted_are(false)
  claim never panics
  claim @groups.size >= old @groups.size
  claim every signal, group in @plan.group_of {
    if @evicted.has(signal) { group is not none } else { group == (old @plan.group_of)[signal] }
  }

  for i in 0..@evicted.size { @join(@evicted[i], @cheapest_group(@evicted[i])) }
}

inline fn Search.return_evicted(edit self, to: Size) {
  proved require @evicted_are(false), to < @groups.size
  proved require every signal in @evicted { @can_join(signal, to) }
  proved require every a in @evicted {
    every b in @evicted { a == b or not @graph.has_clash(a, b) }
  }

  claim never panics
  claim @groups.size >= old @groups.size
  claim every signal, group in @plan.group_of {
    group == if @evicted.has(signal) { some(to) } else { (old @plan.group_of)[signal] }
  }

  for i in 0..@evicted.size {
    invariant every signal, group in @plan.group_of {
      group == if @evicted[..i].has(signal) { some(to) } else { (old @plan.group_of)[signal] }
    }

    @join(@evicted[i], to)
  }
}
