// Decides which signals share a field.
//
// Finding the narrowest fields is as hard as coloring a graph, so this anneals: it moves a signal
// to another group, finds new groups for any that it clashes with there, and now and then keeps a
// move that made things worse. The search only proposes. `Field.of` decides what may share.
//
// It can miss fields that are plain to see, when the signals are declared field by field. So the
// best cut of the declared order into runs is used instead, if that's narrower.
part grouping/graph, grouping/runs, grouping/search, proofs/grouping, proofs/runs

import bitset { BitSet }
import parallel
import random
import ./fields {
  Field, are_exclusive, are_pinned_once, can_keep_pins, beats_every_cut, is_cut, is_grouping,
  keeps_pins, no_cut_is_below, total_digits, width_of,
}
import ./microcode { Microcode, Row, are_below, is_among }
import ./rom {
  Width, digit_count, digits_at_most, digits_between, more_takes_no_fewer_digits, width_for,
}

// The number of searches is fixed, and so are their seeds, so each run finds the same fields.
const search_count = 4
const moves_per_signal = 2000
const max_group_visits = 100_000_000  // A move may look at every group.
const max_evictions = 3
const first_temperature = 0.1

// Returns the pinned fields, and then fields for all the other signals that some row uses, in the
// order of their first signals.
pub fn group_signals(wide: Microcode) -> List<Field> {
  proved require wide.is_valid(), wide.is_countable(), can_keep_pins(wide)
  claim never panics
  claim every field in result { are_exclusive(field.signals, wide.rows) }
  claim is_grouping(result, wide) and keeps_pins(result, wide)
  claim beats_every_cut(result, wide)

  graph = Graph.of(wide)
  seeds = List.filled_by(search_count, seed => seed)
  plans = parallel.map(seeds, seed => anneal(graph, seed))
  best = plans.min_by(plan => plan.width) else panic("there's at least one search")

  pinned = wide.pinned_fields.map(signals => Field.pinned(signals))
  annealed = fields_of(graph, best.group_of, wide)
  grouped = best_cut_below(annealed.sum(field => Int(field.width())), graph, wide) else annealed
  prove are_fields_for(grouped, graph.signals, wide.rows)
  proof pinned_and_grouped(pinned, grouped, wide)
  pinned + grouped
}

// The fields suit the rows and aren't pinned, and have one place for each of these signals.
spec fn are_fields_for(fields: [Field], signals: [Size], rows: [Row]) -> Bool {
  (every field in fields { field.suits(rows) and not field.is_pinned })
    and (every field in fields {
      every signal in field.signals { signals.has(signal) }
    })
    and (every signal in signals {
      any field in fields { field.signals.has(signal) }
    })
    and fields.sum(field => Int(field.signals.size)) == signals.size
}

// Returns a field for each group.
fn fields_of(graph: Graph, group_of: [Size?], wide: Microcode) -> List<Field> {
  proved require is_solution(group_of, graph),
    every row in wide.rows { are_recorded(row.signals, graph.clashes) }
  claim never panics
  claim are_fields_for(result, graph.signals, wide.rows)

  signals = graph.signals
  var groups = Map<Size?, List<Size>>()
  for at, signal in signals {
    invariant every key, group in groups {
      key is not none
        and group.all_distinct(each => each)
        and every member in group { signals[..at].has(member) and group_of[member] == key }
    }

    invariant groups.entry_list().sum(each => Int(each.value.size)) == at
    invariant every done in signals[..at] {
      groups.get(group_of[done]) is some(group) and group.has(done)
    }

    groups.get_or_insert(group_of[signal], []).push(signal)
  }

  entries = groups.entry_list()
  var found = List<Field>()
  for at, entry in entries {
    invariant found.size == at and every i, field in found {
      field.signals == entries[i].value and field.suits(wide.rows) and not field.is_pinned
    }

    invariant found.sum(field => Int(field.signals.size))
      == entries[..at].sum(each => Int(each.value.size))

    prove every row in wide.rows { entry.value.count(signal => row.signals.has(signal)) <= 1 } by {
      at_most_one(entry.value, row.signals)
    }

    found.push(Field.of(entry.value, wide.rows) else panic("a group's signals never clash"))
  }

  found
}

// The group of each signal that has one, and the total width of the groups' fields.
type Plan { group_of: List<Size?>, width: Int }

// No two signals that clash are in the same group.
spec fn keeps_apart(group_of: [Size?], graph: Graph) -> Bool {
  group_of.size == graph.clashes.size and every a, group in group_of {
    every b in 0..a {
      group is none or group != group_of[b] or not graph.has_clash(a, b)
    }
  }
}

spec fn is_solution(group_of: [Size?], graph: Graph) -> Bool {
  keeps_apart(group_of, graph) and every signal in graph.signals { group_of[signal] is not none }
}

fn anneal(graph: Graph, seed: Int) -> Plan {
  claim never panics
  claim is_solution(result.group_of, graph)

  var rng = random.new(seed), search = Search.new(graph)

  // It starts by placing the signals that clash most, since they have the fewest choices. A clash
  // with a pinned signal rules none out.
  to_place = BitSet.of(graph.signals)
  order = graph.signals.sorted_by(signal => -graph.clashes[signal].count_shared(to_place))
  prove order.all_distinct(signal => signal)
  for at, signal in order {
    invariant every other, group in search.plan.group_of {
      (group is not none) == order[..at].has(other)
    }

    search.join(signal, search.cheapest_group(signal))
  }

  var best = search.plan
  affordable_moves = max_group_visits / max(search.groups.size, 1)
  move_count = min(moves_per_signal * graph.signals.size, affordable_moves)
  for move in 0..move_count {
    invariant is_solution(search.plan.group_of, graph) and is_solution(best.group_of, graph)

    signal = graph.signals[rng.below(graph.signals.size)]
    temperature = first_temperature * F64(move_count - move) / F64(move_count)
    allowed_rise = -temperature * (1.0 - rng.float()).ln()
    search.try_move(signal, rng.below(search.groups.size), allowed_rise)
    if search.plan.width < best.width { best = search.plan }
  }

  best
}
