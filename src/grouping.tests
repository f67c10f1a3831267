import ./microcode { Row }
import ./samples { lettered, scattered }

fn total_width(wide: Microcode) -> Int { group_signals(wide).sum(field => Int(field.width())) }

test "signals that never meet share a field, and one that's never used has none" {
  expect group_signals(lettered("ae b c -")).map(field => field.signals.size).sorted() == [1, 3]
  expect group_signals(lettered("a c d -")) == [Field { signals: [0, 2, 3], has_idle_code: true }]
}

test "signals that all meet get a bit each" { expect total_width(lettered("abcd -")) == 4 }

test "microcode with no signals, or no rows, has no fields" {
  expect group_signals(lettered(each("", "- -"))).is_empty()
}

test "pinned fields come first, with all of their codes, and nothing joins them" {
  // Left alone, a, b and d would share a field, e would take no bits, and c would have no code.
  wide = Microcode { ..lettered("ae be de"), pinned_fields: [[4], [3, 2]] }
  expect group_signals(wide) == [
    Field { signals: [4], has_idle_code: true, is_pinned: true },
    Field { signals: [3, 2], has_idle_code: true, is_pinned: true },
    Field { signals: [0, 1], has_idle_code: true },
  ]
}

test "the other signals are grouped as if the pinned ones didn't exist" {
  var wide = scattered(each(0..5), 30, 24, 0.15)
  var without = copy wide
  for signal in 0..24 by 3 {
    wide.pinned_fields.push([signal])
    for edit row in without.rows { row.signals.remove(signal) }
  }

  expect group_signals(wide)[8..] == group_signals(without)
}

// Tries every way to add the signals from `signal` on to these groups, each of which is a mask.
fn narrowest(rows: [u64], signal: Int, signal_count: Int, groups: [u64]) -> Int {
  if signal == signal_count {
    return groups.sum(group => {
      code_count = Set.of(rows.map(row => row & group)).size
      u64(code_count - 1).bit_width()
    })
  }

  bit = u64(1) << signal
  var least = narrowest(rows, signal + 1, signal_count, groups.list() + [bit])
  for index, group in groups {
    if rows.any(row => (row & (group | bit)).count_ones() > 1) { continue }
    var joined = groups.list()
    joined[index] |= bit
    least = min(least, narrowest(rows, signal + 1, signal_count, joined))
  }

  least
}

test "finds the narrowest fields for small microcode" {
  wide = scattered(each(0..20), 10, 9, each(0.15, 0.3))
  masks = wide.rows.map(row => row.signals.list().sum(signal => u64(1) << signal))
  expect total_width(wide) == narrowest(masks, 0, 9, [])
}

// The rows are too few to show which signals belong together, so placing them greedily falls short.
test "does as well as the fields that the rows were made from" {
  var rng = random.new(each(0..3)), names = List<Size>.filled_by(8 * 7, signal => signal)
  rng.shuffle(edit names)
  rows = List.filled_by(60, _ => {
    var signals = BitSet.new()
    for field in names.chunks(7) {
      if rng.chance(0.7) { signals.add(field[rng.below(7)]) }
    }

    Row { signals, successor: :next }
  })

  expect total_width(Microcode { signal_count: 8 * 7, rows, dispatch_table: [] }) <= 8 * 3
}

// Tries every run that can follow each cut of the signals before it, straight from the rows.
fn best_cut_width(wide: Microcode) -> Int {
  signals = List<Size>.filled_by(wide.signal_count, signal => signal).filter(signal => {
    wide.rows.any(row => row.signals.has(signal))
      and not wide.pinned_fields.any(field => field.has(signal))
  })

  var least = List.filled_by(signals.size + 1, count => count)  // For the first `count` signals.
  for start in 0..signals.size {
    var codes = List.filled(wide.rows.size, 0)
    for end in start + 1..=signals.size {
      users = wide.rows.map(row => row.signals.has(signals[end - 1]))
      if List.filled_by(codes.size, at => users[at] and codes[at] != 0).has(true) { break }
      codes = List.filled_by(codes.size, at => if users[at] { end } else { codes[at] })
      least[end] = min(least[end], least[start] + u64(Set.of(codes).size - 1).bit_width())
    }
  }

  least[signals.size]
}

// The signals are declared set by set, and no row uses two of a set. Among them are others, which
// are pinned or never on. Most sets fill a field's codes, where one misplaced signal costs a bit.
fn declared_in_sets(row_count: Size, edit rng: random.Rng) -> Microcode {
  rows = List.filled(row_count, Row { signals: BitSet.new(), successor: :next })
  var wide = Microcode { signal_count: 0, rows, dispatch_table: [] }
  for _ in 0..rng.between(6, 14) {
    is_always_used = rng.chance(0.15)
    size = if rng.chance(0.2) { rng.between(1, 17) } else { 15 + Int(is_always_used) }
    var members = List<Size>()
    while members.size < size {
      signal = wide.signal_count
      wide.signal_count += 1
      match rng.below(20) {
        0 => {}
        1 => {
          wide.pinned_fields.push([signal])
          for edit row in wide.rows { row.signals.add(signal) }
        }
        else => members.push(signal)
      }
    }

    for edit row in wide.rows {
      if is_always_used or rng.chance(0.4) { row.signals.add(members[rng.below(size)]) }
    }
  }

  wide
}

test "the fields never take more bits than the best cut into runs" {
  var rng = random.new(each(0..12))
  wide = declared_in_sets(each(8, 100, 300, 500), edit rng)
  expect group_signals(wide)[wide.pinned_fields.size..].sum(field => Int(field.width()))
    <= best_cut_width(wide)
}

test "the cut that's made is the best, even where the search does better" (seed: u32) {
  var rng = random.new(seed)
  wide = if rng.chance(0.2) {
    declared_in_sets(rng.between(1, 60), edit rng)
  } else {
    scattered(seed, rng.between(1, 12), rng.between(1, 24), rng.float() * rng.float())
  }

  graph = Graph.of(wide)
  runs = best_cut_below(Int.max_value(), graph, wide) else panic("any cut is below that")
  expect runs.flat_map(run => run.signals) == graph.signals
  expect runs.sum(run => Int(run.width())) == best_cut_width(wide)
}

test "the search's fields stay if the best cut only ties with them" {
  // The runs a, bc and d would take four bits too.
  expect group_signals(lettered("ab cd ad -")).map(field => field.signals) == [[0, 2], [1, 3]]
}
