import ./microcode { Row }
import ./samples { lettered, scattered }

fn total_width(wide: Microcode) -> Int { group_signals(wide).sum(field => Int(field.width())) }

test "signals that never meet share a field, and one that's never used has none" {
  expect group_signals(lettered("ae b c -")).map(field => field.signals.size).sorted() == [1, 3]
  expect group_signals(lettered("a c d -")) == [Field { signals: [0, 2, 3], has_idle_code: true }]
}

test "signals that all meet get a bit each" { expect total_width(lettered("abcd -")) == 4 }

test "microcode with no signals, or no rows, has no fields" {
  expect group_signals(lettered(each("", "- -"))).is_empty()
}

test "pinned fields come first, with all of their codes, and nothing joins them" {
  // Left alone, a, b and d would share a field, e would take no bits, and c would have no code.
  wide = Microcode { ..lettered("ae be de"), pinned_fields: [[4], [3, 2]] }
  expect group_signals(wide) == [
    Field { signals: [4], has_idle_code: true, is_pinned: true },
    Field { signals: [3, 2], has_idle_code: true, is_pinned: true },
    Field { signals: [0, 1], has_idle_code: true },
  ]
}

test "the other signals are grouped as if the pinned ones didn't exist" {
  var wide = scattered(each(0..5), 30, 24, 0.15)
  var without = copy wide
  for signal in 0..24 by 3 {
    wide.pinned_fields.push([signal])
    for edit row in without.rows { row.signals.remove(signal) }
  }

  expect group_signals(wide)[8..] == group_signals(without)
}

// Tries every way to add the signals from `signal` on to these groups, each of which is a mask.
fn narrowest(rows: [u64], signal: Int, signal_count: Int, groups: [u64]) -> Int {
  if signal == signal_count {
    return groups.sum(group => {
      code_count = Set.of(rows.map(row => row & group)).size
      u64(code_count - 1).bit_width()
    })
  }

  bit = u64(1) << signal
  var least = narrowest(rows, signal + 1, signal_count, groups.list() + [bit])
  for index, group in groups {
    if rows.any(row => (row & (group | bit)).count_ones() > 1) { continue }
    var joined = groups.list()
    joined[index] |= bit
    least = min(least, narrowest(rows, signal + 1, signal_count, joined))
  }

  least
}

test "finds the narrowest fields for small microcode" {
  wide = scattered(each(0..20), 10, 9, each(0.15, 0.3))
  masks = wide.rows.map(row => row.signals.list().sum(signal => u64(1) << signal))
  expect total_width(wide) == narrowest(masks, 0, 9, [])
}

// The rows are too few to show which signals belong together, so placing them greedily falls short.
test "does as well as the fields that the rows were made from" {
  var rng = random.new(each(0..3)), names = List<Size>.filled_by(8 * 7, signal => signal)
  rng.shuffle(edit names)
  rows = List.filled_by(60, _ => {
    var signals = BitSet.new()
    for field in names.chunks(7) {
      if rng.chance(0.7) { signals.add(field[rng.below(7)]) }
    }

    Row { signals, successor: :next }
  })

  expect total_width(Microcode { signal_count: 8 * 7, rows, dispatch_table: [] }) <= 8 * 3
}
