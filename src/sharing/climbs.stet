// Hill climbs, which improve a choice one column at a time.
part of sharing

const climb_count = 48

// Returns the best choice that several climbs found, or the earliest of those that tie. The first
// starts with every column moved, the second with just the first `field_count`, and the rest at
// random.
pub fn best_climb(columns: [Column], field_count: Size, row_count: Size, chip: Chip?) -> Choice {
  proved require are_countable(columns, row_count)
  claim never panics
  claim result.is_moved.size == columns.size

  choices = parallel.filled_by(climb_count, seed => {
    var rng = random.new(seed)
    chance = rng.float()
    start = List.filled_by(columns.size, index => match seed {
      0 => true
      1 => index < field_count
      else => rng.chance(chance)
    })

    climb(columns, row_count, chip, start, edit rng)
  })

  choices.min_by(choice => choice.cost) else panic("there's at least one climb")
}

// Moves one column at a time, either way, for as long as that helps. A column also comes back if
// that makes no difference, since otherwise a climb would be stuck wherever all the words differ.
fn climb(
  columns: [Column],
  row_count: Size,
  chip: Chip?,
  start: [Bool],
  edit rng: random.Rng,
) -> Choice {
  proved require are_countable(columns, row_count), start.size == columns.size
  claim never panics
  claim result.is_moved.size == columns.size

  var tally = Tally.new(columns, row_count, edit rng)
  tally.toggle_all(start)

  var order = List<Size>.filled_by(columns.size, index => index)
  var least = tally.split().cost(chip), is_settled = false
  while not is_settled {
    invariant tally.columns.size == columns.size and every index in order { index < columns.size }
    decreases (least.0, least.1, tally.moved_count(), Int(not is_settled))

    spec (least_before, moved_before) = (least, tally.moved_count())
    is_settled = true
    rng.shuffle(edit order)
    for index in order {
      invariant least <= least_before and tally.columns.size == columns.size
      invariant least < least_before
        or tally.moved_count() < moved_before
        or (is_settled and tally.moved_count() == moved_before)

      tally.toggle(index)
      cost = tally.split().cost(chip)
      if cost < least or (cost == least and not tally.is_moved[index]) {
        (least, is_settled) = (cost, false)
      } else {
        tally.toggle(index)
      }
    }
  }

  Choice { is_moved: tally.is_moved, cost: least }
}
