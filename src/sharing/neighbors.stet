// Finds columns that repeat together among many that don't.
//
// There nearly every choice makes all of the words differ, so a climb can't tell which way to go.
// But the row that's most like another tends to share its word, and so to agree in those columns.
part of sharing

const neighbor_effort = 1 << 27  // The values that it may compare, in about a tenth of a second.

// Moves the columns in the order of how often neighbors agree in them, and climbs from the best
// choice along the way.
pub fn climb_from_neighbors(columns: [Column], row_count: Size, chip: Chip?) -> Choice {
  proved require are_countable(columns, row_count)
  claim never panics
  claim result.is_moved.size == columns.size

  pairs = neighbors(columns, row_count)
  votes = columns.map(column => pairs.count(((a, b)) => column.values[a] == column.values[b]))
  order = List<Size>.filled_by(columns.size, index => index).sorted_by(index => -votes[index])

  var rng = random.new(0)
  var tally = Tally.new(columns, row_count, edit rng)
  var best = Choice { is_moved: copy tally.is_moved, cost: tally.split().cost(chip) }
  for index in order {
    tally.toggle(index)
    cost = tally.split().cost(chip)
    if cost < best.cost { best = Choice { is_moved: tally.is_moved, cost } }
  }

  climb(columns, row_count, chip, best.is_moved, edit rng)
}

// Pairs as many rows as the effort allows, evenly spread, each with its nearest.
fn neighbors(columns: [Column], row_count: Size) -> List<(Size, Size)> {
  proved require are_countable(columns, row_count)
  claim never panics
  claim every pair in result { pair.0 < row_count and pair.1 < row_count }

  count = min(row_count, neighbor_effort / (row_count + 1) / (columns.size + 1))
  List.filled_by(count, at => {
    row = at * row_count / count
    (row, nearest_row(columns, row_count, row))
  })
}

// Returns the row that differs from this one in the fewest columns. A copy of it agrees in them
// all, which tells nothing, so those come last.
fn nearest_row(columns: [Column], row_count: Size, row: Size) -> Size {
  proved require are_countable(columns, row_count), row < row_count
  claim never panics
  claim result < row_count

  var distances = List.filled(row_count, 0)
  for done, column in columns {
    invariant every distance in distances { distance <= done }

    own = column.values[row]
    for other, value in column.values { distances[other] += Int(value != own) }
  }

  distances.find_min_by(distance => (distance == 0, distance))
    else panic("there's at least one row")
}
