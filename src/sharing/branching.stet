// Looks for a choice that only just fits its chips, which a climb can miss.
part of sharing

const branching_effort = 1 << 27  // The rows and columns that it may look at, in about a second.

// Goes through the choices that may beat the best so far, until there are no more or its effort is
// spent. Returns `best` unless it finds one that costs less.
pub fn branch_and_bound(
  columns: [Column],
  row_count: Size,
  chip: Chip,
  take best: Choice,
) -> Choice {
  proved require are_countable(columns, row_count), best.is_moved.size == columns.size
  claim never panics
  claim result.is_moved.size == columns.size

  // Wide columns add the most words, so trying them first rules choices out soonest.
  order = List<Size>
    .filled_by(columns.size, index => index)
    .filter(index => columns[index].width > 0)
    .sorted_by(index => -columns[index].width)

  var rng = random.new(0)
  var tally = Tally.new(columns, row_count, edit rng)
  var moved = List<Size>(), next = 0  // These are places in `order`.
  for _ in 0..branching_effort / (row_count + columns.size + 1) {
    invariant tally.columns.size == columns.size and best.is_moved.size == columns.size
    invariant 0 <= next <= order.size and every place in moved { place < order.size }

    if next == order.size {
      next = moved.pop() else break
      tally.toggle(order[next])
    } else {
      tally.toggle(order[next])
      split = tally.split()
      cost = split.cost(chip)
      if cost < best.cost { best = Choice { is_moved: tally.is_moved, cost } }

      kept_width = order[..next].sum(index => if tally.is_moved[index] {
        0
      } else {
        Int(columns[index].width)
      })

      if split.may_beat(best.cost, kept_width, chip) {
        moved.push(next)
      } else {
        tally.toggle(order[next])
      }
    }

    next += 1
  }

  best
}

// Returns false if moving more can't cost less than `limit`, even if that adds no words, given that
// `kept_width` bits stay. It then never pays to keep a whole slice more than those.
fn Split.may_beat(self, limit: Cost, kept_width: Size, chip: Chip) -> Bool {
  claim never panics

  most = @row_width - kept_width
  for moved_width in max(@moved_width, most - chip.word_width + 1)..=most {
    split = Split { ..self, moved_width }
    if split.cost(chip) < limit { return true }
  }

  false
}
