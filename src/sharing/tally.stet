// Keeps count of the second table's words, while a search moves columns in and out of it.
part of sharing

// A row's hash is a sum over its moved columns, so that moving one doesn't read the others. A
// collision could only lead to a worse choice, since placing the columns compares whole words.
type Tally {
  columns: [Column],
  multipliers: List<u64>,  // One for each column.
  is_moved: List<Bool>,
  hashes: List<u64>,  // One for each row.
  seen: List<u64>,    // A hash table for counting them, in which 0 is an empty place.
}
  claim are_countable(@columns, @hashes.size)
  claim @multipliers.size == @columns.size and @is_moved.size == @columns.size
  claim @seen.size > @hashes.size and @seen.size.is_power_of_two()

fn Tally.new(columns: [Column], row_count: Size, edit rng: random.Rng) -> Tally {
  from columns
  proved require are_countable(columns, row_count)
  claim never panics
  claim result.columns.size == columns.size

  // Hashes start odd and multipliers are even, so no hash is ever 0.
  Tally {
    columns,
    multipliers: columns.map(_ => (rng.next() <<% 2) | 2),
    is_moved: List.filled(columns.size, false),
    hashes: List.filled(row_count, u64(1)),
    seen: List.filled(4 << width_for(row_count), u64(0)),
  }
}

spec fn Tally.moved_count(self) -> Int { @is_moved.count(is_moved => is_moved) }

fn Tally.toggle(edit self, index: Size) {
  require index < @columns.size
  claim never panics
  claim @is_moved == (old @is_moved).with_item_at(index, not (old @is_moved)[index])

  multiplier = if @is_moved[index] { u64(0) -% @multipliers[index] } else { @multipliers[index] }
  for row, value in @columns[index].values {
    @hashes[row] = @hashes[row] +% u64(value) *% multiplier
  }

  @is_moved[index] = not @is_moved[index]
}

fn Tally.toggle_all(edit self, chosen: [Bool]) {
  require chosen.size == @columns.size
  claim never panics

  for index, is_chosen in chosen {
    if is_chosen { @toggle(index) }
  }
}

fn Tally.split(edit self) -> Split {
  claim never panics

  word_count = count_distinct(@hashes, edit @seen)
  Split.of(@columns, @hashes.size, word_count, index => @is_moved[index])
}

fn count_distinct(hashes: [u64], edit seen: [u64]) -> Size {
  require seen.size > hashes.size, seen.size.is_power_of_two()
  claim never panics
  claim result <= hashes.size

  seen.fill(0)
  var count = 0
  for done, hash in hashes {
    invariant 0 <= count <= done and seen.count(place => place == 0) >= seen.size - done

    // There's always an empty place, and each probe gets nearer to it.
    spec empty = seen.find_where(place => place == 0) else 0
    var at = first_place(hash, seen.size)
    while seen[at] != hash and seen[at] != 0 {
      invariant at < seen.size
      decreases if at <= empty { empty - at } else { empty + seen.size - at }

      at = (at + 1) & (seen.size - 1)
    }

    count += Int(seen[at] == 0)
    seen[at] = hash
  }

  count
}

inline fn first_place(hash: u64, place_count: Size) -> Size {
  require place_count > 0
  claim never panics
  claim result < place_count

  mixed = hash *% 0x9e37_79b9_7f4a_7c15
  prove Int(mixed) * place_count < (1 << 64) * place_count
  Int(mixed.mul_high(u64(place_count)))
}
