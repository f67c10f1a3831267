// Packs microcode: groups its signals into fields, and chooses what goes in the second table.
// `Packer.candidates` says which searches run for that, in what order, and which wins a tie.
import ./chips { Chip }
import ./columns { Column, are_columns_of, are_countable, columns_of }
import ./fields {
  Field, are_exclusive, beats_every_cut, can_keep_pins, grouping_is_no_wider, is_grouping,
  keeps_pins, total_digits,
}
import ./grouping
import ./microcode { Microcode }
import ./sharing { Choice }
import ./store { Store, is_same_row, pinned_codes_fit }

pub fn pack(wide: Microcode) -> Store {
  // This is `is_countable`, which only proofs can call.
  require (wide.rows.size + 1) * (wide.signal_count + 256) <= 1 << 55
  proved require wide.is_valid(), can_keep_pins(wide)
  claim never panics
  claim terminates
  claim result.stands_for(wide)
  claim keeps_pins(result.fields, wide) and result.fits_decoders(wide)
  claim result.first.word_count == wide.rows.size
  claim every address, row in wide.rows { is_same_row(result.expand(address), row) }
  claim every opcode, address in wide.dispatch_table { result.dispatch.word(opcode) == address }
  claim every field in result.fields { are_exclusive(field.signals, wide.rows) }
  claim beats_every_cut(result.fields, wide)
  claim if result.has_second_level() { result.bit_count() < result.one_level_bit_count() }

  // That size is worked out here from the microcode and its fields, and not from the store. It's
  // also the size of the store that's built when there's no second level.
  spec one_level_size = wide.size_with(total_digits(result.fields))
  claim is_grouping(result.fields, wide) and result.is_sized_for(wide)
  claim result.one_level_bit_count() == one_level_size
  claim if not result.has_second_level() { result.bit_count() == one_level_size }

  // Packing never makes the store larger.
  claim result.bit_count() <= wide.size_with(wide.signal_count)

  packer = Packer.new(wide)
  packer.cheapest(packer.candidates(none), none)
}

// Packs into the same fields as `pack`, but for the fewest chips and then the fewest bits.
pub fn pack_for(wide: Microcode, chip: Chip) -> Store {
  require (wide.rows.size + 1) * (wide.signal_count + 256) <= 1 << 55
  proved require wide.is_valid(), can_keep_pins(wide)
  claim never panics
  claim terminates
  claim result.stands_for(wide)
  claim keeps_pins(result.fields, wide) and result.fits_decoders(wide)
  claim every address, row in wide.rows { is_same_row(result.expand(address), row) }
  claim every opcode, address in wide.dispatch_table { result.dispatch.word(opcode) == address }
  claim result.fields == pack(wide).fields

  spec signal_width = total_digits(result.fields)
  claim result.one_level_bit_count() == wide.size_with(signal_width)
  claim if result.has_second_level() {
    result.chip_count(chip) < wide.chips_with(signal_width, chip)
      and result.bit_count() < wide.size_with(signal_width)
  } else {
    result.chip_count(chip) == wide.chips_with(signal_width, chip)
      and result.bit_count() == wide.size_with(signal_width)
  }

  // Naming a chip never means buying more of them, and the store is still never larger.
  claim result.chip_count(chip) <= pack(wide).chip_count(chip)
  claim result.chip_count(chip) <= wide.chips_with(wide.signal_count, chip)
  claim result.bit_count() <= wide.size_with(wide.signal_count)

  packer = Packer.new(wide)
  proof {
    rest = wide.successor_width()
    chips.narrower_needs_no_more(
      chip,
      wide.rows.size,
      total_digits(packer.fields) + rest,
      wide.signal_count + rest,
    )
  }

  candidates = packer.candidates(chip)

  // Any second level that `pack` uses is one of these.
  prove identical(pack(wide), packer.cheapest(packer.candidates(none), none))
  prove packer.candidates(none).size == 1
  prove identical(packer.candidates(none)[0], candidates[2])
  prove if pack(wide).has_second_level() {
    any candidate in candidates { identical(pack(wide), candidate) }
  }

  packer.cheapest(candidates, chip)
}

// Microcode whose fields are settled, so that only its second table is left to choose.
type Packer { wide: read Microcode, fields: List<Field>, columns: List<Column> }
  claim @wide.is_valid() and can_keep_pins(@wide)
  claim is_grouping(@fields, @wide) and keeps_pins(@fields, @wide)
  claim are_columns_of(@columns, @wide, @fields) and are_countable(@columns, @wide.rows.size)

fn Packer.new(wide: Microcode) -> Packer {
  proved require wide.is_valid(), wide.is_countable(), can_keep_pins(wide)
  claim never panics
  claim identical(result.wide, wide) and beats_every_cut(result.fields, wide)
  claim every field in result.fields { are_exclusive(field.signals, wide.rows) }
  claim 0 <= total_digits(result.fields) <= wide.signal_count
  claim wide.size_with(total_digits(result.fields)) <= wide.size_with(wide.signal_count)

  fields = grouping.group_signals(wide)
  proof grouping_is_no_wider(fields, wide)  // This is why the store is never larger.
  columns = columns_of(wide, fields)
  Packer { wide, fields, columns }
}

// Runs the searches for a second table, and returns stores for what they found.
//
// One level wins every tie. After that, the earlier store in the list wins, and for bits, the
// climbs win over the last search. A change to this order would rewire machines for nothing.
fn Packer.candidates(self, chip: Chip?) -> List<Store> {
  claim never panics
  claim every candidate in result { @is_packed_in(candidate) }

  climbed_for_bits = @best_climb(none)
  best_for_bits = @store(cheaper_of(climbed_for_bits, @last_search(none)).is_moved)
  kind = chip else return [best_for_bits]

  // The searches for chips may miss a choice that was found for bits, so those are candidates too.
  [
    @store(climbed_for_bits.is_moved),
    @store(sharing.branch_and_bound(@columns, @wide.rows.size, kind, @best_climb(kind)).is_moved),
    best_for_bits,
    @store(@last_search(kind).is_moved),
  ]
}

fn Packer.best_climb(self, chip: Chip?) -> Choice {
  sharing.best_climb(@columns, @fields.size, @wide.rows.size, chip)
}

// Finds the best of all choices for a small store, and for a larger one, some that climbs miss.
fn Packer.last_search(self, chip: Chip?) -> Choice {
  row_count = @wide.rows.size
  if @columns.size <= sharing.max_exact_columns and row_count <= sharing.max_exact_rows {
    sharing.best_of_all(@columns, row_count, chip)
  } else {
    sharing.climb_from_neighbors(@columns, row_count, chip)
  }
}

fn cheaper_of(take earlier: Choice, take later: Choice) -> Choice {
  if later.cost < earlier.cost { later } else { earlier }
}

// Returns the earliest of the cheapest candidates, or one level if none of them saves anything. The
// searches only propose, so this goes by the stores' real sizes.
fn Packer.cheapest(self, candidates: [Store], chip: Chip?) -> Store {
  proved require every candidate in candidates { @is_packed_in(candidate) }
  claim never panics
  claim @is_packed_in(result) and result.fits_decoders(@wide)
  claim every address, row in @wide.rows { is_same_row(result.expand(address), row) }
  claim if result.has_second_level() {
    saves(result, chip) and any candidate in candidates { identical(result, candidate) }
  }

  claim every candidate in candidates {
    not saves(candidate, chip) or cost(result, chip) <= cost(candidate, chip)
  }

  saving = candidates.filter(candidate => saves(candidate, chip))
  packed =
    saving.min_by(candidate => cost(candidate, chip)) else @store(List.filled(@columns.size, false))

  packed.check_against(@wide)
  proof pinned_codes_fit(packed, @wide)
  packed
}

spec fn Packer.is_packed_in(self, packed: Store) -> Bool {
  packed.stands_for(@wide) and packed.fields == @fields and packed.is_sized_for(@wide)
}

fn Packer.store(self, is_moved: [Bool]) -> Store {
  require is_moved.size == @columns.size
  claim @is_packed_in(result)

  Store.new(@wide, @fields, @columns, is_moved)
}

// Returns true if the store takes fewer bits than one level would, and for a chip, fewer chips too.
fn saves(packed: Store, chip: Chip?) -> Bool {
  packed.bit_count() < packed.one_level_bit_count()
    and (chip is not some(kind) or packed.chip_count(kind) < packed.one_level_chip_count(kind))
}

fn cost(packed: Store, chip: Chip?) -> sharing.Cost {
  (if chip is some(kind) { packed.chip_count(kind) } else { 0 }, packed.bit_count())
}
