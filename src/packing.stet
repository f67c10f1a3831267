// Packs microcode: groups its signals into fields, and chooses what goes in the second table.
import ./chips { Chip }
import ./columns { Column, are_columns_of, are_countable, columns_of }
import ./fields {
  Field, are_exclusive, beats_every_cut, can_keep_pins, grouping_is_no_wider, is_grouping,
  keeps_pins, total_digits,
}
import ./grouping
import ./microcode { Microcode }
import ./sharing
import ./store { Store, is_same_row, pinned_codes_fit }

pub fn pack(wide: Microcode) -> Store {
  // This is `is_countable`, which only proofs can call.
  require (wide.rows.size + 1) * (wide.signal_count + 256) <= 1 << 55
  proved require wide.is_valid(), can_keep_pins(wide)
  claim never panics
  claim terminates
  claim result.stands_for(wide)
  claim keeps_pins(result.fields, wide) and result.fits_decoders(wide)
  claim result.first.word_count == wide.rows.size
  claim every address, row in wide.rows { is_same_row(result.expand(address), row) }
  claim every opcode, address in wide.dispatch_table { result.dispatch.word(opcode) == address }
  claim every field in result.fields { are_exclusive(field.signals, wide.rows) }
  claim beats_every_cut(result.fields, wide)
  claim if result.has_second_level() { result.bit_count() < result.one_level_bit_count() }

  // That size is worked out here from the microcode and its fields, and not from the store. It's
  // also the size of the store that's built when there's no second level.
  spec one_level_size = wide.size_with(total_digits(result.fields))
  claim is_grouping(result.fields, wide) and result.is_sized_for(wide)
  claim result.one_level_bit_count() == one_level_size
  claim if not result.has_second_level() { result.bit_count() == one_level_size }

  // Packing never makes the store larger.
  claim result.bit_count() <= wide.size_with(wide.signal_count)

  fields = grouping.group_signals(wide)
  proof grouping_is_no_wider(fields, wide)
  columns = columns_of(wide, fields)
  for_bits = sharing.choose_columns(columns, fields.size, wide.rows.size)
  packed = smallest_from(wide, fields, columns, for_bits)
  packed.check_against(wide)
  packed
}

// Returns the store for this choice, or for a better one if a second look finds any. It has just
// one level if neither saves bits.
fn smallest_from(wide: Microcode, fields: [Field], columns: [Column], is_moved: [Bool]) -> Store {
  proved require wide.is_valid(), is_grouping(fields, wide), are_columns_of(columns, wide, fields)
  proved require are_countable(columns, wide.rows.size), is_moved.size == columns.size
  claim never panics
  claim result.stands_for(wide) and result.fields == fields and result.is_sized_for(wide)
  claim not result.has_second_level() or result.bit_count() < result.one_level_bit_count()

  packed = Store.new(wide, fields, columns, sharing.improve(columns, wide.rows.size, is_moved))
  if packed.bit_count() < packed.one_level_bit_count() { return packed }
  Store.new(wide, fields, columns, List.filled(columns.size, false))
}

// Packs into the same fields as `pack`, but for the fewest chips and then the fewest bits.
pub fn pack_for(wide: Microcode, chip: Chip) -> Store {
  require (wide.rows.size + 1) * (wide.signal_count + 256) <= 1 << 55
  proved require wide.is_valid(), can_keep_pins(wide)
  claim never panics
  claim terminates
  claim result.stands_for(wide)
  claim keeps_pins(result.fields, wide) and result.fits_decoders(wide)
  claim every address, row in wide.rows { is_same_row(result.expand(address), row) }
  claim every opcode, address in wide.dispatch_table { result.dispatch.word(opcode) == address }
  claim result.fields == pack(wide).fields

  spec signal_width = total_digits(result.fields)
  claim result.one_level_bit_count() == wide.size_with(signal_width)
  claim if result.has_second_level() {
    result.chip_count(chip) < wide.chips_with(signal_width, chip)
      and result.bit_count() < wide.size_with(signal_width)
  } else {
    result.chip_count(chip) == wide.chips_with(signal_width, chip)
      and result.bit_count() == wide.size_with(signal_width)
  }

  // Naming a chip never means buying more of them, and the store is still never larger.
  claim result.chip_count(chip) <= pack(wide).chip_count(chip)
  claim result.chip_count(chip) <= wide.chips_with(wide.signal_count, chip)
  claim result.bit_count() <= wide.size_with(wide.signal_count)

  fields = grouping.group_signals(wide)
  proof {
    grouping_is_no_wider(fields, wide)
    rest = wide.successor_width()
    chips.narrower_needs_no_more(
      chip,
      wide.rows.size,
      total_digits(fields) + rest,
      wide.signal_count + rest,
    )
  }

  prove wide.size_with(total_digits(fields)) <= wide.size_with(wide.signal_count)
  columns = columns_of(wide, fields)
  for_bits = sharing.choose_columns(columns, fields.size, wide.rows.size)
  for_chips = sharing.choose_columns(columns, fields.size, wide.rows.size, chip)
  usual = smallest_from(wide, fields, columns, for_bits)
  prove identical(usual, pack(wide))
  improved = sharing.improve(columns, wide.rows.size, for_chips, chip)

  // A search for chips may miss the layout for bits, so that's a candidate too. The earlier one
  // wins a tie, so a second look never changes a machine's wiring for nothing.
  var packed = Store.new(wide, fields, columns, List.filled(columns.size, false))
  packed = better_of(packed, Store.new(wide, fields, columns, for_bits), chip)
  packed = better_of(packed, Store.new(wide, fields, columns, for_chips), chip)
  packed = better_of(packed, usual, chip)
  packed = better_of(packed, Store.new(wide, fields, columns, improved), chip)
  packed.check_against(wide)
  proof pinned_codes_fit(packed, wide)
  packed
}

// Returns the candidate if it saves both chips and bits over one level, and costs less than `best`.
fn better_of(take best: Store, take candidate: Store, chip: Chip) -> Store {
  chip_count = candidate.chip_count(chip)
  bit_count = candidate.bit_count()
  saves_both = chip_count < candidate.one_level_chip_count(chip)
    and bit_count < candidate.one_level_bit_count()
  if saves_both and (chip_count, bit_count) < (best.chip_count(chip), best.bit_count()) {
    candidate
  } else {
    best
  }
}
