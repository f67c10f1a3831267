// Lemmas for the proof that the pinned fields and the others give each signal just one place.
part of grouping

// The pinned fields have as many places as there are pinned signals.
proof fn count_pinned(pinned_fields: [List<Size>], signal_count: Size) {
  require are_pinned_once(pinned_fields, signal_count)
  claim pinned_fields.sum(field => Int(field.size))
    == range_list(0, signal_count)
      .count(signal => any field in pinned_fields { is_among(signal, field) })

  if pinned_fields.last() is some(last) {
    count_pinned(pinned_fields[..pinned_fields.size - 1], signal_count)
    count_listed(last, signal_count)
  }
}

proof fn count_listed(signals: [Size], signal_count: Size) {
  require signals.all_distinct(signal => signal), every signal in signals { signal < signal_count }
  claim signals.size == range_list(0, signal_count).count(signal => is_among(signal, signals))

  if signals.last() is some(last) {
    rest = signals[..signals.size - 1]
    count_listed(rest, signal_count)
    count_differs_at(
      range_list(0, signal_count),
      last,
      each => is_among(each, signals),
      each => is_among(each, rest),
    )
  }
}

// The pinned fields and fields for the other signals add up to a grouping.
proof fn pinned_and_grouped(pinned: [Field], grouped: [Field], wide: Microcode) {
  spec others = range_list(0, wide.signal_count)
    .filter(signal => wide.uses(signal) and not wide.is_pinned(signal))

  require can_keep_pins(wide), pinned.size == wide.pinned_fields.size
  require every index, field in pinned {
    field.is_pinned and field.has_idle_code and field.signals == wide.pinned_fields[index]
  }

  require every field in grouped { field.suits(wide.rows) }
  require every signal in others {
    any field in grouped { field.signals.has(signal) }
  }

  require grouped.sum(field => Int(field.signals.size)) == others.size

  claim is_grouping(pinned + grouped, wide)

  count_pinned(wide.pinned_fields, wide.signal_count)
  prove pinned.sum(field => Int(field.signals.size))
    == wide.pinned_fields.sum(field => Int(field.size))
  prove every signal in 0..wide.signal_count {
    not wide.is_pinned(signal) or any field in pinned { field.signals.has(signal) }
  }

  prove every signal in 0..wide.signal_count {
    wide.is_pinned(signal) or not wide.uses(signal) or others.has(signal)
  }
}
