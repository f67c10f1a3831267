// Describes a packed store, in enough detail to wire it up.
import unicode
import ./chips { Chip }
import ./chipset
import ./columns { Role }
import ./fields { Field }
import ./machine { Machine }
import ./microcode
import ./placing { Level }
import ./rom { Rom, Slot }
import ./store { Store }

// Says what each bit of each table means.
pub fn layout(machine: Machine, packed: Store, chip: Chip? = none) -> Text {
  var text = heading("First table", packed.first) + column_lines(machine, packed, :first)
  if packed.has_second_level() {
    text += "\n" + heading("Second table", packed.second) + column_lines(machine, packed, :second)
  } else {
    saving = if chip is none { "bits" } else { "both chips and bits" }
    text.add("\nThere's no second table, since none was found that saves {saving}.\n")
  }

  if machine.opcode_part is some(part) {
    text += "\n" + heading("Dispatch table", packed.dispatch)
    text.add("  the first row for each value of {machine.datapath.parts[part].name}\n")
  }

  var unused = List<Text>()
  for signal, count in machine.microcode.use_counts() {
    if count == 0 { unused.push(machine.datapath.signals[signal].name) }
  }

  if not unused.is_empty() { text.add("\nNever on: {unused.join(" ")}\n") }
  text
}

fn heading(title: Str, table: Rom) -> Text {
  words = table.word_count.with_noun("word", "words")
  "{title}: {words} of {table.word_width.with_noun("bit", "bits")}\n"
}

fn column_lines(machine: Machine, packed: Store, level: Level) -> Text {
  var lines = List<List<Text>>()
  for role in columns.roles(packed.fields.size) {
    place = packed.place(role)
    if place.level != level { continue }
    (kind, meaning) = describe_column(machine, packed, role)
    lines.push(["  {bit_range(place.slot)}", kind, meaning])
  }

  if level is :first and packed.has_second_level() {
    lines.push(["  {bit_range(packed.pointer)}", "pointer", "a word of the second table"])
  }

  unicode.format_table(lines, [])
}

fn bit_range(slot: Slot) -> Text {
  match slot.width {
    0 => "no bits"
    1 => "bit {slot.offset}"
    else => "bits {slot.offset}-{slot.end() - 1}"
  }
}

// Returns what kind of column it is, and what its codes mean.
fn describe_column(machine: Machine, packed: Store, role: Role) -> (Text, Text) {
  match role {
    :field(number) => {
      field = packed.fields[number]
      (if field.is_pinned { "pinned" } else { "field" }, field_codes(machine, field))
    }
    :step => ("step", step_codes(machine))
    :target => ("target", "the row that goto and if lead to")
  }
}

fn field_codes(machine: Machine, field: Field) -> Text {
  codes = List.filled_by(field.code_count(), code => {
    if field.decode(code) is some(signal) {
      "{code}={machine.datapath.signals[signal].name}"
    } else {
      "{code}=(none)"
    }
  })

  codes.join(" ")
}

fn step_codes(machine: Machine) -> Text {
  steps = Set.of(machine.microcode.steps()).keys().sorted()
  steps.map(step => "{step}={step_name(machine, step)}").join(" ")
}

fn step_name(machine: Machine, step: Size) -> Text {
  match microcode.Successor.of(step, 0) {
    :next => "next"
    :goto(_) => "goto"
    :dispatch => "dispatch"
    :branch(condition, _) => "if({machine.datapath.parts[machine.conditions[condition]].name})"
  }
}

// Compares the sizes of the versions, table by table.
pub fn sizes(machine: Machine, packed: Store, chip: Chip? = none) -> Text {
  wide = machine.microcode
  dispatch = if machine.opcode_part is none { "" } else { " + {shape(packed.dispatch)}" }
  var lines: List<List<Text>> = [
    ["Version", "Words x width", "Bits"],
    ["wide", "{wide.rows.size} x {wide.row_width()}{dispatch}", wide.bit_count().with_commas()],
    [
      "one level",
      "{packed.first.word_count} x {packed.one_level_width()}{dispatch}",
      packed.one_level_bit_count().with_commas(),
    ],
  ]

  if packed.has_second_level() {
    tables = "{shape(packed.first)} + {shape(packed.second)}{dispatch}"
    lines.push(["two levels", tables, packed.bit_count().with_commas()])
  }

  if chip is some(kind) {
    lines[0].push("Chips")
    lines[1].push(packed.one_level_chip_count(kind, wide.row_width()).with_commas())
    lines[2].push(packed.one_level_chip_count(kind, packed.one_level_width()).with_commas())
    if packed.has_second_level() { lines[3].push(packed.chip_count(kind).with_commas()) }
  }

  saved = wide.bit_count() - packed.bit_count()
  percent = (100.0 * F64(saved) / F64(wide.bit_count())).to_fixed(1)
  unicode.format_table(lines, [:left, :left, :right, :right])
    + "Saved {saved.with_commas()} of {wide.bit_count().with_commas()} bits ({percent}%).\n"
}

fn shape(table: Rom) -> Text { "{table.word_count} x {table.word_width}" }

// Says how many chips to buy, and what each one holds.
pub fn chip_list(packed: Store, chip: Chip) -> Text {
  sockets = chipset.sockets(packed, chip)
  var text = "Chips to buy: {sockets.size.with_commas()} of {chip.word_count} x {chip.word_width}\n"
  for socket in sockets {
    piece = socket.piece
    words = "{piece.first_word}-{piece.first_word + piece.word_count - 1}"
    bits = "{piece.slot.offset}-{piece.slot.end() - 1}"
    sum = chips.checksum(socket.image(packed, chip))
    text.add("{socket.name()}: words {words}, bits {bits}, sum {sum.hex(4)}\n")
  }

  text
}

// Lists every word that has to be programmed, with bit 0 on the right.
pub fn contents(packed: Store) -> Text {
  var text = ""
  tables = [("first", packed.first), ("second", packed.second), ("dispatch", packed.dispatch)]
  for (name, table) in tables {
    if table.word_width == 0 { continue }
    digits = "{table.word_count - 1}".size
    for address in 0..table.word_count {
      text.add("{name} {address.zero_pad(digits)} {table.binary(address)}\n")
    }
  }

  text
}
