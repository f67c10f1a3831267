// Describes a packed store, in enough detail to wire it up.
import unicode
import ./chips { Chip }
import ./chipset
import ./columns { Role }
import ./fields { Field }
import ./machine { Machine }
import ./microcode
import ./placing { Level }
import ./rom { Rom, Slot }
import ./store { Store, Table }

// Gives the layout and the sizes, and for a chip, the list of those to buy.
pub fn summary(machine: Machine, packed: Store, chip: Chip?) -> Text {
  text = "{layout(machine, packed, chip)}\n{sizes(machine, packed, chip)}"
  if chip is some(kind) { "{text}\n{chip_list(packed, kind)}" } else { text }
}

// Says what each bit of each table means.
pub fn layout(machine: Machine, packed: Store, chip: Chip? = none) -> Text {
  var text = heading("First table", packed.first) + column_lines(machine, packed, :first)
  if packed.has_second_level() {
    text += "\n" + heading("Second table", packed.second) + column_lines(machine, packed, :second)
  } else {
    saving = if chip is none { "bits" } else { "both chips and bits" }
    text.add("\nThere's no second table, since none was found that saves {saving}.\n")
  }

  if machine.opcode_part is some(part) {
    text += "\n" + heading("Dispatch table", packed.dispatch)
    text.add("  the first row for each value of {machine.datapath.parts[part].name}\n")
  }

  var unused = List<Text>()
  for signal, count in machine.microcode.use_counts() {
    if count == 0 { unused.push(machine.datapath.signals[signal].name) }
  }

  if not unused.is_empty() { text.add("\nNever on: {unused.join(" ")}\n") }
  text
}

fn heading(title: Str, table: Rom) -> Text {
  words = table.word_count.with_noun("word", "words")
  "{title}: {words} of {table.word_width.with_noun("bit", "bits")}\n"
}

fn column_lines(machine: Machine, packed: Store, level: Level) -> Text {
  var lines = List<List<Text>>()
  for role in columns.roles(packed.fields.size) {
    place = packed.place(role)
    if place.level != level { continue }
    (kind, meaning) = describe_column(machine, packed, role)
    lines.push(["  {bit_range(place.slot)}", kind, meaning])
  }

  if level is :first and packed.has_second_level() {
    lines.push(["  {bit_range(packed.pointer)}", "pointer", "a word of the second table"])
  }

  unicode.format_table(lines, [])
}

fn bit_range(slot: Slot) -> Text {
  match slot.width {
    0 => "no bits"
    1 => "bit {slot.offset}"
    else => "bits {slot.offset}-{slot.end() - 1}"
  }
}

// Returns what kind of column it is, and what its codes mean.
fn describe_column(machine: Machine, packed: Store, role: Role) -> (Text, Text) {
  match role {
    :field(number) => {
      field = packed.fields[number]
      (if field.is_pinned { "pinned" } else { "field" }, field_codes(machine, field))
    }
    :step => ("step", step_codes(machine))
    :target => ("target", "the row that goto and if lead to")
  }
}

fn field_codes(machine: Machine, field: Field) -> Text {
  codes = List.filled_by(field.code_count(), code => {
    if field.decode(code) is some(signal) {
      "{code}={machine.datapath.signals[signal].name}"
    } else {
      "{code}=(none)"
    }
  })

  codes.join(" ")
}

fn step_codes(machine: Machine) -> Text {
  steps = Set.of(machine.microcode.steps()).keys().sorted()
  steps.map(step => "{step}={step_name(machine, step)}").join(" ")
}

fn step_name(machine: Machine, step: Size) -> Text {
  match microcode.Successor.of(step, 0) {
    :next => "next"
    :goto(_) => "goto"
    :dispatch => "dispatch"
    :branch(condition, _) => "if({machine.datapath.parts[machine.conditions[condition]].name})"
  }
}

// One way to store the microcode. It has a count of chips only if a chip was named.
type Version { name: Text, shapes: Text, bit_count: Size, chip_count: Size? }

// The wide version is the first.
fn versions(machine: Machine, packed: Store, chip: Chip?) -> List<Version> {
  microcode = machine.microcode
  dispatch = if machine.opcode_part is none { "" } else { " + {shape(packed.dispatch)}" }
  wide = Version {
    name: "wide",
    shapes: "{microcode.rows.size} x {microcode.row_width()}{dispatch}",
    bit_count: microcode.bit_count(),
    chip_count: chip.map(kind => microcode.chip_count(kind)),
  }

  one_level = Version {
    name: "one level",
    shapes: "{packed.first.word_count} x {packed.one_level_width()}{dispatch}",
    bit_count: packed.one_level_bit_count(),
    chip_count: chip.map(kind => packed.one_level_chip_count(kind)),
  }

  if not packed.has_second_level() { return [wide, one_level] }

  two_levels = Version {
    name: "two levels",
    shapes: "{shape(packed.first)} + {shape(packed.second)}{dispatch}",
    bit_count: packed.bit_count(),
    chip_count: chip.map(kind => packed.chip_count(kind)),
  }

  [wide, one_level, two_levels]
}

fn titles(chip: Chip?) -> List<Text> {
  always: List<Text> = ["Version", "Words x width", "Bits"]
  if chip is none { always } else { always + ["Chips"] }
}

fn Version.cells(self) -> List<Text> {
  var cells: List<Text> = [@name, @shapes, @bit_count.with_commas()]
  if @chip_count is some(count) { cells.push(count.with_commas()) }
  cells
}

// Compares the sizes of the versions, table by table.
pub fn sizes(machine: Machine, packed: Store, chip: Chip? = none) -> Text {
  listed = versions(machine, packed, chip)
  lines = [titles(chip)] + listed.map(version => version.cells())

  wide_count = listed[0].bit_count
  saved = wide_count - packed.bit_count()
  percent = (100.0 * F64(saved) / F64(wide_count)).to_fixed(1)
  unicode.format_table(lines, [:left, :left, :right, :right])
    + "Saved {saved.with_commas()} of {wide_count.with_commas()} bits ({percent}%).\n"
}

fn shape(table: Rom) -> Text { "{table.word_count} x {table.word_width}" }

// Says how many chips to buy, and what each one holds.
pub fn chip_list(packed: Store, chip: Chip) -> Text {
  sockets = chipset.sockets(packed, chip)
  var text = "Chips to buy: {sockets.size.with_commas()} of {chip.word_count} x {chip.word_width}\n"
  for socket in sockets {
    piece = socket.piece
    words = "{piece.first_word}-{piece.first_word + piece.word_count - 1}"
    bits = "{piece.slot.offset}-{piece.slot.end() - 1}"
    sum = chips.checksum(socket.image(packed, chip))
    text.add("{socket.name()}: words {words}, bits {bits}, sum {sum.hex(4)}\n")
  }

  text
}

// Lists every word that has to be programmed, with bit 0 on the right.
pub fn contents(packed: Store) -> Text {
  var text = ""
  for table in Table.all {
    words = packed.rom(table)
    if words.word_width == 0 { continue }
    digits = "{words.word_count - 1}".size
    for address in 0..words.word_count {
      text.add("{table.name} {address.zero_pad(digits)} {words.binary(address)}\n")
    }
  }

  text
}
