// These tests act as the machine's builders, who have nothing but the printout.
import io
import random
import system { FakeDisk }
import ./blueprints { Blueprint }
import ./costs { Cost, Shape, cost_of }
import ./images
import ./packing
import ./samples { campus8 }

// The words of one table as they're listed, each with its highest bit first.
fn listed(printout: Str, table: Str) -> List<Text> {
  var words = List<Text>()
  for line in printout.lines() {
    [name, address, word] = line.words().list() else continue
    if name != table { continue }
    expect address.to_int() == words.size
    words.push(word)
  }

  words
}

// The chips are bought by the headings, so each has to give the shape of the table that's listed.
fn check_headings(printout: Str) {
  for (title, table) in [("First", "first"), ("Second", "second"), ("Dispatch", "dispatch")] {
    words = listed(printout, table)
    heading = printout.lines().first_where(line => line.starts_with("{title} table: ")) else {
      expect words.is_empty()
      continue
    }

    [count, width] = heading.replace(",", "").words().filter_map(word => word.to_int())
      else panic("a heading has two numbers")
    expect words.size == (if width == 0 { 0 } else { count })
    expect words.all(word => word.size == width)
  }
}

// A table that's no bits wide isn't listed.
fn word_in(printout: Str, table: Str, address: Int) -> Text {
  words = listed(printout, table)
  if words.is_empty() { "" } else { words[address] }
}

fn number_at(word: Str, range: Str) -> Int {
  ends = range.split('-').map(end => end.to_int() else panic("a range has numbers"))
  bits = word[word.size - 1 - ends[ends.size - 1]..word.size - ends[0]]
  bits.parse_digits(2) else panic("a word is binary")
}

// Returns the names of a row's signals and of its step, and its target.
fn read_row(printout: Str, address: Int) -> List<Text> {
  var word = word_in(printout, "first", address), pointer = 0, found = List<Text>()
  for line in printout.lines() {
    if line.starts_with("Second table") { word = word_in(printout, "second", pointer) }
    words = line.words().list()
    ["bit" | "bits" | "no", range, kind, ..] = words else continue
    value = if range == "bits" { 0 } else { number_at(word, range) }
    match kind {
      "pointer" => pointer = value
      "target" => found.push("target {value}")
      else =>
        found.extend(words.filter_map(code => code.strip_prefix("{value}=").map(n => Text(n))))
    }
  }

  found.filter(name => name != "(none)").sorted()
}

// Returns a row in the words that `read_row` uses.
fn row_words(row: blueprints.Row) -> List<Text> {
  successor: List<Text> = match row.arrow {
    :next => ["next", "target 0"]
    :dispatch => ["dispatch", "target 0"]
    :goto(target) => ["goto", "target {target}"]
    :branch(target, condition) => ["if({condition})", "target {target}"]
  }

  (row.signals + successor).sorted()
}

// The tables have the shapes of their headings, and give back each row and each opcode's first row.
fn check_tables(printout: Str, rows: [blueprints.Row], first_rows: [Int]) {
  check_headings(printout)
  for address, row in rows { expect read_row(printout, address) == row_words(row) }

  // If every opcode leads to row 0, the dispatch table takes no bits.
  expect listed(printout, "dispatch").map(word => word.parse_digits(2) else -1)
    == if first_rows.all(row => row == 0) { [] } else { copy first_rows }
}

fn check_printout(text: Str) {
  loaded = machine.parse(text)
  packed = packing.pack(loaded.microcode)
  printout = layout(loaded, packed) + contents(packed)
  first_rows = loaded.microcode.dispatch_table.map(address => Int(address))
  check_tables(printout, machine.rows_by_name(loaded), first_rows)

  // The last line is the saving, and the one above it ends with the size.
  lines = sizes(loaded, packed).lines().map(line => line.replace(",", ""))
  words = listed(printout, "first") + listed(printout, "second") + listed(printout, "dispatch")
  bit_count = words.sum(word => Int(word.size))
  wide_count = lines[1].words().last()?.to_int() else panic("the wide version has a size")
  expect lines[lines.size - 2].ends_with(" {bit_count}")
  expect lines[lines.size - 1].starts_with("Saved {wide_count - bit_count} of {wide_count} bits")
}

test "the example's printout gives back every row, from as many bits as it reports" {
  check_printout(campus8)
}

test "random microcode's printout gives back every row, from as many bits as it reports" (
  seed: u32,
) {
  var rng = random.new(seed), text = "register p 2\nregister q 1\ndispatch p else r1\n"
  for signal in 0..8 { text.add("signal s{signal}\n") }

  row_count = rng.between(2, 30)
  words = List.filled_by(rng.between(1, 12), _ => (rng.below(256) & rng.below(256)).to_radix(2, 8))
  for address in 0..row_count {
    target = "r{rng.below(row_count)}"
    arrows: List<Text> = ["dispatch", target, "{target} if p", "{target} if q", "next", "next"]
    arrow = arrows[rng.below(if address == row_count - 1 { 2 } else { 6 })]
    text.add("r{address}: {words[rng.below(words.size)]} -> {arrow}\n")
  }

  check_printout(text + "instruction last 2: -> r0")
}

test "the example's pinned fields keep their codes when a row is added" {
  text = campus8
    + "field a_out b_out x_out\nfield sp_dec sp_inc\n"
    + each("", "pc_out x_in sp_inc -> fetch\n")
  loaded = machine.parse(text)
  printout = layout(loaded, packing.pack(loaded.microcode))
  expect printout.contains(" 0=(none) 1=a_out 2=b_out 3=x_out\n")
  expect printout.contains(" 0=(none) 1=sp_dec 2=sp_inc\n")
  check_printout(text)
}

test "the example's conditions keep their codes when an earlier row tests the other one" {
  nop = each("-> fetch", "-> fetch if carry\n-> fetch")
  loaded = machine.parse(campus8.replace("nop 0x01: -> fetch", "nop 0x01: {nop}"))
  expect layout(loaded, packing.pack(loaded.microcode)).contains(" 3=if(zero) 4=if(carry)\n")
}

fn digits(number: Int) -> Int {
  if number == 0 { 0 } else { number.to_radix(2, 1).size }
}

// The steps are next, goto, dispatch, and then one for each condition.
fn successor_width(blueprint: Blueprint) -> Int {
  var last_step = 0, last_target = 0, conditions = Set<Text>()
  for row in blueprint.rows {
    if row.arrow is :goto(target) | :branch(target, _) { last_target = max(last_target, target) }
    if row.arrow is :branch(_, condition) { conditions.add(condition) }
    last_step = max(last_step, match row.arrow {
      :next => 0
      :goto(_) => 1
      :dispatch => 2
      :branch(_, _) => 2 + conditions.size
    })
  }

  digits(last_step) + digits(last_target)
}

// Returns what each code of each field turns on.
fn printed_fields(printout: Str) -> List<List<Text>> {
  printout.lines()
    .filter(line => line.words().get(2) is some("field" | "pinned"))
    .map(line => line.words().filter_map(word => word.cut('=').1.map(name => Text(name))))
}

// Each pinned field is printed once, with just the codes of its line and no bit to spare, and is
// ahead of its table's other columns and of any field that's pinned below it.
fn check_pinned_fields(printout: Str, blueprint: Blueprint) {
  wanted = blueprint.pinned_fields.map(names => {
    List.filled_by(names.size, at => "{at + 1}={names[at]}").join(" ")
  })

  var found = List<Size>(), next_bit = 0, earliest = 0
  for line in printout.lines() {
    if line.starts_with("Second table") { (next_bit, earliest) = (0, 0) }
    (place, some(codes)) = line.cut_text(" pinned ") else continue
    index = wanted.find_where(each => codes.trim() == "0=(none) {each}")
      else panic("a pinned field has the codes of a line")
    last_bit = next_bit + digits(blueprint.pinned_fields[index].size) - 1
    expect place.trim()
      == if last_bit == next_bit { "bit {next_bit}" } else { "bits {next_bit}-{last_bit}" }
    expect index >= earliest
    found.push(index)
    (next_bit, earliest) = (last_bit + 1, index + 1)
  }

  expect found.sorted() == List.filled_by(wanted.size, index => index)

  names = printed_fields(printout).flat_map(field => field).filter(name => name != "(none)")
  expect Set.of(names).size == names.size
}

// The parts that some row tests have the step codes from 3, in the order that they're declared.
fn check_conditions(printout: Str, blueprint: Blueprint) {
  tested = blueprint.parts.filter(part => {
    blueprint.rows.any(row => row.arrow is :branch(_, name) and name == part.name)
  })

  expect printout.words().filter(word => word.contains("=if(")).map(word => Text(word))
    == List.filled_by(tested.size, at => "{3 + at}=if({tested[at].name})")
}

// The printout has the blueprint's rows and opcodes, with the codes that it calls for.
fn check_against_blueprint(printout: Str, blueprint: Blueprint) {
  check_tables(printout, blueprint.rows, blueprint.dispatch_table())
  check_pinned_fields(printout, blueprint)
  check_conditions(printout, blueprint)
}

// Returns the bits and any chips on a version's line, if it has one. They have to be just what the
// tables on that line take.
fn printed_cost(printout: Str, version: Str, chip: Chip? = none) -> Cost? {
  line = try printout.lines().first_where(each => each.starts_with(version))
  numbers = line.replace(",", "").words().filter_map(word => word.to_int())
  totals = numbers.last_items(if chip is none { 1 } else { 2 })
  tables = numbers[..numbers.size - totals.size].chunks(2)
    .list()
    .map(table => Shape { word_count: table[0], word_width: table[1] })

  cost = Cost { bit_count: totals[0], chip_count: totals.get(1) else 0 }
  expect cost == cost_of(tables, chip)
  cost
}

// Nothing that's expected here comes from the reader or from the store.
test "the printout keeps every rule for the machine that was written" (seed: u32) {
  var rng = random.new(seed)
  blueprint = Blueprint.random(edit rng)
  loaded = machine.parse(blueprint.text(edit rng))
  packed = packing.pack(loaded.microcode)
  printout = layout(loaded, packed) + sizes(loaded, packed) + contents(packed)

  check_against_blueprint(printout, blueprint)
  expect printout.lines()
      .filter_map(line => line.strip_prefix("  the first row for each value of "))
      .join("")
    == (blueprint.dispatch?.part else "")

  fields = printed_fields(printout)
  for row in blueprint.rows {
    expect fields.all(field => field.count(name => row.signals.has(name)) <= 1)
  }

  unused = blueprint.signals
    .map(signal => signal.name)
    .filter(name => not blueprint.rows.any(row => row.signals.has(name)))
  expect printout.lines().filter_map(line => line.strip_prefix("Never on: ")).join("")
    == unused.join(" ")

  row_count = blueprint.rows.size
  first_rows = blueprint.dispatch_table()
  others =
    row_count * successor_width(blueprint) + first_rows.size * digits(first_rows.max() else 0)
  wide = row_count * blueprint.signals.size + others
  one_level = row_count * fields.sum(field => digits(field.size - 1)) + others
  expect printed_cost(printout, "wide")?.bit_count == wide
  expect printed_cost(printout, "one level")?.bit_count == one_level

  bought = ["first", "second", "dispatch"].sum(table => listed(printout, table).join("").size)
  if printout.contains("Second table") {
    expect printed_cost(printout, "two levels")?.bit_count == bought and bought < one_level
  } else {
    expect printed_cost(printout, "two levels") is none and bought == one_level
  }

  expect bought <= wide
  percent = (100.0 * F64(wide - bought) / F64(wide)).to_fixed(1)
  expect printout.replace(",", "").contains("Saved {wide - bought} of {wide} bits ({percent}%).")
}

// Burns each chip that's listed from its file, and wires it as its line says. Returns what the
// chips then hold, in the form that `contents` lists it.
fn burned_contents(printout: Str, chip: Chip) -> Text {
  var tables = Map<Text, List<Text>>(), files = List<Text>()
  word_size = (chip.word_width + 7) / 8
  for line in printout.lines() {
    [label, "words", word_range, "bits", bit_range, "sum", sum] =
      line.replace(",", "").words().map(word => Text(word)) else continue
    [first_word, last_word, first_bit, last_bit] = "{word_range}-{bit_range}".split('-')
        .filter_map(end => end.to_int())
      else panic("a range has both ends")
    table = label.cut('-').0
    expect label == "{table}-{first_word / chip.word_count}-{first_bit / chip.word_width}:"
    expect last_word - first_word < chip.word_count and last_bit - first_bit < chip.word_width

    file = "{label.trim_suffix(":")}.bin"
    files.push(file)
    image = io.read("out/{file}")
    expect image.size == chip.word_count * word_size
    expect sum.size == 4 and sum.parse_digits(16) == image.sum(byte => Int(byte)) % 65_536

    edit words = tables.get_or_insert(table, [])
    words.grow_to(last_word + 1, "")
    for address in first_word..=last_word {
      bytes = image[(address - first_word) * word_size..][..word_size]
      pins = bytes.reversed().map(byte => byte.to_radix(2, 8)).join("")
      expect words[address].size == first_bit
      words[address].insert(0, pins.last_bytes(last_bit - first_bit + 1))
    }
  }

  expect io.list_names("out") == files.sorted()
  expect printout.contains("Chips to buy: {files.size} of {chip.word_count} x {chip.word_width}\n")

  var text = ""
  for table, words in tables {
    for address, word in words { text.add("{table} {address} {word}\n") }
  }

  text
}

test "chips that are burned from the images, and wired as printed, hold the machine" (seed: u32)
    with Fs, Disk, FileInfo, FileControl = FakeDisk.new() {
  var rng = random.new(seed)
  blueprint = Blueprint.random(edit rng)
  chip = Chip { word_count: 4 << rng.below(4), word_width: rng.between(2, 12) }
  loaded = machine.parse(blueprint.text(edit rng))
  packed = packing.pack_for(loaded.microcode, chip)
  image_count = images.write("out", packed, chip)
  printed = layout(loaded, packed, chip) + sizes(loaded, packed, chip) + chip_list(packed, chip)

  check_against_blueprint(printed + burned_contents(printed, chip), blueprint)

  one_level = printed_cost(printed, "one level", chip)?.chip_count else panic("it's always listed")
  expect printed_cost(printed, "wide", chip) is some(wide) and one_level <= wide.chip_count
  expect image_count == (printed_cost(printed, "two levels", chip)?.chip_count else one_level)
  expect image_count == io.list_names("out").size
  expect if printed.contains("Second table") {
    image_count < one_level
  } else {
    image_count == one_level
  }
}
