// These tests act as the machine's builders, who have nothing but the printout.
import random

const campus8: [u8] = embed "../examples/campus8.machine"

// The words of one table as they're listed, each with its highest bit first.
fn listed(printout: Str, table: Str) -> List<Text> {
  printout.lines()
    .filter(line => line.starts_with("{table} "))
    .map(line => { Text(line.words().last() else "") })
}

fn number_at(word: Str, range: Str) -> Int {
  ends = range.split('-').map(end => end.to_int() else panic("a range has numbers"))
  bits = word[word.size - 1 - ends[ends.size - 1]..word.size - ends[0]]
  bits.parse_digits(2) else panic("a word is binary")
}

// Returns the names of a row's signals and of its step, and its target.
fn read_row(printout: Str, address: Int) -> List<Text> {
  var word = listed(printout, "first")[address], pointer = 0, found = List<Text>()
  for line in printout.lines() {
    if line.starts_with("Second table") { word = listed(printout, "second")[pointer] }
    words = line.words().list()
    ["bit" | "bits" | "no", range, kind, ..] = words else continue
    value = if range == "bits" { 0 } else { number_at(word, range) }
    match kind {
      "pointer" => pointer = value
      "target" => found.push("target {value}")
      else =>
        found.extend(words.filter_map(code => code.strip_prefix("{value}=").map(n => Text(n))))
    }
  }

  found.filter(name => name != "(none)").sorted()
}

fn original_row(machine: Machine, address: Int) -> List<Text> {
  row = machine.microcode.rows[address]
  successor: List<Text> = match row.successor {
    :next => ["next", "target 0"]
    :dispatch => ["dispatch", "target 0"]
    :goto(target) => ["goto", "target {target}"]
    :branch(condition, target) => [
      "if({machine.datapath.parts[machine.conditions[condition]].name})",
      "target {target}",
    ]
  }

  (row.signals.list().map(signal => machine.datapath.signals[signal].name) + successor).sorted()
}

fn check_printout(text: Str) {
  loaded = machine.parse(text)
  packed = store.pack(loaded.microcode)
  printout = layout(loaded, packed) + contents(packed)
  for address in 0..loaded.microcode.rows.size {
    expect read_row(printout, address) == original_row(loaded, address)
  }

  expect listed(printout, "dispatch").map(word => word.parse_digits(2) else -1)
    == loaded.microcode.dispatch_table.map(address => Int(address))

  // The last line is the saving, and the one above it ends with the size.
  lines = sizes(loaded, packed).lines().map(line => line.replace(",", ""))
  words = listed(printout, "first") + listed(printout, "second") + listed(printout, "dispatch")
  bit_count = words.sum(word => Int(word.size))
  wide_count = lines[1].words().last()?.to_int() else panic("the wide version has a size")
  expect lines[lines.size - 2].ends_with(" {bit_count}")
  expect lines[lines.size - 1].starts_with("Saved {wide_count - bit_count} of {wide_count} bits")
}

test "the example's printout gives back every row, from as many bits as it reports" {
  check_printout(campus8.utf8_lossy())
}

test "so does the printout of random microcode" (seed: u32) {
  var rng = random.new(seed), text = "register p 2\nregister q 1\ndispatch p else r1\n"
  for signal in 0..8 { text.add("signal s{signal}\n") }

  row_count = rng.between(2, 30)
  words = List.filled_by(rng.between(1, 12), _ => (rng.below(256) & rng.below(256)).to_radix(2, 8))
  for address in 0..row_count {
    target = "r{rng.below(row_count)}"
    arrows: List<Text> = ["dispatch", target, "{target} if p", "{target} if q", "next", "next"]
    arrow = arrows[rng.below(if address == row_count - 1 { 2 } else { 6 })]
    text.add("r{address}: {words[rng.below(words.size)]} -> {arrow}\n")
  }

  check_printout(text + "instruction last 2: -> r0")
}
