import random
import ./blueprints { join_lines, spell }

const tiny = "memory 4 3\nregister ir 4\ndispatch ir else go\ninstruction go 5: -> go"

fn assembled(text: Str, machine_text: Str = tiny) -> Program {
  assemble(text, machine.parse(machine_text))
}

test "instructions, labels and numbers are a word each" {
  expect assembled("top: go end\n0b111\nend: top")
    == Program { words: [5, 3, 7, 0], expected: none }
}

test "expect lines add up, and an empty one expects nothing to be printed" {
  expect assembled("expect 1 2\ngo\nexpect 300").expected == [1, 2, 300]
  expect assembled("expect").expected == []
}

test "a program needs a word or an expect line, and comments and labels are neither" {
  blank = each("", "\u{feff}", " \t\r\n\n", "# go\n# expect 1", "top:\nend: # go\n")
  expect assembled(blank) fails Mistake {
    line: 1,
    message: "the program has no word and no expect line",
  }

  expect assembled("{blank}\n0") == Program { words: [0], expected: none }
  expect assembled("{blank}\nexpect") == Program { words: [], expected: [] }
}

test "a name has to mean one thing" {
  expect assembled("go\ngone") fails Mistake {
    line: 2,
    message: "'gone' isn't an instruction or a label",
  }

  expect assembled(each("x:\nx:", "x:\ngo:")) fails Mistake { line: 2, .. }
}

test "a program has to fit in the memory" {
  expect assembled("8") fails Mistake { line: 1, message: "8 doesn't fit in a word of 3 bits" }
  expect assembled("1 2 3 4\n5") fails Mistake {
    line: 2,
    message: "the program is longer than the memory's 4 words",
  }

  expect assembled("0", "top: -> top") fails Mistake {
    line: 1,
    message: "the machine has no memory for a program",
  }
}

// Each word is written as a number, or as an instruction or a label that has its value.
test "a program is read as it was written, however it's spelled" (seed: u32) {
  var rng = random.new(seed), lines = List<Text>()
  words = List.filled_by(rng.between(0, 16), _ => u64(rng.below(32)))
  var expected: List<u64>? = none
  for address, word in words {
    if rng.chance(0.2) {
      numbers = List.filled_by(rng.below(3), _ => rng.next())
      lines.push("expect {numbers.map(number => spell(number, edit rng)).join(" ")}")
      lines.push("")
      expected = (expected else []) + numbers
    }

    // A label has to begin its line, and may have the line to itself.
    if words.has(u64(address)) { lines.push("at{address}~:~") }
    if lines.is_empty() or rng.chance(0.3) { lines.push("") }
    var spellings = [spell(word, edit rng)].list()
    if word == 5 { spellings.push("go") }
    if word < words.size { spellings.push("at{word}") }
    lines[lines.size - 1].add("{spellings[rng.below(spellings.size)]} ")
  }

  (text, machine_text) = (join_lines(lines, edit rng), tiny.replace("memory 4 3", "memory 16 5"))
  if words.is_empty() {
    expect assembled(text, machine_text) fails Mistake { line: 1, .. }
  } else {
    expect assembled(text, machine_text) == Program { words, expected }
  }
}
