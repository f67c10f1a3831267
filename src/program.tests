const tiny = "memory 4 3\nregister ir 4\ndispatch ir else go\ninstruction go 5: -> go"

fn assembled(text: Str, machine_text: Str = tiny) -> Program {
  assemble(text, machine.parse(machine_text))
}

test "instructions, labels and numbers are a word each" {
  expect assembled("top: go end\n0b111\nend: top")
    == Program { words: [5, 3, 7, 0], expected: none }
}

test "expect lines add up, and an empty one expects nothing to be printed" {
  expect assembled("expect 1 2\ngo\nexpect 300").expected == [1, 2, 300]
  expect assembled("expect").expected == []
}

test "a name has to mean one thing" {
  expect assembled("go\ngone") fails Mistake {
    line: 2,
    message: "'gone' isn't an instruction or a label",
  }

  expect assembled(each("x:\nx:", "x:\ngo:")) fails Mistake { line: 2, .. }
}

test "a program has to fit in the memory" {
  expect assembled("8") fails Mistake { line: 1, message: "8 doesn't fit in a word of 3 bits" }
  expect assembled("1 2 3 4\n5") fails Mistake {
    line: 2,
    message: "the program is longer than the memory's 4 words",
  }

  expect assembled("0", "top: -> top") fails Mistake {
    line: 1,
    message: "the machine has no memory for a program",
  }
}
