// Assembles a test program. Each number, instruction or label in it is one word of memory.
import ./datapath { Memory, all_ones, read_new_name }
import ./machine { Machine }
import ./source { Mistake }

// `expected` is what the program should print, if it says. A program has something to run or
// something to check, since otherwise it could pass and have tested nothing.
pub data Program { words: List<u64>, expected: List<u64>? }
  where words.size > 0 or expected is not none

type Item = number(u64) | name(Text)

pub fn assemble(text: Str, machine: Machine) -> Program fails Mistake {
  claim never panics
  claim if succeeds and not result.words.is_empty() {
    machine.datapath.memory is some(memory)
      and result.words.size <= memory.size
      and every word in result.words { word < 1 << memory.width }
  }

  var names = copy machine.opcodes, items = List<(Item, Size)>(), lines = source.lines(text)
  var expected: List<u64>? = none
  for edit line in lines {
    if line.eat("expect") {
      var numbers = expected.take() else []
      while not line.is_at_end() { numbers.push(line.number_in(0, u64.max_value(), "a number")) }
      expected = numbers
    } else if line.is_at_label() {
      label = read_new_name(edit line)
      if names.has(label) {
        fail line.mistake("'{label}' is already a label or an instruction")
      }

      names[label] = u64(items.size)
      line.expect_token(":")
    }

    while not line.is_at_end() {
      item: Item = if line.is_at_number() {
        :number(line.number_in(0, u64.max_value(), "a number"))
      } else {
        :name(line.name("an instruction, a label or a number"))
      }

      items.push((item, line.number))
    }
  }

  var words = List<u64>()
  for (item, line) in items {
    word = match item {
      :number(number) => number
      :name(name) => names.get(name)
        else fail Mistake { line, message: "'{name}' isn't an instruction or a label" }
    }

    check_fits(machine.datapath.memory, words.size, word, line)
    words.push(word)
  }

  if words.is_empty() and expected is none {
    fail Mistake { line: 1, message: "the program has no word and no expect line" }
  }

  Program { words, expected }
}

fn check_fits(declared: Memory?, address: Size, word: u64, line: Size) {
  memory = declared else fail Mistake { line, message: "the machine has no memory for a program" }
  if address >= memory.size {
    fail Mistake { line, message: "the program is longer than the memory's {memory.size} words" }
  }

  if word > all_ones(memory.width) {
    fail Mistake { line, message: "{word} doesn't fit in a word of {memory.width} bits" }
  }
}
