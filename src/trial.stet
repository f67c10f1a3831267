// Runs a test program on both versions of the control store, and judges what happened.
import ./emulator { State }
import ./machine { Machine }
import ./program { Program }
import ./store { Store }

// A program that's stuck in a loop may have printed millions of numbers.
const shown_if_stuck = 20

pub data Trial { wide: State, packed: State, expected: List<u64>? }

pub fn run(machine: Machine, store: Store, program: Program, max_cycles: Int) -> Trial {
  require program.words.size <= (machine.datapath.memory?.size else 0)
  proved require store.stands_for(machine.microcode)
  claim never panics
  claim result.expected == program.expected

  // Each version starts from this program, and neither stands in for the other.
  claim result.wide == emulator.run(machine, machine.microcode, program.words, max_cycles)
  claim result.packed == emulator.run(machine, store, program.words, max_cycles)

  Trial {
    wide: emulator.run(machine, machine.microcode, program.words, max_cycles),
    packed: emulator.run(machine, store, program.words, max_cycles),
    expected: program.expected,
  }
}

pub table Verdict | text: Str {
  passed          | "passed"
  differs         | "FAILED, as the two versions ended in different states"
  stuck           | "FAILED, as it didn't halt (see --max-cycles)"
  wrong_output    | "FAILED, as it didn't print what it expects"
}

pub fn Trial.verdict(self) -> Verdict {
  claim (result == :passed)
    == (@wide == @packed
      and @packed.has_halted
      and (@expected is none or @expected == @packed.printed))

  if @wide != @packed { return :differs }
  if not @wide.has_halted { return :stuck }
  if @expected is some(expected) and expected != @wide.printed { return :wrong_output }
  :passed
}

pub fn Trial.report(self, name: Str) -> Text {
  verdict = @verdict()
  var text = "{name}: {verdict.text}\n"
  text.add("  wide    {describe(@wide)}\n  packed  {describe(@packed)}\n")
  if verdict is :wrong_output and @expected is some(expected) {
    text.add("  expected {list(expected)}\n")
  }

  text
}

fn describe(state: State) -> Text {
  cycles = "{state.cycles.with_commas()} {if state.cycles == 1 { "cycle" } else { "cycles" }}"
  if state.has_halted {
    return "halted after {cycles}, and printed {list(state.printed)}"
  }

  shown = state.printed.first_items(shown_if_stuck)
  hidden_count = state.printed.size - shown.size
  more = if hidden_count > 0 { " and {hidden_count.with_commas()} more" } else { "" }
  "still running after {cycles}, and printed {list(shown)}{more}"
}

fn list(numbers: [u64]) -> Text {
  if numbers.is_empty() { "nothing" } else { numbers.map(number => "{number}").join(" ") }
}
