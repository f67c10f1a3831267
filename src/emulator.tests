import random
import ./blueprints { Blueprint }
import ./model { Model, cut }
import ./packing
import ./samples { campus8 }

// Runs both versions, which have to end in the same state.
fn run_both(text: Str, program: [u64] = []) -> State {
  loaded = machine.parse(text)
  state = run(loaded, loaded.microcode, program, 100)
  expect run(loaded, packing.pack(loaded.microcode), program, 100) == state
  state
}

fn value_of(expression: Str) -> u64 {
  run_both("signal s: print {expression}, halt\ntop: s -> top").printed[0]
}

test "each operator" {
  expect value_of("1 + 2 + 4") == 7 and value_of("9 - 2 - 3") == 4
  expect value_of("0 - 1") == u64.max_value()
  expect value_of("6 & 3") == 2 and value_of("6 | 3") == 7 and value_of("6 ^ 3") == 5
  expect value_of("3 << 63") == 1 << 63 and value_of("6 >> 1") == 3
  expect value_of("1 << 64") == 0 and value_of("1 >> 64") == 0
  expect value_of("2 == 2") == 1 and value_of("2 != 2") == 0
  expect value_of("2 < 2") == 0 and value_of("2 < 3") == 1
}

test "registers change together, at the end of the cycle" {
  state = run_both("""
    register a 4
    register b 4
    signal set: a = 0x13, b = 5
    signal to_a: a = b
    signal to_b: b = a, print a, halt
    top: set
      to_a to_b -> top
    """)

  expect state.values == [5, 3] and state.printed == [3] and state.cycles == 2 and state.has_halted
}

test "buses settle in order within a cycle, and are 0 when nothing drives them" {
  state = run_both("""
    bus low 4
    wire twice 8 = low + low
    bus high 8
    signal show: print high
    signal pass: high = twice + 1
    signal drive: low = 0xff
    signal stop: halt
    top: show pass drive
      show pass
      show stop -> top
    """)

  expect state.printed == [31, 1, 0]
}

test "a branch and a store see a register's old value" {
  state = run_both(
    """
      memory 4 4
      register n 8
      signal step: n = n + 5, memory[n] = memory[n] + 0x18
      signal stop: halt
      top: step -> end if n
        -> top
      end: stop -> end
      """,
    [1, 2],
  )

  expect state.memory == [9, 10, 0, 0] and state.values == [10] and state.cycles == 4
}

test "a machine that never halts is stopped" {
  state = run_both("top: -> top")
  expect state.cycles == 100 and not state.has_halted
}

test "random programs do the same on both versions of the example" {
  loaded = machine.parse(campus8)
  packed = packing.pack(loaded.microcode)
  var rng = random.new(1), rows_reached = Set<Size>()
  for _ in 0..1000 {
    program = List.filled_by(256, _ => u64(rng.below(4) * 64 + rng.below(60)))
    max_cycles = rng.below(300)
    state = run(loaded, packed, program, max_cycles)
    expect state == run(loaded, loaded.microcode, program, max_cycles)
    rows_reached.add(state.row)
  }

  expect rows_reached.size > 100
}

// Returns a state in the model's terms.
fn as_model(state: State, loaded: Machine) -> Model {
  var values = Map<Text, u64>()
  for number, part in loaded.datapath.parts { values[part.name] = state.values[number] }

  State { memory, row, cycles, printed, has_halted, .. } = state
  Model { values, memory, row, cycles, printed, has_halted }
}

fn check_against_model<C: Control>(
  blueprint: Blueprint,
  loaded: Machine,
  control: C,
  edit rng: random.Rng,
) {
  program = List.filled_by(
    rng.between(0, blueprint.memory_size),
    _ => cut(rng.next(), blueprint.memory_width),
  )

  for max_cycles in [1, 2, 3, 5, 8, 30] {
    expect as_model(run(loaded, control, program, max_cycles), loaded)
      == Model.run(blueprint, program, max_cycles)
  }
}

test "both versions of a random machine do what a plain model of it does" (seed: u32) {
  var rng = random.new(seed)
  for _ in 0..5 {
    blueprint = Blueprint.random(edit rng)
    loaded = machine.parse(blueprint.text(edit rng))
    check_against_model(blueprint, loaded, loaded.microcode, edit rng)
    check_against_model(blueprint, loaded, packing.pack(loaded.microcode), edit rng)
  }
}

// Some slips only show on one machine in hundreds, so this saves the time that packing would take.
test "the wide versions of thousands of random machines do what the plain model does" {
  var rng = random.new(each(0..30))
  for _ in 0..100 {
    blueprint = Blueprint.random(edit rng)
    loaded = machine.parse(blueprint.text(edit rng))
    check_against_model(blueprint, loaded, loaded.microcode, edit rng)
  }
}
