// A slow, plain version of a machine, written from README.md. It runs a blueprint, so it shares
// neither the reader nor the emulator. It works each value out when it's asked for, by its name,
// and with whole numbers in place of wrapping and shifting.
import ./blueprints { Action, Blueprint, Formula, Term }

const two_to_the_64: i128 = 18_446_744_073_709_551_616

// `values` has each register's, and what each bus and wire had in the last cycle.
pub data Model {
  values: Map<Text, u64>,
  memory: List<u64>,
  row: Int = 0,
  cycles: Int = 0,
  printed: List<u64> = [],
  has_halted: Bool = false,
}

pub fn Model.run(machine: Blueprint, program: [u64], max_cycles: Int) -> Model {
  var model = Model {
    values: Map.of(machine.parts, part => (part.name, u64(0))),
    memory: List.filled_by(machine.memory_size, address => program.get(address) else 0),
  }

  while not model.has_halted and model.cycles < max_cycles { model = model.after_cycle(machine) }
  model
}

// Everything is read from `self`, and written to a copy.
fn Model.after_cycle(self, machine: Blueprint) -> Model {
  row = machine.rows[@row]
  now = Cycle { machine, model: self, actions: machine.actions_of(row.signals) }
  var next = Model { ..self, cycles: @cycles + 1 }
  for part in machine.parts { next.values[part.name] = now.part(part.name) }
  for action in now.actions {
    match action {
      :set(name, _) if machine.part(name).kind is :bus => {}
      :set(name, formula) => next.values[name] = cut(now.formula(formula), machine.part(name).width)
      :store(name, formula) =>
        next.memory[now.address(name)] = cut(now.formula(formula), machine.memory_width)
      :print(formula) => next.printed.push(now.formula(formula))
      :halt => next.has_halted = true
    }
  }

  next.row = match row.arrow {
    :next => @row + 1
    :goto(target) => target
    :branch(target, condition) => if now.part(condition) == 0 { @row + 1 } else { target }
    :dispatch => {
      dispatch = machine.dispatch else panic("a blueprint that dispatches has an opcode")
      dispatch.first_rows.get(Int(now.part(dispatch.part))) else dispatch.otherwise
    }
  }

  next
}

// A machine during a cycle, before the clock.
type Cycle { machine: read Blueprint, model: read Model, actions: List<Action> }

fn Cycle.part(self, name: Str) -> u64 {
  part = @machine.part(name)
  match part.kind {
    :register => @model.values.get(name) else panic("each register has a value")
    :wire(formula) => cut(@formula(formula), part.width)
    :bus => {
      for action in @actions {
        if action is :set(driven, formula) and driven == name {
          return cut(@formula(formula), part.width)
        }
      }

      0
    }
  }
}

fn Cycle.address(self, name: Str) -> Int { Int(@part(name) % u64(@machine.memory_size)) }

fn Cycle.term(self, term: Term) -> u64 {
  match term {
    :number(number) => number
    :named(name) => @part(name)
    :cell(name) => @model.memory[@address(name)]
  }
}

fn Cycle.formula(self, formula: Formula) -> u64 {
  var value = @term(formula.terms[0])
  for term in formula.terms[1..] { value = calculate(value, formula.symbol, @term(term)) }
  value
}

fn calculate(a: u64, symbol: Str, b: u64) -> u64 {
  match symbol {
    "+" => u64((i128(a) + i128(b)) % two_to_the_64)
    "-" => u64((two_to_the_64 + i128(a) - i128(b)) % two_to_the_64)
    "&" => a & b
    "|" => a | b
    "^" => a ^ b
    "<<" | ">>" => {
      var value = a
      for _ in 0..Int(min(b, 100)) {
        value = if symbol == "<<" { calculate(value, "+", value) } else { value / 2 }
      }

      value
    }
    "==" => if a == b { 1 } else { 0 }
    "!=" => if a == b { 0 } else { 1 }
    "<" => if a < b { 1 } else { 0 }
    else => panic("a blueprint has no other operator")
  }
}

// Keeps the lowest bits of a value.
pub fn cut(value: u64, width: Int) -> u64 {
  if width == 64 { value } else { value % (u64(1) << width) }
}
