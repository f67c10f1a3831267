// Runs a machine from either version of its control store.
//
// In each cycle, a row turns on its signals and the buses settle. Then the registers and the memory
// all change at once, so everything in the cycle reads their old values, and so does its successor.
import bitset { BitSet }
import ./datapath { Datapath, Expression, Operand, Operator, all_ones }
import ./machine { Machine }
import ./microcode { Microcode, Row, Successor, are_below }
import ./store { Store, is_same_row }

// All that the emulator can ask of a control store.
pub trait Control {
  // It has just these rows, and this dispatch table.
  spec holds(self, wide: Microcode) -> Bool

  // Overwrites `signals` with those of a row, and returns its successor.
  read_row(self, address: Size, edit signals: BitSet) -> Successor
  first_row(self, opcode: Size) -> Size
}

pub Microcode is Control {
  spec fn holds(self, wide: Microcode) -> Bool { identical(self, wide) }

  inline fn read_row(self, address: Size, edit signals: BitSet) -> Successor {
    claim is_same_row(Row { signals, successor: result }, @rows[address])

    signals.clear()
    signals.add_all(@rows[address].signals)
    @rows[address].successor
  }

  fn first_row(self, opcode: Size) -> Size { @dispatch_table[opcode] }
}

pub Store is Control {
  spec fn holds(self, wide: Microcode) -> Bool { @stands_for(wide) }

  inline fn read_row(self, address: Size, edit signals: BitSet) -> Successor {
    claim every row: Row {
      not @has_row(address, row) or is_same_row(Row { signals, successor: result }, row)
    }

    @fetch(address, edit signals)
  }

  inline fn first_row(self, opcode: Size) -> Size {
    claim every table: List<Size> { not @dispatch.lists(table) or table.get(opcode) == result }

    @dispatch.word(opcode)
  }
}

// The whole state of a machine. `values` has one for each part.
pub data State {
  values: List<u64>,
  memory: List<u64>,
  row: Size = 0,
  cycles: Int = 0,
  printed: List<u64> = [],
  has_halted: Bool = false,
}

// It has a value for each part that fits the part's width, and a word for each address.
spec fn State.suits(self, datapath: Datapath) -> Bool {
  @values.size == datapath.parts.size
    and (every number, value in @values { value < 1 << datapath.parts[number].width })
    and @memory.size == (datapath.memory?.size else 0)
}

// Starts at the first row, with the program at address 0 and zeros everywhere else.
pub fn run<C: Control>(machine: Machine, control: C, program: [u64], max_cycles: Int) -> State {
  proved require control.holds(machine.microcode),
    program.size <= (machine.datapath.memory?.size else 0)
  claim never panics

  memory_size = machine.datapath.memory?.size else 0
  var state = State {
    values: List.filled(machine.datapath.parts.size, u64(0)),
    memory: List.filled(memory_size, u64(0)),
  }

  state.memory[..program.size].copy_from(program)
  var cycle = Cycle.new(machine.datapath), signals = BitSet.new()
  while not state.has_halted and state.cycles < max_cycles {
    invariant state.row < machine.microcode.rows.size and state.suits(machine.datapath)

    successor = control.read_row(state.row, edit signals)
    prove is_same_row(Row { signals, successor }, machine.microcode.rows[state.row])
    cycle.settle(signals, edit state)
    state.row = match successor {
      :next => state.row + 1
      :goto(target) => target
      :branch(condition, target) => if state.values[machine.conditions[condition]] != 0 {
        target
      } else {
        state.row + 1
      }
      :dispatch => {
        part = machine.opcode_part else panic("a machine that dispatches has an opcode")
        control.first_row(Int(state.values[part]))
      }
    }

    cycle.clock(edit state)
  }

  state
}

// What a cycle has still to do.
type Cycle {
  datapath: read Datapath,
  nets: List<Size>,              // The buses and wires, in the order that they settle.
  drivers: List<(Size, Size)?>,  // For each bus, the signal and the transfer that drive it.
  writes: List<(Write, u64)> = [],
}
  claim @drivers.size == @datapath.parts.size and every net in @nets { net < @datapath.parts.size }
  claim every driver in @drivers {
    driver is not some((signal, index))
      or (signal < @datapath.signals.size and index < @datapath.signals[signal].transfers.size)
  }
  claim every write in @writes {
    match write.0 {
      :register(part) => part < @datapath.parts.size
      :cell(address) => address < (@datapath.memory?.size else 0)
      :printer => true
    }
  }

type Write = register(Size) | cell(Size) | printer

fn Cycle.new(datapath: Datapath) -> Cycle {
  parts = List<Size>.filled_by(datapath.parts.size, part => part)
  Cycle {
    datapath,
    nets: parts.filter(part => datapath.parts[part].kind is not :register),
    drivers: List.filled(parts.size, none),
  }
}

// Works out the buses and wires, and then what the clock will write.
fn Cycle.settle(edit self, signals: BitSet, edit state: State) {
  proved require are_below(signals, @datapath.signals.size), state.suits(@datapath)
  claim never panics
  claim state.suits(@datapath) and state.cycles == old state.cycles

  datapath = @datapath
  for signal in signals.iter() {
    for index, transfer in datapath.signals[signal].transfers {
      if transfer.to is :part(part) and datapath.parts[part].kind is :bus {
        @drivers[part] = (signal, index)
      }
    }
  }

  for net in @nets {
    part = datapath.parts[net]
    value = if part.kind is :wire(expression) {
      state.evaluate(expression)
    } else if @drivers[net].take() is some((signal, index)) {
      state.evaluate(datapath.signals[signal].transfers[index].value)
    } else {
      0
    }

    state.values[net] = value & all_ones(part.width)
  }

  for signal in signals.iter() {
    if datapath.signals[signal].halts { state.has_halted = true }
    for transfer in datapath.signals[signal].transfers {
      write: Write = match transfer.to {
        :part(part) if datapath.parts[part].kind is :register => :register(part)
        :part(_) => continue
        :cell(part) => :cell(state.address_in(part))
        :printer => :printer
      }

      @writes.push((write, state.evaluate(transfer.value)))
    }
  }
}

fn Cycle.clock(edit self, edit state: State) {
  proved require state.suits(@datapath), state.cycles < Int.max_value()
  claim never panics
  claim state.suits(@datapath)

  for (write, value) in @writes {
    match write {
      :register(part) => state.values[part] = value & all_ones(@datapath.parts[part].width)
      :cell(address) => {
        memory = @datapath.memory else panic("a machine that stores has a memory")
        state.memory[address] = value & all_ones(memory.width)
      }
      :printer => state.printed.push(value)
    }
  }

  @writes.clear()
  state.cycles += 1
}

// As in hardware, the memory ignores the bits of an address that it has no lines for.
inline fn State.address_in(self, part: Size) -> Size { Int(@values[part] & u64(@memory.size - 1)) }

inline fn State.evaluate(self, expression: Expression) -> u64 {
  var value = @operand(expression.first)
  for (operator, operand) in expression.rest { value = apply(operator, value, @operand(operand)) }
  value
}

inline fn State.operand(self, operand: Operand) -> u64 {
  match operand {
    :constant(value) => value
    :part(part) => @values[part]
    :cell(part) => @memory[@address_in(part)]
  }
}

// Arithmetic wraps at 64 bits, and whatever receives the result keeps its low bits.
inline fn apply(operator: Operator, a: u64, b: u64) -> u64 {
  claim never panics
  claim match operator {
    :add => result == (a + b) % (1 << 64)
    :subtract => result == ((1 << 64) + a - b) % (1 << 64)
    :bit_and => every k in 0..64 { has_bit(result, k) == (has_bit(a, k) and has_bit(b, k)) }
    :bit_or => every k in 0..64 { has_bit(result, k) == (has_bit(a, k) or has_bit(b, k)) }
    :bit_xor => every k in 0..64 { has_bit(result, k) == (has_bit(a, k) != has_bit(b, k)) }
    :shift_up => every k in 0..64 { has_bit(result, k) == (b <= k and has_bit(a, k - Int(b))) }
    :shift_down => every k in 0..64 { has_bit(result, k) == (b < 64 and has_bit(a, k + Int(b))) }
    :equal => result == Int(a == b)
    :unequal => result == Int(a != b)
    :less => result == Int(a < b)
  }

  match operator {
    :add => a +% b
    :subtract => a -% b
    :bit_and => a & b
    :bit_or => a | b
    :bit_xor => a ^ b
    :shift_up => if b < 64 { a <<% Int(b) } else { 0 }
    :shift_down => if b < 64 { a >> Int(b) } else { 0 }
    :equal => u64(a == b)
    :unequal => u64(a != b)
    :less => u64(a < b)
  }
}
