// The parts of a machine that its signals switch, and the lines of its file that declare them.
import bitset { BitSet }
import ./microcode { are_below }
import ./source { Line }

const max_memory_size = 1 << 24

// These begin a line or an action, or follow an arrow, so nothing can be named after them.
const keywords = [
  "register", "bus", "wire", "memory", "signal", "field", "dispatch", "instruction",
  "print", "halt", "next", "if", "expect",
]

pub type Bits = Int where 1 <= it <= 64

// A register keeps its value between cycles. A bus has whatever a signal drives onto it, or else 0.
// A wire always has the value of its expression.
pub type Kind = register | bus | wire(Expression)
pub data Part { name: Text, width: Bits, kind: Kind }

// Parts are known by their positions. `cell` is the memory word whose address is in a part.
pub type Operand = constant(u64) | part(Size) | cell(Size)

pub table Operator | symbol: Str | can_repeat: Bool {
  add              | "+"         | true
  subtract         | "-"         | true
  bit_and          | "&"         | true
  bit_or           | "|"         | true
  bit_xor          | "^"         | true
  shift_up         | "<<"        | false
  shift_down       | ">>"        | false
  equal            | "=="        | false
  unequal          | "!="        | false
  less             | "<"         | false
}

// An expression has only one kind of operator, so there's no precedence to get wrong.
pub data Expression { first: Operand, rest: List<(Operator, Operand)> = [] }

pub type Destination = part(Size) | cell(Size) | printer
pub data Transfer { to: Destination, value: Expression }
pub data Signal { name: Text, transfers: List<Transfer> = [], halts: Bool = false }
pub data Memory { size: Size, width: Bits } where size > 0

pub type Datapath {
  pub readonly parts: List<Part> = [],
  pub readonly signals: List<Signal> = [],
  pub readonly memory: Memory? = none,
  part_numbers: Map<Text, Size> = Map(),
  signal_numbers: Map<Text, Size> = Map(),
}
  claim every _, number in @part_numbers { number < @parts.size }
  claim every _, number in @signal_numbers { number < @signals.size }

  // Whatever a wire or a signal names has been declared.
  claim every part in @parts {
    part.kind is not :wire(value) or value.is_within(@parts.size, @memory is not none)
  }
  claim every signal in @signals {
    every transfer in signal.transfers { transfer.is_within(@parts.size, @memory is not none) }
  }

spec fn Operand.is_within(self, part_count: Int, has_memory: Bool) -> Bool {
  match self {
    :constant(_) => true
    :part(part) => part < part_count
    :cell(part) => part < part_count and has_memory
  }
}

pub spec fn Expression.is_within(self, part_count: Int, has_memory: Bool) -> Bool {
  @first.is_within(part_count, has_memory)
    and every term in @rest { term.1.is_within(part_count, has_memory) }
}

pub spec fn Transfer.is_within(self, part_count: Int, has_memory: Bool) -> Bool {
  @value.is_within(part_count, has_memory) and match @to {
    :part(part) => part < part_count
    :cell(part) => part < part_count and has_memory
    :printer => true
  }
}

pub fn Datapath.new() -> Datapath { Datapath {} }

// Returns the largest number that fits in this many bits.
pub inline fn all_ones(width: Bits) -> u64 {
  claim result == (1 << width) - 1

  u64.max_value() >> (64 - width)
}

// Reads the name of something that's being declared.
pub fn read_new_name(edit line: Line) -> Text {
  name = line.name("a name")
  if keywords.has(name) {
    fail line.mistake("'{name}' is a keyword, so it can't be a name")
  }

  name
}

// Reads a line that declares some of the datapath. Returns false if it's another kind of line.
pub fn Datapath.declare(edit self, edit line: Line) -> Bool {
  claim (old @parts).is_prefix_of(@parts) and (old @signals).is_prefix_of(@signals)

  if line.eat("register") {
    @add_part(@read_new_part(edit line, :register))
  } else if line.eat("bus") {
    @add_part(@read_new_part(edit line, :bus))
  } else if line.eat("wire") {
    part = @read_new_part(edit line, :bus)
    line.expect_token("=")
    @add_part(Part { ..part, kind: :wire(@read_expression(edit line)) })
  } else if line.eat("memory") {
    @add_memory(edit line)
  } else if line.eat("signal") {
    @add_signal(edit line)
  } else {
    return false
  }

  line.expect_end()
  true
}

fn Datapath.read_new_part(self, edit line: Line, take kind: Kind) -> Part {
  name = read_new_name(edit line)
  if @part_numbers.has(name) { fail line.mistake("'{name}' is already declared") }
  Part { name, width: read_width(edit line), kind }
}

fn read_width(edit line: Line) -> Bits { Int(line.number_in(1, 64, "a width")) }

fn Datapath.add_part(edit self, take part: Part) {
  proved require part.kind is not :wire(value) or value.is_within(@parts.size, @memory is not none)

  @part_numbers[part.name] = @parts.size
  @parts.push(part)
}

fn Datapath.add_memory(edit self, edit line: Line) {
  if @memory is not none { fail line.mistake("there's already a memory") }
  size = Int(line.number_in(1, max_memory_size, "a number of words"))
  if not size.is_power_of_two() {
    fail line.mistake("the memory's size must be a power of two")
  }

  @memory = Memory { size, width: read_width(edit line) }
}

fn Datapath.add_signal(edit self, edit line: Line) {
  var signal = Signal { name: read_new_name(edit line) }
  if @signal_numbers.has(signal.name) { fail line.mistake("'{signal.name}' is already a signal") }

  var has_action = line.eat(":")
  while has_action {
    if line.eat("halt") {
      signal.halts = true
    } else {
      signal.transfers.push(@read_transfer(edit line))
    }

    has_action = line.eat(",")
  }

  @signal_numbers[signal.name] = @signals.size
  @signals.push(signal)
  @check_destinations(BitSet.of([@signals.size - 1]), line)
}

fn Datapath.read_transfer(self, edit line: Line) -> Transfer {
  claim if succeeds { result.is_within(@parts.size, @memory is not none) }

  if line.eat("print") {
    return Transfer { to: :printer, value: @read_expression(edit line) }
  }

  to: Destination = if line.eat("memory") {
    :cell(@read_address(edit line))
  } else {
    :part(@read_part(edit line))
  }

  line.expect_token("=")
  value = @read_expression(edit line)
  if to is :part(number) { @check_driver(number, value, line) }
  Transfer { to, value }
}

// Buses and wires settle in the order that they're declared, which rules out loops among them.
fn Datapath.check_driver(self, driven: Size, value: Expression, line: Line) {
  proved require driven < @parts.size, value.is_within(@parts.size, @memory is not none)
  claim never panics

  part = @parts[driven]
  if part.kind is :register { return }
  if part.kind is :wire(_) {
    fail line.mistake("'{part.name}' is a wire, so no signal can set it")
  }

  for operand in [value.first] + value.rest.map(((_, operand)) => operand) {
    if operand is :part(source) | :cell(source) and source >= driven {
      if @parts[source].kind is :register { continue }
      fail line.mistake("'{@parts[source].name}' must be declared above '{part.name}' to drive it")
    }
  }
}

fn Datapath.read_expression(self, edit line: Line) -> Expression {
  claim if succeeds { result.is_within(@parts.size, @memory is not none) }

  var expression = Expression { first: @read_operand(edit line) }
  while Operator.all.first_where(each => line.peek() == each.symbol) is some(operator) {
    if expression.rest.first() is some((first, _)) and (first != operator or not first.can_repeat) {
      fail line.mistake("'{operator.symbol}' can't follow '{first.symbol}', so use a wire for one")
    }

    line.expect_token(operator.symbol)
    expression.rest.push((operator, @read_operand(edit line)))
  }

  expression
}

fn Datapath.read_operand(self, edit line: Line) -> Operand {
  if line.is_at_number() {
    return :constant(line.number_in(0, u64.max_value(), "a number"))
  }

  if line.eat("memory") { :cell(@read_address(edit line)) } else { :part(@read_part(edit line)) }
}

fn Datapath.read_address(self, edit line: Line) -> Size {
  if @memory is none { fail line.mistake("no memory is declared above") }
  line.expect_token("[")
  number = @read_part(edit line)
  line.expect_token("]")
  number
}

pub fn Datapath.read_part(self, edit line: Line) -> Size {
  claim if succeeds { result < @parts.size }

  name = line.name("a register, a bus or a wire")
  @part_numbers.get(name) else fail line.mistake("no register, bus or wire above is named '{name}'")
}

pub fn Datapath.read_signal(self, edit line: Line) -> Size {
  claim if succeeds { result < @signals.size }

  name = line.name("a signal")
  @signal_numbers.get(name) else fail line.mistake("no signal above is named '{name}'")
}

// Fails if these signals would set the same thing twice in one cycle. In hardware that's a short
// circuit, and here the result would depend on their order.
pub fn Datapath.check_destinations(self, signals: BitSet, line: Line) {
  proved require are_below(signals, @signals.size)
  claim never panics

  var setters = Map<Str, Str>()
  for number in signals.iter() {
    signal = @signals[number]
    for transfer in signal.transfers {
      destination: Str = match transfer.to {
        :part(part) => @parts[part].name
        :cell(_) => "the memory"
        :printer => "the printer"
      }

      if setters.get(destination) is some(other) {
        fail line.mistake("{destination} is set twice in one cycle, by {other} and {signal.name}")
      }

      setters[destination] = signal.name
    }
  }
}
