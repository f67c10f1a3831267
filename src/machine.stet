// Reads a machine's file, which has its datapath and its wide microcode. README.md has the format.
import bitset { BitSet }
import ./datapath { Datapath, all_ones, read_new_name }
import ./fields { are_pinned_once, can_keep_pins }
import ./microcode { Microcode, Row, Successor, are_below }
import ./source { Line, Mistake }

// The dispatch table has an entry for every value of the opcode.
const max_opcode_width = 16

pub type Machine {
  pub readonly datapath: Datapath,
  pub readonly microcode: Microcode,
  pub readonly conditions: List<Size>,   // The part that each condition tests.
  pub readonly opcode_part: Size?,       // The part that addresses the dispatch table.
  pub readonly opcodes: Map<Text, u64>,  // By the instruction's name.
}
  claim @microcode.is_valid() and @microcode.signal_count == @datapath.signals.size
  claim can_keep_pins(@microcode)
  claim every part in @conditions { part < @datapath.parts.size }

  // The conditions are the parts that some row tests, in the order that they're declared. So
  // nothing else about the rows can change a step code.
  claim every condition, part in @conditions {
    every earlier in 0..condition { @conditions[earlier] < part }
  }
  claim every condition in 0..@conditions.size {
    any row in @microcode.rows { row.successor is :branch(tested, _) and tested == condition }
  }

  // It starts at a row, and can't run off the end of its store.
  claim @microcode.rows.size > 0
  claim every address, row in @microcode.rows {
    row_count = @microcode.rows.size
    match row.successor {
      :next => address + 1 < row_count
      :goto(target) => target < row_count
      :dispatch => @opcode_part is not none
      :branch(condition, target) =>
        condition < @conditions.size and target < row_count and address + 1 < row_count
    }
  }

  // Every value of the opcode leads to a row.
  claim every address in @microcode.dispatch_table { address < @microcode.rows.size }
  claim if @opcode_part is some(part) {
    part < @datapath.parts.size
      and @microcode.dispatch_table.size == 1 << @datapath.parts[part].width
  }

pub fn parse(text: Str) -> Machine fails Mistake {
  claim never panics

  var reader = Reader {}, lines = source.lines(text)
  for edit line in lines {
    if not reader.datapath.declare(edit line) { reader.read_microcode(edit line) }
  }

  reader.finish()
}

// A label can be used above its row, so uses are looked up at the end.
type LabelUse { name: Text, line: Size }
type Label { address: Size, line: Size }
type Arrow = next | dispatch | goto(LabelUse) | branch(part: Size, target: LabelUse)
type Draft { signals: BitSet, arrow: Arrow, line: Size }
type Dispatch { part: Size, otherwise: LabelUse }
type FieldLine { signals: List<Size>, line: Size }

type Reader {
  datapath: Datapath = Datapath.new(),
  drafts: List<Draft> = [],
  labels: Map<Text, Label> = Map(),
  dispatch: Dispatch? = none,
  instructions: Map<u64, Text> = Map(),  // By opcode.
  field_lines: List<FieldLine> = [],
  pinned: BitSet = BitSet.new(),  // The signals that those lines name.
}
  claim every draft in @drafts { are_below(draft.signals, @datapath.signals.size) }
  claim every draft in @drafts {
    can_follow(draft.arrow, @datapath.parts.size, @dispatch is not none)
  }
  claim every _, label in @labels { label.address <= @drafts.size }
  claim if @dispatch is some(dispatch) {
    dispatch.part < @datapath.parts.size
      and @datapath.parts[dispatch.part].width <= max_opcode_width
  }

  claim are_pinned_once(@field_lines.map(field => field.signals), @datapath.signals.size)
  claim every field in @field_lines {
    every signal in field.signals { @pinned.has(signal) }
  }

  // Each instruction has an opcode that fits, and a label.
  claim every opcode, name in @instructions {
    @labels.has(name)
      and @dispatch is some(dispatch)
      and opcode < 1 << @datapath.parts[dispatch.part].width
  }

// What an arrow depends on has been read.
spec fn can_follow(arrow: Arrow, part_count: Int, has_dispatch: Bool) -> Bool {
  match arrow {
    :next | :goto(_) => true
    :dispatch => has_dispatch
    :branch(part, _) => part < part_count
  }
}

fn Reader.read_microcode(edit self, edit line: Line) {
  if line.eat("dispatch") { return @read_dispatch(edit line) }
  if line.eat("field") { return @read_field(edit line) }

  if line.eat("instruction") {
    @read_instruction(edit line)
  } else if line.is_at_label() {
    @add_label(read_new_name(edit line), line)
    line.expect_token(":")
  }

  if line.is_at_end() { return }
  signals = if line.is_at_number() { @read_bits(edit line) } else { @read_names(edit line) }
  arrow: Arrow = if line.eat("->") { @read_arrow(edit line) } else { :next }
  line.expect_end()
  @datapath.check_destinations(signals, line)
  @drafts.push(Draft { signals, arrow, line: line.number })
}

fn Reader.read_dispatch(edit self, edit line: Line) {
  if @dispatch is not none { fail line.mistake("there's already a dispatch line") }
  part = @datapath.read_part(edit line)
  if @datapath.parts[part].width > max_opcode_width {
    fail line.mistake("an opcode can be at most {max_opcode_width} bits wide")
  }

  line.expect_token("else")
  @dispatch = Dispatch { part, otherwise: read_label_use(edit line) }
  line.expect_end()
}

fn Reader.read_field(edit self, edit line: Line) {
  if line.is_at_end() { fail line.expected("a signal") }

  var signals = List<Size>()
  while not line.is_at_end() {
    signal = @datapath.read_signal(edit line)
    if not @pinned.add(signal) {
      fail line.mistake("'{@datapath.signals[signal].name}' is already pinned")
    }

    signals.push(signal)
  }

  @field_lines.push(FieldLine { signals, line: line.number })
}

fn Reader.read_instruction(edit self, edit line: Line) {
  dispatch = @dispatch else fail line.mistake("there's no dispatch line above")
  name = read_new_name(edit line)
  opcode = line.number_in(0, all_ones(@datapath.parts[dispatch.part].width), "an opcode")
  if @instructions.get(opcode) is some(other) {
    fail line.mistake("opcode {opcode} is already '{other}'")
  }

  line.expect_token(":")
  @add_label(name, line)
  @instructions[opcode] = name
}

fn Reader.add_label(edit self, name: Str, line: Line) {
  if @labels.has(name) { fail line.mistake("'{name}' is already a label") }
  @labels[name] = Label { address: @drafts.size, line: line.number }
}

fn Reader.read_names(self, edit line: Line) -> BitSet {
  claim if succeeds { are_below(result, @datapath.signals.size) }

  var signals = BitSet.new()
  while not line.is_at_end() and line.peek() != "->" {
    signals.add(@datapath.read_signal(edit line))
  }

  signals
}

// The leftmost bit is the first signal that was declared.
fn Reader.read_bits(self, edit line: Line) -> BitSet {
  claim if succeeds { are_below(result, @datapath.signals.size) }

  var bits = ""
  while line.is_at_number() { bits.add(line.word("bits").replace("_", "")) }

  signal_count = @datapath.signals.size
  if bits.size != signal_count or not bits.bytes.all(bit => bit is '0' | '1') {
    fail line.mistake("expected a 0 or a 1 for each of the {signal_count} signals above")
  }

  var signals = BitSet.new()
  for signal, bit in bits.bytes {
    if bit == '1' { signals.add(signal) }
  }

  signals
}

fn Reader.read_arrow(self, edit line: Line) -> Arrow {
  claim if succeeds {
    can_follow(result, @datapath.parts.size, @dispatch is not none)
  }

  if line.eat("next") { return :next }
  if line.eat("dispatch") {
    if @dispatch is none { fail line.mistake("there's no dispatch line above") }
    return :dispatch
  }

  target = read_label_use(edit line)
  if not line.eat("if") { return :goto(target) }
  :branch(@datapath.read_part(edit line), target)
}

fn read_label_use(edit line: Line) -> LabelUse {
  LabelUse { name: line.name("a label"), line: line.number }
}

fn Reader.finish(self) -> Machine {
  last = @drafts.last() else fail Mistake { line: 1, message: "the file has no rows of microcode" }
  if last.arrow is :next | :branch(_, _) {
    fail Mistake { line: last.line, message: "the last row has no row below it to go on to" }
  }

  var opcodes = Map<Text, u64>()
  for opcode, name in @instructions { opcodes[name] = opcode }
  for name, label in @labels {
    if label.address == @drafts.size {
      fail Mistake { line: label.line, message: "no row follows the label '{name}'" }
    }
  }

  conditions = @tested_parts()
  var rows = List<Row>()
  for at, draft in @drafts {
    invariant rows.size == at
    invariant every i, row in rows {
      row.signals == @drafts[i].signals and @leads_to(@drafts[i].arrow, row.successor, conditions)
    }

    @check_pinned_fields(draft)
    rows.push(Row { signals: draft.signals, successor: @successor(draft.arrow, conditions) })
  }

  Machine {
    datapath: @datapath,
    microcode: Microcode {
      signal_count: @datapath.signals.size,
      rows,
      dispatch_table: @dispatch_table(),
      pinned_fields: @field_lines.map(field => field.signals),
    },
    conditions,
    opcode_part: @dispatch?.part,
    opcodes,
  }
}

// Returns the parts that some row tests, in the order that they're declared.
fn Reader.tested_parts(self) -> List<Size> {
  claim every at, part in result {
    every earlier in 0..at { result[earlier] < part }
  }

  claim every part: Size { result.has(part) == are_testing(@drafts, part) }

  var parts = BitSet.new()
  for done, draft in @drafts {
    invariant every part: Int { parts.has(part) == are_testing(@drafts[..done], part) }

    if draft.arrow is :branch(part, _) { parts.add(part) }
  }

  parts.list()
}

spec fn are_testing(drafts: [Draft], part: Int) -> Bool {
  any draft in drafts { draft.arrow is :branch(tested, _) and tested == part }
}

// Fails if the row uses two signals of a pinned field, since no code stands for both. The field's
// line may be below the row, so this waits for the end of the file.
fn Reader.check_pinned_fields(self, draft: Draft) {
  claim succeeds == every field in @field_lines {
    field.signals.count(signal => draft.signals.has(signal)) <= 1
  }

  for field in @field_lines {
    if field.signals.count(signal => draft.signals.has(signal)) <= 1 { continue }
    used = field.signals.filter(signal => draft.signals.has(signal))
    both = "{@datapath.signals[used[0]].name} and {@datapath.signals[used[1]].name}"
    fail Mistake {
      line: draft.line,
      message: "{both} can't both be on, since line {field.line} pins them to one field",
    }
  }
}

// The successor is the arrow, with its label's row in place of the label, and its part's condition
// in place of the part.
spec fn Reader.leads_to(self, arrow: Arrow, successor: Successor, conditions: [Size]) -> Bool {
  match (arrow, successor) {
    (:next, :next) | (:dispatch, :dispatch) => true
    (:goto(used), :goto(target)) => @labels.get(used.name)?.address == target
    (:branch(part, used), :branch(condition, target)) =>
      conditions.get(condition) == part and @labels.get(used.name)?.address == target
    else => false
  }
}

fn Reader.successor(self, arrow: Arrow, conditions: [Size]) -> Successor {
  proved require arrow is not :branch(part, _) or conditions.has(part)
  claim if succeeds { @leads_to(arrow, result, conditions) }

  match arrow {
    :next => :next
    :dispatch => :dispatch
    :goto(target) => :goto(@address(target))
    :branch(part, target) => {
      condition = conditions.find(part) else panic("each part that's tested is a condition")
      :branch(condition, @address(target))
    }
  }
}

fn Reader.dispatch_table(self) -> List<Size> {
  proved require every _, label in @labels { label.address < @drafts.size }
  claim if succeeds {
    every address in result { address < @drafts.size }
  }

  claim if succeeds and @dispatch is some(dispatch) {
    result.size == 1 << @datapath.parts[dispatch.part].width
  }

  dispatch = @dispatch else return []
  var table = List.filled(1 << @datapath.parts[dispatch.part].width, @address(dispatch.otherwise))
  for opcode, name in @instructions {
    label = @labels.get(name) else panic("an instruction's name is a label")
    table[Int(opcode)] = label.address
  }

  table
}

fn Reader.address(self, used: LabelUse) -> Size {
  if @labels.get(used.name) is some(label) { return label.address }
  fail Mistake { line: used.line, message: "no row has the label '{used.name}'" }
}
