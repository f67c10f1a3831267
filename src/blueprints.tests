// Random machines for tests, and the text of their files. A blueprint follows README.md and shares
// nothing with the code that reads a file, so it says what a file was meant to hold.
import random { Rng }

pub type Term = number(u64) | named(Text) | cell(Text)
pub data Formula { symbol: Text, terms: List<Term> }
pub type Kind = register | bus | wire(Formula)
pub data Part { name: Text, width: Int, kind: Kind }
pub type Action = set(Text, Formula) | store(Text, Formula) | print(Formula) | halt
pub data Signal { name: Text, actions: List<Action> }
pub type Arrow = next | dispatch | goto(Int) | branch(target: Int, condition: Text)
pub data Row { signals: List<Text>, arrow: Arrow }

// `first_rows` has the row of each opcode that has an instruction.
pub data Dispatch { part: Text, otherwise: Int, first_rows: Map<Int, Int> }

// A memory of no words isn't declared.
pub data Blueprint {
  memory_size: Int,
  memory_width: Int,
  parts: List<Part> = [],
  signals: List<Signal> = [],
  dispatch: Dispatch? = none,
  rows: List<Row> = [],
  pinned_fields: List<List<Text>> = [],
}

// Parts and signals share these names, and some of them start like keywords or like each other.
const stems: List<Text> = [
  "a", "A", "a_", "_", "printer", "next_", "memory_", "else", "x0x", "row", "fields",
]

const widths = [1, 2, 3, 4, 8, 33, 63, 64]
const symbols: List<Text> = ["+", "-", "&", "|", "^", "<<", ">>", "==", "!=", "<"]

fn pick<T: Copy>(items: [T], edit rng: Rng) -> T { items[rng.below(items.size)] }

fn name_at(index: Int) -> Text {
  if index < stems.size { stems[index] } else { "n{index}" }
}

pub fn Blueprint.random(edit rng: Rng) -> Blueprint {
  var made = Blueprint {
    memory_size: pick([0, 1, 4, 16], edit rng),
    memory_width: pick(widths, edit rng),
  }

  for index in 0..rng.between(1, 8) {
    kind: Kind = match rng.below(4) {
      0 => :bus
      1 => :wire(made.formula(made.parts, edit rng))
      else => :register
    }

    made.parts.push(Part { name: name_at(index), width: pick(widths, edit rng), kind })
  }

  // Some machines have more signals than a 64-bit word has bits.
  for index in 0..pick([0, 3, 6, 12, 12, 12, 70], edit rng) {
    var actions = List<Action>()
    for _ in 0..rng.below(4) {
      action = made.action(edit rng)
      if not sets_twice(actions + [action]) { actions.push(action) }
    }

    made.signals.push(Signal { name: name_at(index), actions })
  }

  row_count = rng.between(1, 24)
  if made.parts.first_where(part => part.width <= 4) is some(part) and rng.chance(0.8) {
    var first_rows = Map<Int, Int>()
    for _ in 0..rng.below(8) {
      first_rows[rng.below(1 << part.width)] = rng.below(row_count)
    }

    made.dispatch = Dispatch { part: part.name, otherwise: rng.below(row_count), first_rows }
  }

  // The rows are drawn from a few words, so that a second table often pays.
  words = List.filled_by(rng.between(1, 10), _ => made.word(edit rng))
  for address in 0..row_count {
    target = rng.below(row_count)
    arrow: Arrow = match rng.below(if address == row_count - 1 { 2 } else { 8 }) {
      0 if made.dispatch is not none => :dispatch
      0 | 1 => :goto(target)
      2 | 3 => :branch(target, pick(made.parts, edit rng).name)
      else => :next
    }

    made.rows.push(Row { signals: pick(words, edit rng), arrow })
  }

  if rng.chance(0.5) { made.pin_some_signals(edit rng) }
  made
}

// Offers signals, used or not, to one field after another. Each takes a few that never meet.
fn Blueprint.pin_some_signals(edit self, edit rng: Rng) {
  var names = @signals.map(signal => signal.name)
  rng.shuffle(edit names)
  for _ in 0..rng.between(1, 5) {
    var field = List<Text>()
    for _ in 0..rng.between(1, 9) {
      name = names.pop() else break
      if not @rows.any(row => row.uses_two_of(field + [name])) { field.push(name) }
    }

    if not field.is_empty() { @pinned_fields.push(field) }
  }
}

pub fn Row.uses_two_of(self, names: [Text]) -> Bool { names.count(name => @signals.has(name)) > 1 }

fn Blueprint.formula(self, sources: [Part], edit rng: Rng) -> Formula {
  symbol = pick(symbols, edit rng)
  term_count = rng.between(1, if "+-&|^".contains(symbol) { 4 } else { 2 })
  terms = List<Term>.filled_by(term_count, _ => {
    if sources.is_empty() or rng.chance(0.4) {
      return :number(
        pick([0, 1, 2, 3, 63, 64, 65, 1 << 32, 1 << 63, u64.max_value(), rng.next()], edit rng)
      )
    }

    name = pick(sources, edit rng).name
    if @memory_size > 0 and rng.chance(0.25) { :cell(name) } else { :named(name) }
  })

  Formula { symbol, terms }
}

fn Blueprint.action(self, edit rng: Rng) -> Action {
  at = rng.below(@parts.size)
  part = @parts[at]
  if rng.chance(0.03) { return :halt }
  if @memory_size > 0 and rng.chance(0.15) { return :store(part.name, @formula(@parts, edit rng)) }
  if part.kind is :wire(_) or rng.chance(0.2) { return :print(@formula(@parts, edit rng)) }
  if part.kind is :register { return :set(part.name, @formula(@parts, edit rng)) }

  // A bus may be driven from anything above it, and from any register.
  sources = @parts[..at] + @parts[at..].filter(each => each.kind is :register)
  :set(part.name, @formula(sources, edit rng))
}

fn Blueprint.word(self, edit rng: Rng) -> List<Text> {
  var names = List<Text>()
  for _ in 0..min(rng.below(8), @signals.size) {
    name = pick(@signals, edit rng).name
    if not names.has(name) and not sets_twice(@actions_of(names + [name])) { names.push(name) }
  }

  names
}

pub fn Blueprint.actions_of(self, names: [Text]) -> List<Action> {
  @signals.filter(signal => names.has(signal.name)).flat_map(signal => signal.actions)
}

pub fn Blueprint.part(self, name: Str) -> Part {
  @parts.first_where(part => part.name == name) else panic("a blueprint names its own parts")
}

// Returns the first row for each value of the opcode.
pub fn Blueprint.dispatch_table(self) -> List<Int> {
  dispatch = @dispatch else return []
  List.filled_by(1 << @part(dispatch.part).width, opcode => {
    dispatch.first_rows.get(opcode) else dispatch.otherwise
  })
}

pub fn sets_twice(actions: [Action]) -> Bool {
  places = actions.filter_map(action => match action {
    :set(name, _) => some(Text("part {name}"))
    :store(_, _) => some(Text("memory"))
    :print(_) => some(Text("printer"))
    :halt => none
  })

  Set.of(places).size < places.size
}

// Writes the machine's file, choosing at random among the ways to say each thing.
pub fn Blueprint.text(self, edit rng: Rng) -> Text {
  var lines = List<Text>()
  if @memory_size > 0 {
    lines.push("memory {spell(u64(@memory_size), edit rng)} {@memory_width}")
  }

  for part in @parts {
    declared = "{part.name} {spell(u64(part.width), edit rng)}"
    lines.push(match part.kind {
      :register => "register {declared}"
      :bus => "bus {declared}"
      :wire(formula) => "wire {declared}~=~{formula.text(edit rng)}"
    })
  }

  if @dispatch is some(dispatch) {
    lines.push("dispatch {dispatch.part} else row{dispatch.otherwise}")
  }

  // A signal may be declared between rows, as long as it's above the first that uses it.
  var declared_count = 0
  for address, row in @rows {
    needed = @signals.find_last_where(signal => row.signals.has(signal.name)) else -1
    while declared_count < @signals.size and (declared_count <= needed or rng.chance(0.5)) {
      lines.push(@signals[declared_count].text(edit rng))
      declared_count += 1
    }

    var heads: List<Text> = ["row{address}~:"]
    if @dispatch is some(dispatch) {
      for opcode, first_row in dispatch.first_rows {
        if first_row != address { continue }
        heads.push("instruction op{opcode} {spell(u64(opcode), edit rng)}~:")
      }
    }

    rng.shuffle(edit heads)
    body = row.text(@signals[..declared_count], edit rng)
    lines.append(heads)
    if rng.chance(0.5) { lines[lines.size - 1].add("~{body}") } else { lines.push(body) }
  }

  for signal in @signals[declared_count..] { lines.push(signal.text(edit rng)) }

  // A field's line goes anywhere below its signals and the field before it.
  var at = 0
  for field in @pinned_fields {
    last = lines.find_last_where(line => field.any(name => line.cut('~').0 == "signal {name}"))
      else panic("a blueprint pins its own signals")
    at = rng.between(max(at, last) + 1, lines.size)
    lines.insert(at, "field {field.join(" ")}")
  }

  join_lines(lines, edit rng)
}

fn Row.text(self, declared: [Signal], edit rng: Rng) -> Text {
  var text = @signals.join(" ")
  if not declared.is_empty() and rng.chance(0.3) {
    text = ""
    for signal in declared {
      text.add("{Int(@signals.has(signal.name))}{pick(["", "", "_", " "], edit rng)}")
    }
  }

  match @arrow {
    :next => if text == "" or rng.chance(0.3) { "{text}~->~next" } else { text }
    :dispatch => "{text}~->~dispatch"
    :goto(target) => "{text}~->~row{target}"
    :branch(target, condition) => "{text}~->~row{target} if {condition}"
  }
}

fn Signal.text(self, edit rng: Rng) -> Text {
  actions = @actions.map(action => match action {
    :set(name, formula) => "{name}~=~{formula.text(edit rng)}"
    :store(name, formula) => "memory~[~{name}~]~=~{formula.text(edit rng)}"
    :print(formula) => "print {formula.text(edit rng)}"
    :halt => "halt"
  })

  if actions.is_empty() { "signal {@name}" } else { "signal {@name}~:~{actions.join("~,~")}" }
}

fn Formula.text(self, edit rng: Rng) -> Text {
  terms = @terms.map(term => match term {
    :number(number) => spell(number, edit rng)
    :named(name) => name
    :cell(name) => "memory~[~{name}~]"
  })

  terms.join("~{@symbol}~")
}

pub fn spell(number: u64, edit rng: Rng) -> Text {
  match rng.below(5) {
    0 => "0x{number.to_radix(16, 1)}"
    1 => "0x{number.to_radix(16, 3).upper_ascii()}"
    2 => "0b{number.to_radix(2, 1)}"
    3 => "0{number}"
    else => "{number}"
  }
}

// A ~ in a line marks a place where a space is optional.
pub fn join_lines(lines: [Text], edit rng: Rng) -> Text {
  var text = ""
  for line in lines {
    for piece in line.split('~') { text.add("{pick(["", " ", "\t "], edit rng)}{piece}") }
    text.add(pick(["\n", "\n", "\r\n", "\n\n", "# halt -> row0\n", " \n # é #\n"], edit rng))
  }

  text
}
