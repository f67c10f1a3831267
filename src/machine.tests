import random
import ./blueprints { Blueprint, sets_twice }
import ./samples { campus8 }

const declarations = """
  register ir 2
  register zero 1
  signal a: ir = 1
  signal b: ir = 2
  signal c
  dispatch ir else top

  """

fn mistake_in(rows: Str) -> Text {
  _ = parse(declarations + rows) catch e { return "{e.line}: {e.message}" }
  "no mistake"
}

test "rows have signals, labels and each kind of successor" {
  machine = parse(
    declarations + """
      top: c a -> dispatch
      instruction one 1:
      instruction three 3: -> last if zero
        b
        -> next
        c -> one if ir
        -> top if zero
      last:
        -> top
      """
  )

  rows = machine.microcode.rows
  expect rows.map(row => row.signals.list()) == [[0, 2], [], [1], [], [2], [], []]
  expect rows.map(row => row.successor)
    == [:dispatch, :branch(1, 6), :next, :next, :branch(0, 1), :branch(1, 0), :goto(0)]

  expect machine.microcode.dispatch_table == [0, 1, 0, 1]
  expect machine.conditions == [0, 1] and machine.opcode_part == 0
  expect machine.opcodes == Map.of_pairs([("one", u64(1)), ("three", 3)])
}

test "a row can be written in bits" {
  machine = parse(declarations + "top: {each("011", "0_11", "01 1")} -> top")
  expect machine.microcode.rows[0].signals.list() == [1, 2]
  expect mistake_in("top: {each("01", "0110", "012")} -> top")
    == "7: expected a 0 or a 1 for each of the 3 signals above"
}

test "the machine can't run off the end of its rows" {
  expect mistake_in(each("top: a", "top: -> top if zero"))
    == "7: the last row has no row below it to go on to"

  expect mistake_in("top: -> top\nend:") == "8: no row follows the label 'end'"
  expect mistake_in("top: -> nowhere") == "7: no row has the label 'nowhere'"
  expect mistake_in("start: -> start") == "6: no row has the label 'top'"
  expect mistake_in("") == "1: the file has no rows of microcode"
}

test "a bad row is refused" {
  expect mistake_in("top: d -> top") == "7: no signal above is named 'd'"
  expect mistake_in("top: a b -> top") == "7: ir is set twice in one cycle, by a and b"
  expect mistake_in("top: a\ntop: -> top") == "8: 'top' is already a label"
}

test "a bad dispatch is refused" {
  expect mistake_in("instruction x 4:") == "7: expected an opcode from 0 to 3, but found '4'"
  expect mistake_in("instruction x 1:\ninstruction y 1:") == "8: opcode 1 is already 'x'"
  expect mistake_in("dispatch zero else top") == "7: there's already a dispatch line"
  expect parse(each("-> dispatch", "instruction x 0:")) fails Mistake {
    line: 1,
    message: "there's no dispatch line above",
  }

  expect parse("register ir 17\ndispatch ir else top") fails Mistake {
    line: 2,
    message: "an opcode can be at most 16 bits wide",
  }
}

test "a field line may stand anywhere below its signals, and isn't a row" {
  machine = parse(declarations + "field c a\ntop: a\nend:\nfield b  # between rows\nb c -> end")
  expect machine.microcode.pinned_fields == [[2, 0], [1]]
  expect machine.microcode.rows.map(row => row.successor) == [:next, :goto(1)]
}

test "a bad field line is refused" {
  expect mistake_in("field  # a") == "7: expected a signal, but found the end of the line"
  expect mistake_in("field a, b") == "7: expected a signal, but found ','"
  expect mistake_in("field a -> top") == "7: expected a signal, but found '->'"
  expect mistake_in("field 011") == "7: expected a signal, but found '011'"
  expect mistake_in("field a d\nsignal d") == "7: no signal above is named 'd'"
  expect mistake_in("field ir") == "7: no signal above is named 'ir'"
  expect mistake_in("field a b a") == "7: 'a' is already pinned"
  expect mistake_in("field a b\nfield c b") == "8: 'b' is already pinned"
  expect mistake_in("top: field a") == "7: no signal above is named 'field'"
}

test "nothing can be named field" {
  declaration = each("signal field", "register field 1", "bus field 1", "instruction field 1:")
  expect mistake_in(declaration) == "7: 'field' is a keyword, so it can't be a name"
  expect mistake_in("field: -> field") == "7: expected a signal, but found ':'"
}

test "a row can't use two signals of a pinned field, above its line or below" {
  row = each("a c", "101")
  expect mistake_in("field c b a\ntop: c c\n{row} -> top")
    == "9: c and a can't both be on, since line 7 pins them to one field"
  expect mistake_in("top: {row}\n{row} -> top\nfield a c")
    == "7: a and c can't both be on, since line 9 pins them to one field"
}

test "the example machine is valid" {
  machine = parse(campus8)
  expect machine.microcode.signal_count == 38 and machine.opcodes.size == 60
}

// Returns the rows as they were read, with a name in place of each signal's or condition's number.
pub fn rows_by_name(machine: Machine) -> List<blueprints.Row> {
  machine.microcode.rows.map(row => blueprints.Row {
    signals: row.signals.list().map(signal => machine.datapath.signals[signal].name).sorted(),
    arrow: match row.successor {
      :next => :next
      :dispatch => :dispatch
      :goto(target) => :goto(target)
      :branch(condition, target) =>
        :branch(target, machine.datapath.parts[machine.conditions[condition]].name)
    },
  })
}

test "the rows that are read are those that were written, however they're spelled" (seed: u32) {
  var rng = random.new(seed)
  for _ in 0..10 {
    blueprint = Blueprint.random(edit rng)
    machine = parse(blueprint.text(edit rng))
    expect rows_by_name(machine)
      == blueprint.rows.map(row => blueprints.Row { ..row, signals: row.signals.sorted() })

    expect machine.microcode.pinned_fields.map(
      field => field.map(signal => machine.datapath.signals[signal].name)
    ) == blueprint.pinned_fields

    expect machine.microcode.signal_count == blueprint.signals.size
    expect machine.microcode.dispatch_table.map(row => Int(row)) == blueprint.dispatch_table()
  }
}

test "a row is refused just when it sets a thing or a pinned field twice" (seed: u32) {
  var rng = random.new(seed)
  for _ in 0..10 {
    var blueprint = Blueprint.random(edit rng)
    signal = rng.choice(blueprint.signals) else continue
    address = rng.below(blueprint.rows.size)
    blueprint.rows[address].signals.push_unique(signal.name)

    message = {
      _ = parse(blueprint.text(edit rng))
      ""
    } catch e {
      e.message
    }

    if sets_twice(blueprint.actions_of(blueprint.rows[address].signals)) {
      expect message.contains("is set twice in one cycle")
    } else if blueprint.pinned_fields.any(field => blueprint.rows[address].uses_two_of(field)) {
      expect message.ends_with("pins them to one field")
    } else {
      expect message == ""
    }
  }
}

// Each line of a random machine in turn has a mark added at its end, or one of its own left out.
test "a line with a mark too many or too few is refused, and named" (seed: u32) {
  var rng = random.new(seed)
  lines = Blueprint.random(edit rng).text(edit rng).lines().map(line => Text(line.cut('#').0))
  for index, line in lines {
    var damaged = [line + " ]"].list()
    for at, mark in line.bytes {
      if mark is '[' | ']' | ':' | ',' { damaged.push("{line[..at]} {line[at + 1..]}") }
    }

    var changed = copy lines
    changed[index] = damaged[rng.below(damaged.size)]
    mistake_line = {
      _ = parse(changed.join("\n"))
      0
    } catch e {
      e.line
    }

    expect mistake_line == index + 1
  }
}
