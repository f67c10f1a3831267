const parts = "register a 8\nbus low 8\nbus high 8\nwire zero 1 = a == 0\nregister b 8\n"

fn declared(text: Str) -> Datapath {
  var datapath = Datapath.new(), lines = source.lines(parts + text)
  for edit line in lines {
    is_declaration = datapath.declare(edit line)
    expect is_declaration
  }

  datapath
}

fn mistake_in(text: Str) -> Text {
  _ = declared(text) catch e { return e.message }
  "no mistake"
}

test "a signal can do several things, or nothing" {
  datapath = declared("memory 16 8\nsignal s: low = b + memory[a] + 1, halt\nsignal spare")
  sum = Expression { first: :part(4), rest: [(:add, :cell(0)), (:add, :constant(1))] }
  expect datapath.signals == [
    Signal { name: "s", transfers: [Transfer { to: :part(1), value: sum }], halts: true },
    Signal { name: "spare" },
  ]
}

test "a bad declaration is refused" {
  expect mistake_in("bus a 8") == "'a' is already declared"
  expect mistake_in("bus halt 8") == "'halt' is a keyword, so it can't be a name"
  expect mistake_in("bus c 65") == "expected a width from 1 to 64, but found '65'"
  expect mistake_in("bus c 8 8") == "expected the end of the line, but found '8'"
  expect mistake_in("memory 12 8") == "the memory's size must be a power of two"
  expect mistake_in("memory 4 8\nmemory 4 8") == "there's already a memory"
  expect mistake_in("signal s\nsignal s") == "'s' is already a signal"
  expect mistake_in("signal s: a = memory[b]") == "no memory is declared above"
  expect mistake_in("signal s: zero = 1") == "'zero' is a wire, so no signal can set it"
}

test "operators can't be mixed" {
  expect mistake_in("signal s: a = a + b & 1") == "'&' can't follow '+', so use a wire for one"
  expect mistake_in("signal s: a = a < b < 1") == "'<' can't follow '<', so use a wire for one"
}

test "buses and wires can't form a loop" {
  expect mistake_in("signal s: high = low") == "no mistake"
  expect mistake_in("signal s: low = 1 + high") == "'high' must be declared above 'low' to drive it"
  expect mistake_in("memory 4 8\nsignal s: low = memory[low]")
    == "'low' must be declared above 'low' to drive it"

  expect mistake_in("wire w 1 = w") == "no register, bus or wire above is named 'w'"
}

test "a bus can be driven from a register below it, but not from a wire below it" {
  source = each("X", "1 + X", "memory[X]")
  expect mistake_in("memory 4 8\nsignal s: high = {source.replace("X", "b")}") == "no mistake"
  expect mistake_in("memory 4 8\nsignal s: high = {source.replace("X", "zero")}")
    == "'zero' must be declared above 'high' to drive it"
}

test "a signal can't set the same thing twice" {
  expect mistake_in("signal s: a = 1, a = 2") == "a is set twice in one cycle, by s and s"
}
