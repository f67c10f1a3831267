// Small machines that count, and programs for them, for the tests of the command.

// Each instruction is one row, so no row branches. A program counts by repeating `inc`.
pub const stepping_counter = """
  memory 4 4
  register pc 2
  register n 4
  bus opcode 2
  signal fetch: opcode = memory[pc], pc = pc + 1
  signal up: n = n + 1
  signal show: print n
  signal stop: halt
  signal spare
  dispatch opcode else end
  top: fetch -> dispatch
  instruction end 0: stop -> top
  instruction inc 1: up -> top
  instruction out 2: show -> top
  """

// A program that passes on the stepping counter.
pub const prints_one_twice = "inc out out end\nexpect 1 1"

pub const stepping_counter_report = """
  First table: 4 words of 4 bits
    bits 0-1  field   0=fetch 1=up 2=show 3=stop
    bits 2-3  step    1=goto 2=dispatch
    no bits   target  the row that goto and if lead to

  There's no second table, since none was found that saves bits.

  Dispatch table: 4 words of 2 bits
    the first row for each value of opcode

  Never on: spare

  Version    Words x width  Bits
  wide       4 x 7 + 4 x 2    36
  one level  4 x 4 + 4 x 2    24
  Saved 12 of 36 bits (33.3%).

  """

// Its instruction `count` takes three rows, and branches back for as long as n is below 3.
pub const looping_counter = """
  memory 16 4
  register pc 4
  register n 8
  bus opcode 4
  wire is_small 1 = n < 3
  signal read: opcode = memory[pc], pc = pc + 1
  signal up: n = n + 1
  signal show: print n
  signal stop: halt
  signal spare
  dispatch opcode else end
  fetch: read -> dispatch
  instruction count 1:
    up
    show -> count if is_small
    -> fetch
  instruction end 0:
    stop -> fetch

  """

// A program that passes on the looping counter.
pub const counts_to_four = "expect 1 2 3 4\ncount count\nend\n"

// It has an instruction `jmp`, so a program can loop or skip. Its fields are pinned.
pub const jumping_counter = """
  memory 8 4
  register pc 4
  register n 4
  bus opcode 2
  signal read: opcode = memory[pc], pc = pc + 1
  signal jump: pc = memory[pc]
  signal up: n = n + 1
  signal show: print n
  signal stop: halt
  field read jump up stop
  field show
  dispatch opcode else end
  fetch: read -> dispatch
  instruction end 0: stop -> fetch
  instruction tick 1: up show -> fetch
  instruction jmp 2: jump -> fetch

  """
