// What the command prints for a machine with `field` lines.
import server/scenarios { CommandResult, run_command }
import ../main { with_files }
import ./counters { counts_to_four, looping_counter }

// Returns the looping counter with a `field` line below the line that ends with `above`.
fn pinned_counter(above: Str, field_line: Str) -> Text {
  looping_counter.replace("{above}\n", "{above}\n{field_line}\n")
}

// Opcode 1 leads to row 1, and all the others to row 4.
fn looping_counter_dispatch() -> Text {
  rows = List.filled_by(16, opcode => if opcode == 1 { "001" } else { "100" })
  List.filled_by(16, opcode => "dispatch {opcode.zero_pad(2)} {rows[opcode]}\n").join("")
}

test "a pinned field has the codes of its line, and programs run on it" with scenarios {
  stdout = """
    First table: 5 words of 6 bits
      bits 0-2  pinned  0=(none) 1=stop 2=show 3=read 4=up
      bits 3-4  step    0=next 1=goto 2=dispatch 3=if(is_small)
      bit 5     target  the row that goto and if lead to

    There's no second table, since none was found that saves bits.

    Dispatch table: 16 words of 3 bits
      the first row for each value of opcode

    Never on: spare

    Version    Words x width   Bits
    wide       5 x 8 + 16 x 3    88
    one level  5 x 6 + 16 x 3    78
    Saved 10 of 88 bits (11.4%).

    good.program: passed
      wide    halted after 14 cycles, and printed 1 2 3 4
      packed  halted after 14 cycles, and printed 1 2 3 4

    1 of 1 program passed.

    """

  files: [(Str, Str)] = [
    ("counter.machine", pinned_counter("signal spare", "field stop show read up")),
    ("good.program", counts_to_four),
  ]

  with_files(files, () => {
    expect run_command("counter.machine good.program") == CommandResult { stdout }
  })
}

test "no signal joins a pinned field, even to save a bit" with scenarios {
  stdout = """
    First table: 5 words of 6 bits
      bit 0     pinned  0=(none) 1=up
      bits 1-2  field   0=(none) 1=read 2=show 3=stop
      bits 3-4  step    0=next 1=goto 2=dispatch 3=if(is_small)
      bit 5     target  the row that goto and if lead to

    There's no second table, since none was found that saves bits.

    Dispatch table: 16 words of 3 bits
      the first row for each value of opcode

    Never on: spare

    Version    Words x width   Bits
    wide       5 x 8 + 16 x 3    88
    one level  5 x 6 + 16 x 3    78
    Saved 10 of 88 bits (11.4%).

    first 0 010010
    first 1 000001
    first 2 111100
    first 3 001000
    first 4 001110

    """

  pinned = pinned_counter("  up", "field up   # between two rows")
  with_files([("counter.machine", pinned)], () => {
    expect run_command("--tables counter.machine")
      == CommandResult { stdout: stdout + looping_counter_dispatch() }
  })
}

test "a pinned signal that's never on keeps its code, and is listed" with scenarios {
  stdout = """
    First table: 5 words of 7 bits
      bits 0-1  pinned  0=(none) 1=spare 2=up
      bits 2-3  field   0=(none) 1=read 2=show 3=stop
      bits 4-5  step    0=next 1=goto 2=dispatch 3=if(is_small)
      bit 6     target  the row that goto and if lead to

    There's no second table, since none was found that saves both chips and bits.

    Dispatch table: 16 words of 3 bits
      the first row for each value of opcode

    Never on: spare

    Version    Words x width   Bits  Chips
    wide       5 x 8 + 16 x 3    88      2
    one level  5 x 7 + 16 x 3    83      2
    Saved 5 of 88 bits (5.7%).

    Chips to buy: 2 of 16 x 8
    first-0-0: words 0-4, bits 0-6, sum 0e3f
    dispatch-0-0: words 0-15, bits 0-2, sum 0fbd

    first 0 0100100
    first 1 0000010
    first 2 1111000
    first 3 0010000
    first 4 0011100

    """

  with_files([("counter.machine", pinned_counter("stop -> fetch", "field spare up"))], () => {
    expect run_command("--tables --chip 16x8 counter.machine")
      == CommandResult { stdout: stdout + looping_counter_dispatch() }
  })
}

test "a pinned field that every row uses keeps code 0" with scenarios {
  clock = """
    signal tick
    signal tock
    signal power
    field tock tick
    top: tick power
    tock power -> top

    """

  stdout = """
    First table: 2 words of 3 bits
      bits 0-1  pinned  0=(none) 1=tock 2=tick
      no bits   field   0=power
      bit 2     step    0=next 1=goto
      no bits   target  the row that goto and if lead to

    There's no second table, since none was found that saves bits.

    Version    Words x width  Bits
    wide       2 x 4             8
    one level  2 x 3             6
    Saved 2 of 8 bits (25.0%).

    first 0 010
    first 1 101

    """

  with_files([("clock.machine", clock)], () => {
    expect run_command("--tables clock.machine") == CommandResult { stdout }
  })
}

test "pinned fields come first in each table, in the order of their lines" with scenarios {
  moves = """
    signal lamp
    signal a_out
    signal b_out
    signal c_out
    signal a_in
    signal b_in
    signal c_in
    signal beep
    field a_in b_in c_in
    field beep
    field c_out b_out a_out
      a_out b_in lamp beep
    second:
      c_out a_in
      c_out a_in
      a_out b_in lamp beep
      a_out b_in lamp
      c_out a_in
      c_out a_in beep
      c_out a_in
      a_out b_in lamp
      a_out b_in lamp beep
      a_out b_in lamp
      c_out a_in
      a_out b_in lamp beep
      c_out a_in
      c_out a_in
      a_out b_in lamp -> second

    """

  stdout = """
    First table: 16 words of 3 bits
      bit 0     pinned   0=(none) 1=beep
      bits 1-2  pointer  a word of the second table

    Second table: 3 words of 7 bits
      bits 0-1  pinned  0=(none) 1=a_in 2=b_in 3=c_in
      bits 2-3  pinned  0=(none) 1=c_out 2=b_out 3=a_out
      bit 4     field   0=(none) 1=lamp
      bit 5     step    0=next 1=goto
      bit 6     target  the row that goto and if lead to

    Never on: b_out c_in

    Version     Words x width   Bits
    wide        16 x 10          160
    one level   16 x 8           128
    two levels  16 x 3 + 3 x 7    69
    Saved 91 of 160 bits (56.9%).

    first 00 001
    first 01 010
    first 02 010
    first 03 001
    first 04 000
    first 05 010
    first 06 011
    first 07 010
    first 08 000
    first 09 001
    first 10 000
    first 11 010
    first 12 001
    first 13 010
    first 14 010
    first 15 100
    second 0 0011110
    second 1 0000101
    second 2 1111110

    """

  with_files([("moves.machine", moves)], () => {
    expect run_command("--tables moves.machine") == CommandResult { stdout }
  })
}
