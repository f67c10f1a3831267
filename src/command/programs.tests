// How the command runs test programs, and what it says of them.
import server/scenarios { CommandResult, run_command }
import ../main { with_files }
import ./counters {
  jumping_counter, looping_counter, prints_one_twice, stepping_counter, stepping_counter_report,
}

test "runs a program on both versions" with scenarios {
  results = """

    good: passed
      wide    halted after 8 cycles, and printed 1 1
      packed  halted after 8 cycles, and printed 1 1

    1 of 1 program passed.

    """

  with_files([("counter", stepping_counter), ("good", prints_one_twice)], () => {
    expect run_command("counter good")
      == CommandResult { stdout: stepping_counter_report + results }
    expect run_command("counter good --max-cycles 8").exit_code == 0
    expect run_command("counter good --max-cycles 7").exit_code == 1
  })
}

test "a program with only words, or only an expect line, runs" with scenarios {
  stdout = """
    First table: 5 words of 6 bits
      bits 0-2  field   0=(none) 1=read 2=up 3=show 4=stop
      bits 3-4  step    0=next 1=goto 2=dispatch 3=if(is_small)
      bit 5     target  the row that goto and if lead to

    There's no second table, since none was found that saves bits.

    Dispatch table: 16 words of 3 bits
      the first row for each value of opcode

    Never on: spare

    Version    Words x width   Bits
    wide       5 x 8 + 16 x 3    88
    one level  5 x 6 + 16 x 3    78
    Saved 10 of 88 bits (11.4%).

    silent.program: passed
      wide    halted after 2 cycles, and printed nothing
      packed  halted after 2 cycles, and printed nothing

    plain.program: passed
      wide    halted after 10 cycles, and printed 1 2 3
      packed  halted after 10 cycles, and printed 1 2 3

    2 of 2 programs passed.

    """

  files: [(Str, Str)] = [
    ("counter.machine", looping_counter),
    ("silent.program", "expect\n"),
    ("plain.program", "count end\n"),
  ]

  with_files(files, () => {
    expect run_command("counter.machine silent.program plain.program") == CommandResult { stdout }
  })
}

test "a program that fails ends it with 1, after the others have run" with scenarios {
  printed = "1 2 3 4 5 6 7 8 9 10 11 12 13 14 15 0 1 2 3 4 and 5 more"
  results = """

    wrong: FAILED, as it didn't print what it expects
      wide    halted after 4 cycles, and printed 0
      packed  halted after 4 cycles, and printed 0
      expected 1

    endless: FAILED, as it didn't halt (see --max-cycles)
      wide    still running after 100 cycles, and printed {printed}
      packed  still running after 100 cycles, and printed {printed}

    0 of 2 programs passed.

    """

  files: [(Str, Str)] = [
    ("counter", stepping_counter),
    ("good", prints_one_twice),
    ("wrong", "out end\nexpect 1"),
    ("endless", "inc out inc out"),
  ]

  with_files(files, () => {
    expect run_command("counter wrong endless --max-cycles 100")
      == CommandResult { exit_code: 1, stdout: stepping_counter_report + results }
    expect run_command("counter wrong good").exit_code == 1
  })
}

test "a program can jump to a label above or below, and its expect lines add up" with scenarios {
  stdout = """
    First table: 4 words of 6 bits
      bits 0-2  pinned  0=(none) 1=read 2=jump 3=up 4=stop
      bit 3     pinned  0=(none) 1=show
      bits 4-5  step    1=goto 2=dispatch
      no bits   target  the row that goto and if lead to

    There's no second table, since none was found that saves bits.

    Dispatch table: 4 words of 2 bits
      the first row for each value of opcode

    Version    Words x width  Bits
    wide       4 x 7 + 4 x 2    36
    one level  4 x 6 + 4 x 2    32
    Saved 4 of 36 bits (11.1%).

    loop.program: FAILED, as it didn't halt (see --max-cycles)
      wide    still running after 100 cycles, and printed 0 1 2 3 4 5 6 7 8 9 10 11 12 13 14 15 0 1 2 3 and 5 more
      packed  still running after 100 cycles, and printed 0 1 2 3 4 5 6 7 8 9 10 11 12 13 14 15 0 1 2 3 and 5 more

    skip.program: passed
      wide    halted after 8 cycles, and printed 0 1
      packed  halted after 8 cycles, and printed 0 1

    1 of 2 programs passed.

    """

  files: [(Str, Str)] = [
    ("jumper.machine", jumping_counter),
    ("loop.program", "again: tick\njmp again\n"),
    ("skip.program", "expect 0\njmp over\ntick tick\nover: tick\nexpect 1\n0b1 0x0\n"),
  ]

  with_files(files, () => {
    expect run_command("--max-cycles 100 jumper.machine loop.program skip.program")
      == CommandResult { exit_code: 1, stdout }
  })
}

test "a cycle reads old values and cuts new ones to fit, in a file with CR LF" with scenarios {
  swapper = """
    memory 4 4
    register a 4
    register b 8
    bus low 4
    wire twice 8 = low + low
    signal load: a = 0x13, b = 0b110
    signal swap: a = b, b = a
    signal drive: low = 0 - 1
    signal keep: memory[b] = twice
    signal show_a: print a
    signal show_cell: print memory[a]
    signal show_twice: print twice
    signal stop: halt
    field load swap stop
    field drive
    field keep
    field show_a show_cell show_twice
    top: load show_twice
      swap drive keep show_a
      0010_0010   # drive show_twice
      show_a
      stop show_cell -> top

    """

  stdout = """
    First table: 5 words of 7 bits
      bits 0-1  pinned  0=(none) 1=load 2=swap 3=stop
      bit 2     pinned  0=(none) 1=drive
      bit 3     pinned  0=(none) 1=keep
      bits 4-5  pinned  0=(none) 1=show_a 2=show_cell 3=show_twice
      bit 6     step    0=next 1=goto
      no bits   target  the row that goto and if lead to

    There's no second table, since none was found that saves bits.

    Version    Words x width  Bits
    wide       5 x 9            45
    one level  5 x 7            35
    Saved 10 of 45 bits (22.2%).

    swap.program: passed
      wide    halted after 5 cycles, and printed 0 3 30 6 14
      packed  halted after 5 cycles, and printed 0 3 30 6 14

    1 of 1 program passed.

    """

  files: [(Str, Str)] = [
    ("swap.machine", swapper.replace("\n", "\r\n")),
    ("swap.program", "expect 0 3 30 6 14\n"),
  ]

  with_files(files, () => {
    expect run_command("swap.machine swap.program") == CommandResult { stdout }
  })
}
