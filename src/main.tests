// These tests run the real main on a simulated computer.
import server/scenarios { CommandResult, run_command, start_command }

// Each instruction is one row, so no row branches. A program counts by repeating `inc`.
const stepping_counter = """
  memory 4 4
  register pc 2
  register n 4
  bus opcode 2
  signal fetch: opcode = memory[pc], pc = pc + 1
  signal up: n = n + 1
  signal show: print n
  signal stop: halt
  signal spare
  dispatch opcode else end
  top: fetch -> dispatch
  instruction end 0: stop -> top
  instruction inc 1: up -> top
  instruction out 2: show -> top
  """

const stepping_counter_report = """
  First table: 4 words of 4 bits
    bits 0-1  field   0=fetch 1=up 2=show 3=stop
    bits 2-3  step    1=goto 2=dispatch
    no bits   target  the row that goto and if lead to

  There's no second table, since none was found that saves bits.

  Dispatch table: 4 words of 2 bits
    the first row for each value of opcode

  Never on: spare

  Version    Words x width  Bits
  wide       4 x 7 + 4 x 2    36
  one level  4 x 4 + 4 x 2    24
  Saved 12 of 36 bits (33.3%).

  """

// Runs the scene on a computer that has the command, and just these files.
fn with_files(files: [(Str, Str)], scene: fn()) {
  scenarios.run(main, autostart: false, files: files.map(file => (file.0, file.1.bytes)), scene)
}

// A program that passes on the stepping counter.
const prints_one_twice = "inc out out end\nexpect 1 1"

test "prints the layout and the bits saved" with scenarios {
  with_files([("counter", stepping_counter)], () => {
    expect run_command("counter") == CommandResult { stdout: stepping_counter_report }
    expect run_command("counter --tables").stdout
      == stepping_counter_report
        + "\nfirst 0 1000\nfirst 1 0111\nfirst 2 0101\nfirst 3 0110\n"
        + "dispatch 0 01\ndispatch 1 10\ndispatch 2 11\ndispatch 3 01\n"
  })
}

test "runs a program on both versions" with scenarios {
  results = """

    good: passed
      wide    halted after 8 cycles, and printed 1 1
      packed  halted after 8 cycles, and printed 1 1

    1 of 1 program passed.

    """

  with_files([("counter", stepping_counter), ("good", prints_one_twice)], () => {
    expect run_command("counter good")
      == CommandResult { stdout: stepping_counter_report + results }
    expect run_command("counter good --max-cycles 8").exit_code == 0
    expect run_command("counter good --max-cycles 7").exit_code == 1
  })
}

test "a program that fails ends it with 1, after the others have run" with scenarios {
  printed = "1 2 3 4 5 6 7 8 9 10 11 12 13 14 15 0 1 2 3 4 and 5 more"
  results = """

    wrong: FAILED, as it didn't print what it expects
      wide    halted after 4 cycles, and printed 0
      packed  halted after 4 cycles, and printed 0
      expected 1

    endless: FAILED, as it didn't halt (see --max-cycles)
      wide    still running after 100 cycles, and printed {printed}
      packed  still running after 100 cycles, and printed {printed}

    0 of 2 programs passed.

    """

  files: [(Str, Str)] = [
    ("counter", stepping_counter),
    ("good", prints_one_twice),
    ("wrong", "out end\nexpect 1"),
    ("endless", "inc out inc out"),
  ]

  with_files(files, () => {
    expect run_command("counter wrong endless --max-cycles 100")
      == CommandResult { exit_code: 1, stdout: stepping_counter_report + results }
    expect run_command("counter wrong good").exit_code == 1
  })
}

test "a bad file ends it with 2, and says where the mistake is" with scenarios {
  files: [(Str, Str)] = [
    ("counter", stepping_counter),
    ("broken", "signal a\n\nb -> x"),
    ("good", prints_one_twice),
    ("typo", "inc\nuot"),
  ]

  with_files(files, () => {
    expect run_command("broken") == CommandResult {
      exit_code: 2,
      stderr: "micropack: broken:3: no signal above is named 'b'\n",
    }

    expect run_command("counter good typo") == CommandResult {
      exit_code: 2,
      stderr: "micropack: typo:2: 'uot' isn't an instruction or a label\n",
    }

    expect run_command("counter --max-cycles 0").exit_code == 2
    expect run_command("x")
      == CommandResult { exit_code: 2, stderr: "micropack: x: no such file or folder\n" }
    expect run_command("--help").stdout.contains("usage")
  })
}

test "a program whose lines end in CR alone isn't taken for one long comment" with scenarios {
  files: [(Str, Str)] = [
    ("counter", stepping_counter),
    ("returns", "# Prints 0, so it should fail.\rexpect 1\rout end\r"),
  ]

  with_files(files, () => {
    expect run_command("counter returns") == CommandResult {
      exit_code: 2,
      stderr: "micropack: returns:1: a line has to end with LF or CR LF\n",
    }
  })
}

test "a reader that goes away ends the tool with 141" with scenarios {
  command = each("counter", "--help")
  with_files([("counter", stepping_counter)], () => {
    process = start_command(command)
    process.close_output()
    expect process.wait_for_exit(1m) == 141
  })
}

const every_feature = """
  memory 8 4
  register pc 3
  register n 4
  bus opcode 2
  wire low 1 = n < 3
  signal fetch : opcode = memory [ pc ] , pc = pc + 1
  signal up : n = n + 1 , memory [ n ] = n << 1
  signal show : print n , halt
  field show up
  dispatch opcode else top
  top : fetch -> dispatch
  instruction inc 1 : up -> top if low
  001 -> top
  ===
  again : inc inc again 0x1
  expect 4
  """

// Each change puts one of the text's words, or nothing, in place of another. The result has to be
// refused, or else do the same on both versions.
test "damaged files never crash it" (changes: [(u8, u8?); 2]) {
  var words = every_feature.replace("\n", " \n ").split(' ').map(word => Text(word))
  for (at, from) in changes {
    words[at % words.size] = if from is some(index) { words[index % words.size] } else { "" }
  }

  (machine_text, program_text) = words.join(" ").cut_text("===")
  loaded = machine.parse(machine_text) catch Mistake(_) { return }
  packed = store.pack(loaded.microcode)
  expect report.sizes(loaded, packed).contains("Saved") and report.layout(loaded, packed) != ""

  assembled = program.assemble(program_text else "", loaded) catch Mistake(_) { return }
  expect trial.run(loaded, packed, assembled, 100).verdict() != :differs
}

test "the files that get damaged start out sound" {
  (machine_text, program_text) = every_feature.cut_text("===")
  loaded = machine.parse(machine_text)
  assembled = program.assemble(program_text else "", loaded)
  expect trial.run(loaded, store.pack(loaded.microcode), assembled, 100).verdict() == :passed
}

// A thorough run damages these files' bytes and the arguments, and fails if the command panics.
test "the command takes files that have every part of both formats" with scenarios {
  (machine_text, program_text) = every_feature.cut_text("===")
  files: [(Str, Str)] = [
    ("machine", "\u{feff}# é\r\n{machine_text}"),
    ("program", "{program_text else ""} # 0b1\n"),
  ]
  with_files(files, () => {
    ran = run_command("machine program --tables --max-cycles 100")
    expect ran.exit_code == 0 and ran.stdout.ends_with("1 of 1 program passed.\n")

    burned = run_command("machine program --max-cycles 100 --chip 4x8 --images out")
    expect burned.exit_code == 0 and burned.stdout.ends_with("Wrote 2 images to out.\n")
  })
}

test "--chip counts the chips of each version, and lists those to buy" with scenarios {
  listing = """
    Version    Words x width  Bits  Chips
    wide       4 x 7 + 4 x 2    36      8
    one level  4 x 4 + 4 x 2    24      6
    Saved 12 of 36 bits (33.3%).

    Chips to buy: 6 of 2 x 3
    first-0-0: words 0-1, bits 0-2, sum 01f7
    first-0-1: words 0-1, bits 3-3, sum 01fd
    first-1-0: words 2-3, bits 0-2, sum 01fb
    first-1-1: words 2-3, bits 3-3, sum 01fc
    dispatch-0-0: words 0-1, bits 0-1, sum 01fb
    dispatch-1-0: words 2-3, bits 0-1, sum 01fc

    first 0 1000

    """

  with_files([("counter", stepping_counter)], () => {
    expect run_command("counter --chip 2x3 --tables").stdout.contains(listing)
  })
}

test "a chip that can't be bought is a bad option" with scenarios {
  with_files([("counter", stepping_counter)], () => {
    for chip in ["100x8", "1x8", "8x33", "8"] {
      ran = run_command("counter --chip {chip}")
      expect ran.exit_code == 2 and ran.stdout == "" and ran.stderr.contains("--chip")
    }
  })
}

test "1,000 chips are listed, and one more is refused" with scenarios {
  // Each row takes one bit, for its step.
  files: [(Str, Str)] = [
    ("most", "signal a\ntop: {"a\n".repeat(1999)}a -> top"),
    ("more", "signal a\ntop: {"a\n".repeat(2000)}a -> top"),
  ]

  with_files(files, () => {
    ran = run_command("most --chip 2x1")
    expect ran.exit_code == 0 and ran.stdout.contains("2000 x 2       4,000  2,000\n")
    expect ran.stdout.contains("Chips to buy: 1,000 of 2 x 1\n")
    expect ran.stdout.ends_with("first-999-0: words 1998-1999, bits 0-0, sum 01fd\n")

    expect run_command("more --chip 2x1") == CommandResult {
      exit_code: 2,
      stderr: "micropack: the packed store needs 1,001 chips of 2x1, and the limit is 1,000\n",
    }
  })
}

// Each letter is a signal, and the rows have semicolons between them.
fn lettered_machine(letters: Str, rows: Str) -> Text {
  letters.char_list().map(letter => "signal {letter}\n").join("") + rows.replace(";", "\n")
}

test "a second level is chosen for the fewest chips" with scenarios {
  rows = "top: b d e; a -> end; a c d e; d e; b e; a c e; a c e; end: a c e -> top"
  stdout = """
    First table: 8 words of 4 bits
      bit 0     field    0=(none) 1=d
      bit 1     step     0=next 1=goto
      bits 2-3  pointer  a word of the second table

    Second table: 4 words of 7 bits
      bits 0-1  field   0=(none) 1=a 2=b
      bit 2     field   0=(none) 1=c
      bit 3     field   0=(none) 1=e
      bits 4-6  target  the row that goto and if lead to

    Version     Words x width  Bits  Chips
    wide        8 x 9            72      6
    one level   8 x 9            72      6
    two levels  8 x 4 + 4 x 7    60      4
    Saved 12 of 72 bits (16.7%).

    Chips to buy: 4 of 4 x 4
    first-0-0: words 0-3, bits 0-3, sum 03dd
    first-1-0: words 4-7, bits 0-3, sum 03da
    second-0-0: words 0-3, bits 0-3, sum 03e0
    second-0-1: words 0-3, bits 4-6, sum 03e7

    first 0 0001
    first 1 0110
    first 2 1001
    first 3 1101
    first 4 0000
    first 5 1000
    first 6 1000
    first 7 1010
    second 0 0001010
    second 1 1110001
    second 2 0001101
    second 3 0001000

    """

  with_files([("m.machine", lettered_machine("abcde", rows))], () => {
    expect run_command("--chip 4x4 --tables m.machine") == CommandResult { stdout }
  })
}

test "a second level that saves only bits isn't used" with scenarios {
  rows =
    "top: b c e; a d -> end; b c e; b c; b c e; b c; b c e; a d e; b c; b c e; b c; end: b c -> top"
  stdout = """
    First table: 12 words of 8 bits
      bit 0     field   0=a 1=b
      bit 1     field   0=c 1=d
      bit 2     field   0=(none) 1=e
      bit 3     step    0=next 1=goto
      bits 4-7  target  the row that goto and if lead to

    There's no second table, since none was found that saves both chips and bits.

    Version    Words x width  Bits  Chips
    wide       12 x 10         120      6
    one level  12 x 8           96      4
    Saved 24 of 120 bits (20.0%).

    Chips to buy: 4 of 8 x 4
    first-0-0: words 0-7, bits 0-3, sum 07a6
    first-0-1: words 0-7, bits 4-7, sum 078b
    first-1-0: words 8-11, bits 0-3, sum 07cc
    first-1-1: words 8-11, bits 4-7, sum 07bc

    """

  with_files([("m.machine", lettered_machine("abcde", rows))], () => {
    expect run_command("--chip 8x4 m.machine") == CommandResult { stdout }
  })
}

test "a second level that saves only chips isn't used" with scenarios {
  rows = "top: -> next; a d; b d; a b; c d; a c; b c; a b c d; -> next; a d; b d; a b; c d; a c; b c; a b c d -> top"
  stdout = """
    First table: 16 words of 5 bits
      bit 0    field   0=(none) 1=a
      bit 1    field   0=(none) 1=b
      bit 2    field   0=(none) 1=c
      bit 3    field   0=(none) 1=d
      bit 4    step    0=next 1=goto
      no bits  target  the row that goto and if lead to

    There's no second table, since none was found that saves both chips and bits.

    Version    Words x width  Bits  Chips
    wide       16 x 5           80      8
    one level  16 x 5           80      8
    Saved 0 of 80 bits (0.0%).

    Chips to buy: 8 of 4 x 4
    first-0-0: words 0-3, bits 0-3, sum 03d6
    first-0-1: words 0-3, bits 4-4, sum 03f8
    first-1-0: words 4-7, bits 0-3, sum 03e6
    first-1-1: words 4-7, bits 4-4, sum 03f8
    first-2-0: words 8-11, bits 0-3, sum 03d6
    first-2-1: words 8-11, bits 4-4, sum 03f8
    first-3-0: words 12-15, bits 0-3, sum 03e6
    first-3-1: words 12-15, bits 4-4, sum 03f9

    """

  with_files([("m.machine", lettered_machine("abcd", rows))], () => {
    expect run_command("--chip 4x4 m.machine") == CommandResult { stdout }
  })
}

const campus8: [u8] = embed "../examples/campus8.machine"

test "the example takes few chips" {
  (word_count, most) = each((256, 5), (64, 8), (32, 14))
  chip = Chip { word_count, word_width: 8 }
  expect store.pack_for(machine.parse(campus8.utf8_lossy()).microcode, chip).chip_count(chip)
    <= most
}

// Its instruction `count` takes three rows, and branches back for as long as n is below 3.
const looping_counter = """
  memory 16 4
  register pc 4
  register n 8
  bus opcode 4
  wire is_small 1 = n < 3
  signal read: opcode = memory[pc], pc = pc + 1
  signal up: n = n + 1
  signal show: print n
  signal stop: halt
  signal spare
  dispatch opcode else end
  fetch: read -> dispatch
  instruction count 1:
    up
    show -> count if is_small
    -> fetch
  instruction end 0:
    stop -> fetch

  """

// A program that passes on the looping counter.
const counts_to_four = "expect 1 2 3 4\ncount count\nend\n"

test "images are written once every program passes, and never over others" with scenarios {
  listing = """
    First table: 5 words of 6 bits
      bits 0-2  field   0=(none) 1=read 2=up 3=show 4=stop
      bits 3-4  step    0=next 1=goto 2=dispatch 3=if(is_small)
      bit 5     target  the row that goto and if lead to

    There's no second table, since none was found that saves both chips and bits.

    Dispatch table: 16 words of 3 bits
      the first row for each value of opcode

    Never on: spare

    Version    Words x width   Bits  Chips
    wide       5 x 8 + 16 x 3    88      4
    one level  5 x 6 + 16 x 3    78      4
    Saved 10 of 88 bits (11.4%).

    Chips to buy: 4 of 8 x 4
    first-0-0: words 0-4, bits 0-3, sum 07cf
    first-0-1: words 0-4, bits 4-5, sum 07ed
    dispatch-0-0: words 0-7, bits 0-2, sum 07dd
    dispatch-1-0: words 8-15, bits 0-2, sum 07e0

    """

  failed = """

    bad.program: FAILED, as it didn't print what it expects
      wide    halted after 14 cycles, and printed 1 2 3 4
      packed  halted after 14 cycles, and printed 1 2 3 4
      expected 1 2 3

    0 of 1 program passed.

    No images were written.

    """

  passed = """

    good.program: passed
      wide    halted after 14 cycles, and printed 1 2 3 4
      packed  halted after 14 cycles, and printed 1 2 3 4

    1 of 1 program passed.

    Wrote 4 images to out.

    """

  files: [(Str, Str)] = [
    ("counter.machine", looping_counter),
    ("good.program", counts_to_four),
    ("bad.program", "expect 1 2 3\ncount count\nend\n"),
  ]

  with_files(files, () => {
    command = "--chip 8x4 --images out counter.machine"
    expect run_command("{command} bad.program")
      == CommandResult { exit_code: 1, stdout: listing + failed }
    expect run_command("{command} good.program bad.program good.program").exit_code == 1
    expect scenarios.read_file_bytes("out/first-0-0.bin") is none

    expect run_command("{command} good.program") == CommandResult { stdout: listing + passed }
    expect run_command("{command} good.program") == CommandResult {
      exit_code: 2,
      stderr: "micropack: --images needs a new or empty folder: out: the folder isn't empty\n",
    }

    expect scenarios.read_file_bytes("out/first-0-0.bin")
      == [0xf1, 0xf2, 0xfb, 0xf8, 0xfc, 0xff, 0xff, 0xff]
  })
}

test "a word of 12 bits takes two bytes, with the low one first" with scenarios {
  rows = "top: 1111111111111; 0000000000000; 1010011100101 -> top"
  stdout = """
    First table: 3 words of 14 bits
      bit 0    field   0=(none) 1=a
      bit 1    field   0=(none) 1=b
      bit 2    field   0=(none) 1=c
      bit 3    field   0=(none) 1=d
      bit 4    field   0=(none) 1=e
      bit 5    field   0=(none) 1=f
      bit 6    field   0=(none) 1=g
      bit 7    field   0=(none) 1=h
      bit 8    field   0=(none) 1=i
      bit 9    field   0=(none) 1=j
      bit 10   field   0=(none) 1=k
      bit 11   field   0=(none) 1=l
      bit 12   field   0=(none) 1=m
      bit 13   step    0=next 1=goto
      no bits  target  the row that goto and if lead to

    There's no second table, since none was found that saves both chips and bits.

    Version    Words x width  Bits  Chips
    wide       3 x 14           42      2
    one level  3 x 14           42      2
    Saved 0 of 42 bits (0.0%).

    Chips to buy: 2 of 4 x 12
    first-0-0: words 0-2, bits 0-11, sum 06c5
    first-0-1: words 0-2, bits 12-13, sum 07f3

    Wrote 2 images to roms.

    """

  with_files([("m.machine", lettered_machine("abcdefghijklm", rows))], () => {
    expect run_command("--chip 4x12 --images roms m.machine") == CommandResult { stdout }
    expect scenarios.read_file_bytes("roms/first-0-0.bin")
      == [0xff, 0xff, 0x00, 0xf0, 0xe5, 0xf4, 0xff, 0xff]
    expect scenarios.read_file_bytes("roms/first-0-1.bin")
      == [0xfd, 0xff, 0xfc, 0xff, 0xff, 0xff, 0xff, 0xff]
  })
}

test "one image is counted as one, and its folder is named as it was given" with scenarios {
  with_files([("m.machine", lettered_machine("a", "top: a -> top"))], () => {
    expect run_command("m.machine --chip 2x8 --images ./a/b/").stdout
      .ends_with("sum 01fe\n\nWrote 1 image to ./a/b/.\n")
    expect scenarios.read_file_bytes("a/b/first-0-0.bin") == [0xff, 0xff]
  })
}

test "--images needs --chip, and a folder" with scenarios {
  with_files([("counter", stepping_counter), ("good", prints_one_twice)], () => {
    expect run_command("counter --images out")
      == CommandResult { exit_code: 2, stderr: "micropack: --images needs --chip (see --help)\n" }
    expect run_command("counter --chip 8x4 --images good") == CommandResult {
      exit_code: 2,
      stderr: "micropack: --images needs a new or empty folder: good: it isn't a folder\n",
    }
  })
}

test "an image that can't be written ends it with 3" with scenarios {
  with_files([("counter", stepping_counter), ("good", prints_one_twice)], () => {
    expect run_command("counter --chip 8x4 --images good/out") == CommandResult {
      exit_code: 3,
      stdout: run_command("counter --chip 8x4").stdout,
      stderr: "micropack: no images were written: good/out: it isn't a folder\n",
    }
  })
}

test "no image is written if the printout that says how to wire it is lost" with scenarios {
  with_files([("counter", stepping_counter)], () => {
    process = start_command("counter --chip 8x4 --images out")
    process.close_output()
    expect process.wait_for_exit(1m) == 141
    expect scenarios.read_file_bytes("out/first-0-0.bin") is none
  })
}

// Returns the looping counter with a `field` line below the line that ends with `above`.
fn pinned_counter(above: Str, field_line: Str) -> Text {
  looping_counter.replace("{above}\n", "{above}\n{field_line}\n")
}

// Opcode 1 leads to row 1, and all the others to row 4.
fn looping_counter_dispatch() -> Text {
  rows = List.filled_by(16, opcode => if opcode == 1 { "001" } else { "100" })
  List.filled_by(16, opcode => "dispatch {opcode.zero_pad(2)} {rows[opcode]}\n").join("")
}

test "a pinned field has the codes of its line, and programs run on it" with scenarios {
  stdout = """
    First table: 5 words of 6 bits
      bits 0-2  pinned  0=(none) 1=stop 2=show 3=read 4=up
      bits 3-4  step    0=next 1=goto 2=dispatch 3=if(is_small)
      bit 5     target  the row that goto and if lead to

    There's no second table, since none was found that saves bits.

    Dispatch table: 16 words of 3 bits
      the first row for each value of opcode

    Never on: spare

    Version    Words x width   Bits
    wide       5 x 8 + 16 x 3    88
    one level  5 x 6 + 16 x 3    78
    Saved 10 of 88 bits (11.4%).

    good.program: passed
      wide    halted after 14 cycles, and printed 1 2 3 4
      packed  halted after 14 cycles, and printed 1 2 3 4

    1 of 1 program passed.

    """

  files: [(Str, Str)] = [
    ("counter.machine", pinned_counter("signal spare", "field stop show read up")),
    ("good.program", counts_to_four),
  ]

  with_files(files, () => {
    expect run_command("counter.machine good.program") == CommandResult { stdout }
  })
}

test "no signal joins a pinned field, even to save a bit" with scenarios {
  stdout = """
    First table: 5 words of 6 bits
      bit 0     pinned  0=(none) 1=up
      bits 1-2  field   0=(none) 1=read 2=show 3=stop
      bits 3-4  step    0=next 1=goto 2=dispatch 3=if(is_small)
      bit 5     target  the row that goto and if lead to

    There's no second table, since none was found that saves bits.

    Dispatch table: 16 words of 3 bits
      the first row for each value of opcode

    Never on: spare

    Version    Words x width   Bits
    wide       5 x 8 + 16 x 3    88
    one level  5 x 6 + 16 x 3    78
    Saved 10 of 88 bits (11.4%).

    first 0 010010
    first 1 000001
    first 2 111100
    first 3 001000
    first 4 001110

    """

  pinned = pinned_counter("  up", "field up   # between two rows")
  with_files([("counter.machine", pinned)], () => {
    expect run_command("--tables counter.machine")
      == CommandResult { stdout: stdout + looping_counter_dispatch() }
  })
}

test "a pinned signal that's never on keeps its code, and is listed" with scenarios {
  stdout = """
    First table: 5 words of 7 bits
      bits 0-1  pinned  0=(none) 1=spare 2=up
      bits 2-3  field   0=(none) 1=read 2=show 3=stop
      bits 4-5  step    0=next 1=goto 2=dispatch 3=if(is_small)
      bit 6     target  the row that goto and if lead to

    There's no second table, since none was found that saves both chips and bits.

    Dispatch table: 16 words of 3 bits
      the first row for each value of opcode

    Never on: spare

    Version    Words x width   Bits  Chips
    wide       5 x 8 + 16 x 3    88      2
    one level  5 x 7 + 16 x 3    83      2
    Saved 5 of 88 bits (5.7%).

    Chips to buy: 2 of 16 x 8
    first-0-0: words 0-4, bits 0-6, sum 0e3f
    dispatch-0-0: words 0-15, bits 0-2, sum 0fbd

    first 0 0100100
    first 1 0000010
    first 2 1111000
    first 3 0010000
    first 4 0011100

    """

  with_files([("counter.machine", pinned_counter("stop -> fetch", "field spare up"))], () => {
    expect run_command("--tables --chip 16x8 counter.machine")
      == CommandResult { stdout: stdout + looping_counter_dispatch() }
  })
}

test "a pinned field that every row uses keeps code 0" with scenarios {
  clock = """
    signal tick
    signal tock
    signal power
    field tock tick
    top: tick power
    tock power -> top

    """

  stdout = """
    First table: 2 words of 3 bits
      bits 0-1  pinned  0=(none) 1=tock 2=tick
      no bits   field   0=power
      bit 2     step    0=next 1=goto
      no bits   target  the row that goto and if lead to

    There's no second table, since none was found that saves bits.

    Version    Words x width  Bits
    wide       2 x 4             8
    one level  2 x 3             6
    Saved 2 of 8 bits (25.0%).

    first 0 010
    first 1 101

    """

  with_files([("clock.machine", clock)], () => {
    expect run_command("--tables clock.machine") == CommandResult { stdout }
  })
}

test "pinned fields come first in each table, in the order of their lines" with scenarios {
  moves = """
    signal lamp
    signal a_out
    signal b_out
    signal c_out
    signal a_in
    signal b_in
    signal c_in
    signal beep
    field a_in b_in c_in
    field beep
    field c_out b_out a_out
      a_out b_in lamp beep
    second:
      c_out a_in
      c_out a_in
      a_out b_in lamp beep
      a_out b_in lamp
      c_out a_in
      c_out a_in beep
      c_out a_in
      a_out b_in lamp
      a_out b_in lamp beep
      a_out b_in lamp
      c_out a_in
      a_out b_in lamp beep
      c_out a_in
      c_out a_in
      a_out b_in lamp -> second

    """

  stdout = """
    First table: 16 words of 3 bits
      bit 0     pinned   0=(none) 1=beep
      bits 1-2  pointer  a word of the second table

    Second table: 3 words of 7 bits
      bits 0-1  pinned  0=(none) 1=a_in 2=b_in 3=c_in
      bits 2-3  pinned  0=(none) 1=c_out 2=b_out 3=a_out
      bit 4     field   0=(none) 1=lamp
      bit 5     step    0=next 1=goto
      bit 6     target  the row that goto and if lead to

    Never on: b_out c_in

    Version     Words x width   Bits
    wide        16 x 10          160
    one level   16 x 8           128
    two levels  16 x 3 + 3 x 7    69
    Saved 91 of 160 bits (56.9%).

    first 00 001
    first 01 010
    first 02 010
    first 03 001
    first 04 000
    first 05 010
    first 06 011
    first 07 010
    first 08 000
    first 09 001
    first 10 000
    first 11 010
    first 12 001
    first 13 010
    first 14 010
    first 15 100
    second 0 0011110
    second 1 0000101
    second 2 1111110

    """

  with_files([("moves.machine", moves)], () => {
    expect run_command("--tables moves.machine") == CommandResult { stdout }
  })
}

test "a mistake about a pinned field ends it with 2, before anything is printed" with scenarios {
  (text, mistake) = each(
    (
      "signal tick\nfield tick tock\nsignal tock\ntop: tick\ntock -> top\n",
      "2: no signal above is named 'tock'",
    ),
    (
      "signal tick\nsignal tock\nfield tick tock\nfield tock\ntop: tick\ntock -> top\n",
      "4: 'tock' is already pinned",
    ),
    (
      "signal tick\nsignal field\ntop: tick -> top\n",
      "2: 'field' is a keyword, so it can't be a name",
    ),
    (
      "signal tick\nsignal tock\nfield tick tock\ntop: tick\ntick tock -> top\n",
      "5: tick and tock can't both be on, since line 3 pins them to one field",
    ),
  )

  with_files([("bad.machine", text)], () => {
    expect run_command("bad.machine")
      == CommandResult { exit_code: 2, stderr: "micropack: bad.machine:{mistake}\n" }
  })
}

test "conditions take their step codes in the order that they're declared" with scenarios {
  flags = """
    register zero 1
    register carry 1
    signal add
    signal store
    top:
      add -> done if carry
      store -> top if zero
    done: add -> top

    """

  stdout = """
    First table: 3 words of 6 bits
      bit 0     field   0=add 1=store
      bits 1-3  step    1=goto 3=if(zero) 4=if(carry)
      bits 4-5  target  the row that goto and if lead to

    There's no second table, since none was found that saves bits.

    Version    Words x width  Bits
    wide       3 x 7            21
    one level  3 x 6            18
    Saved 3 of 21 bits (14.3%).

    first 0 101000
    first 1 000111
    first 2 000010

    """

  with_files([("flags.machine", flags)], () => {
    expect run_command("--tables flags.machine") == CommandResult { stdout }
  })
}

test "buses and wires take step codes in order, unless no row tests them" with scenarios {
  mixed = """
    register n 4
    bus ready 1
    wire unused 1 = n == 9
    wire small 1 = n < 3
    register done 1
    signal up: n = n + 1
    signal show: print n
    signal poll: ready = 1
    signal stop: halt
    field up show poll stop
    top:
      up -> end if done
      show -> top if small
      poll -> end if ready
      -> top
    end: stop -> end

    """

  stdout = """
    First table: 5 words of 9 bits
      bits 0-2  pinned  0=(none) 1=up 2=show 3=poll 4=stop
      bits 3-5  step    1=goto 3=if(ready) 4=if(small) 5=if(done)
      bits 6-8  target  the row that goto and if lead to

    There's no second table, since none was found that saves both chips and bits.

    Version    Words x width  Bits  Chips
    wide       5 x 10           50      2
    one level  5 x 9            45      2
    Saved 5 of 50 bits (10.0%).

    Chips to buy: 2 of 8 x 8
    first-0-0: words 0-4, bits 0-7, sum 0377
    first-0-1: words 0-4, bits 8-8, sum 07f6

    first 0 100101001
    first 1 000100010
    first 2 100011011
    first 3 000001000
    first 4 100001100

    count.program: passed
      wide    halted after 8 cycles, and printed 1 2 3
      packed  halted after 8 cycles, and printed 1 2 3

    1 of 1 program passed.

    """

  with_files([("mixed.machine", mixed), ("count.program", "expect 1 2 3\n")], () => {
    expect run_command("--tables --chip 8x8 mixed.machine count.program")
      == CommandResult { stdout }
  })
}

const sets: Str = embed "../test/machines/sets.machine"

test "signals that are declared set by set get a field for each set" with scenarios {
  var stdout = "First table: 512 words of 49 bits\n"
  for index, letter in "abcdefghijkl".char_list() {
    bits = "bits {4 * index}-{4 * index + 3}".pad_end(10)
    codes = List.filled_by(15, at => "{at + 1}={letter}{at + 1}").join(" ")
    stdout.add("  {bits}  field   0=(none) {codes}\n")
  }

  stdout.add("""
      bit 48      step    0=next 1=goto
      no bits     target  the row that goto and if lead to

    There's no second table, since none was found that saves both chips and bits.

    Version    Words x width    Bits  Chips
    wide       512 x 181      92,672     23
    one level  512 x 49       25,088      7
    Saved 67,584 of 92,672 bits (72.9%).

    Chips to buy: 7 of 512 x 8
    first-0-0: words 0-511, bits 0-7, sum 7b8a
    first-0-1: words 0-511, bits 8-15, sum 79fb
    first-0-2: words 0-511, bits 16-23, sum 705d
    first-0-3: words 0-511, bits 24-31, sum 7b78
    first-0-4: words 0-511, bits 32-39, sum 795d
    first-0-5: words 0-511, bits 40-47, sum 7c95
    first-0-6: words 0-511, bits 48-48, sum fc01

    """)

  with_files([("sets.machine", sets)], () => {
    expect run_command("--chip 512x8 sets.machine") == CommandResult { stdout }
  })
}

const slight_saving: Str = embed "../test/machines/slight_saving.machine"
const several_savings: Str = embed "../test/machines/several_savings.machine"

test "a second table is found though it saves only 8 bits" with scenarios {
  stdout = """
    First table: 32 words of 14 bits
      bits 0-1    pinned   0=(none) 1=a1 2=a2 3=a3
      bit 2       pinned   0=(none) 1=b1
      bits 3-4    pinned   0=(none) 1=c1 2=c2 3=c3
      bit 5       pinned   0=(none) 1=d1
      bit 6       pinned   0=(none) 1=e1
      bit 7       pinned   0=(none) 1=f1
      bits 8-9    pinned   0=(none) 1=i1 2=i2 3=i3
      bit 10      pinned   0=(none) 1=j1
      no bits     target   the row that goto and if lead to
      bits 11-13  pointer  a word of the second table

    Second table: 6 words of 4 bits
      bits 0-1  pinned  0=(none) 1=g1 2=g2 3=g3
      bit 2     pinned  0=(none) 1=h1
      bit 3     step    0=next 1=goto

    Version     Words x width    Bits
    wide        32 x 19           608
    one level   32 x 15           480
    two levels  32 x 14 + 6 x 4   472
    Saved 136 of 608 bits (22.4%).

    """

  with_files([("m.machine", slight_saving)], () => {
    expect run_command("m.machine") == CommandResult { stdout }
  })
}

test "the best second table is found, and not just one that saves bits" with scenarios {
  stdout = """
    First table: 64 words of 13 bits
      bits 0-1    pinned   0=(none) 1=a1 2=a2 3=a3
      bit 2       pinned   0=(none) 1=d1
      bit 3       pinned   0=(none) 1=e1
      bit 4       pinned   0=(none) 1=f1
      bit 5       pinned   0=(none) 1=g1
      bits 6-7    pinned   0=(none) 1=h1 2=h2 3=h3
      bit 8       pinned   0=(none) 1=i1
      bit 9       pinned   0=(none) 1=j1
      no bits     target   the row that goto and if lead to
      bits 10-12  pointer  a word of the second table

    Second table: 8 words of 5 bits
      bit 0     pinned  0=(none) 1=b1
      bit 1     pinned  0=(none) 1=c1
      bits 2-3  pinned  0=(none) 1=k1 2=k2 3=k3
      bit 4     step    0=next 1=goto

    Version     Words x width     Bits
    wide        64 x 18          1,152
    one level   64 x 15            960
    two levels  64 x 13 + 8 x 5    872
    Saved 280 of 1,152 bits (24.3%).

    """

  with_files([("m.machine", several_savings)], () => {
    expect run_command("m.machine") == CommandResult { stdout }
  })
}

test "an empty program is a mistake, so nothing is printed and no image is written" with scenarios {
  message = "1: the program has no word and no expect line\n"
  files: [(Str, Str)] = [
    ("counter.machine", looping_counter),
    ("good.program", counts_to_four),
    ("empty.program", ""),
    ("draft.program", "# To be written.\n\nstart:\n"),
  ]

  with_files(files, () => {
    expect run_command("--chip 8x4 --images out counter.machine good.program empty.program")
      == CommandResult { exit_code: 2, stderr: "micropack: empty.program:{message}" }
    expect scenarios.read_file_bytes("out/first-0-0.bin") is none

    expect run_command("counter.machine draft.program")
      == CommandResult { exit_code: 2, stderr: "micropack: draft.program:{message}" }
  })
}

test "a program with only words, or only an expect line, runs" with scenarios {
  stdout = """
    First table: 5 words of 6 bits
      bits 0-2  field   0=(none) 1=read 2=up 3=show 4=stop
      bits 3-4  step    0=next 1=goto 2=dispatch 3=if(is_small)
      bit 5     target  the row that goto and if lead to

    There's no second table, since none was found that saves bits.

    Dispatch table: 16 words of 3 bits
      the first row for each value of opcode

    Never on: spare

    Version    Words x width   Bits
    wide       5 x 8 + 16 x 3    88
    one level  5 x 6 + 16 x 3    78
    Saved 10 of 88 bits (11.4%).

    silent.program: passed
      wide    halted after 2 cycles, and printed nothing
      packed  halted after 2 cycles, and printed nothing

    plain.program: passed
      wide    halted after 10 cycles, and printed 1 2 3
      packed  halted after 10 cycles, and printed 1 2 3

    2 of 2 programs passed.

    """

  files: [(Str, Str)] = [
    ("counter.machine", looping_counter),
    ("silent.program", "expect\n"),
    ("plain.program", "count end\n"),
  ]

  with_files(files, () => {
    expect run_command("counter.machine silent.program plain.program") == CommandResult { stdout }
  })
}
