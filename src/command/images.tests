// What --images writes, and when it writes nothing.
import server/scenarios { CommandResult, run_command, start_command }
import ../main { with_files }
import ../samples { lettered_machine }
import ./counters { counts_to_four, looping_counter, prints_one_twice, stepping_counter }

test "images are written once every program passes, and never over others" with scenarios {
  listing = """
    First table: 5 words of 6 bits
      bits 0-2  field   0=(none) 1=read 2=up 3=show 4=stop
      bits 3-4  step    0=next 1=goto 2=dispatch 3=if(is_small)
      bit 5     target  the row that goto and if lead to

    There's no second table, since none was found that saves both chips and bits.

    Dispatch table: 16 words of 3 bits
      the first row for each value of opcode

    Never on: spare

    Version    Words x width   Bits  Chips
    wide       5 x 8 + 16 x 3    88      4
    one level  5 x 6 + 16 x 3    78      4
    Saved 10 of 88 bits (11.4%).

    Chips to buy: 4 of 8 x 4
    first-0-0: words 0-4, bits 0-3, sum 07cf
    first-0-1: words 0-4, bits 4-5, sum 07ed
    dispatch-0-0: words 0-7, bits 0-2, sum 07dd
    dispatch-1-0: words 8-15, bits 0-2, sum 07e0

    """

  failed = """

    bad.program: FAILED, as it didn't print what it expects
      wide    halted after 14 cycles, and printed 1 2 3 4
      packed  halted after 14 cycles, and printed 1 2 3 4
      expected 1 2 3

    0 of 1 program passed.

    No images were written.

    """

  passed = """

    good.program: passed
      wide    halted after 14 cycles, and printed 1 2 3 4
      packed  halted after 14 cycles, and printed 1 2 3 4

    1 of 1 program passed.

    Wrote 4 images to out.

    """

  files: [(Str, Str)] = [
    ("counter.machine", looping_counter),
    ("good.program", counts_to_four),
    ("bad.program", "expect 1 2 3\ncount count\nend\n"),
  ]

  with_files(files, () => {
    command = "--chip 8x4 --images out counter.machine"
    expect run_command("{command} bad.program")
      == CommandResult { exit_code: 1, stdout: listing + failed }
    expect run_command("{command} good.program bad.program good.program").exit_code == 1
    expect scenarios.read_file_bytes("out/first-0-0.bin") is none

    expect run_command("{command} good.program") == CommandResult { stdout: listing + passed }
    expect run_command("{command} good.program") == CommandResult {
      exit_code: 2,
      stderr: "micropack: --images needs a new or empty folder: out: the folder isn't empty\n",
    }

    expect scenarios.read_file_bytes("out/first-0-0.bin")
      == [0xf1, 0xf2, 0xfb, 0xf8, 0xfc, 0xff, 0xff, 0xff]
  })
}

test "a word of 12 bits takes two bytes, with the low one first" with scenarios {
  rows = "top: 1111111111111; 0000000000000; 1010011100101 -> top"
  stdout = """
    First table: 3 words of 14 bits
      bit 0    field   0=(none) 1=a
      bit 1    field   0=(none) 1=b
      bit 2    field   0=(none) 1=c
      bit 3    field   0=(none) 1=d
      bit 4    field   0=(none) 1=e
      bit 5    field   0=(none) 1=f
      bit 6    field   0=(none) 1=g
      bit 7    field   0=(none) 1=h
      bit 8    field   0=(none) 1=i
      bit 9    field   0=(none) 1=j
      bit 10   field   0=(none) 1=k
      bit 11   field   0=(none) 1=l
      bit 12   field   0=(none) 1=m
      bit 13   step    0=next 1=goto
      no bits  target  the row that goto and if lead to

    There's no second table, since none was found that saves both chips and bits.

    Version    Words x width  Bits  Chips
    wide       3 x 14           42      2
    one level  3 x 14           42      2
    Saved 0 of 42 bits (0.0%).

    Chips to buy: 2 of 4 x 12
    first-0-0: words 0-2, bits 0-11, sum 06c5
    first-0-1: words 0-2, bits 12-13, sum 07f3

    Wrote 2 images to roms.

    """

  with_files([("m.machine", lettered_machine("abcdefghijklm", rows))], () => {
    expect run_command("--chip 4x12 --images roms m.machine") == CommandResult { stdout }
    expect scenarios.read_file_bytes("roms/first-0-0.bin")
      == [0xff, 0xff, 0x00, 0xf0, 0xe5, 0xf4, 0xff, 0xff]
    expect scenarios.read_file_bytes("roms/first-0-1.bin")
      == [0xfd, 0xff, 0xfc, 0xff, 0xff, 0xff, 0xff, 0xff]
  })
}

test "one image is counted as one, and its folder is named as it was given" with scenarios {
  with_files([("m.machine", lettered_machine("a", "top: a -> top"))], () => {
    expect run_command("m.machine --chip 2x8 --images ./a/b/").stdout
      .ends_with("sum 01fe\n\nWrote 1 image to ./a/b/.\n")
    expect scenarios.read_file_bytes("a/b/first-0-0.bin") == [0xff, 0xff]
  })
}

test "an image that can't be written ends it with 3" with scenarios {
  with_files([("counter", stepping_counter), ("good", prints_one_twice)], () => {
    expect run_command("counter --chip 8x4 --images good/out") == CommandResult {
      exit_code: 3,
      stdout: run_command("counter --chip 8x4").stdout,
      stderr: "micropack: no images were written: good/out: it isn't a folder\n",
    }
  })
}

test "no image is written if the printout that says how to wire it is lost" with scenarios {
  with_files([("counter", stepping_counter)], () => {
    process = start_command("counter --chip 8x4 --images out")
    process.close_output()
    expect process.wait_for_exit(1m) == 141
    expect scenarios.read_file_bytes("out/first-0-0.bin") is none
  })
}
