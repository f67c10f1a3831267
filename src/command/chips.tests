// What --chip does to the layout, and the chips that it lists.
import server/scenarios { CommandResult, run_command }
import ../main { with_files }
import ../samples { lettered_machine }
import ./counters { stepping_counter }

test "--chip counts the chips of each version, and lists those to buy" with scenarios {
  listing = """
    Version    Words x width  Bits  Chips
    wide       4 x 7 + 4 x 2    36      8
    one level  4 x 4 + 4 x 2    24      6
    Saved 12 of 36 bits (33.3%).

    Chips to buy: 6 of 2 x 3
    first-0-0: words 0-1, bits 0-2, sum 01f7
    first-0-1: words 0-1, bits 3-3, sum 01fd
    first-1-0: words 2-3, bits 0-2, sum 01fb
    first-1-1: words 2-3, bits 3-3, sum 01fc
    dispatch-0-0: words 0-1, bits 0-1, sum 01fb
    dispatch-1-0: words 2-3, bits 0-1, sum 01fc

    first 0 1000

    """

  with_files([("counter", stepping_counter)], () => {
    expect run_command("counter --chip 2x3 --tables").stdout.contains(listing)
  })
}

test "a second level is chosen for the fewest chips" with scenarios {
  rows = "top: b d e; a -> end; a c d e; d e; b e; a c e; a c e; end: a c e -> top"
  stdout = """
    First table: 8 words of 4 bits
      bit 0     field    0=(none) 1=d
      bit 1     step     0=next 1=goto
      bits 2-3  pointer  a word of the second table

    Second table: 4 words of 7 bits
      bits 0-1  field   0=(none) 1=a 2=b
      bit 2     field   0=(none) 1=c
      bit 3     field   0=(none) 1=e
      bits 4-6  target  the row that goto and if lead to

    Version     Words x width  Bits  Chips
    wide        8 x 9            72      6
    one level   8 x 9            72      6
    two levels  8 x 4 + 4 x 7    60      4
    Saved 12 of 72 bits (16.7%).

    Chips to buy: 4 of 4 x 4
    first-0-0: words 0-3, bits 0-3, sum 03dd
    first-1-0: words 4-7, bits 0-3, sum 03da
    second-0-0: words 0-3, bits 0-3, sum 03e0
    second-0-1: words 0-3, bits 4-6, sum 03e7

    first 0 0001
    first 1 0110
    first 2 1001
    first 3 1101
    first 4 0000
    first 5 1000
    first 6 1000
    first 7 1010
    second 0 0001010
    second 1 1110001
    second 2 0001101
    second 3 0001000

    """

  with_files([("m.machine", lettered_machine("abcde", rows))], () => {
    expect run_command("--chip 4x4 --tables m.machine") == CommandResult { stdout }
  })
}

test "a second level that saves only bits isn't used" with scenarios {
  rows =
    "top: b c e; a d -> end; b c e; b c; b c e; b c; b c e; a d e; b c; b c e; b c; end: b c -> top"
  stdout = """
    First table: 12 words of 8 bits
      bit 0     field   0=a 1=b
      bit 1     field   0=c 1=d
      bit 2     field   0=(none) 1=e
      bit 3     step    0=next 1=goto
      bits 4-7  target  the row that goto and if lead to

    There's no second table, since none was found that saves both chips and bits.

    Version    Words x width  Bits  Chips
    wide       12 x 10         120      6
    one level  12 x 8           96      4
    Saved 24 of 120 bits (20.0%).

    Chips to buy: 4 of 8 x 4
    first-0-0: words 0-7, bits 0-3, sum 07a6
    first-0-1: words 0-7, bits 4-7, sum 078b
    first-1-0: words 8-11, bits 0-3, sum 07cc
    first-1-1: words 8-11, bits 4-7, sum 07bc

    """

  with_files([("m.machine", lettered_machine("abcde", rows))], () => {
    expect run_command("--chip 8x4 m.machine") == CommandResult { stdout }
  })
}

test "a second level that saves only chips isn't used" with scenarios {
  rows = "top: -> next; a d; b d; a b; c d; a c; b c; a b c d; -> next; a d; b d; a b; c d; a c; b c; a b c d -> top"
  stdout = """
    First table: 16 words of 5 bits
      bit 0    field   0=(none) 1=a
      bit 1    field   0=(none) 1=b
      bit 2    field   0=(none) 1=c
      bit 3    field   0=(none) 1=d
      bit 4    step    0=next 1=goto
      no bits  target  the row that goto and if lead to

    There's no second table, since none was found that saves both chips and bits.

    Version    Words x width  Bits  Chips
    wide       16 x 5           80      8
    one level  16 x 5           80      8
    Saved 0 of 80 bits (0.0%).

    Chips to buy: 8 of 4 x 4
    first-0-0: words 0-3, bits 0-3, sum 03d6
    first-0-1: words 0-3, bits 4-4, sum 03f8
    first-1-0: words 4-7, bits 0-3, sum 03e6
    first-1-1: words 4-7, bits 4-4, sum 03f8
    first-2-0: words 8-11, bits 0-3, sum 03d6
    first-2-1: words 8-11, bits 4-4, sum 03f8
    first-3-0: words 12-15, bits 0-3, sum 03e6
    first-3-1: words 12-15, bits 4-4, sum 03f9

    """

  with_files([("m.machine", lettered_machine("abcd", rows))], () => {
    expect run_command("--chip 4x4 m.machine") == CommandResult { stdout }
  })
}

test "1,000 chips are listed, and one more is refused" with scenarios {
  // Each row takes one bit, for its step.
  files: [(Str, Str)] = [
    ("most", "signal a\ntop: {"a\n".repeat(1999)}a -> top"),
    ("more", "signal a\ntop: {"a\n".repeat(2000)}a -> top"),
  ]

  with_files(files, () => {
    ran = run_command("most --chip 2x1")
    expect ran.exit_code == 0 and ran.stdout.contains("2000 x 2       4,000  2,000\n")
    expect ran.stdout.contains("Chips to buy: 1,000 of 2 x 1\n")
    expect ran.stdout.ends_with("first-999-0: words 1998-1999, bits 0-0, sum 01fd\n")

    expect run_command("more --chip 2x1") == CommandResult {
      exit_code: 2,
      stderr: "micropack: the packed store needs 1,001 chips of 2x1, and the limit is 1,000\n",
    }
  })
}

test "all three tables are listed in order, chip by chip and then word by word" with scenarios {
  three = """
    register op 2
    signal a_out
    signal b_out
    signal c_out
    signal a_in
    signal b_in
    signal c_in
    signal lamp
    signal beep
    field a_out b_out c_out
    field a_in b_in c_in
    field lamp
    field beep
    dispatch op else top
    top: c_out a_in
      c_out a_in beep
      c_out a_in beep -> dispatch
    instruction one 1: c_out a_in
      c_out a_in
      a_out b_in lamp
      c_out a_in beep
      a_out b_in lamp
      c_out a_in -> top
    instruction two 2: b_out c_in lamp
      b_out c_in lamp
      c_out a_in beep
      a_out b_in lamp
      b_out c_in lamp beep
      b_out c_in lamp beep
      c_out a_in beep
      b_out c_in lamp
      b_out c_in lamp beep
      b_out c_in lamp beep
      b_out c_in lamp
      a_out b_in lamp
      c_out a_in
      b_out c_in lamp
      c_out a_in beep -> top

    """

  stdout = """
    First table: 24 words of 4 bits
      bit 0     pinned   0=(none) 1=beep
      no bits   target   the row that goto and if lead to
      bits 1-3  pointer  a word of the second table

    Second table: 5 words of 7 bits
      bits 0-1  pinned  0=(none) 1=a_out 2=b_out 3=c_out
      bits 2-3  pinned  0=(none) 1=a_in 2=b_in 3=c_in
      bit 4     pinned  0=(none) 1=lamp
      bits 5-6  step    0=next 1=goto 2=dispatch

    Dispatch table: 4 words of 4 bits
      the first row for each value of op

    Version     Words x width           Bits  Chips
    wide        24 x 10 + 4 x 4          256     10
    one level   24 x 8 + 4 x 4           208      7
    two levels  24 x 4 + 5 x 7 + 4 x 4   147      6
    Saved 109 of 256 bits (42.6%).

    Chips to buy: 6 of 8 x 4
    first-0-0: words 0-7, bits 0-3, sum 078d
    first-1-0: words 8-15, bits 0-3, sum 07ae
    first-2-0: words 16-23, bits 0-3, sum 07b5
    second-0-0: words 0-4, bits 0-3, sum 07d9
    second-0-1: words 0-4, bits 4-6, sum 07dd
    dispatch-0-0: words 0-3, bits 0-3, sum 07c8

    first 00 0000
    first 01 0001
    first 02 0011
    first 03 0000
    first 04 0000
    first 05 0100
    first 06 0001
    first 07 0100
    first 08 0110
    first 09 1000
    first 10 1000
    first 11 0001
    first 12 0100
    first 13 1001
    first 14 1001
    first 15 0001
    first 16 1000
    first 17 1001
    first 18 1001
    first 19 1000
    first 20 0100
    first 21 0000
    first 22 1000
    first 23 0111
    second 0 0000111
    second 1 1000111
    second 2 0011001
    second 3 0100111
    second 4 0011110
    dispatch 0 0000
    dispatch 1 0011
    dispatch 2 1001
    dispatch 3 0000

    """

  with_files([("three.machine", three)], () => {
    expect run_command("--tables --chip 8x4 three.machine") == CommandResult { stdout }
  })
}

test "rows with no signals count toward the limit on chips" with scenarios {
  with_files([("long.machine", "top:\n{"-> next\n".repeat(2000)}-> top\n")], () => {
    expect run_command("--chip 2x1 long.machine") == CommandResult {
      exit_code: 2,
      stderr: "micropack: the packed store needs 1,001 chips of 2x1, and the limit is 1,000\n",
    }
  })
}
