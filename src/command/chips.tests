// What --chip does to the layout, and the chips that it lists.
import server/scenarios { CommandResult, run_command }
import ../main { with_files }
import ../samples { lettered_machine }
import ./counters { stepping_counter }

test "--chip counts the chips of each version, and lists those to buy" with scenarios {
  listing = """
    Version    Words x width  Bits  Chips
    wide       4 x 7 + 4 x 2    36      8
    one level  4 x 4 + 4 x 2    24      6
    Saved 12 of 36 bits (33.3%).

    Chips to buy: 6 of 2 x 3
    first-0-0: words 0-1, bits 0-2, sum 01f7
    first-0-1: words 0-1, bits 3-3, sum 01fd
    first-1-0: words 2-3, bits 0-2, sum 01fb
    first-1-1: words 2-3, bits 3-3, sum 01fc
    dispatch-0-0: words 0-1, bits 0-1, sum 01fb
    dispatch-1-0: words 2-3, bits 0-1, sum 01fc

    first 0 1000

    """

  with_files([("counter", stepping_counter)], () => {
    expect run_command("counter --chip 2x3 --tables").stdout.contains(listing)
  })
}

test "a second level is chosen for the fewest chips" with scenarios {
  rows = "top: b d e; a -> end; a c d e; d e; b e; a c e; a c e; end: a c e -> top"
  stdout = """
    First table: 8 words of 4 bits
      bit 0     field    0=(none) 1=d
      bit 1     step     0=next 1=goto
      bits 2-3  pointer  a word of the second table

    Second table: 4 words of 7 bits
      bits 0-1  field   0=(none) 1=a 2=b
      bit 2     field   0=(none) 1=c
      bit 3     field   0=(none) 1=e
      bits 4-6  target  the row that goto and if lead to

    Version     Words x width  Bits  Chips
    wide        8 x 9            72      6
    one level   8 x 9            72      6
    two levels  8 x 4 + 4 x 7    60      4
    Saved 12 of 72 bits (16.7%).

    Chips to buy: 4 of 4 x 4
    first-0-0: words 0-3, bits 0-3, sum 03dd
    first-1-0: words 4-7, bits 0-3, sum 03da
    second-0-0: words 0-3, bits 0-3, sum 03e0
    second-0-1: words 0-3, bits 4-6, sum 03e7

    first 0 0001
    first 1 0110
    first 2 1001
    first 3 1101
    first 4 0000
    first 5 1000
    first 6 1000
    first 7 1010
    second 0 0001010
    second 1 1110001
    second 2 0001101
    second 3 0001000

    """

  with_files([("m.machine", lettered_machine("abcde", rows))], () => {
    expect run_command("--chip 4x4 --tables m.machine") == CommandResult { stdout }
  })
}

test "a second level that saves only bits isn't used" with scenarios {
  rows =
    "top: b c e; a d -> end; b c e; b c; b c e; b c; b c e; a d e; b c; b c e; b c; end: b c -> top"
  stdout = """
    First table: 12 words of 8 bits
      bit 0     field   0=a 1=b
      bit 1     field   0=c 1=d
      bit 2     field   0=(none) 1=e
      bit 3     step    0=next 1=goto
      bits 4-7  target  the row that goto and if lead to

    There's no second table, since none was found that saves both chips and bits.

    Version    Words x width  Bits  Chips
    wide       12 x 10         120      6
    one level  12 x 8           96      4
    Saved 24 of 120 bits (20.0%).

    Chips to buy: 4 of 8 x 4
    first-0-0: words 0-7, bits 0-3, sum 07a6
    first-0-1: words 0-7, bits 4-7, sum 078b
    first-1-0: words 8-11, bits 0-3, sum 07cc
    first-1-1: words 8-11, bits 4-7, sum 07bc

    """

  with_files([("m.machine", lettered_machine("abcde", rows))], () => {
    expect run_command("--chip 8x4 m.machine") == CommandResult { stdout }
  })
}

test "a second level that saves only chips isn't used" with scenarios {
  rows = "top: -> next; a d; b d; a b; c d; a c; b c; a b c d; -> next; a d; b d; a b; c d; a c; b c; a b c d -> top"
  stdout = """
    First table: 16 words of 5 bits
      bit 0    field   0=(none) 1=a
      bit 1    field   0=(none) 1=b
      bit 2    field   0=(none) 1=c
      bit 3    field   0=(none) 1=d
      bit 4    step    0=next 1=goto
      no bits  target  the row that goto and if lead to

    There's no second table, since none was found that saves both chips and bits.

    Version    Words x width  Bits  Chips
    wide       16 x 5           80      8
    one level  16 x 5           80      8
    Saved 0 of 80 bits (0.0%).

    Chips to buy: 8 of 4 x 4
    first-0-0: words 0-3, bits 0-3, sum 03d6
    first-0-1: words 0-3, bits 4-4, sum 03f8
    first-1-0: words 4-7, bits 0-3, sum 03e6
    first-1-1: words 4-7, bits 4-4, sum 03f8
    first-2-0: words 8-11, bits 0-3, sum 03d6
    first-2-1: words 8-11, bits 4-4, sum 03f8
    first-3-0: words 12-15, bits 0-3, sum 03e6
    first-3-1: words 12-15, bits 4-4, sum 03f9

    """

  with_files([("m.machine", lettered_machine("abcd", rows))], () => {
    expect run_command("--chip 4x4 m.machine") == CommandResult { stdout }
  })
}

test "1,000 chips are listed, and one more is refused" with scenarios {
  // Each row takes one bit, for its step.
  files: [(Str, Str)] = [
    ("most", "signal a\ntop: {"a\n".repeat(1999)}a -> top"),
    ("more", "signal a\ntop: {"a\n".repeat(2000)}a -> top"),
  ]

  with_files(files, () => {
    ran = run_command("most --chip 2x1")
    expect ran.exit_code == 0 and ran.stdout.contains("2000 x 2       4,000  2,000\n")
    expect ran.stdout.contains("Chips to buy: 1,000 of 2 x 1\n")
    expect ran.stdout.ends_with("first-999-0: words 1998-1999, bits 0-0, sum 01fd\n")

    expect run_command("more --chip 2x1") == CommandResult {
      exit_code: 2,
      stderr: "micropack: the packed store needs 1,001 chips of 2x1, and the limit is 1,000\n",
    }
  })
}
