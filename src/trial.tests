import ./packing

// The two machines print the same, and only a register tells them apart.
test "a store that was packed from other microcode is caught" {
  signals = "register a 1\nsignal set: a = 1\nsignal stop: halt\n"
  right = machine.parse(signals + "top: set stop -> top")
  wrong = machine.parse(signals + "top: stop -> top")
  empty = Program { words: [], expected: [] }
  expect run(right, packing.pack(right.microcode), empty, 9).verdict() == :passed
  expect run(right, packing.pack(wrong.microcode), empty, 9).verdict() == :differs
}

test "the report says which version did what" {
  signals = "signal show: print 7\nsignal stop: halt\n"
  right = machine.parse(signals + "top: stop -> top")
  wrong = machine.parse(signals + "top: show\nstop -> top")
  outcome = run(right, packing.pack(wrong.microcode), Program { words: [], expected: [] }, 9)
  expect outcome.report("p") == """
    p: FAILED, as the two versions ended in different states
      wide    halted after 1 cycle, and printed nothing
      packed  halted after 2 cycles, and printed 7

    """
}

test "a program that halts has all of its output shown, however long" {
  loaded = machine.parse("""
    register n 8
    wire more 1 = n < 29
    signal count: n = n + 1, print n
    signal stop: halt
    top: count -> top if more
      stop -> top
    """)

  outcome = run(loaded, packing.pack(loaded.microcode), Program { words: [], expected: [] }, 99)
  numbers = List.filled_by(30, number => "{number}").join(" ")
  expect outcome.report("p") == """
    p: FAILED, as it didn't print what it expects
      wide    halted after 31 cycles, and printed {numbers}
      packed  halted after 31 cycles, and printed {numbers}
      expected nothing

    """
}
