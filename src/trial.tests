// The two machines print the same, and only a register tells them apart.
test "a store that was packed from other microcode is caught" {
  signals = "register a 1\nsignal set: a = 1\nsignal stop: halt\n"
  right = machine.parse(signals + "top: set stop -> top")
  wrong = machine.parse(signals + "top: stop -> top")
  empty = Program { words: [], expected: none }
  expect run(right, store.pack(right.microcode), empty, 9).verdict() == :passed
  expect run(right, store.pack(wrong.microcode), empty, 9).verdict() == :differs
}
