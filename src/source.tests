test "comments and blank lines are skipped, but counted" {
  found = lines("\u{feff}# café\r\n\r\n\tloop: m[a]=b<<1->x # done\n")
  expect found.size == 1 and found[0].number == 3
  expect found[0].tokens.join(" ") == "loop : m [ a ] = b << 1 -> x"
}

test "a character that could upset a terminal is refused" {
  expect lines(each("a\nb\u{1b}", "a\né")) fails Mistake { line: 2, .. }
}

fn number(text: Str) -> u64 {
  var line = copy lines(text)[0]
  line.number_in(1, u64.max_value(), "a number")
}

test "numbers come in three bases, up to 64 bits" {
  expect number(each("26", "0x1a", "0x1A", "0b11010")) == 26
  expect number("0xffffffffffffffff") == u64.max_value()
}

test "anything else isn't a number" {
  expect number(
    each("0", "0x", "0b2", "1a", "-1", "18446744073709551616", "0x10000000000000001")
  ) fails Mistake { line: 1, .. }
}
