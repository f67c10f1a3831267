import random
import ./blueprints { Blueprint }

test "comments and blank lines are skipped, but counted" {
  found = lines("\u{feff}# café\r\n\r\n\tloop: m[a]=b<<1->x # done\n")
  expect found.size == 1 and found[0].number == 3
  expect found[0].tokens.join(" ") == "loop : m [ a ] = b << 1 -> x"
}

test "a character that could upset a terminal is refused" {
  expect lines(each("a\nb\u{1b}", "a\né")) fails Mistake { line: 2, .. }
}

test "a stray CR at the end of a comment hides nothing, so it's allowed" {
  expect lines("a # one\r\r\nb # two\r").map(line => line.tokens.join(" ")) == ["a", "b"]
}

// Whichever of Unicode's line breaks ends a line, an editor shows the same lines.
test "a file is read as the lines that an editor shows, or else refused" (seed: u32) {
  var rng = random.new(seed)
  text = Blueprint.random(edit rng).text(edit rng)
  written = lines(text).map(line => line.tokens.join(" "))
  for ending in ["\r", "\u{b}", "\u{c}", "\u{85}", "\u{2028}", "\u{2029}"] {
    var changed = ""
    for line in text.lines() {
      changed.add("{line}{if rng.chance(0.05) { ending } else { "\n" }}")
    }

    found = lines(changed) catch Mistake(_) { continue }
    expect found.map(line => line.tokens.join(" ")) == written
  }
}

fn number(text: Str) -> u64 {
  var line = copy lines(text)[0]
  line.number_in(1, u64.max_value(), "a number")
}

test "numbers come in three bases, up to 64 bits" {
  expect number(each("26", "0x1a", "0x1A", "0b11010")) == 26
  expect number("0xffffffffffffffff") == u64.max_value()
}

test "anything else isn't a number" {
  expect number(
    each("0", "0x", "0b2", "1a", "-1", "18446744073709551616", "0x10000000000000001")
  ) fails Mistake { line: 1, .. }
}
