// Splits a machine's or a program's file into lines of tokens. A # starts a comment.

const word_bytes = ascii_set_where(c => c is 'a'..='z' | 'A'..='Z' | '0'..='9' | '_')
const spaces = ascii_set(" \t")
const pairs = ["->", "<<", ">>", "==", "!="]

// An editor may start a new line at these too, so a comment that had one could hide that line.
const other_line_breaks = ["\r", "\u{b}", "\u{c}", "\u{85}", "\u{2028}", "\u{2029}"]

pub data Mistake { line: Size, message: Text }

// A line that isn't blank, and how many of its tokens have been read.
pub type Line { pub readonly number: Size, tokens: List<Str>, at: Size = 0 }
  claim @at <= @tokens.size and every token in @tokens { token.size > 0 }

pub fn lines(text: Str) -> List<Line> {
  var found = List<Line>()
  for index, line in text.trim_prefix("\u{feff}").lines() {
    if other_line_breaks.any(each => line.trim_end().contains(each)) {
      fail Mistake { line: index + 1, message: "a line has to end with LF or CR LF" }
    }

    tokens = tokenize(line.cut('#').0, index + 1)
    if not tokens.is_empty() { found.push(Line { number: index + 1, tokens }) }
  }

  found
}

// A token is a word, one of the pairs, or any other printable character.
fn tokenize(code: Str, line: Size) -> List<Str> {
  claim never panics
  claim if succeeds {
    every token in result { token.size > 0 }
  }

  if not code.bytes.all(c => c is '\t' | ' '..='~') {
    fail Mistake { line, message: "only a comment may have characters that aren't printable ASCII" }
  }

  var tokens = List<Str>(), at = code.skip(0, spaces)
  while at < code.size {
    symbol_size = if pairs.any(pair => code[at..].starts_with(pair)) { 2 } else { 1 }
    end = max(code.skip(at, word_bytes), at + symbol_size)
    tokens.push(code[at..end])
    at = code.skip(end, spaces)
  }

  tokens
}

pub fn Line.mistake(self, message: Str) -> Mistake { Mistake { line: @number, message } }

// Says what should have come next.
pub fn Line.expected(self, what: Str) -> Mistake {
  found = if @peek() is some(token) { "'{token}'" } else { "the end of the line" }
  @mistake("expected {what}, but found {found}")
}

pub fn Line.peek(self) -> Str? { @tokens.get(@at) }

pub fn Line.is_at_end(self) -> Bool { @at == @tokens.size }

pub fn Line.is_at_number(self) -> Bool { @peek() is some(token) and token[0].is_digit() }

pub fn Line.is_at_label(self) -> Bool { @tokens.get(@at + 1) == ":" }

// Reads the next token if it's this one.
pub fn Line.eat(edit self, token: Str) -> Bool {
  if @peek() != token { return false }
  @at += 1
  true
}

pub fn Line.expect_token(edit self, token: Str) {
  if not @eat(token) { fail @expected("'{token}'") }
}

pub fn Line.expect_end(self) {
  if not @is_at_end() { fail @expected("the end of the line") }
}

// Reads a name or a number, as it's written.
pub fn Line.word(edit self, what: Str) -> Text {
  token = @peek() else fail @expected(what)
  if not word_bytes.has(token[0]) { fail @expected(what) }
  word = Text(token)
  @at += 1
  word
}

pub fn Line.name(edit self, what: Str) -> Text {
  if @is_at_number() { fail @expected(what) }
  @word(what)
}

// Reads a number in decimal, or in hexadecimal after 0x, or in binary after 0b.
pub fn Line.number_in(edit self, low: u64, high: u64, what: Str) -> u64 {
  value = @peek().map(token => parse_number(token)) else none
  if value is some(number) and low <= number <= high {
    @at += 1
    return number
  }

  fail @expected("{what} from {low} to {high}")
}

fn parse_number(token: Str) -> u64? {
  radix = if token.starts_with("0x") { 16 } else if token.starts_with("0b") { 2 } else { 10 }
  digits = if radix == 10 { token } else { token[2..] }
  if digits.is_empty() { return none }

  var number = u64(0)
  for c in digits.bytes {
    shifted = try number.checked_mul(u64(radix))
    number = try shifted.checked_add(u64(try c.to_digit(radix)))
  }

  number
}
