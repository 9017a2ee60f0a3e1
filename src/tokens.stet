// Splits a program's source into lines of tokens.

pub data SourceError { line: Int, message: Text }

pub data Line { number: Int, tokens: List<Str> }

pub fn Line.error(self, message: Str) -> SourceError { SourceError { line: @number, message } }

const word_bytes = ascii_set_where(c => c is 'a'..='z' | 'A'..='Z' | '0'..='9' | '_')
const spaces = ascii_set(" \t")
const symbols = ascii_set("=+-*/%&|^<>()[],:")
const pairs: List<Text> = ["==", "!=", "<=", ">=", "<<", ">>"]

// Leaves out comments and blank lines.
pub fn split_lines(source: Str) -> List<Line> {
  var lines = List<Line>()
  for index, text in source.lines() {
    (code, _) = text.cut('#')
    var tokens = List<Str>(), at = code.skip(0, spaces)
    while at < code.size {
      end = token_end(code, at) else fail SourceError {
        line: index + 1,
        message: "unexpected character in column {at + 1}",
      }

      tokens.push(code[at..end])
      at = code.skip(end, spaces)
    }

    if not tokens.is_empty() { lines.push(Line { number: index + 1, tokens }) }
  }

  lines
}

fn token_end(code: [u8], at: Int) -> Int? {
  if word_bytes.has(code[at]) { return code.skip(at, word_bytes) }
  if is_sign(code, at) { return code.skip(at + 1, word_bytes) }
  if pairs.any(pair => code[at..].starts_with(pair)) { return at + 2 }
  if symbols.has(code[at]) { at + 1 } else { none }
}

// The minus is a sign in `a - -1` and `return -1`, but not in `a-1`.
fn is_sign(code: [u8], at: Int) -> Bool {
  code[at] == '-'
    and code.get(at + 1) is some('0'..='9')
    and (at == 0 or not word_bytes.has(code[at - 1]))
}

pub fn is_name(token: Str) -> Bool { token.get(0) is some('a'..='z' | 'A'..='Z' | '_') }

// Reads a number that fits in 32 bits, signed or unsigned. Only a decimal one can have a minus.
pub fn parse_number(token: Str) -> i32? {
  number = try if token.strip_prefix("0x") is some(hex) {
    hex.parse_digits(16)
  } else {
    token.to_int()
  }

  if -(1 << 31) <= number < 1 << 32 { i32.wrap(number) } else { none }
}

// Returns the items of a list such as `a, b, c`, which may be empty.
pub fn Line.items(self, list: [Str]) -> List<Str> {
  var items = List<Str>()
  for at, token in list {
    is_comma = token == ","
    if is_comma != (at % 2 == 1) or (is_comma and at == list.size - 1) {
      fail @error("expected a list with commas between its items")
    }

    if not is_comma { items.push(token) }
  }

  items
}
