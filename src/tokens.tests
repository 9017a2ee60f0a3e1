fn spaced(source: Str) -> List<Text> {
  split_lines(source).map(line => "{line.number}: {line.tokens.join(" ")}")
}

test "spaces are optional, and comments and blank lines are skipped" {
  expect spaced("x=word[a+4]  # café\r\n\n\tif x<=-1 goto top")
    == ["1: x = word [ a + 4 ]", "3: if x <= -1 goto top"]
}

test "a minus is a sign unless it touches the word before it" {
  expect spaced("a-1 a - -1 return -1") == ["1: a - 1 a - -1 return -1"]
}

test "a stray character is refused" {
  expect split_lines("\nx = é") fails SourceError {
    line: 2,
    message: "unexpected character in column 5",
  }
}

test parse_number {
  "-2147483648" => -2147483648
  "-2147483649" => none
  "4294967295"  => -1
  "4294967296"  => none
  "0xff"        => 255
  "0x"          => none
  "12ab"        => none
}

test "a list has one comma between each two items" {
  line = Line { number: 1, tokens: [] }
  expect line.items(["a", ",", "b"]) == ["a", "b"]
  expect line.items([]).is_empty()
  expect line.items(["a", each(",", "b")]) fails SourceError { .. }
}
