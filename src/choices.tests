test parse_size {
  "1"                    => 1
  "2K"                   => 2048
  "1024M"                => 1_073_741_824
  "1048576K"             => 1_073_741_824
  "1073741825"           => none
  "1025M"                => none
  "0"                    => none
  "0K"                   => none
  "17592186044417M"      => none
  "99999999999999999999" => none
  ""                     => none
  "K"                    => none
  "2k"                   => none
  "1MK"                  => none
  "1G"                   => none
  "+1"                   => none
  "1.5K"                 => none
}

test "a list keeps its order, and a size is 1M if it's omitted" {
  expect parse("b=2K,a")
    == [Choice { name: "b", size: 2048 }, Choice { name: "a", size: 1_048_576 }]
}

test "a wrong list's message says what's wrong" {
  expect parse(each("", ",f", "f,", "f,,g", "=8")) fails ListError {
    message: "a function's name is missing from the list",
  }

  expect parse("f=8,g,f") fails ListError { message: "f is named twice" }
  expect parse("f,g=1=2") fails ListError {
    message: "g=1=2: a size is a whole number of bytes, K or M, from 1 to 1024M",
  }
}

test "a list has at most 16 functions" {
  names = List.filled_by(17, at => "f{at}")
  expect parse(names[..16].join(",")).size == 16
  expect parse(names.join(",")) fails ListError { message: "the list has more than 16 functions" }
}
