// Reads the list of caches that `try` is given, such as `distance=2K,outline_length`.

const max_choices = 16
const default_size = 1 << 20

pub type CacheSize = Int where 1 <= it <= 1 << 30

pub data Choice { name: Text, size: CacheSize }

pub data ListError { message: Text }

pub fn parse(list: Str) -> List<Choice> {
  var choices = List<Choice>()
  for item in list.split(',') {
    choice = parse_choice(item)
    if choices.any(earlier => earlier.name == choice.name) {
      fail ListError { message: "{choice.name} is named twice" }
    }

    if choices.size == max_choices {
      fail ListError { message: "the list has more than {max_choices} functions" }
    }

    choices.push(choice)
  }

  choices
}

fn parse_choice(item: Str) -> Choice {
  (name, rest) = item.cut('=')
  if name.is_empty() {
    fail ListError { message: "a function's name is missing from the list" }
  }

  text = rest else return Choice { name, size: default_size }
  size = parse_size(text) else fail ListError {
    message: "{item}: a size is a whole number of bytes, K or M, from 1 to 1024M",
  }

  Choice { name, size }
}

fn parse_size(text: Str) -> CacheSize? {
  (digits, unit) = if text.strip_suffix("K") is some(count) {
    (count, 1 << 10)
  } else if text.strip_suffix("M") is some(count) {
    (count, 1 << 20)
  } else {
    (text, 1)
  }

  number = try digits.parse_digits(10)
  CacheSize.of(try number.checked_mul(unit))
}
