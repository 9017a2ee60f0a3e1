// Reads the list of caches that `try` is given, such as `distance=2K,outline_length`, and the list
// of variables that `report` is to overlook.
import ./program { Variable }

const max_choices = 16
const default_size = 1 << 20

pub type CacheSize = Int where 1 <= it <= 1 << 30

pub data Choice { name: Text, size: CacheSize }

pub data ListError { message: Text }

pub fn parse(list: Str) -> List<Choice> {
  var choices = List<Choice>()
  for item in list.split(',') {
    choice = parse_choice(item)
    if choices.any(earlier => earlier.name == choice.name) {
      fail ListError { message: "{choice.name} is named twice" }
    }

    if choices.size == max_choices {
      fail ListError { message: "the list has more than {max_choices} functions" }
    }

    choices.push(choice)
  }

  choices
}

fn parse_choice(item: Str) -> Choice {
  (name, rest) = item.cut('=')
  if name.is_empty() {
    fail ListError { message: "a function's name is missing from the list" }
  }

  text = rest else return Choice { name, size: default_size }
  size = parse_size(text) else fail ListError {
    message: "{item}: a size is a whole number of bytes, K or M, from 1 to 1024M",
  }

  Choice { name, size }
}

fn parse_size(text: Str) -> CacheSize? {
  (digits, unit) = if text.strip_suffix("K") is some(count) {
    (count, 1 << 10)
  } else if text.strip_suffix("M") is some(count) {
    (count, 1 << 20)
  } else {
    (text, 1)
  }

  number = try digits.parse_digits(10)
  CacheSize.of(try number.checked_mul(unit))
}

// Returns each listed variable's position in `variables`.
pub fn parse_variables(list: Str, variables: [Variable]) -> List<Size> {
  var positions = Map<Text, Size>(), chosen = Set<Size>()
  for position, variable in variables { positions[variable.name] = position }
  for name in list.split(',') {
    if name.is_empty() {
      fail ListError { message: "a variable's name is missing from the list" }
    }

    position = positions.get(name) else fail ListError { message: "there's no variable {name}" }
    if not chosen.add(position) { fail ListError { message: "{name} is named twice" } }
  }

  chosen.keys()
}
