const sample = """
  const size = 5
  var table[size]
  var limits = -1, table, size
  fn main()
    pick(1, limits)
  end
  fn pick(a, b)
    scratch first[1]
    scratch second[8]
  again:
    x = word[second + b]
    if x > a goto again
  end
  """

test "variables are laid out in whole words" {
  program = assemble(sample)
  expect program.variables.map(variable => variable.first_word) == [0, 2]
  expect program.memory == [0, 0, 0xffff_ffff, 0, 5]
}

test "a function gets its registers, scratch memory and labels" {
  program = assemble(sample)
  expect program.functions[1] == Function {
    name: "pick",
    parameters: ["a", "b"],
    entry: 2,
    register_count: 6,
    scratch_words: 3,
  }

  (a, b, x) = (Operand { register: 3 }, Operand { register: 4 }, Operand { register: 5 })
  second = Operand { register: scratch_register, constant: 4 }
  expect program.code[2] == Instruction { op: :load_word, target: 5, a: second, b, reads: 0b10 }
  expect program.code[3] == Instruction { op: :if_less, target: 2, a, b: x, reads: 0b01 }
  expect program.lines == [5, 6, 11, 12, 13]
}

fn problem(source: Str) -> Text {
  _ = assemble(source) catch e { return "{e.line}: {e.message}" }
  "none"
}

test problem {
  ""                          => "1: there's no function main"
  "x = 1"                     => "1: expected const, var or fn"
  "fn main()"                 => "1: main has no end"
  "fn main(a)\nend"           => "1: main can't have parameters"
  "var a[0]"                  => "1: a size has to be positive"
  "var a[4]\nvar b[67108861]" => "2: this doesn't fit in the machine's 64 MiB of memory"
  "var a = 1\nconst a = 2"    => "2: a is already defined"
  "var word = 1"              => "1: word can't be a name"
}

fn problem_in_body(line: Str) -> Text { problem("fn f(a)\n{line}\nend\nfn main()\nend") }

test problem_in_body {
  "x = y"               => "2: y isn't defined"
  "x = f"               => "2: f can't be used as a number here"
  "x = 4294967296"      => "2: 4294967296 isn't a 32-bit number"
  "a = 1"               => "2: a isn't a register, so it can't be assigned to"
  "x = a < 1"           => "2: < isn't an operator"
  "x = a + 1 + 2"       => "2: expected one value, operation, load or call after the ="
  "x = word[a * 4]"     => "2: an address is one value, or the sum of two"
  "if a + 1 goto a"     => "2: + isn't a comparison"
  "goto a"              => "2: a isn't a label"
  "f()"                 => "2: f takes 1 argument"
  "a()"                 => "2: a isn't a function"
  "jump"                => "2: this isn't an instruction"
  "scratch s[67108865]" => "2: this doesn't fit in the machine's 64 MiB of memory"
}

test "a function can have 32 parameters and no more" {
  heading = "fn f(" + List.filled_by(32, i => "p{i}").join(", ")
  expect assemble("{heading})\nreturn p31\nend\nfn main()\nend").code[0].reads == 1 << 31
  expect problem("{heading}, extra)\nend") == "1: a function can have at most 32 parameters"
}
