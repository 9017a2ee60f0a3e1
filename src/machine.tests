import ./assembler { assemble }

// Notes what each call returned, and which of its arguments it read.
type Returns { values: List<i32> = [], arguments_read: List<Parameters> = [] }

Returns is Watcher {
  fn enter(edit self, _function: Size, _first_scratch_word: Size, _step: Size) {}
  fn load(edit self, _word: Size, _bytes: ByteSet, _before: u32) {}
  fn store(edit self, _word: Size, _bytes: ByteSet, _before: u32) {}
  fn input_or_output(edit self) {}
  fn stack_bytes(self) -> Int { 0 }

  fn leave(edit self, call: FinishedCall, _memory: [u32]) {
    @values.push(call.returned)
    @arguments_read.push(call.arguments_read)
  }
}

fn returns_of(source: Str) -> Returns {
  program = assemble(source)
  var returns = Returns {}
  var machine = Machine.start(program, edit returns)
  machine.run(edit returns, until: 1_000_000)
  if machine.fault is some(fault) { fail fault }
  returns
}

// Runs the statements, which have semicolons between them, and returns x.
fn x_after(statements: Str) -> i32 {
  body = statements.replace("; ", "\n")
  returns_of("var v = 0x80030201, 7\nfn main()\n{body}\nreturn x\nend").values[0]
}

test x_after {
  "x = 0x7fffffff + 1"                 => -2147483648
  "x = 3 - 5"                          => -2
  "x = 0x10001 * 0x10001"              => 0x20001
  "x = -7 / 2"                         => -3
  "x = -7 % 2"                         => -1
  "x = 0x80000000 / -1"                => -2147483648
  "x = 0x80000000 % -1"                => 0
  "x = 6 & 3; x = x | 8; x = x ^ 3"    => 9
  "x = 3 << 33"                        => 6
  "x = -8 >> 1"                        => -4
  "x = word[v + 4]"                    => 7
  "x = byte[v + 3]"                    => 128
  "byte[v + 5] = 257; x = word[v + 4]" => 263
  "word[v] = -2; x = byte[v]"          => 254
  "x = input"                          => -1
}

test "comparisons are signed" {
  a = each(-1, 0, 1)
  for (symbol, holds) in [
    ("==", a == 0),
    ("!=", a != 0),
    ("<", a < 0),
    ("<=", a <= 0),
    (">", a > 0),
    (">=", a >= 0),
  ] {
    expect (x_after("x = 1; if {a} {symbol} 0 goto yes; x = 0; yes:") == 1) == holds
  }
}

test "a fault has its line" {
  expect x_after("x = 1; x = x {each("/", "%")} 0") fails Fault {
    line: 4,
    problem: :division_by_zero,
  }

  expect x_after("x = byte[8]") fails Fault { line: 3, problem: :no_memory_at(8) }
  expect x_after("word[-4] = x; x = 0") fails Fault { line: 3, problem: :no_memory_at(-4) }
  expect x_after("x = word[2]") fails Fault { line: 3, problem: :misaligned(2) }
  expect x_after("x = main()") fails Fault { line: 3, problem: :too_deep }
  expect x_after("scratch s[0x4000000]; x = 0") fails Fault { line: 4, problem: :out_of_memory }
}

test "each call starts with zeros in its registers and its scratch memory" {
  source = """
    fn main()
      count()
      count()
    end
    fn count()
      scratch kept[4]
      old = word[kept]
      x = x + old
      x = x + 1
      word[kept] = x
      return x
    end
    """
  expect returns_of(source).values == [1, 1, 0]
}

test "an argument is read only by an instruction that runs, or by a callee" {
  source = """
    fn main()
      outer(0, 10, 20)
      outer(1, 10, 20)
    end
    fn outer(a, b, c)
      x = choose(c, b, a)
      return x
    end
    fn choose(yes, no, which)
      if which == 0 goto skip
      return yes
    skip:
      return no
    end
    """
  returns = returns_of(source)
  expect returns.values == [10, 10, 20, 20, 0]
  expect returns.arguments_read == [0b110, 0b011, 0b101, 0b101, 0]
}

test "a run can pause at any step" {
  program = assemble("fn main()\nx = input\nf(x)\nend\nfn f(a)\noutput a\nend")
  var watcher = Unwatched {}
  var machine = Machine.start(program, edit watcher)
  machine.input.push_back('A')
  for step in 1..=5 {
    expect not machine.has_stopped()
    machine.run(edit watcher, until: step)
    expect machine.steps == step
  }

  expect machine.has_stopped() and machine.output == "A".bytes
}
