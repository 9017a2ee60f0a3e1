// Turns a program's source into instructions. It reads the declarations first and the functions'
// bodies afterward, so a body can use a name that's declared below it.
import ./program {
  CallSite, Function, Instruction, Op, Operand, Program, Variable, discard_register,
  first_parameter, max_memory_bytes, max_parameters, scratch_register,
}
import ./tokens { Line, SourceError, is_name, parse_number, split_lines }

type Meaning =
  | constant(i32)   // a `const`, or the address of a variable
  | function(Size)  // its position in the program
  | parameter(u32)  // its register
  | register(u32)
  | scratch(i32)  // its offset in the call's scratch memory
  | label(u32)    // the instruction that follows it

type Assembler {
  program: Program = Program {},
  globals: Map<Text, Meaning> = Map(),
  locals: Map<Text, Meaning> = Map(),  // These belong to the function that's being assembled.
}

// A function's lines run from the one after its heading through its `end`.
data Body { heading: Size, end: Size }

pub fn assemble(source: Str) -> Program {
  lines = split_lines(source)
  var assembler = Assembler {}
  bodies = assembler.declare_all(lines)
  for index, body in bodies {
    assembler.locals.clear()
    assembler.declare_locals(index, lines[body.heading], lines[body.heading + 1..body.end])
    for line in lines[body.heading + 1..body.end + 1] { assembler.add_line(index, line) }
  }

  some(:function(main)) = assembler.globals.get("main")
    else fail SourceError { line: lines.last()?.number else 1, message: "there's no function main" }

  if not assembler.program.functions[main].parameters.is_empty() {
    fail lines[bodies[main].heading].error("main can't have parameters")
  }

  Program { ..take assembler.program, main }
}

fn Assembler.declare_all(edit self, lines: [Line]) -> List<Body> {
  var bodies = List<Body>(), at = 0
  while at < lines.size {
    line = lines[at]
    match line.tokens[..] {
      ["const", name, "=", value] => @declare_global(line, name, :constant(@constant(line, value)))
      ["var", name, "[", size, "]"] => {
        words = @word_count(line, size, used: @program.memory.size)
        @declare_variable(line, name, List.filled(words, u32(0)))
      }
      ["var", name, "=", _, ..] => {
        words = line.items(line.tokens[3..]).map(value => u32.wrap(@constant(line, value)))
        @declare_variable(line, name, words)
      }
      ["fn", name, "(", .., ")"] => {
        @declare_function(line, name, line.items(line.tokens[3..line.tokens.size - 1]))
        size = lines[at..].find_where(later => later.tokens[..] is ["end"])
          else fail line.error("{name} has no end")

        bodies.push(Body { heading: at, end: at + size })
        at += size
      }
      else => fail line.error("expected const, var or fn")
    }

    at += 1
  }

  bodies
}

fn Assembler.declare_variable(edit self, line: Line, name: Str, words: [u32]) {
  first_word = @program.memory.size
  end_word = first_word + words.size
  if 4 * end_word > max_memory_bytes { fail line.error(too_large) }
  @declare_global(line, name, :constant(i32(4 * first_word)))
  @program.variables.push(Variable { name, first_word, end_word })
  @program.memory.extend(words)
}

fn Assembler.declare_function(edit self, line: Line, name: Str, parameters: [Str]) {
  if parameters.size > max_parameters {
    fail line.error("a function can have at most {max_parameters} parameters")
  }

  @declare_global(line, name, :function(@program.functions.size))
  @program.functions.push(Function { name, parameters: parameters.map(each => Text(each)) })
}

// Gives the function its registers, its scratch memory and its labels.
fn Assembler.declare_locals(edit self, index: Int, heading: Line, body: [Line]) {
  entry = @program.code.size
  var register_count = first_parameter, scratch_words = 0, next_instruction = entry
  for name in copy @program.functions[index].parameters {
    @declare_local(heading, name, :parameter(u32(register_count)))
    register_count += 1
  }

  for line in body {
    match line.tokens[..] {
      [name, ":"] => @declare_local(line, name, :label(u32(next_instruction)))
      ["scratch", name, "[", size, "]"] => {
        words = @word_count(line, size, used: scratch_words)
        @declare_local(line, name, :scratch(i32(4 * scratch_words)))
        scratch_words += words
      }
      [name, "=", ..] if @meaning(name) is none => {
        @declare_local(line, name, :register(u32(register_count)))
        register_count += 1
        next_instruction += 1
      }
      else => next_instruction += 1
    }
  }

  edit function = @program.functions[index]
  function = Function { ..function, entry, register_count, scratch_words }
}

fn Assembler.add_line(edit self, function: Int, line: Line) {
  if line.tokens[..] is [_, ":"] | ["scratch", _, "[", _, "]"] { return }
  var instruction = @instruction(line)
  for operand in [instruction.a, instruction.b, instruction.c] {
    instruction.reads |= operand.parameters(@program.functions[function].parameters.size)
  }

  @program.code.push(instruction)
  @program.lines.push(line.number)
}

fn Assembler.instruction(edit self, line: Line) -> Instruction {
  tokens = line.tokens[..]
  match tokens {
    [target, "=", _, "(", .., ")"] => @call(line, tokens[2..], @register(line, target))
    [_, "(", .., ")"] => @call(line, tokens, discard_register)
    [target, "=", ..] => {
      Instruction { ..@expression(line, tokens[2..]), target: @register(line, target) }
    }
    ["word" | "byte", "[", .., "]", "=", value] => {
      (a, b) = @address(line, tokens[2..tokens.size - 3])
      op: Op = if tokens[0] == "word" { :store_word } else { :store_byte }
      Instruction { op, a, b, c: @operand(line, value) }
    }
    ["if", left, symbol, right, "goto", label] => {
      (op, is_swapped) = comparison(symbol) else fail line.error("{symbol} isn't a comparison")
      (a, b) = (@operand(line, left), @operand(line, right))
      target = @label(line, label)
      if is_swapped {
        Instruction { op, target, a: b, b: a }
      } else {
        Instruction { op, target, a, b }
      }
    }
    ["goto", label] => Instruction { op: :if_equal, target: @label(line, label) }  // 0 equals 0.
    ["output", value] => Instruction { op: :output, a: @operand(line, value) }
    ["return", value] => Instruction { op: :leave, a: @operand(line, value) }
    ["return"] | ["end"] => Instruction { op: :leave }
    else => fail line.error("this isn't an instruction")
  }
}

// Reads what follows the = of an assignment.
fn Assembler.expression(self, line: Line, tokens: [Str]) -> Instruction {
  match tokens {
    ["input"] => Instruction { op: :input }
    [value] => Instruction { op: :add, a: @operand(line, value) }
    ["word" | "byte", "[", .., "]"] => {
      (a, b) = @address(line, tokens[2..tokens.size - 1])
      Instruction { op: if tokens[0] == "word" { :load_word } else { :load_byte }, a, b }
    }
    [left, symbol, right] => {
      op = operator(symbol) else fail line.error("{symbol} isn't an operator")
      Instruction { op, a: @operand(line, left), b: @operand(line, right) }
    }
    else => fail line.error("expected one value, operation, load or call after the =")
  }
}

fn Assembler.call(edit self, line: Line, tokens: [Str], result_register: u32) -> Instruction {
  name = tokens[0]
  some(:function(function)) = @meaning(name) else fail line.error("{name} isn't a function")
  arguments = line.items(tokens[2..tokens.size - 1]).map(value => @operand(line, value))
  wanted = @program.functions[function].parameters.size
  if arguments.size != wanted {
    fail line.error("{name} takes {wanted.with_noun("argument", "arguments")}")
  }

  @program.call_sites.push(CallSite { function, arguments, result_register })
  Instruction { op: :call, target: u32(@program.call_sites.size - 1) }
}

fn Assembler.address(self, line: Line, tokens: [Str]) -> (Operand, Operand) {
  match tokens {
    [a] => (@operand(line, a), Operand {})
    [a, "+", b] => (@operand(line, a), @operand(line, b))
    else => fail line.error("an address is one value, or the sum of two")
  }
}

fn Assembler.operand(self, line: Line, token: Str) -> Operand {
  match @meaning(token) {
    some(:parameter(register) | :register(register)) => Operand { register }
    some(:scratch(offset)) => Operand { register: scratch_register, constant: offset }
    else => Operand { constant: @constant(line, token) }
  }
}

fn Assembler.constant(self, line: Line, token: Str) -> i32 {
  match @meaning(token) {
    some(:constant(value)) => value
    some(_) => fail line.error("{token} can't be used as a number here")
    none if is_name(token) => fail line.error("{token} isn't defined")
    none => parse_number(token) else fail line.error("{token} isn't a 32-bit number")
  }
}

fn Assembler.register(self, line: Line, name: Str) -> u32 {
  some(:register(register)) =
    @meaning(name) else fail line.error("{name} isn't a register, so it can't be assigned to")

  register
}

fn Assembler.label(self, line: Line, name: Str) -> u32 {
  some(:label(target)) = @meaning(name) else fail line.error("{name} isn't a label")
  target
}

const too_large = "this doesn't fit in the machine's 64 MiB of memory"

// Rounds a size in bytes up to whole words, which have to fit after those that are `used`.
fn Assembler.word_count(self, line: Line, size: Str, used: Int) -> Int {
  bytes = Int(@constant(line, size))
  if bytes <= 0 { fail line.error("a size has to be positive") }
  if 4 * used + bytes > max_memory_bytes { fail line.error(too_large) }
  bytes.ceil_div(4)
}

fn Assembler.meaning(self, name: Str) -> Meaning? { @locals.get(name) else @globals.get(name) }

fn Assembler.declare_global(edit self, line: Line, name: Str, meaning: Meaning) {
  @check_new_name(line, name)
  @globals[name] = meaning
}

fn Assembler.declare_local(edit self, line: Line, name: Str, meaning: Meaning) {
  @check_new_name(line, name)
  @locals[name] = meaning
}

fn Assembler.check_new_name(self, line: Line, name: Str) {
  if not is_name(name) or is_keyword(name) { fail line.error("{name} can't be a name") }
  if @meaning(name) is not none { fail line.error("{name} is already defined") }
}

fn is_keyword(name: Str) -> Bool {
  name is "const" | "var" | "fn" | "end" | "scratch" | "word" | "byte" | "if" | "goto" | "return"
    | "input" | "output"
}

table operator(symbol: Str) -> Op? {
  "+"  => :add
  "-"  => :subtract
  "*"  => :multiply
  "/"  => :divide
  "%"  => :remainder
  "&"  => :bit_and
  "|"  => :bit_or
  "^"  => :bit_xor
  "<<" => :shift_left
  ">>" => :shift_right
  else => none
}

// The Bool says whether the operands trade places.
table comparison(symbol: Str) -> (Op, Bool)? {
  "==" => (:if_equal, false)
  "!=" => (:if_unequal, false)
  "<"  => (:if_less, false)
  "<=" => (:if_at_most, false)
  ">"  => (:if_less, true)
  ">=" => (:if_at_most, true)
  else => none
}
