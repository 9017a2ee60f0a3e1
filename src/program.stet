// A program for the invented machine, as the assembler leaves it. README.md describes the machine.

pub const max_memory_bytes = 64 << 20
pub const max_parameters = 32

// Each call has registers of its own. These come first, then its parameters, and then the rest.
pub const zero_register = 0     // It always holds 0.
pub const scratch_register = 1  // It holds the address of the call's scratch memory.
pub const discard_register = 2  // It takes the result of a call that nobody wants.
pub const first_parameter = 3

// A set of a function's parameters, with bit 0 for the first.
pub type Parameters = u32

pub spec fn includes(set: Parameters, position: Int) -> Bool {
  0 <= position < max_parameters and (set >> position) & 1 == 1
}

// An operand's value is a register plus a constant. That one form covers registers, numbers and the
// addresses of scratch memory, so the machine reads it without a branch.
pub data Operand { register: u32 = zero_register, constant: i32 = 0 }

// Returns the parameter that this operand names, or the empty set.
pub fn Operand.parameters(self, parameter_count: Int) -> Parameters {
  claim every own in 0..max_parameters {
    includes(result, own) == (own < parameter_count and @register == first_parameter + own)
  }

  position = Int(@register) - first_parameter
  if 0 <= position < parameter_count { u32(1) << position } else { 0 }
}

pub type Op =
  // Register `target` gets a and b combined.
  | add
  | subtract
  | multiply
  | divide
  | remainder
  | bit_and
  | bit_or
  | bit_xor
  | shift_left
  | shift_right
  // The address is a + b. A load sets register `target`, and a store writes c.
  | load_word
  | load_byte
  | store_word
  | store_byte
  // These compare a with b, and go to instruction `target`.
  | if_equal
  | if_unequal
  | if_less
  | if_at_most
  | call    // It makes the call at `call_sites[target]`.
  | leave   // It returns a.
  | input   // Register `target` gets the next byte, or -1.
  | output  // It writes the low byte of a.

pub data Instruction {
  op: Op,
  target: u32 = 0,
  a: Operand = Operand {},
  b: Operand = Operand {},
  c: Operand = Operand {},
  reads: Parameters = 0,  // These are the parameters among a, b and c.
}

pub data CallSite { function: Size, arguments: List<Operand>, result_register: Size }

pub data Function {
  name: Text,
  parameters: List<Text>,
  entry: Size = 0,
  register_count: Size = 0,
  scratch_words: Size = 0,
}

pub data Variable { name: Text, first_word: Size, end_word: Size }

pub data Program {
  code: List<Instruction> = [],
  lines: List<Int> = [],  // This has the source line of each instruction.
  call_sites: List<CallSite> = [],
  functions: List<Function> = [],
  main: Size = 0,
  variables: List<Variable> = [],  // They're in order of address, with no gaps.
  memory: List<u32> = [],          // This is what the variables hold at the start.
}

// Returns none for a word of scratch memory.
pub fn variable_at(variables: [Variable], word: Int) -> Size? {
  index = variables.partition_point(variable => variable.end_word <= word)
  if index < variables.size { index } else { none }
}

// Names an address as the program's author would, as in `points+8`.
pub fn Program.address_name(self, address: Int) -> Text {
  index = variable_at(@variables, address / 4) else return "scratch+{address - 4 * @memory.size}"
  variable = @variables[index]
  offset = address - 4 * variable.first_word
  if offset == 0 { variable.name } else { "{variable.name}+{offset}" }
}
