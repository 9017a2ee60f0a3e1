// Runs a program, and tells a watcher about each call, each access to memory and all input and
// output.
//
// Memory holds the variables, and then the scratch memory of each call that's under way. So all
// that is outside a call lies below its own scratch memory.
import ./program { CallSite, Operand, Parameters, Program }
import ./program { first_parameter, includes, max_memory_bytes, scratch_register }

pub const max_depth = 10_000

// The calls under way may take this much, unless the user allows more. Limiting their depth isn't
// enough, since each can have any number of registers and touch all of memory.
pub const default_stack_bytes = 1 << 30

// A set of the four bytes in a word, with bit 0 for the one at the lowest address.
pub type ByteSet = u8
pub const whole_word: ByteSet = 0b1111

pub data FinishedCall {
  function: Size,
  arguments: [i32],
  arguments_read: Parameters,
  returned: i32,
  steps: Size,  // This includes its callees' steps.
}

pub trait Watcher: Owned {
  // `step` is the number of the call's first step, counting from 0.
  enter(edit self, function: Size, first_scratch_word: Size, step: Size)

  // `before` is what the whole word held before this access.
  load(edit self, word: Size, bytes: ByteSet, before: u32)
  store(edit self, word: Size, bytes: ByteSet, before: u32)

  input_or_output(edit self)
  leave(edit self, call: FinishedCall, memory: [u32])

  // Returns about how much memory it holds for the calls that are under way.
  stack_bytes(self) -> Int

  // Whether the machine has to pause before another call finishes.
  is_full(self) -> Bool { false }
}

pub data Unwatched {}

pub Unwatched is Watcher {
  fn enter(edit self, _function: Size, _first_scratch_word: Size, _step: Size) {}
  fn load(edit self, _word: Size, _bytes: ByteSet, _before: u32) {}
  fn store(edit self, _word: Size, _bytes: ByteSet, _before: u32) {}
  fn input_or_output(edit self) {}
  fn leave(edit self, _call: FinishedCall, _memory: [u32]) {}
  fn stack_bytes(self) -> Int { 0 }
}

pub type Problem =
  | no_memory_at(Int)
  | misaligned(Int)
  | division_by_zero
  | too_deep
  | out_of_memory
  | stack_too_large(limit_bytes: Size)

pub fn Problem.message(self) -> Text {
  match self {
    :no_memory_at(address) => "there's no memory at address {address}"
    :misaligned(address) => "a word's address has to be a multiple of 4, and {address} isn't"
    :division_by_zero => "division by zero"
    :too_deep => "calls are nested more than {max_depth.with_commas()} deep"
    :out_of_memory => "there's no room for the call's scratch memory"
    :stack_too_large(limit) =>
      "the calls under way take more than {(limit >> 20).with_commas()} MiB"
  }
}

pub data Fault { line: Int, problem: Problem }

type Frame {
  function: Size,
  first_register: Size,
  first_scratch_word: Size,
  started_at: Size,
  next: Size,  // This is the instruction that it runs next, or the call that it's waiting for.
  arguments_read: Parameters = 0,
}

pub type Machine {
  program: read Program,
  max_stack_bytes: Size,
  memory: List<u32>,
  registers: List<i32> = [],
  frames: List<Frame> = [],
  pub input: Deque<u8> = Deque(),
  pub is_input_open: Bool = false,  // If more may come, the program waits when `input` is empty.
  pub output: List<u8> = [],
  pub readonly steps: Size = 0,
  pub readonly fault: Fault? = none,
}

// Returns a machine that's about to run main's first instruction.
pub fn Machine.start(
  program: Program,
  edit watcher: any Watcher,
  max_stack_bytes: Size = default_stack_bytes,
) -> Machine {
  var machine = Machine { program, max_stack_bytes, memory: program.memory }
  machine.push_frame(program.main, 0, edit watcher) catch problem {
    machine.fault = Fault { line: program.lines[program.functions[program.main].entry], problem }
  }

  machine
}

pub fn Machine.has_returned(self) -> Bool { @frames.is_empty() and @fault is none }

pub fn Machine.has_stopped(self) -> Bool { @frames.is_empty() or @fault is not none }

pub fn Machine.needs_input(self) -> Bool {
  @is_input_open
    and @input.is_empty()
    and @frames.last() is some(frame)
    and @program.code[frame.next].op is :input
}

// Runs until main returns, the program faults or needs input, `steps` reaches `until` or the
// watcher is full. It can be called again.
pub fn Machine.run(edit self, edit watcher: any Watcher, until: Size) {
  while not @has_stopped() and not @needs_input() and @steps < until and not watcher.is_full() {
    @run_frame(edit watcher, until) catch problem {
      @fault = Fault { line: @program.lines[@frames[@frames.size - 1].next], problem }
    }
  }
}

// Runs the innermost call until it calls, returns or needs input. This is the hot loop, so what
// changes at each step is kept in locals.
fn Machine.run_frame(edit self, edit watcher: any Watcher, until: Size) {
  edit frame = @frames[@frames.size - 1]
  edit registers = @registers[frame.first_register..]
  code = @program.code[..]
  var next = frame.next, steps = @steps, arguments_read = frame.arguments_read
  var failure: Problem? = none
  {
    while steps < until {
      instruction = code[next]
      a = value(registers, instruction.a)
      b = value(registers, instruction.b)
      target = Int(instruction.target)
      arguments_read |= instruction.reads
      var following = next + 1
      match instruction.op {
        :add => registers[target] = a +% b
        :subtract => registers[target] = a -% b
        :multiply => registers[target] = a *% b
        :divide => registers[target] = i32.wrap(Int(a) / divisor(b))
        :remainder => registers[target] = i32(Int(a) % divisor(b))
        :bit_and => registers[target] = a & b
        :bit_or => registers[target] = a | b
        :bit_xor => registers[target] = a ^ b
        :shift_left => registers[target] = a <<% (b & 31)
        :shift_right => registers[target] = a >> (b & 31)
        :load_word => {
          word = aligned_word_at(@memory, a +% b)
          watcher.load(word, whole_word, @memory[word])
          registers[target] = i32.wrap(@memory[word])
        }
        :load_byte => {
          (word, byte) = byte_at(@memory, a +% b)
          watcher.load(word, u8(1) << byte, @memory[word])
          registers[target] = i32((@memory[word] >> (8 * byte)) & 0xff)
        }
        :store_word => {
          word = aligned_word_at(@memory, a +% b)
          watcher.store(word, whole_word, @memory[word])
          @memory[word] = u32.wrap(value(registers, instruction.c))
        }
        :store_byte => {
          (word, byte) = byte_at(@memory, a +% b)
          watcher.store(word, u8(1) << byte, @memory[word])
          @memory[word] = with_byte(@memory[word], byte, u8.wrap(value(registers, instruction.c)))
        }
        :if_equal => if a == b { following = target }
        :if_unequal => if a != b { following = target }
        :if_less => if a < b { following = target }
        :if_at_most => if a <= b { following = target }
        :input => {
          if @input.is_empty() and @is_input_open { break }
          watcher.input_or_output()
          registers[target] = if @input.pop_front() is some(byte) { i32(byte) } else { -1 }
        }
        :output => {
          watcher.input_or_output()
          @output.push(u8.wrap(a))
        }
        :call | :leave => break
      }

      next = following
      steps += 1
    }
  } catch problem {
    failure = problem
  }

  frame.next = next
  frame.arguments_read = arguments_read
  @steps = steps
  if failure is some(problem) { fail problem }
  if steps >= until { return }

  instruction = code[next]
  if instruction.op is :call {
    @call(@program.call_sites[instruction.target], edit watcher)
    @steps += 1  // This comes afterward, since an instruction that faults isn't a step.
  } else if instruction.op is :leave {
    @steps += 1
    @leave(value(registers, instruction.a), edit watcher)
  }
}

fn Machine.call(edit self, site: CallSite, edit watcher: any Watcher) {
  caller = @frames[@frames.size - 1].first_register
  callee = @registers.size
  @push_frame(site.function, @steps + 1, edit watcher)
  for position, argument in site.arguments {
    @registers[callee + first_parameter + position] = value(@registers[caller..], argument)
  }
}

fn Machine.push_frame(edit self, index: Size, started_at: Size, edit watcher: any Watcher) {
  function = @program.functions[index]
  (first_register, first_scratch_word) = (@registers.size, @memory.size)
  if @frames.size == max_depth { fail Problem.too_deep }
  if 4 * (@memory.size + function.scratch_words) > max_memory_bytes { fail Problem.out_of_memory }
  if 4 * (@registers.size + function.register_count) + watcher.stack_bytes() > @max_stack_bytes {
    fail Problem.stack_too_large(@max_stack_bytes)
  }

  // Both start as zeros, so that nothing left by an earlier call can be a hidden input.
  @registers.grow_by(function.register_count, 0)
  @memory.grow_by(function.scratch_words, 0)
  @registers[first_register + scratch_register] = i32(4 * first_scratch_word)
  @frames.push(Frame {
    function: index,
    first_register,
    first_scratch_word,
    started_at,
    next: function.entry,
  })

  watcher.enter(index, first_scratch_word, started_at)
}

fn Machine.leave(edit self, returned: i32, edit watcher: any Watcher) {
  // The watcher is told which arguments this call read.
  claim before tell_of_return(_, call, _) {
    (old @frames).last() is some(frame)
      and call.arguments_read == frame.arguments_read
      and call.function == frame.function
      and call.steps == old @steps - frame.started_at
  }

  claim tell_of_return.calls.size == 1 and @frames.size == old @frames.size - 1

  // The caller has now read those that it had, and those that it passed on for this call to read.
  claim if @frames.last() is some(caller) {
    (waiting, callee) = ((old @frames)[@frames.size - 1], (old @frames)[@frames.size])
    gains_reads(@program, waiting, callee.arguments_read, caller.arguments_read)
  }

  claim every level in 0..@frames.size - 1 { @frames[level] == (old @frames)[level] }

  frame = @frames.pop() else panic("only a running call can return")
  first_argument = frame.first_register + first_parameter
  argument_count = @program.functions[frame.function].parameters.size
  call = FinishedCall {
    function: frame.function,
    arguments: @registers[first_argument..first_argument + argument_count],
    arguments_read: frame.arguments_read,
    returned,
    steps: @steps - frame.started_at,
  }

  tell_of_return(edit watcher, call, @memory)
  @registers.truncate(frame.first_register)
  @memory.truncate(frame.first_scratch_word)
  if not @frames.is_empty() { @resume_caller(returned, frame.arguments_read) }
}

// A claim can't name a trait's member, so it names this.
inline fn tell_of_return(edit watcher: any Watcher, call: FinishedCall, memory: [u32]) {
  watcher.leave(call, memory)
}

// Whether `after` is what a waiting caller has read, once its callee has returned.
spec fn gains_reads(
  program: Program,
  waiting: Frame,
  read_by_callee: Parameters,
  after: Parameters,
) -> Bool {
  instruction = program.code.get(waiting.next) else return false
  site = program.call_sites.get(instruction.target) else return false
  function = program.functions.get(waiting.function) else return false
  every own in 0..function.parameters.size {
    includes(after, own)
      == (includes(waiting.arguments_read, own)
        or is_passed_and_read(own, site.arguments, read_by_callee))
  }
}

spec fn is_passed_and_read(own: Int, passed: [Operand], read_by_callee: Parameters) -> Bool {
  any position, argument in passed {
    argument.register == first_parameter + own and includes(read_by_callee, position)
  }
}

// A caller that only passes an argument on has read it just if the callee did.
fn Machine.resume_caller(edit self, returned: i32, read_by_callee: Parameters) {
  spec top = old @frames.size - 1
  claim @frames.size == top + 1 and @frames[..top] == (old @frames)[..top]
  claim gains_reads(@program, (old @frames)[top], read_by_callee, @frames[top].arguments_read)

  edit caller = @frames[@frames.size - 1]
  site = @program.call_sites[@program.code[caller.next].target]
  parameter_count = @program.functions[caller.function].parameters.size
  for position, argument in site.arguments {
    invariant every own in 0..parameter_count {
      includes(caller.arguments_read, own)
        == (includes((old @frames)[top].arguments_read, own)
          or is_passed_and_read(own, site.arguments[..position], read_by_callee))
    }

    if (read_by_callee >> position) & 1 == 1 {
      caller.arguments_read |= argument.parameters(parameter_count)
    }
  }

  @registers[caller.first_register + site.result_register] = returned
  caller.next += 1
}

inline fn value(registers: [i32], operand: Operand) -> i32 {
  registers[operand.register] +% operand.constant
}

inline fn divisor(value: i32) -> Int {
  if value == 0 { fail Problem.division_by_zero }
  Int(value)
}

// Returns the word that holds an address, and which of its bytes that is.
inline fn byte_at(memory: [u32], address: i32) -> (Size, Int) {
  if not 0 <= address < 4 * memory.size { fail Problem.no_memory_at(address) }
  (address >> 2, address & 3)
}

inline fn aligned_word_at(memory: [u32], address: i32) -> Size {
  (word, byte) = byte_at(memory, address)
  if byte != 0 { fail Problem.misaligned(address) }
  word
}

inline fn with_byte(word: u32, position: Int, byte: u8) -> u32 {
  (word & ~(u32(0xff) << (8 * position))) | (u32(byte) << (8 * position))
}
