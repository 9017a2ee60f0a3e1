// Random programs, and a slow, plain interpreter for them that uses none of the real code. It shows
// every access to every call that's under way, so it folds nothing. It can also remember results
// for real and skip calls, which measures the savings that the real code only works out.
import random

pub type Value = number(Int) | depth | a | x
pub type Pointer = variables(Int) | p | own_scratch
pub data Access { pointer: Pointer, offset: Int, width: Int }

// Each is one instruction, apart from `look_up`, `leak`, `recurse` and `refuse`. Every function is
// f(depth, a, p).
pub type Statement =
  | set(Value)
  | toggle(Value)
  | increment
  | load(Access)
  | look_up(Int)  // It loads the word at this address if x is even, and else the next.
  | leak          // It sets x to 0 or 1, by where the call's scratch memory lies.
  | store(Access, Value)
  | call(Int, Value, Value, Pointer)
  | recurse(Int, Value, Pointer)
  | return_if_zero(Value)
  | input
  | output
  | refuse(Value)  // It divides by zero if the value is 2.
  | call_huge      // It calls a function whose scratch memory can't fit.

// The last function is main. Memory starts with three variables of 8 bytes.
pub data Sketch { functions: List<List<Statement>>, input: List<u8>, max_steps: Size }

pub type Hazard = safe | may_fault | may_stop_early

pub const function_count = 4
pub const variable_bytes = 24

// Values and addresses come from tiny ranges, so that repeats and near misses are common.
pub fn random_sketch(seed: u64, hazard: Hazard) -> Sketch {
  var rng = random.new(seed)
  var functions = List.filled_by(function_count + 1, function => {
    size = if function == function_count { 40 } else { 1 + rng.below(6) }
    List.filled_by(size, _ => random_statement(edit rng, function))
  })

  // These come late, so that there are repeats before the fault.
  if hazard is :may_fault {
    for _ in 0..6 {
      functions[function_count][20 + rng.below(20)] = risky_call(edit rng)
    }
  }

  Sketch {
    functions,
    input: List.filled_by(rng.below(12), _ => u8(rng.below(2))),
    max_steps: if hazard is :may_stop_early { 1 + rng.below(200) } else { 100_000 },
  }
}

// One function lets a scratch address pick which word it reads, whether it goes on, or just x.
pub fn leaky_sketch(seed: u64) -> Sketch {
  var sketch = random_sketch(seed, :safe), rng = random.new(~seed)
  function = rng.below(function_count - 1)
  use = [Statement.look_up(4 * rng.below(5)), :return_if_zero(:x), :toggle(:a)][rng.below(3)]
  at = rng.below(sketch.functions[function].size)
  sketch.functions[function].insert(at, use)
  sketch.functions[function].insert(at, :leak)

  // This has it called from more than one depth.
  sketch.functions[function + 1].insert(0, :call(function, :depth, :a, :p))
  sketch
}

// One function lets a scratch address decide whether it does input or output, and perhaps which of
// two words it reads first.
pub fn noisy_sketch(seed: u64) -> Sketch {
  var sketch = random_sketch(seed, :safe), rng = random.new(~seed)
  function = rng.below(function_count - 1)
  edit body = sketch.functions[function]
  if rng.chance(0.5) {
    body.extend([:leak, :look_up(0), :leak, :toggle(:number(1)), :look_up(0)])
  }

  body.extend([:leak, :toggle(:number(rng.below(2))), :return_if_zero(:x)])
  body.push(if rng.chance(0.5) { :input } else { :output })
  sketch.functions[function + 1].insert(0, :call(function, :depth, :a, :p))
  sketch
}

// Two functions begin by changing a few words or bytes, mostly as they would a counter.
pub fn counting_sketch(seed: u64, hazard: Hazard) -> Sketch {
  var sketch = random_sketch(seed, hazard), rng = random.new(~seed)
  for edit body in sketch.functions[..2] {
    var changes = List<Statement>()
    for _ in 0..2 + rng.below(2) {
      pointer = if rng.chance(0.1) { Pointer.p } else { :variables(8 * rng.below(3)) }
      width = [1, 4][rng.below(2)]
      access = Access { pointer, offset: width * rng.below(2), width }
      change = if rng.chance(0.8) { Statement.increment } else { :toggle(:number(1)) }
      changes.extend([:load(access), change, :store(access, :x)])
    }

    body = changes + [Statement.set(:number(0))] + body
  }

  sketch
}

// A bad argument may be passed down through several calls before one of them faults on it.
fn risky_call(edit rng: random.Rng) -> Statement {
  if rng.chance(0.05) { return :call_huge }
  (value, address) = [(2, 0), (1, 2), (1, -8), (1, 4096)][rng.below(4)]
  :call(rng.below(function_count), :number(1), :number(value), :variables(address))
}

fn random_statement(edit rng: random.Rng, function: Int) -> Statement {
  is_main = function == function_count
  number = Value.number(rng.below(2))
  value = if is_main { number } else { [number, :a, :x][rng.below(3)] }
  pointer =
    [Pointer.variables(8 * rng.below(3)), :own_scratch, :p][rng.below(if is_main { 2 } else { 3 })]
  width = [1, 4][rng.below(2)]
  access = Access { pointer, offset: width * rng.below(2), width }
  if is_main {
    if rng.chance(0.4) { return :store(access, value) }
    return :call(rng.below(function_count), :number(rng.below(2)), value, pointer)
  }

  match rng.below(29) {
    0 => :output
    1..=2 => :set(value)
    3..=5 => :toggle(value)
    6..=7 => :return_if_zero(value)
    8..=9 => :recurse(rng.below(function_count), value, pointer)
    10..=13 if function > 0 => :call(rng.below(function), :depth, value, pointer)
    14..=16 => :store(access, value)
    17 => :input
    18..=19 => :refuse(value)
    20..=21 => :look_up(4 * rng.below(5))
    else => :load(access)
  }
}

pub fn Sketch.source(self) -> Text {
  var source = "var v0[8]\nvar v1[8]\nvar v2[8]\n"
  for function, body in @functions {
    source.add(
      if function == function_count { "fn main()\n" } else { "fn f{function}(depth, a, p)\n" }
    )
    source.add("scratch own_scratch[8]\n")
    for statement in body { source.add("{statement.source()}\n") }
    source.add("done:\nreturn x\nx = 0\nend\n")  // The assignment only declares x.
  }

  source + "fn huge()\nscratch all[0x4000000]\nend\n"
}

// Returns the number of a statement's last line in the source.
fn Sketch.line(self, function: Int, statement: Int) -> Int {
  earlier = 3 + @functions[..function].sum(body => 6 + line_count(body))
  earlier + 2 + line_count(@functions[function][..statement + 1])
}

fn line_count(body: [Statement]) -> Int { body.sum(each => each.source().lines().size) }

fn Statement.source(self) -> Text {
  match self {
    :set(value) => "x = {value.source()}"
    :toggle(value) => "x = x ^ {value.source()}"
    :increment => "x = x + 1"
    :load(access) => "x = {access.source()}"
    :look_up(address) => "x = x & 1\nx = x * 4\nx = word[{address} + x]"
    :leak => "x = own_scratch / 8\nx = x & 1"
    :store(access, value) => "{access.source()} = {value.source()}"
    :call(f, levels, value, pointer) =>
      "x = f{f}({levels.source()}, {value.source()}, {pointer.source()})"
    :recurse(f, value, pointer) => {
      "if depth == 0 goto done\nless = depth - 1\nx = f{f}(less, {value.source()}, {pointer.source()})"
    }
    :return_if_zero(value) => "if {value.source()} == 0 goto done"
    :input => "x = input"
    :output => "output x"
    :refuse(value) => "less = {value.source()} - 2\nless = 1 / less"
    :call_huge => "huge()"
  }
}

fn Value.source(self) -> Text {
  if self is :number(n) { "{n}" } else { "{self}" }
}

fn Pointer.source(self) -> Text {
  if self is :variables(n) { "{n}" } else { "{self}" }
}

fn Access.source(self) -> Text {
  "{if @width == 4 { "word" } else { "byte" }}[{@pointer.source()} + {@offset}]"
}

// What one call did. Arguments are keyed by position, and bytes by address.
pub data Record {
  function: Int,
  arguments: Map<Int, Int> = Map(),
  reads: Map<Int, u8> = Map(),
  writes: Map<Int, u8> = Map(),
  returned: Int = 0,
  started_at: Int = 0,
  steps: Int = 0,
  did_io: Bool = false,
  has_leaked: Bool = false,  // It or a callee used a scratch address as a number.
}

// `sources` names each call and parameter that this number was passed down through.
data Passed { number: Int, sources: List<(Int, Int)> = [] }
data Frame { arguments: List<Passed>, scratch: Int, x: Int = 0, statement: Int = 0, record: Record }

pub data Run {
  remembered: List<Int>,  // Calls to these functions are skipped when they can be.
  memory: List<u8> = List.filled(variable_bytes, u8(0)),
  output: List<u8> = [],
  steps: Int = 0,
  bytes_read: Int = 0,
  finished: List<Record> = [],
  stop: Stop? = none,
}

pub type Stop = out_of_steps | fault(line: Int, problem: Text)

type Interpreter { sketch: Sketch, run: Run, frames: List<Frame> = [] }

pub fn Sketch.run(self, remembered: [Int]) -> Run {
  var interpreter = Interpreter { sketch: self, run: Run { remembered } }
  _ = interpreter.call(function_count, []) catch stop { interpreter.run.stop = stop }
  interpreter.run
}

fn Interpreter.step(edit self) {
  if @run.steps == @sketch.max_steps { fail Stop.out_of_steps }
  @run.steps += 1
}

// An instruction that faults isn't a step.
fn Interpreter.fault(edit self, problem: Str) {
  frame = @frames[@frames.size - 1]
  @run.steps -= 1
  fail Stop.fault(@sketch.line(frame.record.function, frame.statement), problem)
}

fn Interpreter.address(edit self, access: Access) -> Int {
  address = @use(@pointer(access.pointer)) + access.offset
  if not 0 <= address < @run.memory.size { @fault("no_memory_at({address})") }
  if address % access.width != 0 { @fault("misaligned({address})") }
  address
}

fn Interpreter.call(edit self, function: Int, arguments: [Passed]) -> Int {
  if @cached(function, arguments) is some(record) { return @replay(record, arguments) }

  var own = copy arguments
  for position, edit argument in own { argument.sources.push((@frames.size, position)) }
  (scratch, started_at) = (@run.memory.size, @run.steps)
  @frames.push(Frame { arguments: own, scratch, record: Record { function, started_at } })
  @run.memory.grow_by(8, 0)
  for at, statement in copy @sketch.functions[function] {
    @frames[@frames.size - 1].statement = at
    if not @execute(statement) { break }
  }

  @step()
  @run.memory.truncate(scratch)
  frame = @frames.remove(@frames.size - 1)
  @run.finished.push(Record { ..frame.record, returned: frame.x, steps: @run.steps - started_at })
  frame.x
}

// Looks, as a real cache would, for an earlier call whose inputs all still hold.
fn Interpreter.cached(self, function: Int, arguments: [Passed]) -> Record? {
  if not @run.remembered.has(function) { return none }
  @run.finished.first_where(record => {
    record.function == function
      and not record.did_io
      and record.arguments.all((position, number) => arguments[position].number == number)
      and record.reads.all((address, byte) => @run.memory[address] == byte)
  })
}

fn Interpreter.replay(edit self, record: Record, arguments: [Passed]) -> Int {
  for position, _ in record.arguments { _ = @use(arguments[position]) }
  for address, _ in record.reads { _ = @read(address) }
  for address, byte in record.writes { @write(address, byte) }
  record.returned
}

// Returns whether the function goes on.
fn Interpreter.execute(edit self, statement: Statement) -> Bool {
  top = @frames.size - 1
  var x = @frames[top].x
  @step()
  match statement {
    :set(value) => x = @use(@value(value))
    :toggle(value) => x ^= @use(@value(value))
    :increment => x = (x + 1) & 0xffff_ffff
    :load(access) => {
      address = @address(access)
      x = @load(address, access.width)
    }
    :look_up(address) => {
      @step()
      @step()
      x = @load(address + 4 * (x % 2), 4)
    }
    :leak => {
      @step()
      x = (@frames[top].scratch / 8) % 2
      for edit frame in @frames { frame.record.has_leaked = true }
    }
    :store(access, value) => {
      address = @address(access)
      number = @use(@value(value))
      for i in 0..access.width { @write(address + i, u8.wrap(number >> (8 * i))) }
    }
    :call(f, levels, value, pointer) =>
      x = @call(f, [@value(levels), @value(value), @pointer(pointer)])
    :recurse(f, value, pointer) => {
      depth = @use(@value(:depth))
      if depth == 0 { return false }
      @step()
      @step()
      x = @call(f, [Passed { number: depth - 1 }, @value(value), @pointer(pointer)])
    }
    :return_if_zero(value) => return @use(@value(value)) != 0
    :output => {
      @run.output.push(u8.wrap(x))
      for edit frame in @frames { frame.record.did_io = true }
    }
    :input => {
      x = if @sketch.input.get(@run.bytes_read) is some(byte) { Int(byte) } else { 0xffff_ffff }
      @run.bytes_read += 1
      for edit frame in @frames { frame.record.did_io = true }
    }
    :refuse(value) => {
      @step()
      if @use(@value(value)) == 2 { @fault("division_by_zero") }
    }
    :call_huge => @fault("out_of_memory")
  }

  @frames[top].x = x
  true
}

fn Interpreter.value(self, value: Value) -> Passed {
  frame = @frames[@frames.size - 1]
  match value {
    :number(number) => Passed { number }
    :depth => frame.arguments[0]
    :a => frame.arguments[1]
    :x => Passed { number: frame.x }
  }
}

fn Interpreter.pointer(self, pointer: Pointer) -> Passed {
  frame = @frames[@frames.size - 1]
  match pointer {
    :variables(number) => Passed { number }
    :p => frame.arguments[2]
    :own_scratch => Passed { number: frame.scratch }
  }
}

fn Interpreter.use(edit self, passed: Passed) -> Int {
  for (frame, position) in passed.sources {
    @frames[frame].record.arguments[position] = passed.number
  }

  passed.number
}

fn Interpreter.load(edit self, address: Int, width: Int) -> Int {
  var number = 0
  for i in 0..width { number += Int(@read(address + i)) << (8 * i) }
  number
}

fn Interpreter.read(edit self, address: Int) -> u8 {
  byte = @run.memory[address]
  for edit frame in @frames {
    if address < frame.scratch and not frame.record.writes.has(address) {
      frame.record.reads[address] = byte
    }
  }

  byte
}

fn Interpreter.write(edit self, address: Int, byte: u8) {
  @run.memory[address] = byte
  for edit frame in @frames {
    if address < frame.scratch { frame.record.writes[address] = byte }
  }
}

// Whether the call at `at` had the same inputs as one that finished before it, and neither did I/O.
pub fn Run.is_repeat(self, at: Int) -> Bool { not @finished[at].did_io and @was_seen(at) }

// Whether a cache would have answered the call at `at`, and so lost its input or output.
pub fn Run.would_lose_io(self, at: Int) -> Bool { @finished[at].did_io and @was_seen(at) }

fn Run.was_seen(self, at: Int) -> Bool {
  call = @finished[at]
  @finished[..at].any(earlier => {
    not earlier.did_io
      and (earlier.function, earlier.arguments, earlier.reads)
        == (call.function, call.arguments, call.reads)
  })
}

// Counts the arguments, the words that were read, the words that were written and the result.
pub fn Record.value_count(self) -> Int {
  words_read = Set.of(@reads.map((address, _) => address / 4))
  words_written = Set.of(@writes.map((address, _) => address / 4))
  @arguments.size + words_read.size + words_written.size + 1
}

pub fn Record.contains(self, other: Record) -> Bool {
  @started_at < other.started_at < @started_at + @steps
}

pub fn Run.repeats(self) -> List<Record> {
  List.filled_by(@finished.size, at => at).filter(at => @is_repeat(at)).map(at => @finished[at])
}

pub fn Run.new_calls(self) -> List<Record> {
  repeats = @repeats()
  @finished.filter(call => not call.did_io and not repeats.has(call))
}

// Counts the steps that lie inside at least one of the calls.
pub fn steps_covered(calls: [Record]) -> Int {
  var covered = Set<Int>()
  for call in calls {
    for step in call.started_at..call.started_at + call.steps { covered.add(step) }
  }

  covered.size
}

// A repeat at a new depth lends its scratch memory at a new address, so a call inside it can be
// new. A real cache would skip that call, and so miss the next one like it.
pub fn Run.has_new_call_inside_a_repeat(self) -> Bool {
  repeats = @repeats()
  @finished.any(call => not repeats.has(call) and repeats.any(outer => outer.contains(call)))
}

// Names an argument by its position, as in "argument(1)", and memory by its variable.
fn input_at(address: Int) -> Text {
  if address < variable_bytes { "variable({address / 8})" } else { "callers_scratch" }
}

pub fn Record.input_names(self) -> Set<Text> {
  Set.of(
    @arguments.map((position, _) => "argument({position})")
      + @reads.map((address, _) => input_at(address))
  )
}

// Returns the call as it would be without one input.
pub fn Record.without(self, input: Str) -> Record {
  var rest = copy self
  rest.arguments.retain((position, _) => "argument({position})" != input)
  rest.reads.retain((address, _) => input_at(address) != input)
  rest
}

pub fn Record.latest_with_same_arguments(self, earlier: [Record]) -> Record? {
  earlier.last_where(other => (other.function, other.arguments) == (@function, @arguments))
}

// Takes the new calls before this one. Returns each input that's blamed, with its earlier call.
pub fn Record.blamed_inputs(self, earlier: [Record]) -> Map<Text, Record> {
  var blamed = Map<Text, Record>()
  if @arguments.size == 1 and @reads.is_empty() { return blamed }
  for input in @input_names() {
    rest = @without(input)
    latest = earlier.last_where(call => {
      other = call.without(input)
      (other.function, other.arguments, other.reads) == (rest.function, rest.arguments, rest.reads)
    }) else continue

    blamed[input] = latest
  }

  if @latest_with_same_arguments(earlier) is some(latest) {
    changed = @changed_inputs(latest)
    if changed is [input] and not blamed.has(input) { blamed[input] = latest }
  }

  blamed
}

// Lists a call once for each of these variables that counts it under `same result`.
pub fn Run.overlooked_calls(self, variables: [Size]) -> List<Record> {
  new_calls = @new_calls()
  var overlooked = List<Record>()
  for at, call in new_calls {
    blamed = call.blamed_inputs(new_calls[..at])
    for variable in variables {
      latest = blamed.get("variable({variable})") else continue
      if call.has_same_result(latest) { overlooked.push(call) }
    }
  }

  overlooked
}

// Lists the calls that are overlooked because two or more of these variables changed together.
pub fn Run.jointly_overlooked_calls(self, variables: [Size]) -> List<Record> {
  new_calls = @new_calls()
  names = variables.map(variable => "variable({variable})")
  var overlooked = List<Record>()
  for at, call in new_calls {
    latest = call.latest_with_same_arguments(new_calls[..at]) else continue
    changed = call.changed_inputs(latest)
    is_listed = changed.size >= 2 and changed.all(input => names.has(input))
    if is_listed and call.differing_counters(latest) is not none { overlooked.push(call) }
  }

  overlooked
}

// Names the inputs with a byte that both calls read, and saw different values in.
pub fn Record.changed_inputs(self, other: Record) -> List<Text> {
  changed = @reads.keys().filter(address => {
    other.reads.has(address) and other.reads.get(address) != @reads.get(address)
  })

  Set.of(changed.map(input_at)).keys()
}

// Returns how many words the two calls wrote differently, if each is a counter: both added the same
// amount to it. It's none if their results differ in any other way.
fn Record.differing_counters(self, other: Record) -> Int? {
  addresses = @writes.keys().sorted()
  if (@returned, addresses) != (other.returned, other.writes.keys().sorted()) { return none }
  differing = addresses.filter(address => @writes.get(address) != other.writes.get(address))
  words = Set.of(differing.map(address => address / 4))
  for word in words {
    own = addresses.filter(address => address / 4 == word)
    if (try @added_to(own)) != (try other.added_to(own)) { return none }
  }

  words.size
}

// Whether a near miss's row counts it under `same result`.
pub fn Record.has_same_result(self, other: Record) -> Bool {
  @differing_counters(other) is some(count) and count <= 1
}

// The bytes are the digits of a number that wraps. It's none unless the call read them all first.
fn Record.added_to(self, addresses: [Int]) -> Int? {
  var amount = 0
  for digit, address in addresses {
    amount += (Int(try @writes.get(address)) - Int(try @reads.get(address))) * 256.pow(digit)
  }

  amount.floor_mod(256.pow(addresses.size))
}

test "the random programs end in every way, after some repeats and some input" {
  var endings = Set<Text>()
  for seed in 0..100 {
    for hazard in Hazard.all {
      run = random_sketch(u64(seed), hazard).run(remembered: [])
      if hazard is :safe { expect run.stop is none }
      if run.bytes_read == 0 or run.repeats().is_empty() { continue }
      endings.add(match run.stop {
        none => "returned"
        some(:out_of_steps) => "stopped"
        some(:fault(_, problem)) => problem.cut('(').0
      })
    }
  }

  expect endings.keys().sorted().join(" ")
    == "division_by_zero misaligned no_memory_at out_of_memory returned stopped"
}
