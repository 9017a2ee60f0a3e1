// Summarizes each call by the arguments and outside memory that it read, and the results that it
// wrote. A call's record folds into its caller's as it returns, so what's held depends on the words
// that the calls under way have touched, and not on how long they have run.
part events

import ./layers { Layers }
import ./machine { ByteSet, FinishedCall, Watcher, whole_word }
import ./program { includes }

pub type Kind = argument | read | wrote | returned

// `place` is an argument's position or a word of memory. Bytes that aren't in `bytes` are 0 in
// `value`, so that facts can be compared whole.
pub data Fact { kind: Kind, bytes: ByteSet = whole_word, place: u32 = 0, value: u32 }

pub const fact_bytes = 12  // A Fact has two bytes and two u32s, and is padded.

// The facts are the inputs, then the writes, and last the value that was returned.
pub data Summary { function: Size, facts: [Fact], input_count: Size, steps: Size, did_io: Bool }

pub fn Summary.inputs(self) -> [Fact] { @facts[..@input_count] }

// A call's facts, in the two parts that are compared.
pub data CallFacts { inputs: [Fact], results: [Fact] }

pub fn Summary.split(self) -> CallFacts {
  CallFacts { inputs: @inputs(), results: @facts[@input_count..] }
}

// The arguments are the first of the inputs.
pub fn Summary.arguments(self) -> [Fact] {
  @facts[..@facts.partition_point(fact => fact.kind is :argument)]
}

// Sorts by kind and then place, so that the order in which a call touched memory is lost.
pub fn sorted_facts(facts: [Fact]) -> List<Fact> {
  claim is_permutation(result, facts)

  var sorted = copy facts
  sorted.sort_by_int(fact => (Int(fact.kind) << 32) + fact.place)
  sorted
}

pub spec fn Summary.is_in_order(self) -> Bool { are_in_order(@facts, @input_count) }

// Only the last fact is a returned value, so no summary is just the start of another.
pub spec fn are_in_order(facts: [Fact], input_count: Int) -> Bool {
  0 <= input_count < facts.size and every at, fact in facts {
    (fact.kind is :argument | :read) == (at < input_count)
      and (fact.kind is :returned) == (at == facts.size - 1)
  }
}

// What a call has done to one word of outside memory. `read` has only the bytes that it read before
// it wrote them, so their values are the ones in `before`.
data Touch { before: u32, read: ByteSet = 0, written: ByteSet = 0 }

fn Touch.then(self, later: Touch) -> Touch {
  // Each byte is an input just if it was one already, or was read later without being written
  // first.
  claim every i in 0..4 {
    has(result.read, i) == (has(@read, i) or (has(later.read, i) and not has(@written, i)))
  } by bits

  claim every i in 0..4 {
    has(result.written, i) == (has(@written, i) or has(later.written, i))
  } by bits

  claim result.before == @before

  Touch {
    before: @before,
    read: @read | (later.read & ~@written),
    written: @written | later.written,
  }
}

// A caller learns the same from a callee's summary as it would from seeing each access itself.
pub proof fn folding_loses_nothing(caller: Touch, first: Touch, second: Touch) {
  claim caller.then(first.then(second)) == caller.then(first).then(second)
}

spec fn has(bytes: ByteSet, position: Int) -> Bool {
  0 <= position < 4 and (bytes >> position) & 1 == 1
}

// Clears the bytes of a word that aren't in the set.
pub fn keep_bytes(word: u32, bytes: ByteSet) -> u32 {
  claim every i in 0..4 {
    (result >> (8 * i)) & 0xff == if has(bytes, i) { (word >> (8 * i)) & 0xff } else { 0 }
  } by bits

  // The first product moves bit i of the set to bit 8 * i, and the second fills that byte.
  word & (((u32(bytes & whole_word) * 0x0020_4081) & 0x0101_0101) * 0xff)
}

pub trait Listener: Owned {
  started(edit self, function: Size, step: Size)

  finished(edit self, summary: Summary)
    proved require summary.is_in_order()

  // These are as for a Watcher.
  stack_bytes(self) -> Int
  is_full(self) -> Bool { false }
}

// A call that's under way.
data OpenCall { first_scratch_word: Size, io_count_at_start: Size }

pub type Recorder<L> {
  pub listener: L,
  touches: Layers<Touch> = Layers.new(Touch { before: 0 }),
  current: OpenCall = OpenCall { first_scratch_word: 0, io_count_at_start: 0 },
  callers: List<OpenCall> = [],
  io_count: Size = 0,
  facts: List<Fact> = [],  // Each summary is built here, to save allocating.

  // For each call under way, this has all that it and its finished callees have done, in order.
  logs: ProofOnly<List<List<Event>>> = proof_only([[]]),
}
  claim @touches.depth() == @callers.size and @logs.size == @callers.size + 1
  // Folding loses nothing: a call's record is what it would be had it made each access itself.
  claim every level, log in @logs {
    every word: Size {
      @touches.get(level, word)
        == outside_touch(log, word, (@callers.get(level) else @current).first_scratch_word)
    }
  }
  claim every level, caller in @callers {
    callee = @callers.get(level + 1) else @current
    caller.first_scratch_word <= callee.first_scratch_word
      and callee.io_count_at_start == caller.io_count_at_start + io_events(@logs[level])
  }
  claim @io_count == @current.io_count_at_start + io_events(@logs[@callers.size])

spec fn Recorder.log(self) -> [Event] { @logs.last() else [] }

// Whether a fact belongs in the summary of the innermost call.
spec fn Recorder.is_fact_of(self, fact: Fact, call: FinishedCall, memory: [u32]) -> Bool {
  touched = outside_touch(@log(), fact.place, @current.first_scratch_word)
  is_input(fact, touched, call) or is_result(fact, touched, call, memory)
}

pub fn Recorder.new<L: Listener>(take listener: L) -> Recorder<L> { Recorder { listener } }

pub Recorder<L: Listener> is Watcher {
  fn enter(edit self, function: Size, first_scratch_word: Size, step: Size) {
    claim @logs == old @logs + [[]]

    if first_scratch_word < @current.first_scratch_word { panic("scratch memory grows upward") }
    @logs = proof_only(@logs + [[]])
    @callers.push(@current)
    @current = OpenCall { first_scratch_word, io_count_at_start: @io_count }
    @touches.open()
    @listener.started(function, step)
  }

  fn load(edit self, word: Size, bytes: ByteSet, before: u32) {
    claim @logs == logged(old @logs, [:access(word, Touch { before, read: bytes })])

    @touch(word, Touch { before, read: bytes })
  }

  fn store(edit self, word: Size, bytes: ByteSet, before: u32) {
    claim @logs == logged(old @logs, [:access(word, Touch { before, written: bytes })])

    @touch(word, Touch { before, written: bytes })
  }

  fn input_or_output(edit self) {
    claim @logs == logged(old @logs, [:io])

    @io_count += 1
    @logs = proof_only(logged(@logs, [:io]))
  }

  fn leave(edit self, call: FinishedCall, memory: [u32]) {
    // A summary has all that the call and its callees did, and nothing else.
    claim before announce(_, summary) {
      summary.did_io == (old self).log().has(:io)
        and summary.function == call.function
        and summary.steps == call.steps
        and every fact: Fact {
          summary.facts.has(fact) == (old self).is_fact_of(fact, call, memory)
        }
    }

    claim announce.calls.size == 1
    claim @logs == logged((old @logs)[..old @callers.size], (old self).log())

    @facts.clear()
    list_inputs(edit @facts, @touches, call)
    input_count = @facts.size
    list_results(edit @facts, @touches, call, memory)
    announce(edit @listener, Summary {
      function: call.function,
      facts: @facts,
      input_count,
      steps: call.steps,
      did_io: @io_count != @current.io_count_at_start,
    })

    // The caller's scratch memory was outside the callee, but it isn't outside the caller.
    @current = @callers.pop() else panic("a call is entered before it's left")
    @touches.fold(@current.first_scratch_word, (earlier, later) => earlier.then(later))

    // The callee's log joins the end of its caller's.
    spec level = @callers.size
    spec own = @logs[level]
    spec passed = @logs[level + 1]
    prove every word: Size {
      replay(own + passed, word) == joined(replay(own, word), replay(passed, word))
    } by {
      replay_joins(own, passed, word)
    }

    @logs = proof_only(logged(@logs[..level + 1], passed))
  }

  fn stack_bytes(self) -> Int { @touches.held_bytes() + @listener.stack_bytes() }
  fn is_full(self) -> Bool { @listener.is_full() }
}

// A claim can't name a trait's member, so it names this.
inline fn announce(edit listener: any Listener, summary: Summary) {
  proved require summary.is_in_order()

  listener.finished(summary)
}

inline fn Recorder.touch(edit self, word: Size, access: Touch) {
  claim @logs == logged(old @logs, [:access(word, access)])

  @logs = proof_only(logged(@logs, [:access(word, access)]))
  if word >= @current.first_scratch_word { return }
  @touches.update(word, Touch { before: access.before }, touch => touch.then(access))
}

fn list_inputs(edit facts: List<Fact>, touches: Layers<Touch>, call: FinishedCall) {
  proved require facts.is_empty()
  claim every fact: Fact {
    facts.has(fact) == is_input(fact, touches.get(touches.depth(), fact.place), call)
  }

  for position, argument in call.arguments {
    invariant every fact: Fact {
      facts.has(fact) == (fact.place < position and is_input(fact, none, call))
    }

    if (call.arguments_read >> position) & 1 == 0 { continue }
    facts.push(Fact { kind: :argument, place: u32(position), value: u32.wrap(argument) })
  }

  entries = touches.top()
  for done, entry in entries {
    invariant every fact: Fact {
      facts.has(fact)
        == (is_input(fact, touches.get(touches.depth(), fact.place), call)
          and (fact.kind is :argument or any at in 0..done { entries[at].key == fact.place }))
    }

    bytes = entry.value.read
    if bytes == 0 { continue }
    value = keep_bytes(entry.value.before, bytes)
    facts.push(Fact { kind: :read, bytes, place: entry.key, value })
  }
}

fn list_results(edit facts: List<Fact>, touches: Layers<Touch>, call: FinishedCall, memory: [u32]) {
  proved require every fact in facts { fact.kind is :argument | :read }
  claim are_in_order(facts, old facts.size)
  claim every fact: Fact {
    facts.has(fact)
      == ((old facts).has(fact)
        or is_result(fact, touches.get(touches.depth(), fact.place), call, memory))
  }

  entries = touches.top()
  for done, entry in entries {
    invariant every fact: Fact {
      facts.has(fact)
        == ((old facts).has(fact)
          or (fact.kind is :wrote
            and is_result(fact, touches.get(touches.depth(), fact.place), call, memory)
            and any at in 0..done { entries[at].key == fact.place }))
    }

    bytes = entry.value.written
    if bytes == 0 { continue }
    value = keep_bytes(memory[entry.key], bytes)
    facts.push(Fact { kind: :wrote, bytes, place: entry.key, value })
  }

  facts.push(Fact { kind: :returned, value: u32.wrap(call.returned) })
}
