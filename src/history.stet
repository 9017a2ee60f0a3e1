// Keeps the summaries of one function's earlier calls, and decides whether a new call is a repeat.
import ./fingerprints { Fingerprint, Sighting, Table, key_for }
import ./summary { CallFacts, Fact, Summary, are_in_order, fact_bytes, sorted_facts }

// A function *leaks* if it lets the address of some scratch memory affect what it does. That
// address depends on who its callers are, and isn't an input, so a cache would give wrong answers.
// The commands call this depending on a scratch address.
pub type Verdict =
  | new(Sighting)  // No kept call had these inputs. The sighting says where this one is now kept.

  // A kept call had the same fingerprint, so these are almost surely its inputs in another order.
  // This one is kept too, and only a comparison for near misses can show the leak.
  | reordered(Sighting)
  | repeat
  | leak  // No input has changed, but what it did with them has, which only a leak can cause.
  | did_io
  | leak_with_io  // It did I/O with the inputs of a call that did none.

// `facts` has the summaries end to end. Each ends with its one fact of the kind `returned`.
pub type History {
  facts: List<Fact> = [],
  by_inputs: Table = Table.new(),
  by_some_inputs: Table = Table.new(),
  // all those without I/O, in order
  pub readonly calls: ProofOnly<List<SeenCall>> = proof_only([]),
}
  // The table leads to the start of the latest call with each key, and to nothing else.
  claim every key: u64 {
    match (@by_inputs.filed(key), latest(@calls, key)) {
      (some(sighting), some(call)) => call.is_stored_at(sighting, @facts)
      (none, none) => true
      else => false
    }
  }

// A call as the proofs know it. `steps` has only the low 32 bits of its count.
pub spec data SeenCall { key: u64, facts: List<Fact>, input_count: Int, steps: u32 }

pub spec fn call_of(summary: Summary, fingerprint: Fingerprint) -> SeenCall {
  SeenCall {
    key: key_for(fingerprint),
    facts: summary.facts,
    input_count: summary.input_count,
    steps: u32.wrap(summary.steps),
  }
}

pub spec fn latest(calls: [SeenCall], key: u64) -> SeenCall? {
  claim if result is some(call) { call.key == key and calls.has(call) }

  last = try calls.last()
  if last.key == key { last } else { latest(calls[..calls.size - 1], key) }
}

spec fn SeenCall.is_stored_at(self, sighting: Sighting, stored: [Fact]) -> Bool {
  are_in_order(@facts, @input_count)
    and sighting.steps == @steps
    and sighting.start + @facts.size <= stored.size
    and stored[sighting.start..sighting.start + @facts.size] == @facts
}

pub fn History.new() -> History {
  claim result.calls.is_empty()

  History {}
}

// Returns about how much memory a new History in its place would free.
pub fn History.held_bytes(self) -> Int {
  if @facts.is_empty() { return 0 }
  fact_bytes * @facts.size + @by_inputs.held_bytes() + @by_some_inputs.held_bytes()
}

// The fingerprint is that of the summary's inputs. It only says where to look, so a collision can
// hide a repeat but can't invent one.
pub fn History.record(edit self, summary: Summary, fingerprint: Fingerprint) -> Verdict {
  spec call = call_of(summary, fingerprint)
  proved require summary.is_in_order()
  claim (result is :did_io | :leak_with_io) == summary.did_io

  // A repeat has all the inputs and results of one earlier call, and no others.
  claim if result is :repeat {
    any earlier in old @calls {
      earlier.facts == summary.facts and earlier.input_count == summary.input_count
    }
  }

  // No repeat is missed, unless a different call has had its fingerprint since.
  claim (result is :repeat) == (not summary.did_io and latest(old @calls, call.key) == call)

  // A call is new just if no kept call had its fingerprint.
  claim (result is :new(_)) == (not summary.did_io and latest(old @calls, call.key) is none)

  // A call that does something else with the latest call's inputs always shows a leak.
  claim (result is :leak)
    == (not summary.did_io
      and latest(old @calls, call.key) is some(earlier)
      and earlier != call
      and earlier.facts[..earlier.input_count] == summary.inputs())

  // Nor is one that does I/O with them, and no other call with I/O is taken for a leak.
  claim if summary.did_io {
    if latest(old @calls, call.key) is some(earlier) {
      had = earlier.facts[..earlier.input_count]
      (if had == summary.inputs() { result is :leak_with_io })
        and (if result is :leak_with_io { is_permutation(had, summary.inputs()) })
    } else {
      result is :did_io
    }
  }

  // Only calls without I/O are kept.
  claim @calls == if summary.did_io { old @calls } else { old @calls + [call] }
  claim @facts
    == if summary.did_io or result is :repeat { old @facts } else { old @facts + summary.facts }

  if summary.did_io {
    prove if @by_inputs.filed(call.key) is some(kept) and latest(@calls, call.key) is some(found) {
      @inputs_of(kept) == found.facts[..found.input_count]
    }

    return if @has_kept(summary.inputs(), fingerprint) { :leak_with_io } else { :did_io }
  }

  // Comparing the steps stops a call from being the repeat of one that was nested inside it.
  own = Sighting { start: u32(@facts.size), steps: u32.wrap(summary.steps) }
  var verdict = Verdict.new(own)
  if @by_inputs.get(fingerprint) is some(sighting) {
    earlier = @facts[sighting.start..]
    if sighting.steps == own.steps and earlier.starts_with(summary.facts) {
      proof if latest(@calls, call.key) is some(found) { matches_whole(earlier, found, call) }
      @calls = proof_only(@calls + [call])
      return :repeat
    }

    verdict = if @inputs_of(sighting) == summary.inputs() { :leak } else { :reordered(own) }
  }

  @by_inputs.put(fingerprint, own)
  @facts.extend(summary.facts)
  @calls = proof_only(@calls + [call])
  verdict
}

// Whether a kept call had these inputs. A scratch address may have changed their order too.
fn History.has_kept(self, inputs: [Fact], fingerprint: Fingerprint) -> Bool {
  sighting = @by_inputs.get(fingerprint) else return false
  sorted_facts(@inputs_of(sighting)) == sorted_facts(inputs)
}

// Also files a kept call under the fingerprint of just some of its inputs. Returns the one that was
// filed there before.
pub fn History.file(edit self, fingerprint: Fingerprint, call: Sighting) -> Sighting? {
  @by_some_inputs.put(fingerprint, call)
}

// Files a new call under its arguments, and returns the latest new call before it that read just
// those.
pub fn History.file_by_arguments(edit self, summary: Summary, call: Sighting) -> Sighting? {
  arguments = summary.arguments()
  fingerprint = fingerprints.of_facts(arguments)

  // `by_inputs` already has a call that read nothing else under this fingerprint. Not filing it
  // twice lets more calls of a function that never reads memory fit in the budget.
  if arguments.size == summary.input_count and @by_some_inputs.get(fingerprint) is none {
    return none
  }

  @file(fingerprint, call) else @by_inputs.get(fingerprint)
}

fn History.inputs_of(self, sighting: Sighting) -> [Fact] {
  facts = @facts[sighting.start..]
  count =
    facts.find_where(fact => fact.kind is :wrote | :returned) else panic("a summary has a result")
  facts[..count]
}

pub fn History.facts_of(self, sighting: Sighting) -> CallFacts {
  inputs = @inputs_of(sighting)
  rest = @facts[sighting.start + inputs.size..]
  last = rest.find_where(fact => fact.kind is :returned) else panic("a summary has a result")
  CallFacts { inputs, results: rest[..last + 1] }
}

// Two summaries that start at the same place end at the same returned value.
proof fn matches_whole(stored: [Fact], a: SeenCall, b: SeenCall) {
  require are_in_order(a.facts, a.input_count), are_in_order(b.facts, b.input_count)
  require a.facts.is_prefix_of(stored), b.facts.is_prefix_of(stored)
  claim a.facts == b.facts and a.input_count == b.input_count
}
