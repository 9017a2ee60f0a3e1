// A log of the calls that a cache has stored or hit, oldest first, which can be searched as it was
// at any earlier size.
//
// A use is *current* until a later one has its inputs. The current uses are linked in order, so
// that finding the next takes no search, however many have been superseded.
import ./fingerprints
import ./summary { Fact, Summary, fact_bytes, sorted_facts }

// A finished call. Its facts are sorted, since a scratch address can make two like calls read and
// write in different orders.
pub type SortedCall {
  pub readonly facts: List<Fact>,
  pub readonly steps: Size,
  pub readonly did_io: Bool,
  input_count: Size,
  fingerprint: u32,  // It only says where to look, so half of one is enough.
} where input_count <= facts.size

pub fn SortedCall.of(summary: Summary) -> SortedCall {
  claim result.did_io == summary.did_io and result.steps == summary.steps
  claim is_permutation(result.facts, summary.facts)

  facts = sorted_facts(summary.facts)
  SortedCall {
    fingerprint: u32.wrap(fingerprints.of_facts(facts[..summary.input_count])),
    facts,
    steps: summary.steps,
    did_io: summary.did_io,
    input_count: summary.input_count,
  }
}

pub fn SortedCall.inputs(self) -> [Fact] { @facts[..@input_count] }

pub spec fn same_inputs(a: SortedCall, b: SortedCall) -> Bool {
  a.fingerprint == b.fingerprint and a.inputs() == b.inputs()
}

// A use is in three chains, each with its own links.
data Use {
  call: Frozen<SortedCall>,
  previous_with_fingerprint: u32,  // A search goes back along these.
  superseded_by: u32,  // This is the next use with the same inputs, so a current use has none.

  // The last use's `next_current` is the log's size. A superseded use keeps the two links that it
  // had, so that it can be put back.
  previous_current: u32,
  next_current: u32,
}

// A link to no use. Optionals would double the room that the links take.
const no_use: u32 = 0xffff_ffff

inline fn follow(link: u32) -> u32? {
  if link == no_use { none } else { link }
}

// A Use takes 24 bytes, and its entry in `latest` about 16.
const use_bytes = 40

// Apart from its facts, a SortedCall takes about 64 bytes with its count of owners. The rest allows
// for its two allocations being rounded up.
const call_bytes = 80

// Returns about how much memory one use of the call takes, if this many logs share the call itself.
// It decides when a deep recursion faults, so a change to these sizes would move that fault.
pub fn SortedCall.footprint(self, sharers: Size) -> Int {
  use_bytes + (call_bytes + fact_bytes * @facts.size) / sharers
}

pub type UseLog {
  uses: List<Use> = [],
  latest: Map<u32, u32> = Map(),  // This has the last use with each fingerprint.
  pub readonly calls: ProofOnly<List<SortedCall>> = proof_only([]),
}
  claim are_chained(@uses, @calls) and are_linked(@uses) and @uses.size <= no_use
  claim every key: u32 { is_last_with(@latest.get(key), key, @calls, @calls.size) }
  claim every at, use in @uses {
    if follow(use.superseded_by) is some(next) {
      at < next < @calls.size and same_inputs(@calls[next], @calls[at])
    }
  }
  claim every later in 0..@calls.size {
    every at in 0..later {
      if same_inputs(@calls[later], @calls[at]) { @uses[at].superseded_by <= later }
    }
  }

spec fn are_chained(uses: [Use], calls: [SortedCall]) -> Bool {
  uses.size == calls.size and every at, use in uses {
    use.call.value == calls[at]
      and is_last_with(follow(use.previous_with_fingerprint), calls[at].fingerprint, calls, at)
  }
}

// Each use is linked to the nearest on each side that stayed current for as long as it did.
spec fn are_linked(uses: [Use]) -> Bool {
  every at, use in uses {
    first = if use.previous_current == no_use { 0 } else { use.previous_current + 1 }
    first <= at < use.next_current <= uses.size
      and (use.previous_current == no_use
        or uses[use.previous_current].superseded_by >= use.superseded_by)
      and (use.next_current == uses.size
        or uses[use.next_current].superseded_by >= use.superseded_by)
      and every between in first..use.next_current {
        between == at or uses[between].superseded_by < use.superseded_by
      }
  }
}

spec fn is_last_with(link: u32?, fingerprint: u32, calls: [SortedCall], end: Int) -> Bool {
  (if link is some(at) {
    at < end <= calls.size and calls[at].fingerprint == fingerprint
  })
    and every other, call in calls {
      if other < end and call.fingerprint == fingerprint { link is some(at) and other <= at }
    }
}

// Whether a call in `from..end` has this one's inputs.
pub spec fn has_inputs(calls: [SortedCall], from: Int, end: Int, call: SortedCall) -> Bool {
  any at, other in calls { from <= at < end and same_inputs(other, call) }
}

pub spec fn is_last_use(found: Size?, call: SortedCall, calls: [SortedCall], end: Int) -> Bool {
  at = found else return not has_inputs(calls, 0, end, call)
  at < end
    and at < calls.size
    and same_inputs(calls[at], call)
    and not has_inputs(calls, at + 1, end, call)
}

pub fn UseLog.new() -> UseLog {
  claim result.calls.is_empty()

  UseLog {}
}

pub fn UseLog.size(self) -> Size { @uses.size }

pub fn UseLog.call_at(self, at: Size) -> read Frozen<SortedCall> {
  claim at < @calls.size and result.value == @calls[at]

  @uses[at].call
}

// Whether a later use before `end` has the same inputs.
pub fn UseLog.is_superseded(self, at: Size, end: Size) -> Bool {
  claim at < @calls.size and result == has_inputs(@calls, at + 1, end, @calls[at])

  follow(@uses[at].superseded_by) is some(next) and next < end
}

// Passes over the superseded uses after this one. If it's current, or was until the last push, the
// result is the next current use.
pub fn UseLog.current_after(self, at: Size) -> Size {
  claim at < result <= @calls.size
  claim every between in at + 1..result {
    has_inputs(@calls, between + 1, @calls.size, @calls[between])
  }

  claim if result < @calls.size and not has_inputs(@calls, at + 1, @calls.size - 1, @calls[at]) {
    not has_inputs(@calls, result + 1, @calls.size, @calls[result])
  }

  @uses[at].next_current
}

// Finds the last use before `end` that has the call's inputs.
pub fn UseLog.find(self, call: SortedCall, end: Size) -> Size? {
  claim is_last_use(result, call, @calls, end)

  search(@uses, @latest.get(call.fingerprint), call, end, @calls)
}

fn search(
  uses: [Use],
  latest: u32?,
  call: SortedCall,
  end: Size,
  calls: ProofOnly<List<SortedCall>>,
) -> Size? {
  proved require are_chained(uses, calls), is_last_with(latest, call.fingerprint, calls, calls.size)
  claim is_last_use(result, call, calls, end)

  var candidate = latest
  while candidate is some(at) {
    invariant if candidate is some(next) {
      next < calls.size and calls[next].fingerprint == call.fingerprint
    }

    invariant every other in 0..min(end, calls.size) {
      if same_inputs(calls[other], call) { candidate is some(next) and other <= next }
    }

    if at < end and uses[at].call.inputs() == call.inputs() { return at }
    candidate = follow(uses[at].previous_with_fingerprint)
  }

  none
}

// Returns the use that this one supersedes.
pub fn UseLog.push(edit self, take call: Frozen<SortedCall>) -> ignorable Size? {
  claim @calls == old @calls + [old call.value]
  claim is_last_use(result, old call.value, old @calls, old @calls.size)

  at = u32(@uses.size)
  earlier = @latest.put(call.fingerprint, at)
  superseded = search(@uses, earlier, call.value, at, @calls)
  @calls = proof_only(@calls + [call.value])
  @uses.push(Use {
    call,
    previous_with_fingerprint: earlier else no_use,
    superseded_by: no_use,
    previous_current: if at == 0 { no_use } else { at - 1 },
    next_current: at + 1,
  })

  if superseded is some(found) { unlink(edit @uses, found) }
  superseded
}

// Takes a use out of the chain of current ones, now that the last use supersedes it.
fn unlink(edit uses: [Use], at: Size) {
  (previous, next) = (uses[at].previous_current, uses[at].next_current)
  uses[at].superseded_by = u32(uses.size - 1)
  uses[next].previous_current = previous
  if previous != no_use { uses[previous].next_current = next }
}

// Undoes the latest `unlink`.
fn relink(edit uses: [Use], at: Size) {
  (previous, next) = (uses[at].previous_current, uses[at].next_current)
  uses[at].superseded_by = no_use
  uses[next].previous_current = u32(at)
  if previous != no_use { uses[previous].next_current = u32(at) }
}

// Starts again with just these calls, in the memory that it already has.
pub fn UseLog.refill(edit self, calls: [Frozen<SortedCall>]) {
  claim @calls.size == calls.size and every at, call in calls { @calls[at] == call.value }

  @calls = proof_only([])
  @uses.clear()
  @latest.clear()
  for call in calls { @push(call) }
}

pub fn UseLog.truncate(edit self, size: Size) {
  claim @calls == (old @calls)[..min(size, old @calls.size)]

  while @uses.size > size { @pop() }
}

fn UseLog.pop(edit self) {
  claim old @calls.size > 0 and @calls == (old @calls)[..old @calls.size - 1]

  at = @uses.size - 1
  if @find(@uses[at].call.value, at) is some(found) { relink(edit @uses, found) }
  last = @uses.pop() else panic("only a use that was pushed is popped")
  @calls = proof_only(@calls[..at])
  if follow(last.previous_with_fingerprint) is some(earlier) {
    @latest[last.call.fingerprint] = earlier
  } else {
    @latest.swap_remove(last.call.fingerprint)
  }
}
