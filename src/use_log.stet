// A log of the calls that a cache has stored or hit, oldest first, which can be searched as it was
// at any earlier size.
import ./fingerprints
import ./summary { Fact, Summary }

// A finished call. Its facts are sorted, since a scratch address can change the order of its reads
// and writes, and nothing else.
pub type Call {
  pub readonly facts: List<Fact>,
  pub readonly steps: Size,
  pub readonly did_io: Bool,
  input_count: Size,
  fingerprint: u32,  // It only says where to look, so half of one is enough.
} where input_count <= facts.size

pub fn Call.of(summary: Summary) -> Call {
  var facts = copy summary.facts
  facts.sort_by_int(fact => (Int(fact.kind) << 32) + fact.place)
  Call {
    fingerprint: u32.wrap(fingerprints.of_facts(facts[..summary.input_count])),
    facts,
    steps: summary.steps,
    did_io: summary.did_io,
    input_count: summary.input_count,
  }
}

pub fn Call.inputs(self) -> [Fact] { @facts[..@input_count] }

data Use {
  call: Frozen<Call>,
  earlier: u32?,  // This is the use before it with the same fingerprint.
  next: u32?,     // This is the use after it with the same inputs.
}

// Returns about how much memory one use of the call takes, if this many logs share the call itself.
pub fn Call.footprint(self, sharers: Size) -> Int { 40 + (80 + 12 * @facts.size) / sharers }

pub type UseLog { uses: List<Use> = [], latest: Map<u32, u32> = Map() }

pub fn UseLog.new() -> UseLog { UseLog {} }

pub fn UseLog.size(self) -> Size { @uses.size }

pub fn UseLog.call_at(self, at: Size) -> read Frozen<Call> { @uses[at].call }

// Whether a later use before `end` has the same inputs.
pub fn UseLog.is_superseded(self, at: Size, end: Size) -> Bool {
  @uses[at].next is some(next) and next < end
}

// Finds the last use before `end` that has the call's inputs.
pub fn UseLog.find(self, call: Call, end: Size) -> Size? {
  search(@uses, @latest.get(call.fingerprint), call, end)
}

fn search(uses: [Use], latest: u32?, call: Call, end: Size) -> Size? {
  var candidate = latest
  while candidate is some(at) {
    if at < end and uses[at].call.inputs() == call.inputs() { return at }
    candidate = uses[at].earlier
  }

  none
}

// Returns the use that this one supersedes.
pub fn UseLog.push(edit self, take call: Frozen<Call>) -> ignorable Size? {
  at = u32(@uses.size)
  earlier = @latest.put(call.fingerprint, at)
  superseded = search(@uses, earlier, call.value, at)
  if superseded is some(found) { @uses[found].next = at }
  @uses.push(Use { call, earlier, next: none })
  superseded
}

// Starts again with just these calls, in the memory that it already has.
pub fn UseLog.refill(edit self, calls: [Frozen<Call>]) {
  @uses.clear()
  @latest.clear()
  for call in calls { @push(call) }
}

pub fn UseLog.truncate(edit self, size: Size) {
  while @uses.size > size { @pop() }
}

fn UseLog.pop(edit self) {
  last = @uses.pop() else panic("only a use that was pushed is popped")
  if search(@uses, last.earlier, last.call.value, @uses.size) is some(found) {
    @uses[found].next = none
  }

  if last.earlier is some(earlier) {
    @latest[last.call.fingerprint] = earlier
  } else {
    @latest.swap_remove(last.call.fingerprint)
  }
}
