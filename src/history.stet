// Keeps the summaries of one function's earlier calls, and decides whether a new call is a repeat.
import ./fingerprints { Fingerprint, Sighting, Table }
import ./summary { Fact, Summary }

pub type Verdict =
  | did_io
  | first  // No earlier call had these inputs.
  | repeat
  // The inputs match, but what it did with them doesn't. The only way is for a call to let the
  // address of some scratch memory affect its results, since that depends on who its callers are.
  | unsteady

// `facts` has the summaries end to end. Each ends with its one fact of the kind `returned`.
pub type History {
  facts: List<Fact> = [],
  by_inputs: Table = Table.new(),
  by_some_inputs: Table = Table.new(),
  latest_start: u32 = 0,
}

pub fn History.new() -> History { History {} }

const fact_bytes = 12

// Returns about how much memory a new History in its place would free.
pub fn History.held_bytes(self) -> Int {
  if @facts.is_empty() { return 0 }
  fact_bytes * @facts.size + @by_inputs.held_bytes() + @by_some_inputs.held_bytes()
}

// The fingerprint is that of the summary's inputs. It only says where to look, so a collision can
// hide a repeat but can't invent one.
pub fn History.record(edit self, summary: Summary, fingerprint: Fingerprint) -> Verdict {
  claim (result is :did_io) == summary.did_io

  // A repeat's every fact was stored before, and only the facts of calls without I/O are stored.
  claim if result is :repeat {
    any start in 0..=(old @facts).size { (old @facts)[start..].starts_with(summary.facts) }
  }

  claim @facts == if result is :did_io | :repeat { old @facts } else { old @facts + summary.facts }

  if summary.did_io { return :did_io }

  // Comparing the steps stops a call from being the repeat of one that was nested inside it.
  outcome = u32.wrap(summary.steps)
  var verdict = Verdict.first
  if @by_inputs.get(fingerprint) is some(sighting) {
    earlier = @facts[sighting.start..]
    if sighting.outcome == outcome and earlier.starts_with(summary.facts) { return :repeat }
    if @inputs_of(sighting) == summary.inputs() { verdict = :unsteady }
  }

  @latest_start = u32(@facts.size)
  @by_inputs.put(fingerprint, Sighting { start: @latest_start, outcome })
  @facts.extend(summary.facts)
  verdict
}

// Also files the summary that was stored last under the fingerprint of just some of its inputs.
// Returns the one that was filed there before.
pub fn History.file_latest(edit self, fingerprint: Fingerprint, outcome: u32) -> Sighting? {
  @by_some_inputs.put(fingerprint, Sighting { start: @latest_start, outcome })
}

pub fn History.inputs_of(self, sighting: Sighting) -> [Fact] {
  facts = @facts[sighting.start..]
  count =
    facts.find_where(fact => fact.kind is :wrote | :returned) else panic("a summary has a result")
  facts[..count]
}
