// Keeps the summaries of one function's earlier calls, and decides whether a new call is a repeat.
import ./fingerprints { Fingerprint, Sighting, Table }
import ./summary { Fact, Summary }

pub type Verdict =
  | did_io
  | first  // No earlier call had these inputs.
  | repeat
  // The inputs match, but what it did with them doesn't. The only way is for a call to let the
  // address of some scratch memory affect its results, since that depends on who its callers are.
  | unsteady

// `facts` has the summaries end to end. Each ends with its one fact of the kind `returned`.
pub type History { facts: List<Fact> = [], by_inputs: Table = Table.new() }

pub fn History.new() -> History { History {} }

// The fingerprint is that of the summary's inputs. It only says where to look, so a collision can
// hide a repeat but can't invent one.
pub fn History.record(edit self, summary: Summary, fingerprint: Fingerprint) -> Verdict {
  if summary.did_io { return :did_io }

  // Comparing the steps stops a call from being the repeat of one that was nested inside it.
  outcome = u32.wrap(summary.steps)
  var verdict = Verdict.first
  if @by_inputs.get(fingerprint) is some(sighting) {
    earlier = @facts[sighting.start..]
    if sighting.outcome == outcome and earlier.starts_with(summary.facts) { return :repeat }
    if has_inputs(earlier, summary.inputs()) { verdict = :unsteady }
  }

  @by_inputs.put(fingerprint, Sighting { start: u32(@facts.size), outcome })
  @facts.extend(summary.facts)
  verdict
}

fn has_inputs(facts: [Fact], inputs: [Fact]) -> Bool {
  facts.starts_with(inputs) and facts[inputs.size].kind is :wrote | :returned
}
