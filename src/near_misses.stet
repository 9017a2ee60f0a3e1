// Finds the calls that would have been repeats but for one input, and blames that input.
//
// Comparing a call with each earlier one would take too long. So it's filed once for each of its
// inputs, under the fingerprint of all the others, and a near miss is a call whose place is taken.
//
// That misses an index or a flag, which changes what else is read. So a call is also compared with
// the latest one that had its arguments, in just the bytes that both read.
import splitmix
import ./comparison { Change, Comparer, Difference }
import ./fingerprints { Fingerprint, Sighting }
import ./history { History }
import ./inputs { Input, input_number, input_numbered }
import ./layers { Layers }
import ./program { Variable }
import ./summary { CallFacts, Summary }

pub data Spoiler {
  function: Size,
  input: Input,
  example: Change,
  near_misses: Size = 0,
  steps: Size = 0,
  is_written: Bool = false,  // The function also writes this input, as it would a counter.

  // These near misses had the earlier call's results, apart from a counter.
  same_results: Size = 0,
  same_result_steps: Size = 0,
}

// What a call did with one input, and that input's part in the call's fingerprint.
data Share {
  fingerprint: Fingerprint = 0,
  is_read: Bool = false,
  is_written: Bool = false,
  is_blamed: Bool = false,
}

pub type NearMisses {
  variables: List<Variable>,
  max_spoilers: Size,
  shares: Layers<Share> = Layers.new(Share {}),  // Its one layer is reused for each call.
  spoilers: Map<(Size, Size), Spoiler> = Map(),  // The key is a function and an input's number.
  comparer: Comparer = Comparer.new(),
  pub readonly has_left_out: Bool = false,  // There was no room for some spoiler.

  // These inputs' spoilers counted the call that was checked last as having the same result.
  pub readonly harmless: List<Input> = [],

  // This is the latest new call with that call's arguments, if several other inputs had changed.
  far_miss: Sighting? = none,
}
  claim @spoilers.size <= @max_spoilers

// A spoiler takes about half a KiB by the time it's in the report, so they can add about half to
// the budget.
pub fn NearMisses.new(variables: [Variable], budget_bytes: Size) -> NearMisses {
  NearMisses { variables, max_spoilers: budget_bytes / 1024 }
}

pub fn NearMisses.list(self) -> List<Spoiler> { @spoilers.values() }

// The calls that one row counts under `same result`.
spec fn NearMisses.same_results(self, function: Size, number: Size) -> Int {
  @spoilers.get((function, number))?.same_results else 0
}

// An input is harmless just if its row has counted another call under `same result`.
spec fn NearMisses.lists_harmless_since(self, before: NearMisses, function: Size) -> Bool {
  every number: Size {
    added = @same_results(function, number) - before.same_results(function, number)
    added >= 0 and @harmless.has(input_numbered(number)) == (added > 0)
  }
}

// Takes a call that the history has just kept, at `own`, as new or reordered. Only a new one gets
// the second comparison. Returns whether it parted ways with an earlier call though no input had
// changed, which shows a leak.
pub fn NearMisses.check(
  edit self,
  summary: Summary,
  own: Sighting,
  is_new: Bool,
  edit history: History,
) -> Bool {
  claim @lists_harmless_since(old self, summary.function)

  @harmless.clear()
  @far_miss = none
  var shows_leak = false
  whole = @divide(summary)
  for at in 0..@shares.top().size {
    invariant @lists_harmless_since(old self, summary.function)

    entry = @shares.top()[at]
    if not entry.value.is_read { continue }

    // With nothing else to match, a different argument is just a different question.
    if summary.input_count == 1 and summary.facts[0].kind is :argument { continue }
    other_inputs = (whole -% entry.value.fingerprint) +% splitmix.mix(u64(entry.key) + 1)
    sighting = history.file(other_inputs, own) else continue
    if @compare(summary, history, sighting) is :nothing { shows_leak = true }
  }

  if is_new and history.file_by_arguments(summary, own) is some(sighting) {
    match @compare(summary, history, sighting) {
      :nothing => shows_leak = true
      :one_input(_, _) => {}
      :several_inputs => @far_miss = sighting
    }
  }

  shows_leak
}

// Takes the call that was checked last. Returns whether two or more of the listed variables, and
// nothing else, had changed since the latest new call with its arguments, and made no difference.
pub fn NearMisses.is_joint_change_harmless(
  edit self,
  listed: Set<Size>,
  summary: Summary,
  history: History,
) -> Bool {
  sighting = @far_miss else return false
  earlier = history.facts_of(sighting)
  later = summary.split()
  @comparer.differs_only_in(listed, earlier.inputs, later.inputs, @variables)
    and @comparer.has_same_result(earlier, later, max_counters: later.results.size)
}

// Counts the call if it's a near miss of the earlier one. Returns what had changed.
fn NearMisses.compare(
  edit self,
  summary: Summary,
  history: History,
  sighting: Sighting,
) -> Difference {
  earlier = history.facts_of(sighting)
  difference = @comparer.find_difference(earlier.inputs, summary.inputs(), @variables)
  if difference is :one_input(number, example) { @blame(number, example, summary, earlier) }
  difference
}

// A call counts once under each input, with the first earlier call that shows it.
fn NearMisses.blame(
  edit self,
  number: Size,
  example: Change,
  summary: Summary,
  earlier: CallFacts,
) {
  edit share = @shares.get_or_insert(number, Share {})
  if share.is_blamed { return }
  share.is_blamed = true

  key = (summary.function, number)
  if @spoilers.size == @max_spoilers and not @spoilers.has(key) {
    @has_left_out = true
    return
  }

  has_same_result = @comparer.has_same_result(earlier, summary.split(), max_counters: 1)
  edit spoiler = @spoilers.get_or_insert_by(key, () => {
    Spoiler { function: summary.function, input: input_numbered(number), example }
  })

  spoiler.count(summary.steps, share.is_written, has_same_result)
  if has_same_result { @harmless.push(input_numbered(number)) }
}

fn Spoiler.count(edit self, steps: Size, is_written: Bool, has_same_result: Bool) {
  @near_misses += 1
  @steps += steps
  @is_written = @is_written or is_written
  if has_same_result {
    @same_results += 1
    @same_result_steps += steps
  }
}

// Divides the call's fingerprint among its inputs, and returns the whole.
fn NearMisses.divide(edit self, summary: Summary) -> Fingerprint {
  var whole: Fingerprint = 0
  @shares.clear_top()
  for fact in summary.facts {
    if fact.kind is :returned { continue }
    edit share = @shares.get_or_insert(input_number(@variables, fact), Share {})
    if fact.kind is :wrote {
      share.is_written = true
    } else {
      fingerprint = fingerprints.of_fact(fact)
      whole = whole +% fingerprint
      share.fingerprint = share.fingerprint +% fingerprint
      share.is_read = true
    }
  }

  whole
}
