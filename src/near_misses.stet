// Finds the calls that would have been repeats but for one input, and blames that input.
//
// Comparing a call with each earlier one would take too long. So it's filed once for each of its
// inputs, under the fingerprint of all the others, and a near miss is a call whose place is taken.
//
// That misses an index or a flag, which changes what else is read. So a call is also compared with
// the latest one that had its arguments, in just the bytes that both read.
//
// These comparisons also settle whether --overlook counts a call, and may show a leak.
import splitmix
import ./comparison { Change, Comparer, Difference }
import ./fingerprints { Fingerprint, Sighting }
import ./history { History }
import ./inputs { Input, input_number, input_numbered, is_listed }
import ./layers { Layers }
import ./program { Variable }
import ./summary { CallFacts, Summary }

pub data Spoiler {
  function: Size,
  input: Input,
  example: Change,
  near_misses: Size = 0,
  steps: Size = 0,
  is_written: Bool = false,  // The function also writes this input, as it would a counter.

  // These near misses had the earlier call's results, apart from a counter.
  same_results: Size = 0,
  same_result_steps: Size = 0,
}

// What a call did with one input, and that input's part in the call's fingerprint.
data Share {
  fingerprint: Fingerprint = 0,
  is_read: Bool = false,
  is_written: Bool = false,
  is_blamed: Bool = false,
}

// What comparing one call with earlier ones has found.
pub data Evidence {
  shows_leak: Bool = false,     // It parted ways with one of them, though no input had changed.
  is_overlooked: Bool = false,  // Only listed variables had changed, and that made no difference.
}

pub type NearMisses {
  variables: List<Variable>,
  listed: Set<Size>,  // These are the variables that --overlook lists.
  max_spoilers: Size,
  shares: Layers<Share> = Layers.new(Share {}),  // Its one layer is reused for each call.
  spoilers: Map<(Size, Size), Spoiler> = Map(),  // The key is a function and an input's number.
  comparer: Comparer = Comparer.new(),
  pub readonly has_left_out: Bool = false,  // There was no room for some spoiler.
}
  claim @spoilers.size <= @max_spoilers

// A spoiler takes about half a KiB by the time it's in the report, so they can add about half to
// the budget.
pub fn NearMisses.new(variables: [Variable], listed: [Size], budget_bytes: Size) -> NearMisses {
  claim every index: Size { result.listed.has(index) == listed.has(index) }

  NearMisses { variables, listed: Set.of(listed), max_spoilers: budget_bytes / 1024 }
}

pub fn NearMisses.list(self) -> List<Spoiler> { @spoilers.values() }

// The calls that one row counts under `same result`.
spec fn NearMisses.same_results(self, function: Size, number: Size) -> Int {
  @spoilers.get((function, number))?.same_results else 0
}

// Whether no row's count under `same result` has gone down.
spec fn NearMisses.has_kept_counts(self, before: NearMisses, function: Size) -> Bool {
  every number: Size {
    @same_results(function, number) >= before.same_results(function, number)
  }
}

// Whether a listed variable's row has counted another call under `same result`.
spec fn NearMisses.has_counted_listed(self, before: NearMisses, function: Size) -> Bool {
  any number: Size {
    input_numbered(number) is :variable(index)
      and before.listed.has(index)
      and @same_results(function, number) > before.same_results(function, number)
  }
}

// Takes a call that the history has just kept, at `own`, as new or reordered. Only a new one gets
// the second comparison.
pub fn NearMisses.check(
  edit self,
  summary: Summary,
  own: Sighting,
  is_new: Bool,
  edit history: History,
) -> Evidence {
  // These are the two ways to be overlooked, and there's no other.
  claim result.is_overlooked
    == (@has_counted_listed(old self, summary.function)
      or NearMisses.is_harmless_joint_change returned true)
  claim @has_kept_counts(old self, summary.function) and @listed == old @listed

  var evidence = Evidence {}
  whole = @divide(summary)
  for at in 0..@shares.top().size {
    invariant evidence.is_overlooked == @has_counted_listed(old self, summary.function)
    invariant @has_kept_counts(old self, summary.function)

    entry = @shares.top()[at]
    if not entry.value.is_read { continue }

    // With nothing else to match, a different argument is just a different question.
    if summary.input_count == 1 and summary.facts[0].kind is :argument { continue }
    other_inputs = (whole -% entry.value.fingerprint) +% splitmix.mix(u64(entry.key) + 1)
    sighting = history.file(other_inputs, own) else continue
    @compare(summary, history.facts_of(sighting), edit evidence)
  }

  if is_new and history.file_by_arguments(summary, own) is some(sighting) {
    earlier = history.facts_of(sighting)
    if @compare(summary, earlier, edit evidence) is :several_inputs
        and @is_harmless_joint_change(earlier, summary.split()) {
      evidence.is_overlooked = true
    }
  }

  evidence
}

// Takes two calls between which several inputs changed. Returns whether those are all listed
// variables, and made no difference.
fn NearMisses.is_harmless_joint_change(edit self, earlier: CallFacts, later: CallFacts) -> Bool {
  not @listed.is_empty()
    and @comparer.differs_only_in(@listed, earlier.inputs, later.inputs, @variables)
    and @comparer.has_same_result(earlier, later, max_counters: later.results.size)
}

// Counts the call if it's a near miss of the earlier one. Returns what had changed.
fn NearMisses.compare(
  edit self,
  summary: Summary,
  earlier: CallFacts,
  edit evidence: Evidence,
) -> ignorable Difference {
  difference = @comparer.find_difference(earlier.inputs, summary.inputs(), @variables)
  match difference {
    :nothing => evidence.shows_leak = true
    :one_input(number, example) => {
      has_same_result = @blame(number, example, summary, earlier)
      if has_same_result and is_listed(number, @listed) { evidence.is_overlooked = true }
    }
    :several_inputs => {}
  }

  difference
}

// A call counts once under each input, with the first earlier call that shows it. Returns whether
// this counted it under `same result`.
fn NearMisses.blame(
  edit self,
  number: Size,
  example: Change,
  summary: Summary,
  earlier: CallFacts,
) -> Bool {
  edit share = @shares.get_or_insert(number, Share {})
  if share.is_blamed { return false }
  share.is_blamed = true

  key = (summary.function, number)
  if @spoilers.size == @max_spoilers and not @spoilers.has(key) {
    @has_left_out = true
    return false
  }

  has_same_result = @comparer.has_same_result(earlier, summary.split(), max_counters: 1)
  edit spoiler = @spoilers.get_or_insert_by(key, () => {
    Spoiler { function: summary.function, input: input_numbered(number), example }
  })

  spoiler.count(summary.steps, share.is_written, has_same_result)
  has_same_result
}

fn Spoiler.count(edit self, steps: Size, is_written: Bool, has_same_result: Bool) {
  @near_misses += 1
  @steps += steps
  @is_written = @is_written or is_written
  if has_same_result {
    @same_results += 1
    @same_result_steps += steps
  }
}

// Divides the call's fingerprint among its inputs, and returns the whole.
fn NearMisses.divide(edit self, summary: Summary) -> Fingerprint {
  var whole: Fingerprint = 0
  @shares.clear_top()
  for fact in summary.facts {
    if fact.kind is :returned { continue }
    edit share = @shares.get_or_insert(input_number(@variables, fact), Share {})
    if fact.kind is :wrote {
      share.is_written = true
    } else {
      fingerprint = fingerprints.of_fact(fact)
      whole = whole +% fingerprint
      share.fingerprint = share.fingerprint +% fingerprint
      share.is_read = true
    }
  }

  whole
}
