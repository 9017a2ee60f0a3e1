import ./assembler { assemble }
import ./comparison { Change }
import ./machine { Problem }
import ./model { Hazard, Sketch, function_count }
import ./model { counting_sketch, leaky_sketch, noisy_sketch, random_sketch }
import ./report { Report }
import ./watching { Setup, watch }

// The program's lines have semicolons between them.
fn spot(
  source: Str,
  until: Size = 100_000,
  budget_bytes: Size = 1 << 30,
  overlooked: [Size] = [],
) -> Findings {
  run = watch(source, program => Spotter.new(program, budget_bytes, overlooked), Setup {
    max_steps: until,
  })

  if run.fault is some(fault) { fail fault }
  findings_within(budget_bytes, take run.listener)
}

// The program may fault or be stopped.
fn spot_sketch(sketch: Sketch, budget_bytes: Size = 1 << 30, overlooked: [Size] = []) -> Findings {
  run = watch(
    sketch.source(),
    program => Spotter.new(program, budget_bytes, overlooked),
    Setup.of(sketch),
  )
  findings_within(budget_bytes, take run.listener)
}

fn findings_within(budget_bytes: Size, take spotter: Spotter) -> Findings {
  expect spotter.histories.sum(history => history.held_bytes()) <= budget_bytes
  spotter.into_findings()
}

fn repeats_across(change: Str) -> Int {
  reader = "fn f(a, unused); x = byte[v + 1]; x = x * 0; x = x * a; end"
  spot("var v[4]; {reader}; fn main(); a = 1; f(a, b); {change}; f(a, b); end").tallies[0].repeats
}

// f's result is always 0, so only its inputs can tell the calls apart.
test repeats_across {
  "b = 0"                            => 1
  "b = 5"                            => 1
  "b = 0; a = 2"                     => 0
  "b = 0; byte[v + 1] = 1"           => 0
  "b = 0; byte[v] = 1"               => 1
  "b = 0; word[v] = -1; word[v] = 0" => 1
}

test "a call that does I/O is never a repeat, and nor are its callers" {
  findings = spot(
    "fn quiet(); end; fn loud(); quiet(); {each("output 1", "x = input")}; end; "
      + "fn outer(); loud(); end; fn main(); outer(); outer(); end"
  )

  expect findings.tallies.map(tally => tally.repeats) == [1, 0, 0, 0]
  expect findings.tallies[1..].all(tally => tally.advice() is :does_io)
  expect findings.total_steps_saved() == 1
}

const nested =
  "fn inner(); x = 1; end; fn outer(); inner(); inner(); end; " + "fn main(); outer(); outer(); end"

test "savings inside a repeat aren't counted again in the total" {
  findings = spot(nested)
  expect findings.tallies.map(tally => tally.alone.skipped_steps) == [6, 7, 0]
  expect findings.tallies.map(tally => tally.steps_in_total) == [2, 7, 0]
}

test "repeats inside a call that never returned are counted" {
  expect spot(nested, until: 15).tallies.map(tally => tally.steps_in_total) == [6, 0, 0]
}

test "a recursive function's own estimate counts no step twice" {
  tally = spot(
    "fn fib(n); if n < 2 goto small; a = n - 1; a = fib(a); b = n - 2; b = fib(b); a = a + b; "
      + "return a; small:; return n; end; fn main(); fib(10); end"
  ).tallies[0]

  // It takes 88 * 7 + 89 * 2 steps. Remembered, it would take 9 * 7 + 2 * 2, in 19 calls.
  expect (tally.calls, tally.repeats) == (177, 166)
  expect tally.alone.skipped_steps == 794 - 67 and tally.alone.lookup_steps == 19 * 4
  expect tally.cache_bytes == 11 * 8 and tally.advice() is :remember
}

test "a function that's quicker than a lookup isn't recommended" {
  expect spot("fn f(a); return a; end; fn main(); f(1); f(1); end").tallies[0].advice()
    is :too_cheap
}

fn called_from_two_depths(result: Str) -> Tally {
  spot(
    "fn f(); scratch s[4]; word[s] = 1; x = {result}; return x; end; "
      + "fn deeper(); scratch pad[8]; f(); end; fn main(); f(); deeper(); end"
  ).tallies[0]
}

test "where a call's scratch memory lies matters only if that leaks into its results" {
  expect called_from_two_depths("word[s]").repeats == 1
  leaky = called_from_two_depths("s")
  expect leaky.repeats == 0 and leaky.advice() is :leaks
}

test "a call isn't the repeat of one inside it" {
  findings = spot("fn f(); scratch s[4]; if s > 0 goto done; f(); done:; end; fn main(); f(); end")
  expect findings.total_steps_saved() == 0
}

test "each function's tally agrees with the model" (seed: u64) {
  sketch = random_sketch(seed, each(Hazard.all))
  plain = sketch.run(remembered: [])
  repeats = plain.repeats()
  outermost = repeats.filter(call => not repeats.any(outer => outer.contains(call)))
  findings = spot_sketch(sketch)
  expect findings.total_steps_saved() == model.steps_covered(repeats)
  for function, tally in findings.tallies {
    calls = plain.finished.filter(call => call.function == function)
    own_repeats = repeats.filter(call => call.function == function)
    expect tally.calls == calls.size and tally.repeats == own_repeats.size
    expect tally.io_calls == calls.count(call => call.did_io) and tally.leaking_calls == 0
    expect tally.alone.skipped_steps == model.steps_covered(own_repeats)
    expect tally.steps_in_total
      == model.steps_covered(outermost.filter(call => call.function == function))

    looked_up = calls.filter(call => not own_repeats.any(outer => outer.contains(call)))
    expect tally.alone.lookup_steps == 2 * looked_up.sum(call => call.value_count())

    cache = calls.filter(call => not call.did_io and not repeats.has(call))
    expect tally.cache_bytes == 4 * cache.sum(call => call.value_count())
  }
}

test "a real cache changes no result, and skips the steps that were estimated" (seed: u64) {
  sketch = random_sketch(seed, each(Hazard.safe, :may_fault))  // A cache would move a stop.
  findings = spot_sketch(sketch)
  plain = sketch.run(remembered: [])
  is_exact = not plain.has_new_call_inside_a_repeat()
  var trials = [(List.filled_by(function_count, f => f), findings.total_steps_saved())].list()
  for f in 0..function_count { trials.push(([f], findings.tallies[f].alone.skipped_steps)) }
  for (remembered, estimate) in trials {
    cached = sketch.run(remembered)
    expect (cached.output, cached.memory, cached.stop) == (plain.output, plain.memory, plain.stop)
    skipped = plain.steps - cached.steps
    expect if is_exact { skipped == estimate } else { skipped <= estimate }
  }
}

// Both calls of f are alike, but they lend g different addresses. The call from h has the second.
test "a call can repeat one that was inside a repeat" {
  findings = spot(
    "fn g(p); word[p] = 1; end; fn f(); scratch s[4]; g(s); end; "
      + "fn h(); scratch s[4]; g(s); end; fn deeper(); scratch pad[4]; f(); h(); end; "
      + "fn main(); f(); deeper(); end"
  )
  expect findings.tallies.map(tally => tally.steps_in_total) == [2, 4, 0, 0, 0]
}

fn spoilers_across(change: Str) -> List<Spoiler> {
  reader = "fn f(a, p); x = word[v + 4]; x = byte[w + 2]; x = word[p]; return a; end"
  spot(
    "var v[8]; var w[4]; {reader}; fn main(); scratch s[4]; a = 1; f(a, s); {change}; f(a, s); end"
  ).spoilers
}

test "a near miss is blamed on its one changed input, with an example" {
  example = Change { address: none, was: 1, now: -2 }
  blamed = Spoiler { function: 0, input: :argument(0), example, near_misses: 1, steps: 4 }
  harmless = Spoiler { ..blamed, same_results: 1, same_result_steps: 4 }
  expect spoilers_across("a = -2") == [blamed]
  expect spoilers_across("word[v + 4] = 300") == [
    Spoiler { ..harmless, input: :variable(0), example: Change { address: 4, was: 0, now: 300 } },
  ]
  expect spoilers_across("word[w] = -1") == [
    Spoiler { ..harmless, input: :variable(1), example: Change { address: 10, was: 0, now: 255 } },
  ]
  expect spoilers_across("word[s] = 1") == [
    Spoiler {
      ..harmless,
      input: :callers_scratch,
      example: Change { address: 12, was: 0, now: 1 },
    },
  ]
}

test "a repeat isn't a near miss, and nor is a call with two changed inputs" {
  expect spoilers_across(each("word[v] = 1", "a = 2; word[v + 4] = 1")).is_empty()
}

test "an index in a caller's scratch memory is blamed, and is noted if the function writes it" {
  spoilers = spot(
    "var v = 7, 7; fn next(p); at = word[p]; x = word[v + at]; at = at + 4; word[p] = at; return x; "
      + "end; fn main(); scratch s[4]; next(s); next(s); end"
  ).spoilers
  expect spoilers.map(each => (each.input, each.near_misses, each.same_results, each.is_written))
    == [(:callers_scratch, 1, 1, true)]
}

// The third call has the result of the first, which differs only in `flag`, and not the second's.
test "a near miss that both comparisons find counts once, with the call that read the same" {
  spoilers = spot(
    "var flag = 1; var other = 9; fn f(); x = word[flag]; if x == 0 goto off; return 5; off:; "
      + "x = word[other]; return x; end; fn main(); f(); word[flag] = 0; f(); word[flag] = 2; f(); end"
  ).spoilers
  expect spoilers.map(each => (each.near_misses, each.same_results, each.example))
    == [(2, 1, Change { address: 0, was: 1, now: 0 })]
}

// A scratch address makes the third call read what the first did, but in another order.
test "a call with an earlier one's inputs isn't new, whichever it read first" {
  spoilers = spot(
    "var a[8]; var index = 0; var row = 1, 2; fn f(); scratch s[4]; at = s & 4; x = word[a + at]; "
      + "at = at ^ 4; x = word[a + at]; at = word[index]; x = word[row + at]; end; "
      + "fn deeper(); scratch pad[4]; f(); end; "
      + "fn main(); f(); word[index] = 4; f(); word[index] = 0; deeper(); end"
  ).spoilers
  expect spoilers.map(each => (each.input, each.near_misses)) == [(:variable(1), 1)]
}

test "a variable isn't blamed when it was a scratch address that picked another word of it" {
  findings = spot(
    "var v = 1, 2; fn f(); scratch s[4]; at = s - 8; x = word[v + at]; return x; end; "
      + "fn deeper(); scratch pad[4]; f(); end; fn main(); f(); f(); deeper(); end"
  )

  expect findings.spoilers.is_empty()
  expect findings.tallies[0].advice() is :leaks  // A cache would return 1 in place of 2.
}

// The variables `fixed` and `other` never change, and nor does the argument `same`.
table Read        | source: Str {
  chosen_word     | "at = s & 12; x = word[fixed + at]"
  chosen_byte     | "at = s >> 2; at = at & 15; x = byte[fixed + at]"
  chosen_variable | "at = s & 16; x = word[fixed + at]"
  fixed_word      | "x = word[fixed + 4]"
  argument        | "x = same"
  changing_word   | "x = word[changing]"
  changing_byte   | "at = s & 4; at = at >> 2; x = byte[changing + at]"
  early_return    | "at = s & 8; if at == 0 goto done"
}

type Depth = Int where 0 <= it <= 7

test "whatever a scratch address steers, only an input that changed is blamed" (
  reads: List<Read>,
  calls: List<(Depth, Bool)>,
) {
  body = reads.map(each => "{each.source}; ").join("")
  main = calls.map(((depth, flag)) => "byte[changing] = {Int(flag)}; down({depth}); ").join("")
  findings = spot(
    "var fixed = 1, 2, 3, 4; var other = 5; var changing = 0; "
      + "fn f(same); scratch s[4]; {body}done:; end; "
      + "fn down(n); scratch pad[4]; if n > 0 goto on; f(1); return; on:; m = n - 1; down(m); end; "
      + "fn main(); {main}end"
  )

  for spoiler in findings.spoilers.filter(each => each.function == 0) {
    expect spoiler.input == :variable(2) and Set.of(calls.map(call => call.1)).size == 2
  }
}

test "calls that part ways with nothing changed show a leak, and only a leak does" (seed: u64) {
  sketch = leaky_sketch(seed)
  plain = sketch.run(remembered: [])
  for function, tally in spot_sketch(sketch).tallies {
    new_calls = plain.new_calls().filter(call => call.function == function)
    var shown = 0
    for at, call in new_calls {
      latest = call.latest_with_same_arguments(new_calls[..at]) else continue
      if call.changed_inputs(latest).is_empty() { shown += 1 }
    }

    leaks = plain.finished.count(call => call.function == function and call.has_leaked)
    expect shown <= tally.leaking_calls <= leaks
    expect (tally.advice() is :leaks) == (tally.leaking_calls > 0)
  }
}

test "a function is ruled out if its cache would lose I/O, and only if it leaks" (seed: u64) {
  sketch = noisy_sketch(seed)
  plain = sketch.run(remembered: [])
  for function, tally in spot_sketch(sketch).tallies {
    var losses = 0
    for at, call in plain.finished {
      if call.function == function and plain.would_lose_io(at) { losses += 1 }
    }

    calls = plain.finished.filter(call => call.function == function)
    if losses > 0 { expect tally.advice() is :leaks }
    expect losses <= tally.leaking_calls <= calls.count(call => call.has_leaked)
    expect tally.io_calls == calls.count(call => call.did_io)
  }
}

test "a counter that a function updates is blamed, and its result is otherwise the same" {
  spoilers = spot(
    "var n = 0; fn f(); x = word[n]; x = x + 1; word[n] = x; end; fn main(); f(); f(); f(); end"
  ).spoilers
  expect spoilers.map(each => (each.near_misses, each.same_results, each.is_written))
    == [(2, 2, true)]
}

test "the near misses are those that comparing every two calls finds" (seed: u64) {
  hazard = each(Hazard.all)
  sketch = each(random_sketch(seed, hazard), counting_sketch(seed, hazard))
  plain = sketch.run(remembered: [])
  new_calls = plain.new_calls()
  var expected = Map<(Int, Text), (Int, Int, Int)>()
  for at, call in new_calls {
    for input, latest in call.blamed_inputs(new_calls[..at]) {
      is_same = call.has_same_result(latest)
      edit counts = expected.get_or_insert((call.function, input), (0, 0, 0))
      counts = (counts.0 + 1, counts.1 + call.steps, counts.2 + Int(is_same))
    }
  }

  spoilers = spot_sketch(sketch).spoilers
  expect spoilers.size == expected.size
  for spoiler in spoilers {
    expect expected.get((spoiler.function, "{spoiler.input}"))
      == (spoiler.near_misses, spoiler.steps, spoiler.same_results)
    expect spoiler.example.was != spoiler.example.now
  }
}

test "a function that never repeats doesn't crowd out one that does" {
  source = "fn fresh(n); return n; end; fn same(); end; "
    + "fn main(); next:; fresh(i); same(); i = i + 1; if i < 1000 goto next; end"
  findings = spot(source, budget_bytes: 2000)
  expect findings.warned_of == [0] and findings.tallies[1].repeats == 999
}

test "a small budget can miss repeats, but says so, and invents none" (seed: u64, budget: u8) {
  sketch = random_sketch(seed, each(Hazard.all))
  full = spot_sketch(sketch)
  limited = spot_sketch(sketch, budget_bytes: 16 * Int(budget))
  expect limited.total_steps_saved() <= full.total_steps_saved()
  for function, tally in limited.tallies {
    repeats = full.tallies[function].repeats
    expect tally.repeats == repeats or (tally.repeats < repeats and limited.warned_of.has(function))
    if limited.warned_of.has(function) { expect tally.calls - tally.io_calls >= 2 }
  }

  for spoiler in full.spoilers.filter(each => not limited.warned_of.has(each.function)) {
    found = limited.spoilers.first_where(
      each => (each.function, each.input) == (spoiler.function, spoiler.input)
    )
    expect found == spoiler or (found is none and limited.has_more_spoilers)
  }
}

fn Findings.gain(self) -> Int? { (try @saved_by_overlooking) - @total_steps_saved() }

// A function's cache size, its advice and its count of near misses.
fn Findings.figures_of(self, function: Size) -> (Int, Text, Int) {
  tally = @tallies[function]
  rows = @spoilers.filter(row => row.function == function)
  (tally.cache_bytes, "{tally.advice()}", rows.sum(row => row.near_misses))
}

test "if forgetting raises a figure or changes advice, the report says that it may have" (
  seed: u64,
  budget: u8,
) {
  sketch = each(random_sketch(seed, :safe), counting_sketch(seed, :safe), leaky_sketch(seed))
  overlooked: List<Size> = [0, 1, 2]
  full = spot_sketch(sketch, overlooked: overlooked)
  findings = spot_sketch(sketch, 16 * Int(budget), overlooked)
  if findings.gain() is some(gain) and full.gain() is some(real) and gain > real {
    expect not findings.warned_of.is_empty()
  }

  for function, tally in full.tallies {
    if findings.warned_of.has(function) { continue }
    (shown, real) = (findings.figures_of(function), full.figures_of(function))
    expect shown.0 == real.0 and shown.2 <= real.2

    // A call with I/O doesn't raise the warning, though it can show a leak.
    expect shown.1 == real.1 or (tally.advice() is :leaks and tally.io_calls > 0)
  }

  program = assemble(sketch.source())
  lines =
    Report { program, findings, steps: 1, is_complete: true, top: 20, overlooked }.text().lines()
  is_warned = not findings.warned_of.is_empty()
  warning = lines.find_where(line => line.starts_with("There may be more"))
  caution =
    lines.find_where(line => line.contains("may be too high, and their advice may be wrong"))
  expect (warning is not none) == is_warned and caution == warning.map(at => at + 1)
}

test "spoilers that don't fit are left out and noted, and the rest are counted in full" {
  source = "var v0[4]; var v1[4]; var v2[4]; fn f(p); x = word[p]; end; "
    + "fn main(); next:; p = i % 3; p = p * 4; word[p] = i; f(p); i = i + 1; if i < 9 goto next; end"
  room = each(2, 3)
  findings = spot(source, budget_bytes: room * 1024)
  expect findings.warned_of.is_empty() and findings.has_more_spoilers == (room == 2)
  expect findings.spoilers.map(spoiler => spoiler.near_misses) == List.filled(room, 2)
  expect spot(source, budget_bytes: room * 1024, overlooked: [0, 1, 2]).saved_by_overlooking
    == room * 4
}

test "a function that rearranges an array doesn't have the same result on another array" {
  swap = "fn swap(); a = word[v]; b = word[v + 4]; word[v] = b; word[v + 4] = a; end"
  spoilers = spot("var v = 1, 2; {swap}; fn main(); swap(); swap(); end").spoilers
  expect spoilers.map(each => (each.near_misses, each.same_results)) == [(1, 0)]
}

// f runs these statements on the number in s, which is 3 in one call and 255 in the next.
fn has_same_result(statements: Str) -> Bool {
  spoilers = spot(
    "fn f(s); x = word[s]; {statements}; end; "
      + "fn main(); scratch s[8]; word[s] = 3; f(s); word[s] = 255; f(s); end"
  ).spoilers

  expect spoilers.map(each => (each.input, each.near_misses)) == [(:callers_scratch, 1)]
  spoilers[0].same_results == 1
}

// A counter is told from an answer by what the call does to it, and not by where it lies.
test has_same_result {
  "x = x * x; word[s + 4] = x"              => false
  "x = x + 1; word[s + 4] = x"              => false
  "x = x * x; word[s] = x"                  => false
  "if x > 3 goto done; word[s] = 9; done:"  => false
  "x = x + 1; word[s] = x; return x"        => false
  "x = x + 1; word[s] = x; word[s + 4] = x" => false
  "x = x + 1; word[s] = x"                  => true
  "x = x + 1; byte[s] = x"                  => true
  "x = x - 4; word[s] = x; word[s + 4] = 7" => true
  "word[s] = 0"                             => true
}

// The calls of these take 2, 3, 3, 5, 6 and 2 steps.
const readers = """
  var a = 0; var b = 0; var unlisted = 0
  fn fixed(); x = 1; end
  fn both(); x = word[a]; x = word[b]; end
  fn other(); x = word[a]; x = word[unlisted]; end
  fn wraps_both(); both(); end
  fn wraps_fixed(); x = word[a]; x = 0; fixed(); end
  fn echo(); x = word[a]; return x; end
  """

// Returns the overall total, and what overlooking a and b makes it.
fn totals_of(main: Str) -> (Int, Int?) {
  findings = spot("{readers}; fn main(); {main}; end", overlooked: [0, 1])
  (findings.total_steps_saved(), findings.saved_by_overlooking)
}

test "a call is overlooked only if it has the same result, and all that changed is listed" {
  expect totals_of("other(); other(); word[a] = 1; other()") == (3, 6)
  expect totals_of("other(); word[unlisted] = 1; other()") == (0, 0)
  expect totals_of("echo(); word[a] = 1; echo()") == (0, 0)
  expect totals_of("both(); word[a] = 1; word[b] = 1; both()") == (0, 3)
  expect totals_of("other(); word[a] = 1; word[unlisted] = 1; other()") == (0, 0)
}

test "a repeat inside an overlooked call isn't counted again" {
  expect totals_of("wraps_fixed(); word[a] = 1; wraps_fixed()") == (2, 6)
}

test "an overlooked call inside another isn't counted again" {
  expect totals_of("wraps_both(); word[a] = 1; wraps_both()") == (0, 5)
}

// The second call is overlooked. The last differs from the first in just a, and from the second in
// just b.
test "a call that's a near miss for two listed variables counts once" {
  expect totals_of("both(); word[a] = 1; word[b] = 1; both(); word[b] = 0; both()") == (0, 6)
}

// The last call differs from the first in just `unlisted`, and from the second in a and b.
test "a near miss of an unlisted variable is overlooked if listed ones changed together" {
  findings = spot(
    "var a = 0; var b = 0; var unlisted = 0; fn f(); x = word[a]; x = word[b]; x = word[unlisted]; "
      + "end; fn main(); f(); word[a] = 1; word[b] = 1; word[unlisted] = 1; f(); "
      + "word[a] = 0; word[b] = 0; f(); end",
    overlooked: [0, 1],
  )

  expect findings.spoilers.map(each => each.input) == [:variable(2)]
  expect findings.saved_by_overlooking == 4
}

// The second f repeats the first. But it lends g the address that h did, when v was different.
test "an overlooked call inside a repeat isn't counted again" {
  findings = spot(
    "var v = 0; fn g(p); x = word[p]; x = word[v]; end; fn f(); scratch s[4]; word[v] = 1; g(s); end; "
      + "fn h(); scratch s[4]; word[v] = 2; g(s); end; fn deeper(); scratch pad[4]; h(); f(); end; "
      + "fn main(); f(); deeper(); end",
    overlooked: [0],
  )

  expect findings.spoilers.map(each => (each.input, each.same_result_steps)) == [(:variable(0), 3)]
  expect findings.total_steps_saved() == 6 and findings.saved_by_overlooking == 6
}

test "overlooking skips the model's repeats and overlooked calls" (seed: u64) {
  hazard = each(Hazard.all)
  sketch = each(random_sketch(seed, hazard), counting_sketch(seed, hazard))
  lists: List<List<Size>> = [[0], [2, 1], [0, 1, 2]]
  overlooked = each(lists)
  plain = sketch.run(remembered: [])
  calls = plain.overlooked_calls(overlooked) + plain.jointly_overlooked_calls(overlooked)
  expect spot_sketch(sketch, overlooked: overlooked).saved_by_overlooking
    == model.steps_covered(plain.repeats() + calls)
}

test "overlooking adds all the rows' calls and joint changes, unless some of them overlap" {
  var overlaps = List<Bool>()
  for seed in 0..200 {
    sketch = random_sketch(u64(seed), :safe)
    plain = sketch.run(remembered: [])
    joint = plain.jointly_overlooked_calls([0, 1, 2])
    (repeats, calls) = (plain.repeats(), plain.overlooked_calls([0, 1, 2]) + joint)
    has_overlap = model.steps_covered(repeats + calls)
      < model.steps_covered(repeats) + calls.sum(call => call.steps)
    findings = spot_sketch(sketch, overlooked: [0, 1, 2])
    rows = findings.spoilers.filter(spoiler => spoiler.input is :variable(_))
    counted = rows.sum(row => row.same_result_steps) + joint.sum(call => call.steps)
    expect (findings.saved_by_overlooking != findings.total_steps_saved() + counted) == has_overlap
    if counted > 0 { overlaps.push(has_overlap) }
  }

  expect overlaps.has(true) and overlaps.has(false)
}

test "overlooking changes nothing else, and adds to the rows only calls that read two variables" (
  seed: u64,
  budget: u8,
) {
  sketch = each(
    leaky_sketch(seed),
    random_sketch(seed, :may_fault),
    random_sketch(seed, :may_stop_early),
    counting_sketch(seed, :safe),
  )

  budget_bytes = each(16 * Int(budget), 1 << 30)
  lists: List<List<Size>> = [[0], [0, 2]]
  overlooked = each(lists)
  findings = spot_sketch(sketch, budget_bytes, overlooked)
  expect Findings { ..findings, saved_by_overlooking: none } == spot_sketch(sketch, budget_bytes)

  rows = findings.spoilers.filter(row => row.input is :variable(index) and overlooked.has(index))
  read_both = sketch.run(remembered: []).finished.filter(call => {
    not call.did_io and overlooked.count(index => call.input_names().has("variable({index})")) >= 2
  })

  most = rows.sum(row => row.same_result_steps) + read_both.sum(call => call.steps)
  expect findings.saved_by_overlooking is some(saved)
    and 0 <= saved - findings.total_steps_saved() <= most
}

// Runs a main that does 100 of something and then calls itself, with 1 MiB for the calls under way.
// Each @ stands for a number from 0 to 99.
fn end_of_runaway(declaration: Str, statements: Str) -> Problem? {
  declarations = List.filled_by(100, n => declaration.replace("@", "{n}")).join("\n")
  body = List.filled_by(100, n => statements.replace("@", "{n}")).join("\n")
  source = "{declarations}\nfn main()\n{body}\nmain()\nend"
  setup = Setup { max_steps: 10_000_000, max_stack_bytes: 1 << 20 }
  watch(source, program => Spotter.new(program, 1 << 30), setup).fault?.problem
}

// Registers, touched words and the savings inside a call all count.
test end_of_runaway {
  "", "x = @"                 => :too_deep
  "", "x@ = 0"                => :stack_too_large(1_048_576)
  "var v@[4]", "x = word[v@]" => :stack_too_large(1_048_576)
  "fn f@()\nend", "f@()"      => :stack_too_large(1_048_576)
}
