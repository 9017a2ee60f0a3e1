import random
import ./summary { Fact, Summary }

// A call of one argument, which takes 8 bytes, and 4 more for each word that it writes.
fn call_with(
  argument: Int,
  writes: Int = 0,
  steps: Size = 1,
  did_io: Bool = false,
) -> Frozen<SortedCall> {
  facts = [Fact { kind: :argument, value: u32(argument) }].list()
    + List.filled_by(writes, at => Fact { kind: :wrote, place: u32(at), value: 0 })
    + [Fact { kind: :returned, value: 0 }]
  Frozen.of(SortedCall.of(Summary { function: 0, facts, input_count: 1, steps, did_io }))
}

fn Cache.hits(edit self, arguments: [Int], level: Size = 0) -> List<Int> {
  var hits = List<Int>()
  for argument in arguments {
    if @look_up(call_with(argument), level) { hits.push(argument) }
    if @needs_compaction() { @compact(sharers: 1) }
  }

  hits
}

test "the least recently used entry is dropped, and a hit is a use" {
  var cache = Cache.new(each(16, 23))
  expect cache.hits([1, 2, 1, 3, 1, 2]) == [1, 1]
  expect cache.figures() == Figures {
    lookups: 6,
    hits: 2,
    skipped_steps: 2,
    lookup_steps: 24,
    dropped: 2,
    peak_bytes: 16,
  }
}

test "other results or steps show a leak, and replace the entry without dropping it" {
  var cache = Cache.new(12)
  other = each(call_with(1, writes: 1), call_with(1, steps: 1 + (1 << 32)))
  expect cache.hits([1]).is_empty()
  expect not cache.look_up(other, 0) and cache.look_up(other, 0)
  expect cache.figures().has_leak and cache.figures().dropped == 0
}

test "a call with I/O, or one that's too large, changes no entry" {
  var cache = Cache.new(8)
  other = each(call_with(1, did_io: true), call_with(1, writes: 1))
  expect cache.hits([1]).is_empty()
  expect not cache.look_up(other, 0) and not cache.look_up(other, 0)
  expect cache.hits([1]) == [1]
  expect cache.figures().has_leak
}

test "a call is judged by an entry that the calls inside it have dropped" {
  var cache = Cache.new(8)
  steps = each(1, 2)
  expect cache.hits([1]).is_empty() and cache.hits([2, 3], level: 1).is_empty()
  expect cache.look_up(call_with(1, steps: steps), 0) == (steps == 1)
  expect cache.figures().has_leak == (steps == 2)
  expect cache.figures().dropped == if steps == 1 { 0 } else { 3 }
}

test "a call isn't judged by an entry that was stored inside it" {
  var cache = Cache.new(8)
  expect cache.hits([1], level: 1).is_empty()
  expect not cache.look_up(call_with(1, steps: 5), 0) and not cache.figures().has_leak
}

test "calls that are undone leave no trace" (seed: u64) {
  var rng = random.new(seed), cache = Cache.new(24), undisturbed = Cache.new(24)
  for _ in 0..20 {
    _ = cache.hits(List.filled_by(rng.below(20), _ => rng.below(5)), level: 1 + rng.below(3))
    cache.undo(0)
    arguments = List.filled_by(rng.below(4), _ => rng.below(5))
    expect cache.hits(arguments) == undisturbed.hits(arguments)
    expect cache.figures() == undisturbed.figures()
  }
}

test "the log stays short inside a long call, which can still be a hit" {
  var cache = Cache.new(16)
  different_calls = each(1, 3, 1000)
  expect cache.hits([0]).is_empty()
  for count in 0..1000 {
    _ = cache.hits([1 + count % different_calls], level: 1)
    expect cache.log.size() <= 30
  }

  expect cache.hits([0]) == [0] and cache.figures().lookups == 2
}
