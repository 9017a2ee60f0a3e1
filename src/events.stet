// What a summary should hold, for the proofs. It's worked out from a log of everything that the
// call and its callees did, which the real code never keeps.
part of summary

spec type Event = access(word: Size, Touch) | io

// Adds to the innermost call's log.
spec fn logged(logs: [List<Event>], events: [Event]) -> [List<Event>] {
  last = logs.last() else return logs
  logs.with_item_at(logs.size - 1, last + events)
}

spec fn io_events(log: [Event]) -> Int { log.count(event => event is :io) }

// Goes through the accesses to a word one by one.
spec fn replay(log: [Event], word: Int) -> Touch? {
  last = try log.last()
  earlier = replay(log[..log.size - 1], word)
  if last is :access(at, touch) and at == word { joined(earlier, touch) } else { earlier }
}

spec fn joined(earlier: Touch?, later: Touch?) -> Touch? {
  if earlier is some(first) and later is some(second) {
    first.then(second)
  } else {
    earlier else later
  }
}

proof fn replay_joins(first: [Event], second: [Event], word: Int) {
  claim replay(first + second, word) == joined(replay(first, word), replay(second, word))

  if second.last() is some(last) {
    rest = second[..second.size - 1]
    replay_joins(first, rest, word)
    if replay(first, word) is some(a) and replay(rest, word) is some(b) and last is :access(_, c) {
      folding_loses_nothing(a, b, c)
    }
  }
}

spec fn outside_touch(log: [Event], word: Int, first_scratch_word: Int) -> Touch? {
  if word < first_scratch_word { replay(log, word) } else { none }
}

spec fn Event.reads(self, word: Int, byte: Int) -> Bool {
  self is :access(at, touch) and at == word and has(touch.read, byte)
}

spec fn Event.writes(self, word: Int, byte: Int) -> Bool {
  self is :access(at, touch) and at == word and has(touch.written, byte)
}

// A byte is a result just if it was written, and an input just if it was read before any write.
pub proof fn replay_finds_the_inputs(log: [Event], word: Int, byte: Int) {
  require 0 <= byte < 4

  spec touch = replay(log, word) else Touch { before: 0 }
  claim has(touch.written, byte) == any at in 0..log.size { log[at].writes(word, byte) }
  claim has(touch.read, byte) == any at in 0..log.size {
    log[at].reads(word, byte) and every earlier in 0..at { not log[earlier].writes(word, byte) }
  }

  if log.size > 0 { replay_finds_the_inputs(log[..log.size - 1], word, byte) }
}

// `touched` is what the call did to the fact's word.
spec fn is_input(fact: Fact, touched: Touch?, call: FinishedCall) -> Bool {
  match fact.kind {
    :argument => fact.place < call.arguments.size
      and includes(call.arguments_read, fact.place)
      and fact.bytes == whole_word
      and fact.value == u32.wrap(call.arguments[fact.place])
    :read => touched is some(touch)
      and touch.read != 0
      and fact.bytes == touch.read
      and fact.value == keep_bytes(touch.before, touch.read)
    :wrote | :returned => false
  }
}

spec fn is_result(fact: Fact, touched: Touch?, call: FinishedCall, memory: [u32]) -> Bool {
  match fact.kind {
    :argument | :read => false
    :wrote => touched is some(touch)
      and touch.written != 0
      and fact.bytes == touch.written
      and memory.get(fact.place) is some(word)
      and fact.value == keep_bytes(word, touch.written)
    :returned => fact == Fact { kind: :returned, value: u32.wrap(call.returned) }
  }
}
