type Small = u32 where it <= 1
data DrawnCall { argument: Small?, byte: Small?, returned: Small, steps: Small, did_io: Bool }

fn DrawnCall.facts(self) -> List<Fact> {
  var facts = List<Fact>()
  if @argument is some(value) { facts.push(Fact { kind: :argument, value }) }
  if @byte is some(value) { facts.push(Fact { kind: :read, bytes: 1, value }) }
  facts + [Fact { kind: :returned, value: @returned }]
}

fn History.record_call(edit self, call: DrawnCall, collides: Bool) -> Verdict {
  facts = call.facts()
  input_count = facts.size - 1
  summary = Summary { function: 0, facts, input_count, steps: call.steps, did_io: call.did_io }
  @record(summary, if collides { 0 } else { fingerprints.of_facts(summary.inputs()) })
}

test "a call is judged by the latest one with its inputs" (calls: List<DrawnCall>) {
  var history = History {}
  for at, call in calls {
    latest = calls[..at].last_where(earlier => {
      not earlier.did_io and (earlier.argument, earlier.byte) == (call.argument, call.byte)
    })

    expected: Verdict = match latest {
      _ if call.did_io => if latest is none { :did_io } else { :leak_with_io }
      none => :new(Sighting { start: u32(history.facts.size), steps: call.steps })
      some(earlier) => if earlier == call { :repeat } else { :leak }
    }

    expect history.record_call(call, collides: false) == expected
  }
}

test "even if every fingerprint collides, only an equal call is a repeat" (calls: List<DrawnCall>) {
  var history = History {}
  for at, call in calls {
    is_repeat = history.record_call(call, collides: true) is :repeat
    expect is_repeat == (calls[..at].last_where(earlier => not earlier.did_io) == call)
  }
}

test "even if every fingerprint collides, I/O with other inputs shows no leak" (
  calls: List<DrawnCall>,
) {
  var history = History {}
  for at, call in calls {
    if history.record_call(call, collides: true) is :leak_with_io {
      expect calls[..at].any(earlier => {
        not earlier.did_io and (earlier.argument, earlier.byte) == (call.argument, call.byte)
      })
    }
  }
}

test "a call with a kept call's inputs in another order is neither new nor a repeat" {
  (a, b) = (Fact { kind: :read, place: 0, value: 7 }, Fact { kind: :read, place: 1, value: 5 })
  returned = Fact { kind: :returned, value: 0 }
  first = Summary { function: 0, facts: [a, b, returned], input_count: 2, steps: 3, did_io: false }
  second = Summary { ..first, facts: [b, a, returned] }
  var history = History {}
  expect history.record(first, fingerprints.of_facts(first.inputs()))
    == :new(Sighting { start: 0, steps: 3 })
  expect history.record(second, fingerprints.of_facts(second.inputs()))
    == :reordered(Sighting { start: 3, steps: 3 })
}
