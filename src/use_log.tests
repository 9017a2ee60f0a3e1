type Argument = u32 where it <= 2
type Step = push(Argument) | truncate(u8)

fn call_with(inputs: [Fact]) -> SortedCall {
  facts = inputs + [Fact { kind: :returned, value: 0 }]
  SortedCall.of(Summary { function: 0, facts, input_count: inputs.size, steps: 1, did_io: false })
}

test "it agrees with a plain list, even if every fingerprint collides" (steps: List<Step>) {
  collides = each(false, true)
  calls = List.filled_by(3, value => {
    call = call_with([Fact { kind: :argument, value: u32(value) }])
    if collides { SortedCall { ..call, fingerprint: 0 } } else { call }
  })

  var log = UseLog.new(), plain = List<Int>()
  for step in steps {
    match step {
      :push(argument) => {
        expect log.push(Frozen.of(calls[argument])) == plain.find_last_where(x => x == argument)
        plain.push(argument)
      }
      :truncate(drawn) => {
        size = Int(drawn) % (plain.size + 1)
        log.truncate(size)
        plain.truncate(size)
      }
    }

    expect log.latest.size <= plain.size
    current = List.filled_by(plain.size, at => at).filter(at => not plain[at + 1..].has(plain[at]))
    for rank, at in current {
      expect log.current_after(at) == (current.get(rank + 1) else plain.size)
    }

    for end in 0..=plain.size {
      for argument, call in calls {
        expect log.find(call, end) == plain[..end].find_last_where(x => x == argument)
      }

      for at in 0..end {
        expect log.is_superseded(at, end) == plain[at + 1..end].has(plain[at])
      }
    }
  }
}

test "the order of a call's reads doesn't matter" {
  (a, b) = (Fact { kind: :read, place: 0, value: 7 }, Fact { kind: :read, place: 1, value: 5 })
  expect call_with([a, b]) == call_with([b, a])
}
