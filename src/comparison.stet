// Compares a near miss with the earlier call that it almost repeated.
import ./inputs { input_number, is_listed }
import ./machine { whole_word }
import ./program { Variable, max_parameters }
import ./summary { CallFacts, Fact, keep_bytes }

// One argument, word or byte that differed. An argument has no address.
pub data Change { address: Int?, was: Int, now: Int }

// What changed, of all that two calls both read. The example is the later call's first change.
pub type Difference = nothing | one_input(number: Size, example: Change) | several_inputs

// Two calls needn't list their facts in the same order, so `positions` says where the earlier one
// has each place. It's never cleared, since a stale position leads to a fact about another place.
pub type Comparer {
  positions: List<u32> = [],
  counters: List<Counter> = [],  // It's reused for each comparison, to save allocating.
}

// A word that two calls wrote differently, and what the earlier one added to it.
data Counter { was: Fact, now: Fact, amount: u32 = 0 }

pub fn Comparer.new() -> Comparer { Comparer {} }

// Compares only what both calls read. Calls only part ways at such a read, so something differs,
// unless a scratch address steered them.
pub fn Comparer.find_difference(
  edit self,
  earlier: [Fact],
  later: [Fact],
  variables: [Variable],
) -> Difference {
  // An input that didn't change is never blamed.
  claim if result is :one_input(number, _) {
    any now in later {
      has_changed(earlier, now) and input_number(variables, now) == number
    }
  }

  // Nothing else that both calls read has changed, and no change is taken for a leak.
  claim if has_one_fact_per_place(earlier) and result is not :several_inputs {
    every now in later {
      if has_changed(earlier, now) { result.blames(input_number(variables, now)) }
    }
  }

  // A lone change is always blamed.
  claim if result is :several_inputs {
    any a in later {
      any b in later {
        has_changed(earlier, a)
          and has_changed(earlier, b)
          and input_number(variables, a) != input_number(variables, b)
      }
    }
  }

  @note_positions(earlier)
  var found = Difference.nothing
  for done, now in later {
    invariant if found is :one_input(number, _) {
      any at in 0..done {
        has_changed(earlier, later[at]) and input_number(variables, later[at]) == number
      }
    }

    invariant if has_one_fact_per_place(earlier) {
      every at in 0..done {
        if has_changed(earlier, later[at]) { found.blames(input_number(variables, later[at])) }
      }
    }

    was = @find(earlier, like: now) else continue
    change = change_between(was, now) else continue
    number = input_number(variables, now)
    if found is :one_input(blamed, _) {
      if number != blamed { return :several_inputs }
    } else {
      found = :one_input(number, change)
    }
  }

  found
}

spec fn Difference.blames(self, number: Int) -> Bool {
  self is :one_input(blamed, _) and blamed == number
}

// This holds of any summary's inputs.
spec fn has_one_fact_per_place(facts: [Fact]) -> Bool {
  every a in facts {
    every b in facts { key_of(a) != key_of(b) or a == b }
  }
}

// Whether the earlier call read one of these bytes too, and saw something else in it.
spec fn has_changed(earlier: [Fact], now: Fact) -> Bool {
  any was in earlier {
    was.kind == now.kind
      and was.place == now.place
      and keep_bytes(was.value, was.bytes & now.bytes)
        != keep_bytes(now.value, was.bytes & now.bytes)
  }
}

// Whether all that changed, of what both calls read, lies in the listed variables.
pub fn Comparer.differs_only_in(
  edit self,
  listed: Set<Size>,
  earlier: [Fact],
  later: [Fact],
  variables: [Variable],
) -> Bool {
  claim if has_one_fact_per_place(earlier) {
    result == every now in later {
      if has_changed(earlier, now) { is_listed(input_number(variables, now), listed) }
    }
  }

  @note_positions(earlier)
  for now in later {
    was = @find(earlier, like: now) else continue
    if change_between(was, now) is not none
        and not is_listed(input_number(variables, now), listed) {
      return false
    }
  }

  true
}

fn change_between(was: Fact, now: Fact) -> Change? {
  spec both = was.bytes & now.bytes
  claim (result is none) == (keep_bytes(was.value, both) == keep_bytes(now.value, both))

  bytes = was.bytes & now.bytes
  difference = keep_bytes(was.value, bytes) ^ keep_bytes(now.value, bytes)
  if difference == 0 { return none }
  address = 4 * Int(now.place)
  if bytes == whole_word {
    return Change {
      address: if now.kind is :argument { none } else { address },
      was: i32.wrap(was.value),
      now: i32.wrap(now.value),
    }
  }

  byte = difference.trailing_zeros() / 8
  Change {
    address: address + byte,
    was: was.value.le_bytes()[byte],
    now: now.value.le_bytes()[byte],
  }
}

// Whether both calls returned and wrote the same, apart from up to `max_counters` counters. A
// counter is a word to which each of them added the same amount.
pub fn Comparer.has_same_result(
  edit self,
  earlier: CallFacts,
  later: CallFacts,
  max_counters: Size,
) -> Bool {
  // Whatever a call returned, or wrote without reading it first, the earlier call did too.
  claim if result {
    every now in later.results {
      earlier.results.has(now)
        or (now.kind is not :returned
          and any fact in later.inputs { fact.kind is :read and fact.place == now.place })
    }
  }

  if earlier.results.size != later.results.size { return false }
  @note_positions(earlier.results)
  @counters.clear()
  for done, now in later.results {
    invariant accounts_for(@counters, earlier.results, later.results[..done])

    was = @find(earlier.results, like: now) else return false
    if was == now { continue }
    if @counters.size == max_counters or now.kind is :returned or was.bytes != now.bytes {
      return false
    }

    @counters.push(Counter { was, now })
  }

  if @counters.is_empty() { return true }
  @note_positions(earlier.inputs)
  for at in 0..@counters.size {
    @counters[at].amount = @amount_added(earlier.inputs, @counters[at].was) else return false
  }

  @note_positions(later.inputs)
  @counters.all(counter => @amount_added(later.inputs, counter.now) == counter.amount)
}

// Each of the later results is one of the earlier ones, or else a write that's listed as a counter.
spec fn accounts_for(counters: [Counter], earlier: [Fact], later: [Fact]) -> Bool {
  every now in later {
    earlier.has(now)
      or (now.kind is not :returned and any counter in counters { counter.now == now })
  }
}

// Takes the inputs whose positions were noted last. Returns none unless the call read the bytes
// before it wrote them.
fn Comparer.amount_added(self, inputs: [Fact], write: Fact) -> u32? {
  read = try @find(inputs, like: Fact { ..write, kind: :read })
  if read.bytes & write.bytes != write.bytes { return none }
  keep_bytes(write.value -% keep_bytes(read.value, write.bytes), write.bytes)
}

// Takes a call's inputs or its results, but not both.
fn Comparer.note_positions(edit self, facts: [Fact]) {
  claim every fact in facts { leads_to(@positions, facts, key_of(fact)) }

  for at, fact in facts {
    @positions.grow_to(key_of(fact) + 1, 0)
    @positions[key_of(fact)] = u32(at)
  }
}

spec fn leads_to(positions: [u32], facts: [Fact], key: Int) -> Bool {
  positions.get(key) is some(at) and facts.get(at) is some(fact) and key_of(fact) == key
}

// Returns the fact of the same kind and place, from those whose positions were noted last.
fn Comparer.find(self, facts: [Fact], like: Fact) -> Fact? {
  found = try facts.get(try @positions.get(key_of(like)))
  if found.kind == like.kind and found.place == like.place { found } else { none }
}

inline fn key_of(fact: Fact) -> Int {
  if fact.kind is :read | :wrote { max_parameters + Int(fact.place) } else { fact.place }
}
