// What the savings should be, for the proofs. It looks at each step of the run once, and asks
// whether any repeat covers it.

pub spec data Repeat { function: Int, start: Int, end: Int }

// Whose repeats to count.
pub spec type Scope = all | only(function: Int)

// Counts the steps before `until` that lie inside at least one repeat.
pub spec fn steps_covered(repeats: [Repeat], until: Int, scope: Scope) -> Int {
  opaque

  range_list(0, until).count(step => is_covered(repeats, step, scope))
}

spec fn is_covered(repeats: [Repeat], step: Int, scope: Scope) -> Bool {
  any repeat in repeats { repeat.is_in(scope) and repeat.start <= step < repeat.end }
}

pub spec fn Repeat.is_in(self, scope: Scope) -> Bool { scope is :all or scope == :only(@function) }

pub proof fn later_steps_add_nothing(repeats: [Repeat], now: Int, later: Int, scope: Scope) {
  require 0 <= now <= later, every repeat in repeats { repeat.end <= now }
  decreases later
  claim steps_covered(repeats, later, scope) == steps_covered(repeats, now, scope)

  if later > now { later_steps_add_nothing(repeats, now, later - 1, scope) }
}

// A new repeat covers all of its own steps, and changes nothing before them.
pub proof fn one_more_repeat(repeats: [Repeat], new: Repeat, until: Int, scope: Scope) {
  require 0 <= new.start, 0 <= until <= new.end
  decreases until
  claim steps_covered(repeats + [new], until, scope)
    == if new.is_in(scope) and until > new.start {
      steps_covered(repeats, new.start, scope) + until - new.start
    } else {
      steps_covered(repeats, until, scope)
    }

  if until > 0 { one_more_repeat(repeats, new, until - 1, scope) }
}
