// What the savings should be, for the proofs. It looks at each step of the run once, and asks
// whether any span covers it.

// The steps of one call that would be skipped: a repeat, an overlooked call or a hit.
pub spec data Span { function: Int, start: Int, end: Int }

// Whose spans to count.
pub spec type Scope = all | only(function: Int)

// Counts the steps before `until` that lie inside at least one span.
pub spec fn steps_covered(spans: [Span], until: Int, scope: Scope) -> Int {
  opaque

  range_list(0, until).count(step => is_covered(spans, step, scope))
}

spec fn is_covered(spans: [Span], step: Int, scope: Scope) -> Bool {
  any span in spans { span.is_in(scope) and span.start <= step < span.end }
}

pub spec fn Span.is_in(self, scope: Scope) -> Bool { scope is :all or scope == :only(@function) }

pub proof fn later_steps_add_nothing(spans: [Span], now: Int, later: Int, scope: Scope) {
  require 0 <= now <= later, every span in spans { span.end <= now }
  decreases later
  claim steps_covered(spans, later, scope) == steps_covered(spans, now, scope)

  if later > now { later_steps_add_nothing(spans, now, later - 1, scope) }
}

// A new span covers all of its own steps, and changes nothing before them.
pub proof fn one_more_span(spans: [Span], new: Span, until: Int, scope: Scope) {
  require 0 <= new.start, 0 <= until <= new.end
  decreases until
  claim steps_covered(spans + [new], until, scope)
    == if new.is_in(scope) and until > new.start {
      steps_covered(spans, new.start, scope) + until - new.start
    } else {
      steps_covered(spans, until, scope)
    }

  if until > 0 { one_more_span(spans, new, until - 1, scope) }
}
