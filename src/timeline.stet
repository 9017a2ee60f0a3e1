// How far a run has got, and for the proofs, which of its calls would have been skipped.
//
// Savings, Overlook and Trial each keep one, and claim that their figure is the steps that it
// covers, so that no step counts twice. They differ in which calls they skip, and in what they note
// as a call starts. When one skips a call, it goes back to what it noted, and adds the call's
// steps.
import ./coverage { Scope, Span, later_steps_add_nothing, one_more_span, steps_covered }

pub type Timeline {
  pub readonly now: Size = 0,  // This is the step at which a call last started or finished.
  pub readonly skipped: ProofOnly<List<Span>> = proof_only([]),
}
  claim every span in @skipped { span.end <= @now }

// Counts the steps before `until` that lie inside at least one skipped call.
pub spec fn Timeline.covered_before(self, until: Int, scope: Scope) -> Int {
  steps_covered(@skipped, until, scope)
}

pub spec fn Timeline.covered(self, scope: Scope) -> Int { @covered_before(@now, scope) }

pub fn Timeline.new() -> Timeline {
  claim result.now == 0 and result.skipped.is_empty()

  Timeline {}
}

pub inline fn Timeline.advance_to(edit self, step: Size) {
  require step >= @now
  claim @now == step and @skipped == old @skipped
  claim every scope: Scope { @covered(scope) == (old self).covered(scope) }

  prove every scope: Scope { @covered_before(step, scope) == @covered(scope) } by {
    later_steps_add_nothing(@skipped, @now, step, scope)
  }

  @now = step
}

// Notes that the call which has just finished would be skipped. This does nothing at run time.
pub inline fn Timeline.skip(edit self, function: Size, start: Size) {
  spec span = Span { function, start, end: old @now }
  claim @now == old @now and @skipped == old @skipped + [span]

  // It covers all of its own steps, and changes nothing before them.
  claim every until in 0..@now + 1 {
    every scope: Scope {
      @covered_before(until, scope)
        == if span.is_in(scope) and until > start {
          (old self).covered_before(start, scope) + until - start
        } else {
          (old self).covered_before(until, scope)
        }
    }
  } by {
    one_more_span(old @skipped, span, until, scope)
  }

  @skipped = proof_only(@skipped + [span])
}
