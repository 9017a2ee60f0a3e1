// Judges each call as it returns, and collects what the report needs.
import ./fingerprints
import ./history { History, call_of, latest }
import ./near_misses { NearMisses, Spoiler }
import ./overlook { Overlook }
import ./program { Program }
import ./savings { Savings, Tally }
import ./summary { Listener, Summary }
import ./tournament { Tournament }

pub type Spotter {
  histories: List<History>,  // There's one for each function.
  budget_bytes: Size,
  held_bytes: Int = 0,
  held_by_each: Tournament,
  // These functions' histories were dropped to stay within the budget.
  forgotten: Set<Size> = Set(),
  called_again: Set<Size> = Set(),  // These have finished a call without I/O since being forgotten.
  savings: Savings,
  near_misses: NearMisses,
  overlook: Overlook?,  // It's none unless some variables are overlooked.
}
  claim @held_bytes == @histories.sum(history => history.held_bytes())
  claim every function in @called_again { @forgotten.has(function) }
  claim every function, history in @histories {
    if @forgotten.has(function) { history.calls.is_empty() or @called_again.has(function) }
  }

// Whether the report would warn that this function may have more repeats and near misses.
spec fn Spotter.warns_of(self, function: Size) -> Bool { @called_again.has(function) }

pub data Findings {
  tallies: List<Tally>,
  spoilers: List<Spoiler>,
  warned_of: List<Size>,        // These functions were forgotten, and then called again.
  has_more_spoilers: Bool,      // Some were left out to stay within the budget.
  saved_by_overlooking: Size?,  // This is the overall total with the variables overlooked, if any.
}

pub fn Spotter.new(program: Program, budget_bytes: Size, overlooked: [Size] = []) -> Spotter {
  claim every function: Size {
    not result.warns_of(function) and not result.forgotten.has(function)
  }

  count = program.functions.size
  Spotter {
    histories: List.filled(count, History.new()),
    budget_bytes,
    held_by_each: Tournament.new(count),
    savings: Savings.new(count),
    near_misses: NearMisses.new(program.variables, overlooked, budget_bytes),
    overlook: if overlooked.is_empty() { none } else { Overlook.new() },
  }
}

pub Spotter is Listener {
  fn started(edit self, function: Size, step: Size) {
    @savings.start(function, step)
    if edit @overlook is some(overlook) { overlook.start(step) }
  }

  // Overlooking mustn't move a fault, so its few bytes for each call are left out.
  fn stack_bytes(self) -> Int { @savings.stack_bytes() }

  inline fn finished(edit self, summary: Summary) {
    spec call = call_of(summary, fingerprints.of_facts(summary.inputs()))
    spec earlier = (old @histories)[summary.function].calls

    // A call only saves steps if it did no I/O, and an earlier call of its function was just like
    // it.
    claim if @savings.timeline.skipped != old @savings.timeline.skipped {
      not summary.did_io and earlier.has(call)
    }

    claim if not summary.did_io and latest(earlier, call.key) == call {
      @savings.timeline.skipped != old @savings.timeline.skipped
    }

    // A function's history has only its own calls. If they're dropped, that's noted.
    claim every function, history in @histories {
      had = (old @histories)[function].calls
      history.calls
          == (if function == summary.function and not summary.did_io { had + [call] } else { had })
        or (history.calls.is_empty() and @forgotten.has(function))
    }

    claim every function in old @forgotten { @forgotten.has(function) }
    claim every function, history in @histories {
      if @forgotten.has(function) and not (old @forgotten).has(function) {
        history.calls.is_empty()
      }
    }

    // The warning is for just the functions that have finished a call without I/O since then. Any
    // other function's calls were each judged against all of its earlier ones.
    claim every function: Size {
      @warns_of(function)
        == ((old self).warns_of(function)
          or (function == summary.function
            and not summary.did_io
            and (old @forgotten).has(function)))
    }

    claim @held_bytes <= @budget_bytes and @budget_bytes == old @budget_bytes

    edit history = @histories[summary.function]
    held_before = history.held_bytes()
    var verdict = history.record(summary, fingerprints.of_facts(summary.inputs()))
    var is_overlooked = false
    if verdict is :new(own) | :reordered(own) {
      if @forgotten.has(summary.function) { @called_again.add(summary.function) }
      evidence = @near_misses.check(summary, own, is_new: verdict is :new(_), edit history)
      if evidence.shows_leak { verdict = :leak }
      is_overlooked = evidence.is_overlooked
    }

    @held_bytes += history.held_bytes() - held_before
    @held_by_each.set(summary.function, history.held_bytes())
    @savings.finish(summary, verdict)
    if edit @overlook is some(overlook) {
      overlook.finish(summary.function, summary.steps, is_repeat: verdict is :repeat, is_overlooked)
    }

    while @held_bytes > @budget_bytes { @forget_largest() }
  }
}

// The function that holds the most is usually one that seldom repeats, so it loses the least, and
// it can't crowd out the others.
fn Spotter.forget_largest(edit self) {
  proved require @held_bytes > @budget_bytes

  largest = @held_by_each.find_largest()
  @held_bytes -= replace(edit @histories[largest], History.new()).held_bytes()
  @held_by_each.set(largest, 0)
  @forgotten.add(largest)
}

pub fn Spotter.into_findings(take self) -> Findings {
  // The overall total is the steps that lie inside at least one repeat.
  claim result.total_steps_saved() == @savings.timeline.covered(:all)
  claim every function: Size { result.warned_of.has(function) == @warns_of(function) }

  Findings {
    tallies: @savings.into_tallies(),
    spoilers: @near_misses.list(),
    warned_of: @forgotten.keys().filter(function => @called_again.has(function)),
    has_more_spoilers: @near_misses.has_left_out,
    saved_by_overlooking: @overlook?.skipped_steps,
  }
}

pub fn Findings.total_steps_saved(self) -> Int { @tallies.sum(tally => tally.steps_in_total) }
