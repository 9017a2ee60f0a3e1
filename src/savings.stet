// Adds up repeated work without counting a step twice.
//
// A call is only known to be a repeat once it returns, and by then the repeats inside it have been
// counted. Had it been remembered they would never have run, so its steps replace theirs.
import ./coverage { Span }
import ./history { Verdict }
import ./layers { Layers }
import ./summary { Summary }
import ./timeline { Timeline }

// A cache has to load and then compare or store each input and result, on a hit or a miss.
pub const steps_per_value = 2
pub const bytes_per_value = 4

// What would change if this function alone were remembered.
pub data Estimate { skipped_steps: Size = 0, lookup_steps: Size = 0 }

pub fn Estimate.net_steps(self) -> Int { @skipped_steps - @lookup_steps }

pub data Tally {
  calls: Size = 0,
  repeats: Size = 0,
  io_calls: Size = 0,
  leaking_calls: Size = 0,
  cache_bytes: Size = 0,
  alone: Estimate = Estimate {},
  steps_in_total: Size = 0,  // These are its repeats' steps that were inside no other repeat.
}

// `estimate` is what the function's was when the call started.
data Start { function: Size, step: Size, estimate: Estimate }

pub type Savings {
  pub readonly tallies: List<Tally>,
  starts: List<Start> = [],  // Each call under way has one.
  credits: Layers<Int> = Layers.new(Int(0)),  // Each has the steps saved inside it, by function.
  pub readonly timeline: Timeline = Timeline.new(),  // It skips the repeats.
}
  claim @credits.depth() == @starts.size
  claim every inner in 0..@starts.size + 2 {
    every outer in 0..inner { @first_step(outer) <= @first_step(inner) }
  }
  // Each layer of credits has the covered steps from its call's start to the next one's.
  claim every level in 0..@starts.size + 1 {
    credited(@credits, level, @tallies.size)
      == @timeline.covered_before(@first_step(level + 1), :all)
        - @timeline.covered_before(@first_step(level), :all)
  }
  claim every function, tally in @tallies {
    tally.alone.skipped_steps == @timeline.covered(:only(function))
  }
  claim every start in @starts {
    start.estimate.skipped_steps == @timeline.covered_before(start.step, :only(start.function))
  }

// Where the steps of a layer of credits begin. Past the top layer, this is where they all end.
spec fn Savings.first_step(self, level: Int) -> Int {
  if level == 0 { 0 } else { @starts.get(level - 1)?.step else @timeline.now }
}

spec fn credited(credits: Layers<Int>, level: Int, function_count: Int) -> Int {
  range_list(0, function_count).sum(function => credits.get(level, function) else 0)
}

pub fn Savings.new(function_count: Size) -> Savings {
  claim result.timeline.skipped.is_empty()

  Savings { tallies: List.filled(function_count, Tally {}) }
}

pub fn Savings.stack_bytes(self) -> Int { @credits.held_bytes() }

pub fn Savings.start(edit self, function: Size, step: Size) {
  claim @timeline.skipped == old @timeline.skipped and @first_step(@starts.size) == step
  claim @starts.size == old @starts.size + 1 and (old @starts).is_prefix_of(@starts)

  @timeline.advance_to(step)
  @starts.push(Start { function, step, estimate: @tallies[function].alone })
  @credits.open()
}

pub fn Savings.finish(edit self, summary: Summary, verdict: Verdict) {
  spec first_step = (old self).first_step(old @starts.size)
  spec span = Span {
    function: summary.function,
    start: first_step,
    end: first_step + summary.steps,
  }

  claim @timeline.skipped
    == if verdict is :repeat { old @timeline.skipped + [span] } else { old @timeline.skipped }
  claim @starts.size == old @starts.size - 1 and @starts.is_prefix_of(old @starts)

  start = @starts.last() else panic("a call starts before it finishes")
  if start.function != summary.function { panic("the innermost call finishes first") }
  @timeline.advance_to(start.step + summary.steps)
  @tallies[summary.function].count(summary, verdict, start.estimate)
  if verdict is :repeat {
    replace_credits(edit @credits, summary.function, summary.steps, @tallies.size)
    @timeline.skip(summary.function, start.step)
  }

  @close_call()
}

inline fn replace_credits(
  edit credits: Layers<Int>,
  function: Size,
  steps: Size,
  function_count: Size,
) {
  require function < function_count
  claim credits.depth() == (old credits).depth()
  claim every level in 0..credits.depth() + 1 {
    credited(credits, level, function_count)
      == if level == credits.depth() { steps } else { credited(old credits, level, function_count) }
  }

  credits.clear_top()
  credits.update(function, 0, _ => steps)
  proof sum_differs_at(
    range_list(0, function_count),
    function,
    each => credits.get(credits.depth(), each) else 0,
    _ => 0,
  )
}

fn Tally.count(edit self, summary: Summary, verdict: Verdict, at_start: Estimate) {
  // A repeat saves its own steps, whatever was counted while it ran. No other call saves any.
  claim @alone.skipped_steps
    == if verdict is :repeat {
      at_start.skipped_steps + summary.steps
    } else {
      old @alone.skipped_steps
    }

  claim @repeats == old @repeats + Int(verdict is :repeat)

  // The advice rests on these.
  claim @calls == old @calls + 1
    and @io_calls == old @io_calls + Int(verdict is :did_io | :leak_with_io)
  claim @leaking_calls == old @leaking_calls + Int(verdict is :leak | :leak_with_io)

  @calls += 1
  match verdict {
    :did_io => @io_calls += 1
    :leak_with_io => {
      @io_calls += 1
      @leaking_calls += 1
    }
    :new(_) | :reordered(_) => @cache_bytes += bytes_per_value * summary.facts.size
    :leak => @leaking_calls += 1
    :repeat => {
      @repeats += 1
      @alone = Estimate { ..at_start, skipped_steps: at_start.skipped_steps + summary.steps }
    }
  }

  @alone.lookup_steps += steps_per_value * summary.facts.size
}

// Passes the innermost call's credits to its caller.
fn Savings.close_call(edit self) {
  claim @timeline == old @timeline and @tallies == old @tallies
  claim @starts.size == old @starts.size - 1

  _ = @starts.pop()
  @credits.fold(@tallies.size, (a, b) => a + b)
}

// Returns each function's tally. A call that never returned isn't counted, but those inside it are.
pub fn Savings.into_tallies(take self) -> List<Tally> {
  // No step is saved twice, and none is left out, in the total or in a function's own figure.
  claim result.sum(tally => tally.steps_in_total) == @timeline.covered(:all)
  claim every function, tally in result {
    tally.alone.skipped_steps == @timeline.covered(:only(function))
  }

  // It never promises to skip more steps than have run.
  claim result.sum(tally => tally.steps_in_total) <= @timeline.now

  var savings = take self
  while not savings.starts.is_empty() { savings.close_call() }

  tallies = List.filled_by(savings.tallies.size, function => {
    Tally { ..savings.tallies[function], steps_in_total: savings.credits.get_top(function) else 0 }
  })

  prove credited(savings.credits, 0, tallies.size) == savings.timeline.covered(:all)
  tallies
}

pub table Advice | text: Str {
  remember       | "remember"
  too_cheap      | "too little to gain"
  no_repeats     | "no repeats"
  does_io        | "never: does I/O"
  leaks          | "never: depends on a scratch address"
}

pub fn Tally.advice(self) -> Advice {
  // It recommends just the caches that would be hit, be right and cost less than they save.
  claim (result is :remember)
    == (@repeats > 0
      and @io_calls != @calls
      and @leaking_calls == 0
      and @alone.skipped_steps > @alone.lookup_steps)

  if @leaking_calls > 0 { return :leaks }
  if @io_calls == @calls { return :does_io }
  if @repeats == 0 { return :no_repeats }
  if @alone.net_steps() > 0 { :remember } else { :too_cheap }
}
