// Adds up repeated work without counting a step twice.
//
// A call is only known to be a repeat once it returns, and by then the repeats inside it have been
// counted. Had it been remembered they would never have run, so its steps replace theirs.
import ./history { Verdict }
import ./layers { Layers }
import ./summary { Summary }

// A cache has to load and then compare or store each input and result, on a hit or a miss.
const steps_per_value = 2
const bytes_per_value = 4

// What would change if this function alone were remembered.
pub data Estimate { skipped_steps: Size = 0, lookup_steps: Size = 0 }

pub fn Estimate.net_steps(self) -> Int { @skipped_steps - @lookup_steps }

pub data Tally {
  calls: Size = 0,
  repeats: Size = 0,
  io_calls: Size = 0,
  unsteady_calls: Size = 0,
  cache_bytes: Size = 0,
  alone: Estimate = Estimate {},
  steps_in_total: Size = 0,  // These are its repeats' steps that were inside no other repeat.
}

pub type Savings {
  tallies: List<Tally>,
  estimates_at_start: List<Estimate> = [],    // Each call under way has its function's.
  credits: Layers<Int> = Layers.new(Int(0)),  // Each has the steps saved inside it, by function.
}

pub fn Savings.new(function_count: Size) -> Savings {
  Savings { tallies: List.filled(function_count, Tally {}) }
}

pub fn Savings.stack_bytes(self) -> Int { @credits.held_bytes() }

pub fn Savings.start(edit self, function: Size) {
  @estimates_at_start.push(@tallies[function].alone)
  @credits.open()
}

pub fn Savings.finish(edit self, summary: Summary, verdict: Verdict) {
  at_start = @estimates_at_start.pop() else panic("a call starts before it finishes")
  @tallies[summary.function].count(summary, verdict, at_start)
  if verdict is :repeat {
    @credits.clear_top()
    @credits.get_or_insert(summary.function, 0) += summary.steps
  }

  @fold_credits()
}

fn Tally.count(edit self, summary: Summary, verdict: Verdict, at_start: Estimate) {
  // A repeat saves its own steps, whatever was counted while it ran. No other call saves any.
  claim @alone.skipped_steps
    == if verdict is :repeat {
      at_start.skipped_steps + summary.steps
    } else {
      old @alone.skipped_steps
    }

  claim @repeats == old @repeats + Int(verdict is :repeat)

  @calls += 1
  match verdict {
    :did_io => @io_calls += 1
    :first => @cache_bytes += bytes_per_value * summary.facts.size
    :unsteady => @unsteady_calls += 1
    :repeat => {
      @repeats += 1
      @alone = Estimate { ..at_start, skipped_steps: at_start.skipped_steps + summary.steps }
    }
  }

  @alone.lookup_steps += steps_per_value * summary.facts.size
}

fn Savings.fold_credits(edit self) { @credits.fold(@tallies.size, (a, b) => a + b) }

// Returns each function's tally. A call that never returned isn't counted, but those inside it are.
pub fn Savings.into_tallies(take self) -> List<Tally> {
  var savings = take self
  while savings.estimates_at_start.pop() is not none { savings.fold_credits() }
  for credit in savings.credits.top() { savings.tallies[credit.key].steps_in_total = credit.value }
  savings.tallies
}

pub table Advice | text: Str {
  remember       | "remember"
  too_cheap      | "too little to gain"
  no_repeats     | "no repeats"
  does_io        | "never: does I/O"
  unsteady       | "never: depends on a scratch address"
}

pub fn Tally.advice(self) -> Advice {
  // It recommends just the caches that would be hit, be right and cost less than they save.
  claim (result is :remember)
    == (@repeats > 0
      and @io_calls != @calls
      and @unsteady_calls == 0
      and @alone.skipped_steps > @alone.lookup_steps)

  if @unsteady_calls > 0 { return :unsteady }
  if @io_calls == @calls { return :does_io }
  if @repeats == 0 { return :no_repeats }
  if @alone.net_steps() > 0 { :remember } else { :too_cheap }
}
