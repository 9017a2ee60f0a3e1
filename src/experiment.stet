// Runs one trial of a list of caches, and one of that list without each cache, to find what it's
// worth. They all watch the same run, since its input may be a pipe that can't be read again.
import ./call_cache { Figures }
import ./summary { Listener, Summary }
import ./trial { Plan, Trial }
import ./use_log { SortedCall }

pub type Experiment {
  is_named: List<Bool>,  // There's one for each function.
  whole: Trial,
  without_each: List<Trial>,
  finished_calls: Size = 0,
}

pub data Row { figures: Figures, worth: Int }
pub data Outcome { finished_calls: Size, net_saving: Int, rows: List<Row> }

pub fn Experiment.new(plans: [Plan], function_count: Size) -> Experiment {
  Experiment {
    is_named: List.filled_by(
      function_count,
      function => plans.any(plan => plan.function == function),
    ),
    whole: Trial.new(plans, plans.size),
    without_each: plans.map(
      left_out => Trial.new(plans.filter(plan => plan != left_out), plans.size)
    ),
  }
}

pub Experiment is Listener {
  fn started(edit self, function: Size, step: Size) {
    if not @is_named[function] { return }
    @whole.start(function, step)
    for edit other in @without_each { other.start(function, step) }
  }

  fn finished(edit self, summary: Summary) {
    @finished_calls += 1
    if not @is_named[summary.function] { return }
    call = Frozen.of(SortedCall.of(summary))
    @whole.finish(summary.function, call)
    for edit other in @without_each { other.finish(summary.function, call) }
  }

  fn stack_bytes(self) -> Int {
    @whole.stack_bytes + @without_each.sum(other => other.stack_bytes)
  }
}

pub fn Experiment.outcome(self) -> Outcome {
  net_saving = @whole.net_saving()
  figures = @whole.figures()
  rows = List.filled_by(figures.size, at => {
    Row { figures: figures[at], worth: net_saving - @without_each[at].net_saving() }
  })

  Outcome { finished_calls: @finished_calls, net_saving, rows }
}
