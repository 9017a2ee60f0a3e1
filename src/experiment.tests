import random
import ./assembler { assemble }
import ./cache_model { steps_with, try_caches }
import ./machine { Machine, Unwatched }
import ./model {
  Hazard, Sketch, Statement, function_count, leaky_sketch, noisy_sketch, random_sketch,
}
import ./watching { Setup, Watched, watch }

fn try_sketch(sketch: Sketch, sizes: [(Int, Int)]) -> Watched<Experiment> {
  plans = sizes.map(((function, size)) => Plan { function, size })
  watch(sketch.source(), program => Experiment.new(plans, program.functions.size), Setup.of(sketch))
}

// Some of the functions, which may include main, in any order. Most caches hold only a few calls.
fn draw_sizes(seed: u64) -> List<(Int, Int)> {
  var rng = random.new(seed +% 1)
  var functions = List.filled_by(function_count + 1, function => Int(function))
  rng.shuffle(edit functions)
  List.filled_by(1 + rng.below(functions.size), at => {
    (functions[at], 1 + rng.below([20, 60, 1000][rng.below(3)]))
  })
}

fn expect_the_model(sketch: Sketch, sizes: [(Int, Int)]) {
  plain = sketch.run(remembered: [])
  outcome = try_sketch(sketch, sizes).listener.outcome()
  expect outcome.finished_calls == plain.finished.size
  expect outcome.rows.map(row => row.figures) == try_caches(plain, sizes)
  steps = steps_with(plain, sizes)
  expect plain.steps - outcome.net_saving == steps
  for at, row in outcome.rows {
    expect row.worth == steps_with(plain, sizes[..at] + sizes[at + 1..]) - steps
  }
}

test "every figure agrees with plain caches" (seed: u64) {
  expect_the_model(random_sketch(seed, each(Hazard.all)), draw_sizes(seed))
}

test "they also agree when a scratch address leaks" (seed: u64) {
  expect_the_model(each(leaky_sketch(seed), noisy_sketch(seed)), draw_sizes(seed))
}

test "the drawn caches hit, drop entries, show leaks and change each other's worth" {
  rows = List
    .filled_by(60, seed => u64(seed))
    .flat_map(seed => try_sketch(leaky_sketch(seed), draw_sizes(seed)).listener.outcome().rows)
  expect rows.any(row => row.figures.hits > 0 and row.figures.dropped > 0)
  expect rows.any(row => row.figures.has_leak)
  expect rows.any(row => row.worth != row.figures.skipped_steps - row.figures.lookup_steps)
}

const outer = function_count - 1

// The last function makes many calls, though how many depends on its argument. Any that's given a
// depth above 0 may call it back, and then the recursion never ends.
fn long_sketch(seed: u64, may_run_away: Bool) -> Sketch {
  var sketch = leaky_sketch(seed), rng = random.new(seed), calls = List<Statement>()
  for statement in sketch.functions[function_count] {
    if statement is :call(f, levels, value, pointer) and f != outer {
      calls.push(:call(f, if may_run_away { levels } else { :number(0) }, value, pointer))
    }
  }

  sketch.functions[outer] =
    calls + [Statement.return_if_zero(:a)] + calls + [Statement.recurse(outer, :a, :p)]
  sketch.functions[function_count] = List.filled_by(8, _ => {
    Statement.call(outer, :number(rng.below(2)), :number(rng.below(2)), :variables(0))
  })

  sketch
}

fn sizes_with_outer(seed: u64) -> List<(Int, Int)> {
  draw_sizes(seed).filter(each => each.0 != outer) + [(outer, 200)]
}

test "they agree over a long run, in which the logs are compacted many times" (seed: u64) {
  expect_the_model(long_sketch(seed, may_run_away: false), sizes_with_outer(seed))
}

// The model can't check this one, since it has no limit on depth.
test "a runaway recursion stops where it does unwatched" {
  sketch = Sketch { ..long_sketch(11, may_run_away: true), input: [] }
  watched = try_sketch(sketch, sizes_with_outer(11))
  program = assemble(sketch.source())
  var nobody = Unwatched {}
  var unwatched = Machine.start(program, edit nobody)
  unwatched.run(edit nobody, until: sketch.max_steps)
  expect watched.fault?.problem == :too_deep
  expect (watched.fault, watched.steps) == (unwatched.fault, unwatched.steps)
}
