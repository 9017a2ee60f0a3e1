// Works out what remembering results would skip if some variables spoiled nothing.
//
// That's the repeats, and the near misses to which one of those variables made no difference. Such
// calls can lie inside each other, so a skipped call's steps replace all that was counted in it.
import ./inputs { Input }

// `skipped_steps` is what the figure was when the call started.
data Start { step: Size, skipped_steps: Size }

pub type Overlook {
  variables: Set<Size>,
  starts: List<Start> = [],  // Each call under way has one.
  pub readonly skipped_steps: Size = 0,
}

pub fn Overlook.new(variables: [Size]) -> Overlook { Overlook { variables: Set.of(variables) } }

pub fn Overlook.start(edit self, step: Size) {
  @starts.push(Start { step, skipped_steps: @skipped_steps })
}

// `harmless` has the inputs whose rows count this call under `same result`.
pub fn Overlook.finish(edit self, steps: Size, is_repeat: Bool, harmless: [Input]) {
  start = @starts.pop() else panic("a call starts before it finishes")
  if is_repeat or harmless.any(input => input is :variable(index) and @variables.has(index)) {
    @skipped_steps = start.skipped_steps + steps
  }
}
