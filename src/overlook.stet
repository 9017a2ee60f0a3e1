// Works out what remembering results would skip if some variables spoiled nothing.
//
// That's the repeats, and the calls that NearMisses.check finds to be overlooked. Such calls can
// lie inside each other, so a skipped call's steps replace all that was counted in it.
import ./coverage { Span }
import ./timeline { Timeline }

// `skipped_steps` is what the figure was when the call started.
data Start { step: Size, skipped_steps: Size }

pub type Overlook {
  starts: List<Start> = [],  // Each call under way has one.
  pub readonly skipped_steps: Size = 0,
  timeline: Timeline = Timeline.new(),  // It skips the repeats and the overlooked calls.
}
  // No step is saved twice: the figure is the steps that lie inside at least one skipped call.
  claim @skipped_steps == @timeline.covered(:all)
  // It never promises to skip more steps than have run.
  claim @skipped_steps <= @timeline.now
  claim every start in @starts {
    start.skipped_steps <= start.step <= @timeline.now
      and start.skipped_steps == @timeline.covered_before(start.step, :all)
  }
  claim every inner in 0..@starts.size {
    every outer in 0..inner { @starts[outer].step <= @starts[inner].step }
  }

pub fn Overlook.new() -> Overlook {
  claim result.timeline.skipped.is_empty()

  Overlook {}
}

pub fn Overlook.start(edit self, step: Size) {
  claim @timeline.skipped == old @timeline.skipped
  claim @starts == old @starts + [Start { step, skipped_steps: @skipped_steps }]

  @timeline.advance_to(step)
  @starts.push(Start { step, skipped_steps: @skipped_steps })
}

pub fn Overlook.finish(
  edit self,
  function: Size,
  steps: Size,
  is_repeat: Bool,
  is_overlooked: Bool,
) {
  spec first_step = (old @starts).last()?.step else 0
  spec call = Span { function, start: first_step, end: first_step + steps }

  // It skips the repeats and the overlooked calls, and no others.
  claim @timeline.skipped
    == if is_repeat or is_overlooked {
      old @timeline.skipped + [call]
    } else {
      old @timeline.skipped
    }

  claim @starts == (old @starts)[..old @starts.size - 1]

  start = @starts.pop() else panic("a call starts before it finishes")
  @timeline.advance_to(start.step + steps)
  if is_repeat or is_overlooked {
    @skipped_steps = start.skipped_steps + steps
    @timeline.skip(function, start.step)
  }
}
