// Works out what one set of caches would do in a run.
//
// A call is only known to be a hit once it returns. So the calls inside it use the caches as if it
// were a miss, and that's undone if it wasn't.
import ./call_cache { Cache, Figures }
import ./choices { CacheSize }
import ./use_log { Call }

pub data Plan { function: Size, size: CacheSize }

// A call that's under way. `position` says which cache is its function's.
data Start { position: Size, step: Size }

pub type Trial {
  functions: List<Size>,
  caches: List<Cache>,
  sharers: Size,  // This many trials have a cache for each function.
  starts: List<Start> = [],
  pub readonly stack_bytes: Int = 0,
}

pub fn Trial.new(plans: [Plan], sharers: Size) -> Trial {
  Trial {
    functions: plans.map(plan => plan.function),
    caches: plans.map(plan => Cache.new(plan.size)),
    sharers,
  }
}

pub fn Trial.start(edit self, function: Size, step: Size) {
  position = @functions.find(function) else return
  @starts.push(Start { position, step })
}

pub fn Trial.finish(edit self, function: Size, call: Frozen<Call>) {
  if not @functions.has(function) { return }
  start = @starts.pop() else panic("a call starts before it finishes")
  level = @starts.size
  is_hit = @caches[start.position].look_up(call, level)
  for edit cache in @caches {
    if is_hit { cache.undo(level) } else { cache.keep(level) }
  }

  if @caches[start.position].needs_compaction() {
    @compact(start.position, start.step + call.steps)
  }
}

fn Trial.compact(edit self, position: Size, now: Size) {
  // A call that has outlasted all that its cache held will never be undone, so the other caches can
  // forget how they were when it started. Its own cache still has to tell whether it's unsafe.
  for level, start in reverse @starts {
    may_hit = @caches[start.position].may_hit(level, now - start.step)
    if start.position != position and not may_hit { @caches[position].forget(level) }
  }

  @caches[position].compact(@sharers)
  @stack_bytes = @caches.sum(cache => cache.stack_bytes)
}

// A call that never returned isn't counted, but those inside it are.
pub fn Trial.figures(self) -> List<Figures> { @caches.map(cache => cache.figures()) }

pub fn Trial.net_saving(self) -> Int {
  @figures().sum(figures => figures.skipped_steps - figures.lookup_steps)
}
