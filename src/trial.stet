// Works out what one set of caches would do in a run.
//
// A call is only known to be a hit once it returns. So the calls inside it use the caches as if it
// were a miss, and that's undone if it wasn't.
import ./call_cache { Cache, Figures, View }
import ./choices { CacheSize }
import ./coverage { Span }
import ./timeline { Timeline }
import ./use_log { SortedCall }

pub data Plan { function: Size, size: CacheSize }

// A call that's under way. `position` says which cache is its function's.
data Start { position: Size, step: Size }

pub type Trial {
  functions: List<Size>,
  caches: List<Cache>,
  sharers: Size,  // This many trials have a cache for each function.
  starts: List<Start> = [],
  timeline: Timeline = Timeline.new(),  // It skips the hits.
  pub readonly stack_bytes: Int = 0,

  // For each call under way, this has a copy of every cache as it started.
  copies: ProofOnly<List<List<View>>> = proof_only([]),
}
  claim @functions.size == @caches.size
  claim @copies.size == @starts.size
  claim every cache in @caches {
    every level: Size { level < @starts.size or cache.view_at(level) == cache.view() }
  }
  claim every inner in 0..@starts.size {
    every outer in 0..inner { @starts[outer].step <= @starts[inner].step }
  }
  // A cache only releases its state for another function's call, which can't be a hit.
  claim every level, start in @starts {
    start.position < @caches.size == @copies[level].size
      and start.step <= @timeline.now
      and every position, cache in @caches {
        cache.view_at(level) == @copies[level][position]
          or (position != start.position
            and has_outlasted(@timeline.now - start.step, @copies[level][start.position]))
      }
  }
  // No step is skipped twice: the rows add up to the steps that lie inside at least one hit.
  claim skipped(views(@caches)) == @timeline.covered(:all)
  claim every level, start in @starts {
    skipped(@copies[level]) == @timeline.covered_before(start.step, :all)
  }

spec fn views(caches: [Cache]) -> [View] { caches.map(cache => cache.view()) }

spec fn skipped(views: [View]) -> Int { views.sum(view => view.figures.skipped_steps) }

spec fn has_outlasted(steps: Int, view: View) -> Bool {
  every entry in view.entries { entry.steps < steps }
}

pub fn Trial.new(plans: [Plan], sharers: Size) -> Trial {
  Trial {
    functions: plans.map(plan => plan.function),
    caches: plans.map(plan => Cache.new(plan.size)),
    sharers,
  }
}

pub fn Trial.start(edit self, function: Size, step: Size) {
  claim views(@caches) == views(old @caches) and @timeline.skipped == old @timeline.skipped
  claim @copies
    == if @functions.has(function) { old @copies + [views(@caches)] } else { old @copies }

  position = @functions.find(function) else return
  @timeline.advance_to(step)
  @starts.push(Start { position, step })
  @copies = proof_only(@copies + [views(@caches)])
}

pub fn Trial.finish(edit self, function: Size, call: Frozen<SortedCall>) {
  claim if not @functions.has(function) { identical(self, old self) }
  claim if @functions.has(function) {
    level = old @starts.size - 1
    (start, at_start) = ((old @starts)[level], (old @copies)[level])
    is_hit = not call.did_io and at_start[start.position].entries.has(call.value)
    hit = Span { function, start: start.step, end: start.step + call.steps }

    // The calls inside a hit leave no trace in the other caches, and those inside a miss all stand.
    others = if is_hit { at_start } else { views(old @caches) }
    @copies == (old @copies)[..level]
      and @timeline.skipped
        == (if is_hit { old @timeline.skipped + [hit] } else { old @timeline.skipped })
      and every position, cache in @caches {
        position == start.position or cache.view() == others[position]
      }
  }

  if not @functions.has(function) { return }
  start = @starts.last() else panic("a call starts before it finishes")
  if @functions[start.position] != function { panic("the innermost call finishes first") }
  @timeline.advance_to(start.step + call.steps)
  spec before = views(@caches)
  _ = @starts.pop()
  level = @starts.size
  is_hit = @caches[start.position].look_up(call, level)
  settle(edit @caches, level, is_hit)

  spec had = if is_hit { @copies[level] } else { before }
  prove views(@caches) == had.with_item_at(start.position, @caches[start.position].view())
  prove skipped(views(@caches)) == skipped(had) + (if is_hit { call.steps } else { 0 })
  @copies = proof_only(@copies[..level])
  if is_hit { @timeline.skip(function, start.step) }

  if @caches[start.position].needs_compaction() { @compact(start.position) }
}

fn settle(edit caches: List<Cache>, level: Size, is_hit: Bool) {
  claim caches.size == old caches.size
  claim every position, cache in caches {
    was = (old caches)[position]
    cache.view() == (if is_hit { was.view_at(level) } else { was.view() })
      and cache.is_back_at(level, was)
  }

  for edit cache in caches {
    if is_hit { cache.undo(level) } else { cache.keep(level) }
  }
}

fn Trial.compact(edit self, position: Size) {
  claim views(@caches) == views(old @caches)

  // A call that has outlasted all that its cache held will never be undone, so the other caches can
  // release the states that they had when it started. Its own cache still has to tell whether it
  // leaks.
  for level, start in reverse @starts {
    may_hit = @caches[start.position].may_hit(level, @timeline.now - start.step)
    if start.position != position and not may_hit { @caches[position].release(level) }
  }

  @caches[position].compact(@sharers)
  @stack_bytes = @caches.sum(cache => cache.stack_bytes)
}

// A call that never returned isn't counted, but those inside it are.
pub fn Trial.figures(self) -> List<Figures> {
  claim result.sum(row => row.skipped_steps) == @timeline.covered(:all)

  // It never promises to skip more steps than have run, or shows more than a cache's size.
  claim result.sum(row => row.skipped_steps) <= @timeline.now
  claim result.size == @caches.size
    and every at, row in result { row.peak_bytes <= @caches[at].size }

  @caches.map(cache => cache.figures())
}

pub fn Trial.net_saving(self) -> Int {
  @figures().sum(figures => figures.skipped_steps - figures.lookup_steps)
}
