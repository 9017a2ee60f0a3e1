// Slow, plain caches that use none of the real code's logic. They know the whole run beforehand, so
// they decide each hit as its call starts, never see the calls inside it and undo nothing.
import ./call_cache { Figures }
import ./model { Record, Run }

// The least recently used entry is the first.
type PlainCache {
  function: Int,
  size: Int,
  entries: List<Record> = [],
  figures: Figures = Figures {},
}

// Takes each function with its cache's size.
pub fn try_caches(run: Run, sizes: [(Int, Int)]) -> List<Figures> {
  var caches = sizes.map(((function, size)) => PlainCache { function, size })
  make_calls(edit caches, run.finished.sorted_by(call => call.started_at))
  caches.map(cache => cache.figures)
}

pub fn steps_with(run: Run, sizes: [(Int, Int)]) -> Int {
  rows = try_caches(run, sizes)
  run.steps - rows.sum(row => row.skipped_steps) + rows.sum(row => row.lookup_steps)
}

// Each call is followed by those inside it.
fn make_calls(edit caches: List<PlainCache>, calls: [Record]) {
  var at = 0
  while at < calls.size {
    end = at + 1 + calls.count(other => calls[at].contains(other))
    make_call(edit caches, calls[at], calls[at + 1..end])
    at = end
  }
}

fn make_call(edit caches: List<PlainCache>, call: Record, inside: [Record]) {
  own = caches.find_where(cache => cache.function == call.function)
  if own is some(at) and caches[at].look_up(call) { return }
  make_calls(edit caches, inside)
  if own is some(at) and not call.did_io { caches[at].store(call) }
}

fn have_same_inputs(a: Record, b: Record) -> Bool {
  (a.arguments, a.reads) == (b.arguments, b.reads)
}

fn PlainCache.look_up(edit self, call: Record) -> Bool {
  @figures.lookups += 1
  @figures.lookup_steps += 2 * call.value_count()
  at = @entries.find_where(entry => have_same_inputs(entry, call)) else return false
  held = @entries[at]
  if call.did_io
      or (held.writes, held.returned, held.steps) != (call.writes, call.returned, call.steps) {
    @figures.has_leak = true
    return false
  }

  used = @entries.remove(at)
  @entries.push(used)
  @figures.hits += 1
  @figures.skipped_steps += call.steps
  true
}

fn PlainCache.held_bytes(self) -> Int { 4 * @entries.sum(entry => entry.value_count()) }

fn PlainCache.store(edit self, call: Record) {
  if 4 * call.value_count() > @size { return }
  @entries.retain(entry => not have_same_inputs(entry, call))
  while @held_bytes() + 4 * call.value_count() > @size {
    _ = @entries.remove(0)
    @figures.dropped += 1
  }

  @entries.push(call)
  @figures.peak_bytes = max(@figures.peak_bytes, @held_bytes())
}
