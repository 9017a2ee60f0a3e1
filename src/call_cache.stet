// One function's cache, which can go back to how it was when any call under way started.
//
// Each hit or store adds to a log, and the entries are the latest uses of each set of inputs in the
// log's last stretch. Dropping an entry only moves the start of that stretch. So a few numbers are
// enough to save the whole cache.
//
// A call's `level` is how many calls of named functions were under way when it started.
import ./cache_rules { bytes_of, entries_in, fitted, starts_with_an_entry, with_newest }
import ./cache_rules {
  entries_are_last_uses, earlier_states_stay, one_more_use, only_entries_matter, is_selection,
  superseded_uses_add_nothing,
}
import ./choices { CacheSize }
import ./savings { bytes_per_value, steps_per_value }
import ./use_log { SortedCall, UseLog, has_inputs, same_inputs }

pub data Figures {
  lookups: Size = 0,
  hits: Size = 0,
  skipped_steps: Size = 0,
  lookup_steps: Size = 0,
  dropped: Size = 0,
  peak_bytes: Size = 0,
  has_leak: Bool = false,  // A call had an entry's inputs, and yet wasn't a hit.
}

// The entries are in `oldest..end` of the log. If there are any, the use at `oldest` is one.
data State {
  figures: Figures = Figures {},
  oldest: Size = 0,
  end: Size = 0,
  held_bytes: Size = 0,
  most_steps: Size = 0,  // No entry has ever had more.
}

pub type Cache {
  pub readonly size: CacheSize,
  log: UseLog = UseLog.new(),
  now: State = State {},

  // These are the states as the calls under way started. It's filled in only before a change.
  saved: List<State> = [],
  bytes_until_compaction: Int = 0,

  // This is about how much memory the saved states needed at the last compaction, past the first
  // full one. Only deep nesting can make it large.
  pub readonly stack_bytes: Int = 0,
}
  claim @now.end == @log.calls.size and @now.is_sound(@log.calls, @size)
  claim every state in @saved { state.is_sound(@log.calls, @size) and state.is_before(@now) }
  claim every inner in 0..@saved.size {
    every outer in 0..inner { @saved[outer].is_before(@saved[inner]) }
  }

// No cache exceeds its size.
spec fn State.is_sound(self, log: [SortedCall], size: Int) -> Bool {
  @describes(log) and @held_bytes <= @figures.peak_bytes <= size
}

// Whether its numbers are right for its stretch of the log.
spec fn State.describes(self, log: [SortedCall]) -> Bool {
  entries = entries_in(log, @oldest, @end)
  @oldest <= @end <= log.size
    and starts_with_an_entry(log, @oldest, @end)
    and bytes_of(entries) == @held_bytes
    and every entry in entries { entry.steps <= @most_steps }
}

spec fn State.is_before(self, later: State) -> Bool {
  @oldest <= later.oldest and @end <= later.end
}

// A cache as its user would see it.
pub spec data View { entries: List<SortedCall>, figures: Figures }

spec fn View.is_untouched(self, had: View) -> Bool {
  @entries == had.entries
    and @figures.dropped == had.figures.dropped
    and @figures.peak_bytes == had.figures.peak_bytes
}

spec fn View.has_stored(self, call: SortedCall, had: View, size: Int) -> Bool {
  all = with_newest(had.entries, call)
  @entries == fitted(all, size)
    and @figures.dropped == had.figures.dropped + all.size - @entries.size
    and @figures.peak_bytes == max(had.figures.peak_bytes, bytes_of(@entries))
}

spec fn State.view(self, log: [SortedCall]) -> View {
  View { entries: entries_in(log, @oldest, @end), figures: @figures }
}

pub spec fn Cache.view(self) -> View { @now.view(@log.calls) }

// How it was when the call at this level started. Past the innermost, it's how it is now.
pub spec fn Cache.view_at(self, level: Int) -> View {
  (@saved.get(level) else @now).view(@log.calls)
}

// Whether it has saved just what `earlier` had for the calls outside this level.
pub spec fn Cache.is_back_at(self, level: Int, earlier: Cache) -> Bool {
  @size == earlier.size and every other: Size {
    @view_at(other) == if other < level { earlier.view_at(other) } else { @view() }
  }
}

pub fn Cache.new(size: CacheSize) -> Cache {
  claim result.size == size and result.view() == View { entries: [], figures: Figures {} }
  claim every level: Size { result.view_at(level) == result.view() }

  Cache { size }
}

pub fn Cache.figures(self) -> Figures {
  claim result == @view().figures and bytes_of(@view().entries) <= result.peak_bytes <= @size

  @now.figures
}

fn Cache.state_at(self, level: Size) -> State { @saved.get(level) else @now }

// Whether the call at this level could be a hit, now that it has taken this many steps.
pub fn Cache.may_hit(self, level: Size, steps: Int) -> Bool {
  claim result or every entry in @view_at(level).entries { entry.steps < steps }

  steps <= @state_at(level).most_steps
}

// Takes back all that has happened since the call at this level started.
pub fn Cache.undo(edit self, level: Size) {
  claim @view() == (old self).view_at(level) and @is_back_at(level, old self)

  if level >= @saved.size { return }
  @now = @saved[level]
  @saved.truncate(level)
  @log.truncate(@now.end)
  proof earlier_states_stay(@log.calls, old @log.calls)
}

// Lets it stand instead, unless an outer call is undone.
pub fn Cache.keep(edit self, level: Size) {
  claim @view() == (old self).view() and @is_back_at(level, old self)

  @saved.truncate(level)
}

// Gives up the state of a call that's still under way, so that compaction can free its entries.
pub fn Cache.release(edit self, level: Size) {
  claim @view() == (old self).view() and @size == old @size
  claim every other: Size {
    @view_at(other) == (old self).view_at(if other == level { level + 1 } else { other })
  }

  if level < @saved.size { @saved[level] = @state_at(level + 1) }
}

// Judges a call that has just finished by what the cache held when it started. Returns whether it's
// a hit.
pub fn Cache.look_up(edit self, call: Frozen<SortedCall>, level: Size) -> Bool {
  spec at_start = (old self).view_at(level)
  claim result == (not call.did_io and at_start.entries.has(call.value))
  claim @is_back_at(level, old self)

  // A hit carries on from how the cache was when it started, so the calls inside it leave no trace.
  spec had = if result { at_start } else { (old self).view() }
  claim if call.did_io or 4 * call.facts.size > @size {
    @view().is_untouched(had)
  } else {
    @view().has_stored(call.value, had, @size)
  }

  claim @view().figures.lookups == had.figures.lookups + 1
    and @view().figures.hits == had.figures.hits + Int(result)
  claim @view().figures.lookup_steps == had.figures.lookup_steps + 2 * call.facts.size
  claim @view().figures.skipped_steps
    == had.figures.skipped_steps + (if result { call.steps } else { 0 })
  claim @view().figures.has_leak
    == (had.figures.has_leak
      or (not result and at_start.entries.any(entry => same_inputs(entry, call.value))))

  start = @state_at(level)
  proof entries_are_last_uses(@log.calls, start.oldest, start.end, call.value)
  found = @find(call.value, start)
  is_hit = not call.did_io and found is some(at) and @log.call_at(at).value == call.value
  if is_hit { @undo(level) } else { @keep(level) }
  @saved.grow_to(level, @now)

  @now.figures.lookups += 1
  @now.figures.lookup_steps += steps_per_value * call.facts.size
  if is_hit {
    @now.figures.hits += 1
    @now.figures.skipped_steps += call.steps
  } else if found is not none {
    @now.figures.has_leak = true
  }

  if not call.did_io and entry_bytes(call.value) <= @size { @use(call) }
  is_hit
}

// Finds the entry with the call's inputs.
fn Cache.find(self, call: SortedCall, state: State) -> Size? {
  at = try @log.find(call, state.end)
  if at >= state.oldest { at } else { none }
}

// Makes the call the most recently used entry, in place of any with its inputs.
fn Cache.use(edit self, call: Frozen<SortedCall>) {
  claim @view().has_stored(call.value, (old self).view(), @size)
  claim @now.figures == Figures {
    ..old @now.figures,
    dropped: @now.figures.dropped,
    peak_bytes: @now.figures.peak_bytes,
  }

  claim @saved == old @saved and @is_back_at(@saved.size, old self)

  superseded = @log.push(call)
  proof one_more_use(old @log.calls, @now.oldest, call.value, superseded)
  proof earlier_states_stay(old @log.calls, @log.calls)
  @bytes_until_compaction -= entry_bytes(call.value)
  @now.add_newest(call.value)

  // A superseded use that lies before `oldest` had been dropped already.
  if superseded is some(replaced) and replaced >= @now.oldest { @now.remove(replaced, @log) }
  @now.drop_until_it_fits(@size, @log)
  @now.figures.peak_bytes = max(@now.figures.peak_bytes, @now.held_bytes)
}

// Takes the call that has just been pushed onto the log.
inline fn State.add_newest(edit self, call: SortedCall) {
  @end += 1
  @held_bytes += entry_bytes(call)
  @most_steps = max(@most_steps, call.steps)
}

// Removes the entry at this place in the log, which is either the oldest or has been superseded.
//
// `oldest` always has to be an entry, so if that one goes, it moves on to the next. It jumps over
// the superseded uses between, and doesn't step through them. A hit undoes this move, so the next
// hit's calls would step through them all again, and an exactly full cache would crawl.
inline fn State.remove(edit self, at: Size, log: UseLog) {
  @held_bytes -= entry_bytes(log.call_at(at).value)
  if at == @oldest {
    proof superseded_uses_add_nothing(log.calls, at + 1, log.current_after(at))
    @oldest = log.current_after(at)
  }
}

// Drops the least recently used entries.
inline fn State.drop_until_it_fits(edit self, size: CacheSize, log: UseLog) {
  proved require @end == log.calls.size and @describes(log.calls)

  spec all = entries_in(log.calls, @oldest, @end)
  while @held_bytes > size {
    invariant old @oldest <= @oldest and @describes(log.calls)
    invariant {
      left = entries_in(log.calls, @oldest, @end)
      fitted(left, size) == fitted(all, size)
        and @figures.dropped == old @figures.dropped + all.size - left.size
    }

    @remove(@oldest, log)
    @figures.dropped += 1
  }
}

// This saves a tiny cache from being compacted at every call.
const spare_bytes = 128

pub fn Cache.needs_compaction(self) -> Bool { @bytes_until_compaction < 0 }

// Shortens the log to the uses that are entries now, or were when a call under way started.
// `sharers` is how many caches are given the same calls.
pub fn Cache.compact(edit self, sharers: Size) {
  claim @view() == (old self).view() and @size == old @size
  claim every level: Size { @view_at(level) == (old self).view_at(level) }

  spec log = @log.calls
  var kept = List<Frozen<SortedCall>>(), kept_bytes = 0, level = 0
  var moved_to: List<Size> = [0]
  @stack_bytes = 0
  for at in 0..@now.end {
    invariant moved_to.size == at + 1 and moved_to[at] == kept.size
    invariant is_selection(kept.map(call => call.value), log, moved_to)
    invariant 0 <= level <= @saved.size and every outer in 0..level { @saved[outer].end <= at }
    invariant @now.survives(log, moved_to)
      and every state in @saved { state.survives(log, moved_to) }

    // A use that's an entry in any state is one in the first state that has seen it.
    while @state_at(level).end <= at {
      invariant 0 <= level <= @saved.size and every outer in 0..level { @saved[outer].end <= at }

      level += 1
    }

    state = @state_at(level)
    if at >= state.oldest and not @log.is_superseded(at, state.end) {
      call = @log.call_at(at)
      kept.push(call)
      kept_bytes += entry_bytes(call.value)
      if kept_bytes > 2 * @size { @stack_bytes += call.value.footprint(sharers) }
    }

    moved_to.push(kept.size)
  }

  @log.refill(kept)
  proof only_entries_matter(log, @log.calls, moved_to, @now.oldest, @now.end)
  prove every state in @saved {
    entries_in(@log.calls, moved_to[state.oldest], moved_to[state.end])
        == entries_in(log, state.oldest, state.end)
      and starts_with_an_entry(@log.calls, moved_to[state.oldest], moved_to[state.end])
  } by {
    only_entries_matter(log, @log.calls, moved_to, state.oldest, state.end)
  }

  @saved = @saved.map(state => state.moved(moved_to))
  @now = @now.moved(moved_to)

  // The next compaction waits for as much work as this one took.
  @bytes_until_compaction = kept_bytes + bytes_per_value * @saved.size + spare_bytes
}

// Whether each of its entries so far has been kept.
spec fn State.survives(self, log: [SortedCall], moved_to: [Size]) -> Bool {
  every at, call in log {
    if @oldest <= at < min(@end, moved_to.size - 1) {
      moved_to[at + 1] > moved_to[at] or has_inputs(log, at + 1, @end, call)
    }
  }
}

fn State.moved(self, moved_to: [Size]) -> State {
  State { ..self, oldest: moved_to[@oldest], end: moved_to[@end] }
}

fn entry_bytes(call: SortedCall) -> Int { bytes_per_value * call.facts.size }
