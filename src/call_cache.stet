// One function's cache, which can go back to how it was when any call under way started.
//
// Each hit or store adds to a log, and the entries are the latest uses of each set of inputs in the
// log's last stretch. Dropping an entry only moves the start of that stretch. So a few numbers are
// enough to save the whole cache.
//
// A call's `level` is how many calls of named functions were under way when it started.
import ./choices { CacheSize }
import ./savings { bytes_per_value, steps_per_value }
import ./use_log { Call, UseLog }

pub data Figures {
  lookups: Size = 0,
  hits: Size = 0,
  skipped_steps: Size = 0,
  lookup_steps: Size = 0,
  dropped: Size = 0,
  peak_bytes: Size = 0,
  is_unsafe: Bool = false,
}

// The entries are in `oldest..end` of the log.
data State {
  figures: Figures = Figures {},
  oldest: Size = 0,
  end: Size = 0,
  held_bytes: Size = 0,
  most_steps: Size = 0,  // No entry has ever had more.
}

pub type Cache {
  size: CacheSize,
  log: UseLog = UseLog.new(),
  now: State = State {},

  // These are the states as the calls under way started. It's filled in only before a change.
  saved: List<State> = [],
  bytes_until_compaction: Int = 0,

  // This is about how much memory the saved states needed at the last compaction, past the first
  // full one. Only deep nesting can make it large.
  pub readonly stack_bytes: Int = 0,
}

pub fn Cache.new(size: CacheSize) -> Cache { Cache { size } }

pub fn Cache.figures(self) -> Figures { @now.figures }

fn Cache.state_at(self, level: Size) -> State { @saved.get(level) else @now }

// Whether the call at this level could be a hit, now that it has taken this many steps.
pub fn Cache.may_hit(self, level: Size, steps: Int) -> Bool { steps <= @state_at(level).most_steps }

// Takes back all that has happened since the call at this level started.
pub fn Cache.undo(edit self, level: Size) {
  if level >= @saved.size { return }
  @now = @saved[level]
  @saved.truncate(level)
  @log.truncate(@now.end)
}

// Lets it stand instead, unless an outer call is undone.
pub fn Cache.keep(edit self, level: Size) { @saved.truncate(level) }

// Gives up the state of a call that's still under way, so that compaction can free its entries.
pub fn Cache.forget(edit self, level: Size) {
  if level < @saved.size { @saved[level] = @state_at(level + 1) }
}

// Judges a call that has just finished by what the cache held when it started. Returns whether it's
// a hit.
pub fn Cache.look_up(edit self, call: Frozen<Call>, level: Size) -> Bool {
  found = if call.did_io { none } else { @find(call.value, @state_at(level)) }
  is_hit = found is some(at) and @log.call_at(at).value == call.value
  if is_hit { @undo(level) } else { @keep(level) }
  @saved.grow_to(level, @now)

  @now.figures.lookups += 1
  @now.figures.lookup_steps += steps_per_value * call.facts.size
  if is_hit {
    @now.figures.hits += 1
    @now.figures.skipped_steps += call.steps
  } else if found is not none {
    @now.figures.is_unsafe = true
  }

  if not call.did_io and entry_bytes(call.value) <= @size { @use(call) }
  is_hit
}

// Finds the entry with the call's inputs.
fn Cache.find(self, call: Call, state: State) -> Size? {
  at = try @log.find(call, state.end)
  if at >= state.oldest { at } else { none }
}

// Makes the call the most recently used entry, in place of any with its inputs.
fn Cache.use(edit self, call: Frozen<Call>) {
  if @log.push(call) is some(replaced) and replaced >= @now.oldest {
    @now.held_bytes -= entry_bytes(@log.call_at(replaced).value)
  }

  @bytes_until_compaction -= entry_bytes(call.value)
  @now.end += 1
  @now.most_steps = max(@now.most_steps, call.steps)
  @now.held_bytes += entry_bytes(call.value)
  while @now.held_bytes > @size {
    if not @log.is_superseded(@now.oldest, @now.end) {
      @now.held_bytes -= entry_bytes(@log.call_at(@now.oldest).value)
      @now.figures.dropped += 1
    }

    @now.oldest += 1
  }

  @now.figures.peak_bytes = max(@now.figures.peak_bytes, @now.held_bytes)
}

// This saves a tiny cache from being compacted at every call.
const spare_bytes = 128

pub fn Cache.needs_compaction(self) -> Bool { @bytes_until_compaction < 0 }

// Shortens the log to the uses that are entries now, or were when a call under way started.
// `sharers` is how many caches are given the same calls.
pub fn Cache.compact(edit self, sharers: Size) {
  var kept = List<Frozen<Call>>(), kept_bytes = 0, level = 0
  var moved_to: List<Size> = [0]
  @stack_bytes = 0
  for at in 0..@now.end {
    // A use that's an entry in any state is one in the first state that has seen it.
    while @state_at(level).end <= at { level += 1 }
    state = @state_at(level)
    if at >= state.oldest and not @log.is_superseded(at, state.end) {
      call = @log.call_at(at)
      kept.push(call)
      kept_bytes += entry_bytes(call.value)
      if kept_bytes > 2 * @size { @stack_bytes += call.value.footprint(sharers) }
    }

    moved_to.push(kept.size)
  }

  @log.refill(kept)
  @saved = @saved.map(state => state.moved(moved_to))
  @now = @now.moved(moved_to)

  // The next compaction waits for as much work as this one took.
  @bytes_until_compaction = kept_bytes + bytes_per_value * @saved.size + spare_bytes
}

fn State.moved(self, moved_to: [Size]) -> State {
  State { ..self, oldest: moved_to[@oldest], end: moved_to[@end] }
}

fn entry_bytes(call: Call) -> Int { bytes_per_value * call.facts.size }
