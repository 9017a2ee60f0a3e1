// What a cache should hold, for the proofs: a plain list, with the least recently used entry first.
// The lemmas tie that to the log that the real one keeps.
import ./use_log { SortedCall, has_inputs, is_last_use, same_inputs }

pub spec fn bytes_of(entries: [SortedCall]) -> Int { entries.sum(entry => 4 * entry.facts.size) }

// The call replaces any entry with its inputs.
pub spec fn with_newest(entries: [SortedCall], call: SortedCall) -> [SortedCall] {
  entries.filter(entry => not same_inputs(entry, call)) + [call]
}

// The least recently used entries are dropped until the rest fit.
pub spec fn fitted(entries: [SortedCall], size: Int) -> [SortedCall] {
  if entries.is_empty() or bytes_of(entries) <= size { entries } else { fitted(entries[1..], size) }
}

// The entries that a stretch of the log stands for.
pub spec fn entries_in(log: [SortedCall], from: Int, end: Int) -> [SortedCall] {
  decreases end - from

  if not 0 <= from < end <= log.size { return [] }
  rest = entries_in(log, from + 1, end)
  if has_inputs(log, from + 1, end, log[from]) { rest } else { [log[from]] + rest }
}

pub spec fn starts_with_an_entry(log: [SortedCall], from: Int, end: Int) -> Bool {
  if 0 <= from < end <= log.size { not has_inputs(log, from + 1, end, log[from]) }
}

pub proof fn superseded_uses_add_nothing(log: [SortedCall], from: Int, to: Int) {
  require 0 <= from <= to <= log.size
  require every at in from..to { has_inputs(log, at + 1, log.size, log[at]) }
  decreases to - from
  claim entries_in(log, from, log.size) == entries_in(log, to, log.size)

  if from < to { superseded_uses_add_nothing(log, from + 1, to) }
}

pub proof fn entries_are_last_uses(log: [SortedCall], from: Int, end: Int, call: SortedCall) {
  require 0 <= from <= end <= log.size
  decreases end - from
  claim entries_in(log, from, end).has(call)
    == any at in from..end { log[at] == call and not has_inputs(log, at + 1, end, call) }

  claim entries_in(log, from, end).any(entry => same_inputs(entry, call))
    == has_inputs(log, from, end, call)

  if from < end { entries_are_last_uses(log, from + 1, end, call) }
}

pub proof fn earlier_states_stay(log: [SortedCall], longer: [SortedCall]) {
  require log.is_prefix_of(longer)
  claim every end in 0..log.size + 1 {
    every from in 0..end + 1 { entries_in(longer, from, end) == entries_in(log, from, end) }
  }
}

pub proof fn one_more_use(log: [SortedCall], from: Int, call: SortedCall, replaced: Size?) {
  require 0 <= from <= log.size, is_last_use(replaced, call, log, log.size)
  decreases log.size - from

  spec had = entries_in(log, from, log.size)
  spec now = entries_in(log + [call], from, log.size + 1)
  claim now == with_newest(had, call)
  claim bytes_of(now)
    == bytes_of(had)
      + 4 * call.facts.size
      - (if replaced is some(at) and at >= from { 4 * log[at].facts.size } else { 0 })

  if from < log.size {
    one_more_use(log, from + 1, call, replaced)
    prove has_inputs(log + [call], from + 1, log.size + 1, log[from])
      == (has_inputs(log, from + 1, log.size, log[from]) or same_inputs(log[from], call))
  }
}

// `kept` has some of the log's first uses, in order, and `moved_to` counts those before each.
pub spec fn is_selection(kept: [SortedCall], log: [SortedCall], moved_to: [Size]) -> Bool {
  0 < moved_to.size <= log.size + 1
    and every later in 0..moved_to.size {
      every at in 0..later + 1 { moved_to[at] <= moved_to[later] <= kept.size }
    }
    and every at in 0..moved_to.size - 1 {
      moved_to[at + 1] == moved_to[at]
        or (moved_to[at + 1] == moved_to[at] + 1 and kept.get(moved_to[at]) == log[at])
    }
}

pub proof fn only_entries_matter(
  log: [SortedCall],
  kept: [SortedCall],
  moved_to: [Size],
  from: Int,
  end: Int,
) {
  require 0 <= from <= end < moved_to.size, is_selection(kept, log, moved_to)
  require every at in from..end {
    moved_to[at + 1] > moved_to[at] or has_inputs(log, at + 1, end, log[at])
  }

  decreases end - from
  claim entries_in(kept, moved_to[from], moved_to[end]) == entries_in(log, from, end)
  claim if starts_with_an_entry(log, from, end) {
    starts_with_an_entry(kept, moved_to[from], moved_to[end])
  }

  if from < end {
    only_entries_matter(log, kept, moved_to, from + 1, end)
    entries_are_last_uses(log, from + 1, end, log[from])
    entries_are_last_uses(kept, moved_to[from + 1], moved_to[end], log[from])
  }
}
