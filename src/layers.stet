// A stack of small maps, one for each call that's under way, where a call's map folds into its
// caller's when it returns.
//
// All the maps are stretches of one list, and a table says where each key's innermost entry is. So
// a lookup takes two reads and no hashing, and a fold works in place.

// `outer` is where the key's next entry toward the bottom of the stack is.
pub data Entry<T> { key: u32, outer: u32, value: T }

// Position 0 has a placeholder, which is below every layer, so 0 can mean that there's no entry.
pub type Layers<T> {
  entries: List<Entry<T>>,
  innermost: List<u32> = [],
  top_start: u32 = 1,
  outer_starts: List<u32> = [],

  // These are what `innermost` held as each layer was opened.
  outer_tables: ProofOnly<List<List<u32>>> = proof_only([]),
}
  claim @outer_tables.size == @outer_starts.size
  claim every start in @outer_starts { start <= @top_start }
  claim every level in 0..@depth() + 1 {
    is_layer(@entries, @start(level), @start(level + 1), @table(level), @table(level - 1))
  }

// The top layer's level, where the bottom one's is 0.
pub spec fn Layers.depth(self) -> Int { @outer_starts.size }

// The layers as plain maps.
pub spec fn Layers.get(self, level: Int, key: Int) -> T? {
  at = position(@table(level), key)
  if @start(level) <= at < @entries.size { @entries[at].value } else { none }
}

spec fn Layers.start(self, level: Int) -> Int {
  if level > @depth() { @entries.size } else { Int(@outer_starts.get(level) else @top_start) }
}

// What `innermost` would hold if this layer were the top one.
spec fn Layers.table(self, level: Int) -> [u32] {
  if level < 0 { [] } else { @outer_tables.get(level) else @innermost }
}

spec fn position(table: [u32], key: Int) -> Int { Int(table.get(key) else 0) }

// A layer's table leads to each of its entries, and for other keys is the same as the one beneath.
spec fn is_layer<T>(
  entries: [Entry<T>],
  start: Int,
  end: Int,
  table: [u32],
  beneath: [u32],
) -> Bool {
  1 <= start <= end <= entries.size
    and every at in start..end {
      position(table, entries[at].key) == at
        and position(beneath, entries[at].key) == entries[at].outer
    }
    and every key: Size {
      at = position(table, key)
      position(beneath, key) < start
        and if at >= start {
          at < end and entries[at].key == key
        } else {
          at == position(beneath, key)
        }
    }
}

// Starts with one empty layer, which is never closed.
pub fn Layers.new<T: Plain>(placeholder: T) -> Layers<T> {
  claim result.depth() == 0 and every key: Size { result.get(0, key) is none }

  Layers { entries: [Entry { key: 0, outer: 0, value: placeholder }] }
}

pub fn Layers.open(edit self) {
  claim @depth() == (old self).depth() + 1
  claim every level in 0..@depth() + 1 {
    every key: Size {
      identical(@get(level, key), if level == @depth() { none } else { (old self).get(level, key) })
    }
  }

  @outer_tables = proof_only(@outer_tables + [@innermost])
  @outer_starts.push(@top_start)
  @top_start = u32(@entries.size)
}

// An entry takes this much if its value takes 8 bytes, as a call's touches and credits do.
const entry_bytes = 16

pub fn Layers.held_bytes(self) -> Int { entry_bytes * @entries.size }

// Returns the top layer's entries, in the order in which their keys first came.
pub fn Layers.top(self) -> [Entry<T>] {
  claim every entry in result { identical(@get(@depth(), entry.key), entry.value) }
  claim every key: Size {
    if @get(@depth(), key) is not none {
      any entry in result { entry.key == key }
    }
  }

  @entries[@top_start..]
}

pub fn Layers.get_top<T: Plain>(self, key: Size) -> T? {
  claim identical(result, @get(@depth(), key))

  at = try @innermost.get(key)
  if at >= @top_start { @entries[at].value } else { none }
}

// Returns the key's value in the top layer, which is `fresh` if it had none.
pub inline fn Layers.get_or_insert<T: Plain>(edit self, key: Size, fresh: T) -> edit T {
  if key >= @innermost.size { @innermost.grow_to(key + 1, 0) }
  outer = @innermost[key]
  if outer < @top_start {
    @innermost[key] = u32(@entries.size)
    @entries.push(Entry { key: u32(key), outer, value: fresh })
  }

  @entries[@innermost[key]].value
}

// Changes the key's value in the top layer, starting from `fresh` if it had none.
pub inline fn Layers.update<T: Plain>(edit self, key: Size, fresh: T, change: fn(T) -> T) {
  claim @depth() == (old self).depth()
  claim identical(@get(@depth(), key), change((old self).get(@depth(), key) else fresh))
  claim every level in 0..@depth() + 1 {
    every other: Size {
      (level == @depth() and other == key)
        or identical(@get(level, other), (old self).get(level, other))
    }
  }

  edit value = @get_or_insert(key, fresh)
  value = change(value)
}

pub fn Layers.clear_top(edit self) {
  claim @depth() == (old self).depth()
  claim every level in 0..@depth() + 1 {
    every key: Size {
      identical(@get(level, key), if level == @depth() { none } else { (old self).get(level, key) })
    }
  }

  for done, entry in @entries[@top_start..] {
    invariant every key: Size {
      at = position(old @innermost, key)
      position(@innermost, key)
        == if @top_start <= at < @top_start + done { Int(@entries[at].outer) } else { at }
    }

    @innermost[entry.key] = entry.outer
  }

  @entries.truncate(@top_start)
}

// Closes the top layer. Its keys below `key_limit` pass to the layer beneath, where `merge` takes
// that layer's value and then this one's if both have the key.
pub fn Layers.fold<T: Plain>(edit self, key_limit: Size, merge: fn(T, T) -> T) {
  claim @depth() == (old self).depth() - 1
  claim every level in 0..@depth() {
    every key: Size { identical(@get(level, key), (old self).get(level, key)) }
  }

  claim every key: Size {
    beneath = (old self).get(@depth(), key)
    if key < key_limit and (old self).get(@depth() + 1, key) is some(passed) {
      identical(@get(@depth(), key), if beneath is some(had) { merge(had, passed) } else { passed })
    } else {
      identical(@get(@depth(), key), beneath)
    }
  }

  spec was = @entries
  spec closing = @innermost
  spec beneath = @table(@depth() - 1)
  start = @top_start
  @top_start = @outer_starts.pop() else panic("only a layer that was opened can be folded")
  @outer_tables = proof_only(@outer_tables[..@outer_starts.size])
  prove is_layer(was, start, was.size, closing, beneath)
  prove is_layer(was, @top_start, start, beneath, (old self).table(@outer_starts.size - 1))
  var end = start
  for at in Int(start)..@entries.size {
    // The entries before `at` have been dropped, merged into the layer beneath, or moved down to
    // lie before `end`.
    invariant start <= end <= at and @entries.size == was.size
    invariant every i in 0..was.size {
      if i < @top_start or i >= at { identical(@entries[i], was[i]) }
    }

    invariant every i in @top_start..start {
      @entries[i].key == was[i].key and @entries[i].outer == was[i].outer
    }

    invariant every i in @top_start..start {
      from = position(closing, was[i].key)
      if start <= from < at and was[i].key < key_limit {
        identical(@entries[i].value, merge(was[i].value, was[from].value))
      } else {
        identical(@entries[i].value, was[i].value)
      }
    }

    invariant every i in start..end { position(@innermost, @entries[i].key) == i }
    invariant every key: Size {
      (from, to) = (position(closing, key), position(@innermost, key))
      if not start <= from < at {
        to == from
      } else if key >= key_limit or position(beneath, key) >= @top_start {
        to == position(beneath, key)
      } else {
        start <= to < end and identical(@entries[to], was[from])
      }
    }

    entry = @entries[at]
    if entry.key >= key_limit {
      @innermost[entry.key] = entry.outer
    } else if entry.outer >= @top_start {
      @entries[entry.outer].value = merge(@entries[entry.outer].value, entry.value)
      @innermost[entry.key] = entry.outer
    } else {
      @entries[end] = entry
      @innermost[entry.key] = end
      end += 1
    }
  }

  @entries.truncate(end)
}
