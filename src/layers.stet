// A stack of small maps, one for each call that's under way, where a call's map folds into its
// caller's when it returns.
//
// All the maps are stretches of one list, and a table says where each key's innermost entry is. So
// a lookup takes two reads and no hashing, and a fold works in place.

// `outer` is where the key's next entry toward the bottom of the stack is.
pub data Entry<T> { key: u32, outer: u32, value: T }

// Position 0 has a placeholder, which is below every layer, so 0 can mean that there's no entry.
pub type Layers<T> {
  entries: List<Entry<T>>,
  innermost: List<u32> = [],
  top_start: u32 = 1,
  outer_starts: List<u32> = [],
}

// Starts with one empty layer, which is never closed.
pub fn Layers.new<T: Plain>(placeholder: T) -> Layers<T> {
  Layers { entries: [Entry { key: 0, outer: 0, value: placeholder }] }
}

pub fn Layers.open(edit self) {
  @outer_starts.push(@top_start)
  @top_start = u32(@entries.size)
}

// An entry takes this much if its value takes 8 bytes, as a call's touches and credits do.
const entry_bytes = 16

pub fn Layers.held_bytes(self) -> Int { entry_bytes * @entries.size }

// Returns the top layer's entries, in the order in which their keys first came.
pub fn Layers.top(self) -> [Entry<T>] { @entries[@top_start..] }

// Returns the key's value in the top layer, which is `fresh` if it had none.
pub inline fn Layers.get_or_insert<T: Plain>(edit self, key: Size, fresh: T) -> edit T {
  if key >= @innermost.size { @innermost.grow_to(key + 1, 0) }
  outer = @innermost[key]
  if outer < @top_start {
    @innermost[key] = u32(@entries.size)
    @entries.push(Entry { key: u32(key), outer, value: fresh })
  }

  @entries[@innermost[key]].value
}

pub fn Layers.clear_top(edit self) {
  for entry in @entries[@top_start..] { @innermost[entry.key] = entry.outer }
  @entries.truncate(@top_start)
}

// Closes the top layer. Its keys below `key_limit` pass to the layer beneath, where `merge` takes
// that layer's value and then this one's if both have the key.
pub fn Layers.fold<T: Plain>(edit self, key_limit: Size, merge: fn(T, T) -> T) {
  start = @top_start
  @top_start = @outer_starts.pop() else panic("only a layer that was opened can be folded")
  var end = start
  for at in Int(start)..@entries.size {
    entry = @entries[at]
    if entry.key >= key_limit {
      @innermost[entry.key] = entry.outer
    } else if entry.outer >= @top_start {
      @entries[entry.outer].value = merge(@entries[entry.outer].value, entry.value)
      @innermost[entry.key] = entry.outer
    } else {
      @entries[end] = entry
      @innermost[entry.key] = end
      end += 1
    }
  }

  @entries.truncate(end)
}
