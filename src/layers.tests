type Key = Size where it <= 3
type Step = open | add(Key, u8) | clear_top | fold(Key) | fold_all

// It depends on the order of its arguments, so that a swap would show.
fn combine(earlier: u32, later: u32) -> u32 { earlier *% 31 +% later }

test "it agrees with a stack of Maps, and holds nothing more" (steps: List<Step>) {
  var layers = Layers.new(u32(0)), model: List<Map<Int, u32>> = [Map()]
  for step in [Step.open, :open].list() + steps + [:fold_all, :fold_all] {
    match step {
      :open => {
        layers.open()
        model.push(Map())
      }
      :add(key, amount) => {
        layers.get_or_insert(key, 7) += amount
        model[model.size - 1].get_or_insert(key, 7) += amount
      }
      :clear_top => {
        layers.clear_top()
        model[model.size - 1].clear()
      }
      :fold(_) | :fold_all => if model.size > 1 {
        limit = if step is :fold(key) { key } else { 4 }
        layers.fold(limit, combine)
        top = model.remove(model.size - 1)
        edit beneath = model[model.size - 1]
        for key, value in top {
          if key >= limit { continue }
          beneath[key] = if beneath.get(key) is some(had) { combine(had, value) } else { value }
        }
      }
    }

    expect layers.top().map(entry => (Int(entry.key), entry.value))
      == model[model.size - 1].map((key, value) => (key, value))
    expect layers.entries.size == 1 + model.sum(layer => layer.size)
  }
}
