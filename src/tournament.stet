// Keeps a row of sizes that change, and finds the largest without looking at them all.

// The row is the second half of `nodes`. Each node before it has the larger of its two children,
// which are at twice its position and just after. The root is at 1.
pub type Tournament { nodes: List<Int> }

// The sizes start at 0, and can't be less.
pub fn Tournament.new(count: Size) -> Tournament {
  var leaves = 1
  while leaves < count { leaves *= 2 }
  Tournament { nodes: List.filled(2 * leaves, 0) }
}

pub fn Tournament.set(edit self, position: Size, size: Int) {
  var at = @nodes.size / 2 + position, larger = size
  while at >= 1 and @nodes[at] != larger {
    @nodes[at] = larger
    larger = max(larger, @nodes[at ^ 1])
    at /= 2
  }
}

// Returns the position of the largest size, or of the first if there's a tie.
pub fn Tournament.find_largest(self) -> Size {
  leaves = @nodes.size / 2
  var at = 1
  while at < leaves {
    at = if @nodes[2 * at] == @nodes[at] { 2 * at } else { 2 * at + 1 }
  }

  at - leaves
}
