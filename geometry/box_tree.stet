// Finds which of many boxes meet a window, without looking at them all.

import ./plane { Bounds }

// A balanced binary tree, stored in order: the node for a range is at the middle of that range.
pub type BoxTree { nodes: List<Node> }

type Node { item: Size, bounds: Bounds, subtree_bounds: Bounds }

pub fn BoxTree.new(boxes: [Bounds]) -> BoxTree {
  var nodes = List.filled_by(boxes.size, item => Node {
    item,
    bounds: boxes[item],
    subtree_bounds: boxes[item],
  })

  arrange(edit nodes)
  BoxTree { nodes }
}

// allow(deep-input): each call has half as much as its caller.
fn arrange(edit nodes: [Node]) {
  claim terminates

  if nodes.size <= 1 { return }
  var all = nodes[0].bounds
  for node in nodes { all = all.union(node.bounds) }

  // Splitting by where the centers are keeps the halves apart even if the boxes are long strips.
  var centers = Bounds.at(nodes[0].bounds.center())
  for node in nodes { centers = centers.union(Bounds.at(node.bounds.center())) }
  if centers.width() >= centers.height() {
    nodes.sort_by(node => node.bounds.center().x)
  } else {
    nodes.sort_by(node => node.bounds.center().y)
  }

  middle = nodes.size / 2
  nodes[middle].subtree_bounds = all
  arrange(edit nodes[..middle])
  arrange(edit nodes[middle + 1..])
}

// Calls `visit` with the position of each box that meets the window, in no particular order.
pub fn BoxTree.each_near(self, window: Bounds, visit: fn(Size)) {
  @each_where(bounds => bounds.meets(window), visit)
}

// Likewise for each box that passes a test. Any box around one that passes has to pass too.
pub fn BoxTree.each_where(self, passes: fn(Bounds) -> Bool, visit: fn(Size)) {
  search(@nodes, passes, visit)
}

// allow(deep-input): each call has half as much as its caller.
fn search(nodes: [Node], passes: fn(Bounds) -> Bool, visit: fn(Size)) {
  claim terminates

  middle = nodes.size / 2
  node = nodes.get(middle) else return
  if not passes(node.subtree_bounds) { return }
  if passes(node.bounds) { visit(node.item) }
  search(nodes[..middle], passes, visit)
  search(nodes[middle + 1..], passes, visit)
}
