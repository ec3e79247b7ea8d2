// The shape of an outline, without its values: which node is whose child, in what order, and which
// are open.
//
// Each node's children form a weight-balanced binary tree, called a sibling tree here, in which
// every node counts the visible rows at and below it. A collapsed node's children keep their
// counts, which just aren't added to its own. So opening or closing it only recounts the path to
// the root.
//
// Nothing here recurses, since an outline can be deeper than the stack.

part row_tree/balance, row_tree/editing, row_tree/reading, row_tree/walk

// A node's position in the arena.
pub type Slot = u32

// Stands for no node. Its counts stay at 0, so they can be read without a test.
const nil: Slot = 0

// The parent of the top-level nodes. It's always open, and has no row of its own.
pub const root: Slot = 1

type Node {
  // The subtrees of earlier and later siblings.
  left: Slot = nil,
  right: Slot = nil,
  // The top of the sibling tree that holds this node's children.
  children: Slot = nil,
  // The node whose left, right or children this is.
  up: Slot = nil,
  // How many siblings this subtree has, this node included, and how many rows they take up.
  siblings: u32 = 1,
  rows: u32 = 1,
  is_open: Bool = false,
}

pub type RowTree { nodes: List<Node> }

pub fn RowTree.new() -> RowTree {
  claim result.is_sound()

  RowTree { nodes: [Node { siblings: 0, rows: 0 }, Node { is_open: true }] }
}

// Makes a node that isn't attached to anything yet, in a discarded slot or the next new one.
pub fn RowTree.add(edit self, slot: Slot, is_open: Bool) {
  if slot == @nodes.size { @nodes.push(Node { is_open }) } else { @nodes[slot] = Node { is_open } }
}

// Lets `add` reuse the slots of a detached node and its descendants.
pub fn RowTree.discard(edit self, top: Slot) {
  for slot in @branch(top) { @nodes[slot] = Node {} }
}

pub fn RowTree.row_count(self) -> Size {
  claim if @is_sound() { result == @walk().size }

  @rows(@nodes[root].children)
}

pub fn RowTree.child_count(self, parent: Slot) -> Size { @siblings(@nodes[parent].children) }

pub fn RowTree.is_open(self, slot: Slot) -> Bool { @nodes[slot].is_open }

pub fn RowTree.child_at(self, parent: Slot, index: Size) -> Slot {
  require index < @child_count(parent)

  var at = @nodes[parent].children, offset: Int = index
  loop {
    node = @nodes[at]
    before = @siblings(node.left)
    if offset == before { return at }

    if offset < before {
      at = node.left
    } else {
      offset -= before + 1
      at = node.right
    }
  }
}

// The rows that a node takes up when it's visible: its own, and its visible descendants'.
pub fn RowTree.span(self, slot: Slot) -> Size {
  node = @nodes[slot]
  if node.is_open { 1 + @rows(node.children) } else { 1 }
}

fn RowTree.rows(self, slot: Slot) -> Size { @nodes[slot].rows }

fn RowTree.siblings(self, slot: Slot) -> Size { @nodes[slot].siblings }

pub fn RowTree.slot_at(self, row: Size) -> Slot {
  require row < @row_count()
  proved require @is_sound()
  claim result == @walk()[row]

  var at = @nodes[root].children, offset: Int = row
  loop {
    invariant walk_from(@nodes, at)[offset] == @walk()[row]

    node = @nodes[at]
    before = @rows(node.left)
    if offset == before { return at }

    if offset < before {
      at = node.left
    } else if offset < before + @span(at) {
      offset -= before + 1
      at = node.children
    } else {
      offset -= before + @span(at)
      at = node.right
    }
  }
}

// Returns none if the node is hidden.
pub fn RowTree.row_of(self, slot: Slot) -> Size? {
  require slot != nil
  proved require @is_sound()
  claim if result is some(row) { row < @walk().size and @walk()[row] == slot }
  claim every row in 0..@walk().size {
    if @walk()[row] == slot { result == row }
  } by {
    climbing_undoes_the_walk(@nodes, @nodes[root].children, 0, row)
  }

  var at = slot, offset: Size = @rows(@nodes[slot].left)
  while at != @nodes[root].children {
    invariant nil < at < @nodes.size and offset < @nodes[at].rows
    invariant walk_from(@nodes, at)[offset] == slot
    invariant if start_of(@nodes, slot) is some(start) {
      start_of(@nodes, at) == start + @rows(@nodes[slot].left) - offset
    }

    up = @holder_of(at)
    prove is_linked(@nodes, at) and is_linked(@nodes, up) and is_counted(@nodes, up)
    holder = @nodes[up]
    if at == holder.right {
      offset += @rows(holder.left) + @span(up)
    } else if at == holder.children {
      if not holder.is_open { return none }
      offset += @rows(holder.left) + 1
    }

    at = up
  }

  offset
}

// Returns a node's outermost collapsed ancestor, or the node itself if it has none.
pub fn RowTree.nearest_visible(self, slot: Slot) -> Slot {
  var at = slot, nearest = slot
  while at != root {
    if @is_hidden_by_holder(at) { nearest = @holder_of(at) }
    at = @holder_of(at)
  }

  nearest
}

fn RowTree.holder_of(self, slot: Slot) -> Slot {
  require @nodes[slot].up != nil

  @nodes[slot].up
}

// Whether a node is the top of a collapsed node's sibling tree.
fn RowTree.is_hidden_by_holder(self, slot: Slot) -> Bool {
  holder = @nodes[@nodes[slot].up]
  holder.children == slot and not holder.is_open
}

// Returns a node's parent, and how many siblings come before the node.
pub fn RowTree.position_of(self, slot: Slot) -> (Slot, Size) {
  var at = slot, index: Size = @siblings(@nodes[slot].left)
  loop {
    up = @holder_of(at)
    holder = @nodes[up]
    if at == holder.children { return (up, index) }
    if at == holder.right { index += @siblings(holder.left) + 1 }
    at = up
  }
}

// Whether a node is this other one, or one of its descendants.
pub fn RowTree.is_within(self, slot: Slot, other: Slot) -> Bool {
  var at = slot
  while at != other and at != root { at = @position_of(at).0 }
  at == other
}
