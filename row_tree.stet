// The shape of an outline, without its values: which node is whose child, in what order, and which
// are open.
//
// Each node's children form a weight-balanced binary tree, called a sibling tree here, in which
// every node counts the visible rows at and below it. A collapsed node's children keep their
// counts, which just aren't added to its own. So opening or closing it only recounts the path to
// the root.
//
// Nothing here recurses, since an outline can be deeper than the stack.

part row_tree/reading

// A node's position in the arena.
pub type Slot = u32

// Stands for no node. Its counts stay at 0, so they can be read without a test.
const nil: Slot = 0

// The parent of the top-level nodes. It's always open, and has no row of its own.
pub const root: Slot = 1

type Node {
  // The subtrees of earlier and later siblings.
  left: Slot = nil,
  right: Slot = nil,
  // The top of the sibling tree that holds this node's children.
  children: Slot = nil,
  // The node whose left, right or children this is.
  up: Slot = nil,
  // How many siblings this subtree has, this node included, and how many rows they take up.
  siblings: u32 = 1,
  rows: u32 = 1,
  is_open: Bool = false,
}

pub type RowTree {
  nodes: List<Node>,
  // The tops of discarded subtrees. Each is taken apart a node at a time, as its slots are needed.
  discarded: List<Slot> = [],
}

pub fn RowTree.new() -> RowTree {
  RowTree { nodes: [Node { siblings: 0, rows: 0 }, Node { is_open: true }] }
}

// Makes a node that isn't attached to anything yet. Returns none if every slot is in use.
pub fn RowTree.add(edit self, is_open: Bool) -> Slot? {
  if @discarded.pop() is some(slot) {
    Node { left, right, children, .. } = @nodes[slot]
    @nodes[slot] = Node { is_open }
    @discard(left)
    @discard(right)
    @discard(children)
    return slot
  }

  slot = try Slot.of(@nodes.size)
  @nodes.push(Node { is_open })
  slot
}

// Lets `add` reuse a subtree that nothing links to any more.
pub fn RowTree.discard(edit self, top: Slot) {
  if top == nil { return }
  @nodes[top].up = nil
  @discarded.push(top)
}

pub fn RowTree.row_count(self) -> Size { @rows(@nodes[root].children) }

pub fn RowTree.child_count(self, parent: Slot) -> Size { @siblings(@nodes[parent].children) }

pub fn RowTree.is_open(self, slot: Slot) -> Bool { @nodes[slot].is_open }

pub fn RowTree.child_at(self, parent: Slot, index: Size) -> Slot {
  require index < @child_count(parent)

  var at = @nodes[parent].children, offset: Int = index
  loop {
    node = @nodes[at]
    before = @siblings(node.left)
    if offset == before { return at }

    if offset < before {
      at = node.left
    } else {
      offset -= before + 1
      at = node.right
    }
  }
}

// The rows that a node takes up when it's visible: its own, and its visible descendants'.
pub fn RowTree.span(self, slot: Slot) -> Size {
  node = @nodes[slot]
  if node.is_open { 1 + @rows(node.children) } else { 1 }
}

fn RowTree.rows(self, slot: Slot) -> Size { @nodes[slot].rows }

fn RowTree.siblings(self, slot: Slot) -> Size { @nodes[slot].siblings }

pub fn RowTree.slot_at(self, row: Size) -> Slot {
  require row < @row_count()

  var at = @nodes[root].children, offset: Int = row
  loop {
    node = @nodes[at]
    before = @rows(node.left)
    if offset == before { return at }

    if offset < before {
      at = node.left
    } else if offset < before + @span(at) {
      offset -= before + 1
      at = node.children
    } else {
      offset -= before + @span(at)
      at = node.right
    }
  }
}

// Returns none if the node is hidden.
pub fn RowTree.row_of(self, slot: Slot) -> Size? {
  var at = slot, offset: Size = @rows(@nodes[slot].left)
  while at != @nodes[root].children {
    up = @nodes[at].up
    holder = @nodes[up]
    if at == holder.right {
      offset += @rows(holder.left) + @span(up)
    } else if at == holder.children {
      if not holder.is_open { return none }
      offset += @rows(holder.left) + 1
    }

    at = up
  }

  offset
}

// Returns a node's outermost collapsed ancestor, or the node itself if it has none.
pub fn RowTree.nearest_visible(self, slot: Slot) -> Slot {
  var at = slot, nearest = slot
  while at != root {
    if @is_hidden_by_holder(at) { nearest = @nodes[at].up }
    at = @nodes[at].up
  }

  nearest
}

// Whether a node is the top of a collapsed node's sibling tree.
fn RowTree.is_hidden_by_holder(self, slot: Slot) -> Bool {
  holder = @nodes[@nodes[slot].up]
  holder.children == slot and not holder.is_open
}

// Returns a node's parent, and how many siblings come before the node.
pub fn RowTree.position_of(self, slot: Slot) -> (Slot, Size) {
  var at = slot, index: Size = @siblings(@nodes[slot].left)
  loop {
    up = @nodes[at].up
    holder = @nodes[up]
    if at == holder.children { return (up, index) }
    if at == holder.right { index += @siblings(holder.left) + 1 }
    at = up
  }
}

// Whether a node is this other one, or one of its descendants.
pub fn RowTree.is_within(self, slot: Slot, other: Slot) -> Bool {
  var at = slot
  while at != other and at != root { at = @position_of(at).0 }
  at == other
}

pub fn RowTree.set_open(edit self, slot: Slot, is_open: Bool) {
  @nodes[slot].is_open = is_open
  @repair(slot)
}

// Opens a node's collapsed ancestors. Going upward, each repair stops at the next one that's still
// closed, so together they climb the path just once.
pub fn RowTree.open_ancestors(edit self, slot: Slot) {
  var at = slot
  while at != root {
    up = @nodes[at].up
    if @is_hidden_by_holder(at) { @set_open(up, true) }
    at = up
  }
}

// Makes a node that isn't attached into parent's child at this index.
pub fn RowTree.attach(edit self, slot: Slot, parent: Slot, index: Size) {
  require index <= @child_count(parent)

  var holder = parent, at = @nodes[parent].children, offset: Int = index, is_left = false
  while at != nil {
    holder = at
    node = @nodes[at]
    is_left = offset <= @siblings(node.left)
    if is_left {
      at = node.left
    } else {
      offset -= @siblings(node.left) + 1
      at = node.right
    }
  }

  if holder == parent {
    @nodes[holder].children = slot
  } else if is_left {
    @nodes[holder].left = slot
  } else {
    @nodes[holder].right = slot
  }

  @nodes[slot].up = holder
  @repair(holder)
}

// Takes a node out from among its siblings. It keeps its descendants.
pub fn RowTree.detach(edit self, slot: Slot) {
  if @nodes[slot].left == nil or @nodes[slot].right == nil { return @splice_out(slot) }

  // The next sibling has nothing on its left, so it's easy to take out, and it can then stand in.
  var next = @nodes[slot].right
  while @nodes[next].left != nil { next = @nodes[next].left }
  @splice_out(next)

  Node { left, right, up, .. } = @nodes[slot]
  @nodes[next].left = left
  @nodes[next].right = right
  @set_up(left, next)
  @set_up(right, next)
  @redirect(up, slot, next)
  @isolate(slot)
  @repair(next)
}

// Detaches a node that has at most one subtree of siblings, which takes its place.
fn RowTree.splice_out(edit self, slot: Slot) {
  Node { left, right, up, .. } = @nodes[slot]
  @redirect(up, slot, if left == nil { right } else { left })
  @isolate(slot)
  @repair(up)
}

// Drops a node's links to its former siblings and parent.
fn RowTree.isolate(edit self, slot: Slot) {
  @nodes[slot].left = nil
  @nodes[slot].right = nil
  @nodes[slot].up = nil
  @recount(slot)
}

// Recounts and rebalances a node that has changed, and then those above it. It stops below a
// collapsed node, whose counts don't depend on its children.
fn RowTree.repair(edit self, changed: Slot) {
  var at = changed
  while at != nil {
    @recount(at)
    top = @rebalance(at)
    if @is_hidden_by_holder(top) { return }
    at = @nodes[top].up
  }
}

fn RowTree.recount(edit self, slot: Slot) {
  node = @nodes[slot]
  siblings = @siblings(node.left) + 1 + @siblings(node.right)
  rows = @rows(node.left) + @span(slot) + @rows(node.right)
  @nodes[slot].siblings = u32(siblings)
  @nodes[slot].rows = u32(rows)
}

// A subtree may outweigh its sibling this many times. If it's heavier, it's rotated up, but if its
// inner half is at least inner_ratio times its outer half, that half is rotated up twice. These are
// the only whole numbers that always restore the balance (Hirai and Yamamoto, 2011).
const max_ratio = 3
const inner_ratio = 2

fn RowTree.weight(self, slot: Slot) -> Int { @siblings(slot) + 1 }

// Restores a subtree's balance after it has gained or lost one sibling, and returns its new top.
fn RowTree.rebalance(edit self, slot: Slot) -> Slot {
  left = @nodes[slot].left
  right = @nodes[slot].right
  if @weight(left) > max_ratio * @weight(right) {
    @lift(left, @nodes[left].right, @nodes[left].left)
  } else if @weight(right) > max_ratio * @weight(left) {
    @lift(right, @nodes[right].left, @nodes[right].right)
  } else {
    slot
  }
}

// Rotates a subtree that's too heavy, or else its inner half, to the top. Returns the one it chose.
fn RowTree.lift(edit self, heavy: Slot, inner: Slot, outer: Slot) -> Slot {
  if @weight(inner) < inner_ratio * @weight(outer) {
    @rotate_up(heavy)
    return heavy
  }

  @rotate_up(inner)
  @rotate_up(inner)
  inner
}

// Swaps a node with the sibling above it, and keeps their order.
fn RowTree.rotate_up(edit self, slot: Slot) {
  above = @nodes[slot].up
  is_left = @nodes[above].left == slot
  middle = if is_left { @nodes[slot].right } else { @nodes[slot].left }
  @redirect(@nodes[above].up, above, slot)
  @redirect(above, slot, middle)
  if is_left { @nodes[slot].right = above } else { @nodes[slot].left = above }
  @nodes[above].up = slot
  @recount(above)
  @recount(slot)
}

// Makes whichever of holder's links led to one node lead to another, or to nil.
fn RowTree.redirect(edit self, holder: Slot, current: Slot, replacement: Slot) {
  edit node = @nodes[holder]
  if node.left == current {
    node.left = replacement
  } else if node.right == current {
    node.right = replacement
  } else {
    node.children = replacement
  }

  @set_up(replacement, holder)
}

fn RowTree.set_up(edit self, slot: Slot, up: Slot) {
  if slot != nil { @nodes[slot].up = up }
}
