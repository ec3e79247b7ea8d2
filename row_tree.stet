// The shape of an outline, without its values: which node is whose child, in what order, and which
// are open.
//
// Each node's children form a weight-balanced binary tree, called a sibling tree here, in which
// every node counts the visible rows at and below it. A collapsed node's children keep their
// counts, which just aren't added to its own. So opening or closing it only recounts the path to
// the root.
//
// Nothing here recurses, since an outline can be deeper than the stack.

part row_tree/reading, row_tree/walk

// A node's position in the arena.
pub type Slot = u32

// Stands for no node. Its counts stay at 0, so they can be read without a test.
const nil: Slot = 0

// The parent of the top-level nodes. It's always open, and has no row of its own.
pub const root: Slot = 1

type Node {
  // The subtrees of earlier and later siblings.
  left: Slot = nil,
  right: Slot = nil,
  // The top of the sibling tree that holds this node's children.
  children: Slot = nil,
  // The node whose left, right or children this is.
  up: Slot = nil,
  // How many siblings this subtree has, this node included, and how many rows they take up.
  siblings: u32 = 1,
  rows: u32 = 1,
  is_open: Bool = false,
}

pub type RowTree {
  nodes: List<Node>,
  // The tops of discarded subtrees. Each is taken apart a node at a time, as its slots are needed.
  discarded: List<Slot> = [],
}

pub fn RowTree.new() -> RowTree {
  claim result.is_sound()

  RowTree { nodes: [Node { siblings: 0, rows: 0 }, Node { is_open: true }] }
}

// Makes a node that isn't attached to anything yet. Returns none if every slot is in use.
pub fn RowTree.add(edit self, is_open: Bool) -> Slot? {
  proved require @is_sound()
  claim @is_sound()

  if @discarded.pop() is some(slot) {
    @reuse(slot, is_open)
    return slot
  }

  slot = try Slot.of(@nodes.size)
  @nodes.push(Node { is_open })
  slot
}

// Lets `add` reuse the slots of a detached node and its descendants.
pub fn RowTree.discard(edit self, slot: Slot) { @discarded.push(slot) }

// Makes a new node out of the top of a discarded subtree, and discards what was below it.
fn RowTree.reuse(edit self, slot: Slot, is_open: Bool) {
  require slot != nil, @nodes[slot].up == nil
  proved require @is_sound()
  claim @is_sound()

  Node { left, right, children, .. } = @nodes[slot]
  @nodes[slot] = Node { is_open }
  @cut_off(left)
  @cut_off(right)
  @cut_off(children)
}

fn RowTree.cut_off(edit self, top: Slot) {
  if top == nil { return }
  @nodes[top].up = nil
  @discard(top)
}

pub fn RowTree.row_count(self) -> Size {
  claim if @is_sound() { result == @walk().size }

  @rows(@nodes[root].children)
}

pub fn RowTree.child_count(self, parent: Slot) -> Size { @siblings(@nodes[parent].children) }

pub fn RowTree.is_open(self, slot: Slot) -> Bool { @nodes[slot].is_open }

pub fn RowTree.child_at(self, parent: Slot, index: Size) -> Slot {
  require index < @child_count(parent)

  var at = @nodes[parent].children, offset: Int = index
  loop {
    node = @nodes[at]
    before = @siblings(node.left)
    if offset == before { return at }

    if offset < before {
      at = node.left
    } else {
      offset -= before + 1
      at = node.right
    }
  }
}

// The rows that a node takes up when it's visible: its own, and its visible descendants'.
pub fn RowTree.span(self, slot: Slot) -> Size {
  node = @nodes[slot]
  if node.is_open { 1 + @rows(node.children) } else { 1 }
}

fn RowTree.rows(self, slot: Slot) -> Size { @nodes[slot].rows }

fn RowTree.siblings(self, slot: Slot) -> Size { @nodes[slot].siblings }

pub fn RowTree.slot_at(self, row: Size) -> Slot {
  require row < @row_count()
  proved require @is_sound()
  claim result == @walk()[row]

  var at = @nodes[root].children, offset: Int = row
  loop {
    invariant walk_from(@nodes, at)[offset] == @walk()[row]

    node = @nodes[at]
    before = @rows(node.left)
    if offset == before { return at }

    if offset < before {
      at = node.left
    } else if offset < before + @span(at) {
      offset -= before + 1
      at = node.children
    } else {
      offset -= before + @span(at)
      at = node.right
    }
  }
}

// Returns none if the node is hidden.
pub fn RowTree.row_of(self, slot: Slot) -> Size? {
  require slot != nil
  proved require @is_sound()
  claim if result is some(row) { row < @walk().size and @walk()[row] == slot }
  claim every row in 0..@walk().size {
    if @walk()[row] == slot { result == row }
  } by {
    climbing_undoes_the_walk(@nodes, @nodes[root].children, 0, row)
  }

  var at = slot, offset: Size = @rows(@nodes[slot].left)
  while at != @nodes[root].children {
    invariant nil < at < @nodes.size and offset < @nodes[at].rows
    invariant walk_from(@nodes, at)[offset] == slot
    invariant if start_of(@nodes, slot) is some(start) {
      start_of(@nodes, at) == start + @rows(@nodes[slot].left) - offset
    }

    up = @holder_of(at)
    prove is_linked(@nodes, at) and is_linked(@nodes, up) and is_counted(@nodes, up)
    holder = @nodes[up]
    if at == holder.right {
      offset += @rows(holder.left) + @span(up)
    } else if at == holder.children {
      if not holder.is_open { return none }
      offset += @rows(holder.left) + 1
    }

    at = up
  }

  offset
}

// Returns a node's outermost collapsed ancestor, or the node itself if it has none.
pub fn RowTree.nearest_visible(self, slot: Slot) -> Slot {
  var at = slot, nearest = slot
  while at != root {
    if @is_hidden_by_holder(at) { nearest = @holder_of(at) }
    at = @holder_of(at)
  }

  nearest
}

// Whether a node is the top of a collapsed node's sibling tree.
fn RowTree.is_hidden_by_holder(self, slot: Slot) -> Bool {
  holder = @nodes[@nodes[slot].up]
  holder.children == slot and not holder.is_open
}

// Returns a node's parent, and how many siblings come before the node.
pub fn RowTree.position_of(self, slot: Slot) -> (Slot, Size) {
  var at = slot, index: Size = @siblings(@nodes[slot].left)
  loop {
    up = @holder_of(at)
    holder = @nodes[up]
    if at == holder.children { return (up, index) }
    if at == holder.right { index += @siblings(holder.left) + 1 }
    at = up
  }
}

// Whether a node is this other one, or one of its descendants.
pub fn RowTree.is_within(self, slot: Slot, other: Slot) -> Bool {
  var at = slot
  while at != other and at != root { at = @position_of(at).0 }
  at == other
}

pub fn RowTree.set_open(edit self, slot: Slot, is_open: Bool) {
  require slot != nil
  proved require @is_sound()
  claim @is_sound()
  claim @states() == (old self).states().with_item_at(slot, is_open)

  @nodes[slot].is_open = is_open
  @repair(slot)
}

// Opens a node's collapsed ancestors. Going upward, each repair stops at the next one that's still
// closed, so together they climb the path just once.
pub fn RowTree.open_ancestors(edit self, slot: Slot) {
  proved require @is_sound()
  claim @is_sound()

  var at = slot
  while at != root {
    up = @holder_of(at)
    if @is_hidden_by_holder(at) { @set_open(up, true) }
    at = up
  }
}

// Makes a node that isn't attached into parent's child at this index.
pub fn RowTree.attach(edit self, slot: Slot, parent: Slot, index: Size) {
  require @is_detached(slot), parent != nil, index <= @child_count(parent)
  proved require @is_sound()
  claim @is_sound()
  claim @states() == (old self).states()

  (holder, link) = @find_gap(parent, index)
  match link {
    :left => @nodes[holder].left = slot
    :right => @nodes[holder].right = slot
    :children => @nodes[holder].children = slot
  }

  @nodes[slot].up = holder
  @repair(holder)
}

type Link = left | right | children

// Returns the empty link where parent's child at this index would hang.
fn RowTree.find_gap(self, parent: Slot, index: Size) -> (Slot, Link) {
  var at = @nodes[parent].children, offset: Int = index
  if at == nil { return (parent, :children) }
  loop {
    invariant at != nil

    node = @nodes[at]
    if offset <= @siblings(node.left) {
      if node.left == nil { return (at, :left) }
      at = node.left
    } else {
      if node.right == nil { return (at, :right) }
      offset -= @siblings(node.left) + 1
      at = node.right
    }
  }
}

fn RowTree.is_detached(self, slot: Slot) -> Bool {
  node = @nodes[slot]
  slot > root and node.up == nil and node.left == nil and node.right == nil
}

fn RowTree.holder_of(self, slot: Slot) -> Slot {
  require @nodes[slot].up != nil

  @nodes[slot].up
}

// The proofs follow each link but don't rule out a cycle, so edits check for the short ones that
// would upset them.
fn RowTree.is_attached(self, slot: Slot) -> Bool {
  @nodes[slot].up != nil and @nodes[slot].up != slot
}

// Takes a node out from among its siblings. It keeps its descendants.
pub fn RowTree.detach(edit self, slot: Slot) {
  proved require @is_sound()
  claim @is_sound()
  claim @states() == (old self).states()

  if @nodes[slot].left == nil or @nodes[slot].right == nil { return @splice_out(slot) }

  // The next sibling has nothing on its left, so it's easy to take out, and it can then stand in.
  var next = @nodes[slot].right
  while @nodes[next].left != nil { next = @nodes[next].left }
  @splice_out(next)
  @substitute(slot, next)
}

// Detaches a node, and puts a detached one in its place.
fn RowTree.substitute(edit self, slot: Slot, next: Slot) {
  require @is_attached(slot), @is_detached(next), @nodes[slot].up != next
  proved require @is_sound()
  claim @is_sound()
  claim @states() == (old self).states()

  Node { left, right, up, .. } = @nodes[slot]
  @nodes[next].left = left
  @nodes[next].right = right
  @set_up(left, next)
  @set_up(right, next)
  @redirect(up, slot, next)
  @isolate(slot)
  spec before = old @nodes
  spec touched = [slot, next, up, left, right]
  prove is_linked(before, slot) and is_linked(before, next) and is_linked(before, up)
  prove is_linked(@nodes, slot)
  prove is_linked(@nodes, next)
  prove is_linked(@nodes, up)
  prove left == nil or is_linked(@nodes, left)
  prove right == nil or is_linked(@nodes, right)
  prove every other: Slot {
    if other < before.size and not touched.has(other) { @nodes[other] == before[other] }
  }

  prove every other: Slot {
    if nil < other < before.size and not touched.has(other) { is_linked(@nodes, other) }
  }

  prove all_linked(@nodes)
  prove every other: Slot {
    if nil < other < before.size and other != next and other != up { is_counted(@nodes, other) }
  }

  @recount(next)
  @repair(up)
}

// Detaches a node that has at most one subtree of siblings, which takes its place.
fn RowTree.splice_out(edit self, slot: Slot) {
  require @is_attached(slot), @nodes[slot].left == nil or @nodes[slot].right == nil
  proved require @is_sound()
  claim @is_sound()
  claim @states() == (old self).states()

  Node { left, right, up, .. } = @nodes[slot]
  @redirect(up, slot, if left == nil { right } else { left })
  @isolate(slot)
  @repair(up)
}

// Drops a node's links to its former siblings and parent.
fn RowTree.isolate(edit self, slot: Slot) {
  @nodes[slot].left = nil
  @nodes[slot].right = nil
  @nodes[slot].up = nil
  @recount(slot)
}

// Recounts and rebalances a node that has changed, and then those above it. It stops below a
// collapsed node, whose counts don't depend on its children.
fn RowTree.repair(edit self, changed: Slot) {
  proved require all_linked(@nodes) and all_counted(@nodes, changed)
  claim @is_sound()
  claim @states() == (old self).states()

  var at = changed
  while at != nil {
    invariant all_linked(@nodes) and all_counted(@nodes, at)

    @recount(at)
    top = @rebalance(at)
    if @is_hidden_by_holder(top) { return }
    at = @nodes[top].up
  }
}

fn RowTree.recount(edit self, slot: Slot) {
  require slot != nil
  claim @nodes.size == old @nodes.size
  claim if all_linked(old @nodes) { all_linked(@nodes) }
  claim if is_linked(old @nodes, slot) and @nodes[slot].up != slot { is_counted(@nodes, slot) }
  claim @states() == (old self).states()

  node = @nodes[slot]
  siblings = @siblings(node.left) + 1 + @siblings(node.right)
  rows = @rows(node.left) + @span(slot) + @rows(node.right)
  @nodes[slot].siblings = u32(siblings)
  @nodes[slot].rows = u32(rows)
}

// A subtree may outweigh its sibling this many times. If it's heavier, it's rotated up, but if its
// inner half is at least inner_ratio times its outer half, that half is rotated up twice. These are
// the only whole numbers that always restore the balance (Hirai and Yamamoto, 2011).
const max_ratio = 3
const inner_ratio = 2

fn RowTree.weight(self, slot: Slot) -> Int { @siblings(slot) + 1 }

// Restores a subtree's balance after it has gained or lost one sibling, and returns its new top.
fn RowTree.rebalance(edit self, slot: Slot) -> Slot {
  require slot != nil
  proved require all_linked(@nodes) and all_counted(@nodes, dependent(@nodes, slot))
  claim all_linked(@nodes) and all_counted(@nodes, dependent(@nodes, result))
  claim @states() == (old self).states()

  left = @nodes[slot].left
  right = @nodes[slot].right
  if @weight(left) > max_ratio * @weight(right) {
    @lift(left, @nodes[left].right, @nodes[left].left)
  } else if @weight(right) > max_ratio * @weight(left) {
    @lift(right, @nodes[right].left, @nodes[right].right)
  } else {
    slot
  }
}

// Rotates a subtree that's too heavy, or else its inner half, to the top. Returns the one it chose.
fn RowTree.lift(edit self, heavy: Slot, inner: Slot, outer: Slot) -> Slot {
  proved require all_linked(@nodes)
    and nil < heavy < @nodes.size
    and links_back(@nodes, inner, heavy)
  spec top = old @nodes[heavy].up
  spec stale = dependent(old @nodes, top)
  proved require all_counted(@nodes, dependent(@nodes, @nodes[heavy].up))
  claim all_linked(@nodes) and all_counted(@nodes, dependent(@nodes, result))
  claim @states() == (old self).states()

  if @weight(inner) < inner_ratio * @weight(outer) {
    @rotate_up(heavy)
    return heavy
  }

  @rotate_up(inner)
  prove @nodes[inner].up == top
  prove stale == inner or dependent(@nodes, top) == stale
  prove every other: Slot {
    if nil < other < @nodes.size and other != top and other != dependent(@nodes, top) {
      is_counted(@nodes, other)
    }
  }

  @rotate_up(inner)
  inner
}

// Swaps a node with the sibling above it, and keeps their order.
fn RowTree.rotate_up(edit self, slot: Slot) {
  require @is_rotatable(slot)
  proved require all_linked(@nodes)
  spec former = old @nodes[slot].up
  claim all_linked(@nodes) and @nodes.size == old @nodes.size
  claim @nodes[slot].up == (old @nodes)[former].up
  claim dependent(@nodes, slot) == dependent(old @nodes, former)
  claim is_counted(@nodes, slot) and is_counted(@nodes, former)
  claim every other: Slot {
    if other != nil and other != dependent(@nodes, slot) and is_counted(old @nodes, other) {
      is_counted(@nodes, other)
    }
  }

  claim @states() == (old self).states()

  above = @nodes[slot].up
  is_left = @nodes[above].left == slot
  middle = if is_left { @nodes[slot].right } else { @nodes[slot].left }
  @redirect(@nodes[above].up, above, slot)
  @redirect(above, slot, middle)
  if is_left { @nodes[slot].right = above } else { @nodes[slot].left = above }
  @nodes[above].up = slot
  spec before = old @nodes
  spec holder = before[above].up
  prove is_linked(before, slot) and is_linked(before, above) and is_linked(before, holder)
  prove is_linked(@nodes, slot) by { cases is_left }
  prove is_linked(@nodes, above) by { cases is_left }
  prove is_linked(@nodes, holder) by { cases is_left }
  prove middle == nil or is_linked(@nodes, middle) by { cases is_left }
  prove every other: Slot {
    if other < before.size
        and other != slot
        and other != above
        and other != holder
        and other != middle {
      @nodes[other] == before[other]
    }
  }

  prove every other: Slot {
    if nil < other < before.size
        and other != slot
        and other != above
        and other != holder
        and other != middle {
      is_linked(@nodes, other)
    }
  } by {
    cases is_left
  }

  prove all_linked(@nodes)
  @recount(above)
  @recount(slot)
}

fn RowTree.is_rotatable(self, slot: Slot) -> Bool {
  above = @nodes[slot].up
  @is_attached(slot)
    and @is_attached(above)
    and @nodes[above].children != slot
    and @nodes[above].up != slot
}

// Makes whichever of holder's links led to one node lead to another, or to nil.
fn RowTree.redirect(edit self, holder: Slot, current: Slot, replacement: Slot) {
  edit node = @nodes[holder]
  if node.left == current {
    node.left = replacement
  } else if node.right == current {
    node.right = replacement
  } else {
    node.children = replacement
  }

  @set_up(replacement, holder)
}

fn RowTree.set_up(edit self, slot: Slot, up: Slot) {
  if slot != nil { @nodes[slot].up = up }
}
