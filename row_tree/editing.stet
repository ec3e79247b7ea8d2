// The calls that open, close, attach and detach nodes.

part of row_tree

pub fn RowTree.set_open(edit self, slot: Slot, is_open: Bool) {
  require slot != nil
  proved require @is_sound()
  claim @is_sound()
  claim @states() == (old self).states().with_item_at(slot, is_open)

  @nodes[slot].is_open = is_open
  @repair(slot)
}

// Opens a node's collapsed ancestors. Going upward, each repair stops at the next one that's still
// closed, so together they climb the path just once.
pub fn RowTree.open_ancestors(edit self, slot: Slot) {
  proved require @is_sound()
  claim @is_sound()

  var at = slot
  while at != root {
    up = @holder_of(at)
    if @is_hidden_by_holder(at) { @set_open(up, true) }
    at = up
  }
}

// Makes a node that isn't attached into parent's child at this index.
pub fn RowTree.attach(edit self, slot: Slot, parent: Slot, index: Size) {
  require @is_detached(slot), parent != nil, index <= @child_count(parent)
  proved require @is_sound()
  claim @is_sound()
  claim @states() == (old self).states()

  (holder, link) = @find_gap(parent, index)
  match link {
    :left => @nodes[holder].left = slot
    :right => @nodes[holder].right = slot
    :children => @nodes[holder].children = slot
  }

  @nodes[slot].up = holder
  @repair(holder)
}

type Link = left | right | children

// Returns the empty link where parent's child at this index would hang.
fn RowTree.find_gap(self, parent: Slot, index: Size) -> (Slot, Link) {
  var at = @nodes[parent].children, offset: Int = index
  if at == nil { return (parent, :children) }
  loop {
    invariant at != nil

    node = @nodes[at]
    if offset <= @siblings(node.left) {
      if node.left == nil { return (at, :left) }
      at = node.left
    } else {
      if node.right == nil { return (at, :right) }
      offset -= @siblings(node.left) + 1
      at = node.right
    }
  }
}

fn RowTree.is_detached(self, slot: Slot) -> Bool {
  node = @nodes[slot]
  slot > root and node.up == nil and node.left == nil and node.right == nil
}

// The proofs follow each link but don't rule out a cycle, so edits check for the short ones that
// would upset them.
fn RowTree.is_attached(self, slot: Slot) -> Bool {
  @nodes[slot].up != nil and @nodes[slot].up != slot
}

// Takes a node out from among its siblings. It keeps its descendants.
pub fn RowTree.detach(edit self, slot: Slot) {
  proved require @is_sound()
  claim @is_sound()
  claim @states() == (old self).states()

  if @nodes[slot].left == nil or @nodes[slot].right == nil { return @splice_out(slot) }

  // The next sibling has nothing on its left, so it's easy to take out, and it can then stand in.
  var next = @nodes[slot].right
  while @nodes[next].left != nil { next = @nodes[next].left }
  @splice_out(next)
  @substitute(slot, next)
}

// Detaches a node, and puts a detached one in its place.
fn RowTree.substitute(edit self, slot: Slot, next: Slot) {
  require @is_attached(slot), @is_detached(next), @nodes[slot].up != next
  proved require @is_sound()
  claim @is_sound()
  claim @states() == (old self).states()

  Node { left, right, up, .. } = @nodes[slot]
  @nodes[next].left = left
  @nodes[next].right = right
  @set_up(left, next)
  @set_up(right, next)
  @redirect(up, slot, next)
  @isolate(slot)

  // Five nodes have changed. The links are proved for each of those, and then for the rest.
  spec before = old @nodes
  spec touched = [slot, next, up, left, right]
  prove is_linked(before, slot) and is_linked(before, next) and is_linked(before, up)
  prove is_linked(@nodes, slot)
  prove is_linked(@nodes, next)
  prove is_linked(@nodes, up)
  prove left == nil or is_linked(@nodes, left)
  prove right == nil or is_linked(@nodes, right)
  prove is_same_except(before, @nodes, touched)
  prove is_linked_except(@nodes, touched)
  prove all_linked(@nodes)
  prove every other: Slot {
    if nil < other < before.size and other != next and other != up { is_counted(@nodes, other) }
  }

  @recount(next)
  @repair(up)
}

// Detaches a node that has at most one subtree of siblings, which takes its place.
fn RowTree.splice_out(edit self, slot: Slot) {
  require @is_attached(slot), @nodes[slot].left == nil or @nodes[slot].right == nil
  proved require @is_sound()
  claim @is_sound()
  claim @states() == (old self).states()

  Node { left, right, up, .. } = @nodes[slot]
  @redirect(up, slot, if left == nil { right } else { left })
  @isolate(slot)
  @repair(up)
}

// Drops a node's links to its former siblings and parent.
fn RowTree.isolate(edit self, slot: Slot) {
  @nodes[slot].left = nil
  @nodes[slot].right = nil
  @nodes[slot].up = nil
  @recount(slot)
}

// Makes whichever of holder's links led to one node lead to another, or to nil.
fn RowTree.redirect(edit self, holder: Slot, current: Slot, replacement: Slot) {
  edit node = @nodes[holder]
  if node.left == current {
    node.left = replacement
  } else if node.right == current {
    node.right = replacement
  } else {
    node.children = replacement
  }

  @set_up(replacement, holder)
}

fn RowTree.set_up(edit self, slot: Slot, up: Slot) {
  if slot != nil { @nodes[slot].up = up }
}
