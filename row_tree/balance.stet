// Restores the counts and the balance after an edit.

part of row_tree

// Recounts and rebalances a node that has changed, and then those above it. It stops below a
// collapsed node, whose counts don't depend on its children.
fn RowTree.repair(edit self, changed: Slot) {
  proved require all_linked(@nodes) and all_counted(@nodes, changed)
  claim @is_sound()
  claim @states() == (old self).states()

  var at = changed
  while at != nil {
    invariant all_linked(@nodes) and all_counted(@nodes, at)

    @recount(at)
    top = @rebalance(at)
    if @is_hidden_by_holder(top) { return }
    at = @nodes[top].up
  }
}

fn RowTree.recount(edit self, slot: Slot) {
  require slot != nil
  claim @nodes.size == old @nodes.size
  claim if all_linked(old @nodes) { all_linked(@nodes) }
  claim if is_linked(old @nodes, slot) and @nodes[slot].up != slot { is_counted(@nodes, slot) }
  claim if all_linked(old @nodes) { stays_counted(old @nodes, @nodes, [dependent(@nodes, slot)]) }
  claim @states() == (old self).states()

  node = @nodes[slot]
  siblings = @siblings(node.left) + 1 + @siblings(node.right)
  rows = @rows(node.left) + @span(slot) + @rows(node.right)
  @nodes[slot].siblings = u32(siblings)
  @nodes[slot].rows = u32(rows)
}

// A subtree may outweigh its sibling this many times. If it's heavier, it's rotated up, but if its
// inner half is at least inner_ratio times its outer half, that half is rotated up twice. These are
// the only whole numbers that always restore the balance (Hirai and Yamamoto, 2011).
const max_ratio = 3
const inner_ratio = 2

fn RowTree.weight(self, slot: Slot) -> Int { @siblings(slot) + 1 }

// Restores a subtree's balance after it has gained or lost one sibling, and returns its new top.
fn RowTree.rebalance(edit self, slot: Slot) -> Slot {
  require slot != nil
  proved require all_linked(@nodes) and all_counted(@nodes, dependent(@nodes, slot))
  claim all_linked(@nodes) and all_counted(@nodes, dependent(@nodes, result))
  claim @states() == (old self).states()

  left = @nodes[slot].left
  right = @nodes[slot].right
  if @weight(left) > max_ratio * @weight(right) {
    @lift(left, @nodes[left].right, @nodes[left].left)
  } else if @weight(right) > max_ratio * @weight(left) {
    @lift(right, @nodes[right].left, @nodes[right].right)
  } else {
    slot
  }
}

// Rotates a subtree that's too heavy, or else its inner half, to the top. Returns the one it chose.
fn RowTree.lift(edit self, heavy: Slot, inner: Slot, outer: Slot) -> Slot {
  proved require all_linked(@nodes)
    and nil < heavy < @nodes.size
    and links_back(@nodes, inner, heavy)
  proved require all_counted(@nodes, dependent(@nodes, @nodes[heavy].up))
  claim all_linked(@nodes) and all_counted(@nodes, dependent(@nodes, result))
  claim @states() == (old self).states()

  if @weight(inner) < inner_ratio * @weight(outer) {
    @rotate_up(heavy)
    return heavy
  }

  @rotate_up(inner)

  // Between the two rotations, the old top is out of date too. The second one recounts it.
  spec top = (old @nodes)[heavy].up
  prove @nodes[inner].up == top

  @rotate_up(inner)
  inner
}

// Swaps a node with the sibling above it, and keeps their order.
fn RowTree.rotate_up(edit self, slot: Slot) {
  require @is_rotatable(slot)
  proved require all_linked(@nodes)
  spec former = old @nodes[slot].up
  spec holder = (old @nodes)[former].up
  claim all_linked(@nodes) and @nodes.size == old @nodes.size
  claim @nodes[slot].up == holder
  claim dependent(@nodes, slot) == dependent(old @nodes, former)
  claim dependent(old @nodes, holder) == slot
    or dependent(@nodes, holder) == dependent(old @nodes, holder)
  claim is_counted(@nodes, slot) and is_counted(@nodes, former)
  claim stays_counted(old @nodes, @nodes, [dependent(@nodes, slot)])
  claim @states() == (old self).states()

  above = @nodes[slot].up
  is_left = @nodes[above].left == slot
  middle = if is_left { @nodes[slot].right } else { @nodes[slot].left }
  @redirect(@nodes[above].up, above, slot)
  @redirect(above, slot, middle)
  if is_left { @nodes[slot].right = above } else { @nodes[slot].left = above }
  @nodes[above].up = slot

  // Four nodes have changed. The links are proved for each of those, and then for the rest.
  spec before = old @nodes
  spec touched = [slot, above, holder, middle]
  prove is_linked(before, slot) and is_linked(before, above) and is_linked(before, holder)
  prove is_linked(@nodes, slot)
  prove is_linked(@nodes, above)
  prove is_linked(@nodes, holder)
  prove middle == nil or is_linked(@nodes, middle)
  prove is_same_except(before, @nodes, touched)
  prove is_linked_except(@nodes, touched)
  prove all_linked(@nodes)
  prove stays_counted(before, @nodes, [slot, above, dependent(@nodes, slot)])

  @recount(above)
  @recount(slot)
}

fn RowTree.is_rotatable(self, slot: Slot) -> Bool {
  above = @nodes[slot].up
  @is_attached(slot)
    and @is_attached(above)
    and @nodes[above].children != slot
    and @nodes[above].up != slot
}
