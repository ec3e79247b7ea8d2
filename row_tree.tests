// These tests look inside the tree, for faults that would only make the outline slow, or wrong
// later.
import random

// Checks every node's links, counts and balance.
fn expect_sound(tree: RowTree) {
  expect tree.nodes[nil] == Node { siblings: 0, rows: 0 }
  for slot, node in tree.nodes {
    if slot == nil { continue }
    for below in [node.left, node.right, node.children] {
      expect below == nil or tree.nodes[below].up == slot
    }

    holder = tree.nodes[node.up]
    links_here = [holder.left, holder.right, holder.children].count(link => link == slot)
    expect node.up == nil or links_here == 1

    left = tree.nodes[node.left]
    right = tree.nodes[node.right]
    shown_below = if node.is_open { tree.nodes[node.children].rows } else { 0 }
    expect node.rows == left.rows + 1 + shown_below + right.rows
    expect node.siblings == left.siblings + 1 + right.siblings
    expect left.siblings + 1 <= 3 * (right.siblings + 1)
    expect right.siblings + 1 <= 3 * (left.siblings + 1)
  }
}

fn RowTree.insert(edit self, parent: Slot, index: Size, is_open: Bool = true) -> Slot {
  slot = Slot(@nodes.size)
  @add(slot, is_open)
  @attach(slot, parent, index)
  slot
}

fn RowTree.expect_rows(self, slots: [Slot]) {
  expect @row_count() == slots.size
  for row, slot in slots { expect @slot_at(row) == slot and @row_of(slot) == row }
}

type Order = forward | backward | middle | shuffled

fn Order.pick(self, size: Size, edit rng: random.Rng) -> Size {
  match self {
    :forward => size - 1
    :backward => 0
    :middle => size / 2
    :shuffled => rng.below(size)
  }
}

test "siblings stay in order and in balance, wherever they're inserted" {
  order = each(Order.all)
  var tree = RowTree.new(), slots = List<Slot>(), rng = random.new(1)
  for _ in 0..200 {
    index = order.pick(slots.size + 1, edit rng)
    slots.insert(index, tree.insert(root, index))
    expect_sound(tree)
  }

  tree.expect_rows(slots)
}

test "only an open node's children have rows" {
  var tree = RowTree.new()
  open = tree.insert(root, 0)
  closed = tree.insert(root, 1, is_open: false)
  last = tree.insert(root, 2)
  shown = tree.insert(open, 0)
  hidden = tree.insert(closed, 0)
  expect_sound(tree)
  tree.expect_rows([open, shown, closed, last])
  expect tree.row_of(hidden) is none
}

test "siblings stay in order and in balance, wherever they're detached" {
  order = each(Order.all)
  var tree = RowTree.new(), slots = List<Slot>(), rng = random.new(2)
  for index in 0..200 { slots.push(tree.insert(root, index)) }
  while not slots.is_empty() {
    tree.detach(slots.remove(order.pick(slots.size, edit rng)))
    expect_sound(tree)
    tree.expect_rows(slots)
  }
}

test "the tree stays sound as branches open, close, move and are replaced" (seed: u32) {
  var tree = RowTree.new(), slots = List<Slot>(), rng = random.new(seed)
  for index in 0..40 { slots.push(tree.insert(root, index, rng.chance(0.5))) }
  for _ in 0..60 {
    slot = slots[rng.below(slots.size)]
    parent = slots[rng.below(5)]
    match rng.below(6) {
      0 => tree.set_open(parent, rng.chance(0.5))
      1 => tree.open_ancestors(slot)
      2 => {
        gone = tree.branch(slot)
        tree.detach(slot)
        tree.discard(slot)
        slots.retain(kept => not gone.has(kept))
        for _ in gone {
          expect_sound(tree)
          slots.push(tree.insert(root, 0, rng.chance(0.5)))
        }
      }
      else => if not tree.is_within(parent, slot) {
        tree.detach(slot)
        tree.attach(slot, parent, rng.below(tree.child_count(parent) + 1))
      }
    }

    expect_sound(tree)
  }
}
