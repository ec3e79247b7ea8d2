// What the row numbers mean, and what has to be true of the links and counts for lookups to give
// them. Only proofs use this file, so none of it is compiled.

part of row_tree

// The visible nodes, in order.
pub spec fn RowTree.walk(self) -> [Slot] {
  if @is_sound() { walk_from(@nodes, @nodes[root].children) } else { [] }
}

// Walks a subtree of siblings from the top down, and skips collapsed branches. It follows just the
// links and the open flags. The counts are only there to show that it ends.
spec fn walk_from(nodes: [Node], top: Slot) -> [Slot] {
  decreases if top < nodes.size { nodes[top].rows } else { 0 }

  if top == nil or not is_counted(nodes, top) { return [] }
  node = nodes[top]
  descendants = if node.is_open { walk_from(nodes, node.children) } else { [] }
  walk_from(nodes, node.left) + [top] + descendants + walk_from(nodes, node.right)
}

// Which slots are open.
pub spec fn RowTree.states(self) -> [Bool] { @nodes.map(node => node.is_open) }

pub spec fn RowTree.is_sound(self) -> Bool { is_sound(@nodes) }

spec fn is_sound(nodes: [Node]) -> Bool { all_linked(nodes) and all_counted(nodes, nil) }

spec fn all_linked(nodes: [Node]) -> Bool {
  nodes.size > root
    and nodes[nil] == Node { siblings: 0, rows: 0 }
    and nodes[root].up == nil
    and every slot: Slot {
      if nil < slot < nodes.size { is_linked(nodes, slot) }
    }
}

// A node's links down are to different nodes that link back up to it, and its holder links to it.
spec fn is_linked(nodes: [Node], slot: Slot) -> Bool {
  slot < nodes.size
    and links_back(nodes, nodes[slot].left, slot)
    and links_back(nodes, nodes[slot].right, slot)
    and links_back(nodes, nodes[slot].children, slot)
    and are_apart(nodes[slot])
    and nodes[slot].up < nodes.size
    and (nodes[slot].up == nil or holds(nodes[nodes[slot].up], slot))
}

spec fn is_linked_except(nodes: [Node], touched: [Slot]) -> Bool {
  every slot: Slot {
    if nil < slot < nodes.size and not touched.has(slot) { is_linked(nodes, slot) }
  }
}

spec fn is_same_except(before: [Node], after: [Node], touched: [Slot]) -> Bool {
  after.size == before.size and every slot: Slot {
    if slot < before.size and not touched.has(slot) { after[slot] == before[slot] }
  }
}

spec fn links_back(nodes: [Node], below: Slot, holder: Slot) -> Bool {
  below < nodes.size and (below == nil or nodes[below].up == holder)
}

spec fn are_apart(node: Node) -> Bool {
  (node.left == nil or (node.left != node.right and node.left != node.children))
    and (node.right == nil or node.right != node.children)
}

spec fn holds(holder: Node, slot: Slot) -> Bool {
  holder.left == slot or holder.right == slot or holder.children == slot
}

// Every node's count of rows is right, except perhaps the stale one's.
spec fn all_counted(nodes: [Node], stale: Slot) -> Bool {
  every slot: Slot {
    if nil < slot < nodes.size and slot != stale { is_counted(nodes, slot) }
  }
}

spec fn stays_counted(before: [Node], after: [Node], except: [Slot]) -> Bool {
  every slot: Slot {
    if slot != nil and not except.has(slot) and is_counted(before, slot) { is_counted(after, slot) }
  }
}

// The node whose count includes this one's, or nil if there's none.
spec fn dependent(nodes: [Node], slot: Slot) -> Slot {
  if slot >= nodes.size or nodes[slot].up >= nodes.size { return nil }
  holder = nodes[nodes[slot].up]
  if holder.children == slot and not holder.is_open { nil } else { nodes[slot].up }
}

spec fn is_counted(nodes: [Node], slot: Slot) -> Bool {
  if slot >= nodes.size { return false }
  node = nodes[slot]
  node.left < nodes.size
    and node.right < nodes.size
    and node.children < nodes.size
    and node.rows == nodes[node.left].rows + 1 + rows_under(nodes, node) + nodes[node.right].rows
}

spec fn rows_under(nodes: [Node], node: Node) -> Int {
  if node.is_open and node.children < nodes.size { nodes[node.children].rows } else { 0 }
}

proof fn rows_count_the_walk(nodes: [Node], top: Slot) {
  about walk_from(nodes, top)

  require is_sound(nodes), top < nodes.size
  decreases nodes[top].rows

  claim walk_from(nodes, top).size == nodes[top].rows

  if top != nil {
    rows_count_the_walk(nodes, nodes[top].left)
    rows_count_the_walk(nodes, nodes[top].right)
    if nodes[top].is_open { rows_count_the_walk(nodes, nodes[top].children) }
  }
}

// The row where a subtree begins, found by climbing from it. It's none if the subtree is hidden.
spec fn start_of(nodes: [Node], top: Slot) -> Int? {
  decreases if top < nodes.size { (1 << 32) - Int(nodes[top].rows) } else { 0 }

  if root < nodes.size and top == nodes[root].children { return 0 }
  up = dependent(nodes, top)
  if up == nil or not is_counted(nodes, up) or nodes[up].rows <= nodes[top].rows { return none }
  holder = nodes[up]
  start = try start_of(nodes, up)
  if top == holder.left { return start }
  below = start + nodes[holder.left].rows + 1
  if top == holder.right { below + rows_under(nodes, holder) } else { below }
}

// Climbing from any node that the walk meets gives the row where it met it. So it meets none twice.
proof fn climbing_undoes_the_walk(nodes: [Node], top: Slot, start: Int, offset: Int) {
  require is_sound(nodes), root < top < nodes.size, 0 <= offset < nodes[top].rows
  require start_of(nodes, top) == start
  decreases nodes[top].rows

  spec met = walk_from(nodes, top)[offset]
  claim met < nodes.size and nodes[met].left < nodes.size
  claim start_of(nodes, met) == start + offset - nodes[nodes[met].left].rows

  node = nodes[top]
  before = Int(nodes[node.left].rows)
  through = before + 1 + rows_under(nodes, node)
  prove is_counted(nodes, top) and is_linked(nodes, top)
  if offset < before {
    climbing_undoes_the_walk(nodes, node.left, start, offset)
  } else if offset >= through {
    climbing_undoes_the_walk(nodes, node.right, start + through, offset - through)
  } else if offset > before {
    climbing_undoes_the_walk(nodes, node.children, start + before + 1, offset - before - 1)
  }
}

// What a walk has yet to meet, when this is its stack.
spec fn rest_of_walk(nodes: [Node], pending: [Pending]) -> [Slot] {
  last = pending.last() else return []
  if last.slot >= nodes.size { return [] }
  node = nodes[last.slot]
  descendants = if node.is_open { walk_from(nodes, node.children) } else { [] }
  [last.slot]
    + descendants
    + walk_from(nodes, node.right)
    + rest_of_walk(nodes, pending[..pending.size - 1])
}
