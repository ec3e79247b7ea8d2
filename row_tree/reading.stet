// The calls that read many nodes at once.

part of row_tree

pub data Line { slot: Slot, row: Size, depth: Size, is_last_child: Bool }

// A node that a walk has yet to visit. After it come its descendants and its right subtree.
type Pending { slot: Slot, depth: Size }

// Returns the lines of these rows. It finds the first by the counts, and walks on from there.
pub fn RowTree.lines(self, start: Size, end: Size) -> List<Line> {
  require start < end <= @row_count()
  proved require @is_sound()
  claim result.size == end - start
  claim every at, line in result { line.row == start + at and line.slot == @walk()[line.row] }

  var pending = @pending_at(start), lines = List<Line>()
  lines.reserve(end - start)
  for row in start..end {
    invariant rest_of_walk(@nodes, pending) == @walk()[row..] and lines.size == row - start
    invariant every at, line in lines { line.row == start + at and line.slot == @walk()[line.row] }

    Pending { slot, depth } = pending.pop() else panic("the counts say that there's another row")
    node = @nodes[slot]
    @push_leftmost(edit pending, node.right, depth)

    // What's pending at one depth is all under one parent.
    lines.push(Line { slot, row, depth, is_last_child: pending.last()?.depth != depth })
    if node.is_open { @push_leftmost(edit pending, node.children, depth + 1) }
  }

  lines
}

// Returns the stack that a walk from the top would have when it got to this row.
fn RowTree.pending_at(self, row: Size) -> List<Pending> {
  require row < @row_count()
  proved require @is_sound()
  claim rest_of_walk(@nodes, result) == @walk()[row..]

  var pending = List<Pending>(), at = @nodes[root].children, offset: Int = row, depth: Size = 0
  loop {
    invariant at < @nodes.size and 0 <= offset < @nodes[at].rows
    invariant walk_from(@nodes, at)[offset..] + rest_of_walk(@nodes, pending) == @walk()[row..]

    node = @nodes[at]
    before = @rows(node.left)
    if offset <= before {
      pending.push(Pending { slot: at, depth })
      if offset == before { return pending }
      at = node.left
    } else if offset < before + @span(at) {
      @push_leftmost(edit pending, node.right, depth)
      offset -= before + 1
      at = node.children
      depth += 1
    } else {
      offset -= before + @span(at)
      at = node.right
    }
  }
}

// Pushes the path from the top of a subtree to its first sibling.
fn RowTree.push_leftmost(self, edit pending: List<Pending>, top: Slot, depth: Size) {
  spec rest = walk_from(@nodes, top) + rest_of_walk(@nodes, old pending)
  claim if @is_sound() { rest_of_walk(@nodes, pending) == rest }

  var at = top
  while at != nil {
    invariant if @is_sound() {
      walk_from(@nodes, at) + rest_of_walk(@nodes, pending) == rest
    }

    pending.push(Pending { slot: at, depth })
    at = @nodes[at].left
  }
}

// Returns the lines of a row's ancestors, outermost first.
pub fn RowTree.ancestor_lines(self, row: Size) -> List<Line> {
  require row < @row_count()

  var lines = List<Line>(), at = @nodes[root].children, start: Size = 0, has_later_sibling = false
  loop {
    node = @nodes[at]
    own_row = start + @rows(node.left)
    if row == own_row { return lines }

    if row < own_row {
      has_later_sibling = true
      at = node.left
    } else if row < own_row + @span(at) {
      is_last_child = not has_later_sibling and node.right == nil
      lines.push(Line { slot: at, row: own_row, depth: lines.size, is_last_child })
      has_later_sibling = false
      start = own_row + 1
      at = node.children
    } else {
      start = own_row + @span(at)
      at = node.right
    }
  }
}

// Returns a node and then all of its descendants, hidden or not, in top-down order.
pub fn RowTree.branch(self, top: Slot) -> List<Slot> {
  var slots: List<Slot> = [top], pending = List<Pending>()
  @push_leftmost(edit pending, @nodes[top].children, 1)
  while pending.pop() is some(Pending { slot, depth }) {
    slots.push(slot)
    @push_leftmost(edit pending, @nodes[slot].right, depth)
    @push_leftmost(edit pending, @nodes[slot].children, depth + 1)
  }

  slots
}
