// The terms in which the tree's calls make their claims.

part of row_tree

// Whether the tree stores its hierarchy correctly. The parts of that are defined in proofs/.
pub spec fn RowTree.is_sound(self) -> Bool { @is_arranged() and @is_counted() }

pub spec fn RowTree.has(self, slot: Int) -> Bool { @hierarchy.has(slot) and slot != root }

// Whether a range has these rows, or is none because they're hidden or there aren't any.
pub spec fn is_range(range: RowRange?, is_visible: Bool, start: Int, count: Int) -> Bool {
  if is_visible and count > 0 {
    range is some(rows) and rows.start == start and rows.count == count
  } else {
    range is none
  }
}

// Whether a range has the rows of a node and its descendants.
pub spec fn covers_branch(range: RowRange?, tree: Hierarchy, slot: Int) -> Bool {
  is_range(range, tree.is_visible(slot), tree.row(slot), tree.span(slot))
}

// Whether a range has the rows of a node's descendants.
pub spec fn covers_inside(range: RowRange?, tree: Hierarchy, slot: Int) -> Bool {
  is_range(range, tree.shows_children(slot), tree.row(slot) + 1, tree.rows_inside(slot))
}
