// The terms in which the tree's calls make their claims.

part of row_tree

pub spec fn RowTree.has(self, slot: Int) -> Bool { @hierarchy.has(slot) and slot != root }

// Whether a range has these rows, or is none because they're hidden or there aren't any.
pub spec fn is_range(range: RowRange?, is_visible: Bool, start: Int, count: Int) -> Bool {
  if is_visible and count > 0 {
    range is some(rows) and rows.start == start and rows.count == count
  } else {
    range is none
  }
}

// Whether a range has the rows of a node and its descendants.
pub spec fn covers_branch(range: RowRange?, tree: Hierarchy, slot: Int) -> Bool {
  is_range(range, tree.is_visible(slot), tree.row(slot), tree.span(slot))
}

// Whether it has those, and the rows of the ancestors that are only kept for their sake.
pub spec fn covers_with_ancestors(range: RowRange?, tree: Hierarchy, slot: Int) -> Bool {
  covers_branch(range, tree, tree.outermost_with(slot))
}

// Whether a range has the rows of a node's descendants.
pub spec fn covers_inside(range: RowRange?, tree: Hierarchy, slot: Int) -> Bool {
  is_range(range, tree.shows_children(slot), tree.row(slot) + 1, tree.rows_inside(slot))
}

// The node that a place is next to or under.
pub spec fn Place.anchor(self) -> Slot {
  :first_in(anchor) | :last_in(anchor) | :before(anchor) | :after(anchor) = self
  anchor
}

pub spec fn Place.is_in(self, tree: Hierarchy) -> Bool {
  tree.has(@anchor()) and (@anchor() != root or self is :first_in(_) | :last_in(_))
}

// The parent that a node gets at this place.
pub spec fn Place.parent(self, tree: Hierarchy) -> Int {
  match self {
    :first_in(parent) | :last_in(parent) => parent
    :before(sibling) | :after(sibling) => tree.parent(sibling)
  }
}

// How many of that parent's children come before it.
pub spec fn Place.index(self, tree: Hierarchy) -> Int {
  match self {
    :first_in(_) => 0
    :last_in(parent) => tree.children(parent).size
    :before(sibling) => tree.index(sibling)
    :after(sibling) => tree.index(sibling) + 1
  }
}

// Whether a node is at this place.
pub spec fn Place.has(self, tree: Hierarchy, slot: Slot) -> Bool {
  tree.parent(slot) == @parent(tree) and match self {
    :first_in(_) => tree.index(slot) == 0
    :last_in(_) => tree.is_last_child(slot)
    :before(sibling) => sibling == slot or tree.index(sibling) == tree.index(slot) + 1
    :after(sibling) => sibling == slot or tree.index(sibling) == tree.index(slot) - 1
  }
}

// The hierarchy with a loose node put at a place.
pub spec fn placed(tree: Hierarchy, slot: Slot, place: Place) -> Hierarchy {
  tree.attached(slot, place.parent(tree), place.index(tree))
}

// Whether a line is the truth about the node that the walk meets at its row.
pub spec fn RowTree.is_line(self, line: Line) -> Bool {
  @has(line.slot)
    and @hierarchy.walk().get(line.row) == line.slot
    and line.is_reused == @reused.at(line.slot)
    and line.depth + 1 == @hierarchy.level(line.slot)
    and line.is_last_child == @hierarchy.is_last_kept(line.slot)
    and line.has_children == @hierarchy.has_kept_child(line.slot, 0)
    and line.is_open == @hierarchy.is_open(line.slot)
    and line.is_match == @hierarchy.is_match(line.slot)
}

// The walk without a range of its rows, or none if the range is empty or runs past its end.
pub spec fn walk_without(tree: Hierarchy, range: RowRange?) -> [Int]? {
  walk = tree.walk()
  RowRange { start, count } = range else return walk
  if count > 0 and start + count <= walk.size {
    walk[..start] + walk[start + count..]
  } else {
    none
  }
}

// Whether two walks are the same, apart from a range of each.
pub spec fn differ_by(
  before: Hierarchy,
  removed: RowRange?,
  after: Hierarchy,
  added: RowRange?,
) -> Bool {
  walk_without(before, removed) is some(rest) and walk_without(after, added) == rest
}

// Whether just these nodes match, and nothing else has changed.
pub spec fn RowTree.has_matches(self, before: Hierarchy, matches: [Slot]) -> Bool {
  @hierarchy.only_matches_differ(before) and every slot: Slot {
    if @has(slot) { @hierarchy.is_match(slot) == matches.has(slot) }
  }
}

// Whether these ranges have just the rows of one hierarchy whose nodes the other filters out. They
// ascend, aren't empty and don't touch.
pub spec fn names_missing_rows(ranges: [RowRange], tree: Hierarchy, other: Hierarchy) -> Bool {
  names_missing(ranges, tree.walk(), tree.walk().size, other)
}

// The same, for the first few rows of a walk.
pub spec fn names_missing(ranges: [RowRange], walk: [Int], count: Int, other: Hierarchy) -> Bool {
  (every at, range in ranges {
    range.count > 0
      and range.start + range.count <= count
      and every later in at + 1..ranges.size { range.start + range.count < ranges[later].start }
  })
    and every row, met in walk {
      if row < count { is_in_ranges(ranges, row) == not other.is_kept(met) }
    }
}

pub spec fn is_in_ranges(ranges: [RowRange], row: Int) -> Bool {
  any range in ranges { range.start <= row < range.start + range.count }
}
