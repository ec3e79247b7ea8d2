// What the row numbers mean: they're positions in a top-down walk that skips collapsed branches and
// filtered-out nodes.

part of hierarchy

// The nodes that have rows, in order.
pub spec fn Hierarchy.walk(self) -> [Int] { @walk_under(root, @children(root).size) }

// Walks those of a node's first few children that are kept, and whatever is open below them.
pub spec fn Hierarchy.walk_under(self, parent: Int, count: Int) -> [Int] {
  decreases (max(@level_limit - @level(parent), 0), max(count, 0))

  if not 0 < count <= @children(parent).size { return [] }
  child = @children(parent)[count - 1]

  // The levels are only here to show that it ends. In a tree they always pass this test.
  is_deeper = @level(parent) < @level(child) < @level_limit
  inside = if is_deeper { @walk_under(child, @children(child).size) } else { [] }
  if not @is_match(child) and inside.size == 0 { return @walk_under(parent, count - 1) }
  @walk_under(parent, count - 1) + [child] + if @is_open(child) { inside } else { [] }
}

// Whether a node or any of its descendants matches, as `kept_means_match_within` shows.
pub spec fn Hierarchy.is_kept(self, node: Int) -> Bool { @is_match(node) or @rows_inside(node) > 0 }

pub spec fn Hierarchy.has_row(self, node: Int) -> Bool { @is_kept(node) and @is_visible(node) }

// Whether none of a node's ancestors is collapsed.
pub spec fn Hierarchy.is_visible(self, node: Int) -> Bool {
  decreases max(@level(node), 0)

  parent = @parent(node)
  not 0 <= @level(parent) < @level(node) or (@is_open(parent) and @is_visible(parent))
}

pub spec fn Hierarchy.shows_children(self, node: Int) -> Bool {
  @is_open(node) and @is_visible(node)
}

pub spec fn Hierarchy.is_ancestor(self, above: Int, node: Int) -> Bool {
  above != node and @is_within(node, above)
}

pub spec fn Hierarchy.is_last_child(self, node: Int) -> Bool {
  @index(node) + 1 == @children(@parent(node)).size
}

// The rows that a node's first few children take up when they're visible.
pub spec fn Hierarchy.rows_under(self, parent: Int, count: Int) -> Int {
  opaque

  claim result >= 0, count > 0 or result == 0

  @walk_under(parent, count).size
}

pub spec fn Hierarchy.rows_inside(self, node: Int) -> Int {
  @rows_under(node, @children(node).size)
}

// The rows that a node's branch takes up when it's visible.
pub spec fn Hierarchy.span(self, node: Int) -> Int {
  if not @is_kept(node) { return 0 }
  1 + if @is_open(node) { @rows_inside(node) } else { 0 }
}

// Where the walk meets a node that has a row, as `walk_meets_node` and `row_has_node` show.
pub spec fn Hierarchy.row(self, node: Int) -> Int {
  decreases max(@level(node), 0)
  claim result >= -1

  parent = @parent(node)
  if 0 <= @level(parent) < @level(node) {
    @row(parent) + 1 + @rows_under(parent, @index(node))
  } else {
    -1
  }
}

// How a node's facts follow from its parent's.
pub proof fn child_follows_parent(tree: Hierarchy, node: Int) {
  spec parent = tree.parent(node)
  spec index = tree.index(node)

  require tree.is_tree(), tree.has(node), node != root

  claim tree.is_under_parent(node), tree.is_listed(node)
  claim tree.is_visible(node) == tree.shows_children(parent)
  claim tree.row(node) == tree.row(parent) + 1 + tree.rows_under(parent, index)
  claim tree.rows_under(parent, index + 1) == tree.rows_under(parent, index) + tree.span(node)
}

pub proof fn root_has_all_rows(tree: Hierarchy) {
  require tree.is_tree()
  claim tree.shows_children(root), tree.row(root) == -1, tree.rows_inside(root) == tree.walk().size
}

pub proof fn walk_grows(tree: Hierarchy, parent: Int, fewer: Int, count: Int) {
  require 0 <= fewer <= count <= tree.children(parent).size
  decreases count
  claim tree.walk_under(parent, fewer).is_prefix_of(tree.walk_under(parent, count))
  claim tree.rows_under(parent, fewer) <= tree.rows_under(parent, count)

  if fewer < count { walk_grows(tree, parent, fewer, count - 1) }
}

// Whatever the walk meets under a node is a descendant of it, in the row that's worked out for it.
proof fn walk_meets_descendant(tree: Hierarchy, parent: Int, count: Int, at: Int) {
  spec met = tree.walk_under(parent, count)[at]

  require tree.is_tree(),
    tree.has(parent),
    0 <= count <= tree.children(parent).size,
    0 <= at < tree.walk_under(parent, count).size
  decreases (max(tree.level_limit - tree.level(parent), 0), count)

  claim tree.has(met),
    tree.is_kept(met),
    tree.level(met) > tree.level(parent),
    tree.is_within(met, parent)
  claim tree.is_visible(met) == tree.shows_children(parent),
    tree.row(met) == tree.row(parent) + 1 + at

  prove count > 0, tree.has_own_children(parent, root)
  child = tree.children(parent)[count - 1]
  before = tree.walk_under(parent, count - 1).size
  if at < before {
    walk_meets_descendant(tree, parent, count - 1, at)
  } else if at > before {
    walk_meets_descendant(tree, child, tree.children(child).size, at - before - 1)
    within_parent(tree, tree.walk_under(child, tree.children(child).size)[at - before - 1], child)
  }
}

pub proof fn within_parent(tree: Hierarchy, node: Int, top: Int) {
  require tree.is_under_parent(top), tree.is_within(node, top)
  decreases max(tree.level(node), 0)
  claim tree.is_within(node, tree.parent(top))

  if node != top { within_parent(tree, tree.parent(node), top) }
}

pub proof fn node_is_within_root(tree: Hierarchy, node: Int) {
  require tree.is_tree(), tree.has(node)
  decreases max(tree.level(node), 0)
  claim tree.is_within(node, root)

  if node != root { node_is_within_root(tree, tree.parent(node)) }
}

pub proof fn row_has_node(tree: Hierarchy, row: Int) {
  spec node = tree.walk()[row]

  require tree.is_tree(), 0 <= row < tree.walk().size

  claim tree.has(node), node != root, tree.has_row(node), tree.row(node) == row

  walk_meets_descendant(tree, root, tree.children(root).size, row)
}

// The walk under an open, visible node is part of the whole walk.
proof fn walk_includes(tree: Hierarchy, node: Int, count: Int, at: Int) {
  require tree.is_tree(),
    tree.has(node),
    tree.shows_children(node),
    0 <= count <= tree.children(node).size,
    0 <= at < tree.walk_under(node, count).size
  decreases max(tree.level(node), 0)
  claim tree.walk().get(tree.row(node) + 1 + at) == tree.walk_under(node, count)[at]

  walk_grows(tree, node, count, tree.children(node).size)
  if node != root {
    walk_includes(
      tree,
      tree.parent(node),
      tree.index(node) + 1,
      tree.rows_under(tree.parent(node), tree.index(node)) + 1 + at,
    )
  }
}

pub proof fn walk_meets_node(tree: Hierarchy, node: Int) {
  require tree.is_tree(), tree.has(node), node != root, tree.has_row(node)
  claim tree.walk().get(tree.row(node)) == node

  walk_includes(
    tree,
    tree.parent(node),
    tree.index(node) + 1,
    tree.rows_under(tree.parent(node), tree.index(node)),
  )
}

// The node whose row stands for a kept one. That's itself if it's visible, and otherwise its
// outermost collapsed ancestor, as `stand_in_is_outermost` shows.
pub spec fn Hierarchy.stand_in(self, node: Int) -> Int {
  decreases max(@level(node), 0)
  claim @is_within(node, result)

  if @is_visible(node) { node } else { @stand_in(@parent(node)) }
}

pub proof fn stand_in_is_outermost(tree: Hierarchy, node: Int) {
  spec shown = tree.stand_in(node)

  require tree.is_tree(), tree.has(node), node != root
  decreases max(tree.level(node), 0)

  claim tree.has(shown), shown != root, tree.is_visible(shown)
  claim if tree.is_visible(node) {
    shown == node
  } else {
    tree.is_ancestor(shown, node) and not tree.is_open(shown)
  }

  if not tree.is_visible(node) { stand_in_is_outermost(tree, tree.parent(node)) }
}

// No visible node is between a node and its stand-in.
pub proof fn stand_in_is_innermost(tree: Hierarchy, node: Int, above: Int) {
  require tree.is_within(node, above), tree.is_visible(above)
  decreases max(tree.level(node), 0)
  claim tree.is_within(tree.stand_in(node), above)

  if not tree.is_visible(node) { stand_in_is_innermost(tree, tree.parent(node), above) }
}

// A node's ancestors are in one line.
pub proof fn ancestors_are_nested(tree: Hierarchy, node: Int, inner: Int, outer: Int) {
  require tree.is_within(node, inner), tree.level(outer) <= tree.level(inner)
  decreases max(tree.level(node), 0)
  claim tree.is_within(node, outer) == tree.is_within(inner, outer)

  if node != inner { ancestors_are_nested(tree, tree.parent(node), inner, outer) }
}

pub proof fn ancestor_has_children(tree: Hierarchy, node: Int, above: Int) {
  require tree.is_tree(), tree.has(node), tree.is_ancestor(above, node)
  decreases max(tree.level(node), 0)
  claim tree.has(above), tree.children(above).size > 0

  if tree.parent(node) != above { ancestor_has_children(tree, tree.parent(node), above) }
}

// Whether the same nodes have the same children in the same order, and the same ones match,
// whatever is open.
pub spec fn Hierarchy.has_same_shape(self, other: Hierarchy) -> Bool {
  identical(self, Hierarchy { ..other, states: @states })
}

// Whether a node's ancestors below `next` have been opened. `outermost` is the last of those that
// was closed, or else the node itself.
pub spec fn Hierarchy.has_opened_below(
  self,
  before: Hierarchy,
  node: Int,
  next: Int,
  outermost: Int,
) -> Bool {
  @has_same_shape(before)
    and before.is_ancestor(next, node)
    and before.stand_in(node)
      == (if before.shows_children(next) { outermost } else { before.stand_in(next) })
    and every other: Int {
      @is_open(other)
        == (before.is_open(other)
          or (before.is_ancestor(other, node) and before.level(other) > before.level(next)))
    }
}

pub proof fn revealing_climbs(
  before: Hierarchy,
  earlier: Hierarchy,
  after: Hierarchy,
  node: u32,
  next: u32,
  outermost: Int,
) {
  require before.is_tree(),
    earlier.has(next),
    next != root,
    earlier.has_opened_below(before, node, next, outermost)
  require identical(
    after,
    if earlier.is_open(next) { earlier } else { earlier.with_state(next, true) },
  )
  claim after.has_opened_below(
    before,
    node,
    earlier.parent(next),
    if earlier.is_open(next) { outermost } else { next },
  )

  within_parent(before, node, next)
  prove every other: Int {
    if before.is_within(node, other) and before.level(other) == before.level(next) { other == next }
  } by {
    ancestors_are_nested(before, node, next, other)
  }
}

pub proof fn revealing_ends(before: Hierarchy, after: Hierarchy, node: u32, outermost: Int) {
  require before.is_tree(), after.has_opened_below(before, node, root, outermost)
  claim before.stand_in(node) == outermost
  claim every other: Int {
    after.is_open(other) == (before.is_open(other) or before.is_ancestor(other, node))
  }

  prove every other: Int {
    if before.is_within(node, other) and before.level(other) <= 0 { other == root }
  } by {
    ancestors_are_nested(before, node, root, other)
  }
}

// A node's state only hides what's below it.
pub proof fn state_keeps_visible(tree: Hierarchy, node: u32, is_open: Bool, other: Int) {
  require tree.is_tree(), tree.has(other), tree.level(other) <= tree.level(node)
  decreases max(tree.level(other), 0)
  claim tree.with_state(node, is_open).is_visible(other) == tree.is_visible(other)

  if other != root { state_keeps_visible(tree, node, is_open, tree.parent(other)) }
}
