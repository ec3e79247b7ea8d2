// Which nodes are kept, and which come and go together.

part of hierarchy

// Whether any of a node's children is kept, from an index on.
pub spec fn Hierarchy.has_kept_child(self, node: Int, from: Int) -> Bool {
  any index, child in @children(node) { index >= from and @is_kept(child) }
}

pub spec fn Hierarchy.is_last_kept(self, node: Int) -> Bool {
  not @has_kept_child(@parent(node), @index(node) + 1)
}

pub spec fn Hierarchy.has_match_within(self, top: Int) -> Bool {
  any node: Int { @has(node) and @is_match(node) and @is_within(node, top) }
}

// Whether a node is the only reason why its parent is kept.
pub spec fn Hierarchy.carries_parent(self, node: Int) -> Bool {
  not @is_match(@parent(node)) and @span(node) > 0 and @rows_inside(@parent(node)) == @span(node)
}

// The outermost ancestor that's only kept for this node's sake, or the node itself if none is.
pub spec fn Hierarchy.outermost_with(self, node: Int) -> Int {
  decreases max(@level(node), 0)
  claim @is_within(node, result)

  if 0 <= @level(@parent(node)) < @level(node) and @carries_parent(node) {
    @outermost_with(@parent(node))
  } else {
    node
  }
}

pub proof fn parent_spans_child(tree: Hierarchy, node: Int) {
  spec parent = tree.parent(node)

  require tree.is_tree(), tree.has(node), node != root

  claim tree.rows_under(parent, tree.index(node)) + tree.span(node) <= tree.rows_inside(parent)

  walk_grows(tree, parent, tree.index(node) + 1, tree.children(parent).size)
}

pub proof fn rows_show_kept_child(tree: Hierarchy, node: Int, from: Int) {
  require tree.is_tree(), tree.has(node), 0 <= from <= tree.children(node).size
  decreases tree.children(node).size - from
  claim tree.has_kept_child(node, from) == (tree.rows_under(node, from) < tree.rows_inside(node))

  if from < tree.children(node).size {
    walk_grows(tree, node, from + 1, tree.children(node).size)
    rows_show_kept_child(tree, node, from + 1)
  }
}

pub proof fn ancestor_is_kept(tree: Hierarchy, node: Int, above: Int) {
  require tree.is_tree(), tree.has(node), tree.is_kept(node), tree.is_within(node, above)
  decreases max(tree.level(node), 0)
  claim tree.is_kept(above)

  if node != above {
    parent_spans_child(tree, node)
    ancestor_is_kept(tree, tree.parent(node), above)
  }
}

proof fn rows_have_match(tree: Hierarchy, parent: Int, count: Int) {
  require tree.is_tree(),
    tree.has(parent),
    0 <= count <= tree.children(parent).size,
    tree.rows_under(parent, count) > 0
  decreases (max(tree.level_limit - tree.level(parent), 0), count)
  claim tree.has_match_within(parent)

  child = tree.children(parent)[count - 1]
  if not tree.is_kept(child) {
    rows_have_match(tree, parent, count - 1)
  } else {
    if not tree.is_match(child) { rows_have_match(tree, child, tree.children(child).size) }
    prove every node: Int {
      if tree.is_within(node, child) { tree.is_within(node, parent) }
    } by {
      within_parent(tree, node, child)
    }
  }
}

pub proof fn kept_means_match_within(tree: Hierarchy, top: Int) {
  require tree.is_tree(), tree.has(top)
  claim tree.is_kept(top) == tree.has_match_within(top)

  if tree.rows_inside(top) > 0 { rows_have_match(tree, top, tree.children(top).size) }
  prove every node: Int {
    if tree.has(node) and tree.is_match(node) and tree.is_within(node, top) { tree.is_kept(top) }
  } by {
    ancestor_is_kept(tree, node, top)
  }
}

// Opening and closing nodes doesn't change which are kept.
pub proof fn states_keep_kept(tree: Hierarchy, other: Hierarchy, parent: Int, count: Int) {
  require other.has_same_shape(tree)
  decreases (max(tree.level_limit - tree.level(parent), 0), max(count, 0))
  claim (other.rows_under(parent, count) > 0) == (tree.rows_under(parent, count) > 0)

  if 0 < count <= tree.children(parent).size {
    child = tree.children(parent)[count - 1]
    states_keep_kept(tree, other, parent, count - 1)
    if tree.level(parent) < tree.level(child) < tree.level_limit {
      states_keep_kept(tree, other, child, tree.children(child).size)
    }
  }
}

// If a node carries its parent, whatever else is kept under that parent is in the node's branch.
proof fn carrier_has_all_kept(tree: Hierarchy, node: Int, other: Int) {
  spec parent = tree.parent(node)

  require tree.is_tree(), tree.has(node), node != root, tree.carries_parent(node)
  require tree.has(other), tree.is_kept(other), tree.is_ancestor(parent, other)
  decreases max(tree.level(other), 0)

  claim tree.is_within(other, node)

  parent_spans_child(tree, node)
  parent_spans_child(tree, other)
  if tree.parent(other) != parent {
    carrier_has_all_kept(tree, node, tree.parent(other))
  } else if other != node {
    walk_grows(
      tree,
      parent,
      min(tree.index(node), tree.index(other)) + 1,
      max(tree.index(node), tree.index(other)),
    )
  }
}

proof fn outermost_has_no_other_match(tree: Hierarchy, node: Int, other: Int) {
  require tree.is_tree(), tree.has(node), node != root
  require tree.has(other), tree.is_match(other), tree.is_within(other, tree.outermost_with(node))
  decreases max(tree.level(node), 0)
  claim tree.is_within(other, node)

  if tree.carries_parent(node) {
    outermost_has_no_other_match(tree, tree.parent(node), other)
    carrier_has_all_kept(tree, node, other)
  }
}

proof fn outermost_carries_nothing(tree: Hierarchy, node: Int) {
  spec top = tree.outermost_with(node)

  require tree.is_tree(), tree.has(node), node != root
  decreases max(tree.level(node), 0)

  claim tree.has(top), top != root, not tree.carries_parent(top)

  if tree.carries_parent(node) { outermost_carries_nothing(tree, tree.parent(node)) }
}

// The nodes of a walk that are kept in this hierarchy.
pub spec fn Hierarchy.kept_among(self, walk: [Int]) -> [Int] { walk.filter(met => @is_kept(met)) }

// The nodes that have rows both before and after a filter are in the same order.
pub proof fn filtering_keeps_order(before: Hierarchy, after: Hierarchy, parent: Int, count: Int) {
  require before.is_tree(),
    after.only_matches_differ(before),
    before.has(parent),
    0 <= count <= before.children(parent).size
  decreases (max(before.level_limit - before.level(parent), 0), count)
  claim after.kept_among(before.walk_under(parent, count))
    == before.kept_among(after.walk_under(parent, count))

  if count > 0 {
    prove before.has_own_children(parent, root)
    child = before.children(parent)[count - 1]
    prove before.is_under_parent(child)
    filtering_keeps_order(before, after, parent, count - 1)
    filtering_keeps_order(before, after, child, before.children(child).size)
    walk_takes_child(before, parent, count)
    walk_takes_child(after, parent, count)
  }
}

// The rows that a node's branch has in the walk when it's visible.
spec fn Hierarchy.branch(self, node: Int) -> [Int] {
  if not @is_kept(node) { return [] }
  [node] + if @is_open(node) { @walk_under(node, @children(node).size) } else { [] }
}

proof fn walk_takes_child(tree: Hierarchy, parent: Int, count: Int) {
  spec child = tree.children(parent)[count - 1]

  require 0 < count <= tree.children(parent).size,
    tree.level(parent) < tree.level(child) < tree.level_limit

  claim tree.walk_under(parent, count) == tree.walk_under(parent, count - 1) + tree.branch(child)
  claim tree.rows_under(parent, count) == tree.rows_under(parent, count - 1) + tree.span(child)
  claim tree.rows_inside(child) == tree.walk_under(child, tree.children(child).size).size,
    tree.branch(child).size == tree.span(child)
}
