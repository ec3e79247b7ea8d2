// Why an edit changes the walk by just one range of rows. The walk without a branch is the walk
// with that branch's nodes filtered out, and those are all next to each other.

part of hierarchy

// Whether it's `more` without a node's rows, or if the node stays, with that node collapsed. `gone`
// is the root, or a node of that branch that has been taken from its parent.
pub spec fn Hierarchy.is_cut_from(
  self,
  more: Hierarchy,
  node: Int,
  gone: Int,
  stays: Bool,
) -> Bool {
  more.is_tree()
    and more.has(node)
    and node != root
    and (gone == root or (more.has(gone) and more.is_within(gone, node)))
    and (if stays { more.is_kept(node) } else { not more.carries_parent(node) })
    and (if gone == node {
      not stays
    } else {
      @keeps_level(more, node) and @span(node) == Int(stays)
    })
    and @agrees_outside(more, node, gone)
}

pub spec fn Hierarchy.agrees_outside(self, more: Hierarchy, node: Int, gone: Int) -> Bool {
  every other: Int {
    if more.has(other) and not more.is_within(other, node) { @agrees_at(more, other, gone) }
  }
}

pub spec fn Hierarchy.keeps_level(self, more: Hierarchy, node: Int) -> Bool {
  @level(node) == more.level(node) and @level(node) < @level_limit
}

// Whether a node is as it is in `more`, except that `gone` isn't one of its children.
pub spec fn Hierarchy.agrees_at(self, more: Hierarchy, node: Int, gone: Int) -> Bool {
  lost = Int(gone != root and more.parent(gone) == node)
  @is_open(node) == more.is_open(node)
    and @is_match(node) == more.is_match(node)
    and @keeps_level(more, node)
    and @children(node).size == more.children(node).size - lost
    and every index, child in @children(node) {
      child == more.children(node)[if index < more.index(gone) { index } else { index + lost }]
    }
}

spec fn Hierarchy.survives(self, met: Int, node: Int, stays: Bool) -> Bool {
  not @is_within(met, node) or (stays and met == node)
}

spec fn Hierarchy.survivors(self, walk: [Int], node: Int, stays: Bool) -> [Int] {
  walk.filter(met => @survives(met, node, stays))
}

// How many of a parent's first few children are left when one node has gone.
spec fn Hierarchy.count_without(self, gone: Int, parent: Int, count: Int) -> Int {
  count - Int(gone != root and parent == @parent(gone) and count > @index(gone))
}

proof fn cutting_filters_walk(
  less: Hierarchy,
  more: Hierarchy,
  node: Int,
  gone: Int,
  stays: Bool,
  parent: Int,
  count: Int,
) {
  spec fewer = more.count_without(gone, parent, count)
  spec lost = if not stays and parent == more.parent(node) and count > more.index(node) {
    more.span(node)
  } else {
    0
  }

  require less.is_cut_from(more, node, gone, stays),
    more.has(parent),
    not more.is_within(parent, node),
    0 <= count <= more.children(parent).size
  decreases (max(more.level_limit - more.level(parent), 0), count)

  claim less.walk_under(parent, fewer)
    == more.survivors(more.walk_under(parent, count), node, stays)
  claim more.rows_under(parent, count) >= lost,
    (less.rows_under(parent, fewer) > 0) == (more.rows_under(parent, count) > lost)

  child_follows_parent(more, node)
  if gone != root { child_follows_parent(more, gone) }
  prove less.agrees_at(more, parent, gone), more.has_own_children(parent, root)
  if count > 0 {
    child = more.children(parent)[count - 1]
    cutting_filters_walk(less, more, node, gone, stays, parent, count - 1)
    walk_takes_child(more, parent, count)
    if child == node {
      branch_has_no_survivors(more, node, stays)
      if gone != node { walk_takes_child(less, parent, fewer) }
    } else {
      prove not more.is_within(child, node),
        less.agrees_at(more, child, gone),
        less.children(parent)[fewer - 1] == child,
        more.count_without(gone, parent, count - 1) == fewer - 1
      cutting_filters_walk(less, more, node, gone, stays, child, more.children(child).size)
      walk_takes_child(less, parent, fewer)
      prove less.is_kept(child) == more.is_kept(child)
      prove less.branch(child) == more.survivors(more.branch(child), node, stays)
    }
  }
}

proof fn branch_has_no_survivors(tree: Hierarchy, node: Int, stays: Bool) {
  require tree.is_tree(), tree.has(node), not stays or tree.is_kept(node)
  claim tree.survivors(tree.branch(node), node, stays) == if stays { [node] } else { [] }

  below = tree.walk_under(node, tree.children(node).size)
  prove every at, met in below { not tree.survives(met, node, stays) } by {
    walk_meets_descendant(tree, node, tree.children(node).size, at)
  }
}

proof fn branch_spans_descendant(tree: Hierarchy, met: Int, node: Int) {
  require tree.is_tree(),
    tree.has(met),
    tree.has(node),
    node != root,
    tree.has_row(met),
    tree.is_within(met, node)
  decreases max(tree.level(met), 0)
  claim tree.has_row(node),
    tree.row(node) + Int(met != node) <= tree.row(met),
    tree.row(met) + tree.span(met) <= tree.row(node) + tree.span(node)

  if met != node {
    parent_spans_child(tree, met)
    branch_spans_descendant(tree, tree.parent(met), node)
  }
}

proof fn span_is_all_branch(tree: Hierarchy, node: Int, row: Int) {
  require tree.is_tree(),
    tree.has(node),
    node != root,
    tree.has_row(node),
    tree.row(node) <= row < tree.row(node) + tree.span(node)
  claim 0 <= row < tree.walk().size,
    tree.is_within(tree.walk()[row], node),
    (tree.walk()[row] == node) == (row == tree.row(node))

  walk_meets_node(tree, node)
  if row > tree.row(node) {
    walk_meets_descendant(tree, node, tree.children(node).size, row - tree.row(node) - 1)
  }
}

// Whether one walk is another without these rows.
pub spec fn is_shortened(less: [Int], more: [Int], start: Int, end: Int) -> Bool {
  0 <= start <= end <= more.size and less == more[..start] + more[end..]
}

proof fn filtering_drops_range(
  tree: Hierarchy,
  walk: [Int],
  node: Int,
  stays: Bool,
  start: Int,
  end: Int,
) {
  require 0 <= start <= end <= walk.size,
    every row, met in walk {
      tree.survives(met, node, stays) == (row < start or row >= end)
    }

  claim is_shortened(tree.survivors(walk, node, stays), walk, start, end)
}

// Whether its walk is that of `more` without a node's branch, from this many rows into it.
pub spec fn Hierarchy.skips_branch(self, more: Hierarchy, node: Int, kept: Int) -> Bool {
  if more.has_row(node) {
    is_shortened(@walk(), more.walk(), more.row(node) + kept, more.row(node) + more.span(node))
  } else {
    @walk() == more.walk()
  }
}

proof fn cutting_skips_branch(less: Hierarchy, more: Hierarchy, node: Int, gone: Int, stays: Bool) {
  require less.is_cut_from(more, node, gone, stays)
  claim less.skips_branch(more, node, Int(stays))

  cutting_filters_walk(less, more, node, gone, stays, root, more.children(root).size)
  start = if more.has_row(node) { more.row(node) + Int(stays) } else { 0 }
  end = if more.has_row(node) { more.row(node) + more.span(node) } else { 0 }
  if more.has_row(node) { span_is_all_branch(more, node, end - 1) }

  prove every row, met in more.walk() {
    more.survives(met, node, stays) == (row < start or row >= end)
  } by {
    row_has_node(more, row)

    // The branch's nodes are all in its rows.
    if more.is_within(met, node) { branch_spans_descendant(more, met, node) }

    // And its rows have no others.
    if start <= row < end { span_is_all_branch(more, node, row) }
  }

  filtering_drops_range(more, more.walk(), node, stays, start, end)
}

// Whether it's `more` without a node's rows, since that node has gone or is filtered out.
pub spec fn Hierarchy.has_lost(self, more: Hierarchy, node: Int, gone: Int) -> Bool {
  more.is_tree()
    and more.has(node)
    and node != root
    and (gone == node or (gone == root and @keeps_level(more, node) and not @is_kept(node)))
    and @agrees_outside(more, node, gone)
}

// The ancestors that were only kept for that node's sake are filtered out.
proof fn losing_empties_ancestors(
  less: Hierarchy,
  more: Hierarchy,
  node: Int,
  gone: Int,
  parent: Int,
  count: Int,
) {
  spec fewer = more.count_without(gone, parent, count)

  require less.has_lost(more, node, gone),
    more.has(parent),
    more.is_within(parent, more.outermost_with(node)),
    not more.is_within(parent, node),
    0 <= count <= more.children(parent).size
  decreases (max(more.level_limit - more.level(parent), 0), count)

  claim less.rows_under(parent, fewer) == 0, not less.is_match(parent)

  child_follows_parent(more, node)
  prove less.agrees_at(more, parent, gone), more.has_own_children(parent, root)
  if more.is_match(parent) { outermost_has_no_other_match(more, node, parent) }
  if count > 0 {
    child = more.children(parent)[count - 1]
    child_follows_parent(more, child)
    losing_empties_ancestors(less, more, node, gone, parent, count - 1)
    if child != node {
      losing_empties_ancestors(less, more, node, gone, child, more.children(child).size)
    }

    if child != gone { walk_takes_child(less, parent, fewer) }
  }
}

pub proof fn losing_skips_branch(less: Hierarchy, more: Hierarchy, node: Int, gone: Int) {
  spec top = more.outermost_with(node)

  require less.has_lost(more, node, gone)

  claim less.skips_branch(more, top, 0)

  outermost_carries_nothing(more, node)
  if top != node {
    losing_empties_ancestors(less, more, node, gone, top, more.children(top).size)
  }

  prove every other: Int {
    if more.is_within(other, node) { more.is_within(other, top) }
  } by {
    ancestors_are_nested(more, other, node, top)
  }

  cutting_skips_branch(less, more, top, gone, false)
}

pub proof fn detaching_removes_rows(tree: Hierarchy, node: u32) {
  require tree.is_tree(), tree.has(node), node != root
  claim tree.detached(node).skips_branch(tree, tree.outermost_with(node), 0),
    tree.detached(node).without(node).walk() == tree.detached(node).walk()
  claim tree.detached(node).keeps_order(tree, node),
    tree.detached(node).without(node).keeps_order(tree, node)

  child_follows_parent(tree, node)
  losing_skips_branch(tree.detached(node), tree, node, node)
}

// `less` is the hierarchy in which the node is loose, or the one before it was added.
pub proof fn attaching_adds_rows(
  less: Hierarchy,
  loose: Hierarchy,
  node: u32,
  parent: Int,
  index: Int,
) {
  spec more = loose.attached(node, parent, index)

  require more.is_tree(), loose.level(root) == 0, loose.has(node), node != root
  require every other: Int {
    if loose.has(other) and other != node { less.agrees_at(loose, other, root) }
  }

  claim less.skips_branch(more, more.outermost_with(node), 0)

  prove more.parent(node) == parent,
    more.index(node) == index,
    0 <= index <= loose.children(parent).size
  prove every other: Int {
    if more.has(other) and not more.is_within(other, node) { less.agrees_at(more, other, node) }
  } by {
    attaching_keeps_outsiders(loose, more, node, other)
    prove other != node, less.agrees_at(loose, other, root)
  }

  losing_skips_branch(less, more, node, node)
}

pub proof fn adding_keeps_others(tree: Hierarchy, node: u32, is_open: Bool, is_match: Bool) {
  spec loose = tree.with_node(node, is_open, is_match)
  claim every other: Int {
    if tree.has(other) and other != node {
      loose.has(other)
        and loose.parent(other) == tree.parent(other)
        and loose.index(other) == tree.index(other)
    }
  }

  require tree.is_tree(), node <= tree.size

  claim every other: Int {
    if loose.has(other) and other != node { tree.agrees_at(loose, other, root) }
  }
}

pub proof fn inserting_keeps_flags(
  tree: Hierarchy,
  node: u32,
  is_open: Bool,
  is_match: Bool,
  parent: Int,
  index: Int,
) {
  spec loose = tree.with_node(node, is_open, is_match)
  spec more = loose.attached(node, parent, index)

  claim loose.is_open(node) == is_open, loose.is_match(node) == is_match
  claim more.has_flags_of(tree, node, is_open, is_match)
}

proof fn attaching_keeps_outsiders(loose: Hierarchy, more: Hierarchy, node: u32, other: Int) {
  require more.is_tree(), loose.level(root) == 0, more.has(other), not more.is_within(other, node)
  require every child: Int { child == node or more.parent(child) == loose.parent(child) }
  decreases max(more.level(other), 0)
  claim not loose.is_within(other, node)

  if other != root {
    attaching_keeps_outsiders(loose, more, node, more.parent(other))
  }
}

// Other states may differ too, as long as they're in that node's branch.
pub proof fn collapsing_removes_rows(less: Hierarchy, more: Hierarchy, node: Int) {
  require more.is_tree(),
    more.has(node),
    node != root,
    less.has_same_shape(more),
    not less.is_open(node)
  require every other: Int {
    more.is_within(other, node) or less.is_open(other) == more.is_open(other)
  }

  claim less.skips_branch(more, node, 1)

  states_keep_kept(more, less, node, more.children(node).size)
  cutting_skips_branch(less, more, node, root, more.is_kept(node))
}

pub proof fn unmatching_removes_rows(less: Hierarchy, more: Hierarchy, node: Int) {
  require more.is_tree(), more.has(node), node != root, more.is_match(node)
  require less.has_set_flags(more, node, more.is_open(node), false)
  claim if less.is_kept(node) {
    less.walk() == more.walk()
  } else {
    less.skips_branch(more, more.outermost_with(node), 0)
  }

  if less.is_kept(node) {
    kept_node_keeps_walk(less, more, node, root, more.children(root).size)
  } else {
    losing_skips_branch(less, more, node, root)
  }
}

// Whether a node matches makes no difference while it has a kept child.
proof fn kept_node_keeps_walk(
  less: Hierarchy,
  more: Hierarchy,
  node: Int,
  parent: Int,
  count: Int,
) {
  require less.has_set_flags(more, node, more.is_open(node), false), less.is_kept(node)
  require more.is_tree(), more.has(parent), count <= more.children(parent).size, more.is_match(node)
  decreases (max(more.level_limit - more.level(parent), 0), max(count, 0))
  claim less.walk_under(parent, count) == more.walk_under(parent, count)

  if count > 0 {
    child = more.children(parent)[count - 1]
    kept_node_keeps_walk(less, more, node, parent, count - 1)
    kept_node_keeps_walk(less, more, node, child, more.children(child).size)
  }
}

// Each of a node's collapsed ancestors is its stand-in, or is inside that.
pub proof fn stand_in_has_collapsed(tree: Hierarchy, node: Int, above: Int) {
  require tree.is_ancestor(above, node), not tree.is_open(above)
  decreases max(tree.level(node), 0)
  claim not tree.is_visible(node), tree.is_within(above, tree.stand_in(node))

  if tree.parent(node) != above { stand_in_has_collapsed(tree, tree.parent(node), above) }
}
