// Why an edit changes the walk by just one range of rows. The walk without a branch is the walk
// with that branch's nodes filtered out, and those are all next to each other.

part of hierarchy

// Whether it's `more` without a node's branch, or if the node is kept, with that node collapsed.
pub spec fn Hierarchy.is_cut_from(self, more: Hierarchy, node: Int, is_kept: Bool) -> Bool {
  more.is_tree()
    and more.has(node)
    and node != root
    and not (is_kept and @is_open(node))
    and every other: Int {
      if more.has(other) and not more.is_within(other, node) {
        @agrees_at(more, other, if is_kept { root } else { node })
      }
    }
}

// Whether a node is as it is in `more`, except that `gone` isn't one of its children.
pub spec fn Hierarchy.agrees_at(self, more: Hierarchy, node: Int, gone: Int) -> Bool {
  lost = Int(gone != root and more.parent(gone) == node)
  @is_open(node) == more.is_open(node)
    and @level(node) == more.level(node)
    and @level(node) < @level_limit
    and @children(node).size == more.children(node).size - lost
    and every index, child in @children(node) {
      child == more.children(node)[if index < more.index(gone) { index } else { index + lost }]
    }
}

spec fn Hierarchy.survives(self, met: Int, node: Int, is_kept: Bool) -> Bool {
  not @is_within(met, node) or (is_kept and met == node)
}

spec fn Hierarchy.survivors(self, walk: [Int], node: Int, is_kept: Bool) -> [Int] {
  walk.filter(met => @survives(met, node, is_kept))
}

proof fn cutting_filters_walk(
  less: Hierarchy,
  more: Hierarchy,
  node: Int,
  is_kept: Bool,
  parent: Int,
  count: Int,
) {
  spec fewer = count - Int(not is_kept and parent == more.parent(node) and count > more.index(node))

  require less.is_cut_from(more, node, is_kept),
    more.has(parent),
    not more.is_within(parent, node),
    0 <= count <= more.children(parent).size
  decreases (max(more.level_limit - more.level(parent), 0), count)

  claim less.walk_under(parent, fewer)
    == more.survivors(more.walk_under(parent, count), node, is_kept)

  child_follows_parent(more, node)
  gone = if is_kept { root } else { node }
  prove less.agrees_at(more, parent, gone), more.has_own_children(parent, root)
  if count > 0 {
    child = more.children(parent)[count - 1]
    child_follows_parent(more, child)
    cutting_filters_walk(less, more, node, is_kept, parent, count - 1)
    below = if more.is_open(child) { more.walk_under(child, more.children(child).size) } else { [] }
    prove more.walk_under(parent, count) == more.walk_under(parent, count - 1) + [child] + below
    if child == node {
      prove every at, met in below { not more.survives(met, node, is_kept) } by {
        walk_meets_descendant(more, child, more.children(child).size, at)
      }

      prove more.survivors(below, node, is_kept) == []
    } else {
      prove not more.is_within(child, node),
        less.agrees_at(more, child, gone),
        less.children(parent)[fewer - 1] == child
      cutting_filters_walk(less, more, node, is_kept, child, more.children(child).size)
    }
  }
}

proof fn branch_spans_descendant(tree: Hierarchy, met: Int, node: Int) {
  require tree.is_tree(),
    tree.has(met),
    tree.has(node),
    node != root,
    tree.is_visible(met),
    tree.is_within(met, node)
  decreases max(tree.level(met), 0)
  claim tree.is_visible(node),
    tree.row(node) + Int(met != node) <= tree.row(met),
    tree.row(met) + tree.span(met) <= tree.row(node) + tree.span(node)

  if met != node {
    branch_spans_descendant(tree, tree.parent(met), node)
    walk_grows(tree, tree.parent(met), tree.index(met) + 1, tree.children(tree.parent(met)).size)
  }
}

proof fn span_is_all_branch(tree: Hierarchy, node: Int, row: Int) {
  require tree.is_tree(),
    tree.has(node),
    node != root,
    tree.is_visible(node),
    tree.row(node) <= row < tree.row(node) + tree.span(node)
  claim 0 <= row < tree.walk().size,
    tree.is_within(tree.walk()[row], node),
    (tree.walk()[row] == node) == (row == tree.row(node))

  walk_meets_node(tree, node)
  if row > tree.row(node) {
    walk_meets_descendant(tree, node, tree.children(node).size, row - tree.row(node) - 1)
  }
}

// Whether one walk is another without these rows.
pub spec fn is_shortened(less: [Int], more: [Int], start: Int, end: Int) -> Bool {
  0 <= start <= end <= more.size and less == more[..start] + more[end..]
}

proof fn filtering_drops_range(
  tree: Hierarchy,
  walk: [Int],
  node: Int,
  is_kept: Bool,
  start: Int,
  end: Int,
) {
  require 0 <= start <= end <= walk.size,
    every row, met in walk {
      tree.survives(met, node, is_kept) == (row < start or row >= end)
    }

  claim is_shortened(tree.survivors(walk, node, is_kept), walk, start, end)
}

// Whether its walk is that of `more` without a node's branch, from this many rows into it.
pub spec fn Hierarchy.skips_branch(self, more: Hierarchy, node: Int, kept: Int) -> Bool {
  if more.is_visible(node) {
    is_shortened(@walk(), more.walk(), more.row(node) + kept, more.row(node) + more.span(node))
  } else {
    @walk() == more.walk()
  }
}

proof fn cutting_skips_branch(less: Hierarchy, more: Hierarchy, node: Int, is_kept: Bool) {
  require less.is_cut_from(more, node, is_kept)
  claim less.skips_branch(more, node, Int(is_kept))

  child_follows_parent(more, node)
  cutting_filters_walk(less, more, node, is_kept, root, more.children(root).size)
  start = if more.is_visible(node) { more.row(node) + Int(is_kept) } else { 0 }
  end = if more.is_visible(node) { more.row(node) + more.span(node) } else { 0 }
  if more.is_visible(node) { span_is_all_branch(more, node, end - 1) }

  prove every row, met in more.walk() {
    more.survives(met, node, is_kept) == (row < start or row >= end)
  } by {
    row_has_node(more, row)

    // The branch's nodes are all in its rows, and its rows have no others.
    if more.is_within(met, node) { branch_spans_descendant(more, met, node) }
    if start <= row < end { span_is_all_branch(more, node, row) }
  }

  filtering_drops_range(more, more.walk(), node, is_kept, start, end)
}

pub proof fn detaching_removes_rows(tree: Hierarchy, node: u32) {
  require tree.is_tree(), tree.has(node), node != root
  claim tree.detached(node).skips_branch(tree, node, 0),
    tree.detached(node).without(node).walk() == tree.detached(node).walk()
  claim tree.detached(node).keeps_order(tree, node),
    tree.detached(node).without(node).keeps_order(tree, node)

  child_follows_parent(tree, node)
  cutting_skips_branch(tree.detached(node), tree, node, false)
}

// `less` is the hierarchy in which the node is loose, or the one before it was added.
pub proof fn attaching_adds_rows(
  less: Hierarchy,
  loose: Hierarchy,
  node: u32,
  parent: Int,
  index: Int,
) {
  spec more = loose.attached(node, parent, index)

  require more.is_tree(), loose.level(root) == 0, loose.has(node), node != root
  require every other: Int {
    if loose.has(other) and other != node { less.agrees_at(loose, other, root) }
  }

  claim less.skips_branch(more, node, 0)

  prove more.parent(node) == parent,
    more.index(node) == index,
    0 <= index <= loose.children(parent).size
  prove every other: Int {
    if more.has(other) and not more.is_within(other, node) { less.agrees_at(more, other, node) }
  } by {
    attaching_keeps_outsiders(loose, more, node, other)
    prove other != node, less.agrees_at(loose, other, root)
  }

  cutting_skips_branch(less, more, node, false)
}

pub proof fn adding_keeps_others(tree: Hierarchy, node: u32, is_open: Bool) {
  spec loose = tree.with_node(node, is_open)
  claim every other: Int {
    if tree.has(other) and other != node {
      loose.has(other)
        and loose.parent(other) == tree.parent(other)
        and loose.index(other) == tree.index(other)
    }
  }

  require tree.is_tree(), node <= tree.size

  claim every other: Int {
    if loose.has(other) and other != node { tree.agrees_at(loose, other, root) }
  }
}

proof fn attaching_keeps_outsiders(loose: Hierarchy, more: Hierarchy, node: u32, other: Int) {
  require more.is_tree(), loose.level(root) == 0, more.has(other), not more.is_within(other, node)
  require every child: Int { child == node or more.parent(child) == loose.parent(child) }
  decreases max(more.level(other), 0)
  claim not loose.is_within(other, node)

  if other != root {
    attaching_keeps_outsiders(loose, more, node, more.parent(other))
  }
}

// Other states may differ too, as long as they're in that node's branch.
pub proof fn collapsing_removes_rows(less: Hierarchy, more: Hierarchy, node: Int) {
  require more.is_tree(),
    more.has(node),
    node != root,
    less.has_same_shape(more),
    not less.is_open(node)
  require every other: Int {
    more.is_within(other, node) or less.is_open(other) == more.is_open(other)
  }

  claim less.skips_branch(more, node, 1)

  cutting_skips_branch(less, more, node, true)
}

// Each of a node's collapsed ancestors is its stand-in, or is inside that.
pub proof fn stand_in_has_collapsed(tree: Hierarchy, node: Int, above: Int) {
  require tree.is_ancestor(above, node), not tree.is_open(above)
  decreases max(tree.level(node), 0)
  claim not tree.is_visible(node), tree.is_within(above, tree.stand_in(node))

  if tree.parent(node) != above { stand_in_has_collapsed(tree, tree.parent(node), above) }
}
