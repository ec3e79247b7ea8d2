// What an outline's shape is, without the B-trees that store it: which node is whose child, in what
// order, which are open and which match. Only claims and proofs use this, so none of it is
// compiled.

part hierarchy/changes
part hierarchy/kept
part hierarchy/walk

import ./labels { Labels }

const root = 0

// A node is a number below `size`. The root is the parent of the top-level nodes.
pub spec data Hierarchy {
  size: Int,
  members: Labels<Bool>,
  parents: Labels<Int>,
  families: Labels<List<Int>>,
  indexes: Labels<Int>,
  states: Labels<Bool>,
  matches: Labels<Bool>,
  // Levels show that no node is its own ancestor, and the limit that a walk down ends.
  levels: Labels<Int>,
  level_limit: Int,
}

pub spec fn Hierarchy.has(self, node: Int) -> Bool { 0 <= node < @size and @members.at(node) }

pub spec fn Hierarchy.parent(self, node: Int) -> Int { @parents.at(node) }

pub spec fn Hierarchy.children(self, node: Int) -> [Int] { @families.at(node) }

// How many siblings come before a node.
pub spec fn Hierarchy.index(self, node: Int) -> Int { @indexes.at(node) }

pub spec fn Hierarchy.is_open(self, node: Int) -> Bool { @states.at(node) }

pub spec fn Hierarchy.is_match(self, node: Int) -> Bool { @matches.at(node) }

// How many ancestors a node has, with the root.
pub spec fn Hierarchy.level(self, node: Int) -> Int { @levels.at(node) }

// Whether a node is `top` or one of its descendants.
pub inline spec fn Hierarchy.is_within(self, node: Int, top: Int) -> Bool {
  leads_up(@parents, @levels, node, top)
}

pub spec fn leads_up(parents: Labels<Int>, levels: Labels<Int>, node: Int, top: Int) -> Bool {
  decreases max(levels.at(node), 0)
  claim if result and node != top { levels.at(top) < levels.at(node) }

  node == top
    or (0 <= levels.at(parents.at(node)) < levels.at(node)
      and leads_up(parents, levels, parents.at(node), top))
}

pub spec fn Hierarchy.is_tree(self) -> Bool { @is_tree_except(root) }

// A node that's being inserted, moved or removed isn't among its parent's children.
pub spec fn Hierarchy.is_tree_except(self, loose: Int) -> Bool {
  @size <= 1 << 32
    and @has(root)
    and @is_open(root)
    and @is_match(root)
    and @level(root) == 0
    and @level_limit > 0
    and (every node: Int {
      if @has(node) and node != root { @is_under_parent(node) }
    })
    and (every node: Int {
      if @has(node) and node != root and node != loose { @is_listed(node) }
    })
    and every node: Int {
      if @has(node) { @has_own_children(node, loose) }
    }
}

pub spec fn Hierarchy.is_under_parent(self, node: Int) -> Bool {
  @has(@parent(node))
    and @level(node) == @level(@parent(node)) + 1
    and 0 < @level(node) < @level_limit
}

pub spec fn Hierarchy.is_listed(self, node: Int) -> Bool {
  0 <= @index(node) < @children(@parent(node)).size
    and @children(@parent(node))[@index(node)] == node
}

pub spec fn Hierarchy.has_own_children(self, node: Int, loose: Int) -> Bool {
  every index, child in @children(node) {
    @has(child)
      and child != root
      and child != loose
      and @parent(child) == node
      and @index(child) == index
  }
}

pub spec fn Hierarchy.empty() -> Hierarchy {
  claim result.is_tree()

  Hierarchy {
    size: 1,
    members: Labels.all(true),
    parents: Labels.all(root),
    families: Labels<List<Int>>.all([]),
    indexes: Labels.all(0),
    states: Labels.all(true),
    matches: Labels.all(true),
    levels: Labels.all(0),
    level_limit: 2,
  }
}

pub spec fn Hierarchy.with_state(self, node: u32, is_open: Bool) -> Hierarchy {
  claim every other: Int {
    result.is_open(other) == if other == node { is_open } else { @is_open(other) }
  }

  Hierarchy { ..self, states: @states.set(node, is_open) }
}

pub spec fn Hierarchy.with_match(self, node: u32, is_match: Bool) -> Hierarchy {
  claim every other: Int {
    result.is_match(other) == if other == node { is_match } else { @is_match(other) }
  }

  Hierarchy { ..self, matches: @matches.set(node, is_match) }
}

// Whether nothing differs but which nodes match.
pub spec fn Hierarchy.only_matches_differ(self, other: Hierarchy) -> Bool {
  identical(self, Hierarchy { ..other, matches: @matches })
}

// Whether a node has these flags, and nothing else differs.
pub spec fn Hierarchy.has_set_flags(
  self,
  before: Hierarchy,
  node: Int,
  is_open: Bool,
  is_match: Bool,
) -> Bool {
  identical(self, Hierarchy { ..before, states: @states, matches: @matches })
    and @has_flags_of(before, node, is_open, is_match)
}

// Whether a node has these flags, and every other has those that it had.
pub spec fn Hierarchy.has_flags_of(
  self,
  before: Hierarchy,
  node: Int,
  is_open: Bool,
  is_match: Bool,
) -> Bool {
  every other: Int {
    @is_open(other) == (if other == node { is_open } else { before.is_open(other) })
      and @is_match(other) == (if other == node { is_match } else { before.is_match(other) })
  }
}

// Adds a loose node with no children.
pub spec fn Hierarchy.with_node(self, node: u32, is_open: Bool, is_match: Bool) -> Hierarchy {
  Hierarchy {
    size: max(@size, node + 1),
    members: @members.set(node, true),
    parents: @parents.set(node, root),
    families: @families.set(node, []),
    indexes: @indexes,
    states: @states.set(node, is_open),
    matches: @matches.set(node, is_match),
    levels: @levels.set(node, 1),
    level_limit: @level_limit + 1,
  }
}

// Takes a node out of its parent's children, which leaves it loose.
pub spec fn Hierarchy.detached(self, node: u32) -> Hierarchy {
  claim if @parent(node) >= 0 and @is_listed(node) {
    result.has_spliced(self, node, @parent(node), @index(node), -1)
  }

  parent = @parent(node)
  siblings = @children(parent)
  index = min(max(@index(node), 0), siblings.size)
  Hierarchy {
    ..self,
    families: @families.set(
      max(parent, 0),
      siblings[..index] + siblings[min(index + 1, siblings.size)..],
    ),
    indexes: @shifted(parent, index + 1, -1),
  }
}

// Puts a loose node among a parent's children.
pub spec fn Hierarchy.attached(self, node: u32, parent: Int, index: Int) -> Hierarchy {
  claim if parent >= 0 { result.has_spliced(self, node, parent, index, 1) }

  siblings = @children(parent)
  at = min(max(index, 0), siblings.size)
  Hierarchy {
    ..self,
    parents: @parents.set(node, parent),
    families: @families.set(max(parent, 0), siblings[..at] + [Int(node)] + siblings[at..]),
    indexes: @shifted(parent, index, 1).set(node, index),
    levels: @lowered(node, @level(parent) + 1 - @level(node)),
    level_limit: 2 * @level_limit,
  }
}

// Whether a parent has gained a child at an index, with a step of 1, or lost it, with a step of -1.
pub spec fn Hierarchy.has_spliced(
  self,
  before: Hierarchy,
  child: Int,
  parent: Int,
  index: Int,
  step: Int,
) -> Bool {
  @size == before.size
    and @parent(child) == parent
    and (step == -1 or @index(child) == index)
    and every node: Int {
      @has(node) == before.has(node)
        and @is_open(node) == before.is_open(node)
        and @is_match(node) == before.is_match(node)
        and (node == child or @parent(node) == before.parent(node))
        and @children(node).size
          == before.children(node).size + (if node == parent { step } else { 0 })
        and if node != child and before.has(node) {
          @index(node)
            == before.index(node)
              + if before.parent(node) == parent and before.index(node) >= index + Int(step == -1) {
                step
              } else {
                0
              }
        }
    }
}

// Whether the nodes that both have, apart from one, have the same parents and are in the same
// order.
pub spec fn Hierarchy.keeps_order(self, before: Hierarchy, except: Int) -> Bool {
  every node: Int {
    if node != except and node != root and @has(node) and before.has(node) {
      @parent(node) == before.parent(node) and every other: Int {
        if other != except
            and other != root
            and before.has(other)
            and before.parent(other) == before.parent(node) {
          (@index(other) < @index(node)) == (before.index(other) < before.index(node))
        }
      }
    }
  }
}

// The indexes, with a step added to those of a parent's later children.
pub spec fn Hierarchy.shifted(self, parent: Int, from: Int, step: Int) -> Labels<Int> {
  opaque

  claim every node: Int {
    result.at(node)
      == @index(node)
        + if 0 <= node < @size and @parent(node) == parent and @index(node) >= from {
          step
        } else {
          0
        }
  }

  @indexes.relabel(
    @size,
    node => @index(node) + if @parent(node) == parent and @index(node) >= from { step } else { 0 },
  )
}

// The levels, with a step added to those of a branch.
pub spec fn Hierarchy.lowered(self, top: Int, step: Int) -> Labels<Int> {
  opaque

  claim every node: Int {
    result.at(node)
      == @level(node) + if 0 <= node < @size and @is_within(node, top) { step } else { 0 }
  }

  @levels.relabel(@size, node => @level(node) + if @is_within(node, top) { step } else { 0 })
}

// Drops a loose node and its descendants.
pub spec fn Hierarchy.without(self, top: u32) -> Hierarchy {
  Hierarchy { ..self, members: @outside(top) }
}

pub spec fn Hierarchy.outside(self, top: Int) -> Labels<Bool> {
  opaque

  claim every node: Int {
    if 0 <= node < @size {
      result.at(node) == (@has(node) and not @is_within(node, top))
    }
  }

  @members.relabel(@size, node => @has(node) and not @is_within(node, top))
}

pub proof fn setting_keeps_tree(
  before: Hierarchy,
  after: Hierarchy,
  node: u32,
  is_open: Bool,
  is_match: Bool,
) {
  require before.is_tree(), node != root, after.has_set_flags(before, node, is_open, is_match)
  claim after.is_tree()
}

pub proof fn adding_keeps_tree(tree: Hierarchy, node: u32, is_open: Bool, is_match: Bool) {
  require tree.is_tree(), node <= tree.size, not tree.has(node)
  claim tree.with_node(node, is_open, is_match).is_tree_except(node)
}

pub proof fn detaching_keeps_tree(tree: Hierarchy, node: u32) {
  require tree.is_tree(), tree.has(node), node != root
  claim tree.detached(node).is_tree_except(node)

  prove tree.is_listed(node), tree.is_under_parent(node)
}

pub proof fn attaching_keeps_tree(tree: Hierarchy, node: u32, parent: Int, index: Int) {
  require tree.is_tree_except(node), tree.has(node), node != root
  require tree.has(parent),
    not tree.is_within(parent, node),
    0 <= index <= tree.children(parent).size
  claim tree.attached(node, parent, index).is_tree()
}

pub proof fn dropping_keeps_tree(tree: Hierarchy, node: u32) {
  require tree.is_tree_except(node), tree.has(node), node != root
  claim tree.without(node).is_tree()
}

pub proof fn new_node_is_alone(
  tree: Hierarchy,
  node: u32,
  is_open: Bool,
  is_match: Bool,
  other: Int,
) {
  require tree.is_tree(), not tree.has(node), tree.has(other)
  decreases max(tree.level(other), 0)
  claim not tree.with_node(node, is_open, is_match).is_within(other, node)

  if other != root {
    new_node_is_alone(tree, node, is_open, is_match, tree.parent(other))
  }
}
