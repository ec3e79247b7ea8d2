// The states that a tree passes through. It's sound between calls. Each step of an edit requires
// one of these states and promises another, and the name says what may be broken for now.
//
//                                            links  order  rows  heads  balance  loose nodes
//   is_sound                                 yes    yes    yes   yes    yes      none
//   is_sound_but_row_counts                  yes    yes    -     yes    yes      none
//   is_sound_in_links_only                   yes    -      -     -      -        none
//   is_sound_but_one_loose                   yes    yes    yes   yes    yes      that one
//   is_sound_but_any_loose                   yes    yes    yes   yes    yes      -
//   is_sound_but_loose_or_unbalanced         yes    yes    yes   yes    -        -
//   is_sound_but_loose_unbalanced_or_empty   yes    yes    yes   -      -        -
//
// - Links: each cell leads down to a node or a group that leads back up to it (`is_linked`), and
//   each fork's groups divide its children among them (`is_nested`).
// - Order: each family's runs hold the hierarchy's children in order (`nodes_are_in_order`), and
//   hold all of them (`families_are_whole`).
// - Rows: each cell takes up the rows that it should (`is_counted`).
// - Heads: no head is empty but the root's (`heads_are_filled`).
// - Balance: each run has enough cells, and each fork's count of siblings is right (`is_balanced`).
// - A node is loose while an edit has its cell out of the tree. It keeps its descendants. The
//   states that say which nodes are loose also say that the hierarchy is otherwise a tree.
//
// A step often adds how little is broken. `heads_are_filled(id)` lets just that run be empty,
// `is_nearly_balanced(id)` lets it be a cell short, and `only_owes(spot, rows)` lets just that cell
// have the wrong count of rows. These conditions are defined in rules/links.stet and
// rules/families.stet.
//
// So `detach` starts from a sound tree, and subtracts its node's rows, which breaks the row counts.
// Taking the cell out mends those, but leaves the node loose, and may leave its run short or empty.
// Rebalancing that run or freeing it then leaves only the one loose node.

part of row_tree

// Whether the tree stores its hierarchy correctly.
pub spec fn RowTree.is_sound(self) -> Bool { @is_sound_but_row_counts() and @is_counted() }

spec fn RowTree.is_sound_but_row_counts(self) -> Bool {
  @is_sound_in_links_only()
    and @heads_are_filled(nothing)
    and @nodes_are_in_order()
    and @families_are_whole()
    and @is_balanced()
}

// This is enough for every run to have a way up to the top.
spec fn RowTree.is_sound_in_links_only(self) -> Bool {
  @is_linked() and @is_nested() and @only_loose_node(root) and @hierarchy.is_tree()
}

// A node is loose like this before it's attached, and after it's detached.
spec fn RowTree.is_sound_but_one_loose(self, slot: Int) -> Bool {
  @is_sound_but_any_loose()
    and @has(slot)
    and @only_loose_node(slot)
    and @hierarchy.is_tree_except(slot)
}

// This and the next two are for the steps that work the same whether or not a node is loose.
spec fn RowTree.is_sound_but_any_loose(self) -> Bool {
  @is_sound_but_loose_or_unbalanced() and @is_balanced()
}

// It stays like this while runs are split and merged.
spec fn RowTree.is_sound_but_loose_or_unbalanced(self) -> Bool {
  @is_sound_but_loose_unbalanced_or_empty() and @heads_are_filled(nothing)
}

// A head is empty just before its node gets a first child, and just after it loses its last.
spec fn RowTree.is_sound_but_loose_unbalanced_or_empty(self) -> Bool {
  @is_linked()
    and @is_nested()
    and @nodes_are_in_order()
    and @families_are_whole()
    and @is_counted()
}

// Whether this node is loose, and no other is. For the root, it's whether none is.
spec fn RowTree.only_loose_node(self, loose: Int) -> Bool {
  every slot: Int { @loose_nodes.at(slot) == (slot == loose and slot != root) }
}
