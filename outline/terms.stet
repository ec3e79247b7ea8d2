// The terms in which an outline's calls make their claims. None of this is compiled.

part of outline

// Which node is whose child, in what order, and which are open. Nodes go by their slots there.
inline spec fn Outline.shape(self) -> Hierarchy { @tree.hierarchy }

// Whether a top-down walk that skips collapsed branches meets this node at this row.
pub spec fn Outline.shows(self, row: Int, node: NodeId) -> Bool {
  0 <= row < @shape().walk().size and @shape().walk()[row] == node.slot and @has(node)
}

spec fn Outline.depth(self, slot: Int) -> Int { @shape().level(slot) - 1 }

// Whether a row has the node that the walk meets there, with its true depth and flags.
spec fn Outline.is_true_row(self, row: Row) -> Bool {
  slot = row.node.slot
  @shows(row.number, row.node)
    and row.depth == @depth(slot)
    and row.is_last_child == @shape().is_last_child(slot)
    and row.has_children == (@shape().children(slot).size > 0)
    and row.is_expanded == @shape().is_open(slot)
}

// Whether a slot is a visible node's own, or a hidden node's outermost collapsed ancestor's. That's
// the only collapsed one with none above it.
spec fn Outline.stands_for(self, shown: Int, node: NodeId) -> Bool {
  @shape().is_visible(shown)
    and (shown == node.slot
      or (@shape().is_ancestor(shown, node.slot) and not @shape().is_open(shown)))
}

// A parent of none is the top level.
spec fn Outline.has_parent(self, parent: NodeId?) -> Bool {
  if parent is some(node) { @has(node) } else { true }
}

spec fn slot_for(parent: NodeId?) -> Slot { parent?.slot else row_tree.root }

// Whether a node is expanded, or none if it isn't in the outline.
pub spec fn Outline.state_of(self, node: NodeId) -> Bool? {
  if @has(node) { @shape().is_open(node.slot) } else { none }
}

// Whether the same nodes have the same values as before.
spec fn Outline.keeps_values(self, before: Outline<T>) -> Bool {
  every node: NodeId { identical(@get(node), before.get(node)) }
}

// Whether the same nodes have the same values as before, and all but one have the same states.
pub spec fn Outline.keeps_states(self, before: Outline<T>, except: NodeId?) -> Bool {
  every node: NodeId {
    identical(@get(node), before.get(node))
      and (node == except or @state_of(node) == before.state_of(node))
  }
}

spec fn Outline.only_opened_ancestors(self, before: Outline<T>, node: NodeId) -> Bool {
  every other: NodeId {
    @state_of(other)
      == if @has(other) and @shape().is_ancestor(other.slot, node.slot) {
        some(true)
      } else {
        before.state_of(other)
      }
  }
}

// Whether a list that applies a change stays the same as the outline: the rows that it doesn't
// delete are the ones that it doesn't insert, in the same order.
spec fn Outline.is_reported(self, before: Outline<T>, change: Change) -> Bool {
  row_tree.differ_by(before.shape(), change.removed, @shape(), change.added)
}

// Whether a change has just the rows of a node's descendants, if that node was opened or closed.
spec fn Outline.is_toggle_of(self, before: Outline<T>, slot: Int, change: Change) -> Bool {
  match (before.shape().is_open(slot), @shape().is_open(slot)) {
    (false, true) => change.removed is none and covers_inside(change.added, @shape(), slot)
    (true, false) => change.added is none and covers_inside(change.removed, before.shape(), slot)
    else => change.removed is none and change.added is none
  }
}

spec fn Place.target(self) -> row_tree.Place {
  match self {
    :start => :first_in(row_tree.root)
    :end => :last_in(row_tree.root)
    :first_child_of(parent) => :first_in(parent.slot)
    :last_child_of(parent) => :last_in(parent.slot)
    :before(sibling) => :before(sibling.slot)
    :after(sibling) => :after(sibling.slot)
  }
}

spec fn Outline.has_place(self, place: Place) -> Bool {
  match place {
    :start | :end => true
    :first_child_of(node) | :last_child_of(node) | :before(node) | :after(node) => @has(node)
  }
}

spec fn Outline.was_removed(self, node: NodeId) -> Bool {
  node.generation < @registry.removals.at(node.slot)
}

spec fn Outline.keeps_node(self, before: Outline<T>, node: NodeId) -> Bool {
  identical(@get(node), before.get(node)) and @state_of(node) == before.state_of(node)
}

// Whether a childless node with a new id has been put at a place and reported, and that's all.
spec fn Outline.has_inserted(self, before: Outline<T>, inserted: Inserted, place: Place) -> Bool {
  Inserted { node, change } = inserted
  not before.has(node)
    and not before.was_removed(node)
    and @size == before.size + 1
    and place.target().has(@shape(), node.slot)
    and @shape().children(node.slot).is_empty()
    and @shape().keeps_order(before.shape(), node.slot)
    and @is_reported(before, change)
    and change.removed is none
    and covers_branch(change.added, @shape(), node.slot)
    and every other: NodeId { other == node or @keeps_node(before, other) }
}

// Whether a node and its descendants have been removed, and their values returned, and no others.
spec fn Outline.has_removed(self, before: Outline<T>, node: NodeId, values: [T]) -> Bool {
  @size == before.size - values.size and every other: NodeId {
    if before.get(other) is some(value) and before.shape().is_within(other.slot, node.slot) {
      @was_removed(other) and not @has(other) and any taken in values { identical(taken, value) }
    } else {
      @keeps_node(before, other)
    }
  }
}

// Whether a change has just the rows of a node's branch, unless the node was already at the place.
spec fn Outline.is_move_of(
  self,
  before: Outline<T>,
  node: NodeId,
  place: Place,
  change: Change,
) -> Bool {
  if place.target().has(before.shape(), node.slot) {
    change.removed is none and change.added is none
  } else {
    covers_branch(change.removed, before.shape(), node.slot)
      and covers_branch(change.added, @shape(), node.slot)
  }
}

// Whether the tree has just the live slots, and knows which of them have been reused.
spec fn Outline.entries_match_tree(self) -> Bool {
  @registry.entries.size == @shape().size and every slot: Slot {
    @tree.has(slot) == @registry.is_live(slot)
      and if @tree.has(slot) { @tree.reused.at(slot) == (@registry.removals.at(slot) > 0) }
  }
}
