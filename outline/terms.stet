// The terms in which an outline's calls make their claims. None of this is compiled.

part of outline

// Which node is whose child, in what order, which are open and which match. Nodes go by their slots
// there.
inline spec fn Outline.shape(self) -> Hierarchy { @tree.hierarchy }

// Whether a top-down walk that skips collapsed branches and filtered-out nodes meets this node at
// this row.
pub spec fn Outline.shows(self, row: Int, node: NodeId) -> Bool {
  0 <= row < @shape().walk().size and @shape().walk()[row] == node.slot and @has(node)
}

spec fn Outline.depth(self, slot: Int) -> Int { @shape().level(slot) - 1 }

// Whether a row has the node that the walk meets there, with its true depth and flags.
spec fn Outline.is_true_row(self, row: Row) -> Bool {
  slot = row.node.slot
  @shows(row.number, row.node)
    and row.depth == @depth(slot)
    and row.is_last_child == @shape().is_last_kept(slot)
    and row.has_children == @shape().has_kept_child(slot, 0)
    and row.is_expanded == @shape().is_open(slot)
    and row.is_match == @shape().is_match(slot)
}

// Whether a slot is a visible node's own, or a hidden node's outermost collapsed ancestor's. That's
// the only collapsed one with none above it.
spec fn Outline.stands_for(self, shown: Int, node: NodeId) -> Bool {
  @shape().is_visible(shown)
    and (shown == node.slot
      or (@shape().is_ancestor(shown, node.slot) and not @shape().is_open(shown)))
}

// Whether a slot has a row, and is a node's own or one of its ancestors'.
spec fn Outline.is_shown_above(self, slot: Int, node: NodeId) -> Bool {
  slot != row_tree.root and @shape().is_within(node.slot, slot) and @shape().has_row(slot)
}

// Whether it's the innermost of those.
spec fn Outline.is_nearest(self, shown: Int, node: NodeId) -> Bool {
  @is_shown_above(shown, node) and every other: Int {
    if @is_shown_above(other, node) { @shape().is_within(shown, other) }
  }
}

// A parent of none is the top level.
spec fn Outline.has_parent(self, parent: NodeId?) -> Bool {
  if parent is some(node) { @has(node) } else { true }
}

spec fn slot_for(parent: NodeId?) -> Slot { parent?.slot else row_tree.root }

// Whether a node is expanded, or none if it isn't in the outline.
pub spec fn Outline.state_of(self, node: NodeId) -> Bool? {
  if @has(node) { @shape().is_open(node.slot) } else { none }
}

// Whether a node matches, or none if it isn't in the outline.
pub spec fn Outline.match_of(self, node: NodeId) -> Bool? {
  if @has(node) { @shape().is_match(node.slot) } else { none }
}

spec fn Outline.keeps_matches(self, before: Outline<T>, except: NodeId?) -> Bool {
  every node: NodeId { node == except or @match_of(node) == before.match_of(node) }
}

// Whether every id, value, open state, parent and order is as it was.
spec fn Outline.keeps_all_but_matches(self, before: Outline<T>) -> Bool {
  @size == before.size
    and @keeps_states(before, except: none)
    and @shape().only_matches_differ(before.shape())
}

// Whether the ranges have just the rows that went and came, and the others are in the same order.
// So a list that applies them stays the same as the outline.
spec fn Outline.are_reported(self, before: Outline<T>, changes: Changes) -> Bool {
  row_tree.names_missing_rows(changes.removed, before.shape(), @shape())
    and row_tree.names_missing_rows(changes.added, @shape(), before.shape())
    and @shape().kept_among(before.shape().walk()) == before.shape().kept_among(@shape().walk())
}

// Whether the same nodes have the same values as before.
spec fn Outline.keeps_values(self, before: Outline<T>) -> Bool {
  every node: NodeId { identical(@get(node), before.get(node)) }
}

// Whether the same nodes have the same values as before, and all but one have the same states.
pub spec fn Outline.keeps_states(self, before: Outline<T>, except: NodeId?) -> Bool {
  every node: NodeId {
    identical(@get(node), before.get(node))
      and (node == except or @state_of(node) == before.state_of(node))
  }
}

spec fn Outline.only_opened_ancestors(self, before: Outline<T>, node: NodeId) -> Bool {
  every other: NodeId {
    @state_of(other)
      == if @has(other) and @shape().is_ancestor(other.slot, node.slot) {
        some(true)
      } else {
        before.state_of(other)
      }
  }
}

// Whether a list that applies a change stays the same as the outline: the rows that it doesn't
// delete are the ones that it doesn't insert, in the same order.
spec fn Outline.is_reported(self, before: Outline<T>, change: Change) -> Bool {
  row_tree.differ_by(before.shape(), change.removed, @shape(), change.added)
}

// Whether a node has been given this state and the change reported, and that's all.
spec fn Outline.has_set_state(
  self,
  before: Outline<T>,
  node: NodeId,
  is_expanded: Bool,
  change: Change,
) -> Bool {
  @state_of(node) == is_expanded
    and @keeps_states(before, except: node)
    and @shape().has_same_shape(before.shape())
    and @is_reported(before, change)
    and @is_toggle_of(before, node.slot, change)
}

// Whether a change has just the rows of a node's descendants, if that node was opened or closed.
spec fn Outline.is_toggle_of(self, before: Outline<T>, slot: Int, change: Change) -> Bool {
  match (before.shape().is_open(slot), @shape().is_open(slot)) {
    (false, true) => change.removed is none and covers_inside(change.added, @shape(), slot)
    (true, false) => change.added is none and covers_inside(change.removed, before.shape(), slot)
    else => change.removed is none and change.added is none
  }
}

// Whether a change has just the rows of a node and of the ancestors that came or went with it.
spec fn Outline.is_match_change_of(self, before: Outline<T>, slot: Int, change: Change) -> Bool {
  match (before.shape().is_kept(slot), @shape().is_kept(slot)) {
    (false, true) => change.removed is none and covers_with_ancestors(change.added, @shape(), slot)
    (true, false) =>
      change.added is none and covers_with_ancestors(change.removed, before.shape(), slot)
    else => change.removed is none and change.added is none
  }
}

spec fn Place.target(self) -> row_tree.Place {
  match self {
    :start => :first_in(row_tree.root)
    :end => :last_in(row_tree.root)
    :first_child_of(parent) => :first_in(parent.slot)
    :last_child_of(parent) => :last_in(parent.slot)
    :before(sibling) => :before(sibling.slot)
    :after(sibling) => :after(sibling.slot)
  }
}

spec fn Outline.has_place(self, place: Place) -> Bool {
  match place {
    :start | :end => true
    :first_child_of(node) | :last_child_of(node) | :before(node) | :after(node) => @has(node)
  }
}

spec fn Outline.was_removed(self, node: NodeId) -> Bool {
  node.epoch < @registry.epoch
    or (node.epoch == @registry.epoch and node.generation < @registry.removals.at(node.slot))
}

spec fn Outline.keeps_node(self, before: Outline<T>, node: NodeId) -> Bool {
  identical(@get(node), before.get(node))
    and @state_of(node) == before.state_of(node)
    and @match_of(node) == before.match_of(node)
}

// Why an insert is refused, if it is, in an outline that has room for this many nodes.
spec fn Outline.refusal_to_insert(self, place: Place, max_slots: Int) -> Refusal? {
  if not @has_place(place) { return :no_such_node }
  if @registry.is_full(max_slots) { :full } else { none }
}

// Whether a childless node with a new id, this value and these flags has been put at a place and
// reported, and that's all.
spec fn Outline.has_inserted(
  self,
  before: Outline<T>,
  inserted: Inserted,
  place: Place,
  value: T,
  is_expanded: Bool,
  is_match: Bool,
) -> Bool {
  Inserted { node, change } = inserted
  not before.has(node)
    and not before.was_removed(node)
    and identical(@get(node), some(value))
    and @state_of(node) == is_expanded
    and @match_of(node) == is_match
    and @size == before.size + 1
    and place.target().has(@shape(), node.slot)
    and @shape().children(node.slot).is_empty()
    and @shape().keeps_order(before.shape(), node.slot)
    and @is_reported(before, change)
    and change.removed is none
    and covers_with_ancestors(change.added, @shape(), node.slot)
    and every other: NodeId { other == node or @keeps_node(before, other) }
}

// Whether a node and its descendants have been removed, and their values returned, and no others.
spec fn Outline.has_removed(self, before: Outline<T>, node: NodeId, values: [T]) -> Bool {
  @size == before.size - values.size and every other: NodeId {
    if before.get(other) is some(value) and before.shape().is_within(other.slot, node.slot) {
      @was_removed(other) and not @has(other) and any taken in values { identical(taken, value) }
    } else {
      @keeps_node(before, other)
    }
  }
}

// Whether a change has just the rows of a node's branch, and of the ancestors that go or come with
// it, unless the node was already at the place.
spec fn Outline.is_move_of(
  self,
  before: Outline<T>,
  node: NodeId,
  place: Place,
  change: Change,
) -> Bool {
  if place.target().has(before.shape(), node.slot) {
    change.removed is none and change.added is none
  } else {
    covers_with_ancestors(change.removed, before.shape(), node.slot)
      and covers_with_ancestors(change.added, @shape(), node.slot)
  }
}

// Whether the tree has just the live slots, and knows which of them have been reused.
spec fn Outline.entries_match_tree(self) -> Bool {
  @registry.entries.size == @shape().size and every slot: Slot {
    @tree.has(slot) == @registry.is_live(slot)
      and if @tree.has(slot) { @tree.reused.at(slot) == (@registry.removals.at(slot) > 0) }
  }
}
