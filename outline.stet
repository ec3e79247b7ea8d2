// A collapsible hierarchy, presented as a flat list of visible rows.
//
// Each node either matches or doesn't. It's kept if it or any descendant matches, hidden or not,
// and otherwise it's filtered out.
//
// Rows are numbered from 0, in the order of a top-down walk that skips collapsed branches and
// filtered-out nodes. Finding a row or a node, and opening or closing one, takes O(log siblings) at
// each level above it, however many rows come before it or descendants are under it. Now and then
// an insert, a move or a removal also packs the whole outline in memory, which adds a constant to
// their average time.

pub module

part outline/registry
part outline/terms

import ./hierarchy { Hierarchy }
import ./labels { Numbers }
import ./row_tree { Line, RowTree, Slot, covers_with_ancestors, covers_inside }

// Refers to a node wherever it's moved, until it's removed. Nothing ties it to one outline, so use
// it only with the one that it came from, or a later copy of that one.
pub type NodeId { slot: Slot, generation: u32, epoch: Epoch }

pub NodeId is Equal

// Where to put a node. `start` and `end` are at the top level.
pub type Place =
  | start
  | end
  | first_child_of(NodeId)
  | last_child_of(NodeId)
  | before(NodeId)
  | after(NodeId)

// What a list needs in order to draw one row. Top-level nodes have a depth of 0, and count as each
// other's siblings for `is_last_child`. That and `has_children` count only kept nodes.
pub data Row {
  node: NodeId,
  number: Size,
  depth: Size,
  is_last_child: Bool,
  has_children: Bool,
  is_expanded: Bool,
  // This is false for a node that's only kept for a descendant, which a list may dim.
  is_match: Bool,
}

// Consecutive rows. A range in a Change is never empty.
pub data RowRange { start: Size, count: Size }

// What a call did to the list of rows. To follow it, first delete the removed rows, and then insert
// the added ones. So `removed` has the numbers from before the call, and `added` those from after.
pub data Change { removed: RowRange? = none, added: RowRange? = none }

// The same, for a call that can change rows all over the list. Each list ascends, and its ranges
// are never empty and don't touch. So delete the removed rows from the last range back, and then
// insert the added ones from the first range on.
pub data Changes { removed: List<RowRange> = [], added: List<RowRange> = [] }

// The matches are in top-down order, hidden or not.
pub data Filtered { matches: List<NodeId>, changes: Changes }

pub data Inserted { node: NodeId, change: Change }

// The values are the node's own, and then its descendants' in top-down order, hidden or not.
pub data Removed<T: Owned> { values: List<T>, change: Change }

// Why a call was refused. The outline is then as it was.
pub type Refusal = no_such_node | into_itself | full | filtered_out

Refusal is Shown {
  fn text(self) -> Text {
    match self {
      :no_such_node => "that node isn't in the outline"
      :into_itself => "a node can't be moved into itself or one of its descendants"
      :full => "the outline already has 2^32 - 2 nodes"
      :filtered_out => "that node is filtered out"
    }
  }
}

const max_nodes = (1 << 32) - 2

pub type Outline<T: Owned> {
  tree: RowTree,
  registry: Registry<T>,
  // The number of nodes, including those that are hidden or filtered out.
  pub readonly size: Size,
}
  claim @tree.is_sound()
  claim @entries_match_tree()
  claim @size == @registry.count()
  // A removed node's id never finds anything again.
  claim every pub method except [get] {
    every node: NodeId {
      if (old self).was_removed(node) { @was_removed(node) and not @has(node) }
    }
  }

pub fn Outline.new() -> Outline<T> {
  claim result.size == 0,
    result.shape().walk().is_empty(),
    every node: NodeId { not result.has(node) }

  Outline { tree: RowTree.new(), registry: Registry.new(epoch: 0), size: 0 }
}

// Returns a node's value itself, so `if edit outline.get(node) is some(value)` can change it in
// place. Returns none if the node has been removed.
pub fn Outline.get(self, node: NodeId) -> edit T? { @registry.get(node) }

pub fn Outline.has(self, node: NodeId) -> Bool { @get(node) is not none }

pub fn Outline.row_count(self) -> Size {
  claim result == @shape().walk().size

  @tree.row_count()
}

// Returns the node that a row shows, or none if there's no such row.
pub fn Outline.node_at(self, row: Int) -> NodeId? {
  claim if result is some(node) { @shows(row, node) } else { not 0 <= row < @shape().walk().size }

  if not 0 <= row < @row_count() { return none }
  (slot, is_reused) = @tree.slot_at(row)
  @found_id(slot, is_reused)
}

// Returns a node's row, or none if a collapsed ancestor hides it or it's filtered out.
pub fn Outline.row_of(self, node: NodeId) -> Size? fails Refusal {
  claim fails == not @has(node)
  claim if succeeds {
    every row: Int { (result == row) == @shows(row, node) }
  }

  slot = @slot_of(node)
  proof if @shape().has_row(slot) { hierarchy.walk_meets_node(@shape(), slot) }
  prove every row, met in @shape().walk() {
    @shape().has_row(met) and @shape().row(met) == row
  } by {
    hierarchy.row_has_node(@shape(), row)
  }

  @tree.row_of(slot)
}

// Returns a node's row, or else that of its innermost ancestor that has one. For a kept node,
// that's its outermost collapsed ancestor. It's refused as filtered out if no ancestor has a row.
pub fn Outline.nearest_row(self, node: NodeId) -> Size fails Refusal {
  claim if not @has(node) {
    fails :no_such_node
  } else if any slot: Int { @is_shown_above(slot, node) } {
    succeeds
  } else {
    fails :filtered_out
  }

  claim if succeeds {
    @shape().walk().get(result) is some(shown)
      and @is_nearest(shown, node)
      and if @shape().is_kept(node.slot) { @stands_for(shown, node) }
  }

  slot = @tree.nearest_kept(@slot_of(node))
  if slot == row_tree.root { fail :filtered_out }
  spec shown = @shape().stand_in(slot)
  proof {
    hierarchy.stand_in_is_outermost(@shape(), slot)
    hierarchy.ancestor_is_kept(@shape(), slot, shown)
    hierarchy.ancestors_are_nested(@shape(), node.slot, slot, shown)
    hierarchy.walk_meets_node(@shape(), shown)
  }

  prove every other: Int {
    if @is_shown_above(other, node) { @shape().is_within(shown, other) }
  } by {
    hierarchy.stand_in_is_innermost(@shape(), slot, other)
  }

  @tree.nearest_row(slot)
}

// Returns the rows whose numbers are in start..start + count. The window may reach past either end
// of the list, as it does when a list is short or is scrolled too far.
pub fn Outline.rows(self, start: Int, count: Int) -> List<Row> {
  spec first = max(start, 0)
  claim result.size == max(min(start + count, @shape().walk().size) - first, 0)
  claim every at, row in result { row.number == first + at and @is_true_row(row) }

  window = existing_rows(start, count, @row_count()) else return []

  // This doesn't use `found_id`, which would stall the walk at the cache miss for each reused slot,
  // and make a window of those up to twice as slow. So the walk gives each row its slot's first id
  // and starts to load the entry, and a second pass puts the true generation in. That reads every
  // entry, but the caller is about to read those for the values anyway.
  var rows = @tree.map_lines(window, line => {
    @registry.entries.prefetch(line.slot)
    row_for(line, @registry.first_id(line.slot))
  })

  for edit row in rows {
    row.node.generation = @registry.id_of(row.node.slot).generation
  }

  rows
}

// Returns the part of a window that's inside a list of this many rows, if any is.
fn existing_rows(start: Int, count: Int, row_count: Size) -> RowRange? {
  claim if result is some(range) {
    range.count > 0
      and range.start == max(start, 0)
      and range.start + range.count == min(start + count, row_count)
  } else {
    max(start, 0) >= min(start + count, row_count)
  }

  first = max(start, 0)
  end = min(i128(start) + count, row_count)
  if first < end { RowRange { start: first, count: Size(end - first) } } else { none }
}

// Returns the rows that a row is nested under, outermost first. Those of a window's top row are its
// sticky headers, and their last-child flags say which guide lines run down into it. A row that
// doesn't exist has none.
pub fn Outline.ancestors(self, row: Int) -> List<Row> {
  claim if @shape().walk().get(row) is some(slot) {
    result.size == @depth(slot) and every depth, above in result {
      @is_true_row(above) and above.depth == depth and @shape().is_ancestor(above.node.slot, slot)
    }
  } else {
    result.is_empty()
  }

  if not 0 <= row < @row_count() { return [] }
  @tree.map_ancestors(row, line => row_for(line, @found_id(line.slot, line.is_reused)))
}

// Returns a node's own state, which it keeps while it's hidden or has no children.
pub fn Outline.is_expanded(self, node: NodeId) -> Bool fails Refusal {
  claim fails == not @has(node)
  claim if succeeds { @state_of(node) == result }

  @tree.is_open(@slot_of(node))
}

pub fn Outline.is_match(self, node: NodeId) -> Bool fails Refusal {
  claim fails == not @has(node)
  claim if succeeds { @match_of(node) == result }

  @tree.is_match(@slot_of(node))
}

// Whether a node or any of its descendants matches, hidden or not.
pub fn Outline.is_kept(self, node: NodeId) -> Bool fails Refusal {
  claim fails == not @has(node)
  claim if succeeds {
    result == @shape().is_kept(node.slot) and result == @shape().has_match_within(node.slot)
  }

  slot = @slot_of(node)
  proof hierarchy.kept_means_match_within(@shape(), slot)
  @tree.is_kept(slot)
}

// Returns none for a node at the top level.
pub fn Outline.parent(self, node: NodeId) -> NodeId? fails Refusal {
  claim fails == not @has(node)
  claim if succeeds {
    @has_parent(result) and slot_for(result) == @shape().parent(node.slot)
  }

  parent = @tree.parent_of(@slot_of(node))
  if parent == row_tree.root { none } else { @registry.id_of(parent) }
}

// Returns how many siblings come before a node.
pub fn Outline.index_of(self, node: NodeId) -> Size fails Refusal {
  claim fails == not @has(node)
  claim if succeeds {
    @shape().children(@shape().parent(node.slot)).get(result) == node.slot
  }

  @tree.index_of(@slot_of(node))
}

// Counts all of a node's children, kept or not. With no parent, it counts the top-level nodes.
pub fn Outline.child_count(self, parent: NodeId?) -> Size fails Refusal {
  claim fails == not @has_parent(parent)
  claim if succeeds { result == @shape().children(slot_for(parent)).size }

  @tree.child_count(@slot_or_root(parent))
}

// Returns one of those children, or none if the index is out of range.
pub fn Outline.child_at(self, parent: NodeId?, index: Int) -> NodeId? fails Refusal {
  spec child = @shape().children(slot_for(parent)).get(index)
  claim fails == not @has_parent(parent)
  claim if succeeds {
    if result is some(node) { @has(node) and child == node.slot } else { child is none }
  }

  slot = @slot_or_root(parent)
  if 0 <= index < @tree.child_count(slot) {
    @registry.id_of(@tree.child_at(slot, index))
  } else {
    none
  }
}

// Adds a node with no children. The change takes in any ancestors that come with it.
pub fn Outline.insert(
  edit self,
  place: Place,
  take value: T,
  is_expanded: Bool = false,
  is_match: Bool = true,
) -> Inserted fails Refusal {
  // The limit is written out, so that a slip in `max_nodes` can't change the claim too.
  claim if (old self).refusal_to_insert(place, (1 << 32) - 2) is some(refusal) {
    fails refusal and identical(self, old self)
  } else {
    succeeds and @has_inserted(old self, result, place, value, is_expanded, is_match)
  }

  @insert_within(max_nodes, place, value, is_expanded, is_match)
}

// The limit is a parameter so that a test can reach it.
inline fn Outline.insert_within(
  edit self,
  max_slots: Slot,
  place: Place,
  take value: T,
  is_expanded: Bool,
  is_match: Bool = true,
) -> Inserted fails Refusal {
  claim if (old self).refusal_to_insert(place, max_slots) is some(refusal) {
    fails refusal and identical(self, old self)
  } else {
    succeeds and @has_inserted(old self, result, place, value, is_expanded, is_match)
  }

  claim identical(@registry.removals, old @registry.removals)

  target = @resolve(place)
  node = @registry.add(value, max_slots)
  @size += 1
  added = @tree.insert(node.slot, target, is_expanded, is_match)
  prove every slot: Slot {
    @tree.has(slot) == (slot == node.slot or (old @tree).has(slot))
  }

  Inserted { node, change: Change { added } }
}

// Removes a node and its descendants. This takes time for each of them, to return its value.
// The change takes in any ancestors that were only kept for them.
pub fn Outline.remove(edit self, node: NodeId) -> Removed<T> fails Refusal {
  spec before = old self
  claim fails == not before.has(node)
  claim if fails { identical(self, before) }
  claim if succeeds {
    @has_removed(before, node, result.values) and @shape().keeps_order(before.shape(), node.slot)
  }

  claim if succeeds {
    @is_reported(before, result.change)
      and result.change.added is none
      and covers_with_ancestors(result.change.removed, before.shape(), node.slot)
  }

  (slots, removed) = @tree.remove(@slot_of(node))
  values = @registry.vacate_all(slots)
  @size -= values.size
  Removed { values, change: Change { removed } }
}

// Empties the outline, and gives back its memory. The values are discarded, and the nodes' ids
// never find anything again.
pub fn Outline.clear(edit self) -> Change {
  spec before = old self
  claim @size == 0, @shape().walk().is_empty(), every node: NodeId { not @has(node) }
  claim every node: NodeId {
    if before.has(node) { @was_removed(node) }
  }

  claim @is_reported(before, result),
    result.added is none,
    row_tree.is_range(result.removed, true, 0, before.shape().walk().size)

  // No value or spare slot is left, and the tree is the one that a new outline has.
  claim identical(@registry.entries, [:vacant(no_id)]), identical(@tree, RowTree.new())

  count = @row_count()
  @tree = RowTree.new()
  @registry = Registry.new(@registry.epoch + 1)
  @size = 0
  if count == 0 { Change {} } else { Change { removed: RowRange { start: 0, count } } }
}

// Moves a node and its descendants, which keep their ids, their open states and whether they match.
// It reports what removing them would, and then what adding them would, unless the node is already
// at that place.
pub fn Outline.move(edit self, node: NodeId, place: Place) -> Change fails Refusal {
  spec before = old self
  claim if not before.has(node) or not before.has_place(place) {
    fails :no_such_node
  } else if before.shape().is_within(place.target().parent(before.shape()), node.slot) {
    fails :into_itself
  } else {
    succeeds
  }

  claim if fails { identical(self, before) }

  // A node is before and after itself wherever it is, so being at the place afterward isn't enough.
  claim if place.target().has(before.shape(), node.slot) { identical(self, before) }
  claim @keeps_states(before, except: none), @keeps_matches(before, except: none)
  claim if succeeds {
    place.target().has(@shape(), node.slot) and @shape().keeps_order(before.shape(), node.slot)
  }

  claim if succeeds {
    @is_reported(before, result) and @is_move_of(before, node, place, result)
  }

  slot = @slot_of(node)
  target = @resolve(place)
  if @tree.is_inside(target, slot) { fail :into_itself }
  if @tree.is_beside(target, slot) { return Change {} }
  (removed, added) = @tree.move(slot, target)
  Change { removed, added }
}

// Opens a node. Its descendants keep their own states, and so do its ancestors.
pub fn Outline.expand(edit self, node: NodeId) -> Change fails Refusal {
  claim fails == not (old self).has(node)
  claim if fails { identical(self, old self) }
  claim if succeeds { @has_set_state(old self, node, true, result) }

  Change { added: @tree.set_open(@slot_of(node), true) }
}

// Closes a node. Its descendants keep their own states, for when it's opened again.
pub fn Outline.collapse(edit self, node: NodeId) -> Change fails Refusal {
  claim fails == not (old self).has(node)
  claim if fails { identical(self, old self) }
  claim if succeeds { @has_set_state(old self, node, false, result) }

  Change { removed: @tree.set_open(@slot_of(node), false) }
}

pub fn Outline.toggle(edit self, node: NodeId) -> Change fails Refusal {
  claim fails == not (old self).has(node)
  claim if fails { identical(self, old self) }
  claim if succeeds {
    @has_set_state(old self, node, (old self).state_of(node) == false, result)
  }

  if @is_expanded(node) { @collapse(node) } else { @expand(node) }
}

// Makes a node visible, by opening those of its ancestors that are closed. No other node's state
// changes, not even its own. The rows that appear are all under the outermost of those ancestors.
// A filtered-out node is refused.
pub fn Outline.reveal_node(edit self, node: NodeId) -> Change fails Refusal {
  spec before = old self
  claim if not before.has(node) {
    fails :no_such_node
  } else if not before.shape().is_kept(node.slot) {
    fails :filtered_out
  } else {
    succeeds
  }

  claim if fails { identical(self, before) }
  claim if succeeds {
    @shape().has_row(node.slot) and @only_opened_ancestors(before, node)
  }

  claim @keeps_values(before), @shape().has_same_shape(before.shape())
  claim if succeeds {
    @is_reported(before, result)
      and @is_toggle_of(before, before.shape().stand_in(node.slot), result)
  }

  if not @is_kept(node) { fail :filtered_out }
  added = @tree.open_ancestors(node.slot)
  proof hierarchy.states_keep_kept(
    before.shape(),
    @shape(),
    node.slot,
    @shape().children(node.slot).size,
  )
  Change { added }
}

// Asks a test about each node's value, once and in top-down order. Its answers replace all earlier
// ones. The test isn't remembered, so editing a value or moving a node never changes what matches.
pub fn Outline.filter(edit self, test: fn(T) -> Bool) -> Filtered {
  claim every node: NodeId {
    if @get(node) is some(value) { @match_of(node) == test(value) }
  }

  claim every node: NodeId { result.matches.has(node) == (@match_of(node) == true) }
  claim @keeps_all_but_matches(old self), @are_reported(old self, result.changes)

  var matches = List<NodeId>()
  (slots, spots) = @tree.list_all(@size)
  for at, slot in slots {
    invariant every node: NodeId {
      matches.has(node)
        == (slots[..at].has(node.slot) and @get(node) is some(value) and test(value))
    }

    node = @registry.id_of(slot)
    if test(@get(node) else panic("every node in the tree has an entry")) { matches.push(node) }
  }

  prove every node: NodeId {
    matches.has(node) == (@get(node) is some(value) and test(value))
  }

  (removed, added) = @tree.match_only(matches.map(node => node.slot), spots)
  prove every node: NodeId { matches.has(node) == (@match_of(node) == true) }
  Filtered { matches, changes: Changes { removed, added } }
}

// Makes every node match.
pub fn Outline.clear_filter(edit self) -> Changes {
  claim every node: NodeId { @match_of(node) != false }
  claim @keeps_all_but_matches(old self), @are_reported(old self, result)

  (slots, spots) = @tree.list_all(@size)
  (removed, added) = @tree.match_only(slots, spots)
  Changes { removed, added }
}

// Sets whether one node matches. The change takes in any ancestors that come or go with it.
pub fn Outline.set_match(edit self, node: NodeId, is_match: Bool) -> Change fails Refusal {
  spec before = old self
  claim fails == not before.has(node)
  claim if fails { identical(self, before) }
  claim if succeeds { @match_of(node) == is_match }
  claim @keeps_all_but_matches(before), @keeps_matches(before, except: node)
  claim if succeeds {
    @is_reported(before, result) and @is_match_change_of(before, node.slot, result)
  }

  rows = @tree.set_match(@slot_of(node), is_match)
  if is_match { Change { added: rows } } else { Change { removed: rows } }
}

fn Outline.resolve(self, place: Place) -> row_tree.Place fails Refusal {
  claim if @has_place(place) {
    succeeds and result == place.target() and result.is_in(@shape())
  } else {
    fails :no_such_node
  }

  match place {
    :start => :first_in(row_tree.root)
    :end => :last_in(row_tree.root)
    :first_child_of(parent) => :first_in(@slot_of(parent))
    :last_child_of(parent) => :last_in(@slot_of(parent))
    :before(sibling) => :before(@slot_of(sibling))
    :after(sibling) => :after(@slot_of(sibling))
  }
}

fn row_for(line: Line, node: NodeId) -> Row {
  Row {
    node,
    number: line.row,
    depth: line.depth,
    is_last_child: line.is_last_child,
    has_children: line.has_children,
    is_expanded: line.is_open,
    is_match: line.is_match,
  }
}

fn Outline.slot_of(self, node: NodeId) -> Slot fails Refusal {
  if not @has(node) { fail :no_such_node }
  node.slot
}

fn Outline.slot_or_root(self, node: NodeId?) -> Slot fails Refusal {
  @slot_of(node else return row_tree.root)
}

// The first node in a slot has the generation 0, so its entry needn't be read. `node_at` and
// `ancestors` use this, since their callers often don't want the values. Reading the entry anyway,
// as `rows` does, is a cache miss that would make `node_at` twice as slow.
inline fn Outline.found_id(self, slot: Slot, is_reused: Bool) -> NodeId {
  if is_reused { @registry.id_of(slot) } else { @registry.first_id(slot) }
}
