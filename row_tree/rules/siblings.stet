// Why adding a node to a family, or taking one out, keeps the family in order.

part of row_tree

spec fn RowTree.can_find(self, place: Place) -> Bool {
  place.is_in(@hierarchy)
    and not @loose_nodes.at(place.anchor())
    and not @loose_nodes.at(place.parent(@hierarchy))
}

spec fn RowTree.is_gap_at(self, gap: Spot, place: Place) -> Bool {
  @is_used(gap.run)
    and @height(gap.run) == 0
    and gap.index <= @count(gap.run)
    and @owner(gap.run) == place.parent(@hierarchy)
    and @start(gap.run) + gap.index == place.index(@hierarchy)
}

proof fn fork_contains_group(tree: RowTree, group: Int) {
  spec fork = tree.up(group)
  spec index = tree.up_index(group)

  require tree.is_linked(), tree.is_nested(), tree.is_used(group), tree.is_group(group)

  claim tree.start(fork) <= tree.start(group) <= tree.stop(group) <= tree.stop(fork)
  claim tree.start(group) == tree.bound(fork, index),
    tree.stop(group) == tree.bound(fork, index + 1)

  group_has_fork(tree, group)
  bounds_rise(tree, fork, 0, index)
  bounds_rise(tree, fork, index + 1, tree.count(fork))
}

// Two runs of one family and height hold different children.
proof fn ranges_are_disjoint(tree: RowTree, a: Int, b: Int) {
  require tree.is_linked(),
    tree.is_nested(),
    tree.is_used(a),
    tree.is_used(b),
    tree.owner(a) == tree.owner(b),
    tree.height(a) == tree.height(b),
    a != b
  decreases tree.forks_above(a)
  claim tree.is_group(a)
    and tree.is_group(b)
    and (tree.stop(a) <= tree.start(b) or tree.stop(b) <= tree.start(a))

  group_has_fork(tree, a)
  group_has_fork(tree, b)
  fork_contains_group(tree, a)
  fork_contains_group(tree, b)
  if tree.up(a) == tree.up(b) {
    bounds_rise(
      tree,
      tree.up(a),
      min(tree.up_index(a), tree.up_index(b)) + 1,
      max(tree.up_index(a), tree.up_index(b)),
    )
  } else {
    ranges_are_disjoint(tree, tree.up(a), tree.up(b))
  }
}

// Whether a run is this run of nodes, or one of the forks above it.
spec fn RowTree.covers(self, id: Int, leaf: Int) -> Bool {
  id == leaf
    or (@is_used(id) and @owner(id) == @owner(leaf) and @start(id) <= @start(leaf) < @stop(id))
}

// Whether a fork's count of siblings has had its step, if it's above the leaf and no higher than
// this.
spec fn RowTree.has_stepped_tally(
  self,
  before: RowTree,
  fork: Int,
  leaf: Int,
  height: Int,
  step: Int,
) -> Bool {
  @height(fork) <= 0
    or @count(fork) == 0
    or @tally(fork)
      == before.tally(fork)
        + if before.covers(fork, leaf) and @height(fork) <= height { step } else { 0 }
}

// Whether a run holds later children of the same family.
spec fn RowTree.follows(self, id: Int, leaf: Int) -> Bool {
  @is_used(id) and @owner(id) == @owner(leaf) and @start(id) > @start(leaf)
}

spec fn RowTree.start_after(self, id: Int, leaf: Int, step: Int) -> Int {
  @start(id) + if @follows(id, leaf) { step } else { 0 }
}

spec fn RowTree.stop_after(self, id: Int, leaf: Int, step: Int) -> Int {
  @stop(id) + if @follows(id, leaf) or @covers(id, leaf) { step } else { 0 }
}

// Whether the ranges allow for a run's having gained or lost a node.
spec fn RowTree.has_shifted_ranges(self, before: RowTree, leaf: Int, step: Int) -> Bool {
  every id: Int {
    @start(id) == before.start_after(id, leaf, step)
      and @stop(id) == before.stop_after(id, leaf, step)
  }
}

spec fn RowTree.can_shift_ranges(self, leaf: Int, step: Int) -> Bool {
  @is_linked()
    and @is_nested()
    and @is_used(leaf)
    and @height(leaf) == 0
    and (step == 1 or step == -1)
    and (@start(leaf) < @stop(leaf) or (step == 1 and not @is_group(leaf)))
}

proof fn shifting_keeps_nesting(before: RowTree, after: RowTree, leaf: RunId, step: Int) {
  require before.can_shift_ranges(leaf, step), after.has_shifted_ranges(before, leaf, step)
  require identical(after, RowTree {
    ..before,
    ends: after.ends,
    starts: after.starts,
    stops: after.stops,
  })

  claim after.is_nested()

  prove every id: Int {
    if after.is_used(id) { after.run_is_nested(id) }
  } by {
    if before.count(id) > 0 and before.height(id) > 0 {
      prove before.item_leads_back(id, before.count(id) - 1),
        before.run_is_nested(before.id_at(id, before.count(id) - 1))
    }
  }

  prove every id: Int {
    every index in 0..after.count(id) {
      if after.height(id) > 0 {
        after.start(after.id_at(id, index)) == after.bound(id, index)
      }
    }
  } by {
    cell_is_holder(before, id, index)
    prove before.start(before.id_at(id, index)) == before.bound(id, index)
    if index > 0 {
      prove before.item_leads_back(id, index - 1), before.run_is_nested(before.id_at(id, index - 1))
    }
  }
}

// Editing a run of nodes doesn't affect the forks.
proof fn leaf_keeps_forks(before: RowTree, after: RowTree, leaf: RunId) {
  require before.is_nested(),
    before.is_balanced(),
    before.height(leaf) == 0,
    after.keeps_others(before, leaf),
    after.keeps_roles(before)
  require identical(after.starts, before.starts),
    identical(after.stops, before.stops),
    every id: Int { not after.loose_groups.at(id) }
  claim after.is_nested(), after.is_settled_except(leaf, leaf)

  prove every id: Int {
    if after.is_used(id) { after.run_is_nested(id) }
  } by {
    prove before.run_is_nested(id)
  }

  prove after.groups_are_adjacent()
}

spec fn RowTree.keeps_roles(self, before: RowTree) -> Bool {
  identical(@heights, before.heights)
    and identical(@owners, before.owners)
    and identical(@spare_indexes, before.spare_indexes)
}

// Whether a node has been put at a spot, with a step of 1, or taken from it, with a step of -1.
spec fn RowTree.has_spliced_node(self, before: RowTree, spot: Spot, slot: Slot, step: Int) -> Bool {
  id = spot.run
  @keeps_heads(before)
    and @keeps_kinds(before)
    and @keeps_counts(before, id)
    and @keeps_items(before, id)
    and @keeps_offsets(before, id)
    and @keeps_roles(before)
    and @has_shifted_ranges(before, id, step)
    and @count(id) == before.count(id) + step
    and @hierarchy.has_spliced(
      before.hierarchy,
      slot,
      before.owner(id),
      before.start(id) + spot.index,
      step,
    )
    and (if step == 1 {
      @id_at(id, spot.index) == slot and before.loose_nodes.at(slot)
    } else {
      before.id_at(id, spot.index) == slot
    })
    and spot.index < max(@count(id), before.count(id))
    and (every index in 0..spot.index { @id_at(id, index) == before.id_at(id, index) })
    and (every index in spot.index + max(step, 0)..@count(id) {
      @id_at(id, index) == before.id_at(id, index - step)
    })
    and every index in 0..=@count(id) {
      @offset(id, index)
        == before.offset(id, if index <= spot.index { index } else { index - step })
    }
}

proof fn splicing_node_keeps_cell(
  before: RowTree,
  after: RowTree,
  spot: Spot,
  slot: Slot,
  step: Int,
  id: Int,
  index: Int,
) {
  spec at = if id == spot.run and index >= spot.index { index - step } else { index }

  require before.can_shift_ranges(spot.run, step),
    before.nodes_are_in_order(),
    before.families_are_whole()
  require after.has_spliced_node(before, spot, slot, step), after.holds(id, index)
  require if step == 1 {
    id != spot.run or index != spot.index
  } else {
    before.offset(spot.run, spot.index + 1) == before.offset(spot.run, spot.index)
  }

  claim before.holds(id, at), after.owed(id, index) == before.owed(id, at)
  claim if after.height(id) == 0 {
    after.hierarchy.index(after.id_at(id, index)) == after.start(id) + index
  }

  prove before.holds(id, at)
  item = before.id_at(id, at)
  prove before.item_leads_back(id, at), before.run_is_owned(id), after.id_at(id, index) == item
  if before.height(id) == 0 {
    prove step == 1 or before.item_leads_back(spot.run, spot.index)
    prove item != slot, before.hierarchy.index(item) == before.start(id) + at
    prove before.stop(id) == before.start(id) + before.count(id),
      before.stop(spot.run) == before.start(spot.run) + before.count(spot.run)
    if id != spot.run and before.owner(id) == before.owner(spot.run) {
      ranges_are_disjoint(before, id, spot.run)
    }
  }
}

proof fn splicing_node_keeps_order(
  before: RowTree,
  after: RowTree,
  spot: Spot,
  slot: Slot,
  step: Int,
) {
  require before.can_shift_ranges(spot.run, step),
    before.nodes_are_in_order(),
    before.families_are_whole()
  require after.has_spliced_node(before, spot, slot, step)
  require if step == 1 {
    before.is_counted()
  } else {
    before.only_owes(spot, before.owed(spot.run, spot.index))
      and before.offset(spot.run, spot.index + 1) == before.offset(spot.run, spot.index)
  }

  claim after.nodes_are_in_order(),
    after.families_are_whole(),
    after.only_owes(spot, if step == 1 { after.node_weight(slot) } else { 0 })

  prove every id: Int {
    every index in 0..after.count(id) {
      if after.height(id) == 0 {
        after.hierarchy.index(after.id_at(id, index)) == after.start(id) + index
      }
    }
  } by {
    if step == -1 or id != spot.run or index != spot.index {
      splicing_node_keeps_cell(before, after, spot, slot, step, id, index)
    }
  }

  prove every id: Int {
    every index in 0..after.count(id) {
      if step == -1 or id != spot.run or index != spot.index { after.owed(id, index) == 0 }
    }
  } by {
    splicing_node_keeps_cell(before, after, spot, slot, step, id, index)
  }

  prove every id: Int {
    if after.is_used(id) and after.height(id) == 0 {
      after.stop(id) == after.start(id) + after.count(id)
    }
  } by {
    if id != spot.run and before.owner(id) == before.owner(spot.run) {
      ranges_are_disjoint(before, id, spot.run)
    }
  }

  head_covers(before, spot.run, spot.run)
  prove every node: Int {
    if after.hierarchy.has(node) {
      after.hierarchy.children(node).size
        == if after.head(node) == nothing { 0 } else { after.stop(after.head(node)) }
    }
  } by {
    prove before.owns_head(node), after.head(node) == before.head(node)
  }
}

proof fn head_covers(tree: RowTree, id: Int, leaf: Int) {
  require tree.can_shift_ranges(leaf, 1), tree.covers(id, leaf)
  decreases tree.forks_above(id)
  claim tree.covers(tree.head(tree.owner(leaf)), leaf)

  if tree.is_group(id) {
    group_has_fork(tree, id)
    fork_contains_group(tree, id)
    head_covers(tree, tree.up(id), leaf)
  }
}

// The links say nothing of the order of siblings, or of a loose node's parent.
proof fn hierarchy_keeps_links(before: RowTree, after: RowTree) {
  require before.is_linked(), after.hierarchy.size == before.hierarchy.size
  require identical(after, RowTree {
    ..before,
    hierarchy: after.hierarchy,
    starts: after.starts,
    stops: after.stops,
    strays: after.strays,
  })

  require every node: Int {
    after.hierarchy.has(node) == before.hierarchy.has(node)
      and after.hierarchy.is_open(node) == before.hierarchy.is_open(node)
      and after.hierarchy.is_match(node) == before.hierarchy.is_match(node)
      and (before.loose_nodes.at(node)
        or after.hierarchy.parent(node) == before.hierarchy.parent(node))
  }

  claim after.is_linked()

  unfold before.is_linked()
  prove after.is_stored()
  prove after.has_owners()
  prove every id: Int {
    every index in 0..after.count(id) { after.cell_is_linked(id, index) }
  }

  prove after.nodes_are_held()
}

// Whether the only difference from another tree is that a node has an empty head.
spec fn RowTree.has_extra_head(self, less: RowTree, slot: Slot) -> Bool {
  head = @head(slot)
  @has(slot)
    and less.head(slot) == nothing
    and @owns_head(slot)
    and head != nothing
    and not less.is_used(head)
    and @count(head) == 0
    and less.count(head) == 0
    and @height(head) == 0
    and @start(head) == 0
    and @stop(head) == 0
    and @first(head) == 0
    and less.first(head) == 0
    and @up(head) == less.home_run(slot)
    and @up_index(head) == less.home_index(slot)
    and @keeps_pool(less)
    and @keeps_nodes(less)
    and identical(@loose_groups, less.loose_groups)
    and @homes.size == less.homes.size
    and (every id: Int {
      id == head or (@run(id) == less.run(id) and @keeps_role(less, id) and @keeps_range(less, id))
    })
    and every node: Int {
      node == slot
        or (@home_run(node) == less.home_run(node) and @home_index(node) == less.home_index(node))
    }
}

proof fn empty_head_keeps_links(before: RowTree, after: RowTree, slot: Slot) {
  require before.is_linked(),
    after.spare_runs_are_sound(),
    after.has_extra_head(before, slot) or before.has_extra_head(after, slot)
  claim after.is_linked()

  unfold before.is_linked()
  head = max(before.head(slot), after.head(slot))
  prove after.keeps_pool(before),
    after.keeps_nodes(before),
    identical(after.loose_groups, before.loose_groups)
  prove every id: Int {
    id == head or (after.run(id) == before.run(id) and after.keeps_role(before, id))
  }

  prove every node: Int {
    node == slot
      or (after.home_run(node) == before.home_run(node)
        and after.home_index(node) == before.home_index(node))
  }

  prove after.keeps_counts(before, nothing),
    after.keeps_firsts(before, nothing),
    before.count(head) == 0
  prove after.is_stored()
  prove after.has_owners()
  prove every node: Int {
    if before.hierarchy.has(node) {
      after.node_run(node) == before.node_run(node)
        and after.node_index(node) == before.node_index(node)
    }
  }

  prove every id: Int {
    every index in 0..after.count(id) { after.cell_is_linked(id, index) }
  } by {
    cell_is_holder(before, id, index)
  }

  prove after.groups_are_held()
  prove after.nodes_are_held()
}

proof fn empty_head_keeps_order(before: RowTree, after: RowTree, slot: Slot) {
  spec head = max(before.head(slot), after.head(slot))

  require before.is_sound_but_loose_unbalanced_or_empty(),
    before.is_balanced(),
    before.heads_are_filled(head),
    after.spare_runs_are_sound()
  require after.has_extra_head(before, slot) or before.has_extra_head(after, slot)

  claim after.is_sound_but_loose_unbalanced_or_empty(),
    after.is_balanced(),
    after.heads_are_filled(head)

  empty_head_keeps_links(before, after, slot)
  prove after.keeps_pool(before),
    after.keeps_nodes(before),
    identical(after.loose_groups, before.loose_groups)
  prove every id: Int {
    id == head or (after.keeps_role(before, id) and after.keeps_range(before, id))
  }

  prove every node: Int { node == slot or after.head(node) == before.head(node) }
  prove after.keeps_counts(before, nothing),
    after.keeps_firsts(before, nothing),
    before.count(head) == 0
  prove every id: Int {
    if after.is_used(id) { after.run_is_nested(id) }
  } by {
    if id != head {
      prove before.run_is_nested(id), before.run_is_owned(id), before.owns_head(before.owner(id))
    }
  }

  prove every id: Int {
    every index in 0..after.count(id) { after.cell_is_counted_and_ordered(id, index) }
  } by {
    prove before.item_leads_back(id, index), index == 0 or before.item_leads_back(id, index - 1)
    prove before.run_is_owned(id), before.cell_is_counted_and_ordered(id, index)
    item = before.id_at(id, index)
    prove after.id_at(id, index) == item, after.total(item) == before.total(item)
    prove after.total(after.head(item)) == before.total(before.head(item))
  }

  prove after.groups_are_adjacent()
  prove after.nodes_are_in_order()
}

spec fn RowTree.has_added_node(
  self,
  before: RowTree,
  slot: Slot,
  is_open: Bool,
  is_match: Bool,
) -> Bool {
  identical(@hierarchy, before.hierarchy.with_node(slot, is_open, is_match))
    and identical(@reused, before.reused.set(slot, slot < before.hierarchy.size))
}

proof fn new_node_keeps_sound(
  before: RowTree,
  after: RowTree,
  slot: Slot,
  is_open: Bool,
  is_match: Bool,
) {
  require before.is_sound(), not before.hierarchy.has(slot), slot <= before.hierarchy.size
  require identical(after, RowTree {
    ..before,
    homes: after.homes,
    hierarchy: after.hierarchy,
    reused: after.reused,
    loose_nodes: after.loose_nodes,
  })

  require after.has_added_node(before, slot, is_open, is_match),
    after.only_loose_node(slot),
    after.head(slot) == nothing,
    after.homes.size == after.hierarchy.size
  require every node: Int {
    node == slot
      or (after.home_run(node) == before.home_run(node)
        and after.home_index(node) == before.home_index(node))
  }

  claim after.is_sound_but_one_loose(slot)

  hierarchy.adding_keeps_tree(before.hierarchy, slot, is_open, is_match)
  prove every node: Int {
    after.hierarchy.has(node) == (node == slot or before.hierarchy.has(node))
  }

  prove every node: Int {
    if node != slot {
      after.hierarchy.is_open(node) == before.hierarchy.is_open(node)
        and after.hierarchy.is_match(node) == before.hierarchy.is_match(node)
        and after.hierarchy.parent(node) == before.hierarchy.parent(node)
        and after.reused.at(node) == before.reused.at(node)
    }
  }

  prove after.is_stored() and after.spare_runs_are_sound() by { unfold before.is_linked() }
  prove after.has_owners()
  prove every id: Int {
    every index in 0..after.count(id) {
      after.cell_is_linked(id, index) and after.cell_is_counted_and_ordered(id, index)
    }
  } by {
    cell_ignores_other_nodes(before, after, id, index)
  }

  prove after.nodes_are_held()
  prove after.is_linked()
  prove every id: Int {
    if after.is_used(id) { after.run_is_nested(id) }
  } by {
    prove before.run_is_nested(id), before.run_is_owned(id)
  }

  cells_give_counts_and_order(after)
}

proof fn attaching_fills_place(loose: Hierarchy, slot: Slot, place: Place) {
  require loose.is_tree_except(slot), place.is_in(loose), place.anchor() != slot
  claim place.has(placed(loose, slot, place), slot),
    placed(loose, slot, place).keeps_order(loose, slot)
}

proof fn cell_ignores_other_nodes(before: RowTree, after: RowTree, id: Int, index: Int) {
  spec node = before.id_at(id, index)

  require before.is_sound_but_loose_or_unbalanced(), before.holds(id, index)
  require identical(after, RowTree {
    ..before,
    homes: after.homes,
    hierarchy: after.hierarchy,
    reused: after.reused,
    loose_nodes: after.loose_nodes,
  })

  require before.height(id) > 0 or after.keeps_node(before, node)

  claim after.cell_is_linked(id, index), after.cell_is_counted_and_ordered(id, index)

  cell_is_holder(before, id, index)
  cell_has_count_and_order(before, id, index)
}

spec fn RowTree.keeps_node(self, before: RowTree, slot: Int) -> Bool {
  @home_run(slot) == before.home_run(slot)
    and @home_index(slot) == before.home_index(slot)
    and @reused.at(slot) == before.reused.at(slot)
    and @loose_nodes.at(slot) == before.loose_nodes.at(slot)
    and @hierarchy.has(slot) == before.hierarchy.has(slot)
    and @hierarchy.is_open(slot) == before.hierarchy.is_open(slot)
    and @hierarchy.is_match(slot) == before.hierarchy.is_match(slot)
    and @hierarchy.parent(slot) == before.hierarchy.parent(slot)
    and @hierarchy.index(slot) == before.hierarchy.index(slot)
}
