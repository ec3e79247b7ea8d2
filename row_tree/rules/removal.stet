// Why removing a node frees the runs of its whole branch, each of them once, and no others.

part of row_tree

// How far a removal has got with a loose node's branch, or a filter with the root's. `progress` has
// the number of each run's cells that it has visited, or `nothing` for a run that it hasn't
// reached.
spec data Sweep { tree: RowTree, slot: Slot, progress: Labels<Int> }

spec fn Sweep.done(self, id: Int) -> Int { @progress.at(id) }

spec fn Sweep.is_doomed(self, id: Int) -> Bool {
  @tree.is_used(id) and @tree.hierarchy.is_within(@tree.owner(id), @slot)
}

spec fn Sweep.may_reach(self, id: Int) -> Bool {
  @is_doomed(id)
    and 0 <= @done(id) <= @tree.count(id)
    and (id == @tree.head(@slot) or @done(@tree.up(id)) > @tree.up_index(id))
}

spec fn has_run(pending: [Spot], id: Int) -> Bool {
  any spot in pending { spot.run == id }
}

spec fn Sweep.has_stack(self, pending: [Spot]) -> Bool {
  (every spot in pending {
    @tree.holds(spot.run, spot.index) and @done(spot.run) == spot.index
  })
    and (every at in 0..pending.size {
      every earlier in 0..at { pending[earlier].run != pending[at].run }
    })
    and every id: Int {
      if 0 <= @done(id) < @tree.count(id) { has_run(pending, id) }
    }
}

spec fn Sweep.has_visited(self, id: Int, index: Int, slots: [Slot]) -> Bool {
  cell = @tree.cell_at(id, index)
  (cell.is_group() or slots.has(cell.id))
    and (@tree.below(cell) == nothing or @done(@tree.below(cell)) >= 0)
}

spec fn Sweep.has_found(self, slots: [Slot]) -> Bool {
  slots.has(@slot)
    and (@tree.head(@slot) == nothing or @done(@tree.head(@slot)) >= 0)
    and (every id: Int { @done(id) == nothing or @may_reach(id) })
    and (every id: Int {
      every index in 0..@done(id) { @has_visited(id, index, slots) }
    })
    and every slot in slots {
      @tree.hierarchy.has(slot) and @tree.hierarchy.is_within(slot, @slot)
    }
}

spec fn Sweep.after(self, spot: Spot) -> Sweep {
  below = @tree.below(@tree.cell_at(spot.run, spot.index))
  progress = @progress.set(spot.run, spot.index + 1)
  Sweep {
    tree: @tree,
    slot: @slot,
    progress: if below < 0 { progress } else { progress.set(below, 0) },
  }
}

proof fn visiting_advances_sweep(
  sweep: Sweep,
  next: Sweep,
  spot: Spot,
  slots: [Slot],
  more: [Slot],
) {
  spec cell = sweep.tree.cell_at(spot.run, spot.index)
  spec below = sweep.tree.below(cell)

  require if sweep.slot == root {
    sweep.tree.is_sound()
  } else {
    sweep.tree.is_sound_but_one_loose(sweep.slot)
  },
    sweep.has_found(slots),
    identical(next, sweep.after(spot))
  require sweep.tree.holds(spot.run, spot.index),
    sweep.done(spot.run) == spot.index,
    more == if cell.is_group() { slots } else { slots + [cell.id] }

  claim next.has_found(more), sweep.done(below) == nothing
  claim every id: Int {
    next.done(id)
      == if id == spot.run {
        spot.index + 1
      } else if id == below and below != nothing {
        0
      } else {
        sweep.done(id)
      }
  }

  tree = sweep.tree
  cell_is_holder(tree, spot.run, spot.index)
  prove sweep.may_reach(spot.run), tree.owns_head(sweep.slot)
  prove cell.is_group()
    or (tree.hierarchy.is_under_parent(cell.id) and tree.hierarchy.is_within(cell.id, sweep.slot))
  prove sweep.done(below) == nothing
  prove every id: Int {
    next.done(id)
      == if id == spot.run {
        spot.index + 1
      } else if id == below and below != nothing {
        0
      } else {
        sweep.done(id)
      }
  }
}

proof fn sweep_finishes_run(sweep: Sweep, slots: [Slot], id: Int) {
  require sweep.tree.is_sound_but_one_loose(sweep.slot),
    sweep.has_found(slots),
    sweep.has_stack([]),
    sweep.is_doomed(id)
  decreases (sweep.tree.level(id), sweep.tree.forks_above(id))
  claim sweep.done(id) == sweep.tree.count(id)

  tree = sweep.tree
  prove tree.run_is_owned(id),
    tree.run_is_nested(id),
    tree.owns_head(root),
    tree.hierarchy.is_under_parent(sweep.slot),
    tree.owner(id) != root
  if id != tree.head(sweep.slot) {
    run_has_holder(tree, RunId(id))
    cell_is_holder(tree, tree.up(id), tree.up_index(id))
    sweep_finishes_run(sweep, slots, tree.up(id))
  }
}

// Whether it's the tree that the sweep began with, less the runs that the sweep has finished.
spec fn RowTree.is_swept(self, sweep: Sweep) -> Bool {
  @has_blocks() and @spare_runs_are_sound() and every id: Int {
    @is_used(id) == (sweep.tree.is_used(id) and sweep.done(id) != sweep.tree.count(id))
      and @is_kept_or_freed(sweep.tree, id)
  }
}

spec fn RowTree.is_kept_or_freed(self, before: RowTree, id: Int) -> Bool {
  if not @is_used(id) { return @count(id) == 0 }
  @run(id) == before.run(id)
    and @took_over(before, id, id)
    and every index in 0..@count(id) { @cell_at(id, index) == before.cell_at(id, index) }
}

proof fn sweep_finds_branch(sweep: Sweep, slots: [Slot]) {
  require sweep.tree.is_sound_but_one_loose(sweep.slot), sweep.has_found(slots), sweep.has_stack([])
  claim every id: Int {
    sweep.is_doomed(id) == (sweep.done(id) == sweep.tree.count(id))
  }

  claim every slot: Slot {
    slots.has(slot) == (sweep.tree.has(slot) and sweep.tree.hierarchy.is_within(slot, sweep.slot))
  }

  tree = sweep.tree
  prove every id: Int {
    if sweep.is_doomed(id) { sweep.done(id) == tree.count(id) }
  } by {
    sweep_finishes_run(sweep, slots, id)
  }

  prove every slot: Slot {
    if tree.has(slot) and slot != sweep.slot and tree.hierarchy.is_within(slot, sweep.slot) {
      slots.has(slot)
    }
  } by {
    cell_is_holder(tree, tree.node_run(slot), tree.node_index(slot))
  }
}

proof fn dropping_branch_keeps_sound(before: RowTree, after: RowTree, slot: Slot) {
  require before.is_sound_but_one_loose(slot),
    after.has_blocks(),
    after.spare_runs_are_sound(),
    after.only_loose_node(root)
  require identical(after.hierarchy, before.hierarchy.without(slot)), after.homes == before.homes
  require identical(after.loose_groups, before.loose_groups), identical(after.reused, before.reused)
  require identical(after.heights, before.heights),
    identical(after.owners, before.owners),
    identical(after.starts, before.starts),
    identical(after.stops, before.stops)
  require every id: Int {
    after.is_used(id)
      == (before.is_used(id) and not before.hierarchy.is_within(before.owner(id), slot))
  }

  require every id: Int { after.is_kept_or_freed(before, id) }
  claim after.is_sound()

  hierarchy.dropping_keeps_tree(before.hierarchy, slot)
  prove every node: Int {
    after.hierarchy.has(node)
      == (before.hierarchy.has(node) and not before.hierarchy.is_within(node, slot))
  }

  prove every id: Int { after.run_is_owned(id) }

  prove every node: Int {
    if after.hierarchy.has(node) {
      after.owns_head(node) and (node == root or after.node_is_held(node))
    }
  } by {
    prove before.owns_head(node), after.is_kept_or_freed(before, before.head(node))
    if node != root { node_has_cell(before, node) }
  }

  prove every id: Int {
    every index in 0..after.count(id) {
      after.cell_is_linked(id, index) and after.cell_is_counted_and_ordered(id, index)
    }
  } by {
    prove after.is_kept_or_freed(before, id),
      after.is_used(id),
      after.cell_at(id, index) == before.cell_at(id, index)
    cell_is_holder(before, id, index)
    cell_has_count_and_order(before, id, index)
    below = before.below(before.cell_at(id, index))
    prove before.height(id) > 0
      or (before.hierarchy.is_under_parent(before.id_at(id, index))
        and after.hierarchy.has(before.id_at(id, index)))
    prove below == nothing or after.is_used(below), after.is_kept_or_freed(before, below)
    prove after.run(below) == before.run(below), after.total(below) == before.total(below)
  }

  prove every id: Int {
    if after.is_used(id) {
      after.run_is_nested(id)
        and after.is_settled(id)
        and (not after.is_group(id) or after.group_is_held(id))
    }
  } by {
    if after.is_group(id) { group_has_fork(before, id) }
  }

  prove every id: Int { after.is_flagged(id) }

  cells_give_counts_and_order(after)
}
