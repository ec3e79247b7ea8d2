// Why a sweep visits every cell of a branch, each of them once, and no others.

part of row_tree

// A removal sweeps a loose node's branch, and a filter sweeps the root's.
spec fn RowTree.can_sweep(self, slot: Int) -> Bool {
  if slot == root { @is_sound() } else { @is_sound_but_one_loose(slot) }
}

// How far a sweep has got with a node's branch, in the tree as it was at the start. `visited` has
// the number of each run's cells that it has visited, or `nothing` for a run that it hasn't
// reached.
spec data Progress { tree: RowTree, slot: Slot, visited: Labels<Int> }

spec fn Progress.start(tree: RowTree, slot: Slot) -> Progress {
  unreached = Labels<Int>.all(nothing)
  head = tree.head(slot)
  Progress { tree, slot, visited: if head < 0 { unreached } else { unreached.set(head, 0) } }
}

spec fn Progress.done(self, id: Int) -> Int { @visited.at(id) }

spec fn Progress.is_in_branch(self, id: Int) -> Bool {
  @tree.is_used(id) and @tree.hierarchy.is_within(@tree.owner(id), @slot)
}

spec fn Progress.may_reach(self, id: Int) -> Bool {
  @is_in_branch(id)
    and 0 <= @done(id) <= @tree.count(id)
    and (id == @tree.head(@slot) or @done(@tree.up(id)) > @tree.up_index(id))
}

spec fn has_run(pending: [Spot], id: Int) -> Bool {
  any spot in pending { spot.run == id }
}

spec fn Progress.has_stack(self, pending: [Spot]) -> Bool {
  (every spot in pending {
    @tree.holds(spot.run, spot.index) and @done(spot.run) == spot.index
  })
    and (every at in 0..pending.size {
      every earlier in 0..at { pending[earlier].run != pending[at].run }
    })
    and every id: Int {
      if 0 <= @done(id) < @tree.count(id) { has_run(pending, id) }
    }
}

spec fn Progress.has_visited(self, id: Int, index: Int, slots: [Slot]) -> Bool {
  cell = @tree.cell_at(id, index)
  (cell.is_group() or slots.has(cell.id))
    and (@tree.below(cell) == nothing or @done(@tree.below(cell)) >= 0)
}

spec fn Progress.has_found(self, slots: [Slot]) -> Bool {
  (@slot == root or slots.has(@slot))
    and (@tree.head(@slot) == nothing or @done(@tree.head(@slot)) >= 0)
    and (every id: Int { @done(id) == nothing or @may_reach(id) })
    and (every id: Int {
      every index in 0..@done(id) { @has_visited(id, index, slots) }
    })
    and every slot in slots { @tree.has(slot) and @tree.hierarchy.is_within(slot, @slot) }
}

// Whether it's a sweep of this node's branch, and has gone right so far.
spec fn Sweep.is_of(self, tree: RowTree, slot: Slot) -> Bool {
  identical(@progress.tree, tree)
    and @progress.slot == slot
    and tree.can_sweep(slot)
    and @progress.has_found(@slots)
    and @progress.has_stack(@pending)
}

spec fn Progress.after(self, spot: Spot) -> Progress {
  below = @tree.below(@tree.cell_at(spot.run, spot.index))
  visited = @visited.set(spot.run, spot.index + 1)
  Progress {
    tree: @tree,
    slot: @slot,
    visited: if below < 0 { visited } else { visited.set(below, 0) },
  }
}

// Whether it has visited one more cell, which was next in its run, and so reached the run below.
spec fn Progress.is_after(self, before: Progress, spot: Spot) -> Bool {
  below = before.tree.below(before.tree.cell_at(spot.run, spot.index))
  before.tree.holds(spot.run, spot.index)
    and before.done(spot.run) == spot.index
    and before.done(below) == nothing
    and every id: Int {
      @done(id)
        == if id == spot.run {
          spot.index + 1
        } else if id == below and below != nothing {
          0
        } else {
          before.done(id)
        }
    }
}

proof fn visiting_advances_sweep(
  progress: Progress,
  next: Progress,
  spot: Spot,
  slots: [Slot],
  more: [Slot],
) {
  spec tree = progress.tree
  spec cell = tree.cell_at(spot.run, spot.index)

  require tree.can_sweep(progress.slot),
    progress.has_found(slots),
    identical(next, progress.after(spot))
  require tree.holds(spot.run, spot.index),
    progress.done(spot.run) == spot.index,
    more == if cell.is_group() { slots } else { slots + [cell.id] }

  claim next.has_found(more), next.is_after(progress, spot)

  cell_is_holder(tree, spot.run, spot.index)
  prove progress.may_reach(spot.run), tree.owns_head(progress.slot)
  prove cell.is_group()
    or (tree.hierarchy.is_under_parent(cell.id)
      and tree.hierarchy.is_within(cell.id, progress.slot))
  prove progress.done(tree.below(cell)) == nothing
  prove next.is_after(progress, spot)
}

// Whether a sweep has nothing left to visit, and has found these nodes.
spec fn Progress.has_ended(self, slots: [Slot]) -> Bool {
  @tree.can_sweep(@slot) and @has_found(slots) and @has_stack([])
}

proof fn sweep_finishes_run(progress: Progress, slots: [Slot], id: Int) {
  spec tree = progress.tree

  require progress.has_ended(slots), progress.is_in_branch(id)
  decreases (progress.tree.level(id), progress.tree.forks_above(id))

  claim progress.done(id) == tree.count(id)

  prove tree.run_is_owned(id), tree.run_is_nested(id), tree.owns_head(root)
  prove progress.slot == root
    or (tree.hierarchy.is_under_parent(progress.slot) and tree.owner(id) != root)
  if id != tree.head(progress.slot) {
    run_has_holder(tree, RunId(id))
    cell_is_holder(tree, tree.up(id), tree.up_index(id))
    sweep_finishes_run(progress, slots, tree.up(id))
  }
}

proof fn sweep_finds_branch(progress: Progress, slots: [Slot]) {
  spec tree = progress.tree

  require progress.has_ended(slots)

  claim every id: Int {
    progress.is_in_branch(id) == (progress.done(id) == tree.count(id))
  }

  claim every slot: Slot {
    slots.has(slot) == (tree.has(slot) and tree.hierarchy.is_within(slot, progress.slot))
  }

  prove every id: Int {
    if progress.is_in_branch(id) { progress.done(id) == tree.count(id) }
  } by {
    sweep_finishes_run(progress, slots, id)
  }

  prove every slot: Slot {
    if tree.has(slot) and slot != progress.slot and tree.hierarchy.is_within(slot, progress.slot) {
      slots.has(slot)
    }
  } by {
    cell_is_holder(tree, tree.node_run(slot), tree.node_index(slot))
  }
}
