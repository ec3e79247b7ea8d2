// Why freeing the runs of a loose node's whole branch leaves a sound tree.

part of row_tree

// Whether it's the tree that a sweep began with, less the runs that the sweep has finished.
spec fn RowTree.has_freed_finished(self, progress: Progress) -> Bool {
  @has_blocks() and @spare_runs_are_sound() and every id: Int {
    @is_used(id) == (progress.tree.is_used(id) and progress.done(id) != progress.tree.count(id))
      and @is_unchanged_or_freed(progress.tree, id)
  }
}

spec fn RowTree.is_unchanged_or_freed(self, before: RowTree, id: Int) -> Bool {
  if not @is_used(id) { return @count(id) == 0 }
  @run(id) == before.run(id)
    and @took_over(before, id, id)
    and every index in 0..@count(id) { @cell_at(id, index) == before.cell_at(id, index) }
}

proof fn dropping_branch_keeps_sound(before: RowTree, after: RowTree, slot: Slot) {
  require before.is_sound_but_one_loose(slot),
    after.has_blocks(),
    after.spare_runs_are_sound(),
    after.only_loose_node(root)
  require identical(after.hierarchy, before.hierarchy.without(slot)), after.homes == before.homes
  require identical(after.loose_groups, before.loose_groups), identical(after.reused, before.reused)
  require identical(after.heights, before.heights),
    identical(after.owners, before.owners),
    identical(after.starts, before.starts),
    identical(after.stops, before.stops)
  require every id: Int {
    after.is_used(id)
      == (before.is_used(id) and not before.hierarchy.is_within(before.owner(id), slot))
  }

  require every id: Int { after.is_unchanged_or_freed(before, id) }
  claim after.is_sound()

  hierarchy.dropping_keeps_tree(before.hierarchy, slot)
  prove every node: Int {
    after.hierarchy.has(node)
      == (before.hierarchy.has(node) and not before.hierarchy.is_within(node, slot))
  }

  prove every id: Int { after.run_is_owned(id) }

  prove every node: Int {
    if after.hierarchy.has(node) {
      after.owns_head(node) and (node == root or after.node_is_held(node))
    }
  } by {
    if node != root { node_has_cell(before, node) }
  }

  prove every id: Int {
    every index in 0..after.count(id) {
      after.cell_is_linked(id, index) and after.cell_is_counted_and_ordered(id, index)
    }
  } by {
    prove after.is_unchanged_or_freed(before, id),
      after.is_used(id),
      after.cell_at(id, index) == before.cell_at(id, index)
    cell_is_holder(before, id, index)
    cell_has_count_and_order(before, id, index)
    below = before.below(before.cell_at(id, index))
    prove before.height(id) > 0
      or (before.hierarchy.is_under_parent(before.id_at(id, index))
        and after.hierarchy.has(before.id_at(id, index)))
    prove below == nothing or after.is_used(below), after.is_unchanged_or_freed(before, below)
    prove after.run(below) == before.run(below), after.total(below) == before.total(below)
  }

  prove every id: Int {
    if after.is_used(id) {
      after.run_is_nested(id)
        and after.is_settled(id)
        and (not after.is_group(id) or after.group_is_held(id))
    }
  } by {
    if after.is_group(id) { group_has_fork(before, id) }
  }

  prove every id: Int { after.is_flagged(id) }

  cells_give_counts_and_order(after)
}
