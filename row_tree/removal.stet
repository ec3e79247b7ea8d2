// Removes a node's branch, and frees its runs.

part of row_tree

// Removes a node and its descendants, hidden or not. Returns their slots in top-down order, and the
// rows that disappear.
internal fn RowTree.remove(edit self, slot: Slot) -> (List<Slot>, RowRange?) {
  spec before = old @hierarchy
  proved require @is_sound(), @has(slot)
  claim @is_sound(),
    identical(@hierarchy, before.detached(slot).without(slot)),
    covers_with_ancestors(result.1, before, slot)
  claim every other: Slot {
    result.0.has(other) == ((old self).has(other) and before.is_within(other, slot))
  }

  claim @hierarchy.keeps_order(before, slot), walk_without(before, result.1) == @hierarchy.walk()

  proof hierarchy.detaching_removes_rows(before, slot)
  @pack_if_scattered()
  removed = @detach(slot)
  (@free_branch(slot), removed)
}

fn RowTree.free_branch(edit self, slot: Slot) -> List<Slot> {
  spec before = old self
  proved require @is_sound_but_one_loose(slot)
  claim @is_sound(), identical(@hierarchy, before.hierarchy.without(slot))
  claim every other: Slot {
    result.has(other) == (before.has(other) and before.hierarchy.is_within(other, slot))
  }

  prove @has_blocks() and @spare_runs_are_sound()
  var sweep = @start_sweep(slot)
  while not sweep.is_done() {
    invariant sweep.is_of(before, slot), @has_freed_finished(sweep.progress)

    (spot, cell) = @sweep_next(edit sweep)
    proof cell_is_holder(before, spot.run, spot.index)
    prove @is_used(spot.run), @is_unchanged_or_freed(before, spot.run)
    if cell.is_last() {
      @free_with_block(spot.run, cell.is_group())
      prove every id: Int { @is_unchanged_or_freed(before, id) }
    }
  }

  proof sweep_finds_branch(sweep.progress, sweep.slots)
  @hierarchy = proof_only(@hierarchy.without(slot))
  @loose_nodes = proof_only(@loose_nodes.set(slot, false))
  proof dropping_branch_keeps_sound(before, self, slot)
  sweep.slots
}

inline fn RowTree.free_with_block(edit self, run: RunId, is_fork: Bool) {
  spec before = old self
  proved require @has_blocks(),
    @spare_runs_are_sound(),
    @is_used(run),
    @count(run) > 0,
    is_fork == (@height(run) > 0)
  claim @has_blocks(), @spare_runs_are_sound(), @keeps_contents(before, run)
  claim every id: Int { @is_used(id) == (id != run and before.is_used(id)) }
  claim every id: Int {
    @run(id) == if id == run { no_run } else { before.run(id) }
  }

  @free_block(@runs[run].first(), class_of(@runs[run].count, is_fork))
  @free_run(run)
  proof blocks_keep_contents(before, self, run)
}
