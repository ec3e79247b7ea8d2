// Removes a node's branch, and frees its runs.

part of row_tree

// Removes a node and its descendants, hidden or not. Returns their slots in top-down order, and the
// rows that disappear.
internal fn RowTree.remove(edit self, slot: Slot) -> (List<Slot>, RowRange?) {
  spec before = old @hierarchy
  proved require @is_sound(), @has(slot)
  claim @is_sound(),
    identical(@hierarchy, before.detached(slot).without(slot)),
    covers_with_ancestors(result.1, before, slot)
  claim every other: Slot {
    result.0.has(other) == ((old self).has(other) and before.is_within(other, slot))
  }

  claim @hierarchy.keeps_order(before, slot), walk_without(before, result.1) == @hierarchy.walk()

  proof hierarchy.detaching_removes_rows(before, slot)
  @pack_if_scattered()
  removed = @detach(slot)
  (@free_branch(slot), removed)
}

fn RowTree.free_branch(edit self, slot: Slot) -> List<Slot> {
  spec before = old self
  proved require @is_sound_but_one_loose(slot)
  claim @is_sound(), identical(@hierarchy, before.hierarchy.without(slot))
  claim every other: Slot {
    result.has(other) == (before.has(other) and before.hierarchy.is_within(other, slot))
  }

  var slots: List<Slot> = [slot], pending = List<Spot>()
  var sweep: ProofOnly<Sweep> =
    proof_only(Sweep { tree: self, slot, progress: Labels.all(nothing) })
  prove @owns_head(slot)
  prove @has_blocks() and @spare_runs_are_sound() by { unfold @is_linked() }
  if @head_of(slot) is some(head) {
    pending.push(Spot { run: head, index: 0 })
    sweep = proof_only(Sweep { tree: self, slot, progress: sweep.progress.set(head, 0) })
  }

  while not pending.is_empty() {
    invariant identical(sweep.tree, before),
      sweep.slot == slot,
      sweep.has_found(slots),
      sweep.has_stack(pending),
      @is_swept(sweep)

    @free_next(edit pending, edit slots, edit sweep)
  }

  proof sweep_finds_branch(sweep, slots)
  @hierarchy = proof_only(@hierarchy.without(slot))
  @loose_nodes = proof_only(@loose_nodes.set(slot, false))
  proof dropping_branch_keeps_sound(before, self, slot)
  slots
}

// Visits the cell at the top of the stack, and frees its run if it's the last there.
inline fn RowTree.free_next(
  edit self,
  edit pending: List<Spot>,
  edit slots: List<Slot>,
  edit sweep: ProofOnly<Sweep>,
) {
  spec was = (old sweep).tree
  proved require was.is_sound_but_one_loose(sweep.slot),
    @homes == was.homes,
    identical(@heights, was.heights)
  proved require sweep.has_found(slots), sweep.has_stack(pending), @is_swept(sweep)
  claim identical(sweep.tree, was),
    sweep.slot == (old sweep).slot,
    sweep.has_found(slots),
    sweep.has_stack(pending),
    @is_swept(sweep)

  spot = pending.pop() else panic("a cell is pending")
  proof {
    cell_is_holder(was, spot.run, spot.index)
    shortcut_shows_children(was, spot.run, spot.index)
  }

  cell = @cell(spot)
  prove @is_used(spot.run),
    @is_kept_or_freed(was, spot.run),
    cell == was.cell_at(spot.run, spot.index)
  if not cell.is_last() { pending.push(Spot { run: spot.run, index: spot.index + 1 }) }
  if cell.has_children() { pending.push(Spot { run: @run_below(cell), index: 0 }) }
  if not cell.is_group() { slots.push(cell.id) }
  sweep = proof_only(sweep.after(spot))
  proof visiting_advances_sweep(old sweep, sweep, spot, old slots, slots)

  prove sweep.has_stack(pending)
  if cell.is_last() {
    @free_with_block(spot.run, cell.is_group())
    prove every id: Int { @is_kept_or_freed(was, id) }
  }
}

inline fn RowTree.free_with_block(edit self, run: RunId, is_fork: Bool) {
  spec before = old self
  proved require @has_blocks(),
    @spare_runs_are_sound(),
    @is_used(run),
    @count(run) > 0,
    is_fork == (@height(run) > 0)
  claim @has_blocks(), @spare_runs_are_sound(), @keeps_contents(before, run)
  claim every id: Int { @is_used(id) == (id != run and before.is_used(id)) }
  claim every id: Int {
    @run(id) == if id == run { no_run } else { before.run(id) }
  }

  @free_block(@runs[run].first(), class_of(@runs[run].count, is_fork))
  @free_run(run)
  proof blocks_keep_contents(before, self, run)
}
