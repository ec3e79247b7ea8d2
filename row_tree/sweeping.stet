// Visits every cell under a node in top-down order, whether or not it has a row. A removal frees
// each run as the sweep leaves it, and a filter lists the cells. Each has its own loop around
// `sweep_next`, since a removal would be slower if it had to list the cells first.

part of row_tree

type Sweep {
  // The next cell of each run that it has reached and not finished, with the innermost last.
  pending: List<Spot>,
  // The node that it started from, unless that's the root, and then those that it has visited.
  slots: List<Slot>,
  progress: ProofOnly<Progress>,
}

fn Sweep.is_done(self) -> Bool { @pending.is_empty() }

inline fn RowTree.start_sweep(self, slot: Slot) -> Sweep {
  proved require @can_sweep(slot)
  claim result.is_of(self, slot), identical(result.progress, Progress.start(self, slot))

  prove @owns_head(slot)
  var sweep = Sweep { pending: [], slots: [], progress: proof_only(Progress.start(self, slot)) }
  if slot != root { sweep.slots = [slot] }
  if @head_of(slot) is some(head) and @runs[head].count > 0 {
    sweep.pending.push(Spot { run: head, index: 0 })
  }

  sweep
}

// Visits the next cell, and returns it with its spot. The sweep never reads a run again after its
// last cell, so the caller may then free it.
inline fn RowTree.sweep_next(self, edit sweep: Sweep) -> (Spot, Cell) {
  spec before = old sweep
  spec was = before.progress.tree
  proved require sweep.is_of(was, sweep.progress.slot), not sweep.is_done(), @homes == was.homes
  proved require every spot in sweep.pending {
    @cell_at(spot.run, spot.index) == was.cell_at(spot.run, spot.index)
  }

  claim sweep.is_of(was, before.progress.slot), sweep.progress.is_after(before.progress, result.0)
  claim result.1 == was.cell_at(result.0.run, result.0.index)

  spot = sweep.pending.pop() else panic("a cell is pending")
  proof {
    cell_is_holder(was, spot.run, spot.index)
    shortcut_shows_cells_below(was, spot.run, spot.index)
  }

  cell = @cell(spot)
  prove cell == was.cell_at(spot.run, spot.index)
  if not cell.is_last() {
    sweep.pending.push(Spot { run: spot.run, index: spot.index + 1 })
  }

  if cell.has_cells_below() { sweep.pending.push(Spot { run: @run_below(cell), index: 0 }) }
  if not cell.is_group() { sweep.slots.push(cell.id) }
  sweep.progress = proof_only(sweep.progress.after(spot))
  proof visiting_advances_sweep(before.progress, sweep.progress, spot, before.slots, sweep.slots)
  prove sweep.progress.has_stack(sweep.pending)
  (spot, cell)
}
