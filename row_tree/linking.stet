// Puts cells into runs and takes them out, and mends the links to whatever that moves.

part of row_tree

// Puts a cell into a run that has room for it. It takes up no rows until they're added.
fn RowTree.put_cell(edit self, gap: Spot, cell: Cell) {
  spec before = old self
  spec id = gap.run
  proved require @is_linked(),
    @heads_are_filled(id),
    @is_attached(id),
    gap.index <= @count(id) < max_cells
  proved require @is_true(cell), @fits(cell, id), @is_loose(cell), not cell.is_last()
  claim @is_linked(),
    @keeps_others(before, id),
    @keeps_spots(before, id, gap.index),
    @keeps_loose(before, cell, false)
  claim @count(id) == before.count(id) + 1, @id_at(id, gap.index) == cell.id
  claim every index in 0..gap.index { @id_at(id, index) == before.id_at(id, index) }
  claim every index in gap.index + 1..@count(id) {
    @id_at(id, index) == before.id_at(id, index - 1)
  }

  claim every index in 0..=@count(id) {
    @offset(id, index) == before.offset(id, if index <= gap.index { index } else { index - 1 })
  }

  proof if id != top { run_has_holder(self, id) }
  first = @runs[gap.run].first()
  @shift_in(gap, cell)
  prove every index in 0..@count(id) {
    @is_true(@cell_at(id, index)) and @fits(@cell_at(id, index), id)
  }

  @relink(gap, first)
  prove every index in 0..gap.index { is_alike(@cell_at(id, index), before.cell_at(id, index)) }
  prove every index in gap.index + 1..@count(id) {
    is_alike(@cell_at(id, index), before.cell_at(id, index - 1))
  }

  prove is_alike(@cell_at(id, gap.index), cell), @is_flagged(id)
  @mark_loose(cell, false)
  proof splice_keeps_links(Splice { before, after: self, id, at: gap.index, cell, step: 1 })
}

// Takes out a cell whose rows have been subtracted. It still leads to whatever was below it.
fn RowTree.take_cell(edit self, spot: Spot) -> Cell {
  spec before = old self
  spec id = spot.run
  proved require @is_linked(), @heads_are_filled(id), @is_attached(id), @holds(id, spot.index)
  claim @is_linked(),
    @keeps_others(before, id),
    @keeps_spots(before, id, spot.index),
    @keeps_loose(before, result, true)
  claim is_alike(result, before.cell_at(id, spot.index)), @is_true(result), not result.is_last()
  claim @count(id) == before.count(id) - 1
  claim every index in 0..spot.index { @id_at(id, index) == before.id_at(id, index) }
  claim every index in spot.index..@count(id) { @id_at(id, index) == before.id_at(id, index + 1) }
  claim every index in 0..=@count(id) {
    @offset(id, index) == before.offset(id, if index <= spot.index { index } else { index + 1 })
  }

  proof if id != top { run_has_holder(self, id) }
  first = @runs[spot.run].first()
  var cell = @cell(spot)
  prove @cell_is_linked(id, spot.index)
  @shift_out(spot, cell.is_group())
  prove every index in 0..@count(id) {
    @is_true(@cell_at(id, index)) and @fits(@cell_at(id, index), id)
  }

  @relink(spot, first)
  cell.set_flag(last_flag, false)
  prove is_alike(cell, before.cell_at(id, spot.index))
  @mark_loose(cell, true)
  proof splice_keeps_links(Splice {
    before,
    after: self,
    id,
    at: spot.index,
    cell: before.cell_at(id, spot.index),
    step: -1,
  })

  cell
}

// This only changes what proofs see.
inline fn RowTree.mark_loose(edit self, _cell: Cell, _is_loose: Bool) {
  claim @keeps_loose(old self, _cell, _is_loose)

  @loose_groups = proof_only(
    if _cell.is_group() { @loose_groups.set(_cell.id, _is_loose) } else { @loose_groups }
  )
  @loose_nodes =
    proof_only(if _cell.is_group() { @loose_nodes } else { @loose_nodes.set(_cell.id, _is_loose) })
}

// Mends the links to a run whose block was at `old_first`, and to its cells from a spot on.
inline fn RowTree.relink(edit self, from: Spot, old_first: Size) {
  spec before = old self
  spec id = from.run
  proved require @is_stored(), @has_owners(), @can_rehome(id)
  proved require id == top
    or (@holds(@up(id), @up_index(id))
      and @up(id) != id
      and @cell_at(@up(id), @up_index(id)).shortcut() == min(old_first, far))
  claim @is_stored(), @has_owners(), @keeps_others(before, nothing), @keeps_firsts(before, nothing)
  claim @keeps_spots(before, id, from.index), @is_repointed(before, id, nothing)
  claim every index in from.index..@count(id) { @leads_back(@cell_at(id, index), id, index) }
  claim every index in 0..@count(id) { is_alike(@cell_at(id, index), before.cell_at(id, index)) }

  if @runs[from.run].first() != old_first { @point_at(from.run) }
  prove @keeps_items(before, nothing), @is_repointed(before, id, nothing)
  @rehome_cells(from)
}

// Points the shortcut above a run at its block.
fn RowTree.point_at(edit self, run: RunId) {
  spec before = old self
  proved require @is_stored(), run == top or @holds(@up(run), @up_index(run))
  claim @is_stored(), @keeps_items(before, nothing), @is_repointed(before, run, nothing)

  if run == top { return }
  var cell = @cell(@runs[run].holder())
  cell.set_shortcut(@runs[run].first())
  @set_cell(@runs[run].holder(), cell)
}

inline fn RowTree.set_cell(edit self, spot: Spot, cell: Cell) {
  spec before = old self
  proved require @is_stored(), @holds(spot.run, spot.index)
  proved require cell.is_last() == @cell_at(spot.run, spot.index).is_last(),
    cell.is_group() == @cell_at(spot.run, spot.index).is_group()
  claim @is_stored()
  claim every id: Int {
    every index in 0..@count(id) {
      @cell_at(id, index)
        == if id == spot.run and index == spot.index { cell } else { before.cell_at(id, index) }
    }
  }

  prove @has_block(spot.run)
  @cells[@position(spot)] = cell
  proof writing_keeps_other_runs(before, self, spot.run)
}

// Records where a run's cells now are, from a spot on, for the climb up from their nodes or groups.
inline fn RowTree.rehome_cells(edit self, from: Spot) {
  spec before = old self
  spec id = from.run
  proved require @is_stored(), @has_owners(), @can_rehome(id)
  claim @is_stored(),
    @has_owners(),
    @keeps_others(before, nothing),
    @keeps_firsts(before, nothing),
    @keeps_cells(before, nothing)
  claim @keeps_spots(before, id, from.index)
  claim every index in from.index..@count(id) { @leads_back(@cell_at(id, index), id, index) }

  run = @runs[from.run]
  for index in from.index..run.count {
    invariant @keeps_heads(before),
      @keeps_kinds(before),
      @keeps_counts(before, nothing),
      @keeps_firsts(before, nothing)
    invariant @keeps_spots(before, id, from.index)
    invariant every done in from.index..index { @leads_back(before.cell_at(id, done), id, done) }

    cell = @cells[run.first() + index]
    prove cell == before.cell_at(id, index),
      before.is_true(cell),
      cell.is_group() == (@height(id) > 0)
    prove cell.is_group() or cell.has_children() == (@head(cell.id) != nothing) by {
      prove before.has_block(before.head(cell.id))
    }

    if cell.is_group() or cell.has_children() {
      edit below = @runs[@run_below(cell)]
      below.up = from.run
      below.index = u8(index)
    } else {
      @set_home(cell.id, Spot { run: from.run, index })
    }
  }
}
