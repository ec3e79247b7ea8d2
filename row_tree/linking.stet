// Puts cells into runs and takes them out, and mends the links to whatever that moves.

part of row_tree

// Puts a cell into a run that has room for it. It takes up no rows until they're added.
fn RowTree.put_cell(edit self, gap: Spot, cell: Cell) {
  spec before = old self
  spec id = gap.run
  proved require @is_linked(),
    @heads_are_filled(id),
    @is_attached(id),
    gap.index <= @count(id) < max_cells
  proved require @is_true(cell), @fits(cell, id), @is_loose(cell), not cell.is_last()
  claim @is_linked(),
    @keeps_others(before, id),
    @keeps_spots(before, id, gap.index),
    @keeps_loose(before, cell, false)
  claim @count(id) == before.count(id) + 1, @id_at(id, gap.index) == cell.id
  claim every index in 0..gap.index { @id_at(id, index) == before.id_at(id, index) }
  claim every index in gap.index + 1..@count(id) {
    @id_at(id, index) == before.id_at(id, index - 1)
  }

  claim every index in 0..=@count(id) {
    @offset(id, index) == before.offset(id, if index <= gap.index { index } else { index - 1 })
  }

  proof if id != top { run_has_holder(self, id) }
  first = @runs[gap.run].first()
  @shift_in(gap, cell)
  prove every index in 0..@count(id) {
    @is_true(@cell_at(id, index)) and @fits(@cell_at(id, index), id)
  }

  // The cells are all for different nodes or groups. Without this, the search for that is long.
  prove every index in 0..@count(id) {
    every earlier in 0..index { @id_at(id, earlier) != @id_at(id, index) }
  } by {
    if earlier != gap.index {
      cell_is_holder(before, id, if earlier < gap.index { earlier } else { earlier - 1 })
    }

    if index != gap.index {
      cell_is_holder(before, id, if index < gap.index { index } else { index - 1 })
    }
  }

  @relink(gap, first)
  prove every index in 0..gap.index { is_alike(@cell_at(id, index), before.cell_at(id, index)) }
  prove every index in gap.index + 1..@count(id) {
    is_alike(@cell_at(id, index), before.cell_at(id, index - 1))
  }

  prove is_alike(@cell_at(id, gap.index), cell), @is_flagged(id)
  @mark_loose(proof_only(cell), proof_only(false))
  proof splice_keeps_links(Splice { before, after: self, id, at: gap.index, cell, step: 1 })
}

// Takes out a cell whose rows have been subtracted. It still leads to whatever was below it.
fn RowTree.take_cell(edit self, spot: Spot) -> Cell {
  spec before = old self
  spec id = spot.run
  proved require @is_linked(), @heads_are_filled(id), @is_attached(id), @holds(id, spot.index)
  claim @is_linked(),
    @keeps_others(before, id),
    @keeps_spots(before, id, spot.index),
    @keeps_loose(before, result, true)
  claim is_alike(result, before.cell_at(id, spot.index)), @is_true(result), not result.is_last()
  claim @count(id) == before.count(id) - 1
  claim every index in 0..spot.index { @id_at(id, index) == before.id_at(id, index) }
  claim every index in spot.index..@count(id) { @id_at(id, index) == before.id_at(id, index + 1) }
  claim every index in 0..=@count(id) {
    @offset(id, index) == before.offset(id, if index <= spot.index { index } else { index + 1 })
  }

  proof if id != top { run_has_holder(self, id) }
  first = @runs[spot.run].first()
  var cell = @cell(spot)
  prove @cell_is_linked(id, spot.index)
  @shift_out(spot, cell.is_group())
  prove every index in 0..@count(id) {
    @is_true(@cell_at(id, index)) and @fits(@cell_at(id, index), id)
  }

  prove every index in 0..@count(id) {
    every earlier in 0..index { @id_at(id, earlier) != @id_at(id, index) }
  } by {
    prove before.item_leads_back(id, if earlier < spot.index { earlier } else { earlier + 1 })
    prove before.item_leads_back(id, if index < spot.index { index } else { index + 1 })
  }

  @relink(spot, first)
  prove every index in 0..spot.index { is_alike(@cell_at(id, index), before.cell_at(id, index)) }
  prove every index in spot.index..@count(id) {
    is_alike(@cell_at(id, index), before.cell_at(id, index + 1))
  }

  prove @is_flagged(id)
  cell.set_flag(last_flag, false)
  prove is_alike(cell, before.cell_at(id, spot.index))
  @mark_loose(proof_only(cell), proof_only(true))
  proof splice_keeps_links(Splice {
    before,
    after: self,
    id,
    at: spot.index,
    cell: before.cell_at(id, spot.index),
    step: -1,
  })

  cell
}

// This only changes what proofs see.
inline fn RowTree.mark_loose(edit self, cell: ProofOnly<Cell>, is_loose: ProofOnly<Bool>) {
  claim @keeps_loose(old self, cell, is_loose)

  @loose_groups =
    proof_only(if cell.is_group() { @loose_groups.set(cell.id, is_loose) } else { @loose_groups })
  @loose_nodes =
    proof_only(if cell.is_group() { @loose_nodes } else { @loose_nodes.set(cell.id, is_loose) })
}

// Mends the links to a run whose block was at `old_first`, and to its cells from a spot on.
inline fn RowTree.relink(edit self, from: Spot, old_first: Size) {
  spec before = old self
  spec id = from.run
  proved require @is_stored(), @has_owners(), @can_rehome(id)
  proved require id == top
    or (@holds(@up(id), @up_index(id))
      and @up(id) != id
      and @cell_at(@up(id), @up_index(id)).shortcut() == min(old_first, far))
  claim @is_stored(), @has_owners(), @keeps_others(before, nothing), @keeps_firsts(before, nothing)
  claim @keeps_spots(before, id, from.index), @is_repointed(before, id, nothing)
  claim every index in from.index..@count(id) { @leads_back(@cell_at(id, index), id, index) }
  claim every index in 0..@count(id) { is_alike(@cell_at(id, index), before.cell_at(id, index)) }

  if @runs[from.run].first() != old_first { @point_at(from.run) }
  prove @keeps_items(before, nothing), @is_repointed(before, id, nothing)
  @rehome_cells(from)
}

// Points the shortcut above a run at its block.
fn RowTree.point_at(edit self, run: RunId) {
  spec before = old self
  proved require @is_stored(), run == top or @holds(@up(run), @up_index(run))
  claim @is_stored(), @keeps_items(before, nothing), @is_repointed(before, run, nothing)

  if run == top { return }
  var cell = @cell(@runs[run].holder())
  cell.set_shortcut(@runs[run].first())
  @set_cell(@runs[run].holder(), cell)
}

inline fn RowTree.set_cell(edit self, spot: Spot, cell: Cell) {
  spec before = old self
  proved require @is_stored(), @holds(spot.run, spot.index)
  proved require cell.is_last() == @cell_at(spot.run, spot.index).is_last(),
    cell.is_group() == @cell_at(spot.run, spot.index).is_group()
  claim @is_stored()
  claim every id: Int {
    every index in 0..@count(id) {
      @cell_at(id, index)
        == if id == spot.run and index == spot.index { cell } else { before.cell_at(id, index) }
    }
  }

  @cells[@position(spot)] = cell
}

// Records where a run's cells now are, from a spot on, for the climb up from their nodes or groups.
inline fn RowTree.rehome_cells(edit self, from: Spot) {
  spec before = old self
  spec id = from.run
  proved require @is_stored(), @has_owners(), @can_rehome(id)
  claim @is_stored(),
    @has_owners(),
    @keeps_others(before, nothing),
    @keeps_firsts(before, nothing),
    @keeps_cells(before, nothing)
  claim @keeps_spots(before, id, from.index)
  claim every index in from.index..@count(id) { @leads_back(@cell_at(id, index), id, index) }

  run = @runs[from.run]
  for index in from.index..run.count {
    invariant @keeps_heads(before),
      @keeps_kinds(before),
      @keeps_counts(before, nothing),
      @keeps_firsts(before, nothing)
    invariant @keeps_spots(before, id, from.index)
    invariant every done in from.index..index { @leads_back(before.cell_at(id, done), id, done) }

    cell = @cells[run.first() + index]
    prove cell == before.cell_at(id, index),
      before.is_true(cell),
      cell.is_group() == (@height(id) > 0)
    prove cell.is_group() or cell.has_cells_below() == (@head(cell.id) != nothing) by {
      prove before.has_block(before.head(cell.id))
    }

    // A group that's just been made or emptied has no cells below it, but its run still leads back.
    if cell.is_group() or cell.has_cells_below() {
      edit below = @runs[@run_below(cell)]
      below.up = from.run
      below.index = u8(index)
    } else {
      @set_home(cell.id, Spot { run: from.run, index })
    }
  }
}

// Adds rows to one cell, or subtracts them, and leaves the cells above it as they are.
inline fn RowTree.add_to_cell(edit self, spot: Spot, rows: Int) {
  spec before = old self
  proved require @is_linked(), @holds(spot.run, spot.index)
  claim @is_linked(), @keeps_offsets(before, spot.run), @keeps_tallies(before, nothing)
  claim every index in 0..=@count(spot.run) {
    @offset(spot.run, index)
      == before.offset(spot.run, index) + if index > spot.index { rows } else { 0 }
  }

  @add_to_ends(spot, @runs[spot.run], rows)
}

// Sets a fork's count of siblings.
inline fn RowTree.set_tally(edit self, fork: RunId, siblings: Int) {
  spec before = old self
  proved require @is_linked(), @count(fork) > 0, @height(fork) > 0
  claim @is_linked(),
    @keeps_offsets(before, nothing),
    @keeps_tallies(before, fork),
    @tally(fork) == siblings

  @ends[@runs[fork].first() + max_cells] = u32(siblings)
  proof writing_keeps_other_runs(before, self, fork)
}

// Returns a group that's empty, and has no cell yet.
fn RowTree.new_group(edit self, role: ProofOnly<Role>) -> RunId {
  spec before = old self
  proved require @is_linked(),
    @hierarchy.has(role.owner),
    role.height >= 0,
    every id: Int { not @loose_groups.at(id) }
  claim @is_linked(),
    @keeps_runs(before, result, result),
    @only_loose_group(result),
    not before.is_used(result)
  claim @is_used(result), @is_group(result), @count(result) == 0, @role(result) == role

  group = @new_run(Run { kind: :group })
  @set_role(proof_only(group), role)
  @loose_groups = proof_only(@loose_groups.set(group, true))
  proof empty_run_keeps_links(before, self, group)
  group
}

// This only changes what proofs see.
inline fn RowTree.set_role(edit self, run: ProofOnly<RunId>, role: ProofOnly<Role>) {
  spec before = old self
  claim every id: Int {
    @owner(id) == if id == run { role.owner } else { before.owner(id) }
  }

  claim every id: Int {
    @height(id) == if id == run { role.height } else { before.height(id) }
  }

  claim every id: Int {
    @start(id) == if id == run { role.start } else { before.start(id) }
  }

  claim every id: Int {
    @stop(id) == if id == run { role.stop } else { before.stop(id) }
  }

  @owners = proof_only(@owners.set(run, role.owner))
  @heights = proof_only(@heights.set(run, role.height))
  @starts = proof_only(@starts.set(run, role.start))
  @stops = proof_only(@stops.set(run, role.stop))
}

// Frees a group that's empty, and whose cell has been taken out.
fn RowTree.free_group(edit self, group: RunId) {
  spec before = old self
  proved require @is_linked(),
    @only_loose_group(group),
    @is_used(group),
    @is_group(group),
    @count(group) == 0
  claim @is_linked(),
    @keeps_runs(before, group, group),
    not @is_used(group),
    every id: Int { not @loose_groups.at(id) }

  proof unfold @is_linked()
  @free_run(group)
  @loose_groups = proof_only(@loose_groups.set(group, false))
  proof empty_run_keeps_links(before, self, group)
}

// Gives a run's block and cells to an empty run. One of the two is a head, and the other is a group
// of its family that has no cell.
fn RowTree.hand_over(edit self, from: RunId, to: RunId) {
  spec before = old self
  proved require @is_linked(), @heads_are_filled(to), @can_hand_over(from, to)
  claim @is_linked(),
    @keeps_heads(before),
    @keeps_kinds(before),
    @keeps_runs(before, from, to),
    @took_over(before, to, from)
  claim @count(from) == 0, @height(from) == before.height(to), @height(to) == before.height(from)

  head = if @runs[from].kind is :group { to } else { from }
  proof if head != top { run_has_holder(self, head) }

  @move_block(from, to)
  proof moved_block_can_be_rehomed(before, self, from, to)
  @rehome_cells(Spot { run: to, index: 0 })
  prove @keeps_cells(before, from),
    every index in 0..@count(to) { @cell_at(to, index) == before.cell_at(from, index) }
  prove @keeps_spots(before, to, 0), @has_moved_block(before, from, to)
  prove @up(head) == before.up(head) and @up_index(head) == before.up_index(head) by {
    prove before.run_is_owned(head), @node_index(@owner(head)) == @up_index(head)
    if before.holds(from, @up_index(head)) { cell_is_holder(before, from, @up_index(head)) }
  }

  @point_at(head)
  prove @keeps_items(before, from), @has_moved_block(before, from, to)
  prove @is_repointed(before, head, to)
  proof handing_over_keeps_links(before, self, from, to)
}

inline fn RowTree.move_block(edit self, from: RunId, to: RunId) {
  spec before = old self
  proved require @is_stored(), @count(from) > 0, @count(to) == 0
  claim @is_stored(), @has_moved_block(before, from, to)
  claim every id: Int {
    @up(id) == before.up(id) and @up_index(id) == before.up_index(id)
  }

  prove @has_block(from), @is_flagged(from)
  @users = proof_only(@users.set(@first(from), :run(to)))
  @heights = proof_only(@heights.set(from, @height(to)).set(to, @height(from)))
  run = @runs[from]
  @runs[to] = Run {
    ..@runs[to],
    count: run.count,
    first_high: run.first_high,
    first_low: run.first_low,
  }

  @runs[from] = Run { up: run.up, index: run.index, kind: run.kind }
}
