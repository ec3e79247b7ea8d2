// What the row numbers mean, and what has to be true of the links and counts for lookups to give
// them. Only claims use this file.

part of row_tree

// The visible nodes, in order.
pub spec fn RowTree.walk(self) -> [Slot] { @walk_from(top, 0, @runs.size) }

// Walks a run from one of its cells on, and skips collapsed branches. It follows just the homes,
// the runs and the open flags, and not the counts or the shortcuts. No path has more runs than the
// tree does, so `levels` is only there to show that it ends.
spec fn RowTree.walk_from(self, run: RunId, index: Int, levels: Int) -> [Slot] {
  decreases levels * 256 - index

  if levels <= 0 or not @has_cell(run, index) { return [] }
  cell = @cell_at(run, index)
  own: [Slot] = if cell.is_group() { [] } else { [cell.id] }
  below = if cell.is_open() and @leads_to(cell) is some(id) {
    @walk_from(id, 0, levels - 1)
  } else {
    []
  }

  own + below + @walk_from(run, index + 1, levels)
}

// Whether a node is open, by the flag that the walk follows.
pub spec fn RowTree.state(self, slot: Slot) -> Bool { @cell(@spot_of(slot)).is_open() }

// Whether a node's cell says that its slot is reused, or none if no cell is at the slot's home.
pub spec fn RowTree.reuse_of(self, slot: Int) -> Bool? {
  if not root < slot < @homes.size { return none }
  spot = @spot_of(Slot(slot))
  if not @has_cell(spot.run, spot.index) { return none }
  cell = @cell_at(spot.run, spot.index)
  if cell.id == slot and not cell.is_group() { cell.is_reused() } else { none }
}

spec fn RowTree.has_cell(self, run: RunId, index: Int) -> Bool {
  run < @runs.size and 0 <= index < @runs[run].count and @runs[run].first() + index < @cells.size
}

spec fn RowTree.leads_to(self, cell: Cell) -> RunId? {
  if cell.is_group() { cell.id } else { @head_of(cell.id) }
}

// A spare run has no cells, so this asks nothing of it.
pub spec fn RowTree.is_sound(self) -> Bool {
  @cells.size + max_cells == @ends.size
    and top < @runs.size <= 1 << 32
    and @runs[top].kind is :open
    and @head_of(root) == top
    and every id, run in @runs {
      every index in 0..run.count { @is_sound_cell(RunId(id), index) }
    }
}

// A cell's rows are right, and whatever it leads to leads back to it.
spec fn RowTree.is_sound_cell(self, id: RunId, index: Size) -> Bool {
  if not @has_cell(id, index) { return false }
  cell = @cell_at(id, index)
  spot = Spot { run: id, index }
  if cell.is_last() != (index + 1 == @runs[id].count) { return false }
  below =
    @leads_to(cell) else return @home(cell.id) == spot and cell.shortcut() == 0 and @span(spot) == 1

  @has_cell(below, 0)
    and @runs[below].holder() == spot
    and @runs[below].kind == kind_below(cell)
    and cell.shortcut() == min(@runs[below].first(), far)
    and @span(spot) == cell.own_rows() + (if cell.is_open() { @rows_in(below) } else { 0 })
}

spec fn kind_below(cell: Cell) -> Kind {
  if not cell.is_open() { :closed } else if cell.is_group() { :group } else { :open }
}
