// Why going down by the counts finds a row's node, and why walking on from there finds the next.

part of row_tree

// Whether a hit is the cell that takes up this row, in its run.
spec fn RowTree.is_hit(self, hit: Hit, row: Int) -> Bool {
  index = hit.at - @first(hit.run)
  @shows_cell(hit.run, index)
    and hit.cell == @cell_at(hit.run, index)
    and @row_at(hit.run, index) + hit.within == row
    and row < @row_at(hit.run, index + 1)
}

spec fn RowTree.shows_cell(self, id: Int, index: Int) -> Bool {
  @holds(id, index) and @hierarchy.shows_children(@owner(id))
}

spec fn RowTree.has_rows(self, id: Int, index: Int) -> Bool {
  @row_at(id, index) < @row_at(id, index + 1)
}

// The first of a run's cells that takes up rows, from an index on, or the run's count if none does.
spec fn RowTree.next_kept(self, id: Int, index: Int) -> Int {
  decreases max(@count(id) - index, 0)
  claim index <= result <= max(index, @count(id)), @offset(id, result) == @offset(id, index)
  claim if result < @count(id) { @offset(id, result + 1) != @offset(id, result) }

  if index < @count(id) and @offset(id, index + 1) == @offset(id, index) {
    @next_kept(id, index + 1)
  } else {
    index
  }
}

// Whether a position is that cell's, or is none because there's no such cell.
spec fn RowTree.is_next_kept(self, found: Size?, id: Int, index: Int) -> Bool {
  next = @next_kept(id, index)
  if found is some(at) { next < @count(id) and at == @first(id) + next } else { next == @count(id) }
}

proof fn next_kept_has_next_row(tree: RowTree, id: Int, index: Int) {
  spec next = tree.next_kept(id, index)

  require tree.is_sound(), tree.is_used(id), 0 <= index <= tree.count(id)

  claim tree.rows_to(id, next) == tree.rows_to(id, index)
  claim (next < tree.count(id)) == (tree.rows_to(id, index) < tree.rows_to(id, tree.count(id)))
  claim next == tree.count(id) or tree.has_rows(id, next)
  claim tree.total(id) == tree.due_total(id)

  offset_counts_rows(tree, id, index)
  if next < tree.count(id) {
    rows_rise(tree, id, next, next + 1)
    rows_rise(tree, id, next + 1, tree.count(id))
  }
}

// One step of a descent.
proof fn cell_leads_down(tree: RowTree, id: Int, index: Int) {
  spec cell = tree.cell_at(id, index)
  spec below = tree.below(cell)

  require tree.is_sound(), tree.shows_cell(id, index), tree.has_rows(id, index)

  claim cell.is_last() == (index + 1 == tree.count(id)),
    tree.level(id) == tree.hierarchy.level(tree.owner(id))
  claim if cell.is_open() and tree.total(below) > 0 {
    tree.shows_cell(below, 0)
      and cell.has_cells_below()
      and top < below < 1 << 32
      and tree.up(below) == id
      and tree.up_index(below) == index
      and cell.shortcut() == min(tree.first(below), far)
      and tree.level(below) == tree.level(id) + cell.own_rows()
      and tree.row_at(below, 0) == tree.row_at(id, index) + cell.own_rows()
      and tree.row_at(below, 0) + tree.total(below) == tree.row_at(id, index + 1)
  } else {
    not cell.is_group() and tree.row_at(id, index + 1) == tree.row_at(id, index) + 1
  }

  cell_is_holder(tree, id, index)
  cell_has_count_and_order(tree, id, index)
  shortcut_shows_cells_below(tree, id, index)
  offset_counts_rows(tree, id, index)
  offset_counts_rows(tree, id, index + 1)
  if not cell.is_group() { child_follows_parent(tree.hierarchy, cell.id) }
  if below != nothing { run_starts_at_holder(tree, below) }
}

proof fn cell_has_nodes(tree: RowTree, id: Int, index: Int) {
  require tree.is_sound(), tree.holds(id, index)
  decreases max(tree.height(id), 0)
  claim tree.bound(id, index) < tree.bound(id, index + 1)

  group = tree.id_at(id, index)
  if tree.height(id) > 0 {
    cell_has_nodes(tree, group, 0)
    bounds_rise(tree, group, 1, tree.count(group))
  }
}

// Whether no kept node of the family comes after a gap.
spec fn RowTree.ends_family(self, id: Int, index: Int) -> Bool {
  @rows_to(id, index) >= @hierarchy.rows_inside(@owner(id))
}

proof fn only_last_kept_ends_family(tree: RowTree, id: Int, index: Int) {
  require tree.is_sound(), tree.holds(id, index)
  claim tree.ends_family(id, index + 1)
    == (tree.next_kept(id, index + 1) == tree.count(id) and tree.is_last_run(id))

  run_spans_range(tree, id)
  next_kept_has_next_row(tree, id, index + 1)
  rows_rise(tree, id, index + 1, tree.count(id))
  if tree.is_group(id) { group_has_fork(tree, id) }
}

spec fn RowTree.is_last_run(self, id: Int) -> Bool {
  not @is_group(id) or @ends_family(@up(id), @up_index(id) + 1)
}

proof fn cell_describes_node(tree: RowTree, id: Int, index: Int) {
  spec cell = tree.cell_at(id, index)
  spec shape = tree.hierarchy

  require tree.is_sound(), tree.shows_cell(id, index), tree.has_rows(id, index), not cell.is_group()

  claim tree.has(cell.id),
    shape.walk().get(tree.row_at(id, index)) == cell.id,
    shape.level(cell.id) == tree.level(id) + 1
  claim cell.is_open() == shape.is_open(cell.id), cell.is_reused() == tree.reused.at(cell.id)
  claim cell.is_match() == shape.is_match(cell.id)
  claim shape.has_kept_child(cell.id, 0) == (tree.total(tree.below(cell)) > 0),
    shape.is_last_kept(cell.id) == tree.ends_family(id, index + 1)
  claim shape.parent(cell.id) == tree.owner(id), shape.is_under_parent(cell.id)

  cell_is_holder(tree, id, index)
  cell_gives_rows(tree, cell.id)
  child_follows_parent(shape, cell.id)
  prove shape.index(cell.id) == tree.start(id) + index
  hierarchy.walk_meets_node(shape, cell.id)
  hierarchy.rows_show_kept_child(shape, cell.id, 0)
}

// The cell that a walk visits once it has finished with this one, and all that's below it.
spec fn RowTree.successor(self, id: Int, index: Int) -> (Int, Int) {
  decreases (@level(id), @forks_above(id))

  next = @next_kept(id, index + 1)
  if next < @count(id) { return (id, next) }
  if id == top or not @is_deeper(id, @up(id)) {
    (nothing, 0)
  } else {
    @successor(@up(id), @up_index(id))
  }
}

proof fn holder_has_rows(tree: RowTree, id: Int, index: Int) {
  require tree.is_sound(), tree.holds(id, index), tree.has_rows(id, index), id != top
  claim tree.total(id) > 0, tree.has_rows(tree.up(id), tree.up_index(id))

  run_leads_up(tree, id)
  rows_rise(tree, id, 0, index)
  rows_rise(tree, id, index + 1, tree.count(id))
  offset_counts_rows(tree, id, tree.count(id))
  cell_has_count_and_order(tree, tree.up(id), tree.up_index(id))
}

proof fn successor_has_next_row(tree: RowTree, id: Int, index: Int) {
  spec next = tree.successor(id, index)

  require tree.is_sound(), tree.shows_cell(id, index), tree.has_rows(id, index)
  decreases (tree.level(id), tree.forks_above(id))

  claim tree.level(id) <= tree.row_at(id, index)
  claim if next.0 == nothing {
    tree.ends_family(id, index + 1) and tree.row_at(id, index + 1) == tree.total(top)
  } else {
    tree.shows_cell(next.0, next.1)
      and tree.has_rows(next.0, next.1)
      and tree.row_at(next.0, next.1) == tree.row_at(id, index + 1)
      and tree.level(next.0) <= tree.level(id)
      and tree.ends_family(id, index + 1) == (tree.level(next.0) < tree.level(id))
  }

  cell_leads_up(tree, id, index)
  run_leads_up(tree, id)
  offset_counts_rows(tree, id, index)
  only_last_kept_ends_family(tree, id, index)
  next_kept_has_next_row(tree, id, index + 1)
  if id != top {
    holder_has_rows(tree, id, index)
    cell_is_holder(tree, tree.up(id), tree.up_index(id))
    cell_leads_down(tree, tree.up(id), tree.up_index(id))
    successor_has_next_row(tree, tree.up(id), tree.up_index(id))
  }
}

// Whether an item is the successor of this cell.
spec fn RowTree.comes_after(self, item: Pending, id: Int, index: Int) -> Bool {
  (next, next_index) = @successor(id, index)
  item.run == next
    and if next == nothing {
      item.depth == end_depth
    } else {
      item.at == @first(next) + next_index and item.depth == @level(next)
    }
}

// Whether this is a walk's stack while it's in that run.
spec fn RowTree.is_stack(self, pending: [Pending], id: Int) -> Bool {
  pending.size > 0
    and @comes_after(pending[pending.size - 1], id, @count(id) - 1)
    and @is_chain(pending)
}

spec fn RowTree.is_chain(self, pending: [Pending]) -> Bool {
  every k, item in pending {
    item.run == nothing or (k > 0 and @comes_after(pending[k - 1], item.run, @count(item.run) - 1))
  }
}

// Whether a walk that's at this cell is right about its depth and its row.
spec fn RowTree.is_walking(self, next: Pending, pending: [Pending], row: Int) -> Bool {
  index = next.at - @first(next.run)
  @shows_cell(next.run, index)
    and @has_rows(next.run, index)
    and @row_at(next.run, index) == row
    and next.depth == @level(next.run)
    and @is_stack(pending, next.run)
}
