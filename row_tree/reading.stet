// The calls that start from a row, and go down to its node.

part of row_tree

pub data Line {
  slot: Slot,
  is_reused: Bool,
  row: Size,
  depth: Size,
  is_last_child: Bool,
  has_children: Bool,
  is_open: Bool,
}

fn Cell.line(self, row: Size, depth: Size, is_last_child: Bool) -> Line {
  Line {
    slot: @id,
    is_reused: @is_reused(),
    row,
    depth,
    is_last_child,
    has_children: @has_children(),
    is_open: @is_open(),
  }
}

// Finds the cell that takes up one of a run's rows. Returns its position, and which of its rows
// that is.
inline fn RowTree.search(self, first: Size, row: u32) -> (Size, u32) {
  // These may run past the run's last end, but an earlier one is sure to be past the row.
  ends = @ends[first..first + max_cells]

  // In a deep outline it's usually one of the first two cells, which is quicker to try alone.
  skipped = u32(ends[0] <= row)
  if ends[skipped] > row { return (first + skipped, row - ends[0] * skipped) }

  var past: u32 = masks.bitmask_x16(lane => ends[lane] > row)
  if past == 0 {
    past = u32(masks.bitmask_x16(lane => ends[16 + lane] > row)) << 16
  }

  index = past.trailing_zeros()
  (first + index, row - @ends[first + index - 1])
}

// Starts loading a run's cells and the runs that are packed after it, and also the place where one
// of its rows would be if no node before it were hidden. A cache line has 8 cells or 16 ends.
inline fn RowTree.prefetch_toward(self, first: Size, row: u32) {
  for line in 0..6 { @cells.prefetch(first + 8 * line) }
  for line in 1..4 { @ends.prefetch(first + 16 * line) }
  for line in -1..3 { @cells.prefetch(first + row + 8 * line) }
  for line in 0..2 { @ends.prefetch(first + row - 4 + 16 * line) }
}

// Goes down to a row, and returns the position of its node's cell. On the way it calls `pass` with
// each cell that the row is under, its position, and how far below the cell's first row the row is.
inline fn RowTree.descend(self, row: Size, pass: fn(Cell, Size, u32)) -> Size {
  var first = @runs[top].first(), offset = u32(row)
  loop {
    @prefetch_toward(first, offset)
    (at, within) = @search(first, offset)
    cell = @cells[at]
    if within < cell.own_rows() { return at }
    pass(cell, at, within)
    offset = u32(within - cell.own_rows())
    first = @first_below(cell)
  }
}

// Returns a row's slot, and whether another node had that slot before.
pub fn RowTree.slot_at(self, row: Size) -> (Slot, Bool) {
  require row < @row_count()

  cell = @cells[@descend(row, (_, _, _) => {})]
  (cell.id, cell.is_reused())
}

// A cell that a walk has yet to visit. After it come the rest of its run.
type Pending { at: Int, depth: u32 }

// The bottom of a walk's stack. It's deeper than any node, so it's no node's sibling.
const end_of_walk = Pending { at: 0, depth: u32.max_value() }

// Saves the cell after this one for later, if there is one. That's too hard to predict for a
// branch.
inline fn save_next(edit pending: List<Pending>, cell: Cell, at: Int, depth: u32) {
  pending.push(Pending { at: at + 1, depth })
  pending.truncate(pending.size - Int(cell.is_last()))
}

// Returns the stack that a walk from the top would have when it got to this row.
fn RowTree.pending_at(self, row: Size) -> List<Pending> {
  var pending = List<Pending>(), depth: u32 = 0
  pending.reserve(64)
  pending.push(end_of_walk)
  start = @descend(row, (cell, at, _) => {
    save_next(edit pending, cell, at, depth)
    depth += u32(cell.own_rows())
  })

  pending.push(Pending { at: start, depth })
  pending
}

// Visits the lines of these rows. It finds the first by the counts, and walks on from there.
pub inline fn RowTree.visit_lines(self, rows: RowRange, visit: fn(Line)) {
  require rows.count > 0, rows.start + rows.count <= @row_count()

  var pending = @pending_at(rows.start)
  start = pending.pop() else panic("the first row is pending")
  var at = start.at, depth = start.depth, row = rows.start
  end = rows.start + rows.count
  while row < end {
    // Most cells are for a node with no children and a later sibling, so those get a tight loop.
    // They're the ones that have no bits but the lowest two.
    var cell = @cells[at]
    while cell.bits <= open_flag | reused_flag {
      visit(Line { ..cell.line(row, depth, false), has_children: false })
      row += 1
      if row >= end { return }
      at += 1
      cell = @cells[at]
    }

    if cell.is_open() and cell.has_children() {
      save_next(edit pending, cell, at, depth)
      at = @first_below(cell)
      if cell.is_group() { continue }

      // What's pending at one depth is all under one parent.
      visit(cell.line(row, depth, pending[pending.size - 1].depth != depth))
      depth += 1
    } else if cell.is_last() {
      next = pending.pop() else panic("only the last row reaches the end of the walk")
      visit(cell.line(row, depth, next.depth != depth))
      at = next.at
      depth = next.depth
    } else {
      visit(cell.line(row, depth, false))
      at += 1
    }

    row += 1
  }
}

// Visits the lines of a row's ancestors, outermost first.
pub fn RowTree.visit_ancestors(self, row: Size, visit: fn(Line)) {
  require row < @row_count()

  var depth: Size = 0, is_last_child = true
  _ = @descend(row, (cell, _, within) => {
    is_last_child = is_last_child & cell.is_last()
    if not cell.is_group() {
      visit(cell.line(row - within, depth, is_last_child))
      depth += 1
      is_last_child = true
    }
  })
}
