// The calls that start from a row, and go down to its node.

part of row_tree

pub data Line {
  slot: Slot,
  row: Size,
  depth: Size,
  is_last_child: Bool,
  has_children: Bool,
  is_open: Bool,
}

fn Cell.line(self, row: Size, depth: Size, is_last_child: Bool) -> Line {
  Line { slot: @id, row, depth, is_last_child, has_children: @has_children(), is_open: @is_open() }
}

// Finds the cell that takes up one of a run's rows. Returns its position, and which of its rows
// that is.
inline fn RowTree.search(self, first: Size, row: u32) -> (Size, u32) {
  var index = 0
  while @ends[first + index] <= row { index += 1 }
  (first + index, row - @rows_before(first, index))
}

// Goes down to a row, and returns the position of its node's cell. On the way it calls `pass` with
// each cell that the row is under, its position, and how far below the cell's first row the row is.
inline fn RowTree.descend(self, row: Size, pass: fn(Cell, Size, u32)) -> Size {
  var first = @runs[top].first(), offset = u32(row)
  loop {
    (at, within) = @search(first, offset)
    cell = @cells[at]
    if within < cell.own_rows() { return at }
    pass(cell, at, within)
    offset = u32(within - cell.own_rows())
    first = @first_below(cell)
  }
}

pub fn RowTree.slot_at(self, row: Size) -> Slot {
  require row < @row_count()

  @cells[@descend(row, (_, _, _) => {})].id
}

// A cell that a walk has yet to visit. After it come the rest of its run.
type Pending { at: Size, depth: Size }

// Visits the lines of these rows. It finds the first by the counts, and walks on from there.
pub fn RowTree.visit_lines(self, rows: RowRange, visit: fn(Line)) {
  require rows.count > 0, rows.start + rows.count <= @row_count()

  var pending = List<Pending>(), depth: Size = 0
  start = @descend(rows.start, (cell, at, _) => {
    if not cell.is_last() { pending.push(Pending { at: at + 1, depth }) }
    depth += cell.own_rows()
  })

  pending.push(Pending { at: start, depth })
  var row = rows.start
  while row < rows.start + rows.count {
    next = pending.pop() else panic("the counts say that there's another row")
    cell = @cells[next.at]
    if not cell.is_last() { pending.push(Pending { at: next.at + 1, depth: next.depth }) }
    if not cell.is_group() {
      // What's pending at one depth is all under one parent.
      visit(cell.line(row, next.depth, pending.last()?.depth != next.depth))
      row += 1
    }

    if cell.is_open() and cell.has_children() {
      pending.push(Pending { at: @first_below(cell), depth: next.depth + cell.own_rows() })
    }
  }
}

// Visits the lines of a row's ancestors, outermost first.
pub fn RowTree.visit_ancestors(self, row: Size, visit: fn(Line)) {
  require row < @row_count()

  var depth: Size = 0, is_last_child = true
  _ = @descend(row, (cell, _, within) => {
    is_last_child = is_last_child & cell.is_last()
    if not cell.is_group() {
      visit(cell.line(row - within, depth, is_last_child))
      depth += 1
      is_last_child = true
    }
  })
}
