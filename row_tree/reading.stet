// The calls that start from a row, and go down to its node.

part of row_tree

pub data Line {
  slot: Slot,
  is_reused: Bool,
  row: Size,
  depth: Size,
  is_last_child: Bool,
  has_children: Bool,
  is_open: Bool,
  is_match: Bool,
}

fn Cell.line(self, row: Size, depth: Size, is_last_child: Bool, has_children: Bool) -> Line {
  Line {
    slot: @id,
    is_reused: @is_reused(),
    row,
    depth,
    is_last_child,
    has_children,
    is_open: @is_open(),
    is_match: @is_match(),
  }
}

// Finds the cell that takes up one of a run's rows. Returns its position, and which of its rows
// that is.
inline fn RowTree.search(self, first: Size, row: u32) -> (Size, u32) {
  claim every at in first..result.0 { @pool_end(at) <= row }
  claim first <= result.0, result.0 >= first + max_cells or @pool_end(result.0) > row
  claim result.1 == row - if result.0 == first { 0 } else { @pool_end(result.0 - 1) }

  // These may run past the run's last end, but an earlier one is sure to be past the row.
  ends = @ends[first..first + max_cells]

  // In a deep outline it's usually one of the first two cells, which is quicker to try alone.
  skipped = u32(ends[0] <= row)
  if ends[skipped] > row { return (first + skipped, row - ends[0] * skipped) }

  var past: u32 = masks.bitmask_x16(lane => ends[lane] > row)
  if past == 0 {
    past = u32(masks.bitmask_x16(lane => ends[16 + lane] > row)) << 16
  }

  index = past.trailing_zeros()
  (first + index, row - @ends[first + index - 1])
}

// Starts loading a run's cells and the runs that are packed after it, and also the place where one
// of its rows would be if no node before it were hidden. A cache line has 8 cells or 16 ends.
inline fn RowTree.prefetch_toward(self, first: Size, row: u32) {
  for line in 0..6 { @cells.prefetch(first + 8 * line) }
  for line in 1..4 { @ends.prefetch(first + 16 * line) }
  for line in -1..3 { @cells.prefetch(first + row + 8 * line) }
  for line in 0..2 { @ends.prefetch(first + row - 4 + 16 * line) }
}

// A cell that takes up a row, its position, and how far below the cell's first row that row is.
type Hit { cell: Cell, at: Size, within: u32, run: ProofOnly<Int> }

fn Hit.is_above_row(self) -> Bool { @within >= @cell.own_rows() }

// Searches a run for one of its own rows.
inline fn RowTree.hit_in(self, run: ProofOnly<Int>, first: Size, offset: u32) -> Hit {
  proved require @is_sound(), @shows_cell(run, 0), first == @first(run), offset < @total(run)
  claim @is_hit(result, @row_at(run, 0) + offset), result.run == run

  @prefetch_toward(first, offset)
  (at, within) = @search(first, offset)
  proof {
    offset_counts_rows(self, run, at - first)
    offset_counts_rows(self, run, at - first + 1)
  }

  Hit { cell: @cells[at], at, within, run }
}

// Starts on the way down to a row.
inline fn RowTree.first_hit(self, row: Size) -> Hit {
  proved require @is_sound(), row < @total(top)
  claim @is_hit(result, row), result.run == top, @owner(top) == root, not @is_group(top)

  @hit_in(proof_only(top), @runs[top].first(), u32(row))
}

inline fn RowTree.hit_below(self, hit: Hit, row: ProofOnly<Size>) -> Hit {
  proved require @is_sound(), @is_hit(hit, row), hit.is_above_row()
  claim @is_hit(result, row), result.run == @below(hit.cell)

  proof cell_leads_down(self, hit.run, hit.at - @first(hit.run))
  @hit_in(
    proof_only(@below(hit.cell)),
    @first_below(hit.cell),
    u32(hit.within - hit.cell.own_rows()),
  )
}

// Returns a row's slot, and whether another node had that slot before.
internal fn RowTree.slot_at(self, row: Size) -> (Slot, Bool) {
  require row < @row_count()
  proved require @is_sound()
  claim @has(result.0), @hierarchy.walk().get(row) == result.0, result.1 == @reused.at(result.0)

  var hit = @first_hit(row)
  while hit.is_above_row() { hit = @hit_below(hit, proof_only(row)) }

  proof cell_describes_node(self, hit.run, hit.at - @first(hit.run))
  (hit.cell.id, hit.cell.is_reused())
}

// Finds the first of a run's cells that takes up any rows, from a position that has this many rows
// before it. It only compares the ends of that one run, and doesn't go below the cells that it
// skips.
inline fn RowTree.kept_from(self, run: ProofOnly<Int>, from: Size, rows_before: u32) -> Size? {
  spec index = from - @first(run)
  proved require @is_linked(), @holds(run, index), rows_before == @offset(run, index)
  claim @is_next_kept(result, run, index)

  var at = from
  while @ends[at] == rows_before {
    invariant @holds(run, at - @first(run)),
      @offset(run, at - @first(run)) == rows_before,
      @next_kept(run, at - @first(run)) == @next_kept(run, index)

    if @cells[at].is_last() { return none }
    at += 1
  }

  at
}

// Finds the next cell in a run that takes up any rows.
inline fn RowTree.kept_after(self, run: ProofOnly<Int>, cell: Cell, at: Size) -> Size? {
  spec index = at - @first(run)
  proved require @is_linked(), @holds(run, index), cell == @cell_at(run, index)
  claim @is_next_kept(result, run, index + 1)

  // Whether a cell is last is too hard to predict for a branch, so only a skip takes one.
  if (not cell.is_last()) & (@ends[at + 1] == @ends[at]) {
    return @kept_from(run, at + 1, @ends[at])
  }

  if cell.is_last() { none } else { at + 1 }
}

// Finds the first cell in the run below that takes up any rows.
inline fn RowTree.kept_below(self, cell: Cell) -> Size? {
  spec below = @below(cell)
  proved require @is_sound(),
    @is_true(cell),
    cell.has_cells_below() == (below != nothing),
    below == nothing or @count(below) > 0
  claim @is_next_kept(result, below, 0), (result is none) == (@total(below) == 0)

  proof if below != nothing { next_kept_has_next_row(self, below, 0) }

  if cell.has_cells_below() {
    @kept_from(proof_only(@below(cell)), @first_below(cell), 0)
  } else {
    none
  }
}

// A cell that a walk has yet to visit. After it come the rest of its run.
type Pending { at: Size, depth: u32, run: ProofOnly<Int> }

// The depth of the bottom of a walk's stack. That's deeper than any node, so it's no node's
// sibling.
const end_depth = u32.max_value()

// Saves the kept cell after this one for later, if there is one, before going below this one.
inline fn RowTree.save_next(self, edit pending: List<Pending>, cell: Cell, current: Pending) {
  spec index = current.at - @first(current.run)
  spec below = @below(cell)
  proved require @is_sound(), @is_walking(current, pending, @row_at(current.run, index))
  proved require cell == @cell_at(current.run, index), cell.is_open(), cell.has_cells_below()
  claim @is_stack(pending, below)

  proof {
    cell_is_holder(self, current.run, index)
    run_leads_up(self, below)
  }

  prove @successor(below, @count(below) - 1) == @successor(current.run, index)
  next = @kept_after(current.run, cell, current.at)
  push_if(next is not none, edit pending, Pending { ..current, at: next else current.at })
}

// Returns a row's cell, and the stack that a walk from the top would have when it got there.
fn RowTree.walk_to(self, row: Size) -> (Pending, List<Pending>) {
  proved require @is_sound(), row < @total(top)
  claim @is_walking(result.0, result.1, row)

  var pending = List<Pending>(), depth: u32 = 0
  pending.reserve(64)
  pending.push(Pending { at: 0, depth: end_depth, run: proof_only(nothing) })
  var hit = @first_hit(row)
  while hit.is_above_row() {
    invariant @is_hit(hit, row), depth == @level(hit.run), @is_stack(pending, hit.run)

    proof cell_leads_down(self, hit.run, hit.at - @first(hit.run))
    @save_next(edit pending, hit.cell, Pending { at: hit.at, depth, run: hit.run })
    depth += u32(hit.cell.own_rows())
    hit = @hit_below(hit, proof_only(row))
  }

  (Pending { at: hit.at, depth, run: hit.run }, pending)
}

// Makes an item from the line of each of these rows. It finds the first by the counts, and walks on
// from there.
internal inline fn RowTree.map_lines<R: Owned>(
  self,
  rows: RowRange,
  make: fn(Line) -> R,
) -> List<R> {
  require rows.count > 0, rows.start + rows.count <= @row_count()
  proved require @is_sound()
  claim result.size == rows.count
  claim every k, item in result {
    any line: Line {
      @is_line(line) and line.row == rows.start + k and identical(item, make(line))
    }
  }

  var (next, pending) = @walk_to(rows.start)
  var items = List<R>(), row = rows.start
  items.reserve(rows.count)
  end = rows.start + rows.count
  while row < end {
    invariant row == rows.start + items.size,
      row <= end,
      row == end or @is_walking(next, pending, row)

    // Most cells are for a node with no children and a kept sibling next to it, so those get a
    // quick path. They have no bits but the lowest three.
    cell = @cells[next.at]
    if cell.bits < group_flag and @ends[next.at + 1] != @ends[next.at] {
      items.push(make(@pass_plain(cell, edit next, proof_only(pending), row)))
      row += 1
    } else if @pass(cell, edit next, edit pending, row) is some(line) {
      items.push(make(line))
      row += 1
    }
  }

  items
}

// Walks past a node that has no children and a kept sibling next to it, and returns its line.
inline fn RowTree.pass_plain(
  self,
  cell: Cell,
  edit next: Pending,
  pending: ProofOnly<List<Pending>>,
  row: Size,
) -> Line {
  proved require @is_sound(),
    @is_walking(next, pending, row),
    cell == @pool_cell(next.at),
    cell.bits < group_flag,
    @pool_end(next.at + 1) != @pool_end(next.at)
  claim @is_line(result), result.row == row, @is_walking(next, pending, row + 1)

  spec index = next.at - @first(next.run)
  prove not cell.is_last(),
    not cell.is_group(),
    not cell.has_cells_below(),
    cell == @cell_at(next.run, index)
  proof {
    cell_leads_down(self, next.run, index)
    cell_describes_node(self, next.run, index)
    only_last_kept_ends_family(self, next.run, index)
    shortcut_shows_cells_below(self, next.run, index)
    next_kept_has_next_row(self, next.run, index + 1)
  }

  next.at += 1
  cell.line(row, next.depth, is_last_child: false, has_children: false)
}

// Walks past any cell that takes up rows, and returns its line if it's a node's.
inline fn RowTree.pass(
  self,
  cell: Cell,
  edit next: Pending,
  edit pending: List<Pending>,
  row: Size,
) -> Line? {
  proved require @is_sound(),
    @is_walking(next, pending, row),
    cell == @pool_cell(next.at),
    row < @total(top)
  claim if result is some(line) {
    @is_line(line)
      and line.row == row
      and (row + 1 == @total(top) or @is_walking(next, pending, row + 1))
  } else {
    @is_walking(next, pending, row)
  }

  spec index = next.at - @first(next.run)
  proof {
    cell_leads_down(self, next.run, index)
    cell_is_holder(self, next.run, index)
    shortcut_shows_cells_below(self, next.run, index)
    successor_has_next_row(self, next.run, index)
    if not cell.is_group() { cell_describes_node(self, next.run, index) }
  }

  depth = next.depth
  child = @kept_below(cell)
  if cell.is_open() and child is some(at) {
    proof next_kept_has_next_row(self, @below(cell), 0)
    @save_next(edit pending, cell, next)
    next = Pending { at, depth, run: proof_only(@below(cell)) }
    if cell.is_group() { return none }
    next.depth += 1

    // What's pending at one depth is all under one parent.
    cell.line(row, depth, pending[pending.size - 1].depth != depth, has_children: true)
  } else if @kept_after(next.run, cell, next.at) is some(at) {
    next.at = at
    cell.line(row, depth, is_last_child: false, has_children: child is not none)
  } else {
    next = pending.pop() else panic("only the last row reaches the end of the walk")
    cell.line(row, depth, next.depth != depth, has_children: child is not none)
  }
}

// Makes an item from the line of each of a row's ancestors, outermost first.
internal fn RowTree.map_ancestors<R: Owned>(self, row: Size, make: fn(Line) -> R) -> List<R> {
  spec node = @hierarchy.walk().get(row) else root
  require row < @row_count()
  proved require @is_sound()
  claim result.size + 1 == @hierarchy.level(node)
  claim every k, item in result {
    any line: Line {
      @is_line(line)
        and line.depth == k
        and @hierarchy.is_within(node, line.slot)
        and identical(item, make(line))
    }
  }

  var items = List<R>(), is_last_child = true
  items.reserve(32)  // This is enough for most rows.
  var hit = @first_hit(row)
  while hit.is_above_row() {
    invariant @is_hit(hit, row),
      items.size == @level(hit.run),
      is_last_child == @is_last_run(hit.run)
    invariant every k, item in items {
      any line: Line {
        @is_line(line)
          and line.depth == k
          and @hierarchy.is_within(@owner(hit.run), line.slot)
          and identical(item, make(line))
      }
    }

    spec index = hit.at - @first(hit.run)
    proof {
      cell_is_holder(self, hit.run, index)
      cell_leads_down(self, hit.run, index)
      only_last_kept_ends_family(self, hit.run, index)
    }

    is_last_child = is_last_child & (@kept_after(hit.run, hit.cell, hit.at) is none)
    if not hit.cell.is_group() {
      proof cell_describes_node(self, hit.run, index)
      line = hit.cell.line(row - hit.within, items.size, is_last_child, has_children: true)
      prove @is_line(line), @hierarchy.is_within(line.slot, line.slot)
      prove every above: Int {
        if @hierarchy.is_within(@owner(hit.run), above) { @hierarchy.is_within(line.slot, above) }
      }

      items.push(make(line))
      is_last_child = true
    }

    hit = @hit_below(hit, proof_only(row))
  }

  proof cell_describes_node(self, hit.run, hit.at - @first(hit.run))
  prove every above: Int {
    if @hierarchy.is_within(@owner(hit.run), above) { @hierarchy.is_within(node, above) }
  }

  items
}
