// The calls that open, close, insert, move and remove nodes. Each finds the rows that it reports in
// the same climb that changes their counts.

part of row_tree

// Where to put a node.
pub type Place = first_in(Slot) | last_in(Slot) | before(Slot) | after(Slot)

// Adds rows to a cell and to those above it, or subtracts them, and returns the cell's first row.
// It stops below a collapsed node, whose rows don't depend on its children, and then returns none.
simd fn RowTree.add_rows(edit self, start: Spot, rows: Int) -> Size? {
  var spot = start, row: Size = 0
  loop {
    run = @climb_to(spot.run)
    row += @rows_before(run.first(), spot.index)
    @add_to_ends(spot, run, rows)
    if spot.run == top { return row }
    if run.kind is :closed { return none }
    row += Int(run.kind is :open)
    spot = run.holder()
  }
}

// Returns the rows that appear or disappear under the node, if any do.
pub fn RowTree.set_open(edit self, slot: Slot, is_open: Bool) -> RowRange? {
  require slot != root

  head = @head_of(slot) else {
    @cells[@position(@home(slot))].set_flag(open_flag, is_open)
    return none
  }

  if (@runs[head].kind is :open) == is_open { return none }
  @set_state(head, is_open)
  count: Int = @rows_in(head)
  row = try @add_rows(@runs[head].holder(), if is_open { count } else { -count })
  RowRange { start: row + 1, count }
}

fn RowTree.set_state(edit self, head: RunId, is_open: Bool) {
  @runs[head].kind = if is_open { :open } else { :closed }
  @cells[@position(@runs[head].holder())].set_flag(open_flag, is_open)
}

// Opens a node's collapsed ancestors, and returns the rows that appear. Going upward, each opening
// stops at the next ancestor that's still closed, so together they climb the path just once more.
pub fn RowTree.open_ancestors(edit self, slot: Slot) -> RowRange? {
  var at = @spot_of(slot).run, added: RowRange? = none
  while at != top {
    run = @climb_to(at)
    if run.kind is :closed { added = @set_open(@cell(run.holder()).id, true) }
    at = run.up
  }

  added
}

// Adds a node with no children, in a vacant slot or the next new one. Returns its row, if any.
pub fn RowTree.insert(edit self, slot: Slot, place: Place, is_open: Bool) -> RowRange? {
  @pack_if_scattered()
  var cell = Cell { id: slot, bits: 0 }
  cell.set_flag(open_flag, is_open)
  cell.set_flag(reused_flag, slot < @homes.size)
  if slot == @homes.size { @homes.push(Home { run: [0; 4], index: 0 }) }
  @attach(cell, 1, place)
}

// Whether a place is among a node's descendants.
pub fn RowTree.is_inside(self, place: Place, slot: Slot) -> Bool {
  if place == :first_in(slot) or place == :last_in(slot) { return true }
  head = @head_of(slot) else return false
  :first_in(anchor) | :last_in(anchor) | :before(anchor) | :after(anchor) = place
  if anchor == root { return false }
  var at = @spot_of(anchor).run
  while at != head and at != top { at = @climb_to(at).up }
  at == head
}

// Whether a place is just before or after a node.
pub fn RowTree.is_beside(self, place: Place, slot: Slot) -> Bool {
  gap = @gap_at(place) else return false
  spot = @spot_of(slot)
  if gap.run == spot.run { return 0 <= gap.index - spot.index <= 1 }
  @head_above(gap.run) == @head_above(spot.run)
    and 0 <= @index_in_family(gap) - @index_in_family(spot) <= 1
}

// Moves a node to a place that's neither inside it nor beside it. Returns the rows that it took up
// before, and those that it takes up now.
pub fn RowTree.move(edit self, slot: Slot, place: Place) -> (RowRange?, RowRange?) {
  @pack_if_scattered()
  spot = @spot_of(slot)
  cell = @cell(spot)
  @strays += Int(cell.has_children())
  rows = @span(spot)
  removed = @detach(spot)
  (removed, @attach(Cell { id: slot, bits: cell.bits & ~last_flag }, rows, place))
}

// Removes a node and its descendants, hidden or not, and visits each of them in top-down order.
// Returns the rows that they took up.
pub fn RowTree.remove(edit self, slot: Slot, visit: fn(Slot)) -> RowRange? {
  @pack_if_scattered()
  head = @head_of(slot)
  removed = @detach(@spot_of(slot))
  visit(slot)

  var pending: List<Spot> = [Spot { run: head else return removed, index: 0 }]
  while pending.pop() is some(spot) {
    cell = @cell(spot)
    if cell.is_last() {
      @free_block(@runs[spot.run].first(), class_of(spot.index + 1, cell.is_group()))
      @free_run(spot.run)
    } else {
      pending.push(Spot { run: spot.run, index: spot.index + 1 })
    }

    if not cell.is_group() { visit(cell.id) }
    if cell.has_children() { pending.push(Spot { run: @run_below(cell), index: 0 }) }
  }

  removed
}

// Returns the gap for a place, or none if it's under a node that has no children yet.
fn RowTree.gap_at(self, place: Place) -> Spot? {
  match place {
    :before(sibling) => @spot_of(sibling)
    :after(sibling) => {
      spot = @spot_of(sibling)
      Spot { run: spot.run, index: spot.index + 1 }
    }
    :first_in(parent) => {
      var run = try @head_of(parent)
      while @is_fork(run) { run = @cell(Spot { run, index: 0 }).id }
      Spot { run, index: 0 }
    }
    :last_in(parent) => {
      var run = try @head_of(parent)
      while @is_fork(run) {
        run = @cell(Spot { run, index: Int(@runs[run].count) - 1 }).id
      }

      Spot { run, index: @runs[run].count }
    }
  }
}

// Gives a node that has no children an empty head, and returns the gap in it.
fn RowTree.add_head(edit self, slot: Slot) -> Spot {
  spot = @home(slot)
  head = @new_run(Run { up: spot.run, index: u8(spot.index), kind: @cell(spot).kind_below() })
  @set_home(slot, Spot { run: head, index: at_head })
  Spot { run: head, index: 0 }
}

// Puts a node's cell at a place, and returns the rows that it takes up there.
fn RowTree.attach(edit self, cell: Cell, rows: Size, place: Place) -> RowRange? {
  :first_in(anchor) | :last_in(anchor) | :before(anchor) | :after(anchor) = place
  spot = if @gap_at(place) is some(gap) { @make_room(gap) } else { @add_head(anchor) }
  @put_cell(spot, cell)
  @add_siblings(spot.run, 1)
  RowRange { start: try @add_rows(spot, rows), count: rows }
}

// Takes a node out from among its siblings, and returns the rows that it took up. It keeps its
// descendants.
fn RowTree.detach(edit self, spot: Spot) -> RowRange? {
  count: Int = @span(spot)
  start = @add_rows(spot, -count)
  _ = @take_cell(spot)
  @add_siblings(spot.run, -1)
  run = @runs[spot.run]
  if run.count == 0 and spot.run != top {
    @set_home(@cell(run.holder()).id, run.holder())
    @free_run(spot.run)
  } else {
    @rebalance(spot.run)
  }

  RowRange { start: try start, count }
}

// Changes the count of siblings in each fork above a run.
fn RowTree.add_siblings(edit self, start: RunId, siblings: Int) {
  var run = @runs[start]
  while run.kind is :group {
    run = @runs[run.up]
    edit count = @ends[run.first() + max_cells]
    count = u32(count + siblings)
  }
}
