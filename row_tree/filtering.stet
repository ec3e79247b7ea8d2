// The calls that change which nodes match.

part of row_tree

// Returns the rows that appear or disappear, if any do.
internal fn RowTree.set_match(edit self, slot: Slot, is_match: Bool) -> RowRange? {
  spot = @spot_of(slot)
  if @cell(spot).is_match() == is_match { return none }
  @mark(spot, is_match)
  if @rows_inside(slot) > 0 { return none }
  @add_branch_rows(spot, if is_match { 1 } else { -1 })
}

// Sets whether a node's cell matches, and leaves the counts as they are.
inline fn RowTree.mark(edit self, spot: Spot, is_match: Bool) {
  var cell = @cell(spot)
  cell.set_flag(match_flag, is_match)
  @set_cell(spot, cell)
}

// Returns every node in top-down order, whether or not it has a row.
internal fn RowTree.all_slots(self) -> List<Slot> {
  var slots = List<Slot>()
  for spot in @all_spots() {
    cell = @cell(spot)
    if not cell.is_group() { slots.push(cell.id) }
  }

  slots
}

// Returns where every cell is, in top-down order.
fn RowTree.all_spots(self) -> List<Spot> {
  var spots = List<Spot>(), pending = List<Spot>()
  if @runs[top].count > 0 { pending.push(Spot { run: top, index: 0 }) }
  while pending.pop() is some(spot) {
    cell = @cell(spot)
    if not cell.is_last() { pending.push(Spot { run: spot.run, index: spot.index + 1 }) }
    if cell.has_children() { pending.push(Spot { run: @run_below(cell), index: 0 }) }
    spots.push(spot)
  }

  spots
}

// Makes these nodes match, and no others. Returns the rows that disappear, and those that appear.
internal fn RowTree.match_only(edit self, matches: [Slot]) -> (List<RowRange>, List<RowRange>) {
  before = @shown_slots()
  spots = @all_spots()
  for spot in spots { @mark(spot, false) }
  for slot in matches { @mark(@spot_of(slot), true) }

  // Going backward, the run below a cell has its total before the cell needs it.
  for spot in reverse spots { @recount(spot) }

  // No state has changed, so a node that had a row still has one if it's kept.
  stayed = before.filter(slot => @is_kept(slot))
  (rows_without(before, stayed), rows_without(@shown_slots(), stayed))
}

// Gives a cell the rows that it should take up, and leaves the cells above it as they are.
inline fn RowTree.recount(edit self, spot: Spot) {
  cell = @cell(spot)
  rows = cell.span_over(if cell.has_children() { @rows_in(@run_below(cell)) } else { 0 })
  @add_to_cell(spot, rows - @span(spot))
}

// Returns the node of each row.
fn RowTree.shown_slots(self) -> List<Slot> {
  count = @row_count()
  if count == 0 { [] } else { @map_lines(RowRange { start: 0, count }, line => line.slot) }
}

// Returns the rows of a list that aren't among those that stayed, which are in the same order.
fn rows_without(slots: [Slot], stayed: [Slot]) -> List<RowRange> {
  var ranges = List<RowRange>(), passed = 0
  for row, slot in slots {
    if stayed.get(passed) == slot {
      passed += 1
    } else if edit ranges.last() is some(last) and last.start + last.count == row {
      last.count += 1
    } else {
      ranges.push(RowRange { start: row, count: 1 })
    }
  }

  ranges
}
