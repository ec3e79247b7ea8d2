// The calls that change which nodes match.

part of row_tree

// Returns the rows that appear or disappear, if any do.
internal fn RowTree.set_match(edit self, slot: Slot, is_match: Bool) -> RowRange? {
  spot = @spot_of(slot)
  if @cell(spot).is_match() == is_match { return none }
  @mark(spot, is_match)
  if @rows_inside(slot) > 0 { return none }
  @add_branch_rows(spot, if is_match { 1 } else { -1 })
}

// Sets whether a node's cell matches, and leaves the counts as they are.
inline fn RowTree.mark(edit self, spot: Spot, is_match: Bool) {
  var cell = @cell(spot)
  cell.set_flag(match_flag, is_match)
  @set_cell(spot, cell)
}
