// The calls that open, close, insert, move and remove nodes. Each finds the rows that it reports in
// the same climb that changes their counts.

part of row_tree

// Where to put a node.
pub type Place = first_in(Slot) | last_in(Slot) | before(Slot) | after(Slot)

// Adds rows to a cell and to those above it, or subtracts them, and returns the cell's first row.
// It stops below a collapsed node, whose rows don't depend on its children, and then returns none.
simd fn RowTree.add_rows(edit self, start: Spot, rows: Int) -> Size? {
  spec before = old self
  spec debt = before.owed(start.run, start.index)
  proved require @is_rooted(), @holds(start.run, start.index), @only_owes(start, debt)
  claim @is_linked(), @only_owes(start, debt - rows), @keeps_tallies(before, nothing)
  claim @offset(start.run, start.index + 1) - @offset(start.run, start.index)
    == before.offset(start.run, start.index + 1) - before.offset(start.run, start.index) + rows
  claim every id: Int {
    if before.is_deeper(id, start.run) { @total(id) == before.total(id) }
  }

  claim (result is not none) == @hierarchy.shows_children(@owner(start.run))
  claim if result is some(row) {
    row == before.climbed(start.run, start.index) and row == @climbed(start.run, start.index)
  }

  var spot = start, row: Size = 0
  spec var path = Labels<Int>.all(nothing)
  loop {
    invariant @is_linked(),
      before.holds(spot.run, spot.index),
      @keeps_tallies(before, nothing),
      @owes_both(start, debt - rows, spot, rows)
    invariant before.hierarchy.shows_children(before.owner(spot.run))
      == before.hierarchy.shows_children(before.owner(start.run))
    invariant row + before.climbed(spot.run, spot.index) == before.climbed(start.run, start.index)
    invariant @keeps_path(before, path, spot)
    invariant spot == start
      or (path.at(start.run) == start.index
        and @offset(start.run, start.index + 1) == before.offset(start.run, start.index + 1) + rows)
    invariant every id: Int {
      path.at(id) == nothing
        or (before.is_deeper(id, spot.run) and not before.is_deeper(id, start.run))
    }

    invariant not before.is_deeper(spot.run, start.run)
    invariant every id: Int {
      every index in 0..=before.count(id) {
        path.at(id) != nothing or @offset(id, index) == before.offset(id, index)
      }
    }

    proof {
      cell_is_holder(before, spot.run, spot.index)
      run_leads_up(before, spot.run)
    }

    prove path.at(spot.run) == nothing,
      @offset(spot.run, spot.index) == before.offset(spot.run, spot.index)
    spec earlier = self
    run = @climb_to(spot.run)
    row += @rows_before(run.first(), spot.index)
    @add_to_cell(spot, rows)
    proof adding_moves_debt(earlier, self, start, debt - rows, spot, rows)
    spec path = path.set(spot.run, spot.index)
    if spot.run == top {
      proof path_keeps_climb(before, self, path, spot, start.run, start.index)
      return row
    }

    if run.kind is :closed { return none }
    row += Int(run.kind is :open)
    spot = run.holder()
  }
}

// Returns the rows that appear or disappear under the node, if any do.
pub fn RowTree.set_open(edit self, slot: Slot, is_open: Bool) -> RowRange? {
  spec before = old @hierarchy
  require slot != root
  proved require @is_sound(), @has(slot)
  claim @is_sound()
  claim if before.is_open(slot) == is_open {
    result is none and identical(@hierarchy, before)
  } else {
    identical(@hierarchy, before.with_state(slot, is_open))
      and is_range(
        result,
        @hierarchy.is_visible(slot),
        @hierarchy.row(slot) + 1,
        @hierarchy.rows_inside(slot),
      )
  }

  if @is_open(slot) == is_open { return none }
  spot = @spot_of(slot)
  @set_state(slot, spot, is_open)
  head = @head_of(slot) else {
    prove @is_counted()
    proof cell_gives_rows(self, slot)
    return none
  }

  count: Int = @rows_in(head)
  spec stale = self
  row = @add_rows(spot, if is_open { count } else { -count })
  prove @is_balanced(), @is_counted()
  proof cell_gives_rows(self, slot)
  prove @total(head) == count by {
    prove stale.owns_head(slot)
    run_leads_up(stale, head)
  }

  RowRange { start: (try row) + 1, count }
}

inline fn RowTree.set_state(edit self, slot: Slot, spot: Spot, is_open: Bool) {
  spec before = old self
  proved require @is_sound(),
    @has(slot),
    spot.run == @node_run(slot),
    spot.index == @node_index(slot),
    @hierarchy.is_open(slot) != is_open
  claim @is_arranged(), identical(@hierarchy, before.hierarchy.with_state(slot, is_open))
  claim spot.run == @node_run(slot), spot.index == @node_index(slot), @holds(spot.run, spot.index)
  claim @only_owes(spot, if is_open { @total(@head(slot)) } else { -@total(@head(slot)) })

  proof {
    node_has_cell(self, slot)
    cell_is_holder(self, spot.run, spot.index)
  }

  prove @is_stored() by { unfold @is_linked() }
  var cell = @cell(spot)
  cell.set_flag(open_flag, is_open)
  @set_cell(spot, cell)
  if @head_of(slot) is some(head) {
    @runs[head].kind = if is_open { :open } else { :closed }
  }

  @hierarchy = proof_only(@hierarchy.with_state(slot, is_open))
  prove @keeps_counts(before, nothing), @keeps_firsts(before, nothing)
  proof setting_state_keeps_links(before, self, slot, is_open)
  proof setting_state_leaves_debt(before, self, slot, spot, is_open)
}

// Opens a node's collapsed ancestors, and returns the rows that appear. Going upward, each opening
// stops at the next ancestor that's still closed, so together they climb the path just once more.
pub fn RowTree.open_ancestors(edit self, slot: Slot) -> RowRange? {
  var at = @spot_of(slot).run, added: RowRange? = none
  while at != top {
    run = @climb_to(at)
    if run.kind is :closed { added = @set_open(@cell(run.holder()).id, true) }
    at = run.up
  }

  added
}

// Adds a node with no children, in a vacant slot or the next new one. Returns its row, if any.
pub fn RowTree.insert(edit self, slot: Slot, place: Place, is_open: Bool) -> RowRange? {
  @pack_if_scattered()
  var cell = Cell { id: slot, bits: 0 }
  cell.set_flag(open_flag, is_open)
  cell.set_flag(reused_flag, slot < @homes.size)
  if slot == @homes.size { @homes.push(no_home) } else { @homes[slot] = no_home }
  @attach(cell, place)
}

// Whether a place is among a node's descendants.
pub fn RowTree.is_inside(self, place: Place, slot: Slot) -> Bool {
  if place == :first_in(slot) or place == :last_in(slot) { return true }
  head = @head_of(slot) else return false
  :first_in(anchor) | :last_in(anchor) | :before(anchor) | :after(anchor) = place
  if anchor == root { return false }
  var at = @spot_of(anchor).run
  while at != head and at != top { at = @climb_to(at).up }
  at == head
}

// Whether a place is just before or after a node.
pub fn RowTree.is_beside(self, place: Place, slot: Slot) -> Bool {
  gap = @gap_at(place) else return false
  spot = @spot_of(slot)
  if gap.run == spot.run { return 0 <= gap.index - spot.index <= 1 }
  @head_above(gap.run) == @head_above(spot.run)
    and 0 <= @index_in_family(gap) - @index_in_family(spot) <= 1
}

// Moves a node to a place that's neither inside it nor beside it. Returns the rows that it took up
// before, and those that it takes up now.
pub fn RowTree.move(edit self, slot: Slot, place: Place) -> (RowRange?, RowRange?) {
  @pack_if_scattered()
  spot = @spot_of(slot)
  cell = @cell(spot)
  @strays += Int(cell.has_children())
  removed = @detach(slot)
  (removed, @attach(cell, place))
}
