// The calls that open, close, insert and move nodes, and the climb that changes the counts of rows,
// which removal.stet and filtering.stet use too. A call finds the rows that it reports in that same
// climb.

part of row_tree

// Where to put a node.
pub type Place = first_in(Slot) | last_in(Slot) | before(Slot) | after(Slot)

// Adds rows to a cell and to those above it, or subtracts them, and returns the cell's first row.
// It stops below a collapsed node, whose rows don't depend on its children, and then returns none.
// The counts may be right before the call, as in a removal, or after it, as in an insert. No
// ancestor may come or go.
simd fn RowTree.add_rows(edit self, start: Spot, rows: Int) -> Size? {
  spec before = old self
  proved require @is_sound_in_links_only(),
    @holds(start.run, start.index),
    @is_counted_above(start.run),
    @keeps_holder(start.run, rows)
  claim @is_linked(), @owes_more(before, start, -rows), @keeps_tallies(before, nothing)
  claim @offset(start.run, start.index + 1) - @offset(start.run, start.index)
    == before.offset(start.run, start.index + 1) - before.offset(start.run, start.index) + rows
  claim every id: Int {
    every index in 0..=before.count(id) {
      if before.is_deeper(id, start.run) { @offset(id, index) == before.offset(id, index) }
    }
  }

  claim (result is not none) == @hierarchy.shows_children(@owner(start.run))
  claim if result is some(row) {
    row == before.climbed(start.run, start.index) and row == @climbed(start.run, start.index)
  }

  var spot = start, row: Size = 0
  spec var path = Labels<Int>.all(nothing)
  loop {
    invariant @is_linked(),
      before.holds(spot.run, spot.index),
      @keeps_tallies(before, nothing),
      @has_moved_debt(before, start, rows, spot, rows)
    invariant before.hierarchy.shows_children(before.owner(spot.run))
      == before.hierarchy.shows_children(before.owner(start.run))
    invariant row + before.climbed(spot.run, spot.index) == before.climbed(start.run, start.index)
    invariant @keeps_path(before, path, spot)
    invariant spot == start
      or (path.at(start.run) == start.index
        and @offset(start.run, start.index + 1) == before.offset(start.run, start.index + 1) + rows)
    invariant every id: Int {
      path.at(id) == nothing
        or (before.is_deeper(id, spot.run) and not before.is_deeper(id, start.run))
    }

    // The cell above has rows both before and after, so it gains just what this one does.
    invariant not before.is_deeper(spot.run, start.run), before.keeps_holder(spot.run, rows)
    invariant every id: Int {
      every index in 0..=before.count(id) {
        path.at(id) != nothing or @offset(id, index) == before.offset(id, index)
      }
    }

    proof run_leads_up(before, spot.run)

    prove path.at(spot.run) == nothing,
      @offset(spot.run, spot.index) == before.offset(spot.run, spot.index)
    spec earlier = self
    run = @climb_to(spot.run)
    row += @rows_before(run.first(), spot.index)
    @add_to_cell(spot, rows)
    proof holder_passes_rows(before, start, spot.run, rows)
    prove earlier.passed_up(spot.run, rows) == before.passed_up(spot.run, rows)
    proof adding_moves_debt(before, earlier, self, start, rows, spot, rows)
    spec path = path.set(spot.run, spot.index)
    if spot.run == top {
      proof path_keeps_climb(before, self, path, spot, start.run, start.index)
      return row
    }

    if run.kind is :closed { return none }
    row += Int(run.kind is :open)
    spot = run.holder()
  }
}

// Gives rows to a node's cell that has none, or subtracts all that it has. The ancestors that are
// only kept for its sake come or go with it. Returns the rows that appear or disappear, if any do.
inline fn RowTree.add_branch_rows(edit self, start: Spot, rows: Int) -> RowRange? {
  spec before = old self
  spec slot = before.id_at(start.run, start.index)
  proved require @can_lift(start, rows), @height(start.run) == 0
  claim @is_linked(), @only_owes(start, max(-rows, 0)), @keeps_tallies(before, nothing)
  claim @offset(start.run, start.index + 1) - @offset(start.run, start.index) == max(rows, 0)
  claim every id: Int {
    if before.is_deeper(id, start.run) { @total(id) == before.total(id) }
  }

  claim covers_with_ancestors(result, @hierarchy, slot)

  proof node_spans_branch(self, start, rows)
  if rows == 0 { return none }
  (spot, count) = @lift(start, rows)
  spec node = before.hierarchy.outermost_with(slot)
  proof {
    lifting_knows_total(before, self, start, rows, spot, count)
    child_follows_parent(before.hierarchy, node)
  }

  row = @add_rows(spot, if rows < 0 { -Int(count) } else { count })
  prove @only_owes(start, max(-rows, 0)), @keeps_tallies(before, nothing)
  proof if rows < 0 {
    climbing_finds_row(before, spot.run, spot.index)
  } else {
    climbing_finds_row(self, spot.run, spot.index)
  }

  RowRange { start: try row, count }
}

// Climbs for as long as the cell above comes or goes too, and changes the rows of those that it
// leaves. Returns the cell where it stops, and how many rows that one has yet to gain or lose.
inline fn RowTree.lift(edit self, start: Spot, rows: Int) -> (Spot, u32) {
  spec before = old self
  spec slot = before.id_at(start.run, start.index)
  spec outermost = before.hierarchy.outermost_with(slot)
  proved require @can_lift(start, rows),
    @spans_branch(start, slot),
    @hierarchy.span(slot) == max(rows, -rows)
  claim @is_lifting(before, start, rows, result.0, result.1)
  claim before.spans_branch(result.0, outermost), result.1 == before.hierarchy.span(outermost)
  claim @keeps_holder(result.0.run, if rows < 0 { -Int(result.1) } else { result.1 })

  var spot = start, count = u32(rows.abs())
  spec var node = slot
  loop {
    // The cells below this one are done, and this one's rows are just those of one node's branch.
    invariant @is_lifting(before, start, rows, spot, count)
    invariant before.spans_branch(spot, node),
      count == before.hierarchy.span(node),
      before.hierarchy.outermost_with(node) == outermost

    proof {
      lifting_knows_total(before, self, start, rows, spot, count)
      branch_leads_up(before, spot, node)
    }

    has_other_rows = @rows_in(spot.run) != if rows < 0 { count } else { 0 }
    if has_other_rows or spot.run == top { return (spot, count) }
    holder = @runs[spot.run].holder()
    cell = @cell(holder)
    if cell.is_match() { return (spot, count) }

    spec earlier = self
    @add_to_cell(spot, if rows < 0 { -Int(count) } else { count })
    proof lifting_climbs(before, earlier, self, start, rows, spot, count)
    spec node = if before.is_group(spot.run) { node } else { before.owner(spot.run) }
    count = u32(cell.span_over(count))
    spot = holder
  }
}

// Returns the rows that appear or disappear under the node, if any do.
internal fn RowTree.set_open(edit self, slot: Slot, is_open: Bool) -> RowRange? {
  spec before = old @hierarchy
  require slot != root
  proved require @is_sound(), @has(slot)
  claim @is_sound(), @keeps_ups(old self)
  claim if before.is_open(slot) == is_open {
    result is none and identical(@hierarchy, before)
  } else {
    (closed, open) = if is_open { (before, @hierarchy) } else { (@hierarchy, before) }
    identical(@hierarchy, before.with_state(slot, is_open))
      and covers_inside(result, open, slot)
      and walk_without(open, result) == closed.walk()
  }

  if @is_open(slot) == is_open { return none }
  range = @flip(slot, is_open)
  proof if is_open {
    opening_adds_range(before, @hierarchy, slot, range)
  } else {
    opening_adds_range(@hierarchy, before, slot, range)
  }

  range
}

// Gives a node the state that it doesn't have.
inline fn RowTree.flip(edit self, slot: Slot, is_open: Bool) -> RowRange? {
  spec before = old self
  proved require @is_sound(), @has(slot), @hierarchy.is_open(slot) != is_open
  claim @is_sound(),
    @keeps_ups(before),
    identical(@hierarchy, before.hierarchy.with_state(slot, is_open))
  claim covers_inside(result, if is_open { @hierarchy } else { before.hierarchy }, slot)

  proof {
    node_has_cell(self, slot)
    cell_gives_rows(self, slot)
    offsets_rise(self, @node_run(slot), @node_index(slot) + 1, @count(@node_run(slot)))
  }

  spot = @spot_of(slot)
  @set_state(slot, spot, is_open)
  count: Int = @rows_inside(slot)
  if count == 0 {
    proof cell_gives_rows(self, slot)
    return none
  }

  proof state_keeps_climb(before, self, spot.run, spot.index)

  row = @add_rows(spot, if is_open { count } else { -count })
  proof {
    cell_gives_rows(self, slot)
    hierarchy.state_keeps_visible(before.hierarchy, slot, is_open, slot)
  }

  RowRange { start: (try row) + 1, count }
}

inline fn RowTree.set_state(edit self, slot: Slot, spot: Spot, is_open: Bool) {
  spec before = old self
  proved require @is_sound(),
    @has(slot),
    spot.run == @node_run(slot),
    spot.index == @node_index(slot),
    @hierarchy.is_open(slot) != is_open
  claim @is_sound_but_row_counts(),
    identical(@hierarchy, before.hierarchy.with_state(slot, is_open))
  claim @keeps_ups(before),
    @keeps_runs(before, nothing, nothing),
    spot.run == @node_run(slot),
    spot.index == @node_index(slot),
    @holds(spot.run, spot.index)
  claim @only_owes(spot, if is_open { @total(@head(slot)) } else { -@total(@head(slot)) })

  proof {
    node_has_cell(self, slot)
    cell_is_holder(self, spot.run, spot.index)
  }

  var cell = @cell(spot)
  cell.set_flag(open_flag, is_open)
  @set_cell(spot, cell)
  if @head_of(slot) is some(head) {
    @runs[head].kind = if is_open { :open } else { :closed }
  }

  @hierarchy = proof_only(@hierarchy.with_state(slot, is_open))
  prove @keeps_counts(before, nothing), @keeps_firsts(before, nothing)
  proof setting_flags_keeps_links(before, self, slot, is_open, before.hierarchy.is_match(slot))
  proof setting_flags_leaves_debt(
    before,
    self,
    slot,
    spot,
    is_open,
    before.hierarchy.is_match(slot),
  )
}

// Opens a node's collapsed ancestors, and returns the rows that appear. Going upward, each opening
// stops at the next ancestor that's still closed, so together they climb the path just once more.
internal fn RowTree.open_ancestors(edit self, slot: Slot) -> RowRange? {
  spec before = old @hierarchy
  proved require @is_sound(), @has(slot)
  claim @is_sound(), @hierarchy.has_same_shape(before), @hierarchy.is_visible(slot)
  claim walk_without(@hierarchy, result) == before.walk()
  claim every node: Int {
    @hierarchy.is_open(node) == (before.is_open(node) or before.is_ancestor(node, slot))
  }

  claim if before.is_visible(slot) {
    result is none and identical(@hierarchy, before)
  } else {
    not before.is_open(before.stand_in(slot))
      and @hierarchy.is_open(before.stand_in(slot))
      and covers_inside(result, @hierarchy, before.stand_in(slot))
  }

  proof {
    node_has_cell(self, slot)
    child_follows_parent(before, slot)
    hierarchy.stand_in_is_outermost(before, slot)
  }

  var at = @spot_of(slot).run, added: RowRange? = none
  spec var outermost = Int(slot)
  while at != top {
    invariant @is_sound(),
      @is_used(at),
      @hierarchy.has_opened_below(before, slot, @owner(at), outermost)
    invariant if outermost == slot {
      added is none and identical(@hierarchy, before)
    } else {
      covers_inside(added, @hierarchy, outermost)
    }

    proof run_leads_up(self, at)
    spec earlier = @hierarchy
    run = @climb_to(at)
    if run.kind is :closed { added = @set_open(@cell(run.holder()).id, true) }
    proof if run.kind is not :group {
      hierarchy.revealing_climbs(before, earlier, @hierarchy, slot, Slot(@owner(at)), outermost)
    }

    spec outermost = if run.kind is :closed { @owner(at) } else { outermost }
    at = run.up
  }

  proof {
    run_leads_up(self, top)
    hierarchy.revealing_ends(before, @hierarchy, slot, outermost)
  }

  proof revealing_adds_range(before, @hierarchy, slot, added)
  added
}

// Adds a node with no children, in a vacant slot or the next new one. Returns the rows that appear.
internal fn RowTree.insert(
  edit self,
  slot: Slot,
  place: Place,
  is_open: Bool,
  is_match: Bool = true,
) -> RowRange? {
  spec before = old @hierarchy
  proved require @is_sound(),
    not @hierarchy.has(slot),
    slot <= @hierarchy.size,
    place.is_in(@hierarchy)
  claim @is_sound(),
    identical(@hierarchy, placed(before.with_node(slot, is_open, is_match), slot, place)),
    covers_with_ancestors(result, @hierarchy, slot)
  claim every other: Slot {
    @reused.at(other) == if other == slot { slot < before.size } else { (old @reused).at(other) }
  }

  claim place.has(@hierarchy, slot),
    @hierarchy.keeps_order(before, slot),
    @hierarchy.children(slot).is_empty()
  claim walk_without(@hierarchy, result) == before.walk()
  claim @hierarchy.has_flags_of(before, slot, is_open, is_match)

  @pack_if_scattered()
  proof hierarchy.adding_keeps_others(before, slot, is_open, is_match)
  cell = @add_node(slot, is_open, is_match)
  prove place.anchor() == root or before.is_under_parent(place.anchor())
  proof hierarchy.new_node_is_alone(before, slot, is_open, is_match, place.parent(before))
  spec loose = @hierarchy

  // Without this, the search for the new node's flags is long.
  proof hierarchy.inserting_keeps_flags(
    before,
    slot,
    is_open,
    is_match,
    place.parent(loose),
    place.index(loose),
  )
  added = @attach(cell, place)
  proof {
    attaching_fills_place(loose, slot, place)
    hierarchy.attaching_adds_rows(before, loose, slot, place.parent(loose), place.index(loose))
  }

  added
}

// Adds a loose node, and returns a cell for it.
inline fn RowTree.add_node(edit self, slot: Slot, is_open: Bool, is_match: Bool) -> Cell {
  spec before = old self
  proved require @is_sound(), not @hierarchy.has(slot), slot <= @hierarchy.size
  claim @is_sound_but_one_loose(slot), @has_added_node(before, slot, is_open, is_match)
  claim result.id == slot,
    not result.is_group(),
    result.is_open() == is_open,
    result.is_match() == is_match,
    result.is_reused() == @reused.at(slot)

  var cell = Cell { id: slot, bits: 0 }
  cell.set_flag(open_flag, is_open)
  cell.set_flag(match_flag, is_match)
  cell.set_flag(reused_flag, slot < @homes.size)
  @reused = proof_only(@reused.set(slot, slot < @hierarchy.size))
  @loose_nodes = proof_only(@loose_nodes.set(slot, true))
  @hierarchy = proof_only(@hierarchy.with_node(slot, is_open, is_match))
  if slot == @homes.size { @homes.push(no_home) } else { @homes[slot] = no_home }
  proof new_node_keeps_sound(before, self, slot, is_open, is_match)
  cell
}

// Whether a place is among a node's descendants.
internal fn RowTree.is_inside(self, place: Place, slot: Slot) -> Bool {
  spec is_within = @hierarchy.is_within(place.parent(@hierarchy), slot)
  proved require @is_sound(), @has(slot), place.is_in(@hierarchy)
  claim result == is_within

  if place == :first_in(slot) or place == :last_in(slot) { return true }
  :first_in(anchor) | :last_in(anchor) | :before(anchor) | :after(anchor) = place
  prove @hierarchy.is_under_parent(slot),
    @owns_head(slot),
    @owns_head(root),
    not @hierarchy.is_within(root, slot)
  if anchor == root { return false }
  prove @hierarchy.is_under_parent(anchor),
    is_within == @hierarchy.is_within(@hierarchy.parent(anchor), slot)
  proof {
    node_has_cell(self, anchor)
    if is_within { hierarchy.ancestor_has_children(@hierarchy, anchor, slot) }
  }

  head = @head_of(slot) else return false
  var at = @spot_of(anchor).run
  while at != head and at != top {
    invariant @is_used(at), @hierarchy.is_within(@owner(at), slot) == is_within

    proof run_leads_up(self, at)
    at = @climb_to(at).up
  }

  at == head
}

// Whether a place is just before or after a node.
internal fn RowTree.is_beside(self, place: Place, slot: Slot) -> Bool {
  proved require @is_sound(), @has(slot), place.is_in(@hierarchy)
  claim result == place.has(@hierarchy, slot)

  proof {
    node_has_cell(self, slot)
    child_follows_parent(@hierarchy, slot)
  }

  gap = @gap_at(place) else return false
  spot = @spot_of(slot)
  if gap.run == spot.run { return 0 <= gap.index - spot.index <= 1 }
  @head_above(gap.run) == @head_above(spot.run)
    and 0 <= @index_in_family(gap) - @index_in_family(spot) <= 1
}

// Moves a node to a place that's neither inside it nor beside it. Returns the rows that go
// when it's taken out, and those that come when it's put back.
internal fn RowTree.move(edit self, slot: Slot, place: Place) -> (RowRange?, RowRange?) {
  spec before = old @hierarchy
  proved require @is_sound(),
    @has(slot),
    place.is_in(@hierarchy),
    not place.has(@hierarchy, slot),
    not @hierarchy.is_within(place.parent(@hierarchy), slot)
  claim @is_sound(), identical(@hierarchy, placed(before.detached(slot), slot, place))
  claim covers_with_ancestors(result.0, before, slot),
    covers_with_ancestors(result.1, @hierarchy, slot)
  claim place.has(@hierarchy, slot),
    @hierarchy.keeps_order(before, slot),
    differ_by(before, result.0, @hierarchy, result.1)

  @pack_if_scattered()
  spot = @spot_of(slot)
  cell = @cell(spot)
  proof {
    node_has_cell(self, slot)
    cell_is_holder(self, spot.run, spot.index)
  }

  @strays += Int(cell.has_cells_below())
  removed = @detach(slot)
  spec loose = @hierarchy
  added = @attach(cell, place)
  proof {
    hierarchy.detaching_removes_rows(before, slot)
    attaching_fills_place(loose, slot, place)
    hierarchy.attaching_adds_rows(loose, loose, slot, place.parent(loose), place.index(loose))
  }

  (removed, added)
}
