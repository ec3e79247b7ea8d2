// The calls that change which nodes match.

part of row_tree

// Returns the rows that appear or disappear, if any do.
internal fn RowTree.set_match(edit self, slot: Slot, is_match: Bool) -> RowRange? {
  spec before = old @hierarchy
  proved require @is_sound(), @has(slot)
  claim @is_sound(), @hierarchy.has_set_flags(before, slot, before.is_open(slot), is_match)
  claim @hierarchy.only_matches_differ(before)
  claim if before.is_kept(slot) == @hierarchy.is_kept(slot) {
    result is none
  } else {
    covers_with_ancestors(result, if is_match { @hierarchy } else { before }, slot)
  }

  claim if is_match {
    differ_by(before, none, @hierarchy, result)
  } else {
    differ_by(before, result, @hierarchy, none)
  }

  if @is_match(slot) == is_match { return none }
  range = @flip_match(slot, is_match)
  proof if is_match {
    hierarchy.unmatching_removes_rows(before, @hierarchy, slot)
  } else {
    hierarchy.unmatching_removes_rows(@hierarchy, before, slot)
  }

  range
}

inline fn RowTree.flip_match(edit self, slot: Slot, is_match: Bool) -> RowRange? {
  spec before = old self
  spec shape = before.hierarchy
  proved require @is_sound(), @has(slot), @hierarchy.is_match(slot) != is_match
  claim @is_sound(), @hierarchy.has_set_flags(shape, slot, shape.is_open(slot), is_match)
  claim @hierarchy.only_matches_differ(shape)
  claim if shape.is_kept(slot) == @hierarchy.is_kept(slot) {
    result is none
  } else {
    covers_with_ancestors(result, if is_match { @hierarchy } else { shape }, slot)
  }

  proof {
    node_has_cell(self, slot)
    cell_gives_rows(self, slot)
    if @head(slot) != nothing { run_leads_up(self, @head(slot)) }
  }

  spot = @spot_of(slot)
  var range: RowRange? = none
  if @rows_inside(slot) > 0 {
    @mark(spot, is_match)  // It's kept either way.
    prove @is_counted(), @total(@head(slot)) > 0
  } else if is_match {
    @mark(spot, true)
    prove @total(@head(slot)) == 0, @only_owes(spot, 1)
    range = @add_branch_rows(spot, 1)
    prove @is_counted(), @is_sound_but_row_counts()
  } else {
    range = @add_branch_rows(spot, -1)
    prove @total(@head(slot)) == 0, @is_sound_but_row_counts()
    @mark(spot, false)
    prove @total(@head(slot)) == 0, @is_counted()
  }

  proof cell_gives_rows(self, slot)
  range
}

// Sets whether a node's cell matches, and leaves the counts as they are.
inline fn RowTree.mark(edit self, spot: Spot, is_match: Bool) {
  spec before = old self
  spec slot = before.cell_at(spot.run, spot.index).id
  spec is_open = before.hierarchy.is_open(slot)
  proved require @is_sound_but_row_counts(), @holds(spot.run, spot.index), @height(spot.run) == 0
  claim @is_sound_but_row_counts(),
    @only_flags_differ(before, slot, is_open, is_match),
    @keeps_runs(before, nothing, nothing)
  claim @hierarchy.only_matches_differ(before.hierarchy)
  claim @owes_more(before, spot, @node_weight(slot) - before.node_weight(slot))

  proof cell_is_holder(self, spot.run, spot.index)
  prove @owns_head(slot)
  var cell = @cell(spot)
  cell.set_flag(match_flag, is_match)
  @set_cell(spot, cell)
  @hierarchy = proof_only(@hierarchy.with_match(cell.id, is_match))
  proof setting_flags_keeps_links(before, self, slot, is_open, is_match)
  proof setting_flags_leaves_debt(before, self, slot, spot, is_open, is_match)
}

// Returns every node, and where every cell is, both in top-down order. A filter asks about the
// nodes and then gives the spots to `match_only`, so that one sweep does for both.
internal fn RowTree.list_all(self, node_count: Size) -> (List<Slot>, List<Spot>) {
  proved require @is_sound()
  claim every slot: Slot { result.0.has(slot) == @has(slot) }
  claim @has_all_cells(result.1), @goes_down(result.1)

  var sweep = @start_sweep(root), spots = List<Spot>()
  sweep.slots.reserve(node_count)  // Growing both lists at once would raise the peak memory.
  while not sweep.is_done() {
    // The list has the cells visited so far, each before those below it.
    invariant sweep.is_of(self, root), sweep.progress.has_listed(spots), @goes_down(spots)

    spec earlier = sweep
    (spot, _) = @sweep_next(edit sweep)
    proof visiting_lists_cell(earlier.progress, sweep.progress, spot, earlier.slots, spots)
    spots.push(spot)
  }

  proof sweep_lists_all(sweep.progress, sweep.slots, spots)
  (sweep.slots, spots)
}

// Makes these nodes match, and no others. Returns the rows that disappear, and those that appear.
// The spots are from `list_all`, with no edit since.
internal fn RowTree.match_only(
  edit self,
  matches: [Slot],
  spots: [Spot],
) -> (List<RowRange>, List<RowRange>) {
  spec before = old @hierarchy
  proved require @is_sound(), every slot in matches { @has(slot) }
  proved require @has_all_cells(spots), @goes_down(spots)
  claim @is_sound(), @has_matches(before, matches)
  claim names_missing_rows(result.0, before, @hierarchy),
    names_missing_rows(result.1, @hierarchy, before)
  claim @hierarchy.kept_among(before.walk()) == before.kept_among(@hierarchy.walk())

  shown = @shown_slots()
  @mark_only(spots, matches)
  @correct_row_counts(spots)

  // No state has changed, so a node that had a row still has one if it's kept.
  stayed = @kept_slots(shown)
  proof hierarchy.filtering_keeps_order(before, @hierarchy, root, before.children(root).size)
  (
    rows_without(shown, stayed, proof_only(before), @hierarchy),
    rows_without(@shown_slots(), stayed, @hierarchy, proof_only(before)),
  )
}

// Makes these nodes match, and no others, and leaves the counts as they are.
inline fn RowTree.mark_only(edit self, spots: [Spot], matches: [Slot]) {
  spec before = old self
  proved require @is_sound_but_row_counts(),
    @has_all_cells(spots),
    every slot in matches { @has(slot) }
  claim @is_remarked(before), @has_matches(before.hierarchy, matches)

  for at, spot in spots {
    invariant @is_remarked(before)
    invariant every done in spots[..at] {
      @height(done.run) > 0 or not @hierarchy.is_match(before.id_at(done.run, done.index))
    }

    proof cell_is_holder(self, spot.run, spot.index)
    if not @cell(spot).is_group() { @mark(spot, false) }
  }

  prove every slot: Slot {
    if @has(slot) { not @hierarchy.is_match(slot) }
  } by {
    node_has_cell(before, slot)
    prove has_spot(spots, before.node_run(slot), before.node_index(slot))
  }

  for at, slot in matches {
    invariant @is_remarked(before), @has_matches(before.hierarchy, matches[..at])

    proof node_has_cell(self, slot)
    @mark(@spot_of(slot), true)
  }
}

// Gives every cell the rows that it should take up. Going backward, the run below a cell has its
// total before the cell needs it. Packing's `count_packed_runs` won't do here, since it relies on
// the runs being numbered in top-down order, and a filter never packs.
inline fn RowTree.correct_row_counts(edit self, spots: [Spot]) {
  proved require @is_sound_but_row_counts(), @has_all_cells(spots), @goes_down(spots)
  claim @is_sound()

  for at, spot in reverse spots {
    invariant @is_linked(), @keeps_tallies(old self, nothing)
    invariant every later in at..spots.size { @owed(spots[later].run, spots[later].index) == 0 }

    spec earlier = self
    proof {
      cell_is_holder(self, spot.run, spot.index)
      shortcut_shows_cells_below(self, spot.run, spot.index)
    }

    cell = @cell(spot)
    rows = cell.span_over(if cell.has_cells_below() { @rows_in(@run_below(cell)) } else { 0 })
    prove rows == @weight(spot.run, spot.index)
    @add_to_cell(spot, rows - @span(spot))
    prove every later in at..spots.size { @owed(spots[later].run, spots[later].index) == 0 } by {
      adding_shifts_owed(
        earlier,
        self,
        spot,
        earlier.owed(spot.run, spot.index),
        spots[later].run,
        spots[later].index,
      )
    }
  }

  prove every id: Int {
    every index in 0..@count(id) { @owed(id, index) == 0 }
  } by {
    prove has_spot(spots, id, index)
  }
}

// Returns the node of each row.
fn RowTree.shown_slots(self) -> List<Slot> {
  proved require @is_sound()
  claim as_nodes(result) == @hierarchy.walk(), every slot in result { @has(slot) }

  count = @row_count()
  if count == 0 { [] } else { @map_lines(RowRange { start: 0, count }, line => line.slot) }
}

fn RowTree.kept_slots(self, slots: [Slot]) -> List<Slot> {
  proved require @is_sound(), every slot in slots { @has(slot) }
  claim as_nodes(result) == @hierarchy.kept_among(as_nodes(slots))

  slots.filter(slot => @is_kept(slot))
}

// Returns the rows of a list that aren't among those that stayed, which are in the same order.
fn rows_without(
  slots: [Slot],
  stayed: [Slot],
  tree: ProofOnly<Hierarchy>,
  other: ProofOnly<Hierarchy>,
) -> List<RowRange> {
  spec walk = tree.walk()
  proved require as_nodes(slots) == walk, as_nodes(stayed) == other.kept_among(walk)
  claim names_missing_rows(result, tree, other)

  var ranges = List<RowRange>(), passed = 0
  for row, slot in slots {
    invariant passed == other.kept_among(walk[..row]).size, names_missing(ranges, walk, row, other)

    proof kept_node_is_next(other, walk, row)
    if stayed.get(passed) == slot {
      passed += 1
    } else if edit ranges.last() is some(last) and last.start + last.count == row {
      last.count += 1
    } else {
      ranges.push(RowRange { start: row, count: 1 })
    }
  }

  ranges
}
