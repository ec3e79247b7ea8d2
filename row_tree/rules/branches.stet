// Why the climb from a node's cell finds the outermost ancestor that comes or goes with that node.

part of row_tree

// A run's gaps are in order among the rows of its family.
proof fn rows_rise(tree: RowTree, id: Int, from: Int, to: Int) {
  require tree.is_sound_but_row_counts(), tree.is_used(id), 0 <= from <= to <= tree.count(id)
  claim 0
    <= tree.rows_to(id, from)
    <= tree.rows_to(id, to)
    <= tree.hierarchy.rows_inside(tree.owner(id))

  size = tree.hierarchy.children(tree.owner(id)).size
  run_fits_family(tree, id)
  bounds_rise(tree, id, 0, from)
  bounds_rise(tree, id, from, to)
  hierarchy.walk_grows(tree.hierarchy, tree.owner(id), tree.bound(id, from), tree.bound(id, to))
  hierarchy.walk_grows(tree.hierarchy, tree.owner(id), tree.bound(id, to), size)
}

proof fn run_fits_family(tree: RowTree, id: Int) {
  require tree.is_sound_but_row_counts(), tree.is_used(id)
  decreases tree.forks_above(id)
  claim 0 <= tree.start(id), tree.stop(id) <= tree.hierarchy.children(tree.owner(id)).size

  if tree.is_group(id) {
    group_has_fork(tree, id)
    fork_contains_group(tree, id)
    run_fits_family(tree, tree.up(id))
  }
}

// Whether a cell's rows are just those of one node's branch. It's that node's cell or a group's.
spec fn RowTree.spans_branch(self, spot: Spot, node: Int) -> Bool {
  @holds(spot.run, spot.index)
    and @has(node)
    and @hierarchy.parent(node) == @owner(spot.run)
    and @hierarchy.span(node) > 0
    and @rows_to(spot.run, spot.index)
      == @hierarchy.rows_under(@owner(spot.run), @hierarchy.index(node))
    and @rows_to(spot.run, spot.index + 1) == @rows_to(spot.run, spot.index) + @hierarchy.span(node)
}

// The rows that a run has once its counts are right.
spec fn RowTree.due_total(self, id: Int) -> Int { @rows_to(id, @count(id)) - @rows_to(id, 0) }

// One step of that climb.
proof fn branch_leads_up(tree: RowTree, spot: Spot, node: Int) {
  spec id = spot.run
  spec shape = tree.hierarchy
  spec next = if tree.is_group(id) { node } else { tree.owner(id) }

  require tree.is_sound_but_row_counts(), tree.spans_branch(spot, node)

  claim tree.due_total(id) >= shape.span(node)
  claim if id != top
      and tree.due_total(id) == shape.span(node)
      and not tree.holder_cell(id).is_match() {
    tree.spans_branch(tree.run(id).holder(), next)
      and shape.outermost_with(next) == shape.outermost_with(node)
      and shape.span(next) == tree.holder_cell(id).weight_over(shape.span(node))
  } else {
    shape.outermost_with(node) == node
  }

  run_leads_up(tree, id)
  run_spans_range(tree, id)
  child_follows_parent(shape, node)
  rows_rise(tree, id, 0, spot.index)
  rows_rise(tree, id, spot.index + 1, tree.count(id))
  if id != top {
    cell_is_holder(tree, tree.up(id), tree.up_index(id))
    if not tree.is_group(id) {
      child_follows_parent(shape, next)
      prove shape.index(next) == tree.start(tree.up(id)) + tree.up_index(id)
    }
  }
}

// Whether only the ends of runs that are deeper than this one have changed.
spec fn RowTree.keeps_ends_from(self, before: RowTree, run: Int) -> Bool {
  identical(self, RowTree { ..before, ends: @ends }) and every id: Int {
    every index in 0..=before.count(id) {
      before.is_deeper(id, run) or @offset(id, index) == before.offset(id, index)
    }
  }
}

proof fn deeper_ends_keep_climb(before: RowTree, after: RowTree, run: Int, id: Int, index: Int) {
  require before.is_sound_in_links_only(),
    after.keeps_ends_from(before, run),
    before.holds(id, index),
    not before.is_deeper(id, run)
  decreases (before.level(id), before.forks_above(id))
  claim after.climbed(id, index) == before.climbed(id, index)

  run_leads_up(before, id)
  if id != top {
    deeper_ends_keep_climb(before, after, run, before.up(id), before.up_index(id))
  }
}

// The counts are right either before a node's rows are subtracted, or after they're added.
spec fn RowTree.can_lift(self, start: Spot, rows: Int) -> Bool {
  @is_sound_but_row_counts()
    and @holds(start.run, start.index)
    and @only_owes(start, max(rows, 0))
    and @offset(start.run, start.index + 1) - @offset(start.run, start.index) == max(-rows, 0)
}

proof fn node_spans_branch(tree: RowTree, start: Spot, rows: Int) {
  spec slot = tree.id_at(start.run, start.index)

  require tree.can_lift(start, rows), tree.height(start.run) == 0

  claim tree.hierarchy.span(slot) == max(rows, -rows)
  claim if rows == 0 {
    tree.hierarchy.outermost_with(slot) == slot
  } else {
    tree.spans_branch(start, slot)
  }

  cell_is_holder(tree, start.run, start.index)
  child_follows_parent(tree.hierarchy, slot)
  offset_lacks_debt(tree, start, max(rows, 0), start.run, start.index)
  offset_lacks_debt(tree, start, max(rows, 0), start.run, start.index + 1)
}

// Whether the climb has got as far as a cell, which has yet to gain or lose this many rows.
spec fn RowTree.is_lifting(
  self,
  before: RowTree,
  start: Spot,
  rows: Int,
  spot: Spot,
  count: Int,
) -> Bool {
  @is_linked()
    and @keeps_tallies(before, nothing)
    and @keeps_ends_from(before, spot.run)
    and before.holds(spot.run, spot.index)
    and @has_moved_debt(before, start, rows, spot, if rows < 0 { -count } else { count })
    and count > 0
    and (if spot == start {
      count == max(rows, -rows)
    } else {
      before.is_deeper(start.run, spot.run)
        and @offset(start.run, start.index + 1) - @offset(start.run, start.index) == max(rows, 0)
    })
    and every id: Int {
      if before.is_deeper(id, start.run) { @total(id) == before.total(id) }
    }
}

proof fn lifting_knows_total(
  before: RowTree,
  tree: RowTree,
  start: Spot,
  rows: Int,
  spot: Spot,
  count: Int,
) {
  require before.can_lift(start, rows), tree.is_lifting(before, start, rows, spot, count)
  claim tree.total(spot.run) == before.due_total(spot.run) - if rows < 0 { 0 } else { count }
  claim tree.climbed(spot.run, spot.index) == before.climbed(spot.run, spot.index),
    tree.is_sound_but_row_counts()

  // This comes first, since it's slow to find among the facts below.
  ends_only_affect_row_counts(before, tree)
  deeper_ends_keep_climb(before, tree, spot.run, spot.run, spot.index)
  if rows < 0 {
    offset_lacks_debt(before, start, 0, spot.run, before.count(spot.run))
  } else {
    offset_lacks_debt(tree, spot, count, spot.run, before.count(spot.run))
  }
}

proof fn lifting_climbs(
  before: RowTree,
  earlier: RowTree,
  after: RowTree,
  start: Spot,
  rows: Int,
  spot: Spot,
  count: Int,
) {
  spec cell = before.holder_cell(spot.run)

  require before.can_lift(start, rows), earlier.is_lifting(before, start, rows, spot, count)
  require spot.run != top,
    not cell.is_match(),
    earlier.total(spot.run) == if rows < 0 { count } else { 0 }
  require after.is_linked(),
    after.keeps_tallies(earlier, nothing),
    after.has_added_rows(earlier, spot, if rows < 0 { -count } else { count })

  claim after.is_lifting(
    before,
    start,
    rows,
    before.run(spot.run).holder(),
    cell.weight_over(count),
  )
  claim not cell.is_group() or cell.is_open()

  // This comes first, since it's slow to find among the facts below.
  ends_only_affect_row_counts(before, earlier)
  run_leads_up(before, spot.run)
  cell_is_holder(before, before.up(spot.run), before.up_index(spot.run))
  step = if rows < 0 { -count } else { count }
  prove earlier.passed_up(spot.run, step)
    == if rows < 0 { -cell.weight_over(count) } else { cell.weight_over(count) }
  adding_moves_debt(before, earlier, after, start, rows, spot, step)
  prove after.keeps_tallies(before, nothing)
  prove after.keeps_ends_from(before, before.up(spot.run))
  prove every id: Int {
    if before.is_deeper(id, start.run) { after.total(id) == before.total(id) }
  }
}
