// Why the counts in the B-trees give the rows of the hierarchy's walk.

part of row_tree

spec fn RowTree.level(self, id: Int) -> Int { max(@hierarchy.level(@owner(id)), 0) }

// How many forks of its family are above a run.
spec fn RowTree.forks_above(self, id: Int) -> Int {
  max(@height(@head(@owner(id))) - @height(id), 0)
}

spec fn RowTree.is_deeper(self, id: Int, than: Int) -> Bool {
  @level(id) > @level(than)
    or (@level(id) == @level(than) and @forks_above(id) > @forks_above(than))
}

proof fn run_leads_up(tree: RowTree, id: Int) {
  spec up = tree.up(id)
  spec index = tree.up_index(id)
  spec owner = tree.owner(id)

  require tree.is_sound_in_links_only(), tree.is_used(id)

  claim id < 1 << 32, tree.run_is_owned(id), tree.run_is_nested(id)
  claim if id == top {
    owner == root and tree.run(id).kind is :open and tree.hierarchy.shows_children(root)
  }

  claim if id != top {
    tree.holds(up, index)
      and tree.is_used(up)
      and tree.is_deeper(id, up)
      and tree.below(tree.cell_at(up, index)) == id
  }

  claim if id != top {
    if tree.is_group(id) {
      tree.height(up) == tree.height(id) + 1
        and tree.id_at(up, index) == id
        and tree.owner(up) == owner
    } else {
      tree.height(up) == 0
        and tree.id_at(up, index) == owner
        and owner != root
        and tree.owner(up) == tree.hierarchy.parent(owner)
        and (tree.run(id).kind is :open) == tree.hierarchy.is_open(owner)
        and tree.hierarchy.is_visible(owner) == tree.hierarchy.shows_children(tree.owner(up))
    }
  }

  root_has_all_rows(tree.hierarchy)
  if id != top { run_has_holder(tree, RunId(id)) }
}

proof fn node_has_cell(tree: RowTree, slot: Int) {
  spec id = tree.node_run(slot)

  require tree.is_linked(),
    tree.nodes_are_in_order(),
    tree.hierarchy.has(slot),
    slot != root,
    not tree.loose_nodes.at(slot)

  claim tree.node_is_held(slot),
    tree.is_used(id),
    tree.owner(id) == tree.hierarchy.parent(slot),
    tree.owns_head(slot)
  claim tree.start(id) + tree.node_index(slot) == tree.hierarchy.index(slot)
}

// The rows of a family that come before a gap in one of its runs.
spec fn RowTree.rows_to(self, id: Int, index: Int) -> Int {
  @hierarchy.rows_under(@owner(id), @bound(id, index))
}

// The row that comes after a gap, if its family is visible.
spec fn RowTree.row_at(self, id: Int, index: Int) -> Int {
  @hierarchy.row(@owner(id)) + 1 + @rows_to(id, index)
}

proof fn offset_counts_rows(tree: RowTree, id: Int, index: Int) {
  require tree.is_sound_but_loose_or_unbalanced(),
    tree.is_sound_in_links_only(),
    tree.is_used(id),
    0 <= index <= tree.count(id)
  claim tree.offset(id, index) == tree.rows_to(id, index) - tree.rows_to(id, 0)

  offset_lacks_debt(tree, Spot { run: top, index: 0 }, 0, id, index)
}

// A cell's debt doesn't affect the cells before it, or the runs that are deeper.
proof fn offset_lacks_debt(tree: RowTree, spot: Spot, debt: Int, id: Int, index: Int) {
  require tree.is_sound_in_links_only(),
    tree.nodes_are_in_order(),
    tree.families_are_whole(),
    tree.only_owes(spot, debt)
  require tree.is_used(id),
    0 <= index <= tree.count(id),
    debt == 0 or not tree.is_deeper(spot.run, id)
  decreases (
    max(tree.hierarchy.level_limit - tree.hierarchy.level(tree.owner(id)), 0),
    max(tree.height(id), 0),
    index,
  )
  claim tree.offset(id, index) + (if id == spot.run and index > spot.index { debt } else { 0 })
    == tree.rows_to(id, index) - tree.rows_to(id, 0)

  if index > 0 {
    offset_lacks_debt(tree, spot, debt, id, index - 1)
    cell_is_holder(tree, id, index - 1)
    prove tree.owed(id, index - 1) == amount_at(spot, debt, id, index - 1),
      tree.displacement(id, index - 1) == 0
    item = tree.id_at(id, index - 1)
    below = tree.below(tree.cell_at(id, index - 1))
    if tree.height(id) == 0 { child_follows_parent(tree.hierarchy, item) }
    if below != nothing {
      run_leads_up(tree, below)
      offset_lacks_debt(tree, spot, debt, below, tree.count(below))
    }
  }
}

proof fn run_spans_range(tree: RowTree, id: Int) {
  require tree.is_linked(), tree.is_nested(), tree.families_are_whole(), tree.is_used(id)
  claim tree.bound(id, tree.count(id)) == tree.stop(id)
  claim tree.is_group(id)
    or (tree.start(id) == 0 and tree.stop(id) == tree.hierarchy.children(tree.owner(id)).size)
}

// A run starts at the row of the cell above it, or at the next if that's a node's.
proof fn run_starts_at_holder(tree: RowTree, id: Int) {
  require tree.is_sound_but_loose_or_unbalanced(), tree.is_sound_in_links_only(), tree.is_used(id)
  claim tree.row_at(id, 0)
    == if id == top {
      0
    } else {
      tree.row_at(tree.up(id), tree.up_index(id)) + Int(not tree.is_group(id))
    }

  run_leads_up(tree, id)
  root_has_all_rows(tree.hierarchy)
}

// The row that a climb from a cell adds up to, whether or not the counts are right.
spec fn RowTree.climbed(self, id: Int, index: Int) -> Int {
  decreases (@level(id), @forks_above(id))

  if id == top or not @is_deeper(id, @up(id)) { return @offset(id, index) }
  @offset(id, index) + Int(not @is_group(id)) + @climbed(@up(id), @up_index(id))
}

proof fn climbing_finds_row(tree: RowTree, id: Int, index: Int) {
  require tree.is_sound_but_loose_or_unbalanced(),
    tree.is_sound_in_links_only(),
    tree.holds(id, index)
  decreases (tree.level(id), tree.forks_above(id))
  claim tree.climbed(id, index) == tree.row_at(id, index)

  run_leads_up(tree, id)
  offset_counts_rows(tree, id, index)
  if id != top { climbing_finds_row(tree, tree.up(id), tree.up_index(id)) }
}

// A path labels each run that a climb has been through with the index of its cell there. This says
// that it's unbroken as far as `next`, and that the rows before its cells haven't changed.
spec fn RowTree.keeps_path(self, before: RowTree, path: Labels<Int>, next: Spot) -> Bool {
  every id: Int {
    if path.at(id) != nothing {
      @offset(id, path.at(id)) == before.offset(id, path.at(id))
        and before.holds(id, path.at(id))
        and (id == top
          or path.at(before.up(id)) == before.up_index(id)
          or (before.up(id) == next.run and before.up_index(id) == next.index))
    }
  }
}

proof fn path_keeps_climb(
  before: RowTree,
  after: RowTree,
  path: Labels<Int>,
  end: Spot,
  id: Int,
  index: Int,
) {
  require identical(after, RowTree { ..before, ends: after.ends }),
    after.keeps_path(before, path, end),
    path.at(end.run) == end.index
  require 0 <= id < 1 << 32, index >= 0, path.at(id) == index
  decreases (before.level(id), before.forks_above(id))
  claim after.climbed(id, index) == before.climbed(id, index)

  if id != top and before.is_deeper(id, before.up(id)) {
    path_keeps_climb(before, after, path, end, before.up(id), before.up_index(id))
  }
}

spec fn amount_at(spot: Spot, rows: Int, id: Int, index: Int) -> Int {
  if id == spot.run and index == spot.index { rows } else { 0 }
}

// Whether one cell owes this much more than it did, and the others owe the same.
spec fn RowTree.owes_more(self, before: RowTree, spot: Spot, rows: Int) -> Bool {
  every id: Int {
    every index in 0..@count(id) {
      @owed(id, index) == before.owed(id, index) + amount_at(spot, rows, id, index)
    }
  }
}

// Whether one cell has been given its rows, and the climb from it has left another short.
spec fn RowTree.has_moved_debt(
  self,
  before: RowTree,
  start: Spot,
  given: Int,
  spot: Spot,
  rows: Int,
) -> Bool {
  every id: Int {
    every index in 0..@count(id) {
      @owed(id, index)
        == before.owed(id, index)
          - amount_at(start, given, id, index)
          + amount_at(spot, rows, id, index)
    }
  }
}

spec fn RowTree.is_counted_above(self, run: Int) -> Bool {
  every id: Int {
    every index in 0..@count(id) {
      if @is_deeper(run, id) { @owed(id, index) == 0 }
    }
  }
}

// The cell that leads to a run.
spec fn RowTree.holder_cell(self, id: Int) -> Cell { @cell_at(@up(id), @up_index(id)) }

// How many more rows that cell should take up once the run has gained these.
spec fn RowTree.passed_up(self, id: Int, rows: Int) -> Int {
  if id == top { return 0 }
  @holder_cell(id).weight_over(@total(id) + rows) - @holder_cell(id).weight_over(@total(id))
}

// Whether one cell has gained these rows, and no other has changed.
spec fn RowTree.has_added_rows(self, before: RowTree, spot: Spot, rows: Int) -> Bool {
  identical(self, RowTree { ..before, ends: @ends })
    and @keeps_offsets(before, spot.run)
    and every index in 0..=before.count(spot.run) {
      @offset(spot.run, index)
        == before.offset(spot.run, index) + if index > spot.index { rows } else { 0 }
    }
}

// Giving a cell its rows leaves the cell above it short, and no other.
proof fn adding_shifts_owed(
  before: RowTree,
  after: RowTree,
  spot: Spot,
  rows: Int,
  id: Int,
  index: Int,
) {
  require before.is_sound_in_links_only(),
    before.holds(spot.run, spot.index),
    before.holds(id, index)
  require after.has_added_rows(before, spot, rows)
  claim after.owed(id, index)
    == before.owed(id, index)
      - amount_at(spot, rows, id, index)
      + amount_at(before.run(spot.run).holder(), before.passed_up(spot.run, rows), id, index)

  run_leads_up(before, spot.run)
  cell_is_holder(before, id, index)
  below = before.below(before.cell_at(id, index))
  prove before.weight(id, index) == before.cell_at(id, index).weight_over(before.total(below))
  prove after.weight(id, index) == before.cell_at(id, index).weight_over(after.total(below))
}

proof fn adding_moves_debt(
  before: RowTree,
  earlier: RowTree,
  after: RowTree,
  start: Spot,
  given: Int,
  spot: Spot,
  rows: Int,
) {
  spec holder = earlier.run(spot.run).holder()
  spec debt = earlier.passed_up(spot.run, rows)

  require earlier.is_sound_in_links_only(),
    earlier.has_moved_debt(before, start, given, spot, rows),
    earlier.holds(spot.run, spot.index)
  require after.has_added_rows(earlier, spot, rows)

  claim after.has_moved_debt(before, start, given, holder, debt)

  prove every id: Int {
    every index in 0..after.count(id) {
      after.owed(id, index)
        == before.owed(id, index)
          - amount_at(start, given, id, index)
          + amount_at(holder, debt, id, index)
    }
  } by {
    adding_shifts_owed(earlier, after, spot, rows, id, index)
  }
}

// Whether the cell above a run takes up rows both before and after the run gains these.
spec fn RowTree.keeps_holder(self, id: Int, rows: Int) -> Bool {
  id == top or @holder_cell(id).is_match() or (@total(id) > 0 and @total(id) + rows > 0)
}

proof fn offsets_rise(tree: RowTree, id: Int, from: Int, to: Int) {
  require 0 <= from <= to <= tree.count(id), every index in from..to { tree.owed(id, index) == 0 }
  decreases to
  claim tree.offset(id, from) <= tree.offset(id, to)

  if from < to { offsets_rise(tree, id, from, to - 1) }
}

// Then so does every cell above that, and the rows pass up unchanged as far as a collapsed node.
proof fn holder_passes_rows(tree: RowTree, start: Spot, id: Int, rows: Int) {
  require tree.is_sound_in_links_only(),
    tree.is_counted_above(start.run),
    tree.is_used(id),
    not tree.is_deeper(id, start.run)
  require tree.keeps_holder(id, rows), tree.total(id) + rows >= 0
  claim if id == top or tree.run(id).kind is :closed {
    tree.passed_up(id, rows) == 0
  } else {
    tree.passed_up(id, rows) == rows and tree.keeps_holder(tree.up(id), rows)
  }

  run_leads_up(tree, id)
  if id != top {
    cell_is_holder(tree, tree.up(id), tree.up_index(id))
    prove tree.is_deeper(start.run, tree.up(id)), tree.owed(tree.up(id), tree.up_index(id)) == 0
    offsets_rise(tree, tree.up(id), tree.up_index(id) + 1, tree.count(tree.up(id)))
  }
}

spec fn RowTree.only_flags_differ(
  self,
  before: RowTree,
  slot: Slot,
  is_open: Bool,
  is_match: Bool,
) -> Bool {
  @hierarchy.has_set_flags(before.hierarchy, slot, is_open, is_match)
    and identical(self, RowTree { ..before, cells: @cells, runs: @runs, hierarchy: @hierarchy })
}

// Whether just one node's cell, head and flags have changed, and agree.
spec fn RowTree.has_set_flags(
  self,
  before: RowTree,
  slot: Slot,
  is_open: Bool,
  is_match: Bool,
) -> Bool {
  @only_flags_differ(before, slot, is_open, is_match)
    and @runs.size == before.runs.size
    and (every id: Int {
      @run(id)
        == if id >= 0 and id == before.head(slot) {
          Run { ..before.run(id), kind: if is_open { :open } else { :closed } }
        } else {
          before.run(id)
        }
    })
    and every id: Int {
      every index in 0..before.count(id) {
        cell = @cell_at(id, index)
        was = before.cell_at(id, index)
        if id == before.node_run(slot) and index == before.node_index(slot) {
          cell.id == was.id
            and not cell.is_group()
            and cell.is_open() == is_open
            and cell.is_match() == is_match
            and cell.is_reused() == was.is_reused()
            and cell.shortcut() == was.shortcut()
        } else {
          cell == was
        }
      }
    }
}

proof fn setting_flags_keeps_links(
  before: RowTree,
  after: RowTree,
  slot: Slot,
  is_open: Bool,
  is_match: Bool,
) {
  require before.is_sound_but_row_counts(), before.hierarchy.has(slot), slot != root
  require after.is_stored(), after.has_set_flags(before, slot, is_open, is_match)
  claim after.is_linked(), after.keeps_runs(before, nothing, nothing)

  node_has_cell(before, slot)
  prove before.spare_runs_are_sound()
  prove after.keeps_counts(before, nothing), after.keeps_firsts(before, nothing)
  prove every id: Int {
    after.up(id) == before.up(id)
      and after.up_index(id) == before.up_index(id)
      and after.is_group(id) == before.is_group(id)
  }

  prove after.keeps_runs(before, nothing, nothing)
  prove after.has_owners()
  prove every id: Int {
    every index in 0..after.count(id) { after.cell_is_linked(id, index) }
  } by {
    cell_is_holder(before, id, index)
  }

  prove after.nodes_are_held()
}

proof fn ends_only_affect_row_counts(before: RowTree, after: RowTree) {
  require before.is_sound_but_row_counts(), identical(after, RowTree { ..before, ends: after.ends })
  require after.is_linked(), after.keeps_tallies(before, nothing)
  claim after.is_sound_but_row_counts()
}

proof fn setting_flags_leaves_debt(
  before: RowTree,
  after: RowTree,
  slot: Slot,
  spot: Spot,
  is_open: Bool,
  is_match: Bool,
) {
  require before.is_sound_but_row_counts(), before.hierarchy.has(slot), slot != root
  require spot.run == before.node_run(slot), spot.index == before.node_index(slot)
  require after.only_flags_differ(before, slot, is_open, is_match)
  require after.is_linked(), after.keeps_runs(before, nothing, nothing)
  claim after.is_sound_but_row_counts()
  claim after.owes_more(before, spot, after.node_weight(slot) - before.node_weight(slot))

  node_has_cell(before, slot)
  hierarchy.setting_keeps_tree(before.hierarchy, after.hierarchy, slot, is_open, is_match)
  prove every id: Int { after.total(id) == before.total(id) }
  prove after.runs_are_nested()
  prove after.groups_are_adjacent()
  prove after.nodes_are_in_order()
}

// A node's cell gives the rows of its branch, and where they start.
proof fn cell_gives_rows(tree: RowTree, slot: Int) {
  spec id = tree.node_run(slot)
  spec index = tree.node_index(slot)

  require tree.is_sound(), tree.hierarchy.has(slot), slot != root

  claim tree.row_at(id, index) == tree.hierarchy.row(slot),
    tree.climbed(id, index) == tree.hierarchy.row(slot)
  claim tree.hierarchy.shows_children(tree.owner(id)) == tree.hierarchy.is_visible(slot)
  claim tree.total(tree.head(slot)) == tree.hierarchy.rows_inside(slot)
  claim (tree.head(slot) == nothing) == (tree.hierarchy.children(slot).size == 0)
  claim tree.offset(id, index + 1) - tree.offset(id, index) == tree.hierarchy.span(slot)

  node_has_cell(tree, slot)
  cell_has_count_and_order(tree, id, index)
  climbing_finds_row(tree, id, index)
  head = tree.head(slot)
  if head != nothing {
    offset_counts_rows(tree, head, tree.count(head))
    run_spans_range(tree, head)
    cell_has_nodes(tree, head, 0)
    bounds_rise(tree, head, 1, tree.count(head))
  }
}

// One step of a climb.
proof fn cell_leads_up(tree: RowTree, id: Int, index: Int) {
  spec up = tree.up(id)
  spec above = tree.row_at(up, tree.up_index(id))

  require tree.is_sound(), tree.holds(id, index)

  claim tree.is_used(id)
  claim if id == top {
    tree.row_at(id, index) == tree.offset(id, index)
      and tree.hierarchy.shows_children(tree.owner(id))
      and tree.run(id).kind is :open
  } else {
    tree.holds(up, tree.up_index(id))
      and tree.row_at(id, index) == above + Int(not tree.is_group(id)) + tree.offset(id, index)
      and (tree.is_group(id) or above == tree.hierarchy.row(tree.owner(id)))
      and tree.hierarchy.shows_children(tree.owner(id))
        == (tree.run(id).kind is not :closed and tree.hierarchy.shows_children(tree.owner(up)))
  }

  run_leads_up(tree, id)
  offset_counts_rows(tree, id, index)
  run_starts_at_holder(tree, id)
}

proof fn opening_adds_range(less: Hierarchy, more: Hierarchy, slot: Int, range: RowRange?) {
  require more.is_tree(),
    more.has(slot),
    slot != root,
    less.has_same_shape(more),
    not less.is_open(slot),
    covers_inside(range, more, slot)
  require every other: Int {
    more.is_within(other, slot) or less.is_open(other) == more.is_open(other)
  }

  claim walk_without(more, range) == less.walk()

  hierarchy.collapsing_removes_rows(less, more, slot)
}

proof fn revealing_adds_range(before: Hierarchy, after: Hierarchy, slot: Slot, range: RowRange?) {
  require before.is_tree(),
    after.is_tree(),
    before.has(slot),
    slot != root,
    after.has_same_shape(before)
  require every node: Int {
    after.is_open(node) == (before.is_open(node) or before.is_ancestor(node, slot))
  }

  require if before.is_visible(slot) {
    range is none and identical(after, before)
  } else {
    covers_inside(range, after, before.stand_in(slot))
  }

  claim after.is_visible(slot), walk_without(after, range) == before.walk()

  hierarchy.stand_in_is_outermost(before, slot)
  hierarchy.stand_in_is_outermost(after, slot)
  prove every node: Int {
    if before.is_ancestor(node, slot) and not before.is_open(node) {
      before.is_within(node, before.stand_in(slot))
    }
  } by {
    hierarchy.stand_in_has_collapsed(before, slot, node)
  }

  if not before.is_visible(slot) {
    opening_adds_range(before, after, before.stand_in(slot), range)
  }
}

proof fn state_keeps_climb(before: RowTree, after: RowTree, id: Int, index: Int) {
  require after.keeps_runs(before, nothing, nothing),
    after.keeps_ups(before),
    before.is_sound_in_links_only(),
    after.is_sound_in_links_only(),
    before.holds(id, index)
  decreases (before.level(id), before.forks_above(id))
  claim after.climbed(id, index) == before.climbed(id, index)

  run_leads_up(before, id)
  run_leads_up(after, id)
  if id != top {
    state_keeps_climb(before, after, before.up(id), before.up_index(id))
  }
}
