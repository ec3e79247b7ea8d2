// Why a filter reaches every cell, each before those below it, and finds the rows that differ.

part of row_tree

spec fn has_spot(spots: [Spot], id: Int, index: Int) -> Bool {
  any spot in spots { spot.run == id and spot.index == index }
}

spec fn RowTree.has_all_cells(self, spots: [Spot]) -> Bool {
  (every spot in spots { @holds(spot.run, spot.index) }) and every id: Int {
    every index in 0..@count(id) { has_spot(spots, id, index) }
  }
}

// Whether no cell comes after one in the run below it.
spec fn RowTree.goes_down(self, spots: [Spot]) -> Bool {
  every at, spot in spots {
    every later in at..spots.size {
      spot.run == top
        or spots[later].run != @up(spot.run)
        or spots[later].index != @up_index(spot.run)
    }
  }
}

// Whether a list has just the cells that a sweep has visited.
spec fn Sweep.has_listed(self, spots: [Spot]) -> Bool {
  (every spot in spots { spot.index < @done(spot.run) }) and every id: Int {
    every index in 0..@done(id) { has_spot(spots, id, index) }
  }
}

proof fn visiting_lists_cell(sweep: Sweep, next: Sweep, spot: Spot, slots: [Slot], spots: [Spot]) {
  require sweep.tree.is_sound(),
    sweep.slot == root,
    sweep.has_found(slots),
    identical(next, sweep.after(spot))
  require sweep.tree.holds(spot.run, spot.index), sweep.done(spot.run) == spot.index
  require sweep.has_listed(spots), sweep.tree.goes_down(spots)
  claim next.has_listed(spots + [spot]), sweep.tree.goes_down(spots + [spot])

  cell = sweep.tree.cell_at(spot.run, spot.index)
  visiting_advances_sweep(
    sweep,
    next,
    spot,
    slots,
    if cell.is_group() { slots } else { slots + [cell.id] },
  )
  prove sweep.may_reach(spot.run), every other in spots { sweep.may_reach(other.run) }
  prove has_spot(spots + [spot], spot.run, spot.index)
}

proof fn sweep_finishes_tree(sweep: Sweep, slots: [Slot], id: Int) {
  require sweep.tree.is_sound(),
    sweep.slot == root,
    sweep.has_found(slots),
    sweep.has_stack([]),
    sweep.tree.is_used(id)
  decreases (sweep.tree.level(id), sweep.tree.forks_above(id))
  claim sweep.done(id) == sweep.tree.count(id)

  run_leads_up(sweep.tree, id)
  if id != top { sweep_finishes_tree(sweep, slots, sweep.tree.up(id)) }
}

proof fn sweep_lists_all_cells(sweep: Sweep, slots: [Slot], spots: [Spot]) {
  require sweep.tree.is_sound(),
    sweep.slot == root,
    sweep.has_found(slots),
    sweep.has_stack([]),
    sweep.has_listed(spots)
  claim sweep.tree.has_all_cells(spots)

  prove every id: Int {
    every index in 0..sweep.tree.count(id) { has_spot(spots, id, index) }
  } by {
    sweep_finishes_tree(sweep, slots, id)
  }
}

// Whether nothing has changed but which nodes match, which the counts don't show yet.
spec fn RowTree.is_remarked(self, before: RowTree) -> Bool {
  @is_sound_but_row_counts()
    and @hierarchy.only_matches_differ(before.hierarchy)
    and @keeps_runs(before, nothing, nothing)
}

spec fn as_nodes(slots: [Slot]) -> [Int] { slots.map(slot => Int(slot)) }

// A node of a walk is kept just if it's the next of the kept ones.
proof fn kept_node_is_next(tree: Hierarchy, walk: [Int], row: Int) {
  spec passed = tree.kept_among(walk[..row]).size

  require 0 <= row < walk.size

  claim (tree.kept_among(walk).get(passed) == walk[row]) == tree.is_kept(walk[row])
  claim tree.kept_among(walk[..row + 1]).size == passed + Int(tree.is_kept(walk[row]))
}
