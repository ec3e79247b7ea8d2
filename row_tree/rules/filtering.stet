// Why a filter reaches every cell, each before those below it, and finds the rows that differ.

part of row_tree

spec fn has_spot(spots: [Spot], id: Int, index: Int) -> Bool {
  any spot in spots { spot.run == id and spot.index == index }
}

spec fn RowTree.has_all_cells(self, spots: [Spot]) -> Bool {
  (every spot in spots { @holds(spot.run, spot.index) }) and every id: Int {
    every index in 0..@count(id) { has_spot(spots, id, index) }
  }
}

// Whether no cell comes after one in the run below it.
spec fn RowTree.goes_down(self, spots: [Spot]) -> Bool {
  every at, spot in spots {
    every later in at..spots.size {
      spot.run == top
        or spots[later].run != @up(spot.run)
        or spots[later].index != @up_index(spot.run)
    }
  }
}

// Whether a list has just the cells that a sweep has visited.
spec fn Progress.has_listed(self, spots: [Spot]) -> Bool {
  (every spot in spots { spot.index < @done(spot.run) }) and every id: Int {
    every index in 0..@done(id) { has_spot(spots, id, index) }
  }
}

proof fn visiting_lists_cell(
  progress: Progress,
  next: Progress,
  spot: Spot,
  slots: [Slot],
  spots: [Spot],
) {
  require progress.tree.is_sound(), progress.slot == root, progress.has_found(slots)
  require next.is_after(progress, spot), progress.has_listed(spots), progress.tree.goes_down(spots)
  claim next.has_listed(spots + [spot]), progress.tree.goes_down(spots + [spot])

  // The sweep only reaches a run through the cell above it, so that cell can't come later.
  prove progress.may_reach(spot.run), every other in spots { progress.may_reach(other.run) }
  prove has_spot(spots + [spot], spot.run, spot.index)
}

proof fn sweep_lists_all(progress: Progress, slots: [Slot], spots: [Spot]) {
  spec tree = progress.tree

  require progress.slot == root, progress.has_ended(slots), progress.has_listed(spots)

  claim tree.has_all_cells(spots), every slot: Slot { slots.has(slot) == tree.has(slot) }

  sweep_finds_branch(progress, slots)
  prove every node: Int {
    if tree.hierarchy.has(node) { tree.hierarchy.is_within(node, root) }
  } by {
    hierarchy.node_is_within_root(tree.hierarchy, node)
  }
}

// Whether nothing has changed but which nodes match, which the counts don't show yet.
spec fn RowTree.is_remarked(self, before: RowTree) -> Bool {
  @is_sound_but_row_counts()
    and @hierarchy.only_matches_differ(before.hierarchy)
    and @keeps_runs(before, nothing, nothing)
}

spec fn as_nodes(slots: [Slot]) -> [Int] { slots.map(slot => Int(slot)) }

// A node of a walk is kept just if it's the next of the kept ones.
proof fn kept_node_is_next(tree: Hierarchy, walk: [Int], row: Int) {
  spec passed = tree.kept_among(walk[..row]).size

  require 0 <= row < walk.size

  claim (tree.kept_among(walk).get(passed) == walk[row]) == tree.is_kept(walk[row])
  claim tree.kept_among(walk[..row + 1]).size == passed + Int(tree.is_kept(walk[row]))
}
