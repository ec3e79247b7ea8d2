// Splits runs that are full and merges groups that are nearly empty, so that a family's B-tree has
// few levels. None of this changes any node's row, or its index among its siblings.

part of row_tree

// Splits a gap's run if it's full, and returns where the gap is then.
fn RowTree.make_room(edit self, gap: Spot) -> Spot {
  spec before = old self
  proved require @is_sound_but_loose_or_unbalanced(),
    @is_balanced(),
    @is_editable(gap.run),
    @height(gap.run) == 0,
    gap.index <= @count(gap.run)
  claim @is_sound_but_loose_or_unbalanced(),
    @is_balanced(),
    @keeps_loose_nodes(before),
    @has_room_at(result, before, gap)

  if @runs[gap.run].count < max_cells { return gap }

  // A group's split adds a cell to its fork, so any full forks above it go first, from the top.
  while @is_in_full_fork(gap.run) {
    invariant @is_sound_but_loose_or_unbalanced(),
      @is_balanced(),
      @keeps_loose_nodes(before),
      @keeps_size(before, gap.run)

    var group = gap.run
    while @is_in_full_fork(@runs[group].up) {
      invariant @is_editable(group), @is_group(group), @count(@up(group)) == max_cells

      proof group_has_fork(self, group)
      group = @runs[group].up
    }

    proof group_has_fork(self, group)
    _ = @split(@gap_after(group))
  }

  @split(gap)
}

fn RowTree.is_in_full_fork(self, run: RunId) -> Bool {
  @runs[run].kind is :group and @runs[@runs[run].up].count == max_cells
}

// Splits a full run that isn't in a full fork, and returns where a gap in it is then.
fn RowTree.split(edit self, gap: Spot) -> Spot {
  spec before = old self
  proved require @is_sound_but_loose_or_unbalanced(),
    @is_balanced(),
    @is_editable(gap.run),
    gap.index <= max_cells,
    @count(gap.run) == max_cells
  proved require not @is_group(gap.run) or @count(@up(gap.run)) < max_cells
  claim @is_sound_but_loose_or_unbalanced(),
    @is_balanced(),
    @keeps_loose_nodes(before),
    @keeps_lower_runs(before, before.height(gap.run))
  claim if before.height(gap.run) == 0 { @has_room_at(result, before, gap) }

  left = if @runs[gap.run].kind is :group { gap.run } else { @push_down(gap.run) }
  right = @add_group_after(left)

  // Children are most often added at the end, and then the left group would get no more.
  left_count = if gap.index == max_cells { max_cells - min_cells } else { max_cells / 2 }
  @share(left, right, left_count)
  if gap.index <= left_count {
    Spot { run: left, index: gap.index }
  } else {
    Spot { run: right, index: gap.index - left_count }
  }
}

// Restores the balance after a run has lost a cell.
fn RowTree.rebalance(edit self, start: RunId) {
  proved require @is_sound_but_loose_or_unbalanced(),
    @is_editable(start),
    @is_nearly_balanced(start)
  claim @is_sound_but_loose_or_unbalanced(), @is_balanced(), @keeps_loose_nodes(old self)

  var id = start
  while @runs[id].kind is :group {
    invariant @is_sound_but_loose_or_unbalanced(),
      @is_editable(id),
      @is_nearly_balanced(id),
      @keeps_loose_nodes(old self)

    if @runs[id].count >= min_cells { return }
    fork = @runs[id].up
    @merge_or_borrow(id)
    id = fork
  }

  if @runs[id].count == 1 and @is_fork(id) { @pull_up(id) }
}

// Gives all of a group's cells to its neighbor if they fit, and otherwise takes one from it.
fn RowTree.merge_or_borrow(edit self, id: RunId) {
  spec fork = (old self).up(id)
  proved require @is_sound_but_loose_or_unbalanced(),
    @is_editable(id),
    @is_nearly_balanced(id),
    @is_group(id),
    @count(id) < min_cells
  claim @is_sound_but_loose_or_unbalanced(),
    @is_editable(fork),
    @is_nearly_balanced(fork),
    @keeps_loose_nodes(old self)

  proof group_has_fork(self, id)
  prove @is_settled(fork)
  run = @runs[id]
  index = max(Int(run.index) - 1, 0)
  left = @cell(Spot { run: run.up, index }).id
  right = @cell(Spot { run: run.up, index: index + 1 }).id
  prove @item_leads_back(fork, index), @item_leads_back(fork, index + 1)
  prove (id == left and @count(right) >= min_cells) or (id == right and @count(left) >= min_cells)
  count = Int(@runs[left].count) + @runs[right].count
  new_count = if count <= max_cells { 0 } else { min_cells }
  @share(left, right, if id == left { new_count } else { count - new_count })
  if new_count == 0 { @remove_group(id) }
}

// Moves cells between two neighboring groups, until the left one has this many.
fn RowTree.share(edit self, left: RunId, right: RunId, left_count: Size) {
  spec before = old self
  spec count = before.count(left) + before.count(right)
  proved require @is_sound_but_loose_or_unbalanced(),
    @are_neighbors(left, right),
    @is_settled_except(left, right)
  proved require left_count <= max_cells, 0 <= count - left_count <= max_cells
  claim @is_sound_but_loose_or_unbalanced(),
    @only_shares(before, left, right),
    @count(left) == left_count,
    @is_tallied(left),
    @is_tallied(right)
  claim @is_settled_except(left, right), @start(right) == @stop(left)

  while @runs[left].count != left_count {
    invariant @is_sound_but_loose_or_unbalanced(), @only_shares(before, left, right)

    @transfer(left, right, @runs[left].count > left_count)
  }

  proof {
    group_has_fork(self, left)
    group_has_fork(self, right)
  }

  proof neighbors_touch(self, left, right)
  @recount_siblings(left)
  @recount_siblings(right)
}

// Moves a cell and its rows across the boundary between two neighboring groups.
fn RowTree.transfer(edit self, left: RunId, right: RunId, is_rightward: Bool) {
  spec before = old self
  spec step = if is_rightward { -1 } else { 1 }
  proved require @is_sound_but_loose_or_unbalanced(),
    @are_neighbors(left, right),
    0 <= @count(left) + step <= max_cells,
    0 <= @count(right) - step <= max_cells
  claim @is_sound_but_loose_or_unbalanced(),
    @only_shares(before, left, right),
    @count(left) == before.count(left) + step

  proof {
    group_has_fork(self, left)
    group_has_fork(self, right)
  }

  end = Spot { run: left, index: @runs[left].count - Int(is_rightward) }
  start = Spot { run: right, index: 0 }
  (from, to) = if is_rightward { (end, start) } else { (start, end) }
  rows: Int = @span(from)
  cell = @take_with_rows(from, rows)
  spec between = self
  prove @id_at(before.up(left), before.up_index(to.run)) == to.run
  proof cell_is_holder(self, before.up(left), before.up_index(to.run))
  @put_with_rows(to, cell, rows)
  spec boundary = if is_rightward { before.bound(left, end.index) } else { before.bound(right, 1) }
  @stops = proof_only(@stops.set(left, boundary))
  @starts = proof_only(@starts.set(right, boundary))
  proof transfer_keeps_families(Transfer { before, between, after: self, left, right, from, to })
}

// Takes a cell out of a group, and its rows out of that group's own cell.
inline fn RowTree.take_with_rows(edit self, from: Spot, rows: Int) -> Cell {
  spec before = old self
  proved require @is_linked(),
    @heads_are_filled(nothing),
    @is_attached(from.run),
    @is_group(from.run),
    @holds(from.run, from.index)
  proved require rows == @offset(from.run, from.index + 1) - @offset(from.run, from.index)
  claim @is_linked(), @keeps_loose(before, result, true), @has_spliced(before, from, -1, -rows)
  claim result.id == before.id_at(from.run, from.index),
    @is_true(result),
    @fits(result, from.run),
    not result.is_last()

  proof {
    group_has_fork(self, from.run)
    cell_is_holder(self, from.run, from.index)
  }

  @add_to_cell(@runs[from.run].holder(), -rows)
  @add_to_cell(from, -rows)
  @take_cell(from)
}

inline fn RowTree.put_with_rows(edit self, to: Spot, cell: Cell, rows: Int) {
  spec before = old self
  proved require @is_linked(),
    @heads_are_filled(nothing),
    @is_attached(to.run),
    @is_group(to.run),
    to.index <= @count(to.run) < max_cells
  proved require @is_true(cell), @fits(cell, to.run), @is_loose(cell), not cell.is_last()
  claim @is_linked(),
    @keeps_loose(before, cell, false),
    @has_spliced(before, to, 1, rows),
    @id_at(to.run, to.index) == cell.id

  proof group_has_fork(self, to.run)
  @add_to_cell(@runs[to.run].holder(), rows)
  @put_cell(to, cell)
  prove @keeps_items(before, to.run), @keeps_counts(before, to.run)
  @add_to_cell(to, rows)
}

fn RowTree.recount_siblings(edit self, run: RunId) {
  spec before = old self
  proved require @is_sound_but_loose_or_unbalanced(),
    every id: Int {
      if @height(id) < @height(run) { @is_settled(id) }
    }

  claim @is_sound_but_loose_or_unbalanced(),
    @is_tallied(run),
    every id: Int { id == run or @is_tallied(id) == before.is_tallied(id) }

  if @is_fork(run) { @set_tally(run, @siblings_before(run, @runs[run].count)) }
}

fn RowTree.group_cell(self, group: RunId) -> Cell {
  claim result.id == group,
    result.is_group(),
    result.is_open(),
    not result.is_match(),
    not result.is_last(),
    result.shortcut() == min(@first(group), far)

  var cell = Cell { id: group, bits: group_flag | open_flag }
  cell.set_shortcut(@runs[group].first())
  cell
}

fn RowTree.gap_after(self, group: RunId) -> Spot {
  Spot { run: @runs[group].up, index: Int(@runs[group].index) + 1 }
}

// Adds an empty group to a fork that has room for it.
fn RowTree.add_group_after(edit self, left: RunId) -> RunId {
  spec before = old self
  proved require @is_sound_but_loose_or_unbalanced(),
    @is_editable(left),
    @is_group(left),
    @count(@up(left)) < max_cells,
    @is_nearly_balanced(@up(left))
  claim @is_sound_but_loose_or_unbalanced(),
    @are_neighbors(left, result),
    @is_settled_except(result, result),
    @count(result) == 0
  claim @keeps_loose_nodes(before),
    @keeps_lower_runs(before, before.height(left) + 1),
    @height(result) == @height(left),
    @owner(result) == @owner(left)

  proof group_has_fork(self, left)
  gap = @gap_after(left)
  right = @new_group(proof_only(Role { ..@role(left), start: @stop(left) }))
  spec made = self
  prove @took_over(before, gap.run, gap.run)
  @put_cell(gap, @group_cell(right))
  prove @item_leads_back(gap.run, gap.index - 1), @item_leads_back(gap.run, gap.index)
  prove @keeps_runs(before, gap.run, right)
  proof empty_group_keeps_families(before, self, gap, right)
  right
}

// Takes an empty group out of its fork.
fn RowTree.remove_group(edit self, group: RunId) {
  spec before = old self
  spec fork = before.up(group)
  proved require @is_sound_but_loose_or_unbalanced(),
    @is_editable(group),
    @is_group(group),
    @count(group) == 0,
    @is_settled_except(group, group)
  claim @is_sound_but_loose_or_unbalanced(),
    @is_editable(fork),
    @is_nearly_balanced(fork),
    @keeps_loose_nodes(before)

  proof {
    group_has_fork(self, group)
    run_has_holder(self, group)
  }

  spot = @runs[group].holder()
  prove @is_settled(fork), @owed(fork, spot.index) == 0, @run_is_nested(group)
  _ = @take_cell(spot)
  spec taken = self
  prove @keeps_runs(before, fork, group)
  @free_group(group)
  prove @took_over(taken, fork, fork)
  prove before.keeps_runs(self, fork, group)
  proof empty_group_keeps_families(self, before, spot, group)
}

// Moves all of a head's cells to a new group below it, and returns that group.
fn RowTree.push_down(edit self, head: RunId) -> RunId {
  spec before = old self
  proved require @is_sound_but_loose_or_unbalanced(),
    @is_balanced(),
    @is_editable(head),
    not @is_group(head),
    @count(head) == max_cells
  claim @is_sound_but_loose_or_unbalanced(),
    @is_nearly_balanced(head),
    @count(head) == 1,
    @keeps_loose_nodes(before),
    @keeps_lower_runs(before, before.height(head))
  claim @is_used(result),
    @is_group(result),
    @up(result) == head,
    @count(result) == max_cells,
    @role(result) == before.role(head)

  prove @run_is_owned(head), @is_settled(head)
  group = @new_group(proof_only(Role { ..@role(head), height: @height(head) + 1 }))
  @hand_over(head, group)
  prove @keeps_runs(before, head, group), @took_over(before, group, head)
  @put_cell(Spot { run: head, index: 0 }, @group_cell(group))
  prove @keeps_runs(before, head, group), @took_over(before, group, head)
  @add_to_cell(Spot { run: head, index: 0 }, @rows_in(group))
  prove @keeps_runs(before, head, group), @took_over(before, group, head), @item_leads_back(head, 0)
  proof only_group_keeps_families(before, self, head, group)
  prove @is_settled_except(head, head)
  @recount_siblings(head)
  group
}

// Replaces a head's only group with that group's cells.
fn RowTree.pull_up(edit self, head: RunId) {
  spec before = old self
  proved require @is_sound_but_loose_or_unbalanced(),
    @is_settled_except(head, head),
    @is_editable(head),
    not @is_group(head),
    @count(head) == 1,
    @height(head) > 0
  claim @is_sound_but_loose_or_unbalanced(), @is_balanced(), @keeps_loose_nodes(before)

  proof {
    cell_is_holder(self, head, 0)
    cell_has_count_and_order(self, head, 0)
  }

  prove @is_settled(@id_at(head, 0)), @run_is_nested(head)
  group = @take_cell(Spot { run: head, index: 0 }).id
  prove @keeps_runs(before, head, group), @took_over(before, group, group)
  @hand_over(group, head)
  spec handed = self
  prove @keeps_runs(before, head, group), @took_over(before, head, group)
  @free_group(group)
  prove @took_over(handed, head, head)
  prove @keeps_runs(before, head, group), @took_over(before, head, group)
  prove before.keeps_runs(self, head, group), before.took_over(self, group, head)
  proof only_group_keeps_families(self, before, head, group)
}
