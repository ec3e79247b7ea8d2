// Splits runs that are full and merges groups that are nearly empty, so that a family's B-tree has
// few levels. None of this changes any node's row, or its index among its siblings.

part of row_tree

// Splits a gap's run if it's full, and returns where the gap is then.
fn RowTree.make_room(edit self, gap: Spot) -> Spot {
  if @runs[gap.run].count < max_cells { return gap }

  // A group's split adds a cell to its fork, so any full forks above it go first, from the top.
  while @is_in_full_fork(gap.run) {
    var group = gap.run
    while @is_in_full_fork(@runs[group].up) { group = @runs[group].up }
    _ = @split(@gap_after(group))
  }

  @split(gap)
}

fn RowTree.is_in_full_fork(self, run: RunId) -> Bool {
  @runs[run].kind is :group and @runs[@runs[run].up].count == max_cells
}

// Splits a full run that isn't in a full fork, and returns where a gap in it is then.
fn RowTree.split(edit self, gap: Spot) -> Spot {
  left = if @runs[gap.run].kind is :group { gap.run } else { @push_down(gap.run) }
  right = @new_run(Run { kind: :group })
  @put_cell(@gap_after(left), group_cell(right))

  // Children are most often added at the end, and then the left group would get no more.
  kept = if gap.index == max_cells { max_cells - min_cells } else { max_cells / 2 }
  for index in reverse kept..max_cells {
    @transfer(Spot { run: left, index }, Spot { run: right, index: 0 })
  }

  @recount_pair(left, right)
  if gap.index <= kept {
    Spot { run: left, index: gap.index }
  } else {
    Spot { run: right, index: gap.index - kept }
  }
}

// Restores the balance after a run has lost a cell.
fn RowTree.rebalance(edit self, start: RunId) {
  var id = start
  while @runs[id].kind is :group {
    if @runs[id].count >= min_cells { return }
    fork = @runs[id].up
    @merge_or_borrow(id)
    id = fork
  }

  if @runs[id].count == 1 and @is_fork(id) { @pull_up(id) }
}

// Gives all of a group's cells to its neighbor if they fit, and otherwise takes one from it.
fn RowTree.merge_or_borrow(edit self, id: RunId) {
  run = @runs[id]
  index = max(Int(run.index) - 1, 0)
  left = @cell(Spot { run: run.up, index }).id
  right = @cell(Spot { run: run.up, index: index + 1 }).id
  is_merge = @runs[left].count + @runs[right].count <= max_cells
  for _ in 0..if is_merge { run.count } else { 1 } {
    left_count: Size = @runs[left].count
    if is_merge == (id == left) {
      @transfer(Spot { run: left, index: left_count - 1 }, Spot { run: right, index: 0 })
    } else {
      @transfer(Spot { run: right, index: 0 }, Spot { run: left, index: left_count })
    }
  }

  @recount_pair(left, right)
  if is_merge {
    _ = @take_cell(run.holder())
    @free_run(id)
  }
}

fn group_cell(group: RunId) -> Cell { Cell { id: group, bits: group_flag | open_flag } }

fn RowTree.gap_after(self, group: RunId) -> Spot {
  Spot { run: @runs[group].up, index: Int(@runs[group].index) + 1 }
}

// Moves a cell and its rows to a neighboring group.
fn RowTree.transfer(edit self, from: Spot, to: Spot) {
  rows: Int = @span(from)
  @add_to_ends(from, @runs[from.run], -rows)
  @put_cell(to, @take_cell(from))
  @add_to_ends(to, @runs[to.run], rows)
}

// Mends the counts of two neighboring groups, after cells have moved between them.
fn RowTree.recount_pair(edit self, left: RunId, right: RunId) {
  holder = @runs[left].holder()
  first = @runs[holder.run].first()
  @ends[first + holder.index] = @rows_before(first, holder.index) + @rows_in(left)
  @recount_siblings(left)
  @recount_siblings(right)
}

fn RowTree.recount_siblings(edit self, run: RunId) {
  if not @is_fork(run) { return }
  @ends[@runs[run].first() + max_cells] = u32(@siblings_before(run, @runs[run].count))
}

// Moves all of a head's cells to a new group below it, and returns that group.
fn RowTree.push_down(edit self, head: RunId) -> RunId {
  before = @runs[head]
  group = @new_run(Run { kind: :group })
  @runs[head].count = 0
  @put_cell(Spot { run: head, index: 0 }, group_cell(group))
  @adopt_block(group, before)
  @ends[@runs[head].first()] = @rows_in(group)
  @recount_siblings(head)
  group
}

// Replaces a head's only group with that group's cells.
fn RowTree.pull_up(edit self, head: RunId) {
  group = @take_cell(Spot { run: head, index: 0 }).id
  @adopt_block(head, @runs[group])
  @free_run(group)
}

// Gives an empty run the block and the cells that another had.
fn RowTree.adopt_block(edit self, run: RunId, from: Run) {
  @runs[run].count = from.count
  @runs[run].set_first(from.first())
  @relink(Spot { run, index: 0 }, 0)
}
