// Lays the runs and their blocks out again in top-down order, once enough of them have strayed from
// it. A path through a small branch then stays within a few cache lines, however the outline was
// built.

part of row_tree

// A block that's this close to the cell above it is probably loaded along with that cell.
fn is_near(first: Size, holder: Size) -> Bool { (first - holder).abs() <= 128 }

// Counts a run as a stray if its new block is the first that's far from the cell above it.
fn RowTree.note_new_block(edit self, before: Run, first: Size) {
  holder = @position(before.holder())
  was_near = before.count == 0 or is_near(before.first(), holder)
  @strays += Int(was_near and not is_near(first, holder))
}

// Packing takes time for each run and each slot, so it waits for a number of strays that's in
// proportion, and adds only a constant to the average edit. Each stray pays for packing this many
// runs, or this many slots.
const runs_per_stray = 12
const slots_per_stray = 96

// It waits for this many more at any size, since a small outline stays in the cache anyway.
const min_strays = 1024

// Packing follows the shortcuts, so it's skipped if the pool has outgrown those.
fn RowTree.pack_if_scattered(edit self) {
  proved require @is_sound()
  claim @is_sound()

  max_strays = @runs.size / runs_per_stray + @homes.size / slots_per_stray + min_strays
  if @strays > max_strays and @cells.size < far { @pack() }
}

// A cell that has been packed, and leads to a run that hasn't.
type Unpacked { holder: Spot, at: Int }

// The cells as they were before packing. The ids borrow the memory of the ends, which halves what
// packing adds to the peak.
type OldCells { ids: List<u32>, bits: List<u32> }

fn OldCells.cell(self, at: Int) -> Cell { Cell { id: @ids[at], bits: @bits[at] } }

// Only the cells are copied. They say all that's needed to make the runs, homes and ends again in
// the memory that those already have.
fn RowTree.pack(edit self) {
  spec was = old self
  proved require @is_sound(), @cells.size < far
  claim @is_sound(), identical(@hierarchy, was.hierarchy), identical(@reused, was.reused)

  if @runs[top].count == 0 { return }
  var copying: ProofOnly<Copying> = proof_only(
    Copying {
      tree: self,
      sources: Labels<Int>.all(top),
      targets: Labels<Int>.all(nothing).set(top, top),
    }
  )
  top_first = @runs[top].first()
  before = @take_cells()
  var pending = List<Unpacked>()
  @pack_run(Run { kind: :open }, before, top_first, edit pending, copying)
  while not pending.is_empty() {
    invariant identical(copying.tree, was),
      copying.pairs(@runs.size),
      @is_copied(copying),
      @are_pending(copying, pending),
      @head(root) == top

    (run, old_first) = @next_to_pack(edit pending, edit copying)
    @pack_run(run, before, old_first, edit pending, copying)
  }

  spec copied = self
  @ends = take before.ids
  @ends.clear()
  @ends.grow_by(@cells.size + max_cells, 0)
  prove copied.is_whole_copy(copying)
  proof whole_copy_is_packed(self, copying)
  @count_packed_runs()
}

// Empties the pool and the list of runs, and returns the cells that they had.
inline fn RowTree.take_cells(edit self) -> OldCells {
  proved require @pool_is_sound()
  claim result.are_of(old self), @is_laid_out(), @runs.is_empty(), @spare_runs.is_empty()
  claim every class in 0..class_count { @spare_blocks[class] == 0 }
  claim every id: Int { @spare_indexes.at(id) == nothing }

  var ids = @ends.take()
  for at, cell in @cells { ids[at] = cell.id }

  before = OldCells { ids, bits: @cells.map(cell => cell.bits) }
  @cells.truncate(1)
  @runs.clear()
  @spare_runs.clear()
  @spare_blocks.fill(0)
  @strays = 0
  @classes = proof_only(Numbers.all(0))
  @users = proof_only(Users.all(:nobody))
  @spare_indexes = proof_only(Numbers.all(nothing))
  before
}

// Pops a cell, and makes it lead to the next run to be packed. Returns that run, and where its
// cells were.
inline fn RowTree.next_to_pack(
  edit self,
  edit pending: List<Unpacked>,
  edit copying: ProofOnly<Copying>,
) -> (Run, Size) {
  spec was = (old copying).tree
  proved require was.is_linked(),
    was.cells.size < far,
    copying.pairs(@runs.size),
    @is_copied(copying),
    @are_pending(copying, pending),
    @head(root) == top
  claim identical(copying.tree, was),
    copying.pairs(@runs.size + 1),
    @is_copied(copying),
    @are_pending(copying, pending),
    @head(root) == top
  claim copying.is_copy_of(result.0, @runs.size),
    result.1 == was.first(copying.source(@runs.size)),
    copying.source(@runs.size) != top

  Unpacked { holder, at } = pending.pop() else panic("a cell is pending")
  prove @run_is_copied(copying, holder.run), @cell_is_copied(copying, holder.run, holder.index)
  proof {
    cell_is_holder(was, copying.source(holder.run), holder.index)
    shortcut_is_near(was, copying.source(holder.run), holder.index)
  }

  id = RunId(@runs.size)
  cell = @cells[at]
  @redirect(proof_only(holder), at, id)
  spec earlier = copying
  copying = proof_only(copying.with_pair(id, holder))
  proof redirecting_keeps_copy(old self, self, earlier, copying, id, holder)
  prove copying.source(id) == earlier.below(holder.run, holder.index),
    copying.source(holder.run) == earlier.source(holder.run)

  (Run { up: holder.run, index: u8(holder.index), kind: cell.kind_below() }, cell.shortcut())
}

inline fn RowTree.redirect(edit self, holder: ProofOnly<Spot>, at: Int, id: RunId) {
  proved require at == @first(holder.run) + holder.index, id == @runs.size
  claim @has_redirected(old self, holder)

  var cell = @cells[at]
  cell.set_shortcut(@cells.size)
  if cell.is_group() { cell.id = id } else { @set_home(cell.id, Spot { run: id, index: at_head }) }
  @cells[at] = cell
}

// Adds a run, with a copy of the cells that it had at `old_first`.
inline fn RowTree.pack_run(
  edit self,
  run: Run,
  before: OldCells,
  old_first: Size,
  edit pending: List<Unpacked>,
  copying: ProofOnly<Copying>,
) {
  spec was = copying.tree
  spec from = copying.source((old @runs).size)
  proved require was.is_sound(),
    before.are_of(was),
    copying.pairs(@runs.size + 1),
    @is_copied(copying),
    @are_pending(copying, pending),
    @head(root) == top
  proved require copying.is_copy_of(run, @runs.size),
    old_first == was.first(from),
    was.count(from) > 0
  claim @runs.size == (old @runs).size + 1,
    @is_copied(copying),
    @are_pending(copying, pending),
    @head(root) == top

  id = RunId(@runs.size)
  first = @cells.size
  count = @append_run(run, before, old_first, copying)
  spec appended = self

  for index in reverse 0..count {
    invariant @has_housed(appended, was, from, id, index),
      has_no_repeats(pending),
      (old pending).is_prefix_of(pending)
    invariant every item in pending {
      appended.is_pending(copying, item) and (item.holder.run < id or item.holder.index >= index)
    }

    invariant every done in index..count {
      if copying.awaits(id, done) { lists(pending, id, done) }
    }

    cell = before.cell(old_first + index)
    proof {
      cell_is_holder(was, from, index)
      shortcut_shows_cells_below(was, from, index)
    }

    prove cell == was.cell_at(from, index), cell.has_cells_below() == copying.awaits(id, index)
    spot = Spot { run: id, index }
    if not cell.is_group() { @set_home(cell.id, spot) }
    before.ids.prefetch(cell.shortcut())
    before.bits.prefetch(cell.shortcut())
    push_if(cell.has_cells_below(), edit pending, Unpacked { holder: spot, at: first + index })
  }

  proof appending_keeps_copy(old self, self, copying)
  prove every other: Int {
    every index in 0..@count(other) {
      if copying.awaits(other, index) { lists(pending, other, index) }
    }
  } by {
    prove other == id or lists(old pending, other, index)
  }
}

// Adds the run and its block, and returns how many cells it has.
inline fn RowTree.append_run(
  edit self,
  take run: Run,
  before: OldCells,
  old_first: Size,
  copying: ProofOnly<Copying>,
) -> Size {
  spec was = copying.tree
  spec from = copying.source((old @runs).size)
  proved require was.is_linked(),
    before.are_of(was),
    @is_laid_out(),
    @runs.size < 1 << 32,
    copying.is_copy_of(run, @runs.size),
    old_first == was.first(from),
    was.count(from) > 0
  claim @is_laid_out(), @has_appended(old self, copying), result == was.count(from)

  first = @cells.size
  var count = 1
  proof cell_is_holder(was, from, 0)
  while not before.cell(old_first + count - 1).is_last() {
    invariant 1 <= count <= was.count(from),
      was.cell_at(from, count - 1).is_last() == (count == was.count(from))

    count += 1
  }

  class = class_of(count, before.cell(old_first).is_group())
  prove count == was.count(from), class == class_for(count, was.height(from) > 0)
  size = block_sizes[class]
  prove size == size_of(class)
  for index in 0..size {
    invariant @cells.size == first + index
    invariant every at in 0..first + index {
      @cells[at]
        == if at < first { (old @cells)[at] } else { was.pool_cell(old_first + at - first) }
    }

    @cells.push(before.cell(old_first + index))
  }

  run.count = u8(count)
  run.set_first(first)
  @classes = proof_only(@classes.set(first, class))
  @users = proof_only(@users.set(first, :run(@runs.size)))
  @set_role(proof_only(RunId(@runs.size)), proof_only(was.role(from)))
  @runs.push(run)
  prove every id: Int {
    every index in 0..(old self).count(id) { @cell_at(id, index) == (old self).cell_at(id, index) }
  }

  count
}

// Works out every end of a pool that's just been packed, starting from zeros. Going backward, each
// run comes before the cell above it, and leaves its rows in that cell's end to be added up.
//
// Unlike a filter's `correct_row_counts`, this needs no list of the cells, which would add to the
// peak memory, and it counts the forks' siblings too. But it only works while the runs are numbered
// in top-down order.
fn RowTree.count_packed_runs(edit self) {
  proved require @is_packed(), every end in @ends { end == 0 }
  claim @is_sound()

  for id in reverse 1..@runs.size {
    // The later runs have their ends, and have left their rows in the cells above them.
    invariant @is_packed(), @is_counted_from(id, id)

    @add_up(RunId(id))
    @hand_up(RunId(id))
  }

  @add_up(top)
}

// Turns the rows that were left in a run's ends into running totals.
inline fn RowTree.add_up(edit self, id: RunId) {
  spec before = old self
  proved require @is_packed(), @is_counted_from(id + 1, id + 1), id < @runs.size
  claim @is_packed(), @is_counted_from(id, id + 1)

  run = @runs[id]
  is_fork = @cells[run.first()].is_group()
  proof {
    cell_is_holder(self, id, 0)
    block_holds_run(self, id)
  }

  accumulate(edit @ends, @cells, run.first(), run.count)
  proof writing_ends_keeps_links(before, self, id)
  prove every index in 0..@count(id) {
    @offset(id, index + 1)
      == @offset(id, index) + @cell_at(id, index).weight_over(before.offset(id, index + 1))
  }

  if is_fork {
    prove every index in 0..@count(id) { @is_settled(@id_at(id, index)) } by {
      cell_is_holder(self, id, index)
    }

    @set_tally(id, @siblings_before(id, run.count))
  }

  proof summing_counts_run(before, self, id)
}

inline fn accumulate(edit ends: [u32], cells: [Cell], first: Size, count: Size) {
  claim every at in 0..ends.size {
    ends[at]
      == if first <= at < first + count {
        cells[at].weight_over((old ends)[at]) + if at == first { 0 } else { ends[at - 1] }
      } else {
        (old ends)[at]
      }
  }

  var rows: u32 = 0
  for next in first..first + count {
    rows += u32(cells[next].span_over(ends[next]))
    ends[next] = rows
  }
}

// Leaves a run's rows in the end of the cell above it.
inline fn RowTree.hand_up(edit self, id: RunId) {
  spec before = old self
  proved require @is_packed(), @is_counted_from(id, id + 1), top < id < @runs.size
  claim @is_packed(), @is_counted_from(id, id)

  run = @runs[id]
  proof {
    run_leads_up(self, id)
    block_holds_run(self, run.up)
  }

  @ends[@position(run.holder())] = @rows_in(id)
  proof {
    writing_ends_keeps_links(before, self, run.up)
    handing_up_counts_run(before, self, id)
  }
}
