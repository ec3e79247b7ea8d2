// Gives each run a block of the pool, and edits the cells and the ends in it.

part of row_tree

// The size of each class of block. A run always has the smallest that its cells fit in, but a fork
// has the last, which leaves room for its count of siblings.
const block_sizes: [u8; class_count] = [0, 1, 2, 4, 8, 12, 16, 20, 24, 28, 32, 33]
const class_count = 12

fn class_of(count: Size, is_fork: Bool) -> Size {
  if count == 0 { return 0 }
  if is_fork { class_count - 1 } else if count <= 2 { count } else { 2 + (count + 3) / 4 }
}

// Returns the position of a free block. Class 0 is for a run with no cells.
fn RowTree.new_block(edit self, class: Size, user: ProofOnly<RunId>) -> Size {
  proved require @pool_is_sound()
  claim @pool_is_sound(), @keeps_blocks(old self, 0)
  claim if class == 0 {
    result == 0
  } else {
    @classes.at(result) == class
      and @users.at(result) == :run(user)
      and not (old self).is_taken(result)
  }

  if class == 0 { return 0 }
  spare = @spare_blocks[class]
  if spare != 0 {
    @spare_blocks[class] = @next_spare_block(spare)
    @users = proof_only(
      if @spare_blocks[class] == 0 { @users } else { @users.set(@spare_blocks[class], :spare_list) }
    )
    @users = proof_only(@users.set(spare, :run(user)))
    return spare
  }

  first = @cells.size
  @cells.grow_by(block_sizes[class], no_cell)
  @ends.grow_by(block_sizes[class], 0)
  @classes = proof_only(@classes.set(first, class))
  @users = proof_only(@users.set(first, :run(user)))
  first
}

fn RowTree.free_block(edit self, first: Size, class: Size) {
  proved require @pool_is_sound(), class == 0 or (@is_taken(first) and @classes.at(first) == class)
  claim @pool_is_sound(), @keeps_blocks(old self, if class == 0 { 0 } else { first })

  if class == 0 { return }
  next = replace(edit @spare_blocks[class], first)
  @cells[first] = Cell { id: u32(next >> 32), bits: u32(next & 0xffff_ffff) }
  @users = proof_only(if next == 0 { @users } else { @users.set(next, :spare_block(first)) })
  @users = proof_only(@users.set(first, :spare_list))
}

fn RowTree.next_spare_block(self, first: Size) -> Size {
  Int(@cells[first].id) << 32 | Int(@cells[first].bits)
}

fn RowTree.new_run(edit self, run: Run) -> RunId {
  spec before = old self
  proved require @spare_runs_are_sound()
  claim @spare_runs_are_sound(), not before.is_used(result)
  claim every id: Int { @is_used(id) == (id == result or before.is_used(id)) }
  claim every id: Int {
    @run(id) == if id == result { run } else { before.run(id) }
  }

  id = @spare_runs.pop() else RunId(@runs.size)
  if id < @runs.size { @runs[id] = run } else { @runs.push(run) }
  @spare_indexes = proof_only(@spare_indexes.set(id, nothing))
  id
}

// Frees a run whose block has been freed, or given to another.
fn RowTree.free_run(edit self, run: RunId) {
  spec before = old self
  proved require @spare_runs_are_sound(), @is_used(run)
  claim @spare_runs_are_sound()
  claim every id: Int { @is_used(id) == (id != run and before.is_used(id)) }
  claim every id: Int {
    @run(id) == if id == run { no_run } else { before.run(id) }
  }

  @runs[run] = no_run
  @spare_indexes = proof_only(@spare_indexes.set(run, @spare_runs.size))
  @spare_runs.push(run)
}

// Changes how many cells a run has, and keeps the first of them. Returns where they now begin.
fn RowTree.resize(edit self, run: RunId, count: Size, is_fork: Bool) -> Size {
  proved require @has_blocks(), count <= max_cells, is_fork == (@height(run) > 0)
  claim @has_blocks(), @is_resized(old self, run, count), result == @first(run)
  claim @keeps_contents(old self, run), @keeps_tallies(old self, nothing)
  claim every index in 0..min(count, (old self).count(run)) {
    @cell_at(run, index) == (old self).cell_at(run, index)
      and @end_at(run, index) == (old self).end_at(run, index)
  }

  before = @runs[run]
  old_class = class_of(before.count, is_fork)
  class = class_of(count, is_fork)
  if class == old_class {
    @runs[run].count = u8(count)
    return before.first()
  }

  first = @new_block(class, proof_only(run))
  @copy_cells(before.first(), first, min(count, before.count))
  if count > 0 { @note_new_block(before, first) }
  @free_block(before.first(), old_class)
  @runs[run].count = u8(count)
  @runs[run].set_first(first)
  proof blocks_keep_contents(old self, self, run)
  first
}

// Copies the first few cells of one block to another, with their ends.
inline fn RowTree.copy_cells(edit self, from: Size, to: Size, count: Size) {
  proved require @pool_is_sound()
  proved require count == 0
    or (@is_taken(to)
      and count <= size_of(@classes.at(to))
      and (from + count <= to or to + count <= from))
  claim @pool_is_sound(), @keeps_blocks(old self, to)
  claim every index in 0..count {
    @pool_cell(to + index) == (old self).pool_cell(from + index)
      and @pool_end(to + index) == (old self).pool_end(from + index)
  }

  for index in 0..count {
    @cells[to + index] = @cells[from + index]
    @ends[to + index] = @ends[from + index]
  }
}

// Shifts a run's later cells along, and writes a new one in the gap. It takes up no rows.
inline fn RowTree.shift_in(edit self, gap: Spot, cell: Cell) {
  spec before = old self
  proved require @is_stored(),
    gap.index <= @count(gap.run) < max_cells,
    cell.is_group() == (@height(gap.run) > 0)
  proved require not cell.is_last()
  claim @is_stored(), @is_resized(before, gap.run, before.count(gap.run) + 1)
  claim @keeps_contents(before, gap.run), @keeps_tallies(before, nothing)
  claim is_alike(@cell_at(gap.run, gap.index), cell)
  claim every index in 0..gap.index {
    is_alike(@cell_at(gap.run, index), before.cell_at(gap.run, index))
  }

  claim every index in gap.index + 1..@count(gap.run) {
    is_alike(@cell_at(gap.run, index), before.cell_at(gap.run, index - 1))
  }

  claim every index in 0..=@count(gap.run) {
    @offset(gap.run, index)
      == before.offset(gap.run, if index <= gap.index { index } else { index - 1 })
  }

  count: Size = @runs[gap.run].count
  first = @resize(gap.run, count + 1, cell.is_group())
  spec resized = self
  prove @has_block(gap.run)
  insert_cell(edit @cells, edit @ends, first, count, gap.index, cell)
  proof writing_keeps_other_runs(resized, self, gap.run)
}

inline fn insert_cell(
  edit cells: [Cell],
  edit ends: [u32],
  first: Size,
  count: Size,
  index: Size,
  cell: Cell,
) {
  spec gap = first + index
  spec last = first + count
  proved require index <= count, not cell.is_last(), last < cells.size, last < ends.size
  proved require every at in first..last - 1 { not cells[at].is_last() }
  claim every at in 0..cells.size { first <= at <= last or cells[at] == (old cells)[at] }
  claim every at in first..=last {
    cells[at].is_last() == (at == last)
      and is_alike(
        cells[at],
        if at < gap { (old cells)[at] } else if at == gap { cell } else { (old cells)[at - 1] },
      )
  }

  claim every at in 0..ends.size {
    ends[at]
      == if not gap <= at <= last {
        (old ends)[at]
      } else if at == first {
        0
      } else {
        (old ends)[at - 1]
      }
  }

  if count > 0 { cells[first + count - 1].set_flag(last_flag, false) }
  for from in reverse first + index..first + count {
    cells[from + 1] = cells[from]
    ends[from + 1] = ends[from]
  }

  cells[first + index] = cell
  ends[first + index] = ends[first + index - 1] * u32(index != 0)
  cells[first + count].set_flag(last_flag, true)
}

// Shifts a run's later cells back over one that takes up no rows.
inline fn RowTree.shift_out(edit self, spot: Spot, is_fork: Bool) {
  spec before = old self
  proved require @is_stored(), @holds(spot.run, spot.index), is_fork == (@height(spot.run) > 0)
  claim @is_stored(), @is_resized(before, spot.run, before.count(spot.run) - 1)
  claim @keeps_contents(before, spot.run), @keeps_tallies(before, nothing)
  claim every index in 0..spot.index {
    is_alike(@cell_at(spot.run, index), before.cell_at(spot.run, index))
  }

  claim every index in spot.index..@count(spot.run) {
    is_alike(@cell_at(spot.run, index), before.cell_at(spot.run, index + 1))
  }

  claim every index in 0..=@count(spot.run) {
    @offset(spot.run, index)
      == before.offset(spot.run, if index <= spot.index { index } else { index + 1 })
  }

  count = Int(@runs[spot.run].count) - 1
  prove @has_block(spot.run)
  delete_cell(edit @cells, edit @ends, @runs[spot.run].first(), count, spot.index)
  proof writing_keeps_other_runs(before, self, spot.run)
  prove every index in 0..count {
    @cell_at(spot.run, index).is_last() == (index + 1 == count)
      and @cell_at(spot.run, index).is_group() == is_fork
  }

  _ = @resize(spot.run, count, is_fork)
}

// The count is of the cells that are left.
inline fn delete_cell(edit cells: [Cell], edit ends: [u32], first: Size, count: Size, index: Size) {
  spec gap = first + index
  spec end = first + count
  proved require index <= count, end < cells.size, end < ends.size
  proved require every at in first..end { not cells[at].is_last() }
  claim every at in 0..cells.size { first <= at < end or cells[at] == (old cells)[at] }
  claim every at in first..end {
    cells[at].is_last() == (at + 1 == end)
      and is_alike(cells[at], if at < gap { (old cells)[at] } else { (old cells)[at + 1] })
  }

  claim every at in 0..ends.size {
    ends[at] == if gap <= at < end { (old ends)[at + 1] } else { (old ends)[at] }
  }

  for to in first + index..first + count {
    cells[to] = cells[to + 1]
    ends[to] = ends[to + 1]
  }

  if count > 0 { cells[first + count - 1].set_flag(last_flag, true) }
}

// Adds rows to one of a run's cells, or subtracts them, and so changes the later cells' ends too.
inline fn RowTree.add_to_ends(edit self, spot: Spot, run: Run, rows: Int) {
  spec before = old self
  proved require @has_blocks(), @holds(spot.run, spot.index), run == @run(spot.run)
  claim @has_blocks(), @keeps_offsets(before, spot.run), @keeps_tallies(before, nothing)
  claim every index in 0..=@count(spot.run) {
    @offset(spot.run, index)
      == before.offset(spot.run, index) + if index > spot.index { rows } else { 0 }
  }

  add_to_each(edit @ends, run.first() + spot.index, Int(run.count) - spot.index, rows)
}

inline fn add_to_each(edit ends: [u32], first: Size, count: Int, rows: Int) {
  claim every at in 0..ends.size {
    ends[at] == (old ends)[at] + if first <= at < first + count { rows } else { 0 }
  }

  var next = first, left = count
  loop {
    invariant every at in 0..ends.size {
      ends[at] == (old ends)[at] + if first <= at < next { rows } else { 0 }
    }

    add_to_lanes(edit ends[next..next + 8], i32(min(left, 8)), rows)
    if left <= 8 { return }
    next += 8
    left -= 8
  }
}

// One vector covers most runs, with no branch on their length. Lanes past the run get 0 added.
inline fn add_to_lanes(edit ends: [u32], limit: i32, rows: Int) {
  proved require ends.size == 8
  claim every lane in 0..8 {
    ends[lane] == (old ends)[lane] + if lane < limit { rows } else { 0 }
  }

  amount = u32(rows.abs())
  var changed = [u32(0); 8], changes = [u32(0); 8]
  for lane in 0..8 { changed[lane] = ends[lane] }
  for lane in 0..8 {
    changes[lane] = if i32(lane) < limit { amount } else { 0 }
  }

  if rows >= 0 {
    for lane in 0..8 { changed[lane] += changes[lane] }
  } else {
    for lane in 0..8 { changed[lane] -= changes[lane] }
  }

  for lane in 0..8 { ends[lane] = changed[lane] }
}
