// Gives each run a block of the pool, and puts cells into runs and takes them out.

part of row_tree

// The size of each class of block. A run always has the smallest that its cells fit in, but a fork
// has the last, which leaves room for its count of siblings.
const block_sizes: [u8; class_count] = [0, 1, 2, 4, 8, 12, 16, 20, 24, 28, 32, 33]
const class_count = 12

fn class_of(count: Size, is_fork: Bool) -> Size {
  if count == 0 { return 0 }
  if is_fork { class_count - 1 } else if count <= 2 { count } else { 2 + (count + 3) / 4 }
}

// Returns the position of a free block. Class 0 is for a run with no cells.
fn RowTree.new_block(edit self, class: Size, _user: RunId) -> Size {
  proved require @pool_is_sound()
  claim @pool_is_sound(), @keeps_blocks(old self, 0)
  claim if class == 0 {
    result == 0
  } else {
    @classes.at(result) == class
      and @users.at(result) == :run(_user)
      and not (old self).is_taken(result)
  }

  if class == 0 { return 0 }
  spare = @spare_blocks[class]
  if spare != 0 {
    @spare_blocks[class] = @next_spare_block(spare)
    @users = proof_only(
      if @spare_blocks[class] == 0 { @users } else { @users.set(@spare_blocks[class], :spare_list) }
    )
    @users = proof_only(@users.set(spare, :run(_user)))
    return spare
  }

  first = @cells.size
  @cells.grow_by(block_sizes[class], no_cell)
  @ends.grow_by(block_sizes[class], 0)
  @classes = proof_only(@classes.set(first, class))
  @users = proof_only(@users.set(first, :run(_user)))
  first
}

fn RowTree.free_block(edit self, first: Size, class: Size) {
  proved require @pool_is_sound(), class == 0 or (@is_taken(first) and @classes.at(first) == class)
  claim @pool_is_sound(), @keeps_blocks(old self, if class == 0 { 0 } else { first })

  if class == 0 { return }
  next = replace(edit @spare_blocks[class], first)
  @cells[first] = Cell { id: u32(next >> 32), bits: u32(next & 0xffff_ffff) }
  @users = proof_only(if next == 0 { @users } else { @users.set(next, :spare_block(first)) })
  @users = proof_only(@users.set(first, :spare_list))
}

fn RowTree.next_spare_block(self, first: Size) -> Size {
  Int(@cells[first].id) << 32 | Int(@cells[first].bits)
}

fn RowTree.new_run(edit self, run: Run) -> RunId {
  if @spare_runs.pop() is some(id) {
    @runs[id] = run
    return id
  }

  @runs.push(run)
  RunId(@runs.size - 1)
}

// Frees a run whose block has been freed, or given to another.
fn RowTree.free_run(edit self, run: RunId) {
  @runs[run].count = 0
  @spare_runs.push(run)
}

// Points a run at a block, and the shortcut above it too.
fn RowTree.set_block(edit self, run: RunId, first: Size) {
  @runs[run].set_first(first)
  if run != top { @cells[@position(@runs[run].holder())].set_shortcut(first) }
}

// Changes how many cells a run has, and keeps the first of them. Returns where they now begin.
fn RowTree.resize(edit self, run: RunId, count: Size, is_fork: Bool) -> Size {
  before = @runs[run]
  @runs[run].count = u8(count)
  old_class = class_of(before.count, is_fork)
  class = class_of(count, is_fork)
  if class == old_class { return before.first() }

  first = @new_block(class, run)
  for index in 0..min(count, before.count) {
    @cells[first + index] = @cells[before.first() + index]
    @ends[first + index] = @ends[before.first() + index]
  }

  if count > 0 { @note_new_block(before, first) }
  @free_block(before.first(), old_class)
  @set_block(run, first)
  first
}

// Records where a cell now is, for the climb up from its node or its group.
inline fn RowTree.rehome(edit self, cell: Cell, spot: Spot) {
  if cell.is_group() or cell.has_children() {
    edit below = @runs[@run_below(cell)]
    below.up = spot.run
    below.index = u8(spot.index)
  } else {
    @set_home(cell.id, spot)
  }
}

// Puts a cell into a run that has room for it. It takes up no rows until they're added.
fn RowTree.put_cell(edit self, gap: Spot, cell: Cell) {
  count: Size = @runs[gap.run].count
  first = @resize(gap.run, count + 1, cell.is_group())
  if count > 0 { @cells[first + count - 1].set_flag(last_flag, false) }
  for index in reverse gap.index..count {
    moved = @cells[first + index]
    @cells[first + index + 1] = moved
    @ends[first + index + 1] = @ends[first + index]
    @rehome(moved, Spot { run: gap.run, index: index + 1 })
  }

  @cells[first + gap.index] = cell
  @ends[first + gap.index] = @rows_before(first, gap.index)
  @cells[first + count].set_flag(last_flag, true)
  @rehome(cell, gap)
}

// Takes out a cell whose rows have been subtracted. It still leads to whatever was below it.
fn RowTree.take_cell(edit self, spot: Spot) -> Cell {
  first = @runs[spot.run].first()
  count = Int(@runs[spot.run].count) - 1
  var cell = @cells[first + spot.index]
  for index in spot.index..count {
    moved = @cells[first + index + 1]
    @cells[first + index] = moved
    @ends[first + index] = @ends[first + index + 1]
    @rehome(moved, Spot { run: spot.run, index })
  }

  if count > 0 { @cells[first + count - 1].set_flag(last_flag, true) }
  _ = @resize(spot.run, count, cell.is_group())
  cell.set_flag(last_flag, false)
  cell
}

// Adds rows to one of a run's cells, or subtracts them, and so changes the later cells' ends too.
inline fn RowTree.add_to_ends(edit self, run: Run, index: Size, rows: Int) {
  amount = u32(rows.abs())
  var at = run.first() + index, left = Int(run.count) - index
  loop {
    // One vector covers most runs, with no branch on their length. Lanes past the run get 0 added.
    edit ends = @ends[at..at + 8]
    limit = i32(min(left, 8))
    var changed = [u32(0); 8], changes = [u32(0); 8]
    for lane in 0..8 { changed[lane] = ends[lane] }
    for lane in 0..8 {
      changes[lane] = if i32(lane) < limit { amount } else { 0 }
    }

    if rows >= 0 {
      for lane in 0..8 { changed[lane] += changes[lane] }
    } else {
      for lane in 0..8 { changed[lane] -= changes[lane] }
    }

    for lane in 0..8 { ends[lane] = changed[lane] }
    if left <= 8 { return }
    at += 8
    left -= 8
  }
}
