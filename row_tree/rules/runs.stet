// What has to be true of each run by itself: it has a block of its own, of the right size.

part of row_tree

spec fn RowTree.height(self, id: Int) -> Int { @heights.at(id) }

spec fn RowTree.holds(self, id: Int, index: Int) -> Bool { 0 <= index < @count(id) }

// The rows that a run's first few cells take up.
spec fn RowTree.offset(self, id: Int, index: Int) -> Int {
  if index <= 0 { 0 } else { @end_at(id, index - 1) }
}

spec fn RowTree.total(self, id: Int) -> Int { @offset(id, @count(id)) }

// A fork's count of siblings.
spec fn RowTree.tally(self, id: Int) -> Int { @end_at(id, max_cells) }

spec fn RowTree.has_block(self, id: Int) -> Bool {
  if @count(id) == 0 { return @first(id) == 0 }
  @count(id) <= max_cells
    and @classes.at(@first(id)) == class_for(@count(id), @height(id) > 0)
    and @users.at(@first(id)) == :run(id)
}

spec fn RowTree.has_blocks(self) -> Bool {
  @pool_is_sound() and every id: Int { @has_block(id) }
}

spec fn RowTree.is_flagged(self, id: Int) -> Bool {
  every index in 0..@count(id) {
    @cell_at(id, index).is_last() == (index + 1 == @count(id))
      and @cell_at(id, index).is_group() == (@height(id) > 0)
  }
}

spec fn RowTree.is_stored(self) -> Bool {
  @has_blocks() and every id: Int { @is_flagged(id) }
}

// Whether two cells are for the same node or group, in the same state.
spec fn is_same_item(a: Cell, b: Cell) -> Bool {
  a.id == b.id
    and a.is_group() == b.is_group()
    and a.is_open() == b.is_open()
    and a.is_reused() == b.is_reused()
    and a.is_match() == b.is_match()
}

// Whether they differ in nothing but being last.
spec fn is_alike(a: Cell, b: Cell) -> Bool { is_same_item(a, b) and a.shortcut() == b.shortcut() }

spec fn RowTree.keeps_cells(self, before: RowTree, except: Int) -> Bool {
  every id: Int {
    every index in 0..before.count(id) {
      id == except or @cell_at(id, index) == before.cell_at(id, index)
    }
  }
}

spec fn RowTree.keeps_offsets(self, before: RowTree, except: Int) -> Bool {
  every id: Int {
    every index in 0..=before.count(id) {
      id == except or @offset(id, index) == before.offset(id, index)
    }
  }
}

spec fn RowTree.keeps_tallies(self, before: RowTree, except: Int) -> Bool {
  every id: Int {
    if id != except and before.height(id) > 0 and before.count(id) > 0 and @count(id) > 0 {
      @tally(id) == before.tally(id)
    }
  }
}

// For an `except` that leaves nothing out.
const nothing = -1

// Whether all the other runs hold what they did.
spec fn RowTree.keeps_contents(self, before: RowTree, except: Int) -> Bool {
  @keeps_cells(before, except) and @keeps_offsets(before, except) and @keeps_tallies(before, except)
}

// Whether the list of runs is the same, apart from one's count and block.
spec fn RowTree.is_resized(self, before: RowTree, id: Int, count: Int) -> Bool {
  0 <= id < @runs.size
    and @runs.size == before.runs.size
    and @count(id) == count
    and @run(id).up == before.run(id).up
    and @run(id).index == before.run(id).index
    and @run(id).kind == before.run(id).kind
    and every other: Int { other == id or @run(other) == before.run(other) }
}

// Whether the pool has only been written inside one block.
spec fn RowTree.is_same_outside(self, before: RowTree, first: Int) -> Bool {
  @cells.size == before.cells.size
    and @ends.size == before.ends.size
    and @spare_blocks == before.spare_blocks
    and identical(@classes, before.classes)
    and identical(@users, before.users)
    and (every at in 0..@cells.size {
      first <= at < first + size_of(@classes.at(first)) or @cells[at] == before.cells[at]
    })
    and every at in 0..@ends.size {
      first <= at < first + size_of(@classes.at(first)) or @ends[at] == before.ends[at]
    }
}

proof fn blocks_keep_contents(before: RowTree, after: RowTree, id: RunId) {
  require before.has_blocks(), after.keeps_blocks(before, before.first(id))
  require every other: Int { other == id or after.first(other) == before.first(other) }
  claim after.keeps_contents(before, id)
}

proof fn writing_keeps_other_runs(before: RowTree, after: RowTree, id: RunId) {
  require before.has_blocks(), before.count(id) > 0, after.is_same_outside(before, before.first(id))
  require after.runs == before.runs, identical(after.heights, before.heights)
  claim after.has_blocks(), after.keeps_contents(before, id)
}
