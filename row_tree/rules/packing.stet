// Why packing makes a sound tree with the same hierarchy. It copies each run once, so the new runs
// and the old ones pair off.

part of row_tree

// The tree as it was, the old run that each new one is a copy of, and the new id of each old run
// that has one yet.
spec data Copying { tree: RowTree, sources: Labels<Int>, targets: Labels<Int> }

spec fn Copying.source(self, id: Int) -> Int { @sources.at(id) }

spec fn Copying.target(self, id: Int) -> Int { @targets.at(id) }

// Whether this many runs have been paired off.
spec fn Copying.pairs(self, count: Int) -> Bool {
  @source(top) == top
    and 0 < count <= 1 << 32
    and (every id in 0..count { @tree.is_used(@source(id)) and @target(@source(id)) == id })
    and every id: Int {
      @target(id) == nothing or (0 <= @target(id) < count and @source(@target(id)) == id)
    }
}

// The old run that a new cell leads to.
spec fn Copying.below(self, id: Int, index: Int) -> Int {
  @tree.below(@tree.cell_at(@source(id), index))
}

spec fn Copying.awaits(self, id: Int, index: Int) -> Bool {
  @below(id, index) != nothing and @target(@below(id, index)) == nothing
}

spec fn Copying.with_pair(self, id: RunId, holder: Spot) -> Copying {
  below = max(@below(holder.run, holder.index), 0)
  Copying { tree: @tree, sources: @sources.set(id, below), targets: @targets.set(below, id) }
}

spec fn Copying.is_copy_of(self, run: Run, id: Int) -> Bool {
  from = @source(id)
  run.kind == @tree.run(from).kind
    and (id == top
      or (run.up < id and @source(run.up) == @tree.up(from) and run.index == @tree.up_index(from)))
}

spec fn RowTree.run_is_copied(self, copying: Copying, id: Int) -> Bool {
  from = copying.source(id)
  copying.is_copy_of(@run(id), id)
    and @count(id) == copying.tree.count(from)
    and @count(id) > 0
    and @role(id) == copying.tree.role(from)
}

// The run after the last is the one that's about to be copied, to the end of the pool.
spec fn RowTree.cell_is_copied(self, copying: Copying, id: Int, index: Int) -> Bool {
  cell = @cell_at(id, index)
  was = copying.tree.cell_at(copying.source(id), index)
  below = copying.target(copying.below(id, index))
  if below == nothing {
    return cell == was
      and (was.is_group() or (@home_run(was.id) == id and @home_index(was.id) == index))
  }

  has_same_flags(cell, was)
    and cell.shortcut() == min(if below < @runs.size { @first(below) } else { @cells.size }, far)
    and if was.is_group() { cell.id == below } else { cell.id == was.id and @head(was.id) == below }
}

spec fn has_same_flags(a: Cell, b: Cell) -> Bool {
  a.is_group() == b.is_group()
    and a.is_open() == b.is_open()
    and a.is_reused() == b.is_reused()
    and a.is_match() == b.is_match()
    and a.is_last() == b.is_last()
}

// Whether the pool is sound so far, apart from its ends, which come last.
spec fn RowTree.is_laid_out(self) -> Bool {
  @cells.size > 0
    and are_disjoint(@classes, @cells.size)
    and (every first: Int { not is_spare(@users.at(first)) })
    and every id: Int { @has_block(id) }
}

spec fn RowTree.is_copied(self, copying: Copying) -> Bool {
  @homes.size == copying.tree.homes.size
    and @is_laid_out()
    and (every id in 0..@runs.size { @run_is_copied(copying, id) })
    and every id: Int {
      every index in 0..@count(id) { @cell_is_copied(copying, id, index) }
    }
}

spec fn lists(pending: [Unpacked], id: Int, index: Int) -> Bool {
  any item in pending { item.holder.run == id and item.holder.index == index }
}

spec fn has_no_repeats(pending: [Unpacked]) -> Bool {
  every at in 0..pending.size {
    every earlier in 0..at { pending[earlier].holder != pending[at].holder }
  }
}

spec fn RowTree.is_pending(self, copying: Copying, item: Unpacked) -> Bool {
  Spot { run, index } = item.holder
  @holds(run, index) and item.at == @first(run) + index and copying.awaits(run, index)
}

// Whether the stack has each cell whose run has yet to be copied, just once.
spec fn RowTree.are_pending(self, copying: Copying, pending: [Unpacked]) -> Bool {
  has_no_repeats(pending)
    and (every item in pending { @is_pending(copying, item) })
    and every id: Int {
      every index in 0..@count(id) {
        if copying.awaits(id, index) { lists(pending, id, index) }
      }
    }
}

spec fn OldCells.are_of(self, tree: RowTree) -> Bool {
  @bits.size == tree.cells.size
    and @ids.size >= tree.cells.size
    and every at, cell in tree.cells { @ids[at] == cell.id and @bits[at] == cell.bits }
}

// Whether the nodes in some of an old run's cells have homes in a new run, and no others have
// moved.
spec fn RowTree.has_housed(
  self,
  before: RowTree,
  tree: RowTree,
  from: Int,
  id: Int,
  start: Int,
) -> Bool {
  @homes.size == before.homes.size and every slot: Int {
    if tree.has(slot) and tree.node_run(slot) == from and tree.node_index(slot) >= start {
      @home_run(slot) == id and @home_index(slot) == tree.node_index(slot)
    } else {
      @home_run(slot) == before.home_run(slot) and @home_index(slot) == before.home_index(slot)
    }
  }
}

// Whether a copy of an old run has been added after the others.
spec fn RowTree.has_appended(self, before: RowTree, copying: Copying) -> Bool {
  id = before.runs.size
  @runs.size == id + 1
    and @run_is_copied(copying, id)
    and @first(id) == before.cells.size
    and @keeps_cells(before, nothing)
    and (every other in 0..id {
      @run(other) == before.run(other) and @role(other) == before.role(other)
    })
    and every index in 0..@count(id) {
      @cell_at(id, index) == copying.tree.cell_at(copying.source(id), index)
    }
}

// Nothing below a run is copied before it is.
proof fn copying_goes_down(tree: RowTree, copying: Copying, index: Int) {
  spec id = tree.runs.size

  require copying.tree.is_linked(),
    copying.pairs(id + 1),
    tree.is_copied(copying),
    copying.tree.holds(copying.source(id), index)

  claim copying.target(copying.below(id, index)) == nothing

  cell_is_holder(copying.tree, copying.source(id), index)
}

proof fn appending_keeps_copy(before: RowTree, after: RowTree, copying: Copying) {
  spec last = before.runs.size

  require copying.tree.is_linked(),
    copying.pairs(last + 1),
    before.is_copied(copying),
    after.is_laid_out()
  require after.has_appended(before, copying),
    after.has_housed(before, copying.tree, copying.source(last), last, 0)

  claim after.is_copied(copying)

  prove every id in 0..after.runs.size { after.run_is_copied(copying, id) }

  prove every id: Int {
    every index in 0..after.count(id) { after.cell_is_copied(copying, id, index) }
  } by {
    cell_is_holder(copying.tree, copying.source(id), index)
    if id == last {
      copying_goes_down(before, copying, index)
    } else {
      prove before.holds(id, index),
        before.cell_is_copied(copying, id, index),
        after.cell_at(id, index) == before.cell_at(id, index)
    }
  }
}

// Whether one cell has been made to lead to the next run, and no other has changed.
spec fn RowTree.has_redirected(self, before: RowTree, holder: Spot) -> Bool {
  cell = @cell_at(holder.run, holder.index)
  was = before.cell_at(holder.run, holder.index)
  identical(self, RowTree { ..before, cells: @cells, homes: @homes })
    and @cells.size == before.cells.size
    and @homes.size == before.homes.size
    and has_same_flags(cell, was)
    and cell.shortcut() == min(@cells.size, far)
    and (if was.is_group() {
      cell.id == @runs.size
    } else {
      cell.id == was.id and @head(was.id) == @runs.size
    })
    and (every at: Int {
      at == before.first(holder.run) + holder.index or @pool_cell(at) == before.pool_cell(at)
    })
    and every slot: Int {
      (slot == was.id and not was.is_group())
        or (@home_run(slot) == before.home_run(slot)
          and @home_index(slot) == before.home_index(slot))
    }
}

proof fn redirecting_keeps_copy(
  before: RowTree,
  after: RowTree,
  copying: Copying,
  next: Copying,
  id: RunId,
  holder: Spot,
) {
  require copying.tree.is_linked(),
    id == before.runs.size,
    copying.pairs(id),
    before.is_copied(copying),
    identical(next, copying.with_pair(id, holder))
  require before.holds(holder.run, holder.index),
    copying.awaits(holder.run, holder.index),
    after.has_redirected(before, holder)
  claim next.pairs(id + 1), after.is_copied(next)
  claim every run: Int {
    every index in 0..before.count(run) {
      next.awaits(run, index)
        == (copying.awaits(run, index) and (run != holder.run or index != holder.index))
    }
  }

  prove before.run_is_copied(copying, holder.run),
    before.cell_is_copied(copying, holder.run, holder.index)

  cell_is_holder(copying.tree, copying.source(holder.run), holder.index)
  below = copying.below(holder.run, holder.index)
  prove identical(next.tree, copying.tree)
  prove every run: Int {
    next.source(run) == if run == id { below } else { copying.source(run) }
  }

  prove every run: Int {
    next.target(run) == if run == below { id } else { copying.target(run) }
  }

  prove next.pairs(id + 1), after.is_laid_out()

  prove every run: Int {
    every index in 0..before.count(run) {
      after.cell_is_copied(next, run, index)
        and next.awaits(run, index)
          == (copying.awaits(run, index) and (run != holder.run or index != holder.index))
    }
  } by {
    cell_is_holder(copying.tree, copying.source(run), index)
    prove next.below(run, index) == copying.below(run, index)
    if run != holder.run or index != holder.index {
      prove after.cell_at(run, index) == before.cell_at(run, index),
        copying.below(run, index) != below
    }
  }
}

// Whether every cell leads to a run that has been copied.
spec fn RowTree.is_whole_copy(self, copying: Copying) -> Bool {
  copying.tree.is_sound()
    and copying.pairs(@runs.size)
    and @is_copied(copying)
    and @keeps_nodes(copying.tree)
    and identical(@loose_groups, copying.tree.loose_groups)
    and (every id in 0..@runs.size { @is_used(id) })
    and every id: Int {
      every index in 0..@count(id) { not copying.awaits(id, index) }
    }
}

proof fn every_run_is_copied(tree: RowTree, copying: Copying, id: Int) {
  spec target = copying.target(id)

  require tree.is_whole_copy(copying), copying.tree.is_used(id)
  decreases (copying.tree.level(id), copying.tree.forks_above(id))

  claim tree.is_used(target), copying.source(target) == id, tree.run_is_copied(copying, target)

  run_leads_up(copying.tree, id)
  if id != top {
    every_run_is_copied(tree, copying, copying.tree.up(id))
    prove not copying.awaits(copying.target(copying.tree.up(id)), copying.tree.up_index(id))
  }
}

proof fn every_node_is_copied(tree: RowTree, copying: Copying, slot: Int) {
  spec was = copying.tree

  require tree.is_whole_copy(copying), tree.head(root) == top, was.hierarchy.has(slot)

  claim tree.head(slot) == copying.target(was.head(slot)),
    (tree.head(slot) == nothing) == (was.head(slot) == nothing),
    tree.owns_head(slot)
  claim slot == root
    or (tree.node_is_held(slot)
      and tree.node_run(slot) == copying.target(was.node_run(slot))
      and tree.node_index(slot) == was.node_index(slot))
  claim tree.head(slot) == nothing or tree.role(tree.head(slot)) == was.role(was.head(slot))

  prove was.owns_head(slot), was.owns_head(root), copying.target(nothing) == nothing
  if was.head(slot) != nothing { every_run_is_copied(tree, copying, was.head(slot)) }
  if slot != root {
    node_has_cell(was, slot)
    cell_is_holder(was, was.node_run(slot), was.node_index(slot))
    every_run_is_copied(tree, copying, was.node_run(slot))
    prove tree.cell_is_copied(copying, copying.target(was.node_run(slot)), was.node_index(slot))
  }
}

proof fn copied_cell_is_sound(tree: RowTree, copying: Copying, id: Int, index: Int) {
  spec was = copying.tree
  spec from = copying.source(id)

  require tree.is_whole_copy(copying), tree.head(root) == top, tree.holds(id, index)

  claim tree.cell_is_linked(id, index), tree.bound(id, index + 1) == was.bound(from, index + 1)
  claim tree.bound(id, index) - tree.displacement(id, index) == was.bound(from, index)
  claim tree.cell_at(id, index).is_last() == (index + 1 == tree.count(id)),
    tree.cell_at(id, index).is_group() == (tree.height(id) > 0)

  prove tree.run_is_copied(copying, id),
    tree.cell_is_copied(copying, id, index),
    copying.target(from) == id,
    copying.target(nothing) == nothing
  cell_is_holder(was, from, index)
  cell_has_count_and_order(was, from, index)
  if was.height(from) > 0 {
    every_run_is_copied(tree, copying, was.id_at(from, index))
  } else {
    every_node_is_copied(tree, copying, was.id_at(from, index))
  }
}

proof fn copied_run_is_sound(tree: RowTree, copying: Copying, id: Int) {
  require tree.is_whole_copy(copying), tree.head(root) == top, tree.is_used(id)
  claim tree.run_is_owned(id),
    tree.run_is_nested(id),
    tree.count(id) >= max(tree.fewest_cells(id), 1),
    id == top or tree.up(id) < id
  claim if tree.is_group(id) { tree.group_is_held(id) }
  claim if tree.height(id) == 0 { tree.stop(id) == tree.start(id) + tree.count(id) }

  was = copying.tree
  from = copying.source(id)
  prove tree.run_is_copied(copying, id), copying.target(from) == id, was.is_used(from)
  prove was.run_is_owned(from), was.run_is_nested(from), was.is_settled(from)
  run_spans_range(was, from)
  every_node_is_copied(tree, copying, was.owner(from))
  copied_cell_is_sound(tree, copying, id, tree.count(id) - 1)
  if tree.is_group(id) {
    group_has_fork(was, from)
    cell_is_holder(was, was.up(from), was.up_index(from))
    prove tree.run_is_copied(copying, tree.up(id)),
      tree.cell_is_copied(copying, tree.up(id), tree.up_index(id))
  }
}

// Whether it's sound but for its ends, and each run comes after the one above it.
spec fn RowTree.is_packed(self) -> Bool {
  @is_sound_in_links_only()
    and @nodes_are_in_order()
    and @families_are_whole()
    and every id in 0..@runs.size {
      @is_used(id) and @count(id) >= max(@fewest_cells(id), 1) and (id == top or @up(id) < id)
    }
}

proof fn whole_copy_is_packed(tree: RowTree, copying: Copying) {
  require tree.is_whole_copy(copying),
    tree.head(root) == top,
    tree.pool_is_sound(),
    tree.spare_runs.is_empty()
  claim tree.is_packed()

  prove every id: Int {
    if tree.is_used(id) {
      tree.run_is_owned(id)
        and tree.run_is_nested(id)
        and tree.count(id) >= max(tree.fewest_cells(id), 1)
        and (id == top or tree.up(id) < id)
        and (not tree.is_group(id) or tree.group_is_held(id))
        and (tree.height(id) != 0 or tree.stop(id) == tree.start(id) + tree.count(id))
    }
  } by {
    copied_run_is_sound(tree, copying, id)
  }

  prove every id: Int {
    every index in 0..tree.count(id) {
      tree.cell_is_linked(id, index)
        and tree.displacement(id, index) == 0
        and tree.cell_at(id, index).is_last() == (index + 1 == tree.count(id))
        and tree.cell_at(id, index).is_group() == (tree.height(id) > 0)
    }
  } by {
    prove tree.run_is_copied(copying, id)
    copied_cell_is_sound(tree, copying, id, index)
    if index > 0 { copied_cell_is_sound(tree, copying, id, index - 1) }
  }

  prove every slot: Int {
    if tree.hierarchy.has(slot) {
      tree.owns_head(slot)
        and (slot == root or tree.node_is_held(slot))
        and tree.hierarchy.children(slot).size
          == if tree.head(slot) == nothing { 0 } else { tree.stop(tree.head(slot)) }
    }
  } by {
    every_node_is_copied(tree, copying, slot)
  }

  prove tree.is_linked()
}

// The rows of the run below a cell, if that run is among those from `counted` on.
spec fn RowTree.handed_up(self, id: Int, index: Int, counted: Int) -> Int {
  below = @below(@cell_at(id, index))
  if below >= counted { @total(below) } else { 0 }
}

// Whether the runs from `counted` on have their ends, and those from `handed` on have left their
// rows in the ends of the others.
spec fn RowTree.is_counted_from(self, counted: Int, handed: Int) -> Bool {
  (every id: Int { id < counted or @is_tallied(id) }) and every id: Int {
    every index in 0..@count(id) { @cell_is_counted_from(id, index, counted, handed) }
  }
}

spec fn RowTree.cell_is_counted_from(self, id: Int, index: Int, counted: Int, handed: Int) -> Bool {
  if id >= counted {
    @owed(id, index) == 0
  } else {
    @offset(id, index + 1) == @handed_up(id, index, handed)
  }
}

proof fn summing_counts_run(before: RowTree, after: RowTree, run: RunId) {
  require before.is_packed(),
    before.is_counted_from(run + 1, run + 1),
    identical(after, RowTree { ..before, ends: after.ends })
  require after.keeps_offsets(before, run), after.keeps_tallies(before, run), after.is_tallied(run)
  require every index in 0..before.count(run) {
    after.offset(run, index + 1)
      == after.offset(run, index)
        + before.cell_at(run, index).weight_over(before.offset(run, index + 1))
  }

  claim after.is_counted_from(run, run + 1)

  prove every id: Int {
    every index in 0..after.count(id) { after.cell_is_counted_from(id, index, run, run + 1) }
  } by {
    cell_is_holder(before, id, index)
    below = before.below(before.cell_at(id, index))
    prove before.cell_is_counted_from(id, index, run + 1, run + 1), below == nothing or below > id
    prove below == run or after.total(below) == before.total(below)
    prove before.height(id) > 0 or before.owns_head(before.id_at(id, index))
  }
}

proof fn handing_up_counts_run(before: RowTree, after: RowTree, run: RunId) {
  require before.is_packed(), before.is_counted_from(run, run + 1), top < run < before.runs.size
  require identical(after, RowTree { ..before, ends: after.ends }),
    after.keeps_offsets(before, before.up(run)),
    after.keeps_tallies(before, nothing)
  require every index in 0..before.count(before.up(run)) {
    after.offset(before.up(run), index + 1)
      == if index == before.up_index(run) {
        before.total(run)
      } else {
        before.offset(before.up(run), index + 1)
      }
  }

  claim after.is_counted_from(run, run)

  run_leads_up(before, run)
  prove every id: Int {
    every index in 0..after.count(id) { after.cell_is_counted_from(id, index, run, run) }
  } by {
    cell_is_holder(before, id, index)
    below = before.below(before.cell_at(id, index))
    prove before.cell_is_counted_from(id, index, run, run + 1), below == nothing or below > id
    prove below < run or after.total(below) == before.total(below)
  }
}
