// Why each step of a split or a merge keeps a family's order and its counts of rows.

part of row_tree

// Whether a gap has room for a node, and is between the same siblings as an earlier one was.
spec fn RowTree.has_room_at(self, gap: Spot, before: RowTree, earlier: Spot) -> Bool {
  @is_used(gap.run)
    and @height(gap.run) == 0
    and gap.index <= @count(gap.run) < max_cells
    and @owner(gap.run) == before.owner(earlier.run)
    and @start(gap.run) + gap.index == before.start(earlier.run) + earlier.index
}

spec fn RowTree.keeps_lower_runs(self, before: RowTree, height: Int) -> Bool {
  every id: Int {
    if before.is_used(id) and before.height(id) < height { @keeps_size(before, id) }
  }
}

// Whether cells have only moved between two neighboring groups.
spec fn RowTree.only_shares(self, before: RowTree, left: Int, right: Int) -> Bool {
  @are_neighbors(left, right)
    and @keeps_role(before, left)
    and @keeps_role(before, right)
    and @keeps_loose_nodes(before)
    and @up(left) == before.up(left)
    and @start(left) == before.start(left)
    and @count(left) + @count(right) == before.count(left) + before.count(right)
    and every id: Int { id == left or id == right or @keeps_size(before, id) }
}

proof fn group_has_fork(tree: RowTree, group: Int) {
  spec fork = tree.up(group)

  require tree.is_linked(),
    tree.is_used(group),
    tree.is_group(group),
    not tree.loose_groups.at(group)

  claim tree.group_is_held(group),
    tree.is_used(fork),
    tree.owner(fork) == tree.owner(group),
    group != top
  claim tree.height(fork) == tree.height(group) + 1,
    tree.run_is_owned(group),
    tree.run_is_owned(fork)

  prove tree.group_is_held(group),
    tree.item_leads_back(fork, tree.up_index(group)),
    tree.run_is_owned(fork),
    tree.owns_head(root)
}

// Whether a group has gained or lost a cell at a spot, and its own cell has gained these rows.
spec fn RowTree.has_spliced(self, before: RowTree, spot: Spot, step: Int, rows: Int) -> Bool {
  id = spot.run
  fork = before.up(id)
  @keeps_heads(before)
    and @keeps_kinds(before)
    and @keeps_notes(before)
    and @keeps_counts(before, id)
    and @keeps_tallies(before, nothing)
    and @count(id) == before.count(id) + step
    and (every other: Int {
      every index in 0..@count(other) {
        other == id or @id_at(other, index) == before.id_at(other, index)
      }
    })
    and (every index in 0..spot.index { @id_at(id, index) == before.id_at(id, index) })
    and (every index in spot.index + max(step, 0)..@count(id) {
      @id_at(id, index) == before.id_at(id, index - step)
    })
    and (every index in 0..=@count(id) {
      @offset(id, index)
        == if index <= spot.index {
          before.offset(id, index)
        } else {
          before.offset(id, index - step) + rows
        }
    })
    and every other: Int {
      every index in 0..=@count(other) {
        other == id
          or @offset(other, index)
            == before.offset(other, index)
              + if other == fork and index > before.up_index(id) { rows } else { 0 }
      }
    }
}

// The tree before a transfer, with the cell out, and with the cell in its new group.
spec data Transfer {
  before: RowTree,
  between: RowTree,
  after: RowTree,
  left: RunId,
  right: RunId,
  from: Spot,
  to: Spot,
}

spec fn Transfer.is_made(self) -> Bool {
  Transfer { before, between, after, left, right, from, to } = self
  rows = before.offset(from.run, from.index + 1) - before.offset(from.run, from.index)
  before.is_linked()
    and before.is_nested()
    and before.are_neighbors(left, right)
    and before.holds(from.run, from.index)
    and (if from.run == left {
      from.index == before.count(left) - 1 and to.run == right and to.index == 0
    } else {
      from.run == right and from.index == 0 and to.run == left and to.index == before.count(left)
    })
    and between.has_spliced(before, from, -1, -rows)
    and after.has_spliced(between, to, 1, rows)
    and between.up(to.run) == before.up(to.run)
    and between.up_index(to.run) == before.up_index(to.run)
    and after.id_at(to.run, to.index) == before.id_at(from.run, from.index)
}

// Where a cell was before the transfer.
spec fn Transfer.source(self, id: Int, index: Int) -> (Int, Int) {
  if id == @to.run and index == @to.index { return (@from.run, @from.index) }
  (id, if id != @right { index } else if @to.run == @right { index - 1 } else { index + 1 })
}

proof fn transfer_moves_cell(transfer: Transfer, id: Int, index: Int) {
  spec source = transfer.source(id, index)

  require transfer.is_made(), transfer.after.holds(id, index)

  claim transfer.before.holds(source.0, source.1),
    transfer.before.item_leads_back(source.0, source.1)
  claim transfer.after.id_at(id, index) == transfer.before.id_at(source.0, source.1),
    transfer.before.height(source.0) == transfer.before.height(id)
  claim transfer.after.owed(id, index) == transfer.before.owed(source.0, source.1)

  Transfer { before, between, after, left, right, from, to } = transfer
  group_has_fork(before, left)
  group_has_fork(before, right)
  rows = before.offset(from.run, from.index + 1) - before.offset(from.run, from.index)
  item = before.id_at(source.0, source.1)
  prove before.holds(source.0, source.1)
  prove before.item_leads_back(source.0, source.1), after.id_at(id, index) == item
  below = if before.height(id) > 0 { item } else { before.head(item) }
  gain = if below == to.run { rows } else if below == from.run { -rows } else { 0 }
  prove between.total(below)
    == before.total(below) - if below == from.run or below == before.up(left) { rows } else { 0 }
  prove after.total(below) == before.total(below) + gain
  prove before.height(id) > 0 or before.owns_head(item)
  prove after.weight(id, index) == before.weight(source.0, source.1) + gain
  prove after.offset(id, index + 1) - after.offset(id, index)
    == before.offset(source.0, source.1 + 1) - before.offset(source.0, source.1) + gain
}

proof fn transfer_keeps_families(transfer: Transfer) {
  spec boundary = if transfer.from.run == transfer.left {
    transfer.before.bound(transfer.left, transfer.from.index)
  } else {
    transfer.before.bound(transfer.right, 1)
  }

  require transfer.is_made(),
    transfer.before.is_sound_but_loose_or_unbalanced(),
    transfer.after.is_linked(),
    every id: Int { not transfer.after.loose_groups.at(id) }
  require every id: Int {
    transfer.after.start(id)
      == if id == transfer.right { boundary } else { transfer.before.start(id) }
  }

  require every id: Int {
    transfer.after.stop(id) == if id == transfer.left { boundary } else { transfer.before.stop(id) }
  }

  require transfer.after.keeps_loose_nodes(transfer.before)

  claim transfer.after.is_sound_but_loose_or_unbalanced(),
    transfer.after.only_shares(transfer.before, transfer.left, transfer.right)

  Transfer { before, between, after, left, right, from, .. } = transfer
  group_has_fork(before, left)
  group_has_fork(before, right)
  fork = before.up(left)
  prove after.id_at(fork, before.up_index(left)) == left,
    after.id_at(fork, before.up_index(right)) == right
  cell_is_holder(after, fork, before.up_index(left))
  cell_is_holder(after, fork, before.up_index(right))
  neighbors_touch(before, left, right)
  prove before.run_is_nested(left), before.run_is_nested(right)
  bounds_rise(before, from.run, 0, from.index)
  bounds_rise(before, from.run, from.index + 1, before.count(from.run))
  prove before.start(left) <= boundary <= before.stop(right)
  prove after.are_neighbors(left, right),
    after.keeps_role(before, left),
    after.keeps_role(before, right)
  prove every id: Int { id == left or id == right or after.keeps_size(before, id) }

  prove after.only_shares(before, left, right)
  prove every id: Int {
    if after.is_used(id) { after.run_is_nested(id) }
  } by {
    prove before.run_is_nested(id)
    if after.count(id) > 0 { transfer_moves_cell(transfer, id, after.count(id) - 1) }
  }

  prove every id: Int {
    every index in 0..after.count(id) {
      if after.height(id) > 0 {
        after.start(after.id_at(id, index)) == after.bound(id, index)
      }
    }
  } by {
    transfer_moves_cell(transfer, id, index)
    if index > 0 { transfer_moves_cell(transfer, id, index - 1) }
    (run, at) = transfer.source(id, index)
    prove before.start(before.id_at(run, at)) == before.bound(run, at)
  }

  prove every id: Int {
    every index in 0..after.count(id) {
      if after.height(id) == 0 {
        after.hierarchy.index(after.id_at(id, index)) == after.start(id) + index
      }
    }
  } by {
    transfer_moves_cell(transfer, id, index)
    (run, at) = transfer.source(id, index)
    prove before.hierarchy.index(before.id_at(run, at)) == before.start(run) + at
  }

  prove after.families_are_whole()
  prove every id: Int {
    every index in 0..after.count(id) { after.owed(id, index) == 0 }
  } by {
    transfer_moves_cell(transfer, id, index)
  }
}

proof fn neighbors_touch(tree: RowTree, left: RunId, right: RunId) {
  require tree.is_linked(), tree.is_nested(), tree.are_neighbors(left, right)
  claim tree.start(right) == tree.stop(left)

  group_has_fork(tree, left)
  group_has_fork(tree, right)
}

proof fn bounds_rise(tree: RowTree, id: Int, from: Int, to: Int) {
  require tree.is_linked(), tree.is_nested(), tree.is_used(id), 0 <= from <= to <= tree.count(id)
  decreases to
  claim tree.bound(id, from) <= tree.bound(id, to)

  if from < to { bounds_rise(tree, id, from, to - 1) }
}

// An empty group makes no difference to anything but the balance.
proof fn empty_group_keeps_families(less: RowTree, more: RowTree, spot: Spot, group: RunId) {
  spec fork = spot.run

  require less.is_linked(),
    more.is_linked(),
    more.has_extra_group(less, fork, group),
    more.keeps_role(less, fork),
    more.height(fork) > 0
  require more.count(group) == 0,
    more.start(group) == more.stop(group),
    more.start(group) == less.bound(fork, spot.index)
  require more.count(fork) == less.count(fork) + 1,
    less.count(fork) > 0,
    spot.index <= less.count(fork),
    more.id_at(fork, spot.index) == group
  require every index in 0..less.count(fork) {
    less.id_at(fork, index) == more.id_at(fork, if index < spot.index { index } else { index + 1 })
  }

  require every index in 0..=more.count(fork) {
    more.offset(fork, index)
      == less.offset(fork, if index <= spot.index { index } else { index - 1 })
  }

  claim less.is_sound_but_loose_or_unbalanced() == more.is_sound_but_loose_or_unbalanced()

  prove more.item_leads_back(fork, spot.index), less.count(group) == 0, less.run_is_owned(fork)
  prove every index in 0..more.count(fork) {
    index == spot.index
      or more.id_at(fork, index)
        == less.id_at(fork, if index < spot.index { index } else { index - 1 })
  }

  prove every id: Int { more.total(id) == less.total(id) }
  prove every id: Int {
    every index in 0..less.count(id) {
      more.keeps_cell(
        less,
        id,
        if id == fork and index >= spot.index { index + 1 } else { index },
        id,
        index,
      )
    }
  } by {
    prove less.item_leads_back(id, index), index == 0 or less.item_leads_back(id, index - 1)
    if id != fork { prove more.took_over(less, id, id) }
  }

  prove every id: Int {
    if less.is_used(id) { more.run_is_nested(id) == less.run_is_nested(id) }
  }

  if less.is_sound_but_loose_or_unbalanced() {
    bounds_rise(less, fork, 0, spot.index)
    prove every id: Int {
      every index in 0..more.count(id) { more.cell_is_counted_and_ordered(id, index) }
    } by {
      if id != fork or index != spot.index {
        at = if id == fork and index > spot.index { index - 1 } else { index }
        prove less.cell_is_counted_and_ordered(id, at), more.keeps_cell(less, id, index, id, at)
      }
    }

    cells_give_counts_and_order(more)
  }

  if more.is_sound_but_loose_or_unbalanced() {
    prove every id: Int {
      every index in 0..less.count(id) { less.cell_is_counted_and_ordered(id, index) }
    }

    cells_give_counts_and_order(less)
  }
}

// So are two trees that differ in whether a head's cells are in a group of their own.
proof fn only_group_keeps_families(less: RowTree, more: RowTree, head: RunId, group: RunId) {
  require less.is_linked(),
    more.is_linked(),
    more.has_extra_group(less, head, group),
    more.took_over(less, group, head),
    less.count(head) > 0
  require more.role(group) == less.role(head), not less.is_group(head), not more.is_group(head)
  require more.count(head) == 1,
    more.height(head) > 0,
    more.id_at(head, 0) == group,
    more.total(head) == more.total(group)
  claim less.is_sound_but_loose_or_unbalanced() == more.is_sound_but_loose_or_unbalanced()

  prove more.item_leads_back(head, 0),
    less.count(group) == 0,
    less.run_is_owned(head),
    more.run_is_owned(head)
  prove every id: Int { id == group or more.total(id) == less.total(id) }
  prove every id: Int {
    every index in 0..less.count(id) {
      more.keeps_cell(less, if id == head { group } else { id }, index, id, index)
    }
  } by {
    prove less.item_leads_back(id, index), index == 0 or less.item_leads_back(id, index - 1)
    prove less.height(id) > 0 or less.owns_head(less.id_at(id, index))
  }

  prove every id: Int {
    if less.is_used(id) {
      less.bound(id, less.count(id))
        == more.bound(if id == head { group } else { id }, less.count(id))
    }
  }

  if less.is_sound_but_loose_or_unbalanced() {
    prove less.run_is_nested(head)
    prove every id: Int {
      if more.is_used(id) { more.run_is_nested(id) }
    }

    prove every id: Int {
      every index in 0..more.count(id) { more.cell_is_counted_and_ordered(id, index) }
    } by {
      if id != head {
        run = if id == group { head } else { id }
        prove less.cell_is_counted_and_ordered(run, index),
          more.keeps_cell(less, id, index, run, index)
      }
    }

    cells_give_counts_and_order(more)
  }

  if more.is_sound_but_loose_or_unbalanced() {
    prove more.run_is_nested(head), more.run_is_nested(group)
    prove every id: Int {
      if less.is_used(id) { less.run_is_nested(id) }
    } by {
      if less.is_group(id) { group_has_fork(more, id) }
    }

    prove every id: Int {
      every index in 0..less.count(id) { less.cell_is_counted_and_ordered(id, index) }
    } by {
      run = if id == head { group } else { id }
      prove more.cell_is_counted_and_ordered(run, index),
        more.keeps_cell(less, run, index, id, index)
    }

    cells_give_counts_and_order(less)
  }
}

// Whether the only difference from another tree is a group, and what its fork holds.
spec fn RowTree.has_extra_group(self, less: RowTree, fork: Int, group: Int) -> Bool {
  @is_used(group)
    and not less.is_used(group)
    and @keeps_runs(less, fork, group)
    and @keeps_range(less, fork)
    and @keeps_heads(less)
    and identical(@hierarchy, less.hierarchy)
    and every id: Int { not @loose_groups.at(id) and not less.loose_groups.at(id) }
}
