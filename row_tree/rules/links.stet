// What has to be true of the links: each cell leads down to a node or a group that leads back up to
// it, and says the same about that node as the hierarchy does.

part of row_tree

spec fn RowTree.up(self, id: Int) -> Int { @run(id).up }

spec fn RowTree.up_index(self, id: Int) -> Int { @run(id).index }

spec fn RowTree.is_group(self, id: Int) -> Bool { @run(id).kind is :group }

spec fn RowTree.is_used(self, id: Int) -> Bool {
  0 <= id < @runs.size and @spare_indexes.at(id) < 0
}

// The node whose children a run holds.
spec fn RowTree.owner(self, id: Int) -> Int { @owners.at(id) }

spec fn RowTree.id_at(self, id: Int, index: Int) -> Int { @cell_at(id, index).id }

spec fn run_in(home: Home) -> RunId {
  opaque

  home.run.load_le32(0)
}

spec fn RowTree.home_run(self, slot: Int) -> Int {
  if 0 <= slot < @homes.size { run_in(@homes[slot]) } else { 0 }
}

spec fn RowTree.home_index(self, slot: Int) -> Int {
  if 0 <= slot < @homes.size { @homes[slot].index } else { 0 }
}

spec fn RowTree.head(self, slot: Int) -> Int {
  if @home_index(slot) == at_head { @home_run(slot) } else { nothing }
}

// Where a node's cell is.
spec fn RowTree.node_run(self, slot: Int) -> Int {
  if @head(slot) == nothing { @home_run(slot) } else { @up(@head(slot)) }
}

spec fn RowTree.node_index(self, slot: Int) -> Int {
  if @head(slot) == nothing { @home_index(slot) } else { @up_index(@head(slot)) }
}

spec fn RowTree.below(self, cell: Cell) -> Int {
  if cell.is_group() { cell.id } else { @head(cell.id) }
}

// Whether a cell is right about its node or its group.
spec fn RowTree.is_true(self, cell: Cell) -> Bool {
  cell.shortcut() == min(@first(@below(cell)), far)
    and if cell.is_group() {
      @is_used(cell.id) and @is_group(cell.id) and cell.is_open() and not cell.is_match()
    } else {
      cell.id != root
        and @hierarchy.has(cell.id)
        and cell.is_open() == @hierarchy.is_open(cell.id)
        and cell.is_match() == @hierarchy.is_match(cell.id)
        and cell.is_reused() == @reused.at(cell.id)
    }
}

// Whether a cell is of a run's family and height.
spec fn RowTree.fits(self, cell: Cell, id: Int) -> Bool {
  if cell.is_group() {
    @height(cell.id) + 1 == @height(id) and @owner(cell.id) == @owner(id)
  } else {
    @height(id) == 0 and @hierarchy.parent(cell.id) == @owner(id) and cell.id != @owner(id)
  }
}

// A node or a group is loose while an edit has its cell out of the tree.
spec fn RowTree.is_loose(self, cell: Cell) -> Bool {
  if cell.is_group() { @loose_groups.at(cell.id) } else { @loose_nodes.at(cell.id) }
}

spec fn RowTree.leads_back(self, cell: Cell, id: Int, index: Int) -> Bool {
  if cell.is_group() {
    @up(cell.id) == id and @up_index(cell.id) == index
  } else {
    @node_run(cell.id) == id and @node_index(cell.id) == index
  }
}

spec fn RowTree.cell_is_linked(self, id: Int, index: Int) -> Bool {
  cell = @cell_at(id, index)
  @is_true(cell) and @fits(cell, id) and not @is_loose(cell) and @leads_back(cell, id, index)
}

spec fn RowTree.group_is_held(self, id: Int) -> Bool {
  @holds(@up(id), @up_index(id)) and @height(@up(id)) > 0 and @id_at(@up(id), @up_index(id)) == id
}

spec fn RowTree.node_is_held(self, slot: Int) -> Bool {
  @holds(@node_run(slot), @node_index(slot))
    and @height(@node_run(slot)) == 0
    and @id_at(@node_run(slot), @node_index(slot)) == slot
}

spec fn RowTree.run_is_owned(self, id: Int) -> Bool {
  if not @is_used(id) { return @count(id) == 0 }
  @height(id) >= 0 and @hierarchy.has(@owner(id)) and (@is_group(id) or @head(@owner(id)) == id)
}

spec fn RowTree.owns_head(self, slot: Int) -> Bool {
  head = @head(slot)
  head == nothing
    or (@is_used(head)
      and @owner(head) == slot
      and not @is_group(head)
      and (@run(head).kind is :open) == @hierarchy.is_open(slot))
}

spec fn RowTree.spare_runs_are_sound(self) -> Bool {
  @runs.size <= 1 << 32
    and every index, id in @spare_runs { id < @runs.size and @spare_indexes.at(id) == index }
}

spec fn RowTree.has_owners(self) -> Bool {
  @homes.size == @hierarchy.size
    and @homes.size <= 1 << 32
    and @hierarchy.has(root)
    and @head(root) == top
    and (every id: Int { @run_is_owned(id) })
    and every slot: Int {
      if @hierarchy.has(slot) { @owns_head(slot) }
    }
}

spec fn RowTree.cells_are_linked(self) -> Bool {
  every id: Int {
    every index in 0..@count(id) { @cell_is_linked(id, index) }
  }
}

spec fn RowTree.groups_are_held(self) -> Bool {
  every id: Int {
    if @is_used(id) and @is_group(id) and not @loose_groups.at(id) { @group_is_held(id) }
  }
}

spec fn RowTree.nodes_are_held(self) -> Bool {
  every slot: Int {
    if @hierarchy.has(slot) and slot != root and not @loose_nodes.at(slot) { @node_is_held(slot) }
  }
}

spec fn RowTree.is_linked(self) -> Bool {
  opaque

  claim if result {
    @has_owners() and @groups_are_held() and @nodes_are_held() and @items_lead_back()
  }

  @is_stored()
    and @spare_runs_are_sound()
    and @has_owners()
    and @cells_are_linked()
    and @groups_are_held()
    and @nodes_are_held()
}

// As much of `cells_are_linked` as most proofs need, with nothing about a cell's bits.
spec fn RowTree.items_lead_back(self) -> Bool {
  every id: Int {
    @count(id) <= max_cells and every index in 0..@count(id) { @item_leads_back(id, index) }
  }
}

spec fn RowTree.item_leads_back(self, id: Int, index: Int) -> Bool {
  item = @id_at(id, index)
  if @height(id) > 0 {
    @is_used(item)
      and @is_group(item)
      and @up(item) == id
      and @up_index(item) == index
      and @height(item) + 1 == @height(id)
      and @owner(item) == @owner(id)
  } else {
    @hierarchy.has(item)
      and item != root
      and item != @owner(id)
      and not @loose_nodes.at(item)
      and @hierarchy.parent(item) == @owner(id)
      and @node_run(item) == id
      and @node_index(item) == index
  }
}

// The rest says what an edit leaves alone.

spec fn RowTree.keeps_heads(self, before: RowTree) -> Bool {
  @homes.size == before.homes.size and every slot: Int { @head(slot) == before.head(slot) }
}

spec fn RowTree.keeps_kinds(self, before: RowTree) -> Bool {
  @runs.size == before.runs.size and every id: Int { @run(id).kind == before.run(id).kind }
}

spec fn RowTree.keeps_ups(self, before: RowTree) -> Bool {
  @runs.size == before.runs.size and every id: Int {
    @up(id) == before.up(id) and @up_index(id) == before.up_index(id)
  }
}

spec fn RowTree.keeps_counts(self, before: RowTree, except: Int) -> Bool {
  every id: Int { id == except or @count(id) == before.count(id) }
}

spec fn RowTree.keeps_firsts(self, before: RowTree, except: Int) -> Bool {
  every id: Int { id == except or @first(id) == before.first(id) }
}

spec fn RowTree.keeps_items(self, before: RowTree, except: Int) -> Bool {
  every id: Int {
    every index in 0..before.count(id) {
      id == except or is_same_item(@cell_at(id, index), before.cell_at(id, index))
    }
  }
}

// Whether the only nodes and groups with new spots are in one run's cells, from an index on.
spec fn RowTree.keeps_spots(self, before: RowTree, id: Int, from: Int) -> Bool {
  (every group: Int {
    if @is_used(group) and @is_group(group) {
      (@up(group) == before.up(group) and @up_index(group) == before.up_index(group))
        or (@up(group) == id and @up_index(group) >= from and @group_is_held(group))
    }
  })
    and every slot: Int {
      if @hierarchy.has(slot) {
        (@node_run(slot) == before.node_run(slot) and @node_index(slot) == before.node_index(slot))
          or (@node_run(slot) == id and @node_index(slot) >= from and @node_is_held(slot))
      }
    }
}

// Whether just one cell's node or group has come loose, or stopped being loose.
spec fn RowTree.keeps_loose(self, before: RowTree, cell: Cell, is_loose: Bool) -> Bool {
  (every id: Int {
    @loose_groups.at(id)
      == if cell.is_group() and id == cell.id { is_loose } else { before.loose_groups.at(id) }
  })
    and every slot: Int {
      @loose_nodes.at(slot)
        == if not cell.is_group() and slot == cell.id {
          is_loose
        } else {
          before.loose_nodes.at(slot)
        }
    }
}

// Whether all the other runs have the same nodes, groups and counts.
spec fn RowTree.keeps_others(self, before: RowTree, id: Int) -> Bool {
  @keeps_heads(before)
    and @keeps_kinds(before)
    and @keeps_counts(before, id)
    and @keeps_items(before, id)
    and @keeps_offsets(before, id)
    and @keeps_tallies(before, nothing)
}

// Whether a run's cells are for different nodes or groups, and say which of them have children.
spec fn RowTree.can_rehome(self, id: Int) -> Bool {
  (every index in 0..@count(id) {
    @is_true(@cell_at(id, index)) and @shows_head(@cell_at(id, index))
  })
    and every index in 0..@count(id) {
      every earlier in 0..index { @id_at(id, earlier) != @id_at(id, index) }
    }
}

// A head is only empty partway through an edit. Its node's cell then has no shortcut.
spec fn RowTree.shows_head(self, cell: Cell) -> Bool {
  cell.is_group() or @head(cell.id) == nothing or @count(@head(cell.id)) > 0
}

spec fn RowTree.heads_are_filled(self, except: Int) -> Bool {
  every id: Int {
    if @is_used(id) and not @is_group(id) and id != top and id != except { @count(id) > 0 }
  }
}

// Whether the shortcuts are the same, apart from the one to a run, which is right.
spec fn RowTree.is_repointed(self, before: RowTree, to: Int, except: Int) -> Bool {
  every id: Int {
    every index in 0..@count(id) {
      id == except
        or @cell_at(id, index).shortcut()
          == if to != top and id == before.up(to) and index == before.up_index(to) {
            min(@first(to), far)
          } else {
            before.cell_at(id, index).shortcut()
          }
    }
  }
}

// Whether a run can be reached from the cell above it, if it needs one.
spec fn RowTree.is_attached(self, id: Int) -> Bool {
  @is_used(id)
    and (id == top
      or not if @is_group(id) { @loose_groups.at(id) } else { @loose_nodes.at(@owner(id)) })
}

proof fn run_has_holder(tree: RowTree, id: RunId) {
  require tree.is_linked(), tree.is_attached(id), id != top
  claim tree.holds(tree.up(id), tree.up_index(id)),
    tree.cell_is_linked(tree.up(id), tree.up_index(id))
  claim tree.below(tree.cell_at(tree.up(id), tree.up_index(id))) == id, tree.up(id) != id
  claim tree.cell_at(tree.up(id), tree.up_index(id)).is_group() == tree.is_group(id)
  claim tree.id_at(tree.up(id), tree.up_index(id))
    == if tree.is_group(id) { id } else { tree.owner(id) }

  prove tree.run_is_owned(id)
}

proof fn cell_is_holder(tree: RowTree, id: Int, index: Int) {
  spec cell = tree.cell_at(id, index)
  spec below = tree.below(cell)

  require tree.is_linked(), tree.holds(id, index)

  claim tree.is_used(id),
    id < 1 << 32,
    tree.count(id) <= max_cells,
    tree.height(id) >= 0,
    tree.cell_is_linked(id, index)
  claim cell.is_group() == (tree.height(id) > 0), cell.is_last() == (index + 1 == tree.count(id))
  claim if below != nothing {
    below != top
      and below < 1 << 32
      and tree.is_attached(below)
      and tree.up(below) == id
      and tree.up_index(below) == index
      and tree.is_group(below) == cell.is_group()
      and tree.owner(below) == if cell.is_group() { tree.owner(id) } else { cell.id }
  }
}

spec fn RowTree.keeps_notes(self, before: RowTree) -> Bool {
  identical(@heights, before.heights)
    and identical(@owners, before.owners)
    and identical(@spare_indexes, before.spare_indexes)
    and identical(@hierarchy, before.hierarchy)
    and identical(@reused, before.reused)
}

// What `put_cell` does with a step of 1, and `take_cell` with a step of -1.
spec data Splice { before: RowTree, after: RowTree, id: RunId, at: Size, cell: Cell, step: i8 }

spec fn Splice.source(self, index: Int) -> Cell {
  if @step == 1 and index == @at {
    @cell
  } else {
    @before.cell_at(@id, if index < @at { index } else { index - @step })
  }
}

spec fn Splice.is_made(self) -> Bool {
  Splice { before, after, id, at, cell, step } = self
  before.has_owners()
    and before.cells_are_linked()
    and before.is_true(cell)
    and before.fits(cell, id)
    and (if step == 1 {
      before.is_loose(cell) and at <= before.count(id)
    } else {
      step == -1 and before.holds(id, at) and cell == before.cell_at(id, at)
    })
    and after.keeps_heads(before)
    and after.keeps_kinds(before)
    and after.keeps_notes(before)
    and after.keeps_counts(before, id)
    and after.keeps_items(before, id)
    and after.keeps_firsts(before, id)
    and after.keeps_spots(before, id, at)
    and after.keeps_loose(before, cell, step == -1)
    and after.count(id) == before.count(id) + step
    and every index in 0..after.count(id) { @has_cell(index) }
}

spec fn Splice.has_cell(self, index: Int) -> Bool {
  cell = @after.cell_at(@id, index)
  is_alike(cell, @source(index))
    and cell.is_group() == (@after.height(@id) > 0)
    and (index < @at or @after.leads_back(cell, @id, index))
}

proof fn splice_keeps_spot(splice: Splice, other: Int, index: Int) {
  spec cell = splice.before.cell_at(other, index)

  require splice.is_made(),
    splice.before.holds(other, index),
    other != splice.id or index < splice.at

  claim splice.after.leads_back(cell, other, index), not splice.after.is_loose(cell)

  Splice { before, after, id, at, step, .. } = splice
  moved = if cell.is_group() { after.up_index(cell.id) } else { after.node_index(cell.id) }
  prove before.cell_is_linked(other, index)
  prove if before.holds(id, at) { before.cell_is_linked(id, at) }
  prove if after.holds(id, moved) { splice.has_cell(moved) }
  prove if before.holds(id, moved - step) { before.cell_is_linked(id, moved - step) }
}

proof fn splice_links_own_cell(splice: Splice, index: Int) {
  require splice.is_made(), splice.after.holds(splice.id, index)
  claim splice.after.cell_is_linked(splice.id, index)

  Splice { before, after, id, at, step, .. } = splice
  cell = splice.source(index)
  prove splice.has_cell(index)
  prove if before.holds(id, at) { before.cell_is_linked(id, at) }
  if index < at {
    splice_keeps_spot(splice, id, index)
    prove before.cell_is_linked(id, index)
  } else if step == -1 or index > at {
    prove before.cell_is_linked(id, index - step)
  }

  prove before.is_true(cell) and before.fits(cell, id)
  prove before.below(cell) != id
}

proof fn splice_links_other_cell(splice: Splice, other: Int, index: Int) {
  require splice.is_made(), splice.after.holds(other, index), other != splice.id
  require splice.after.cell_at(other, index).shortcut()
    == if splice.before.below(splice.before.cell_at(other, index)) == splice.id {
      min(splice.after.first(splice.id), far)
    } else {
      splice.before.cell_at(other, index).shortcut()
    }

  claim splice.after.cell_is_linked(other, index)

  splice_keeps_spot(splice, other, index)
  prove splice.before.cell_is_linked(other, index)
  prove is_same_item(splice.after.cell_at(other, index), splice.before.cell_at(other, index))
}

proof fn splice_keeps_cell(splice: Splice, other: Int, index: Int) {
  spec moved = if other == splice.id and index >= splice.at { index + splice.step } else { index }
  spec cell = splice.before.cell_at(other, index)

  require splice.is_made(), splice.before.holds(other, index), not splice.after.is_loose(cell)

  claim splice.after.holds(other, moved)
    and splice.after.id_at(other, moved) == cell.id
    and splice.after.leads_back(cell, other, moved)

  if moved == index { splice_keeps_spot(splice, other, index) }
  prove splice.after.holds(other, moved)
}

proof fn splice_keeps_links(splice: Splice) {
  require splice.is_made(), splice.before.is_linked(), splice.before.is_attached(splice.id)
  require splice.after.is_repointed(splice.before, splice.id, except: splice.id)
  claim splice.after.cells_are_linked(),
    splice.after.groups_are_held(),
    splice.after.nodes_are_held()

  Splice { before, after, id, .. } = splice
  if id != top { run_has_holder(before, id) }
  if splice.step == 1 { prove splice.has_cell(splice.at) }
  prove every other: Int {
    every index in 0..after.count(other) { after.cell_is_linked(other, index) }
  } by {
    if other == id {
      splice_links_own_cell(splice, index)
    } else {
      cell_is_holder(before, other, index)
      splice_links_other_cell(splice, other, index)
    }
  }

  prove every group: Int {
    if after.is_used(group) and after.is_group(group) and not after.loose_groups.at(group) {
      after.group_is_held(group)
    }
  } by {
    if not before.loose_groups.at(group) {
      prove before.group_is_held(group)
      splice_keeps_cell(splice, before.up(group), before.up_index(group))
    }
  }

  prove every slot: Int {
    if after.hierarchy.has(slot) and slot != root and not after.loose_nodes.at(slot) {
      after.node_is_held(slot)
    }
  } by {
    if not before.loose_nodes.at(slot) {
      prove before.node_is_held(slot)
      splice_keeps_cell(splice, before.node_run(slot), before.node_index(slot))
    }
  }
}

// Making or freeing an empty group that has no cell breaks no link.
proof fn empty_run_keeps_links(before: RowTree, after: RowTree, group: RunId) {
  require before.is_linked(),
    after.spare_runs_are_sound(),
    after.keeps_pool(before),
    after.homes == before.homes
  require identical(after.hierarchy, before.hierarchy),
    identical(after.reused, before.reused),
    identical(after.loose_nodes, before.loose_nodes)
  require every id: Int {
    id == group
      or (after.run(id) == before.run(id)
        and after.keeps_role(before, id)
        and after.loose_groups.at(id) == before.loose_groups.at(id))
  }

  require before.count(group) == 0,
    not before.is_used(group) or (before.is_group(group) and before.loose_groups.at(group))
  require after.count(group) == 0,
    not after.is_used(group) or (after.is_group(group) and after.loose_groups.at(group))
  require after.first(group) == 0, after.run_is_owned(group)
  claim after.is_linked()

  unfold before.is_linked()
  prove after.is_stored()
  prove after.has_owners()
  prove every id: Int {
    every index in 0..after.count(id) { after.cell_is_linked(id, index) }
  } by {
    cell_is_holder(before, id, index)
  }

  prove after.groups_are_held()
  prove after.nodes_are_held()
}

spec fn RowTree.keeps_pool(self, before: RowTree) -> Bool {
  @cells == before.cells
    and @ends == before.ends
    and @spare_blocks == before.spare_blocks
    and identical(@classes, before.classes)
    and identical(@users, before.users)
}

spec fn RowTree.can_hand_over(self, from: Int, to: Int) -> Bool {
  @is_editable(from)
    and @is_used(to)
    and @owner(from) == @owner(to)
    and @count(from) > 0
    and @count(to) == 0
    and @is_group(from) != @is_group(to)
    and @loose_groups.at(if @is_group(from) { from } else { to })
}

spec fn RowTree.has_moved_block(self, before: RowTree, from: Int, to: Int) -> Bool {
  @keeps_kinds(before)
    and @keeps_heads(before)
    and @keeps_nodes(before)
    and identical(@owners, before.owners)
    and identical(@spare_indexes, before.spare_indexes)
    and identical(@loose_groups, before.loose_groups)
    and @count(from) == 0
    and @first(from) == 0
    and @height(from) == before.height(to)
    and @count(to) == before.count(from)
    and @first(to) == before.first(from)
    and @height(to) == before.height(from)
    and every id: Int {
      id == from
        or id == to
        or (@count(id) == before.count(id)
          and @first(id) == before.first(id)
          and @height(id) == before.height(id))
    }
}

spec fn RowTree.keeps_nodes(self, before: RowTree) -> Bool {
  identical(@hierarchy, before.hierarchy)
    and identical(@reused, before.reused)
    and identical(@loose_nodes, before.loose_nodes)
}

proof fn moved_block_can_be_rehomed(before: RowTree, after: RowTree, from: RunId, to: RunId) {
  require before.is_linked(), before.heads_are_filled(to), before.can_hand_over(from, to)
  require after.has_moved_block(before, from, to), after.cells == before.cells
  claim after.has_owners(), after.can_rehome(to)

  prove before.run_is_owned(from), before.run_is_owned(to)
  prove every index in 0..after.count(to) {
    after.is_true(after.cell_at(to, index)) and after.shows_head(after.cell_at(to, index))
  } by {
    cell_is_holder(before, from, index)
  }

  prove every index in 0..after.count(to) {
    every earlier in 0..index { after.id_at(to, earlier) != after.id_at(to, index) }
  } by {
    prove before.item_leads_back(from, index), before.item_leads_back(from, earlier)
  }
}

proof fn handing_over_keeps_links(before: RowTree, after: RowTree, from: RunId, to: RunId) {
  spec head = if before.is_group(from) { to } else { from }

  require before.is_linked(),
    before.can_hand_over(from, to),
    after.has_moved_block(before, from, to)
  require after.is_stored(), after.spare_runs_are_sound(), after.has_owners()
  require after.keeps_items(before, from),
    after.keeps_spots(before, to, 0),
    after.is_repointed(before, head, to)
  require every index in 0..after.count(to) {
    is_alike(after.cell_at(to, index), before.cell_at(from, index))
      and after.leads_back(before.cell_at(from, index), to, index)
  }

  claim after.is_linked()

  if head != top { run_has_holder(before, head) }
  prove every index in 0..after.count(to) { after.cell_is_linked(to, index) } by {
    cell_is_holder(before, from, index)
  }

  prove every id: Int {
    every index in 0..after.count(id) {
      if id != to { after.cell_is_linked(id, index) }
    }
  } by {
    cell_is_holder(before, id, index)
    cell = before.cell_at(id, index)
    moved = if cell.is_group() { after.up_index(cell.id) } else { after.node_index(cell.id) }
    prove if before.holds(from, moved) {
      before.item_leads_back(from, moved) and after.id_at(to, moved) == before.id_at(from, moved)
    }

    prove after.leads_back(cell, id, index)
  }

  prove after.groups_are_held()
  prove after.nodes_are_held()
}

proof fn block_holds_run(tree: RowTree, id: Int) {
  require tree.is_linked(), tree.count(id) > 0
  claim tree.count(id) <= size_of(tree.classes.at(tree.first(id))),
    0 < tree.first(id),
    tree.first(id) + tree.count(id) <= tree.cells.size
  claim tree.cells.size + max_cells == tree.ends.size
}

proof fn writing_ends_keeps_links(before: RowTree, after: RowTree, id: RunId) {
  require before.is_linked(),
    before.count(id) > 0,
    identical(after, RowTree { ..before, ends: after.ends }),
    after.is_same_outside(before, before.first(id))
  claim after.is_linked(), after.keeps_offsets(before, id), after.keeps_tallies(before, id)

  writing_keeps_other_runs(before, after, id)
}

proof fn shortcut_shows_cells_below(tree: RowTree, id: Int, index: Int) {
  spec below = tree.below(tree.cell_at(id, index))

  require tree.is_linked(),
    tree.heads_are_filled(nothing),
    tree.is_balanced(),
    tree.holds(id, index)

  claim tree.cell_at(id, index).has_cells_below() == (below != nothing),
    below == nothing or tree.count(below) > 0

  cell_is_holder(tree, id, index)
  if below != nothing { block_holds_run(tree, below) }
}

proof fn shortcut_is_near(tree: RowTree, id: Int, index: Int) {
  spec cell = tree.cell_at(id, index)

  require tree.is_linked(),
    tree.holds(id, index),
    tree.cells.size < far,
    tree.below(cell) != nothing

  claim cell.shortcut() == tree.first(tree.below(cell)),
    cell.kind_below() == tree.run(tree.below(cell)).kind

  cell_is_holder(tree, id, index)
  prove tree.has_block(tree.below(cell))
}
