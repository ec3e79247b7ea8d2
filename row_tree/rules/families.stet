// What has to be true of each family's B-tree: it holds the hierarchy's children in order, its
// counts of rows and of siblings are right, and it's in balance.

part of row_tree

// The rows that a cell should take up when it's visible.
spec fn RowTree.weight(self, id: Int, index: Int) -> Int {
  item = @id_at(id, index)
  if @height(id) > 0 { @total(item) } else { @node_weight(item) }
}

spec fn RowTree.node_weight(self, slot: Int) -> Int {
  weight_of_node(@hierarchy.is_match(slot), @hierarchy.is_open(slot), @total(@head(slot)))
}

spec fn weight_of_node(is_match: Bool, is_open: Bool, rows_inside: Int) -> Int {
  if not is_match and rows_inside == 0 {
    0
  } else {
    1 + if is_open { rows_inside } else { 0 }
  }
}

// The weight that a true cell has, if the run below it has this many rows.
spec fn Cell.weight_over(self, rows: Int) -> Int {
  if not @is_group() { return weight_of_node(@is_match(), @is_open(), rows) }
  if @is_open() { rows } else { 0 }
}

// The rows that a cell has yet to be given.
spec fn RowTree.owed(self, id: Int, index: Int) -> Int {
  @offset(id, index) + @weight(id, index) - @offset(id, index + 1)
}

spec fn RowTree.is_counted(self) -> Bool {
  every id: Int {
    every index in 0..@count(id) { @owed(id, index) == 0 }
  }
}

spec fn RowTree.only_owes(self, spot: Spot, rows: Int) -> Bool {
  every id: Int {
    every index in 0..@count(id) {
      @owed(id, index) == if id == spot.run and index == spot.index { rows } else { 0 }
    }
  }
}

// A run and its groups hold the children whose indexes are in start..stop.
spec fn RowTree.start(self, id: Int) -> Int { @starts.at(id) }

spec fn RowTree.stop(self, id: Int) -> Int { @stops.at(id) }

// How many of the family's nodes come before a gap in a run.
spec fn RowTree.bound(self, id: Int, index: Int) -> Int {
  if @height(id) > 0 and index > 0 { @stop(@id_at(id, index - 1)) } else { @start(id) + index }
}

spec fn RowTree.run_is_nested(self, id: Int) -> Bool {
  0 <= @start(id) <= @stop(id)
    and (@height(id) == 0 or @stop(id) == @bound(id, @count(id)))
    and if @is_group(id) {
      @head(@owner(id)) != nothing and @height(id) < @height(@head(@owner(id)))
    } else {
      @start(id) == 0
    }
}

spec fn RowTree.runs_are_nested(self) -> Bool {
  every id: Int {
    if @is_used(id) { @run_is_nested(id) }
  }
}

spec fn RowTree.groups_are_adjacent(self) -> Bool {
  every id: Int {
    every index in 0..@count(id) {
      if @height(id) > 0 { @start(@id_at(id, index)) == @bound(id, index) }
    }
  }
}

// Whether each fork's groups divide its children among them.
spec fn RowTree.is_nested(self) -> Bool {
  @runs_are_nested() and @groups_are_adjacent() and every id: Int { not @loose_groups.at(id) }
}

spec fn RowTree.nodes_are_in_order(self) -> Bool {
  every id: Int {
    every index in 0..@count(id) {
      if @height(id) == 0 { @hierarchy.index(@id_at(id, index)) == @start(id) + index }
    }
  }
}

spec fn RowTree.families_are_whole(self) -> Bool {
  (every id: Int {
    if @is_used(id) and @height(id) == 0 { @stop(id) == @start(id) + @count(id) }
  })
    and every slot: Int {
      if @hierarchy.has(slot) {
        @hierarchy.children(slot).size
          == if @head(slot) == nothing { 0 } else { @stop(@head(slot)) }
      }
    }
}

spec fn RowTree.is_tallied(self, id: Int) -> Bool {
  @height(id) <= 0 or @count(id) == 0 or @tally(id) == @stop(id) - @start(id)
}

spec fn RowTree.fewest_cells(self, id: Int) -> Int {
  if @is_group(id) { min_cells } else if @height(id) > 0 { 2 } else { 0 }
}

spec fn RowTree.is_settled(self, id: Int) -> Bool {
  not @is_used(id) or (@is_tallied(id) and @count(id) >= @fewest_cells(id))
}

spec fn RowTree.is_settled_except(self, a: Int, b: Int) -> Bool {
  every id: Int { id == a or id == b or @is_settled(id) }
}

spec fn RowTree.is_balanced(self) -> Bool {
  every id: Int { @is_settled(id) }
}

// Whether it's balanced, except that one run may be a cell short.
spec fn RowTree.is_nearly_balanced(self, id: Int) -> Bool {
  @is_settled_except(id, id) and @is_tallied(id) and @count(id) >= @fewest_cells(id) - 1
}

spec fn RowTree.is_editable(self, id: Int) -> Bool {
  @is_used(id) and not @loose_nodes.at(@owner(id))
}

spec fn RowTree.are_neighbors(self, left: Int, right: Int) -> Bool {
  @is_editable(left)
    and @is_group(left)
    and @is_editable(right)
    and @is_group(right)
    and @up(left) == @up(right)
    and @up_index(left) + 1 == @up_index(right)
}

spec fn RowTree.keeps_role(self, before: RowTree, id: Int) -> Bool {
  @is_used(id) == before.is_used(id)
    and @is_group(id) == before.is_group(id)
    and @owner(id) == before.owner(id)
    and @height(id) == before.height(id)
}

spec fn RowTree.keeps_range(self, before: RowTree, id: Int) -> Bool {
  @start(id) == before.start(id) and @stop(id) == before.stop(id)
}

spec fn RowTree.keeps_size(self, before: RowTree, id: Int) -> Bool {
  @keeps_role(before, id)
    and @keeps_range(before, id)
    and @count(id) == before.count(id)
    and @is_tallied(id) == before.is_tallied(id)
}

spec fn RowTree.keeps_loose_nodes(self, before: RowTree) -> Bool {
  every slot: Int { @loose_nodes.at(slot) == before.loose_nodes.at(slot) }
}

// Whether one run has the nodes or groups, and the counts, that another had.
spec fn RowTree.took_over(self, before: RowTree, id: Int, from: Int) -> Bool {
  @count(id) == before.count(from)
    and (every index in 0..@count(id) { @id_at(id, index) == before.id_at(from, index) })
    and (every index in 0..=@count(id) { @offset(id, index) == before.offset(from, index) })
    and (before.height(from) <= 0 or @count(id) == 0 or @tally(id) == before.tally(from))
}

// Whether nothing has changed but what two runs are and hold.
spec fn RowTree.keeps_runs(self, before: RowTree, a: Int, b: Int) -> Bool {
  every id: Int {
    id == a
      or id == b
      or (@keeps_role(before, id) and @keeps_range(before, id) and @took_over(before, id, id))
  }
}

spec fn RowTree.only_loose_group(self, group: Int) -> Bool {
  every id: Int { @loose_groups.at(id) == (id == group) }
}

// What proofs note about a run.
spec data Role { owner: Int, height: Int, start: Int, stop: Int }

spec fn RowTree.role(self, id: Int) -> Role {
  Role { owner: @owner(id), height: @height(id), start: @start(id), stop: @stop(id) }
}

// How far a cell's first node is from the index that the hierarchy gives it.
spec fn RowTree.displacement(self, id: Int, index: Int) -> Int {
  item = @id_at(id, index)
  @bound(id, index) - if @height(id) > 0 { @start(item) } else { @hierarchy.index(item) }
}

spec fn RowTree.cell_is_counted_and_ordered(self, id: Int, index: Int) -> Bool {
  @owed(id, index) == 0 and @displacement(id, index) == 0
}

spec fn RowTree.keeps_cell(
  self,
  before: RowTree,
  id: Int,
  index: Int,
  old_id: Int,
  old_index: Int,
) -> Bool {
  @owed(id, index) == before.owed(old_id, old_index)
    and @displacement(id, index) == before.displacement(old_id, old_index)
}

proof fn cells_give_counts_and_order(tree: RowTree) {
  require tree.is_linked(),
    tree.heads_are_filled(nothing),
    tree.runs_are_nested(),
    tree.families_are_whole()
  require every id: Int { not tree.loose_groups.at(id) }
  require every id: Int {
    every index in 0..tree.count(id) { tree.cell_is_counted_and_ordered(id, index) }
  }

  claim tree.is_sound_but_loose_or_unbalanced()
}

proof fn cell_has_count_and_order(tree: RowTree, id: Int, index: Int) {
  require tree.is_sound_but_loose_or_unbalanced(), tree.holds(id, index)
  claim tree.cell_is_counted_and_ordered(id, index)
}
