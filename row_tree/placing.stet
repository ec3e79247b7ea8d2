// Puts a node among a parent's children, and takes it out again.

part of row_tree

// Puts a loose node at a place, and returns the rows that appear. The cell gives its
// slot and its flags.
fn RowTree.attach(edit self, cell: Cell, place: Place) -> RowRange? {
  spec slot = cell.id
  proved require @is_sound_but_one_loose(slot),
    place.is_in(@hierarchy),
    place.anchor() != slot,
    not @hierarchy.is_within(place.parent(@hierarchy), slot)
  proved require not cell.is_group(),
    cell.is_open() == @hierarchy.is_open(slot),
    cell.is_match() == @hierarchy.is_match(slot),
    cell.is_reused() == @reused.at(slot)
  claim @is_sound(),
    identical(@hierarchy, placed(old @hierarchy, slot, place)),
    covers_with_ancestors(result, @hierarchy, slot)

  spot = @room_at(place)
  proof hierarchy.attaching_keeps_tree(
    @hierarchy,
    cell.id,
    place.parent(@hierarchy),
    place.index(@hierarchy),
  )
  @put_node(spot, @renewed(cell))
  rows = cell.span_over(@rows_inside(cell.id))
  added = @add_branch_rows(spot, rows)
  prove @is_balanced(), @is_counted()
  added
}

// Returns a loose node's cell, ready to be put in a run.
inline fn RowTree.renewed(self, take cell: Cell) -> Cell {
  claim is_same_item(result, cell),
    not result.is_last(),
    result.shortcut() == min(@first(@head(cell.id)), far)

  cell.set_flag(last_flag, false)
  cell.set_shortcut(if @head_of(cell.id) is some(head) { @runs[head].first() } else { 0 })
  cell
}

// Returns the gap for a place, in a run that has room for another node.
inline fn RowTree.room_at(edit self, place: Place) -> Spot {
  proved require @is_sound_but_any_loose(), @can_find(place)
  claim @is_sound_but_loose_unbalanced_or_empty(),
    @is_balanced(),
    @heads_are_filled(result.run),
    @keeps_loose_nodes(old self)
  claim @is_gap_at(result, place), @count(result.run) < max_cells

  :first_in(anchor) | :last_in(anchor) | :before(anchor) | :after(anchor) = place
  if @gap_at(place) is some(gap) { @make_room(gap) } else { @add_head(anchor) }
}

// Returns the gap for a place, or none if it's under a node that has no children yet.
fn RowTree.gap_at(self, place: Place) -> Spot? {
  proved require @is_sound_but_any_loose(), @can_find(place)
  claim if result is some(gap) {
    @is_gap_at(gap, place)
  } else {
    place is :first_in(_) | :last_in(_) and @head(place.anchor()) == nothing
  }

  proof if place is :before(sibling) | :after(sibling) { node_has_cell(self, sibling) }
  prove @owns_head(place.anchor())
  match place {
    :before(sibling) => @spot_of(sibling)
    :after(sibling) => {
      spot = @spot_of(sibling)
      Spot { run: spot.run, index: spot.index + 1 }
    }
    :first_in(parent) => {
      var run = try @head_of(parent)
      while @is_fork(run) {
        invariant @is_used(run), @owner(run) == parent, @start(run) == 0

        proof {
          cell_has_count_and_order(self, run, 0)
          cell_is_holder(self, run, 0)
        }

        run = @cell(Spot { run, index: 0 }).id
      }

      prove @is_settled(run), @run_is_owned(run)
      Spot { run, index: 0 }
    }
    :last_in(parent) => {
      var run = try @head_of(parent)
      while @is_fork(run) {
        invariant @is_used(run),
          @owner(run) == parent,
          @stop(run) == @hierarchy.children(parent).size

        proof {
          run_spans_range(self, run)
          cell_is_holder(self, run, @count(run) - 1)
        }

        run = @cell(Spot { run, index: Int(@runs[run].count) - 1 }).id
      }

      prove @is_settled(run), @run_is_owned(run)
      Spot { run, index: @runs[run].count }
    }
  }
}

// Gives a node that has no children an empty head, and returns the gap in it.
fn RowTree.add_head(edit self, slot: Slot) -> Spot {
  spec before = old self
  proved require @is_sound_but_any_loose(),
    @hierarchy.has(slot),
    @head(slot) == nothing,
    not @loose_nodes.at(slot)
  claim @is_sound_but_loose_unbalanced_or_empty(), @is_balanced(), @heads_are_filled(result.run)
  claim @is_used(result.run),
    @count(result.run) == 0,
    result.index == 0,
    @role(result.run) == Role { owner: slot, height: 0, start: 0, stop: 0 }

  spot = @home(slot)
  proof node_has_cell(self, slot)

  head = @new_run(Run { up: spot.run, index: u8(spot.index), kind: @cell(spot).kind_below() })
  @set_role(proof_only(head), proof_only(Role { owner: slot, height: 0, start: 0, stop: 0 }))
  @set_home(slot, Spot { run: head, index: at_head })
  prove before.run_is_owned(head) and before.has_block(head)
  prove @head(slot) == head,
    @role(head) == Role { owner: slot, height: 0, start: 0, stop: 0 },
    @owns_head(slot)
  prove every id: Int {
    id == head
      or (@run(id) == before.run(id) and @keeps_role(before, id) and @keeps_range(before, id))
  }

  prove @has_extra_head(before, slot)
  proof empty_head_keeps_order(before, self, slot)
  Spot { run: head, index: 0 }
}

// Frees the head of a node that has lost its last child.
inline fn RowTree.remove_head(edit self, head: RunId) {
  spec before = old self
  proved require @is_sound_but_loose_unbalanced_or_empty(),
    @is_balanced(),
    @heads_are_filled(head),
    @is_editable(head),
    @count(head) == 0,
    head != top
  claim @is_sound_but_any_loose()

  proof run_has_holder(self, head)
  prove @is_settled(head), @run_is_owned(head), @run_is_nested(head), @owns_head(@owner(head))
  prove @spare_runs_are_sound() and @has_block(head)
  spot = @runs[head].holder()
  slot = @cell(spot).id
  @set_home(slot, spot)
  @free_run(head)
  prove before.head(slot) == head, before.has_extra_head(self, slot)
  proof empty_head_keeps_order(before, self, slot)
}

// Puts a loose node's cell in a gap. It takes up no rows until they're added.
inline fn RowTree.put_node(edit self, gap: Spot, cell: Cell) {
  spec before = old self
  spec id = gap.run
  proved require @is_sound_but_loose_unbalanced_or_empty(),
    @is_balanced(),
    @heads_are_filled(id),
    @only_loose_node(cell.id),
    @is_true(cell),
    not cell.is_group(),
    not cell.is_last()
  proved require @is_editable(id), @height(id) == 0, gap.index <= @count(id) < max_cells
  claim identical(
    @hierarchy,
    before.hierarchy.attached(cell.id, before.owner(id), before.start(id) + gap.index),
  )
  claim @is_linked(),
    @is_nested(),
    @nodes_are_in_order(),
    @families_are_whole(),
    @is_balanced(),
    @heads_are_filled(nothing),
    @only_loose_node(root)
  claim @holds(id, gap.index),
    @id_at(id, gap.index) == cell.id,
    @offset(id, gap.index + 1) == @offset(id, gap.index),
    @only_owes(gap, @node_weight(cell.id))

  prove @run_is_owned(id), @is_settled(id), @can_shift_ranges(id, 1)
  @hierarchy = proof_only(@hierarchy.attached(cell.id, @owner(id), @start(id) + gap.index))
  prove @hierarchy.has_spliced(
    before.hierarchy,
    cell.id,
    before.owner(id),
    before.start(id) + gap.index,
    1,
  )
  @put_cell(gap, cell)
  proof leaf_keeps_forks(before, self, id)
  @add_siblings(gap.run, 1)
  proof splicing_node_keeps_order(before, self, gap, cell.id, 1)
}

// Takes a node out from among its siblings, and returns the rows that disappear. It's then loose,
// and keeps its descendants.
fn RowTree.detach(edit self, slot: Slot) -> RowRange? {
  proved require @is_sound(), @has(slot)
  claim @is_sound_but_one_loose(slot),
    identical(@hierarchy, (old @hierarchy).detached(slot)),
    covers_with_ancestors(result, old @hierarchy, slot)

  proof hierarchy.detaching_keeps_tree(@hierarchy, slot)

  spot = @spot_of(slot)
  count: Int = @span(spot)
  removed = @add_branch_rows(spot, -count)
  @take_node(spot, proof_only(slot))
  if @runs[spot.run].count == 0 and spot.run != top {
    @remove_head(spot.run)
  } else {
    @rebalance(spot.run)
  }

  removed
}

// Takes out a node's cell, whose rows have been subtracted.
inline fn RowTree.take_node(edit self, spot: Spot, slot: ProofOnly<Slot>) {
  spec before = old self
  spec id = spot.run
  proved require @is_sound_but_row_counts(),
    @has(slot),
    id == @node_run(slot),
    spot.index == @node_index(slot)
  proved require @only_owes(spot, @owed(id, spot.index)),
    @offset(id, spot.index + 1) == @offset(id, spot.index)
  claim identical(@hierarchy, before.hierarchy.detached(slot))
  claim @is_sound_but_loose_unbalanced_or_empty(),
    @is_nearly_balanced(id),
    @heads_are_filled(id),
    @only_loose_node(slot),
    @is_editable(id)

  prove @node_is_held(slot), @hierarchy.is_listed(slot), @hierarchy.is_under_parent(slot)
  proof cell_is_holder(self, id, spot.index)
  prove @is_settled(id),
    @can_shift_ranges(id, -1),
    @hierarchy.index(slot) == @start(id) + spot.index
  @hierarchy = proof_only(@hierarchy.detached(slot))
  prove @hierarchy.has_spliced(
    before.hierarchy,
    slot,
    before.owner(id),
    before.start(id) + spot.index,
    -1,
  )
  _ = @take_cell(spot)
  proof leaf_keeps_forks(before, self, id)
  @add_siblings(spot.run, -1)
  proof splicing_node_keeps_order(before, self, spot, slot, -1)
}

// Changes the count of siblings in each fork above a run of nodes, by 1 or -1.
fn RowTree.add_siblings(edit self, leaf: RunId, step: Int) {
  spec before = old self
  proved require @can_shift_ranges(leaf, step)
  claim @is_linked(),
    @is_nested(),
    @keeps_offsets(before, nothing),
    @has_shifted_ranges(before, leaf, step)
  claim every id: Int { @is_tallied(id) == before.is_tallied(id) }

  var id = leaf
  while @runs[id].kind is :group {
    invariant @is_linked(), @keeps_offsets(before, nothing), before.covers(id, leaf)
    invariant every fork: Int { @has_stepped_tally(before, fork, leaf, @height(id), step) }

    proof {
      group_has_fork(before, id)
      fork_contains_group(before, id)
    }

    id = @runs[id].up
    @set_tally(id, @ends[@runs[id].first() + max_cells] + step)
    prove every fork: Int {
      if before.covers(fork, leaf) and @height(fork) == @height(id) { fork == id }
    } by {
      ranges_are_disjoint(before, fork, id)
    }
  }

  prove every fork: Int {
    if before.covers(fork, leaf) { @height(fork) <= @height(id) }
  } by {
    prove before.run_is_nested(fork), before.run_is_owned(fork), before.run_is_owned(id)
  }

  spec tallied = self
  @starts = proof_only(@starts.relabel(@runs.size, run => before.start_after(run, leaf, step)))
  @stops = proof_only(@stops.relabel(@runs.size, run => before.stop_after(run, leaf, step)))
  proof {
    hierarchy_keeps_links(tallied, self)
    shifting_keeps_nesting(before, self, leaf, step)
  }
}
