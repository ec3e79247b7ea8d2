// The shape of an outline, without its values: which node is whose child, in what order, which are
// open and which match.
//
// Each node's children form a B-tree that counts visible rows. Its parts are called runs. A run is
// up to 32 cells side by side, each with a running total of rows. Up to 32 children are just one
// run, with a cell for each. More are split into groups, which are runs too, and a run whose cells
// stand for groups is a fork. The top run of a node's children is its head.
//
// So a cell leads down to a run whether it's a node's or a group's, and one loop can go down or up
// through both. The only difference is that a node has a row of its own. A collapsed node's
// children keep their totals, which just aren't added to its own.
//
// A node is kept if it matches or its children's total isn't 0. Any other keeps its cell, which
// takes up no rows, so a search by the totals passes over it, and over whole groups of them.
//
// Nothing here recurses, since an outline can be deeper than the stack.
//
// For proofs, a tree also carries the Hierarchy that it stands for. Each lookup is proved to give
// that hierarchy's answer, and each edit to keep the two in step. row_tree/states.stet says what
// may be broken partway through an edit, and row_tree/rules/ has the rules and lemmas. They can't
// go in a folder named proofs, which importers aren't given, since the tree's claims name them. The
// calls are `internal`, since a `proved require` on a `pub` one would make every program that
// imports this package repeat the whole proof in its release.
//
// A field or a parameter that's only for proofs is always a `ProofOnly`, which costs nothing at run
// time.

part row_tree/rules/balance
part row_tree/rules/blocks
part row_tree/rules/branches
part row_tree/rules/families
part row_tree/rules/filtering
part row_tree/rules/links
part row_tree/rules/packing
part row_tree/rules/reading
part row_tree/rules/removal
part row_tree/rules/rows
part row_tree/rules/runs
part row_tree/rules/siblings
part row_tree/rules/sweeping
part row_tree/balance
part row_tree/editing
part row_tree/filtering
part row_tree/linking
part row_tree/packing
part row_tree/placing
part row_tree/pool
part row_tree/reading
part row_tree/removal
part row_tree/states
part row_tree/sweeping
part row_tree/terms

import masks
import ./hierarchy { Hierarchy, child_follows_parent, root_has_all_rows }
import ./labels { Flags, Labels, Numbers }

// This is declared in the pub module, since most languages can't be given a private module's type.
import ./outline { RowRange }

// A node's number. The outline chooses these.
pub type Slot = u32

// The parent of the top-level nodes. It's always open, and has no cell or row of its own.
pub const root: Slot = 0

// No family has more runs than children, so there are never more runs than slots.
type RunId = u32

// The root's head, which is the only run that can be empty.
const top: RunId = 0

// The most cells in a run, and the fewest in a group.
const max_cells = 32
const min_cells = 4

// A head has its node's state.
type Kind = open | closed | group

type Run {
  // Where the cell that leads to this run is.
  up: RunId = top,
  index: u8 = 0,
  kind: Kind,
  count: u8 = 0,
  // The position of its first cell in the pool, which can have over 2^32 of them.
  first_high: u8 = 0,
  first_low: u32 = 0,
}

fn Run.first(self) -> Size {
  claim result == @first_high * (1 << 32) + @first_low

  Int(@first_high) << 32 | Int(@first_low)
}

fn Run.set_first(edit self, first: Size) {
  claim @first_high * (1 << 32) + @first_low == first

  @first_high = u8(first >> 32)
  @first_low = u32(first & 0xffff_ffff)
}

fn Run.holder(self) -> Spot { Spot { run: @up, index: @index } }

// A cell's place in a run, or the gap before that place.
internal type Spot { run: RunId, index: Size }

type Cell {
  // A node's slot, or a group's run.
  id: u32,
  // Five flags, and above them a shortcut. That's the position of the first cell of the run below,
  // or 0 if there's none, and it lets a search go down without reading the run.
  bits: u32,
}

const no_cell = Cell { id: 0, bits: 0 }

const open_flag: u32 = 1    // A group is always open.
const reused_flag: u32 = 2  // Another node had the slot before this one.
const match_flag: u32 = 4   // A group never matches.
const group_flag: u32 = 8
const last_flag: u32 = 16  // The cell is the last in its run.
const flag_count = 5

// The shortcut to any position that's too large to fit, which has to be read from the run.
const far = (1 << (32 - flag_count)) - 1

fn Cell.is_open(self) -> Bool { @bits & open_flag != 0 }

fn Cell.is_reused(self) -> Bool { @bits & reused_flag != 0 }

fn Cell.is_match(self) -> Bool { @bits & match_flag != 0 }

fn Cell.is_group(self) -> Bool { @bits & group_flag != 0 }

fn Cell.is_last(self) -> Bool { @bits & last_flag != 0 }

fn Cell.shortcut(self) -> Size { Int(@bits >> flag_count) }

// This is true of a node that has children, and also of a group, unless an edit has left the run
// below empty for now.
fn Cell.has_cells_below(self) -> Bool { @shortcut() != 0 }

fn Cell.own_rows(self) -> Size { Int(not @is_group()) }

// Returns the rows that a cell should take up, if the run below it has this many.
fn Cell.span_over(self, rows_below: u32) -> Size {
  claim result == @weight_over(rows_below)

  if not @is_match() and rows_below == 0 { return 0 }
  @own_rows() + if @is_open() { rows_below } else { 0 }
}

fn Cell.kind_below(self) -> Kind {
  if @is_group() { :group } else if @is_open() { :open } else { :closed }
}

fn Cell.set_flag(edit self, flag: u32, is_set: Bool) {
  spec was = old self
  claim if flag == open_flag or flag == reused_flag or flag == match_flag or flag == last_flag {
    @is_open() == (if flag == open_flag { is_set } else { was.is_open() })
      and @is_reused() == (if flag == reused_flag { is_set } else { was.is_reused() })
      and @is_match() == (if flag == match_flag { is_set } else { was.is_match() })
      and @is_last() == (if flag == last_flag { is_set } else { was.is_last() })
      and @is_group() == was.is_group()
      and @shortcut() == was.shortcut()
  }

  @bits = (@bits & ~flag) | (flag * u32(is_set))
}

fn Cell.set_shortcut(edit self, first: Size) {
  claim @shortcut() == min(first, far),
    is_same_item(self, old self),
    @is_last() == (old self).is_last()

  @bits = @bits & ((1 << flag_count) - 1) | u32(min(first, far)) << flag_count
}

// How to find a node from its slot. It's the spot of a childless node's cell. Any other node has
// its head here, with the index `at_head`, and the head says where the cell is.
type Home { run: [u8; 4], index: u8 }  // With a u32, padding would make this 8 bytes.

const at_head = 255

// A new node's home, until it has a cell.
const no_home = Home { run: [0; 4], index: 0 }

pub type RowTree {
  homes: List<Home>,  // By slot.
  runs: List<Run>,
  // The pool, in which each run has a block. The first position is in no block. A cell's end is how
  // many rows it and the cells before it in its run take up. There are `max_cells` more ends than
  // cells, so that a vector can be read from any position.
  cells: List<Cell>,
  ends: List<u32>,
  // What's free to be used again. Each class of block has a list, which is linked through the
  // blocks' first cells and ends with 0.
  spare_runs: List<RunId> = [],
  spare_blocks: [Size; class_count] = [0; class_count],
  // How many times a run has ended up far from the cell above it, since the pool was last packed.
  strays: Size = 0,

  // The rest is only for proofs.
  // By position: the class of the block that starts there, or 0, and what points at that block.
  classes: ProofOnly<Numbers> = proof_only(Numbers.all(0)),
  users: ProofOnly<Users> = proof_only(Users.all(:nobody)),
  // By run: how many forks there are between it and its nodes.
  heights: ProofOnly<Numbers> = proof_only(Numbers.all(0)),
  // By run: the node whose children it holds.
  owners: ProofOnly<Numbers> = proof_only(Numbers.all(0)),
  // By run: the indexes of the first child that it holds, and of the one after its last.
  starts: ProofOnly<Numbers> = proof_only(Numbers.all(0)),
  stops: ProofOnly<Numbers> = proof_only(Numbers.all(0)),
  // By run: where it is among the spare runs, if it's one of them.
  spare_indexes: ProofOnly<Numbers> = proof_only(Numbers.all(nothing)),
  // By run and by slot: whether an edit has taken its cell out of the tree for now.
  loose_groups: ProofOnly<Flags> = proof_only(Flags.all(false)),
  loose_nodes: ProofOnly<Flags> = proof_only(Flags.all(false)),
  // By slot: whether another node had it before.
  pub readonly reused: ProofOnly<Flags> = proof_only(Flags.all(false)),
  // The shape that all of this stands for.
  pub readonly hierarchy: ProofOnly<Hierarchy> = proof_only(Hierarchy.empty()),
}

internal fn RowTree.new() -> RowTree {
  claim result.is_sound()

  RowTree {
    homes: [Home { run: top.le_bytes(), index: at_head }],
    runs: [Run { kind: :open }],
    cells: [no_cell],
    ends: List.filled(1 + max_cells, 0),
  }
}

fn RowTree.home(self, slot: Slot) -> Spot {
  claim slot < @homes.size, result.run == @home_run(slot), result.index == @home_index(slot)

  home = @homes[slot]
  Spot { run: home.run.load_le32(0), index: home.index }
}

fn RowTree.set_home(edit self, slot: Slot, home: Spot) {
  claim slot < @homes.size, @homes.size == old @homes.size
  claim every other: Int {
    @home_run(other) == if other == slot { home.run } else { (old self).home_run(other) }
  }

  claim every other: Int {
    @home_index(other) == if other == slot { home.index } else { (old self).home_index(other) }
  }

  @homes[slot] = Home { run: home.run.le_bytes(), index: u8(home.index) }
}

// Returns none if a node has no children.
fn RowTree.head_of(self, slot: Slot) -> RunId? {
  home = @home(slot)
  if home.index == at_head { home.run } else { none }
}

fn RowTree.spot_of(self, slot: Slot) -> Spot {
  claim result.run == @node_run(slot), result.index == @node_index(slot)

  home = @home(slot)
  if home.index == at_head { @runs[home.run].holder() } else { home }
}

// Reads a run on the way up, and starts loading those before it, where the runs above it are
// packed. A cache line has about 5.
inline fn RowTree.climb_to(self, id: RunId) -> Run {
  for line in 1..=8 { @runs.prefetch(Int(id) - 5 * line) }
  @runs[id]
}

fn RowTree.position(self, spot: Spot) -> Size { @runs[spot.run].first() + spot.index }

fn RowTree.cell(self, spot: Spot) -> Cell {
  claim result == @cell_at(spot.run, spot.index)

  @cells[@position(spot)]
}

// Returns the run that a cell leads to, if it's a group's or that of a node with children.
fn RowTree.run_below(self, cell: Cell) -> RunId {
  if cell.is_group() { cell.id } else { @home(cell.id).run }
}

// Returns the position of that run's first cell.
inline fn RowTree.first_below(self, cell: Cell) -> Size {
  claim if @below(cell) != nothing and cell.shortcut() == min(@first(@below(cell)), far) {
    result == @first(@below(cell))
  }

  if cell.shortcut() == far { @runs[@run_below(cell)].first() } else { cell.shortcut() }
}

// Returns the rows that a run's first few cells take up. Whether there are any is too hard to
// predict for a branch, so it always reads the end before this one.
inline fn RowTree.rows_before(self, first: Size, index: Size) -> u32 {
  @ends[first + index - 1] * u32(index != 0)
}

fn RowTree.rows_in(self, run: RunId) -> u32 {
  claim result == @total(run)

  if @runs[run].count == 0 { 0 } else { @ends[@runs[run].first() + @runs[run].count - 1] }
}

// Returns the rows that a node's children take up when they're visible.
fn RowTree.rows_inside(self, slot: Slot) -> u32 {
  claim result == @total(@head(slot))

  @rows_in(@head_of(slot) else return 0)
}

// Returns the rows that a cell takes up when it's visible.
fn RowTree.span(self, spot: Spot) -> u32 {
  claim result == @offset(spot.run, spot.index + 1) - @offset(spot.run, spot.index)

  first = @runs[spot.run].first()
  @ends[first + spot.index] - @rows_before(first, spot.index)
}

internal fn RowTree.row_count(self) -> Size {
  claim result == @total(top)
  claim if @is_sound() { result == @hierarchy.walk().size } by {
    offset_counts_rows(self, top, @count(top))
    root_has_all_rows(@hierarchy)
  }

  @rows_in(top)
}

internal fn RowTree.is_open(self, slot: Slot) -> Bool {
  proved require @is_sound(), @has(slot)
  claim result == @hierarchy.is_open(slot)

  proof {
    node_has_cell(self, slot)
    cell_is_holder(self, @node_run(slot), @node_index(slot))
  }

  home = @home(slot)
  if home.index == at_head { @runs[home.run].kind is :open } else { @cell(home).is_open() }
}

internal fn RowTree.is_match(self, slot: Slot) -> Bool {
  proved require @is_sound(), @has(slot)
  claim result == @hierarchy.is_match(slot)

  proof cell_is_holder(self, @node_run(slot), @node_index(slot))

  @cell(@spot_of(slot)).is_match()
}

internal fn RowTree.is_kept(self, slot: Slot) -> Bool {
  proved require @is_sound(), @has(slot)
  claim result == @hierarchy.is_kept(slot)

  proof cell_gives_rows(self, slot)
  @span(@spot_of(slot)) > 0
}

// Returns none if the node is hidden or filtered out.
internal fn RowTree.row_of(self, slot: Slot) -> Size? {
  proved require @is_sound(), @has(slot)
  claim if result is some(row) {
    @hierarchy.has_row(slot) and row == @hierarchy.row(slot)
  } else {
    not @hierarchy.has_row(slot)
  }

  proof cell_gives_rows(self, slot)

  var spot = @spot_of(slot), row: Size = 0
  if @span(spot) == 0 { return none }
  loop {
    invariant @holds(spot.run, spot.index),
      row + @row_at(spot.run, spot.index) == @hierarchy.row(slot)
    invariant @hierarchy.shows_children(@owner(spot.run)) == @hierarchy.is_visible(slot)

    proof cell_leads_up(self, spot.run, spot.index)
    run = @climb_to(spot.run)
    if run.kind is :closed { return none }
    row += @rows_before(run.first(), spot.index)
    if spot.run == top { return row }
    row += Int(run.kind is :open)
    spot = run.holder()
  }
}

// Returns a node if it's kept, or else its innermost ancestor that is, or else the root.
internal fn RowTree.nearest_kept(self, slot: Slot) -> Slot {
  proved require @is_sound(), @has(slot)
  claim @hierarchy.has(result), @hierarchy.is_kept(result), @hierarchy.is_within(slot, result)
  claim every above: Int {
    if @hierarchy.is_within(slot, above) and @hierarchy.is_kept(above) {
      @hierarchy.is_within(result, above)
    }
  }

  var node = slot
  while node != root and not @is_kept(node) {
    proof hierarchy.within_parent(@hierarchy, slot, node)
    node = @parent_of(node)
  }

  node
}

// Returns the row of a kept node's outermost collapsed ancestor, or its own if it has none.
internal fn RowTree.nearest_row(self, slot: Slot) -> Size {
  spec shown = @hierarchy.stand_in(slot)
  proved require @is_sound(), @has(slot)
  claim result == @hierarchy.row(shown)

  proof {
    node_has_cell(self, slot)
    cell_gives_rows(self, slot)
  }

  var spot = @spot_of(slot), row: Size = 0
  loop {
    invariant if @hierarchy.shows_children(@owner(spot.run)) {
      row + @row_at(spot.run, spot.index) == @hierarchy.row(shown)
    } else {
      @hierarchy.stand_in(@owner(spot.run)) == shown
    }

    proof {
      cell_leads_up(self, spot.run, spot.index)
      run_leads_up(self, spot.run)
    }

    run = @climb_to(spot.run)
    row += @rows_before(run.first(), spot.index)
    if spot.run == top { return row }
    row = if run.kind is :closed { 0 } else { row + Int(run.kind is :open) }
    spot = run.holder()
  }
}

// Returns the head of the family that a run is part of.
fn RowTree.head_above(self, run: RunId) -> RunId {
  proved require @is_sound(), @is_used(run)
  claim result == @head(@owner(run)),
    @is_used(result),
    @owner(result) == @owner(run),
    not @is_group(result)

  var at = run
  while @runs[at].kind is :group {
    invariant @is_used(at), @owner(at) == @owner(run)

    proof group_has_fork(self, at)
    at = @runs[at].up
  }

  at
}

internal fn RowTree.parent_of(self, slot: Slot) -> Slot {
  proved require @is_sound(), @has(slot)
  claim result == @hierarchy.parent(slot), @hierarchy.has(result)

  proof node_has_cell(self, slot)
  head = @head_above(@spot_of(slot).run)
  proof run_leads_up(self, head)
  if head == top { root } else { @cell(@runs[head].holder()).id }
}

fn RowTree.is_fork(self, run: RunId) -> Bool {
  claim if @is_linked() { result == (@count(run) > 0 and @height(run) > 0) }

  @runs[run].count > 0 and @cells[@runs[run].first()].is_group()
}

// Returns how many of a family's nodes are in a run or its groups.
fn RowTree.siblings_in(self, run: RunId) -> Size { @siblings_of(@runs[run], @is_fork(run)) }

// A fork keeps that count in one more end, after those of its cells.
fn RowTree.siblings_of(self, run: Run, is_fork: Bool) -> Size {
  if is_fork { @ends[run.first() + max_cells] } else { run.count }
}

// Returns a fork's cells, and whether their groups are forks too, which is so of all or none.
fn RowTree.groups_in(self, fork: RunId) -> ([Cell], Bool) {
  first = @runs[fork].first()
  (@cells[first..first + @runs[fork].count], @is_fork(@cells[first].id))
}

// Returns how many of a family's nodes are in a fork's first few groups.
fn RowTree.siblings_before(self, fork: RunId, index: Size) -> Size {
  proved require @is_linked(),
    @is_nested(),
    @families_are_whole(),
    @height(fork) > 0,
    0 < @count(fork),
    index <= @count(fork)
  proved require every at in 0..@count(fork) { @is_settled(@id_at(fork, at)) }
  claim result == @bound(fork, index) - @start(fork)

  (groups, are_forks) = @groups_in(fork)
  proof cell_is_holder(self, fork, 0)
  prove are_forks == (@height(fork) > 1)
  var siblings: Size = 0
  for at, group in groups[..index] {
    invariant siblings == @bound(fork, at) - @start(fork)

    prove group.id == @id_at(fork, at)
    siblings += @siblings_of(@runs[group.id], are_forks)
  }

  siblings
}

internal fn RowTree.child_count(self, parent: Slot) -> Size {
  claim if @is_sound() and @hierarchy.has(parent) {
    result == @hierarchy.children(parent).size
  } by {
    prove @owns_head(parent), @is_settled(@head(parent)), @run_is_owned(@head(parent))
    if @head(parent) != nothing { run_spans_range(self, @head(parent)) }
  }

  @siblings_in(@head_of(parent) else return 0)
}

internal fn RowTree.child_at(self, parent: Slot, index: Size) -> Slot {
  require index < @child_count(parent)
  proved require @is_sound(), @hierarchy.has(parent), index < @hierarchy.children(parent).size
  claim result == @hierarchy.children(parent)[index], @has(result)

  var run = @home(parent).run, offset: Size = index
  while @is_fork(run) {
    invariant @is_used(run),
      @owner(run) == parent,
      @start(run) + offset == index,
      index < @stop(run)

    (run, offset) = @group_with(run, offset)
  }

  proof {
    run_spans_range(self, run)
    cell_is_holder(self, run, offset)
    child_follows_parent(@hierarchy, @id_at(run, offset))
  }

  @cell(Spot { run, index: offset }).id
}

// Finds the group that has one of a fork's nodes, and returns which of its own nodes that is.
inline fn RowTree.group_with(self, fork: RunId, index: Size) -> (RunId, Size) {
  proved require @is_sound(), @count(fork) > 0, @height(fork) > 0
  claim @is_used(result.0),
    @owner(result.0) == @owner(fork),
    @start(result.0) + result.1 == @start(fork) + index,
    @start(fork) + index < @stop(result.0)

  (groups, are_forks) = @groups_in(fork)
  proof cell_is_holder(self, fork, 0)
  prove are_forks == (@height(fork) > 1)
  var offset = index
  for at, group in groups {
    invariant @bound(fork, at) + offset == @start(fork) + index

    proof {
      cell_is_holder(self, fork, at)
      cell_has_count_and_order(self, fork, at)
    }

    prove group.id == @id_at(fork, at), @is_settled(group.id)
    siblings = @siblings_of(@runs[group.id], are_forks)
    if offset < siblings { return (group.id, offset) }
    offset -= siblings
  }

  panic("a fork's groups have all of its nodes")
}

// Returns how many siblings come before a node.
internal fn RowTree.index_of(self, slot: Slot) -> Size {
  proved require @is_sound(), @has(slot)
  claim result == @hierarchy.index(slot)

  proof node_has_cell(self, slot)
  @index_in_family(@spot_of(slot))
}

fn RowTree.index_in_family(self, spot: Spot) -> Size {
  proved require @is_sound(), @is_used(spot.run)
  claim result == @start(spot.run) + spot.index

  var id = spot.run, index = spot.index
  while @runs[id].kind is :group {
    invariant @is_used(id), @start(id) + index == @start(spot.run) + spot.index

    proof group_has_fork(self, id)

    run = @runs[id]
    index += @siblings_before(run.up, run.index)
    id = run.up
  }

  index
}

// Pushes an item or doesn't, where that's too hard to predict for a branch.
inline fn push_if<T: Owned>(is_wanted: Bool, edit items: List<T>, take item: T) {
  claim identical(items, if is_wanted { old items + [item] } else { old items })

  items.push(item)
  items.truncate(items.size - Int(not is_wanted))
}
