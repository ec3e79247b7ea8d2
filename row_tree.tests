// These tests look inside the tree, for faults that would only make the outline slow, or wrong
// later.
import random

// Checks every run's links, counts and balance, and that no memory is lost or used twice.
fn expect_sound(tree: RowTree) {
  var uses = List.filled(tree.cells.size, 0), run_count = 0
  _ = expect_sound_run(tree, top, edit uses, edit run_count)
  for class, newest in tree.spare_blocks {
    var first = newest
    while first != 0 {
      mark(edit uses, first, block_sizes[class])
      first = tree.next_spare_block(first)
    }
  }

  expect uses[0] == 0 and uses[1..].all(count => count == 1)
  expect run_count + Set.of(tree.spare_runs).size == tree.runs.size
  expect run_count + tree.spare_runs.size == tree.runs.size
}

fn mark(edit uses: [Int], first: Size, size: Size) {
  for edit count in uses[first..first + size] { count += 1 }
}

// The height is the number of forks between a run and its nodes.
type Totals { rows: Int = 0, siblings: Int = 0, height: Int = 0 }

fn expect_sound_run(tree: RowTree, id: RunId, edit uses: [Int], edit run_count: Int) -> Totals {
  run = tree.runs[id]
  is_fork = tree.is_fork(id)
  fewest = if run.kind is :group { 4 } else if is_fork { 2 } else { Int(id != top) }
  expect fewest <= run.count <= 32
  mark(edit uses, run.first(), block_sizes[class_of(run.count, is_fork)])
  run_count += 1

  var totals = Totals {}
  for index, cell in tree.cells[run.first()..run.first() + run.count] {
    expect cell.is_group() == is_fork and cell.is_last() == (index + 1 == run.count)
    var below = Totals {}
    if cell.has_cells_below() {
      below_id = if is_fork { cell.id } else { tree.head_of(cell.id) else panic("it has a head") }
      below_run = tree.runs[below_id]
      kind: Kind = if is_fork { :group } else if cell.is_open() { :open } else { :closed }
      expect below_run.holder() == Spot { run: id, index } and below_run.kind == kind
      expect tree.first_below(cell) == below_run.first()
      below = expect_sound_run(tree, below_id, edit uses, edit run_count)
    } else {
      expect not is_fork and tree.home(cell.id) == Spot { run: id, index }
    }

    if is_fork {
      expect cell.is_open()
        and not cell.is_match()
        and (index == 0 or totals.height == below.height + 1)
      totals.height = below.height + 1
    }

    totals.siblings += if is_fork { below.siblings } else { 1 }
    if cell.is_match() or below.rows > 0 {
      totals.rows += Int(not is_fork) + (if cell.is_open() { below.rows } else { 0 })
    }

    expect tree.ends[run.first() + index] == totals.rows
  }

  expect tree.siblings_in(id) == totals.siblings
  totals
}

// Makes the next insert, move or removal pack the tree. A pool that's small enough to pack has no
// shortcut that's `far`, so this undoes `forget_shortcuts` first.
pub fn make_packing_due(edit tree: RowTree) {
  for id in 1..tree.runs.size {
    if tree.runs[id].count > 0 { tree.point_at(RunId(id)) }
  }

  tree.strays = 1 << 40
}

// Makes every run seem too far into the pool for a shortcut. A pool that's really so large is never
// packed, and packing this one would panic. So call this again within `min_strays` strays.
pub fn forget_shortcuts(edit tree: RowTree) {
  for id in 1..tree.runs.size {
    run = tree.runs[id]
    if run.count > 0 { tree.cells[tree.position(run.holder())].set_shortcut(far) }
  }

  tree.strays = 0
}

// A tree has no `==`, since some of its fields are only for proofs. This compares all the others.
pub fn is_same(a: RowTree, b: RowTree) -> Bool {
  a.homes == b.homes
    and a.runs == b.runs
    and a.cells == b.cells
    and a.ends == b.ends
    and a.spare_runs == b.spare_runs
    and a.spare_blocks == b.spare_blocks
    and a.strays == b.strays
}

// Returns the place that has this many of a parent's children before it.
fn RowTree.place_at(self, parent: Slot, index: Size) -> Place {
  if index == 0 { return :first_in(parent) }
  if index == @child_count(parent) { return :last_in(parent) }
  if index % 2 == 0 {
    :before(@child_at(parent, index))
  } else {
    :after(@child_at(parent, index - 1))
  }
}

fn RowTree.add(
  edit self,
  parent: Slot,
  index: Size,
  is_open: Bool = true,
  is_match: Bool = true,
) -> Slot {
  slot = Slot(@homes.size)
  _ = @insert(slot, @place_at(parent, index), is_open, is_match)
  slot
}

fn RowTree.expect_rows(self, slots: [Slot]) {
  expect @row_count() == slots.size
  for row, slot in slots { expect @slot_at(row).0 == slot and @row_of(slot) == row }
  if slots.is_empty() { return }

  expect @map_lines(RowRange { start: 0, count: slots.size }, line => line.slot) == slots
}

fn RowTree.expect_children(self, parent: Slot, slots: [Slot]) {
  expect @child_count(parent) == slots.size
  for index, slot in slots {
    expect @child_at(parent, index) == slot
    expect @index_of(slot) == index and @parent_of(slot) == parent
  }
}

type Order = forward | backward | middle | shuffled

fn Order.pick(self, size: Size, edit rng: random.Rng) -> Size {
  match self {
    :forward => size - 1
    :backward => 0
    :middle => size / 2
    :shuffled => rng.below(size)
  }
}

// This many siblings need two levels of forks.
const many = 1500

test "siblings stay in order and in balance, wherever they're inserted" {
  set_time_limit(120s)
  order = each(Order.all)
  var tree = RowTree.new(), slots = List<Slot>(), rng = random.new(1)
  for _ in 0..many {
    index = order.pick(slots.size + 1, edit rng)
    slots.insert(index, tree.add(root, index))
    if slots.size <= 200 or slots.size % 25 == 0 { expect_sound(tree) }
  }

  expect tree.is_fork(tree.cell(Spot { run: top, index: 0 }).id)
  tree.expect_rows(slots)
  tree.expect_children(root, slots)
}

test "filtered-out siblings have no rows, as their groups split, merge and are packed" {
  set_time_limit(120s)
  share = each(0.005, 0.5)
  var tree = RowTree.new(), slots = List<Slot>(), kept = Set<Slot>(), rng = random.new(5)
  folder = tree.add(root, 0, is_match: false)
  for _ in 0..many {
    index = rng.below(slots.size + 1)
    is_match = rng.chance(share)
    slots.insert(index, tree.add(folder, index, true, is_match))
    if is_match { kept.add(slots[index]) }
  }

  tree.expect_children(folder, slots)
  while not slots.is_empty() {
    _ = tree.remove(slots.remove(rng.below(slots.size)))
    if slots.size % 200 == 0 { tree.pack() }
    if slots.size % 50 == 0 {
      expect_sound(tree)
      shown = slots.filter(slot => kept.has(slot))
      tree.expect_rows(if shown.is_empty() { [] } else { [folder] + shown })
      for index, slot in shown {
        line = tree.map_lines(RowRange { start: index + 1, count: 1 }, line => line)[0]
        expect line.slot == slot and line.is_last_child == (index + 1 == shown.size)
      }
    }
  }
}

test "only an open node's children have rows" {
  var tree = RowTree.new()
  open = tree.add(root, 0)
  closed = tree.add(root, 1, is_open: false)
  last = tree.add(root, 2)
  shown = tree.add(open, 0)
  hidden = tree.add(closed, 0)
  expect_sound(tree)
  tree.expect_rows([open, shown, closed, last])
  expect tree.row_of(hidden) is none
}

test "siblings stay in order and in balance, wherever they're removed" {
  set_time_limit(120s)
  order = each(Order.all)
  var tree = RowTree.new(), slots = List<Slot>(), rng = random.new(2)

  // Inserting in the middle too leaves some groups so full that a neighbor can't merge with them.
  for index in 0..many {
    at = if index < many * 7 / 8 { index } else { rng.below(index) }
    slots.insert(at, tree.add(root, at))
  }

  while not slots.is_empty() {
    row = order.pick(slots.size, edit rng)
    expect tree.remove(slots.remove(row)).1 == RowRange { start: row, count: 1 }
    if slots.size <= 200 or slots.size % 25 == 0 {
      expect_sound(tree)
      tree.expect_rows(slots)
    }
  }
}

test "the places beside a node are known, even at the edge of its group" {
  var tree = RowTree.new()
  slots = List.filled_by(100, index => tree.add(root, index))
  for index, slot in slots {
    for other, sibling in slots {
      expect tree.is_beside(:before(sibling), slot) == (other == index or other == index + 1)
      expect tree.is_beside(:after(sibling), slot) == (other == index or other == index - 1)
    }
  }
}

test "a run that's too far into the pool for a shortcut is still found" {
  var cell = Cell { id: 1, bits: open_flag }
  cell.set_shortcut(each(far, far + 1, 1 << 39))
  expect cell.shortcut() == far and cell.is_open()

  var run = Run { kind: :open }
  run.set_first((1 << 39) + far)
  expect run.first() == (1 << 39) + far

  var tree = RowTree.new(), slots = List<Slot>()
  for index in 0..40 {
    parent = tree.add(root, index)
    slots.extend([parent, tree.add(parent, 0)])
  }

  for edit other in tree.cells {
    if other.has_cells_below() { other.set_shortcut(far) }
  }

  expect_sound(tree)
  tree.expect_rows(slots)
}

test "forks split and merge when every run is too far for a shortcut" {
  set_time_limit(120s)
  var tree = RowTree.new(), slots = List<Slot>(), rng = random.new(4)
  folder = tree.add(root, 0)
  for _ in 0..many {
    forget_shortcuts(edit tree)
    index = rng.below(slots.size + 1)
    slots.insert(index, tree.add(folder, index))
  }

  while not slots.is_empty() {
    forget_shortcuts(edit tree)
    index = rng.below(slots.size)
    expect tree.remove(slots.remove(index)).1 == RowRange { start: index + 1, count: 1 }
    if slots.size <= 40 or slots.size % 50 == 0 {
      expect_sound(tree)
      tree.expect_rows([folder] + slots)
    }
  }
}

test "an edit packs the tree once that's due" {
  var tree = RowTree.new()
  slots = List.filled_by(3, index => tree.add(root, index))
  make_packing_due(edit tree)
  match each(0..3) {
    0 => _ = tree.add(root, 0)
    1 => _ = tree.move(slots[0], :last_in(root))
    else => _ = tree.remove(slots[0])
  }

  expect tree.strays == 0
  expect_sound(tree)
}

test "packing keeps every row and every family, and leaves no spare memory" {
  var tree = RowTree.new(), slots = List<Slot>(), rng = random.new(3)
  for index in 0..many {
    slots.push(tree.add(root, rng.below(index + 1), rng.chance(0.7)))
  }

  for _ in 0..many {
    parent = slots[rng.below(if rng.chance(0.3) { 4 } else { slots.size })]
    slots.push(tree.add(parent, rng.below(tree.child_count(parent) + 1), rng.chance(0.7)))
  }

  before = copy tree
  tree.pack()
  expect_sound(tree)
  expect tree.spare_runs.is_empty() and tree.spare_blocks.all(first => first == 0)
  expect tree.runs.is_sorted_by(run => run.first())
  tree.expect_rows(List.filled_by(before.row_count(), row => before.slot_at(row).0))
  for slot in slots {
    expect tree.is_open(slot) == before.is_open(slot)
    tree.expect_children(
      slot,
      List.filled_by(before.child_count(slot), at => before.child_at(slot, at)),
    )
  }
}

test "a tree whose families grow by turns is packed by its edits" {
  var tree = RowTree.new()
  var tips = List.filled_by(500, index => tree.add(root, index))
  for _ in 0..10 {
    for edit tip in tips { tip = tree.add(tip, 0) }
  }

  expect_sound(tree)
  expect tree.runs.count(run => not is_near(run.first(), tree.position(run.holder()))) < 2000
}

test "packing adds only a constant to the average edit, even in a large tree" {
  set_time_limit(120s)
  var tree = RowTree.new(), packed_nodes = 0
  folder = tree.add(root, 0)
  _ = tree.add(folder, 0)
  for _ in 0..200_000 {
    _ = tree.insert(Slot(tree.homes.size), :last_in(root), false)
  }

  // Each move of a node that has children makes a stray, and only packing takes any away.
  moves = 10_000
  for count in 0..moves {
    strays = tree.strays
    _ = tree.move(folder, if count % 2 == 0 { :last_in(root) } else { :first_in(root) })
    if tree.strays <= strays { packed_nodes += tree.homes.size }
  }

  expect 0 < packed_nodes <= 100 * moves
}

test "the tree stays sound as branches open, close, move and are replaced" (seed: u32) {
  var tree = RowTree.new(), slots = List<Slot>(), rng = random.new(seed)
  for index in 0..40 { slots.push(tree.add(root, index, rng.chance(0.5))) }
  for _ in 0..90 {
    slot = slots[rng.below(slots.size)]
    parent = slots[rng.below(5)]
    match rng.below(10) {
      9 => _ = tree.match_only(slots.filter(_ => rng.chance(0.2)), tree.list_all(slots.size).1)
      7 | 8 => _ = tree.set_match(slot, rng.chance(0.3))
      6 => tree.pack()
      0 => _ = tree.set_open(parent, rng.chance(0.5))
      1 => _ = tree.open_ancestors(slot)
      2 => {
        (gone, _) = tree.remove(slot)
        slots.retain(other => not gone.has(other))
        for vacant in gone {
          expect_sound(tree)
          _ = tree.insert(vacant, :first_in(root), rng.chance(0.5))
          slots.push(vacant)
        }
      }
      else => {
        place = tree.place_at(parent, rng.below(tree.child_count(parent) + 1))
        if not tree.is_inside(place, slot) and not tree.is_beside(place, slot) {
          _ = tree.move(slot, place)
        }
      }
    }

    expect_sound(tree)
  }
}

// Adds a folder in slot 1, with a branch whose shape depends only on the seed. Returns the slots.
fn RowTree.add_branch(edit self, seed: u32) -> List<Slot> {
  var slots: List<Slot> = [1], rng = random.new(seed)
  _ = @insert(1, :first_in(root), true)
  parent_count = rng.between(1, 10)
  for slot in 2..80 {
    parent = slots[rng.below(min(parent_count, slots.size))]
    place = @place_at(parent, rng.below(@child_count(parent) + 1))
    _ = @insert(Slot(slot), place, rng.chance(0.5))
    slots.push(Slot(slot))
  }

  slots
}

test "a branch fits in the memory that a removed one freed" (seed: u32, is_one_by_one: Bool) {
  var tree = RowTree.new(), sizes = List<(Size, Size)>()
  for _ in 0..2 {
    slots = tree.add_branch(seed)
    for slot in reverse slots.first_items(if is_one_by_one { slots.size } else { 1 }) {
      _ = tree.remove(slot)
    }

    sizes.push((tree.runs.size, tree.cells.size))
  }

  expect sizes[1] == sizes[0]
}
