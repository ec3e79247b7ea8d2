// Makes the same calls on an outline and on the plain model, and compares them after each one.
import outline { Change, Changes, NodeId, Outline, Place, RowRange }
import random
import ./model { Model }

// A number in a step picks one of the nodes.
type Side = start | end | first_child_of | last_child_of | before | after

type Step =
  | insert(Side, u16, Bool, Bool)
  | move(u16, Side, u16)
  | remove(u16)
  | expand(u16)
  | collapse(u16)
  | toggle(u16)
  | reveal_node(u16)
  | set_match(u16, Bool)
  | filter(u8, u8)
  | clear_filter
  | make_packing_due
  | forget_shortcuts

type Pair {
  outline: Outline<Int> = Outline.new(),
  model: Model = Model {},
  // Every id that the outline has returned.
  issued: List<NodeId> = [],
}

fn pick(model: Model, number: u16) -> NodeId { model.items[Int(number) % model.items.size].node }

fn Pair.place(self, side: Side, number: u16) -> Place {
  if @model.items.is_empty() { return :start }
  match side {
    :start => :start
    :end => :end
    :first_child_of => :first_child_of(pick(@model, number))
    :last_child_of => :last_child_of(pick(@model, number))
    :before => :before(pick(@model, number))
    :after => :after(pick(@model, number))
  }
}

fn is_picked(value: Int, period: u8, phase: u8) -> Bool { (value + phase) % (Int(period) + 1) == 0 }

// What a step says that it did to the rows. One that's skipped or refused has an empty Change.
type Report = change(Change) | changes(Changes)

// Takes a step in both, and checks all that it returns but its report.
fn Pair.apply(edit self, step: Step) -> Report {
  if @model.items.is_empty() and step is not :insert(_, _, _, _) | :filter(_, _) | :clear_filter {
    return :change(Change {})
  }

  match step {
    :insert(side, number, is_expanded, is_match) => {
      place = @place(side, number)
      inserted = @outline.insert(place, @issued.size, is_expanded, is_match)
      @model.insert(place, inserted.node, @issued.size, is_expanded, is_match)
      expect not @issued.has(inserted.node)
      @issued.push(inserted.node)
      :change(inserted.change)
    }
    :move(number, side, target) => {
      node = pick(@model, number)
      place = @place(side, target)
      if @model.is_inside(place, node) {
        expect @outline.move(node, place) fails :into_itself
        return :change(Change {})
      }

      @model.move(node, place)
      :change(@outline.move(node, place))
    }
    :remove(number) => {
      node = pick(@model, number)
      removed = @outline.remove(node)
      expect removed.values == @model.branch(node).map(item => item.value)
      @model.remove(node)
      :change(removed.change)
    }
    :expand(number) => {
      node = pick(@model, number)
      @model.set_expanded(node, true)
      :change(@outline.expand(node))
    }
    :collapse(number) => {
      node = pick(@model, number)
      @model.set_expanded(node, false)
      :change(@outline.collapse(node))
    }
    :toggle(number) => {
      node = pick(@model, number)
      @model.set_expanded(node, not @model.items[@model.at(node)].is_expanded)
      :change(@outline.toggle(node))
    }
    :reveal_node(number) => {
      node = pick(@model, number)
      if not @model.is_kept(node) {
        expect @outline.reveal_node(node) fails :filtered_out
        return :change(Change {})
      }

      for ancestor in @model.ancestors(node) { @model.set_expanded(ancestor.node, true) }
      :change(@outline.reveal_node(node))
    }
    :set_match(number, is_match) => {
      node = pick(@model, number)
      @model.set_match(node, is_match)
      :change(@outline.set_match(node, is_match))
    }
    :filter(period, phase) => {
      var asked = List<Int>()
      filtered = @outline.filter(value => {
        asked.push(value)
        is_picked(value, period, phase)
      })

      expect asked == @model.items.map(item => item.value)
      expect filtered.matches == @model.filter(value => is_picked(value, period, phase))
      :changes(filtered.changes)
    }
    :clear_filter => {
      _ = @model.filter(_ => true)
      :changes(@outline.clear_filter())
    }
    :forget_shortcuts => {
      outline.forget_shortcuts(edit @outline)
      :change(Change {})
    }
    :make_packing_due => {
      outline.make_packing_due(edit @outline)
      :change(Change {})
    }
  }
}

// Takes a step, and expects its report to name exactly the rows that came and went.
fn Pair.take_step(edit self, step: Step) {
  before = copy @model
  match @apply(step) {
    :change(change) => expect_change(step, change, before, @model)
    :changes(changes) => expect_changes(changes, before.visible(), @model.visible())
  }
}

fn expect_change(step: Step, change: Change, before: Model, after: Model) {
  // A row's depth is part of it, so a node that only moves to another level has to be reported.
  var screen = before.rows().map(row => (row.node, row.depth))
  visible = after.rows().map(row => (row.node, row.depth))
  if change.removed is some(range) {
    expect range.count > 0
    screen.remove_range(range.start, range.start + range.count)
  }

  if change.added is some(range) {
    expect range.count > 0
    for row in range.start..range.start + range.count { screen.insert(row, visible[row]) }
  }

  expect screen == visible
  if step is :move(number, _, _) and after != before {
    // It's what removing the branch would report, and not the rows that the branch passed.
    var between = copy before
    between.remove(pick(before, number))
    expect without(before.visible(), change.removed) == between.visible()
    expect without(after.visible(), change.added) == between.visible()
  } else {
    expect change.removed is none or change.added is none
  }
}

// Expects the ranges to name just the rows that went and came, and a list that applies them to
// agree.
fn expect_changes(changes: Changes, before: [NodeId], after: [NodeId]) {
  expect_missing(changes.removed, before, after)
  expect_missing(changes.added, after, before)
  var screen = copy before
  for range in reverse changes.removed { screen = without(screen, range) }
  for range in changes.added {
    for row in range.start..range.start + range.count { screen.insert(row, after[row]) }
  }

  expect screen == after
}

fn expect_missing(ranges: [RowRange], rows: [NodeId], others: [NodeId]) {
  var previous_end = -1
  for range in ranges {
    expect range.count > 0 and range.start > previous_end
    previous_end = range.start + range.count
  }

  expect ranges.flat_map(range => copy rows[range.start..range.start + range.count])
    == rows.filter(node => not others.has(node))
}

fn without(take nodes: List<NodeId>, rows: RowRange?) -> List<NodeId> {
  if rows is some(range) { nodes.remove_range(range.start, range.start + range.count) }
  nodes
}

// This isn't a Step, since generated steps would then seldom build much of an outline.
fn Pair.clear(edit self) {
  before = @model.visible()
  @model.clear()
  change = @outline.clear()
  expect change.added is none and change.removed?.count != 0
  expect without(before, change.removed) == @model.visible()
}

fn Pair.expect_agreement(self) {
  visible = @model.visible()
  expect @outline.size == @model.items.size and @outline.row_count() == visible.size
  for row in -1..=visible.size { expect @outline.node_at(row) == visible.get(row) }

  rows = @model.rows()
  expect @outline.rows(0, rows.size) == rows
  for start in 0..rows.size {
    expect @outline.rows(start, 7) == rows[start..].first_items(7)
  }

  for row in rows {
    ancestors = @model.ancestors(row.node).map(item => item.node)
    expect @outline.ancestors(row.number) == rows.filter(other => ancestors.has(other.node))
  }

  for node in @issued { expect @outline.has(node) == (@model.find(node) is not none) }
  for item in @model.items {
    expect @outline.get(item.node) == item.value
    expect @outline.is_expanded(item.node) == item.is_expanded
    expect @outline.row_of(item.node) == visible.find(item.node)
    expect @outline.is_match(item.node) == item.is_match
    expect @outline.is_kept(item.node) == @model.is_kept(item.node)
    path = @model.ancestors(item.node) + [item]
    if path.last_where(above => visible.has(above.node)) is some(nearest) {
      expect @outline.nearest_row(item.node) == visible.find(nearest.node)
    } else {
      expect @outline.nearest_row(item.node) fails :filtered_out
    }

    if @model.is_kept(item.node) {
      outermost = path.first_where(above => not above.is_expanded)?.node else item.node
      expect @outline.nearest_row(item.node) == visible.find(outermost)
    }
  }

  @expect_same_families()
}

fn Pair.expect_same_families(self) {
  var families = Map<NodeId?, List<NodeId>>.of_pairs([(none, [])])
  for item in @model.items {
    families[item.node] = []
    families.get_or_insert(@model.ancestors(item.node).last()?.node, []).push(item.node)
  }

  for parent, children in families {
    expect @outline.child_count(parent) == children.size
    for index in -1..=children.size {
      expect @outline.child_at(parent, index) == children.get(index)
    }

    for index, child in children {
      expect @outline.parent(child) == parent and @outline.index_of(child) == index
    }
  }
}

test "an outline agrees with the model after every step" (steps: List<Step>) {
  var pair = Pair {}
  for step in steps {
    pair.take_step(step)
    pair.expect_agreement()
  }
}

test "it still agrees when it's emptied between lists of steps" (lists: [List<Step>; 3]) {
  var pair = Pair {}
  for steps in lists {
    for step in steps {
      pair.take_step(step)
      pair.expect_agreement()
    }

    pair.clear()
    pair.expect_agreement()
  }
}

// Generated lists of steps are too short to grow deep branches or tall sibling trees.
type Shape = wide | deep | mixed

// The share is that of the nodes that match.
fn random_step(shape: Shape, share: F64, edit rng: random.Rng) -> Step {
  sides: List<Side> = match shape {
    :wide => [:before, :after, :before, :after, :before, :after, :last_child_of]
    :deep => [:first_child_of, :last_child_of]
    :mixed => Side.all
  }

  side = sides[rng.below(sides.size)]
  number = u16(rng.below(1 << 16))
  match rng.below(21) {
    0 => :expand(number)
    1 => :collapse(number)
    2 => :toggle(number)
    3 => :reveal_node(number)
    4 | 5 | 6 => :move(u16(rng.below(1 << 16)), side, number)
    7 => :remove(number)
    8 => :make_packing_due
    9 => :forget_shortcuts
    10 | 11 => :set_match(number, rng.chance(share))
    12 => if rng.chance(share) {
      :clear_filter
    } else {
      :filter(u8(rng.below(12)), u8.wrap(number))
    }
    else => :insert(side, number, rng.chance(0.8), rng.chance(share))
  }
}

test "an outline agrees with the model through a long run" {
  set_time_limit(120s)
  shape = each(Shape.all)
  share = each(1.0, 0.2)
  var pair = Pair {}, rng = random.new(each(1, 2, 3))
  for count in 1..=470 {
    pair.take_step(random_step(shape, share, edit rng))
    if count % 10 == 0 { pair.expect_agreement() }
  }
}

test "an outline agrees with the model as it's filled and emptied again and again" {
  set_time_limit(120s)
  shape = each(Shape.all)
  var pair = Pair {}, rng = random.new(4)
  for share in [1.0, 0.2, 1.0] {
    for count in 1..=200 {
      pair.take_step(random_step(shape, share, edit rng))
      if count % 10 == 0 { pair.expect_agreement() }
    }

    pair.clear()
    pair.expect_agreement()
  }
}

// A family is only split into groups past 32 children, and that's more than the others often reach.
test "an outline with wide families agrees with the model" (seed: u32) {
  set_time_limit(120s)
  var pair = Pair {}, rng = random.new(seed)
  share = each(1.0, 0.1)
  for _ in 0..rng.between(30, 40) { _ = pair.apply(:insert(:end, 0, true, rng.chance(share))) }
  parent = u16(rng.below(30))
  for _ in 0..rng.between(30, 40) {
    _ = pair.apply(:insert(:last_child_of, parent, true, rng.chance(share)))
  }

  for _ in 0..20 { pair.take_step(random_step(:mixed, share, edit rng)) }
  pair.expect_agreement()
}
