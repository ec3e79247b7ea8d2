// An outline that's used as a scrolling list, by a caller who picks its nodes and rows at random.
import outline { Change, NodeId, Outline, Place, Row }
import random
import ./plans { Plan }

// Each kind of action, and its share of the load.
pub table Action | share: Int {
  scroll         | 3
  jump           | 3
  row_to_node    | 10
  node_to_row    | 10
  collapse       | 5
  expand         | 5
  reveal_node    | 1
  move           | 1
  insert         | 1
  remove         | 1
}

const window_height = 60

pub type Session {
  pub readonly tree: Outline<Int> = Outline.new(),
  // By the plan's numbers. Some of these get removed.
  nodes: List<NodeId> = [],
  // The branches to expand, oldest first. A huge one goes to the front, so that it isn't closed for
  // long, and the share of rows that are visible stays about the same.
  closed: Deque<NodeId> = Deque(),
  top: Int = 0,
  rng: random.Rng,
  // A hash of every answer, which two versions of the package have to agree on.
  pub readonly checksum: Int = 0,
}

pub fn Session.build(plan: Plan, seed: Int) -> Session {
  var session = Session { rng: random.new(seed) }
  for number, planned in plan.nodes {
    place: Place = if planned.parent is some(parent) {
      :last_child_of(session.nodes[parent])
    } else {
      :end
    }

    inserted = session.tree.insert(place, number, planned.is_expanded)
    session.nodes.push(inserted.node)
    session.note_change(inserted.change)
  }

  for number in plan.branches {
    if not plan.nodes[number].is_expanded { session.closed.push_back(session.nodes[number]) }
  }

  session
}

// Takes each action `share * repeats` times, all mixed together.
pub fn Session.run_mix(edit self, plan: Plan, repeats: Size) {
  var actions = Action.all.flat_map(action => List.filled(action.share, action))
  for _ in 0..repeats {
    @rng.shuffle(edit actions)
    for action in actions { @act(plan, action) }
  }
}

pub fn Session.act(edit self, plan: Plan, action: Action) {
  match action {
    :scroll => @draw((@top + @rng.between(-3, 6)).clamp(0, @tree.row_count() - 1))
    :jump => @draw(@rng.below(@tree.row_count()))
    :row_to_node => @note(Int(@tree.node_at(@rng.below(@tree.row_count())) == @nodes[0]))
    :node_to_row => {
      node = @any_node()
      @note(if @rng.chance(0.5) { @tree.row_of(node) else -1 } else { @tree.nearest_row(node) })
    }
    :collapse => {
      is_huge = @rng.chance(0.05)
      node = @any_of(if is_huge { plan.huge } else { plan.branches })
      if is_huge { @closed.push_front(node) } else { @closed.push_back(node) }
      @note_change(@tree.collapse(node))
    }
    :expand => {
      var node = @closed.pop_front() else @any_of(plan.branches)
      if not @tree.has(node) { node = @any_of(plan.branches) }
      @note_change(@tree.expand(node))
    }
    :reveal_node => @note_change(@tree.reveal_node(@any_node()))
    :move => {
      node = @any_node()
      @note_change(@tree.move(node, @any_gap()) catch :into_itself { Change {} })
    }
    :insert => {
      inserted = @tree.insert(@any_gap(), @nodes.size, plan.is_all_open)
      @nodes.push(inserted.node)
      @note_change(inserted.change)
    }
    :remove => {
      removed = @tree.remove(@any_of(plan.small))
      for value in removed.values { @note(value) }
      @note_change(removed.change)
    }
  }
}

fn Session.draw(edit self, top: Int) {
  @top = top
  var sum = 0
  for row in @tree.rows(top, window_height) {
    value = @tree.get(row.node) else panic("a row's node is in the outline")
    sum = sum *% 3 +% value +% summary(row)
  }

  for row in @tree.ancestors(top) { sum = sum *% 3 +% summary(row) }
  @note(sum)
}

fn summary(row: Row) -> Int {
  flags = Int(row.is_last_child) + 2 * Int(row.has_children) + 4 * Int(row.is_expanded)
  row.number +% row.depth *% 8 +% flags
}

fn Session.any_node(edit self) -> NodeId {
  loop {
    node = @nodes[@rng.below(@nodes.size)]
    if @tree.has(node) { return node }
  }
}

fn Session.any_of(edit self, numbers: [u32]) -> NodeId {
  for _ in 0..100 {
    node = @nodes[numbers[@rng.below(numbers.size)]]
    if @tree.has(node) { return node }
  }

  @any_node()
}

fn Session.any_gap(edit self) -> Place {
  sibling = @any_node()
  if @rng.chance(0.5) { :before(sibling) } else { :after(sibling) }
}

fn Session.note(edit self, answer: Int) { @checksum = @checksum *% 1_000_003 +% answer }

fn Session.note_change(edit self, change: Change) {
  for range in [change.removed, change.added] {
    @note(if range is some(rows) { rows.start * 7 + rows.count } else { -1 })
  }
}
