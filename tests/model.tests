// A slow, plain outline, written from the spec. It shares nothing with the package but its types.
import outline { NodeId, Place, Row }

pub data Item { node: NodeId, value: Int, depth: Size, is_expanded: Bool, is_match: Bool }

// Every node, hidden or not, in top-down order. A node's descendants are the deeper items after it.
pub data Model { items: List<Item> = [] }

pub fn Model.find(self, node: NodeId) -> Size? { @items.find_where(item => item.node == node) }

pub fn Model.at(self, node: NodeId) -> Size { @find(node) else panic("the node is in the model") }

// Returns the position just past an item's descendants.
pub fn Model.end_of(self, at: Size) -> Size {
  var end = at + 1
  while end < @items.size and @items[end].depth > @items[at].depth { end += 1 }
  end
}

// Returns the items whose descendants include this one, outermost first.
pub fn Model.ancestors(self, node: NodeId) -> List<Item> {
  at = @at(node)
  var ancestors = List<Item>(), depth = @items[at].depth
  for item in reverse @items[..at] {
    if item.depth < depth {
      ancestors.insert(0, item)
      depth = item.depth
    }
  }

  ancestors
}

pub fn Model.is_kept(self, node: NodeId) -> Bool { @is_kept_at(@at(node)) }

fn Model.is_kept_at(self, at: Size) -> Bool { @items[at..@end_of(at)].any(item => item.is_match) }

// Returns an outline that has only the kept nodes.
fn Model.only_kept(self) -> Model {
  var kept = Model {}
  for at, item in @items {
    if @is_kept_at(at) { kept.items.push(item) }
  }

  kept
}

// Walks from the top, skipping collapsed branches, and returns the positions of the items it meets.
fn Model.walk(self) -> List<Size> {
  var met = List<Size>(), at = 0
  while at < @items.size {
    met.push(at)
    at = if @items[at].is_expanded { at + 1 } else { @end_of(at) }
  }

  met
}

pub fn Model.visible(self) -> List<NodeId> { @rows().map(row => row.node) }

pub fn Model.rows(self) -> List<Row> { @only_kept().unfiltered_rows() }

fn Model.unfiltered_rows(self) -> List<Row> {
  var rows = List<Row>()
  for number, at in @walk() {
    item = @items[at]
    end = @end_of(at)
    rows.push(Row {
      node: item.node,
      number,
      depth: item.depth,
      is_last_child: end == @items.size or @items[end].depth < item.depth,
      has_children: end > at + 1,
      is_expanded: item.is_expanded,
      is_match: item.is_match,
    })
  }

  rows
}

// Returns the position and the depth of an item that's put at this place.
fn Model.locate(self, place: Place) -> (Size, Size) {
  match place {
    :start => (0, 0)
    :end => (@items.size, 0)
    :first_child_of(node) => (@at(node) + 1, @items[@at(node)].depth + 1)
    :last_child_of(node) => (@end_of(@at(node)), @items[@at(node)].depth + 1)
    :before(node) => (@at(node), @items[@at(node)].depth)
    :after(node) => (@end_of(@at(node)), @items[@at(node)].depth)
  }
}

pub fn Model.insert(
  edit self,
  place: Place,
  node: NodeId,
  value: Int,
  is_expanded: Bool,
  is_match: Bool,
) {
  (at, depth) = @locate(place)
  @items.insert(at, Item { node, value, depth, is_expanded, is_match })
}

// Whether a place is among a node's descendants.
pub fn Model.is_inside(self, place: Place, node: NodeId) -> Bool {
  match place {
    :start | :end => false
    :first_child_of(parent) | :last_child_of(parent) => parent == node or @is_under(parent, node)
    :before(sibling) | :after(sibling) => @is_under(sibling, node)
  }
}

fn Model.is_under(self, node: NodeId, other: NodeId) -> Bool {
  @ancestors(node).any(item => item.node == other)
}

// Returns a node's item, and then its descendants'.
pub fn Model.branch(self, node: NodeId) -> List<Item> { copy @items[@at(node)..@end_of(@at(node))] }

pub fn Model.remove(edit self, node: NodeId) {
  at = @at(node)
  @items.remove_range(at, @end_of(at))
}

pub fn Model.clear(edit self) { @items = [] }

pub fn Model.move(edit self, node: NodeId, place: Place) {
  if place == :before(node) or place == :after(node) { return }
  branch = @branch(node)
  @remove(node)
  (at, depth) = @locate(place)
  for offset, item in branch {
    @items.insert(at + offset, Item { ..item, depth: item.depth - branch[0].depth + depth })
  }
}

pub fn Model.set_expanded(edit self, node: NodeId, is_expanded: Bool) {
  at = @at(node)
  @items[at].is_expanded = is_expanded
}

pub fn Model.set_match(edit self, node: NodeId, is_match: Bool) {
  at = @at(node)
  @items[at].is_match = is_match
}

// Returns the nodes that match.
pub fn Model.filter(edit self, test: fn(Int) -> Bool) -> List<NodeId> {
  for edit item in @items { item.is_match = test(item.value) }
  @items.filter(item => item.is_match).map(item => item.node)
}
