// Puts a million nodes side by side, and then a million inside one another. A call that walked the
// rows would keep this from finishing, and one that recursed would overflow the stack.
import outline { Outline, RowRange }
import ./helpers { add_chain, check, node_count }

fn wide() {
  var tree = Outline<Int>.new()
  folder = tree.insert(:end, -1, is_expanded: true).node
  nodes = List.filled_by(node_count, n => tree.insert(:last_child_of(folder), n).node)
  children = RowRange { start: 1, count: node_count }
  for n, node in nodes {
    check(tree.collapse(folder).removed == children, "the rows that a collapse removes")
    check(tree.nearest_row(node) == 0, "a hidden node's nearest row")
    check(tree.reveal_node(node).added == children, "the rows that a reveal adds")
    check(tree.row_of(node) == n + 1 and tree.node_at(n + 1) == node, "a node's row")
    check(tree.rows(n + 1, 2)[0].is_last_child == (n == node_count - 1), "a last-child flag")
  }

  for node in nodes { _ = tree.move(node, :first_child_of(folder)) }
  check(tree.rows(1, node_count).map(row => row.node) == nodes.reversed(), "the moved nodes")
  values = [-1] + List.filled_by(node_count, n => node_count - 1 - n)
  check(tree.remove(folder).values == values, "the removed values")
}

fn deep() {
  var tree = Outline<Int>.new()
  (top, bottom) = add_chain(edit tree)

  last = node_count - 1
  check(tree.nearest_row(bottom) == 0, "a hidden node's nearest row")
  check(tree.reveal_node(bottom).added == RowRange { start: 1, count: last }, "the revealed rows")
  check(tree.row_of(bottom) == last and tree.node_at(last) == bottom, "the deepest row")
  check(tree.rows(0, node_count).all(row => row.depth == row.number), "the depths")
  check(tree.ancestors(last) == tree.rows(0, last), "the ancestors")
  check(tree.move(bottom, :start).added == RowRange { start: 0, count: 1 }, "the moved row")
  check(tree.remove(top).values == List.filled_by(last, n => n), "the removed values")
}

fn main() {
  wide()
  deep()
}
