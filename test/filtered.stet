// Filters a million nodes that are side by side, and then a million inside one another. A read that
// walked the filtered-out nodes, or a filter that climbed from each node, would keep this from
// finishing.
import outline { Change, Changes, Outline, RowRange }
import ./helpers { add_chain, check, node_count }

fn wide() {
  var tree = Outline<Int>.new()
  nodes = List.filled_by(node_count, n => tree.insert(:end, n).node)
  gaps = List.filled_by(10, n => RowRange { start: 100_000 * n + 1, count: 99_999 })
  filtered = tree.filter(value => value % 100_000 == 0)
  check(filtered.changes == Changes { removed: gaps }, "the rows that a filter removes")
  check(filtered.matches == List.filled_by(10, n => nodes[100_000 * n]), "the matches")

  start = Clock.monotonic()
  for _ in 0..100_000 {
    last = tree.rows(0, 10)[9]
    check(tree.get(last.node) == 900_000 and last.is_last_child, "the last row")
  }

  check(Clock.monotonic() - start < 10s, "the time that the windows take")
  for n, node in nodes {
    if n % 100_000 == 0 { continue }
    row = RowRange { start: n / 100_000 + 1, count: 1 }
    check(tree.set_match(node, true).added == row, "the row that a match adds")
    check(tree.node_at(row.start) == node, "a match's row")
    check(tree.set_match(node, false).removed == row, "the row that it takes away")
  }

  check(tree.clear_filter() == Changes { added: gaps }, "the rows that clearing adds")

  // A filter's time depends on the nodes that there are, and not on how many there have been.
  for node in nodes[1..] { _ = tree.remove(node) }
  for n in 0..100_000 {
    check(tree.filter(value => value == n % 2).matches.size == 1 - n % 2, "the only match")
  }
}

fn deep() {
  var tree = Outline<Int>.new()
  (_, bottom) = add_chain(edit tree)
  _ = tree.reveal_node(bottom)

  all = RowRange { start: 0, count: node_count }
  filtered = tree.filter(value => value == node_count - 1)
  check(filtered.changes == Changes {} and filtered.matches == [bottom], "the deepest match")
  check(tree.set_match(bottom, false) == Change { removed: all }, "the ancestors that go")
  check((tree.nearest_row(bottom) catch :filtered_out { -1 }) == -1, "the nearest row")
  check(tree.set_match(bottom, true) == Change { added: all }, "the ancestors that come")
  check(tree.remove(bottom).change == Change { removed: all }, "the rows that a removal takes")
  rest = RowRange { start: 0, count: node_count - 1 }
  check(tree.clear_filter() == Changes { added: [rest] }, "the rows that clearing adds")
}

fn main() {
  wide()
  deep()
}
