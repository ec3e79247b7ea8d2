// Times each call on large outlines of several shapes. Build this with optimization.
import outline { NodeId, Outline, Place }
import random

const node_count = 1_000_000
const rounds = 200_000

// Prints the mean time of a call. Its results are added up, so that the work can't be dropped.
fn time<E>(name: Str, calls: Size, call: fn(Int) -> Int fails E) fails E {
  start = Clock.monotonic()
  var total = 0
  for n in 0..calls { total +%= call(n) }
  nanoseconds = (Clock.monotonic() - start).micros() * 1000 / calls
  Console.print("  {name.pad_end(22)}{nanoseconds.with_commas().pad_start(12)} ns   (sum {total})")
}

// Every parent has `fanout` children, and every node is expanded.
fn measure(fanout: Size) {
  Console.print("{node_count.with_commas()} nodes, {fanout.with_commas()} to a parent")
  var tree = Outline<Int>.new(), nodes = List<NodeId>(), rng = random.new(1)
  time("insert", node_count, n => {
    place: Place = if n < fanout { :end } else { :last_child_of(nodes[n / fanout - 1]) }
    inserted = tree.insert(place, n, is_expanded: true)
    nodes.push(inserted.node)
    inserted.change.added?.start else 0
  })

  time("node_at", rounds, _ => Int(tree.node_at(rng.below(node_count)) == nodes[0]))
  time("row_of", rounds, _ => tree.row_of(nodes[rng.below(node_count)]) else 0)
  time("50 rows", rounds, _ => tree.rows(rng.below(node_count), 50).size)
  time("ancestors", rounds, _ => tree.ancestors(rng.below(node_count)).size)
  time("toggle the first node", rounds, _ => tree.toggle(nodes[0]).added?.count else 0)
  time("move a leaf", rounds, _ => {
    leaf = nodes[node_count - 1 - rng.below(node_count / 4)]
    tree.move(leaf, :after(nodes[rng.below(node_count)])).added?.start else 0
  })

  time("filter for 1 in 1,000", 10, n => tree.filter(value => value % 1000 == n).matches.size)
  time("50 filtered rows", rounds, _ => tree.rows(rng.below(tree.row_count()), 50).size)
  time("set_match", rounds, _ => {
    tree.set_match(nodes[rng.below(node_count)], rng.chance(0.5)).added?.count else 0
  })

  time("clear_filter", 1, _ => tree.clear_filter().added.size)
}

fn main() {
  for fanout in [node_count, 1000, 10, 2] { measure(fanout) }
}
