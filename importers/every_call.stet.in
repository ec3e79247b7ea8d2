// A program whose claims rely on each of the package's calls.
import local/outline { NodeId, Outline }

fn start() -> Outline<Text> {
  claim result.size == 0

  Outline.new()
}

fn start_over(edit names: Outline<Text>) {
  claim names.size == 0

  _ = names.clear()
}

fn add(edit names: Outline<Text>, take name: Text) -> NodeId {
  claim if succeeds { names.has(result) and names.size == old names.size + 1 }

  names.insert(:end, name).node
}

fn delete(edit names: Outline<Text>, node: NodeId) {
  claim not names.has(node)

  _ = names.remove(node)
}

fn promote(edit names: Outline<Text>, node: NodeId) {
  claim names.keeps_states(old names, except: none)

  _ = names.move(node, :start)
}

fn flap(edit names: Outline<Text>, node: NodeId) {
  claim if succeeds { names.state_of(node) == true }

  _ = names.reveal_node(node)
  _ = names.expand(node)
  _ = names.collapse(node)
  _ = names.toggle(node)
}

fn search(edit names: Outline<Text>, node: NodeId) {
  claim names.size == old names.size

  _ = names.filter(name => name.is_empty())
  _ = names.set_match(node, true)
  _ = names.clear_filter()
}

fn inspect(names: Outline<Text>, node: NodeId) {
  claim if names.has(node) { never fails :no_such_node }

  _ = (names.is_expanded(node), names.is_match(node), names.is_kept(node))
  _ = (names.parent(node), names.index_of(node), names.child_count(node), names.child_at(node, 0))
  _ = (names.row_of(node), names.nearest_row(node))
}

fn top_rows(names: Outline<Text>) -> Size {
  claim result <= 20

  _ = (names.row_count(), names.node_at(0), names.ancestors(0))
  names.rows(0, 20).size
}

fn main() {
  var names = start()
  node = add(edit names, "a")
  promote(edit names, node)
  flap(edit names, node)
  search(edit names, node)
  inspect(names, node)
  Console.print("{top_rows(names)}")
  delete(edit names, node)
  start_over(edit names)
}
