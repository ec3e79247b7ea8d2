// Empties outlines of a million nodes, and watches the program's memory. A call that recursed would
// overflow the stack, and one that paid for earlier nodes again would keep this from finishing.
import outline { Change, Outline, RowRange }
import runtime
import tasks
import unix { Process }
import ./helpers { add_chain, check, node_count }

// The allocator counts up to about 2 MB of its own as in use. A million nodes take over 35 MB.
const max_bytes_left = 4_000_000

fn all_rows(count: Size) -> Change { Change { removed: RowRange { start: 0, count } } }

fn peak_memory() -> Int {
  :ok(_, _, peak) = Process.resource_usage() else panic("the system doesn't give the peak memory")
  peak
}

fn memory_in_use() -> Int {
  _ = tasks.sleep(100ms)  // The runtime's figure can be about 10 ms old.
  runtime.read(:memory) else panic("the runtime doesn't give the memory in use")
}

fn twenty() {
  var emptied = List<Outline<Int>>(), peak_with_one = 0
  for round in 0..20 {
    var tree = Outline<Int>.new()
    for n in 0..node_count { _ = tree.insert(:end, n) }
    check(tree.clear() == all_rows(node_count), "the rows that emptying removes")
    emptied.push(tree)
    if round == 0 { peak_with_one = peak_memory() }
  }

  check(peak_memory() < 3 * peak_with_one, "the peak memory with twenty outlines")
  check(memory_in_use() < max_bytes_left, "the memory that twenty emptied outlines keep")
  check(emptied.all(tree => tree.size == 0), "their sizes")
}

// These values own memory. Most are hidden or filtered out, and half are removed beforehand.
fn texts() {
  var tree = Outline<Text>.new()
  for _ in 0..node_count / 10 {
    folder = tree.insert(:end, "folder".pad_end(50)).node
    for n in 1..10 {
      _ = tree.insert(:last_child_of(folder), "file".pad_end(50), is_match: n % 2 == 0)
    }
  }

  while tree.size > node_count / 2 {
    _ = tree.remove(tree.node_at(0) else panic("a folder is left"))
  }

  check(memory_in_use() > 50 * node_count / 2, "the memory that the values take")
  check(tree.clear() == all_rows(node_count / 20), "the folders' rows")
  check(memory_in_use() < max_bytes_left, "the memory that the values leave")
  check(tree.size == 0, "the size")
}

fn deep() {
  var tree = Outline<Int>.new()
  (top, bottom) = add_chain(edit tree)
  _ = tree.reveal_node(bottom)

  start = Clock.monotonic()
  check(tree.clear() == all_rows(node_count), "the rows of a chain")
  for n in 0..node_count {
    node = tree.insert(:end, n).node
    check(tree.has(node) and not tree.has(top), "the ids of the first slot")
    check(tree.clear() == all_rows(1), "the only row")
  }

  check(Clock.monotonic() - start < 5s, "the time that a million emptyings take")
  check(memory_in_use() < max_bytes_left, "the memory that they leave")
  check(tree.size == 0, "the size")
}

fn main() {
  twenty()
  texts()
  deep()
}
