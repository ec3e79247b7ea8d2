# outline
A Stet package for a collapsible hierarchy that's drawn as a flat, scrolling list, such as a file browser or a threaded discussion. It finds row 90,000 without walking to it, opens or closes a node without visiting its descendants, and filters itself in place for a search.

Add it to your project with `stet add PATH/TO/THIS/FOLDER local/outline`, and then:

```stet
import local/outline { Outline, RowRange }

fn main() {
  var files = Outline<Text>.new()
  src = files.insert(:end, "src", is_expanded: true).node
  net = files.insert(:last_child_of(src), "net").node  // A node starts collapsed.
  http = files.insert(:last_child_of(net), "http.stet").node
  _ = files.insert(:after(src), "README.md")

  Console.print("{files.nearest_row(http)}")  // 1, the row of net, which hides it
  if files.reveal_node(http).added is some(RowRange { start, count }) {
    Console.print("{count} new at row {start}")  // 1 new at row 2
  }

  for row in files.rows(1, 20) {
    name = files.get(row.node) else panic("a row's node is in the outline")
    Console.print("{row.number} {"  ".repeat(row.depth)}{name}")
  }
}
```

demo/main.stet is a file browser with guide lines, a search and 100,000 files. Build and run it with `stet build demo/main.stet -o tmp/demo && tmp/demo`.

## Calls
Rows are numbered from 0. A `NodeId` follows its node through every move, so keep a selection or a scroll anchor as an id and not as a row.

Use an id only with the outline that made it, or a later copy. In any other, it can silently find an unrelated node. So if you undo by going back to an earlier copy, drop the ids that were made since.

Replacing an outline with `Outline.new()` has the same risk: the old first node's id finds the new first node. The safe way to start over is to empty the outline with `clear()`, after which no old id finds anything.

| To read | |
|-|-|
| `row_count()`, `size` | The number of rows, and of all nodes. |
| `node_at(row)`, `row_of(node)` | Convert between the two. None means no such row, or a node that's hidden or filtered out. |
| `nearest_row(node)` | A node's row, or else that of its innermost ancestor that has one. For a kept node that's hidden, that's its outermost collapsed ancestor. |
| `rows(start, count)` | Whichever rows of that window exist. Each has `node`, `number`, `depth`, `is_last_child`, `has_children`, `is_expanded` and `is_match`. |
| `ancestors(row)` | The rows that a row is nested under, outermost first, for sticky headers and guide lines. |
| `get(node)`, `has(node)` | The value, which you can edit in place, and whether the node is still there. |
| `is_expanded(node)`, `parent(node)`, `index_of(node)`, `child_count(parent)`, `child_at(parent, index)` | The whole hierarchy, even where it's hidden or filtered out. A parent of none is the top level. |
| `is_match(node)`, `is_kept(node)` | Whether the node matches, and whether it or any descendant does. |

| To edit | |
|-|-|
| `insert(place, value, is_expanded: false, is_match: true)` | Returns the new `node` and the `change`. |
| `remove(node)` | Removes its descendants too. Returns their `values` and the `change`. |
| `clear()` | Empties the outline, discards the values and gives back the memory. Returns a `Change` that removes all the rows, if there were any. |
| `move(node, place)` | Moves its descendants too. |
| `expand(node)`, `collapse(node)`, `toggle(node)` | Change only that node's own state. |
| `reveal_node(node)` | Opens the node's closed ancestors, and nothing else. |
| `filter(test)` | Asks `test` about each value, once and in top-down order, and its answers replace all earlier ones. Returns the `matches` in that order, hidden or not, and the `changes`. |
| `clear_filter()` | Makes every node match. Returns the changes. |
| `set_match(node, is_match)` | Sets whether one node matches. |

A place is `:start` or `:end` of the top level, `:first_child_of(node)`, `:last_child_of(node)`, `:before(node)` or `:after(node)`.

Each edit of one node gives a `Change`, with an optional `removed` and `added` range of rows. Delete the removed rows from your list first, and then insert the added ones. Only a move has both, and it reports what removing the branch would, and then what adding it would. A range takes in any ancestors that come or go with the node. A row that stays can still get new flags, as when it stops being the last child, so read the window again after an edit.

A removed node's id makes any call but `get` and `has` fail with `:no_such_node`. So does an id from before a `clear`, even once the outline is filled again. A move among the node's own descendants fails with `:into_itself`, and an insert beyond 2^32 - 2 nodes with `:full`. Revealing a filtered-out node fails with `:filtered_out`, and so does `nearest_row` if neither the node nor any ancestor has a row.

## Filtering
A node is *kept* if it or any descendant matches, hidden or not. The rest are *filtered out*, even if their parent matches. They have no rows, but you can still edit, open and close them, and use them as places. A row's `is_last_child` and `has_children` count only kept nodes, and its `is_match` says whether to dim it.

```stet
found = files.filter(name => name.contains("http"))
if found.matches.first() is some(first) { _ = files.reveal_node(first) }
_ = files.clear_filter()
```

A filter opens nothing, so reveal the matches that you want to show. Its test isn't remembered. Editing a value or moving a node never changes what matches, and a new node matches unless you say otherwise. So during a search, ask the test yourself, and pass its answer to `insert` or `set_match`.

`filter` and `clear_filter` give `Changes`, with a list of `removed` ranges, numbered as before the call, and a list of `added` ones, numbered as after. Each list ascends, and its ranges aren't empty and don't touch. Delete the removed rows from the last range back, and then insert the added ones from the first range on.

## Other languages
To call an outline from Python, Rust, C, JavaScript or another language, hold it in a private field of your own library's type, and export the calls that you need. `RowRange`, `Change` and `Changes` are plain data, so return them as they are. A `NodeId` is opaque, so you need a type of your own for anything that holds one, such as a `Row` or a `Place`. importers/names.stet.in is a small wrapper.

## Speed
Each node's children are in a B-tree that counts visible rows. So a call takes O(log siblings) for each level above its node, plus a step for each row or value that it returns. Depth has no limit, but it does cost: a call on a visible node that's 10,000 levels down takes 10,000 steps. So building an open chain takes quadratic time, about 16 s for 50,000 levels. Building it collapsed, and then revealing its last node, takes linear time.

A filtered-out node counts as no rows, so a read passes over whole groups of them. It compares at most 32 counts at each level of a B-tree. `set_match` costs about as much as an insert. `filter` and `clear_filter` take time in proportion to the number of nodes, at any depth: 55 to 90 ms for a million, with a few dozen bytes of working memory for each.

`remove` keeps its nodes' memory for later inserts. `clear` frees that too, and leaves the outline as small as a new one. At any depth, it takes at most a step for each node that the outline had room for: under 1 ms for a million Ints, and about 10 ms for a million Texts. Stet's runtime uses freed memory again, and can take a few seconds to return it to the system.

Once many edits have scattered a large outline in memory, the next `insert`, `move` or `remove` packs it again in top-down order. On a million nodes that call takes 15 to 40 ms, and comes about once in 70,000 random edits, or once in 15,000 moves of nodes that have children. No other call ever packs.

These are from `bench/load.stet parts`, on a million nodes that all match. They include the caller's own cache misses in picking a node, and the packing:

| Call | A file browser, 8 levels deep on average | A discussion, 20 levels deep on average |
|-|-|-|
| 60 rows, their values and the top row's ancestors, after a scroll | 0.7 µs | 0.8 µs |
| The same, after a jump | 1.3 µs | 1.5 µs |
| `node_at`, at random | 0.4 µs | 0.4 µs |
| `row_of`, `nearest_row` or `reveal_node` | 0.5 µs | 0.6 µs |
| `collapse`, of a branch of any size | 0.5 µs | 0.8 µs |
| `insert`, `remove` or `move`, at random | 0.7 to 1.7 µs | 1.1 to 2 µs |

Building either one takes about a quarter of a second. With an Int for each value, its memory peaks at about 50 MB. bench/main.stet times other shapes, from flat to binary.

## What's proved
These hold after any sequence of edits, at any size, and however the outline has rearranged its memory.

**Reading**
- `row_count`, `node_at`, `row_of` and `rows` match a top-down walk that skips collapsed branches and filtered-out nodes. Each row has its true depth and flags, and its last-child and has-children flags count only kept nodes.
- `ancestors` gives exactly the rows that a row is nested under, outermost first.
- `nearest_row` gives a node's own row, or else that of its innermost ancestor that has one. For a kept node that's hidden, that's its outermost collapsed ancestor.
- `is_kept` is true exactly when the node or one of its descendants matches.
- `is_expanded`, `is_match`, `parent`, `index_of`, `child_count`, `child_at` and `size` are right for every node, even one that's hidden or filtered out.

**Editing**
- `expand`, `collapse` and `toggle` set their node's state and no other's, so descendants keep theirs. `reveal_node` gives its node a row, and opens only its closed ancestors. None of the four changes an id, a value, a parent, the order of siblings or what matches.
- After `filter`, the nodes that match are those that pass its test, and they're the ones that it returns. After `clear_filter` they all match, and `set_match` sets its node and no other. None of the three changes an id, a value, an open state, a parent or the order of siblings.
- `insert` and `move` put their node at the place that you name. A node that's moved keeps its value, its open state and whether it matches. Moving it to where it already is changes nothing.
- `remove` takes out just its node and that node's descendants, and returns their values.
- After an `insert`, a `move` or a `remove`, every other node keeps its value, its open state, its parent, its order among its siblings and whether it matches.
- `clear` leaves no nodes and no rows, and reports just the rows that there were. It keeps none of the values, and nothing that earlier removals left for reuse.
- A list that applies each `Change` keeps the same nodes as the outline's rows, in the same order. For an edit of one node, the ranges have just the rows of the branch that came, went, opened or closed, and of the ancestors that came or went with it.
- A filter's `Changes` name just the rows that went and came, in ranges that ascend, aren't empty and don't touch. The rows that stay keep their order.
- A removed node's id never finds anything again, and nor does an id from before a `clear`. No node is ever its own ancestor.
- A call is refused exactly when it's given an id that isn't in the outline, would move a node into itself, would reveal a filtered-out node, finds no nearest row, or has no room for a new node. It then changes nothing. There's room for 2^32 - 2 nodes.

**Inside**
- The B-trees' links and their counts of rows and siblings are right, and they stay balanced. No two parts of them share memory, and nothing that's in use is handed out again.

### Where the proofs stop
- They cover calls that return. That no call panics or runs forever is only tested, and indexes and sums are checked at run time.
- They're checked for outlines of Int. The code never looks inside a value, and other types are tested.
- They're about one outline's own ids, and not those from another outline or a discarded copy.
- Time is only tested, on outlines that are a million nodes wide and a million deep.
- That a removed node's room and memory get used again is only tested. So is that packing puts the nodes in top-down order.
- That `clear` gives its memory back is only tested, by measuring a running program. The proofs see what a list holds, and not how much room it has.
- `remove` is proved to return as many values as it took out, with each of those among them. Their order, and how often equal ones appear, are only tested.
- The order of a filter's matches is only tested. So is that it asks about each node once, and lists none twice.
- `filter` is proved for a test that has no side effects. One that has some is tested.

Tests also run generated edits, filters and emptyings on both the package and a plain list, and compare the two. They check that the benchmark's load gets the answers that the first version gave. They reach `:full` through a smaller limit. They also force small outlines to pack, and to use the slower lookups that one of around 80 million nodes or more needs.

Scripts in test/ try the package from other projects. They release the first example, read a wrapper's changes from Python and Rust, and check that each public type that holds no id can be exported. Those in slow/ take minutes, so run them from this folder before you publish. They publish the package, and release programs that rely on its claims.

### Relying on the claims
Your own claims can rely on the package's. What that adds to your release depends on how you added it:

| Your program | Its release |
|-|-|
| Has no claim that relies on the package's | Proves none of them. The first example releases in a second or two. |
| Adds a published release, and trusts it | Assumes them, and proves only your own, which takes 10 to 20 s for a few. |
| Adds the package by its folder, or doesn't trust it | Proves again those that you rely on. The first time, that takes one to two minutes, even for a claim that the size is 0 after `clear`. Stet keeps those proofs for later releases. |

To trust a release, put `trusted` at the end of its line in your package.stet. That also gives it all of your program's rights, though it uses none. Its claims are only assumed under the version of Stet that published it.

To publish one, run `stet publish DIR outline LABEL`, which takes about four minutes.

### Reading the proofs
The claims are in outline.stet, and outline/terms.stet and row_tree/terms.stet define their terms. They're about a plain hierarchy (hierarchy.stet), its walk (hierarchy/walk.stet) and its kept nodes (hierarchy/kept.stet), which are never compiled. row_tree/rules/ says what it takes for the B-trees to store that hierarchy, and why each edit keeps to it. To read a file's code alone, run `stet doc FILE --code`.
