# outline
This Stet package holds a collapsible hierarchy that's drawn as a flat, scrolling list, such as a file browser or a threaded discussion. It finds row 90,000 without walking to it, opens or closes a node without visiting its descendants, and filters itself in place for a search.

## Build an outline, draw it and follow a change
Add the package to your project with `stet add PATH/TO/THIS/FOLDER local/outline`, and put this in src/main.stet:

```stet
import local/outline { Change, Outline }

// Draws a window of up to 20 rows.
fn draw(files: Outline<Text>, top: Int) {
  for row in files.rows(top, 20) {
    name = files.get(row.node) else panic("a row's node is in the outline")
    marker = if not row.has_children { "" } else if row.is_expanded { "- " } else { "+ " }
    Console.print("{row.number} {"  ".repeat(row.depth)}{marker}{name}")
  }
}

// A real list would delete the removed rows first, and then insert the added ones.
fn follow(change: Change) {
  if change.removed is some(rows) { Console.print("Delete {rows.count} at row {rows.start}") }
  if change.added is some(rows) { Console.print("Insert {rows.count} at row {rows.start}") }
}

fn main() {
  var files = Outline<Text>.new()
  src = files.insert(:end, "src", is_expanded: true).node
  net = files.insert(:last_child_of(src), "net").node  // A node starts collapsed.
  http = files.insert(:last_child_of(net), "http.stet").node
  readme = files.insert(:after(src), "README.md").node
  draw(files, 0)
  Console.print("http.stet is hidden under row {files.nearest_row(http)}")

  follow(files.reveal_node(http))
  follow(files.move(readme, :start))
  draw(files, 0)
}
```

It prints:

```text
0 - src
1   + net
2 README.md
http.stet is hidden under row 1
Insert 1 at row 2
Delete 1 at row 3
Insert 1 at row 0
0 README.md
1 - src
2   - net
3     http.stet
```

demo/main.stet is a larger file browser, with guide lines and a search. Run it with `stet build demo/main.stet -o tmp/demo && tmp/demo`.

### Ids
A `NodeId` follows its node through every move, so keep a selection as an id and not as a row. Once its node is removed or the outline is emptied, an id finds nothing, and any call but `get` and `has` fails with `:no_such_node`.

**Use an id only with the outline that made it, or a later copy.** In any other, it can silently find an unrelated node. So if you undo by going back to an earlier copy, drop the ids that were made since. Replacing an outline with `Outline.new()` has the same risk, since the old first node's id finds the new first node. The safe way to start over is `clear()`.

### Reading
Rows are numbered from 0. These are the main calls, and outline.stet describes them all.

- `rows(start, count)` returns whichever rows of that window exist, with their depths and flags. `ancestors(row)` returns the rows that one is nested under, outermost first, for sticky headers and guide lines.
- `node_at` and `row_of` convert between rows and nodes, and return none for a row that doesn't exist or a node that has no row. `nearest_row` falls back on the innermost ancestor that has a row.
- `get` returns a node's value, which you can edit in place. `parent`, `index_of`, `child_count` and `child_at` read the whole hierarchy, even where it has no rows.

### Editing
- `insert` and `move` take a place, which is `:start` or `:end` of the top level, `:first_child_of(node)`, `:last_child_of(node)`, `:before(node)` or `:after(node)`. A node's descendants move with it. A move among those descendants fails with `:into_itself`, and an insert beyond 2^32 - 2 nodes fails with `:full`.
- `remove` takes out a node and its descendants, and returns their values. `clear` empties the outline and discards them.
- `expand`, `collapse` and `toggle` change one node's state, and `reveal_node` opens its closed ancestors.

Each of these reports a `Change`, with an optional `removed` and `added` range of rows. Only a move has both, and it reports what removing the branch would, and then what adding it would. **A row that stays can get new flags without being reported,** as when it stops being the last child, so read the window again after an edit.

### Filtering
`filter(test)` asks about each value once, in top-down order, and its answers replace all earlier ones. It returns the matches in that order. `clear_filter()` makes every node match, and `set_match` sets one node.

A node is *kept* if it or any descendant matches, hidden or not. The rest are *filtered out*, even if their parent matches. They have no rows, but you can still edit them and use them as places. Revealing one fails with `:filtered_out`, and so does `nearest_row` if no ancestor has a row. An edit's range takes in any ancestors that come or go with its node.

A filter opens nothing, so reveal the matches that you want to show. Its test isn't remembered: editing a value or moving a node never changes what matches, and a new node matches unless you say otherwise. So during a search, pass the test's answer to `insert` or `set_match` yourself.

`filter` and `clear_filter` report `Changes`, which has lists of ranges. Delete the `removed` ones from the last back, and then insert the `added` ones from the first on.

### Time and memory
A call takes O(log siblings) for each level above its node, plus a step for each row or value that it returns. Reads pass over whole groups of filtered-out nodes. On the benchmark's million nodes, which are 8 to 20 levels deep on average, a call on one node or a window of 60 rows takes 0.4 to 2 µs. Building that many takes about a quarter of a second, and peaks at about 50 MB with Ints as values.

- Depth has no limit, but a call on a visible node that's 10,000 levels down takes 10,000 steps. So **building an open chain takes quadratic time,** about 16 s for 50,000 levels. Building it collapsed and then revealing its last node takes linear time.
- `filter` and `clear_filter` visit every node, however deep. For a million, they take up to 90 ms, and a few dozen bytes of working memory for each.
- Now and then an `insert`, a `move` or a `remove` packs the whole outline in memory, which no other call does. On a million nodes that takes 15 to 40 ms, about once in 70,000 random edits, or once in 15,000 moves of nodes that have children.
- `remove` keeps its nodes' memory for later inserts, and only `clear` frees it. That takes at most a step for each node that there was room for, which is under 1 ms for a million Ints, and about 10 ms for a million Texts. Stet's runtime can take a few seconds to return the memory to the system.

## What's proved
These hold after any sequence of edits, at any size.

- The rows match a top-down walk that skips collapsed branches and filtered-out nodes, in `row_count`, `node_at`, `row_of` and `rows`. Each has its true depth and flags, and `is_last_child` and `has_children` count only kept nodes. `ancestors` gives exactly the rows that one is nested under.
- `nearest_row` gives a node's own row, or else that of its innermost ancestor that has one. For a kept node that's hidden, that's its outermost collapsed ancestor.
- `size`, `is_expanded`, `is_match`, `is_kept`, `parent`, `index_of`, `child_count` and `child_at` are right, even for nodes that have no row.
- Opening or closing a node sets its state, so its descendants keep theirs. `reveal_node` gives its node a row, and opens only its closed ancestors. None of these changes anything else.
- After `filter`, the nodes that match are those that pass its test, and they're the ones that it returns. After `clear_filter` they all match, and `set_match` sets just its node. None of these changes an id, a value, an open state, a parent or the order of siblings.
- `insert` and `move` put their node at the place that you name, and moving it to where it already is changes nothing. `remove` takes out just its node's branch. Every node that remains keeps its value, its open state and whether it matches, and all but a moved one keep their parents and their order.
- `clear` leaves no nodes, no rows and none of the values.
- A list that applies each `Change` or `Changes` keeps the same nodes as the outline's rows, in the same order. An edit of one node reports just the branch that came, went, opened or closed, and the ancestors that came or went with it. A filter reports just the rows that went and came, in ranges that ascend, aren't empty and don't touch.
- A removed node's id never finds anything again, and nor does an id from before a `clear`. No node is ever its own ancestor.
- A call is refused just for the reasons above, and then changes nothing. An outline is full only once it has used all of its 2^32 - 2 slots for nodes, and has none on its list to reuse.
- The B-trees inside have the right links and counts, stay balanced, and never share memory or hand out what's in use.

The proofs are about one outline's own ids, and not those from another outline or a discarded copy.

## What's only tested
- The proofs cover calls that return. That no call panics or runs forever is only tested, and indexes and sums are checked at run time.
- The proofs are checked for outlines of Int, and for a filter's test that has no side effects. Other values and tests are only tested.
- Time is only tested, on outlines that are a million nodes wide and a million deep.
- It's only tested that a removed node's slot and memory get used again, that `clear` gives its memory back, and that packing puts the nodes in top-down order.
- `remove` is proved to return as many values as it took out, with each of those among them. Their order, and how often equal ones appear, are only tested.
- The order of a filter's matches is only tested. So is that it asks about each node once, and lists none twice.

Tests also compare the package with a plain list through generated edits, filters and emptyings. They reach `:full` through a smaller limit. They force small outlines to pack, and to use the slower lookups that one of around 80 million nodes or more needs.

## Building on the package
To call an outline from another language, hold it in a private field of your own library's type, and export the calls that you need, as importers/names.stet.in does. You can return `RowRange`, `Change` and `Changes` as they are. A `NodeId` is opaque, so you need a type of your own for anything that holds one, such as a `Row` or a `Place`.

Your own claims can rely on the package's. A program with no such claim proves none of them again. One that adds the package by its folder, or doesn't trust it, proves again those that it relies on, which takes one to two minutes the first time.

A program that trusts a published release assumes its claims, but only under the version of Stet that published it. To trust one, put `trusted` at the end of its line in your package.stet. That also gives it all of your program's rights, though it uses none.

## For maintainers and publishers
outline.stet has the public calls and their claims, whose terms are in outline/terms.stet and row_tree/terms.stet. The claims are about a plain hierarchy (hierarchy.stet), which is never compiled. row_tree.stet explains the B-trees that store it. Read row_tree/states.stet before you change an edit, and row_tree/rules/ for why each one is right. `stet doc FILE --code` prints a file without its proofs. NOTES.md has the rules that must always hold.

| Where | What it's for |
|-|-|
| outline.tests, row_tree.tests | `stet test` runs these. They can see their modules' private fields. |
| tests/ | `stet test` runs these too. They use the public calls, and include the plain model and the examples' shared helpers. |
| test/ | `stet test --scripts` also runs these scripts. They try a million nodes in built programs, and try the package from other projects. |
| slow/ | These scripts publish the package and release programs that rely on its claims. They take minutes, so run them by hand from this folder. |
| importers/ | Nothing here runs by itself. It has the programs and helpers that the shell scripts use to try the package from outside. |
| bench/ | load.stet times the load that the package is tuned for, or with `parts` each call in it. main.stet times other shapes. Build them with `stet build`. |

A change has to pass .ci/run. To publish, run the scripts in slow/, and then `stet publish DIR outline LABEL`, which takes about four minutes.
