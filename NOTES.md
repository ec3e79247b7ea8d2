# Notes

## Open questions about the spec
- The spec lists no way to delete a node, but a file browser needs one. So there is `remove`, which takes a node's descendants with it.
- It doesn't say whether a new node is open. It starts collapsed, as in most tree widgets, unless the caller asks otherwise.
- It doesn't say what a move reports. A move is a removal and then an addition, each with its own range.
- The spec keeps "each node's children in a tree that counts visible rows", and doesn't say what kind. It's a B-tree, so up to 32 children are a single block of counts.
- Should an id from another outline be refused? Today it can silently find, move or remove an unrelated node, and so can an id made after the copy that an undo went back to. Refusing the first needs a tag in each id, from the caller or a random source. The second also needs a counter that's kept outside the copies.
- Should a change also name the rows that stay but look different? The spec asks only for those added or removed, so that's what it has. Giving a collapsed node its first child reports nothing, though its `has_children` flips.
- Do very deep outlines have to be fast? The spec's tree for each node's children costs a step for each level, so an open chain takes quadratic time to build. One tree over all of the nodes, in top-down order, would avoid that, but it's a different design.

## Rules that must always hold
1. Row numbers match a top-down walk that skips collapsed branches, from row to node and from node to row.
2. A window shows the walk's rows with their true depths and last-child flags, and a row's ancestors are the rows that it's nested under.
3. Collapsing and reopening a node restores its descendants' own open states.
4. Revealing a node opens its closed ancestors and nothing else. Until then, its nearest visible row is its outermost collapsed ancestor's.
5. A list that applies each change's reported ranges keeps the same nodes as the outline, in the same order.
6. Within one outline, no node is lost or mistaken for another: a node can't be moved into itself, a refused change changes nothing, and a removed node's id never finds anything again.
7. Finding a row, and opening or closing a node, never walks the rows before it or the descendants under it.
8. An edit leaves every node that it isn't about with the same value, open state, parent and order among its siblings.

## Other rules
- Moving a node to where it already is, which includes before or after itself, reports no change. Any other move of a visible node is reported, even if only its depth or parent changes.
- A node keeps its open state while it's hidden or has no children, and can be opened or closed then.
- Inserting or moving a node under a collapsed one doesn't open it.
- Top-level nodes are siblings at depth 0, and the last of them is a last child.
- A row that doesn't exist has no ancestors.
- A range in a change is never empty.
- A removed node's memory is reused by later inserts, but an outline never shrinks. The exception is a slot that 2^32 nodes have had in turn, which is retired so that no id repeats.
