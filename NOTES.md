# Notes

## Open questions about the spec
- The spec lists no way to delete a node, but a file browser needs one. So there is `remove`, which takes a node's descendants with it.
- It doesn't say whether a new node is open. It starts collapsed, as in most tree widgets, unless the caller asks otherwise.
- It doesn't say what a move reports. A move is a removal and then an addition, each with its own range.

## Rules that must always hold
1. Row numbers match a top-down walk that skips collapsed branches, from row to node and from node to row.
2. A window shows the walk's rows with their true depths and last-child flags, and a row's ancestors are the rows that it's nested under.
3. Collapsing and reopening a node restores its descendants' own open states.
4. Revealing a node opens its closed ancestors and nothing else. Until then, its nearest visible row is its outermost collapsed ancestor's.
5. A list that applies each change's reported ranges stays the same as the outline.
6. No node is lost or mistaken for another: a node can't be moved into itself, a refused change changes nothing, and a removed node's id never finds anything again.
7. Finding a row, and opening or closing a node, never walks the rows before it or the descendants under it.
