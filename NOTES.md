# Notes

## Rules that must always hold
A node is kept if it or any descendant matches, hidden or not. The rest are filtered out.

1. The rows are those of a top-down walk that skips collapsed branches and filtered-out nodes, whether they're read from row to node, from node to row or as a window. After any edits, their depths and flags are exactly those of an outline that has only the kept nodes, and a row's ancestors are the rows that it's nested under.
2. Collapsing and reopening a node restores its descendants' own open states.
3. Revealing a kept node opens its closed ancestors and nothing else. A node without a row has its innermost ancestor that has one as its nearest row. For a kept node, that's its outermost collapsed ancestor.
4. A list that applies each change's reported ranges keeps the same nodes as the outline's rows, in the same order. That includes emptying, which leaves no nodes and no rows.
5. Within one outline, no node is lost or mistaken for another: a node can't be moved into itself, a refused change changes nothing, and a removed node's id never finds anything again, whether it went by itself or when the outline was emptied.
6. Finding a row, and opening or closing a node, never walks the rows before it or the descendants under it. Finding a row or reading a window never walks the filtered-out nodes.
7. An edit changes only what it's about. Every other node has the same id, value, open state, parent and order among its siblings, and matches or not as it did. Changing what matches changes none of the rest for any node, so a search that's cleared leaves the outline as the user had it.
8. An emptied outline holds on to none of its old values, and to almost none of its memory, however many nodes it held or how often it's been emptied.
9. A published release offers its claims to programs that trust it, and an importer with no claims of its own releases without repeating the package's proof.
10. A wrapper can pass any reported range or change to another language without copying it into a type of its own. An id stays opaque.

## Other rules
- Moving a node to before or after itself counts as moving it to where it already is. A move to any other place is reported even if only the node's depth or parent changes, and an ancestor's row can be in both of its ranges.
- A node can be opened or closed while it's hidden or has no children, and that state shows later.
- Top-level nodes are siblings at depth 0, and the last of them is a last child.
- A row that doesn't exist has no ancestors.
- A range in a `Change` is never empty.
- A slot that 2^32 nodes have had in turn is retired until the outline is emptied, so that no id repeats.
