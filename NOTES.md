# Notes

## Open questions about the spec
None.

## Rules that must always hold
A node is kept if it or any descendant matches, hidden or not. The rest are filtered out.

1. Row numbers match a top-down walk that skips collapsed branches and filtered-out nodes, from row to node and from node to row.
2. A window shows the walk's rows with their true depths, and a row's ancestors are the rows that it's nested under. After any edits, the rows and their flags are exactly those of an outline that has only the kept nodes.
3. Collapsing and reopening a node restores its descendants' own open states.
4. Revealing a kept node opens its closed ancestors and nothing else. A node without a row has its innermost ancestor that has one as its nearest row. For a kept node, that's its outermost collapsed ancestor.
5. A list that applies each change's reported ranges keeps the same nodes as the outline's rows, in the same order.
6. Within one outline, no node is lost or mistaken for another: a node can't be moved into itself, a refused change changes nothing, and a removed node's id never finds anything again, whether it went by itself or when the outline was emptied.
7. Finding a row, and opening or closing a node, never walks the rows before it or the descendants under it. Finding a row or reading a window never walks the filtered-out nodes.
8. An edit leaves every node that it isn't about with the same value, open state, parent and order among its siblings, and matching or not as it was.
9. Changing what matches never changes an id, a value, an open state, a parent or an order, so a search that's cleared leaves the outline as the user had it.
10. An emptied outline has no nodes and no rows, and a list that applies the reported range has no rows either.
11. An emptied outline holds on to none of its old values, and to almost none of its memory, however many nodes it held or how often it's been emptied.
12. A published release offers its claims to programs that trust it, and an importer with no claims of its own releases without repeating the package's proof.
13. A wrapper can pass any reported range or change to another language without copying it into a type of its own. An id stays opaque.

## Other rules
- Moving a node to where it already is, which includes before or after itself, reports no change. Any other move reports what removing the branch would, and then what adding it at its new place would, even if only its depth or parent changes, or an ancestor's row is in both.
- A node keeps its open state while it's hidden or has no children, and can be opened or closed then.
- Inserting or moving a node under a collapsed one doesn't open it.
- Top-level nodes are siblings at depth 0, and the last of them is a last child.
- A row that doesn't exist has no ancestors.
- A range in a change is never empty, and the ranges in one of a filter's lists ascend and don't touch.
- A filter's test is asked about the nodes in top-down order.
- A node that's inserted while there's a filter matches unless the caller says otherwise, whatever its value.
- A removed node's memory is reused by later inserts, and an outline only shrinks when it's emptied. A slot that 2^32 nodes have had in turn is retired until then, so that no id repeats.
