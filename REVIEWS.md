# Reviews

## 2027-01-07, of e93fe6d
**No bug found.**

Everything was tried from built programs that import the package:
- About 19 million random inserts, moves, removals, toggles, reveals, filters and emptyings, against a model written for this review, on outlines of up to 205,000 Texts. It compared the rows, flags, ancestors, nearest rows, families, values and old ids, a list that followed the reported ranges, and earlier copies. A shorter run passed as JavaScript.
- A million and then four million nodes, added at the start, in the middle and as a deep comb. They were rotated, filtered for every other node and for almost none, and drained at random. Four times the nodes took 4 to 7 times as long, and a drained outline was quick again.
- 144 million nodes, which is past where the slower links begin, with random edits, a filter and an emptying. It peaked at 6.8 GB.
- The smallest and largest Int as a row, a count and an index.
- Filling, filtering and emptying one outline three times. Each time, 119 MB fell to about 2 MB.
- The README's examples, in the release of another project, and the demo.

Not tried: `:full`, and a slot that 2^32 nodes have had in turn.

### Known gaps that could hurt a user
README.md names all three, and the owner accepted them in the ticket "Filter the outline in place". They're here in case the owner wants to decide again.
1. **An id from another outline, or from an undone edit, can remove the wrong node without warning.** Copy an outline, insert "draft", go back to the copy and insert "thesis". Removing by draft's id then removes "thesis". Replacing an outline with `Outline.new()` has the same risk, since the old first node's id finds the new first node. After `clear()`, the old id is refused.
2. **Building an open chain takes quadratic time.** It took 10 s for 50,000 levels.
3. **A change doesn't name a row whose flags alone changed.** Giving a collapsed folder its first child reports nothing, though `has_children` becomes true. A list that only redraws the reported rows would show no arrow to open it.
