# Reviews

## 2027-01-07, of e93fe6d
**No bug found.**

Everything was tried from built programs that import the package:
- About 19 million random inserts, moves, removals, toggles, reveals, filters and emptyings, against a model written for this review, on outlines of up to 205,000 Texts. It compared the rows, flags, ancestors, nearest rows, families, values and old ids, a list that followed the reported ranges, and earlier copies. A shorter run passed as JavaScript.
- A million and then four million nodes, added at the start, in the middle and as a deep comb. They were rotated, filtered for every other node and for almost none, and drained at random. Four times the nodes took 4 to 7 times as long, and a drained outline was quick again.
- 144 million nodes, which is past where the slower links begin, with random edits, a filter and an emptying. It peaked at 6.8 GB.
- The smallest and largest Int as a row, a count and an index.
- Filling, filtering and emptying one outline three times. Each time, 119 MB fell to about 2 MB.
- The README's examples, in the release of another project, and the demo.

Not tried: `:full`, and a slot that 2^32 nodes have had in turn.

### Known gaps that could hurt a user
README.md names all three, and the owner accepted them in the ticket "Filter the outline in place". They're here in case the owner wants to decide again.
1. **An id from another outline, or from an undone edit, can remove the wrong node without warning.** Copy an outline, insert "draft", go back to the copy and insert "thesis". Removing by draft's id then removes "thesis". Replacing an outline with `Outline.new()` has the same risk, since the old first node's id finds the new first node. After `clear()`, the old id is refused.
2. **Building an open chain takes quadratic time.** It took 10 s for 50,000 levels.
3. **A change doesn't name a row whose flags alone changed.** Giving a collapsed folder its first child reports nothing, though `has_children` becomes true. A list that only redraws the reported rows would show no arrow to open it.

## 2027-01-07, of 5d9d73f
**No bug found,** and no new gap that could hurt a user.

This review looked where the first didn't, and at what README.md says is only tested:
- One slot, taken by 2^32 nodes in turn and then retired. The first node's id and the previous node's never found anything, and inserting, reading, filtering and emptying still worked afterward.
- 67 million edits aimed at the B-trees' splits and merges: bursts at one end, in the middle or at a fixed stride of a family, with none to all of the nodes matching, on up to 1.5 million nodes. Nothing panicked. The rows agreed with a walk by `child_at`, and so did the order of `remove`'s values, of a filter's questions and of its matches. A shorter run passed as Wasm, as JavaScript, with `--min` and with `--no-avx512`.
- Other values: an empty record, Bool, u8, i128, optionals, variants, tuples, lists, Frozen, 4 KB arrays and outlines, in plain, development, JavaScript and Wasm builds. Values of 16 MB didn't slow a filter, a move or a removal.
- Memory without `clear`. Refilling a million nodes 36 times, with 12 sizes of family, took the peak from 57 to 71 MB. A feed that kept 100,000 nodes stayed at 4 MB through 8 million threads.
- Time at the edges. Inserting and removing one node took 0.3 to 0.5 µs at family sizes where runs grow or split. Reads past 4 million filtered-out nodes took 1.4 times as long as past 10,000. The benchmark's calls took up to twice the README's times on this machine.
- Ids in a Set and a Map across a `clear`, an outline as a constant, copies edited in several tasks, and rows, counts and indexes around 2^32 and 2^53, natively and as JavaScript and Wasm.
- `stet publish`, `stet prove deps` in an importer, the release of an importer whose own claims rely on the package's, and a Python library that wraps it.

Not tried: `:full`, which needs more memory than this machine has.

### Limits that an importer may meet
Neither gives a wrong answer, and README.md promises neither.
- A wrapper can't export a function that returns a `Change` to Python. The release is refused with `not-exportable`, saying that `RowRange` "isn't pub, or is in a private module". Returning plain numbers works.
- An importer whose claims rely on the package's has to prove those again, which took over two minutes in its first release. `stet publish` passes but warns of this, with a `malformed-claim` for the `proved require` lines in row_tree.stet and its parts.
