// Lets tests put a small tree in the states that only a huge one reaches by itself.

// Makes the next insert, move or removal pack the tree.
pub fn make_packing_due(edit tree: RowTree) { tree.strays = 1 << 40 }

// A tree has no `==`, since some of its fields are only for proofs. This compares all the others.
pub fn is_same(a: RowTree, b: RowTree) -> Bool {
  a.homes == b.homes
    and a.runs == b.runs
    and a.cells == b.cells
    and a.ends == b.ends
    and a.spare_runs == b.spare_runs
    and a.spare_blocks == b.spare_blocks
    and a.strays == b.strays
}
