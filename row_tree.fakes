// Lets tests put a small tree in the states that only a huge one reaches by itself.

// Makes the next insert, move or removal pack the tree.
pub fn make_packing_due(edit tree: RowTree) { tree.strays = 1 << 40 }
