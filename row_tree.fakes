// Lets tests put a small tree in the states that only a huge one reaches by itself.

// Makes the next insert, move or removal pack the tree. A pool that's small enough to pack has no
// shortcut that's `far`, so this undoes `forget_shortcuts` first.
pub fn make_packing_due(edit tree: RowTree) {
  for id in 1..tree.runs.size {
    if tree.runs[id].count > 0 { tree.point_at(RunId(id)) }
  }

  tree.strays = 1 << 40
}

// Makes every run seem too far into the pool for a shortcut. Such a pool is never packed.
pub fn forget_shortcuts(edit tree: RowTree) {
  for id in 1..tree.runs.size {
    run = tree.runs[id]
    if run.count > 0 { tree.cells[tree.position(run.holder())].set_shortcut(far) }
  }

  tree.strays = 0
}

// A tree has no `==`, since some of its fields are only for proofs. This compares all the others.
pub fn is_same(a: RowTree, b: RowTree) -> Bool {
  a.homes == b.homes
    and a.runs == b.runs
    and a.cells == b.cells
    and a.ends == b.ends
    and a.spare_runs == b.spare_runs
    and a.spare_blocks == b.spare_blocks
    and a.strays == b.strays
}
