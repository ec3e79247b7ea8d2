// Lets this package's tests put a small outline in the states that only a huge one reaches.

pub fn make_packing_due<T: Owned>(edit outline: Outline<T>) {
  row_tree.make_packing_due(edit outline.tree)
}

pub fn forget_shortcuts<T: Owned>(edit outline: Outline<T>) {
  row_tree.forget_shortcuts(edit outline.tree)
}
