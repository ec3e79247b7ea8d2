// What the scripts that try a million nodes share. This has no main, so it isn't run by itself.
import outline { NodeId, Outline }

pub const node_count = 1_000_000

pub fn check(is_right: Bool, what: Str) {
  if not is_right { panic("wrong: {what}") }
}

// Adds `node_count` nodes inside one another, with the values from 0 on, and returns the outermost
// and the innermost. They're collapsed, since building an open chain takes quadratic time.
pub fn add_chain(edit tree: Outline<Int>) -> (NodeId, NodeId) {
  top = tree.insert(:end, 0).node
  var bottom = top
  for n in 1..node_count { bottom = tree.insert(:last_child_of(bottom), n).node }
  (top, bottom)
}
