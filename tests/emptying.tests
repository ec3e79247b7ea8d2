// Empties a small file browser, in which only src and docs are open.
import outline { Change, Changes, Filtered }
import ./browser { rows, searched, unfiltered }

test "emptying removes every row, and then has nothing to report" {
  var files = unfiltered()
  expect files.outline.clear() == Change { removed: rows(0, 7) }
  expect files.outline.size == 0 and files.outline.row_count() == 0
  expect files.outline.child_count(none) == 0
  expect files.outline.node_at(0) is none and files.outline.rows(0, 20).is_empty()
  expect not files.ids.any((_, node) => files.outline.has(node))
  expect files.outline.clear() == Change {}
}

test "emptying takes the filtered-out nodes too" {
  var files = searched()
  expect files.outline.clear() == Change { removed: rows(0, 4) } and files.outline.size == 0
  expect files.outline.clear_filter() == Changes {}

  var asked = 0
  filtered = files.outline.filter(_ => {
    asked += 1
    true
  })

  expect filtered == Filtered { matches: [], changes: Changes {} } and asked == 0
}

test "an outline with nodes but no rows is emptied without a report" {
  var files = unfiltered()
  _ = files.search("")
  expect files.outline.size == 9
  expect files.outline.clear() == Change {} and files.outline.size == 0
}

test "an emptied outline can be filled and emptied again" {
  var files = unfiltered()
  for _ in 0..2 { _ = files.outline.clear() }
  music = files.outline.insert(:end, "music", is_expanded: true)
  expect music.change == Change { added: rows(0, 1) }
  song = files.outline.insert(:last_child_of(music.node), "song")
  expect song.change == Change { added: rows(1, 1) }
  expect files.outline.insert(:after(song.node), "draft", is_match: false).change == Change {}
  expect files.outline.size == 3 and files.shown() == "music song"
  expect files.outline.rows(0, 20).map(row => (row.node, row.is_last_child))
    == [(music.node, true), (song.node, true)]
  expect not files.ids.any((_, node) => files.outline.has(node))
  expect files.outline.clear() == Change { removed: rows(0, 2) }
}

test "a copy keeps its nodes when the original is emptied" {
  var files = unfiltered()
  var saved = copy files
  _ = files.outline.clear()
  expect saved.outline.size == 9 and saved.shown() == "src net main docs guide faq readme"
  expect saved.outline.reveal_node(files.id("tcp")) == Change { added: rows(2, 2) }
}
