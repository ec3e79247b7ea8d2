// Examples of emptying. Those that look inside an id are in outline.tests.
import outline { Change, Changes, Filtered }
import ./helpers { added, all_ids, browser, id, removed, search, searched_browser, shown }

test "emptying removes every row, and then has nothing to report" {
  var files = browser()
  old_ids = all_ids(files)
  expect files.clear() == removed(0, 7)
  expect files.size == 0 and files.row_count() == 0
  expect files.child_count(none) == 0
  expect files.node_at(0) is none and files.rows(0, 20).is_empty()
  expect not old_ids.any(node => files.has(node))
  expect files.clear() == Change {}
}

test "emptying takes the filtered-out nodes too" {
  var files = searched_browser()
  expect files.clear() == removed(0, 4) and files.size == 0
  expect files.clear_filter() == Changes {}

  var asked = 0
  filtered = files.filter(_ => {
    asked += 1
    true
  })

  expect filtered == Filtered { matches: [], changes: Changes {} } and asked == 0
}

test "an outline with nodes but no rows is emptied without a report" {
  var files = browser()
  _ = search(edit files, "")
  expect files.size == 9
  expect files.clear() == Change {} and files.size == 0
}

test "an emptied outline can be filled and emptied again" {
  var files = browser()
  old_ids = all_ids(files)
  for _ in 0..2 { _ = files.clear() }
  music = files.insert(:end, "music", is_expanded: true)
  expect music.change == added(0, 1)
  song = files.insert(:last_child_of(music.node), "song")
  expect song.change == added(1, 1)
  expect files.insert(:after(song.node), "draft", is_match: false).change == Change {}
  expect files.size == 3 and shown(files) == "music song"
  expect files.rows(0, 20).map(row => (row.node, row.is_last_child))
    == [(music.node, true), (song.node, true)]
  expect not old_ids.any(node => files.has(node))
  expect files.clear() == removed(0, 2)
}

test "a copy keeps its nodes when the original is emptied" {
  var files = browser()
  tcp = id(files, "tcp")
  var saved = copy files
  _ = files.clear()
  expect saved.size == 9 and shown(saved) == "src net main docs guide faq readme"
  expect saved.reveal_node(tcp) == added(2, 2)
}
