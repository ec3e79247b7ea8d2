// Searches a small file browser, in which only src and docs are open.
import outline { Change, Changes, Filtered }
import ./browser { rows, searched, unfiltered }

test "a filter keeps the matches and their ancestors" {
  var files = unfiltered()
  expect files.shown() == "src net main docs guide faq readme"
  expect files.search("faq http") == Filtered {
    matches: [files.id("http"), files.id("faq")],
    changes: Changes { removed: [rows(2, 1), rows(4, 1), rows(6, 1)] },
  }

  expect files.shown() == "src net docs faq"
  shown = files.outline.rows(0, 4)
  expect shown.map(row => row.is_last_child) == [false, true, true, true]
  expect shown.map(row => row.has_children) == [true, true, true, false]
  expect shown.map(row => row.is_match) == [false, false, false, true]
  expect files.outline.size == 9 and files.outline.child_count(files.id("src")) == 2
  expect files.outline.index_of(files.id("faq")) == 1
}

test "a second filter replaces the first, and clearing brings every row back" {
  var files = searched()
  expect files.search("main guide readme").changes
    == Changes { removed: [rows(1, 1), rows(3, 1)], added: [rows(1, 1), rows(3, 2)] }
  expect files.shown() == "src main docs guide readme"
  expect files.outline.clear_filter() == Changes { added: [rows(1, 1), rows(5, 1)] }
  expect files.outline.rows(0, 99) == unfiltered().outline.rows(0, 99)
}

test "a node without a row is near its innermost ancestor that has one" {
  files = searched()
  expect ["http", "tcp", "main", "guide"].map(name => files.outline.nearest_row(files.id(name)))
    == [1, 1, 0, 2]
  expect files.outline.nearest_row(files.id("readme")) fails :filtered_out
}

test "only a kept node can be revealed" {
  var files = searched()
  expect files.outline.reveal_node(files.id("tcp")) fails :filtered_out
  expect not files.outline.is_expanded(files.id("net"))
  expect files.outline.reveal_node(files.id("http")) == Change { added: rows(2, 1) }
  expect files.outline.clear_filter() == Changes { added: [rows(3, 2), rows(6, 1), rows(8, 1)] }
}

test "setting one node takes in the ancestors that come or go with it" {
  var files = searched()
  expect files.set_match("http", false) == Change { removed: rows(0, 2) }
  expect files.set_match("tcp", true) == Change { added: rows(0, 2) }
  expect files.set_match("src", true) == Change {}
  expect files.set_match("tcp", false) == Change { removed: rows(1, 1) }
  expect not files.outline.rows(0, 1)[0].has_children
}

test "so do removing and inserting" {
  var files = searched()
  docs = files.id("docs")
  removed = files.outline.remove(files.id("faq"))
  expect removed.change == Change { removed: rows(2, 2) } and removed.values == ["faq"]
  expect files.outline.has(docs) and not files.outline.is_kept(docs)
  expect files.outline.insert(:last_child_of(docs), "a", is_match: false).change == Change {}
  expect files.outline.insert(:last_child_of(files.id("readme")), "b").change
    == Change { added: rows(2, 1) }
  expect files.shown() == "src net readme" and not files.outline.rows(2, 1)[0].is_expanded
}

test "a move reports a removal and then an addition, even of the same ancestor" {
  var files = searched()
  faq = files.id("faq")
  expect files.outline.move(faq, :after(files.id("guide"))) == Change {}
  expect files.outline.move(faq, :before(files.id("guide")))
    == Change { removed: rows(2, 2), added: rows(2, 2) }
  expect files.outline.move(faq, :first_child_of(files.id("main")))
    == Change { removed: rows(2, 2), added: rows(2, 1) }
  expect files.shown() == "src net main"
  expect files.outline.move(files.id("readme"), :start) == Change {}
  expect files.outline.index_of(files.id("readme")) == 0
}

test "a filtered-out node can be opened, and a match doesn't keep its children" {
  var files = unfiltered()
  expect files.search("") == Filtered { matches: [], changes: Changes { removed: [rows(0, 7)] } }
  expect files.outline.expand(files.id("net")) == Change {}
  expect files.search("docs").changes == Changes { added: [rows(0, 1)] }
  expect files.outline.rows(0, 99).map(row => (row.is_expanded, row.has_children))
    == [(true, false)]
  expect files.outline.clear_filter() == Changes { added: [rows(0, 5), rows(6, 3)] }
}

test "editing a value doesn't change what matches" {
  var files = searched()
  if edit files.outline.get(files.id("faq")) is some(name) { name = "answers" }
  if edit files.outline.get(files.id("readme")) is some(name) { name = "faq" }
  expect files.shown() == "src net docs answers"
}
