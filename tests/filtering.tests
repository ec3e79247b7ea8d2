// Examples of filtering.
import outline { Change, Changes, Filtered, Inserted, Outline, Removed }
import ./helpers {
  added, browser, deep_browser, describe, id, range, removed, search, searched_browser, shown,
}

test "a filter keeps the matches and their ancestors" {
  var files = browser()
  expect shown(files) == "src net main docs guide faq readme"
  expect search(edit files, "faq http") == Filtered {
    matches: [id(files, "http"), id(files, "faq")],
    changes: Changes { removed: [range(2, 1), range(4, 1), range(6, 1)] },
  }

  expect shown(files) == "src net docs faq"
  rows = files.rows(0, 4)
  expect rows.map(row => row.is_last_child) == [false, true, true, true]
  expect rows.map(row => row.has_children) == [true, true, true, false]
  expect rows.map(row => row.is_match) == [false, false, false, true]
  expect files.size == 9 and files.child_count(id(files, "src")) == 2
  expect files.index_of(id(files, "faq")) == 1
}

test "a second filter replaces the first, and clearing brings every row back" {
  var files = searched_browser()
  expect search(edit files, "main guide readme").changes
    == Changes { removed: [range(1, 1), range(3, 1)], added: [range(1, 1), range(3, 2)] }
  expect shown(files) == "src main docs guide readme"
  expect files.clear_filter() == Changes { added: [range(1, 1), range(5, 1)] }
  expect files.rows(0, 99) == browser().rows(0, 99)
}

test "a node without a row is near its innermost ancestor that has one" {
  files = searched_browser()
  expect ["http", "tcp", "main", "guide"].map(name => files.nearest_row(id(files, name)))
    == [1, 1, 0, 2]
  expect files.nearest_row(id(files, "readme")) fails :filtered_out
}

test "only a kept node can be revealed" {
  var files = searched_browser()
  expect files.reveal_node(id(files, "tcp")) fails :filtered_out
  expect not files.is_expanded(id(files, "net"))
  expect files.reveal_node(id(files, "http")) == added(2, 1)
  expect files.clear_filter() == Changes { added: [range(3, 2), range(6, 1), range(8, 1)] }
}

test "setting one node takes in the ancestors that come or go with it" {
  var files = searched_browser()
  expect files.set_match(id(files, "http"), false) == removed(0, 2)
  expect files.set_match(id(files, "tcp"), true) == added(0, 2)
  expect files.set_match(id(files, "src"), true) == Change {}
  expect files.set_match(id(files, "tcp"), false) == removed(1, 1)
  expect not files.rows(0, 1)[0].has_children
}

test "so do removing and inserting" {
  var files = searched_browser()
  docs = id(files, "docs")
  expect files.remove(id(files, "faq")) == Removed { values: ["faq"], change: removed(2, 2) }
  expect files.has(docs) and not files.is_kept(docs)
  expect files.insert(:last_child_of(docs), "a", is_match: false).change == Change {}
  expect files.insert(:last_child_of(id(files, "readme")), "b").change == added(2, 1)
  expect shown(files) == "src net readme" and not files.rows(2, 1)[0].is_expanded
}

test "removing a branch returns its filtered-out nodes too" {
  var files = searched_browser()
  expect files.remove(id(files, "src"))
    == Removed { values: ["src", "net", "http", "tcp", "main"], change: removed(0, 2) }
  expect files.size == 4 and shown(files) == "docs faq"
  expect files.clear_filter() == Changes { added: [range(1, 1), range(3, 1)] }
}

test "an ancestor is a last child until a later sibling is kept" {
  var files = searched_browser()
  expect files.reveal_node(id(files, "http")) == added(2, 1)
  expect describe(files, files.ancestors(2)) == ["0 src 0", "1 net 1."]
  expect files.ancestors(2).all(row => not row.is_match)
  expect files.set_match(id(files, "main"), true) == added(3, 1)
  expect describe(files, files.ancestors(2)) == ["0 src 0", "1 net 1"]
}

// A family of over 32 is split into groups, and these are inserted from the last one back.
test "a filter and a removal both go through a wide, hidden family in top-down order" {
  var numbers = Outline<Int>.new(), asked = List<Int>()
  top = numbers.insert(:end, 0).node
  for n in reverse 0..40 {
    child = numbers.insert(:first_child_of(top), 2 * n + 1).node
    _ = numbers.insert(:first_child_of(child), 2 * n + 2)
  }

  filtered = numbers.filter(value => {
    asked.push(value)
    value == 80
  })

  in_order = List.filled_by(81, n => n)
  expect asked == in_order and filtered.matches.size == 1 and filtered.changes == Changes {}
  expect numbers.remove(top) == Removed { values: in_order, change: removed(0, 1) }
  expect numbers.size == 0
}

test "a move reports a removal and then an addition, even of the same ancestor" {
  var files = searched_browser()
  faq = id(files, "faq")
  expect files.move(faq, :after(id(files, "guide"))) == Change {}
  expect files.move(faq, :before(id(files, "guide")))
    == Change { removed: range(2, 2), added: range(2, 2) }
  expect files.move(faq, :first_child_of(id(files, "main")))
    == Change { removed: range(2, 2), added: range(2, 1) }
  expect shown(files) == "src net main"
  expect files.move(id(files, "readme"), :start) == Change {}
  expect files.index_of(id(files, "readme")) == 0
}

test "a filtered-out node can be opened, and a match doesn't keep its children" {
  var files = browser()
  expect search(edit files, "")
    == Filtered { matches: [], changes: Changes { removed: [range(0, 7)] } }
  expect files.expand(id(files, "net")) == Change {}
  expect search(edit files, "docs").changes == Changes { added: [range(0, 1)] }
  expect files.rows(0, 99).map(row => (row.is_expanded, row.has_children)) == [(true, false)]
  expect files.clear_filter() == Changes { added: [range(0, 5), range(6, 3)] }
}

test "editing a value doesn't change what matches" {
  var files = searched_browser()
  if edit files.get(id(files, "faq")) is some(name) { name = "answers" }
  if edit files.get(id(files, "readme")) is some(name) { name = "faq" }
  expect shown(files) == "src net docs answers"
}

test "a node that doesn't match has no row until a descendant does" {
  var files = deep_browser()
  Inserted { node: tests, change } = files.insert(:end, "tests", true, is_match: false)
  expect change == Change {} and files.row_of(tests) is none and not files.is_kept(tests)
  expect files.rows(4, 1)[0].is_last_child and files.size == 11
  expect files.nearest_row(tests) fails :filtered_out

  unit = files.insert(:last_child_of(tests), "unit")
  expect unit.change == added(5, 2) and files.is_kept(tests) and not files.is_match(tests)
  expect files.rows(5, 2).map(row => row.is_match) == [false, true]
  expect files.remove(unit.node).change == removed(5, 2)
}

test "a closed ancestor comes and goes with its last match, without the rows that it hides" {
  var files = deep_browser()
  guide = id(files, "guide")
  expect files.set_match(id(files, "docs"), false) == Change {}
  expect files.set_match(guide, false) == removed(3, 1)
  expect files.set_match(guide, false) == Change {}
  expect shown(files) == "src net main license"
  expect files.set_match(guide, true) == added(3, 1)
  expect shown(files) == "src net main docs license"
}
