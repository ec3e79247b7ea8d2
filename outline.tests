// Examples of reading and editing, and the tests that need an outline's private fields. The
// examples of filtering and emptying are in tests/.
import ./tests/helpers {
  added, all_ids, browser, deep_browser, describe, id, range, removed, shown,
}

fn is_same(a: Outline<Text>, b: Outline<Text>) -> Bool {
  row_tree.is_same(a.tree, b.tree)
    and a.registry.entries == b.registry.entries
    and a.registry.spare_id == b.registry.spare_id
    and a.registry.epoch == b.registry.epoch
    and a.size == b.size
}

// These two let tests/ put a small outline in the states that only a huge one reaches.
pub fn make_packing_due<T: Owned>(edit outline: Outline<T>) {
  row_tree.make_packing_due(edit outline.tree)
}

pub fn forget_shortcuts<T: Owned>(edit outline: Outline<T>) {
  row_tree.forget_shortcuts(edit outline.tree)
}

test "rows skip collapsed branches" {
  outline = deep_browser()
  expect shown(outline) == "src net main docs license" and outline.size == 10
  expect outline.row_of(id(outline, "client")) is none
  expect outline.node_at(each(-1, 5, Int.min_value(), Int.max_value())) is none
}

test "an empty outline has no rows" {
  outline = Outline<Text>.new()
  expect outline.row_count() == 0 and outline.size == 0 and outline.node_at(0) is none
}

test "a node can be inserted at each kind of place" {
  var outline = deep_browser()
  src = id(outline, "src")
  expect outline.insert(:start, "a").change == added(0, 1)
  expect outline.insert(:end, "b").change == added(6, 1)
  expect outline.insert(:first_child_of(src), "c").change == added(2, 1)
  expect outline.insert(:last_child_of(src), "d").change == added(5, 1)
  expect outline.insert(:before(src), "e").change == added(1, 1)
  expect outline.insert(:after(src), "f").change == added(7, 1)
  expect shown(outline) == "a e src c net main d f docs license b"
}

test "inserting under a collapsed node adds no row" {
  var outline = deep_browser()
  expect outline.insert(:first_child_of(id(outline, each("net", "http"))), "a").change == Change {}
  expect shown(outline) == "src net main docs license" and outline.size == 11
}

test "a value can be changed in place" {
  var outline = deep_browser()
  main = id(outline, "main")
  if edit outline.get(main) is some(name) { name.add(".stet") }
  expect shown(outline) == "src net main.stet docs license"
}

test "editing a copy leaves the original alone" {
  original = browser()
  http = id(original, "http")
  var other = copy original
  expect other.remove(id(original, "src")).change == removed(0, 3)
  expect other.collapse(id(original, "docs")) == removed(1, 2)
  expect shown(other) == "docs readme" and not other.has(http)
  expect shown(original) == "src net main docs guide faq readme"
  expect original.get(http) is some("http")
}

// The proofs are checked for Int, which is never none and can be copied.
test "a node whose value is none is still in the outline" {
  var outline = Outline<Int?>.new()
  node = outline.insert(:end, none).node
  expect outline.has(node) and outline.get(node) is some(none) and outline.row_of(node) == 0
  expect outline.filter(value => value is none).matches == [node]
  expect outline.remove(node).values == [none] and not outline.has(node)
}

unique type Ticket { number: Int }

test "values that can't be copied are stored and given back" {
  var outline = Outline<Ticket>.new()
  first = outline.insert(:end, Ticket { number: 1 }).node
  _ = outline.insert(:last_child_of(first), Ticket { number: 2 })
  expect outline.filter(ticket => ticket.number == 1).matches == [first]
  expect outline.remove(first).values.map(ticket => ticket.number) == [1, 2]
}

test "they can be discarded too" {
  var outline = Outline<Ticket>.new()
  node = outline.insert(:end, Ticket { number: 1 }).node
  expect outline.clear() == removed(0, 1) and not outline.has(node)
}

test "reopening a node restores its descendants' own states" {
  var outline = deep_browser()
  src = id(outline, "src")
  expect outline.expand(id(outline, "net")) == added(2, 3)
  expect shown(outline) == "src net http client mail main docs license"
  expect outline.collapse(src) == removed(1, 5)
  expect shown(outline) == "src docs license"
  expect outline.toggle(src) == added(1, 5)
  expect shown(outline) == "src net http client mail main docs license"
}

test "a hidden node can be opened or closed, which shows later" {
  var outline = deep_browser()
  expect outline.collapse(id(outline, "http")) == Change {}
  expect outline.expand(id(outline, "mail")) == Change {}
  expect shown(outline) == "src net main docs license"
  expect outline.expand(id(outline, "net")) == added(2, 3)
  expect shown(outline) == "src net http mail smtp main docs license"
}

test "opening an open node, or closing a closed one, changes no rows" {
  var outline = deep_browser()
  expect outline.expand(id(outline, "src")) == Change {}
  expect outline.collapse(id(outline, "net")) == Change {}
  expect shown(outline) == "src net main docs license"
}

test "a node with no children keeps its state for when it has some" {
  var outline = Outline<Text>.new()
  folder = outline.insert(:end, "folder").node
  expect not outline.is_expanded(folder)
  expect outline.expand(folder) == Change {}
  expect outline.insert(:last_child_of(folder), "file").change == added(1, 1)
}

test "a window can start inside a branch, and run on past it" {
  var outline = deep_browser()
  _ = outline.expand(id(outline, "net"))
  expect describe(outline, outline.rows(3, 5))
    == ["3 client 3.", "4 mail 2.", "5 main 1.", "6 docs 0", "7 license 0."]
  expect describe(outline, outline.rows(1, 2)) == ["1 net 1", "2 http 2"]
}

test "a row says whether its node has children and is open" {
  expect deep_browser().rows(0, 3).map(row => (row.has_children, row.is_expanded))
    == [(true, true), (true, false), (false, true)]
}

fn window_of_five(start: Int, count: Int) -> List<Size> {
  deep_browser().rows(start, count).map(row => row.number)
}

test window_of_five {
  3, 10                            => [3, 4]
  -2, 4                            => [0, 1]
  -2, 2                            => []
  5, 1                             => []
  2, 0                             => []
  2, -1                            => []
  4, Int.max_value()               => [4]
  Int.max_value(), Int.max_value() => []
  Int.min_value(), Int.min_value() => []
}

test "a row's ancestors come outermost first" {
  var outline = deep_browser()
  _ = outline.expand(id(outline, "net"))
  expect describe(outline, outline.ancestors(3)) == ["0 src 0", "1 net 1", "2 http 2"]
  expect describe(outline, outline.ancestors(5)) == ["0 src 0"]
  expect outline.ancestors(each(-1, 0, 7, 8)).is_empty()
}

test "a hidden node's nearest row is its outermost collapsed ancestor's" {
  var outline = deep_browser()
  smtp = id(outline, "smtp")
  expect outline.nearest_row(smtp) == outline.row_of(id(outline, "net"))
  _ = outline.expand(id(outline, "net"))
  expect outline.nearest_row(smtp) == outline.row_of(id(outline, "mail"))
  _ = outline.expand(id(outline, "mail"))
  expect outline.nearest_row(smtp) == outline.row_of(smtp)
}

test "revealing a node opens all of its closed ancestors" {
  var outline = deep_browser()
  expect outline.reveal_node(id(outline, "smtp")) == added(2, 4)
  expect shown(outline) == "src net http client mail smtp main docs license"
}

test "revealing a node leaves it and its siblings as they were" {
  var outline = deep_browser()
  expect outline.reveal_node(id(outline, each("mail", "client"))) == added(2, 3)
  expect shown(outline) == "src net http client mail main docs license"
}

test "revealing a visible node changes nothing" {
  var outline = deep_browser()
  expect outline.reveal_node(id(outline, each("src", "net"))) == Change {}
  expect shown(outline) == "src net main docs license"
}

test "a move reports the rows' old numbers, and then their new ones" {
  var outline = deep_browser()
  expect outline.move(id(outline, "src"), :after(id(outline, "docs")))
    == Change { removed: range(0, 3), added: range(1, 3) }
  expect shown(outline) == "docs src net main license"
}

test "a branch keeps its open states as it moves out of sight and back" {
  var outline = deep_browser()
  src = id(outline, "src")
  expect outline.move(src, :last_child_of(id(outline, "guide"))) == removed(0, 3)
  expect shown(outline) == "docs license"
  expect outline.move(src, :end) == added(2, 3)
  expect shown(outline) == "docs license src net main"
}

test "a move among hidden nodes reports nothing, and shows later" {
  var outline = browser()
  expect outline.move(id(outline, "tcp"), :before(id(outline, "http"))) == Change {}
  expect outline.expand(id(outline, "net")) == added(2, 2)
  expect shown(outline) == "src net tcp http main docs guide faq readme"
}

test "a node that only changes its depth is reported, so that it's drawn again" {
  var outline = deep_browser()
  expect outline.move(id(outline, "main"), :after(id(outline, "src")))
    == Change { removed: range(2, 1), added: range(2, 1) }
  expect describe(outline, outline.rows(1, 2)) == ["1 net 1.", "2 main 0"]
}

test "moving a node to where it already is changes nothing" {
  var outline = deep_browser()
  src = id(outline, "src")
  place: Place = each(:start, :before(src), :after(src), :before(id(outline, "docs")))
  expect outline.move(src, place) == Change {}
  expect is_same(outline, deep_browser())
}

test "a node can't be moved into itself" {
  var outline = deep_browser()
  src = id(outline, "src")
  smtp = id(outline, "smtp")
  place: Place = each(:first_child_of(src), :last_child_of(smtp), :before(smtp), :after(smtp))
  expect outline.move(src, place) fails :into_itself
  expect is_same(outline, deep_browser())
}

test "removing a node returns its whole branch, and reports the rows that were visible" {
  var outline = deep_browser()
  expect outline.remove(id(outline, "src")) == Removed {
    values: ["src", "net", "http", "client", "mail", "smtp", "main"],
    change: removed(0, 3),
  }

  expect shown(outline) == "docs license" and outline.size == 3
}

test "a removed node isn't mistaken for the one that takes its slot" {
  var outline = deep_browser()
  src = id(outline, "src")
  gone = id(outline, each("docs", "guide"))
  _ = outline.remove(id(outline, "docs"))
  reused = [outline.insert(:end, "a").node.slot, outline.insert(:end, "b").node.slot]
  expect reused.has(gone.slot)
  expect shown(outline) == "src net main license a b"
  expect_refused(edit outline, gone, src)
}

test "nor is one that went when the outline was emptied" {
  var outline = deep_browser()
  gone = id(outline, "src")
  for _ in 0..each(1, 2) { _ = outline.clear() }

  // The second of these gives the slot a node of a later generation.
  if each(false, true) { _ = outline.remove(outline.insert(:end, "brief").node) }
  reused = outline.insert(:end, "a").node
  expect reused.slot == gone.slot and reused != gone and shown(outline) == "a"
  expect_refused(edit outline, gone, reused)
}

// Expects every call to refuse an id that's gone, and to change nothing.
fn expect_refused(edit outline: Outline<Text>, gone: NodeId, live: NodeId) {
  before = copy outline
  expect outline.get(gone) is none and not outline.has(gone)
  expect outline.row_of(gone) fails :no_such_node
  expect outline.nearest_row(gone) fails :no_such_node
  expect outline.is_expanded(gone) fails :no_such_node
  expect outline.is_match(gone) fails :no_such_node
  expect outline.is_kept(gone) fails :no_such_node
  expect outline.parent(gone) fails :no_such_node
  expect outline.index_of(gone) fails :no_such_node
  expect outline.child_count(gone) fails :no_such_node
  expect outline.child_at(gone, 0) fails :no_such_node
  expect outline.expand(gone) fails :no_such_node
  expect outline.collapse(gone) fails :no_such_node
  expect outline.toggle(gone) fails :no_such_node
  expect outline.reveal_node(gone) fails :no_such_node
  expect outline.set_match(gone, false) fails :no_such_node
  expect outline.remove(gone) fails :no_such_node
  expect outline.move(gone, :end) fails :no_such_node
  place: Place = each(:first_child_of(gone), :last_child_of(gone), :before(gone), :after(gone))
  expect outline.insert(place, "c") fails :no_such_node
  expect outline.move(live, place) fails :no_such_node
  expect is_same(outline, before)
}

test "every way of reading a row gives the new id of a node in a reused slot" {
  var outline = browser()
  first_ids = all_ids(outline)
  expect outline.remove(id(outline, "docs")).change == removed(3, 3)
  music = outline.insert(:start, "music", is_expanded: true).node
  album = outline.insert(:last_child_of(music), "album", is_expanded: true).node
  song = outline.insert(:last_child_of(album), "song").node
  expect outline.rows(0, 3).map(row => row.node) == [music, album, song]
  for row, node in [music, album, song] { expect outline.node_at(row) == node }
  expect outline.ancestors(2).map(row => row.node) == [music, album]
  expect Set.of(first_ids + [music, album, song]).size == 12
}

test "a slot whose generations have run out is never used again" {
  var outline = Outline<Int>.new()
  first = outline.insert(:end, 0).node
  _ = outline.remove(first)
  outline.registry.spare_id.generation = u32.max_value()
  last = outline.insert(:end, 1).node
  _ = outline.remove(last)
  expect last.slot == first.slot and outline.insert(:end, 2).node.slot != first.slot
  expect not outline.has(first) and not outline.has(last)
}

test "emptying brings such a slot back, and still repeats no id" {
  var outline = Outline<Int>.new()
  first = outline.insert(:end, 0).node
  _ = outline.remove(first)
  outline.registry.spare_id.generation = u32.max_value()
  last = outline.insert(:end, 1).node
  if each(false, true) { _ = outline.remove(last) }
  _ = outline.clear()
  expect outline.insert(:end, 2).node.slot == first.slot
  expect not outline.has(first) and not outline.has(last)
}

test "an outline can be emptied more than 2^32 times" {
  var outline = Outline<Int>.new()
  first = outline.insert(:end, 0).node
  outline.registry.epoch = u32.max_value()
  _ = outline.clear()
  latest = outline.insert(:end, 1).node
  expect outline.get(latest) == 1 and not outline.has(first)
}

test "a full outline refuses an insert, until a node is removed" {
  var outline = deep_browser()
  last = outline.insert_within(11, :end, "last", false).node
  before = copy outline
  expect outline.insert_within(11, each(:start, :last_child_of(last)), "a", false) fails :full
  expect is_same(outline, before)

  _ = outline.remove(last)
  expect outline.insert_within(11, :after(last), "b", false) fails :no_such_node
  expect outline.insert_within(11, :start, "c", false).change == added(0, 1)
  expect outline.insert_within(11, :start, "d", false) fails :full
  expect shown(outline) == "c src net main docs license" and outline.size == 11
}

fn refusal_text(refusal: Refusal) -> Text { "{refusal}" }

test refusal_text {
  :no_such_node => "that node isn't in the outline"
  :into_itself  => "a node can't be moved into itself or one of its descendants"
  :full         => "the outline already has 2^32 - 2 nodes"
  :filtered_out => "that node is filtered out"
}

test "a steady turnover of branches needs no more memory" {
  var outline = Outline<Int>.new()
  for _ in 0..50 {
    folder = outline.insert(:end, 0).node
    for n in 1..20 { _ = outline.insert(:last_child_of(folder), n) }
    _ = outline.remove(folder)
  }

  expect outline.registry.entries.size == 21  // The root has a slot.
}

test "parents and children can be found while they're hidden" {
  outline = deep_browser()
  net = id(outline, "net")
  mail = id(outline, "mail")
  expect outline.child_count(net) == 2 and outline.child_at(net, 1) == mail
  expect outline.parent(mail) == net and outline.index_of(mail) == 1
  expect outline.child_count(none) == 3 and outline.parent(id(outline, "docs")) is none
  expect outline.child_at(net, each(-1, 2)) is none
}
