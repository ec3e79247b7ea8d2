// The small outlines that the examples start from, and the helpers that they share. There are no
// tests here.
import outline { Change, Filtered, NodeId, Outline, Place, Row, RowRange }

// Its rows are src, net, main, docs, guide, faq and readme.
pub fn browser() -> Outline<Text> {
  parse("""
    src
     net+
      http+
      tcp+
     main+
    docs
     guide+
     faq+
    readme+
    """)
}

// Its rows are src, net, docs and faq.
pub fn searched_browser() -> Outline<Text> {
  var files = browser()
  _ = search(edit files, "http faq")
  files
}

// For the tests that need an open folder and a closed one inside a closed one. Its rows are src,
// net, main, docs and license.
pub fn deep_browser() -> Outline<Text> {
  parse("""
    src
     net+
      http
       client
      mail+
       smtp
     main
    docs+
     guide
    license
    """)
}

// Builds an outline from lines that are indented by a space for each level. A line that ends in "+"
// is a collapsed node, and the others are expanded.
fn parse(text: Str) -> Outline<Text> {
  var files = Outline<Text>.new(), path = List<NodeId>()
  for line in text.lines() {
    path.truncate(line.size - line.trim_start().size)
    place: Place = if path.last() is some(parent) { :last_child_of(parent) } else { :end }
    path.push(files.insert(place, line.trim().trim_suffix("+"), not line.ends_with("+")).node)
  }

  files
}

// Returns every node's id, whether or not it has a row.
pub fn all_ids(files: Outline<Text>) -> List<NodeId> { ids_under(files, none) }

fn ids_under(files: Outline<Text>, parent: NodeId?) -> List<NodeId> {
  var ids = List<NodeId>()
  for index in 0..files.child_count(parent) {
    child = files.child_at(parent, index) else panic("child {index} is missing")
    ids += [child] + ids_under(files, child)
  }

  ids
}

pub fn id(files: Outline<Text>, name: Str) -> NodeId {
  all_ids(files).first_where(node => files.get(node) is some(value) and value == name)
    else panic("no node is called {name}")
}

// Filters for these names, which have spaces between them.
pub fn search(edit files: Outline<Text>, names: Str) -> Filtered {
  files.filter(name => names.words().has(name))
}

// Returns the rows' names, and expects each way of finding a row to agree.
pub fn shown(files: Outline<Text>) -> Text {
  var names = List<Text>()
  for number, row in files.rows(0, 99) {
    expect files.node_at(number) == row.node and files.row_of(row.node) == number
    names.push(files.get(row.node) else panic("row {number} has no value"))
  }

  expect names.size == files.row_count()
  names.join(" ")
}

// Describes each row as its number, its name and its depth, with a "." after a last child.
pub fn describe(files: Outline<Text>, rows: [Row]) -> List<Text> {
  rows.map(row => {
    name = files.get(row.node) else panic("row {row.number} has no value")
    "{row.number} {name} {row.depth}{if row.is_last_child { "." } else { "" }}"
  })
}

pub fn range(start: Size, count: Size) -> RowRange { RowRange { start, count } }

pub fn added(start: Size, count: Size) -> Change { Change { added: range(start, count) } }

pub fn removed(start: Size, count: Size) -> Change { Change { removed: range(start, count) } }
