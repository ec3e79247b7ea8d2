// A file browser with 100,000 files, drawn six rows at a time.
import outline { Change, Changes, NodeId, Outline, Row }

const screen_height = 6

// Builds 100 years of photos, and returns the id of one of them.
fn fill(edit files: Outline<Text>) -> NodeId {
  photos = files.insert(:end, "photos", is_expanded: true).node
  _ = files.insert(:end, "todo.txt")
  for year in 1926..2026 {
    folder = files.insert(:last_child_of(photos), "{year}", is_expanded: true).node
    for n in 1..=1000 {
      _ = files.insert(:last_child_of(folder), "{year}-{n.zero_pad(4)}.jpg")
    }
  }

  files.node_at(90_090) else panic("there are over 100,000 rows")
}

// Prints a row. `open_levels` says, for each level above it, whether a guide line runs down past
// it.
fn print_row(files: Outline<Text>, row: Row, open_levels: [Bool]) {
  number = "{row.number}".pad_start(6)
  guides = open_levels.map(is_open => if is_open { "│  " } else { "   " }).join("")
  branch = if row.is_last_child { "└─ " } else { "├─ " }
  marker = if not row.has_children { "" } else if row.is_expanded { "▾ " } else { "▸ " }

  // A real list would dim a row that's only there for a match below it.
  name = name_of(files, row.node)
  Console.print("{number} {guides}{branch}{marker}{if row.is_match { name } else { "({name})" }}")
}

fn print_screen(files: Outline<Text>, top: Int) {
  headers = files.ancestors(top)
  Console.print("In /{headers.map(row => name_of(files, row.node)).join("/")}")
  var open_levels = headers.map(row => not row.is_last_child)
  for row in files.rows(top, screen_height) {
    open_levels.truncate(row.depth)
    print_row(files, row, open_levels)
    open_levels.push(not row.is_last_child)
  }
}

fn name_of(files: Outline<Text>, node: NodeId) -> Text {
  files.get(node) else panic("a row's node is in the outline")
}

// A real list would animate these rows, or shift its scroll position by them.
fn print_change(action: Str, change: Change) {
  Console.print("\n{action}")
  if change.removed is some(rows) { Console.print("Removed {rows.count} at row {rows.start}") }
  if change.added is some(rows) { Console.print("Added {rows.count} at row {rows.start}") }
}

fn print_changes(action: Str, changes: Changes) {
  Console.print("\n{action}")
  for rows in changes.removed { Console.print("Removed {rows.count} at row {rows.start}") }
  for rows in changes.added { Console.print("Added {rows.count} at row {rows.start}") }
}

fn main() {
  var files = Outline<Text>.new()
  selected = fill(edit files)
  print_screen(files, files.nearest_row(selected) - 2)

  photos = files.node_at(0) else panic("the outline isn't empty")
  print_change("Collapse photos", files.collapse(photos))
  print_screen(files, files.nearest_row(selected))

  print_change("Reveal {name_of(files, selected)}", files.reveal_node(selected))
  print_change("Move it to the top", files.move(selected, :start))
  print_screen(files, files.nearest_row(selected))

  found = files.filter(name => name.contains("69-0720"))
  print_changes("Search for 69-0720", found.changes)
  print_screen(files, 0)

  // A match keeps its id, so the list can stay on it once the search is over.
  first = found.matches.first() else panic("a photo has that name")
  print_changes("Clear the search", files.clear_filter())
  print_screen(files, files.nearest_row(first) - 2)
}
