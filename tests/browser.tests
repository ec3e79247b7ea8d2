// A small file browser, in which only src and docs are open.
import outline { Change, Filtered, NodeId, Outline, Place, RowRange }

pub data Files { outline: Outline<Text> = Outline.new(), ids: Map<Text, NodeId> = Map() }

pub fn unfiltered() -> Files {
  var files = Files {}
  for (name, parent) in [
    ("src", ""),
    ("net", "src"),
    ("http", "net"),
    ("tcp", "net"),
    ("main", "src"),
    ("docs", ""),
    ("guide", "docs"),
    ("faq", "docs"),
    ("readme", ""),
  ] {
    place: Place = if parent == "" { :end } else { :last_child_of(files.id(parent)) }
    files.ids[name] = files.outline.insert(place, name, name == "src" or name == "docs").node
  }

  files
}

pub fn searched() -> Files {
  var files = unfiltered()
  _ = files.search("http faq")
  files
}

pub fn Files.id(self, name: Str) -> NodeId { @ids.get(name) else panic("no node is called {name}") }

pub fn Files.search(edit self, names: Str) -> Filtered {
  @outline.filter(name => names.words().has(name))
}

pub fn Files.set_match(edit self, name: Str, is_match: Bool) -> Change {
  @outline.set_match(@id(name), is_match)
}

pub fn Files.shown(self) -> Text {
  @outline.rows(0, 99).map(row => @outline.get(row.node) else panic("it has no value")).join(" ")
}

pub fn rows(start: Size, count: Size) -> RowRange { RowRange { start, count } }
