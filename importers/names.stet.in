// An outline of texts, for other languages to call. It passes on each change as it is.
import local/outline { Change, Changes, Outline, Refusal }

pub type Names { outline: Outline<Text> }

export fn Names.new() -> Names { Names { outline: Outline.new() } }

export fn Names.insert(edit self, take name: Text) -> Change fails Refusal {
  @outline.insert(:end, name).change
}

export fn Names.filter(edit self, wanted: Str) -> Changes {
  @outline.filter(name => name == wanted).changes
}

export fn Names.clear_filter(edit self) -> Changes { @outline.clear_filter() }

export fn Names.clear(edit self) -> Change { @outline.clear() }
