// Lets a proof keep a note about each run, slot or position, without minding how many there are.

pub spec type Labels<T: Exact + Copy> { items: List<T>, rest: T }

pub spec fn Labels.all(label: T) -> Labels<T> {
  opaque

  claim every key: Int { identical(result.at(key), label) }

  Labels { items: [], rest: label }
}

pub spec fn Labels.at(self, key: Int) -> T {
  opaque

  if 0 <= key < @items.size { @items[key] } else { @rest }
}

pub spec fn Labels.set(self, key: Int, label: T) -> Labels<T> {
  opaque

  require key >= 0

  Labels {
    items: range_list(0, max(@items.size, key + 1))
      .map(at => if at == key { label } else { @at(at) }),
    rest: @rest,
  }
}

pub proof fn setting_changes_one<T: Exact + Copy>(
  labels: Labels<T>,
  key: Int,
  label: T,
  other: Int,
) {
  about labels.set(key, label).at(other)

  require key >= 0

  claim identical(
    labels.set(key, label).at(other),
    if other == key { label } else { labels.at(other) },
  )
}

// Gives new labels to the keys below `size`.
pub spec fn Labels.relabel(self, size: Int, label: fn(Int) -> T) -> Labels<T> {
  opaque

  claim every key: Int {
    identical(result.at(key), if 0 <= key < size { label(key) } else { @at(key) })
  }

  Labels {
    items: range_list(0, max(@items.size, size))
      .map(at => if at < size { label(at) } else { @at(at) }),
    rest: @rest,
  }
}
