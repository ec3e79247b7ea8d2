// Lets a proof keep a note about each run, slot or position, without minding how many there are.

pub spec type Labels<T: Exact + Copy> { items: List<T>, rest: T }

pub spec fn Labels.all(label: T) -> Labels<T> {
  opaque

  claim every key: Int { identical(result.at(key), label) }

  Labels { items: [], rest: label }
}

pub spec fn Labels.at(self, key: Int) -> T {
  opaque

  if 0 <= key < @items.size { @items[key] } else { @rest }
}

pub spec fn Labels.set(self, key: Int, label: T) -> Labels<T> {
  opaque

  require key >= 0

  Labels {
    items: range_list(0, max(@items.size, key + 1))
      .map(at => if at == key { label } else { @at(at) }),
    rest: @rest,
  }
}

pub proof fn setting_changes_one<T: Exact + Copy>(
  labels: Labels<T>,
  key: Int,
  label: T,
  other: Int,
) {
  about labels.set(key, label).at(other)

  require key >= 0

  claim identical(
    labels.set(key, label).at(other),
    if other == key { label } else { labels.at(other) },
  )
}

// Gives new labels to the keys below `size`.
pub spec fn Labels.relabel(self, size: Int, label: fn(Int) -> T) -> Labels<T> {
  opaque

  claim every key: Int {
    identical(result.at(key), if 0 <= key < size { label(key) } else { @at(key) })
  }

  Labels {
    items: range_list(0, max(@items.size, size))
      .map(at => if at < size { label(at) } else { @at(at) }),
    rest: @rest,
  }
}

// A release can't build a `ProofOnly` field whose type is generic, because of a bug in Stet. So the
// fields use these.
pub spec type Numbers { labels: Labels<Int> }

pub inline spec fn Numbers.all(number: Int) -> Numbers { Numbers { labels: Labels.all(number) } }

pub inline spec fn Numbers.at(self, key: Int) -> Int { @labels.at(key) }

pub inline spec fn Numbers.set(self, key: Int, number: Int) -> Numbers {
  require key >= 0

  Numbers { labels: @labels.set(key, number) }
}

pub inline spec fn Numbers.relabel(self, size: Int, number: fn(Int) -> Int) -> Numbers {
  Numbers { labels: @labels.relabel(size, number) }
}

pub spec type Flags { labels: Labels<Bool> }

pub inline spec fn Flags.all(flag: Bool) -> Flags { Flags { labels: Labels.all(flag) } }

pub inline spec fn Flags.at(self, key: Int) -> Bool { @labels.at(key) }

pub inline spec fn Flags.set(self, key: Int, flag: Bool) -> Flags {
  require key >= 0

  Flags { labels: @labels.set(key, flag) }
}
