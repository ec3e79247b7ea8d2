// What has to be true of the pool: its blocks don't overlap, and each is either one run's or on one
// list of spares.

part of row_tree

// The one thing that may point at a block.
spec type User = nobody | run(Int) | spare_list | spare_block(Int)

spec type Users { labels: Labels<User> }

inline spec fn Users.all(user: User) -> Users { Users { labels: Labels.all(user) } }

inline spec fn Users.at(self, key: Int) -> User { @labels.at(key) }

inline spec fn Users.set(self, key: Int, user: User) -> Users {
  require key >= 0

  Users { labels: @labels.set(key, user) }
}

const no_run = Run { kind: :closed }

// These read the tree as the code does, but have a value for any arguments.
spec fn RowTree.run(self, id: Int) -> Run {
  if 0 <= id < @runs.size { @runs[id] } else { no_run }
}

spec fn RowTree.first(self, id: Int) -> Int { @run(id).first_high * (1 << 32) + @run(id).first_low }

spec fn RowTree.count(self, id: Int) -> Int { @run(id).count }

spec fn RowTree.pool_cell(self, at: Int) -> Cell {
  if 0 <= at < @cells.size { @cells[at] } else { no_cell }
}

spec fn RowTree.pool_end(self, at: Int) -> Int {
  if 0 <= at < @ends.size { @ends[at] } else { 0 }
}

spec fn RowTree.cell_at(self, id: Int, index: Int) -> Cell { @pool_cell(@first(id) + index) }

spec fn RowTree.end_at(self, id: Int, index: Int) -> Int { @pool_end(@first(id) + index) }

spec fn RowTree.next_spare(self, first: Int) -> Int {
  @pool_cell(first).id * (1 << 32) + @pool_cell(first).bits
}

spec fn size_of(class: Int) -> Int {
  if class <= 2 { class } else if class < class_count - 1 { 4 * (class - 2) } else { max_cells + 1 }
}

spec fn class_for(count: Int, is_fork: Bool) -> Int {
  claim if 0 < count <= max_cells { 0 < result < class_count and count <= size_of(result) }

  if count == 0 {
    0
  } else if is_fork {
    class_count - 1
  } else if count <= 2 {
    count
  } else {
    2 + (count + 3) / 4
  }
}

spec fn are_disjoint(classes: Numbers, pool_size: Int) -> Bool {
  (every first: Int {
    if classes.at(first) > 0 {
      0 < first and first + size_of(classes.at(first)) <= pool_size
    }
  })
    and every first: Int {
      every later: Int {
        if first < later and classes.at(first) > 0 and classes.at(later) > 0 {
          first + size_of(classes.at(first)) <= later
        }
      }
    }
}

spec fn is_spare(user: User) -> Bool { user is :spare_list | :spare_block(_) }

spec fn RowTree.spare_blocks_are_sound(self) -> Bool {
  (every class in 1..class_count {
    first = @spare_blocks[class]
    first == 0 or (@classes.at(first) == class and @users.at(first) == :spare_list)
  })
    and every first: Int {
      if is_spare(@users.at(first)) { @is_sound_spare(first) }
    }
}

spec fn RowTree.is_sound_spare(self, first: Int) -> Bool {
  next = @next_spare(first)
  @classes.at(first) > 0
    and (next == 0
      or (@classes.at(next) == @classes.at(first) and @users.at(next) == :spare_block(first)))
}

spec fn RowTree.pool_is_sound(self) -> Bool {
  @cells.size > 0
    and @cells.size + max_cells == @ends.size
    and are_disjoint(@classes, @cells.size)
    and @spare_blocks_are_sound()
}

// Whether a block has the same size, user and contents as before.
spec fn RowTree.keeps_block(self, before: RowTree, first: Int) -> Bool {
  @classes.at(first) == before.classes.at(first)
    and @users.at(first) == before.users.at(first)
    and every at in first..first + size_of(before.classes.at(first)) {
      @pool_cell(at) == before.pool_cell(at) and @pool_end(at) == before.pool_end(at)
    }
}

spec fn RowTree.is_taken(self, first: Int) -> Bool {
  @classes.at(first) > 0 and not is_spare(@users.at(first))
}

spec fn RowTree.keeps_blocks(self, before: RowTree, except: Int) -> Bool {
  every first: Int {
    if first != except and before.is_taken(first) { @keeps_block(before, first) }
  }
}
