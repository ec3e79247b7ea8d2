// Lays the runs and their blocks out again in top-down order, once enough of them have strayed from
// it. A path through a small branch then stays within a few cache lines, however the outline was
// built.

part of row_tree

// A block that's this close to the cell above it is probably loaded along with that cell.
fn is_near(first: Size, holder: Size) -> Bool { (first - holder).abs() <= 128 }

// Counts a run as a stray if its new block is the first that's far from the cell above it.
fn RowTree.note_new_block(edit self, before: Run, first: Size) {
  holder = @position(before.holder())
  was_near = before.count == 0 or is_near(before.first(), holder)
  @strays += Int(was_near and not is_near(first, holder))
}

// Packing takes time for each run and each node, so it waits for a number of strays that's in
// proportion, and adds only a constant to the average edit. A small outline stays in the cache
// anyway. It follows the shortcuts, so it's skipped if the pool has outgrown those.
fn RowTree.pack_if_scattered(edit self) {
  if @strays > @runs.size / 12 + @homes.size / 96 + 1024 and @cells.size < far { @pack() }
}

// A cell that has been packed, and leads to a run that hasn't.
type Unpacked { holder: Spot, at: Int }

// The cells as they were before packing. The ids borrow the memory of the ends, which halves what
// packing adds to the peak.
type OldCells { ids: List<u32>, bits: List<u32> }

fn OldCells.cell(self, at: Int) -> Cell { Cell { id: @ids[at], bits: @bits[at] } }

// Only the cells are copied. They say all that's needed to make the runs, homes and ends again in
// the memory that those already have.
fn RowTree.pack(edit self) {
  if @runs[top].count == 0 { return }
  var before = OldCells { ids: @ends.take(), bits: @cells.map(cell => cell.bits) }
  for at, cell in @cells { before.ids[at] = cell.id }
  top_first = @runs[top].first()
  @cells.truncate(1)
  @runs.clear()
  @spare_runs.clear()
  @spare_blocks.fill(0)
  @strays = 0

  var pending = List<Unpacked>()
  @pack_run(Run { kind: :open }, before, top_first, edit pending)
  while pending.pop() is some(Unpacked { holder, at }) {
    cell = @cells[at]
    id = RunId(@runs.size)
    @cells[at].set_shortcut(@cells.size)
    if cell.is_group() {
      @cells[at].id = id
    } else {
      @set_home(cell.id, Spot { run: id, index: at_head })
    }

    run = Run { up: holder.run, index: u8(holder.index), kind: cell.kind_below() }
    @pack_run(run, before, cell.shortcut(), edit pending)
  }

  @ends = take before.ids
  @count_all()
}

// Adds a run, with a copy of the cells that it had at `old_first`.
inline fn RowTree.pack_run(
  edit self,
  take run: Run,
  before: OldCells,
  old_first: Size,
  edit pending: List<Unpacked>,
) {
  id = RunId(@runs.size)
  first = @cells.size
  var count = 1
  while not before.cell(old_first + count - 1).is_last() { count += 1 }
  size = block_sizes[class_of(count, before.cell(old_first).is_group())]
  for at in old_first..old_first + size { @cells.push(before.cell(at)) }
  run.count = u8(count)
  run.set_first(first)
  @runs.push(run)

  for index in reverse 0..count {
    cell = before.cell(old_first + index)
    spot = Spot { run: id, index }
    if not cell.is_group() { @set_home(cell.id, spot) }
    before.ids.prefetch(cell.shortcut())
    before.bits.prefetch(cell.shortcut())
    pending.push(Unpacked { holder: spot, at: first + index })
    pending.truncate(pending.size - Int(not cell.has_children()))
  }
}

// Works out every end of a pool that's just been packed. Going backward, each run comes before the
// cell above it, and leaves its rows in that cell's end to be added up.
fn RowTree.count_all(edit self) {
  @ends.clear()
  @ends.grow_by(@cells.size + max_cells, 0)
  for id, run in reverse @runs {
    var rows: u32 = 0
    own_rows = u32(@cells[run.first()].own_rows())
    for edit end in @ends[run.first()..run.first() + run.count] {
      rows += own_rows + end
      end = rows
    }

    if id == top { return }
    holder = @runs[run.up].first()
    if run.kind is not :closed { @ends[holder + run.index] = rows }
    if run.kind is :group { @ends[holder + max_cells] += u32(@siblings_in(RunId(id))) }
  }
}
