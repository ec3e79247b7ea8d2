// Holds the nodes' values, and gives each node an id that no other ever gets.

part of outline

// How many times the outline has been emptied. That forgets the slots' generations, so this is what
// tells an older id from a new one. A busy program could count through 32 bits within an hour.
type Epoch = u64

// An id in the current epoch. Leaving that out keeps the entries small.
type SpareId { slot: Slot, generation: u32 }

// A slot's node, with its generation, which is how many nodes had the slot before it. This is a
// variant and not an optional record, so that the tag and the generation share a word. The vacant
// slots form a list, in which each holds the spare id after its own.
type Entry<T: Owned> = vacant(SpareId) | live(u32, T)

// Ends that list. No node has the root's slot.
const no_id = SpareId { slot: row_tree.root, generation: 0 }

type Registry<T: Owned> {
  entries: List<Entry<T>>,  // By slot.
  // The next id that will reuse a vacant slot. A slot whose generations have run out is left off
  // the list, so no two nodes ever get the same id.
  spare_id: SpareId = no_id,
  epoch: Epoch,
  // The rest is only for proofs. By slot: how many nodes have been removed from it, and which slot
  // comes before it in the list. The root's stands for `spare_id`.
  removals: ProofOnly<Numbers> = proof_only(Numbers.all(0)),
  previous: ProofOnly<Numbers> = proof_only(Numbers.all(0)),
}
  claim @entries.size > 0
    and @entries[row_tree.root] is :vacant(_)
    and @is_spare(@spare_id, row_tree.root)
  claim every slot in 1..@entries.size { @is_sound_entry(slot) }
  claim every slot: Slot { slot < @entries.size or @removals.at(slot) == 0 }

fn Registry.new(epoch: Epoch) -> Registry<T> { Registry { entries: [:vacant(no_id)], epoch } }

fn Registry.get(self, node: NodeId) -> edit T? {
  :live(generation, value) = edit (try @entries.get(node.slot)) else return none
  if generation == node.generation and node.epoch == @epoch { value } else { none }
}

fn Registry.id_of(self, slot: Slot) -> NodeId {
  claim result.slot == slot, @get(result) is not none

  :live(generation, _) = @entries[slot] else panic("every node in the tree has an entry")
  NodeId { slot, generation, epoch: @epoch }
}

// Returns the id of the first node to have a slot in this epoch.
fn Registry.first_id(self, slot: Slot) -> NodeId { NodeId { slot, generation: 0, epoch: @epoch } }

// Stores a value in a vacant slot, or else in a new one.
fn Registry.add(edit self, take value: T, max_slots: Slot) -> NodeId fails Refusal {
  spec before = old self
  claim fails == before.is_full(max_slots)
  claim if fails {
    fails :full and identical(self, before)
  } else {
    @has_added(before, result, value)
  }

  if @spare_id == no_id {
    if @entries.size > max_slots { fail :full }
    @entries.push(:live(0, value))
    return @first_id(Slot(@entries.size - 1))
  }

  node = NodeId { slot: @spare_id.slot, generation: @spare_id.generation, epoch: @epoch }
  :vacant(next) = replace(edit @entries[node.slot], :live(node.generation, value))
    else panic("a spare id's slot is vacant")
  @spare_id = next
  @previous = proof_only(@previous.set(next.slot, row_tree.root))
  node
}

// Takes the value out of a slot.
fn Registry.vacate(edit self, slot: Slot) -> T {
  spec before = old self
  claim before.entries.get(slot) is some(:live(_, value)) and identical(result, value)
  claim identical(@entries, before.entries.with_item_at(slot, :vacant(before.spare_id)))
  claim identical(@removals, before.removals.set(slot, before.removals.at(slot) + 1))

  :live(generation, value) = replace(edit @entries[slot], :vacant(@spare_id))
    else panic("every node in the tree has an entry")
  prove before.is_sound_entry(slot)
  @removals = proof_only(@removals.set(slot, @removals.at(slot) + 1))
  if generation < u32.max_value() {
    @previous = proof_only(@previous.set(@spare_id.slot, slot).set(slot, row_tree.root))
    @spare_id = SpareId { slot, generation: generation + 1 }
  }

  value
}

// Takes the values out of these slots, in order.
fn Registry.vacate_all(edit self, slots: [Slot]) -> List<T> {
  spec before = old self
  claim @has_vacated(before, slots), before.has_values(slots, result)

  var values = List<T>()
  values.reserve(slots.size)
  for at, slot in slots {
    invariant @has_vacated(before, slots[..at]), before.has_values(slots[..at], values)

    values.push(@vacate(slot))
  }

  values
}

// The claims above are written in these terms.

spec fn Registry.is_live(self, slot: Int) -> Bool {
  0 <= slot < @entries.size and @entries[slot] is :live(_, _)
}

spec fn Registry.count(self) -> Int { @entries.count(entry => entry is :live(_, _)) }

spec fn Registry.is_full(self, max_slots: Int) -> Bool {
  @spare_id == no_id and @entries.size > max_slots
}

// Whether an id ends the list of spares, or is a vacant slot's next id and comes after this slot's.
spec fn Registry.is_spare(self, node: SpareId, previous: Int) -> Bool {
  node == no_id
    or (0 < node.slot < @entries.size
      and not @is_live(node.slot)
      and node.generation > 0
      and node.generation == @removals.at(node.slot)
      and @previous.at(node.slot) == previous)
}

spec fn Registry.is_sound_entry(self, slot: Int) -> Bool {
  entry = @entries.get(slot) else return false
  match entry {
    :live(generation, _) => generation == @removals.at(slot)
    :vacant(next) => @removals.at(slot) > u32.max_value() or @is_spare(next, slot)
  }
}

spec fn Registry.has_added(self, before: Registry<T>, node: NodeId, value: T) -> Bool {
  0 < node.slot <= before.entries.size
    and not before.is_live(node.slot)
    and node.generation == before.removals.at(node.slot)
    and node.epoch == before.epoch
    and @entries.size == max(before.entries.size, node.slot + 1)
    and identical(@entries[node.slot], :live(node.generation, value))
    and (node.generation > 0) == (node.slot < before.entries.size)
    and identical(@removals, before.removals)
    and @count() == before.count() + 1
    and every slot, entry in before.entries {
      slot == node.slot or identical(@entries[slot], entry)
    }
}

spec fn Registry.has_vacated(self, before: Registry<T>, slots: [Slot]) -> Bool {
  @entries.size == before.entries.size
    and @count() == before.count() - slots.size
    and every slot: Slot {
      if slots.has(slot) {
        not @is_live(slot) and @removals.at(slot) == before.removals.at(slot) + 1
      } else {
        @removals.at(slot) == before.removals.at(slot)
          and (slot >= @entries.size or identical(@entries[slot], before.entries[slot]))
      }
    }
}

spec fn Registry.has_values(self, slots: [Slot], values: [T]) -> Bool {
  values.size == slots.size and every at, slot in slots {
    @entries.get(slot) is some(:live(_, value)) and identical(values[at], value)
  }
}
