// Says which heap owns each slab. The common heap keeps it, since every change of owners holds its
// lock.
import ./slab { SlabId }

// An id is only reused once its slab has gone, and by then no block refers to it.
pub type Directory { pub readonly owners: List<u32?> = [], spare_ids: List<SlabId> = [] }
  // The spare ids are just those with no owner, and none is there twice.
  claim every id in @spare_ids { id < @owners.size and @owners[id] is none }
  claim every id, owner in @owners {
    owner is not none or any spare in @spare_ids { spare == id }
  }
  claim every j in 0..@spare_ids.size {
    every i in 0..j { @spare_ids[i] != @spare_ids[j] }
  }

pub spec fn Directory.owner_of(self, id: Int) -> u32? { @owners.get(id) else none }

pub spec fn Directory.changed_only(self, id: Int, before: Directory) -> Bool {
  every other: SlabId { other == id or @owner_of(other) == before.owner_of(other) }
}

pub fn Directory.new() -> Directory { Directory {} }

// Returns an id for a new slab of that heap.
pub fn Directory.add(edit self, heap: u32) -> SlabId {
  claim (old self).owner_of(result) is none and @owner_of(result) == heap
  claim @changed_only(result, old self)

  // It only grows when every id is taken.
  claim @owners.size == old @owners.size + Int(every owner in old @owners { owner is not none })

  id = @spare_ids.pop() else {
    @owners.push(none)
    SlabId(@owners.size - 1)
  }

  @owners[id] = heap
  id
}

pub fn Directory.remove(edit self, id: SlabId) {
  require @owners[id] is not none
  claim @owner_of(id) is none and @changed_only(id, old self)

  @owners[id] = none
  @spare_ids.push(id)
}

pub fn Directory.slab_count(self) -> Size { @owners.size - @spare_ids.size }

// After this, `remove` takes no memory for any slab that there is now.
pub fn Directory.keep_room_to_remove_all(edit self) {
  claim identical(self, old self)

  @spare_ids.reserve(@slab_count())
}

pub fn Directory.set_owner(edit self, id: SlabId, heap: u32) {
  require @owners[id] is not none
  claim @owner_of(id) == heap and @changed_only(id, old self)

  @owners[id] = heap
}

pub fn Directory.owner(self, id: SlabId) -> u32 {
  claim @owner_of(id) == result

  @owners[id] else panic("a slab with a live block has an owner")
}
