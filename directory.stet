// Says which heap owns each slab. The common heap keeps it, since every change of owners holds its
// lock.
import ./slab { SlabId }

// An id is only reused once its slab has gone, and by then no block refers to it.
pub type Directory { owners: List<u32?> = [], spare_ids: List<SlabId> = [] }

pub fn Directory.new() -> Directory { Directory {} }

// Returns an id for a new slab, which has no owner yet.
pub fn Directory.add(edit self) -> SlabId {
  @spare_ids.pop() else {
    @owners.push(none)
    SlabId(@owners.size - 1)
  }
}

pub fn Directory.remove(edit self, id: SlabId) {
  @owners[id] = none
  @spare_ids.push(id)
}

pub fn Directory.set_owner(edit self, id: SlabId, heap: u32) { @owners[id] = heap }

pub fn Directory.owner(self, id: SlabId) -> u32 {
  @owners[id] else panic("a slab with a live block has an owner")
}
