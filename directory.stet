// Says where every slab is. The common heap keeps it, since every change of owners holds its lock.
import ./shelves { Slot }
import ./slab { SlabId }

// Where a slab is.
pub data Place { heap: u32, slot: Slot }

// An id is only reused once its slab has gone, and by then no block refers to it.
pub type Directory { places: List<Place?> = [], spare_ids: List<SlabId> = [] }

pub fn Directory.new() -> Directory { Directory {} }

// Returns an id for a new slab, which has no place yet.
pub fn Directory.add(edit self) -> SlabId {
  @spare_ids.pop() else {
    @places.push(none)
    SlabId(@places.size - 1)
  }
}

pub fn Directory.remove(edit self, id: SlabId) {
  @places[id] = none
  @spare_ids.push(id)
}

pub fn Directory.set_place(edit self, id: SlabId, place: Place) { @places[id] = place }

pub fn Directory.place(self, id: SlabId) -> Place {
  @places[id] else panic("a slab with a live block has an owner")
}
