// One heap and its lock. An allocator is a list of these: the common heap, and then one for each
// thread. Each operation is one step under one heap's lock, and heaps.stet puts the steps together.

part of heaps

const common = 0

// The allocator that this package's functions use. Provide it with `new`, around the code that
// starts the threads.
pub port Heaps {
  // An operation's first argument is the position in the list of the heap that answers it.
  internal allocate(heap: Int, class: Class) -> Allocation
  internal free(heap: Int, address: Address) -> Reply
  internal read(heap: Int, address: Address, at: Size, edit into: [u8]) -> Reply
  internal write(heap: Int, address: Address, at: Size, bytes: [u8]) -> Reply
  internal receive(heap: Int, take slab: Slab)

  // These are for the common heap alone.
  internal supply(heap: Int, class: Class) -> Slab
}

// Where a slab is.
internal data Place { heap: u32, slot: Slot }

// Where a block is.
internal data Address { allocator: tasks.Notify, place: Place, slab: SlabId, offset: u32 }

internal type Allocation = done(Address) | no_room | no_such_heap

// The answer to a request about a block.
internal type Reply = done | other_allocator

pub locked type LockedHeap {
  // The same in all of one allocator's heaps, and different in every other allocator's.
  allocator: tasks.Notify,
  number: u32,
  shelves: Shelves,
  slabs_made: SlabId = 0,
}

pub LockedHeap is Heaps {
  fn allocate(edit self, heap: Int, class: Class) -> Allocation {
    // A position that's past the end of the list wraps around to another heap.
    if heap != @number { return :no_such_heap }
    slot = @shelves.fullest_with_room(class) else return :no_room
    (slab, offset) = @shelves.allocate(slot)
    :done(Address { allocator: @allocator, place: Place { heap: @number, slot }, slab, offset })
  }

  fn free(edit self, _heap: Int, address: Address) -> Reply {
    if address.allocator != @allocator { return :other_allocator }
    @shelves.free(address.place.slot, address.offset)
    :done
  }

  fn read(self, _heap: Int, address: Address, at: Size, edit into: [u8]) -> Reply {
    if address.allocator != @allocator { return :other_allocator }
    @shelves.read(address.place.slot, address.offset + at, edit into)
    :done
  }

  fn write(edit self, _heap: Int, address: Address, at: Size, bytes: [u8]) -> Reply {
    if address.allocator != @allocator { return :other_allocator }
    @shelves.write(address.place.slot, address.offset + at, bytes)
    :done
  }

  fn receive(edit self, _heap: Int, take slab: Slab) { _ = @shelves.insert(slab) }

  fn supply(edit self, _heap: Int, class: Class) -> Slab {
    @slabs_made += 1
    Slab.new(@slabs_made, class, @shelves.options.slab_size)
  }
}
