// A memory allocator with a heap for each thread.
//
//     with heaps.Heaps = heaps.new(threads: 4) {
//       cores.each(4, thread => {
//         var block = heaps.allocate(thread, 5)
//         block.write(0, "hello")
//         block.free()
//       })
//     }

pub module

part locked_heap

import tasks
import ./limits
import ./shelves { Shelves, Slot }
import ./size_class { Class }
import ./slab { Slab, SlabId }

pub type Options = limits.Options
pub type SlabSize = limits.SlabSize
pub type Eighths = limits.Eighths

// Some bytes that belong to whoever holds this. Any thread may use it or free it. It can't be
// copied, so it can't be freed twice or used afterward. If it's dropped without being freed, its
// memory stays in use until the allocator ends.
pub unique type Block { pub readonly size: Size, address: Address }

// The allocator wasn't made with a heap for this thread.
pub data NoSuchThread { thread: Int }

NoSuchThread is Shown {
  fn text(self) -> Text { "the allocator has no heap for thread {@thread}" }
}

// Returns an allocator for the threads numbered from 0 up to, but not including, `threads`.
pub fn new(threads: Size, options: Options = Options {}) -> List<LockedHeap> uses tasks {
  require threads >= 1

  allocator = tasks.Notify.new()
  List.filled_by(threads + 1, number => {
    LockedHeap { allocator, number: u32(number), shelves: Shelves.new(options) }
  })
}

// Returns a block of `size` bytes from that thread's heap. Until they're written, its bytes may be
// those of a block that was freed.
pub fn allocate(thread: Size, size: Size) -> Block fails NoSuchThread uses Heaps {
  heap = thread + 1
  class = size_class.of(size)
  loop {
    match Heaps.allocate(heap, class) {
      :done(address) => return Block { size, address }
      :no_room => Heaps.receive(heap, Heaps.supply(common, class))
      :no_such_heap => fail NoSuchThread { thread }
    }
  }
}

pub fn Block.free(take self) uses Heaps {
  if Heaps.free(@address.place.heap, @address) is :other_allocator { panic(wrong_allocator) }
}

// Fills `into` with the block's bytes from `at` on.
pub fn Block.read(self, at: Size, edit into: [u8]) uses Heaps {
  require at + into.size <= @size

  reply = Heaps.read(@address.place.heap, @address, at, edit into)
  if reply is :other_allocator { panic(wrong_allocator) }
}

// Returns a copy of all of the block's bytes.
pub fn Block.contents(self) -> List<u8> uses Heaps {
  var bytes = List.filled(@size, u8(0))
  @read(0, edit bytes)
  bytes
}

// Overwrites the block's bytes from `at` on.
pub fn Block.write(edit self, at: Size, bytes: [u8]) uses Heaps {
  require at + bytes.size <= @size

  reply = Heaps.write(@address.place.heap, @address, at, bytes)
  if reply is :other_allocator { panic(wrong_allocator) }
}

const wrong_allocator = "the block came from another allocator"
