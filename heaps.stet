// A memory allocator with a heap for each thread.
//
//     with heaps.Heaps = heaps.new(threads: 4) {
//       cores.each(4, thread => {
//         var block = heaps.allocate(thread, 5)
//         block.write(0, "hello")
//         block.free()
//       })
//     }
//
// This file, auto_block.stet and retiring.stet have the public calls. When one heap's lock isn't
// enough, they go on in more_locks.stet and cap.stet. A private function that calls `Heaps` says
// which locks its caller has to hold, if any.

pub module

part auto_block, bound, cap, locked_heap, more_locks, moving_slabs, retiring, room_for_frees
part proofs/heaps

import tasks
import ./address { Address, Hint, Position }
import ./directory { Directory }
import ./large_blocks { LargeBlocks }
import ./ledger { Ledger }
import ./limits
import ./report as reports
import ./shelves { Shelves, Slot }
import ./size_class { Class }
import ./slab { Slab, SlabId }

pub type Options = limits.Options
pub type SlabSize = limits.SlabSize
pub type Eighths = limits.Eighths
pub type Amount = limits.Amount
pub type Usage = limits.Usage
pub type Calls = reports.Calls
pub type BlockSizeUsage = reports.BlockSizeUsage
pub type CapReport = reports.CapReport
pub type Report = reports.Report

// Some bytes that belong to whoever holds this. Any thread may use it or free it. It can't be
// copied, so it can't be freed twice or used afterward. If it's dropped without being freed, its
// memory stays in use until the allocator ends.
pub unique type Block { pub readonly size: Size, allocator: tasks.Notify, address: Address }

// The allocator wasn't made with a heap for this thread.
pub data NoSuchThread { thread: Int }

NoSuchThread is Shown {
  fn text(self) -> Text { "the allocator has no heap for thread {@thread}" }
}

// There's no room under the cap for a block of this size. There may be once some blocks are freed.
pub data OverCap { size: Size, cap: Amount }

OverCap is Shown {
  fn text(self) -> Text {
    "no room for {@size.with_commas()} bytes under the cap of {@cap.with_commas()}"
  }
}

// Returns an allocator for the threads numbered from 0 up to, but not including, `threads`.
pub fn new(threads: Size, options: Options = Options {}) -> List<LockedHeap> uses tasks {
  require threads >= 1
  claim result.size == threads + 1 and every number, heap in result {
    heap.is_new(number, threads, options) and heap.allocator == result[common].allocator
  }

  allocator = tasks.Notify.new()
  List.filled_by(heap_count(threads), number => {
    LockedHeap {
      allocator,
      number: u32(number),
      number_bits: Int(u32(options.slab_size / size_class.block_size(0)).trailing_zeros()),
      shelves: Shelves.new(options),
      loans: List.filled(options.class_count(), 0),
      ledger: Ledger.new(threads, options),
    }
  })
}

// Returns a block of `size` bytes from that thread's heap. Until they're written, its bytes may be
// those of a block that was freed. It fails with OverCap if there's a cap, no heap has a free block
// of this size, and releasing every empty slab wouldn't make room.
pub fn allocate(thread: Size, size: Size) -> Block fails NoSuchThread | OverCap uses Heaps {
  // It asks the thread's own heap, and only looks for another slab if that has no room.
  claim before Heaps.allocate(heap, wanted) { heap == heap_of(thread) and wanted == size }
  claim before Heaps.take_block(heap, wanted) {
    wanted == size
      and (heap == heap_of(thread)
        or (heap == common and last Heaps.would_give_up returned true)
        or (last Heaps.agree_to_lend(lender, _) returned true and heap == lender))
  }

  claim before allocate_with_more_locks(_, _) { Heaps.allocate returned :no_room }
  claim before Heaps.keep_large(_, bytes) { bytes.size == size }

  // It's only refused if it has to be, and then no slab moves and no large block is kept.
  claim before Heaps.refuse(_, refused) {
    refused == size and last must_refuse(asked) returned true and asked == size
  }

  claim (fails OverCap) == Heaps.refuse called
  claim not (Heaps.refuse called
    and (Heaps.accept called or Heaps.adopt called or Heaps.keep_large called))

  // Under a cap, a large block has its room before it has its memory.
  claim before Heaps.keep_large(_, _) {
    Heaps.allocate returned :large
      or (last Heaps.add_large(_, counted) returned some(_) and counted == size)
  }

  heap = heap_of(thread)
  match Heaps.allocate(heap, size) {
    :done(block) => block
    :no_room => allocate_with_more_locks(heap, size)
    :large => Heaps.keep_large(hint_for(heap), List.filled(size, 0))
    :large_under_cap => allocate_large_under_cap(heap, size)
    :no_such_heap => fail NoSuchThread { thread }
  }
}

// Gives the block's memory back to the heap that now owns its slab.
pub fn Block.free(take self) uses Heaps {
  // It's freed exactly once, however many heaps it has to ask.
  claim was_freed()
  claim before Heaps.free(_, block, _) { identical(block, self) and not was_freed() }
  claim before Heaps.force_free(_, block) { identical(block, self) and not was_freed() }
  claim before Heaps.free(heap, _, _) { Heaps.free called or heap == @address.hint() }

  // A free that could take a thread over its limits is followed by surrendering its excess, and one
  // that a cap counts by changing the ledger.
  claim never uses Heaps.force_free except [free_and_surrender, free_large_under_cap]
  claim before free_and_surrender(_, _) { last Heaps.free returned :needs_surrender }
  claim before free_large_under_cap(_, _) { last Heaps.free returned :needs_ledger }

  // Near the process's memory limit, the runtime stops an isolated call that edits shared state. It
  // spares an edit that's in an `atomic` block, is part of a cleanup, and has never added to the
  // memory. So every step of a free has to be all three.
  as_cleanup(() => {
    // Only a heap that owns the slab acts, and it looks under its own lock. So if the slab moves on
    // between two steps, the free just goes around again.
    var heap = Int(@address.hint()), locks = Locks.one_lock
    loop {
      var reply = atomic Heaps[heap] { Heaps.free(heap, self, locks) }
      if reply is :needs_surrender {
        reply = free_and_surrender(heap, self)
      } else if reply is :needs_ledger {
        reply = free_large_under_cap(heap, self)
      }

      if reply is :done { return }
      (heap, locks) = (reply.next_heap(), :more_locks)
    }
  })
}

spec fn was_freed() -> Bool { Heaps.free returned :done or Heaps.force_free returned :done }

// Fills `into` with the block's bytes from `at` on.
pub fn Block.read(self, at: Size, edit into: [u8]) uses Heaps {
  require at + into.size <= @size
  claim last Heaps.read returned :done
  claim before Heaps.read(heap, block, from, _) {
    identical(block, self) and from == at and (Heaps.read called or heap == @address.hint())
  }

  var heap = Int(@address.hint())
  loop {
    reply = Heaps.read(heap, self, at, edit into)
    if reply is :done { return }
    heap = reply.next_heap()
  }
}

// Returns a copy of all of the block's bytes.
pub fn Block.contents(self) -> List<u8> uses Heaps {
  var bytes = List.filled(@size, u8(0))
  @read(0, edit bytes)
  bytes
}

// Overwrites the block's bytes from `at` on.
pub fn Block.write(edit self, at: Size, bytes: [u8]) uses Heaps {
  require at + bytes.size <= @size

  // The bytes are never lost, and the handle remembers the heap that took them.
  claim last Heaps.write(heap, _, _, _) returned :done and @address.hint() == hint_for(heap)
  claim @address.position() == old @address.position() and @size == old @size
  claim before Heaps.write(heap, block, to, written) {
    block.address.position() == old @address.position()
      and to == at
      and written == bytes
      and (Heaps.write called or heap == old @address.hint())
  }

  var heap = Int(@address.hint())
  loop {
    invariant @address.hint() == hint_for(heap)

    reply = Heaps.write(heap, self, at, bytes)
    if reply is :done { return }
    heap = reply.next_heap()
    @address = Address.new(@address.position(), hint_for(heap))
  }
}

// Counts what's held and used. It holds every heap's lock meanwhile, so its numbers agree.
pub fn report() -> Report uses Heaps {
  atomic Heaps {
    used = List.filled_by(Heaps.ledger(common).accounts.size, class => count_use(class))
    ledger = Heaps.ledger(common)

    // A cap counts a large block from when it's granted, which is before any heap has it.
    large = if ledger.options.cap is none {
      List.filled_by(heap_count(ledger.threads), heap => Heaps.large_size(heap)).sum()
    } else {
      ledger.large
    }

    calls = List.filled_by(heap_count(ledger.threads), heap => Heaps.calls(heap))
    Report {
      threads: List.filled_by(ledger.threads, thread => Heaps.usage(heap_of(thread))),
      common: Heaps.usage(common),
      large,
      peak_used: ledger.accounts.sum(account => account.peak_used),
      bound: ledger.bound() + large,
      calls: Calls {
        one_lock: calls.sum(count => count.one_lock),
        more_locks: calls.sum(count => count.more_locks),
      },
      block_sizes: reports.block_sizes(ledger.accounts, used),
      cap: ledger.options.cap.map(size => {
        CapReport { size, refusals: ledger.refusals, most_held: ledger.most_held }
      }),
    }
  }
}
