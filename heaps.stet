// A memory allocator with a heap for each thread.
//
//     with heaps.Heaps = heaps.new(threads: 4) {
//       cores.each(4, thread => {
//         var block = heaps.allocate(thread, 5)
//         block.write(0, "hello")
//         block.free()
//       })
//     }

pub module

part auto_block, locked_heap, making_room, retiring, room_for_frees, proofs/heaps

import tasks
import ./address { Address, Hint, Position }
import ./directory { Directory }
import ./large_blocks { LargeBlocks }
import ./ledger { Ledger }
import ./limits
import ./report as reports
import ./shelves { Shelves, Slot }
import ./size_class { Class }
import ./slab { Slab, SlabId }

pub type Options = limits.Options
pub type SlabSize = limits.SlabSize
pub type Eighths = limits.Eighths
pub type Amount = limits.Amount
pub type Usage = limits.Usage
pub type Calls = reports.Calls
pub type BlockSizeUsage = reports.BlockSizeUsage
pub type CapReport = reports.CapReport
pub type Report = reports.Report

// A slab only moves, and the ledger only changes, by the steps that proofs/heaps.stet covers.
claim never uses Heaps.supply except [restock]
claim never uses Heaps.record_adoption except [restock, pass_on_one]
claim never uses Heaps.adopt except [restock, pass_on_one]
claim never uses Heaps.give_up_excess except [surrender_one]
claim never uses Heaps.give_up_excess_in_class except [cut_back_one]
claim never uses Heaps.give_up_empty except [release_one]
claim never uses Heaps.give_up_fullest except [hand_over_one]
claim never uses Heaps.give_up_next except [pass_on_one]
claim never uses Heaps.accept except [surrender_one, cut_back_one, release_one, hand_over_one]
claim never uses Heaps.record_use except [count_use]

claim never uses Heaps.add_large except [grant_large]
claim never uses Heaps.remove_large except [free_large_under_cap]

// Losing its fullest slab can take a thread over its limits, and this one caller brings it back.
claim never uses hand_over_one except [allocate_from_another_thread]

// Adopting a slab can take a thread over its limits, and this one caller brings it back.
claim never uses restock except [restock_and_allocate]

// Passing a slab on can take both threads over their limits, and this one caller brings them back.
claim never uses pass_on_one except [retire]

// Some bytes that belong to whoever holds this. Any thread may use it or free it. It can't be
// copied, so it can't be freed twice or used afterward. If it's dropped without being freed, its
// memory stays in use until the allocator ends.
pub unique type Block { pub readonly size: Size, allocator: tasks.Notify, address: Address }

// The allocator wasn't made with a heap for this thread.
pub data NoSuchThread { thread: Int }

NoSuchThread is Shown {
  fn text(self) -> Text { "the allocator has no heap for thread {@thread}" }
}

// There's no room under the cap for a block of this size. There may be once some blocks are freed.
pub data OverCap { size: Size, cap: Amount }

OverCap is Shown {
  fn text(self) -> Text {
    "no room for {@size.with_commas()} bytes under the cap of {@cap.with_commas()}"
  }
}

// Returns an allocator for the threads numbered from 0 up to, but not including, `threads`.
pub fn new(threads: Size, options: Options = Options {}) -> List<LockedHeap> uses tasks {
  require threads >= 1
  claim result.size == threads + 1 and every number, heap in result {
    heap.is_new(number, threads, options) and heap.allocator == result[common].allocator
  }

  allocator = tasks.Notify.new()
  List.filled_by(threads + 1, number => {
    LockedHeap {
      allocator,
      number: u32(number),
      number_bits: Int(u32(options.slab_size / size_class.block_size(0)).trailing_zeros()),
      shelves: Shelves.new(options),
      loans: List.filled(options.class_count(), 0),
      ledger: Ledger.new(threads, options),
    }
  })
}

// Returns a block of `size` bytes from that thread's heap. Until they're written, its bytes may be
// those of a block that was freed. It fails with OverCap if there's a cap, no heap has a free block
// of this size, and releasing every empty slab wouldn't make room.
pub fn allocate(thread: Size, size: Size) -> Block fails NoSuchThread | OverCap uses Heaps {
  // It asks the thread's own heap, and only looks for another slab if that has no room.
  claim before Heaps.allocate(heap, wanted) { heap == thread + 1 and wanted == size }
  claim before Heaps.take_block(heap, wanted) {
    wanted == size
      and (heap == thread + 1
        or (heap == common and last Heaps.would_give_up returned true)
        or (last Heaps.agree_to_lend(lender, _) returned true and heap == lender))
  }

  claim before allocate_with_more_locks(_, _) { Heaps.allocate returned :no_room }
  claim before Heaps.keep_large(_, bytes) { bytes.size == size }

  // It's only refused if the allocator is full, and then no slab moves and no large block is kept.
  claim before Heaps.refuse(_, refused) {
    refused == size and last is_full(asked) returned true and asked == size
  }

  claim (fails OverCap) == Heaps.refuse called
  claim not (Heaps.refuse called
    and (Heaps.accept called or Heaps.adopt called or Heaps.keep_large called))

  // Under a cap, a large block has its room before it has its memory.
  claim before Heaps.keep_large(_, _) {
    Heaps.allocate returned :large
      or (last Heaps.add_large(_, counted) returned some(_) and counted == size)
  }

  heap = thread + 1
  match Heaps.allocate(heap, size) {
    :done(block) => block
    :no_room => allocate_with_more_locks(heap, size)
    :large => Heaps.keep_large(hint_for(heap), List.filled(size, 0))
    :large_under_cap => allocate_large_under_cap(heap, size)
    :no_such_heap => fail NoSuchThread { thread }
  }
}

// Gives the block's memory back to the heap that now owns its slab.
pub fn Block.free(take self) uses Heaps {
  // It's freed exactly once, however many heaps it has to ask.
  claim was_freed()
  claim before Heaps.free(_, block, _) { identical(block, self) and not was_freed() }
  claim before Heaps.force_free(_, block) { identical(block, self) and not was_freed() }
  claim before Heaps.free(heap, _, _) { Heaps.free called or heap == @address.hint() }

  // A free that could take a thread over its limits is followed by surrendering its excess. The
  // only other that's forced is a large block's.
  claim before Heaps.force_free(heap, _) {
    last Heaps.free(asked, _, _) returned reply
      and asked == heap
      and reply is :needs_surrender | :needs_ledger
  }

  claim after Heaps.free(heap, _, _) returned :needs_surrender { free_and_surrender(heap) called }
  claim before free_large_under_cap(_, _) { last Heaps.free returned :needs_ledger }

  // Near the process's memory limit, the runtime stops an isolated call that edits shared state. It
  // spares an edit that's in an `atomic` block, is part of a cleanup, and has never added to the
  // memory. So every step of a free has to be all three.
  as_cleanup(() => {
    // Only a heap that owns the slab acts, and it looks under its own lock. So if the slab moves on
    // between two steps, the free just goes around again.
    var heap = Int(@address.hint()), locks = Locks.one_lock
    loop {
      var reply = atomic Heaps[heap] { Heaps.free(heap, self, locks) }
      if reply is :needs_surrender {
        reply = free_and_surrender(heap, self)
      } else if reply is :needs_ledger {
        reply = free_large_under_cap(heap, self)
      }

      if reply is :done { return }
      (heap, locks) = (reply.next_heap(), :more_locks)
    }
  })
}

spec fn was_freed() -> Bool { Heaps.free returned :done or Heaps.force_free returned :done }

// Fills `into` with the block's bytes from `at` on.
pub fn Block.read(self, at: Size, edit into: [u8]) uses Heaps {
  require at + into.size <= @size
  claim last Heaps.read returned :done
  claim before Heaps.read(heap, block, from, _) {
    identical(block, self) and from == at and (Heaps.read called or heap == @address.hint())
  }

  var heap = Int(@address.hint())
  loop {
    reply = Heaps.read(heap, self, at, edit into)
    if reply is :done { return }
    heap = reply.next_heap()
  }
}

// Returns a copy of all of the block's bytes.
pub fn Block.contents(self) -> List<u8> uses Heaps {
  var bytes = List.filled(@size, u8(0))
  @read(0, edit bytes)
  bytes
}

// Overwrites the block's bytes from `at` on.
pub fn Block.write(edit self, at: Size, bytes: [u8]) uses Heaps {
  require at + bytes.size <= @size

  // The bytes are never lost, and the handle remembers the heap that took them.
  claim last Heaps.write(heap, _, _, _) returned :done and @address.hint() == hint_for(heap)
  claim @address.position() == old @address.position() and @size == old @size
  claim before Heaps.write(heap, block, to, written) {
    block.address.position() == old @address.position()
      and to == at
      and written == bytes
      and (Heaps.write called or heap == old @address.hint())
  }

  var heap = Int(@address.hint())
  loop {
    invariant @address.hint() == hint_for(heap)

    reply = Heaps.write(heap, self, at, bytes)
    if reply is :done { return }
    heap = reply.next_heap()
    @address = Address.new(@address.position(), hint_for(heap))
  }
}

// Counts what's held and used. It holds every heap's lock meanwhile, so its numbers agree.
pub fn report() -> Report uses Heaps {
  atomic Heaps {
    used = List.filled_by(Heaps.ledger(common).accounts.size, class => count_use(class))
    ledger = Heaps.ledger(common)

    // A cap counts a large block from when it's granted, which is before any heap has it.
    large = if ledger.options.cap is none {
      List.filled_by(ledger.threads + 1, heap => Heaps.large_size(heap)).sum()
    } else {
      ledger.large
    }

    calls = List.filled_by(ledger.threads + 1, heap => Heaps.calls(heap))
    Report {
      threads: List.filled_by(ledger.threads, thread => Heaps.usage(thread + 1)),
      common: Heaps.usage(common),
      large,
      peak_used: ledger.accounts.sum(account => account.peak_used),
      bound: ledger.bound() + large,
      calls: Calls {
        one_lock: calls.sum(count => count.one_lock),
        more_locks: calls.sum(count => count.more_locks),
      },
      block_sizes: reports.block_sizes(ledger.accounts, used),
      cap: ledger.options.cap.map(size => {
        CapReport { size, refusals: ledger.refusals, most_held: ledger.most_held }
      }),
    }
  }
}

fn allocate_with_more_locks(heap: Int, size: Size) -> Block {
  found = atomic Heaps[common, heap] { restock_and_allocate(heap, size) }
  if take found is some(block) { return block }

  class = size_class.of(size)
  atomic Heaps {
    if is_full(size) { fail Heaps.refuse(common, size) }

    // If the class is at its bound, either its use has grown, or other threads are sitting on its
    // slabs.
    if not Heaps.can_supply(common, class) { _ = count_use(class) }
    if not Heaps.can_supply(common, class) { cut_back(class) }
    if take restock_and_allocate(heap, size) is some(block) { return block }

    // Only the cap is in the way now.
    if not release_empty_slabs(size) { return allocate_from_another_thread(heap, size) }
    restock_and_allocate(heap, size) else panic("see ledger.cutting_back_makes_room")
  }
}

// The memory is taken with no lock held. So, as without a cap, running out only stops an isolated
// call, and not the process.
fn allocate_large_under_cap(heap: Int, size: Size) -> Block {
  grant = grant_large(size) else atomic Heaps {
    if is_full(size) { fail Heaps.refuse(common, size) }
    _ = release_empty_slabs(size)
    grant_large(size) else panic("a request that isn't refused has enough empty slabs")
  }

  block = Heaps.keep_large(hint_for(heap), List.filled(size, 0))
  grant.cancel_cleanup()
  block
}

// Room under the cap for a large block that no heap has yet. It's given back if the call is
// stopped.
unique type Grant { size: Size, most_held_before: Amount }
  cleanup Heaps.withdraw_large(common, size, most_held_before)

fn grant_large(size: Size) -> Grant? {
  Grant { size, most_held_before: try Heaps.add_large(common, size) }
}

fn free_large_under_cap(heap: Int, block: Block) -> Reply {
  atomic Heaps[common, heap] {
    reply = Heaps.force_free(heap, block)
    if reply is :done { Heaps.remove_large(common, block.size) }
    reply
  }
}

// Frees a small block that takes its thread over its limits.
fn free_and_surrender(heap: Int, block: Block) -> Reply {
  claim after Heaps.force_free(asked, _) returned _ { surrender_one(asked) returned false }

  atomic Heaps[common, heap] {
    reply = Heaps.force_free(heap, block)
    surrender_excess(heap)
    reply
  }
}

// The caller of these two holds every heap.

// Returns the bytes of this class that are in use, which the ledger may record as a peak.
fn count_use(class: Class) -> Size {
  // The ledger is told the sum over all the heaps, with each counted once.
  claim before Heaps.record_use(_, recorded, total) {
    recorded == class
      and total == Heaps.used_in_class.calls.sum(call => call.result else 0)
      and last Heaps.thread_count returned threads
      and Heaps.used_in_class.calls.size == threads + 1
  }

  claim before Heaps.used_in_class(heap, counted) {
    heap == Heaps.used_in_class.calls.size and counted == class
  }

  claim Heaps.record_use(common, class, result) called

  var used = 0
  for heap in 0..=Heaps.thread_count(common) { used += Heaps.used_in_class(heap, class) }
  Heaps.record_use(common, class, used)
  used
}

fn cut_back(class: Class) {
  for heap in 1..=Heaps.thread_count(common) {
    while cut_back_one(heap, class) {}
  }
}

// The caller of the functions below holds both the common heap and the thread's. So no other thread
// ever sees a slab between owners, or a heap that's over its limits.

// Returns none if it would take a new slab, and the bound or the cap has no room for one.
fn restock_and_allocate(heap: Int, size: Size) -> Block? {
  claim after restock(stocked, _) returned true { surrender_one(stocked) returned false }

  // Another thread may have freed a block since the first try, so this tries again first.
  if take Heaps.take_block(heap, size) is some(block) { return block }

  // Moving a slab may copy it, so one that would come straight back stays in the common heap.
  class = size_class.of(size)
  if Heaps.used_in_fullest(common, class) is some(used)
      and Heaps.would_give_up(heap, class, used + size_class.block_size(class)) {
    return Heaps.take_block(common, size) else panic("that slab has room")
  }

  if not restock(heap, class) { return none }
  block = Heaps.take_block(heap, size) else panic("the new slab has room")
  surrender_excess(heap)
  block
}

// One slab isn't always enough, as it may be only just over the permitted fraction itself.
fn surrender_excess(heap: Int) {
  claim surrender_one(heap) returned false

  while surrender_one(heap) {}
}

// A slab only changes owners in these three steps, and those in making_room.stet and
// retiring.stet. Each returns false if it had none to move.

fn restock(heap: Int, class: Class) -> Bool {
  slab = Heaps.supply(common, class) else return false
  Heaps.record_adoption(common, slab.id, u32(heap))
  Heaps.adopt(heap, slab)
  true
}

fn surrender_one(heap: Int) -> Bool {
  Heaps.accept(common, Heaps.give_up_excess(heap) else return false)
  true
}

fn cut_back_one(heap: Int, class: Class) -> Bool {
  Heaps.accept(common, Heaps.give_up_excess_in_class(heap, class) else return false)
  true
}
