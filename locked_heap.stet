// One heap and its lock. An allocator is a list of these: the common heap, and then one for each
// thread. Each operation is one step under one heap's lock. The module's other parts put the steps
// together.

part of heaps

const common = 0

// The position in that list of a thread's heap.
fn heap_of(thread: Size) -> Int {
  // The claims about the public calls name heaps by this, so it has a claim of its own.
  claim result == thread + 1

  thread + 1
}

// The size of that list.
fn heap_count(threads: Size) -> Int { threads + 1 }

// An isolated call copies about this much of a slab in the time that it takes to borrow a block.
const bytes_per_loan = 4096

// The allocator that this package's functions use. Provide it with `new`, around the code that
// starts the threads.
pub port Heaps {
  // An operation's first argument is the position in the list of the heap that answers it.
  internal allocate(heap: Int, size: Size) -> Allocation
  internal take_block(heap: Int, size: Size) -> Block?
  internal free(heap: Int, block: Block, locks: Locks) -> Reply
  internal force_free(heap: Int, block: Block) -> Reply
  internal read(heap: Int, block: Block, at: Size, edit into: [u8]) -> Reply

  internal write(heap: Int, block: Block, at: Size, bytes: [u8]) -> Reply
    require at + bytes.size <= block.size

  internal usage(heap: Int) -> Usage
  internal calls(heap: Int) -> Calls
  internal used_in_class(heap: Int, class: Class) -> Size
  internal keep_large(heap: Int, take bytes: List<u8>) -> Block
  internal large_size(heap: Int) -> Size
  internal empty_slab_count(heap: Int) -> Size
  internal give_up_empty(heap: Int) -> Slab?
  internal fullest_group(heap: Int, size: Size) -> Size?

  // These are for a thread's heap alone.
  internal would_give_up(heap: Int, class: Class, used: Size) -> Bool
  internal adopt(heap: Int, take slab: Slab)
  internal give_up_excess(heap: Int) -> Slab?
  internal give_up_excess_in_class(heap: Int, class: Class) -> Slab?
  internal agree_to_lend(heap: Int, class: Class) -> Bool
  internal give_up_fullest(heap: Int, class: Class) -> Slab?
  internal give_up_next(heap: Int) -> Slab?

  // These are for the common heap alone.
  internal bound_is_in_the_way(heap: Int, class: Class) -> Bool
  internal used_in_fullest(heap: Int, class: Class) -> Size?
  internal supply(heap: Int, class: Class) -> Slab?
  internal record_adoption(heap: Int, slab: SlabId, owner: u32)
  internal accept(heap: Int, take slab: Slab)
  internal record_use(heap: Int, class: Class, used: Size)
  internal slabs_in_the_way(heap: Int, size: Size) -> Size
  internal add_large(heap: Int, size: Size) -> Amount?
  internal remove_large(heap: Int, size: Size)
  internal withdraw_large(heap: Int, size: Size, most_held_before: Amount)
  internal refuse(heap: Int, size: Size) -> OverCap
  internal thread_count(heap: Int) -> Size
  internal ledger(heap: Int) -> Ledger
}

internal type Allocation =
  | done(Block)
  | no_room
  // The block is too large for a slab. Under a cap, the common heap's ledger has to count it first.
  | large
  | large_under_cap
  | no_such_heap

// The answer to a request about a block. Nothing has changed unless it's `done`.
internal type Reply =
  | done
  // The slab isn't here. A thread's heap names the common heap, which names the slab's owner.
  | ask(u32)
  // The free would take this thread over its limits.
  | needs_surrender
  // The block is large, and the common heap's ledger counts it for the cap.
  | needs_ledger
  | other_allocator

// How many times a call has taken a lock. This only decides how the report counts it.
internal type Locks = one_lock | more_locks

pub locked type LockedHeap {
  // The same in all of one allocator's heaps, and different in every other allocator's.
  allocator: tasks.Notify,
  number: u32,
  // The bits of a position that number a block within its slab. With a narrower type, the compiler
  // moves this and `allocator` into the cache line of `calls`, and every lookup waits for that.
  number_bits: Int where 3 <= it <= 26,
  shelves: Shelves,
  // This shares a cache line with the shelves' usage, which changes whenever it does.
  calls: Calls = Calls {},
  large: LargeBlocks = LargeBlocks.new(),
  // By class, the blocks that other threads have borrowed under a cap, since this heap's own thread
  // last found one here or a slab was handed over.
  loans: List<Size>,
  // Only the common heap uses these two.
  ledger: Ledger,
  directory: Directory = Directory.new(),
}
  claim @shelves.is_valid()
  claim 16 << @number_bits == @shelves.options.slab_size

// What a block's handle names.

spec fn LockedHeap.id_in(self, block: Block) -> Int { block.address.position() >> @number_bits }

spec fn LockedHeap.number_in(self, block: Block) -> Int {
  block.address.position() % (1 << @number_bits)
}

spec fn LockedHeap.slab_for(self, block: Block) -> Slab? { @shelves.with_id(@id_in(block)) }

spec fn LockedHeap.large_for(self, block: Block) -> List<u8>? {
  @large.in_slot(block.address.position())
}

// Whether it's a block of this allocator, and goes in a slab.
spec fn LockedHeap.is_small(self, block: Block) -> Bool {
  block.allocator == @allocator and 8 * block.size <= @shelves.options.slab_size
}

spec fn LockedHeap.has_free_block(self, size: Size) -> Bool {
  8 * size <= @shelves.options.slab_size and @shelves.has_room(size_class.of(size))
}

// The handle names a block that was free and is large enough, in the fullest group with room.
spec fn LockedHeap.handed_out(
  self,
  block: Block,
  heap: Int,
  size: Size,
  before: LockedHeap,
) -> Bool {
  block.size == size
    and @is_small(block)
    and block.address.hint() == hint_for(heap)
    and before.slab_for(block) is some(was)
    and @slab_for(block) is some(now)
    and now.handed_out(@number_in(block), was)
    and was.class() == size_class.of(size)
    and before.shelves.has_none_fuller(was)
    and @changed_only(block, before)
}

// This block and no other has been freed, in the slab that the handle names. Only the common heap
// lets a slab go, and only with its last block.
spec fn LockedHeap.freed(self, block: Block, before: LockedHeap) -> Bool {
  if @is_small(block) {
    before.slab_for(block) is some(was)
      and @changed_only(block, before)
      and if @slab_for(block) is some(now) {
        now.took_back(@number_in(block), was)
      } else {
        @number == common and was.is_live(@number_in(block)) and was.used() == was.block_size
      }
  } else {
    before.large_for(block) is not none
      and @large_for(block) is none
      and identical(@ledger, before.ledger)
      and @changed_only_large(block, before)
  }
}

// A heap sends a caller on just when it doesn't have the slab. The common heap sends it to the
// owner.
spec fn LockedHeap.answers(self, block: Block, reply: Reply) -> Bool {
  (reply is :other_allocator) == (block.allocator != @allocator)
    and (reply is :ask(_)) == (@is_small(block) and @slab_for(block) is none)
    and if reply is :ask(next) {
      if @number == common { @directory.owner_of(@id_in(block)) == next } else { next == common }
    }
}

// Whether the other slabs and the large blocks are all as they were.
spec fn LockedHeap.changed_only(self, block: Block, before: LockedHeap) -> Bool {
  @shelves.changed_only(@id_in(block), before.shelves) and identical(@large, before.large)
}

// Whether the other large blocks and the slabs are all as they were.
spec fn LockedHeap.changed_only_large(self, block: Block, before: LockedHeap) -> Bool {
  @large.changed_only(block.address.position(), before.large)
    and identical(@shelves, before.shelves)
}

spec fn LockedHeap.changed_only_shelves(self, before: LockedHeap) -> Bool {
  identical(self, LockedHeap { ..before, shelves: @shelves })
}

// Whether only the ledger and the directory have changed, and the room that's kept for frees.
spec fn LockedHeap.changed_only_books(self, before: LockedHeap) -> Bool {
  @shelves.changed_only_room(before.shelves) and identical(self, LockedHeap {
    ..before,
    shelves: @shelves,
    ledger: @ledger,
    directory: @directory,
  })
}

spec fn LockedHeap.is_new(self, number: Int, threads: Int, options: Options) -> Bool {
  @number == number
    and @shelves.options == options
    and @shelves.usage == Usage {}
    and @ledger.threads == threads
    and @ledger.options == options
    and (every account in @ledger.accounts { account.peak_used == 0 })
    and (@ledger.large, @ledger.most_held, @ledger.refusals, @large.total_size) == (0, 0, 0, 0)
    and @directory.owners.is_empty()
    and (every id: SlabId { @shelves.with_id(id) is none })
    and every class: Class { @shelves.held_in(class) == 0 and @ledger.held(class) == 0 }
}

pub LockedHeap is Heaps {
  // A thread's first try, at its own heap and with no other lock.
  fn allocate(edit self, heap: Int, size: Size) -> Allocation {
    claim if result is :done(block) {
      @handed_out(block, heap, size, old self)
    } else {
      identical(self, old self)
    }

    claim (result is :no_such_heap) == (heap != @number)
    claim if result is :large | :large_under_cap {
      8 * size > @shelves.options.slab_size and (result is :large_under_cap) == @has_cap()
    }

    claim if result is :no_room {
      8 * size <= @shelves.options.slab_size and not @shelves.has_room(size_class.of(size))
    }

    // A position that's past the end of the list wraps around to another heap.
    if heap != @number { return :no_such_heap }
    if @is_large(size) {
      return if @has_cap() { :large_under_cap } else { :large }
    }

    class = size_class.of(size)
    slot = @shelves.fullest_with_room(class) else return :no_room

    // The owner still draws on this size, so borrowers start again before they can adopt a slab.
    if @has_cap() { @loans[class] = 0 }
    @count_call(:one_lock)
    :done(@hand_out(slot, heap, size))
  }

  // Any later try, at whichever heap has a slab with room. Returns none if this one hasn't.
  fn take_block(edit self, heap: Int, size: Size) -> Block? {
    claim if result is some(block) {
      @handed_out(block, heap, size, old self)
    } else {
      identical(self, old self) and not @has_free_block(size)
    }

    if @is_large(size) { return none }
    slot = try @shelves.fullest_with_room(size_class.of(size))
    @count_call(:more_locks)
    @hand_out(slot, heap, size)
  }

  // Frees the block, unless that leaves work to do that needs the common heap's lock too.
  fn free(edit self, _heap: Int, block: Block, locks: Locks) -> Reply {
    claim if result is :done { @freed(block, old self) } else { identical(self, old self) }
    claim (old self).answers(block, result)
    claim if result is :needs_surrender { @is_small(block) and @number != common }
    claim (result is :needs_ledger)
      == (block.allocator == @allocator and not @is_small(block) and @has_cap())

    slot = @find(block) else return @redirect(block)
    if @is_large(block.size) {
      if @has_cap() { return :needs_ledger }
      @large.free(slot)
    } else if @number == common {
      @shelves.free(slot, @number_of(block))
      if @shelves.slab(slot).used() == 0 { @release(@shelves.remove(slot)) }
    } else if @shelves.is_within_limits(after_freeing: @shelves.slab(slot).block_size) {
      @shelves.free(slot, @number_of(block))
    } else {
      return :needs_surrender
    }

    @count_call(locks)
    :done
  }

  // Frees a block that `free` turned down. The caller holds the common heap too, and does that
  // work.
  fn force_free(edit self, _heap: Int, block: Block) -> Reply {
    claim if result is :done { @freed(block, old self) } else { identical(self, old self) }
    claim (old self).answers(block, result) and result is not :needs_surrender | :needs_ledger

    slot = @find(block) else return @redirect(block)
    if @is_large(block.size) { @large.free(slot) } else { @shelves.free(slot, @number_of(block)) }
    @count_call(:more_locks)
    :done
  }

  fn read(self, _heap: Int, block: Block, at: Size, edit into: [u8]) -> Reply {
    claim if result is :done and @is_small(block) {
      @slab_for(block) is some(slab)
        and every i, byte in into { byte == slab.byte(@number_in(block), at + i) }
    }

    claim if result is :done and not @is_small(block) {
      @large_for(block) is some(kept) and into == kept[at..at + into.size]
    }

    claim @answers(block, result) and result is not :needs_surrender | :needs_ledger

    slot = @find(block) else return @redirect(block)
    if @is_large(block.size) {
      @large.read(slot, at, edit into)
    } else {
      @shelves.read(slot, @number_of(block), at, edit into)
    }

    :done
  }

  fn write(edit self, _heap: Int, block: Block, at: Size, bytes: [u8]) -> Reply {
    claim if result is :done and @is_small(block) {
      (old self).slab_for(block) is some(was)
        and @slab_for(block) is some(now)
        and now.wrote(@number_in(block), at, bytes, was)
        and @changed_only(block, old self)
    }

    claim if result is :done and not @is_small(block) {
      (old self).large_for(block) is some(was)
        and @large_for(block) is some(now)
        and now == was[..at] + bytes + was[at + bytes.size..]
        and @changed_only_large(block, old self)
    }

    claim result is :done or identical(self, old self)
    claim (old self).answers(block, result) and result is not :needs_surrender | :needs_ledger

    slot = @find(block) else return @redirect(block)
    if @is_large(block.size) {
      @large.write(slot, at, bytes)
    } else {
      @shelves.write(slot, @number_of(block), at, bytes)
    }

    :done
  }

  fn usage(self, _heap: Int) -> Usage { @shelves.usage }

  fn calls(self, _heap: Int) -> Calls { @calls }

  fn used_in_class(self, _heap: Int, class: Class) -> Size {
    claim result == @shelves.used_in(class)

    @shelves.used_in_class(class)
  }

  fn keep_large(edit self, _heap: Int, take bytes: List<u8>) -> Block {
    claim result.size == bytes.size
      and result.allocator == @allocator
      and result.address.hint() == @number
    claim (old self).large_for(result) is none and @large_for(result) == bytes
    claim @changed_only_large(result, old self)
    claim @large.total_size == old @large.total_size + bytes.size

    @count_call(:more_locks)
    size = bytes.size
    Block { size, allocator: @allocator, address: Address.new(@large.insert(bytes), Hint(@number)) }
  }

  fn large_size(self, _heap: Int) -> Size { @large.total_size }

  fn empty_slab_count(self, _heap: Int) -> Size {
    claim result == @shelves.empty_in_all()

    @shelves.empty_slab_count()
  }

  fn give_up_empty(edit self, _heap: Int) -> Slab? {
    claim if result is some(slab) {
      slab.used() == 0
        and (old @shelves).has_most_empty(slab.class())
        and (old @shelves).adds(slab, @shelves)
        and @changed_only_shelves(old self)
    } else {
      identical(self, old self) and @shelves.empty_in_all() == 0
    }

    claim if (old @shelves).keeps_limits() { @shelves.keeps_limits() }

    @shelves.remove(try @shelves.empty_slab())
  }

  fn fullest_group(self, _heap: Int, size: Size) -> Size? {
    claim (result is not none) == @has_free_block(size)

    if @is_large(size) { return none }
    @shelves.group(try @shelves.fullest_with_room(size_class.of(size)))
  }

  fn would_give_up(self, _heap: Int, class: Class, used: Size) -> Bool {
    @shelves.would_give_up(class, used)
  }

  fn adopt(edit self, _heap: Int, take slab: Slab) {
    claim @shelves.adds(slab, old @shelves) and @changed_only_shelves(old self)

    _ = @shelves.insert(slab)
  }

  fn give_up_excess(edit self, _heap: Int) -> Slab? {
    claim if result is some(slab) {
      (old @shelves).adds(slab, @shelves)
        and @changed_only_shelves(old self)
        and not (old @shelves).keeps_limits()
    } else {
      identical(self, old self) and @shelves.keeps_limits()
    }

    @shelves.remove(try @shelves.excess())
  }

  fn give_up_excess_in_class(edit self, _heap: Int, class: Class) -> Slab? {
    claim if result is some(slab) {
      (old @shelves).adds(slab, @shelves) and @changed_only_shelves(old self)
    } else {
      identical(self, old self)
    }

    claim if (old @shelves).keeps_limits() { @shelves.keeps_limits() }

    @shelves.remove(try @shelves.excess_in_class(class))
  }

  // Returns false if it's time to hand over the slab instead. The loans before that pay for the
  // move.
  fn agree_to_lend(edit self, _heap: Int, class: Class) -> Bool {
    claim identical(self, LockedHeap { ..old self, loans: @loans })

    @loans[class] += 1
    if @loans[class] * bytes_per_loan < @shelves.options.slab_size { return true }
    @loans[class] = 0
    false
  }

  fn give_up_fullest(edit self, _heap: Int, class: Class) -> Slab? {
    claim if result is some(slab) {
      slab.class() == class
        and slab.has_room()
        and (old @shelves).has_none_fuller(slab)
        and (old @shelves).adds(slab, @shelves)
        and @changed_only_shelves(old self)
    } else {
      identical(self, old self) and not @shelves.has_room(class)
    }

    @shelves.remove(try @shelves.fullest_with_room(class))
  }

  fn give_up_next(edit self, _heap: Int) -> Slab? {
    claim if result is some(slab) {
      (old @shelves).adds(slab, @shelves) and @changed_only_shelves(old self)
    } else {
      identical(self, old self) and @shelves.is_bare()
    }

    @shelves.remove(try @shelves.next_to_pass_on())
  }

  // Whether `supply` would need a new slab that the bound has no room for. The cap can be in the
  // way when the bound isn't.
  fn bound_is_in_the_way(self, _heap: Int, class: Class) -> Bool {
    @shelves.fullest_with_room(class) is none and not @ledger.bound_has_room(class)
  }

  fn used_in_fullest(self, _heap: Int, class: Class) -> Size? {
    @shelves.slab(try @shelves.fullest_with_room(class)).used()
  }

  fn supply(edit self, _heap: Int, class: Class) -> Slab? {
    // It's the fullest slab that the common heap has, or else a new one that the ledger has
    // counted.
    claim if result is some(slab) {
      slab.class() == class
        and slab.has_room()
        and if (old @shelves).has_room(class) {
          (old @shelves).adds(slab, @shelves)
            and (old @shelves).has_none_fuller(slab)
            and @changed_only_shelves(old self)
        } else {
          slab.used() == 0
            and slab.size() == @shelves.options.slab_size
            and @ledger.gained(class, @ledger.options.slab_size, old @ledger)
            and (old @directory).owner_of(slab.id) is none
            and @directory.changed_only(slab.id, old @directory)
            and @changed_only_books(old self)
        }
    } else {
      identical(self, old self)
    }

    slot = @shelves.fullest_with_room(class) else return @make_slab(class)
    @shelves.remove(slot)
  }

  fn record_adoption(edit self, _heap: Int, slab: SlabId, owner: u32) {
    @directory.set_owner(slab, owner)
  }

  fn accept(edit self, _heap: Int, take slab: Slab) {
    claim @directory.changed_only(slab.id, old @directory)
    claim if slab.used() == 0 {
      @directory.owner_of(slab.id) is none
        and @ledger.gained(slab.class(), -@ledger.options.slab_size, old @ledger)
        and @changed_only_books(old self)
    } else {
      @directory.owner_of(slab.id) == common
        and @shelves.adds(slab, old @shelves)
        and identical(self, LockedHeap { ..old self, shelves: @shelves, directory: @directory })
    }

    if slab.used() == 0 { return @release(slab) }
    @directory.set_owner(slab.id, common)
    _ = @shelves.insert(slab)
  }

  fn record_use(edit self, _heap: Int, class: Class, used: Size) {
    claim @ledger.accounts[class].peak_used == max(old @ledger.accounts[class].peak_used, used)
    claim every other, account in @ledger.accounts {
      other == class or account == (old @ledger.accounts)[other]
    }

    @ledger.record_use(class, used)
  }

  // How many slabs would have to be released, for a new slab or large block to fit under the cap.
  fn slabs_in_the_way(self, _heap: Int, size: Size) -> Size {
    spec slab = @shelves.options.slab_size
    spec short = @ledger.shortfall(if 8 * size <= slab { slab } else { size })
    claim (result - 1) * slab < short <= result * slab

    slab_size = @shelves.options.slab_size
    @ledger.shortfall(if @is_large(size) { size } else { slab_size }).ceil_div(slab_size)
  }

  fn add_large(edit self, _heap: Int, size: Size) -> Amount? { @ledger.add_large(size) }

  fn remove_large(edit self, _heap: Int, size: Size) { @ledger.remove_large(size) }

  fn withdraw_large(edit self, _heap: Int, size: Size, most_held_before: Amount) {
    @ledger.withdraw_large(size, most_held_before)
  }

  fn refuse(edit self, _heap: Int, size: Size) -> OverCap {
    @ledger.count_refusal()
    OverCap { size, cap: @ledger.options.cap else panic("only a cap refuses") }
  }

  fn thread_count(self, _heap: Int) -> Size {
    claim result == @ledger.threads

    @ledger.threads
  }

  fn ledger(self, _heap: Int) -> Ledger { @ledger }
}

inline fn LockedHeap.hand_out(edit self, slot: Slot, heap: Int, size: Size) -> Block {
  (slab, number) = @shelves.allocate(slot)
  prove @shelves.in_slot(slot) is some(now)
    and now.size() == 16 << @number_bits
    and number < now.count()
    and 16 * now.count() <= now.size()
  address = Address.new(pack(slab, number, @number_bits), hint_for(heap))
  Block { size, allocator: @allocator, address }
}

// Returns the slot of the block's slab, or of the large block, if this heap owns it.
inline fn LockedHeap.find(self, block: Block) -> Slot? {
  if block.allocator != @allocator { return none }
  if @is_large(block.size) { return Slot(block.address.position()) }
  @shelves.find(@slab_of(block))
}

// The reply about a block that this heap doesn't own.
fn LockedHeap.redirect(self, block: Block) -> Reply {
  if block.allocator != @allocator { return :other_allocator }
  :ask(if @number == common { @directory.owner(@slab_of(block)) } else { common })
}

fn LockedHeap.count_call(edit self, locks: Locks) {
  if locks is :one_lock { @calls.one_lock += 1 } else { @calls.more_locks += 1 }
}

fn LockedHeap.is_large(self, size: Size) -> Bool { size > @shelves.options.largest_small_block() }

fn LockedHeap.has_cap(self) -> Bool { @shelves.options.cap is not none }

inline fn pack(slab: SlabId, number: u32, number_bits: Int) -> Position {
  proved require 3 <= number_bits <= 26 and number < 1 << number_bits
  claim result >> number_bits == slab and result % (1 << number_bits) == number

  (Int(slab) << number_bits) + number
}

fn LockedHeap.slab_of(self, block: Block) -> SlabId {
  claim result == @id_in(block)

  SlabId(block.address.position() >> @number_bits)
}

fn LockedHeap.number_of(self, block: Block) -> u32 {
  claim result == @number_in(block)

  u32(block.address.position() & ((1 << @number_bits) - 1))
}

// A heap whose number is too high for a hint is found through the common heap.
fn hint_for(heap: Int) -> Hint { Hint.of(heap) else common }

// Returns the heap to ask next.
fn Reply.next_heap(self) -> Int {
  match self {
    :ask(heap) => heap
    :other_allocator => panic("the block came from another allocator")
    :done | :needs_surrender | :needs_ledger => panic("the reply is from the block's own heap")
  }
}
