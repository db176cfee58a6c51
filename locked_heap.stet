// One heap and its lock. An allocator is a list of these: the common heap, and then one for each
// thread. Each operation is one step under one heap's lock, and heaps.stet puts the steps together.

part of heaps

const common = 0

// The allocator that this package's functions use. Provide it with `new`, around the code that
// starts the threads.
pub port Heaps {
  // An operation's first argument is the position in the list of the heap that answers it.
  internal allocate(heap: Int, size: Size, attempt: Attempt) -> Allocation
  internal free(heap: Int, block: Block, attempt: Attempt) -> Reply
  internal read(heap: Int, block: Block, at: Size, edit into: [u8]) -> Reply
  internal write(heap: Int, block: Block, at: Size, bytes: [u8]) -> Reply
  internal usage(heap: Int) -> Usage
  internal calls(heap: Int) -> Calls
  internal used_in_class(heap: Int, class: Class) -> Size
  internal keep_large(heap: Int, take bytes: List<u8>) -> Block
  internal large_size(heap: Int) -> Size

  // These are for a thread's heap alone.
  internal adopt(heap: Int, take slab: Slab)
  internal give_up_excess(heap: Int) -> Slab?
  internal give_up_excess_in_class(heap: Int, class: Class) -> Slab?

  // These are for the common heap alone.
  internal can_supply(heap: Int, class: Class) -> Bool
  internal supply(heap: Int, class: Class) -> Slab?
  internal record_adoption(heap: Int, slab: SlabId, owner: u32)
  internal accept(heap: Int, take slab: Slab)
  internal record_use(heap: Int, class: Class, used: Size)
  internal thread_count(heap: Int) -> Size
  internal ledger(heap: Int) -> Ledger
}

internal type Allocation = done(Block) | no_room | too_large_for_a_slab | no_such_heap

// The answer to a request about a block. Nothing has changed unless it's `done`.
internal type Reply =
  | done
  // The slab isn't here. A thread's heap names the common heap, which names the slab's owner.
  | ask(u32)
  // The free would leave this heap too empty, so try again while holding the common heap too.
  | needs_common
  | other_allocator

// Whether this is the first lock that a call has taken, a later one, or a later one that's held
// together with the common heap's.
internal type Attempt = first | later | with_common

pub locked type LockedHeap {
  // The same in all of one allocator's heaps, and different in every other allocator's.
  allocator: tasks.Notify,
  number: u32,
  // The bits of a position that number a block within its slab. With a narrower type, the compiler
  // moves this and `allocator` into the cache line of `calls`, and every lookup waits for that.
  number_bits: Int where 3 <= it <= 26,
  shelves: Shelves,
  // This shares a cache line with the shelves' usage, which changes whenever it does.
  calls: Calls = Calls {},
  large: LargeBlocks = LargeBlocks.new(),
  // Only the common heap uses these two.
  ledger: Ledger,
  directory: Directory = Directory.new(),
}
  claim @shelves.is_valid()

pub LockedHeap is Heaps {
  fn allocate(edit self, heap: Int, size: Size, attempt: Attempt) -> Allocation {
    // A position that's past the end of the list wraps around to another heap.
    if heap != @number { return :no_such_heap }
    if @is_large(size) { return :too_large_for_a_slab }
    slot = @shelves.fullest_with_room(size_class.of(size)) else return :no_room
    (slab, number) = @shelves.allocate(slot)
    @count_call(attempt)
    address = Address.new((Int(slab) << @number_bits) + number, hint_for(heap))
    :done(Block { size, allocator: @allocator, address })
  }

  fn free(edit self, _heap: Int, block: Block, attempt: Attempt) -> Reply {
    slot = @find(block) else return @redirect(block)
    if @is_large(block.size) {
      @large.free(slot)
    } else if @number == common {
      @shelves.free(slot, @number_of(block))
      if @shelves.slab(slot).used() == 0 { @release(@shelves.remove(slot)) }
    } else if attempt is :with_common or @shelves.is_within_limits(@shelves.slab(slot).block_size) {
      @shelves.free(slot, @number_of(block))
    } else {
      return :needs_common
    }

    @count_call(attempt)
    :done
  }

  fn read(self, _heap: Int, block: Block, at: Size, edit into: [u8]) -> Reply {
    slot = @find(block) else return @redirect(block)
    if @is_large(block.size) {
      @large.read(slot, at, edit into)
    } else {
      @shelves.read(slot, @number_of(block), at, edit into)
    }

    :done
  }

  fn write(edit self, _heap: Int, block: Block, at: Size, bytes: [u8]) -> Reply {
    slot = @find(block) else return @redirect(block)
    if @is_large(block.size) {
      @large.write(slot, at, bytes)
    } else {
      @shelves.write(slot, @number_of(block), at, bytes)
    }

    :done
  }

  fn usage(self, _heap: Int) -> Usage { @shelves.usage }

  fn calls(self, _heap: Int) -> Calls { @calls }

  fn used_in_class(self, _heap: Int, class: Class) -> Size { @shelves.used_in_class(class) }

  fn keep_large(edit self, _heap: Int, take bytes: List<u8>) -> Block {
    @count_call(:later)
    size = bytes.size
    Block { size, allocator: @allocator, address: Address.new(@large.insert(bytes), Hint(@number)) }
  }

  fn large_size(self, _heap: Int) -> Size { @large.total_size }

  fn adopt(edit self, _heap: Int, take slab: Slab) { _ = @shelves.insert(slab) }

  fn give_up_excess(edit self, _heap: Int) -> Slab? { @shelves.remove(try @shelves.excess()) }

  fn give_up_excess_in_class(edit self, _heap: Int, class: Class) -> Slab? {
    @shelves.remove(try @shelves.excess_in_class(class))
  }

  fn can_supply(self, _heap: Int, class: Class) -> Bool {
    @shelves.fullest_with_room(class) is not none or @ledger.has_room(class)
  }

  fn supply(edit self, _heap: Int, class: Class) -> Slab? {
    if @shelves.fullest_with_room(class) is some(slot) { return @shelves.remove(slot) }
    if not @ledger.add_slab(class) { return none }
    Slab.new(@directory.add(common), class, @shelves.options.slab_size)
  }

  fn record_adoption(edit self, _heap: Int, slab: SlabId, owner: u32) {
    @directory.set_owner(slab, owner)
  }

  fn accept(edit self, _heap: Int, take slab: Slab) {
    if slab.used() == 0 { return @release(slab) }
    @directory.set_owner(slab.id, common)
    _ = @shelves.insert(slab)
  }

  fn record_use(edit self, _heap: Int, class: Class, used: Size) { @ledger.record_use(class, used) }

  fn thread_count(self, _heap: Int) -> Size { @ledger.threads }

  fn ledger(self, _heap: Int) -> Ledger { @ledger }
}

// Returns the slot of the block's slab, or of the large block, if this heap owns it.
inline fn LockedHeap.find(self, block: Block) -> Slot? {
  if block.allocator != @allocator { return none }
  if @is_large(block.size) { return Slot(block.address.position()) }
  @shelves.find(@slab_of(block))
}

// The reply about a block that this heap doesn't own.
fn LockedHeap.redirect(self, block: Block) -> Reply {
  if block.allocator != @allocator { return :other_allocator }
  :ask(if @number == common { @directory.owner(@slab_of(block)) } else { common })
}

fn LockedHeap.count_call(edit self, attempt: Attempt) {
  if attempt is :first { @calls.one_lock += 1 } else { @calls.more_locks += 1 }
}

// Returns an empty slab's memory to the runtime.
fn LockedHeap.release(edit self, take slab: Slab) {
  @directory.remove(slab.id)
  @ledger.remove_slab(slab.class())
}

fn LockedHeap.is_large(self, size: Size) -> Bool { size > @shelves.options.largest_small_block() }

fn LockedHeap.slab_of(self, block: Block) -> SlabId {
  SlabId(block.address.position() >> @number_bits)
}

fn LockedHeap.number_of(self, block: Block) -> u32 {
  u32(block.address.position() & ((1 << @number_bits) - 1))
}

// A heap whose number is too high for a hint is found through the common heap.
fn hint_for(heap: Int) -> Hint { Hint.of(heap) else common }

// Returns the heap to ask next.
fn Reply.next_heap(self) -> Int {
  match self {
    :ask(heap) => heap
    :other_allocator => panic("the block came from another allocator")
    :done | :needs_common => panic("the reply is from the block's own heap")
  }
}
