// Rules about all the heaps together.
//
// Every call is made of a few kinds of step, and each step holds the locks of the heaps that it
// touches. So whatever holds for a new allocator, and is kept by each step, holds however threads
// interleave them. Each function here runs one real step on any heaps at all. Nothing calls them.

part of heaps

// A heap whose lock is held. A proof has to suppose that a LockedHeap changes between any two
// calls.
type Held { heap: LockedHeap }

Held is Heaps {
  fn allocate(edit self, heap: Int, size: Size, attempt: Attempt) -> Allocation {
    @heap.allocate(heap, size, attempt)
  }

  fn free(edit self, heap: Int, block: Block, attempt: Attempt) -> Reply {
    @heap.free(heap, block, attempt)
  }

  fn read(self, heap: Int, block: Block, at: Size, edit into: [u8]) -> Reply {
    @heap.read(heap, block, at, edit into)
  }

  fn write(edit self, heap: Int, block: Block, at: Size, bytes: [u8]) -> Reply {
    @heap.write(heap, block, at, bytes)
  }

  fn usage(self, heap: Int) -> Usage { @heap.usage(heap) }

  fn calls(self, heap: Int) -> Calls { @heap.calls(heap) }

  fn used_in_class(self, heap: Int, class: Class) -> Size { @heap.used_in_class(heap, class) }

  fn keep_large(edit self, heap: Int, take bytes: List<u8>) -> Block {
    @heap.keep_large(heap, bytes)
  }

  fn large_size(self, heap: Int) -> Size { @heap.large_size(heap) }

  fn empty_slab_count(self, heap: Int) -> Size { @heap.empty_slab_count(heap) }

  fn give_up_empty(edit self, heap: Int) -> Slab? { @heap.give_up_empty(heap) }

  fn fullest_group(self, heap: Int, size: Size) -> Int? { @heap.fullest_group(heap, size) }

  fn would_give_up(self, heap: Int, class: Class, used: Size) -> Bool {
    @heap.would_give_up(heap, class, used)
  }

  fn adopt(edit self, heap: Int, take slab: Slab) { @heap.adopt(heap, slab) }

  fn give_up_excess(edit self, heap: Int) -> Slab? { @heap.give_up_excess(heap) }

  fn give_up_excess_in_class(edit self, heap: Int, class: Class) -> Slab? {
    @heap.give_up_excess_in_class(heap, class)
  }

  fn give_up_fullest(edit self, heap: Int, class: Class) -> Slab? {
    @heap.give_up_fullest(heap, class)
  }

  fn can_supply(self, heap: Int, class: Class) -> Bool { @heap.can_supply(heap, class) }

  fn used_in_fullest(self, heap: Int, class: Class) -> Size? { @heap.used_in_fullest(heap, class) }

  fn supply(edit self, heap: Int, class: Class) -> Slab? { @heap.supply(heap, class) }

  fn record_adoption(edit self, heap: Int, slab: SlabId, owner: u32) {
    @heap.record_adoption(heap, slab, owner)
  }

  fn accept(edit self, heap: Int, take slab: Slab) { @heap.accept(heap, slab) }

  fn record_use(edit self, heap: Int, class: Class, used: Size) {
    @heap.record_use(heap, class, used)
  }

  fn slabs_in_the_way(self, heap: Int, size: Size) -> Size { @heap.slabs_in_the_way(heap, size) }

  fn add_large(edit self, heap: Int, size: Size) -> Amount? { @heap.add_large(heap, size) }

  fn remove_large(edit self, heap: Int, size: Size) { @heap.remove_large(heap, size) }

  fn withdraw_large(edit self, heap: Int, size: Size, most_held_before: Amount) {
    @heap.withdraw_large(heap, size, most_held_before)
  }

  fn refuse(edit self, heap: Int, size: Size) -> OverCap { @heap.refuse(heap, size) }

  fn thread_count(self, heap: Int) -> Size { @heap.thread_count(heap) }

  fn ledger(self, heap: Int) -> Ledger { @heap.ledger(heap) }
}

spec fn is_one_allocator(all: [Held]) -> Bool {
  all.size >= 2
    and all[common].heap.ledger.threads == all.size - 1
    and all[common].heap.ledger.options == all[common].heap.shelves.options
    and every number, one in all {
      one.heap.number == number
        and one.heap.allocator == all[common].heap.allocator
        and one.heap.shelves.options == all[common].heap.shelves.options
    }
}

// For each class, the ledger counts just the slabs that the heaps have.
spec fn ledger_matches(all: [Held]) -> Bool {
  all.size > 0 and every class: Class {
    (all[common].heap.ledger.accounts.get(class)?.held else 0)
      == all.sum(one => one.heap.shelves.held_in(class))
  }
}

// A slab is in the heap that the directory names, and in no other.
spec fn directory_matches(all: [Held]) -> Bool {
  all.size > 0 and every number, one in all {
    every id: SlabId {
      (one.heap.shelves.with_id(id) is not none)
        == (all[common].heap.directory.owner_of(id) == number)
    }
  }
}

spec fn books_agree(all: [Held]) -> Bool {
  is_one_allocator(all) and ledger_matches(all) and directory_matches(all)
}

// No thread has gone over its limits, except perhaps in this heap. Name the common heap for no
// exception.
spec fn others_keep_limits(all: [Held], heap: Int, before: [Held]) -> Bool {
  all.size == before.size and every number in 1..all.size {
    number == heap
      or not before[number].heap.shelves.keeps_limits()
      or all[number].heap.shelves.keeps_limits()
  }
}

// Only counting raises a peak, and so the bound.
spec fn keeps_peaks(all: [Held], before: [Held]) -> Bool {
  all.size > 0 and before.size > 0 and every class: Class {
    all[common].heap.ledger.accounts.get(class)?.peak_used
      == before[common].heap.ledger.accounts.get(class)?.peak_used
  }
}

// The slab with this id, in the heap that the directory names.
spec fn slab_in(all: [Held], id: SlabId) -> Slab? {
  owner = try (try all.get(common)).heap.directory.owner_of(id)
  (try all.get(owner)).heap.shelves.with_id(id)
}

// Every slab that has a live block is still there and unchanged, whoever owns it now.
spec fn keeps_blocks(all: [Held], before: [Held]) -> Bool {
  all.size == before.size
    and (every number in 0..all.size {
      identical(all[number].heap.large, before[number].heap.large)
    })
    and every id: SlabId {
      if slab_in(before, id) is some(slab) and slab.used() > 0 {
        identical(slab_in(all, id), some(slab))
      }
    }
}

fn first_step(threads: Size, options: Options) -> List<Held> {
  require threads >= 1
  claim books_agree(result) and every one in result { one.heap.shelves.keeps_limits() }

  var all = List<Held>()
  for heap in take new(threads, options) { all.push(Held { heap }) }
  all
}

fn allocate_step(edit all: List<Held>, heap: Int, size: Size, attempt: Attempt) {
  proved require books_agree(all) and 0 <= heap
  claim books_agree(all) and others_keep_limits(all, common, old all)
  claim keeps_peaks(all, old all)

  with Heaps = edit all { _ = Heaps.allocate(heap, size, attempt) }
}

fn free_step(edit all: List<Held>, heap: Int, block: Block, attempt: Attempt) {
  proved require books_agree(all) and 0 <= heap < all.size
  claim books_agree(all)
  claim others_keep_limits(all, if attempt is :with_common { heap } else { common }, old all)
  claim keeps_peaks(all, old all)

  with Heaps = edit all { _ = Heaps.free(heap, block, attempt) }
}

fn write_step(edit all: List<Held>, heap: Int, block: Block, at: Size, bytes: [u8]) {
  proved require books_agree(all) and 0 <= heap < all.size
  claim books_agree(all) and others_keep_limits(all, common, old all)
  claim keeps_peaks(all, old all)

  with Heaps = edit all { _ = Heaps.write(heap, block, at, bytes) }
}

fn restock_step(edit all: List<Held>, heap: Int, class: Class) -> Bool {
  proved require books_agree(all) and 1 <= heap < all.size
  claim books_agree(all)
  claim others_keep_limits(all, heap, old all)
  claim keeps_blocks(all, old all)
  claim keeps_peaks(all, old all)

  with Heaps = edit all { restock(heap, class) }
}

fn surrender_step(edit all: List<Held>, heap: Int) -> Bool {
  proved require books_agree(all) and 1 <= heap < all.size
  claim books_agree(all)
  claim others_keep_limits(all, common, old all)
  claim keeps_blocks(all, old all)
  claim result or all[heap].heap.shelves.keeps_limits()
  claim keeps_peaks(all, old all)

  with Heaps = edit all { surrender_one(heap) }
}

fn cut_back_step(edit all: List<Held>, heap: Int, class: Class) -> Bool {
  proved require books_agree(all) and 1 <= heap < all.size
  claim books_agree(all)
  claim others_keep_limits(all, common, old all)
  claim keeps_blocks(all, old all)
  claim keeps_peaks(all, old all)

  with Heaps = edit all { cut_back_one(heap, class) }
}

fn count_step(edit all: List<Held>, class: Class) {
  proved require books_agree(all)
  claim books_agree(all) and others_keep_limits(all, common, old all) and keeps_blocks(all, old all)

  with Heaps = edit all { _ = count_use(class) }
}

fn keep_large_step(edit all: List<Held>, heap: Int, take bytes: List<u8>) {
  proved require books_agree(all) and 0 <= heap < all.size
  claim books_agree(all) and others_keep_limits(all, common, old all)
  claim keeps_peaks(all, old all)

  with Heaps = edit all { _ = Heaps.keep_large(heap, bytes) }
}

// So all the slabs really are within the ledger's bound.
internal proof fn slabs_are_within_the_bound(all: [Held]) {
  require books_agree(all)

  spec ledger = all[common].heap.ledger
  claim all.sum(one => one.heap.shelves.usage.held) <= ledger.bound()

  spec classes = range_list(0, ledger.accounts.size)

  // The heaps add up each class's slabs one way, and the ledger the other.
  prove every one in all {
    one.heap.shelves.usage.held == classes.sum(class => one.heap.shelves.held_in(class))
  } by {
    shelves.classes_add_up(one.heap.shelves)
  }

  sum_by_rows_or_columns(
    all,
    classes,
    (one, class) => one.heap.shelves.held_in(class),
    one => one.heap.shelves.usage.held,
    class => ledger.held(class),
  )
}
