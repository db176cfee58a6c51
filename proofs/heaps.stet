// Rules about all the heaps together.
//
// Every call is made of a few kinds of step, and each step holds the locks of the heaps that it
// touches. So whatever holds for a new allocator, and is kept by each step, holds however threads
// interleave them. Each function here runs one real step on any heaps at all. Nothing calls them.

part of heaps

// A heap whose lock is held. A proof has to suppose that a LockedHeap changes between any two
// calls.
type Held { heap: LockedHeap }

Held is Heaps {
  fn allocate(edit self, heap: Int, size: Size) -> Allocation { @heap.allocate(heap, size) }

  fn take_block(edit self, heap: Int, size: Size) -> Block? { @heap.take_block(heap, size) }

  fn free(edit self, heap: Int, block: Block, locks: Locks) -> Reply {
    @heap.free(heap, block, locks)
  }

  fn force_free(edit self, heap: Int, block: Block) -> Reply { @heap.force_free(heap, block) }

  fn read(self, heap: Int, block: Block, at: Size, edit into: [u8]) -> Reply {
    @heap.read(heap, block, at, edit into)
  }

  fn write(edit self, heap: Int, block: Block, at: Size, bytes: [u8]) -> Reply {
    @heap.write(heap, block, at, bytes)
  }

  fn usage(self, heap: Int) -> Usage { @heap.usage(heap) }

  fn calls(self, heap: Int) -> Calls { @heap.calls(heap) }

  fn used_in_class(self, heap: Int, class: Class) -> Size { @heap.used_in_class(heap, class) }

  fn keep_large(edit self, heap: Int, take bytes: List<u8>) -> Block {
    @heap.keep_large(heap, bytes)
  }

  fn large_size(self, heap: Int) -> Size { @heap.large_size(heap) }

  fn empty_slab_count(self, heap: Int) -> Size { @heap.empty_slab_count(heap) }

  fn give_up_empty(edit self, heap: Int) -> Slab? { @heap.give_up_empty(heap) }

  fn fullest_group(self, heap: Int, size: Size) -> Size? { @heap.fullest_group(heap, size) }

  fn would_give_up(self, heap: Int, class: Class, used: Size) -> Bool {
    @heap.would_give_up(heap, class, used)
  }

  fn adopt(edit self, heap: Int, take slab: Slab) { @heap.adopt(heap, slab) }

  fn give_up_excess(edit self, heap: Int) -> Slab? { @heap.give_up_excess(heap) }

  fn give_up_excess_in_class(edit self, heap: Int, class: Class) -> Slab? {
    @heap.give_up_excess_in_class(heap, class)
  }

  fn agree_to_lend(edit self, heap: Int, class: Class) -> Bool { @heap.agree_to_lend(heap, class) }

  fn give_up_fullest(edit self, heap: Int, class: Class) -> Slab? {
    @heap.give_up_fullest(heap, class)
  }

  fn give_up_next(edit self, heap: Int) -> Slab? { @heap.give_up_next(heap) }

  fn bound_is_in_the_way(self, heap: Int, class: Class) -> Bool {
    @heap.bound_is_in_the_way(heap, class)
  }

  fn used_in_fullest(self, heap: Int, class: Class) -> Size? { @heap.used_in_fullest(heap, class) }

  fn supply(edit self, heap: Int, class: Class) -> Slab? { @heap.supply(heap, class) }

  fn record_adoption(edit self, heap: Int, slab: SlabId, owner: u32) {
    @heap.record_adoption(heap, slab, owner)
  }

  fn accept(edit self, heap: Int, take slab: Slab) { @heap.accept(heap, slab) }

  fn record_use(edit self, heap: Int, class: Class, used: Size) {
    @heap.record_use(heap, class, used)
  }

  fn slabs_in_the_way(self, heap: Int, size: Size) -> Size { @heap.slabs_in_the_way(heap, size) }

  fn add_large(edit self, heap: Int, size: Size) -> Amount? { @heap.add_large(heap, size) }

  fn remove_large(edit self, heap: Int, size: Size) { @heap.remove_large(heap, size) }

  fn withdraw_large(edit self, heap: Int, size: Size, most_held_before: Amount) {
    @heap.withdraw_large(heap, size, most_held_before)
  }

  fn refuse(edit self, heap: Int, size: Size) -> OverCap { @heap.refuse(heap, size) }

  fn thread_count(self, heap: Int) -> Size { @heap.thread_count(heap) }

  fn ledger(self, heap: Int) -> Ledger { @heap.ledger(heap) }
}

spec fn is_one_allocator(all: [Held]) -> Bool {
  all.size >= 2
    and all[common].heap.ledger.threads == all.size - 1
    and all[common].heap.ledger.options == all[common].heap.shelves.options
    and every number, one in all {
      one.heap.number == number
        and one.heap.allocator == all[common].heap.allocator
        and one.heap.shelves.options == all[common].heap.shelves.options
    }
}

// For each class, the ledger counts just the slabs that the heaps have.
spec fn ledger_matches(all: [Held]) -> Bool {
  all.size > 0 and every class: Class {
    (all[common].heap.ledger.accounts.get(class)?.held else 0)
      == all.sum(one => one.heap.shelves.held_in(class))
  }
}

// A slab is in the heap that the directory names, and in no other.
spec fn directory_matches(all: [Held]) -> Bool {
  all.size > 0 and every number, one in all {
    every id: SlabId {
      (one.heap.shelves.with_id(id) is not none)
        == (all[common].heap.directory.owner_of(id) == number)
    }
  }
}

spec fn books_agree(all: [Held]) -> Bool {
  is_one_allocator(all) and ledger_matches(all) and directory_matches(all)
}

// No thread has gone over its limits, except perhaps in this heap. Name the common heap for no
// exception.
spec fn others_keep_limits(all: [Held], heap: Int, before: [Held]) -> Bool {
  all.size == before.size and every number in 1..all.size {
    number == heap
      or not before[number].heap.shelves.keeps_limits()
      or all[number].heap.shelves.keeps_limits()
  }
}

// Only counting raises a peak, and so the bound.
spec fn keeps_peaks(all: [Held], before: [Held]) -> Bool {
  all.size > 0 and before.size > 0 and every class: Class {
    all[common].heap.ledger.accounts.get(class)?.peak_used
      == before[common].heap.ledger.accounts.get(class)?.peak_used
  }
}

// Under a cap, the bytes of the large blocks that have been granted, and that no heap has yet.
spec fn granted(all: [Held]) -> Int {
  if all.size > 0 and all[common].heap.ledger.options.cap is not none {
    all[common].heap.ledger.large - all.sum(one => one.heap.large.total_size)
  } else {
    0
  }
}

// The ledger has counted each change to the large blocks, and each rise of the total.
spec fn keeps_count(all: [Held], before: [Held], newly_granted: Int) -> Bool {
  all.size > 0
    and before.size > 0
    and all[common].heap.ledger.options == before[common].heap.ledger.options
    and all[common].heap.ledger.tracks_most_held(before[common].heap.ledger)
    and (all[common].heap.ledger.options.cap is none
      or granted(all) == granted(before) + newly_granted)
}

// The slab with this id, in the heap that the directory names.
spec fn slab_in(all: [Held], id: SlabId) -> Slab? {
  owner = try (try all.get(common)).heap.directory.owner_of(id)
  (try all.get(owner)).heap.shelves.with_id(id)
}

// Every slab that has a live block is still there and unchanged, whoever owns it now.
spec fn keeps_blocks(all: [Held], before: [Held]) -> Bool {
  all.size == before.size
    and (every number in 0..all.size {
      identical(all[number].heap.large, before[number].heap.large)
    })
    and every id: SlabId {
      if slab_in(before, id) is some(slab) and slab.used() > 0 {
        identical(slab_in(all, id), some(slab))
      }
    }
}

fn first_step(threads: Size, options: Options) -> List<Held> {
  require threads >= 1
  claim books_agree(result) and every one in result { one.heap.shelves.keeps_limits() }
  claim granted(result) == 0 and result[common].heap.ledger.most_held == 0

  var all = List<Held>()
  for heap in take new(threads, options) { all.push(Held { heap }) }
  all
}

fn allocate_step(edit all: List<Held>, heap: Int, size: Size) {
  proved require books_agree(all) and 0 <= heap
  claim books_agree(all) and others_keep_limits(all, common, old all)
  claim keeps_peaks(all, old all)
  claim keeps_count(all, old all, 0)

  with Heaps = edit all { _ = Heaps.allocate(heap, size) }
}

fn take_block_step(edit all: List<Held>, heap: Int, size: Size) {
  proved require books_agree(all) and 0 <= heap
  claim books_agree(all) and others_keep_limits(all, common, old all)
  claim keeps_peaks(all, old all)
  claim keeps_count(all, old all, 0)

  with Heaps = edit all { _ = Heaps.take_block(heap, size) }
}

fn free_step(edit all: List<Held>, heap: Int, block: Block, locks: Locks) {
  proved require books_agree(all) and 0 <= heap < all.size
  claim books_agree(all)
  claim others_keep_limits(all, common, old all)
  claim keeps_peaks(all, old all)
  claim keeps_count(all, old all, 0)

  with Heaps = edit all { _ = Heaps.free(heap, block, locks) }
}

// `free_large_step` has the rest of a large block's free under a cap.
fn force_free_step(edit all: List<Held>, heap: Int, block: Block) {
  proved require books_agree(all) and 0 <= heap < all.size

  spec is_small = (old all)[heap].heap.is_small(block)
  claim books_agree(all)
  claim others_keep_limits(all, if is_small { heap } else { common }, old all)
  claim keeps_peaks(all, old all)
  claim (not is_small and all[heap].heap.has_cap()) or keeps_count(all, old all, 0)

  with Heaps = edit all { _ = Heaps.force_free(heap, block) }
}

fn write_step(edit all: List<Held>, heap: Int, block: Block, at: Size, bytes: [u8]) {
  proved require books_agree(all) and 0 <= heap < all.size
  claim books_agree(all) and others_keep_limits(all, common, old all)
  claim keeps_peaks(all, old all)
  claim keeps_count(all, old all, 0)

  with Heaps = edit all { _ = Heaps.write(heap, block, at, bytes) }
}

fn restock_step(edit all: List<Held>, heap: Int, class: Class) -> Bool {
  proved require books_agree(all) and 1 <= heap < all.size
  claim books_agree(all)
  claim others_keep_limits(all, heap, old all)
  claim keeps_blocks(all, old all)
  claim keeps_peaks(all, old all)
  claim keeps_count(all, old all, 0)

  with Heaps = edit all { restock(heap, class) }
}

fn surrender_step(edit all: List<Held>, heap: Int) -> Bool {
  proved require books_agree(all) and 1 <= heap < all.size
  claim books_agree(all)
  claim others_keep_limits(all, common, old all)
  claim keeps_blocks(all, old all)
  claim result or all[heap].heap.shelves.keeps_limits()
  claim every number in 1..all.size { number == heap or identical(all[number], (old all)[number]) }
  claim keeps_calls(all, old all)
  claim keeps_peaks(all, old all)
  claim keeps_count(all, old all, 0)

  with Heaps = edit all { surrender_one(heap) }
}

fn cut_back_step(edit all: List<Held>, heap: Int, class: Class) -> Bool {
  proved require books_agree(all) and 1 <= heap < all.size
  claim books_agree(all)
  claim others_keep_limits(all, common, old all)
  claim keeps_blocks(all, old all)
  claim keeps_peaks(all, old all)
  claim keeps_count(all, old all, 0)

  with Heaps = edit all { cut_back_one(heap, class) }
}

fn count_step(edit all: List<Held>, class: Class) {
  proved require books_agree(all)
  claim books_agree(all) and others_keep_limits(all, common, old all) and keeps_blocks(all, old all)
  claim keeps_count(all, old all, 0)

  with Heaps = edit all { _ = count_use(class) }
}

fn keep_large_step(edit all: List<Held>, heap: Int, take bytes: List<u8>) {
  proved require books_agree(all) and 0 <= heap < all.size
  claim books_agree(all) and others_keep_limits(all, common, old all)
  claim keeps_peaks(all, old all)
  claim keeps_count(all, old all, -bytes.size)

  with Heaps = edit all { _ = Heaps.keep_large(heap, bytes) }
}

fn release_step(edit all: List<Held>, heap: Int) -> Bool {
  proved require books_agree(all) and 0 <= heap < all.size
  claim books_agree(all)
  claim others_keep_limits(all, common, old all)
  claim keeps_blocks(all, old all)
  claim keeps_peaks(all, old all)
  claim keeps_count(all, old all, 0)
  claim if result {
    all[common].heap.ledger.total()
      == old all[common].heap.ledger.total() - all[common].heap.ledger.options.slab_size
  } else {
    all[heap].heap.shelves.empty_in_all() == 0
  }

  with Heaps = edit all { release_one(heap) }
}

fn agree_to_lend_step(edit all: List<Held>, heap: Int, class: Class) -> Bool {
  proved require books_agree(all) and 1 <= heap < all.size
  claim books_agree(all)
  claim others_keep_limits(all, common, old all)
  claim keeps_blocks(all, old all)
  claim keeps_peaks(all, old all)
  claim keeps_count(all, old all, 0)

  with Heaps = edit all { Heaps.agree_to_lend(heap, class) }
}

fn hand_over_step(edit all: List<Held>, heap: Int, class: Class) -> Bool {
  proved require books_agree(all) and 1 <= heap < all.size
  claim books_agree(all)
  claim others_keep_limits(all, heap, old all)
  claim keeps_blocks(all, old all)
  claim keeps_peaks(all, old all)
  claim keeps_count(all, old all, 0)

  with Heaps = edit all { hand_over_one(heap, class) }
}

// Every slab, even an empty one, is unchanged. It has the owner that it had, or went between these
// two heaps.
spec fn only_passed_on(all: [Held], from: Int, to: Int, before: [Held]) -> Bool {
  all.size > 0 and before.size > 0 and every id: SlabId {
    was = before[common].heap.directory.owner_of(id)
    now = all[common].heap.directory.owner_of(id)
    identical(slab_in(all, id), slab_in(before, id)) and (now == was or (was == from and now == to))
  }
}

spec fn keeps_calls(all: [Held], before: [Held]) -> Bool {
  all.size == before.size
    and every number, one in all { one.heap.calls == before[number].heap.calls }
}

fn pass_on_step(edit all: List<Held>, from: Int, to: Int) -> Bool {
  proved require books_agree(all) and 1 <= from < all.size and 1 <= to < all.size and from != to
  claim books_agree(all)
  claim keeps_blocks(all, old all) and only_passed_on(all, from, to, old all)
  claim every number in 1..all.size {
    number == from or number == to or identical(all[number], (old all)[number])
  }

  claim identical(all[common].heap.ledger, old all[common].heap.ledger)
  claim keeps_count(all, old all, 0) and keeps_calls(all, old all)
  claim if result {
    all[from].heap.shelves.usage.held < old all[from].heap.shelves.usage.held
  } else {
    all[from].heap.shelves.is_bare()
  }

  with Heaps = edit all { pass_on_one(from, to) }
}

// The next three change nothing but the ledger's counts for the cap.

spec fn changed_only_cap(all: [Held], before: [Held]) -> Bool {
  all.size == before.size and every number, one in all {
    identical(one.heap, LockedHeap { ..before[number].heap, ledger: one.heap.ledger })
      and one.heap.ledger.accounts == before[number].heap.ledger.accounts
  }
}

fn grant_step(edit all: List<Held>, size: Size) -> Bool {
  proved require books_agree(all)
  claim books_agree(all) and changed_only_cap(all, old all)
  claim keeps_count(all, old all, if result { size } else { 0 })

  with Heaps = edit all { Heaps.add_large(common, size) is not none }
}

fn withdraw_step(edit all: List<Held>, size: Size, most_held_before: Amount) {
  proved require books_agree(all) and all[common].heap.has_cap()
  claim books_agree(all) and changed_only_cap(all, old all)
  claim granted(all) == granted(old all) - size

  with Heaps = edit all { Heaps.withdraw_large(common, size, most_held_before) }
}

fn refuse_step(edit all: List<Held>, size: Size) -> OverCap {
  proved require books_agree(all)
  claim books_agree(all) and changed_only_cap(all, old all) and keeps_count(all, old all, 0)
  claim result.size == size and all[common].heap.ledger.options.cap == result.cap
  claim all[common].heap.ledger.refusals == old all[common].heap.ledger.refusals + 1

  with Heaps = edit all { Heaps.refuse(common, size) }
}

fn free_large_step(edit all: List<Held>, heap: Int, block: Block) {
  proved require books_agree(all) and 0 <= heap < all.size
  proved require not all[heap].heap.is_small(block)
  proved require all[heap].heap.large_for(block) is some(bytes) and bytes.size == block.size
  claim books_agree(all) and others_keep_limits(all, common, old all)
  claim keeps_peaks(all, old all)
  claim keeps_count(all, old all, 0)

  with Heaps = edit all { _ = free_large_under_cap(heap, block) }
}

// No heap has a free block of this size, and there'd be no room even with every empty slab gone.
spec fn has_no_room_for(all: [Held], size: Size) -> Bool {
  first = all.get(common) else return false
  options = first.heap.shelves.options
  held = all.sum(one => one.heap.shelves.usage.held)
  empty = all.sum(one => one.heap.shelves.empty_in_all())
  large = all.sum(one => one.heap.large.total_size) + granted(all)
  wanted = if 8 * size <= options.slab_size { options.slab_size } else { size }
  options.cap is some(cap)
    and (every one in all { not one.heap.has_free_block(size) })
    and held - empty * options.slab_size + large + wanted > cap
}

// `must_refuse` claims to be made of these same calls, which are proved here one at a time.
fn must_refuse_step(edit all: List<Held>, size: Size) -> Bool {
  proved require books_agree(all)
  claim result == has_no_room_for(old all, size) and identical(all, old all)

  proof ledger_counts_every_slab(all)
  needed = with Heaps = edit all { Heaps.slabs_in_the_way(common, size) }
  counts = count_empty_step(edit all)
  proof counts_add_up(all, counts)
  needed > 0 and has_no_way_to_fit(needed, counts, find_groups_step(edit all, size))
}

fn count_empty_step(edit all: List<Held>) -> List<Size> {
  proved require books_agree(all)
  claim identical(all, old all) and result.size == all.size
  claim every heap, count in result { count == all[heap].heap.shelves.empty_in_all() }

  with Heaps = edit all { count_empty_slabs() }
}

fn find_groups_step(edit all: List<Held>, size: Size) -> List<Size?> {
  proved require books_agree(all)
  claim identical(all, old all) and result.size == all.size
  claim every heap, group in result { (group is not none) == all[heap].heap.has_free_block(size) }

  with Heaps = edit all { fullest_groups(size) }
}

// So all the slabs and large blocks really are within the cap, and the most ever held.
internal proof fn everything_is_within_the_cap(all: [Held]) {
  require books_agree(all) and granted(all) >= 0

  spec ledger = all[common].heap.ledger
  claim if ledger.options.cap is some(cap) {
    all.sum(one => one.heap.shelves.usage.held) + all.sum(one => one.heap.large.total_size)
      <= ledger.most_held
      <= cap
  }

  ledger_counts_every_slab(all)
}

// So all the slabs really are within the ledger's bound.
internal proof fn slabs_are_within_the_bound(all: [Held]) {
  require books_agree(all)

  spec ledger = all[common].heap.ledger
  claim all.sum(one => one.heap.shelves.usage.held) <= ledger.bound()

  ledger_counts_every_slab(all)
}

proof fn ledger_counts_every_slab(all: [Held]) {
  require books_agree(all)

  spec ledger = all[common].heap.ledger
  claim all.sum(one => one.heap.shelves.usage.held) == ledger.accounts.sum(account => account.held)

  spec classes = range_list(0, ledger.accounts.size)

  // The heaps add up each class's slabs one way, and the ledger the other.
  prove every one in all {
    one.heap.shelves.usage.held == classes.sum(class => one.heap.shelves.held_in(class))
  } by {
    // A heap's total is the sum over its classes.
    shelves.classes_add_up(one.heap.shelves)
  }

  sum_by_rows_or_columns(
    all,
    classes,
    (one, class) => one.heap.shelves.held_in(class),
    one => one.heap.shelves.usage.held,
    class => ledger.held(class),
  )
}

proof fn counts_add_up(all: [Held], counts: [Size]) {
  require counts.size == all.size
  require every heap, count in counts { count == all[heap].heap.shelves.empty_in_all() }
  claim counts.sum() == all.sum(one => one.heap.shelves.empty_in_all())

  if not all.is_empty() {
    counts_add_up(all[..all.size - 1], counts[..counts.size - 1])
  }
}
