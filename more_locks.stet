// What a small block's allocation or free does when one heap's lock isn't enough. Each keeps its
// locks until its thread is within its limits again, so no other thread ever sees it over them.

part of heaps

// Allocates a small block that the thread's own slabs had no room for.
// The caller holds no lock.
fn allocate_with_more_locks(heap: Int, size: Size) -> Block {
  found = atomic Heaps[common, heap] { restock_and_allocate(heap, size) }
  if take found is some(block) { return block }

  class = size_class.of(size)
  atomic Heaps {
    if must_refuse(size) { fail Heaps.refuse(common, size) }

    // If the class is at its bound, either its use has grown, or other threads are sitting on its
    // slabs.
    if Heaps.bound_is_in_the_way(common, class) { _ = count_use(class) }
    if Heaps.bound_is_in_the_way(common, class) { cut_back(class) }
    if take restock_and_allocate(heap, size) is some(block) { return block }

    // Only the cap is in the way now.
    if not release_empty_slabs(size) { return allocate_from_another_thread(heap, size) }
    restock_and_allocate(heap, size) else panic("see ledger.cutting_back_makes_room")
  }
}

// Returns none if it would take a new slab, and the bound or the cap has no room for one.
// The caller holds the locks of `common` and `heap`.
fn restock_and_allocate(heap: Int, size: Size) -> Block? {
  claim after restock(stocked, _) returned true { surrender_one(stocked) returned false }

  // Another thread may have freed a block since the first try, so this tries again first.
  if take Heaps.take_block(heap, size) is some(block) { return block }

  // Moving a slab may copy it, so one that would come straight back stays in the common heap.
  class = size_class.of(size)
  if Heaps.used_in_fullest(common, class) is some(used)
      and Heaps.would_give_up(heap, class, used + size_class.block_size(class)) {
    return Heaps.take_block(common, size) else panic("that slab has room")
  }

  if not restock(heap, class) { return none }
  block = Heaps.take_block(heap, size) else panic("the new slab has room")
  surrender_excess(heap)
  block
}

// Frees a small block that takes its thread over its limits.
// The caller holds no lock.
fn free_and_surrender(heap: Int, block: Block) -> Reply {
  claim after Heaps.force_free(asked, _) returned _ { surrender_one(asked) returned false }

  atomic Heaps[common, heap] {
    reply = Heaps.force_free(heap, block)
    surrender_excess(heap)
    reply
  }
}

// One slab isn't always enough, as it may be only just over the permitted fraction itself.
// The caller holds the locks of `common` and `heap`.
fn surrender_excess(heap: Int) {
  claim surrender_one(heap) returned false

  while surrender_one(heap) {}
}
