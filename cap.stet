// What a cap adds: counting large blocks, refusing a request, and making room for one. The last two
// hold every heap's lock, so what they see is true at one moment, and nobody else can take the
// room.

part of heaps

// The count of large blocks only changes by the steps that proofs/heaps.stet covers.
claim never uses Heaps.add_large except [grant_large]
claim never uses Heaps.remove_large except [free_large_under_cap]

// The memory is taken with no lock held. So, as without a cap, running out only stops an isolated
// call, and not the process.
// The caller holds no lock.
fn allocate_large_under_cap(heap: Int, size: Size) -> Block {
  grant = grant_large(size) else atomic Heaps {
    if must_refuse(size) { fail Heaps.refuse(common, size) }
    _ = release_empty_slabs(size)
    grant_large(size) else panic("a request that isn't refused has enough empty slabs")
  }

  block = Heaps.keep_large(hint_for(heap), List.filled(size, 0))
  grant.cancel_cleanup()
  block
}

// Room under the cap for a large block that no heap has yet. It's given back if the call is
// stopped.
unique type Grant { size: Size, most_held_before: Amount }
  cleanup Heaps.withdraw_large(common, size, most_held_before)

// Returns none if the cap has no room. It's one step, so the caller needs no lock.
fn grant_large(size: Size) -> Grant? {
  Grant { size, most_held_before: try Heaps.add_large(common, size) }
}

// The caller holds no lock.
fn free_large_under_cap(heap: Int, block: Block) -> Reply {
  atomic Heaps[common, heap] {
    reply = Heaps.force_free(heap, block)
    if reply is :done { Heaps.remove_large(common, block.size) }
    reply
  }
}

// Whether a request of this size has to be refused.
// The caller holds every lock.
fn must_refuse(size: Size) -> Bool {
  claim Heaps.slabs_in_the_way(common, size) called
  claim last Heaps.slabs_in_the_way returned needed
    and if needed == 0 {
      not result
    } else {
      fullest_groups(size) called
        and last count_empty_slabs returned counts
        and last fullest_groups returned groups
        and result == has_no_way_to_fit(needed, counts, groups)
    }

  needed = Heaps.slabs_in_the_way(common, size)
  needed > 0 and has_no_way_to_fit(needed, count_empty_slabs(), fullest_groups(size))
}

fn has_no_way_to_fit(slabs_in_the_way: Size, empty_slabs: [Size], groups: [Size?]) -> Bool {
  slabs_in_the_way > empty_slabs.sum() and groups.all(group => group is none)
}

// Releases just enough empty slabs for a request of this size, or returns false if they run out.
// The caller holds every lock.
fn release_empty_slabs(size: Size) -> Bool {
  var counts = count_empty_slabs()
  for _ in 0..Heaps.slabs_in_the_way(common, size) {
    heap = counts.find_max_by(count => count) else panic("an allocator has heaps")
    if not release_one(heap) { return false }
    counts[heap] -= 1
  }

  true
}

// Allocates from another thread's slab. Moving a slab may copy it, so it stays where it is for as
// long as its owner draws on it too. One that moves goes by way of the common heap, which has no
// other with room for this size, so it's adopted or left there just as any other would be.
// The caller holds every lock.
fn allocate_from_another_thread(heap: Int, size: Size) -> Block {
  claim after hand_over_one(loser, _) returned _ { surrender_one(loser) returned false }

  other =
    find_fullest(fullest_groups(size)) else panic("a request that isn't refused has a free block")
  class = size_class.of(size)
  if Heaps.agree_to_lend(other, class) {
    return Heaps.take_block(other, size) else panic("that slab has room")
  }

  _ = hand_over_one(other, class)
  block = restock_and_allocate(heap, size) else panic("the slab that was handed over has room")
  surrender_excess(other)
  block
}

// Returns the position of the highest group, or the first such position.
fn find_fullest(groups: [Size?]) -> Int? {
  claim if result is some(chosen) {
    groups.get(chosen) is some(some(highest)) and every heap, rival in groups {
      if rival is some(group) { group + Int(heap < chosen) <= highest }
    }
  } else {
    every group in groups { group is none }
  }

  heap = try groups.find_max_by(group => if group is some(rank) { Int(rank) } else { -1 })
  if groups[heap] is none { none } else { heap }
}

// By heap, the fullest group that has room for a block of this size.
// The caller holds every lock.
fn fullest_groups(size: Size) -> List<Size?> {
  List.filled_by(heap_count(Heaps.thread_count(common)), heap => Heaps.fullest_group(heap, size))
}

// By heap. The common heap has none.
// The caller holds every lock.
fn count_empty_slabs() -> List<Size> {
  List.filled_by(heap_count(Heaps.thread_count(common)), heap => Heaps.empty_slab_count(heap))
}
