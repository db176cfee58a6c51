// What's done when a new slab or large block doesn't fit under the cap. The caller of each function
// holds every heap, so what it sees is true at one moment, and nobody else can take the room.

part of heaps

// Whether a request of this size has to be refused.
fn is_full(size: Size) -> Bool {
  needed = Heaps.slabs_in_the_way(common, size)
  needed > 0 and needed > count_empty_slabs().sum()
}

// Releases just enough empty slabs for a request of this size, or returns false if they run out.
fn release_empty_slabs(size: Size) -> Bool {
  var counts = count_empty_slabs()
  for _ in 0..Heaps.slabs_in_the_way(common, size) {
    heap = counts.find_max_by(count => count) else panic("an allocator has heaps")
    if not release_one(heap) { return false }
    counts[heap] -= 1
  }

  true
}

// By heap. The common heap has none.
fn count_empty_slabs() -> List<Size> {
  List.filled_by(Heaps.thread_count(common) + 1, heap => Heaps.empty_slab_count(heap))
}

// Returns false if the heap has no empty slab.
fn release_one(heap: Int) -> Bool {
  Heaps.accept(common, Heaps.give_up_empty(heap) else return false)
  true
}
