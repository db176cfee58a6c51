// The steps by which a slab changes owners. Each moves one, or returns false if it has none to
// move. Their callers hold the locks of both owners, so no other thread ever sees a slab between
// them.

part of heaps

// A slab only moves by these steps, which proofs/heaps.stet covers.
claim never uses Heaps.supply except [restock]
claim never uses Heaps.record_adoption except [restock, pass_on_one]
claim never uses Heaps.adopt except [restock, pass_on_one]
claim never uses Heaps.give_up_excess except [surrender_one]
claim never uses Heaps.give_up_excess_in_class except [cut_back_one]
claim never uses Heaps.give_up_empty except [release_one]
claim never uses Heaps.give_up_fullest except [hand_over_one]
claim never uses Heaps.give_up_next except [pass_on_one]
claim never uses Heaps.accept except [surrender_one, cut_back_one, release_one, hand_over_one]

// Adopting a slab can take a thread over its limits, and this one caller brings it back.
claim never uses restock except [restock_and_allocate]

// Losing its fullest slab can take a thread over its limits, and this one caller brings it back.
claim never uses hand_over_one except [allocate_from_another_thread]

// Passing a slab on can take both threads over their limits, and this one caller brings them back.
claim never uses pass_on_one except [retire]

// Gives a thread the common heap's fullest slab with room, or else a new one.
// The caller holds the locks of `common` and `heap`.
fn restock(heap: Int, class: Class) -> Bool {
  slab = Heaps.supply(common, class) else return false
  Heaps.record_adoption(common, slab.id, u32(heap))
  Heaps.adopt(heap, slab)
  true
}

// Takes a slab from a thread that's over its limits.
// The caller holds the locks of `common` and `heap`.
fn surrender_one(heap: Int) -> Bool {
  Heaps.accept(common, Heaps.give_up_excess(heap) else return false)
  true
}

// Takes a sparse slab from a thread, for a class that's at its bound.
// The caller holds the locks of `common` and `heap`.
fn cut_back_one(heap: Int, class: Class) -> Bool {
  Heaps.accept(common, Heaps.give_up_excess_in_class(heap, class) else return false)
  true
}

// Releases an empty slab, to make room under the cap.
// The caller holds the locks of `common` and `heap`.
fn release_one(heap: Int) -> Bool {
  Heaps.accept(common, Heaps.give_up_empty(heap) else return false)
  true
}

// Takes a thread's fullest slab with room, for another that's drawing on it under the cap.
// The caller holds the locks of `common` and `heap`.
fn hand_over_one(heap: Int, class: Class) -> Bool {
  Heaps.accept(common, Heaps.give_up_fullest(heap, class) else return false)
  true
}

// Passes on a retiring thread's slab. It doesn't go by way of the common heap, which would release
// an empty one.
// The caller holds the locks of `common`, `from` and `to`.
fn pass_on_one(from: Int, to: Int) -> Bool {
  slab = Heaps.give_up_next(from) else return false
  Heaps.record_adoption(common, slab.id, u32(to))
  Heaps.adopt(to, slab)
  true
}
