// Passing all of one thread's slabs to another.

part of heaps

// Gives the successor all of a thread's slabs, live blocks and all, and leaves that thread's heap
// empty. The successor then gives up whatever is over its limits. Any thread may call this at any
// time. If either number has no heap, it fails with the first such number, and changes nothing.
pub fn retire(thread: Size, successor: Size) fails NoSuchThread uses Heaps {
  threads = Heaps.thread_count(common)
  if thread >= threads { fail NoSuchThread { thread } }
  if successor >= threads { fail NoSuchThread { thread: successor } }
  if thread == successor { return }

  // The limits are on the whole heap, so nothing is given up until every slab has arrived.
  (from, to) = (thread + 1, successor + 1)
  atomic Heaps[common, from, to] {
    while pass_on_one(from, to) {}
    surrender_excess(to)
  }
}

// Returns false if there was no slab left. The slab doesn't go by way of the common heap, which
// would release an empty one.
fn pass_on_one(from: Int, to: Int) -> Bool {
  slab = Heaps.give_up_next(from) else return false
  Heaps.record_adoption(common, slab.id, u32(to))
  Heaps.adopt(to, slab)
  true
}
