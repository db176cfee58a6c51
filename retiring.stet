// Passing all of one thread's slabs to another.

part of heaps

// Gives the successor all of a thread's slabs, live blocks and all, and leaves that thread's heap
// empty. The successor then gives up whatever is over its limits. Any thread may call this at any
// time. If either number has no heap, it fails with the first such number, and changes nothing.
pub fn retire(thread: Size, successor: Size) fails NoSuchThread uses Heaps {
  // It fails just for a number with no heap, and only moves slabs between two different heaps.
  claim last Heaps.thread_count returned count
    and if max(thread, successor) < count {
      succeeds
    } else {
      fails NoSuchThread { thread: named }
        and named == if thread >= count { thread } else { successor }
    }

  claim before pass_on_one(giver, taker) {
    (giver, taker) == (heap_of(thread), heap_of(successor))
      and giver != taker
      and last Heaps.thread_count returned count
      and max(giver, taker) <= count
  }

  // Every slab is passed on, and only then does the successor give up any, until it's within its
  // limits.
  claim if succeeds and thread != successor {
    last pass_on_one returned false and last surrender_one returned false
  } else {
    pass_on_one never called and surrender_one never called
  }

  claim before surrender_one(heap) {
    heap == heap_of(successor) and last pass_on_one returned false
  }

  claim before pass_on_one(_, _) { surrender_one never called }
  claim never uses Heaps except [Heaps.thread_count, pass_on_one, surrender_one]

  threads = Heaps.thread_count(common)
  if thread >= threads { fail NoSuchThread { thread } }
  if successor >= threads { fail NoSuchThread { thread: successor } }
  if thread == successor { return }

  // The limits are on the whole heap, so nothing is given up until every slab has arrived.
  (from, to) = (heap_of(thread), heap_of(successor))
  atomic Heaps[common, from, to] {
    while pass_on_one(from, to) {}
    surrender_excess(to)
  }
}
