// What's done when a block size reaches its bound. ledger.stet has the bound itself.

part of heaps

// A peak only rises by the step that proofs/heaps.stet covers.
claim never uses Heaps.record_use except [count_use]

// Returns the bytes of this class that are in use, which the ledger may record as a peak.
// The caller holds every lock.
fn count_use(class: Class) -> Size {
  // The ledger is told the sum over all the heaps, with each counted once.
  claim before Heaps.record_use(_, recorded, total) {
    recorded == class
      and total == Heaps.used_in_class.calls.sum(call => call.result else 0)
      and last Heaps.thread_count returned threads
      and Heaps.used_in_class.calls.size == threads + 1
  }

  claim before Heaps.used_in_class(heap, counted) {
    heap == Heaps.used_in_class.calls.size and counted == class
  }

  claim Heaps.record_use(common, class, result) called

  var used = 0
  for heap in 0..heap_count(Heaps.thread_count(common)) { used += Heaps.used_in_class(heap, class) }
  Heaps.record_use(common, class, used)
  used
}

// Takes the sparse slabs of this class that threads are sitting on.
// The caller holds every lock.
fn cut_back(class: Class) {
  for thread in 0..Heaps.thread_count(common) {
    while cut_back_one(heap_of(thread), class) {}
  }
}
