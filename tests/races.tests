// Has several threads act at once. A simulation may switch between them at every lock.
import cores
import heaps { Block, Heaps, Options, OverCap }
import /test/helpers { Marked, Pile, allocate_marked, check_limits, check_limits_in }

// A slab holds eight blocks of 16 bytes. With no allowance, slabs change owners all the time.
const restless = Options { slab_size: 128, allowance: 0 }

locked port Blocks = Pile<Marked<Block>> { put, pick_oldest }

fn put_block(thread: Size, mark: u8) { Blocks.put(allocate_marked(thread, 16, mark)) }

// Returns false if the pile was empty.
fn free_oldest() -> Bool {
  marked = Blocks.pick_oldest() else return false
  marked.check_and_free()
  true
}

fn expect_to_free_all(blocks_left: Int) {
  expect heaps.report().used() == 16 * blocks_left
  for _ in 0..blocks_left { expect free_oldest() }
  expect not free_oldest() and heaps.report().used() == 0 and heaps.report().common.held == 0
}

test "a free reaches its slab while other threads adopt and surrender it" {
  with Heaps = heaps.new(3, restless), Blocks = Pile<Marked<Block>>() {
    // With six blocks, thread 0 owns the slab. One free surrenders it, and one more block adopts
    // it.
    for mark in 0..6 { put_block(0, u8(mark)) }
    _ = simulate(only: [], () => cores.map([0, 1, 2], thread => {
      if thread > 0 { put_block(thread, u8(10 + thread)) }
      expect free_oldest()
      check_limits(restless)
    }))

    expect_to_free_all(5)
  }
}

test "threads that reach the bound together all get their blocks" {
  options = Options { slab_size: 128, allowance: 1 << 20 }
  with Heaps = heaps.new(3, options), Blocks = Pile<Marked<Block>>() {
    // Thread 0 sits on most of the slabs that the bound allows, and the others each need one more.
    for _ in 0..8 * 3 { put_block(0, 0) }
    for _ in 0..8 * 3 { _ = free_oldest() }
    for mark in 0..16 { put_block(1 + mark % 2, u8(mark)) }
    _ = simulate(only: [], () => cores.map([0, 1, 2], thread => {
      for n in 0..9 { put_block(thread, u8(20 + 10 * thread + n)) }
      expect free_oldest()
      check_limits(options)
    }))

    expect_to_free_all(16 + 27 - 3)
  }
}

type Thread = Int where 0 <= it < 3
type Action = allocate | free | look | retire(Thread, Thread)
type Script = List<Action> where it.size <= 12
type Stock = Int where 0 <= it <= 24

test "any mix of calls at once keeps every block and limit" (
  stock: Stock,
  has_allowance: Bool,
  first: Script,
  second: Script,
  third: Script,
) {
  options = Options { slab_size: 128, allowance: if has_allowance { 256 } else { 0 } }
  scripts = [first, second, third]
  with Heaps = heaps.new(3, options), Blocks = Pile<Marked<Block>>() {
    for mark in 0..stock { put_block(mark / 12, u8(mark)) }
    changes = simulate(only: [], () => cores.map([0, 1, 2], thread => {
      var change = 0
      for n, action in scripts[thread] {
        match action {
          :allocate => {
            put_block(thread, u8(100 + 20 * thread + n))
            change += 1
          }
          :free => if free_oldest() { change -= 1 }
          :look => check_limits(options)
          :retire(retiring, successor) => heaps.retire(retiring, successor)
        }
      }

      change
    }))

    check_limits(options)
    expect_to_free_all(stock + changes.sum())
  }
}

// A report takes every lock, so it can look between any two steps of another thread's call. With
// only those two threads, a simulation tries each such moment. The call changes one block of 16
// bytes, and no other may go missing while its slab is between owners.
fn watch(options: Options, change: Int, call: concurrent fn()) {
  before = heaps.report().used()
  _ = simulate(only: [], () => cores.map([false, true], is_watcher => {
    if not is_watcher { return call() }
    report = heaps.report()
    check_limits_in(report, options)
    expect report.used() == before or report.used() == before + change
  }))

  expect heaps.report().used() == before + change
}

test "a free and the surrender that it causes are seen as one" {
  with Heaps = heaps.new(1, restless), Blocks = Pile<Marked<Block>>() {
    for mark in 0..6 { put_block(0, u8(mark)) }
    expect heaps.report().threads[0].held == 128
    watch(restless, -16, () => expect free_oldest())
    expect heaps.report().threads[0].held == 0
    expect_to_free_all(5)
  }
}

test "an adoption and the surrender that it causes are seen as one" {
  with Heaps = heaps.new(1, restless), Blocks = Pile<Marked<Block>>() {
    put_block(0, 1)
    watch(restless, 16, () => put_block(0, 2))
    expect heaps.report().threads[0].held == 0
    expect_to_free_all(2)
  }
}

test "cutting other threads back and taking their slabs are seen as one" {
  options = Options { slab_size: 128, allowance: 1 << 20 }
  with Heaps = heaps.new(2, options), Blocks = Pile<Marked<Block>>() {
    // Thread 0 keeps one block in each of three slabs, and thread 1 takes the rest of the bound.
    blocks = List.filled_by(24, _ => heaps.allocate(0, 16))
    expect heaps.report().bound == 6 * 128
    for n, block in take blocks {
      if n % 8 > 0 { block.free() }
    }

    for mark in 0..24 { put_block(1, u8(mark)) }
    expect heaps.report().threads[0].held == 3 * 128
    watch(options, 16, () => put_block(1, 24))
    expect heaps.report().threads[0].held == 128
  }
}

test "adopting another thread's slab and both surrenders are seen as one" {
  options = Options { ..restless, cap: 256 }
  with Heaps = heaps.new(2, options), Blocks = Pile<Marked<Block>>() {
    // Thread 0 has one slab with five blocks, and can only keep it beside the other, with seven.
    for mark in 0..16 { put_block(0, u8(mark)) }
    for n in 0..16 {
      marked = Blocks.pick_oldest() else panic("there are 16")
      if n < 3 or n == 8 { marked.free() } else { Blocks.put(marked) }
    }

    expect heaps.report().threads.map(heap => heap.held) == [256, 0]
    watch(options, 16, () => put_block(1, 16))
    expect heaps.report().threads.map(heap => heap.held) == [0, 128]
    expect_to_free_all(13)
  }
}

test "releasing empty slabs and granting a large block are seen as one" {
  options = Options { slab_size: 128, cap: 256 }
  with Heaps = heaps.new(2, options) {
    for thread in 0..2 { heaps.allocate(thread, 16).free() }
    _ = simulate(only: [], () => cores.map([false, true], is_watcher => {
      if is_watcher {
        expect heaps.report().held() is 256 | 200
      } else {
        _ = heaps.allocate(0, 200)
      }
    }))

    expect heaps.report().held() == 200
  }
}

test "a free reaches its slab while other threads take it from each other" {
  options = Options { slab_size: 128, cap: 128 }
  with Heaps = heaps.new(3, options), Blocks = Pile<Marked<Block>>() {
    for mark in 0..5 { put_block(0, u8(mark)) }
    _ = simulate(only: [], () => cores.map([0, 1, 2], thread => {
      put_block(thread, u8(10 + thread))
      expect free_oldest()
      check_limits(options)
    }))

    expect_to_free_all(5)
  }
}

test "a free reaches its slab while other threads borrow from it and adopt it" {
  options = Options { slab_size: 8192, cap: 8192 }
  with Heaps = heaps.new(3, options), Blocks = Pile<Marked<Block>>() {
    for mark in 0..5 { put_block(0, u8(mark)) }
    _ = simulate(only: [], () => cores.map([0, 1, 2], thread => {
      for n in 0..2 { put_block(thread, u8(10 + 2 * thread + n)) }
      expect free_oldest()
      check_limits(options)
    }))

    expect_to_free_all(8)
  }
}

// Nothing is freed, so what a report shows after a refusal was the most there was during it.
test "threads that race for the last room get all of it, and no more" {
  (size, fitting) = each((16, 16), (100, 3))
  options = Options { slab_size: 128, allowance: each(0, 1024), cap: 300 }
  with Heaps = heaps.new(3, options) {
    heaps.allocate(0, 16).free()
    granted = simulate(only: [], () => cores.map([0, 1, 2], thread => {
      var count = 0
      loop {
        _ = heaps.allocate(thread, size) catch OverCap(_) { break }
        count += 1
      }

      expect heaps.report().used() == fitting * size
      count
    }))

    check_limits(options)
    expect granted.sum() == fitting and heaps.report().cap?.refusals == 3
  }
}

type SlabOrLess = Int where 0 <= it <= 256
type Sizes = List<SlabOrLess> where it.size <= 4

// Each thread has one block at a time, which pins a slab at most. An eighth of a size is small.
test "threads that the cap has room for are never refused" (
  first: Sizes,
  second: Sizes,
  third: Sizes,
  has_allowance: Bool,
) {
  options = Options { slab_size: 256, allowance: if has_allowance { 1024 } else { 0 }, cap: 768 }
  with Heaps = heaps.new(3, options) {
    _ = simulate(only: [], () => cores.map([0, 1, 2], thread => {
      for drawn in [first, second, third][thread] {
        size = if drawn % 2 == 0 { drawn } else { drawn / 8 }
        marked = allocate_marked(thread, size, u8(thread))
        check_limits(options)
        marked.check_and_free()
      }
    }))

    expect heaps.report().used() == 0
  }
}

test "a retirement and the surrender that it causes are seen as one" {
  options = Options { slab_size: 128, allowance: 128 }
  with Heaps = heaps.new(2, options), Blocks = Pile<Marked<Block>>() {
    // Thread 0 has a full slab and a sparse one. Thread 1 can't keep that beside its own.
    for mark in 0..10 { put_block(mark / 9, u8(mark)) }
    before = heaps.report()
    seen = simulate(only: [], () => cores.map([false, true], is_watcher => {
      if not is_watcher { heaps.retire(0, 1) }
      heaps.report()
    }))

    after = heaps.report()
    expect after.threads.map(heap => heap.held) == [0, 256] and after.common.held == 128
    expect seen.all(report => report == before or report == after)
    expect_to_free_all(10)
  }
}

test "two threads that name each other at once leave one of them with every slab" {
  with Heaps = heaps.new(2, Options { slab_size: 128 }), Blocks = Pile<Marked<Block>>() {
    for mark in 0..20 { put_block(mark % 2, u8(mark)) }
    _ = simulate(only: [], () => cores.map([0, 1], thread => heaps.retire(thread, 1 - thread)))
    expect heaps.report().threads.map(heap => heap.held).sorted() == [0, 4 * 128]
    expect_to_free_all(20)
  }
}

test "blocks are allocated, written, read and freed while their thread retires and comes back" {
  options = Options { slab_size: 128, allowance: each(0, 1024), cap: each(none, some(256)) }
  with Heaps = heaps.new(2, options), Blocks = Pile<Marked<Block>>() {
    for mark in 0..14 { put_block(0, u8(mark)) }
    _ = simulate(only: [], () => cores.map([0, 1, 2], thread => {
      if thread == 2 {
        heaps.retire(0, 1)
        heaps.retire(1, 0)
      } else {
        put_block(thread, u8(20 + thread))
        expect free_oldest()
      }

      check_limits(options)
    }))

    calls = heaps.report().calls
    expect calls.one_lock + calls.more_locks == 14 + 4
    expect_to_free_all(14)
  }
}
