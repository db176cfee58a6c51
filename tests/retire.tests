// What a retirement passes on and what it leaves alone, as a user sees it.
import heaps { Heaps, NoSuchThread, Options, OverCap, Usage }
import /test/helpers { allocate_many, check_and_free_each, mark_each }

// A block of over 128 bytes is large.
const small = Options { slab_size: 1024 }

test "a successor takes over full, partly used and empty slabs" with Heaps = heaps.new(2, small) {
  var blocks = allocate_many(0, 128, 10)
  heaps.allocate(0, 16).free()
  blocks.append(allocate_many(1, 64, 3))
  marked = mark_each(blocks)
  before = heaps.report()
  expect before.threads[0] == Usage { held: 3072, used: 1280 }
  expect before.calls.one_lock + before.calls.more_locks == 15

  heaps.retire(0, 1)
  expect heaps.report()
    == heaps.Report { ..before, threads: [Usage {}, Usage { held: 4096, used: 1472 }] }

  check_and_free_each(marked)
  expect heaps.report().used() == 0
}

test "a successor allocates from the fullest slab, whoever's it was" {
  with Heaps = heaps.new(2, Options { ..small, cap: 2048 }) {
    _ = allocate_many(0, 128, 6)
    first_two = allocate_many(1, 128, 2)
    heaps.retire(0, 1)
    _ = allocate_many(1, 128, 2)
    for block in take first_two { block.free() }

    // There's only room for this if the successor's own slab is now empty.
    _ = heaps.allocate(1, 1024)
    report = heaps.report()
    expect report.threads[1] == Usage { held: 1024, used: 1024 } and report.large == 1024
  }
}

test "a large block stays as it is, and the retired number can allocate again" {
  with Heaps = heaps.new(2, small) {
    marked = mark_each([heaps.allocate(0, 129), heaps.allocate(0, 16)])
    heaps.retire(0, 1)
    _ = heaps.allocate(0, 16)
    expect heaps.report().threads == List.filled(2, Usage { held: 1024, used: 16 })
    expect heaps.report().large == 129

    check_and_free_each(marked)
    expect heaps.report().large == 0
  }
}

test "nothing changes for one thread twice, an empty heap or a number with no heap" {
  with Heaps = heaps.new(2, small) {
    _ = heaps.allocate(0, 16)
    before = heaps.report()
    for (thread, successor) in [(0, 0), (1, 0)] {
      heaps.retire(thread, successor)
      expect heaps.report() == before
    }

    huge = 1 << 56
    for (thread, successor, named) in [
      (0, 2, 2),
      (5, 2, 5),
      (7, 7, 7),
      (2, 0, 2),
      (0, huge, huge),
    ] {
      expect heaps.retire(thread, successor) fails NoSuchThread { thread: named }
      expect heaps.report() == before
    }
  }
}

test "slabs are passed on twice under a cap that's full" {
  with Heaps = heaps.new(3, Options { ..small, cap: 2048 }) {
    var wide = allocate_many(0, 128, 8)
    _ = allocate_many(1, 64, 16)
    heaps.retire(0, 1)
    heaps.retire(1, 2)
    expect heaps.report().threads == [Usage {}, Usage {}, Usage { held: 2048, used: 2048 }]
    expect heaps.report().cap?.refusals == 0

    expect heaps.allocate(0, 128) fails OverCap { size: 128, cap: 2048 }
    wide.remove(0).free()
    _ = heaps.allocate(0, 128)
    full = Usage { held: 1024, used: 1024 }
    expect heaps.report().threads == [full, Usage {}, full]
  }
}

test "a borrowed block goes with its slab's owner, and not with the thread that borrowed it" {
  with Heaps = heaps.new(3, Options { cap: 65_536 }) {
    _ = heaps.allocate(0, 16)
    var borrowed = heaps.allocate(1, 5)
    borrowed.write(0, "hello")
    both_blocks = Usage { held: 65_536, used: 32 }

    heaps.retire(1, 2)
    expect heaps.report().threads == [both_blocks, Usage {}, Usage {}]
    heaps.retire(0, 2)
    expect heaps.report().threads == [Usage {}, Usage {}, both_blocks]

    expect borrowed.contents() == "hello".bytes
    borrowed.free()
    expect heaps.report().threads[2].used == 16
  }
}

test "a retirement records no peak" with Heaps = heaps.new(2, small) {
  block = heaps.allocate(0, 16)
  heaps.retire(0, 1)
  block.free()
  expect heaps.report().peak_used == 0
}

test "a successor gives up what it can't keep, even a slab of its own" {
  with Heaps = heaps.new(2, Options { ..small, allowance: 2048 }) {
    heaps.allocate(0, 16).free()
    marked = mark_each([heaps.allocate(0, 128), heaps.allocate(1, 32), heaps.allocate(1, 64)])

    // The empty slab is released, and the slab of 32 is surrendered.
    heaps.retire(0, 1)
    report = heaps.report()
    expect report.threads == [Usage {}, Usage { held: 2048, used: 192 }]
    expect report.common == Usage { held: 1024, used: 32 }
    check_and_free_each(marked)
  }
}

test "a successor keeps a sparse slab that the full ones make up for" {
  with Heaps = heaps.new(2, Options { ..small, allowance: 0 }) {
    _ = (allocate_many(0, 128, 24), allocate_many(0, 16, 1))
    expect heaps.report().threads[0] == Usage { held: 4096, used: 3088 }
    heaps.retire(0, 1)
    expect heaps.report().threads == [Usage {}, Usage { held: 4096, used: 3088 }]
  }
}

test "two heaps that are each within their limits can be over them together" {
  with Heaps = heaps.new(2, Options { ..small, allowance: 1024 }) {
    marked = mark_each(List.filled_by(2, thread => heaps.allocate(thread, 16)))
    heaps.retire(0, 1)
    (report, one_block) = (heaps.report(), Usage { held: 1024, used: 16 })
    expect report.threads == [Usage {}, one_block] and report.common == one_block
    check_and_free_each(marked)
  }
}
