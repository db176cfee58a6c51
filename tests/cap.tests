// What a cap grants and refuses, and how it makes room, as a user sees it.
import heaps { Block, BlockSizeUsage, CapReport, Heaps, NoSuchThread, Options, OverCap, Usage }
import random
import /test/helpers { allocate_many }

const absurd = 1 << 40

// A block of over 128 bytes is large.
fn capped_at(cap: Int) -> Options { Options { slab_size: 1024, cap } }

test "slabs and large blocks fill the cap to the byte" with Heaps = heaps.new(1, capped_at(3071)) {
  var blocks = allocate_many(0, 128, 16)
  expect heaps.allocate(0, 128) fails OverCap { size: 128, cap: 3071 }
  full = heaps.report()
  expect full.held() == 2048 and full.used() == 2048 and full.cap?.refusals == 1
  expect full.calls.one_lock + full.calls.more_locks == 16

  blocks.remove(0).free()
  expect heaps.allocate(0, 112) fails OverCap { size: 112, cap: 3071 }
  _ = heaps.allocate(0, 113)
  expect heaps.allocate(0, 1024) fails OverCap { size: 1024, cap: 3071 }
  _ = heaps.allocate(0, 1023)
  expect heaps.report().held() == 3071
  expect heaps.report().cap == CapReport { size: 3071, refusals: 3, most_held: 3071 }
}

test "a cap of 0 refuses even a block of no bytes" with Heaps = heaps.new(1, capped_at(0)) {
  expect heaps.allocate(0, 0) fails OverCap { size: 0, cap: 0 }
}

test "a cap that's smaller than a slab only has room for large blocks" {
  with Heaps = heaps.new(1, capped_at(1000)) {
    expect heaps.allocate(0, 16) fails OverCap { size: 16, cap: 1000 }
    expect heaps.allocate(0, absurd) fails OverCap { size: absurd, cap: 1000 }
    expect heaps.allocate(9, absurd) fails NoSuchThread { thread: 9 }
    block = heaps.allocate(0, 1000)
    expect heaps.allocate(0, 129) fails OverCap { size: 129, cap: 1000 }
    block.free()

    report = heaps.report()
    expect report.held() == 0 and report.block_sizes.is_empty()
    expect report.cap == CapReport { size: 1000, refusals: 3, most_held: 1000 }
  }
}

test "a refusal gives the size and the cap" {
  expect "{OverCap { size: 4096, cap: 1000 }}" == "no room for 4,096 bytes under the cap of 1,000"
}

fn held_by_threads() -> List<Size> { heaps.report().threads.map(heap => heap.held) }

test "empty slabs are released from whoever has the most, and no more than needed" {
  with Heaps = heaps.new(3, capped_at(4096)) {
    for (thread, size) in [(0, 16), (1, 16), (1, 32), (1, 48)] {
      heaps.allocate(thread, size).free()
    }

    _ = heaps.allocate(2, 64)
    expect held_by_threads() == [1024, 2048, 1024]
    expect heaps.allocate(2, 3073) fails OverCap { size: 3073, cap: 4096 }
    expect held_by_threads() == [1024, 2048, 1024]

    _ = heaps.allocate(2, 1025)
    report = heaps.report()
    expect held_by_threads() == [0, 1024, 1024] and report.held() == 3073
    expect report.cap == CapReport { size: 4096, refusals: 1, most_held: 4096 }
    expect report.block_sizes == [
      BlockSizeUsage { block_size: 48, held: 1024, used: 0 },
      BlockSizeUsage { block_size: 64, held: 1024, used: 64 },
    ]
  }
}

test "the most ever held counts a slab that's made just before an empty one is given up" {
  with Heaps = heaps.new(1, Options { ..capped_at(absurd), allowance: 1024 }) {
    for size in [16, 32] { heaps.allocate(0, size).free() }
    expect heaps.report().held() == 1024 and heaps.report().cap?.most_held == 2048
  }
}

test "with no empty slab, a thread adopts another's fullest, live blocks and all" {
  with Heaps = heaps.new(3, capped_at(2048)) {
    var blocks = allocate_many(0, 128, 2)
    blocks.append(allocate_many(1, 128, 6))
    for n, edit block in blocks { block.write(0, [u8(n); 128]) }

    blocks.push(heaps.allocate(2, 128))
    expect heaps.report().threads
      == [Usage { held: 1024, used: 256 }, Usage {}, Usage { held: 1024, used: 896 }]

    blocks.append(allocate_many(2, 128, 7))
    expect heaps.allocate(2, 128) fails OverCap { size: 128, cap: 2048 }
    expect held_by_threads() == [0, 0, 2048]
    for edit block in blocks[8..] { block.write(0, [0xff; 128]) }
    for n, block in blocks[..8] { expect block.contents() == List.filled(128, u8(n)) }

    for block in take blocks { block.free() }
    expect heaps.report().used() == 0
  }
}

test "a thread that loses a slab gives up what it then can't keep" {
  with Heaps = heaps.new(2, Options { ..capped_at(2048), allowance: 0 }) {
    var wide = allocate_many(0, 128, 8), narrow = allocate_many(0, 64, 16)
    wide.remove(0).free()
    for _ in 0..6 { narrow.remove(0).free() }
    expect heaps.report().threads[0] == Usage { held: 2048, used: 1536 }

    _ = heaps.allocate(1, 128)
    expect heaps.report().threads == [Usage {}, Usage { held: 1024, used: 1024 }]
    expect heaps.report().common == Usage { held: 1024, used: 640 }
  }
}

test "of two slabs in one group, the lower thread's is adopted, even if the other has more in it" {
  with Heaps = heaps.new(3, capped_at(2048)) {
    _ = (allocate_many(1, 16, 1), allocate_many(2, 16, 7), heaps.allocate(0, 16))
    expect heaps.report().threads.map(heap => heap.used) == [32, 0, 112]
  }
}

test "an empty slab is released before another thread's is adopted" {
  with Heaps = heaps.new(2, capped_at(2048)) {
    heaps.allocate(0, 32).free()
    _ = (heaps.allocate(0, 16), heaps.allocate(1, 16))
    expect heaps.report().threads == List.filled(2, Usage { held: 1024, used: 16 })
  }
}

test "a slab that two threads draw on stays with its owner" {
  slab_size = each(1 << 13, 1 << 16)
  with Heaps = heaps.new(2, Options { slab_size, cap: slab_size }) {
    for n in 0..slab_size / 256 {
      _ = heaps.allocate(n % 2, 256)
      expect held_by_threads() == [slab_size, 0]
    }

    expect heaps.allocate(each(0, 1), 256) fails OverCap { size: 256, cap: slab_size }
  }
}

test "a thread that draws on a slab alone adopts it, and then takes one lock" {
  with Heaps = heaps.new(2, Options { cap: 2 * 65_536 }) {
    _ = (heaps.allocate(0, 16), heaps.allocate(0, 32))
    for _ in 0..15 {
      // Neither a free nor the owner's use of another size holds it back.
      heaps.allocate(1, 16).free()
      _ = heaps.allocate(0, 32)
      expect held_by_threads() == [2 * 65_536, 0]
    }

    _ = heaps.allocate(1, 16)
    expect held_by_threads() == [65_536, 65_536]
    before = heaps.report().calls
    _ = allocate_many(1, 16, 100)
    expect heaps.report().calls == heaps.Calls { ..before, one_lock: before.one_lock + 100 }
  }
}

test "blocks that different threads borrow all count toward an adoption" {
  with Heaps = heaps.new(3, Options { cap: 65_536 }) {
    _ = (heaps.allocate(0, 16), allocate_many(1, 16, 15))
    expect heaps.report().threads == [Usage { held: 65_536, used: 256 }, Usage {}, Usage {}]

    _ = heaps.allocate(2, 16)
    report = heaps.report()
    expect report.threads == [Usage {}, Usage {}, Usage { held: 65_536, used: 272 }]
    expect report.common == Usage {} and report.calls == heaps.Calls { one_lock: 0, more_locks: 17 }
  }
}

// Four threads take turns to fill their heaps with small blocks, and to thin out everyone's.
fn reports_of_a_run(options: Options) -> List<heaps.Report> {
  var rng = random.new(8), live = List<Block>()
  with Heaps = heaps.new(4, options) {
    List.filled_by(12, turn => {
      for _ in 0..1500 { live.push(heaps.allocate(turn % 4, rng.between(0, 8192))) }
      while live.size > 200 { live.swap_remove(rng.below(live.size)).free() }
      heaps.report()
    })
  }
}

test "a cap that's never reached changes nothing for small blocks" {
  options = Options { allowance: each(0, Options {}.allowance) }
  capped = reports_of_a_run(Options { ..options, cap: each(1 << 30, Int.max_value()) })
  expect capped.map(report => heaps.Report { ..report, cap: none }) == reports_of_a_run(options)
}

test "a cap of the most that a run ever held changes nothing in that run" {
  measured = reports_of_a_run(Options { cap: absurd })
  cap = measured.last()?.cap?.most_held else panic("there's a cap")
  for turn, report in reports_of_a_run(Options { cap }) {
    expect report == heaps.Report { ..measured[turn], cap: report.cap }
  }
}
