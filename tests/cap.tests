// What a cap grants and refuses, and how it makes room, as a user sees it.
import heaps { Block, BlockSizeUsage, CapReport, Heaps, NoSuchThread, Options, OverCap, Usage }

const absurd = 1 << 40

// A block of over 128 bytes is large.
fn capped_at(cap: Int) -> Options { Options { slab_size: 1024, cap } }

fn allocate_many(thread: Size, size: Size, count: Size) -> List<Block> {
  List.filled_by(count, _ => heaps.allocate(thread, size))
}

test "slabs and large blocks fill the cap to the byte" with Heaps = heaps.new(1, capped_at(3071)) {
  var blocks = allocate_many(0, 128, 16)
  expect heaps.allocate(0, 128) fails OverCap { size: 128, cap: 3071 }
  full = heaps.report()
  expect full.held() == 2048 and full.used() == 2048 and full.cap?.refusals == 1
  expect full.calls.one_lock + full.calls.more_locks == 16

  blocks.remove(0).free()
  expect heaps.allocate(0, 112) fails OverCap { size: 112, cap: 3071 }
  _ = heaps.allocate(0, 113)
  expect heaps.allocate(0, 1024) fails OverCap { size: 1024, cap: 3071 }
  _ = heaps.allocate(0, 1023)
  expect heaps.report().held() == 3071
  expect heaps.report().cap == CapReport { size: 3071, refusals: 3, most_held: 3071 }
}

test "a cap of 0 refuses even a block of no bytes" with Heaps = heaps.new(1, capped_at(0)) {
  expect heaps.allocate(0, 0) fails OverCap { size: 0, cap: 0 }
}

test "a cap that's smaller than a slab only has room for large blocks" {
  with Heaps = heaps.new(1, capped_at(1000)) {
    expect heaps.allocate(0, 16) fails OverCap { size: 16, cap: 1000 }
    expect heaps.allocate(0, absurd) fails OverCap { size: absurd, cap: 1000 }
    expect heaps.allocate(9, absurd) fails NoSuchThread { thread: 9 }
    block = heaps.allocate(0, 1000)
    expect heaps.allocate(0, 129) fails OverCap { size: 129, cap: 1000 }
    block.free()

    report = heaps.report()
    expect report.held() == 0 and report.block_sizes.is_empty()
    expect report.cap == CapReport { size: 1000, refusals: 3, most_held: 1000 }
  }
}

test "a refusal gives the size and the cap" {
  expect "{OverCap { size: 4096, cap: 1000 }}" == "no room for 4,096 bytes under the cap of 1,000"
}
