// Runs long or heavy work under a limit on the memory that the runtime really hands out, so that
// nothing here takes the allocator's word for what it holds.
import heaps { Heaps, Options }
import tasks

const megabyte = 1 << 20

fn within(megabytes: Size, name: Str, work: concurrent fn() fails heaps.NoSuchThread) {
  tasks.isolated(limits: tasks.Limits { memory: megabytes * megabyte }, work) catch why {
    panic("{name} didn't finish within {megabytes} MiB: {why}")
  }
}

// Each of 32 threads in turn has a job of 16 MiB, which would come to 512 MiB if they kept them.
fn take_turns(block_size: Size, slab_size: heaps.SlabSize = 64 * 1024) {
  with Heaps = heaps.new(32, Options { slab_size, allowance: 0 }) {
    for thread in 0..32 {
      job = List.filled_by(16 * megabyte / block_size, _ => heaps.allocate(thread, block_size))
      for block in take job { block.free() }
    }
  }
}

// Each round makes a slab and a large block, moves the slab between heaps, and lets both go. One
// byte that was left behind each time would be over the limit.
fn turn_over() {
  with Heaps = heaps.new(2, Options { slab_size: 128, allowance: 0 }) {
    for _ in 0..2 * megabyte {
      blocks = [heaps.allocate(0, 16), heaps.allocate(1, 16), heaps.allocate(0, 17)]
      for block in take blocks { block.free() }
    }
  }
}

fn main() {
  within(20, "taking turns with small blocks", () => take_turns(4096))
  within(20, "taking turns with large blocks", () => take_turns(megabyte))
  within(20, "taking turns with many slabs", () => take_turns(512, slab_size: 4096))
  within(20, "taking turns with many large blocks", () => take_turns(1024, slab_size: 4096))
  within(2, "a long turnover", turn_over)
}
