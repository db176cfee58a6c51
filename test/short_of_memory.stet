// Frees blocks in isolated jobs while the process is near its memory limit, where the runtime turns
// some edits of shared state away. It logs each job that it stops.
import heaps { AutoBlock, Block, Heaps, Options }
import random
import runtime
import tasks
import ./helpers { Pile, check_limits }

const megabyte = 1 << 20

locked port Blocks = Pile<Block> { put, pick }
locked port AutoBlocks = Pile<AutoBlock> { put, pick }

// Has each job store one block until a job is stopped, and returns how many were stored.
fn rush(thread_and_size: fn() -> (Size, Size)) -> Size {
  var stored = 0
  loop {
    (thread, size) = thread_and_size()
    tasks.isolated(() => Blocks.put(heaps.allocate(thread, size))) catch tasks.StopReport(_) {
      return stored
    }

    stored += 1
  }
}

fn recover_from_a_rush(size: Size) {
  var rng = random.new(1)
  with Heaps = heaps.new(1), Blocks = Pile<Block>() {
    stored = rush(() => (0, size))
    for left in reverse 1..=stored {
      at = rng.below(left)
      tasks.isolated(() => Blocks.pick(at).free()) catch _ { panic("a free was stopped") }
    }

    // The job that was turned away may have had its block.
    if heaps.report().used() > size { panic("a free was lost") }
    if 10 * rush(() => (0, size)) < 9 * stored { panic("a second rush had less room") }
  }
}

// Takes memory until this many thousandths of the limit are in use. The limit isn't enforced on
// main.
fn fill_memory(edit ballast: List<List<u8>>, thousandths: Int) {
  limit = runtime.read(:memory_limit) else panic("main sets a limit")
  while (runtime.read(:memory_long_lived) else panic("it's known")) < limit * thousandths / 1000 {
    ballast.push(List.filled(32 * 1024, 1))
  }
}

// The runtime lets this through for as long as it would a free, so that it's the free that's
// tested.
fn pick_at_any_level(at: Size) -> Block {
  as_cleanup(() => atomic Blocks { Blocks.pick(at) })
}

// Whatever the options and the sizes, every free takes effect, though the rest of the program takes
// up all the memory that it gives back. Below 15/16 of the limit, its job finishes too.
fn free_while_short(seed: u64, thousandths: Int) {
  var rng = random.new(seed), ballast = List<List<u8>>()
  (threads, slab_size) = (rng.between(1, 3), 128 << rng.below(12))
  options = Options {
    slab_size,
    allowance: rng.below(3) * rng.below(20) * slab_size,
    unused_eighths: rng.between(1, 7),
    cap: if rng.below(2) == 0 { none } else { some(1 << 40) },
  }

  (largest, is_in_order) = (max(slab_size >> rng.between(2, 4), 16), rng.below(3) == 0)
  with Heaps = heaps.new(threads, options), Blocks = Pile<Block>() {
    fill_memory(edit ballast, 800)
    stored = rush(() => (rng.below(threads), rng.between(0, largest)))
    if rng.below(2) == 0 { heaps.retire(0, threads - 1) }
    calls_before = count_calls()
    for left in reverse 1..=stored {
      fill_memory(edit ballast, thousandths)
      at = if is_in_order { left - 1 } else { rng.below(left) }
      tasks.isolated(() => pick_at_any_level(at).free()) catch _ {
        if 16 * thousandths < 15 * 1000 { panic("a free was stopped") }
      }

      if left % 500 == 0 { check_limits(options) }
    }

    if count_calls() != calls_before + stored { panic("a free wasn't done exactly once") }
    if heaps.report().used() > largest { panic("a free was lost") }
  }
}

// The job that's turned away keeps nothing, and nor does one that panics while memory is short.
fn stop_while_short(slab_size: heaps.SlabSize, thousandths: Int) {
  var rng = random.new(1), ballast = List<List<u8>>(), stored = 0
  with Heaps = heaps.new(1, Options { slab_size, allowance: 0 }), AutoBlocks = Pile<AutoBlock>() {
    fill_memory(edit ballast, 800)
    loop {
      size = rng.between(0, slab_size / 4)
      tasks.isolated(() => AutoBlocks.put(heaps.allocate_auto(0, size))) catch tasks.StopReport(_) {
        break
      }

      stored += 1
    }

    for left in reverse 1..=stored {
      fill_memory(edit ballast, thousandths)
      at = rng.below(left)
      tasks.isolated(() => {
        _block = as_cleanup(() => atomic AutoBlocks { AutoBlocks.pick(at) })
        panic("the job went wrong")
      }) catch _ {}
    }

    if heaps.report().used() != 0 { panic("a stopped job kept a block") }
  }
}

fn count_calls() -> Int {
  calls = heaps.report().calls
  calls.one_lock + calls.more_locks
}

// The limit can only be lowered.
fn main() {
  for limit in [512, 128] {
    tasks.set_process_memory_limit(limit * megabyte)
    for size in [1024, 256, 4096] { recover_from_a_rush(size) }
  }

  // There's a level between each two at which the runtime gets stricter (`stet doc serving.Split`).
  tasks.set_process_memory_limit(64 * megabyte)
  for slab_size in [128, 32_768] {
    for thousandths in [860, 970, 1010] { stop_while_short(slab_size, thousandths) }
  }

  for seed in 0..60 {
    free_while_short(u64(seed), [860, 890, 920, 970, 1010][seed % 5])
  }
}
