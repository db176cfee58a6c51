// Frees blocks in isolated jobs while the process is near its memory limit, where the runtime turns
// some edits of shared state away. It logs each job that it stops.
import heaps { Block, Heaps }
import random
import tasks

const megabyte = 1 << 20

type BlockPile { blocks: List<Block> = [] }

fn BlockPile.put(edit self, take block: Block) { @blocks.push(block) }

fn BlockPile.pick(edit self, at: Size) -> Block { @blocks.swap_remove(at) }

locked port Pile = BlockPile { put, pick }

// Has each job store one block until a job is stopped, and returns how many were stored.
fn rush(size: Size) -> Size {
  var stored = 0
  loop {
    tasks.isolated(() => Pile.put(heaps.allocate(0, size))) catch tasks.StopReport(_) {
      return stored
    }

    stored += 1
  }
}

fn recover_from_a_rush(size: Size) {
  var rng = random.new(1)
  with Heaps = heaps.new(1), Pile = BlockPile {} {
    stored = rush(size)
    for left in reverse 1..=stored {
      at = rng.below(left)
      tasks.isolated(() => Pile.pick(at).free()) catch _ { panic("a free was stopped") }
    }

    // The job that was turned away may have had its block.
    if heaps.report().used() > size { panic("a free was lost") }
    if 10 * rush(size) < 9 * stored { panic("a second rush had less room") }
  }
}

// The limit can only be lowered.
fn main() {
  for limit in [512, 128] {
    tasks.set_process_memory_limit(limit * megabyte)
    for size in [1024, 256, 4096] { recover_from_a_rush(size) }
  }
}
