// Has the runtime stop jobs at their CPU limits, wherever they happen to be. It logs each stop.
import cores
import heaps { AutoBlock, Heaps, Options }
import random
import tasks

type Marked { block: AutoBlock, mark: u8 }
type BlockPile { blocks: List<Marked> = [] }

fn BlockPile.put(edit self, take marked: Marked) { @blocks.push(marked) }

fn BlockPile.pick(edit self) -> Marked? { @blocks.pop() }

locked port Pile = BlockPile { put, pick }

// Runs a job that never ends by itself.
fn run_out(cpu: Duration, job: concurrent fn() fails heaps.NoSuchThread | heaps.OverCap) {
  tasks.isolated(limits: tasks.Limits { cpu: :total(cpu) }, job) catch tasks.StopReport(stop) {
    if stop.reason is :cpu { return }
  }

  panic("a job ended before its CPU time ran out")
}

// A refusal ends the script.
fn run_out_under_a_cap(size: Size) {
  with Heaps = heaps.new(1, Options { cap: 4 << 20 }) {
    for _ in 0..20 {
      run_out(50ms, () => loop { heaps.allocate_auto(0, size).free() })
      if heaps.report().used() != 0 { panic("a stopped job kept a block") }
    }
  }
}

fn allocate_marked(thread: Size, size: Size, mark: u8) -> Marked {
  var block = heaps.allocate_auto(thread, size)
  block.write(0, [mark; 8])
  Marked { block, mark }
}

fn Marked.check_and_free(take self) {
  var bytes = [u8(0); 8]
  @block.read(0, edit bytes)
  if bytes != [@mark; 8] { panic("a block lost its bytes") }
  (take @block).free()
}

// Spends nearly all of its time in the allocator, so that's where it's stopped.
fn work_forever(thread: Size, largest: Size, seed: u64) {
  var rng = random.new(seed), mine = List<Marked>()
  loop {
    if mine.size < rng.between(1, 20) {
      if take Pile.pick() is some(marked) { mine.push(marked) }
      (size, mark) = (rng.between(8, largest), u8(rng.below(256)))
      mine.push(allocate_marked(thread, size, mark)) catch heaps.OverCap(_) {}
      continue
    }

    marked = mine.swap_remove(rng.below(mine.size))
    match rng.below(4) {
      0 => Pile.put(marked)
      1 => _ = take marked
      else => marked.check_and_free()
    }
  }
}

// Wherever jobs are stopped, no block is kept and none is freed twice. A second free would end the
// process, or else take a block that another job has.
fn run_out_anywhere(seed: u64) {
  var rng = random.new(seed)
  slab_size = 128 << rng.below(16)
  options = Options {
    slab_size,
    allowance: rng.below(2) * 8 * slab_size,
    cap: if rng.below(2) == 0 { none } else { some(rng.between(2, 40) * slab_size) },
  }

  largest = slab_size >> rng.between(1, 3)
  with Heaps = heaps.new(4, options), Pile = BlockPile {} {
    cores.each(4, thread => {
      for job in 0..10 {
        run_out(5ms, () => work_forever(thread, largest, u64(10 * thread + job)))
      }
    })

    while take Pile.pick() is some(marked) { marked.check_and_free() }
    if heaps.report().used() != 0 { panic("a stopped job kept a block") }
  }
}

fn main() {
  for seed in 0..30 { run_out_anywhere(u64(seed)) }
  for size in [1 << 20, 256] { run_out_under_a_cap(size) }
}
