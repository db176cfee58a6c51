// Has the runtime stop jobs at their CPU limits, wherever they happen to be. It logs each stop.
import cores
import heaps { AutoBlock, Heaps, Options }
import random
import tasks
import ./helpers { Marked, Pile }

locked port Blocks = Pile<Marked<AutoBlock>> { put, pick_newest }

// Runs a job that never ends by itself.
fn run_out(cpu: Duration, job: concurrent fn() fails heaps.NoSuchThread | heaps.OverCap) {
  tasks.isolated(limits: tasks.Limits { cpu: :total(cpu) }, job) catch tasks.StopReport(stop) {
    if stop.reason is :cpu { return }
  }

  panic("a job ended before its CPU time ran out")
}

// A refusal ends the script.
fn run_out_under_a_cap(size: Size) {
  with Heaps = heaps.new(1, Options { cap: 4 << 20 }) {
    for _ in 0..20 {
      run_out(50ms, () => loop { heaps.allocate_auto(0, size).free() })
      if heaps.report().used() != 0 { panic("a stopped job kept a block") }
    }
  }
}

// Spends nearly all of its time in the allocator, so that's where it's stopped. That's why only the
// start of each block is marked.
fn work_forever(thread: Size, largest: Size, seed: u64) {
  var rng = random.new(seed), mine = List<Marked<AutoBlock>>()
  loop {
    if mine.size < rng.between(1, 20) {
      if take Blocks.pick_newest() is some(marked) { mine.push(marked) }
      (size, mark) = (rng.between(8, largest), u8(rng.below(256)))
      block = heaps.allocate_auto(thread, size) catch heaps.OverCap(_) { continue }
      mine.push(Marked.new(block, mark, length: 8))
      continue
    }

    marked = mine.swap_remove(rng.below(mine.size))
    match rng.below(4) {
      0 => Blocks.put(marked)
      1 => _ = take marked
      else => marked.check_and_free()
    }
  }
}

// Wherever jobs are stopped, no block is kept and none is freed twice. A second free would end the
// process, or else take a block that another job has.
fn run_out_anywhere(seed: u64) {
  var rng = random.new(seed)
  slab_size = 128 << rng.below(16)
  options = Options {
    slab_size,
    allowance: rng.below(2) * 8 * slab_size,
    cap: if rng.below(2) == 0 { none } else { some(rng.between(2, 40) * slab_size) },
  }

  largest = slab_size >> rng.between(1, 3)
  with Heaps = heaps.new(4, options), Blocks = Pile<Marked<AutoBlock>>() {
    cores.each(4, thread => {
      for job in 0..10 {
        run_out(5ms, () => work_forever(thread, largest, u64(10 * thread + job)))
      }
    })

    while take Blocks.pick_newest() is some(marked) { marked.check_and_free() }
    if heaps.report().used() != 0 { panic("a stopped job kept a block") }
  }
}

fn main() {
  for seed in 0..30 { run_out_anywhere(u64(seed)) }
  for size in [1 << 20, 256] { run_out_under_a_cap(size) }
}
