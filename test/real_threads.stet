// Runs the allocator on real threads that race each other, which the simulated tests can't.
import cores
import heaps { Block, Heaps, Options, OverCap }
import random
import ./helpers {
  Marked, Pile, allocate_marked, check_and_free_each, check_limits, check_nothing_is_used,
}

locked port Piles = Pile<Marked<Block>> { put_on, pick_from }

// Each thread has spells of mostly allocating blocks, and of mostly freeing anyone's.
fn pass_blocks_around(threads: Size, steps: Size, options: Options) {
  with Heaps = heaps.new(threads, options),
      Piles = List.filled_by(threads, _ => Pile<Marked<Block>>()) {
    cores.each(threads, thread => {
      var rng = random.new(u64(thread))
      for step in 0..steps {
        is_busy = (step * 10 / steps + thread) % 2 == 0
        pile = rng.below(threads)
        if rng.below(10) < if is_busy { 8 } else { 1 } {
          (size, mark) = (rng.below(140), u8(rng.below(256)))
          Piles.put_on(pile, allocate_marked(thread, size, mark)) catch OverCap(_) {}
        } else if take Piles.pick_from(pile, rng.below(1 << 30)) is some(marked) {
          marked.check_and_free()
        }

        if step % 500 == 0 { check_limits(options) }
      }
    })

    for pile in 0..threads {
      while take Piles.pick_from(pile, 0) is some(marked) { marked.check_and_free() }
    }

    check_nothing_is_used()
  }
}

// Four threads allocate until they're refused, and free nothing.
fn fill_the_cap(size: Size, fitting: Size) {
  options = Options { cap: 64 << 20 }
  with Heaps = heaps.new(4, options) {
    granted = cores.map([0, 1, 2, 3], thread => {
      var count = 0
      loop {
        _ = heaps.allocate(thread, size) catch OverCap(_) { return count }
        count += 1
      }
    })

    check_limits(options)
    if granted.sum() != fitting {
      panic("the cap let {granted.sum()} blocks in, not {fitting}")
    }

    if heaps.report().cap?.refusals != 4 { panic("each thread was refused once") }
  }
}

// Four threads each have one block at a time, under a cap of four slabs. A refusal ends the script.
fn share_four_slabs() {
  options = Options { cap: 262_144 }
  with Heaps = heaps.new(4, options) {
    cores.each(4, thread => {
      var rng = random.new(u64(thread))
      for n in 0..20_000 {
        allocate_marked(thread, rng.between(0, 65_536), u8.wrap(n)).check_and_free()
      }
    })

    check_limits(options)
    check_nothing_is_used()
  }
}

// Each thread keeps up to 100 blocks, and now and then retires any thread to any other.
fn retire_while_working(threads: Size, steps: Size, options: Options) {
  with Heaps = heaps.new(threads, options) {
    cores.each(threads, thread => {
      var rng = random.new(u64(thread)), blocks = List<Marked<Block>>()
      for step in 1..=steps {
        if blocks.is_empty() or (blocks.size < 100 and rng.below(2) == 0) {
          blocks.push(allocate_marked(thread, rng.between(0, 128), u8(rng.below(256))))
        } else {
          blocks.swap_remove(rng.below(blocks.size)).check_and_free()
        }

        if step % 100 == 0 { heaps.retire(rng.below(threads), rng.below(threads)) }
        if step % 500 == 0 { check_limits(options) }
      }

      check_and_free_each(blocks)
    })

    check_nothing_is_used()
  }
}

// Two threads keep naming each other, and a third looks for a moment when each has some slabs.
fn watch_retirements() {
  with Heaps = heaps.new(2, Options { slab_size: 128 }) {
    blocks = List.filled_by(8 * 50, n => allocate_marked(0, 16, u8.wrap(n)))
    cores.each(3, thread => {
      for _ in 0..5000 {
        if thread < 2 {
          heaps.retire(thread, 1 - thread)
        } else if heaps.report().threads.map(heap => heap.held).sorted() != [0, 50 * 128] {
          panic("a report showed a retirement half done")
        }
      }
    })

    check_and_free_each(blocks)
    check_nothing_is_used()
  }
}

fn main() {
  pass_blocks_around(4, 300_000, Options {})
  pass_blocks_around(4, 300_000, Options { slab_size: 1024, allowance: 0 })
  pass_blocks_around(4, 300_000, Options { slab_size: 1024, allowance: 1 << 30, unused_eighths: 1 })

  // Past 128 heaps, some of them share a lock.
  pass_blocks_around(140, 2000, Options { slab_size: 1024, allowance: 2048 })

  fill_the_cap(64, 1_048_576)
  fill_the_cap(1_000_000, 67)
  share_four_slabs()
  for allowance in [0, 1 << 30] {
    pass_blocks_around(4, 100_000, Options { slab_size: 1024, allowance, cap: 100_000 })
  }

  pass_blocks_around(140, 500, Options { slab_size: 1024, allowance: 2048, cap: 100_000 })

  retire_while_working(4, 20_000, Options {})
  retire_while_working(4, 200_000, Options { slab_size: 1024, allowance: 4096 })
  retire_while_working(140, 2000, Options { slab_size: 1024, allowance: 2048 })
  watch_retirements()
}
