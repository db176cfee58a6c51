// Runs the allocator on real threads and at full size, which the simulated tests can't.
import cores
import heaps { Block, Heaps, Options, OverCap }
import random
import tasks
import ./helpers { Marked, Pile, allocate_marked, check_and_free_each, check_limits }

locked port Piles = Pile<Marked<Block>> { put_on, pick_from }

fn check_nothing_is_used() {
  report = heaps.report()
  if report.used() != 0 or report.common.held != 0 { panic("a free was lost") }
}

// Each thread has spells of mostly allocating blocks, and of mostly freeing anyone's.
fn pass_blocks_around(threads: Size, steps: Size, options: Options) {
  with Heaps = heaps.new(threads, options),
      Piles = List.filled_by(threads, _ => Pile<Marked<Block>>()) {
    cores.each(threads, thread => {
      var rng = random.new(u64(thread))
      for step in 0..steps {
        is_busy = (step * 10 / steps + thread) % 2 == 0
        pile = rng.below(threads)
        if rng.below(10) < if is_busy { 8 } else { 1 } {
          Piles.put_on(
            pile,
            allocate_marked(thread, rng.below(140), u8(rng.below(256))),
          ) catch OverCap(_) {}
        } else if take Piles.pick_from(pile, rng.below(1 << 30)) is some(marked) {
          marked.check_and_free()
        }

        if step % 500 == 0 { check_limits(options) }
      }
    })

    for pile in 0..threads {
      while take Piles.pick_from(pile, 0) is some(marked) { marked.check_and_free() }
    }

    check_nothing_is_used()
  }
}

// The largest slab, with its largest block, and the smallest block that it can't take.
fn use_largest_slabs() {
  options = Options { slab_size: 1 << 30 }
  with Heaps = heaps.new(1, options) {
    blocks = List.filled_by(2, n => allocate_marked(0, (1 << 27) + n, u8(1 + n)))
    check_limits(options)
    check_and_free_each(blocks)
    check_nothing_is_used()
  }
}

// A block's handle can only name the first 65,535 threads' heaps, and has to ask for the others.
fn use_last_of_many_heaps() {
  options = Options { slab_size: 128, allowance: 0 }
  with Heaps = heaps.new(66_000, options) {
    blocks = List.filled_by(300, n => allocate_marked(65_533 + n % 4, n % 20, u8.wrap(n)))
    check_limits(options)
    if heaps.report().large != 15 * (17 + 18 + 19) { panic("a large block wasn't counted") }
    check_and_free_each(blocks)
    check_nothing_is_used()
  }
}

// Gives each block of 16 bytes its own number, so that any two which shared bytes would show it.
fn number_many_blocks(count: Size, options: Options) {
  with Heaps = heaps.new(1, options) {
    var blocks = List.filled_by(count, _ => heaps.allocate(0, 16))
    for n, edit block in blocks { block.write(8, u64(n).le_bytes()) }
    for n, block in take blocks {
      if block.contents().le64(8) != u64(n) { panic("two blocks shared their bytes") }
      block.free()
    }

    check_nothing_is_used()
  }
}

// An isolated call has its own memory, so the runtime copies each slab that it moves. This takes
// some 20 ms, and would take many minutes if each allocation moved the slab that it fills.
fn fill_large_slab_in_isolated_call() {
  with Heaps = heaps.new(1, Options { slab_size: 1 << 26 }) {
    tasks.isolated(limits: tasks.Limits { cpu: :total(10s) }, () => {
      blocks = List.filled_by(100_000, n => allocate_marked(0, 256, u8.wrap(n)))
      check_and_free_each(blocks)
    })

    check_nothing_is_used()
  }
}

// Four threads allocate until they're refused, and free nothing.
fn fill_the_cap(size: Size, fitting: Size) {
  options = Options { cap: 64 << 20 }
  with Heaps = heaps.new(4, options) {
    granted = cores.map([0, 1, 2, 3], thread => {
      var count = 0
      loop {
        _ = heaps.allocate(thread, size) catch OverCap(_) { return count }
        count += 1
      }
    })

    check_limits(options)
    if granted.sum() != fitting {
      panic("the cap let {granted.sum()} blocks in, not {fitting}")
    }

    if heaps.report().cap?.refusals != 4 { panic("each thread was refused once") }
  }
}

// Four threads each have one block at a time, under a cap of four slabs. A refusal ends the script.
fn share_four_slabs() {
  options = Options { cap: 262_144 }
  with Heaps = heaps.new(4, options) {
    cores.each(4, thread => {
      var rng = random.new(u64(thread))
      for n in 0..20_000 {
        allocate_marked(thread, rng.between(0, 65_536), u8.wrap(n)).check_and_free()
      }
    })

    check_limits(options)
    check_nothing_is_used()
  }
}

// The cap has room for one slab, which one job fills from two threads in turn. This takes some
// milliseconds, and would take many seconds if each allocation moved the slab.
fn fill_the_last_slab_in_turns() {
  options = Options { slab_size: 4 << 20, allowance: 64 << 20, cap: 4 << 20 }
  with Heaps = heaps.new(2, options), Piles = List.filled_by(1, _ => Pile<Marked<Block>>()) {
    tasks.isolated(limits: tasks.Limits { cpu: :total(500ms) }, () => {
      for n in 0..16_384 { Piles.put_on(0, allocate_marked(n % 2, 256, u8.wrap(n))) }
    })

    check_cap_is_just_full(4_194_304)
    was_refused = (heaps.allocate(0, 256).size == 0) catch OverCap(_) { true }
    if not was_refused { panic("a full cap let a block in") }
    while take Piles.pick_from(0, 0) is some(marked) { marked.check_and_free() }
  }
}

// The same, for two jobs at once that each have work of their own.
fn fill_the_last_slab_at_once() {
  with Heaps = heaps.new(2, Options { slab_size: 32 << 20, allowance: 256 << 20, cap: 512 << 20 }) {
    _ = heaps.allocate(0, 480 << 20)
    cores.each(2, thread => tasks.isolated(limits: tasks.Limits { cpu: :total(5s) }, () => {
      for n in 0..65_536 {
        _ = allocate_marked(thread, 256, u8.wrap(n))
        start = Clock.monotonic()
        while Clock.monotonic() - start < 10us {}
      }
    }))

    check_cap_is_just_full(536_870_912)
  }
}

fn check_cap_is_just_full(cap: Size) {
  report = heaps.report()
  if (report.held(), report.used()) != (cap, cap) { panic("the cap isn't full") }
  if report.cap?.refusals != 0 { panic("a block that fitted was refused") }
}

// One heap's empty slabs go one at a time to another size, and then the rest go to one large block.
// This takes well under a second, and would take many minutes if each choice counted them.
fn release_many_empty_slabs() {
  slabs = 400_000
  options = Options { slab_size: 256, allowance: 256 * slabs, cap: 256 * slabs }
  with Heaps = heaps.new(2, options) {
    tasks.isolated(limits: tasks.Limits { cpu: :total(20s) }, () => {
      for block in take List.filled_by(8 * slabs, _ => heaps.allocate(0, 32)) { block.free() }
      for block in take List.filled_by(8 * slabs, _ => heaps.allocate(1, 16)) { block.free() }
      heaps.allocate(0, 256 * slabs).free()
    })

    if heaps.report().held() != 0 { panic("an empty slab outlasted a block of the cap's size") }
  }
}

// Each thread keeps up to 100 blocks, and now and then retires any thread to any other.
fn retire_while_working(threads: Size, steps: Size, options: Options) {
  with Heaps = heaps.new(threads, options) {
    cores.each(threads, thread => {
      var rng = random.new(u64(thread)), blocks = List<Marked<Block>>()
      for step in 1..=steps {
        if blocks.is_empty() or (blocks.size < 100 and rng.below(2) == 0) {
          blocks.push(allocate_marked(thread, rng.between(0, 128), u8(rng.below(256))))
        } else {
          blocks.swap_remove(rng.below(blocks.size)).check_and_free()
        }

        if step % 100 == 0 { heaps.retire(rng.below(threads), rng.below(threads)) }
        if step % 500 == 0 { check_limits(options) }
      }

      check_and_free_each(blocks)
    })

    check_nothing_is_used()
  }
}

// Two threads keep naming each other, and a third looks for a moment when each has some slabs.
fn watch_retirements() {
  with Heaps = heaps.new(2, Options { slab_size: 128 }) {
    blocks = List.filled_by(8 * 50, n => allocate_marked(0, 16, u8.wrap(n)))
    cores.each(3, thread => {
      for _ in 0..5000 {
        if thread < 2 {
          heaps.retire(thread, 1 - thread)
        } else if heaps.report().threads.map(heap => heap.held).sorted() != [0, 50 * 128] {
          panic("a report showed a retirement half done")
        }
      }
    })

    check_and_free_each(blocks)
    check_nothing_is_used()
  }
}

// Many slabs go through heaps that no handle can name. This takes well under a second, and would
// take many minutes if each move searched the slabs.
fn retire_many_slabs() {
  slabs = 400_000
  with Heaps = heaps.new(66_000, Options { slab_size: 128 }) {
    blocks = List.filled_by(8 * slabs, n => allocate_marked(0, 16, u8.wrap(n)))
    tasks.isolated(limits: tasks.Limits { cpu: :total(20s) }, () => {
      heaps.retire(0, 65_998)
      heaps.retire(65_998, 65_999)
    })

    if heaps.report().threads[65_999].held != 128 * slabs { panic("a slab wasn't passed on") }
    check_and_free_each(blocks)
    check_nothing_is_used()
  }
}

fn main() {
  pass_blocks_around(4, 300_000, Options {})
  pass_blocks_around(4, 300_000, Options { slab_size: 1024, allowance: 0 })
  pass_blocks_around(4, 300_000, Options { slab_size: 1024, allowance: 1 << 30, unused_eighths: 1 })

  // Past 128 heaps, some of them share a lock.
  pass_blocks_around(140, 2000, Options { slab_size: 1024, allowance: 2048 })
  use_largest_slabs()
  fill_large_slab_in_isolated_call()
  use_last_of_many_heaps()

  // Neither a slab's id nor a block's number in its slab fits in 16 bits here.
  number_many_blocks(8 * 140_000, Options { slab_size: 128 })
  number_many_blocks(1_100_000, Options { slab_size: 1 << 24 })

  fill_the_cap(64, 1_048_576)
  fill_the_cap(1_000_000, 67)
  share_four_slabs()
  fill_the_last_slab_in_turns()
  fill_the_last_slab_at_once()
  release_many_empty_slabs()
  for allowance in [0, 1 << 30] {
    pass_blocks_around(4, 100_000, Options { slab_size: 1024, allowance, cap: 100_000 })
  }

  pass_blocks_around(140, 500, Options { slab_size: 1024, allowance: 2048, cap: 100_000 })

  retire_while_working(4, 20_000, Options {})
  retire_while_working(4, 200_000, Options { slab_size: 1024, allowance: 4096 })
  retire_while_working(140, 2000, Options { slab_size: 1024, allowance: 2048 })
  watch_retirements()
  retire_many_slabs()
}
