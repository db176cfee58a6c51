// Runs the allocator at its largest sizes, and on work that a slip would make take minutes.
import cores
import heaps { Block, Heaps, Options, OverCap }
import tasks
import ./helpers {
  Marked, Pile, allocate_many, allocate_marked, check_and_free_each, check_limits,
  check_nothing_is_used,
}

locked port Blocks = Pile<Marked<Block>> { put, pick_newest }

// The largest slab, with its largest block, and the smallest block that it can't take.
fn use_largest_slabs() {
  options = Options { slab_size: 1 << 30 }
  with Heaps = heaps.new(1, options) {
    blocks = List.filled_by(2, n => allocate_marked(0, (1 << 27) + n, u8(1 + n)))
    check_limits(options)
    check_and_free_each(blocks)
    check_nothing_is_used()
  }
}

// A block's handle can only name the first 65,535 threads' heaps, and has to ask for the others.
fn use_last_of_many_heaps() {
  options = Options { slab_size: 128, allowance: 0 }
  with Heaps = heaps.new(66_000, options) {
    blocks = List.filled_by(300, n => allocate_marked(65_533 + n % 4, n % 20, u8.wrap(n)))
    check_limits(options)
    if heaps.report().large != 15 * (17 + 18 + 19) { panic("a large block wasn't counted") }
    check_and_free_each(blocks)
    check_nothing_is_used()
  }
}

// Gives each block of 16 bytes its own number, so that any two which shared bytes would show it.
fn number_many_blocks(count: Size, options: Options) {
  with Heaps = heaps.new(1, options) {
    var blocks = allocate_many(0, 16, count)
    for n, edit block in blocks { block.write(8, u64(n).le_bytes()) }
    for n, block in take blocks {
      if block.contents().le64(8) != u64(n) { panic("two blocks shared their bytes") }
      block.free()
    }

    check_nothing_is_used()
  }
}

// An isolated call has its own memory, so the runtime copies each slab that it moves. This takes
// some 20 ms, and would take many minutes if each allocation moved the slab that it fills.
fn fill_large_slab_in_isolated_call() {
  with Heaps = heaps.new(1, Options { slab_size: 1 << 26 }) {
    tasks.isolated(limits: tasks.Limits { cpu: :total(10s) }, () => {
      blocks = List.filled_by(100_000, n => allocate_marked(0, 256, u8.wrap(n)))
      check_and_free_each(blocks)
    })

    check_nothing_is_used()
  }
}

// The cap has room for one slab, which one job fills from two threads in turn. This takes some
// milliseconds, and would take many seconds if each allocation moved the slab.
fn fill_the_last_slab_in_turns() {
  options = Options { slab_size: 4 << 20, allowance: 64 << 20, cap: 4 << 20 }
  with Heaps = heaps.new(2, options), Blocks = Pile<Marked<Block>>() {
    tasks.isolated(limits: tasks.Limits { cpu: :total(500ms) }, () => {
      for n in 0..16_384 { Blocks.put(allocate_marked(n % 2, 256, u8.wrap(n))) }
    })

    check_cap_is_just_full(4_194_304)
    was_refused = (heaps.allocate(0, 256).size == 0) catch OverCap(_) { true }
    if not was_refused { panic("a full cap let a block in") }
    while take Blocks.pick_newest() is some(marked) { marked.check_and_free() }
  }
}

// The same, for two jobs at once that each have work of their own.
fn fill_the_last_slab_at_once() {
  with Heaps = heaps.new(2, Options { slab_size: 32 << 20, allowance: 256 << 20, cap: 512 << 20 }) {
    _ = heaps.allocate(0, 480 << 20)
    cores.each(2, thread => tasks.isolated(limits: tasks.Limits { cpu: :total(5s) }, () => {
      for n in 0..65_536 {
        _ = allocate_marked(thread, 256, u8.wrap(n))
        start = Clock.monotonic()
        while Clock.monotonic() - start < 10us {}
      }
    }))

    check_cap_is_just_full(536_870_912)
  }
}

fn check_cap_is_just_full(cap: Size) {
  report = heaps.report()
  if (report.held(), report.used()) != (cap, cap) { panic("the cap isn't full") }
  if report.cap?.refusals != 0 { panic("a block that fitted was refused") }
}

// One heap's empty slabs go one at a time to another size, and then the rest go to one large block.
// This takes well under a second, and would take many minutes if each choice counted them.
fn release_many_empty_slabs() {
  slabs = 400_000
  options = Options { slab_size: 256, allowance: 256 * slabs, cap: 256 * slabs }
  with Heaps = heaps.new(2, options) {
    tasks.isolated(limits: tasks.Limits { cpu: :total(20s) }, () => {
      for block in take allocate_many(0, 32, 8 * slabs) { block.free() }
      for block in take allocate_many(1, 16, 8 * slabs) { block.free() }
      heaps.allocate(0, 256 * slabs).free()
    })

    if heaps.report().held() != 0 { panic("an empty slab outlasted a block of the cap's size") }
  }
}

// Many slabs go through heaps that no handle can name. This takes well under a second, and would
// take many minutes if each move searched the slabs.
fn retire_many_slabs() {
  slabs = 400_000
  with Heaps = heaps.new(66_000, Options { slab_size: 128 }) {
    blocks = List.filled_by(8 * slabs, n => allocate_marked(0, 16, u8.wrap(n)))
    tasks.isolated(limits: tasks.Limits { cpu: :total(20s) }, () => {
      heaps.retire(0, 65_998)
      heaps.retire(65_998, 65_999)
    })

    if heaps.report().threads[65_999].held != 128 * slabs { panic("a slab wasn't passed on") }
    check_and_free_each(blocks)
    check_nothing_is_used()
  }
}

fn main() {
  use_largest_slabs()
  fill_large_slab_in_isolated_call()
  use_last_of_many_heaps()

  // Neither a slab's id nor a block's number in its slab fits in 16 bits here.
  number_many_blocks(8 * 140_000, Options { slab_size: 128 })
  number_many_blocks(1_100_000, Options { slab_size: 1 << 24 })

  fill_the_last_slab_in_turns()
  fill_the_last_slab_at_once()
  release_many_empty_slabs()
  retire_many_slabs()
}
