// Runs long or heavy work under a limit on the memory that the runtime really hands out, so that
// nothing here takes the allocator's word for what it holds.
import heaps { Block, Heaps, Options }
import random
import runtime
import tasks

const megabyte = 1 << 20
const rush_size = 100_000

fn within(
  megabytes: Size,
  name: Str,
  work: concurrent fn() fails heaps.NoSuchThread | heaps.OverCap,
) {
  tasks.isolated(limits: tasks.Limits { memory: megabytes * megabyte }, work) catch why {
    panic("{name} didn't finish within {megabytes} MiB: {why}")
  }
}

// Each of 32 threads in turn has a job of 16 MiB, which would come to 512 MiB if they kept them.
fn take_turns(block_size: Size, slab_size: heaps.SlabSize = 64 * 1024) {
  with Heaps = heaps.new(32, Options { slab_size, allowance: 0 }) {
    for thread in 0..32 {
      job = List.filled_by(16 * megabyte / block_size, _ => heaps.allocate(thread, block_size))
      for block in take job { block.free() }
    }
  }
}

// Each round makes a slab and a large block, moves the slab between heaps, and lets both go. One
// byte that was left behind each time would be over the limit.
fn turn_over() {
  with Heaps = heaps.new(2, Options { slab_size: 128, allowance: 0 }) {
    for _ in 0..2 * megabyte {
      blocks = [heaps.allocate(0, 16), heaps.allocate(1, 16), heaps.allocate(0, 17)]
      for block in take blocks { block.free() }
    }
  }
}

fn memory_left() -> Int {
  runtime.read(:memory_left) else panic("`within` sets a limit")
}

// Returns the memory that the report leaves out, once the first few of 16 threads have each had a
// rush, and freed all but a few blocks of it.
fn left_out_after(rushes: Size, options: Options, largest: Size, seed: u64) -> Int {
  var rng = random.new(seed), kept = List<Block>()
  with Heaps = heaps.new(16, options) {
    before = memory_left()
    for thread in 0..rushes {
      var rush = List.filled_by(rush_size, _ => heaps.allocate(thread, rng.between(0, largest)))
      kept.push(rush.swap_remove(rush.size - 1))
      if rng.below(2) == 0 { rng.shuffle(edit rush) }
      for _ in 0..rng.below(4) { kept.push(rush.swap_remove(rng.below(rush.size))) }
      for block in take rush { block.free() }
    }

    left_out = before - memory_left() - heaps.report().held()
    for block in take kept { block.free() }
    left_out
  }
}

// Whatever the options and the sizes, a thread whose rush is over keeps next to nothing for it.
fn forget_rushes(seed: u64) {
  var rng = random.new(seed)
  slab_size = 128 << rng.below(7)
  options = Options {
    slab_size,
    allowance: rng.below(8) * slab_size,
    unused_eighths: rng.between(1, 7),
  }

  largest = slab_size >> rng.between(1, 3)
  each_keeps =
    (left_out_after(16, options, largest, seed) - left_out_after(1, options, largest, seed)) / 15

  // It isn't nothing. The heap keeps 4 bytes for each slab id, and whatever is still alive keeps
  // one of the runtime's own pages.
  if each_keeps > 2 * rush_size { panic("a thread kept memory from a rush that's over") }
}

// Each thread in turn has a rush of its own size, which goes on until it's refused. The allowance
// would let them keep every slab.
fn rush_under_a_cap() {
  with Heaps = heaps.new(8, Options { allowance: 1 << 30, cap: 16 * megabyte }) {
    for thread, size in [512, 4096, megabyte, 1024, 8192, 10_000, 2048, 1 << 40] {
      var job = List<Block>()
      loop {
        job.push(heaps.allocate(thread, size) catch heaps.OverCap(_) { break })
      }

      if job.size != 16 * megabyte / size { panic("a rush didn't get the whole cap") }
      for block in take job { block.free() }
    }
  }
}

// The cap grants more than the call may have, so the runtime stops it. No room is lost by that.
fn survive_a_stopped_call() {
  cap = 1 << 50
  with Heaps = heaps.new(1, Options { cap }) {
    for size in [64 * megabyte, cap] {
      was_stopped = tasks.isolated(limits: tasks.Limits { memory: megabyte }, () => {
        heaps.allocate(0, size).free()
        false
      }) catch tasks.StopReport(_) {
        true
      }

      report = heaps.report()
      if not was_stopped { panic("a call got more memory than its limit") }
      if report.held() != 0 or report.cap?.most_held != 0 { panic("a stopped call kept its room") }
    }
  }
}

// A job's own limit doesn't count its blocks, and the cap does.
fn pass_a_jobs_limit(size: Size) {
  with Heaps = heaps.new(1, Options { cap: 64 * megabyte }) {
    within(
      4,
      "taking more blocks than a job's limit",
      () => loop {
        _ = heaps.allocate(0, size) catch heaps.OverCap(_) { return }
      },
    )

    if heaps.report().used() != 64 * megabyte { panic("a job didn't get the whole cap") }
  }
}

// A job of 16 MiB is passed through 32 threads. An isolated call copies each slab that it moves, so
// this only fits if they're moved a few at a time, and no heap keeps a copy.
fn retire_in_turn() {
  with Heaps = heaps.new(32) {
    job = List.filled_by(16 * megabyte / 4096, _ => heaps.allocate(0, 4096))
    for thread in 0..31 { heaps.retire(thread, thread + 1) }
    for block in take job { block.free() }
  }
}

// The first frees shrink the records, and the rest then surrender and release slabs in no order.
// Only some orders surrender a slab after most of the common heap's have gone.
fn free_without_taking_memory(seed: u64) {
  var rng = random.new(seed)
  with Heaps = heaps.new(1, Options { slab_size: 128, allowance: 0 }) {
    var blocks = List.filled_by(80_000, _ => heaps.allocate(0, 16))
    rng.shuffle(edit blocks[..16_000])
    while take blocks.pop() is some(block) {
      before = memory_left()
      block.free()
      if memory_left() < before { panic("a free took memory") }
    }
  }
}

fn main() {
  survive_a_stopped_call()
  for size in [4096, megabyte] { pass_a_jobs_limit(size) }
  for seed in 0..24 {
    within(512, "forgetting rushes", () => forget_rushes(u64(seed)))
    within(512, "freeing without taking memory", () => free_without_taking_memory(u64(seed)))
  }

  within(20, "taking turns with small blocks", () => take_turns(4096))
  within(20, "taking turns with large blocks", () => take_turns(megabyte))
  within(20, "taking turns with many slabs", () => take_turns(512, slab_size: 4096))
  within(20, "taking turns with many large blocks", () => take_turns(1024, slab_size: 4096))
  within(20, "rushes under a cap", rush_under_a_cap)
  within(20, "retiring in turn", retire_in_turn)
  within(2, "a long turnover", turn_over)
}
