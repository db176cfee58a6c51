import sim
import /test/helpers { Marked, allocate_marked }

test "a block keeps what's written to it" with Heaps = new(2) {
  var first = allocate(0, 5), second = allocate(0, 5)
  first.write(0, "hello")
  second.write(0, "world")
  first.write(1, "ipp")

  var middle = [u8(0); 3]
  second.read(1, edit middle)
  expect first.contents() == "hippo".bytes and middle == "orl".bytes
  first.free()
  expect second.contents() == "world".bytes
  second.free()
}

test "a block can be empty" with Heaps = new(1) {
  block = allocate(0, 0)
  expect block.contents().is_empty()
  block.free()
}

test "a thread without a heap is refused" with Heaps = new(2) {
  thread = each(2, 3, 4, 1 << 40)
  expect allocate(thread, each(8, 100_000)) fails NoSuchThread { thread }
  expect "{NoSuchThread { thread }}" == "the allocator has no heap for thread {thread}"
}

test "a block can't be written past its end" with Heaps = new(1) {
  sim.allow_panics(1)
  expect tasks.isolated(() => {
    var block = allocate(0, 5)
    block.write(1, "hello")
  }) fails tasks.StopReport { .. }
}

test "a block can't be read past its end" with Heaps = new(1) {
  sim.allow_panics(1)
  expect tasks.isolated(() => {
    var bytes = [u8(0); 5]
    allocate(0, 5).read(1, edit bytes)
  }) fails tasks.StopReport { .. }
}

test "a block can't be freed into another allocator" with Heaps = new(1) {
  _ = allocate(0, 8)
  sim.allow_panics(1)
  expect tasks.isolated(() => {
    block = with Heaps = new(1) { allocate(0, 8) }
    block.free()
  }) fails tasks.StopReport { .. }
}

// A slab holds eight blocks of 16 bytes, and a thread may leave one slab's worth unused.
const tiny = Options { slab_size: 128, allowance: 128 }

// Fills some slabs with blocks of 16 bytes, and frees all but the first block in each.
fn leave_one_block_in_each(thread: Size, slabs: Size) -> List<Marked<Block>> {
  var kept = List<Marked<Block>>()
  for n, block in take List.filled_by(8 * slabs, n => allocate_marked(thread, 16, u8(n / 8))) {
    if n % 8 == 0 { kept.push(block) } else { block.free() }
  }

  kept
}

test "a sparse slab goes to the common heap, and on to another thread, with its live block" {
  with Heaps = new(2, tiny) {
    var kept = leave_one_block_in_each(0, 3)
    expect Heaps.usage(1) == Usage { held: 128, used: 16 }
    expect Heaps.usage(common) == Usage { held: 256, used: 32 }
    expect kept.all(Marked.is_intact)

    // Thread 1 fills the gaps, and needs no new memory.
    others = List.filled_by(14, _ => allocate_marked(1, 16, 9))
    expect Heaps.usage(2) == Usage { held: 256, used: 256 } and Heaps.usage(common).held == 0
    expect kept.all(Marked.is_intact)

    for edit block in kept { block.mark_again(7) }
    expect kept.all(Marked.is_intact) and others.all(Marked.is_intact)
    for block in take kept { block.free() }
    expect Heaps.usage(1).used == 0 and Heaps.usage(2).used == 14 * 16
  }
}

test "the common heap lets a slab go with its last block" with Heaps = new(1, tiny) {
  for block in take leave_one_block_in_each(0, 5) { block.free() }
  expect Heaps.usage(common).held == 0 and Heaps.usage(1) == Usage { held: 128, used: 0 }
}

test "allocating many sizes doesn't take a thread over its allowance" {
  with Heaps = new(1, Options { slab_size: 1024, allowance: 2048 }) {
    for size in 16..=128 by 16 {
      _ = allocate(0, size)
      expect Heaps.usage(1).unused() <= 2048
    }
  }
}

test "threads that take turns at a big job don't each keep a job's worth" {
  // With the larger allowance, only the bound on the total stands in the way.
  with Heaps = new(8, Options { ..tiny, allowance: each(128, 1 << 20) }) {
    for thread in 0..8 {
      job = List.filled_by(30 * 8, _ => allocate(thread, 16))
      now = report()
      expect now.used() == 30 * 128 and now.peak_used == 30 * 128
      expect now.bound == (40 + 8) * 128 and now.is_within_bound()
      for block in take job { block.free() }
    }
  }
}

test "blocks keep their bytes when an isolated call moves their slabs" with Heaps = new(2, tiny) {
  kept = leave_one_block_in_each(0, 4)
  tasks.isolated(() => {
    for block in take leave_one_block_in_each(1, 4) { block.free() }
  })

  expect kept.all(Marked.is_intact)
  expect report().used() == 4 * 16
}

test "a new allocator holds nothing" with Heaps = new(2) {
  expect report() == Report {
    threads: [Usage {}, Usage {}],
    common: Usage {},
    large: 0,
    peak_used: 0,
    bound: 0,
    calls: Calls {},
  }
}

test "a report gives each block size that has a slab, over all heaps, smallest first" {
  with Heaps = new(2, Options { slab_size: 1024, allowance: 1024 }) {
    // The slab of 32 is released, and one of the others ends up in the common heap.
    allocate(0, 32).free()
    for (thread, size) in [(0, 128), (0, 100), (1, 120), (1, 500)] { _ = allocate(thread, size) }
    expect report().common.held == 1024
      and report().block_sizes == [
        BlockSizeUsage { block_size: 112, held: 1024, used: 112 },
        BlockSizeUsage { block_size: 128, held: 2048, used: 256 },
      ]
  }
}

test "a large block holds just its size, until it's freed" with Heaps = new(2, tiny) {
  first = allocate_marked(0, 17, 1)
  var second = allocate_marked(1, 5000, 2)
  expect report().held() == 5017 and report().used() == 5017 and report().bound == 5017

  first.free()
  third = allocate_marked(0, 300, 3)
  second.block.write(4998, "ok")
  var end = [u8(0); 3]
  second.block.read(4997, edit end)
  expect end == [2, 'o', 'k'] and third.is_intact()

  second.free()
  third.free()
  expect report().held() == 0
}

fn count_tries() -> Size {
  Heaps.allocate.calls.size
    + Heaps.take_block.calls.size
    + Heaps.free.calls.size
    + Heaps.force_free.calls.size
}

test "a thread that stays within its allowance soon needs only its own lock" with Heaps = new(2) {
  for round in 0..3 {
    (before, asked_before) = (report().calls, count_tries())
    for block in take List.filled_by(400, n => allocate(1, 20 * n)) { block.free() }
    after = report().calls
    expect after.one_lock + after.more_locks == 800 * (round + 1)
    if round > 0 {
      expect after.more_locks == before.more_locks
      expect count_tries() == asked_before + 800
    }
  }

  expect Heaps.allocate.calls.all(call => call.args.heap == 2)
  expect Heaps.take_block.calls.all(call => call.args.heap == 2)
  expect Heaps.free.calls.all(call => call.args.heap == 2) and Heaps.force_free never called
}

test "a free that has to find its slab is counted as taking more locks" with Heaps = new(1, tiny) {
  var kept = leave_one_block_in_each(0, 2)
  before = report().calls
  for block in take kept { block.free() }
  expect report().calls
    == Calls { one_lock: before.one_lock + 1, more_locks: before.more_locks + 1 }
}

// The heaps whose locks a read and then a write of this block take, in order.
fn Block.locks_to_read_and_write(edit self) -> (List<Int>, List<Int>) {
  (reads, writes) = (Heaps.read.calls.size, Heaps.write.calls.size)
  @write(0, @contents())
  (
    Heaps.read.calls[reads..].map(call => call.args.heap),
    Heaps.write.calls[writes..].map(call => call.args.heap),
  )
}

test "a read or a write takes only the lock of the heap that the block came from"
    with Heaps = new(2) {
  var block = allocate(1, each(0, 16, 17, 200, 8192, 8193))
  expect block.locks_to_read_and_write() == ([2], [2])
}

test "after a write has found a slab's new owner, each call goes straight there"
    with Heaps = new(2, tiny) {
  // The first slab to empty is the one that's surrendered, and thread 1 adopts it.
  var moved = take leave_one_block_in_each(0, 2).remove(0).block
  _ = allocate(1, 16)
  expect moved.locks_to_read_and_write() == ([1, common, 2], [1, common, 2])
  expect moved.locks_to_read_and_write() == ([2], [2])

  before = report().calls
  moved.free()
  expect report().calls == Calls { ..before, one_lock: before.one_lock + 1 }
}

// Stands for other threads at their worst. Whenever a call is about to reach the heap that has the
// only slab, they move that slab to the other of two threads, until they've run out of moves.
type Dodger { owner: Int, moves: Int }

fn Dodger.dodge(edit self, asked: Int) {
  if asked != @owner or @moves == 0 { return }
  expect surrender_one(@owner)
  (@owner, @moves) = (3 - @owner, @moves - 1)
  expect restock(@owner, 0)
}

Dodger is Heaps {
  forward allocate,
    take_block,
    usage,
    calls,
    used_in_class,
    keep_large,
    large_size,
    empty_slab_count,
    give_up_empty,
    fullest_group,
    would_give_up,
    adopt,
    give_up_excess,
    give_up_excess_in_class,
    agree_to_lend,
    give_up_fullest,
    give_up_next,
    bound_is_in_the_way,
    used_in_fullest,
    supply,
    record_adoption,
    accept,
    record_use,
    slabs_in_the_way,
    add_large,
    remove_large,
    withdraw_large,
    refuse,
    thread_count,
    ledger

  fn free(edit self, heap: Int, block: Block, locks: Locks) -> Reply {
    @dodge(heap)
    Heaps.free(heap, block, locks)
  }

  fn force_free(edit self, heap: Int, block: Block) -> Reply {
    @dodge(heap)
    Heaps.force_free(heap, block)
  }

  fn read(edit self, heap: Int, block: Block, at: Size, edit into: [u8]) -> Reply {
    @dodge(heap)
    Heaps.read(heap, block, at, edit into)
  }

  fn write(edit self, heap: Int, block: Block, at: Size, bytes: [u8]) -> Reply {
    @dodge(heap)
    Heaps.write(heap, block, at, bytes)
  }
}

test "a call follows its slab however often that changes owners" {
  moves = each(1, 2, 3, 40)
  with Heaps = new(2, Options { ..tiny, allowance: 0 }) {
    var block = allocate_marked(0, 16, 1)
    neighbor = allocate_marked(0, 16, 2)

    // With no allowance, the slab has been surrendered. This gives it back to thread 0.
    expect restock(1, 0)

    var dodger = Dodger { owner: 1, moves }
    with Heaps = edit dodger { block.mark_again(3) }
    expect replace(edit dodger.moves, moves) == 0
    with Heaps = edit dodger { expect block.is_intact() }
    expect replace(edit dodger.moves, moves) == 0
    with Heaps = edit dodger { block.free() }
    expect dodger.moves == 0 and report().used() == 16 and neighbor.is_intact()
  }
}

type SmallSize = Int where 0 <= it <= 64
type Run = Int where 1 <= it <= 30
type Spell = allocate(Bool, SmallSize, Run) | free(u8, Run)
type Spells = List<Spell> where it.size <= 16
type Allowance = Int where 0 <= it <= 2048

// What a heap holds, and what it uses of each block size, when slabs are of 512 bytes.
fn holdings(heap: Int) -> (Usage, List<Size>) {
  (Heaps.usage(heap), List.filled_by(4, class => Heaps.used_in_class(heap, class)))
}

// Each move of a slab may copy all of its blocks.
test "a call that leaves its thread's heap as it was moves no blocks in or out of it" (
  spells: Spells,
  allowance: Allowance,
  unused_eighths: Eighths,
) {
  var live = List<Block>()
  with Heaps = new(2, Options { slab_size: 512, allowance, unused_eighths }) {
    for spell in spells {
      match spell {
        :allocate(is_second, size, run) => for _ in 0..run {
          heap = 1 + Int(is_second)
          (before, adoptions) = (holdings(heap), Heaps.adopt.calls.size)
          can_adopt_blocks = Heaps.used_in_class(common, size_class.of(size)) > 0
          live.push(allocate(heap - 1, size))
          if can_adopt_blocks and holdings(heap) == before {
            expect Heaps.adopt.calls.size == adoptions
          }
        }
        :free(pick, run) => for _ in 0..min(run, live.size) {
          (before, surrenders) = ([holdings(1), holdings(2)], Heaps.accept.calls.size)
          live.swap_remove(Int(pick) % live.size).free()
          if [holdings(1), holdings(2)] == before { expect Heaps.accept.calls.size == surrenders }
        }
      }
    }
  }
}

type SlabShift = Int where 7 <= it <= 25
type TinySize = Int where 0 <= it <= 16
type Turn { thread: Int where 0 <= it < 3, allocations: Run, frees: Int where 0 <= it <= 30 }
type Turns = List<Turn> where it.size <= 16

// The threads are far from their limits, and one block keeps the cap's only slab from being empty.
test "threads that share a cap's last slab move at most a page of it for each allocation" (
  shift: SlabShift,
  size: TinySize,
  turns: Turns,
) {
  slab_size = 1 << shift
  var live = List<Block>(), granted = 0
  with Heaps = new(3, Options { slab_size, allowance: 1 << 40, cap: slab_size }) {
    _ = allocate(0, size)
    for turn in turns {
      for _ in 0..turn.allocations {
        live.push(allocate(turn.thread, size) catch OverCap(_) { break })
        granted += 1
        expect Heaps.accept.calls.size * slab_size <= 4096 * granted
      }

      for _ in 0..min(turn.frees, live.size) { live.swap_remove(0).free() }
    }
  }
}
