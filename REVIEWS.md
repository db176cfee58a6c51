# Reviews

## 2027-01-09, at a6f07c2
A second review of the same code, which looked where the one below didn't. One new bug, which loses frees.

### Bug: near the process's memory limit, `free` stops its job, and the block is lost for good
**Input.** The default options, and no cap. Jobs run in `tasks.isolated`, as a server's requests do. A rush stores one block for each job, until the runtime turns the first one away for memory. Then every block is freed, in no order, each by a job that does nothing else. Run this with `STET_MEMORY=512M`:

```stet
import tasks
import acme/heaps { Block, Heaps }

type Pile { blocks: List<Block> = [] }

fn Pile.put(edit self, take block: Block) { @blocks.push(block) }

fn Pile.pick(edit self, at: Size) -> Block { @blocks.swap_remove(at) }

locked port Jobs = Pile { put, pick }

fn main() {
  with Heaps = heaps.new(1), Jobs = Pile {} {
    var count = 0, stopped = 0
    loop {
      tasks.isolated(() => Jobs.put(heaps.allocate(0, 1024))) catch _ { break }
      count += 1
    }

    for left in reverse 1..=count {
      at = left * 7919 * 7919 % 1_000_003 % left
      tasks.isolated(() => Jobs.pick(at).free()) catch _ { stopped += 1 }
    }

    Console.print("{stopped} of {count} frees were stopped\n{heaps.report()}")
  }
}
```

**The right answer** is that no free is stopped, and nothing is used at the end. Rule 5 says that a free reaches its slab exactly once, and freeing is the only way for the program to recover from the rush. The same jobs with plain lists of 1,024 bytes in place of blocks dropped all 422,283, with no stop. README.md does warn that a stopped job keeps its blocks. But these jobs have no limits of their own and ask for no memory, and it's `free` itself that stops them.

**What it did.** 253,175 of 405,120 frees were stopped. The runtime logged "a shared value can't grow, because the process is near its memory limit", from inside `free`. With no Block left in the program, the report still used 247 MiB and held 363 MiB. A stopped free has taken its Block, so the caller can't try again. In a version that went on, the next rush had room for 151,285 blocks, and the two after it for about 133,000.
- With a limit of 128 MiB it lost 61% of the frees, and with 2 GiB, 29%.
- An HTTP server did the same, under a limit of 256 MiB, with a block of 4,096 for each request. After its first 503, at 50,160 blocks, 21,952 of the requests that freed one got a 503 too. With no jobs left it used 86 MiB and held 180 MiB.
- No free was lost when main did the freeing, with large blocks, with an allowance over all that was held, or under a cap of 384 MiB.

### What was tried
All from separate programs that added the package as README.md says. Nothing else was wrong.
- Isolated calls that ran into the process's memory limit with small and large blocks, with and without a cap. Each was stopped, and the process went on. A large block of 300 MiB didn't fit in 512 MiB, even under a cap of 384 MiB, which follows from the copy that README.md warns of.
- Isolated retirements of 200 to 384 MiB, back and forth under that limit, with slabs from 1 KiB to 128 MiB.
- One thread's calls while up to 63 others retried refusals, up to 15 read a block in its heap, or up to 3 asked for reports, all without a pause. They slowed it, to 44 µs a call at worst, but none starved it. The longest wait was 115 ms.
- 32 real threads that took turns at a job of 128 MiB and freed each other's, with blocks from 1 KiB to 4 MB. The process never passed 222 MiB.
- 6,000 drawn calls on both sides of thread 65,535, with a cap, large blocks and retirements together.
- Calls in a canceled task, an allocator that's provided twice, and blocks from an allocator that another core made, which all panicked as they should.
- Reads and writes of one byte in an isolated call, which took the same time in blocks of 16 bytes and of 256 MiB.
- A locked cache that frees what it evicts. The compiler refuses that, so it can't deadlock. `stet release` of the package passes.

## 2027-01-09, at 2e24e7b
One bug, of speed. No wrong answer, lost byte or lost free was seen in a call that returned.

### Bug: under a nearly full cap, two isolated jobs take minutes to fill one slab
**Input.** Two threads each run a job in `tasks.isolated`, as a server's requests do. The cap has room for just one more slab, and both jobs fit in it. The slabs are large, and so is the allowance, as README.md advises for isolated calls.

```stet
fn work(thread: Size) {
  var job = List<Block>()
  for _ in 0..65_536 {
    var block = heaps.allocate(thread, 256)
    block.write(0, "hello")
    job.push(block)

    // Stands for the job's own work. Without it, the two threads hardly overlap.
    start = Clock.monotonic()
    while Clock.monotonic() - start < 10us {}
  }
}

fn main() {
  with Heaps = heaps.new(2, Options { slab_size: 32 << 20, allowance: 256 << 20, cap: 512 << 20 }) {
    _ = heaps.allocate(0, 480 << 20)
    cores.each(2, thread => tasks.isolated(() => work(thread)))
  }
}
```

**The right answer** is about a second. It took 0.85 s without `tasks.isolated`, and 0.66 s with it when the cap had room for two slabs. README.md warns of slow isolated calls only for a thread that's right at its limits, and gives a large allowance as a cure. Neither thread is near its limits here.

**What it did.** It took 219 s and 250 s in two runs, with no refusal. In the first, some 45,000 of the allocations took more than one lock. With one slab's worth of blocks, it took 65 s for slabs of 16 MiB and 3.9 s for 4 MiB. The default slabs took 3 ms. It needs no race: one isolated call that allocates 16,384 blocks of 256 from threads 0 and 1 in turn, with slabs of 4 MiB, an allowance of 64 MiB and a cap of 4 MiB, took 9.2 s. Under a cap of 8 MiB it took 2 ms.

### For the owner to decide
- **A job that's stopped keeps its blocks for good, so a few timeouts can use up a cap.** NOTES.md says that a dropped block stays in use, but a job that panics or passes its CPU limit has no chance to free anything. Under a cap of 4 MiB, four isolated calls that each panicked with a block of 1 MiB left the next one refused. So did four that ran out of CPU time in a loop of `heaps.allocate(0, 1 << 20).free()`, and all 96 calls after them were refused. With blocks of 4 MiB or more, over 99% of such stops lost a block, on the way into `free`. A cleanup can't hold a Block, so a caller can't simply wrap one. Should a stopped job's blocks come back?
- **An isolated call's memory limit doesn't count its small blocks.** One with a limit of 300 MiB took 976 MiB in blocks of 4,096. Only a cap or the process's limit stops it. README.md doesn't say so.
- **Released slabs stayed resident,** as README.md warns. After a job of 256 MiB was freed, the report held 4 MiB and the process 279 MiB. Other threads do reuse it: 16 real threads that took turns at such a job never passed 431 MiB.

### What was tried
All from a separate program that added the package as README.md says.
- 5,000 drawn runs of 3,000 calls, with slabs from 128 bytes to 64 KiB, every fraction, and sizes, allowances and caps at their edges. They checked bytes, totals, each thread's limits, the bound against the true peaks, refusals and retirements. Each run was repeated under a huge cap, and under a cap of its own `most_held`.
- 1,500 drawn runs on six real threads, with 1 to 300 heaps, that passed blocks around and retired heaps, with and without a cap and `tasks.isolated`.
- 4,260 calls stopped by a CPU limit among large allocations and frees. The cap's count always matched the blocks that were kept. Calls that were stopped by a memory limit left the process running.
- Reads that chase 1,000 slabs while threads retire to each other without a pause. None waited over 7 ms.
- Times for five workloads, with 1 to 256 heaps and slabs of up to 1 MiB. The worst averaged 59 µs a call, isolated and under a tight cap.
- README.md's first example and its retirement, and a size and a thread number of 2^56, under a cap for the size.
