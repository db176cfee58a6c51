# heaps
This package is a memory allocator for Stet programs that pass work between threads. Each thread has its own heap, so most calls take one uncontended lock. But no thread can hoard memory after a rush, and the total stays within a stated bound of what the program really uses.

It carves blocks of one size from equal *slabs*, which each heap files in groups by how many eighths are in use. A heap that gets too empty hands sparse slabs, live blocks and all, to a common heap, where other threads adopt them. The design follows Hoard (Berger and others, 2000).

Each step of a call is proved to keep your bytes and the limits. That the steps add up when threads race, and what happens when a job is stopped, are only tested. [The last section](#whats-proved-and-whats-tested) says exactly which is which.

## Getting started
Add the package with `stet add PATH/TO/THIS/FOLDER acme/heaps`, and write `trusted` at the end of its line in package.stet. Stet asks that of any package that holds several locks at once. This one reaches no files, network or programs.

Make one allocator, and provide it as `Heaps` around the code that starts your threads. Each thread allocates by its own number, and any thread may use or free any block.

```stet
import cores
import acme/heaps { Heaps }

fn main() {
  with Heaps = heaps.new(threads: 2) {
    cores.each(2, thread => {
      var block = heaps.allocate(thread, 5)
      block.write(0, "hello")
      Console.print(block.contents().utf8_lossy())
      block.free()
    })

    Console.print("{heaps.report()}")
  }
}
```

It prints this. Each thread still holds one empty slab, ready for its next block.

```text
hello
hello
                            held            used
thread 0                  65,536               0
thread 1                  65,536               0
common                         0               0
large blocks                   0               0
total                    131,072               0
bound, from peak         131,072               0
within the bound
2 of 4 calls took one lock
block size                  held            used
16                       131,072               0
```

demo/main.stet is a larger example, which passes translations between four threads. Run it with `stet build demo/main.stet -o tmp/demo && tmp/demo`.

## Block or AutoBlock?
**In a server, use `allocate_auto`.** The runtime stops a *job* that panics or passes a limit. A job is a server's request, an item of a worker pool or a call of `tasks.isolated`.

- `allocate` returns a `Block`, which is faster, but only `free` gives it back. **If it's dropped, or its job is stopped, it stays in use** until the allocator ends, and keeps its room under a cap. That's so even if the job passed a limit of its own on the way to `free`.
- `allocate_auto` returns an `AutoBlock`, which has the same `size` and methods, and is also freed if it's dropped or its job is stopped. In a job, an allocation and its free take about twice as long, and outside one a tenth longer.

```stet
import tasks
import acme/heaps { Heaps }

fn main() {
  with Heaps = heaps.new(threads: 1) {
    tasks.isolated(() => {
      var block = heaps.allocate_auto(0, 5)
      block.write(0, "hello")
      Console.print("the job uses {heaps.report().used()} bytes")
      panic("the job went wrong")
    }) catch tasks.StopReport(_) {
      Console.print("it was stopped, and now uses {heaps.report().used()}")
    }
  }
}
```

The runtime logs the panic, and the program prints this:

```text
the job uses 16 bytes
it was stopped, and now uses 0
```

Provide `Heaps` before any port that keeps AutoBlocks, as in `with Heaps = …, Cache = …`. A locked type's method can't drop one, so have it return those that it evicts. The compiler checks both. [Jobs](#jobs) has the limits that a server should know.

## The calls
| Call | What it does |
|-|-|
| `new(threads, options)` | It makes an allocator for the threads numbered from 0. |
| `allocate(thread, size)`, `allocate_auto(thread, size)` | They return a block from that thread's heap, or fail with `NoSuchThread` or, under a cap, `OverCap`. Like malloc's, its bytes may be left from a freed block. |
| `block.write(at, bytes)`, `block.read(at, edit into)`, `block.contents()` | They copy bytes in and out. Going past `block.size` panics, and so does using another allocator's block. |
| `block.free()` | It frees the block. A block can't be copied, so freeing it twice or using it afterward doesn't compile. |
| `retire(thread, successor)` | It passes all of a thread's slabs to another. See [Retiring a thread](#retiring-a-thread). |
| `report()` | It returns the numbers that are printed above, and any cap's. It briefly holds every lock. |

## The limits
| Option | Default | Meaning |
|-|-|-|
| `slab_size` | 64 KiB | This is a power of two, from 128 bytes to 1 GiB. A block of over an eighth of it is *large*, and gets memory of exactly its own size. |
| `allowance` | 4 MiB | A thread may always leave this many bytes unused. Give it a slab or two for each block size in use, or many calls will go to the common heap. |
| `unused_eighths` | 2 | A thread may leave this fraction *f* of its slabs unused, from 1 to 7 eighths. |
| `cap` | none | No more bytes than this are ever held. It may be 0. |

A request that isn't large is rounded up to a *block size*, and counts as used at that size. The block sizes are the multiples of 16 up to 128, and then four steps to each power of two.

**Each thread,** after every call, has `unused <= allowance` or `unused <= f * held`.

**The total** held is at most the live large blocks, plus this for each block size that's been used:

    peak / (1 - f) + threads * slab_size

Here `peak` is the most of that size that was ever in use at one moment, in all threads together. It has to be the peak, because blocks never move, and one live block keeps its whole slab. The report's bound uses the peaks that the allocator has counted, so it can be tighter than this, and is never looser.

`held` only counts slabs and large blocks. It leaves out these:
- Each of your handles takes 24 bytes for a Block, or 48 for an AutoBlock. While a job has an AutoBlock, the runtime keeps up to 300 more.
- The records take about 130 bytes for each slab, two bits for each of its blocks, and about 50 bytes for each large block. The common heap sets aside another 128 for each slab, so that a free needs no memory. Any of those may have room for four times as many.
- Each slab that the allocator had at its largest costs 12 bytes for good, and up to 4 more in every heap. With slabs of 4 KiB, every ten threads add 1% of the peak.
- The runtime may keep the pages of a slab that's released. Filling a cap of 1 GiB with one size after another took 1.25 GiB of resident memory, and nothing here limits that.

## A cap on the memory
With `heaps.new(4, Options { cap: 512 << 20 })`, what's held is never over 512 MiB. An allocation fails with `OverCap { size, cap }` just when no heap has a free block of that size, and a new slab or large block wouldn't fit even with every empty slab released. Nothing waits for room, and frees, reads and writes are never refused.

**When you turn work away, free the Blocks that it already has.** Only let the failure pass up if they're AutoBlocks. `stet run demo/turn_away.stet` shows how.

**Set the cap well below the memory that you have,** since it leaves out all that `held` does, and the rest of your program. With Blocks of 16 bytes, the handles alone take one and a half times the cap. A cap that's less than a slab refuses every small block.

To choose a cap, run under a huge one, and read `most_held` in the report's `cap`, which also has its `size` and `refusals`. After a refusal, the report's `block_sizes` and `large` show what's pinning the memory. Look for a size that holds much more than it uses.

If a new slab or large block doesn't fit, and the request isn't refused, the allocator makes room:
1. It releases just enough empty slabs, whatever the allowance. Each comes from the thread that has the most, and from its block size with the most. Ties go to the lowest thread and the smallest size.
2. If there's no empty slab, it borrows the block from another thread's slab of that size, in the fullest group with room. A tie goes to the lowest thread. The slab stays with its owner, and the block counts in the owner's heap.
3. Once others have borrowed one block for each 4 KiB of a slab, and the owner hasn't allocated that size from its own slabs meanwhile, the last borrower adopts the slab. Both then give up whatever is over their limits. That's at the 16th block for the default slabs, and at once for those of up to 4 KiB.

## Jobs
**A job's memory limit doesn't count its blocks,** so a job with a limit of 300 MiB can take 900 MiB of them. Only the cap and the process's memory limit hold them back, and all jobs share both. To limit one job, add up the sizes that it asks for. Its own limit just counts its handles, and each large block while that's being allocated.

**A stopped job's AutoBlocks are freed before its caller learns of the stop,** even one that it was allocating or freeing. Those that it had put in a shared value, or was only lent, stay live. Each takes about 4 µs, and the runtime gives them ten times the job's CPU limit, which is enough for about a million blocks for each second of it. After that it logs that a cleanup wasn't run, and leaves the rest in use. A job only got that far here by doing nothing but allocate the smallest blocks for 300 ms. A limit on its memory keeps the number down.

**In a job, the runtime copies** a new large block, and a slab that's moved or released, which for that moment takes its memory twice. A thread that's right at its limits can cause that with every call, so keep to small slabs, or give a large allowance. With slabs of 32 MiB and the default allowance, such a call takes over 3 ms.

**Near the process's memory limit,** which `STET_MEMORY` or a container sets, the runtime stops jobs that allocate. That starts at about 84% of the limit, and freeing goes on working well past it:

| Memory in use | What a job's `free` does |
|-|-|
| Up to 15/16 of the limit | It takes effect, and the job goes on. |
| From there to 17/16 | It takes effect, but the job may be stopped just after. Its other calls that change shared state, such as `write`, are stopped too. |
| Over 17/16 | It's stopped, and the block stays in use. Jobs don't take a process this far. Main can, since the limit isn't enforced on it, and its own frees aren't stopped. |

A stopped job's AutoBlocks come back up to 17/16 too. Past that, the runtime keeps trying for 5 s.

## Retiring a thread
When a worker stops, its heap keeps its slabs, and allocates nothing from them. `heaps.retire(thread: 3, successor: 0)` passes them all to the worker that takes over, and their blocks go on working. **The successor's limits still apply,** so it gives up any excess in the same call. Large blocks stay as they are, and the retired number can allocate again.

- Any thread may call it at any time, even while others use those heaps or their blocks.
- If either number has no heap, it fails with `NoSuchThread` for the first such number, and changes nothing. Otherwise, naming one thread twice changes nothing.
- A cap never refuses it. It isn't in the report's counts of calls, and records no peak.
- It holds both threads' locks and the common heap's until it's done. For 1 GiB, that took 4 ms in slabs of the default size, 80 ms for the same in a job, and 1 s in slabs of 128 bytes.

## Speed
On four cores, bench/main.stet gives roughly these times for one thread's allocation or free. They vary by a third with how far apart the cores are.

| Workload | 1 thread | 4 threads | Calls that took one lock |
|-|-:|-:|-:|
| Allocate and free at once | 19 ns | 30 ns | over 99% |
| Replace blocks at random, among 10,000 | 33 ns | 43 ns | over 99% |
| The same, with all threads in one heap, for comparison | 33 ns | 630 ns | over 99% |
| Every block is freed by the next thread | 23 ns | 110 ns | over 99% |
| Grow to a million blocks each, and free them all in no order | 92 ns | 510 ns | 65% |

bench/service.stet is a translation service of four threads, which makes 50 million allocations and frees. It takes about 5.6 s and 135 MB with a rush of 200,000 sentences every 200 jobs, and 2.5 s with one every 800. The first is slower because each rush is read in from the heap that the last is being freed into.

- A free, a read or a write locks the heap that owns the slab. So it can wait for a thread that's allocating there, as in the fourth row, and frees into surrendered slabs all share the common heap's lock, as in the fifth.
- When a slab moves, its blocks' handles still name the old heap. A read or a free then takes up to three locks, one of them the common heap's, until a write to that block has found the new owner. With no other thread in the way, such a read takes about three times as long.
- A cap that isn't in the way adds no lock for a small block, and adds the common heap's for a large one. Refusing and making room briefly hold every lock. Borrowing a block takes 1 to 2 µs with two threads and 13 µs with 64. With two, releasing an empty slab to make another takes 2 to 4 µs, or some 20 µs for slabs of 32 MiB and up.

## What's proved, and what's tested
The proofs hold for any options and any number of threads. They all share two gaps:
- **They're about steps, and no proof can see a lock.** A call is made of steps, such as taking a block or moving a slab. Each step is proved, supposing that it's given the right heaps and that no other thread is in them. What each call does with its steps is proved only as far as it's said below. That the steps add up to a correct call, and that the locks keep other threads out, is only tested.
- **They're about calls that return.** What happens when a job is stopped is only tested.

### Proved
**Your blocks**
- A small request gets the smallest block size that holds it, which adds at most 16 bytes or less than a quarter.
- An allocation takes a block that wasn't live. It comes from the heap's fullest group with room, and so does any slab that another thread adopts from that heap. A heap only says that it has no room if it has none.
- A handle leads back to the block that it was made for, however many slabs and blocks there are.
- A read returns the block's bytes, and a write changes just the bytes that it names. No allocation, free or write changes another live block, and moving a slab changes none.
- Each slab is in exactly one heap. A free, a read or a write starts at the heap that the handle remembers, and if the slab has moved, changes nothing there and is sent on toward the owner.
- By the time it returns, a free has been done exactly once, and a read or a write has been done. A write leaves the handle remembering the owner.
- An AutoBlock's cleanup names its own block, and `free` frees that block once, without running the cleanup as well.

**The limits**
- A heap's `held` and `used` are those of its slabs, and its total of large blocks is right. No slab outgrows its size, and a freed large block isn't kept.
- A thread can only go over its limits when it adopts a slab, loses one under a cap, has a block freed or is part of a retirement. The same call then takes slabs from it until it's within them, and there's always a sparse one to give up.
- The slabs of each block size are within the formula in "The limits", for the peak that the allocator has counted. That peak starts at 0, and only rises to a count of what all the heaps use.
- A released slab's id is used again before a new one is made.

**The cap**
- The slabs and large blocks together are within the cap. A large block is counted before a heap keeps it. The proof supposes that each one is only taken off the count once, and at its own size.
- An allocation only fails with `OverCap` if no heap has a free block of that size, and there'd be no room with every empty slab gone. It has then moved and released no slab.
- A slab that's released to make room is empty. It's of the block size that has the most empty slabs in that heap, or the smallest such size.
- `most_held` starts at 0, and rises just as far as what's held. Once a stopped call's large block has been taken back, it's only proved to be between what's held and the cap.

**Retiring**
- A retirement passes on every slab unchanged, even an empty one, until the retiring thread holds nothing. Only then does the successor give up what's over its limits.
- It leaves the other threads' heaps, the large blocks, the peaks and the counts of calls alone.
- It fails just if a number has no heap, and names the first such number. It then changes nothing, and nor does naming one thread twice.

### Only tested
These are tested against simple models of the allocator, in simulated races and on real threads:
- No other thread sees a slab between owners, a thread over its limits or a retirement half done, and a peak is counted at one moment.
- A block stays live from its allocation to its free, and a call catches up with a slab that keeps changing owners.
- A call hands you the block or the bytes that the heap answered with, and `allocate` only fails with `NoSuchThread` for a number with no heap.
- A request that isn't refused gets its block. That is, taking sparse slabs from other threads always makes room at the bound, which is proved only as arithmetic, and making room under a cap always succeeds. The process would end if either failed.
- A refusal takes no memory for the block, and a call that's stopped before it has a large block's memory gives the room back.
- A free leaves no more memory in use than it found, and takes effect near the process's memory limit. A stopped job's AutoBlocks are each freed once, with nobody else's. These rest on where the runtime stops a job.
- A report's numbers are right. So are the choices of which sparse slab is given up, which thread makes room or lends a block under a cap, and how many slabs are released.
- A cap that's never reached changes nothing for small blocks.
- Steady work within the allowance takes one lock for each call, and no call moves a slab only to move it back. Both are tested without a cap.
- Under a full cap, a slab that two threads draw on stays where it is, and however they take turns, at most 4 KiB of it is moved for each allocation.
- The memory that's really taken from the runtime stays near what's held, and a heap's records shrink after a rush.

### Checked at run time
Besides your reads and writes, the allocator checks itself: a block that's freed is live, no slab is put in a heap twice, and its indexes and sums are in range. If one of those fails while a lock is held, or memory runs out then, the process ends.
