# heaps
A memory allocator for Stet programs, with a heap for each thread and a bound on what they hold together. When work passes between threads, one thread's rush doesn't leave it sitting on memory that the others need.

Blocks of one size are carved from equal *slabs*, which each heap files in groups by how many eighths are in use. A heap that gets too empty hands sparse slabs, live blocks and all, to a common heap, where other threads adopt them. The design follows Hoard (Berger and others, 2000).

## Using it
Add the package with `stet add PATH/TO/THIS/FOLDER acme/heaps`, and write `trusted` at the end of its line in package.stet. Stet asks that of any package that holds several locks at once. This one reaches no files, network or programs.

```stet
import cores
import acme/heaps { Heaps }

fn main() {
  with Heaps = heaps.new(threads: 4) {
    cores.each(4, thread => {
      var block = heaps.allocate(thread, 5)
      block.write(0, "hello")
      Console.print(block.contents().utf8_lossy())
      block.free()
    })

    Console.print("{heaps.report()}")
  }
}
```

| Call | What it does |
|-|-|
| `new(threads, options)` | Makes an allocator. Provide it as `Heaps`, around the code that starts the threads. |
| `allocate(thread, size)` | Returns a `Block` from that thread's heap, or fails with `NoSuchThread` or, under a cap, `OverCap`. Like malloc's, its bytes may be left from a freed block. |
| `block.write(at, bytes)`, `block.read(at, edit into)`, `block.contents()` | Copy bytes in and out, under the lock of the heap that owns the slab. Going past `block.size` panics. |
| `block.free()` | Frees it, from any thread. A Block can't be copied, so freeing it twice or using it afterward doesn't compile. |
| `allocate_auto(thread, size)` | Like `allocate`, but returns an `AutoBlock`, which is also freed if it's dropped or its job is stopped. See "Isolated jobs", below. |
| `retire(thread, successor)` | Passes all of a thread's slabs to another, or fails with `NoSuchThread`. See "Retiring a thread", below. |
| `report()` | What each heap and each block size holds and uses, the bound, how many calls took one lock, and any cap's numbers. It briefly holds every lock. |

demo/main.stet passes translation jobs between four threads, and prints a report. Build and run it with `stet build demo/main.stet -o tmp/demo && tmp/demo`.

## The limits
| Option | Default | Meaning |
|-|-|-|
| `slab_size` | 64 KiB | A power of two, from 128 bytes to 1 GiB. A block of over an eighth of this is *large*, and gets memory of exactly its own size. |
| `allowance` | 4 MiB | The bytes that a thread may always leave unused. Give it a slab or two for each block size in use, or many calls will go to the common heap. |
| `unused_eighths` | 2 | The fraction *f* of its slabs that a thread may leave unused, from 1 to 7 eighths. |
| `cap` | none | The most bytes that may be held, from 0 up. See "A cap on the memory", below. |

Other requests are rounded up to a *block size*: a multiple of 16 up to 128, and then four steps to each power of two. They count as used at that size.

**Each thread,** after every call, has `unused <= allowance` or `unused <= f * held`.

**The total** held is at most the live large blocks, plus this for each block size that's been used:

    peak / (1 - f) + threads * slab_size

Here `peak` is the most of that size that was ever in use at one moment, in all threads together. It has to be the peak, because blocks never move, and one live block keeps its whole slab. The report's bound uses the peaks that the allocator has counted, so it can be tighter than this, and is never looser.

`held` counts slabs and large blocks. It leaves out your Block handles, of 24 bytes each, and whatever Stet's runtime keeps of the memory that's handed back to it. It also leaves out the records:
- about 130 bytes for each slab, two bits for each of its blocks, and about 50 bytes for each large block. A heap may have room for four times as many as it has now.
- another 128 bytes for each slab, which the common heap sets aside so that a free needs no memory. It too may have four times that.
- for each slab at the allocator's largest, 12 bytes, and up to 4 more in every heap. These never shrink. They only matter with small slabs and many threads: with slabs of 4 KiB, every ten threads add 1% of the peak.

## A cap on the memory
With `heaps.new(4, Options { cap: 512 << 20 })`, what's held is never over 512 MiB. `allocate` fails with `OverCap { size, cap }` just when no heap has a free block of that size, and a new slab or large block wouldn't fit even with every empty slab released. Nothing waits for room, and frees, reads and writes are never refused.

To turn a job away, **free the blocks that it already has.** A Block that's only dropped keeps its room for good, so don't just let the failure pass up, unless they're AutoBlocks.

```stet
import acme/heaps { Block, OverCap }

// Returns a block for each sentence, or none if there isn't room for them all.
fn read_in(thread: Size, sentences: [Text]) -> List<Block>? {
  var job = List<Block>()
  for sentence in sentences {
    var block = heaps.allocate(thread, sentence.size) catch OverCap(_) {
      for allocated in take job { allocated.free() }
      return none
    }

    block.write(0, sentence)
    job.push(block)
  }

  job
}
```

`stet run demo/turn_away.stet` does that, and prints a report at the refusal.

**Making room.** If a new slab or large block doesn't fit, and the request isn't refused:
1. Just enough empty slabs are released, whatever the allowance. Each comes from the thread that has the most, and from its block size with the most. Ties go to the lowest thread and the smallest size.
2. If there's no empty slab, the block comes from another thread's slab of that size, in the fullest group with room. A tie goes to the lowest thread. **The slab stays with its owner** while that thread draws on it too, and the block counts in the owner's heap.
3. Once others have borrowed one block for each 4 KiB of a slab, and the owner hasn't allocated that size from its own slabs meanwhile, the last borrower adopts the slab. Both then give up whatever is over their limits. That's at the 16th block for the default slabs, and at once for those of up to 4 KiB.

**Choosing a cap.** Run under a huge one, and read `most_held` in the report's `cap`, which also has its `size` and `refusals`. After a refusal, the report's `block_sizes` and `large` show what's pinning the memory. One live block pins its whole slab, so look for a size that holds much more than it uses. A cap that's less than a slab refuses every small block.

**The cap leaves out** all that `held` does, above, and the rest of your program. So set it well below the memory that you have.
- Handles and records grow with the number of blocks. With blocks of 16 bytes, the handles alone take one and a half times the cap.
- The runtime may keep the pages of a slab that's released. Filling a cap of 1 GiB with one size after another took 1.25 GiB of resident memory, and nothing here limits that.
- In an isolated call, a new large block or a slab that's moved or released is copied, and for that moment takes its memory twice.

## Isolated jobs
A *job* here is a call of `tasks.isolated`, an item of a worker pool or a server's request. The runtime stops one that panics or passes a limit.

### Getting a stopped job's blocks back
A stopped job's Blocks stay in use for good, even one that it was on its way to free when it passed a limit of its own, and keep their room under a cap. To have them back, call `allocate_auto` in place of `allocate`. It returns an `AutoBlock`, which has a Block's `size` and methods.

```stet
tasks.isolated(limits: tasks.Limits { cpu: :total(50ms) }, () => {
  var block = heaps.allocate_auto(thread, 5)
  block.write(0, "hello")
  translate(block)
}) catch tasks.StopReport(stop) {
  Log.line("a job was stopped, and its block is back: {stop}")
}
```

- By the time that its caller learns of a stop, the job's AutoBlocks have been freed, even one that it was allocating or freeing. Those that it had put in a shared value, or was only lent, stay live.
- **An AutoBlock that's dropped is freed,** there and then. So provide `Heaps` before any port that keeps them, as in `with Heaps = …, Pile = …`. A locked type's method can't drop one, so have it return those that it evicts. The compiler checks both.
- **It costs time and memory.** In a job, an allocation and its free take about twice as long, and outside one a tenth longer. Its handle is 48 bytes, and while a job has it, the runtime keeps up to 300 more. After a stop, freeing each takes about 4 µs.
- **The runtime gives those frees ten times the job's CPU limit,** and then logs that a cleanup wasn't run, and leaves the rest in use. That's enough for about a million blocks for each second of the limit. A job only passed that here by doing nothing but allocate the smallest blocks for 300 ms. A limit on its memory keeps the number down, since that counts the handles.

### A job's memory limit doesn't count its blocks
They're the allocator's memory, so a job with a limit of 300 MiB can take 900 MiB of them, small or large. **Only the cap and the process's memory limit hold them back,** and all jobs share both. To limit one job, add up the sizes that it asks for. Its own limit just counts its handles, and each large block for the moment that it's being allocated.

### Near the process's memory limit
The runtime starts to stop jobs that allocate at about 84% of the limit, which `STET_MEMORY` or a container sets. Freeing goes on working well past that:

| Memory in use | A job's call of `free` |
|-|-|
| Up to 15/16 of the limit | Takes effect, and the job goes on. |
| From there to 17/16 | Takes effect, but the job may be stopped just after. Its other calls that change shared state, such as `write`, are stopped too. |
| Over 17/16 | Is stopped before it can do anything, and the block stays in use. Jobs don't take a process this far. Main can, since the limit isn't enforced on it, and its own frees aren't stopped. |

A stopped job's AutoBlocks come back up to 17/16 too. Past that, the runtime keeps trying for 5 s.

## Retiring a thread
When a worker stops, its heap keeps its slabs and allocates nothing from them. Pass them to the worker that takes over its jobs:

```stet
var job = heaps.allocate(3, 5)
job.write(0, "hello")

heaps.retire(thread: 3, successor: 0)  // Thread 3 now holds nothing.

Console.print(job.contents().utf8_lossy())  // Its blocks go on working.
job.free()
```

The successor takes over every slab, whether full, partly used or empty, and allocates from them as from its own. **Its limits still apply,** so if the two heaps together have too much unused, it gives up the excess in the same call. Large blocks stay as they are. The retired number can allocate again, starting from its empty heap.

- Any thread may call it at any time, even while others use those heaps or their blocks. No report shows it half done.
- If either number has no heap, it fails with `NoSuchThread` for the first such number, and changes nothing. Otherwise, naming one thread twice changes nothing.
- A cap never refuses it. It isn't in the report's counts of calls, and records no peak.
- It holds both threads' locks and the common heap's until it's done. That took 4 ms for 1 GiB in slabs of the default size, and 1 s in slabs of 128 bytes. An isolated call copies each slab, which made the first 80 ms.
- A block's handle still names the old heap, as after any move of its slab. So a read or a free takes three locks, one of them the common heap's, until a write to that block has found the new owner. With no other thread in the way, such a read took 16 ns and not 5.

## Speed
bench/service.stet is a translation service of four threads, which makes 50 million allocations and frees, and reads and writes its sentences. On four cores it takes about 4.5 s and 130 MB with a rush of 200,000 sentences every 200 jobs, and 2 s with one every 800. The first is slower because each rush is read in from the same heap that the last is being freed into. These times vary by a third with how far apart the cores are.

From bench/main.stet on four cores, this is roughly the time that one thread takes for one allocation or free:

| Workload | 1 thread | 4 threads | Calls that took one lock |
|-|-:|-:|-:|
| Allocate and free at once | 14 ns | 24 ns | over 99% |
| Replace blocks at random, among 10,000 | 28 ns | 37 ns | over 99% |
| The same, with all threads in one heap, for comparison | 28 ns | 450 ns | over 99% |
| Every block is freed by the next thread | 18 ns | 100 ns | over 99% |
| Grow to a million blocks each, and free them all in no order | 70 ns | 400 ns | 65% |

Add a tenth to a fifth to all of those times, and up to a half in the last row. They leave out what a free does so that it works near the memory limit, which every program pays for.

A free, a read or a write locks the heap that owns the slab. So it can wait for a thread that's allocating there at that moment, as in the fourth row, and frees into surrendered slabs all share the common heap's lock, as in the fifth.

A cap that isn't in the way adds no lock for a small block, and the common heap's for allocating or freeing a large one. Refusing and making room briefly hold every heap's lock, so they take longer with more threads. Borrowing a block takes 1 to 2 µs with two threads and 13 µs with 64, whatever the slab's size. With two, releasing an empty slab to make another takes 2 to 4 µs, or some 20 µs for slabs of 32 MiB and up.

In `tasks.isolated`, a worker or a server's request, the runtime copies a slab each time that it changes owners. A thread that's right at its limits can cause that with every call, so keep to small slabs there, or give a large allowance. With slabs of 32 MiB and the default allowance, such a call takes over 3 ms.

## What's proved, and what's tested
The proofs hold for any options and any number of threads. They all share two gaps:
- **They're about steps, and no proof can see a lock.** A call is made of steps, such as taking a block or moving a slab. Each step is proved, supposing that it's given the right heaps and that no other thread is in them. What each call does with its steps is proved only as far as it's said below. That the steps add up to a correct call, and that the locks keep other threads out, is only tested.
- **They're about calls that return.** What happens when a job is stopped is only tested.

### Proved
**Your blocks**
- A small request gets the smallest block size that holds it, which adds at most 16 bytes or less than a quarter.
- An allocation takes a block that wasn't live. It comes from the heap's fullest group with room, and so does any slab that another thread adopts from that heap. A heap only says that it has no room if it has none.
- A handle leads back to the block that it was made for, however many slabs and blocks there are.
- A read returns the block's bytes, and a write changes just the bytes that it names. No allocation, free or write changes another live block, and moving a slab changes none.
- Each slab is in exactly one heap. A free, a read or a write starts at the heap that the handle remembers, and if the slab has moved, changes nothing there and is sent on toward the owner.
- By the time it returns, a free has been done exactly once, and a read or a write has been done. A write leaves the handle remembering the owner.
- An AutoBlock's cleanup names its own block, and `free` frees that block once, without running the cleanup as well.

**The limits**
- A heap's `held` and `used` are those of its slabs, and its total of large blocks is right. No slab outgrows its size, and a freed large block isn't kept.
- A thread can only go over its limits when it adopts a slab, loses one under a cap, has a block freed or is part of a retirement. The same call then takes slabs from it until it's within them, and there's always a sparse one to give up.
- The slabs of each block size are within the formula in "The limits", for the peak that the allocator has counted. That peak starts at 0, and only rises to a count of what all the heaps use.
- A released slab's id is used again before a new one is made.

**The cap**
- The slabs and large blocks together are within the cap. A large block is counted before a heap keeps it. The proof supposes that each one is only taken off the count once, and at its own size.
- An allocation only fails with `OverCap` if no heap has a free block of that size, and there'd be no room with every empty slab gone. It has then moved and released no slab.
- A slab that's released to make room is empty. It's of the block size that has the most empty slabs in that heap, or the smallest such size.
- `most_held` starts at 0, and rises just as far as what's held. Once a stopped call's large block has been taken back, it's only proved to be between what's held and the cap.

**Retiring**
- A retirement passes on every slab unchanged, even an empty one, until the retiring thread holds nothing. Only then does the successor give up what's over its limits.
- It leaves the other threads' heaps, the large blocks, the peaks and the counts of calls alone.
- It fails just if a number has no heap, and names the first such number. It then changes nothing, and nor does naming one thread twice.

### Only tested
These are tested against simple models of the allocator, in simulated races and on real threads:
- No other thread sees a slab between owners, a thread over its limits or a retirement half done, and a peak is counted at one moment.
- A block stays live from its allocation to its free, and a call catches up with a slab that keeps changing owners.
- A call hands you the block or the bytes that the heap answered with, and `allocate` only fails with `NoSuchThread` for a number with no heap.
- A request that isn't refused gets its block. That is, taking sparse slabs from other threads always makes room at the bound, which is proved only as arithmetic, and making room under a cap always succeeds. The process would end if either failed.
- A refusal takes no memory for the block, and a call that's stopped before it has a large block's memory gives the room back.
- A free takes effect near the process's memory limit, and a stopped job's AutoBlocks are each freed once, with nobody else's. Both rest on where the runtime stops a job.
- A report's numbers are right. So are the choices of which sparse slab is given up, which thread makes room or lends a block under a cap, and how many slabs are released.
- A cap that's never reached changes nothing for small blocks.
- Steady work within the allowance takes one lock for each call, and no call moves a slab only to move it back. Both are tested without a cap.
- Under a full cap, a slab that two threads draw on stays where it is, and however they take turns, at most 4 KiB of it is moved for each allocation.
- The memory that's really taken from the runtime stays near what's held, and a heap's records shrink after a rush. test/real_memory.stet checks that with threads that take turns, rushes under a cap, retirements and a long run.

### Checked at run time
- A call panics if a read or a write goes outside its block, or if the block came from another allocator.
- The allocator also checks itself: a block that's freed is live, no slab is put in a heap twice, and its indexes and sums are in range. If one of those fails while a lock is held, or memory runs out then, the process ends.
