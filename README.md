# heaps
A memory allocator for Stet programs, with a heap for each thread and a bound on what they hold together. When work passes between threads, one thread's rush doesn't leave it sitting on memory that the others need.

Blocks of one size are carved from equal *slabs*, which each heap files in groups by how many eighths are in use. A heap that gets too empty hands sparse slabs, live blocks and all, to a common heap, where other threads adopt them. The design follows Hoard (Berger and others, 2000).

## Using it
Add the package with `stet add PATH/TO/THIS/FOLDER acme/heaps`, and write `trusted` at the end of its line in package.stet. Stet asks that of any package that holds several locks at once. This one reaches no files, network or programs.

```stet
import cores
import acme/heaps { Heaps }

fn main() {
  with Heaps = heaps.new(threads: 4) {
    cores.each(4, thread => {
      var block = heaps.allocate(thread, 5)
      block.write(0, "hello")
      Console.print(block.contents().utf8_lossy())
      block.free()
    })

    Console.print("{heaps.report()}")
  }
}
```

| Call | What it does |
|-|-|
| `new(threads, options)` | Makes an allocator. Provide it as `Heaps`, around the code that starts the threads. |
| `allocate(thread, size)` | Returns a `Block` from that thread's heap, or fails with `NoSuchThread` or, under a cap, `OverCap`. Like malloc's, its bytes may be left from a freed block. |
| `block.write(at, bytes)`, `block.read(at, edit into)`, `block.contents()` | Copy bytes in and out, under the lock of the heap that owns the slab. Going past `block.size` panics. |
| `block.free()` | Frees it, from any thread. A Block can't be copied, so freeing it twice or using it afterward doesn't compile. |
| `retire(thread, successor)` | Passes all of a thread's slabs to another, or fails with `NoSuchThread`. See "Retiring a thread", below. |
| `report()` | What each heap and each block size holds and uses, the bound, how many calls took one lock, and any cap's numbers. It briefly holds every lock. |

demo/main.stet passes translation jobs between four threads, and prints a report. Build and run it with `stet build demo/main.stet -o tmp/demo && tmp/demo`.

## The limits
| Option | Default | Meaning |
|-|-|-|
| `slab_size` | 64 KiB | A power of two, from 128 bytes to 1 GiB. A block of over an eighth of this is *large*, and gets memory of exactly its own size. |
| `allowance` | 4 MiB | The bytes that a thread may always leave unused. Give it a slab or two for each block size in use, or many calls will go to the common heap. |
| `unused_eighths` | 2 | The fraction *f* of its slabs that a thread may leave unused, from 1 to 7 eighths. |
| `cap` | none | The most bytes that may be held, from 0 up. See "A cap on the memory", below. |

Other requests are rounded up to a *block size*: a multiple of 16 up to 128, and then four steps to each power of two. They count as used at that size.

**Each thread,** after every call, has `unused <= allowance` or `unused <= f * held`.

**The total** held is at most the live large blocks, plus this for each block size that's been used:

    peak / (1 - f) + threads * slab_size

Here `peak` is the most of that size that was ever in use at one moment, in all threads together. It has to be the peak, because blocks never move, and one live block keeps its whole slab. The report's bound uses the peaks that the allocator has counted, so it can be tighter than this, and is never looser.

`held` counts slabs and large blocks. It leaves out your Block handles, of 24 bytes each, and whatever Stet's runtime keeps of the memory that's handed back to it. It also leaves out the records:
- about 130 bytes for each slab, two bits for each of its blocks, and about 50 bytes for each large block. A heap may have room for four times as many as it has now.
- for each slab at the allocator's largest, 12 bytes, and up to 4 more in every heap. These never shrink. They only matter with small slabs and many threads: with slabs of 4 KiB, every ten threads add 1% of the peak.

## A cap on the memory
With `heaps.new(4, Options { cap: 512 << 20 })`, what's held is never over 512 MiB. `allocate` fails with `OverCap { size, cap }` just when no heap has a free block of that size, and a new slab or large block wouldn't fit even with every empty slab released. Nothing waits for room, and frees, reads and writes are never refused.

To turn a job away, **free the blocks that it already has.** A block that's only dropped keeps its room for good, so don't just let the failure pass up.

```stet
import acme/heaps { Block, OverCap }

// Returns a block for each sentence, or none if there isn't room for them all.
fn read_in(thread: Size, sentences: [Text]) -> List<Block>? {
  var job = List<Block>()
  for sentence in sentences {
    var block = heaps.allocate(thread, sentence.size) catch OverCap(_) {
      for allocated in take job { allocated.free() }
      return none
    }

    block.write(0, sentence)
    job.push(block)
  }

  job
}
```

`stet run demo/turn_away.stet` does that, and prints a report at the refusal.

**Making room.** If a new slab or large block doesn't fit, and the request isn't refused:
1. Just enough empty slabs are released, whatever the allowance. Each comes from the thread that has the most, and from its block size with the most. Ties go to the lowest thread and the smallest size.
2. If there's no empty slab, the thread adopts another's slab of that size, from the fullest group with room. A tie goes to the lowest thread. Both then give up whatever is over their limits.

**Choosing a cap.** Run under a huge one, and read `most_held` in the report's `cap`, which also has its `size` and `refusals`. After a refusal, the report's `block_sizes` and `large` show what's pinning the memory. One live block pins its whole slab, so look for a size that holds much more than it uses. A cap that's less than a slab refuses every small block.

**The cap leaves out** all that `held` does, above, and the rest of your program. So set it well below the memory that you have.
- Handles and records grow with the number of blocks. With blocks of 16 bytes, the handles alone take one and a half times the cap.
- The runtime may keep the pages of a slab that's released. Filling a cap of 1 GiB with one size after another took 1.25 GiB of resident memory, and nothing here limits that.
- In an isolated call, a new large block or a slab that's moved or released is copied, and for that moment takes its memory twice.

## Retiring a thread
When a worker stops, its heap keeps its slabs and allocates nothing from them. Pass them to the worker that takes over its jobs:

```stet
var job = heaps.allocate(3, 5)
job.write(0, "hello")

heaps.retire(thread: 3, successor: 0)  // Thread 3 now holds nothing.

Console.print(job.contents().utf8_lossy())  // Its blocks go on working.
job.free()
```

The successor takes over every slab, whether full, partly used or empty, and allocates from them as from its own. **Its limits still apply,** so if the two heaps together have too much unused, it gives up the excess in the same call. Large blocks stay as they are. The retired number can allocate again, starting from its empty heap.

- Any thread may call it at any time, even while others use those heaps or their blocks. No report shows it half done.
- If either number has no heap, it fails with `NoSuchThread` for the first such number, and changes nothing. Otherwise, naming one thread twice changes nothing.
- A cap never refuses it. It isn't in the report's counts of calls, and records no peak.
- It holds both threads' locks and the common heap's until it's done. That took 4 ms for 1 GiB in slabs of the default size, and 1 s in slabs of 128 bytes. An isolated call copies each slab, which made the first 80 ms.
- A block's handle still names the old heap, as after any move of its slab. So a read or a free takes three locks, one of them the common heap's, until a write to that block has found the new owner. With no other thread in the way, such a read took 16 ns and not 5.

## Speed
bench/service.stet is a translation service of four threads, which makes 50 million allocations and frees, and reads and writes its sentences. On four cores it takes about 4.5 s and 130 MB with a rush of 200,000 sentences every 200 jobs, and 2 s with one every 800. The first is slower because each rush is read in from the same heap that the last is being freed into. These times vary by a third with how far apart the cores are.

From bench/main.stet on four cores, this is roughly the time that one thread takes for one allocation or free:

| Workload | 1 thread | 4 threads | Calls that took one lock |
|-|-:|-:|-:|
| Allocate and free at once | 14 ns | 24 ns | over 99% |
| Replace blocks at random, among 10,000 | 28 ns | 37 ns | over 99% |
| The same, with all threads in one heap, for comparison | 28 ns | 450 ns | over 99% |
| Every block is freed by the next thread | 18 ns | 100 ns | over 99% |
| Grow to a million blocks each, and free them all in no order | 70 ns | 400 ns | 65% |

A free, a read or a write locks the heap that owns the slab. So it can wait for a thread that's allocating there at that moment, as in the fourth row, and frees into surrendered slabs all share the common heap's lock, as in the fifth.

A cap that isn't in the way adds no lock for a small block, and the common heap's for allocating or freeing a large one. Refusing and making room briefly hold every heap's lock, so they take longer with more threads.

In `tasks.isolated`, a worker or a server's request, the runtime copies a slab each time that it changes owners. A thread that's right at its limits can cause that with every call, so keep to small slabs there, or give a large allowance. With slabs of 32 MiB and the default allowance, such a call takes over 3 ms.

## What's proved, and what's tested
The proofs cover calls that return, with any options and any number of threads.

**Proved of one heap,** for whatever is done under its lock:
- A request gets the smallest block size that holds it, which adds at most 16 bytes or less than a quarter.
- An allocation takes a block that wasn't live, from the fullest group that has room, and only reports no room if there's none. The slab that the common heap hands on is from its fullest group with room too.
- A handle leads back to the block that it was made for, however many slabs and blocks there are.
- A read returns the block's bytes, and a write changes just the bytes that it names. No allocation, free or write changes another live block, and that includes the early stores into free blocks.
- A free, a read or a write acts on the slab that its handle names. If the heap doesn't have that slab, nothing changes, and the caller is sent to the common heap, or from there to the owner.
- A heap's totals are those of its slabs and large blocks. A slab's bytes never outgrow its size, and nothing is kept of a freed large block. A new slab id is only made when no old one is spare.
- A heap that's over its limits always has a sparse slab to give up.
- Its count of empty slabs is right. The one that it releases for a cap is empty, and of the block size with the most, or the smallest of those. The slab that it hands to another thread is from its fullest group with room.

**Proved of all the heaps together,** as true of a new allocator and kept by each step that a call is made of (proofs/heaps.stet):
- Each slab is in exactly one heap, which is the one that the directory names. A slab that has a live block changes owners with nothing in it changed.
- The ledger counts exactly the slabs that the heaps hold. So those are within the formula, for the ledger's peaks. A peak starts at 0, and only rises to a count of what all the heaps use of that size.
- Under a cap, the ledger counts the large blocks too, and all that's held is within the cap. The most ever held starts at 0, and each step raises it just as far as the total. The exception is the step that takes back a stopped call's block, after which it's only proved to be between the total and the cap.
- The test for a refusal says yes exactly when no heap has a free block of the size, and there'd be no room with every empty slab gone.
- Passing a slab to a successor changes nothing in any slab, even an empty one. It leaves the ledger, the large blocks, the counts of calls and the other threads' heaps alone. It only finds none to pass on when the retiring thread holds nothing.
- Only four steps can take a thread over its limits: adopting a slab, losing one to another thread under a cap, a small block's free that's made together with the common heap, and passing a slab to a successor.

**Proved of each call:**
- After any of the first three of those steps, it surrenders that heap's slabs until the heap is within its limits.
- A retirement between two different threads passes slabs on until there's none left, and only then surrenders the successor's, until it's within its limits. It takes no other step. It fails just if a number has no heap, and names the first. Then, or if it's given one thread twice, it takes no step at all.
- An allocation only fails with `OverCap` if that test said yes, and has then moved and released no slab. Under a cap, a large block is counted before a heap keeps it.
- A free is done exactly once, and a read or a write doesn't return until a heap has done it. Each starts at the heap that the handle remembers, and a write remembers where it ended.

**Where the proofs stop.** No claim can see which locks are held. The proof of each step supposes that no other thread is in its heaps meanwhile, and that it's given the number of one of this allocator's heaps, and of a thread's where it needs one. The proofs about a cap also suppose that a large block's handle has its size, and that a heap only keeps a large block that was counted. That the steps add up to the rules for whole calls is an argument, and not one proof. So these are only tested, against plain models, in simulated races and on real threads:
- The locks are held for long enough. No other thread sees a slab between owners, a thread over its limits or a retirement half done, and a peak is counted at one moment.
- A block stays live from its allocation to its free, across all the calls between, and a call that's chasing a slab catches it.
- A call hands you the block or the bytes that the heap answered with.
- Cutting other threads back always makes room at the bound. Only its arithmetic is proved, and the process would end if it failed.
- Making room under a cap always succeeds if the request isn't refused. The process would end if it didn't.
- A refusal takes no memory for the block, and a call that's stopped before it has a large block's memory gives the room back.
- A report's numbers, which are those of a plain version that searches for every slab. That also covers which sparse slab is given up, which thread makes room under a cap, and how many slabs are released.
- A cap that's never reached changes nothing for small blocks.
- Steady work within the allowance takes one lock for each call, and no call moves a slab for nothing.
- The memory that's really taken from the runtime, spare capacity included. test/real_memory.stet limits that through heavy turns, rushes under a cap, retirements and a long run, and checks that a heap's records shrink after a rush.

**Checked at run time:** reads and writes stay inside their block, a block goes back to the allocator that it came from, a block that's freed is live, a slab is never put on a heap's shelves twice, and the allocator's own indexes and sums are in range. If one of the last three fails, or memory runs out, under a lock, the process ends.
