# Notes

## Open questions about the spec
- **Can a free take effect when the process is more than a sixteenth over its memory limit?** Rules 12 and 13 ask for that, but the runtime then lets no job change shared state, not even in a cleanup. So a job's free is lost there, and README.md gives that limit.
- **Is rule 12 worth a slower free?** The ticket also wants a program that asks for nothing to be as fast as before. Rule 12 wins: every free takes its lock in the way that the runtime spares, which adds about a fifth to an allocation and its free, up to a half if the slab has moved, and a tenth to bench/service.stet. Doing that only when memory looks short cost half as much, but then some calls were still stopped when memory rose quickly.
- **Can a stopped job have too many blocks to get back?** Rule 13 says no, but the runtime gives its cleanups ten times its CPU limit, which frees about a million blocks for each second. Only the runtime knows which blocks a job still had, so they can't be freed in bulk. README.md gives that limit.

## Rules that must always hold
1. My block is mine alone. It's as large as I asked, and keeps what I wrote until I free it, whoever owns its slab.
2. After every call, each thread's unused space is within its fixed allowance or its permitted fraction.
3. All the memory that's held stays within the stated bound, however work moves between threads.
4. An allocation comes from the fullest group of slabs that has room.
5. A free reaches the right slab, exactly once, even while that slab is changing owners.
6. Most calls take one lock, that of a single thread's heap.
7. What's held is never over my cap, even for a moment, however many threads ask at once.
8. I'm never refused while there's a free block of my size anywhere, or while releasing empty slabs would make room.
9. Making room loses nobody's bytes or frees, and keeps each thread's limits and the bound.
10. My blocks keep their bytes, and every free takes effect exactly once, even while their thread is retiring.
11. No report shows a retirement half done.
12. A free that I call takes effect exactly once, however short of memory the process is.
13. Where I ask for it, a stopped job keeps none of its blocks, and takes nobody else's with it.

## Other rules that a user would notice
- A Block that's dropped without `free` stays in use until the allocator's `with` ends.
- Blocks and AutoBlocks can share an allocator and its slabs, but neither can be turned into the other.
- A block may have no bytes. It still takes 16.
- Several threads may use one thread number. They then share that heap, its lock and its limits.
- A heap that's over its limits gives up the emptiest slab of the block size with the most unused space, and repeats that until it's within them. An allocation can cause this, as well as a free.
- A thread adopts the common heap's fullest slab of the size before any new one is made. If that's the first slab that it would then have to give up, it takes its block and leaves the slab there.
- When a block size is at its bound, other threads lose sparse slabs of that size even if they're within their allowance. Each may keep one slab's worth unused, or its fraction.
- The common heap keeps no empty slab. Its memory goes straight back to the runtime.
- Large blocks don't count toward a thread's fraction, and allocating one counts as a call with more than one lock.
- With 128 threads or more, the runtime has some heaps share a lock.
- A block's handle can name the heaps of the first 65,535 threads. Later threads work the same, but their reads, writes and frees all go through the common heap's lock.
- A report records the present use as a peak if it's the highest yet, so asking for one can raise the bound toward the true one.
- The report's counts of calls cover allocations and frees, and not reads, writes or retirements.
- A refusal changes nothing but the count of refusals. It doesn't record a peak, so it never raises the bound.
- A block size that's at its bound cuts other threads back before the cap makes any room, unless the request is refused.
- A block that's borrowed from another thread's slab counts as a call with more than one lock. The borrowed blocks that lead to an adoption are counted for each lender and block size, whichever slab they came from and whoever asked.
- Under a cap, freeing a large block counts as a call with more than one lock.
- A retirement passes on the slabs that the thread has at that moment, and leaves no forwarding behind. So if two threads name each other at once, one of them ends up with the slabs of both.
- Within a group, a successor allocates from the slabs that it took over before its own.

### Decided by the owner
- **The bound on the total follows the peak use,** of each block size across all threads together. It never adds up the threads' separate peaks. Each thread's limit is on its present use.
- **A thread's limit is on its whole heap,** and not on each block size.
- **Rounding is use.** A block counts as used at its rounded size. The end of a slab that's too short for a block counts as unused.
- **Each heap keeps 4 bytes for every slab that the allocator had at its peak.** A map in that table's place would shrink, but was about 8% slower.
- **A free from another thread is never put off.** It takes effect before it returns, so that no allocation misses the fullest group with room.
- **A thread's limit comes before one lock for most calls.** A thread that's past its allowance and right at its fraction can't keep one more slab. If it then allocates and frees one block over and over, every call takes the common heap's lock, and about eight times as long.
- **The package needs `trusted`,** since it holds several locks at once. That keeps a slab from ever being between owners, and makes a report exact.
- **The most ever held counts a moment inside a call.** An allocation can make a slab, and then give up an empty one to get within its thread's limits. No report can see both at once, but the cap has to have room for both. So a run under a cap of that size goes just as it did under a huge one.
- **Under a cap, a large block is held from the moment that it's granted,** which is just before its memory is taken. So a report or another thread's refusal can count a block whose call hasn't returned. If the runtime stops that call first, as it does an isolated call that runs out of memory, the room comes back, and the block is taken out of the most ever held. Of two calls that are stopped at once, one may stay in that figure.
- **A successor gives up its excess in the same call.** Two heaps that are each within their limits can be over them together. So it takes every slab, and then gives up what's over, as any heap does. That can be a slab of its own, and an empty one is released.
