# Notes

## Open questions about the spec
There are none.

## Rules that must always hold
1. My block is mine alone. It's as large as I asked, and keeps what I wrote until I free it, whoever owns its slab, and through any retirement or making of room.
2. After every call, each thread's unused space is within its fixed allowance or its permitted fraction.
3. All the memory that's held stays within the stated bound, however work moves between threads, and however room is made under a cap.
4. An allocation comes from the fullest group of slabs that has room.
5. A free reaches the right slab and takes effect exactly once, before it returns, even while that slab is changing owners or memory is short. A job's free only has to do so up to 17/16 of the process's memory limit. That's worth a slower free for every program.
6. Most calls take one lock, that of a single thread's heap. Where this clashes with rule 2, rule 2 wins.
7. What's held is never over my cap, even for a moment, however many threads ask at once.
8. I'm never refused while there's a free block of my size anywhere, or while releasing empty slabs would make room.
9. No report shows a retirement half done.
10. A stopped job takes nobody else's blocks with it. Its own AutoBlocks come back, as far as they can be freed under rule 5 in the time that the runtime gives their cleanups.

## Other rules that a user would notice
### Blocks
- A block may have no bytes. It still takes 16.
- Blocks and AutoBlocks can share an allocator and its slabs, but neither can be turned into the other.

### Threads and slabs
- Several threads may use one thread number. They then share that heap, its lock and its limits.
- With 128 threads or more, the runtime has some heaps share a lock.
- A block's handle can name the heaps of the first 65,535 threads. Later threads work the same, but their reads, writes and frees all go through the common heap's lock.
- A thread's limits are on its whole heap, and not on each block size. They leave out its large blocks. The end of a slab that's too short for a block counts as unused.
- A heap that's over its limits gives up the emptiest slab of the block size with the most unused space, and repeats that until it's within them. An allocation can cause this, as well as a free. So can a retirement, and the successor may then give up a slab of its own.
- A thread that's past its allowance and right at its fraction can't keep one more slab. If it then allocates and frees one block over and over, every call takes the common heap's lock, and several times as long.
- A thread adopts the common heap's fullest slab of the size before any new one is made. If that's the first slab that it would then have to give up, it takes its block and leaves the slab there.
- When a block size is at its bound, other threads lose sparse slabs of that size even if they're within their allowance. Each may keep one slab's worth unused, or its fraction.
- The common heap keeps no empty slab. Its memory goes straight back to the runtime.
- A retirement passes on the slabs that the thread has at that moment, and leaves no forwarding behind. So if two threads name each other at once, one of them ends up with the slabs of both.
- Within a group, a successor allocates from the slabs that it took over before its own.

### Reports
- A report records the present use as a peak if it's the highest yet, so asking for one can raise the bound toward the true one.
- The report's counts of calls cover allocations and frees, and not reads or writes. A call counts as taking more than one lock if it allocates a large block, frees one under a cap, or borrows a block from another thread's slab.

### Under a cap
- A refusal changes nothing but the count of refusals. It doesn't record a peak, so it never raises the bound.
- A block size that's at its bound cuts other threads back before the cap makes any room, unless the request is refused.
- The borrowed blocks that lead to an adoption are counted for each lender and block size, whichever slab they came from and whoever asked.
- The most ever held counts a moment inside a call. An allocation can make a slab, and then give up an empty one to get within its thread's limits. No report can see both at once, but the cap has to have room for both. So a run under a cap of that size goes just as it did under a huge one.
- A large block is held from the moment that it's granted, which is just before its memory is taken. So a report or another thread's refusal can count a block whose call hasn't returned. If the runtime stops that call first, the room comes back, and the block is taken out of the most ever held. Of two calls that are stopped at once, one may stay in that figure.
