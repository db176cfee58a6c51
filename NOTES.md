# Notes

## Open questions about the spec
- **Is "actual use" the use now, or at its peak?** Blocks never move, so one live block keeps a whole slab, and no useful bound on the total can follow the present use. So each thread's limit is on its present use, and the bound on the total is on each block size's peak across all threads together. It never adds up the threads' separate peaks.
- **Is a thread's limit on its whole heap, or on each block size?** The spec says "each thread's unused space", so it's on the whole heap.
- **Is rounding "use"?** A block counts as used at its rounded size. The end of a slab that's too short for a block counts as unused.
- **May each heap keep 4 bytes for every slab that the allocator had at its peak?** It's the table that takes a handle to its slab, and the one record of a heap that doesn't shrink after a rush. That's under 0.01% of the peak for each thread with the default slabs, but 3% with the smallest. A map would shrink, but made bench/service.stet about 8% slower, so the table was kept.
- **May a free from another thread be put off?** It would spare the two threads their turns at one lock, which is most of what's left of the time when jobs pass between threads. But an allocation could then miss the fullest group with room, so every free takes effect before it returns.
- **Which comes first, a thread's limit or one lock for most calls?** The limit does, since the spec says "after every call". A thread that's past its allowance and right at its fraction can't keep one more slab. If it then allocates and frees one block over and over, every call takes the common heap's lock, and about eight times as long. Freeing every fourth block of 64 MB gets there. Where the slab changes owners with each such call, an isolated call also copies it (README.md, Speed). The alternative is to let a thread go a slab over its limit for a while.
- **May the package need `trusted`?** Stet only lets a trusted package hold two locks at once. That is what keeps a slab from ever being between owners, and makes a report exact, so it was chosen over a design that needs no trust.

## Rules that must always hold
1. My block is mine alone. It's as large as I asked, and keeps what I wrote until I free it, whoever owns its slab.
2. After every call, each thread's unused space is within its fixed allowance or its permitted fraction.
3. All the memory that's held stays within the stated bound, however work moves between threads.
4. An allocation comes from the fullest group of slabs that has room.
5. A free reaches the right slab, exactly once, even while that slab is changing owners.
6. Most calls take one lock, that of a single thread's heap.

## Other rules that a user would notice
- A block that's dropped without `free` stays in use until the allocator's `with` ends.
- A block may have no bytes. It still takes 16.
- Several threads may use one thread number. They then share that heap, its lock and its limits.
- A heap that's over its limits gives up the emptiest slab of the block size with the most unused space, and repeats that until it's within them. An allocation can cause this, as well as a free.
- A thread adopts the common heap's fullest slab of the size before any new one is made. If that's the first slab that it would then have to give up, it takes its block and leaves the slab there.
- When a block size is at its bound, other threads lose sparse slabs of that size even if they're within their allowance. Each may keep one slab's worth unused, or its fraction.
- The common heap keeps no empty slab. Its memory goes straight back to the runtime.
- Large blocks don't count toward a thread's fraction, and allocating one counts as a call with more than one lock.
- With 128 threads or more, the runtime has some heaps share a lock.
- A block's handle can name the heaps of the first 65,535 threads. Later threads work the same, but their reads, writes and frees all go through the common heap's lock.
- A report records the present use as a peak if it's the highest yet, so asking for one can raise the bound toward the true one.
- The report's counts of calls cover allocations and frees, and not reads or writes.
