# Notes

## Open questions about the spec
- **Is "actual use" the use now, or at its peak?** Blocks never move, so one live block keeps a whole slab, and no useful bound on the total can follow the present use. So each thread's limit is on its present use, and the bound on the total is on each block size's peak across all threads together. It never adds up the threads' separate peaks.
- **Is a thread's limit on its whole heap, or on each block size?** The spec says "each thread's unused space", so it's on the whole heap.
- **Is rounding "use"?** A block counts as used at its rounded size. The end of a slab that's too short for a block counts as unused.

## Rules that must always hold
1. My block is mine alone. It's as large as I asked, and keeps what I wrote until I free it, whoever owns its slab.
2. After every call, each thread's unused space is within its fixed allowance or its permitted fraction.
3. All the memory that's held stays within the stated bound, however work moves between threads.
4. An allocation comes from the fullest group of slabs that has room.
5. A free reaches the right slab, exactly once, even while that slab is changing owners.
6. Most calls take one lock, which is a thread's own heap's.
