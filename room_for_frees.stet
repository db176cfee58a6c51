// The room that the common heap keeps in its records, so that a free needs no memory.
//
// Near the process's memory limit, the runtime stops a free that adds to it (see `Block.free`). Yet
// a free can surrender any slab, which then needs a place on the common heap's shelves, or release
// one, whose id then joins the spare ones. So every slab has room for both, from when it's made
// until it's released. test/real_memory.stet and test/short_of_memory.stet check that it does.

part of heaps

claim never uses Directory.add except [LockedHeap.make_slab]
claim never uses Directory.remove except [LockedHeap.release]

// Returns none if the bound or the cap has no room for another slab.
fn LockedHeap.make_slab(edit self, class: Class) -> Slab? {
  if not @ledger.add_slab(class) { return none }
  id = @directory.add(common)
  @directory.keep_room_to_remove_all()
  @shelves.keep_room_for(@directory.slab_count(), ids: @directory.owners.size)
  Slab.new(id, class, @shelves.options.slab_size)
}

// Returns an empty slab's memory to the runtime.
fn LockedHeap.release(edit self, take slab: Slab) {
  @directory.remove(slab.id)
  @ledger.remove_slab(slab.class())
  @shelves.keep_less_room(@directory.slab_count())
}
