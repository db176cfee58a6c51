// Blocks that come back when the job that has them is stopped. Only the runtime knows who has a
// value at that moment, so each of these has a cleanup.

part of heaps

// Like a Block, but it's freed if it's dropped, or if a panic or a limit stops the job that has it.
pub unique type AutoBlock {
  pub readonly size: Size,
  // A cleanup can't hold a Block or see a later change, so these two are the block's as it began.
  allocator: tasks.Notify,
  address: Address,
  block: Block,
} cleanup free_at(size, allocator, address)
  claim (@size, @allocator) == (@block.size, @block.allocator)
  claim @address.position() == @block.address.position()

// A job that has passed a limit runs on until its next change to shared state (`stet doc 7.7`). So
// the change that allocates a block has to be the last before its cleanup is set, and the one that
// frees it the last before that's canceled or ends. Otherwise a stop could come between the two.

// Does what `allocate` does, for a block that's never left behind.
pub fn allocate_auto(thread: Size, size: Size) -> AutoBlock fails NoSuchThread | OverCap
    uses Heaps {
  block = allocate(thread, size)
  AutoBlock { size: block.size, allocator: block.allocator, address: block.address, block }
}

// Dropping it frees it too, but this starts from the heap that the last write found.
pub fn AutoBlock.free(take self) uses Heaps {
  claim if succeeds {
    free_at.calls.size == 1 and free_at(@block.size, @block.allocator, @block.address) called
  }

  free_at(@size, @allocator, @block.address)
  @cancel_cleanup()
}

pub fn AutoBlock.read(self, at: Size, edit into: [u8]) uses Heaps {
  require at + into.size <= @size

  @block.read(at, edit into)
}

pub fn AutoBlock.contents(self) -> List<u8> uses Heaps { @block.contents() }

pub fn AutoBlock.write(edit self, at: Size, bytes: [u8]) uses Heaps {
  require at + bytes.size <= @size

  @block.write(at, bytes)
}

fn free_at(size: Size, allocator: tasks.Notify, address: Address) {
  claim Block.free.calls.size == 1
  claim before Block.free(block) { identical(block, Block { size, allocator, address }) }

  Block { size, allocator, address }.free()
}
