// One heap's blocks that are too large for a slab. Each has memory of exactly its size, which goes
// back to the runtime when it's freed. So none of it is ever unused, and it never changes owners.
import ./shelves { Slot }

pub type LargeBlocks {
  pub readonly total_size: Size = 0,
  blocks: List<List<u8>> = [],
  vacant: List<Slot> = [],
}

pub fn LargeBlocks.new() -> LargeBlocks { LargeBlocks {} }

pub fn LargeBlocks.insert(edit self, take bytes: List<u8>) -> Slot {
  slot = @vacant.pop() else {
    @blocks.push([])
    Slot(@blocks.size - 1)
  }

  @total_size += bytes.size
  @blocks[slot] = bytes
  slot
}

pub fn LargeBlocks.free(edit self, slot: Slot) {
  @total_size -= @blocks[slot].size
  @blocks[slot] = []
  @vacant.push(slot)
}

pub fn LargeBlocks.read(self, slot: Slot, at: Size, edit into: [u8]) {
  into.copy_from(@blocks[slot][at..at + into.size])
}

pub fn LargeBlocks.write(edit self, slot: Slot, at: Size, bytes: [u8]) {
  @blocks[slot][at..at + bytes.size].copy_from(bytes)
}
