// One heap's blocks that are too large for a slab. Each has memory of exactly its size, which goes
// back to the runtime when it's freed. So none of it is ever unused, and it never changes owners.
import ./shelves { Slot }

pub type LargeBlocks {
  pub readonly total_size: Size = 0,
  // A slot that has no bytes is vacant.
  pub readonly blocks: List<List<u8>> = [],
  vacant: List<Slot> = [],
}
  // The total counts every byte that's kept.
  claim @total_size == @blocks.sum(block => block.size)

  // Each vacant slot is listed once, and no other is.
  claim every slot in @vacant { slot < @blocks.size and @blocks[slot].is_empty() }
  claim every slot, block in @blocks {
    not block.is_empty() or any vacant in @vacant { vacant == slot }
  }
  claim every j in 0..@vacant.size {
    every i in 0..j { @vacant[i] != @vacant[j] }
  }

pub fn LargeBlocks.new() -> LargeBlocks { LargeBlocks {} }

pub fn LargeBlocks.insert(edit self, take bytes: List<u8>) -> Slot {
  require not bytes.is_empty()

  // It takes no other block's slot, and only adds a slot when none is vacant.
  claim if (old @blocks).any(block => block.is_empty()) {
    result < old @blocks.size
      and (old @blocks)[result].is_empty()
      and @blocks == (old @blocks).with_item_at(result, bytes)
  } else {
    result == old @blocks.size and @blocks == old @blocks + [bytes]
  }

  slot = @vacant.pop() else {
    @blocks.push([])
    Slot(@blocks.size - 1)
  }

  @total_size += bytes.size
  @blocks[slot] = bytes
  slot
}

pub fn LargeBlocks.free(edit self, slot: Slot) {
  require not @blocks[slot].is_empty()
  claim @blocks == (old @blocks).with_item_at(slot, [])

  @total_size -= @blocks[slot].size
  @blocks[slot] = []
  @vacant.push(slot)
}

pub fn LargeBlocks.read(self, slot: Slot, at: Size, edit into: [u8]) {
  claim into == @blocks[slot][at..at + into.size]

  into.copy_from(@blocks[slot][at..at + into.size])
}

pub fn LargeBlocks.write(edit self, slot: Slot, at: Size, bytes: [u8]) {
  spec was = (old @blocks)[slot]
  claim @blocks == (old @blocks).with_item_at(slot, was[..at] + bytes + was[at + bytes.size..])

  @blocks[slot][at..at + bytes.size].copy_from(bytes)
}
