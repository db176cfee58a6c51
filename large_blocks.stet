// One heap's blocks that are too large for a slab. Each has memory of exactly its size, which goes
// back to the runtime when it's freed. So none of it is ever unused, and it never changes owners.
import ./high_water { HighWater }
import ./shelves { Slot }

pub type LargeBlocks {
  pub readonly total_size: Size = 0,
  // A handle names its block's slot. In a list, one block with a high slot would keep all the rest.
  pub readonly blocks: Map<Slot, List<u8>> = Map(),
  next_slot: Slot = 0,
  high_water: HighWater = HighWater.new(),
}
  // The total counts every byte that's kept.
  claim @total_size == @blocks.values().sum(block => block.size)

// Whether every other slot has the block that it had, or still has none.
pub spec fn LargeBlocks.changed_only(self, slot: Int, before: LargeBlocks) -> Bool {
  every other: Slot { other == slot or @in_slot(other) == before.in_slot(other) }
}

pub spec fn LargeBlocks.in_slot(self, slot: Int) -> List<u8>? { @blocks.get(try Slot.of(slot)) }

pub fn LargeBlocks.new() -> LargeBlocks { LargeBlocks {} }

pub fn LargeBlocks.insert(edit self, take bytes: List<u8>) -> Slot {
  require @blocks.size <= Slot.max_value()
  claim (old self).in_slot(result) is none and @in_slot(result) == bytes
  claim @changed_only(result, old self)

  // The slots are taken in turn, and once they've wrapped around, some may still be in use.
  while @blocks.has(@next_slot) { @next_slot +%= 1 }
  slot = @next_slot
  @next_slot +%= 1
  @total_size += bytes.size
  @blocks.put(slot, bytes)
  slot
}

pub fn LargeBlocks.free(edit self, slot: Slot) {
  claim (old self).in_slot(slot) is not none and @in_slot(slot) is none
  claim @changed_only(slot, old self)

  bytes = @blocks.swap_remove(slot) else panic("a block is only freed while it's live")
  @total_size -= bytes.size
  if @high_water.should_shrink(@blocks.size) { @blocks.shrink_to_fit() }
}

pub fn LargeBlocks.read(self, slot: Slot, at: Size, edit into: [u8]) {
  claim @in_slot(slot) is some(block) and into == block[at..at + into.size]

  into.copy_from(@blocks[slot][at..at + into.size])
}

pub fn LargeBlocks.write(edit self, slot: Slot, at: Size, bytes: [u8]) {
  claim (old self).in_slot(slot) is some(was)
    and @in_slot(slot) is some(now)
    and now == was[..at] + bytes + was[at + bytes.size..]
  claim @changed_only(slot, old self)

  @blocks[slot][at..at + bytes.size].copy_from(bytes)
}
