// A stretch of memory that holds blocks of one size.
import ./limits { SlabSize }
import ./size_class { BlockSize, Class }

// Names a slab for as long as it exists, whichever heap owns it.
pub type SlabId = u32

// Ends the list of free blocks. No slab is large enough to have a block there.
const no_block: u32 = 0xffff_ffff

// It's unique so that a change of owners can only move it, and never leaves a copy behind.
pub unique type Slab {
  pub readonly id: SlabId,
  pub readonly class: Class,
  pub readonly block_size: BlockSize,
  // The bytes in live blocks.
  pub readonly used: Size,
  size: SlabSize,
  // Each free block starts with the offset of the next one.
  first_free: u32,
  // This grows as blocks are first handed out, so that making a slab touches none of its memory.
  bytes: List<u8>,
}

pub fn Slab.new(id: SlabId, class: Class, size: SlabSize) -> Slab {
  block_size = size_class.block_size(class)
  Slab { id, class, block_size, used: 0, size, first_free: no_block, bytes: [] }
}

pub fn Slab.has_room(self) -> Bool { @used + @block_size <= @size }

// The size is a power of two, so this divides by shifting.
pub fn Slab.whole_eighths_used(self) -> Int {
  claim result == 8 * @used / @size

  (8 * @used) >> u32(@size).trailing_zeros()
}

// Returns the offset of a block that wasn't in use.
pub fn Slab.allocate(edit self) -> u32 {
  require @has_room()

  @used += @block_size
  offset = @first_free
  if offset == no_block {
    // The runtime may copy a slab as it changes owners, without its spare capacity. So that's
    // reserved each time, or the list could double to more than a slab's size.
    @bytes.reserve_exact(@size - @bytes.size)
    @bytes.grow_by(@block_size, 0)
    return u32(@bytes.size - @block_size)
  }

  @first_free = @bytes.load_le32(offset)
  offset
}

// `offset` has to be that of a live block.
pub fn Slab.free(edit self, offset: u32) {
  @bytes.store_le32(offset, @first_free)
  @first_free = offset
  @used -= @block_size
}

pub fn Slab.read(self, at: Size, edit into: [u8]) { into.copy_from(@bytes[at..at + into.size]) }

pub fn Slab.write(edit self, at: Size, bytes: [u8]) { @bytes[at..at + bytes.size].copy_from(bytes) }
