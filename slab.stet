// A stretch of memory that holds blocks of one size.
import ./free_blocks { FreeBlocks }
import ./limits { SlabSize }
import ./size_class { BlockSize, Class }

// Names a slab for as long as it exists, whichever heap owns it.
pub type SlabId = u32

// The bytes that a slab clears at a time.
const growth = 4096

// It's unique so that a change of owners can only move it, and never leaves a copy behind.
pub unique type Slab {
  pub readonly id: SlabId,
  pub readonly class: Class,
  pub readonly block_size: BlockSize,
  // The bytes in live blocks.
  pub readonly used: Size,
  size: SlabSize,
  free_blocks: FreeBlocks,
  last_freed: u32 = 0,
  // This grows as blocks are first handed out, so that making a slab touches none of its memory.
  bytes: List<u8>,
}

pub fn Slab.new(id: SlabId, class: Class, size: SlabSize) -> Slab {
  block_size = size_class.block_size(class)
  free_blocks = FreeBlocks.new(u32(size / block_size))
  Slab { id, class, block_size, used: 0, size, free_blocks, bytes: [] }
}

pub fn Slab.has_room(self) -> Bool { @used + @block_size <= @size }

// The size is a power of two, so this divides by shifting.
pub fn Slab.whole_eighths_used(self) -> Int {
  tested claim result == 8 * @used / @size

  (8 * @used) >> u32(@size).trailing_zeros()
}

// Returns the offset of a block that wasn't in use.
pub fn Slab.allocate(edit self) -> u32 {
  require @has_room()

  @used += @block_size
  offset = @free_blocks.remove_one() * u32(@block_size)
  if offset + @block_size > @bytes.size { @grow() }
  offset
}

// `offset` has to be that of a live block.
pub fn Slab.free(edit self, offset: u32) {
  @free_blocks.add(offset / u32(@block_size))
  @used -= @block_size

  // Blocks that are freed in order are usually being read in order too.
  if @last_freed < offset <= @last_freed + 2 * @block_size { @prefetch(offset + @block_size - 1) }
  @last_freed = offset
}

pub fn Slab.read(self, at: Size, edit into: [u8]) { into.copy_from(@bytes[at..at + into.size]) }

pub fn Slab.write(edit self, at: Size, bytes: [u8]) {
  @bytes[at..at + bytes.size].copy_from(bytes)
  @prefetch(at + bytes.size)
}

fn Slab.grow(edit self) {
  // The runtime may copy a slab as it changes owners, without its spare capacity. So that's
  // reserved each time, or the list could double to more than a slab's size.
  @bytes.reserve_exact(@size - @bytes.size)
  @bytes.grow_to(min(@bytes.size + max(@block_size, growth), @size), 0)
}

// Starts loading the cache lines after the one at `at`. Releasing a lock waits for every load and
// store, so without this each call would wait for memory by itself.
inline fn Slab.prefetch(self, at: Size) {
  for line in 1..=8 { @bytes.prefetch(at + 64 * line) }
}
