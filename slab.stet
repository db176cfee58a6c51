// A stretch of memory that holds blocks of one size, which are numbered from 0.
import ./free_blocks { FreeBlocks }
import ./limits { SlabSize }
import ./size_class { Class }

// Names a slab for as long as it exists, whichever heap owns it.
pub type SlabId = u32

// The bytes that a slab clears at a time.
const growth = 4096

// It's unique so that a change of owners can only move it, and never leaves a copy behind. Its
// fields are narrow, since each cache line of them may have to come from another core.
pub unique type Slab {
  pub readonly id: SlabId,
  pub readonly block_size: u32,
  // The bytes in live blocks.
  pub readonly used: u32 = 0,
  size: u32 where it.is_power_of_two(),
  last_freed: u32 = 0,
  free_blocks: FreeBlocks,
  // This grows as blocks are first handed out, so that making a slab touches none of its memory.
  bytes: List<u8> = [],
}

pub fn Slab.new(id: SlabId, class: Class, size: SlabSize) -> Slab {
  block_size = size_class.block_size(class)
  free_blocks = FreeBlocks.new(u32(size / block_size))
  Slab { id, block_size: u32(block_size), size: u32(size), free_blocks }
}

pub fn Slab.class(self) -> Class { size_class.of(@block_size) }

pub fn Slab.has_room(self) -> Bool { Int(@used) + @block_size <= @size }

// The size is a power of two, so this divides by shifting.
pub fn Slab.whole_eighths_used(self) -> Int {
  tested claim result == 8 * Int(@used) / @size

  (8 * Int(@used)) >> @size.trailing_zeros()
}

// Returns the number of a block that wasn't in use.
pub inline fn Slab.allocate(edit self) -> u32 {
  require @has_room()

  @used += @block_size
  block = @free_blocks.remove_one()
  if @start(block) + @block_size > @bytes.size { @grow() }
  block
}

// The block has to be live.
pub inline fn Slab.free(edit self, block: u32) {
  @free_blocks.add(block)
  @used -= @block_size

  // Blocks that are freed in order are usually being read in order too.
  if @last_freed < block <= Int(@last_freed) + 2 { @prefetch(@start(block) + @block_size - 1) }
  @last_freed = block
}

pub inline fn Slab.read(self, block: u32, at: Size, edit into: [u8]) {
  start = @start(block) + at
  into.copy_from(@bytes[start..start + into.size])
}

pub inline fn Slab.write(edit self, block: u32, at: Size, bytes: [u8]) {
  start = @start(block) + at
  @prefetch(start + bytes.size)
  @bytes[start..start + bytes.size].copy_from(bytes)
}

fn Slab.start(self, block: u32) -> Int { Int(block * @block_size) }

fn Slab.grow(edit self) {
  // The runtime may copy a slab as it changes owners, without its spare capacity. So that's
  // reserved each time, or the list could double to more than a slab's size.
  @bytes.reserve_exact(@size - @bytes.size)
  @bytes.grow_to(min(@bytes.size + max(Int(@block_size), growth), Int(@size)), 0)
}

// Starts loading the cache lines after the one at `at`. Releasing a lock waits for every load and
// store, so without this each call would wait for memory by itself.
inline fn Slab.prefetch(self, at: Int) {
  for line in 1..=8 { @bytes.prefetch(at + 64 * line) }
}
