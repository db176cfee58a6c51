// A stretch of memory that holds blocks of one size, which are numbered from 0.
import ./free_blocks { FreeBlocks }
import ./limits { SlabSize }
import ./size_class { Class }

// Names a slab for as long as it exists, whichever heap owns it.
pub type SlabId = u32

// The bytes that a slab clears at a time.
const growth = 4096

// It's unique so that a change of owners can only move it, and never leaves a copy behind. Its
// fields are narrow, to fit in the cache lines that shelves.stet gives it.
pub unique type Slab {
  // This grows as blocks are first handed out, so that making a slab touches none of its memory.
  bytes: List<u8> = [],
  pub readonly id: SlabId,
  pub readonly block_size: u32,
  narrow_class: u8 where it < 88,
  // The slab's size is 1 << shift.
  shift: u8 where 7 <= it <= 30,
  free_blocks: FreeBlocks,
}

pub fn Slab.new(id: SlabId, class: Class, size: SlabSize) -> Slab {
  block_size = size_class.block_size(class)
  Slab {
    id,
    block_size: u32(block_size),
    narrow_class: u8(class),
    // The slab's size is 1 << shift.
    shift: u8(u32(size).trailing_zeros()),
    free_blocks: FreeBlocks.new(u32(size / block_size)),
  }
}

pub fn Slab.class(self) -> Class { @narrow_class }

fn Slab.size(self) -> Int { 1 << @shift }

// The bytes in live blocks.
pub fn Slab.used(self) -> Size { @free_blocks.live * @block_size }

pub fn Slab.has_room(self) -> Bool { not @free_blocks.is_empty() }

// The size is a power of two, so this divides by shifting.
pub fn Slab.whole_eighths_used(self) -> Int {
  tested claim result == 8 * @used() / @size()

  (8 * @used()) >> @shift
}

// Returns the number of a block that wasn't in use.
pub inline fn Slab.allocate(edit self) -> u32 {
  require @has_room()

  block = @free_blocks.remove_one()
  if @start(block) + @block_size > @bytes.size { @grow() }
  block
}

// The block has to be live.
pub inline fn Slab.free(edit self, block: u32) {
  // Blocks that are freed in order are usually being read in order too.
  last = Int(@free_blocks.last_added)
  if last < block <= last + 2 { @prefetch(@start(block) + @block_size - 1) }
  @free_blocks.add(block)
}

pub inline fn Slab.read(self, block: u32, at: Size, edit into: [u8]) {
  start = @start(block) + at
  into.copy_from(@bytes[start..start + into.size])
}

pub inline fn Slab.write(edit self, block: u32, at: Size, bytes: [u8]) {
  start = @start(block) + at
  @prefetch(start + bytes.size)
  @bytes[start..start + bytes.size].copy_from(bytes)
}

fn Slab.start(self, block: u32) -> Int { Int(block * @block_size) }

fn Slab.grow(edit self) {
  // The runtime may copy a slab as it changes owners, without its spare capacity. So that's
  // reserved each time, or the list could double to more than a slab's size.
  @bytes.reserve_exact(@size() - @bytes.size)
  @bytes.grow_to(min(@bytes.size + max(Int(@block_size), growth), @size()), 0)
}

// Starts loading the cache lines after the one at `at`. Releasing a lock waits for every load and
// store, so without this each call would wait for memory by itself.
inline fn Slab.prefetch(self, at: Int) {
  for line in 1..=8 { @bytes.prefetch(at + 64 * line) }
}
