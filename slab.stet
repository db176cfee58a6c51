// A stretch of memory that holds blocks of one size, which are numbered from 0.
import ./free_blocks { FreeBlocks }
import ./limits { SlabSize }
import ./size_class { Class }

// Names a slab for as long as it exists, whichever heap owns it.
pub type SlabId = u32

// The bytes that a slab clears at a time.
const growth = 4096

const cache_line = 64

// A word of larger blocks would overflow the first level of the cache.
const largest_to_warm = 1024

// It's unique so that a change of owners can only move it, and never leaves a copy behind. Its
// fields are narrow, to fit in the cache lines that shelves.stet gives it.
pub unique type Slab {
  // This grows as blocks are first handed out, so that making a slab touches none of its memory.
  bytes: List<u8> = [],
  pub readonly id: SlabId,
  pub readonly block_size: u32,
  narrow_class: u8 where it < 88,
  // The slab's size is 1 << shift.
  shift: u8 where 7 <= it <= 30,
  free_blocks: FreeBlocks,
}

pub fn Slab.new(id: SlabId, class: Class, size: SlabSize) -> Slab {
  block_size = size_class.block_size(class)
  Slab {
    id,
    block_size: u32(block_size),
    narrow_class: u8(class),
    shift: u8(u32(size).trailing_zeros()),
    free_blocks: FreeBlocks.new(u32(size / block_size)),
  }
}

pub fn Slab.class(self) -> Class { @narrow_class }

fn Slab.size(self) -> Int { 1 << @shift }

// The bytes in live blocks.
pub fn Slab.used(self) -> Size { @free_blocks.live * @block_size }

pub fn Slab.has_room(self) -> Bool { not @free_blocks.is_empty() }

// The size is a power of two, so this divides by shifting.
pub fn Slab.whole_eighths_used(self) -> Int {
  claim result == 8 * @used() / @size()

  (8 * @used()) >> @shift
}

// Returns the number of a block that wasn't in use.
pub inline fn Slab.allocate(edit self) -> u32 {
  require @has_room()

  starts_word = @free_blocks.is_between_words()
  block = @free_blocks.remove_one()
  if starts_word and not @free_blocks.is_between_words() { @warm_coming_blocks() }
  if @start(block) + @block_size > @bytes.size { @grow() }
  block
}

// The block has to be live.
pub inline fn Slab.free(edit self, block: u32) {
  // Blocks that are freed in order are usually being read in order too.
  last = Int(@free_blocks.last_added)
  if last < block <= last + 2 { @prefetch(@start(block) + @block_size - 1) }
  @free_blocks.add(block)
}

pub inline fn Slab.read(self, block: u32, at: Size, edit into: [u8]) {
  start = @start(block) + at
  into.copy_from(@bytes[start..start + into.size])
}

pub inline fn Slab.write(edit self, block: u32, at: Size, bytes: [u8]) {
  start = @start(block) + at
  @bytes[start..start + bytes.size].copy_from(bytes)
}

fn Slab.start(self, block: u32) -> Int { Int(block * @block_size) }

// Stores to each cache line of the next few free blocks, so that this core takes them all at once
// from the one that last read them. A prefetch would only share them, and each write would wait.
fn Slab.warm_coming_blocks(edit self) {
  if @block_size > largest_to_warm { return }

  for block in @free_blocks.coming() {
    start = @start(block)
    for at in start..min(start + @block_size, @bytes.size) by cache_line { @bytes[at] = 0 }
  }
}

fn Slab.grow(edit self) {
  // The runtime may copy a slab as it changes owners, without its spare capacity. So that's
  // reserved each time, or the list could double to more than a slab's size.
  @bytes.reserve_exact(@size() - @bytes.size)
  @bytes.grow_to(min(@bytes.size + max(Int(@block_size), growth), @size()), 0)
}

// Starts loading the cache lines after the one at `at`. Releasing a lock waits for every load and
// store, so without this each call would wait for memory by itself.
inline fn Slab.prefetch(self, at: Int) {
  for line in 1..=8 { @bytes.prefetch(at + cache_line * line) }
}
