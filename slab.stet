// A stretch of memory that holds blocks of one size, which are numbered from 0.
import ./free_blocks { FreeBlocks }
import ./limits { SlabSize }
import ./size_class { Class }

// Names a slab for as long as it exists, whichever heap owns it.
pub type SlabId = u32

// The bytes that a slab clears at a time.
const growth = 4096

const cache_line = 64

// A word of larger blocks would overflow the first level of the cache.
const largest_to_warm = 1024

// It's unique so that a change of owners can only move it, and never leaves a copy behind. Its
// fields are narrow, to fit in the cache lines that shelves.stet gives it.
pub unique type Slab {
  // This grows as blocks are first handed out, so that making a slab touches none of its memory.
  bytes: List<u8> = [],
  pub readonly id: SlabId,
  pub readonly block_size: u32,
  narrow_class: u8 where it < 88,
  // The slab's size is 1 << shift.
  shift: u8 where 7 <= it <= 30,
  free_blocks: FreeBlocks,
}
  // It has as many blocks as fit, which is at least eight, and its memory never grows past its
  // size.
  claim @block_size == size_class.block_size(@narrow_class)
  claim @count() * @block_size <= @size() < (@count() + 1) * @block_size
  claim @count() >= 8
  claim @bytes.size <= @size()
  claim every block in 0..@count() {
    if @is_live(block) { (block + 1) * @block_size <= @bytes.size }
  }

// How many blocks it has, live or free.
pub spec fn Slab.count(self) -> Int { @free_blocks.count }

pub spec fn Slab.is_live(self, block: Int) -> Bool { @free_blocks.is_live.get(block) else false }

// The byte at `at` in a live block.
pub spec fn Slab.byte(self, block: Int, at: Int) -> u8 {
  @bytes.get(block * @block_size + at) else 0
}

// These three say what a call did to the slab that was `before`.

pub spec fn Slab.handed_out(self, block: Int, before: Slab) -> Bool {
  @is_live(block)
    and not before.is_live(block)
    and @used() == before.used() + @block_size
    and @changed_only(block, before)
}

pub spec fn Slab.took_back(self, block: Int, before: Slab) -> Bool {
  before.is_live(block)
    and not @is_live(block)
    and @used() == before.used() - @block_size
    and @changed_only(block, before)
}

pub spec fn Slab.wrote(self, block: Int, at: Int, bytes: [u8], before: Slab) -> Bool {
  @is_live(block) == before.is_live(block)
    and @used() == before.used()
    and @changed_only(block, before)
    and every i in 0..@block_size {
      @byte(block, i)
        == if at <= i < at + bytes.size { bytes[i - at] } else { before.byte(block, i) }
    }
}

// Whether every block but this one is as live or as free as it was, and has kept its bytes if it's
// live.
spec fn Slab.changed_only(self, block: Int, before: Slab) -> Bool {
  (@id, @narrow_class, @shift) == (before.id, before.narrow_class, before.shift)
    and @keeps_other_blocks(block, before)
}

spec fn Slab.keeps_other_blocks(self, block: Int, before: Slab) -> Bool {
  opaque

  @count() == before.count() and every other in 0..@count() {
    other == block
      or (@is_live(other) == before.is_live(other)
        and (not @is_live(other)
          or every at in 0..@block_size { @byte(other, at) == before.byte(other, at) }))
  }
}

pub fn Slab.new(id: SlabId, class: Class, size: SlabSize) -> Slab {
  require 8 * size_class.block_size(class) <= size
  claim result.id == id and result.class() == class and result.size() == size
  claim result.used() == 0 and every block in 0..result.count() { not result.is_live(block) }

  block_size = size_class.block_size(class)
  Slab {
    id,
    block_size: u32(block_size),
    narrow_class: u8(class),
    shift: u8(u32(size).trailing_zeros()),
    free_blocks: FreeBlocks.new(u32(size / block_size)),
  }
}

pub fn Slab.class(self) -> Class { @narrow_class }

pub fn Slab.size(self) -> Int { 1 << @shift }

// The bytes in live blocks.
pub fn Slab.used(self) -> Size {
  claim result <= @size()
  claim (result == 0) == every block in 0..@count() { not @is_live(block) }

  @free_blocks.live * @block_size
}

pub fn Slab.has_room(self) -> Bool {
  claim result == (@used() + @block_size <= @size())

  not @free_blocks.is_empty()
}

// The size is a power of two, so this divides by shifting.
pub fn Slab.whole_eighths_used(self) -> Int {
  claim result == 8 * @used() / @size()

  (8 * @used()) >> @shift
}

// Returns the number of a block that wasn't in use.
pub inline fn Slab.allocate(edit self) -> u32 {
  require @has_room()
  claim @handed_out(result, old self)

  starts_word = @free_blocks.is_between_words()
  block = @free_blocks.remove_one()
  end = (Int(block) + 1) * @block_size
  if end > @bytes.size { grow(edit @bytes, end, 1 << @shift) }
  if starts_word and not @free_blocks.is_between_words() { @warm_coming_blocks() }
  block
}

pub inline fn Slab.free(edit self, block: u32) {
  claim @took_back(block, old self)

  // Blocks that are freed in order are usually being read in order too.
  last = Int(@free_blocks.last_added)
  if last < block <= last + 2 { @prefetch(@start(block) + @block_size - 1) }
  @free_blocks.add(block)
}

pub inline fn Slab.read(self, block: u32, at: Size, edit into: [u8]) {
  claim every i, byte in into { byte == @byte(block, at + i) }

  start = @start(block) + at
  into.copy_from(@bytes[start..start + into.size])
}

pub inline fn Slab.write(edit self, block: u32, at: Size, bytes: [u8]) {
  require at + bytes.size <= @block_size
  claim @wrote(block, at, bytes, old self)

  start = @start(block) + at
  @bytes[start..start + bytes.size].copy_from(bytes)
}

fn Slab.start(self, block: u32) -> Int { Int(block * @block_size) }

// Stores to each cache line of the next few free blocks, so that this core takes them all at once
// from the one that last read them. A prefetch would only share them, and each write would wait.
fn Slab.warm_coming_blocks(edit self) {
  claim identical(self, Slab { ..old self, bytes: @bytes }) and @bytes.size == old @bytes.size
  claim @keeps_live_bytes(old @bytes)

  if @block_size > largest_to_warm { return }

  for block in @free_blocks.coming() {
    invariant @bytes.size == old @bytes.size and @keeps_live_bytes(old @bytes)
    invariant every number: u32 {
      if _rest.has(number) { not @is_live(number) }
    }

    start = @start(block)
    for at in start..min(start + @block_size, @bytes.size) by cache_line { @bytes[at] = 0 }
  }
}

spec fn Slab.keeps_live_bytes(self, before: [u8]) -> Bool {
  every i, byte in before {
    if @is_live(i / @block_size) { @bytes.get(i) == byte }
  }
}

// Makes a slab's bytes reach at least as far as `end`.
fn grow(edit bytes: List<u8>, end: Int, slab_size: Int) {
  proved require bytes.size < end <= slab_size
  claim end <= bytes.size <= slab_size and bytes[..old bytes.size] == old bytes

  // The runtime may copy a slab as it changes owners, without its spare capacity. So that's
  // reserved each time, or the list could double to more than a slab's size.
  bytes.reserve_exact(slab_size - bytes.size)
  bytes.grow_to(max(end, min(bytes.size + growth, slab_size)), 0)
}

// Starts loading the cache lines after the one at `at`. Releasing a lock waits for every load and
// store, so without this each call would wait for memory by itself.
inline fn Slab.prefetch(self, at: Int) {
  for line in 1..=8 { @bytes.prefetch(at + cache_line * line) }
}
