// The allocator's options, and the arithmetic of the limits that they set.
import ./size_class

// The size of each slab, which is a power of two.
pub type SlabSize = Int where 128 <= it <= 1 << 30 and it.is_power_of_two()

// A permitted fraction, in eighths.
pub type Eighths = Int where 1 <= it <= 7

// A number of bytes that a cap could be. It isn't a Size, so that the largest Int will do for one
// that's never reached.
pub type Amount = Int where it >= 0

pub data Options {
  slab_size: SlabSize = 64 * 1024,
  // The bytes that a thread may always leave unused.
  allowance: Size = 4 * 1024 * 1024,
  // The part of its slabs that a thread may leave unused, where that's more than its allowance.
  unused_eighths: Eighths = 2,
  // The most bytes that all the slabs and large blocks may come to.
  cap: Amount? = none,
}

// The size of some slabs, and of the live blocks in them, in bytes.
pub data Usage { held: Size = 0, used: Size = 0 }

pub fn Usage.unused(self) -> Int { @held - @used }

// Whether the unused space is within either the allowance or the permitted fraction.
pub fn Usage.is_within(self, allowance: Size, unused_eighths: Eighths) -> Bool {
  // A heap that passes holds no more than its allowance, on top of a multiple of what it uses.
  claim if result { @held <= allowance + @used * 8 / (8 - unused_eighths) }

  // A heap that fails is over both limits.
  claim if not result {
    @held - @used > allowance and 8 * @used < (8 - unused_eighths) * @held
  }

  @unused() <= allowance or 8 * @unused() <= unused_eighths * @held
}

// The largest block that goes in a slab. A slab has room for at least eight, so the end of a full
// one that's too short for a block is less than any permitted fraction.
pub fn Options.largest_small_block(self) -> Size { @slab_size / 8 }

pub fn Options.class_count(self) -> Size { size_class.of(@largest_small_block()) + 1 }
