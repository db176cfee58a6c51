// Rounds requests up to a few block sizes, so that a slab can hold blocks of just one.
//
// The sizes go up by 16 bytes as far as 128, and then in four even steps to each power of two.

// The largest block that the largest slab can hold.
pub const max_block_size = 1 << 27

pub type BlockSize = Int where 16 <= it <= max_block_size
pub type Class = Int where 0 <= it < 88

// Returns the class of the smallest blocks that can hold `size` bytes.
pub fn of(size: Size) -> Class {
  require size <= max_block_size
  claim size <= block_size(result)
  claim every smaller in 0..result { block_size(smaller) < size }

  // Rounding adds at most 16 bytes, or else less than a quarter.
  claim block_size(result) <= size + 16 or 4 * block_size(result) < 5 * size

  // Above 128, the top three bits of `last` are from 4 to 7, and pick the step. Sizes are hard to
  // predict, so the smaller ones get their shift of 4 without a branch.
  last = max(size - 1, 0)
  shift = Int((u32(last) | 64).bit_width()) - 3
  4 * (shift - 4) + (last >> shift)
}

pub fn block_size(class: Class) -> BlockSize {
  claim result % 16 == 0

  if class < 8 { 16 * (class + 1) } else { (5 + class % 4) << (class / 4 + 3) }
}
