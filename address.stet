// Where a block is, in one word, since a caller keeps one for every block.

// Never changes. It's a slab's id above the number of a block in it, or a large block's slot. Slabs
// would have to come to four petabytes to fill it.
pub type Position = Int where 0 <= it < 1 << 48

// The heap to ask first, which is where the block was last seen.
pub type Hint = u16

pub type Address { bits: u64 }

pub fn Address.new(position: Position, hint: Hint) -> Address {
  claim result.position() == position and result.hint() == hint

  Address { bits: u64(position) * 0x1_0000 + hint }
}

pub fn Address.position(self) -> Position { Int(@bits / 0x1_0000) }

pub fn Address.hint(self) -> Hint { u16(@bits % 0x1_0000) }
