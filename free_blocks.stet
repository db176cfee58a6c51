// Says which of a slab's blocks are free, without touching the blocks themselves.
//
// There's a bit for each block. Blocks are handed out a word at a time, in the order of their
// addresses, so those that a caller gets one after another lie side by side, however they were
// freed. The words that have a free block are linked, so no call searches.

const no_word: u32 = 0xffff_ffff
const word_size = 32

type Word { bits: u32, next: u32 }

pub type FreeBlocks {
  // This grows as the blocks are first handed out.
  words: List<Word> = [],
  // The word that blocks are being taken from, whose bits are here and not in `words`.
  current: u32 = no_word,
  bits: u32 = 0,
  // The first of the other words that have a free block.
  first: u32 = no_word,
  count: u32,
  // The blocks that aren't free.
  pub readonly live: u32 = 0,
  pub readonly last_added: u32 = 0,
}

pub fn FreeBlocks.new(count: u32) -> FreeBlocks { FreeBlocks { count } }

pub fn FreeBlocks.is_empty(self) -> Bool { @live == @count }

// Whether the next block will be the first of a new word.
pub fn FreeBlocks.is_between_words(self) -> Bool { @bits == 0 }

// Some blocks of one word.
pub type Blocks { word: u32, bits: u32 }

pub Blocks is Iterator {
  fn next(edit self) -> u32? {
    if @bits == 0 { return none }
    number = @word * word_size + u32(@bits.trailing_zeros())
    @bits &= @bits - 1
    number
  }
}

// The blocks that are still free in the word that they're being taken from.
pub fn FreeBlocks.coming(self) -> Blocks { Blocks { word: @current, bits: @bits } }

// Returns the number of a free block. There has to be one.
pub inline fn FreeBlocks.remove_one(edit self) -> u32 {
  if @bits == 0 { @move_on() }
  number = @current * word_size + u32(@bits.trailing_zeros())
  @bits &= @bits - 1
  @live += 1
  number
}

// The block mustn't be free already.
pub inline fn FreeBlocks.add(edit self, number: u32) {
  @live -= 1
  @last_added = number
  (index, bit) = (number / word_size, u32(1) << (number % word_size))

  // A block that's freed in a full slab is often the next to be taken, and this way neither call
  // has to load `words`.
  if (@bits == 0) & (@first == no_word) { @current = index }
  if index == @current {
    @bits |= bit
    return
  }

  edit word = @words[index]
  if word.bits == 0 { word.next = replace(edit @first, index) }
  word.bits |= bit
}

fn FreeBlocks.move_on(edit self) {
  if @first != no_word {
    @current = @first
    edit word = @words[@current]
    (@bits, @first) = (replace(edit word.bits, 0), word.next)
    return
  }

  @current = u32(@words.size)
  left = Int(@count) - @words.size * word_size
  if left <= 0 { panic("the slab has a free block") }
  @bits = u32((1 << min(left, word_size)) - 1)
  @words.push(Word { bits: 0, next: no_word })
}
