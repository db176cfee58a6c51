// Says which of a slab's blocks are free, without touching the blocks themselves.
//
// There's a bit for each block. Blocks are handed out a word at a time, in the order of their
// addresses, so those that a caller gets one after another lie side by side, however they were
// freed. The words that have a free block are linked, so no call searches.

part proofs/free_blocks

const no_word: u32 = 0xffff_ffff
const word_size = 32

type Word { bits: u32, next: u32 }

pub type FreeBlocks {
  // This grows as the blocks are first handed out.
  words: List<Word> = [],
  // The word that blocks are being taken from, whose bits are here and not in `words`.
  current: u32 = no_word,
  bits: u32 = 0,
  // The first of the other words that have a free block.
  first: u32 = no_word,
  pub readonly count: u32,
  // The blocks that aren't free.
  pub readonly live: u32 = 0,
  pub readonly last_added: u32 = 0,
  // For each block, whether it's been handed out and not added back.
  pub readonly is_live: ProofOnly<List<Bool>>,
  // The linked words, from the last to the first.
  chain: ProofOnly<List<u32>> = proof_only([]),
}
  claim @is_live.size == @count and @live == @is_live.count(is_live => is_live)
  claim @has_a_bit_for_each_free_block()
  claim @links_each_word_with_a_bit()

pub fn FreeBlocks.new(count: u32) -> FreeBlocks {
  claim result.count == count and result.live == 0
  claim every is_live in result.is_live { not is_live }

  FreeBlocks { count, is_live: proof_only(range_list(0, count).map(_ => false)) }
}

pub fn FreeBlocks.is_empty(self) -> Bool {
  claim result == every is_live in @is_live { is_live }

  @live == @count
}

// Whether the next block will be the first of a new word.
pub fn FreeBlocks.is_between_words(self) -> Bool { @bits == 0 }

// Some blocks of one word.
pub type Blocks { word: u32, bits: u32 }

pub spec fn Blocks.has(self, number: u32) -> Bool {
  number / word_size == @word and has_bit32(@bits, number % word_size)
}

pub Blocks is Iterator {
  fn next(edit self) -> u32? {
    claim if result is some(number) { (old self).has(number) }
    claim every number: u32 {
      if @has(number) { (old self).has(number) }
    }

    if @bits == 0 { return none }
    number = @word * word_size + u32(@bits.trailing_zeros())
    @bits &= @bits - 1
    number
  }
}

// The blocks that are still free in the word that they're being taken from.
pub fn FreeBlocks.coming(self) -> Blocks {
  claim every number: u32 {
    if result.has(number) { number < @count and not @is_live[number] }
  }

  Blocks { word: @current, bits: @bits }
}

// Returns the number of a free block.
pub inline fn FreeBlocks.remove_one(edit self) -> u32 {
  proved require not @is_empty()

  // A free block is always found, and none is handed out twice.
  claim never panics
  claim result < @count and not (old @is_live)[result]
  claim @is_live == (old @is_live).with_item_at(result, true)
  claim @live == old @live + 1

  if @bits == 0 { @move_on() }
  proof lowest_bit(@bits)
  number = @current * word_size + u32(@bits.trailing_zeros())
  prove @has_bit_for(number) and number < @words.size * word_size
  prove number < @count and not @is_live[number]
  @bits &= @bits - 1
  @live += 1
  @is_live = proof_only(@is_live.with_item_at(number, true))
  number
}

// Panics if the block is free already.
pub inline fn FreeBlocks.add(edit self, number: u32) {
  claim number < @count and (old @is_live)[number]
  claim @is_live == (old @is_live).with_item_at(number, false)
  claim @live == old @live - 1

  (index, bit) = (number / word_size, u32(1) << (number % word_size))
  if number >= @count or index >= @words.size { not_live() }
  @live -= 1
  @last_added = number
  proof zero_has_no_bits()

  // A block that's freed in a full slab is often the next to be taken, and this way neither call
  // has to load `words`.
  if (@bits == 0) & (@first == no_word) { @current = index }
  if index == @current {
    if @bits & bit != 0 { not_live() }
    proof one_more_bit(@bits, number % word_size)
    @bits |= bit
  } else {
    edit word = @words[index]
    if word.bits & bit != 0 { not_live() }
    proof one_more_bit(word.bits, number % word_size)
    if word.bits == 0 {
      word.next = replace(edit @first, index)
      @chain = proof_only(@chain + [index])
    }

    word.bits |= bit
  }

  prove @is_live[number]
  @is_live = proof_only(@is_live.with_item_at(number, false))
}

fn not_live() -> never { panic("a block is only freed while it's live") }

fn FreeBlocks.move_on(edit self) {
  proved require @bits == 0 and not @is_empty()
  claim never panics
  claim @bits != 0 and @is_live == old @is_live

  if @first != no_word {
    @current = @first
    edit word = @words[@current]
    (@bits, @first) = (replace(edit word.bits, 0), word.next)
    @chain = proof_only(@chain[..@chain.size - 1])
    return
  }

  @current = u32(@words.size)
  left = Int(@count) - @words.size * word_size
  if left <= 0 { panic("the slab has a free block") }
  proof low_bits(min(left, word_size))
  @bits = u32((1 << min(left, word_size)) - 1)
  @words.push(Word { bits: 0, next: no_word })
}
