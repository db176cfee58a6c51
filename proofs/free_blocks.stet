// What the bitmap always keeps true, and the facts about bits that its proofs use.

part of free_blocks

spec fn FreeBlocks.bits_of(self, word: Int) -> u32 {
  if word == @current { @bits } else if 0 <= word < @words.size { @words[word].bits } else { 0 }
}

spec fn FreeBlocks.has_bit_for(self, number: Int) -> Bool {
  has_bit32(@bits_of(number / word_size), number % word_size)
}

// Only a free block has a bit, and in one place. The blocks that are past the last word are free.
spec fn FreeBlocks.has_a_bit_for_each_free_block(self) -> Bool {
  @words.size * word_size < @count + word_size
    and (if @current < @words.size { @words[@current].bits == 0 } else { @bits == 0 })
    and (@current < @words.size or @current == no_word)
    and (every number in @count..@words.size * word_size { not @has_bit_for(number) })
    and every number, is_live in @is_live {
      is_live == (number < @words.size * word_size and not @has_bit_for(number))
    }
}

// The links lead to each word that has a free block, once, and to no other.
spec fn FreeBlocks.links_each_word_with_a_bit(self) -> Bool {
  @first == (@chain.last() else no_word)
    and (every i, word in @chain {
      word < @words.size
        and @words[word].bits != 0
        and @words[word].next == (if i == 0 { no_word } else { @chain[i - 1] })
    })
    and (every j in 0..@chain.size {
      every i in 0..j { @chain[i] != @chain[j] }
    })
    and every word in 0..@words.size {
      @words[word].bits == 0 or any linked in @chain { linked == word }
    }
}

proof fn lowest_bit(bits: u32) {
  require bits != 0
  claim has_bit32(bits, bits.trailing_zeros())
  claim every k in 0..32 {
    has_bit32(bits & (bits - 1), k) == (has_bit32(bits, k) and k != bits.trailing_zeros())
  }
}

proof fn one_more_bit(bits: u32, at: u32) {
  require at < 32
  claim (bits & (u32(1) << at) != 0) == has_bit32(bits, at)
  claim bits | (u32(1) << at) != 0
  claim every k in 0..32 {
    has_bit32(bits | (u32(1) << at), k) == (has_bit32(bits, k) or k == at)
  }
}

proof fn low_bits(count: Int) {
  require 1 <= count <= 32
  claim 0 < (1 << count) - 1 <= 0xffff_ffff
  claim every k in 0..32 { has_bit32(u32((1 << count) - 1), k) == (k < count) }
}
