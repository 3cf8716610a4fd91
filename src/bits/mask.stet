// A bit for each cell of a region and of its border.

part lemmas/mask, mask_paint, mask_search

import masks
import ../space { Point, Region, Side }
import ../volume { cells_follow_their_rows, exact_index, row_index }
import ./layout {
  Bit, Layout, block_at, block_words, each_place_has_a_word, is_set, occupied_words, word_bits,
}

// `words` has the layout's words, with a margin at each end for the border. The cells just before
// and after each word along x have their bits in `before` and `after`, one for each word.
pub type Mask { pub readonly words: List<u32>, before: List<u32>, after: List<u32> }
  where words.size == word_bits * before.size, after.size == before.size

// Whether it's long enough for a layout.
pub fn Mask.fits(self, layout: Layout) -> Bool {
  @words.size >= layout.word_count + 2 * margin(layout)
}

// Reads a bit from -1 to 32 of one of the layout's words.
pub spec fn Mask.has(self, layout: Layout, word: Int, bit: Int) -> Bool {
  opaque
  at = margin(layout) + word
  if bit == -1 {
    has_end(@before, at)
  } else if bit == word_bits {
    has_end(@after, at)
  } else {
    is_set(@words, at, bit)
  }
}

// Whether it has no bit set but those that stand for cells of the region or its border.
pub spec fn Mask.has_clear_padding(self, layout: Layout) -> Bool {
  opaque
  every word: Int, bit: Int {
    if @has(layout, word, bit) { layout.touches(word, bit) }
  }
}

// Where a mask has the layout's word 0.
pub inline fn margin(layout: Layout) -> Int { layout.z_step + layout.y_step }

pub fn Mask.new(layout: Layout, is_full: Bool = false) -> Mask {
  claim result.fits(layout)
  claim is_full or result.has_clear_padding(layout)
  claim every word: Int, bit: Int {
    if layout.touches(word, bit) { result.has(layout, word, bit) == is_full }
  }

  count = (layout.word_count + 2 * margin(layout)).ceil_div(word_bits)
  word = if is_full { u32.max_value() } else { 0 }
  Mask {
    words: List.filled(count * word_bits, word),
    before: List.filled(count, word),
    after: List.filled(count, word),
  }
}

pub inline fn Mask.combine(edit self, other: Mask, mix: fn(u32, u32) -> u32) {
  claim @words.size == old @words.size
  claim every layout: Layout, word: Int, bit: Int {
    if is_bitwise(mix) and @fits(layout) and layout.touches(word, bit) {
      @has(layout, word, bit)
        == mixed((old self).has(layout, word, bit), other.has(layout, word, bit), mix)
    }
  }

  combine_words(edit @words, other.words, mix)
  combine_words(edit @before, other.before, mix)
  combine_words(edit @after, other.after, mix)
}

inline fn combine_words(edit words: [u32], others: [u32], mix: fn(u32, u32) -> u32) {
  require words.size == others.size
  claim every at in 0..words.size { words[at] == mix((old words)[at], others[at]) }

  for at in 0..words.size { words[at] = mix(words[at], others[at]) }
}

// What `mix` makes of one bit from each word.
pub spec fn mixed(own: Bool, other: Bool, mix: fn(u32, u32) -> u32) -> Bool {
  has_bit32(mix(if own { 1 } else { 0 }, if other { 1 } else { 0 }), 0)
}

pub spec fn is_bitwise(mix: fn(u32, u32) -> u32) -> Bool {
  every own: u32, other: u32, bit: Bit {
    has_bit32(mix(own, other), bit) == mixed(has_bit32(own, bit), has_bit32(other, bit), mix)
  }
}

// A mask that's ready to be read at each cell's neighbors. It has three copies of the mask's words,
// whose bits are those at x - 1, at x and at x + 1. The middle one has the layout's word 0 at
// `origin`.
pub type Views {
  pub readonly layout: Layout,
  pub readonly x_step: Size,
  pub readonly origin: Size,
  pub readonly words: List<u32>,
  pub readonly mask: ProofOnly<Mask>,
}
  where x_step >= layout.word_count + 2 * margin(layout),
    words.size == 3 * x_step,
    origin == x_step + margin(layout)
  claim are_views(@words, @x_step, @layout, @mask, @x_step)

// Whether the three copies have the first `count` of a mask's words.
pub spec fn are_views(words: [u32], x_step: Int, layout: Layout, mask: Mask, count: Int) -> Bool {
  every word in -margin(layout)..count - margin(layout) {
    every bit: Bit {
      at = x_step + margin(layout) + word
      is_set(words, at - x_step, bit) == mask.has(layout, word, bit - 1)
        and is_set(words, at, bit) == mask.has(layout, word, bit)
        and is_set(words, at + x_step, bit) == mask.has(layout, word, bit + 1)
    }
  }
}

pub simd fn Views.new(layout: Layout, mask: Mask) -> Views {
  require mask.fits(layout)
  claim result.layout == layout and identical(result.mask, mask)

  size = mask.words.size
  var words = List.filled(3 * size, u32(0))
  for at, before in mask.before {
    invariant words.size == 3 * size and every word in 0..at * word_bits {
      words[word]
          == (mask.words[word] <<% 1) | ((mask.before[word / word_bits] >> (word % word_bits)) & 1)
        and words[size + word] == mask.words[word]
        and words[2 * size + word]
          == (mask.words[word] >> 1) | ((mask.after[word / word_bits] >> (word % word_bits)) <<% 31)
    }

    (own, after) = (mask.words.chunk(at, word_bits), mask.after[at])
    edit low = words[at * word_bits..][..word_bits]
    for k in 0..word_bits { low[k] = (own[k] <<% 1) | ((before >> k) & 1) }
    edit middle = words[size + at * word_bits..][..word_bits]
    for k in 0..word_bits { middle[k] = own[k] }
    edit high = words[2 * size + at * word_bits..][..word_bits]
    for k in 0..word_bits { high[k] = (own[k] >> 1) | ((after >> k) <<% 31) }
  }

  Views { layout, x_step: size, origin: size + margin(layout), words, mask: proof_only(mask) }
}

// How far it is from a word to the one that has its cells' neighbors at the same bits.
pub inline fn Views.step(self, side: Side) -> Int { side.dx * @x_step + @layout.step(side) }

// The layout's words.
pub fn Views.own(self) -> [u32] {
  claim result.size == @layout.word_count
  claim every word in 0..result.size {
    every bit: Bit { is_set(result, word, bit) == @mask.has(@layout, word, bit) }
  }

  @words[@origin..][..@layout.word_count]
}

// The layout's words, in which each cell has the bit of its neighbor on a side.
pub fn Views.toward(self, side: Side) -> [u32] {
  claim result.size == @layout.word_count
  claim every word in 0..result.size {
    every bit: Bit {
      is_set(result, word, bit) == @mask.has(@layout, word + @layout.step(side), bit + side.dx)
    }
  }

  @words[@origin + @step(side)..][..@layout.word_count]
}

pub spec fn Views.are_wide(self, wide: [u64]) -> Bool {
  wide.size == @x_step and every word in -margin(@layout)..@x_step - margin(@layout) {
    every bit in 0..word_bits + 2 {
      has_bit(wide[margin(@layout) + word], bit) == @mask.has(@layout, word, bit - 1)
    }
  }
}

// Each of the mask's words as 34 bits, from the cell before it to the cell after it.
pub simd fn Views.wide_words(self) -> List<u64> {
  claim @are_wide(result)

  (low, high) = (@words[..@x_step], @words[2 * @x_step..][..@x_step])
  List.filled_by(@x_step, at => u64(low[at]) | (u64(high[at]) << 2))
}

pub inline fn low_bits(count: Int) -> u32 {
  require 0 <= count <= word_bits
  claim every bit: Bit { has_bit32(result, bit) == (bit < count) }

  u32((1 << count) - 1)
}

// Makes a word of `count` bits. The usual widths of a chunk can become vector instructions.
pub inline fn word_of(count: Int, is_on: fn(Bit) -> Bool) -> u32 {
  require 0 <= count <= word_bits
  claim every bit: Bit { has_bit32(result, bit) == (bit < count and is_on(bit)) }

  if count == word_bits { return masks.bitmask_x32(bit => is_on(bit)) }
  if count == 16 { return masks.bitmask_x16(bit => is_on(bit)) }
  var word: u32 = 0
  for bit in 0..count {
    invariant every other: Bit { has_bit32(word, other) == (other < bit and is_on(other)) }

    word |= u32(Int(is_on(bit))) <<% bit
  }

  word
}
