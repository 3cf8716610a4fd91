// Reads cells' codes from a palette's planes.

import ./layout { Bit, Block, Layout, block_at, block_words }
import ./mask { Mask, low_bits, margin }

// Most palettes have up to three planes, which are read without a loop. If there are fewer, the
// last is repeated, and `used` clears the extra bits.
pub type Codes { first: [u32], second: [u32], third: [u32], more: [Mask], margin: Size, used: u32 }
  where second.size == first.size, third.size == first.size

pub fn Codes.new(layout: Layout, planes: [Mask]) -> Codes {
  require not planes.is_empty()

  (start, last) = (margin(layout), planes.size - 1)
  Codes {
    first: planes[0].words[start..],
    second: planes[min(1, last)].words[start..],
    third: planes[min(2, last)].words[start..],
    more: planes[min(3, planes.size)..],
    margin: start,
    used: low_bits(planes.size),
  }
}

pub inline fn Codes.at(self, word: Size, bit: Bit) -> u32 {
  (ones, twos, fours) = (@first[word] >> bit, @second[word] >> bit, @third[word] >> bit)
  var code = ((ones & 1) + 2 * (twos & 1) + 4 * (fours & 1)) & @used
  if @more.is_empty() { return code }
  for place, plane in @more {
    code |= ((plane.words[@margin + word] >> bit) & 1) << (place + 3)
  }

  code
}

// Marks the cells of a block whose codes differ from those of the cells that are `step` words and
// `shift` bits further on.
pub inline fn Codes.differences(self, start: Size, step: Size, shift: Bit) -> Block {
  var found = [u32(0); block_words]
  add_differences(edit found, @first, start, step, shift)
  add_differences(edit found, @second, start, step, shift)
  add_differences(edit found, @third, start, step, shift)
  for plane in @more {
    add_differences(edit found, plane.words[@margin..], start, step, shift)
  }

  found
}

inline fn add_differences(edit found: Block, plane: [u32], start: Size, step: Size, shift: Bit) {
  (own, next) = (block_at(plane, start), block_at(plane, start + step))
  for k in 0..block_words { found[k] |= own[k] ^ (next[k] >> shift) }
}
