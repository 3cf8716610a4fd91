// Reads cells' codes from a palette's planes.

import ./layout { Bit, Block, Layout, block_at, block_words, is_set }
import ./mask { Mask, low_bits, margin }
import ./palette { code_in }

// Most palettes have up to three planes, which are read without a loop. If there are fewer, the
// last is repeated, and `used` clears the extra bits.
pub type Codes {
  first: [u32],
  second: [u32],
  third: [u32],
  more: [Mask],
  margin: Size,
  used: u32,
  pub readonly layout: ProofOnly<Layout>,
  pub readonly planes: ProofOnly<List<Mask>>,
} where second.size == first.size, third.size == first.size
  claim 1 <= @planes.size <= 5 and @margin == margin(@layout) and @used == (1 << @planes.size) - 1
  claim is_plane(@first, @planes[0], @layout)
  claim is_plane(@second, @planes[min(1, @planes.size - 1)], @layout)
  claim is_plane(@third, @planes[min(2, @planes.size - 1)], @layout)
  claim @more == @planes[min(3, @planes.size)..]

spec fn is_plane(words: [u32], plane: Mask, layout: Layout) -> Bool {
  every word: Size, bit: Bit { is_set(words, word, bit) == plane.has(layout, word, bit) }
}

pub spec fn Codes.code(self, word: Int, bit: Int) -> Int { code_in(@planes, @layout, word, bit) }

pub fn Codes.new(layout: Layout, planes: [Mask]) -> Codes {
  require 1 <= planes.size <= 5
  claim result.layout == layout and result.planes == planes

  (start, last) = (margin(layout), planes.size - 1)
  Codes {
    first: planes[0].words[start..],
    second: planes[min(1, last)].words[start..],
    third: planes[min(2, last)].words[start..],
    more: planes[min(3, planes.size)..],
    margin: start,
    used: low_bits(planes.size),
    layout: proof_only(layout),
    planes: proof_only(planes),
  }
}

pub inline fn Codes.at(self, word: Size, bit: Bit) -> u32 {
  claim result == @code(word, bit)

  (ones, twos, fours) =
    ((@first[word] >> bit) & 1, (@second[word] >> bit) & 1, (@third[word] >> bit) & 1)
  prove ones == Int(is_set(@first, word, bit))
    and twos == Int(is_set(@second, word, bit))
    and fours == Int(is_set(@third, word, bit))
  var code = (ones + 2 * twos + 4 * fours) & @used
  prove code
    == ones
      + (if @planes.size > 1 { 2 * twos } else { 0 })
      + if @planes.size > 2 { 4 * fours } else { 0 }

  if @more.is_empty() { return code }
  code += 8 * ((@more[0].words[@margin + word] >> bit) & 1)
  if @more.size > 1 { code += 16 * ((@more[1].words[@margin + word] >> bit) & 1) }
  code
}

// Marks the cells of a block whose codes differ from those of the cells that are `step` words and
// `shift` bits further on.
pub inline fn Codes.differences(self, start: Size, step: Size, shift: Bit) -> Block {
  claim every k in 0..block_words {
    every bit in 0..32 - shift {
      has_bit32(result[k], bit) or @code(start + k, bit) == @code(start + k + step, bit + shift)
    }
  }

  var found = [u32(0); block_words]
  add_differences(edit found, @first, start, step, shift)
  add_differences(edit found, @second, start, step, shift)
  add_differences(edit found, @third, start, step, shift)
  for at, plane in @more {
    invariant every place in 0..min(3 + at, @planes.size) {
      every k in 0..block_words {
        every bit in 0..32 - shift {
          has_bit32(found[k], bit)
            or @planes[place].has(@layout, start + k, bit)
              == @planes[place].has(@layout, start + k + step, bit + shift)
        }
      }
    }

    add_differences(edit found, plane.words[@margin..], start, step, shift)
  }

  found
}

inline fn add_differences(edit found: Block, plane: [u32], start: Size, step: Size, shift: Bit) {
  claim start + step + block_words <= plane.size
  claim every k in 0..block_words {
    every bit: Bit {
      has_bit32(found[k], bit)
        == (has_bit32((old found)[k], bit)
          or is_set(plane, start + k, bit) != is_set(plane, start + k + step, bit + shift))
    }
  }

  (own, next) = (block_at(plane, start), block_at(plane, start + step))
  for k in 0..block_words { found[k] |= own[k] ^ (next[k] >> shift) }
}
