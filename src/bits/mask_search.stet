// Looks for a number among some masks that each have one bit of it, from the lowest.

part of mask

// Whether the first `count` masks have a number's bits, at a bit of a word.
pub spec fn spell(
  planes: [Mask],
  count: Int,
  number: u32,
  layout: Layout,
  word: Int,
  bit: Int,
) -> Bool {
  every place in 0..min(count, planes.size) {
    planes[place].has(layout, word, bit) == has_bit32(number, place)
  }
}

// Whether one of the region's own cells has a number. `interior` has their bits.
pub simd fn is_in_interior(planes: [Mask], layout: Layout, interior: [u32], number: u32) -> Bool {
  require planes.size <= word_bits, interior.size % block_words == 0
  claim result == any word: Int, bit: Bit {
    is_set(interior, word, bit) and spell(planes, planes.size, number, layout, word, bit)
  }

  for block in 0..interior.size / block_words {
    invariant every word in 0..block * block_words {
      every bit: Bit {
        not (is_set(interior, word, bit) and spell(planes, planes.size, number, layout, word, bit))
      }
    }

    start = block * block_words
    var found = block_at(interior, start)
    for place, plane in planes {
      invariant every k in 0..block_words {
        every bit: Bit {
          has_bit32(found[k], bit)
            == (is_set(interior, start + k, bit)
              and spell(planes, place, number, layout, start + k, bit))
        }
      }

      words = block_at(plane.words, margin(layout) + start)
      for k in 0..block_words { found[k] &= matching(words[k], number, place) }
    }

    if occupied_words(found) != 0 { return true }
  }

  false
}

// Whether any bit at all has a number, even in the border or the padding.
pub simd fn is_anywhere(planes: [Mask], layout: ProofOnly<Layout>, number: u32) -> Bool {
  require 1 <= planes.size <= word_bits
  claim result == is_spelled_in(planes, number, layout, 0, planes[0].words.size)

  for group in 0..planes[0].before.size {
    invariant not is_spelled_in(planes, number, layout, 0, group * word_bits)

    if is_in_group(planes, layout, group, number) { return true }
  }

  false
}

// The same, for the words that share one word of `before` and `after`.
inline fn is_in_group(planes: [Mask], layout: ProofOnly<Layout>, group: Size, number: u32) -> Bool {
  spec first = group * word_bits - margin(layout)

  require planes.size <= word_bits
  claim result == is_spelled_in(planes, number, layout, group * word_bits, (group + 1) * word_bits)

  var found = [u32.max_value(); word_bits], before = u32.max_value(), after = u32.max_value()
  for place, plane in planes {
    invariant every k: Bit, bit: Bit {
      has_bit32(found[k], bit) == spell(planes, place, number, layout, first + k, bit)
    }

    invariant every k: Bit {
      has_bit32(before, k) == spell(planes, place, number, layout, first + k, -1)
        and has_bit32(after, k) == spell(planes, place, number, layout, first + k, word_bits)
    }

    words = plane.words.chunk(group, word_bits)
    for k in 0..word_bits { found[k] &= matching(words[k], number, place) }
    before &= matching(plane.before[group], number, place)
    after &= matching(plane.after[group], number, place)
  }

  before != 0 or after != 0 or word_of(word_bits, k => found[k] != 0) != 0
}

// Whether a number is at a bit of some of the masks' words, or just before or after one.
pub spec fn is_spelled_in(planes: [Mask], number: u32, layout: Layout, from: Int, to: Int) -> Bool {
  any word: Int, bit: Int {
    from <= margin(layout) + word < to
      and -1 <= bit <= word_bits
      and spell(planes, planes.size, number, layout, word, bit)
  }
}

// Marks the bits of a word that are the same as one bit of a number. An `if` here would keep the
// searches from using the widest vectors.
inline fn matching(word: u32, number: u32, place: Bit) -> u32 {
  claim every bit: Bit {
    has_bit32(result, bit) == (has_bit32(word, bit) == has_bit32(number, place))
  }

  word ^ (((number >> place) & 1) -% 1)
}
