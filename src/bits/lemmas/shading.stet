// What the cells in front of a face make of its shading.

part of shading

// Whether each of the nine cells in front of a face casts shade. The rows go across, and each goes
// along.
pub type Front = [[Bool; 3]; 3]

pub spec fn Shadows.front(self, side: Side, word: Int, bit: Int) -> Front {
  opaque
  [@front_row(side, word, bit, -1), @front_row(side, word, bit, 0), @front_row(side, word, bit, 1)]
}

pub spec fn Shadows.front_row(self, side: Side, word: Int, bit: Int, across: Int) -> [Bool; 3] {
  [
    @casts(side, word, bit, -1, across),
    @casts(side, word, bit, 0, across),
    @casts(side, word, bit, 1, across),
  ]
}

pub spec fn Shadows.casts(self, side: Side, word: Int, bit: Int, along: Int, across: Int) -> Bool {
  (dx, dy, dz) = offset_in_front(side, along, across)
  @casters.mask.has(@layout, @layout.word_toward(word, dy, dz), bit + dx)
}

pub spec fn offset_in_front(side: Side, along: Int, across: Int) -> (Int, Int, Int) {
  match side {
    :minus_x | :plus_x => (side.dx, along, across)
    :minus_y | :plus_y => (along, side.dy, across)
    :minus_z | :plus_z => (along, across, side.dz)
  }
}

pub spec fn Shadows.shading_at(self, side: Side, word: Int, bit: Int) -> Shading {
  shading_by(@front(side, word, bit), side)
}

pub spec fn shading_by(front: Front, side: Side) -> Shading {
  (a, b, c, d) =
    (shade_in(front, 0, 0), shade_in(front, 2, 0), shade_in(front, 2, 2), shade_in(front, 0, 2))
  if side is :plus_x | :minus_y | :plus_z { [a, b, c, d] } else { [a, d, c, b] }
}

pub spec fn shade_in(front: Front, along: Int, across: Int) -> Shade {
  require 0 <= along < 3, 0 <= across < 3

  shade_by(front[1][1], front[across][along], front[across][1], front[1][along])
}

pub spec fn shade_by(middle: Bool, diagonal: Bool, beside: Bool, other_beside: Bool) -> Shade {
  if (middle and diagonal) or (beside and other_beside) { return 3 }
  Shade(Int(middle) + Int(diagonal) + Int(beside) + Int(other_beside))
}

pub spec fn is_even_along(front: Front) -> Bool {
  opaque
  shade_in(front, 0, 0) == shade_in(front, 2, 0) and shade_in(front, 0, 2) == shade_in(front, 2, 2)
}

pub spec fn is_even_across(front: Front) -> Bool {
  opaque
  shade_in(front, 0, 0) == shade_in(front, 0, 2) and shade_in(front, 2, 0) == shade_in(front, 2, 2)
}

spec fn Shades.at(self, bit: Int) -> Int {
  Int(has_bit32(@ones, bit)) + 2 * Int(has_bit32(@twos, bit))
}

spec fn row_of(row: Row) -> [Bool; 3] {
  [has_bit(u64(row), 0), has_bit(u64(row), 1), has_bit(u64(row), 2)]
}

spec fn front_of(pattern: Pattern) -> Front {
  bits = u64(pattern)
  [
    [has_bit(bits, 0), has_bit(bits, 1), has_bit(bits, 2)],
    [has_bit(bits, 3), has_bit(bits, 4), has_bit(bits, 5)],
    [has_bit(bits, 6), has_bit(bits, 7), has_bit(bits, 8)],
  ]
}

spec fn front_in(words: [u32; 9], bit: Int) -> Front {
  [
    [has_bit32(words[0], bit), has_bit32(words[1], bit), has_bit32(words[2], bit)],
    [has_bit32(words[3], bit), has_bit32(words[4], bit), has_bit32(words[5], bit)],
    [has_bit32(words[6], bit), has_bit32(words[7], bit), has_bit32(words[8], bit)],
  ]
}

pub spec fn Shadows.front_by(self, fronts: [Size; 9], word: Int, bit: Int) -> Front {
  opaque
  words = @casters.words
  [
    [
      is_set(words, fronts[0] + word, bit),
      is_set(words, fronts[1] + word, bit),
      is_set(words, fronts[2] + word, bit),
    ],
    [
      is_set(words, fronts[3] + word, bit),
      is_set(words, fronts[4] + word, bit),
      is_set(words, fronts[5] + word, bit),
    ],
    [
      is_set(words, fronts[6] + word, bit),
      is_set(words, fronts[7] + word, bit),
      is_set(words, fronts[8] + word, bit),
    ],
  ]
}

pub spec fn Shadows.are_fronts(self, fronts: [Size; 9], side: Side) -> Bool {
  every word in 0..@layout.word_count {
    every bit: Bit { @front_by(fronts, word, bit) == @front(side, word, bit) }
  }
}
