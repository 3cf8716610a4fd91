// Corner shading, which is also called ambient occlusion.

part lemmas/shading

import ../rectangle { Shade, Shading }
import ../space { Side }
import ./layout { Bit, Block, Layout, block_at, block_words, is_set }
import ./mask { Mask, Views, margin }

// The cells that cast shade. `wide` has each of their words with one more cell at both ends.
pub type Shadows { pub readonly layout: Layout, pub readonly casters: Views, wide: List<u64> }
  claim @casters.layout == @layout and @casters.are_wide(@wide)

pub fn Shadows.new(layout: Layout, take mask: Mask) -> Shadows {
  claim result.layout == layout and identical(result.casters.mask, old mask)

  casters = Views(layout, mask)
  wide = casters.wide_words()
  Shadows { layout, casters, wide }
}

// Shades a face by the nine cells in front of it, which are taken as three rows in the order of the
// side's growth directions.
pub inline fn Shadows.shading(self, side: Side, word: Size, bit: Bit) -> Shading {
  claim if word < @layout.word_count { result == @shading_at(side, word, bit) }

  pattern = if side is not (:minus_x | :plus_x) {
    @pattern_in_rows(side, word, bit)
  } else if @layout.y_step == 1 {
    @pattern_beside(side, word, bit, 1)
  } else {
    @pattern_beside(side, word, bit, @layout.y_step)
  }

  shadings.under[Int(side)][pattern]
}

inline fn Shadows.pattern_in_rows(self, side: Side, word: Size, bit: Bit) -> Pattern {
  claim if word < @layout.word_count and side is not (:minus_x | :plus_x) {
    front_of(result) == @front(side, word, bit)
  }

  long: Size = @layout.step(side.growth_directions().1)
  middle = margin(@layout) + @layout.step(side) + word
  three_rows(
    three_bits(@wide[middle - long], bit),
    three_bits(@wide[middle], bit),
    three_bits(@wide[middle + long], bit),
  )
}

inline fn three_bits(wide: u64, bit: Bit) -> Row {
  claim row_of(result) == [has_bit(wide, bit), has_bit(wide, bit + 1), has_bit(wide, bit + 2)]

  Int((wide >> bit) & 7)
}

// The cells in front of a face toward x are all at one bit, of nine different words.
inline fn Shadows.pattern_beside(self, side: Side, word: Size, bit: Bit, y_step: Size) -> Pattern {
  claim if word < @layout.word_count and side is :minus_x | :plus_x and y_step == @layout.y_step {
    front_of(result) == @front(side, word, bit)
  } by {
    cases side
  }

  middle = @casters.origin + @casters.step(side) - y_step + word
  (start, end) = (middle - @layout.z_step, middle + @layout.z_step)
  below = @casters.words[start..=start + 2 * y_step]
  level = @casters.words[middle..=middle + 2 * y_step]
  above = @casters.words[end..=end + 2 * y_step]
  nine_bits(
    [
      below[0],
      below[y_step],
      below[2 * y_step],
      level[0],
      level[y_step],
      level[2 * y_step],
      above[0],
      above[y_step],
      above[2 * y_step],
    ],
    bit,
  )
}

// Gathers the bits where they are, so that there's only one shift.
inline fn nine_bits(words: [u32; 9], bit: Bit) -> Pattern {
  claim front_of(result) == front_in(words, bit) by { cases bit }

  face = u32(1) << bit
  below = u64(words[0] & face) + 2 * u64(words[1] & face) + 4 * u64(words[2] & face)
  level = u64(words[3] & face) + 2 * u64(words[4] & face) + 4 * u64(words[5] & face)
  above = u64(words[6] & face) + 2 * u64(words[7] & face) + 4 * u64(words[8] & face)
  Int((below + 8 * (level + 8 * above)) >> bit)
}

inline fn three_rows(first: Row, second: Row, third: Row) -> Pattern {
  claim front_of(result) == [row_of(first), row_of(second), row_of(third)]

  first + 8 * (second + 8 * third)
}

// Where `casters` has the nine cells in front of the layout's first word.
pub fn Shadows.fronts(self, side: Side) -> [Size; 9] {
  claim @are_fronts(result, side) by { cases side }

  (along, across) = side.growth_directions()
  (short, long) = (@casters.step(along), @casters.step(across))
  at = @casters.origin + @casters.step(side)
  (below, above) = (at - long, at + long)
  [
    below - short,
    below,
    below + short,
    at - short,
    at,
    at + short,
    above - short,
    above,
    above + short,
  ]
}

// Finds the faces of a block of words whose shading doesn't change along the side's first growth
// direction, and those where it doesn't along the second. Neighboring faces agree on the corners
// that they share, so two have the same shading just if it's even in that direction on both.
pub inline fn Shadows.evenly_shaded(self, fronts: [Size; 9], start: Size) -> (Block, Block) {
  claim every k in 0..block_words {
    every bit: Bit {
      front = @front_by(fronts, start + k, bit)
      has_bit32(result.0[k], bit) == is_even_along(front)
        and has_bit32(result.1[k], bit) == is_even_across(front)
    }
  }

  var cells = [[u32(0); block_words]; 9]
  for at in 0..9 {
    invariant every done in 0..at {
      every k in 0..block_words {
        @casters.words.get(fronts[done] + start + k) == cells[done][k]
      }
    }

    cells[at] = block_at(@casters.words, fronts[at] + start)
  }

  var along = [u32(0); block_words], across = [u32(0); block_words]
  for k in 0..block_words {
    invariant every done in 0..k {
      every bit: Bit {
        front = @front_by(fronts, start + done, bit)
        has_bit32(along[done], bit) == is_even_along(front)
          and has_bit32(across[done], bit) == is_even_across(front)
      }
    }

    words = [
      cells[0][k],
      cells[1][k],
      cells[2][k],
      cells[3][k],
      cells[4][k],
      cells[5][k],
      cells[6][k],
      cells[7][k],
      cells[8][k],
    ]
    prove every bit: Bit { front_in(words, bit) == @front_by(fronts, start + k, bit) }
    (along[k], across[k]) = even_faces(words)
  }

  (along, across)
}

inline fn even_faces(front: [u32; 9]) -> (u32, u32) {
  claim every bit: Bit {
    has_bit32(result.0, bit) == is_even_along(front_in(front, bit))
  }

  claim every bit: Bit {
    has_bit32(result.1, bit) == is_even_across(front_in(front, bit))
  }

  // These go around a face from its lowest corner, starting in the first growth direction.
  a = corner(front[4], front[0], front[1], front[3])
  b = corner(front[4], front[2], front[1], front[5])
  c = corner(front[4], front[8], front[7], front[5])
  d = corner(front[4], front[6], front[7], front[3])
  (~(a.differs_from(b) | d.differs_from(c)), ~(a.differs_from(d) | b.differs_from(c)))
}

// The two bits of the shade at one corner of each of 32 faces.
data Shades { ones: u32, twos: u32 }

inline fn Shades.differs_from(self, other: Shades) -> u32 {
  claim every bit: Bit { has_bit32(result, bit) == (@at(bit) != other.at(bit)) }

  (@ones ^ other.ones) | (@twos ^ other.twos)
}

// A corner's shade is 3 if two opposite cells cast shade, and otherwise the number that do.
inline fn corner(middle: u32, diagonal: u32, beside: u32, other_beside: u32) -> Shades {
  claim every bit: Bit {
    result.at(bit) == shade_by(
      has_bit32(middle, bit),
      has_bit32(diagonal, bit),
      has_bit32(beside, bit),
      has_bit32(other_beside, bit),
    )
  }

  nook = (middle & diagonal) | (beside & other_beside)
  (first, second) = (middle | diagonal, beside | other_beside)
  Shades { ones: nook | (first ^ second), twos: nook | (first & second) }
}

// The nine cells in front of a face, as three rows of three bits.
type Pattern = Int where 0 <= it < 512
type Row = Int where 0 <= it < 8

// For each side, the shading under each pattern.
type Shadings { under: [[Shading; 512]; 6] }
  claim every side: Side, pattern: Pattern {
    @under[Int(side)][pattern] == shading_by(front_of(pattern), side)
  }

const shadings = list_shadings()

fn list_shadings() -> Shadings {
  var under = [[[Shade(0); 4]; 512]; 6]
  for at, side in Side.all {
    invariant every done: Side, pattern: Pattern {
      Int(done) >= at or under[Int(done)][pattern] == shading_by(front_of(pattern), done)
    }

    under[at] = shadings_of(side)
  }

  Shadings { under }
}

fn shadings_of(side: Side) -> [Shading; 512] {
  claim every pattern: Pattern { result[pattern] == shading_by(front_of(pattern), side) }

  var all = [[Shade(0); 4]; 512]
  for pattern in 0..512 { all[pattern] = shading_under(pattern, side) }
  all
}

fn shading_under(pattern: Pattern, side: Side) -> Shading {
  claim result == shading_by(front_of(pattern), side)

  (a, b) = (shade_under(pattern, 0, 1, 3), shade_under(pattern, 2, 1, 5))
  (c, d) = (shade_under(pattern, 8, 7, 5), shade_under(pattern, 6, 7, 3))
  if side.growth_directions() == side.tangents() { [a, b, c, d] } else { [a, d, c, b] }
}

// A corner's shade, given where the pattern has the three cells that it's between.
fn shade_under(pattern: Pattern, diagonal: Bit, beside: Bit, other_beside: Bit) -> Shade {
  claim result == shade_by(
    has_bit(u64(pattern), 4),
    has_bit(u64(pattern), diagonal),
    has_bit(u64(pattern), beside),
    has_bit(u64(pattern), other_beside),
  )

  bits = u32(pattern)
  shades = corner(bits >> 4, bits >> diagonal, bits >> beside, bits >> other_beside)
  Shade((shades.ones & 1) + 2 * (shades.twos & 1))
}
