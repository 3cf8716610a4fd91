// Corner shading, which is also called ambient occlusion.

import ./layout { Bit, Block, Layout, block_at, block_words }
import ./mask { Mask, Views, margin }
import ./space { Side }

// How dark a corner is, from 0 in the open to 3 in a nook.
pub type Shade = u8 where it <= 3

// The shades of a face's corners, counterclockwise from its lowest corner, as seen from outside.
pub type Shading = [Shade; 4]

// The cells that cast shade. `wide` has each of their words with one more cell at both ends.
pub type Shadows { layout: Layout, pub readonly casters: Views, wide: List<u64> }

pub fn Shadows.new(layout: Layout, take mask: Mask) -> Shadows {
  casters = Views(layout, mask)
  wide = casters.wide_words()
  Shadows { layout, casters, wide }
}

// Shades a face by the nine cells in front of it, which are taken as three rows in the order of the
// side's growth directions.
pub inline fn Shadows.shading(self, side: Side, word: Size, bit: Bit) -> Shading {
  (along, across) = side.growth_directions()
  long: Size = @layout.step(across)
  pattern = if along == :plus_x {
    middle = margin(@layout) + @layout.step(side) + word
    three_rows(middle, long, at => (@wide[at] >> bit) & 7)
  } else if @layout.y_step == 1 {
    @pattern_beside(side, word, bit, 1)
  } else {
    @pattern_beside(side, word, bit, @layout.y_step)
  }

  shadings[Int(side)][Int(pattern)]
}

// The cells in front of a face toward x are all at one bit, of nine different words.
inline fn Shadows.pattern_beside(self, side: Side, word: Size, bit: Bit, y_step: Size) -> u64 {
  face = u32(1) << bit
  middle = @casters.origin + @casters.step(side) - y_step + word
  three_rows(middle, @layout.z_step, at => {
    row = @casters.words[at..=at + 2 * y_step]
    u64(row[0] & face) + 2 * u64(row[y_step] & face) + 4 * u64(row[2 * y_step] & face)
  }) >> bit
}

inline fn three_rows(middle: Int, step: Size, row_at: fn(Int) -> u64) -> u64 {
  row_at(middle - step) + 8 * (row_at(middle) + 8 * row_at(middle + step))
}

// Where `casters` has the nine cells in front of the layout's first word.
pub fn Shadows.fronts(self, side: Side) -> [Size; 9] {
  (along, across) = side.growth_directions()
  (short, long) = (@casters.step(along), @casters.step(across))
  at = @casters.origin + @casters.step(side)
  (below, above) = (at - long, at + long)
  [
    below - short,
    below,
    below + short,
    at - short,
    at,
    at + short,
    above - short,
    above,
    above + short,
  ]
}

// Finds the faces of a block of words whose shading doesn't change along the side's first growth
// direction, and those where it doesn't along the second. Neighboring faces agree on the corners
// that they share, so two have the same shading just if it's even in that direction on both.
pub inline fn Shadows.evenly_shaded(self, fronts: [Size; 9], start: Size) -> (Block, Block) {
  var cells = [[u32(0); block_words]; 9]
  for at in 0..9 { cells[at] = block_at(@casters.words, fronts[at] + start) }

  var along = [u32(0); block_words], across = [u32(0); block_words]
  for k in 0..block_words {
    (a, b, c, d) = corners(at => cells[at][k])
    along[k] = ~(a.differs_from(b) | d.differs_from(c))
    across[k] = ~(a.differs_from(d) | b.differs_from(c))
  }

  (along, across)
}

// The two bits of the shade at one corner of each of 32 faces.
data Shades { ones: u32, twos: u32 }

inline fn Shades.differs_from(self, other: Shades) -> u32 {
  (@ones ^ other.ones) | (@twos ^ other.twos)
}

// Goes around a face from its lowest corner, starting in the first growth direction.
inline fn corners(front: fn(Int) -> u32) -> (Shades, Shades, Shades, Shades) {
  (
    corner(front(4), front(0), front(1), front(3)),
    corner(front(4), front(2), front(1), front(5)),
    corner(front(4), front(8), front(7), front(5)),
    corner(front(4), front(6), front(7), front(3)),
  )
}

// A corner's shade is 3 if two opposite cells cast shade, and otherwise the number that do.
inline fn corner(middle: u32, diagonal: u32, beside: u32, other_beside: u32) -> Shades {
  nook = (middle & diagonal) | (beside & other_beside)
  (first, second) = (middle | diagonal, beside | other_beside)
  Shades { ones: nook | (first ^ second), twos: nook | (first & second) }
}

// For each side, the shading under each pattern of the nine cells in front.
const shadings: List<List<Shading>> =
  Side.all.map(side => List.filled_by(1 << 9, pattern => shading_under(pattern, side)))

fn shading_under(pattern: Int, side: Side) -> Shading {
  (a, b, c, d) = corners(at => u32((pattern >> at) & 1))
  is_counterclockwise = side.growth_directions() == side.tangents()
  (second, last) = if is_counterclockwise { (b, d) } else { (d, b) }
  [a.of_first_face(), second.of_first_face(), c.of_first_face(), last.of_first_face()]
}

fn Shades.of_first_face(self) -> Shade { Shade((@ones & 1) + 2 * (@twos & 1)) }
