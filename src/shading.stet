// Corner shading, which is also called ambient occlusion.

import ./layout { Bit }
import ./mask { Views }
import ./space { Point, Side }

// How dark a corner is, from 0 in the open to 3 in a nook.
pub type Shade = u8 where it <= 3

// The shades of a face's corners, counterclockwise from its lowest corner, as seen from outside.
pub type Shading = [Shade; 4]

// Whether each of the nine cells in front of a face casts shade, at the face's own word and bit.
// They're in three rows, in the order of the side's growth directions.
pub type Fronts { side: Side, cells: [[u32]; 9] }

pub fn Fronts.new(casters: Views, side: Side) -> Fronts {
  (along, across) = side.growth_directions()
  var cells = [casters.own(); 9]
  for at in 0..9 {
    to = Point(0, 0, 0).step(side).step(along, at % 3 - 1).step(across, at / 3 - 1)
    cells[at] = casters.at(to.x, to.y, to.z)
  }

  Fronts { side, cells }
}

pub inline fn Fronts.shading(self, word: Size, bit: Bit) -> Shading {
  var pattern: u64 = 0
  for at in reverse 0..9 { pattern = 2 * pattern + (@cells[at][word] & (u32(1) << bit)) }
  shadings[Int(@side)][Int(pattern >> bit)]
}

pub const block_words = 16
pub type Block = [u32; block_words]

// Finds the faces of a block of words whose shading doesn't change along the side's first growth
// direction, and those where it doesn't along the second. Neighboring faces agree on the corners
// that they share, so two have the same shading just if it's even in that direction on both.
pub inline fn Fronts.evenly_shaded(self, start: Size) -> (Block, Block) {
  var cells = [[u32(0); block_words]; 9]
  for at in 0..9 {
    words = @cells[at][start..start + block_words]
    for k in 0..block_words { cells[at][k] = words[k] }
  }

  var along = [u32(0); block_words], across = [u32(0); block_words]
  for k in 0..block_words {
    (a, b, c, d) = corners(at => cells[at][k])
    along[k] = ~(a.differs_from(b) | d.differs_from(c))
    across[k] = ~(a.differs_from(d) | b.differs_from(c))
  }

  (along, across)
}

// The two bits of the shade at one corner of each of 32 faces.
data Shades { ones: u32, twos: u32 }

inline fn Shades.differs_from(self, other: Shades) -> u32 {
  (@ones ^ other.ones) | (@twos ^ other.twos)
}

// Goes around a face from its lowest corner, starting in the first growth direction.
inline fn corners(front: fn(Int) -> u32) -> (Shades, Shades, Shades, Shades) {
  (
    corner(front(4), front(0), front(1), front(3)),
    corner(front(4), front(2), front(1), front(5)),
    corner(front(4), front(8), front(7), front(5)),
    corner(front(4), front(6), front(7), front(3)),
  )
}

// A corner's shade is 3 if two opposite cells cast shade, and otherwise the number that do.
inline fn corner(middle: u32, diagonal: u32, beside: u32, other_beside: u32) -> Shades {
  nook = (middle & diagonal) | (beside & other_beside)
  (first, second) = (middle | diagonal, beside | other_beside)
  Shades { ones: nook | (first ^ second), twos: nook | (first & second) }
}

// For each side, the shading under each pattern of the nine cells in front.
const shadings: List<List<Shading>> =
  Side.all.map(side => List.filled_by(1 << 9, pattern => shading_under(pattern, side)))

fn shading_under(pattern: Int, side: Side) -> Shading {
  (a, b, c, d) = corners(at => u32((pattern >> at) & 1))
  is_counterclockwise = side.growth_directions() == side.tangents()
  (second, last) = if is_counterclockwise { (b, d) } else { (d, b) }
  [a.of_first_face(), second.of_first_face(), c.of_first_face(), last.of_first_face()]
}

fn Shades.of_first_face(self) -> Shade { Shade((@ones & 1) + 2 * (@twos & 1)) }
