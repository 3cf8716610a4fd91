// The rectangles that make up a skin, and what a renderer needs to draw one.

import ./space { Point, Region, Side }

// How dark a corner is, from 0 in the open to 3 in a nook.
pub type Shade = u8 where it <= 3

// The shades of a face's corners, counterclockwise from its lowest corner, as seen from outside.
pub type Shading = [Shade; 4]

// One side of a flat box of cells, whose faces on that side all have this look and shading.
pub data Rectangle<Look: Owned> { side: Side, cells: Region, look: Look, shading: Shading }

pub fn Rectangle.covers(self, cell: Point, side: Side) -> Bool {
  side == @side and @cells.has(cell)
}

// The distance from corner 0 to corner 1, which is how often a texture repeats along that edge.
pub fn Rectangle.width(self) -> Int { length_along(@cells, @side.tangents().0) }

// The distance from corner 0 to corner 3.
pub fn Rectangle.height(self) -> Int { length_along(@cells, @side.tangents().1) }

// The corners in the same order as their shades: counterclockwise from the lowest, as seen from
// outside with right-handed axes.
pub fn Rectangle.corners(self) -> [Point; 4] {
  // What's drawn is just where the covered faces are.
  claim if @cells.is_one_thick(@side) {
    @has_diagonal(result[0], result[2]) and @has_diagonal(result[1], result[3])
  }

  // It isn't twisted, and it faces outward, so a renderer that culls back faces doesn't drop it.
  claim if @cells.is_one_thick(@side) {
    every at in 0..4 {
      turns_left(result[at], result[(at + 1) % 4], result[(at + 2) % 4], @side)
    }
  }

  (right, up) = @side.tangents()
  is_far_side = @side is :plus_x | :plus_y | :plus_z
  start = if is_far_side { @cells.low.step(@side) } else { @cells.low }
  end = start.step(right, @width())
  [start, end, end.step(up, @height()), start.step(up, @height())]
}

// Two counterclockwise triangles, as indexes into the corners. They share the lighter diagonal, so
// that a shadow has the same shape whichever way it's turned.
pub fn Rectangle.triangles(self) -> [Int; 6] {
  if @shading[0] + @shading[2] <= @shading[1] + @shading[3] {
    [0, 1, 2, 0, 2, 3]
  } else {
    [1, 2, 3, 1, 3, 0]
  }
}

// Whether two points are opposite corners of the faces that it covers.
spec fn Rectangle.has_diagonal(self, a: Point, b: Point) -> Bool {
  Region { low, high } = @cells
  are_ends(a.x, b.x, low.x, high.x + 1, @side.dx)
    and are_ends(a.y, b.y, low.y, high.y + 1, @side.dy)
    and are_ends(a.z, b.z, low.z, high.z + 1, @side.dz)
}

// On one axis, a side of a box is at its start, is at its end, or reaches from one to the other.
spec fn are_ends(a: Int, b: Int, start: Int, end: Int, normal: Int) -> Bool {
  min(a, b) == (if normal > 0 { end } else { start })
    and max(a, b) == if normal < 0 { start } else { end }
}

// Whether a path through three points turns counterclockwise, as seen from a side.
spec fn turns_left(a: Point, b: Point, c: Point, side: Side) -> Bool {
  (ux, uy, uz) = (b.x - a.x, b.y - a.y, b.z - a.z)
  (vx, vy, vz) = (c.x - b.x, c.y - b.y, c.z - b.z)
  side.dx * (uy * vz - uz * vy) + side.dy * (uz * vx - ux * vz) + side.dz * (ux * vy - uy * vx) > 0
}

fn length_along(cells: Region, direction: Side) -> Int {
  match direction {
    :minus_x | :plus_x => cells.high.x - cells.low.x + 1
    :minus_y | :plus_y => cells.high.y - cells.low.y + 1
    :minus_z | :plus_z => cells.high.z - cells.low.z + 1
  }
}
