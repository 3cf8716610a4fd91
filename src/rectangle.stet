// The rectangles that make up a skin, and what a renderer needs to draw one.

import ./shading { Shading }
import ./space { Point, Region, Side }

// One side of a flat box of cells, whose faces on that side all have this look and shading.
pub data Rectangle<Look: Owned> { side: Side, cells: Region, look: Look, shading: Shading }

pub fn Rectangle.covers(self, cell: Point, side: Side) -> Bool {
  side == @side and @cells.has(cell)
}

// The distance from corner 0 to corner 1, which is how often a texture repeats along that edge.
pub fn Rectangle.width(self) -> Int { length_along(@cells, @side.tangents().0) }

// The distance from corner 0 to corner 3.
pub fn Rectangle.height(self) -> Int { length_along(@cells, @side.tangents().1) }

// The corners in the same order as their shades: counterclockwise from the lowest, as seen from
// outside with right-handed axes.
pub fn Rectangle.corners(self) -> [Point; 4] {
  (right, up) = @side.tangents()
  is_far_side = @side is :plus_x | :plus_y | :plus_z
  start = if is_far_side { @cells.low.step(@side) } else { @cells.low }
  end = start.step(right, @width())
  [start, end, end.step(up, @height()), start.step(up, @height())]
}

// Two counterclockwise triangles, as indexes into the corners. They share the lighter diagonal, so
// that a shadow has the same shape whichever way it's turned.
pub fn Rectangle.triangles(self) -> [Int; 6] {
  if @shading[0] + @shading[2] <= @shading[1] + @shading[3] {
    [0, 1, 2, 0, 2, 3]
  } else {
    [1, 2, 3, 1, 3, 0]
  }
}

fn length_along(cells: Region, direction: Side) -> Int {
  match direction {
    :minus_x | :plus_x => cells.high.x - cells.low.x + 1
    :minus_y | :plus_y => cells.high.y - cells.low.y + 1
    :minus_z | :plus_z => cells.high.z - cells.low.z + 1
  }
}
