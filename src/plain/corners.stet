// Shades one face at a time.

import ../rectangle { Shade, Shading }
import ../space { Point, Side }
import ../volume { Volume, index_of, steps_add_the_stride, stride }

// What shading_of returns, worked out from positions and not from indexes.
pub spec fn plain_shading<Cell: Owned + Copy>(
  cells: Volume<Cell>,
  cell: Point,
  side: Side,
  casts_shade: fn(Cell) -> Bool,
) -> Shading {
  opaque

  require cells.region.surrounds(cell)

  [
    plain_shade(cells, cell, side, -1, -1, casts_shade),
    plain_shade(cells, cell, side, 1, -1, casts_shade),
    plain_shade(cells, cell, side, 1, 1, casts_shade),
    plain_shade(cells, cell, side, -1, 1, casts_shade),
  ]
}

spec fn plain_shade<Cell: Owned + Copy>(
  cells: Volume<Cell>,
  cell: Point,
  side: Side,
  right: Int,
  up: Int,
  casts_shade: fn(Cell) -> Bool,
) -> Shade {
  require cells.region.surrounds(cell), right is -1 | 1, up is -1 | 1

  (first, second) = side.tangents()
  front = cell.step(side)

  // These four go around the corner, so a is opposite c, and b is opposite d.
  a = casts_shade(cells.item(front))
  b = casts_shade(cells.item(front.step(first, right)))
  c = casts_shade(cells.item(front.step(first, right).step(second, up)))
  d = casts_shade(cells.item(front.step(second, up)))
  if (a and c) or (b and d) { 3 } else { Shade(Int(a) + Int(b) + Int(c) + Int(d)) }
}

// Shades a face by the nine cells in the layer in front of it.
pub fn shading_of<Cell: Owned + Copy>(
  cells: Volume<Cell>,
  cell: Point,
  side: Side,
  casts_shade: fn(Cell) -> Bool,
) -> Shading {
  require cells.region.surrounds(cell)
  claim result == plain_shading(cells, cell, side, casts_shade)

  (first, second) = side.tangents()
  right = stride(cells.region, first)
  up = stride(cells.region, second)
  front = index_of(cells.region, cell.step(side))

  spec ahead = cell.step(side)
  proof steps_add_the_stride(cells.region, ahead, first)
  proof steps_add_the_stride(cells.region, ahead, second)
  proof steps_add_the_stride(cells.region, ahead.step(first, -1), second)
  proof steps_add_the_stride(cells.region, ahead.step(first, 1), second)

  middle = casts_shade(cells.items[front])
  west = casts_shade(cells.items[front - right])
  east = casts_shade(cells.items[front + right])
  south = casts_shade(cells.items[front - up])
  north = casts_shade(cells.items[front + up])

  [
    corner_shade(middle, west, south, casts_shade(cells.items[front - right - up])),
    corner_shade(middle, east, south, casts_shade(cells.items[front + right - up])),
    corner_shade(middle, east, north, casts_shade(cells.items[front + right + up])),
    corner_shade(middle, west, north, casts_shade(cells.items[front - right + up])),
  ]
}

// Each argument says whether one of the four cells at a corner casts shade. The usual rule leaves
// out the cell straight in front, but one such as leaves can shade a face without hiding it.
// Counting all four alike makes neighboring faces agree on the corners that they share, so faces
// with equal shading can be merged without stretching a gradient.
fn corner_shade(front: Bool, beside: Bool, other_beside: Bool, diagonal: Bool) -> Shade {
  if (front & diagonal) | (beside & other_beside) { return 3 }
  Shade(Int(front) + Int(beside) + Int(other_beside) + Int(diagonal))
}
