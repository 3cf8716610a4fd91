// What a skin is. Both meshers are proved to return one, and some cells have only one.

part lemmas/meaning

import ../plain/corners { plain_shading }
import ../rectangle { Rectangle, Shading }
import ../rules { Rules }
import ../space { Point, Region, Side }
import ../volume { Volume }

// Whether some rectangles are the skin of all but the outer layer of `cells`.
pub spec fn is_skin<Cell: Owned + Copy + Equal, Look: Owned + Copy + Equal>(
  rectangles: [Rectangle<Look>],
  rules: Rules<Cell, Look>,
  cells: Volume<Cell>,
) -> Bool {
  claim if result {
    every cell: Point, side: Side {
      rectangles.count(rectangle => rectangle.covers(cell, side))
        == Int(exposes(rules, cells, cell, side))
    }
  }

  skins_sides(rectangles, rules, cells, 0, 6)
}

// The same, for the sides from number `first` up to `end`.
pub spec fn skins_sides<Cell: Owned + Copy + Equal, Look: Owned + Copy + Equal>(
  rectangles: [Rectangle<Look>],
  rules: Rules<Cell, Look>,
  cells: Volume<Cell>,
  first: Int,
  end: Int,
) -> Bool {
  opaque

  // Each exposed face is covered once, and no other is.
  covers_once = every cell: Point, side: Side {
    rectangles.count(rectangle => rectangle.covers(cell, side))
      == Int(first <= Int(side) < end and exposes(rules, cells, cell, side))
  }

  covers_once
    and (every rectangle in rectangles {
      first <= Int(rectangle.side) < end
        and fits(rules, cells, rectangle)
        and not could_grow(rules, cells, rectangle)
    })
    and are_in_order(rectangles)
}

// Whether a cell has a look on any side. `Rules.is_visible` is the code for this.
pub spec fn is_visible<Cell: Owned + Copy + Equal, Look: Owned + Copy + Equal>(
  rules: Rules<Cell, Look>,
  cell: Cell,
) -> Bool {
  any side: Side { rules.look(cell, side) is not none }
}

// Whether a face has a look, and isn't hidden by its neighbor. The outer layer of `cells` is only a
// border, which has no faces of its own.
pub spec fn exposes<Cell: Owned + Copy + Equal, Look: Owned + Copy + Equal>(
  rules: Rules<Cell, Look>,
  cells: Volume<Cell>,
  cell: Point,
  side: Side,
) -> Bool {
  cells.region.surrounds(cell)
    and rules.look(cells.item(cell), side) is not none
    and not rules.hides(cells.item(cell.step(side)), cells.item(cell), side)
}

// Whether a face has this look and this shading.
pub spec fn gives<Cell: Owned + Copy + Equal, Look: Owned + Copy + Equal>(
  rules: Rules<Cell, Look>,
  cells: Volume<Cell>,
  cell: Point,
  side: Side,
  look: Look,
  shading: Shading,
) -> Bool {
  cells.region.surrounds(cell)
    and rules.look(cells.item(cell), side) == look
    and plain_shading(cells, cell, side, rules.casts_shade) == shading
}

// Whether a rectangle is flat, and has the look and the shading of every face that it covers.
pub spec fn fits<Cell: Owned + Copy + Equal, Look: Owned + Copy + Equal>(
  rules: Rules<Cell, Look>,
  cells: Volume<Cell>,
  rectangle: Rectangle<Look>,
) -> Bool {
  rectangle.cells.is_one_thick(rectangle.side) and every cell: Point {
    if rectangle.cells.has(cell) {
      gives(rules, cells, cell, rectangle.side, rectangle.look, rectangle.shading)
    }
  }
}

// Whether the whole of the next row across has exposed faces that match a rectangle.
pub spec fn could_grow<Cell: Owned + Copy + Equal, Look: Owned + Copy + Equal>(
  rules: Rules<Cell, Look>,
  cells: Volume<Cell>,
  rectangle: Rectangle<Look>,
) -> Bool {
  every cell: Point {
    if is_in_next_row(cell, rectangle.cells, rectangle.side) {
      exposes(rules, cells, cell, rectangle.side)
        and gives(rules, cells, cell, rectangle.side, rectangle.look, rectangle.shading)
    }
  }
}

pub spec fn are_in_order<Look: Owned + Copy + Equal>(rectangles: [Rectangle<Look>]) -> Bool {
  every later in 0..rectangles.size {
    every earlier in 0..later { precedes(rectangles[earlier], rectangles[later]) }
  }
}

// Rectangles go by side and then by their lowest cells. None starts just where the first row of a
// matching one ends, since that row would have taken the face.
pub spec fn precedes<Look: Owned + Copy + Equal>(a: Rectangle<Look>, b: Rectangle<Look>) -> Bool {
  if a.side != b.side { return Int(a.side) < Int(b.side) }

  start = b.cells.low
  a.cells.low.is_before(start.x, start.y, start.z)
    and not (is_after_first_row(start, a.cells, a.side)
      and a.look == b.look
      and a.shading == b.shading)
}

// Whether two rectangles are alike, and the second goes on from a whole edge of the first.
pub spec fn could_be_one<Look: Owned + Copy + Equal>(
  a: Rectangle<Look>,
  b: Rectangle<Look>,
) -> Bool {
  (p, q) = (a.cells, b.cells)
  same_x = (p.low.x, p.high.x) == (q.low.x, q.high.x)
  same_y = (p.low.y, p.high.y) == (q.low.y, q.high.y)
  same_z = (p.low.z, p.high.z) == (q.low.z, q.high.z)
  a.side == b.side
    and a.look == b.look
    and a.shading == b.shading
    and ((a.side.dx == 0 and q.low.x == p.high.x + 1 and same_y and same_z)
      or (a.side.dy == 0 and q.low.y == p.high.y + 1 and same_x and same_z)
      or (a.side.dz == 0 and q.low.z == p.high.z + 1 and same_x and same_y))
}

// A position in terms of a side's growth directions, and of its normal.
pub spec data Spot { along: Int, across: Int, depth: Int }

pub spec fn spot_at(x: Int, y: Int, z: Int, side: Side) -> Spot {
  match side {
    :minus_x | :plus_x => Spot { along: y, across: z, depth: x }
    :minus_y | :plus_y => Spot { along: x, across: z, depth: y }
    :minus_z | :plus_z => Spot { along: x, across: y, depth: z }
  }
}

pub spec fn spot_of(cell: Point, side: Side) -> Spot { spot_at(cell.x, cell.y, cell.z, side) }

pub spec fn is_after_first_row(cell: Point, box: Region, side: Side) -> Bool {
  (spot, low, high) = (spot_of(cell, side), spot_of(box.low, side), spot_of(box.high, side))
  spot.depth == low.depth and spot.across == low.across and spot.along == high.along + 1
}

pub spec fn is_in_next_row(cell: Point, box: Region, side: Side) -> Bool {
  (spot, low, high) = (spot_of(cell, side), spot_of(box.low, side), spot_of(box.high, side))
  spot.depth == low.depth
    and spot.across == high.across + 1
    and low.along <= spot.along <= high.along
}
