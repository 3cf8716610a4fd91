// Which specks stay on a wall. This is only for proofs.

part of walls

// Whether a cell is visible and on a wall, and either the one across the wall is visible too, or
// it's in a square of visible cells on that wall.
pub spec fn stays_on_a_wall<Cell: Owned + Copy + Equal, Look: Owned + Copy + Equal>(
  rules: Rules<Cell, Look>,
  cells: Volume<Cell>,
  region: Region,
  cell: Point,
) -> Bool {
  opaque

  can_be_cut(region)
    and cells.region == region.with_border()
    and region.has(cell)
    and is_visible(rules, cells.item(cell))
    and any side: Side {
      not region.has(cell.step(side))
        and (is_visible(rules, cells.item(cell.step(side)))
          or is_in_a_square(rules, cells, region, cell, side))
    }
}

// Whether a cell is in a square that starts in the region, and whose cells there are all visible.
pub spec fn is_in_a_square<Cell: Owned + Copy + Equal, Look: Owned + Copy + Equal>(
  rules: Rules<Cell, Look>,
  cells: Volume<Cell>,
  region: Region,
  cell: Point,
  wall: Side,
) -> Bool {
  opaque

  require can_be_cut(region), cells.region == region.with_border()

  any low: Point {
    region.has(low) and square_has(low, wall, cell) and every point: Point {
      if region.has(point) and square_has(low, wall, point) { is_visible(rules, cells.item(point)) }
    }
  }
}

// Whether a point is one of the 2 × 2 that start at `low` and lie flat against a wall.
pub spec fn square_has(low: Point, wall: Side, point: Point) -> Bool {
  0 <= point.x - low.x <= Int(wall.dx == 0)
    and 0 <= point.y - low.y <= Int(wall.dy == 0)
    and 0 <= point.z - low.z <= Int(wall.dz == 0)
}
