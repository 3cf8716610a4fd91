// Finds the specks that stay on a chunk's walls. The next chunk may hide its own faces behind one
// of those, so leaving it undrawn could open a crack.

part specs/walls

import ../rules { Rules }
import ../space { Point, Region, Side }
import ../specs/meaning { is_visible }
import ../volume { Volume }
import ./cuts { can_be_cut }

// Whether any cell of a box stays on a wall. `cells` are those of the region and its border, so the
// next region's step and thickness aren't known, and nor are its cells beyond the first layer.
pub fn any_speck_stays<Cell: Owned + Copy + Equal, Look: Owned + Copy + Equal>(
  rules: Rules<Cell, Look>,
  cells: Volume<Cell>,
  region: Region,
  box: Region,
) -> Bool {
  require can_be_cut(region), cells.region == region.with_border()
  require region.has(box.low), region.has(box.high)
  claim result == any cell: Point {
    box.has(cell) and stays_on_a_wall(rules, cells, region, cell)
  }

  Region { low, high } = box
  for z in low.z..high.z + 1 {
    for y in low.y..high.y + 1 {
      for x in low.x..high.x + 1 {
        invariant every cell: Point {
          if box.has(cell) and cell.is_before(x, y, z) {
            not stays_on_a_wall(rules, cells, region, cell)
          }
        }

        if speck_stays(rules, cells, region, Point(x, y, z)) { return true }
      }
    }
  }

  false
}

// At step 1, a cell can only hide the one across the wall. At any other, it takes a patch with no
// gap, and each cell of that is in a square with none.
fn speck_stays<Cell: Owned + Copy + Equal, Look: Owned + Copy + Equal>(
  rules: Rules<Cell, Look>,
  cells: Volume<Cell>,
  region: Region,
  cell: Point,
) -> Bool {
  require can_be_cut(region), cells.region == region.with_border(), region.has(cell)
  claim result == stays_on_a_wall(rules, cells, region, cell)

  if region.surrounds(cell) or not rules.is_visible(cells.at(cell)) { return false }

  Side.all.any(side => {
    beyond = cell.step(side)
    not region.has(beyond)
      and (rules.is_visible(cells.at(beyond)) or has_a_square(rules, cells, region, cell, side))
  })
}

// Whether a cell is one of 2 × 2 visible ones on a wall. The region's far edges may cut the square
// short, as they may a patch.
fn has_a_square<Cell: Owned + Copy + Equal, Look: Owned + Copy + Equal>(
  rules: Rules<Cell, Look>,
  cells: Volume<Cell>,
  region: Region,
  cell: Point,
  wall: Side,
) -> Bool {
  require can_be_cut(region), cells.region == region.with_border(), region.has(cell)
  claim result == is_in_a_square(rules, cells, region, cell, wall)

  (along, across) = wall.growth_directions()
  behind = cell.step(along, -1)
  corners = [cell, behind, cell.step(across, -1), behind.step(across, -1)]

  // These are the low corners of the four squares that the cell is in.
  prove every low: Point { corners.has(low) == square_has(low, wall, cell) } by { cases wall }
  corners.any(low => region.has(low) and is_a_square(rules, cells, region, low, wall))
}

fn is_a_square<Cell: Owned + Copy + Equal, Look: Owned + Copy + Equal>(
  rules: Rules<Cell, Look>,
  cells: Volume<Cell>,
  region: Region,
  low: Point,
  wall: Side,
) -> Bool {
  require can_be_cut(region), cells.region == region.with_border()
  claim result == every point: Point {
    if region.has(point) and square_has(low, wall, point) { is_visible(rules, cells.item(point)) }
  }

  (along, across) = wall.growth_directions()
  square = Region { low, high: low.step(along).step(across) }

  // This is the square that the spec describes.
  prove every point: Point { square.has(point) == square_has(low, wall, point) } by { cases wall }
  not square.overlap(region).any(point => not rules.is_visible(cells.at(point)))
}
