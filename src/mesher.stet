// Finds the exposed faces of a region by the user's rules, and has them shaded and merged.

import ./merge { Face, merge_side }
import ./rectangle { Rectangle }
import ./shading { shading_of }
import ./space { Point, Region, Side }
import ./volume { Volume, a_step_adds_the_stride, exact_index, index_of, stride }

// What the user's cells mean. Each function has to treat equal cells alike, since one call may
// stand for many cells.
pub data Rules<Cell: Owned + Copy + Equal, Look: Owned + Copy + Equal> {
  // How one side of a cell looks, or none if there's nothing to draw, as for air. Two faces look
  // alike if their looks are equal.
  look: fn(cell: Cell, side: Side) -> Look?,

  // Whether a cell's face on a side is hidden by the neighbor on that side.
  hides: fn(neighbor: Cell, cell: Cell, side: Side) -> Bool,

  // Whether a cell darkens the corners of the faces around it.
  casts_shade: fn(cell: Cell) -> Bool,
}

// Covers the exposed faces of a region's cells, for a program that stores the cells itself.
// `cell_at` is asked once about each cell of `region.with_border()`.
pub fn Rules.skin(self, region: Region, cell_at: fn(Point) -> Cell) -> List<Rectangle<Look>> {
  if region.is_empty() { return [] }
  around = region.with_border()
  skin_of(self, region, Volume.new(around, around.map(cell_at)))
}

// Whether a face has a look, and isn't hidden by its neighbor. The outer layer of `cells` is only a
// border, which has no faces of its own.
spec fn Rules.exposes(self, cells: Volume<Cell>, cell: Point, side: Side) -> Bool {
  cells.region.surrounds(cell)
    and @look(cells.item(cell), side) is not none
    and not @hides(cells.item(cell.step(side)), cells.item(cell), side)
}

pub fn skin_of<Cell: Owned + Copy + Equal, Look: Owned + Copy + Equal>(
  rules: Rules<Cell, Look>,
  region: Region,
  cells: Volume<Cell>,
) -> List<Rectangle<Look>> {
  require not region.is_empty(), cells.region == region.with_border()

  runs = run_lengths(cells.items)
  exposed_by_side = Side.all.map(side => exposed_cells(rules, region, cells, runs, side))
  if exposed_by_side.all(exposed => exposed.is_empty()) { return [] }

  var skin = List<Rectangle<Look>>()
  var pending = Volume<Face<Look>?>.filled(region, none)
  for side in Side.all {
    exposed = exposed_by_side[Int(side)]
    for cell in exposed {
      shading = shading_of(cells, cell, side, rules.casts_shade)
      pending.set(cell, rules.look(cells.at(cell), side).map(look => Face { look, shading }))
    }

    skin.append(merge_side(edit pending, exposed, side))
  }

  skin
}

// Lists the cells whose face on a side is exposed. Most of a world is long runs of equal cells, so
// this asks the rules once for each stretch of a row where neither the cell nor its neighbor
// changes.
fn exposed_cells<Cell: Owned + Copy + Equal, Look: Owned + Copy + Equal>(
  rules: Rules<Cell, Look>,
  region: Region,
  cells: Volume<Cell>,
  runs: [RunLength],
  side: Side,
) -> List<Point> {
  proved require cells.region == region.with_border() and are_runs(runs, cells.items)
  claim every cell: Point { result.has(cell) == rules.exposes(cells, cell, side) }

  var exposed = List<Point>()
  to_neighbor = stride(cells.region, side)
  for z in region.low.z..region.high.z + 1 {
    invariant every cell: Point {
      exposed.has(cell)
        == (cell.is_before(region.low.x, region.low.y, z) and rules.exposes(cells, cell, side))
    }

    for y in region.low.y..region.high.y + 1 {
      invariant every cell: Point {
        exposed.has(cell)
          == (cell.is_before(region.low.x, y, z) and rules.exposes(cells, cell, side))
      }

      var x = region.low.x, at = index_of(cells.region, Point(region.low.x, y, z))
      while x <= region.high.x {
        invariant x >= region.low.x
        invariant at == exact_index(cells.region, Point(region.low.x, y, z)) + x - region.low.x
        invariant every cell: Point {
          exposed.has(cell) == (cell.is_before(x, y, z) and rules.exposes(cells, cell, side))
        }

        length = min(Int(min(runs[at], runs[at + to_neighbor])), region.high.x + 1 - x)
        prove every cell: Point {
          if cell.z == z and cell.y == y and x <= cell.x < x + length {
            cells.item(cell) == cells.items[at]
              and cells.item(cell.step(side)) == cells.items[at + to_neighbor]
          }
        } by {
          a_step_adds_the_stride(cells.region, cell, cell.step(side), side)
        }

        if rules.is_exposed(cells.items[at], cells.items[at + to_neighbor], side) {
          for column in x..x + length {
            invariant every cell: Point {
              exposed.has(cell)
                == (cell.is_before(column, y, z) and rules.exposes(cells, cell, side))
            }

            exposed.push(Point(column, y, z))
          }
        }

        x += length
        at += length
      }
    }
  }

  exposed
}

// A longer run is just crossed in several hops, so one byte is enough.
type RunLength = u8 where it >= 1

// For each cell, counts the equal cells in a row that start with it.
fn run_lengths<Cell: Equal>(cells: [Cell]) -> List<RunLength> {
  claim are_runs(result, cells)

  var runs = List.filled(cells.size, RunLength(1)), length: RunLength = 1
  for at in reverse 1..cells.size {
    invariant runs.size == cells.size and (cells.is_empty() or length == runs[at - 1])
    invariant are_runs(runs, cells)

    length = if cells[at - 1] == cells[at] { RunLength(min(Int(length) + 1, 255)) } else { 1 }
    runs[at - 1] = length
  }

  runs
}

spec fn are_runs<Cell: Equal>(runs: [RunLength], cells: [Cell]) -> Bool {
  runs.size == cells.size and every at in 0..runs.size {
    at + runs[at] <= cells.size and every other in at..at + runs[at] { cells[other] == cells[at] }
  }
}

fn Rules.is_exposed(self, cell: Cell, neighbor: Cell, side: Side) -> Bool {
  @look(cell, side) is not none and not @hides(neighbor, cell, side)
}
