// Finds the exposed faces of a region by the user's rules, and has them shaded and merged.
//
// This folder has the plain mesher, which handles one face at a time. It skins tiny regions, and
// tests compare the fast mesher with it, so keep the two apart. Both are proved to return the skin
// that src/specs/meaning.stet defines.

import ../rectangle { Rectangle }
import ../rules { Rules }
import ../space { Point, Region, Side }
import ../specs/meaning { could_grow, exposes, fits, gives, is_skin, sides_add_up, skins_sides }
import ../volume { Volume, exact_index, index_of, steps_add_the_stride, stride }
import ./corners { shading_of }
import ./merge { Face, are_sorted, has_face, is_clear, merge_side }

pub fn plain_skin_of<Cell: Owned + Copy + Equal, Look: Owned + Copy + Equal>(
  rules: Rules<Cell, Look>,
  region: Region,
  cells: Volume<Cell>,
) -> List<Rectangle<Look>> {
  require not region.is_empty(), cells.region == region.with_border()
  claim is_skin(result, rules, cells)

  runs = run_lengths(cells.items)
  exposed_by_side = Side.all.map(side => exposed_cells(rules, region, cells, runs, side))
  if exposed_by_side.all(exposed => exposed.is_empty()) { return [] }

  var skin = List<Rectangle<Look>>()
  var pending = Volume<Face<Look>?>.filled(region, none)
  for at, side in Side.all {
    invariant skins_sides(skin, rules, cells, 0, at)

    added = skin_side(rules, cells, side, exposed_by_side[at], edit pending)

    // So the skin has one more side.
    proof sides_add_up(skin, added, rules, cells, side)
    skin.append(added)
  }

  skin
}

// Shades and merges the exposed faces on one side. `pending` is scratch space.
fn skin_side<Cell: Owned + Copy + Equal, Look: Owned + Copy + Equal>(
  rules: Rules<Cell, Look>,
  cells: Volume<Cell>,
  side: Side,
  exposed: [Point],
  edit pending: Volume<Face<Look>?>,
) -> List<Rectangle<Look>> {
  spec is_ready = is_clear(old pending)
    and are_sorted(exposed)
    and every cell: Point { exposed.has(cell) == exposes(rules, cells, cell, side) }

  claim pending.region == old pending.region
  claim if is_ready {
    is_clear(pending) and skins_sides(result, rules, cells, Int(side), Int(side) + 1)
  }

  for at, cell in exposed {
    invariant pending.region == old pending.region
    invariant if is_ready {
      every other: Point { has_face(pending, other) == exposed[..at].has(other) }
    }

    invariant every other: Point {
      if is_ready and pending.region.has(other) and pending.item(other) is some(face) {
        gives(rules, cells, other, side, face.look, face.shading)
      }
    }

    shading = shading_of(cells, cell, side, rules.casts_shade)
    pending.set(cell, rules.look(cells.at(cell), side).map(look => Face { look, shading }))
  }

  rectangles = merge_side(edit pending, exposed, side)
  prove if is_ready {
    every rectangle in rectangles { fits(rules, cells, rectangle) }
  }

  prove if is_ready {
    every rectangle in rectangles { not could_grow(rules, cells, rectangle) }
  }

  prove every cell: Point, other: Side {
    if is_ready {
      rectangles.count(rectangle => rectangle.covers(cell, other))
        == Int(other == side and exposed.has(cell))
    }
  }

  rectangles
}

// Lists the cells whose face on a side is exposed. Most of a world is long runs of equal cells, so
// this asks the rules once for each stretch of a row where neither the cell nor its neighbor
// changes.
fn exposed_cells<Cell: Owned + Copy + Equal, Look: Owned + Copy + Equal>(
  rules: Rules<Cell, Look>,
  region: Region,
  cells: Volume<Cell>,
  runs: [RunLength],
  side: Side,
) -> List<Point> {
  spec runs_are_right = are_runs(runs, cells.items)

  require not region.is_empty(), cells.region == region.with_border()
  claim if runs_are_right {
    are_sorted(result)
      and every cell: Point { result.has(cell) == exposes(rules, cells, cell, side) }
  }

  var exposed = List<Point>()
  to_neighbor = stride(cells.region, side)
  for z in region.low.z..region.high.z + 1 {
    for y in region.low.y..region.high.y + 1 {
      invariant if runs_are_right {
        is_scanned_to(rules, region.low.x, y, z, cells, side, exposed)
      }

      var x = region.low.x, at = index_of(cells.region, Point(region.low.x, y, z))
      while x <= region.high.x {
        invariant at == exact_index(cells.region, Point(region.low.x, y, z)) + x - region.low.x
        invariant if runs_are_right { is_scanned_to(rules, x, y, z, cells, side, exposed) }

        length = min(Int(min(runs[at], runs[at + to_neighbor])), region.high.x + 1 - x)
        prove every cell: Point {
          if runs_are_right and cell.z == z and cell.y == y and x <= cell.x < x + length {
            cells.item(cell) == cells.items[at]
              and cells.item(cell.step(side)) == cells.items[at + to_neighbor]
          }
        } by {
          steps_add_the_stride(cells.region, cell, side)
        }

        if is_exposed(rules, cells.items[at], cells.items[at + to_neighbor], side) {
          for column in x..x + length {
            invariant if runs_are_right { is_scanned_to(rules, column, y, z, cells, side, exposed) }

            exposed.push(Point(column, y, z))
          }
        }

        x += length
        at += length
      }
    }
  }

  exposed
}

spec fn is_scanned_to<Cell: Owned + Copy + Equal, Look: Owned + Copy + Equal>(
  rules: Rules<Cell, Look>,
  x: Int,
  y: Int,
  z: Int,
  cells: Volume<Cell>,
  side: Side,
  found: [Point],
) -> Bool {
  are_sorted(found) and every cell: Point {
    found.has(cell) == (cell.is_before(x, y, z) and exposes(rules, cells, cell, side))
  }
}

// A longer run is just crossed in several hops, so one byte is enough.
type RunLength = u8 where it >= 1

// For each cell, counts the equal cells in a row that start with it.
fn run_lengths<Cell: Equal>(cells: [Cell]) -> List<RunLength> {
  claim are_runs(result, cells)

  var runs = List.filled(cells.size, RunLength(1)), length: RunLength = 1
  for at in reverse 1..cells.size {
    invariant runs.size == cells.size and (cells.is_empty() or length == runs[at - 1])

    length = if cells[at - 1] == cells[at] { RunLength(min(Int(length) + 1, 255)) } else { 1 }
    runs[at - 1] = length
  }

  runs
}

spec fn are_runs<Cell: Equal>(runs: [RunLength], cells: [Cell]) -> Bool {
  runs.size == cells.size and every at in 0..runs.size {
    at + runs[at] <= cells.size and every other in at..at + runs[at] { cells[other] == cells[at] }
  }
}

fn is_exposed<Cell: Owned + Copy + Equal, Look: Owned + Copy + Equal>(
  rules: Rules<Cell, Look>,
  cell: Cell,
  neighbor: Cell,
  side: Side,
) -> Bool {
  rules.look(cell, side) is not none and not rules.hides(neighbor, cell, side)
}
