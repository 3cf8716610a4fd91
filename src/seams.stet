// Finds the cells on a chunk's walls that the next chunk may hide its own faces behind. Leaving one
// of those undrawn could open a crack.

import ./cuts { Cuts, Step }
import ./rules { Rules }
import ./space { Point, Region, Side }
import ./volume { Volume }

// Whether a region of the same size, beyond one of this one's walls, could have a face hidden by a
// patch that has this cell. `cells` are those of the region and its border, so that region's step
// isn't known, and nor are its cells beyond the first layer.
pub fn is_relied_on<Cell: Owned + Copy + Equal, Look: Owned + Copy + Equal>(
  rules: Rules<Cell, Look>,
  cells: Volume<Cell>,
  region: Region,
  cell: Point,
) -> Bool {
  not region.surrounds(cell) and Side.all.any(side => {
    not region.has(cell.step(side)) and Seam { rules, cells, region, cell, side }.is_ever_closed()
  })
}

// A cell on a region's wall, and the side that the wall faces.
//
// The rules can't be asked about the faces of cells in the border. So they're asked about this
// cell's, which gives the same answers where each block is solid or empty.
type Seam<Cell: Owned + Copy + Equal, Look: Owned + Copy + Equal> {
  rules: read Rules<Cell, Look>,
  cells: read Volume<Cell>,
  region: Region,
  cell: Point,
  side: Side,
}

fn Seam.is_ever_closed(self) -> Bool {
  block = @cells.at(@cell)
  if not (@rules.has_look(block, @side) and @rules.has_look(block, @side.opposite())) {
    return false
  }

  Region { low, high } = @region
  (along, across) = @side.tangents()
  var row = Run {}, column = Run {}

  // Any longer step makes the same cuts as the last of these.
  for step in 1..max(high.x - low.x, max(high.y - low.y, high.z - low.z)) + 2 {
    if @is_closed(step) { return true }

    // A run that's fallen behind the step has stopped, and no longer patch fits in it.
    (row, column) = (@grown(row, along), @grown(column, across))
    if min(row.length(), column.length()) <= step { return false }
  }

  false
}

// A line of cells on the wall that has no gap, by how far it goes each way from the seam's cell. It
// may go on past the region's far edge, since a patch of any step may be cut short there.
type Run { ahead: Int = 0, behind: Int = 0 }

fn Run.length(self) -> Int { @behind + 1 + @ahead }

// Adds a cell at each end of a run, if it can.
fn Seam.grown(self, run: Run, direction: Side) -> Run {
  (front, back) = (@cell.step(direction, run.ahead + 1), @cell.step(direction, -run.behind - 1))
  goes_ahead = not @region.has(front) or not @is_gap(front)
  goes_behind = @region.has(back) and not @is_gap(back)
  Run { ahead: run.ahead + Int(goes_ahead), behind: run.behind + Int(goes_behind) }
}

// Whether the cell's patch has no gap at a step, and the lump beyond it could be solid.
fn Seam.is_closed(self, step: Step) -> Bool {
  cuts = Cuts(@region, step)
  patch = cuts.layer_around(@cell, @side)

  // A large patch's gap is usually next to the cell, so that's searched first.
  near = patch.overlap((Region { low: @cell, high: @cell }).with_border())
  if near.any(point => @is_gap(point)) or patch.any(point => @is_gap(point)) { return false }

  // A thicker lump has cells that can't be seen from here.
  not cuts.is_thin_at(@side.opposite()) or patch.any(point => @is_backed(point))
}

// Whether a cell of the wall would show a face that's turned toward it from outside.
fn Seam.is_gap(self, point: Point) -> Bool {
  not @rules.hides(@cells.at(point), @cells.at(@cell), @side.opposite())
}

// Whether a cell of the wall has a solid one just outside it.
fn Seam.is_backed(self, point: Point) -> Bool {
  @rules.hides(@cells.at(point.step(@side)), @cells.at(@cell), @side)
}
