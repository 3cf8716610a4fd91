// Finds the cells on a chunk's walls that the next chunk may hide its own faces behind. Leaving one
// of those undrawn could open a crack.

import ./cuts { Cuts, Step }
import ./rules { Rules }
import ./space { Point, Region, Side }
import ./volume { Volume }

// Whether a region of the same size, beyond one of this one's walls, could have a face hidden by a
// patch that has this cell. `cells` are those of the region and its border, so that region's step
// isn't known, and nor are its cells beyond the first layer.
pub fn is_relied_on<Cell: Owned + Copy + Equal, Look: Owned + Copy + Equal>(
  rules: Rules<Cell, Look>,
  cells: Volume<Cell>,
  region: Region,
  cell: Point,
) -> Bool {
  not region.surrounds(cell) and Side.all.any(side => {
    not region.has(cell.step(side)) and Seam { rules, cells, region, cell, side }.is_ever_closed()
  })
}

// A cell on a region's wall, and the side that the wall faces.
//
// The rules can't be asked about the faces of cells in the border. So they're asked about this
// cell's, which gives the same answers where each block is solid or empty.
type Seam<Cell: Owned + Copy + Equal, Look: Owned + Copy + Equal> {
  rules: read Rules<Cell, Look>,
  cells: read Volume<Cell>,
  region: Region,
  cell: Point,
  side: Side,
}

fn Seam.is_ever_closed(self) -> Bool {
  block = @cells.at(@cell)
  if not (@rules.has_look(block, @side) and @rules.has_look(block, @side.opposite())) {
    return false
  }

  // Any longer step makes the same cuts as the last of these.
  Region { low, high } = @region
  (along, across) = @side.tangents()
  for step in 1..max(high.x - low.x, max(high.y - low.y, high.z - low.z)) + 2 {
    if @is_between_gaps(along, step / 2) or @is_between_gaps(across, step / 2) { return false }
    if @is_closed(step) { return true }
  }

  false
}

// Whether the cell's patch has no gap at a step, and the lump beyond it could be solid.
fn Seam.is_closed(self, step: Step) -> Bool {
  cuts = Cuts(@region, step)
  patch = cuts.layer_around(@cell, @side)

  // A large patch's gap is usually next to the cell, so that's searched first.
  near = patch.overlap((Region { low: @cell, high: @cell }).with_border())
  if near.any(point => @is_gap(point)) or patch.any(point => @is_gap(point)) { return false }

  // A thicker lump has cells that can't be seen from here.
  not cuts.is_thin_at(@side.opposite()) or patch.any(point => @is_backed(point))
}

// Whether the cell's patch has a gap at every step from twice a distance up. Such a patch reaches
// that far one way or the other, and only the far wall can cut it short.
fn Seam.is_between_gaps(self, direction: Side, distance: Int) -> Bool {
  (ahead, behind) = (@cell.step(direction, distance), @cell.step(direction, -distance))
  @region.has(ahead) and @is_gap(ahead) and (not @region.has(behind) or @is_gap(behind))
}

// Whether a cell of the wall would show a face that's turned toward it from outside.
fn Seam.is_gap(self, point: Point) -> Bool {
  not @rules.hides(@cells.at(point), @cells.at(@cell), @side.opposite())
}

// Whether a cell of the wall has a solid one just outside it.
fn Seam.is_backed(self, point: Point) -> Bool {
  @rules.hides(@cells.at(point.step(@side)), @cells.at(@cell), @side)
}
