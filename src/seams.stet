// Finds the cells on a chunk's walls that the next chunk may hide its own faces behind. Leaving one
// of those undrawn could open a crack.

part lemmas/seams

import ./cuts { Cuts, Step, can_be_cut, exact_cuts, long_step_cuts_nothing, lumps_are_whole }
import ./rules { Rules }
import ./space { Point, Region, Side }
import ./specks { is_visible }
import ./volume { Volume }

// Whether a region of any thickness, beyond one of this one's walls, could have a face hidden by a
// patch that has a cell of this box. `cells` are those of the region and its border, so that
// region's step isn't known, and nor are its cells beyond the first layer.
pub fn is_relied_on<Cell: Owned + Copy + Equal, Look: Owned + Copy + Equal>(
  rules: Rules<Cell, Look>,
  cells: Volume<Cell>,
  region: Region,
  box: Region,
) -> Bool {
  require can_be_cut(region), cells.region == region.with_border()
  require region.has(box.low), region.has(box.high)
  claim result == any cell: Point {
    box.has(cell) and may_hide_a_face(rules, cells, region, cell)
  }

  Region { low, high } = box
  for z in low.z..high.z + 1 {
    for y in low.y..high.y + 1 {
      for x in low.x..high.x + 1 {
        invariant every cell: Point {
          if box.has(cell) and cell.is_before(x, y, z) {
            not may_hide_a_face(rules, cells, region, cell)
          }
        }

        if has_a_closed_seam(rules, cells, region, Point(x, y, z)) { return true }
      }
    }
  }

  false
}

fn has_a_closed_seam<Cell: Owned + Copy + Equal, Look: Owned + Copy + Equal>(
  rules: Rules<Cell, Look>,
  cells: Volume<Cell>,
  region: Region,
  cell: Point,
) -> Bool {
  require can_be_cut(region), cells.region == region.with_border(), region.has(cell)
  claim result == may_hide_a_face(rules, cells, region, cell)

  not region.surrounds(cell) and Side.all.any(side => {
    not region.has(cell.step(side)) and Seam { rules, cells, region, cell, side }.is_ever_closed()
  })
}

// A cell on a region's wall, and the side that the wall faces.
type Seam<Cell: Owned + Copy + Equal, Look: Owned + Copy + Equal> {
  rules: read Rules<Cell, Look>,
  cells: read Volume<Cell>,
  region: Region,
  cell: Point,
  side: Side,
}
  claim can_be_cut(@region) and @cells.region == @region.with_border()
  claim @region.has(@cell) and not @region.has(@cell.step(@side))

fn Seam.is_ever_closed(self) -> Bool {
  claim result == can_close(@rules, @cells, @region, @cell, @side)

  if @is_gap(@cell) { return false }

  Region { low, high } = @region
  (along, across) = @side.tangents()
  var row = Run {}, column = Run {}

  // Any longer step makes the same cuts as the last of these.
  longest = max(high.x - low.x, max(high.y - low.y, high.z - low.z)) + 1
  for step in 1..longest + 1 {
    invariant row.length() >= step and column.length() >= step
    invariant every shorter: Step {
      if shorter < step { not @closes_at(shorter) }
    }

    if @is_closed(step) { return true }

    // A run that's fallen behind the step has stopped, and no longer patch fits in it.
    (row, column) = (@grown(row, along), @grown(column, across))
    if min(row.length(), column.length()) <= step {
      prove every longer: Step {
        if longer > step { not @closes_at(longer) }
      } by {
        if row.length() <= step {
          no_longer_patch_fits(self, row, along, longer)
        } else {
          no_longer_patch_fits(self, column, across, longer)
        }
      }

      return false
    }
  }

  prove every longer: Step {
    if longer > longest { not @closes_at(longer) }
  } by {
    long_steps_are_alike(self, longest, longer)
  }

  false
}

// A line of cells on the wall that has no gap, by how far it goes each way from the seam's cell. It
// may go on past the region's far edge, since a patch of any step may be cut short there.
type Run { ahead: Size = 0, behind: Size = 0 }

fn Run.length(self) -> Int { @behind + 1 + @ahead }

// Adds a cell at each end of a run, if it can.
fn Seam.grown(self, run: Run, direction: Side) -> Run {
  claim result.length() > run.length() or (result == run and @stops(run, direction))

  (front, back) = (@cell.step(direction, run.ahead + 1), @cell.step(direction, -run.behind - 1))
  goes_ahead = not @region.has(front) or not @is_gap(front)
  goes_behind = @region.has(back) and not @is_gap(back)
  Run { ahead: run.ahead + Int(goes_ahead), behind: run.behind + Int(goes_behind) }
}

// Whether the cell's patch has no gap at a step, and the lump beyond it could be solid.
fn Seam.is_closed(self, step: Step) -> Bool {
  claim result == @closes_at(step)

  cuts = Cuts(@region, step)
  prove cuts == exact_cuts(@region, step)
  patch = cuts.layer_around(@cell, @side)

  // A large patch's gap is usually next to the cell, so that's searched first.
  near = patch.overlap((Region { low: @cell, high: @cell }).with_border())
  if near.any(point => @is_gap(point)) or patch.any(point => @is_gap(point)) { return false }

  // At a longer step, the lump may have cells that can't be seen from here.
  step > 1 or @rules.has_any_look(@cells.at(@cell.step(@side)))
}

fn Seam.is_gap(self, point: Point) -> Bool { not @rules.has_any_look(@cells.at(point)) }
