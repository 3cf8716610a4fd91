// What it is for the next chunk to rely on a cell, and why a few steps settle that.

part of seams

// Whether a cell is on a wall, and its seam there is closed at some step.
pub spec fn may_hide_a_face<Cell: Owned + Copy + Equal, Look: Owned + Copy + Equal>(
  rules: Rules<Cell, Look>,
  cells: Volume<Cell>,
  region: Region,
  cell: Point,
) -> Bool {
  opaque

  can_be_cut(region)
    and cells.region == region.with_border()
    and region.has(cell)
    and any side: Side {
      not region.has(cell.step(side)) and can_close(rules, cells, region, cell, side)
    }
}

pub spec fn can_close<Cell: Owned + Copy + Equal, Look: Owned + Copy + Equal>(
  rules: Rules<Cell, Look>,
  cells: Volume<Cell>,
  region: Region,
  cell: Point,
  side: Side,
) -> Bool {
  opaque

  require can_be_cut(region), cells.region == region.with_border(), region.has(cell)

  is_visible(rules, cells.item(cell))
    and any step: Step { closes(rules, cells, exact_cuts(region, step), cell, side) }
}

// Whether a cell's patch has no gap, and the lump beyond it could be solid.
pub spec fn closes<Cell: Owned + Copy + Equal, Look: Owned + Copy + Equal>(
  rules: Rules<Cell, Look>,
  cells: Volume<Cell>,
  cuts: Cuts,
  cell: Point,
  side: Side,
) -> Bool {
  opaque

  require cells.region == cuts.region().with_border(), cuts.region().has(cell)

  (every point: Point {
    if cuts.is_in_layer(point, cell, side) { is_visible(rules, cells.item(point)) }
  }) and (not cuts.has_step(1) or is_visible(rules, cells.item(cell.step(side))))
}

spec fn Seam.closes_at(self, step: Step) -> Bool {
  closes(@rules, @cells, exact_cuts(@region, step), @cell, @side)
}

// Whether a run has a gap ahead of it, and a gap or the region's edge behind.
spec fn Seam.stops(self, run: Run, direction: Side) -> Bool {
  (front, back) = (@cell.step(direction, run.ahead + 1), @cell.step(direction, -run.behind - 1))
  @region.has(front)
    and not is_visible(@rules, @cells.item(front))
    and not (@region.has(back) and is_visible(@rules, @cells.item(back)))
}

proof fn no_longer_patch_fits<Cell: Owned + Copy + Equal, Look: Owned + Copy + Equal>(
  seam: Seam<Cell, Look>,
  run: Run,
  direction: Side,
  step: Step,
) {
  require direction == seam.side.tangents().0 or direction == seam.side.tangents().1
  require seam.stops(run, direction), step > run.behind + 1 + run.ahead
  claim not seam.closes_at(step)

  cuts = exact_cuts(seam.region, step)
  (front, back) =
    (seam.cell.step(direction, run.ahead + 1), seam.cell.step(direction, -run.behind - 1))
  lumps_are_whole(cuts, step, seam.cell)
  prove cuts.is_in_layer(front, seam.cell, seam.side)
      or cuts.is_in_layer(back, seam.cell, seam.side) by {
    cases seam.side
  }
}

proof fn long_steps_are_alike<Cell: Owned + Copy + Equal, Look: Owned + Copy + Equal>(
  seam: Seam<Cell, Look>,
  a: Step,
  b: Step,
) {
  spec low = seam.region.low
  spec high = seam.region.high

  require min(a, b) > max(high.x - low.x, max(high.y - low.y, high.z - low.z))

  claim seam.closes_at(a) == seam.closes_at(b)

  long_step_cuts_nothing(exact_cuts(seam.region, a), a)
  long_step_cuts_nothing(exact_cuts(seam.region, b), b)
  prove every cell: Point {
    exact_cuts(seam.region, a).place_of(cell) == exact_cuts(seam.region, b).place_of(cell)
  }
}
