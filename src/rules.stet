// The functions by which a user says what their cells mean.

import ./bits/scan { skin_of }
import ./coarse/coarse {
  InvalidStep, check_step, coarse_skin_of, grid_of, skin_is_coarse_at_step_one,
}
import ./coarse/cuts { Cuts, Step }
import ./coarse/specks { InvalidSpeckLimit, SpeckLimit, check_speck_limit }
import ./rectangle { Rectangle }
import ./space { Point, Region, Side }
import ./specs/meaning { is_skin }
import ./volume { Volume }

// What the user's cells mean. Each function has to treat equal cells alike, since one call may
// stand for many cells. They're only asked about the background, and about cells that are now in or
// next to the chunk or the region that's being skinned.
pub data Rules<Cell: Owned + Copy + Equal, Look: Owned + Copy + Equal> {
  // How one side of a cell looks, or none if there's nothing to draw, as for air. Two faces look
  // alike if their looks are equal. It's only asked about a cell that's inside, except that a skin
  // with a speck limit above 0 may ask about the border too.
  look: fn(cell: Cell, side: Side) -> Look?,

  // Whether a cell's face on a side is hidden by the neighbor on that side. It's only asked about a
  // face that `look` has a look for, but maybe with a neighbor that's somewhere else.
  hides: fn(neighbor: Cell, cell: Cell, side: Side) -> Bool,

  // Whether a cell darkens the corners of the faces around it.
  casts_shade: fn(cell: Cell) -> Bool,
}

// Covers the exposed faces of a region's cells, for a program that stores the cells itself.
// `cell_at` is asked once about each cell of `region.with_border()`.
pub fn Rules.skin(self, region: Region, cell_at: fn(Point) -> Cell) -> List<Rectangle<Look>> {
  claim if region.is_empty() {
    result.is_empty()
  } else {
    any cells: Volume<Cell> {
      cells.region == region.with_border()
        and (every point: Point {
          if cells.region.has(point) { identical(cells.item(point), cell_at(point)) }
        })
        and is_skin(result, self, cells)
    }
  }

  if region.is_empty() { return [] }
  around = region.with_border()
  skin_of(self, region, Volume.new(around, around.map(cell_at)))
}

// Skins a region as lumps that are `step` cells long, cut from its low corner. Each counts as
// filled with its highest-ranked cell. `rank` has to treat equal cells alike, and is only asked
// about those inside the region. This fails if the step is below 1.
pub fn Rules.coarse_skin(
  self,
  region: Region,
  cell_at: fn(Point) -> Cell,
  step: Int,
  rank: fn(Cell) -> Int,
) -> List<Rectangle<Look>> fails InvalidStep {
  claim succeeds == (step >= 1)
  claim if succeeds and region.is_empty() { result.is_empty() }
  claim if succeeds and not region.is_empty() {
    @is_coarse_skin_of(result, region, cell_at, step, rank, 0)
  }

  @skin_lumps(region, cell_at, check_step(step), rank, 0)
}

// Like `coarse_skin`, but passes over a lump's visible cells if it has no more than `speck_limit`,
// unless it has no others or that could open a crack. This fails if the limit is below 0 too.
pub fn Rules.coarse_skin_without_specks(
  self,
  region: Region,
  cell_at: fn(Point) -> Cell,
  step: Int,
  rank: fn(Cell) -> Int,
  speck_limit: Int,
) -> List<Rectangle<Look>> fails InvalidStep | InvalidSpeckLimit {
  claim succeeds == (step >= 1 and speck_limit >= 0)
  claim if succeeds {
    @is_coarse_skin_of(result, region, cell_at, step, rank, speck_limit)
  }

  @skin_lumps(region, cell_at, check_step(step), rank, check_speck_limit(speck_limit))
}

fn Rules.skin_lumps(
  self,
  region: Region,
  cell_at: fn(Point) -> Cell,
  step: Step,
  rank: fn(Cell) -> Int,
  limit: SpeckLimit,
) -> List<Rectangle<Look>> {
  claim @is_coarse_skin_of(result, region, cell_at, step, rank, limit)

  if region.is_empty() { return [] }

  around = region.with_border()
  (cells, cuts) = (Volume.new(around, around.map(cell_at)), Cuts(region, step))
  if step > 1 { return coarse_skin_of(self, cells, cuts, rank, limit) }

  skin = skin_of(self, region, cells)
  proof skin_is_coarse_at_step_one(skin, self, cells, cuts, rank, limit)
  skin
}

spec fn Rules.is_coarse_skin_of(
  self,
  rectangles: [Rectangle<Look>],
  region: Region,
  cell_at: fn(Point) -> Cell,
  step: Step,
  rank: fn(Cell) -> Int,
  limit: SpeckLimit,
) -> Bool {
  if region.is_empty() { return rectangles.is_empty() }
  any cells: Volume<Cell> {
    cells.region == region.with_border()
      and (every point: Point {
        if cells.region.has(point) { identical(cells.item(point), cell_at(point)) }
      })
      and grid_of(self, cells, Cuts(region, step), rank, limit).has_skin(rectangles)
      and (step > 1 or is_skin(rectangles, self, cells))
  }
}

internal inline fn Rules.exposes(self, cell: Cell, neighbor: Cell, side: Side) -> Bool {
  @has_look(cell, side) and not @hides(neighbor, cell, side)
}

// Whether a cell has a look on any side. This is written out so that it becomes one test, if `look`
// ignores the side.
internal inline fn Rules.is_visible(self, cell: Cell) -> Bool {
  @has_look(cell, :minus_x)
    | @has_look(cell, :plus_x)
    | @has_look(cell, :minus_y)
    | @has_look(cell, :plus_y)
    | @has_look(cell, :minus_z)
    | @has_look(cell, :plus_z)
}

internal inline fn Rules.has_look(self, cell: Cell, side: Side) -> Bool {
  @look(cell, side) is not none
}
