// How a region is cut into lumps, and the layer of cells around it into patches.

import ./space { Point, Region, Side }

// The number of cells along each edge of a whole lump.
pub type Step = Int where it >= 1

// Each lump and each patch has a place on a coarser grid, as a cell has on the fine one. The first
// lump's is the region's low corner, so at step 1 the two grids are the same.
pub type Cuts { x: Axis, y: Axis, z: Axis }

// The cells from `low` to `high` are in the lumps from `low` to `last`.
type Axis { low: Int, high: Int, last: Int, step: Step }

pub fn Cuts.new(region: Region, step: Step) -> Cuts {
  require not region.is_empty()

  Region { low, high } = region
  Cuts { x: Axis(low.x, high.x, step), y: Axis(low.y, high.y, step), z: Axis(low.z, high.z, step) }
}

// The places of the lumps. Those of the patches are its border.
pub fn Cuts.lumps(self) -> Region {
  Region { low: Point(@x.low, @y.low, @z.low), high: Point(@x.last, @y.last, @z.last) }
}

// The cells of the lump or the patch at a place.
pub fn Cuts.cells_at(self, place: Point) -> Region { @cells_in(Region { low: place, high: place }) }

// The outermost layer of cells on one side of a box of lumps.
pub fn Cuts.outer_layer(self, places: Region, side: Side) -> Region {
  Region { low, high } = @cells_in(places)
  match side {
    :minus_x => Region { low, high: Point { ..high, x: low.x } }
    :plus_x => Region { low: Point { ..low, x: high.x }, high }
    :minus_y => Region { low, high: Point { ..high, y: low.y } }
    :plus_y => Region { low: Point { ..low, y: high.y }, high }
    :minus_z => Region { low, high: Point { ..high, z: low.z } }
    :plus_z => Region { low: Point { ..low, z: high.z }, high }
  }
}

fn Cuts.cells_in(self, places: Region) -> Region {
  Region { low, high } = places
  Region {
    low: Point(@x.first_cell(low.x), @y.first_cell(low.y), @z.first_cell(low.z)),
    high: Point(@x.last_cell(high.x), @y.last_cell(high.y), @z.last_cell(high.z)),
  }
}

fn Axis.new(low: Int, high: Int, step: Step) -> Axis {
  Axis { low, high, last: low + (high - low) / step, step }
}

fn Axis.first_cell(self, place: Int) -> Int {
  if place < @low { return @low - 1 }
  if place > @last { return @high + 1 }
  @low + (place - @low) * @step
}

// The last lump ends at the wall. A whole step from its start could overflow.
fn Axis.last_cell(self, place: Int) -> Int {
  if place < @low { return @low - 1 }
  if place > @last { return @high + 1 }
  if place == @last { @high } else { @first_cell(place + 1) - 1 }
}
