// How a region is cut into lumps, and the layer of cells around it into patches.

part lemmas/cuts

import ../chunks { ChunkId, ChunkSize }
import ../space { Point, Region, Side }

// The number of cells along each edge of a whole lump.
pub type Step = Int where it >= 1

// Each lump and each patch has a place on a coarser grid, as a cell has on the fine one. The first
// lump's is the region's low corner, so at step 1 the two grids are the same.
pub type Cuts { x: Axis, y: Axis, z: Axis }

// The cells from `low` to `high` are in the lumps from `low` to `last`.
type Axis { low: Int, high: Int, last: Int, step: Step }
  claim Int.min_value() < @low <= @last <= @high < Int.max_value()
  claim @high - @low < Int.max_value() and @last == @low + (@high - @low) / @step

pub fn Cuts.new(region: Region, step: Step) -> Cuts {
  require can_be_cut(region)
  claim result.region() == region and result.has_step(step)
  claim never panics

  Region { low, high } = region
  Cuts { x: Axis(low.x, high.x, step), y: Axis(low.y, high.y, step), z: Axis(low.z, high.z, step) }
}

// What `Cuts.new` returns, for claims.
pub spec fn exact_cuts(region: Region, step: Step) -> Cuts {
  require can_be_cut(region)

  Region { low, high } = region
  Cuts {
    x: Axis { low: low.x, high: high.x, last: low.x + (high.x - low.x) / step, step },
    y: Axis { low: low.y, high: high.y, last: low.y + (high.y - low.y) / step, step },
    z: Axis { low: low.z, high: high.z, last: low.z + (high.z - low.z) / step, step },
  }
}

// Whether a region has cells, and its border and its lengths fit in an Int.
pub fn can_be_cut(region: Region) -> Bool {
  Region { low, high } = region
  has_room(low.x, high.x) and has_room(low.y, high.y) and has_room(low.z, high.z)
}

fn has_room(low: Int, high: Int) -> Bool {
  Int.min_value() < low <= high < Int.max_value() and i128(high) - low < Int.max_value()
}

pub fn Cuts.region(self) -> Region {
  Region { low: Point(@x.low, @y.low, @z.low), high: Point(@x.high, @y.high, @z.high) }
}

pub spec fn Cuts.has_step(self, step: Int) -> Bool {
  @x.step == step and @y.step == step and @z.step == step
}

// The place of the lump or the patch that has a cell.
pub spec fn Cuts.place_of(self, cell: Point) -> Point {
  Point(@x.place_of(cell.x), @y.place_of(cell.y), @z.place_of(cell.z))
}

// Whether a cell is in its lump's outermost layer on a side.
pub spec fn Cuts.is_outermost(self, cell: Point, side: Side) -> Bool {
  @region().has(cell) and @place_of(cell.step(side)) != @place_of(cell)
}

// Whether two cells of a world are in the same lump of the same chunk.
pub spec fn share_a_lump(a: Point, b: Point, size: ChunkSize, step: Step) -> Bool {
  opaque

  claim if a == b { result }

  size.chunk_of(a) == size.chunk_of(b)
    and a.x.floor_mod(size.x) / step == b.x.floor_mod(size.x) / step
    and a.y.floor_mod(size.y) / step == b.y.floor_mod(size.y) / step
    and a.z.floor_mod(size.z) / step == b.z.floor_mod(size.z) / step
}

// Whether some places are a single layer of lumps.
pub spec fn Cuts.is_flat(self, places: Region, side: Side) -> Bool {
  places.is_one_thick(side) and @lumps().has(places.low) and @lumps().has(places.high)
}

// The places of the lumps. Those of the patches are its border.
pub fn Cuts.lumps(self) -> Region {
  Region { low: Point(@x.low, @y.low, @z.low), high: Point(@x.last, @y.last, @z.last) }
}

// The cells of the lump or the patch at a place.
pub fn Cuts.cells_at(self, place: Point) -> Region {
  claim not result.is_empty() and @region().touches(result.low) and @region().touches(result.high)
  claim every cell: Point {
    if @lumps().touches(place) {
      result.has(cell) == (@region().touches(cell) and @place_of(cell) == place)
    }
  }

  claim never panics

  @cells_in(Region { low: place, high: place })
}

// The outermost layer of cells on one side of a box of lumps.
pub fn Cuts.outer_layer(self, places: Region, side: Side) -> Region {
  claim if @is_flat(places, side) { result.is_one_thick(side) }
  claim every cell: Point {
    if @is_flat(places, side) {
      result.has(cell) == (@is_outermost(cell, side) and places.has(@place_of(cell)))
    }
  }

  claim never panics

  Region { low, high } = @cells_in(places)
  match side {
    :minus_x => Region { low, high: Point { ..high, x: low.x } }
    :plus_x => Region { low: Point { ..low, x: high.x }, high }
    :minus_y => Region { low, high: Point { ..high, y: low.y } }
    :plus_y => Region { low: Point { ..low, y: high.y }, high }
    :minus_z => Region { low, high: Point { ..high, z: low.z } }
    :plus_z => Region { low: Point { ..low, z: high.z }, high }
  }
}

fn Cuts.cells_in(self, places: Region) -> Region {
  Region { low, high } = places
  Region {
    low: Point(@x.first_cell(low.x), @y.first_cell(low.y), @z.first_cell(low.z)),
    high: Point(@x.last_cell(high.x), @y.last_cell(high.y), @z.last_cell(high.z)),
  }
}

fn Axis.new(low: Int, high: Int, step: Step) -> Axis {
  require has_room(low, high)

  Axis { low, high, last: low + (high - low) / step, step }
}

spec fn Axis.place_of(self, cell: Int) -> Int {
  opaque

  claim @low - 1 <= result <= @last + 1
  claim (result < @low) == (cell < @low) and (result > @last) == (cell > @high)

  if cell < @low { return @low - 1 }
  if cell > @high { return @last + 1 }
  @low + (cell - @low) / @step
}

fn Axis.first_cell(self, place: Int) -> Int {
  claim @low - 1 <= result <= @high + 1
  claim every cell in @low - 1..=@high + 1 {
    if @low - 1 <= place <= @last + 1 { (result <= cell) == (place <= @place_of(cell)) }
  }

  claim never panics

  if place < @low { return @low - 1 }
  if place > @last { return @high + 1 }
  @low + (place - @low) * @step
}

// The last lump ends at the wall. A whole step from its start could overflow.
fn Axis.last_cell(self, place: Int) -> Int {
  claim @first_cell(place) <= result <= @high + 1
  claim every cell in @low - 1..=@high + 1 {
    if @low - 1 <= place <= @last + 1 { (cell <= result) == (@place_of(cell) <= place) }
  }

  claim never panics

  if place < @low { return @low - 1 }
  if place > @last { return @high + 1 }
  if place == @last { @high } else { @first_cell(place + 1) - 1 }
}
