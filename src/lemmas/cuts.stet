// Facts about the places of lumps and patches.

part of cuts

pub proof fn step_one_cuts_nothing(cuts: Cuts) {
  require cuts.has_step(1)
  claim cuts.lumps() == cuts.region()
  claim every place: Point {
    if cuts.region().touches(place) { cuts.cells_at(place) == Region { low: place, high: place } }
  }

  claim every places: Region, side: Side {
    if cuts.is_flat(places, side) { cuts.outer_layer(places, side) == places }
  }
}

pub proof fn places_are_lumps(size: ChunkSize, id: ChunkId, cuts: Cuts, step: Step) {
  require size.is_region_of(id, cuts.region()), cuts.has_step(step)
  claim every a: Point, b: Point {
    if cuts.region().has(a) {
      share_a_lump(a, b, size, step) == (cuts.place_of(a) == cuts.place_of(b))
    }
  } by {
    // Each axis is taken alone, since the divisions are slow to prove together.
    if cuts.region().has(b) {
      offset_gives_the_place(cuts.x, id.x, size.x, a.x)
      offset_gives_the_place(cuts.y, id.y, size.y, a.y)
      offset_gives_the_place(cuts.z, id.z, size.z, a.z)
      offset_gives_the_place(cuts.x, id.x, size.x, b.x)
      offset_gives_the_place(cuts.y, id.y, size.y, b.y)
      offset_gives_the_place(cuts.z, id.z, size.z, b.z)
    }
  }
}

proof fn offset_gives_the_place(axis: Axis, chunk: Int, edge: Int, cell: Int) {
  require axis.low == chunk * edge,
    axis.high + 1 == chunk * edge + edge,
    axis.low <= cell <= axis.high
  claim axis.place_of(cell) == axis.low + cell.floor_mod(edge) / axis.step
}

pub proof fn steps_lead_to_the_next_place(cuts: Cuts, cell: Point, side: Side) {
  require cuts.is_outermost(cell, side)
  claim cuts.place_of(cell.step(side)) == cuts.place_of(cell).step(side) by { cases side }
}

// Only a far wall cuts a lump short.
pub proof fn lumps_are_whole(cuts: Cuts, step: Step, cell: Point) {
  spec lump = cuts.cells_at(cuts.place_of(cell))

  require cuts.has_step(step), cuts.region().has(cell)

  claim lump.high.x == cuts.region().high.x or lump.high.x - lump.low.x + 1 == step
  claim lump.high.y == cuts.region().high.y or lump.high.y - lump.low.y + 1 == step
  claim lump.high.z == cuts.region().high.z or lump.high.z - lump.low.z + 1 == step
}

pub proof fn long_step_cuts_nothing(cuts: Cuts, step: Step) {
  spec low = cuts.region().low
  spec high = cuts.region().high

  require cuts.has_step(step), step > max(high.x - low.x, max(high.y - low.y, high.z - low.z))

  claim cuts.lumps() == Region { low, high: low } and cuts.cells_at(low) == cuts.region()
}

// Two chunks that meet at a wall have the same cuts along it, if they have the same step.
pub proof fn neighbors_line_up(
  size: ChunkSize,
  own: Cuts,
  other: Cuts,
  step: Step,
  cell: Point,
  side: Side,
) {
  spec next = cell.step(side)

  require size.is_region_of(size.chunk_of(cell), own.region()), own.has_step(step)
  require size.is_region_of(size.chunk_of(next), other.region()), other.has_step(step)
  require size.chunk_of(next) != size.chunk_of(cell)

  claim every point: Point {
    if other.is_in_layer(point, next, side.opposite()) {
      own.region().touches(point) and own.place_of(point) == own.place_of(next)
    }
  }

  claim every point: Point {
    if other.has_a_cut_behind(side) and own.place_of(point) == own.place_of(cell) {
      other.is_in_layer(point.step(side), next, side.opposite())
    }
  }

  match side {
    :minus_x => axes_meet(other.x, own.x)
    :plus_x => axes_meet(own.x, other.x)
    :minus_y => axes_meet(other.y, own.y)
    :plus_y => axes_meet(own.y, other.y)
    :minus_z => axes_meet(other.z, own.z)
    :plus_z => axes_meet(own.z, other.z)
  }

  prove (side.dx != 0 or own.x == other.x)
    and (side.dy != 0 or own.y == other.y)
    and (side.dz != 0 or own.z == other.z)
}

proof fn axes_meet(first: Axis, second: Axis) {
  require first.step == second.step
  require second.low == first.high + 1, second.high - second.low == first.high - first.low
  claim every cell: Int {
    if second.place_of(second.high - 1) != second.place_of(second.high)
        and first.place_of(cell) == first.place_of(first.high) {
      cell == first.high
    }
  }

  claim every cell: Int {
    if first.place_of(first.low + 1) != first.place_of(first.low)
        and second.place_of(cell) == second.place_of(second.low) {
      cell == second.low
    }
  }

  claim every cell: Int {
    if first.place_of(cell) == first.place_of(first.high)
        and first.place_of(cell + 1) != first.place_of(cell) {
      cell == first.high
    }
  }

  claim every cell: Int {
    if second.place_of(cell) == second.place_of(second.low)
        and second.place_of(cell - 1) != second.place_of(cell) {
      cell == second.low
    }
  }
}
