// Facts about the places of lumps and patches.

part of cuts

pub proof fn step_one_cuts_nothing(cuts: Cuts) {
  require cuts.has_step(1)
  claim cuts.lumps() == cuts.region()
  claim every place: Point {
    if cuts.region().touches(place) { cuts.cells_at(place) == Region { low: place, high: place } }
  }

  claim every places: Region, side: Side {
    if cuts.is_flat(places, side) { cuts.outer_layer(places, side) == places }
  }
}

pub proof fn places_are_lumps(size: ChunkSize, id: ChunkId, cuts: Cuts, step: Step) {
  require size.is_region_of(id, cuts.region()), cuts.has_step(step)
  claim every a: Point, b: Point {
    if cuts.region().has(a) {
      share_a_lump(a, b, size, step) == (cuts.place_of(a) == cuts.place_of(b))
    }
  } by {
    // Each axis is taken alone, since the divisions are slow to prove together.
    if cuts.region().has(b) {
      offset_gives_the_place(cuts.x, id.x, size.x, a.x)
      offset_gives_the_place(cuts.y, id.y, size.y, a.y)
      offset_gives_the_place(cuts.z, id.z, size.z, a.z)
      offset_gives_the_place(cuts.x, id.x, size.x, b.x)
      offset_gives_the_place(cuts.y, id.y, size.y, b.y)
      offset_gives_the_place(cuts.z, id.z, size.z, b.z)
    }
  }
}

proof fn offset_gives_the_place(axis: Axis, chunk: Int, edge: Int, cell: Int) {
  require axis.low == chunk * edge,
    axis.high + 1 == chunk * edge + edge,
    axis.low <= cell <= axis.high
  claim axis.place_of(cell) == axis.low + cell.floor_mod(edge) / axis.step
}

pub proof fn steps_lead_to_the_next_place(cuts: Cuts, cell: Point, side: Side) {
  require cuts.is_outermost(cell, side)
  claim cuts.place_of(cell.step(side)) == cuts.place_of(cell).step(side) by { cases side }
}

// Only a far wall cuts a lump short.
pub proof fn lumps_are_whole(cuts: Cuts, step: Step, cell: Point) {
  spec lump = cuts.cells_at(cuts.place_of(cell))

  require cuts.has_step(step), cuts.region().has(cell)

  claim lump.high.x == cuts.region().high.x or lump.high.x - lump.low.x + 1 == step
  claim lump.high.y == cuts.region().high.y or lump.high.y - lump.low.y + 1 == step
  claim lump.high.z == cuts.region().high.z or lump.high.z - lump.low.z + 1 == step
}
