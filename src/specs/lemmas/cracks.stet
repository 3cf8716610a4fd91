// Why a solid lump's face is exposed wherever it meets an empty one. That's argued once, for the
// wall between two regions. A world's chunks are such regions, and having no limit is a limit of 0.

part of cracks

// A solid lump's face is exposed where it meets an empty lump across a wall. `near` has the cells
// in and around `region`, and `far` those of `beyond`.
pub proof fn wall_is_exposed<Cell: Owned + Copy + Equal, Look: Owned + Copy + Equal>(
  rules: Rules<Cell, Look>,
  rank: fn(Cell) -> Int,
  region: Region,
  near: Volume<Cell>,
  own: Detail,
  beyond: Region,
  far: Volume<Cell>,
  other: Detail,
  cell: Point,
  side: Side,
) {
  spec next = cell.step(side)

  require can_be_cut(region), can_be_cut(beyond), region.shares_a_wall(beyond, side)
  require region.has(cell), beyond.has(next)
  require near.region == region.with_border(), far.region == beyond.with_border()
  require every point: Point {
    if near.region.has(point) and far.region.has(point) { near.item(point) == far.item(point) }
  }

  require is_region_solid_or_empty(near, rules, rank), is_region_solid_or_empty(far, rules, rank)
  require is_solid_lump_of_region(cell, region, near, rules, rank, own)
  require not is_solid_lump_of_region(next, beyond, far, rules, rank, other)

  claim grid_of(rules, near, exact_cuts(region, own.step), rank, own.speck_limit)
    .exposes(cell, side)

  cuts = exact_cuts(region, own.step)
  lumps = grid_of(rules, near, cuts, rank, own.speck_limit)
  back = side.opposite()
  prove not region.has(next) and not beyond.has(cell) and next.step(back) == cell
  steps_lead_to_the_next_place(cuts, cell, side)
  (lump, patch) = (cuts.cells_at(cuts.place_of(cell)), cuts.cells_at(cuts.place_of(next)))
  block = lumps.fillings.item(cuts.place_of(cell))
  prove is_solid(rules, block)
  prove any top: Point { lump.has(top) and block == near.item(top) }
  prove patch.has(next) and not cuts.lumps().has(cuts.place_of(next))

  // If the patch had no gap, the next lump would have kept its specks.
  if every point: Point {
    if patch.has(point) { is_solid(rules, near.item(point)) }
  } {
    if own.step == 1 {
      step_one_cuts_nothing(cuts)
      prove block == near.item(cell)
      prove is_visible(rules, far.item(cell))
    } else {
      low = Point(
        max(patch.low.x, next.x - 1),
        max(patch.low.y, next.y - 1),
        max(patch.low.z, next.z - 1),
      )
      patch_has_a_square(cuts, own.step, beyond, cell, side, low)
      prove every point: Point {
        if beyond.has(point) and square_has(low, back, point) { is_visible(rules, far.item(point)) }
      } by {
        prove patch.has(point) and is_solid(rules, near.item(point))
      }

      prove is_in_a_square(rules, far, beyond, next, back)
    }

    prove is_solid(rules, far.item(next)) and is_visible(rules, far.item(next))
    prove stays_on_a_wall(rules, far, beyond, next)
    speck_that_stays_is_drawn(rules, rank, beyond, far, other, next)
  }

  prove any point: Point { patch.has(point) and not is_solid(rules, near.item(point)) }
  prove not lumps.hides(cuts.place_of(next), block, side)
}

// Above step 1, each cell of a patch is in a square that the patch has all of. It starts at `low`.
proof fn patch_has_a_square(
  cuts: Cuts,
  step: Step,
  beyond: Region,
  cell: Point,
  side: Side,
  low: Point,
) {
  spec next = cell.step(side)
  spec patch = cuts.cells_at(cuts.place_of(next))

  require cuts.has_step(step), step > 1, cuts.region().shares_a_wall(beyond, side)
  require cuts.region().has(cell), beyond.has(next)
  require low == Point(
    max(patch.low.x, next.x - 1),
    max(patch.low.y, next.y - 1),
    max(patch.low.z, next.z - 1),
  )

  claim beyond.has(low) and square_has(low, side.opposite(), next) by { cases side }
  claim every point: Point {
    if beyond.has(point) and square_has(low, side.opposite(), point) { patch.has(point) }
  } by {
    cases side
  }

  lumps_are_whole(cuts, step, cell)
  prove patch.has(next)
}

proof fn speck_that_stays_is_drawn<Cell: Owned + Copy + Equal, Look: Owned + Copy + Equal>(
  rules: Rules<Cell, Look>,
  rank: fn(Cell) -> Int,
  region: Region,
  cells: Volume<Cell>,
  detail: Detail,
  cell: Point,
) {
  require can_be_cut(region), cells.region == region.with_border(), region.has(cell)
  require is_region_solid_or_empty(cells, rules, rank), is_solid(rules, cells.item(cell))
  require stays_on_a_wall(rules, cells, region, cell)

  claim is_solid_lump_of_region(cell, region, cells, rules, rank, detail)

  cuts = exact_cuts(region, detail.step)
  box = cuts.cells_at(cuts.place_of(cell))

  // The lump keeps its specks, so it's filled with its top cell, which is solid.
  prove not are_stray(rules, cells, region, box, detail.speck_limit)
}

// A solid lump's face is exposed where it meets an empty lump or an empty background. `own` is for
// the cell's chunk, and `other` is for that of the next cell.
pub proof fn surface_is_exposed<Cell: Owned + Copy + Equal, Look: Owned + Copy + Equal>(
  world: World<Cell>,
  rules: Rules<Cell, Look>,
  rank: fn(Cell) -> Int,
  own: Detail,
  other: Detail,
  cell: Point,
  side: Side,
) {
  spec id = world.chunk_size.chunk_of(cell)
  spec next = cell.step(side)

  require is_world_solid_or_empty(world, rules, rank), world.has_chunk(id)
  require world.chunk_size.chunk_of(next) != id or own == other
  require is_solid_lump_of_world(cell, world, rules, rank, own)
  require not is_solid_lump_of_world(next, world, rules, rank, other)

  claim grid_in(world, id, rules, own.step, rank, own.speck_limit).exposes(cell, side)

  lumps = grid_in(world, id, rules, own.step, rank, own.speck_limit)
  cuts = lumps.cuts
  steps_lead_to_the_next_place(cuts, cell, side)
  lump_is_filled_from_inside(world, rules, rank, own, cell)
  block = lumps.fillings.item(cuts.place_of(cell))
  next_id = world.chunk_size.chunk_of(next)
  if next_id == id {
    lump_is_filled_from_inside(world, rules, rank, own, next)
    prove not rules.hides(lumps.fillings.item(cuts.place_of(next)), block, side)
  } else if world.has_chunk(next_id) {
    far = grid_in(world, next_id, rules, other.step, rank, other.speck_limit)
    (region, beyond) = (cuts.region(), far.cuts.region())
    chunks_share_a_wall(world.chunk_size, region, beyond, cell, side)
    chunk_is_a_region(world, rules, rank, own, cell)
    chunk_is_a_region(world, rules, rank, other, next)
    wall_is_exposed(rules, rank, region, lumps.cells, own, beyond, far.cells, other, cell, side)
  } else {
    prove not rules.hides(world.cell_at(next), block, side)
    prove cuts.cells_at(cuts.place_of(next)).has(next)
      and lumps.cells.item(next) == world.cell_at(next)
  }
}

proof fn lump_is_filled_from_inside<Cell: Owned + Copy + Equal, Look: Owned + Copy + Equal>(
  world: World<Cell>,
  rules: Rules<Cell, Look>,
  rank: fn(Cell) -> Int,
  detail: Detail,
  cell: Point,
) {
  spec id = world.chunk_size.chunk_of(cell)
  spec lumps = grid_in(world, id, rules, detail.step, rank, detail.speck_limit)

  require world.has_chunk(id)

  claim lumps.cuts.lumps().has(lumps.cuts.place_of(cell))
  claim any top: Point {
    lumps.cuts.place_of(top) == lumps.cuts.place_of(cell)
      and lumps.fillings.item(lumps.cuts.place_of(cell)) == world.cell_at(top)
  }

  box = lumps.cuts.cells_at(lumps.cuts.place_of(cell))
  prove any top: Point {
    box.has(top) and lumps.fillings.item(lumps.cuts.place_of(cell)) == lumps.cells.item(top)
  }
}

proof fn chunk_is_a_region<Cell: Owned + Copy + Equal, Look: Owned + Copy + Equal>(
  world: World<Cell>,
  rules: Rules<Cell, Look>,
  rank: fn(Cell) -> Int,
  detail: Detail,
  cell: Point,
) {
  spec id = world.chunk_size.chunk_of(cell)
  spec lumps = grid_in(world, id, rules, detail.step, rank, detail.speck_limit)
  spec region = lumps.cuts.region()

  require is_world_solid_or_empty(world, rules, rank), world.has_chunk(id)

  claim can_be_cut(region) and lumps.cuts == exact_cuts(region, detail.step)
  claim is_region_solid_or_empty(lumps.cells, rules, rank)
  claim is_solid_lump_of_world(cell, world, rules, rank, detail)
    == is_solid_lump_of_region(cell, region, lumps.cells, rules, rank, detail)

  place = lumps.cuts.place_of(cell)
  prove lumps.cuts == exact_cuts(region, detail.step)
  prove lumps.cuts.lumps().has(place)
  prove lumps.fillings.item(place)
    == filling(rules, lumps.cells, lumps.cuts, place, rank, detail.speck_limit)
}

proof fn chunks_share_a_wall(
  size: ChunkSize,
  region: Region,
  beyond: Region,
  cell: Point,
  side: Side,
) {
  spec next = cell.step(side)

  require size.is_region_of(size.chunk_of(cell), region),
    size.is_region_of(size.chunk_of(next), beyond)
  require size.chunk_of(next) != size.chunk_of(cell)

  claim region.shares_a_wall(beyond, side)
}

// With no speck limit, a lump is solid just if it has any solid block.
pub proof fn any_solid_block_fills_its_lump<Cell: Owned + Copy + Equal, Look: Owned + Copy + Equal>(
  world: World<Cell>,
  rules: Rules<Cell, Look>,
  rank: fn(Cell) -> Int,
  step: Step,
  cell: Point,
) {
  require is_world_solid_or_empty(world, rules, rank)

  claim is_solid_lump_of_world(cell, world, rules, rank, Detail { step, speck_limit: 0 })
    == lump_has_a_solid_block(cell, world, step, rules)

  id = world.chunk_size.chunk_of(cell)
  if not world.has_chunk(id) {
    prove share_a_lump(cell, cell, world.chunk_size, step)
    prove every other: Point {
      if share_a_lump(cell, other, world.chunk_size, step) {
        identical(world.cell_at(other), world.background)
      }
    }

    return
  }

  lumps = grid_in(world, id, rules, step, rank, 0)
  places_are_lumps(world.chunk_size, id, lumps.cuts, step)
  box = lumps.cuts.cells_at(lumps.cuts.place_of(cell))
  prove every other: Point {
    box.has(other) == share_a_lump(cell, other, world.chunk_size, step)
  }

  prove every other: Point {
    if box.has(other) {
      lumps.cells.region.has(other) and lumps.cells.item(other) == world.cell_at(other)
    }
  }

  top = top_of(lumps.cells, box, rank)
  prove is_top(top, lumps.cells, box, rank)
    and lumps.fillings.item(lumps.cuts.place_of(cell)) == world.cell_at(top)
  prove is_solid(rules, world.cell_at(top)) == lump_has_a_solid_block(cell, world, step, rules)
}
