// There are no cracks, where each block is solid or empty. src/specs/cracks.stet defines the terms.

part of proved

// Whatever step each chunk has, a rectangle covers each face where a lump that has any solid block
// meets one that has none, or meets an empty background.
pub fn coarse_skin_has_no_cracks(
  world: World<Int>,
  tables: Tables,
  rank: fn(Int) -> Int,
  steps: Map<ChunkId, Step>,
  cell: Point,
  side: Side,
) -> Bool {
  spec next = cell.step(side)
  spec own_step = steps.get(world.chunk_size.chunk_of(cell)) else 1
  spec next_step = steps.get(world.chunk_size.chunk_of(next)) else 1
  spec is_surface = is_world_solid_or_empty(world, tables.rules(), rank)
    and world.has_chunk(world.chunk_size.chunk_of(cell))
    and lump_has_a_solid_block(cell, world, own_step, tables.rules())
    and not lump_has_a_solid_block(next, world, next_step, tables.rules())

  claim if is_surface { succeeds and result }

  id = world.chunk_size.chunk_of(cell)
  step = steps.get(id) else 1
  rules = tables.rules()
  skin = world.coarse_skin(id, rules, step, rank)
  proof if is_surface {
    // With no limit, the lumps that have a solid block are just the solid ones.
    any_solid_block_fills_its_lump(world, rules, rank, step, cell)
    any_solid_block_fills_its_lump(world, rules, rank, next_step, next)
    (own, other) = (Detail { step, speck_limit: 0 }, Detail { step: next_step, speck_limit: 0 })
    surface_is_exposed(world, rules, rank, own, other, cell, side)
    lump_faces_are_covered(skin, grid_in(world, id, rules, step, rank, 0), cell, side)
  }

  skin.any(rectangle => rectangle.covers(cell, side))
}

// Leaving specks out opens no cracks. Whatever step and limit each chunk has, a rectangle covers
// each face where a lump that's filled solid meets one that isn't, or meets an empty background.
pub fn skin_without_specks_has_no_cracks(
  world: World<Int>,
  tables: Tables,
  rank: fn(Int) -> Int,
  details: Map<ChunkId, Detail>,
  cell: Point,
  side: Side,
) -> Bool {
  spec next = cell.step(side)
  spec own = detail_of(world.chunk_size.chunk_of(cell), details)
  spec other = detail_of(world.chunk_size.chunk_of(next), details)
  spec is_surface = is_world_solid_or_empty(world, tables.rules(), rank)
    and world.has_chunk(world.chunk_size.chunk_of(cell))
    and is_solid_lump_of_world(cell, world, tables.rules(), rank, own)
    and not is_solid_lump_of_world(next, world, tables.rules(), rank, other)

  claim if is_surface { succeeds and result }

  id = world.chunk_size.chunk_of(cell)
  Detail { step, speck_limit } = detail_of(id, details)
  rules = tables.rules()
  skin = world.coarse_skin_without_specks(id, rules, step, rank, speck_limit)
  proof if is_surface {
    surface_is_exposed(world, rules, rank, own, other, cell, side)
    lump_faces_are_covered(skin, grid_in(world, id, rules, step, rank, speck_limit), cell, side)
  }

  skin.any(rectangle => rectangle.covers(cell, side))
}

fn detail_of(id: ChunkId, details: Map<ChunkId, Detail>) -> Detail {
  details.get(id) else Detail { step: 1, speck_limit: 0 }
}

// Nor is there a crack between two regions of a program's own cells that share a whole wall,
// however thick each is. `near` has the cells in and around `region`, and `far` those of `beyond`.
pub fn own_skin_has_no_cracks(
  own: OwnCells,
  tables: Tables,
  rank: fn(Int) -> Int,
  region: Region,
  near: Volume<Int>,
  detail: Detail,
  beyond: Region,
  far: Volume<Int>,
  other: Detail,
  cell: Point,
  side: Side,
) -> Bool {
  spec next = cell.step(side)
  spec is_surface = can_be_cut(region)
    and can_be_cut(beyond)
    and region.shares_a_wall(beyond, side)
    and region.has(cell)
    and beyond.has(next)
    and own.are_in(near, region)
    and own.are_in(far, beyond)
    and is_region_solid_or_empty(near, tables.rules(), rank)
    and is_region_solid_or_empty(far, tables.rules(), rank)
    and is_solid_lump_of_region(cell, region, near, tables.rules(), rank, detail)
    and not is_solid_lump_of_region(next, beyond, far, tables.rules(), rank, other)

  claim if is_surface { succeeds and result }

  Detail { step, speck_limit } = detail
  rules = tables.rules()
  skin = rules.coarse_skin_without_specks(region, point => own.get(point), step, rank, speck_limit)
  proof if is_surface {
    prove near.region == region.with_border() and far.region == beyond.with_border()
    lumps = grid_of(rules, near, exact_cuts(region, step), rank, speck_limit)
    prove every cells: Volume<Int> {
      if own.are_in(cells, region) { cells == near }
    } by {
      same_cells_are_one_volume(cells, near)
    }

    prove lumps.has_skin(skin)
    wall_is_exposed(rules, rank, region, near, detail, beyond, far, other, cell, side)
    lump_faces_are_covered(skin, lumps, cell, side)
  }

  skin.any(rectangle => rectangle.covers(cell, side))
}
