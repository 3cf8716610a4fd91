// Nothing goes stale: a chunk that an edit doesn't name keeps its skins and its cells.

part of proved

// Whatever the edit and whichever the chunk, rebuilding its skin only if it's named gives the same
// rectangles as rebuilding it regardless. An edit that's refused names nothing.
pub fn skin_never_goes_stale(
  edit world: World<Int>,
  change: Edit<Int>,
  tables: Tables,
  id: ChunkId,
) -> Bool {
  claim result

  rules = tables.rules()
  kept = world.skin(id, rules)
  named = apply(edit world, change) catch _ { List<ChunkId>() }
  rebuilt = world.skin(id, rules)
  proof only_stale_skins_change(old world, kept, world, rebuilt, id, rules)
  named.has(id) or kept == rebuilt
}

// A chunk that an edit doesn't name keeps its coarse skin, at any step.
pub fn coarse_skin_never_goes_stale(
  edit world: World<Int>,
  change: Edit<Int>,
  tables: Tables,
  rank: fn(Int) -> Int,
  id: ChunkId,
  step: Step,
) -> Bool {
  claim succeeds and result

  rules = tables.rules()
  kept = world.coarse_skin(id, rules, step, rank)
  named = apply(edit world, change) catch _ { List<ChunkId>() }
  rebuilt = world.coarse_skin(id, rules, step, rank)
  proof only_stale_coarse_skins_change(old world, kept, world, rebuilt, id, rules, step, rank, 0)
  named.has(id) or kept == rebuilt
}

// A chunk that an edit doesn't name keeps its coarse skin at any speck limit too.
pub fn skin_without_specks_never_goes_stale(
  edit world: World<Int>,
  change: Edit<Int>,
  tables: Tables,
  rank: fn(Int) -> Int,
  id: ChunkId,
  step: Step,
  limit: SpeckLimit,
) -> Bool {
  claim succeeds and result

  rules = tables.rules()
  kept = world.coarse_skin_without_specks(id, rules, step, rank, limit)
  named = apply(edit world, change) catch _ { List<ChunkId>() }
  rebuilt = world.coarse_skin_without_specks(id, rules, step, rank, limit)
  proof only_stale_coarse_skins_change(
    old world,
    kept,
    world,
    rebuilt,
    id,
    rules,
    step,
    rank,
    limit,
  )
  named.has(id) or kept == rebuilt
}

// However the cells in a region change, a chunk that isn't near it keeps its rectangles.
pub fn own_skin_never_goes_stale(
  before: OwnCells,
  after: OwnCells,
  edited: Region,
  size: ChunkSize,
  tables: Tables,
  id: ChunkId,
) -> Bool {
  spec is_only_there = every point: Point {
    edited.has(point) or before.get(point) == after.get(point)
  }

  claim if is_only_there { result }

  region = size.region_of(id)
  (kept, rebuilt) = (own_skin(before, tables, region), own_skin(after, tables, region))
  if size.chunks_near(edited).has(id) { return true }

  spec rules = tables.rules()
  prove every a: Volume<Int>, b: Volume<Int> {
    if is_only_there
        and before.are_in(a, region)
        and after.are_in(b, region)
        and is_skin(kept, rules, a)
        and is_skin(rebuilt, rules, b) {
      kept == rebuilt
    }
  } by {
    same_cells_are_one_volume(a, b)
    there_is_one_skin(kept, rebuilt, rules, a)
  }

  kept == rebuilt
}

// A program whose own claims involve a World proves the edits' claims again, for its type of cell.
// So they have to hold for floats too, where NaN isn't equal to itself and 0.0 is equal to -0.0.
pub fn edit_floats(edit world: World<F64>, change: Edit<F64>) -> List<ChunkId> {
  // No cell changes in a chunk that isn't named.
  claim every point: Point {
    (before, after) = ((old world).cell_at(point), world.cell_at(point))
    result.has(world.chunk_size.chunk_of(point)) or after == before or identical(after, before)
  }

  apply(edit world, change) catch _ { List<ChunkId>() }
}

pub type BlockState = air | block(properties: Map<Text, Text>, tags: Set<Text>)

// They also have to hold for maps and sets, which can be equal and yet be in different orders.
pub fn edit_block_states(edit world: World<BlockState>, change: Edit<BlockState>) -> List<ChunkId> {
  // No cell changes in a chunk that isn't named.
  claim every point: Point {
    result.has(world.chunk_size.chunk_of(point))
      or world.cell_at(point) == (old world).cell_at(point)
  }

  apply(edit world, change) catch _ { List<ChunkId>() }
}
