// Why a chunk's skin is merged, and depends only on the cells in and around it.

part of world

pub proof fn skin_is_merged<Cell: Owned + Copy + Equal, Look: Owned + Copy + Equal>(
  skin: [Rectangle<Look>],
  world: World<Cell>,
  id: ChunkId,
  rules: Rules<Cell, Look>,
) {
  require is_skin_of(skin, world, id, rules)
  claim every a in 0..skin.size {
    every b in 0..skin.size { not could_be_one(skin[a], skin[b]) }
  } by {
    no_two_could_be_one(skin, rules, world.cells_around(id), a, b)
  }
}

// A skin depends only on the cells in and around its chunk, and not on how the world came by them.
pub proof fn only_stale_skins_change<Cell: Owned + Copy + Equal, Look: Owned + Copy + Equal>(
  before: World<Cell>,
  kept: [Rectangle<Look>],
  after: World<Cell>,
  rebuilt: [Rectangle<Look>],
  id: ChunkId,
  rules: Rules<Cell, Look>,
) {
  require after.chunk_size == before.chunk_size
  require is_skin_of(kept, before, id, rules), is_skin_of(rebuilt, after, id, rules)
  claim after.is_stale(before, id) or kept == rebuilt

  if after.is_stale(before, id) or not after.has_chunk(id) { return }
  same_cells_are_one_volume(before.cells_around(id), after.cells_around(id))
  there_is_one_skin(kept, rebuilt, rules, after.cells_around(id))
}

pub proof fn only_stale_coarse_skins_change<Cell: Owned + Copy + Equal, Look: Owned + Copy + Equal>(
  before: World<Cell>,
  kept: [Rectangle<Look>],
  after: World<Cell>,
  rebuilt: [Rectangle<Look>],
  id: ChunkId,
  rules: Rules<Cell, Look>,
  step: Step,
  rank: fn(Cell) -> Int,
  limit: SpeckLimit,
) {
  require after.chunk_size == before.chunk_size
  require is_coarse_skin_of(kept, before, id, rules, step, rank, limit)
  require is_coarse_skin_of(rebuilt, after, id, rules, step, rank, limit)
  claim after.is_stale(before, id) or kept == rebuilt

  if after.is_stale(before, id) or not after.has_chunk(id) { return }
  same_cells_are_one_volume(before.cells_around(id), after.cells_around(id))
  prove before.cuts_of(id, step) == after.cuts_of(id, step)
  there_is_one_coarse_skin(kept, rebuilt, grid_in(after, id, rules, step, rank, limit))
}
