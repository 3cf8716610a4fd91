// Each call comes to an end, whatever the world and the rules.

part of proved

pub fn every_edit_and_skin_ends(
  edit world: World<Int>,
  change: Edit<Int>,
  tables: Tables,
  id: ChunkId,
  region: Region,
) -> Bool {
  claim terminates

  _ = apply(edit world, change) catch _ { List<ChunkId>() }
  _ = world.chunk_size.chunks_near(region)
  world.skin(id, tables.rules()) == tables.rules().skin(region, point => world.get(point))
}

pub fn every_coarse_skin_ends(
  world: World<Int>,
  tables: Tables,
  rank: fn(Int) -> Int,
  id: ChunkId,
  region: Region,
  step: Int,
) -> Bool {
  claim terminates

  rules = tables.rules()
  world.coarse_skin(id, rules, step, rank)
    == rules.coarse_skin(region, point => world.get(point), step, rank)
}

pub fn every_skin_without_specks_ends(
  world: World<Int>,
  tables: Tables,
  rank: fn(Int) -> Int,
  id: ChunkId,
  region: Region,
  step: Int,
  limit: Int,
) -> Bool {
  claim terminates

  rules = tables.rules()
  world.coarse_skin_without_specks(id, rules, step, rank, limit)
    == rules.coarse_skin_without_specks(region, point => world.get(point), step, rank, limit)
}
