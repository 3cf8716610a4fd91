// Which calls give the very same rectangles, in the same order.

part of proved

pub fn agrees_with_the_plain_mesher(world: World<Int>, tables: Tables, id: ChunkId) -> Bool {
  claim result

  rules = tables.rules()
  (fast, plain) = (world.skin(id, rules), plain_skin(world, id, rules))
  proof only_stale_skins_change(world, fast, world, plain, id, rules)
  fast == plain
}

pub fn step_one_is_the_ordinary_skin(
  world: World<Int>,
  tables: Tables,
  rank: fn(Int) -> Int,
  id: ChunkId,
) -> Bool {
  claim succeeds and result

  rules = tables.rules()
  (coarse, fine) = (world.coarse_skin(id, rules, 1, rank), world.skin(id, rules))
  proof only_stale_skins_change(world, coarse, world, fine, id, rules)
  coarse == fine
}

pub fn step_one_ignores_the_limit(
  world: World<Int>,
  tables: Tables,
  rank: fn(Int) -> Int,
  id: ChunkId,
  limit: SpeckLimit,
) -> Bool {
  claim succeeds and result

  rules = tables.rules()
  (coarse, fine) =
    (world.coarse_skin_without_specks(id, rules, 1, rank, limit), world.skin(id, rules))
  proof only_stale_skins_change(world, coarse, world, fine, id, rules)
  coarse == fine
}

pub fn limit_zero_is_no_limit(
  world: World<Int>,
  tables: Tables,
  rank: fn(Int) -> Int,
  id: ChunkId,
  step: Step,
) -> Bool {
  claim succeeds and result

  rules = tables.rules()
  limited = world.coarse_skin_without_specks(id, rules, step, rank, 0)
  whole = world.coarse_skin(id, rules, step, rank)
  proof only_stale_coarse_skins_change(world, limited, world, whole, id, rules, step, rank, 0)
  limited == whole
}
