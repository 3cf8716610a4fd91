// Skins a world's chunks.

part of world

// Covers a chunk's exposed faces with rectangles. A chunk that isn't stored has none.
pub fn World.skin<Cell: Owned + Copy + Equal, Look: Owned + Copy + Equal>(
  self,
  id: ChunkId,
  rules: Rules<Cell, Look>,
) -> List<Rectangle<Look>> {
  claim is_skin_of(result, self, id, rules)

  if @palettes.get(id) is some(palette) {
    return palette_skin(rules, palette, proof_only(@cells_around(id)))
  }

  region = visible_part(rules, @chunks.get(id) else return [])
  prove every point: Point, side: Side {
    if exposes(rules, @cells_around(id), point, side) { region.has(point) }
  }

  if region.is_empty() { return [] }

  cells = @cells_in(region.with_border())
  prove is_part(cells, @cells_around(id))
  rectangles = skin_of(rules, region, cells)
  proof part_has_the_skin(rectangles, rules, cells, @cells_around(id))
  rectangles
}

pub spec fn is_skin_of<Cell: Owned + Copy + Equal, Look: Owned + Copy + Equal>(
  rectangles: [Rectangle<Look>],
  world: World<Cell>,
  id: ChunkId,
  rules: Rules<Cell, Look>,
) -> Bool {
  if world.has_chunk(id) {
    is_skin(rectangles, rules, world.cells_around(id))
  } else {
    rectangles.is_empty()
  }
}

// Skins a chunk as lumps that are `step` cells long, which leaves no cracks whatever steps its
// neighbors have. Each lump counts as filled with its highest-ranked cell. `rank` has to treat
// equal cells alike, and is only asked about those in the chunk. This fails if the step is below 1.
pub fn World.coarse_skin<Cell: Owned + Copy + Equal, Look: Owned + Copy + Equal>(
  self,
  id: ChunkId,
  rules: Rules<Cell, Look>,
  step: Int,
  rank: fn(Cell) -> Int,
) -> List<Rectangle<Look>> fails InvalidStep {
  claim succeeds == (step >= 1)
  claim if succeeds { is_coarse_skin_of(result, self, id, rules, step, rank, 0) }
  claim if succeeds and step == 1 { is_skin_of(result, self, id, rules) }

  @skin_lumps(id, rules, check_step(step), rank, 0)
}

// Like `coarse_skin`, but passes over a lump's visible cells if it has no more than `speck_limit`,
// unless it has no others or that could open a crack. This fails if the limit is below 0 too.
pub fn World.coarse_skin_without_specks<Cell: Owned + Copy + Equal, Look: Owned + Copy + Equal>(
  self,
  id: ChunkId,
  rules: Rules<Cell, Look>,
  step: Int,
  rank: fn(Cell) -> Int,
  speck_limit: Int,
) -> List<Rectangle<Look>> fails InvalidStep | InvalidSpeckLimit {
  claim succeeds == (step >= 1 and speck_limit >= 0)
  claim if succeeds {
    is_coarse_skin_of(result, self, id, rules, step, rank, speck_limit)
  }

  claim if succeeds and step == 1 { is_skin_of(result, self, id, rules) }

  @skin_lumps(id, rules, check_step(step), rank, check_speck_limit(speck_limit))
}

fn World.skin_lumps<Cell: Owned + Copy + Equal, Look: Owned + Copy + Equal>(
  self,
  id: ChunkId,
  rules: Rules<Cell, Look>,
  step: Step,
  rank: fn(Cell) -> Int,
  limit: SpeckLimit,
) -> List<Rectangle<Look>> {
  claim is_coarse_skin_of(result, self, id, rules, step, rank, limit)
  claim if step == 1 { is_skin_of(result, self, id, rules) }

  chunk = @chunks.get(id) else return []
  cuts = Cuts(chunk.region, step)
  if step == 1 {
    skin = @skin(id, rules)
    proof skin_is_coarse_at_step_one(skin, rules, @cells_around(id), cuts, rank, limit)
    return skin
  }

  if not any_is_visible(rules, chunk, chunk.region.low, chunk.region.high) {
    proof no_looks_need_no_rectangles(rules, @cells_around(id), cuts, rank, limit)
    return []
  }

  cells = @cells_in(chunk.region.with_border())
  proof same_cells_are_one_volume(cells, @cells_around(id))
  coarse_skin_of(rules, cells, cuts, rank, limit)
}

pub spec fn is_coarse_skin_of<Cell: Owned + Copy + Equal, Look: Owned + Copy + Equal>(
  rectangles: [Rectangle<Look>],
  world: World<Cell>,
  id: ChunkId,
  rules: Rules<Cell, Look>,
  step: Step,
  rank: fn(Cell) -> Int,
  limit: SpeckLimit,
) -> Bool {
  if world.has_chunk(id) {
    grid_in(world, id, rules, step, rank, limit).has_skin(rectangles)
  } else {
    rectangles.is_empty()
  }
}

// A stored chunk's lumps and patches, for claims.
pub spec fn grid_in<Cell: Owned + Copy + Equal, Look: Owned + Copy + Equal>(
  world: World<Cell>,
  id: ChunkId,
  rules: Rules<Cell, Look>,
  step: Step,
  rank: fn(Cell) -> Int,
  limit: SpeckLimit,
) -> Grid<Cell, Look> {
  require world.has_chunk(id)

  grid_of(rules, world.cells_around(id), world.cuts_of(id, step), rank, limit)
}

// How a stored chunk is cut, for claims.
spec fn World.cuts_of(self, id: ChunkId, step: Step) -> Cuts {
  require @has_chunk(id)
  claim @chunk_size.is_region_of(id, result.region()) and result.has_step(step)
  claim @cells_around(id).region == result.region().with_border()

  proof chunk_has_room(@chunk_size, id, @chunks[id].region)

  Cuts(@chunks[id].region, step)
}
