// Why each edit keeps the palettes up to date, and why a skin depends only on the cells around it.

part of world

spec fn World.agrees_with(self, id: ChunkId, palette: Palette<Cell>) -> Bool {
  @chunk_size.is_region_of(id, palette.layout.region) and every point: Point {
    if @chunk_size.touches(id, point) { palette.shows(point, @cell_at(point)) }
  }
}

pub proof fn skin_is_merged<Cell: Owned + Copy + Equal, Look: Owned + Copy + Equal>(
  skin: [Rectangle<Look>],
  world: World<Cell>,
  id: ChunkId,
  rules: Rules<Cell, Look>,
) {
  require is_skin_of(skin, world, id, rules)
  claim every a in 0..skin.size {
    every b in 0..skin.size { not could_be_one(skin[a], skin[b]) }
  } by {
    no_two_could_be_one(skin, rules, world.cells_around(id), a, b)
  }
}

proof fn chunk_has_room(size: ChunkSize, id: ChunkId, region: Region) {
  require is_in_range(id), size.is_region_of(id, region)
  claim min(region.low.x, min(region.low.y, region.low.z)) > Int.min_value()
    and max(region.high.x, max(region.high.y, region.high.z)) < Int.max_value()
  claim exact_count(region.with_border()) <= 1 << 48
}

// A skin depends only on the cells in and around its chunk, and not on how the world came by them.
pub proof fn only_stale_skins_change<Cell: Owned + Copy + Equal, Look: Owned + Copy + Equal>(
  before: World<Cell>,
  kept: [Rectangle<Look>],
  after: World<Cell>,
  rebuilt: [Rectangle<Look>],
  id: ChunkId,
  rules: Rules<Cell, Look>,
) {
  require after.chunk_size == before.chunk_size
  require is_skin_of(kept, before, id, rules), is_skin_of(rebuilt, after, id, rules)
  claim after.is_stale(before, id) or kept == rebuilt

  if after.is_stale(before, id) or not after.has_chunk(id) { return }
  same_cells_are_one_volume(before.cells_around(id), after.cells_around(id))
  there_is_one_skin(kept, rebuilt, rules, after.cells_around(id))
}

pub proof fn only_stale_coarse_skins_change<Cell: Owned + Copy + Equal, Look: Owned + Copy + Equal>(
  before: World<Cell>,
  kept: [Rectangle<Look>],
  after: World<Cell>,
  rebuilt: [Rectangle<Look>],
  id: ChunkId,
  rules: Rules<Cell, Look>,
  step: Step,
  rank: fn(Cell) -> Int,
  limit: SpeckLimit,
) {
  require after.chunk_size == before.chunk_size
  require is_coarse_skin_of(kept, before, id, rules, step, rank, limit)
  require is_coarse_skin_of(rebuilt, after, id, rules, step, rank, limit)
  claim after.is_stale(before, id) or kept == rebuilt

  if after.is_stale(before, id) or not after.has_chunk(id) { return }
  same_cells_are_one_volume(before.cells_around(id), after.cells_around(id))
  prove before.cuts_of(id, step) == after.cuts_of(id, step)
  there_is_one_coarse_skin(kept, rebuilt, grid_in(after, id, rules, step, rank, limit))
}

spec fn Paint.puts(self, point: Point, cell: Cell) -> Bool {
  match self {
    :cells(cells) => cells.region.has(point) and identical(cell, cells.item(point))
    :all(only) => identical(cell, only)
  }
}

// Whether a palette shows the paint in a region, and elsewhere what it showed before.
spec fn is_repainted<Cell: Owned + Copy + Equal>(
  palette: Palette<Cell>,
  before: Palette<Cell>,
  region: Region,
  paint: Paint<Cell>,
) -> Bool {
  palette.layout == before.layout and every point: Point, cell: Cell {
    if palette.layout.region.touches(point)
        and if region.has(point) { paint.puts(point, cell) } else { before.shows(point, cell) } {
      palette.shows(point, cell)
    }
  }
}

proof fn positions_are_indexes(size: ChunkSize, id: ChunkId, region: Region, point: Point) {
  require size.is_region_of(id, region), region.has(point)
  claim exact_index(region, point) == size.position_of(point)

  offsets_give_the_index(size, region, point)
}

// This keeps the products apart from the divisions. Together, they take a longer search than an
// importer gets, and importers don't have our saved proofs.
proof fn offsets_give_the_index(size: ChunkSize, region: Region, point: Point) {
  require region.high.x - region.low.x + 1 == size.x, region.high.y - region.low.y + 1 == size.y
  require point.x.floor_mod(size.x) == point.x - region.low.x
  require point.y.floor_mod(size.y) == point.y - region.low.y
  require point.z.floor_mod(size.z) == point.z - region.low.z
  claim exact_index(region, point) == size.position_of(point)
}
