// Why each edit keeps the palettes up to date, and why a skin depends only on the cells around it.

part of world

spec fn World.agrees_with(self, id: ChunkId, palette: Palette<Cell>) -> Bool {
  agrees(@chunk_size, @background, @chunks, id, palette)
}

// This takes fields and not a World, so that it plainly still holds when the palettes are put back.
spec fn agrees<Cell: Owned + Copy + Equal>(
  size: ChunkSize,
  background: Cell,
  chunks: Map<ChunkId, Volume<Cell>>,
  id: ChunkId,
  palette: Palette<Cell>,
) -> Bool {
  opaque
  size.is_region_of(id, palette.layout.region) and every point: Point {
    if size.touches(id, point) {
      palette.shows(point, cell_in(size, background, chunks, point))
    }
  }
}

spec fn cell_in<Cell: Owned + Copy + Equal>(
  size: ChunkSize,
  background: Cell,
  chunks: Map<ChunkId, Volume<Cell>>,
  point: Point,
) -> Cell {
  if chunks.get(size.chunk_of(point)) is some(chunk) and chunk.region.has(point) {
    chunk.item(point)
  } else {
    background
  }
}

// A program proves the edits' claims again for its own cells, whose `==` may take a long search, as
// a map's does. So the next few definitions and lemmas keep that out of the larger proofs. Their
// steps and the edits' are for importers too, so run slow/map_claims.sh before you prune any.
spec fn World.differs_at(self, before: World<Cell>, point: Point) -> Bool {
  opaque
  @cell_at(point) != before.cell_at(point)
}

// Whether a chunk holds or touches a cell of a region that isn't equal to what it was.
spec fn World.differs_near(self, before: World<Cell>, id: ChunkId, region: Region) -> Bool {
  opaque
  any point: Point {
    @chunk_size.touches(id, point) and region.has(point) and @differs_at(before, point)
  }
}

proof fn change_is_seen<Cell: Owned + Copy + Equal>(
  before: World<Cell>,
  after: World<Cell>,
  point: Point,
  cell: Cell,
) {
  require identical(after.cell_at(point), cell) or after.cell_at(point) == cell
  claim after.differs_at(before, point) == (before.cell_at(point) != cell)
  claim after.differs_at(before, point) == (cell != before.cell_at(point))

  (was, now) = (before.cell_at(point), after.cell_at(point))
  equality_is_symmetric(was, cell)
  equality_is_symmetric(now, cell)
  equality_is_transitive(now, cell, was)
  equality_is_transitive(cell, now, was)
}

proof fn added_chunk_changes<Cell: Owned + Copy + Equal>(
  before: World<Cell>,
  region: Region,
  cell: Cell,
  id: ChunkId,
) {
  require not before.has_chunk(id), cell != before.background
  require any point: Point {
    region.has(point) and before.chunk_size.chunk_of(point) == id
  }

  claim any point: Point {
    before.chunk_size.touches(id, point) and region.has(point) and before.cell_at(point) != cell
  }

  // The chunk was all background.
  equality_is_symmetric(before.background, cell)
  prove every point: Point {
    if before.chunk_size.chunk_of(point) == id { before.cell_at(point) != cell }
  }
}

proof fn filled_chunks_are_stale<Cell: Owned + Copy + Equal>(
  before: World<Cell>,
  after: World<Cell>,
  region: Region,
  cell: Cell,
  named: [ChunkId],
) {
  require every point: Point {
    if region.has(point) {
      identical(after.cell_at(point), cell) or after.has_stored(point, cell)
    } else {
      identical(after.cell_at(point), before.cell_at(point))
    }
  }

  require every id: ChunkId {
    named.has(id)
      == (after.has_chunk(id) != before.has_chunk(id)
        or (after.has_chunk(id) and any point: Point {
          after.chunk_size.touches(id, point)
            and region.has(point)
            and before.cell_at(point) != cell
        }))
  }

  claim after.are_the_stale(before, named)

  prove every point: Point {
    if region.has(point) {
      after.differs_at(before, point) == (before.cell_at(point) != cell)
    }
  } by {
    change_is_seen(before, after, point, cell)
  }

  prove every id: ChunkId {
    after.differs_near(before, id, region) == any point: Point {
      after.chunk_size.touches(id, point) and region.has(point) and before.cell_at(point) != cell
    }
  }

  changed_chunks_are_stale(before, after, region, named)
}

proof fn changed_chunks_are_stale<Cell: Owned + Copy + Equal>(
  before: World<Cell>,
  after: World<Cell>,
  region: Region,
  named: [ChunkId],
) {
  require every point: Point {
    region.has(point) or identical(after.cell_at(point), before.cell_at(point))
  }

  require every id: ChunkId {
    named.has(id)
      == (after.has_chunk(id) != before.has_chunk(id)
        or (after.has_chunk(id) and after.differs_near(before, id, region)))
  }

  claim after.are_the_stale(before, named)

  // A cell that changed isn't equal to what it was.
  prove every point: Point {
    is_same(after.cell_at(point), before.cell_at(point))
      or (region.has(point) and after.differs_at(before, point))
  }

  // Only a NaN differs without changing.
  prove every point: Point {
    if after.differs_at(before, point) and is_same(after.cell_at(point), before.cell_at(point)) {
      after.cell_at(point) != after.cell_at(point)
    }
  }

  prove every id: ChunkId {
    if after.is_stale(before, id) { named.has(id) }
  }
}

pub proof fn skin_is_merged<Cell: Owned + Copy + Equal, Look: Owned + Copy + Equal>(
  skin: [Rectangle<Look>],
  world: World<Cell>,
  id: ChunkId,
  rules: Rules<Cell, Look>,
) {
  require is_skin_of(skin, world, id, rules)
  claim every a in 0..skin.size {
    every b in 0..skin.size { not could_be_one(skin[a], skin[b]) }
  } by {
    no_two_could_be_one(skin, rules, world.cells_around(id), a, b)
  }
}

proof fn chunk_has_room(size: ChunkSize, id: ChunkId, region: Region) {
  require is_in_range(id), size.is_region_of(id, region)
  claim min(region.low.x, min(region.low.y, region.low.z)) > Int.min_value()
    and max(region.high.x, max(region.high.y, region.high.z)) < Int.max_value()
  claim exact_count(region.with_border()) <= 1 << 48
}

// A skin depends only on the cells in and around its chunk, and not on how the world came by them.
pub proof fn only_stale_skins_change<Cell: Owned + Copy + Equal, Look: Owned + Copy + Equal>(
  before: World<Cell>,
  kept: [Rectangle<Look>],
  after: World<Cell>,
  rebuilt: [Rectangle<Look>],
  id: ChunkId,
  rules: Rules<Cell, Look>,
) {
  require after.chunk_size == before.chunk_size
  require is_skin_of(kept, before, id, rules), is_skin_of(rebuilt, after, id, rules)
  claim after.is_stale(before, id) or kept == rebuilt

  if after.is_stale(before, id) or not after.has_chunk(id) { return }
  same_cells_are_one_volume(before.cells_around(id), after.cells_around(id))
  there_is_one_skin(kept, rebuilt, rules, after.cells_around(id))
}

pub proof fn only_stale_coarse_skins_change<Cell: Owned + Copy + Equal, Look: Owned + Copy + Equal>(
  before: World<Cell>,
  kept: [Rectangle<Look>],
  after: World<Cell>,
  rebuilt: [Rectangle<Look>],
  id: ChunkId,
  rules: Rules<Cell, Look>,
  step: Step,
  rank: fn(Cell) -> Int,
  limit: SpeckLimit,
) {
  require after.chunk_size == before.chunk_size
  require is_coarse_skin_of(kept, before, id, rules, step, rank, limit)
  require is_coarse_skin_of(rebuilt, after, id, rules, step, rank, limit)
  claim after.is_stale(before, id) or kept == rebuilt

  if after.is_stale(before, id) or not after.has_chunk(id) { return }
  same_cells_are_one_volume(before.cells_around(id), after.cells_around(id))
  prove before.cuts_of(id, step) == after.cuts_of(id, step)
  there_is_one_coarse_skin(kept, rebuilt, grid_in(after, id, rules, step, rank, limit))
}

spec fn Paint.puts(self, point: Point, cell: Cell) -> Bool {
  match self {
    :cells(cells) => cells.region.has(point) and identical(cell, cells.item(point))
    :all(only) => identical(cell, only)
  }
}

// Whether a palette shows the paint in a region, and elsewhere what it showed before.
spec fn is_repainted<Cell: Owned + Copy + Equal>(
  palette: Palette<Cell>,
  before: Palette<Cell>,
  region: Region,
  paint: Paint<Cell>,
) -> Bool {
  palette.layout == before.layout and every point: Point, cell: Cell {
    if palette.layout.region.touches(point)
        and if region.has(point) { paint.puts(point, cell) } else { before.shows(point, cell) } {
      palette.shows(point, cell)
    }
  }
}

// Whether just the listed palettes have been repainted. Some may have been dropped.
spec fn are_repainted<Cell: Owned + Copy + Equal>(
  palettes: Map<ChunkId, Palette<Cell>>,
  kept: Map<ChunkId, Palette<Cell>>,
  ids: [ChunkId],
  region: Region,
  paint: Paint<Cell>,
) -> Bool {
  opaque
  every id, palette in palettes {
    kept.get(id) is some(before)
      and if ids.has(id) {
        is_repainted(palette, before, region, paint)
      } else {
        identical(palette, before)
      }
  }
}

// It's enough to repaint the palettes of the stale chunks. `kept` are those from before the edit.
proof fn repainted_palettes_agree<Cell: Owned + Copy + Equal>(
  before: World<Cell>,
  after: World<Cell>,
  kept: Map<ChunkId, Palette<Cell>>,
  palettes: Map<ChunkId, Palette<Cell>>,
  ids: [ChunkId],
  region: Region,
  paint: Paint<Cell>,
) {
  require after.chunk_size == before.chunk_size, are_repainted(palettes, kept, ids, region, paint)
  require every id, palette in kept { after.has_chunk(id) and before.agrees_with(id, palette) }
  require every id: ChunkId {
    if kept.has(id) and after.is_stale(before, id) { ids.has(id) }
  }

  require every point: Point {
    if region.has(point) {
      paint.puts(point, after.cell_at(point))
        or (paint is :all(cell) and after.has_stored(point, cell))
    } else {
      identical(after.cell_at(point), before.cell_at(point))
    }
  }

  claim every id, palette in palettes {
    after.has_chunk(id) and after.agrees_with(id, palette)
  } by {
    prove kept.has(id)
    earlier = kept[id]
    prove before.agrees_with(id, earlier) and palette.layout == earlier.layout
    prove after.chunk_size.is_region_of(id, palette.layout.region)
    prove every point: Point {
      if after.chunk_size.touches(id, point) { palette.shows(point, after.cell_at(point)) }
    } by {
      (was, now) = (before.cell_at(point), after.cell_at(point))
      prove earlier.shows(point, was) and palette.layout.region.touches(point)
      if not ids.has(id) {
        prove identical(palette, earlier) and is_same(now, was)
        equal_cells_show_alike(palette, point, was, now)
      } else {
        prove is_repainted(palette, earlier, region, paint)
        if region.has(point) and paint is :all(cell) {
          prove paint.puts(point, cell) and palette.shows(point, cell)
          equal_cells_show_alike(palette, point, cell, now)
        }
      }
    }
  }
}

proof fn positions_are_indexes(size: ChunkSize, id: ChunkId, region: Region, point: Point) {
  require size.is_region_of(id, region), region.has(point)
  claim exact_index(region, point) == size.position_of(point)

  offsets_give_the_index(size, region, point)
}

// This keeps the products apart from the divisions. Together, they take a longer search than an
// importer gets, and importers don't have our saved proofs.
proof fn offsets_give_the_index(size: ChunkSize, region: Region, point: Point) {
  require region.high.x - region.low.x + 1 == size.x, region.high.y - region.low.y + 1 == size.y
  require point.x.floor_mod(size.x) == point.x - region.low.x
  require point.y.floor_mod(size.y) == point.y - region.low.y
  require point.z.floor_mod(size.z) == point.z - region.low.z
  claim exact_index(region, point) == size.position_of(point)
}
