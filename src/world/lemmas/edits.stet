// Why each edit names just the stale chunks.

part of world

// A program proves the edits' claims again for its own cells, whose `==` may take a long search, as
// a map's does. So the next few definitions and lemmas keep that out of the larger proofs. Their
// steps and the edits' are for importers too, so run slow/map_claims.sh before you prune any.
spec fn World.differs_at(self, before: World<Cell>, point: Point) -> Bool {
  opaque
  @cell_at(point) != before.cell_at(point)
}

// Whether a chunk holds or touches a cell of a region that isn't equal to what it was.
spec fn World.differs_near(self, before: World<Cell>, id: ChunkId, region: Region) -> Bool {
  opaque
  any point: Point {
    @chunk_size.touches(id, point) and region.has(point) and @differs_at(before, point)
  }
}

proof fn change_is_seen<Cell: Owned + Copy + Equal>(
  before: World<Cell>,
  after: World<Cell>,
  point: Point,
  cell: Cell,
) {
  require identical(after.cell_at(point), cell) or after.cell_at(point) == cell
  claim after.differs_at(before, point) == (before.cell_at(point) != cell)
  claim after.differs_at(before, point) == (cell != before.cell_at(point))

  (was, now) = (before.cell_at(point), after.cell_at(point))
  equality_is_symmetric(was, cell)
  equality_is_symmetric(now, cell)
  equality_is_transitive(now, cell, was)
  equality_is_transitive(cell, now, was)
}

proof fn added_chunk_changes<Cell: Owned + Copy + Equal>(
  before: World<Cell>,
  region: Region,
  cell: Cell,
  id: ChunkId,
) {
  require not before.has_chunk(id), cell != before.background
  require any point: Point {
    region.has(point) and before.chunk_size.chunk_of(point) == id
  }

  claim any point: Point {
    before.chunk_size.touches(id, point) and region.has(point) and before.cell_at(point) != cell
  }

  // The chunk was all background.
  equality_is_symmetric(before.background, cell)
  prove every point: Point {
    if before.chunk_size.chunk_of(point) == id { before.cell_at(point) != cell }
  }
}

proof fn filled_chunks_are_stale<Cell: Owned + Copy + Equal>(
  before: World<Cell>,
  after: World<Cell>,
  region: Region,
  cell: Cell,
  named: [ChunkId],
) {
  require every point: Point {
    if region.has(point) {
      identical(after.cell_at(point), cell) or after.has_stored(point, cell)
    } else {
      identical(after.cell_at(point), before.cell_at(point))
    }
  }

  require every id: ChunkId {
    named.has(id)
      == (after.has_chunk(id) != before.has_chunk(id)
        or (after.has_chunk(id) and any point: Point {
          after.chunk_size.touches(id, point)
            and region.has(point)
            and before.cell_at(point) != cell
        }))
  }

  claim after.are_the_stale(before, named)

  prove every point: Point {
    if region.has(point) {
      after.differs_at(before, point) == (before.cell_at(point) != cell)
    }
  } by {
    change_is_seen(before, after, point, cell)
  }

  prove every id: ChunkId {
    after.differs_near(before, id, region) == any point: Point {
      after.chunk_size.touches(id, point) and region.has(point) and before.cell_at(point) != cell
    }
  }

  changed_chunks_are_stale(before, after, region, named)
}

proof fn changed_chunks_are_stale<Cell: Owned + Copy + Equal>(
  before: World<Cell>,
  after: World<Cell>,
  region: Region,
  named: [ChunkId],
) {
  require every point: Point {
    region.has(point) or identical(after.cell_at(point), before.cell_at(point))
  }

  require every id: ChunkId {
    named.has(id)
      == (after.has_chunk(id) != before.has_chunk(id)
        or (after.has_chunk(id) and after.differs_near(before, id, region)))
  }

  claim after.are_the_stale(before, named)

  // A cell that changed isn't equal to what it was.
  prove every point: Point {
    is_same(after.cell_at(point), before.cell_at(point))
      or (region.has(point) and after.differs_at(before, point))
  }

  // Only a NaN differs without changing.
  prove every point: Point {
    if after.differs_at(before, point) and is_same(after.cell_at(point), before.cell_at(point)) {
      after.cell_at(point) != after.cell_at(point)
    }
  }

  prove every id: ChunkId {
    if after.is_stale(before, id) { named.has(id) }
  }
}

proof fn positions_are_indexes(size: ChunkSize, id: ChunkId, region: Region, point: Point) {
  require size.is_region_of(id, region), region.has(point)
  claim exact_index(region, point) == size.position_of(point)

  offsets_give_the_index(size, region, point)
}

// This keeps the products apart from the divisions. Together, they take a longer search than an
// importer gets, and importers don't have our saved proofs.
proof fn offsets_give_the_index(size: ChunkSize, region: Region, point: Point) {
  require region.high.x - region.low.x + 1 == size.x, region.high.y - region.low.y + 1 == size.y
  require point.x.floor_mod(size.x) == point.x - region.low.x
  require point.y.floor_mod(size.y) == point.y - region.low.y
  require point.z.floor_mod(size.z) == point.z - region.low.z
  claim exact_index(region, point) == size.position_of(point)
}
