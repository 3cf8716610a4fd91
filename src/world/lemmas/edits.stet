// Why each edit changes just its cells, names just the stale chunks, and leaves a valid World.
//
// A program proves all of this again for its own cells, with none of our saved proofs. So some
// steps here are only for importers. Run the scripts in slow/ before you prune any.

part of world

// The world that has these chunks, and no palettes to be out of date. Each of the next three lemmas
// is given the fields that an edit has left, and reasons about them as such a world.
spec fn World.with_chunks(self, chunks: Chunks<Cell>) -> World<Cell> {
  require are_in_place(chunks, @chunk_size)

  World { chunk_size: @chunk_size, background: @background, chunks, palettes: Map() }
}

spec fn are_in_place<Cell: Owned + Copy + Equal>(chunks: Chunks<Cell>, size: ChunkSize) -> Bool {
  every id, chunk in chunks { is_in_range(id) and size.is_region_of(id, chunk.region) }
}

proof fn putting_is_right<Cell: Owned + Copy + Equal>(
  before: World<Cell>,
  chunks: Chunks<Cell>,
  palettes: Palettes<Cell>,
  id: ChunkId,
  stale: [ChunkId],
) {
  require are_in_place(chunks, before.chunk_size), chunks.has(id)
  require every other: ChunkId {
    other == id or identical(chunks.get(other), before.chunks.get(other))
  }

  spec (after, added, size) = (before.with_chunks(chunks), chunks[id], before.chunk_size)
  spec region = added.region

  require before.are_affected_by_put(stale, id, added)
  require are_repainted(palettes, before.palettes, stale, region, :cells(added))

  claim every point: Point {
    identical(
      after.cell_at(point),
      if region.has(point) { added.item(point) } else { before.cell_at(point) },
    )
  }

  claim every point: Point {
    if region.has(point) { exact_index(region, point) == size.position_of(point) }
  } by {
    positions_are_indexes(size, id, region, point)
  }

  claim after.are_the_stale(before, stale)
  claim every other, palette in palettes {
    after.has_chunk(other) and after.agrees_with(other, palette)
  }

  prove every point: Point {
    identical(
      after.cell_at(point),
      if region.has(point) { added.item(point) } else { before.cell_at(point) },
    )
  }

  prove every point: Point {
    if region.has(point) {
      after.differs_at(before, point) == (added.item(point) != before.cell_at(point))
    }
  } by {
    change_is_seen(before, after, point, added.item(point))
  }

  // So a stored chunk is named just if it touches a cell that changed.
  prove every other: ChunkId {
    if before.has_chunk(other) {
      stale.has(other) == after.differs_near(before, other, region)
    }
  }

  changed_chunks_are_stale(before, after, region, stale)
  repainted_palettes_agree(before, after, palettes, stale, region, :cells(added))
}

proof fn removing_is_right<Cell: Owned + Copy + Equal>(
  before: World<Cell>,
  chunks: Chunks<Cell>,
  palettes: Palettes<Cell>,
  id: ChunkId,
  neighbors: [ChunkId],
) {
  require are_in_place(chunks, before.chunk_size)
  require before.has_chunk(id), not chunks.has(id), not palettes.has(id)
  require every other: ChunkId {
    other == id or identical(chunks.get(other), before.chunks.get(other))
  }

  spec (after, removed) = (before.with_chunks(chunks), before.chunks[id])
  spec (region, background) = (removed.region, before.background)

  require every other: ChunkId {
    neighbors.has(other)
      == (chunks.has(other) and any point: Point {
        before.chunk_size.touches(other, point)
          and region.has(point)
          and removed.item(point) != background
      })
  }

  require are_repainted(palettes, before.palettes, neighbors, region, :all(background))

  claim after.are_the_stale(before, neighbors + [id])
  claim every other, palette in palettes {
    after.has_chunk(other) and after.agrees_with(other, palette)
  }

  prove every point: Point {
    if region.has(point) {
      identical(after.cell_at(point), background)
        and identical(before.cell_at(point), removed.item(point))
    } else {
      identical(after.cell_at(point), before.cell_at(point))
    }
  }

  prove every other: ChunkId {
    neighbors.has(other)
      == (after.has_chunk(other) and any point: Point {
        before.chunk_size.touches(other, point)
          and region.has(point)
          and before.cell_at(point) != background
      })
  }

  filled_chunks_are_stale(before, after, region, background, neighbors + [id])
  repainted_palettes_agree(before, after, palettes, neighbors, region, :all(background))
}

// `unfilled` is the world once the missing chunks were added, which changed no cell.
proof fn filling_is_right<Cell: Owned + Copy + Equal>(
  before: World<Cell>,
  unfilled: World<Cell>,
  chunks: Chunks<Cell>,
  palettes: Palettes<Cell>,
  region: Region,
  cell: Cell,
  stale: [ChunkId],
) {
  spec size = before.chunk_size

  require unfilled.chunk_size == size, identical(unfilled.background, before.background)
  require every point: Point { identical(unfilled.cell_at(point), before.cell_at(point)) }
  require every id: ChunkId {
    unfilled.has_chunk(id)
      == (before.has_chunk(id)
        or (cell != before.background
          and any point: Point { region.has(point) and size.chunk_of(point) == id }))
  }

  require every id: ChunkId {
    stale.has(id)
      == (unfilled.has_chunk(id) and any point: Point {
        size.touches(id, point) and region.has(point) and before.cell_at(point) != cell
      })
  }

  require are_in_place(chunks, size), are_filled(chunks, unfilled.chunks, size, region, cell)
  require are_repainted(palettes, unfilled.palettes, stale, region, :all(cell))

  spec after = before.with_chunks(chunks)

  claim every point: Point {
    if region.has(point) {
      after.has_stored(point, cell)
    } else {
      identical(after.cell_at(point), before.cell_at(point))
    }
  }

  claim after.are_the_stale(before, stale)
  claim every id, palette in palettes { after.has_chunk(id) and after.agrees_with(id, palette) }

  prove every point: Point {
    is_written = region.has(point) and after.has_chunk(size.chunk_of(point))
    identical(after.cell_at(point), if is_written { cell } else { unfilled.cell_at(point) })
  }

  // A chunk is only missing if the cell is equal to the background.
  prove every point: Point {
    if region.has(point) { after.has_stored(point, cell) }
  } by {
    if not after.has_chunk(size.chunk_of(point)) {
      prove cell == before.background
      prove identical(after.cell_at(point), before.background)
      equality_is_symmetric(cell, before.background)
    }
  }

  prove every id: ChunkId {
    if after.has_chunk(id) != before.has_chunk(id) { stale.has(id) }
  } by {
    added_chunk_changes(before, region, cell, id)
  }

  filled_chunks_are_stale(before, after, region, cell, stale)
  repainted_palettes_agree(unfilled, after, palettes, stale, region, :all(cell))
}

// Whether a list has a chunk if it's new, and the stored chunks that touch a cell that it changes.
spec fn World.are_affected_by_put(self, ids: [ChunkId], id: ChunkId, chunk: Volume<Cell>) -> Bool {
  every other: ChunkId {
    ids.has(other)
      == if @has_chunk(other) {
        any point: Point {
          @chunk_size.touches(other, point)
            and chunk.region.has(point)
            and chunk.item(point) != @cell_at(point)
        }
      } else {
        other == id
      }
  }
}

// Whether a chunk has a cell throughout a region, and elsewhere what it had before.
spec fn is_filled<Cell: Owned + Copy + Equal>(
  chunk: Volume<Cell>,
  before: Volume<Cell>,
  region: Region,
  cell: Cell,
) -> Bool {
  chunk.region == before.region and every point: Point {
    if chunk.region.has(point) {
      identical(chunk.item(point), if region.has(point) { cell } else { before.item(point) })
    }
  }
}

spec fn are_filled<Cell: Owned + Copy + Equal>(
  chunks: Chunks<Cell>,
  before: Chunks<Cell>,
  size: ChunkSize,
  region: Region,
  cell: Cell,
) -> Bool {
  (every id: ChunkId { chunks.has(id) == before.has(id) }) and every id, chunk in chunks {
    if size.is_region_of(id, before[id].region) { is_filled(chunk, before[id], region, cell) }
  }
}

// A cell's `==` may take a long search, as a map's does. So the next few definitions and lemmas
// keep that out of the larger proofs.
spec fn World.differs_at(self, before: World<Cell>, point: Point) -> Bool {
  opaque
  @cell_at(point) != before.cell_at(point)
}

// Whether a chunk holds or touches a cell of a region that isn't equal to what it was.
spec fn World.differs_near(self, before: World<Cell>, id: ChunkId, region: Region) -> Bool {
  opaque
  any point: Point {
    @chunk_size.touches(id, point) and region.has(point) and @differs_at(before, point)
  }
}

proof fn change_is_seen<Cell: Owned + Copy + Equal>(
  before: World<Cell>,
  after: World<Cell>,
  point: Point,
  cell: Cell,
) {
  require identical(after.cell_at(point), cell) or after.cell_at(point) == cell
  claim after.differs_at(before, point) == (before.cell_at(point) != cell)
  claim after.differs_at(before, point) == (cell != before.cell_at(point))

  (was, now) = (before.cell_at(point), after.cell_at(point))
  equality_is_symmetric(was, cell)
  equality_is_symmetric(now, cell)
  equality_is_transitive(now, cell, was)
  equality_is_transitive(cell, now, was)
}

proof fn added_chunk_changes<Cell: Owned + Copy + Equal>(
  before: World<Cell>,
  region: Region,
  cell: Cell,
  id: ChunkId,
) {
  require not before.has_chunk(id), cell != before.background
  require any point: Point {
    region.has(point) and before.chunk_size.chunk_of(point) == id
  }

  claim any point: Point {
    before.chunk_size.touches(id, point) and region.has(point) and before.cell_at(point) != cell
  }

  // The chunk was all background.
  equality_is_symmetric(before.background, cell)
  prove every point: Point {
    if before.chunk_size.chunk_of(point) == id { before.cell_at(point) != cell }
  }
}

proof fn filled_chunks_are_stale<Cell: Owned + Copy + Equal>(
  before: World<Cell>,
  after: World<Cell>,
  region: Region,
  cell: Cell,
  named: [ChunkId],
) {
  require every point: Point {
    if region.has(point) {
      identical(after.cell_at(point), cell) or after.has_stored(point, cell)
    } else {
      identical(after.cell_at(point), before.cell_at(point))
    }
  }

  require every id: ChunkId {
    named.has(id)
      == (after.has_chunk(id) != before.has_chunk(id)
        or (after.has_chunk(id) and any point: Point {
          after.chunk_size.touches(id, point)
            and region.has(point)
            and before.cell_at(point) != cell
        }))
  }

  claim after.are_the_stale(before, named)

  prove every point: Point {
    if region.has(point) {
      after.differs_at(before, point) == (before.cell_at(point) != cell)
    }
  } by {
    change_is_seen(before, after, point, cell)
  }

  prove every id: ChunkId {
    after.differs_near(before, id, region) == any point: Point {
      after.chunk_size.touches(id, point) and region.has(point) and before.cell_at(point) != cell
    }
  }

  changed_chunks_are_stale(before, after, region, named)
}

proof fn changed_chunks_are_stale<Cell: Owned + Copy + Equal>(
  before: World<Cell>,
  after: World<Cell>,
  region: Region,
  named: [ChunkId],
) {
  require every point: Point {
    region.has(point) or identical(after.cell_at(point), before.cell_at(point))
  }

  require every id: ChunkId {
    named.has(id)
      == (after.has_chunk(id) != before.has_chunk(id)
        or (after.has_chunk(id) and after.differs_near(before, id, region)))
  }

  claim after.are_the_stale(before, named)

  // A cell that changed isn't equal to what it was.
  prove every point: Point {
    is_same(after.cell_at(point), before.cell_at(point))
      or (region.has(point) and after.differs_at(before, point))
  }

  // Only a NaN differs without changing.
  prove every point: Point {
    if after.differs_at(before, point) and is_same(after.cell_at(point), before.cell_at(point)) {
      after.cell_at(point) != after.cell_at(point)
    }
  }

  // So no stale chunk is missed.
  prove every id: ChunkId {
    if after.is_stale(before, id) { named.has(id) }
  }
}

proof fn positions_are_indexes(size: ChunkSize, id: ChunkId, region: Region, point: Point) {
  require size.is_region_of(id, region), region.has(point)
  claim exact_index(region, point) == size.position_of(point)

  offsets_give_the_index(size, region, point)
}

// This keeps the products apart from the divisions. Together, they take a longer search than an
// importer gets, and importers don't have our saved proofs.
proof fn offsets_give_the_index(size: ChunkSize, region: Region, point: Point) {
  require region.high.x - region.low.x + 1 == size.x, region.high.y - region.low.y + 1 == size.y
  require point.x.floor_mod(size.x) == point.x - region.low.x
  require point.y.floor_mod(size.y) == point.y - region.low.y
  require point.z.floor_mod(size.z) == point.z - region.low.z
  claim exact_index(region, point) == size.position_of(point)
}
