// Changes a world's cells, and says which chunks that has made stale.
//
// Each edit finds the stale chunks, writes the cells, and repaints those chunks' palettes. A World
// isn't valid between the last two, so their helpers take its fields.

part of world

pub type EditError = wrong_cell_count(expected: Int, given: Int) | too_far(ChunkId)

EditError is Shown {
  fn text(self) -> Text {
    match self {
      :wrong_cell_count(expected, given) => "a chunk needs {expected} cells, but {given} were given"
      :too_far(id) =>
        "chunk ({id.x}, {id.y}, {id.z}) is over {farthest_chunk} chunks from the origin"
    }
  }
}

// Whether a chunk has come or gone since an earlier state of the world, or is stored and holds or
// touches a cell that changed.
pub spec fn World.is_stale(self, before: World<Cell>, id: ChunkId) -> Bool {
  @has_chunk(id) != before.has_chunk(id)
    or (@has_chunk(id) and any point: Point {
      @chunk_size.touches(id, point) and not is_same(@cell_at(point), before.cell_at(point))
    })
}

// Whether an edit named just the chunks that it made stale. Code can't tell that a NaN is
// unchanged, so a chunk that touches one may be named as well.
pub spec fn World.are_the_stale(self, before: World<Cell>, named: [ChunkId]) -> Bool {
  every id: ChunkId {
    named.has(id) == @is_stale(before, id)
      or (named.has(id) and any point: Point {
        @chunk_size.touches(id, point) and @cell_at(point) != @cell_at(point)
      })
  }
}

// Whether a point has this very cell. Outside the chunks, one that's equal to the background will
// do.
pub spec fn World.has_stored(self, point: Point, cell: Cell) -> Bool {
  if @has_chunk(@chunk_size.chunk_of(point)) {
    identical(@cell_at(point), cell)
  } else {
    @cell_at(point) == cell
  }
}

// Adds or replaces a chunk. Its cells are in the order of Region.map, with x changing fastest.
pub fn World.put_chunk(edit self, id: ChunkId, take cells: List<Cell>) -> List<ChunkId>
    fails EditError {
  claim succeeds
    == (is_in_range(id) and (old cells).size == @chunk_size.x * @chunk_size.y * @chunk_size.z)
  claim if fails { identical(self, old self) }
  claim if succeeds {
    @cells_of(id) is some(stored) and identical(stored, old cells)
  }

  claim every point: Point {
    if succeeds and @chunk_size.chunk_of(point) == id {
      (old cells).get(@chunk_size.position_of(point)) is some(given)
        and identical(@cell_at(point), given)
    }
  }

  claim every other: ChunkId {
    @has_chunk(other) == ((old self).has_chunk(other) or (succeeds and other == id))
  }

  claim every point: Point {
    @chunk_size.chunk_of(point) == id or identical(@cell_at(point), (old self).cell_at(point))
  }

  claim if succeeds { @are_the_stale(old self, result) }

  check_range(id)
  region = @chunk_size.region_of(id)
  if cells.size != cell_count(region) { fail :wrong_cell_count(cell_count(region), cells.size) }

  chunk = Volume.new(region, cells)
  stale = @chunks_affected_by_put(id, chunk)
  @palettes.swap_remove(id)
  repaint(edit @palettes, stale, region, :cells(chunk))
  @chunks[id] = chunk

  proof putting_is_right(old self, @chunks, @palettes, id, stale)
  @start_palette(id)
  stale
}

// Turns a chunk back into background. It's named too, so that its skin is rebuilt as an empty one.
pub fn World.remove_chunk(edit self, id: ChunkId) -> List<ChunkId> {
  claim every other: ChunkId {
    @has_chunk(other) == ((old self).has_chunk(other) and other != id)
  }

  claim every point: Point {
    @chunk_size.chunk_of(point) == id or identical(@cell_at(point), (old self).cell_at(point))
  }

  claim @are_the_stale(old self, result)

  chunk = @chunks.swap_remove(id) else return []
  neighbors =
    chunks_affected(@chunks, @chunk_size, chunk.region, point => chunk.at(point) != @background)
  @palettes.swap_remove(id)
  repaint(edit @palettes, neighbors, chunk.region, :all(@background))

  proof removing_is_right(old self, @chunks, @palettes, id, neighbors)
  neighbors + [id]
}

// Changes one cell, as fill does.
pub fn World.set(edit self, point: Point, cell: Cell) -> List<ChunkId> fails EditError {
  claim succeeds == is_in_range(@chunk_size.chunk_of(point))
  claim if fails { identical(self, old self) }
  claim every other: Point {
    if succeeds and other == point {
      @has_stored(point, cell)
    } else {
      identical(@cell_at(other), (old self).cell_at(other))
    }
  }

  claim every id: ChunkId {
    @has_chunk(id)
      == ((old self).has_chunk(id)
        or (succeeds and cell != @background and @chunk_size.chunk_of(point) == id))
  }

  claim if succeeds { @are_the_stale(old self, result) }

  @fill(Region { low: point, high: point }, cell)
}

// Changes all of a region's cells, and adds any chunks that are needed to hold them. Filling with
// the background needs none.
pub fn World.fill(edit self, region: Region, cell: Cell) -> List<ChunkId> fails EditError {
  claim succeeds
    == (region.is_empty()
      or (is_in_range(@chunk_size.chunk_of(region.low))
        and is_in_range(@chunk_size.chunk_of(region.high))))
  claim if fails { identical(self, old self) }
  claim every point: Point {
    if succeeds and region.has(point) {
      @has_stored(point, cell)
    } else {
      identical(@cell_at(point), (old self).cell_at(point))
    }
  }

  // It removes no chunk, and only adds those that it has to.
  claim every id: ChunkId {
    @has_chunk(id)
      == ((old self).has_chunk(id)
        or (succeeds
          and cell != @background
          and any point: Point { region.has(point) and @chunk_size.chunk_of(point) == id }))
  }

  claim if succeeds { @are_the_stale(old self, result) }

  if region.is_empty() { return [] }
  check_range(@chunk_size.chunk_of(region.low))
  check_range(@chunk_size.chunk_of(region.high))

  if cell != @background { @add_missing_chunks(@chunk_size.chunks_in(region)) }
  spec unfilled = self
  stale = chunks_affected(@chunks, @chunk_size, region, point => @get(point) != cell)
  fill_chunks(edit @chunks, @chunk_size, region, cell)
  repaint(edit @palettes, stale, region, :all(cell))

  proof filling_is_right(old self, unfilled, @chunks, @palettes, region, cell, stale)
  stale
}

// Writes to every stored chunk, stale or not, since a cell may differ from one that's equal to it.
fn fill_chunks<Cell: Owned + Copy + Equal>(
  edit chunks: Chunks<Cell>,
  size: ChunkSize,
  region: Region,
  cell: Cell,
) {
  claim are_filled(chunks, old chunks, size, region, cell)

  ids = if is_vast(region, size, chunks.size) { chunks.keys() } else { size.chunks_in(region) }
  for at, id in ids {
    invariant every other: ChunkId { chunks.has(other) == (old chunks).has(other) }
    invariant every other, chunk in chunks {
      if ids[..at].has(other) {
        is_filled(chunk, (old chunks)[other], region, cell)
      } else {
        identical(chunk, (old chunks)[other])
      }
    }

    if edit chunks.get(id) is some(chunk) { chunk.fill(region, cell) }
  }
}

fn World.add_missing_chunks(edit self, ids: [ChunkId]) {
  require ids.all(is_in_range)
  claim every point: Point { identical(@cell_at(point), (old self).cell_at(point)) }
  claim every id: ChunkId { @has_chunk(id) == ((old self).has_chunk(id) or ids.has(id)) }

  for id in ids {
    invariant every point: Point { identical(@cell_at(point), (old self).cell_at(point)) }

    if not @has_chunk(id) {
      @chunks[id] = Volume.filled(@chunk_size.region_of(id), @background)
      @start_palette(id)
    }
  }
}

// Lists the chunks that would be stale if this one were put in.
fn World.chunks_affected_by_put(self, id: ChunkId, chunk: Volume<Cell>) -> List<ChunkId> {
  claim if @chunk_size.is_region_of(id, chunk.region) { @are_affected_by_put(result, id, chunk) }

  region = chunk.region
  if @chunks.get(id) is some(previous) {
    prove every point: Point {
      if @chunk_size.is_region_of(id, region) and region.has(point) {
        previous.region.has(point) and identical(previous.at(point), @cell_at(point))
      }
    }

    chunks_affected(@chunks, @chunk_size, region, point => chunk.at(point) != previous.at(point))
  } else {
    chunks_affected(@chunks, @chunk_size, region, point => chunk.at(point) != @background) + [id]
  }
}

// Lists the stored chunks that hold or touch a changed cell, given a region that has all of those.
fn chunks_affected<Cell: Owned + Copy + Equal>(
  chunks: Chunks<Cell>,
  size: ChunkSize,
  region: Region,
  is_changed: fn(Point) -> Bool,
) -> List<ChunkId> {
  claim every id: ChunkId {
    result.has(id)
      == (chunks.has(id) and any point: Point {
        size.touches(id, point) and region.has(point) and is_changed(point)
      })
  }

  ids = if is_vast(region, size, chunks.size) { chunks.keys() } else { size.chunks_near(region) }
  ids.filter(id => chunks.has(id) and touches_a_change(id, size, region, is_changed))
}

inline fn touches_a_change(
  id: ChunkId,
  size: ChunkSize,
  region: Region,
  is_changed: fn(Point) -> Bool,
) -> Bool {
  claim result == any point: Point {
    size.touches(id, point) and region.has(point) and is_changed(point)
  }

  near = size.region_of(id).with_border().overlap(region)
  prove every point: Point {
    near.has(point) == (size.touches(id, point) and region.has(point))
  }

  near.any(is_changed)
}

// A region that's being cleared may be vastly larger than all that's stored.
fn is_vast(region: Region, size: ChunkSize, stored_chunks: Int) -> Bool {
  size.rough_chunk_count(region) > F64(stored_chunks)
}

fn check_range(id: ChunkId) fails EditError {
  if not is_in_range(id) { fail :too_far(id) }
}
