// Changes a world's cells, and says which chunks that has made stale.

part of world

pub type EditError = wrong_cell_count(expected: Int, given: Int) | too_far(ChunkId)

EditError is Shown {
  fn text(self) -> Text {
    match self {
      :wrong_cell_count(expected, given) => "a chunk needs {expected} cells, but {given} were given"
      :too_far(id) =>
        "chunk ({id.x}, {id.y}, {id.z}) is over {farthest_chunk} chunks from the origin"
    }
  }
}

// Whether a chunk has come or gone since an earlier state of the world, or is stored and holds or
// touches a cell that changed.
pub spec fn World.is_stale(self, before: World<Cell>, id: ChunkId) -> Bool {
  @has_chunk(id) != before.has_chunk(id)
    or (@has_chunk(id) and any point: Point {
      @chunk_size.touches(id, point) and not is_same(@cell_at(point), before.cell_at(point))
    })
}

// Whether an edit named just the chunks that it made stale. Code can't tell that a NaN is
// unchanged, so a chunk that touches one may be named as well.
pub spec fn World.are_the_stale(self, before: World<Cell>, named: [ChunkId]) -> Bool {
  every id: ChunkId {
    named.has(id) == @is_stale(before, id)
      or (named.has(id) and any point: Point {
        @chunk_size.touches(id, point) and @cell_at(point) != @cell_at(point)
      })
  }
}

// Adds or replaces a chunk. Its cells are in the order of Region.map, with x changing fastest.
pub fn World.put_chunk(edit self, id: ChunkId, take cells: List<Cell>) -> List<ChunkId>
    fails EditError {
  claim succeeds
    == (is_in_range(id) and (old cells).size == @chunk_size.x * @chunk_size.y * @chunk_size.z)
  claim if fails { identical(self, old self) }
  claim if succeeds {
    @cells_of(id) is some(stored) and identical(stored, old cells)
  }

  claim every point: Point {
    if succeeds and @chunk_size.chunk_of(point) == id {
      (old cells).get(@chunk_size.position_of(point)) is some(given)
        and identical(@cell_at(point), given)
    }
  }

  claim every other: ChunkId {
    @has_chunk(other) == ((old self).has_chunk(other) or (succeeds and other == id))
  }

  claim every point: Point {
    @chunk_size.chunk_of(point) == id or identical(@cell_at(point), (old self).cell_at(point))
  }

  claim if succeeds { @are_the_stale(old self, result) }

  check_range(id)
  region = @chunk_size.region_of(id)
  if cells.size != cell_count(region) { fail :wrong_cell_count(cell_count(region), cells.size) }

  chunk = Volume.new(region, cells)
  stale = if @chunks.get(id) is some(previous) {
    prove every point: Point {
      if region.has(point) {
        previous.region.has(point) and identical(previous.at(point), @cell_at(point))
      }
    }

    @chunks_affected(region, point => chunk.at(point) != previous.at(point))
  } else {
    @chunks_affected(region, point => chunk.at(point) != @background) + [id]
  }

  // In both cases, a stored chunk is named if it touches a cell that's about to change.
  spec added = chunk
  prove every other: ChunkId {
    stale.has(other)
      == if @has_chunk(other) {
        any point: Point {
          @chunk_size.touches(other, point)
            and region.has(point)
            and added.item(point) != @cell_at(point)
        }
      } else {
        other == id
      }
  }

  var palettes = replace(edit @palettes, Map())  // They're set aside while they're out of date.
  palettes.swap_remove(id)
  spec kept = palettes
  repaint(edit palettes, stale, region, :cells(chunk))
  @chunks[id] = chunk
  prove every point: Point {
    identical(
      @cell_at(point),
      if region.has(point) { added.item(point) } else { (old self).cell_at(point) },
    )
  }

  prove every point: Point {
    if region.has(point) { exact_index(region, point) == @chunk_size.position_of(point) }
  } by {
    positions_are_indexes(@chunk_size, id, region, point)
  }

  prove every point: Point {
    if region.has(point) {
      @differs_at(old self, point) == (added.item(point) != (old self).cell_at(point))
    }
  } by {
    change_is_seen(old self, self, point, added.item(point))
  }

  prove every other: ChunkId {
    if (old self).has_chunk(other) { stale.has(other) == @differs_near(old self, other, region) }
  }

  proof changed_chunks_are_stale(old self, self, region, stale)
  proof repainted_palettes_agree(old self, self, kept, palettes, stale, region, :cells(added))
  @palettes = palettes
  @start_palette(id)
  stale
}

// Turns a chunk back into background. It's named too, so that its skin is rebuilt as an empty one.
pub fn World.remove_chunk(edit self, id: ChunkId) -> List<ChunkId> {
  claim every other: ChunkId {
    @has_chunk(other) == ((old self).has_chunk(other) and other != id)
  }

  claim every point: Point {
    @chunk_size.chunk_of(point) == id or identical(@cell_at(point), (old self).cell_at(point))
  }

  claim @are_the_stale(old self, result)

  chunk = @chunks.swap_remove(id) else return []
  var palettes = replace(edit @palettes, Map())  // They're set aside while they're out of date.
  prove every point: Point {
    if chunk.region.has(point) {
      identical(@cell_at(point), @background)
        and identical((old self).cell_at(point), chunk.at(point))
    } else {
      identical(@cell_at(point), (old self).cell_at(point))
    }
  }

  neighbors = @chunks_affected(chunk.region, point => chunk.at(point) != @background)
  palettes.swap_remove(id)
  spec kept = palettes
  repaint(edit palettes, neighbors, chunk.region, :all(@background))
  prove every other: ChunkId {
    neighbors.has(other)
      == (@has_chunk(other) and any point: Point {
        @chunk_size.touches(other, point)
          and chunk.region.has(point)
          and (old self).cell_at(point) != @background
      })
  }

  proof filled_chunks_are_stale(old self, self, chunk.region, @background, neighbors + [id])
  proof repainted_palettes_agree(
    old self,
    self,
    kept,
    palettes,
    neighbors,
    chunk.region,
    :all(@background),
  )
  @palettes = palettes
  neighbors + [id]
}

// Whether a point has this very cell. Outside the chunks, one that's equal to the background will
// do.
pub spec fn World.has_stored(self, point: Point, cell: Cell) -> Bool {
  if @has_chunk(@chunk_size.chunk_of(point)) {
    identical(@cell_at(point), cell)
  } else {
    @cell_at(point) == cell
  }
}

// Changes one cell, as fill does.
pub fn World.set(edit self, point: Point, cell: Cell) -> List<ChunkId> fails EditError {
  claim succeeds == is_in_range(@chunk_size.chunk_of(point))
  claim if fails { identical(self, old self) }
  claim every other: Point {
    if succeeds and other == point {
      @has_stored(point, cell)
    } else {
      identical(@cell_at(other), (old self).cell_at(other))
    }
  }

  claim every id: ChunkId {
    @has_chunk(id)
      == ((old self).has_chunk(id)
        or (succeeds and cell != @background and @chunk_size.chunk_of(point) == id))
  }

  claim if succeeds { @are_the_stale(old self, result) }

  @fill(Region { low: point, high: point }, cell)
}

// Changes all of a region's cells, and adds any chunks that are needed to hold them. Filling with
// the background needs none.
pub fn World.fill(edit self, region: Region, cell: Cell) -> List<ChunkId> fails EditError {
  claim succeeds
    == (region.is_empty()
      or (is_in_range(@chunk_size.chunk_of(region.low))
        and is_in_range(@chunk_size.chunk_of(region.high))))
  claim if fails { identical(self, old self) }
  claim every point: Point {
    if succeeds and region.has(point) {
      @has_stored(point, cell)
    } else {
      identical(@cell_at(point), (old self).cell_at(point))
    }
  }

  // It removes no chunk, and only adds those that it has to.
  claim every id: ChunkId {
    @has_chunk(id)
      == ((old self).has_chunk(id)
        or (succeeds
          and cell != @background
          and any point: Point { region.has(point) and @chunk_size.chunk_of(point) == id }))
  }

  claim if succeeds { @are_the_stale(old self, result) }

  if region.is_empty() { return [] }
  check_range(@chunk_size.chunk_of(region.low))
  check_range(@chunk_size.chunk_of(region.high))

  if cell != @background { @add_missing_chunks(@chunk_size.chunks_in(region)) }
  stale = @chunks_affected(region, point => @get(point) != cell)
  spec unfilled = self
  var palettes = replace(edit @palettes, Map())  // They're set aside while they're out of date.
  @fill_chunks(region, cell)
  spec kept = palettes
  repaint(edit palettes, stale, region, :all(cell))

  // A chunk is only missing if the cell is equal to the background.
  prove every point: Point {
    if region.has(point) { @has_stored(point, cell) }
  } by {
    if not @has_chunk(@chunk_size.chunk_of(point)) {
      prove cell == @background
      prove identical(@cell_at(point), @background)
      equality_is_symmetric(cell, @background)
    }
  }

  prove every id: ChunkId {
    stale.has(id)
      == (@has_chunk(id) and any point: Point {
        @chunk_size.touches(id, point) and region.has(point) and (old self).cell_at(point) != cell
      })
  }

  prove every id: ChunkId {
    if @has_chunk(id) != (old self).has_chunk(id) { stale.has(id) }
  } by {
    added_chunk_changes(old self, region, cell, id)
  }

  proof filled_chunks_are_stale(old self, self, region, cell, stale)

  // Adding the missing chunks changed no cell.
  prove every point: Point {
    identical(unfilled.cell_at(point), (old self).cell_at(point))
  }

  proof repainted_palettes_agree(unfilled, self, kept, palettes, stale, region, :all(cell))
  @palettes = palettes
  stale
}

// Writes to every stored chunk, stale or not, since a cell may differ from one that's equal to it.
fn World.fill_chunks(edit self, region: Region, cell: Cell) {
  require @palettes.is_empty()
  claim every id: ChunkId { @has_chunk(id) == (old self).has_chunk(id) }
  claim every point: Point {
    is_filled = region.has(point) and @has_chunk(@chunk_size.chunk_of(point))
    identical(@cell_at(point), if is_filled { cell } else { (old self).cell_at(point) })
  }

  ids = if @is_vast(region) { @chunk_ids() } else { @chunk_size.chunks_in(region) }
  for at, id in ids {
    invariant every other: ChunkId { @has_chunk(other) == (old self).has_chunk(other) }
    invariant every point: Point {
      home = @chunk_size.chunk_of(point)
      is_filled = region.has(point) and @has_chunk(home) and ids[..at].has(home)
      identical(@cell_at(point), if is_filled { cell } else { (old self).cell_at(point) })
    }

    if edit @chunks.get(id) is some(chunk) { chunk.fill(region, cell) }
  }
}

fn World.add_missing_chunks(edit self, ids: [ChunkId]) {
  require ids.all(is_in_range)
  claim every point: Point { identical(@cell_at(point), (old self).cell_at(point)) }
  claim every id: ChunkId { @has_chunk(id) == ((old self).has_chunk(id) or ids.has(id)) }

  for id in ids {
    invariant every point: Point { identical(@cell_at(point), (old self).cell_at(point)) }

    if not @has_chunk(id) {
      @chunks[id] = Volume.filled(@chunk_size.region_of(id), @background)
      @start_palette(id)
    }
  }
}

// Lists the stored chunks that hold or touch a changed cell, given a region that has all of those.
fn World.chunks_affected(self, region: Region, is_changed: fn(Point) -> Bool) -> List<ChunkId> {
  claim every id: ChunkId {
    result.has(id)
      == (@has_chunk(id) and any point: Point {
        @chunk_size.touches(id, point) and region.has(point) and is_changed(point)
      })
  }

  candidates = if @is_vast(region) { @chunk_ids() } else { @chunk_size.chunks_near(region) }
  candidates.filter(
    id => @has_chunk(id) and @chunk_size.region_of(id).with_border().overlap(region).any(is_changed)
  )
}

// A region that's being cleared may be vastly larger than all that's stored.
fn World.is_vast(self, region: Region) -> Bool {
  @chunk_size.rough_chunk_count(region) > F64(@chunks.size)
}

fn check_range(id: ChunkId) fails EditError {
  if not is_in_range(id) { fail :too_far(id) }
}
