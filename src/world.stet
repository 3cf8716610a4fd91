// Stores chunks, and says which of them an edit has made stale.

import ./chunks { ChunkId, ChunkSize }
import ./mesher { Rules, skin_of }
import ./rectangle { Rectangle }
import ./space { Point, Region }
import ./volume { Volume, cell_count }

// This far from the origin, the corners of the largest chunks still fit in an Int.
const farthest_chunk = 1 << 46

// A grid of cells. Those that aren't in a stored chunk are all `background`, and aren't drawn.
//
// Each edit returns the chunks to rebuild: any that it added or removed, and each stored chunk that
// holds or touches a cell that changed. An edit that fails changes nothing.
pub type World<Cell: Owned + Copy + Equal> {
  pub readonly chunk_size: ChunkSize,
  pub readonly background: Cell,
  chunks: Map<ChunkId, Volume<Cell>>,
}

pub type EditError = wrong_cell_count(expected: Int, given: Int) | too_far(ChunkId)

EditError is Shown {
  fn text(self) -> Text {
    match self {
      :wrong_cell_count(expected, given) => "a chunk needs {expected} cells, but {given} were given"
      :too_far(id) =>
        "chunk ({id.x}, {id.y}, {id.z}) is over {farthest_chunk} chunks from the origin"
    }
  }
}

pub fn World.new(chunk_size: ChunkSize, take background: Cell) -> World<Cell> {
  World { chunk_size, background, chunks: Map() }
}

pub fn World.get(self, point: Point) -> read Cell {
  if @chunks.get(@chunk_size.chunk_of(point)) is some(chunk) {
    chunk.at(point)
  } else {
    @background
  }
}

pub fn World.has_chunk(self, id: ChunkId) -> Bool { @chunks.has(id) }

pub fn World.chunk_ids(self) -> List<ChunkId> { @chunks.keys() }

// A stored chunk's cells, in the order that put_chunk takes them.
pub fn World.cells_of(self, id: ChunkId) -> [Cell]? { (try @chunks.get(id)).items }

// Covers a chunk's exposed faces with rectangles. A chunk that isn't stored has none.
pub fn World.skin<Cell: Owned + Copy + Equal, Look: Owned + Copy + Equal>(
  self,
  id: ChunkId,
  rules: Rules<Cell, Look>,
) -> List<Rectangle<Look>> {
  if not @has_chunk(id) { return [] }
  region = @chunk_size.region_of(id)
  skin_of(rules, region, @copy_of(region.with_border()))
}

fn World.copy_of(self, region: Region) -> Volume<Cell> {
  var cells = Volume.filled(region, @background)
  for id in @chunk_size.chunks_in(region) {
    if @chunks.get(id) is some(chunk) { cells.paste(chunk) }
  }

  cells
}

// Adds or replaces a chunk. Its cells are in the order of Region.map, with x changing fastest.
pub fn World.put_chunk(edit self, id: ChunkId, take cells: List<Cell>) -> List<ChunkId>
    fails EditError {
  check_range(id)
  region = @chunk_size.region_of(id)
  if cells.size != cell_count(region) { fail :wrong_cell_count(cell_count(region), cells.size) }

  chunk = Volume.new(region, cells)
  stale = if @chunks.get(id) is some(previous) {
    @chunks_affected(region, point => chunk.at(point) != previous.at(point))
  } else {
    @chunks_affected(region, point => chunk.at(point) != @background) + [id]
  }

  @chunks[id] = chunk
  stale
}

// Turns a chunk back into background. It's named too, so that its skin is rebuilt as an empty one.
pub fn World.remove_chunk(edit self, id: ChunkId) -> List<ChunkId> {
  chunk = @chunks.swap_remove(id) else return []
  @chunks_affected(chunk.region, point => chunk.at(point) != @background) + [id]
}

// Changes one cell, as fill does.
pub fn World.set(edit self, point: Point, cell: Cell) -> List<ChunkId> fails EditError {
  @fill(Region { low: point, high: point }, cell)
}

// Changes all of a region's cells, and adds any chunks that are needed to hold them. Filling with
// the background needs none.
pub fn World.fill(edit self, region: Region, cell: Cell) -> List<ChunkId> fails EditError {
  if region.is_empty() { return [] }
  check_range(@chunk_size.chunk_of(region.low))
  check_range(@chunk_size.chunk_of(region.high))

  if cell != @background { @add_missing_chunks(region) }
  stale = @chunks_affected(region, point => @get(point) != cell)
  for id in stale { @chunks[id].fill(region, cell) }
  stale
}

fn World.add_missing_chunks(edit self, region: Region) {
  for id in @chunk_size.chunks_in(region) {
    if not @has_chunk(id) {
      @chunks[id] = Volume.filled(@chunk_size.region_of(id), @background)
    }
  }
}

// Lists the stored chunks that hold or touch a changed cell, given a region that has all of those.
fn World.chunks_affected(self, region: Region, is_changed: fn(Point) -> Bool) -> List<ChunkId> {
  // A region that's being cleared may be vastly larger than all that's stored.
  is_vast = @chunk_size.rough_chunk_count(region) > F64(@chunks.size)
  candidates = if is_vast { @chunk_ids() } else { @chunk_size.chunks_near(region) }
  candidates.filter(
    id => @has_chunk(id) and @chunk_size.region_of(id).with_border().overlap(region).any(is_changed)
  )
}

fn check_range(id: ChunkId) fails EditError {
  if min(id.x, min(id.y, id.z)) < -farthest_chunk or max(id.x, max(id.y, id.z)) > farthest_chunk {
    fail :too_far(id)
  }
}
