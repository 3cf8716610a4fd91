// Stores chunks, and reads their cells. The rest of a World's methods are in world/.

part world/edits, world/palettes, world/skinning
part world/lemmas/edits, world/lemmas/palettes, world/lemmas/skinning

import ./bits/layout { is_tiny }
import ./bits/palette {
  Palette, equal_cells_show_alike, equality_is_symmetric, equality_is_transitive, is_same,
}
import ./bits/palette_skin { palette_skin }
import ./bits/scan { any_is_visible, skin_of, visible_part }
import ./chunks { ChunkId, ChunkSize }
import ./coarse/coarse {
  Grid, InvalidStep, check_step, coarse_skin_of, grid_of, no_looks_need_no_rectangles,
  skin_is_coarse_at_step_one, there_is_one_coarse_skin,
}
import ./coarse/cuts { Cuts, Step }
import ./coarse/specks { InvalidSpeckLimit, SpeckLimit, check_speck_limit }
import ./rectangle { Rectangle }
import ./rules { Rules }
import ./space { Point, Region, Side }
import ./specs/meaning {
  could_be_one, exposes, is_part, is_skin, no_two_could_be_one, part_has_the_skin,
  there_is_one_skin,
}
import ./volume {
  Volume, cell_count, exact_count, exact_index, same_cells_are_one_volume, volume_of,
}

// This far from the origin, the corners of the largest chunks still fit in an Int.
const farthest_chunk = 1 << 46

type Chunks<Cell: Owned + Copy + Equal> = Map<ChunkId, Volume<Cell>>
type Palettes<Cell: Owned + Copy + Equal> = Map<ChunkId, Palette<Cell>>

// A grid of cells. Those that aren't in a stored chunk are all `background`, and aren't drawn.
//
// Each edit returns the chunks to rebuild: any that it added or removed, and each stored chunk that
// holds or touches a cell that changed. An edit that fails changes nothing.
pub type World<Cell: Owned + Copy + Equal> {
  pub readonly chunk_size: ChunkSize,
  pub readonly background: Cell,
  chunks: Chunks<Cell>,

  // Each edit keeps these up to date. A chunk has none if it's tiny, or has had too many kinds of
  // cell since it was put in.
  palettes: Palettes<Cell>,
}
  claim every id, chunk in @chunks {
    is_in_range(id) and @chunk_size.is_region_of(id, chunk.region)
  }
  // Each palette agrees with the cells in and around its chunk.
  claim every id, palette in @palettes { @has_chunk(id) and @agrees_with(id, palette) }

pub fn World.new(chunk_size: ChunkSize, take background: Cell) -> World<Cell> {
  World { chunk_size, background, chunks: Map(), palettes: Map() }
}

pub fn World.get(self, point: Point) -> read Cell {
  claim identical(result, @cell_at(point))
  claim never panics

  if @chunks.get(@chunk_size.chunk_of(point)) is some(chunk) {
    chunk.at(point)
  } else {
    @background
  }
}

// What `get` returns, for claims.
pub spec fn World.cell_at(self, point: Point) -> Cell {
  cell_in(@chunk_size, @background, @chunks, point)
}

spec fn cell_in<Cell: Owned + Copy + Equal>(
  size: ChunkSize,
  background: Cell,
  chunks: Chunks<Cell>,
  point: Point,
) -> Cell {
  if chunks.get(size.chunk_of(point)) is some(chunk) and chunk.region.has(point) {
    chunk.item(point)
  } else {
    background
  }
}

pub fn World.has_chunk(self, id: ChunkId) -> Bool { @chunks.has(id) }

pub fn World.chunk_ids(self) -> List<ChunkId> { @chunks.keys() }

// A stored chunk's cells, in the order that put_chunk takes them.
pub fn World.cells_of(self, id: ChunkId) -> [Cell]? { (try @chunks.get(id)).items }

// A stored chunk's cells and their border, for claims.
internal spec fn World.cells_around(self, id: ChunkId) -> Volume<Cell> {
  opaque

  require @has_chunk(id)
  claim result.region == @chunks[id].region.with_border()
  claim every point: Point { result.region.has(point) == @chunk_size.touches(id, point) }
  claim every point: Point {
    result.region.surrounds(point) == (@chunk_size.chunk_of(point) == id)
  }

  claim every point: Point {
    if result.region.has(point) { result.item(point) == @cell_at(point) }
  }

  proof chunk_has_room(@chunk_size, id, @chunks[id].region)

  Region { low, high } = @chunks[id].region
  around = Region {
    low: Point { x: low.x - 1, y: low.y - 1, z: low.z - 1 },
    high: Point { x: high.x + 1, y: high.y + 1, z: high.z + 1 },
  }

  volume_of(around, point => @cell_at(point))
}

// Copies any box of cells.
fn World.cells_in(self, region: Region) -> Volume<Cell> {
  claim result.region == region
  claim every point: Point {
    if region.has(point) { result.item(point) == @cell_at(point) }
  }

  ids = @chunk_size.chunks_in(region)
  var cells = Volume.filled(region, @background)
  for at, nearby in ids {
    invariant every point: Point {
      if region.has(point) {
        cells.item(point)
          == if ids[..at].has(@chunk_size.chunk_of(point)) { @cell_at(point) } else { @background }
      }
    }

    if @chunks.get(nearby) is some(chunk) { cells.paste(chunk) }
  }

  cells
}

fn is_in_range(id: ChunkId) -> Bool {
  spec limit = 1 << 46

  // The edits' claims say when they fail in terms of this, so here's the limit in the README.
  claim result == (-limit <= id.x <= limit and -limit <= id.y <= limit and -limit <= id.z <= limit)

  -farthest_chunk <= min(id.x, min(id.y, id.z)) and max(id.x, max(id.y, id.z)) <= farthest_chunk
}

proof fn chunk_has_room(size: ChunkSize, id: ChunkId, region: Region) {
  require is_in_range(id), size.is_region_of(id, region)
  claim min(region.low.x, min(region.low.y, region.low.z)) > Int.min_value()
    and max(region.high.x, max(region.high.y, region.high.z)) < Int.max_value()
  claim exact_count(region.with_border()) <= 1 << 48
}
