// How the grid is divided into chunks.

import ./space { Point, Region }

// With its border, the largest cube has 2^48 cells, which is as many as a list can hold.
pub type Edge = Int where 1 <= it <= 65_534

// The number of cells along each edge of a chunk.
pub data ChunkSize { x: Edge, y: Edge, z: Edge }

// A chunk's position, counted in chunks. The lowest cell of chunk (0, 0, 0) is (0, 0, 0).
pub data ChunkId { x: Int, y: Int, z: Int }

pub fn ChunkSize.new(x: Edge, y: Edge, z: Edge) -> ChunkSize { ChunkSize { x, y, z } }

pub fn ChunkId.new(x: Int, y: Int, z: Int) -> ChunkId { ChunkId { x, y, z } }

pub spec fn ChunkId.is_between(self, first: ChunkId, last: ChunkId) -> Bool {
  first.x <= @x <= last.x and first.y <= @y <= last.y and first.z <= @z <= last.z
}

pub fn ChunkSize.chunk_of(self, cell: Point) -> ChunkId {
  ChunkId(cell.x.floor_div(@x), cell.y.floor_div(@y), cell.z.floor_div(@z))
}

pub fn ChunkSize.region_of(self, id: ChunkId) -> Region {
  claim @is_region_of(id, result)

  low = Point(id.x * @x, id.y * @y, id.z * @z)
  Region { low, high: Point(low.x + (@x - 1), low.y + (@y - 1), low.z + (@z - 1)) }
}

pub spec fn ChunkSize.is_region_of(self, id: ChunkId, region: Region) -> Bool {
  opaque

  claim if result {
    every cell: Point { region.has(cell) == (@chunk_of(cell) == id) }
  }

  claim if result {
    every cell: Point { region.touches(cell) == @touches(id, cell) }
  }

  claim if result { not region.is_empty() }

  (region.low.x, region.high.x + 1) == (id.x * @x, id.x * @x + @x)
    and (region.low.y, region.high.y + 1) == (id.y * @y, id.y * @y + @y)
    and (region.low.z, region.high.z + 1) == (id.z * @z, id.z * @z + @z)
}

// Where a cell comes among those of its chunk.
internal spec fn ChunkSize.position_of(self, cell: Point) -> Int {
  opaque
  cell.x.floor_mod(@x) + @x * (cell.y.floor_mod(@y) + @y * cell.z.floor_mod(@z))
}

// Whether a cell is in a chunk or next to it, even diagonally.
pub spec fn ChunkSize.touches(self, id: ChunkId, cell: Point) -> Bool {
  opaque

  claim if @chunk_of(cell) == id { result }

  -1 <= cell.x - id.x * @x <= @x
    and -1 <= cell.y - id.y * @y <= @y
    and -1 <= cell.z - id.z * @z <= @z
}

// Lists the chunks that hold any of a region's cells.
pub fn ChunkSize.chunks_in(self, region: Region) -> List<ChunkId> {
  claim every id: ChunkId {
    result.has(id)
      == (not region.is_empty() and id.is_between(@chunk_of(region.low), @chunk_of(region.high)))
  }

  claim every cell: Point {
    if region.has(cell) { result.has(@chunk_of(cell)) }
  }

  claim every id in result {
    any cell: Point { region.has(cell) and @chunk_of(cell) == id }
  } by {
    shares_a_cell(self, region, id)
  }

  if region.is_empty() { return [] }

  first = @chunk_of(region.low)
  last = @chunk_of(region.high)
  var ids = List<ChunkId>()
  for z in first.z..last.z + 1 {
    for y in first.y..last.y + 1 {
      for x in first.x..last.x + 1 {
        invariant every id: ChunkId {
          ids.has(id) == (id.is_between(first, last) and Point(id.x, id.y, id.z).is_before(x, y, z))
        }

        ids.push(ChunkId(x, y, z))
      }
    }
  }

  ids
}

// Lists the chunks whose skins may depend on a region's cells. A cell shades the faces that it
// meets at a corner, so these include diagonal neighbors.
pub fn ChunkSize.chunks_near(self, region: Region) -> List<ChunkId> {
  claim every id: ChunkId {
    every cell: Point {
      if region.has(cell) and @touches(id, cell) { result.has(id) }
    }
  }

  // Nothing is rebuilt for an edit that doesn't touch it.
  claim every id in result {
    any cell: Point { region.has(cell) and @touches(id, cell) }
  } by {
    touches_a_cell(self, region, id)
  }

  if region.is_empty() { return [] }

  around = region.with_border()
  prove every id: ChunkId {
    every cell: Point {
      if region.has(cell) and @touches(id, cell) {
        id.is_between(@chunk_of(around.low), @chunk_of(around.high))
      }
    }
  }

  @chunks_in(around)
}

// The size of chunks_in(region), which can be too large for an integer.
internal fn ChunkSize.rough_chunk_count(self, region: Region) -> F64 {
  first = @chunk_of(region.low)
  last = @chunk_of(region.high)
  F64(last.x - first.x + 1) * F64(last.y - first.y + 1) * F64(last.z - first.z + 1)
}

proof fn shares_a_cell(size: ChunkSize, region: Region, id: ChunkId) {
  require not region.is_empty()
    and id.is_between(size.chunk_of(region.low), size.chunk_of(region.high))
  claim any cell: Point { region.has(cell) and size.chunk_of(cell) == id }

  low = region.low
  lowest = Point(max(low.x, id.x * size.x), max(low.y, id.y * size.y), max(low.z, id.z * size.z))
  prove region.has(lowest) and size.chunk_of(lowest) == id
}

proof fn touches_a_cell(size: ChunkSize, region: Region, id: ChunkId) {
  require not region.is_empty()
  require any cell: Point { region.touches(cell) and size.chunk_of(cell) == id }
  claim any cell: Point { region.has(cell) and size.touches(id, cell) }

  Region { low, high } = region
  nearest = Point(
    min(max(low.x, id.x * size.x), high.x),
    min(max(low.y, id.y * size.y), high.y),
    min(max(low.z, id.z * size.z), high.z),
  )
  prove region.has(nearest) and size.touches(id, nearest)
}
