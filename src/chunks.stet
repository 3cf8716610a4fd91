// How the grid is divided into chunks.

import ./space { Point, Region }

// With its border, the largest cube has 2^48 cells, which is as many as a list can hold.
pub type Edge = Int where 1 <= it <= 65_534

// The number of cells along each edge of a chunk.
pub data ChunkSize { x: Edge, y: Edge, z: Edge }

// A chunk's position, counted in chunks. The lowest cell of chunk (0, 0, 0) is (0, 0, 0).
pub data ChunkId { x: Int, y: Int, z: Int }

pub fn ChunkSize.new(x: Edge, y: Edge, z: Edge) -> ChunkSize { ChunkSize { x, y, z } }

pub fn ChunkId.new(x: Int, y: Int, z: Int) -> ChunkId { ChunkId { x, y, z } }

pub fn ChunkSize.chunk_of(self, cell: Point) -> ChunkId {
  ChunkId(cell.x.floor_div(@x), cell.y.floor_div(@y), cell.z.floor_div(@z))
}

pub fn ChunkSize.region_of(self, id: ChunkId) -> Region {
  claim every cell: Point { result.has(cell) == (@chunk_of(cell) == id) }

  low = Point(id.x * @x, id.y * @y, id.z * @z)
  Region { low, high: Point(low.x + (@x - 1), low.y + (@y - 1), low.z + (@z - 1)) }
}

// Lists the chunks that hold any of a region's cells.
pub fn ChunkSize.chunks_in(self, region: Region) -> List<ChunkId> {
  if region.is_empty() { return [] }

  first = @chunk_of(region.low)
  last = @chunk_of(region.high)
  var ids = List<ChunkId>()
  for z in first.z..last.z + 1 {
    for y in first.y..last.y + 1 {
      for x in first.x..last.x + 1 { ids.push(ChunkId(x, y, z)) }
    }
  }

  ids
}

// Lists the chunks whose skins may depend on a region's cells. A cell shades the faces that it
// meets at a corner, so these include diagonal neighbors.
pub fn ChunkSize.chunks_near(self, region: Region) -> List<ChunkId> {
  if region.is_empty() { [] } else { @chunks_in(region.with_border()) }
}

// The size of chunks_in(region), which can be too large for an integer.
internal fn ChunkSize.rough_chunk_count(self, region: Region) -> F64 {
  first = @chunk_of(region.low)
  last = @chunk_of(region.high)
  F64(last.x - first.x + 1) * F64(last.y - first.y + 1) * F64(last.z - first.z + 1)
}
