const size = ChunkSize(4, 8, 16)

test "negative cells are in negative chunks" {
  expect size.chunk_of(Point(-1, -8, -17)) == ChunkId(-1, -1, -2)
  expect size.region_of(ChunkId(-1, 0, 2)) == Region.between(Point(-4, 0, 32), Point(-1, 7, 47))
}

fn near(cell: Point) -> List<ChunkId> { size.chunks_near(Region.between(cell, cell)) }

test "a cell is near two chunks at a wall, four at an edge and eight at a corner" {
  expect near(Point(1, 1, 1)) == [ChunkId(0, 0, 0)]
  expect near(Point(0, 1, 1)) == [ChunkId(-1, 0, 0), ChunkId(0, 0, 0)]
  expect near(Point(0, 7, 1)).size == 4
  expect near(Point(0, 7, 15)).size == 8 and near(Point(0, 7, 15)).has(ChunkId(-1, 1, 1))
}

test "an empty region is near no chunk" {
  empty = Region { low: Point(2, 1, 1), high: Point(1, 1, 1) }
  expect size.chunks_in(empty) == [] and size.chunks_near(empty) == []
}
