const box = Region.between(Point(-3, 0, 10), Point(3, 5, 10))

test "lumps start at the low corner, and are cut short at the far walls" {
  cuts = Cuts(box, 3)
  expect cuts.lumps() == Region.between(Point(-3, 0, 10), Point(-1, 1, 10))
  expect cuts.cells_at(Point(-3, 0, 10)) == Region.between(Point(-3, 0, 10), Point(-1, 2, 10))
  expect cuts.cells_at(Point(-1, 1, 10)) == Region.between(Point(3, 3, 10), Point(3, 5, 10))
}

test "a step that's larger than the region makes one lump" {
  cuts = Cuts(box, each(7, 1_000_000, Int.max_value()))
  expect cuts.lumps().points() == [box.low] and cuts.cells_at(box.low) == box
}

test "patches are flat across a wall, strips along an edge and single cells at a corner" {
  cuts = Cuts(box, 3)
  expect cuts.cells_at(Point(-2, 1, 11)) == Region.between(Point(0, 3, 11), Point(2, 5, 11))
  expect cuts.cells_at(Point(0, 1, 9)) == Region.between(Point(4, 3, 9), Point(4, 5, 9))
  expect cuts.cells_at(Point(-4, 2, 9)).points() == [Point(-4, 6, 9)]
}

test "each cell in and around a region is in one lump or patch" {
  cuts = Cuts(box, each(1..9))
  cells = cuts.lumps().with_border().points().flat_map(place => cuts.cells_at(place).points())
  expect cells.sorted_by(cell => (cell.z, cell.y, cell.x)) == box.with_border().points()
}

test "an outer layer is one cell thick" {
  cuts = Cuts(box, 3)
  pair = Region.between(Point(-2, 0, 10), Point(-1, 0, 10))
  expect cuts.outer_layer(pair, :plus_y) == Region.between(Point(0, 2, 10), Point(3, 2, 10))
  expect cuts.outer_layer(pair, :minus_x) == Region.between(Point(0, 0, 10), Point(0, 2, 10))
}
