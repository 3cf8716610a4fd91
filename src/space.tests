test "a region lists its cells with x changing fastest, whichever corners it was given" {
  points = Region.between(Point(0, 6, 2), Point(-1, 5, 3)).points()
  expect points.size == 8
  expect points[..3] == [Point(-1, 5, 2), Point(0, 5, 2), Point(-1, 6, 2)]
  expect points[4] == Point(-1, 5, 3)
}

test "regions that only touch have no cell in common, until one has a border" {
  first = Region.between(Point(0, 0, 0), Point(1, 1, 1))
  second = Region.between(Point(2, 2, 2), Point(3, 3, 3))
  expect first.overlap(second).is_empty()
  expect not first.overlap(second).any(_ => true)
  expect first.with_border().overlap(second).points() == [Point(2, 2, 2)]
}

test "the cross product of a side's tangents is its normal" {
  side = each(Side.all)
  (a, b) = side.tangents()
  expect a.dy * b.dz - a.dz * b.dy == side.dx
  expect a.dz * b.dx - a.dx * b.dz == side.dy
  expect a.dx * b.dy - a.dy * b.dx == side.dz
}
