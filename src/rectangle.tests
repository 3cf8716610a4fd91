fn rectangle(side: Side, low: Point, high: Point) -> Rectangle<Text> {
  Rectangle { side, cells: Region { low, high }, look: "stone", shading: [0, 0, 0, 0] }
}

test "the two sides of a wall are one unit apart, and wind in opposite directions" {
  near = rectangle(:minus_z, Point(1, 2, 5), Point(3, 3, 5))
  expect near.corners() == [Point(1, 2, 5), Point(1, 4, 5), Point(4, 4, 5), Point(4, 2, 5)]
  expect near.width() == 2 and near.height() == 3

  far = rectangle(:plus_z, Point(1, 2, 5), Point(3, 3, 5))
  expect far.corners() == [Point(1, 2, 6), Point(4, 2, 6), Point(4, 4, 6), Point(1, 4, 6)]
  expect far.covers(Point(3, 2, 5), :plus_z) and not far.covers(Point(3, 2, 5), :minus_z)
}

test "a cube's triangles enclose it with no gaps, and face outward" {
  shading: Shading = each([1, 0, 0, 0], [0, 1, 0, 0])
  var edges = List<(Point, Point)>(), six_volumes = 0
  for side in Side.all {
    face = Rectangle { ..rectangle(side, Point(2, -3, 4), Point(2, -3, 4)), shading }
    for triangle in face.triangles().map(at => face.corners()[at]).chunks(3) {
      (a, b, c) = (triangle[0], triangle[1], triangle[2])
      edges.extend([(a, b), (b, c), (c, a)])
      six_volumes += a.x * (b.y * c.z - b.z * c.y)
        + a.y * (b.z * c.x - b.x * c.z)
        + a.z * (b.x * c.y - b.y * c.x)
    }
  }

  expect edges.all(((from, to)) => edges.count(edge => edge == (to, from)) == 1)
  expect six_volumes == 6
}

test "a lone dark corner is in just one triangle" {
  dark = each(0..4)
  var face = rectangle(:plus_y, Point(0, 0, 0), Point(0, 0, 0))
  face.shading[dark] = 2
  expect face.triangles().count(corner => corner == dark) == 1
}
