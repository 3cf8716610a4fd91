import ../space { Region }

const origin = Point(0, 0, 0)
const scene = Region.between(Point(-2, -2, -2), Point(2, 2, 2))

fn shading_among(blocks: [Point], cell: Point, side: Side) -> Shading {
  cells = Volume.new(scene, scene.points().map(point => blocks.has(point)))
  shading_of(cells, cell, side, is_block => is_block)
}

test "blocks beside or behind a face don't shade it" {
  expect shading_among([Point(1, 0, 0), Point(1, 1, -1)], origin, :plus_z) == [0, 0, 0, 0]
}

test "a block shades the corners that it touches" {
  expect shading_among([Point(-1, -1, 1)], origin, :plus_z) == [1, 0, 0, 0]
  expect shading_among([Point(1, 0, 1)], origin, :plus_z) == [0, 1, 1, 0]
  expect shading_among([Point(1, 0, 1), Point(1, 1, 1)], origin, :plus_z) == [0, 1, 2, 0]
}

test "a nook between two walls is darkest, with or without a block behind it" {
  walls: List<Point> = [Point(1, 0, 1), Point(0, 1, 1)]
  expect shading_among(walls, origin, :plus_z) == [0, 1, 3, 1]
  expect shading_among(walls + [Point(1, 1, 1)], origin, :plus_z) == [0, 1, 3, 1]
}

test "a block in front of a face shades all of it" {
  expect shading_among([Point(0, 0, 1)], origin, :plus_z) == [1, 1, 1, 1]
}

test "neighboring faces agree on the corners that they share" (is_block: [Bool; 125], side: Side) {
  cells = Volume.new(scene, is_block.list())
  (right, up) = side.tangents()
  here = shading_of(cells, origin, side, casts_shade => casts_shade)
  beside = shading_of(cells, origin.step(right), side, casts_shade => casts_shade)
  above = shading_of(cells, origin.step(up), side, casts_shade => casts_shade)
  expect here[1] == beside[0] and here[2] == beside[3]
  expect here[3] == above[0] and here[2] == above[1]
}
