// Which specks stay on a wall, under README.md's rules and under some that draw no undersides.

import skins { ChunkId, Point, Rectangle, World }
import ./examples {
  Block, Undersides, around, box, east, empty_world, facing, home, rules, size, skin_at, top_faces,
  without_specks,
}
import ./model { cells_of }

const above = ChunkId(0, 1, 0)

// For a lump that stands on the ground, which shades it.
fn unshaded(skin: [Rectangle<Block>]) -> List<Rectangle<Block>> {
  skin.map(rectangle => Rectangle { ..rectangle, shading: [0; 4] })
}

test "a speck on a wall stays while it hides a fine neighbor's face" {
  var world = empty_world()
  _ = world.fill(box(Point(15, 5, 5), Point(16, 5, 5)), :stone)
  expect facing(world.skin(home, rules()), :plus_x) == []
  expect without_specks(world, 1, id: east) == around(box(Point(16, 4, 4), Point(19, 7, 7)), :stone)

  expect world.set(Point(15, 5, 5), :air) == [home, east]
  expect without_specks(world, 1, id: east) == []
}

// The block that fills the neighbor's lump is too deep for the specks' chunk to see.
test "specks on a wall stay while they could hide a coarse neighbor's face" {
  var world = empty_world()
  _ = world.set(Point(14, 4, 4), :stone)
  _ = world.fill(box(Point(16, 4, 4), Point(16, 5, 5)), :stone)
  expect facing(skin_at(world, 2), :plus_x) == []
  expect without_specks(world, 4, id: east) == around(box(Point(16, 4, 4), Point(19, 7, 7)), :stone)

  _ = world.set(Point(16, 5, 5), :air)
  expect facing(skin_at(world, 2), :plus_x).size == 1
  expect without_specks(world, 4, id: east) == []
}

test "a speck with no underside stays while it hides the ground" {
  var world = empty_world()
  _ = world.fill(size.region_of(home), :stone)
  _ = world.set(Point(5, 16, 5), :stone)
  expect top_faces(world.skin(home, rules(:lookless))) == 255

  skin = without_specks(world, 1, id: above, undersides: :lookless)
  expect unshaded(skin) == around(box(Point(4, 16, 4), Point(7, 19, 7)), :stone, :lookless)
}

test "specks with no undersides stay while they hide coarse ground" {
  var world = empty_world()
  specks = box(Point(4, 16, 4), Point(5, 16, 5))
  _ = world.fill(size.region_of(home), :stone)
  _ = world.fill(specks, :stone)
  expect top_faces(without_specks(world, 4, step: 2, undersides: :lookless)) == 252

  skin = without_specks(world, 4, step: 2, id: above, undersides: :lookless)
  expect unshaded(skin) == around(box(specks.low, Point(5, 17, 5)), :stone, :lookless)
}

test "a stone stays while it hides the sea" {
  var world = empty_world()
  _ = world.fill(size.region_of(home), :glass)
  _ = world.set(Point(5, 16, 5), :stone)
  expect top_faces(world.skin(home, rules())) == 255

  skin = without_specks(world, 1, id: above)
  expect skin.size == 6 and skin == without_specks(world, 0, id: above)
}

test "a stone stays while it hides one side of a glass block" {
  var world = empty_world()
  _ = world.set(Point(15, 5, 5), :glass)
  _ = world.set(Point(16, 5, 5), :stone)
  expect without_specks(world, 1, id: east) == around(box(Point(16, 4, 4), Point(19, 7, 7)), :stone)
}

test "specks with no undersides stay while they could hide a lump of ground that they can't see" {
  var world = empty_world()
  specks = box(Point(4, 16, 4), Point(5, 16, 5))
  _ = world.set(Point(4, 14, 4), :stone)
  _ = world.fill(specks, :stone)
  expect top_faces(without_specks(world, 0, step: 2, undersides: :lookless)) == 0
  expect without_specks(world, 4, step: 2, id: above, undersides: :lookless)
    == around(box(specks.low, Point(5, 17, 5)), :stone, :lookless)
}

test "a solid background keeps a speck that touches it, even one that doesn't hide it" {
  var world = World(size, Block.stone)
  _ = world.fill(size.region_of(home), :air)
  _ = world.set(Point(0, 5, 5), each(Block.stone, :glass))
  skin = without_specks(world, 1)
  expect skin.size > 0 and skin == without_specks(world, 0)
}

fn lone_stone_stays(cell: Point, undersides: Undersides) -> Bool {
  var world = empty_world()
  _ = world.set(cell, :stone)
  not without_specks(world, 1, undersides: undersides).is_empty()
}

test "a lone stone on the floor or the ceiling is left out, even if every underside is hidden" {
  expect not lone_stone_stays(Point(5, each(0, 15), 5), :hidden)
}

test "a lone stone only stays in a corner of its chunk" {
  set_time_limit(120s)
  undersides = each(Undersides.all)
  for cell in cells_of(size.region_of(home)) {
    is_corner = [cell.x, cell.y, cell.z].all(at => at is 0 | 15)
    expect is_corner or not lone_stone_stays(cell, undersides)
  }
}

test "a lone stone stays in the four corners where two far edges meet" {
  corner = Point(each(0, 15), each(0, 15), each(0, 15))
  var world = empty_world()
  _ = world.set(corner, :stone)
  stays = [Point(0, 15, 15), Point(15, 0, 15), Point(15, 15, 0), Point(15, 15, 15)].has(corner)
  expect without_specks(world, 1).size == if stays { 6 } else { 0 }
}

test "a lump that stays for one speck keeps its others" {
  var world = empty_world()
  _ = world.fill(box(Point(15, 5, 5), Point(16, 5, 5)), :glass)
  _ = world.set(Point(18, 6, 6), :stone)
  expect without_specks(world, 2, id: east) == around(box(Point(16, 4, 4), Point(19, 7, 7)), :stone)

  expect world.set(Point(15, 5, 5), :air) == [home, east]
  expect without_specks(world, 2, id: east) == []
}

test "specks stay in a region that's thinner than the one that hides a face behind them" {
  stones = [box(Point(14, 4, 4), Point(14, 5, 5)), box(Point(16, 4, 4), Point(16, 5, 5))]
  blocks = Set.of(stones.flat_map(cells_of))
  thick = rules().coarse_skin(
    size.region_of(home),
    cell => if blocks.has(cell) { :stone } else { :air },
    2,
    block => block.rank,
  )
  expect thick.size == 5 and thick.all(rectangle => rectangle.side != :plus_x)

  thin = rules().coarse_skin_without_specks(
    box(Point(16, 0, 0), Point(16, 15, 15)),
    cell => if blocks.has(cell) { :stone } else { :air },
    4,
    block => block.rank,
    4,
  )
  expect thin == around(box(Point(16, 4, 4), Point(16, 7, 7)), :stone)
}
