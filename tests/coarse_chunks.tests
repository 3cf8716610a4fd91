// Worked examples of a chunk's coarse skin. Those of the specks that stay on a wall are in
// wall_specks.tests.

import skins {
  ChunkId, InvalidSpeckLimit, InvalidStep, Point, Rectangle, Region, Rules, Side, World,
}
import ./examples {
  Block, around, box, east, empty_world, facing, home, origin, rules, size, skin_at, top_faces,
  without_specks,
}

test "one block swells to fill its lump" {
  var world = empty_world()
  _ = world.set(Point(-3, 5, 9), :stone)
  skin = skin_at(world, 4, ChunkId(-1, 0, 0))
  expect skin == around(box(Point(-4, 4, 8), Point(-1, 7, 11)), :stone)
  expect skin.all(rectangle => rectangle.width() == 4 and rectangle.height() == 4)

  top = facing(skin, :plus_y)[0]
  expect top.cells == box(Point(-4, 7, 8), Point(-1, 7, 11))
  expect top.corners() == [Point(-4, 8, 8), Point(-4, 8, 12), Point(0, 8, 12), Point(0, 8, 8)]
}

test "grass stays on top, unless something outranks it" {
  var world = empty_world()
  _ = world.fill(box(origin, Point(15, 4, 15)), :stone)
  _ = world.fill(box(Point(0, 5, 0), Point(15, 5, 15)), :grass)
  skin = skin_at(world, 4)
  expect skin.size == 10
  for side in Side.all {
    bands = facing(skin, side).map(face => (face.look, face.cells.low.y, face.cells.high.y))
    match side {
      :plus_y => expect bands == [(:grass, 7, 7)]
      :minus_y => expect bands == [(:stone, 0, 0)]
      else => expect bands == [(:stone, 0, 3), (:grass, 4, 7)]
    }
  }

  _ = world.set(Point(1, 4, 1), :gold)
  expect facing(skin_at(world, 4), :plus_y).map(top => (top.look, top.cells)) == [
    (:gold, box(Point(0, 7, 0), Point(3, 7, 3))),
    (:grass, box(Point(4, 7, 0), Point(15, 7, 15))),
    (:grass, box(Point(0, 7, 4), Point(3, 7, 15))),
  ]
}

test "a tie at one height goes to the lowest z, and then to the lowest x" {
  var world = empty_world()
  _ = world.set(Point(1, 0, 0), :grass)
  _ = world.set(Point(0, 0, 1), :stone)
  expect skin_at(world, 2) == around(box(origin, Point(1, 1, 1)), :grass)

  _ = world.set(origin, :stone)
  expect skin_at(world, 2) == around(box(origin, Point(1, 1, 1)), :stone)
}

test "a lump is cut short at the chunk's far walls" {
  var world = empty_world()
  _ = world.set(Point(31, 0, 7), :stone)
  expect skin_at(world, 5, east) == around(box(Point(31, 0, 5), Point(31, 4, 9)), :stone)
  expect skin_at(world, each(1_000_000, Int.max_value()), east)
    == around(world.chunk_size.region_of(east), :stone)
}

test "a patch with one hole hides nothing" {
  var world = empty_world()
  _ = world.fill(box(origin, Point(31, 15, 15)), :stone)
  whole = skin_at(world, 4)
  expect whole.size == 5

  expect world.set(Point(17, 5, 5), :air) == [east]
  expect skin_at(world, 4) == whole

  expect world.set(Point(16, 5, 5), :air) == [home, east]
  cells = box(Point(15, 4, 4), Point(15, 7, 7))
  sixth = Rectangle<Block> { side: :plus_x, cells, look: :stone, shading: [3; 4] }
  expect skin_at(world, 4) == whole[..1] + [sixth] + whole[1..]
}

test "a strip along an edge only casts shade if all of it does" {
  var world = empty_world()
  floor = box(origin, Point(15, 3, 15))
  _ = world.fill(floor, :stone)
  _ = world.fill(box(Point(16, 4, 16), Point(16, 7, 16)), :stone)
  shaded = facing(skin_at(world, 4), :plus_y).filter(top => top.shading != [0; 4])
  expect shaded.map(top => top.cells) == [box(Point(12, 3, 12), Point(15, 3, 15))]
  expect shaded[0].shading == [0, 0, 1, 0] and shaded[0].corners()[2] == Point(16, 4, 16)

  _ = world.set(Point(16, 7, 16), :air)
  expect skin_at(world, 4) == around(floor, :stone)
}

test "a coarse chunk's wall closes its seam with a fine one" {
  var world = empty_world()
  _ = world.fill(box(origin, Point(31, 5, 15)), :stone)
  expect skin_at(world, 1) == world.skin(home, rules()) and skin_at(world, 1).size == 5

  skin = skin_at(world, 4, east)
  wall = facing(skin, :minus_x)
  expect skin.size == 8
  expect wall.map(rectangle => rectangle.cells) == [
    box(Point(16, 4, 0), Point(16, 7, 3)),
    box(Point(16, 4, 4), Point(16, 7, 11)),
    box(Point(16, 4, 12), Point(16, 7, 15)),
  ]

  for at, corner in wall[1].corners() {
    expect wall[1].shading[at] == if corner.y == 4 { 2 } else { 0 }
  }
}

test "a solid background hides a lump's face, and isn't drawn" {
  var world = World(size, Block.gold)
  _ = world.fill(world.chunk_size.region_of(home), :stone)
  expect skin_at(world, 4) == []
}

test "a chunk that isn't stored has no coarse skin, however far out it is" {
  world = World(size, each(Block.air, :stone))
  expect skin_at(world, each(1, 4), ChunkId(each(0, Int.max_value(), Int.min_value()), 0, 0)) == []
}

test "a step below 1 is refused, whether or not the chunk is stored" {
  var world = empty_world()
  _ = world.set(origin, :stone)
  id = each(home, east)
  expect skin_at(world, 0, id) fails InvalidStep { step: 0 }
  expect skin_at(world, Int.min_value(), id) fails InvalidStep { .. }
}

const middle_lump = Region.between(Point(4, 4, 4), Point(7, 7, 7))

test "a lone block is left out at a speck limit of 1" {
  var world = empty_world()
  _ = world.set(Point(5, 5, 5), :stone)
  expect without_specks(world, 0) == around(middle_lump, :stone)
  expect without_specks(world, 1) == []
}

test "specks of every kind count toward the limit" {
  var world = empty_world()
  _ = world.fill(box(Point(5, 5, 5), Point(6, 5, 5)), :stone)
  _ = world.set(Point(5, 6, 5), :gold)
  expect without_specks(world, 2) == around(middle_lump, :gold)
  expect without_specks(world, 3) == []
}

test "each lump's specks are counted on their own" {
  var world = empty_world()
  _ = world.fill(box(Point(7, 5, 5), Point(9, 5, 5)), :stone)
  expect without_specks(world, 1) == around(box(Point(8, 4, 4), Point(11, 7, 7)), :stone)
}

test "a speck that's left out neither hides nor shades the floor" {
  var world = empty_world()
  floor = box(origin, Point(15, 3, 15))
  _ = world.fill(floor, :stone)
  _ = world.set(Point(5, 4, 5), :gold)
  expect without_specks(world, 1) == around(floor, :stone)
}

test "a lump whose cells are all visible stays, whatever the limit" {
  var world = empty_world()
  cube = box(Point(4, 4, 4), Point(5, 5, 5))
  _ = world.fill(cube, :stone)
  expect without_specks(world, 100, step: 2) == around(cube, :stone)

  _ = world.set(Point(4, 4, 4), :air)
  expect without_specks(world, 100, step: 2) == []
  expect without_specks(world, 100, step: 1) == world.skin(home, rules())
}

test "a lump that's cut short has the same limit as the rest" {
  var world = empty_world()
  _ = world.fill(box(Point(15, 6, 6), Point(15, 7, 6)), :stone)
  expect without_specks(world, 1, step: 5) == around(box(Point(15, 5, 5), Point(15, 9, 9)), :stone)
  expect without_specks(world, 2, step: 5) == []
}

test "a speck limit below 0 is refused, whether or not the chunk is stored" {
  var world = empty_world()
  _ = world.set(origin, :stone)
  (step, id) = (each(1, 4), each(home, east))
  expect without_specks(world, -1, step, id) fails InvalidSpeckLimit { limit: -1 }
  expect without_specks(world, Int.min_value(), step, id) fails InvalidSpeckLimit { .. }
  expect without_specks(world, each(-1, 1), 0, id) fails InvalidStep { step: 0 }
}

fn look_of_only(block: Block, _side: Side, only: Block) -> Block? {
  if block == only { block } else { none }
}

fn pass_for(only: Block, world: World<Block>) -> List<Rectangle<Block>> {
  pass = Rules { ..rules(), look: look_of_only(_, _, only) }
  world.coarse_skin_without_specks(home, pass, 4, block => block.rank, 1)
}

test "separate passes for ground and water leave the pit that README.md warns of" {
  var world = empty_world()
  _ = world.fill(box(origin, Point(15, 7, 15)), :glass)
  _ = world.set(Point(5, 5, 5), :stone)
  expect top_faces(without_specks(world, 1).filter(face => face.cells.high.y == 7)) == 256
  expect top_faces(pass_for(:glass, world).filter(face => face.cells.high.y == 7)) == 240
  expect pass_for(:stone, world) == []
}
