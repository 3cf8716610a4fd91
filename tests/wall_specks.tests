// Which specks stay on a wall, under README.md's rules and under some that draw no undersides.

import skins { ChunkId, ChunkSize, Point, Rectangle, Region, Rules, Side, World }
import ./model { cells_of }

table Block | rank: Int {
  air       | 0
  glass     | 1
  stone     | 2
}

// What the rules do with the undersides of blocks.
type Undersides = drawn | lookless | hidden

fn look(block: Block, side: Side, undersides: Undersides) -> Block? {
  if block == :air or (undersides == :lookless and side == :minus_y) { none } else { block }
}

fn hides(neighbor: Block, block: Block, side: Side, undersides: Undersides) -> Bool {
  neighbor == :stone or neighbor == block or (undersides == :hidden and side == :minus_y)
}

fn casts_shade(block: Block) -> Bool { block == :stone }

fn rules(undersides: Undersides = :drawn) -> Rules<Block, Block> {
  Rules { look: look(_, _, undersides), hides: hides(_, _, _, undersides), casts_shade }
}

const size = ChunkSize(16, 16, 16)
const home = ChunkId(0, 0, 0)
const east = ChunkId(1, 0, 0)
const above = ChunkId(0, 1, 0)

fn box(low: Point, high: Point) -> Region { Region { low, high } }

fn skin_of(
  world: World<Block>,
  id: ChunkId,
  step: Int,
  limit: Int,
  undersides: Undersides = :drawn,
) -> List<Rectangle<Block>> {
  world.coarse_skin_without_specks(id, rules(undersides), step, block => block.rank, limit)
}

fn top_faces(skin: [Rectangle<Block>]) -> Int {
  skin.filter(rectangle => rectangle.side == :plus_y).sum(top => cells_of(top.cells).size)
}

// Whether a skin has a rectangle over each of a box's sides that's drawn, and nothing else.
fn is_around(skin: [Rectangle<Block>], cells: Region, undersides: Undersides = :drawn) -> Bool {
  alone = rules(undersides).skin(cells, cell => if cells.has(cell) { :stone } else { :air })
  skin.map(face => (face.side, face.cells)) == alone.map(face => (face.side, face.cells))
}

test "a speck with no underside stays while it hides the ground" {
  var world = World(size, Block.air)
  _ = world.fill(size.region_of(home), :stone)
  _ = world.set(Point(5, 16, 5), :stone)
  expect top_faces(world.skin(home, rules(:lookless))) == 255

  skin = skin_of(world, above, 4, 1, :lookless)
  expect skin.size == 5 and is_around(skin, box(Point(4, 16, 4), Point(7, 19, 7)), :lookless)
}

test "specks with no undersides stay while they hide coarse ground" {
  var world = World(size, Block.air)
  specks = box(Point(4, 16, 4), Point(5, 16, 5))
  _ = world.fill(size.region_of(home), :stone)
  _ = world.fill(specks, :stone)
  expect top_faces(skin_of(world, home, 2, 4, :lookless)) == 252

  skin = skin_of(world, above, 2, 4, :lookless)
  expect skin.size == 5 and is_around(skin, box(specks.low, Point(5, 17, 5)), :lookless)
}

test "a stone stays while it hides the sea" {
  var world = World(size, Block.air)
  _ = world.fill(size.region_of(home), :glass)
  _ = world.set(Point(5, 16, 5), :stone)
  expect top_faces(world.skin(home, rules())) == 255

  skin = skin_of(world, above, 4, 1)
  expect skin.size == 6 and skin == skin_of(world, above, 4, 0)
}

test "a stone stays while it hides one side of a glass block" {
  var world = World(size, Block.air)
  _ = world.set(Point(15, 5, 5), :glass)
  _ = world.set(Point(16, 5, 5), :stone)
  expect is_around(skin_of(world, east, 4, 1), box(Point(16, 4, 4), Point(19, 7, 7)))
}

test "specks with no undersides stay while they could hide a lump of ground that they can't see" {
  var world = World(size, Block.air)
  specks = box(Point(4, 16, 4), Point(5, 16, 5))
  _ = world.set(Point(4, 14, 4), :stone)
  _ = world.fill(specks, :stone)
  expect top_faces(skin_of(world, home, 2, 0, :lookless)) == 0
  expect is_around(
    skin_of(world, above, 2, 4, :lookless),
    box(specks.low, Point(5, 17, 5)),
    :lookless,
  )
}

test "a solid background keeps a speck that touches it, even one that doesn't hide it" {
  var world = World(size, Block.stone)
  _ = world.fill(size.region_of(home), :air)
  _ = world.set(Point(0, 5, 5), each(Block.stone, :glass))
  skin = skin_of(world, home, 4, 1)
  expect skin.size > 0 and skin == skin_of(world, home, 4, 0)
}

fn lone_stone_stays(cell: Point, undersides: Undersides) -> Bool {
  var world = World(size, Block.air)
  _ = world.set(cell, :stone)
  not skin_of(world, home, 4, 1, undersides).is_empty()
}

test "a lone stone on the floor or the ceiling is left out, even if every underside is hidden" {
  expect not lone_stone_stays(Point(5, each(0, 15), 5), :hidden)
}

test "a lone stone only stays in a corner of its chunk" {
  set_time_limit(120s)
  undersides = each(Undersides.all)
  for cell in cells_of(size.region_of(home)) {
    is_corner = [cell.x, cell.y, cell.z].all(at => at is 0 | 15)
    expect is_corner or not lone_stone_stays(cell, undersides)
  }
}

test "specks stay in a region that's thinner than the one that hides a face behind them" {
  stones = [box(Point(14, 4, 4), Point(14, 5, 5)), box(Point(16, 4, 4), Point(16, 5, 5))]
  blocks = Set.of(stones.flat_map(cells_of))
  thick = rules().coarse_skin(
    size.region_of(home),
    cell => if blocks.has(cell) { :stone } else { :air },
    2,
    block => block.rank,
  )
  expect thick.size == 5 and thick.all(rectangle => rectangle.side != :plus_x)

  thin = rules().coarse_skin_without_specks(
    box(Point(16, 0, 0), Point(16, 15, 15)),
    cell => if blocks.has(cell) { :stone } else { :air },
    4,
    block => block.rank,
    4,
  )
  expect is_around(thin, box(Point(16, 4, 4), Point(16, 7, 7)))
}
