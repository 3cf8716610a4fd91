import skins { ChunkId, ChunkSize, Point, Region, Rules, Side, World }
import ./model { Block, block_rules }

const home = ChunkId(0, 0, 0)
const east = ChunkId(1, 0, 0)

fn solid(block: Block) -> List<Block> { List.filled(64, block) }

fn empty_world(background: Block = :air) -> World<Block> { World(ChunkSize(4, 4, 4), background) }

test "a new neighbor buries a wall, and removing it exposes the wall again" {
  var world = empty_world()
  expect world.put_chunk(home, solid(:stone)) == [home]
  expect world.skin(home, block_rules()).size == 6

  expect world.put_chunk(east, solid(:stone)) == [home, east]
  expect world.skin(home, block_rules()).size == 5

  expect world.remove_chunk(east) == [home, east]
  expect world.skin(home, block_rules()).size == 6 and world.skin(east, block_rules()) == []
  expect world.remove_chunk(east) == [] and world.chunk_ids() == [home]
}

test "a chunk only makes a neighbor stale if their border changes" {
  var world = empty_world(), cells = solid(:air)
  _ = world.put_chunk(home, solid(:stone))
  expect world.put_chunk(east, cells) == [east]
  expect world.put_chunk(east, cells) == []

  cells[1] = :dirt
  expect world.put_chunk(east, cells) == [east]
  expect world.get(Point(5, 0, 0)) == :dirt and world.cells_of(east) == cells

  cells[0] = :dirt
  expect world.put_chunk(east, cells) == [home, east]
}

test "a solid background hides the walls at the end of the world" {
  var world = empty_world(:stone)
  _ = world.put_chunk(home, solid(:dirt))
  expect world.skin(home, block_rules()) == [] and world.get(Point(-1, 0, 0)) == :stone
}

test "a chunk with the wrong number of cells is refused" {
  var world = empty_world()
  expect world.put_chunk(home, [:stone]) fails :wrong_cell_count(64, 1)
  expect not world.has_chunk(home)
}

test "chunks work as far out as the limit, and are refused beyond it" {
  var world = empty_world()
  last = ChunkId(1 << 46, -(1 << 46), 0)
  expect world.put_chunk(last, solid(:stone)) == [last]
  expect world.skin(last, block_rules()).size == 6

  far = each((1 << 46) + 1, Int.max_value(), Int.min_value())
  beyond = ChunkId(0, far, 0)
  expect world.put_chunk(beyond, solid(:stone)) fails :too_far(_)
  expect world.remove_chunk(beyond) == [] and world.skin(beyond, block_rules()) == []
  expect world.get(Point(far, far, far)) == :air
}

// Eight chunks of stone that meet at the origin.
fn quarry() -> World<Block> {
  var world = empty_world()
  expect world.fill(Region.between(Point(-4, -4, -4), Point(3, 3, 3)), :stone).size == 8
  world
}

test "an edit names its own chunk, and the neighbors across a wall, an edge or a corner" {
  var world = quarry()
  expect world.set(Point(1, 1, 1), :air) == [home]
  expect world.set(Point(0, 1, 1), :air) == [ChunkId(-1, 0, 0), home]
  expect world.set(Point(0, 0, 1), :air).size == 4
  expect world.set(Point(0, 0, 0), :air).size == 8
  expect world.set(Point(3, 3, 3), :air) == [home]  // Nothing is stored beyond this corner.
}

test "a block's shadow falls in the chunk that's diagonally below it" {
  var world = empty_world()
  below = ChunkId(-1, -1, -1)
  _ = world.put_chunk(below, solid(:stone))
  before = world.skin(below, block_rules())
  expect world.set(Point(0, 0, 0), :stone) == [below, home]
  expect world.skin(below, block_rules()) != before
}

test "an edit that changes no cell names no chunk, and adds none" {
  var world = quarry()
  expect world.set(Point(0, 0, 0), :stone) == []
  expect world.set(Point(4, 0, 0), :air) == []
  expect world.fill(Region { low: Point(1, 1, 1), high: Point(0, 9, 9) }, :dirt) == []
  expect world.chunk_ids().size == 8
}

test "clearing a vast region only visits what's stored" {
  var world = quarry()
  far = 1 << 47
  expect world.fill(Region.between(Point(-far, 1, -far), Point(far, far, far)), :air).size == 4
  expect world.get(Point(2, 1, 2)) == :air and world.get(Point(2, 0, 2)) == :stone
}

test "an edit that reaches too far changes nothing" {
  var world = quarry()
  far = Point(0, 0, each(Int.max_value(), Int.min_value()))
  expect world.set(far, :dirt) fails :too_far(_)
  expect world.fill(Region.between(Point(0, 0, 0), far), :dirt) fails :too_far(_)
  expect world.get(Point(0, 0, 0)) == :stone and world.chunk_ids().size == 8
}

fn density(value: F32, _side: Side) -> F32? {
  if is_dense(value) { value } else { none }
}

fn is_dense(value: F32) -> Bool { not (value < 0.5) }

fn density_hides(neighbor: F32, _value: F32, _side: Side) -> Bool { is_dense(neighbor) }

test "cells that aren't equal to themselves don't merge, but are each covered once" {
  var scan = World(ChunkSize(4, 4, 4), F32(0))
  rules = Rules { look: density, hides: density_hides, casts_shade: is_dense }
  expect scan.fill(Region.between(Point(0, 0, 0), Point(1, 1, 1)), F32(0) / F32(0)) == [home]
  skin = scan.skin(home, rules)
  expect skin.size == 24 and skin.all(rectangle => rectangle.cells.low == rectangle.cells.high)
}

test "filling with a background of NaN adds chunks, but one of none doesn't" {
  region = Region.between(Point(0, 0, 0), Point(7, 0, 0))
  var floats = World(ChunkSize(4, 4, 4), 0.0 / 0.0)
  var optionals = World<F64?>(ChunkSize(4, 4, 4), none)
  expect floats.fill(region, floats.background) == [home, east]
  expect optionals.fill(region, none) == [] and optionals.chunk_ids() == []
}

test "a chunk can be as long as an edge allows, at the farthest position" {
  set_time_limit(120s)
  size = ChunkSize(65_534, 1, 1)
  id = ChunkId(each(1 << 46, -(1 << 46)), 0, 0)
  var world = World(size, Block.air)
  expect world.fill(size.region_of(id), :stone) == [id]
  skin = world.skin(id, block_rules())
  expect skin.size == 6 and Set.of(skin.flat_map(rectangle => rectangle.corners().list())).size == 8
}

fn no_number(value: F32, _side: Side) -> F32? {
  if is_dense(value) { F32(0) / F32(0) } else { none }
}

test "equal cells don't merge if their look isn't equal to itself" {
  var scan = World(ChunkSize(4, 4, 4), F32(0))
  _ = scan.fill(Region.between(Point(0, 0, 0), Point(1, 1, 1)), 1.0)
  expect scan.skin(home, Rules {
    look: no_number,
    hides: density_hides,
    casts_shade: is_dense,
  }).size == 24
}

test "a chunk keeps its very cells, even those that are equal to others" {
  var scan = World(ChunkSize(4, 4, 4), 0.0), cells = List.filled(64, 0.0)
  cells[1] = -0.0
  _ = scan.put_chunk(home, cells)
  expect scan.get(Point(1, 0, 0)).bits() == 1 << 63
}

test "set stores its very cell, even over one that's equal to it" {
  var scan = World(ChunkSize(4, 4, 4), 1.0)
  _ = scan.put_chunk(home, List.filled(64, 0.0))
  expect scan.set(Point(1, 0, 0), -0.0) == []
  expect scan.get(Point(1, 0, 0)).bits() == 1 << 63
}

fn name_look(name: Text, _side: Side) -> Text? {
  if name == "void" { panic("the void has no look") }
  if name == "air" { none } else { name.lower_ascii() }
}

fn name_hides(neighbor: Text, name: Text, _side: Side) -> Bool {
  if name == "air" { panic("air has no faces to hide") }
  is_block(neighbor)
}

fn is_block(name: Text) -> Bool { name != "air" and name != "void" }

test "the rules aren't asked for the background's look, or what hides a cell that has no look" {
  var world = World<Text>(ChunkSize(4, 4, 4), "void"), cells = List<Text>.filled(64, "air")
  (cells[0], cells[1]) = ("red", "RED")
  if each(true, false) {
    _ = world.put_chunk(home, cells)
  } else {
    _ = world.fill(world.chunk_size.region_of(home), "air")
    for x in 0..2 { _ = world.set(Point(x, 0, 0), cells[x]) }
  }

  skin = world.skin(home, Rules<Text, Text> {
    look: name_look,
    hides: name_hides,
    casts_shade: is_block,
  })

  expect skin.size == 6 and skin.all(rectangle => rectangle.look == "red")
}
