// Checks which cells a skin asks the rules about, with rules that panic at any others.

import skins { ChunkId, ChunkSize, Point, Rectangle, Region, Rules, Side, World }

// Kind 0 is air, and the others are solid.
fn color(kind: Int, _side: Side, colors: List<Int>) -> Int? {
  if kind == 0 { none } else { colors[kind] }
}

fn buries(neighbor: Int, kind: Int, _side: Side, solids: List<Bool>) -> Bool {
  if kind == 0 { panic("air has no faces to hide") }
  solids[kind] and solids[neighbor]
}

fn is_solid(kind: Int, solids: List<Bool>) -> Bool { solids[kind] }

// The rules whose tables have no entry for kind 2.
type Lacking = no_rule | only_look | every_rule

fn rules_with(lacking: Lacking) -> Rules<Int, Int> {
  colors: List<Int> = if lacking == :no_rule { [0, 7, 8] } else { [0, 7] }
  solids: List<Bool> = if lacking == :every_rule { [false, true] } else { [false, true, true] }
  Rules {
    look: color(_, _, colors),
    hides: buries(_, _, _, solids),
    casts_shade: is_solid(_, solids),
  }
}

const size = ChunkSize(16, 16, 16)
const home = ChunkId(0, 0, 0)
const east = ChunkId(1, 0, 0)

fn full_of(kind: Int) -> List<Int> { size.region_of(home).map(_ => kind) }

fn home_skin(world: World<Int>, lacking: Lacking) -> List<Rectangle<Int>> {
  world.skin(home, rules_with(lacking))
}

test "the rules aren't asked about a block that set has replaced" {
  var world = World(size, 0)
  _ = world.set(Point(1, 1, 1), 2)
  _ = world.set(Point(1, 1, 1), 1)
  expect home_skin(world, :every_rule).size == 6
}

test "the rules aren't asked about a kind that two fills have covered" {
  var world = World(size, 0)
  _ = world.fill(size.region_of(home), 2)
  _ = world.fill(Region.between(Point(0, 0, 0), Point(15, 7, 15)), 1)
  _ = world.fill(Region.between(Point(0, 8, 0), Point(15, 15, 15)), 0)
  expect home_skin(world, :every_rule).size == 6
}

test "the rules aren't asked about a neighbor that was removed or replaced" {
  is_removed = each(true, false)
  var world = World(size, 0)
  _ = world.put_chunk(home, full_of(1))
  _ = world.put_chunk(east, full_of(2))
  _ = if is_removed { world.remove_chunk(east) } else { world.put_chunk(east, full_of(1)) }
  expect home_skin(world, :every_rule).size == if is_removed { 6 } else { 5 }
}

test "look isn't asked about a kind that's only left in the border" {
  var world = World(size, 0)
  _ = world.set(Point(15, 1, 1), 2)
  _ = world.set(Point(16, 1, 1), 2)
  _ = world.set(Point(15, 1, 1), 1)
  expect home_skin(world, :only_look).size == 5
}

test "a kind is still drawn while one of its blocks is left" {
  var world = World(size, 0)
  _ = world.set(Point(1, 1, 1), 2)
  _ = world.set(Point(5, 5, 5), 2)
  _ = world.set(Point(1, 1, 1), 1)
  skin = home_skin(world, :no_rule)
  expect skin.size == 12 and skin.count(rectangle => rectangle.look == 8) == 6
}

test "look isn't asked about a cell that's set in the border" {
  var world = World(size, 0)
  _ = world.set(Point(15, 1, 1), 1)
  _ = world.set(Point(16, 1, 1), 2)
  expect home_skin(world, :only_look).size == 5
}

test "look isn't asked about the cells of a neighboring chunk" {
  var world = World(size, 0)
  _ = world.put_chunk(home, full_of(1))
  _ = world.put_chunk(east, full_of(2))
  expect home_skin(world, :only_look).size == 5
}

// The plain mesher skins a region as small as the second.
test "hides isn't asked about a face with no look, in a program that has no world" {
  region = Region.between(Point(0, 0, 0), each(Point(15, 15, 15), Point(2, 2, 2)))
  expect rules_with(:no_rule).skin(region, point => Int(point == Point(1, 1, 1))).size == 6
}
