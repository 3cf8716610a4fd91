// Coarse skins of floats, which the proofs leave out.

import skins { ChunkId, ChunkSize, Point, Region, Rules, Side, World }

const home = ChunkId(0, 0, 0)

// A negative cell is empty. Any other, even NaN, is solid and is its own look.
fn is_solid(cell: F64) -> Bool { not (cell < 0.0) }

fn look(cell: F64, _side: Side) -> F64? {
  if is_solid(cell) { cell } else { none }
}

fn hides(neighbor: F64, _cell: F64, _side: Side) -> Bool { is_solid(neighbor) }

fn rules() -> Rules<F64, F64> { Rules { look, hides, casts_shade: is_solid } }

fn rank(cell: F64) -> Int { Int(is_solid(cell)) }

// The first size goes to the plain mesher, and the second to the fast one.
test "a lump whose look is NaN merges with nothing, but is still covered" {
  lumps = each(2, 4)
  var world = World(ChunkSize(2 * lumps, 2 * lumps, 2 * lumps), -1.0)
  _ = world.fill(world.chunk_size.region_of(home), 0.0 / 0.0)
  skin = world.coarse_skin(home, rules(), 2, rank)
  expect skin.size == 6 * lumps * lumps
  expect skin.all(face => face.look.is_nan() and face.width() == 2 and face.height() == 2)
}

test "a lump is filled with its very top cell, and not with one that's equal to it" {
  var world = World(ChunkSize(4, 4, 4), -1.0)
  _ = world.fill(Region.between(Point(0, 0, 0), Point(3, 2, 3)), 0.0)
  _ = world.set(Point(0, 2, 0), -0.0)
  skin = world.coarse_skin(home, rules(), 4, rank)
  expect skin.size == 6 and skin.all(face => face.look.bits() == (-0.0).bits())
}

test "a NaN speck is left out like any other" {
  var world = World(ChunkSize(4, 4, 4), -1.0)
  _ = world.set(Point(0, 1, 1), 0.0 / 0.0)
  expect world.coarse_skin_without_specks(home, rules(), 2, rank, 0).size == 6
  expect world.coarse_skin_without_specks(home, rules(), 2, rank, 1).size == 0
}
