// Follows every chunk of a small world, named or not, through a long run of edits. The chunks are
// large enough for the fast mesher, and most edits are near where they meet.

import random
import skins { ChunkId, ChunkSize, Point, Rectangle, Region, Rules, Side, World }
import ../src/world { plain_skin }

// 0 is air, and 1 is glass.
fn look(cell: u8, side: Side) -> u8? {
  if cell == 0 { none } else if side == :plus_y { cell } else { cell % 3 }
}

fn hides(neighbor: u8, cell: u8, _side: Side) -> Bool { neighbor > 1 or neighbor == cell }

fn casts_shade(cell: u8) -> Bool { cell > 1 }

fn rules() -> Rules<u8, u8> { Rules { look, hides, casts_shade } }

// A coordinate in one of the two chunks that meet at 0.
fn any_coordinate(edge: Int, edit rng: random.Rng) -> Int {
  if rng.chance(0.7) { rng.between(-2, 1) } else { rng.between(-edge, edge - 1) }
}

fn any_point(size: ChunkSize, edit rng: random.Rng) -> Point {
  x = any_coordinate(size.x, edit rng)
  y = any_coordinate(size.y, edit rng)
  Point(x, y, any_coordinate(size.z, edit rng))
}

// Makes one edit, and returns the chunks that it names.
fn any_edit(edit world: World<u8>, kinds: Int, edit rng: random.Rng) -> List<ChunkId> {
  size = world.chunk_size
  point = any_point(size, edit rng)
  (id, kind) = (size.chunk_of(point), u8(if rng.chance(0.3) { 0 } else { rng.below(kinds) }))
  match rng.below(12) {
    0 => world.remove_chunk(id)
    1 => world.put_chunk(id, size.region_of(id)
      .map(cell => if cell.y < point.y { kind } else { 0 }))
    2 => {
      // The same cells again, but for a few. Those may be nowhere near a neighbor.
      var cells = size.region_of(id).map(cell => world.get(cell))
      for _ in 0..[0, 1, 60][rng.below(3)] { cells[rng.below(cells.size)] = u8(rng.below(kinds)) }
      world.put_chunk(id, cells)
    }
    3..=6 => world.fill(Region.between(point, any_point(size, edit rng)), kind)
    else => world.set(point, kind)
  }
}

fn play(size: ChunkSize, kinds: Int, edits: Int, seed: u32) {
  var world = World(size, u8(seed % 3)), rng = random.new(seed)
  var kept = Map<ChunkId, List<Rectangle<u8>>>()
  for _ in 0..edits {
    for id in any_edit(edit world, kinds, edit rng) {
      kept[id] = world.skin(id, rules())
      expect kept[id] == plain_skin(world, id, rules())
    }

    for id, skin in kept { expect skin == world.skin(id, rules()) }
  }

  // A world that's loaded with the same cells has none of this one's history.
  var fresh = World(size, world.background)
  for id in world.chunk_ids() {
    _ = fresh.put_chunk(id, size.region_of(id).map(cell => world.get(cell)))
    expect kept.has(id)
  }

  for id, skin in kept { expect skin == fresh.skin(id, rules()) }
}

// With 200 kinds, chunks lose their palettes along the way.
test "no full-sized chunk goes stale in a long run of edits" {
  set_time_limit(120s)
  play(ChunkSize(32, 32, 32), each(4, 200), 150, 3)
}

test "no chunk of any width goes stale" (seed: u32, has_many_kinds: Bool) {
  set_time_limit(120s)
  size = ChunkSize([8, 16, 31, 32, 33, 64, 65][seed % 7], 3, 3)
  play(size, if has_many_kinds { 200 } else { 5 }, 40, seed)
}
