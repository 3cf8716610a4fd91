// Follows every chunk of a small world, named or not, through a long run of edits. The chunks are
// large enough for the fast mesher, and most edits are near where they meet.

import random
import skins { ChunkId, ChunkSize, Rectangle, Rules, Side, World }
import ../src/plain/chunk { plain_skin }
import ./draws { Editor }

// 0 is air, and 1 is glass.
fn look(cell: u8, side: Side) -> u8? {
  if cell == 0 { none } else if side == :plus_y { cell } else { cell % 3 }
}

fn hides(neighbor: u8, cell: u8, _side: Side) -> Bool { neighbor > 1 or neighbor == cell }

fn casts_shade(cell: u8) -> Bool { cell > 1 }

fn rules() -> Rules<u8, u8> { Rules { look, hides, casts_shade } }

fn editor_of(kinds: Int) -> Editor<u8> {
  Editor {
    aim: :near_the_origin,
    edits: [
      :remove_chunk,
      :put_ground,
      :put_again,
      :fill,
      :fill,
      :fill,
      :fill,
      :set,
      :set,
      :set,
      :set,
      :set,
    ],
    kinds: List.filled_by(kinds, kind => u8(kind)),
    extra_air: 0.3,
  }
}

fn play(size: ChunkSize, kinds: Int, edits: Int, seed: u32) {
  var world = World(size, u8(seed % 3)), rng = random.new(seed)
  var kept = Map<ChunkId, List<Rectangle<u8>>>()
  editor = editor_of(kinds)
  for _ in 0..edits {
    point = editor.aim.any_target(size, edit rng)
    for id in editor.any_edit(edit world, point, edit rng) {
      kept[id] = world.skin(id, rules())
      expect kept[id] == plain_skin(world, id, rules())
    }

    for id, skin in kept { expect skin == world.skin(id, rules()) }
  }

  // A world that's loaded with the same cells has none of this one's history.
  var fresh = World(size, world.background)
  for id in world.chunk_ids() {
    _ = fresh.put_chunk(id, size.region_of(id).map(cell => world.get(cell)))
    expect kept.has(id)
  }

  for id, skin in kept { expect skin == fresh.skin(id, rules()) }
}

// With 200 kinds, chunks lose their palettes along the way.
test "no full-sized chunk goes stale in a long run of edits" {
  set_time_limit(120s)
  play(ChunkSize(32, 32, 32), each(4, 200), 150, 3)
}

test "no chunk of any width goes stale" (seed: u32, has_many_kinds: Bool) {
  set_time_limit(120s)
  size = ChunkSize([8, 16, 31, 32, 33, 64, 65][seed % 7], 3, 3)
  play(size, if has_many_kinds { 200 } else { 5 }, 40, seed)
}
