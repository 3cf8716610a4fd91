// Plays the part of a program that stores its own cells, and has no World.

import random
import skins { ChunkId, ChunkSize, Point, Rectangle, Region }
import ./draws { any_point }
import ./model { Block, block_rules, cells_of, expect_skin }

test "a region of one cell has that cell's faces" (blocks: [Block; 27]) {
  middle = Region.between(Point(1, 1, 1), Point(1, 1, 1))
  skin = block_rules().skin(middle, cell => blocks[cell.x + 3 * cell.y + 9 * cell.z])
  expect_skin(skin, middle, cell => blocks[cell.x + 3 * cell.y + 9 * cell.z])
}

test "a box of any shape takes six rectangles" {
  box = Region.between(Point(0, 0, 0), Point(each(0, 1, 31, 62, 63), each(0, 1), each(0, 2)))
  skin = block_rules().skin(box, cell => if box.has(cell) { :stone } else { :air })
  expect skin.size == 6
}

fn skin_of(blocks: Map<Point, Block>, region: Region) -> List<Rectangle<Block>> {
  block_rules().skin(region, cell => blocks.get(cell) else :air)
}

test "rebuilding the chunks near an edit is the same as rebuilding all" (seed: u32) {
  set_time_limit(120s)
  size = [ChunkSize(1, 1, 1), ChunkSize(3, 2, 1), ChunkSize(4, 4, 4), ChunkSize(33, 2, 2)][seed % 4]
  ids = cells_of(Region.between(Point(-2, -1, -1), Point(0, 0, 0)))
    .map(at => ChunkId(at.x, at.y, at.z))
  var rng = random.new(seed), blocks = Map<Point, Block>()
  var kept = Map.of(ids, id => (id, List<Rectangle<Block>>()))
  reach = Region.between(Point(-3, -3, -3), Point(2, 2, 2))
  for _ in 0..8 {
    corner = any_point(reach, edit rng)
    edited =
      Region.between(corner, if rng.chance(0.5) { corner } else { any_point(reach, edit rng) })
    block = Block.all[rng.below(Block.all.size)]
    for cell in cells_of(edited) { blocks[cell] = block }

    for id in size.chunks_near(edited) {
      if kept.has(id) { kept[id] = skin_of(blocks, size.region_of(id)) }
    }

    for id, skin in kept { expect skin == skin_of(blocks, size.region_of(id)) }
  }

  for id, skin in kept {
    expect_skin(skin, size.region_of(id), cell => blocks.get(cell) else :air)
  }
}
