// Chunks of any shape and pattern, whose cost test/growth.sh measures at two scales.

import random
import skins { ChunkId, ChunkSize, Point, World }
import ./coarse_model { rank }
import ./model { Block, block_rules }

const home = ChunkId(0, 0, 0)

// Blocks that repeat, so that a larger chunk has more of the same. The cells on the far walls have
// their own part of the tile, which can make a line along an edge.
type Pattern { periods: Point, tile: List<Block> }

fn Pattern.new(edit rng: random.Rng) -> Pattern {
  periods = Point(rng.between(1, 3), rng.between(1, 3), rng.between(1, 3))
  share = [0.2, 0.5, 0.8][rng.below(3)]
  tile = List.filled_by(4 * 4 * 4, _ => if rng.chance(share) { Block.stone } else { :air })
  Pattern { periods, tile }
}

fn Pattern.at(self, cell: Point, size: ChunkSize) -> Block {
  x = if cell.x == size.x - 1 { 3 } else { cell.x % @periods.x }
  y = if cell.y == size.y - 1 { 3 } else { cell.y % @periods.y }
  z = if cell.z == size.z - 1 { 3 } else { cell.z % @periods.z }
  @tile[x + 4 * y + 16 * z]
}

// Fills and skins a chunk that's long on one or two axes. It has `scale` squared times as many
// cells as at a scale of 1.
pub fn skin_a_chunk(seed: Size, scale: Int) -> Int {
  var rng = random.new(seed)
  (thin, other) = (rng.between(1, 5), rng.between(1, 5))
  var edges = if rng.chance(0.5) {
    [thin, other, 120 * scale * scale]
  } else {
    [thin, 24 * scale, 24 * scale]
  }

  rng.shuffle(edit edges)
  (size, pattern) = (ChunkSize(edges[0], edges[1], edges[2]), Pattern(edit rng))
  var world = World(size, Block.air)
  _ = world.put_chunk(home, size.region_of(home).map(cell => pattern.at(cell, size)))

  step = [1, 2, 2, 3, 4, 12, 12 * scale, Int.max_value()][rng.below(8)]
  limit = [0, 2, 7, Int.max_value(), Int.max_value()][rng.below(5)]
  world.coarse_skin_without_specks(home, block_rules(), step, rank, limit).size
}
