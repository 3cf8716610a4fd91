// Times the package on several kinds of world, each of 256 x 256 x 256 cells.

import random
import skins { ChunkSize, Point, Region, Rules, Side, World }

type Block = air | stone | dirt

fn look(block: Block, _side: Side) -> Block? {
  if block == :air { none } else { block }
}

fn is_solid(block: Block) -> Bool { block != :air }

fn hides(neighbor: Block, _block: Block, _side: Side) -> Bool { is_solid(neighbor) }

const everything = Region.between(Point(0, 0, 0), Point(255, 255, 255))

// The hills repeat upward, so that every chunk has a surface.
fn hills(cell: Point) -> Block {
  ground = 16.0 + 5.0 * (F64(cell.x) / 9.0).sin() + 4.0 * (F64(cell.z) / 13.0).sin()
  depth = ground - F64(cell.y % 32)
  if depth < 0.0 { :air } else if depth < 3.0 { :dirt } else { :stone }
}

// This is the worst case, since nothing is hidden and nothing merges.
fn checkers(cell: Point) -> Block {
  if (cell.x + cell.y + cell.z) % 2 == 0 { :stone } else { :air }
}

fn world_of(edge: skins.Edge, block_at: fn(Point) -> Block) -> World<Block> {
  size = ChunkSize(edge, edge, edge)
  var world = World(size, Block.air)
  for id in size.chunks_in(everything) { _ = world.put_chunk(id, size.region_of(id).map(block_at)) }
  world
}

fn time_skins(name: Str, world: World<Block>) {
  rules = Rules { look, hides, casts_shade: is_solid }
  ids = world.chunk_ids()
  start = Clock.monotonic()
  count = ids.sum(id => world.skin(id, rules).size)
  time = Clock.monotonic() - start
  Console.print("{name}: {time / ids.size} and {count / ids.size} rectangles a chunk")
}

fn time_steps(name: Str, world: World<Block>) {
  rules = Rules { look, hides, casts_shade: is_solid }
  ids = world.chunk_ids()
  for step in [2, 3, 8, 1_000_000] {
    var count = 0
    start = Clock.monotonic()
    for id in ids {
      count += world.coarse_skin(id, rules, step, block => Int(is_solid(block))).size
    }

    time = Clock.monotonic() - start
    Console.print("{name} at step {step}: {time / ids.size} and {count / ids.size} rectangles")
  }
}

fn time_edits(edit world: World<Block>) {
  var rng = random.new(1), named = 0
  start = Clock.monotonic()
  for _ in 0..1_000_000 {
    named += world.set(Point(rng.below(256), rng.below(256), rng.below(256)), :dirt).size
  }

  Console.print("a million edits: {Clock.monotonic() - start}, naming {named} chunks")
}

fn main() {
  var hilly = world_of(32, hills)
  time_skins("air", world_of(32, _ => :air))
  time_skins("hills", hilly)
  time_skins("checkers", world_of(32, checkers))
  time_skins("hills in one chunk", world_of(256, hills))
  time_steps("hills", hilly)
  time_steps("checkers", world_of(32, checkers))
  time_steps("hills in one chunk", world_of(256, hills))
  time_edits(edit hilly)
}
