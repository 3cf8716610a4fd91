// Times a block game that loads a world of 512 x 256 x 512 cells, skins it at several steps, and
// then digs and builds in it.

import random
import skins { ChunkId, ChunkSize, Point, Rectangle, Region, Rules, Side, World }
import ./checksum { checksum }
import ./terrain { Block, Terrain, world_height, world_width }

type Texture = turf | turf_edge | soil | rock | vein | ripples

table texture(block: Block, side: Side) -> Texture? {
  :air   | _        => none
  :water | _        => :ripples
  :grass | :plus_y  => :turf
  :grass | :minus_y => :soil
  :grass | _        => :turf_edge
  :dirt  | _        => :soil
  :stone | _        => :rock
  :ore   | _        => :vein
}

fn is_opaque(block: Block) -> Bool { block is not (:air | :water) }

fn hides(neighbor: Block, block: Block, _side: Side) -> Bool {
  is_opaque(neighbor) or neighbor == block
}

table rank(block: Block) -> Int {
  :air   => 0
  :water => 1
  else   => 2
}

const size = ChunkSize(32, 32, 32)

type Game {
  world: World<Block> = World(size, Block.air),
  rules: Rules<Block, Texture> = Rules { look: texture, hides, casts_shade: is_opaque },
  meshes: Map<ChunkId, List<Rectangle<Texture>>> = Map(),
  tally: Tally = Tally {},
}

type Tally { editing: Duration = 0s, skinning: Duration = 0s, skins: Int = 0, rectangles: Int = 0 }

// Rebuilds the chunks that were named by an edit, which began at `start`.
fn Game.rebuild(edit self, start: MonotonicTime, stale: [ChunkId]) {
  edited = Clock.monotonic()
  for id in stale {
    mesh = @world.skin(id, @rules)
    @tally.rectangles += mesh.size
    @meshes[id] = mesh
  }

  @tally.editing += edited - start
  @tally.skinning += Clock.monotonic() - edited
  @tally.skins += stale.size
}

fn Game.report(edit self, name: Str) {
  Tally { editing, skinning, skins: count, rectangles } = replace(edit @tally, Tally {})
  Console.print("{name}: {editing}, and {skinning} for {count} skins of {rectangles} rectangles")
}

fn Game.load(edit self, land: Terrain) {
  all = Region.between(Point(0, 0, 0), Point(world_width - 1, world_height - 1, world_width - 1))
  for id in size.chunks_in(all).sorted_by(squared_distance_from_middle) {
    cells = size.region_of(id).map(cell => land.block_at(cell))
    start = Clock.monotonic()
    stale = @world.put_chunk(id, cells)
    @rebuild(start, stale)
  }
}

fn squared_distance_from_middle(id: ChunkId) -> Int {
  Point { x, y, z } = size.region_of(id).low
  (x - world_width / 2).pow(2) + (y - world_height / 2).pow(2) + (z - world_width / 2).pow(2)
}

// Skins every chunk at one step, and keeps none of the rectangles.
fn Game.survey(self, step: Int) {
  var time: Duration = 0s, count = 0, sum: u64 = 0
  for id in @world.chunk_ids() {
    start = Clock.monotonic()
    mesh = @world.coarse_skin(id, @rules, step, rank)
    time += Clock.monotonic() - start
    count += mesh.size
    sum = checksum(sum, mesh, look => Int(look))
  }

  Console.print("step {step}: {time} for {count} rectangles, with checksum {sum.hex(16)}")
}

// The highest opaque block of some column.
fn Game.any_surface(self, edit rng: random.Rng) -> Point {
  var cell = Point(rng.below(world_width), world_height - 1, rng.below(world_width))
  while cell.y > 0 and not is_opaque(@world.get(cell)) { cell.y -= 1 }
  cell
}

fn main() {
  var game = Game {}, rng = random.new(1)
  game.load(Terrain())
  game.report("2,048 chunks")
  for step in [1, 2, 4, 8] { game.survey(step) }

  for turn in 0..10_000 {
    top = game.any_surface(edit rng)
    (cell, block) = if turn % 2 == 0 { (top, Block.air) } else { (top.step(:plus_y), Block.stone) }
    start = Clock.monotonic()
    stale = game.world.set(cell, block)
    game.rebuild(start, stale)
  }

  game.report("10,000 blocks")

  for turn in 0..200 {
    Point { x, y, z } = game.any_surface(edit rng)
    box = Region.between(Point(x - 4, y - 4, z - 4), Point(x + 3, y + 3, z + 3))
    start = Clock.monotonic()
    stale = game.world.fill(box, if turn % 2 == 0 { :air } else { :stone })
    game.rebuild(start, stale)
  }

  game.report("200 boxes")

  var kept = 0, sum: u64 = 0
  for _, mesh in game.meshes {
    kept += mesh.size
    sum = checksum(sum, mesh, look => Int(look))
  }

  Console.print("{kept} rectangles are kept, with checksum {sum.hex(16)}")
}
