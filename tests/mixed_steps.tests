// Plays a game that edits its world and changes each chunk's step and speck limit, and looks at
// what it has drawn.

import random
import skins { ChunkId, ChunkSize, Point, Rectangle, Side, World }
import ./coarse_model { filled_cells, model_skin, rank }
import ./draws { Edit, Editor }
import ./model { Block, block_rules, cells_of }

type Game {
  world: World<Block>,
  editor: Editor<Block>,
  rng: random.Rng,
  steps: Map<ChunkId, Int> = Map(),
  limits: Map<ChunkId, Int> = Map(),
  meshes: Map<ChunkId, List<Rectangle<Block>>> = Map(),
}

// `kinds` are the blocks that it places.
fn Game.new(seed: u32, take kinds: List<Block>) -> Game {
  var rng = random.new(seed)
  size = ChunkSize(rng.between(1, 7), rng.between(2, 5), rng.between(2, 5))
  world = World(size, kinds[rng.below(kinds.size)])
  edits: List<Edit> = [:remove_chunk, :put_noise, :fill, :fill, :set, :set]
  Game { world, editor: Editor { aim: :anywhere, edits, kinds }, rng }
}

fn Game.step_of(self, id: ChunkId) -> Int { @steps.get(id) else 2 }

fn Game.skin(self, id: ChunkId) -> List<Rectangle<Block>> {
  if @limits.get(id) is some(limit) {
    @world.coarse_skin_without_specks(id, block_rules(), @step_of(id), rank, limit)
  } else {
    @world.coarse_skin(id, block_rules(), @step_of(id), rank)
  }
}

// Gives one chunk a speck limit, and rebuilds just that.
fn Game.change_a_limit(edit self) {
  point = @editor.aim.any_target(@world.chunk_size, edit @rng)
  id = @world.chunk_size.chunk_of(point)
  @limits[id] = [0, 1, 2, 4, 7, 1000][@rng.below(6)]
  @meshes[id] = @skin(id)
}

// Makes an edit and rebuilds the chunks that it names, or changes one chunk's step and rebuilds
// that.
fn Game.play(edit self) {
  point = @editor.aim.any_target(@world.chunk_size, edit @rng)
  named: List<ChunkId> = if @rng.chance(0.6) {
    @editor.any_edit(edit @world, point, edit @rng)
  } else {
    id = @world.chunk_size.chunk_of(point)
    @steps[id] = [1, 1, 2, 3, 4, 5, 100][@rng.below(7)]
    [id]
  }

  for stale in named { @meshes[stale] = @skin(stale) }
}

test "rebuilding the named chunks is the same as rebuilding all, at any steps" (seed: u32) {
  set_time_limit(120s)
  has_limits = each(false, true)
  var game = Game(seed, copy Block.all)
  for _ in 0..20 {
    game.play()
    if has_limits { game.change_a_limit() }
    for id, mesh in game.meshes { expect mesh == game.skin(id) }
  }

  for id in game.world.chunk_ids() {
    region = game.world.chunk_size.region_of(id)
    (step, limit) = (game.step_of(id), game.limits.get(id) else 0)
    expect game.meshes[id] == model_skin(region, step, point => game.world.get(point), limit)
  }
}

// The cells that are drawn as solid, since they share a lump with one that is.
fn Game.swollen_cells(self) -> Set<Point> {
  var swollen = Set<Point>()
  for id in @world.chunk_ids() {
    (region, step) = (@world.chunk_size.region_of(id), @step_of(id))
    low = region.low
    lumps = cells_of(region)
      .group_by(cell => ((cell.x - low.x) / step, (cell.y - low.y) / step, (cell.z - low.z) / step))
    for _, cells in lumps {
      if cells.any(cell => @world.get(cell) != :air) { swollen.extend(cells) }
    }
  }

  swollen
}

test "there are no cracks, whatever step each chunk has" (seed: u32) {
  set_time_limit(120s)
  var game = Game(seed, [:air, :air, :stone, :grass])
  for _ in 0..24 { game.play() }

  game.expect_no_cracks(game.swollen_cells())
}

test "there are no cracks, whatever speck limit each chunk has too" (seed: u32) {
  set_time_limit(120s)
  var game = Game(seed, [:air, :air, :stone, :grass])
  for _ in 0..24 {
    game.play()
    game.change_a_limit()
  }

  game.expect_no_cracks(Set.of(game.world.chunk_ids().flat_map(id => {
    (region, limit) = (game.world.chunk_size.region_of(id), game.limits.get(id) else 0)
    filled_cells(region, game.step_of(id), point => game.world.get(point), limit)
  })))
}

// `solid` are the cells of the solid lumps.
fn Game.expect_no_cracks(self, solid: Set<Point>) {
  var covered = Set<(Point, Side)>()
  for _, mesh in @meshes {
    for rectangle in mesh {
      for cell in cells_of(rectangle.cells) { covered.add((cell, rectangle.side)) }
    }
  }

  for cell in solid {
    for side in Side.all {
      next = cell.step(side)
      is_stored = @world.has_chunk(@world.chunk_size.chunk_of(next))
      is_open = not solid.has(next) and (is_stored or @world.background == :air)
      if is_open { expect covered.has((cell, side)) }
    }
  }
}
