#!/bin/sh
# Proves separate programs whose cells and looks hold maps or sets, and that have a claim of their
# own about each edit and each skin. They have to prove the package's claims again for those types,
# without our saved proofs.
set -eu
. test/support/new_app.sh

# Takes the definitions of Block, `named` and `is_solid`.
prove_for() {
  cat > src/main.stet <<END
import blocks/skins { ChunkId, ChunkSize, Point, Region, Rules, Side, World }

$1

const home = ChunkId(0, 0, 0)

fn look(block: Block, _side: Side) -> Block? {
  if is_solid(block) { block } else { none }
}

fn hides(neighbor: Block, block: Block, _side: Side) -> Bool {
  is_solid(neighbor) or neighbor == block
}

fn rules() -> Rules<Block, Block> { Rules { look, hides, casts_shade: is_solid } }

fn rank(block: Block) -> Int { Int(is_solid(block)) }

fn load(edit world: World<Block>, id: ChunkId, block: Block) {
  claim if succeeds { world.has_chunk(id) }

  _ = world.put_chunk(id, world.chunk_size.region_of(id).map(_ => block))
}

fn unload(edit world: World<Block>, id: ChunkId) {
  claim not world.has_chunk(id)

  _ = world.remove_chunk(id)
}

fn place(edit world: World<Block>, point: Point, block: Block) {
  claim if succeeds { world.get(point) == block }

  _ = world.set(point, block)
}

fn flood(edit world: World<Block>, region: Region, block: Block) {
  claim every point: Point {
    if succeeds and region.has(point) { world.get(point) == block }
  }

  _ = world.fill(region, block)
}

fn count(world: World<Block>, id: ChunkId) -> Int {
  claim world.has_chunk(id) or result == 0

  world.skin(id, rules()).size
}

fn coarse_count(world: World<Block>, id: ChunkId, step: Int) -> Int {
  claim succeeds == (step >= 1)
  claim if succeeds { world.has_chunk(id) or result == 0 }

  world.coarse_skin(id, rules(), step, rank).size
}

fn sparse_count(world: World<Block>, id: ChunkId, step: Int, limit: Int) -> Int {
  claim succeeds == (step >= 1 and limit >= 0)
  claim if succeeds { world.has_chunk(id) or result == 0 }

  world.coarse_skin_without_specks(id, rules(), step, rank, limit).size
}

fn own_count(world: World<Block>, region: Region) -> Int {
  claim if region.is_empty() { result == 0 }

  rules().skin(region, point => world.get(point)).size
}

fn own_coarse_count(world: World<Block>, region: Region, step: Int) -> Int {
  claim succeeds == (step >= 1)
  claim if succeeds and region.is_empty() { result == 0 }

  rules().coarse_skin(region, point => world.get(point), step, rank).size
}

fn own_sparse_count(world: World<Block>, region: Region, step: Int, limit: Int) -> Int {
  claim succeeds == (step >= 1 and limit >= 0)

  rules().coarse_skin_without_specks(region, point => world.get(point), step, rank, limit).size
}

fn main() {
  var world = World(ChunkSize(4, 4, 4), named("air"))
  region = world.chunk_size.region_of(home)
  load(edit world, home, named("air"))
  place(edit world, Point(1, 1, 1), named("stone"))
  flood(edit world, Region.between(Point(2, 1, 1), Point(3, 1, 1)), named("stone"))
  Console.print("{count(world, home)} {own_count(world, region)}")
  Console.print("{coarse_count(world, home, 2)} {own_coarse_count(world, region, 2)}")
  Console.print("{sparse_count(world, home, 2, 1)} {own_sparse_count(world, region, 2, 1)}")
  unload(edit world, home)
}
END

  stet prove
}

for state in 'Map<Text, Text>' 'Set<Text>'; do
  prove_for "
data Block { name: Text, state: $state }
fn named(take name: Text) -> Block { Block { name, state: $state() } }
fn is_solid(block: Block) -> Bool { block.name != \"air\" and not block.state.has(\"open\") }"
done

prove_for '
type Block = air | placed(Text, Frozen<Map<Text, Set<Int>>>)
fn named(take name: Text) -> Block {
  if name == "air" { :air } else { :placed(name, Frozen.of(Map<Text, Set<Int>>())) }
}
fn is_solid(block: Block) -> Bool { block is :placed(_, state) and not state.has("open") }'
