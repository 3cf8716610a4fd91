// What the worked examples share: README.md's blocks, rules and ranks, with two more solid blocks.

import skins { ChunkId, ChunkSize, Point, Rectangle, Region, Rules, Side, World }
import ./model { cells_of }

pub table Block | rank: Int {
  air           | 0
  glass         | 1
  stone         | 2
  grass         | 2
  gold          | 3
}

// What the rules do with the undersides of blocks. README.md's draw them.
pub type Undersides = drawn | lookless | hidden

fn is_solid(block: Block) -> Bool { block is :stone | :grass | :gold }

fn look(block: Block, side: Side, undersides: Undersides) -> Block? {
  if block == :air or (undersides == :lookless and side == :minus_y) { none } else { block }
}

fn hides(neighbor: Block, block: Block, side: Side, undersides: Undersides) -> Bool {
  is_solid(neighbor) or neighbor == block or (undersides == :hidden and side == :minus_y)
}

pub fn rules(undersides: Undersides = :drawn) -> Rules<Block, Block> {
  Rules { look: look(_, _, undersides), hides: hides(_, _, _, undersides), casts_shade: is_solid }
}

pub const size = ChunkSize(16, 16, 16)
pub const home = ChunkId(0, 0, 0)
pub const east = ChunkId(1, 0, 0)
pub const origin = Point(0, 0, 0)

pub fn empty_world() -> World<Block> { World(size, Block.air) }

pub fn box(low: Point, high: Point) -> Region { Region { low, high } }

pub fn skin_at(
  world: World<Block>,
  step: Int,
  id: ChunkId = home,
  undersides: Undersides = :drawn,
) -> List<Rectangle<Block>> {
  world.coarse_skin(id, rules(undersides), step, block => block.rank)
}

pub fn without_specks(
  world: World<Block>,
  limit: Int,
  step: Int = 4,
  id: ChunkId = home,
  undersides: Undersides = :drawn,
) -> List<Rectangle<Block>> {
  world.coarse_skin_without_specks(id, rules(undersides), step, block => block.rank, limit)
}

pub fn facing(skin: [Rectangle<Block>], side: Side) -> List<Rectangle<Block>> {
  skin.filter(rectangle => rectangle.side == side)
}

// The number of cells whose tops a skin covers.
pub fn top_faces(skin: [Rectangle<Block>]) -> Int {
  facing(skin, :plus_y).sum(top => cells_of(top.cells).size)
}

// An unshaded rectangle for each side of a box that's drawn.
pub fn around(
  cells: Region,
  block: Block,
  undersides: Undersides = :drawn,
) -> List<Rectangle<Block>> {
  skin = rules(undersides).skin(cells, cell => if cells.has(cell) { block } else { :air })
  expect skin.size == if undersides == :drawn { 6 } else { 5 }
  expect skin.all(rectangle => rectangle.shading == [0; 4])
  skin
}
