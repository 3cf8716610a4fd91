// Specks among several kinds of cell that have no look, or that have one on just one side.

import skins { Point, Rectangle, Region, Rules, Side }

table Block | rank: Int {
  air       | 0
  barrier   | 1
  gas       | 1
  carpet    | 2
  stone     | 3
}

table look(block: Block, side: Side) -> Block? {
  :stone  | _       => :stone
  :carpet | :plus_y => :carpet
  _       | _       => none
}

fn hides(neighbor: Block, _block: Block, _side: Side) -> Bool { neighbor is :stone | :barrier }

fn casts_shade(_block: Block) -> Bool { false }

// Skins a row of two lumps. The second is stone, and the first has these blocks in its air.
fn skin_with(blocks: [(Point, Block)], limit: Int) -> List<Rectangle<Block>> {
  (rules, listed) = (Rules { look, hides, casts_shade }, Map.of_pairs(blocks))
  second = Region.between(Point(4, 0, 0), Point(7, 3, 3))
  rules.coarse_skin_without_specks(
    Region { ..second, low: Point(0, 0, 0) },
    cell => if second.has(cell) { :stone } else { listed.get(cell) else :air },
    4,
    block => block.rank,
    limit,
  )
}

test "a lump is filled with the highest-ranked of its other cells, with ties as ever" {
  speck = (Point(2, 2, 2), Block.stone)
  expect skin_with([speck], 1).size == 6
  expect skin_with([speck, (Point(1, 1, 1), :barrier)], 1).size == 5
  expect skin_with([speck, (Point(1, 1, 1), :barrier), (Point(1, 2, 1), :gas)], 1).size == 6
  expect skin_with([speck, (Point(1, 1, 1), :barrier), (Point(2, 1, 1), :gas)], 1).size == 5
}

test "a cell with a look on one side is visible" {
  carpets = [(Point(1, 1, 1), Block.carpet), (Point(0, 2, 2), Block.carpet)]
  expect skin_with(carpets, 1).count(rectangle => rectangle.look == :carpet) == 1
  expect skin_with(carpets, 2).count(rectangle => rectangle.look == :carpet) == 0
}
