// A plain version of a coarse skin. It picks one block to stand for each lump and each patch, skins
// those as ordinary cells, and stretches the rectangles.

import skins { Point, Rectangle, Region, Side }
import ./model { Block, block_rules, cells_of, expect_skin }

// Several kinds tie, and a slab ranks as low as a whole number can.
pub table rank(block: Block) -> Int {
  :slab                     => Int.min_value()
  :air                      => -1
  :glass or :leaves         => 0
  :stone or :dirt or :grass => 5
}

// The coordinates of each piece along one axis. The first and the last are in the border.
fn pieces(low: Int, high: Int, step: Int) -> List<List<Int>> {
  var found: List<List<Int>> = [[low - 1]]
  for at in low..=high {
    if (at - low) % step == 0 { found.push([]) }
    found[found.size - 1].push(at)
  }

  found + [[high + 1]]
}

data Grid { x: List<List<Int>>, y: List<List<Int>>, z: List<List<Int>> }

fn Grid.lumps(self) -> Region {
  Region { low: Point(1, 1, 1), high: Point(@x.size - 2, @y.size - 2, @z.size - 2) }
}

fn Grid.points(self, place: Point) -> List<Point> {
  @x[place.x].flat_map(x => @y[place.y].flat_map(y => @z[place.z].map(z => Point(x, y, z))))
}

fn Grid.stand_in(self, place: Point, block_at: fn(Point) -> Block) -> Block {
  if @lumps().has(place) { return filling(@points(place), block_at) }

  rules = block_rules()
  blocks = @points(place).map(block_at)
  bright = blocks.first_where(block => not rules.casts_shade(block))
  for side in Side.all {
    if not @lumps().has(place.step(side, -1)) { continue }
    behind = filling(@points(place.step(side, -1)), block_at)
    if blocks.all(block => rules.hides(block, behind, side)) { return bright else blocks[0] }
  }

  // Neither of these hides anything, and only leaves cast shade.
  if bright is none { :leaves } else { :air }
}

fn filling(points: [Point], block_at: fn(Point) -> Block) -> Block {
  top = points.max_by(point => (rank(block_at(point)), point.y, -point.z, -point.x))
  block_at(top else panic("a lump has cells"))
}

fn Grid.stretch(self, rectangle: Rectangle<Block>) -> Rectangle<Block> {
  side = rectangle.side
  points = cells_of(rectangle.cells).flat_map(place => @points(place))
  depths = points.map(point => depth(point, side))
  farthest = depths.max() else panic("a rectangle has cells")
  layer = points
    .filter(point => depth(point, side) == farthest)
    .sorted_by(point => (point.z, point.y, point.x))
  Rectangle { ..rectangle, cells: Region { low: layer[0], high: layer[layer.size - 1] } }
}

fn depth(point: Point, side: Side) -> Int {
  point.x * side.dx + point.y * side.dy + point.z * side.dz
}

pub fn model_skin(
  region: Region,
  step: Int,
  block_at: fn(Point) -> Block,
) -> List<Rectangle<Block>> {
  Region { low, high } = region
  grid = Grid {
    x: pieces(low.x, high.x, step),
    y: pieces(low.y, high.y, step),
    z: pieces(low.z, high.z, step),
  }

  blocks =
    Map.of(cells_of(grid.lumps().with_border()), place => (place, grid.stand_in(place, block_at)))
  skin = block_rules().skin(grid.lumps(), place => blocks[place])
  expect_skin(skin, grid.lumps(), place => blocks[place])
  skin.map(rectangle => grid.stretch(rectangle))
}
