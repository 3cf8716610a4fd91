// A plain version of a coarse skin. It picks one block to stand for each lump and each patch, skins
// those as ordinary cells, and stretches the rectangles.

import skins { Point, Rectangle, Region, Side }
import ./model { Block, block_rules, cells_of, expect_skin }

// Several kinds tie, and a slab ranks as low as a whole number can.
pub table rank(block: Block) -> Int {
  :slab                     => Int.min_value()
  :air                      => -1
  :glass or :leaves         => 0
  :stone or :dirt or :grass => 5
}

// The coordinates of each piece along one axis. The first and the last are in the border.
fn pieces(low: Int, high: Int, step: Int) -> List<List<Int>> {
  var found: List<List<Int>> = [[low - 1]]
  for at in low..=high {
    if (at - low) % step == 0 { found.push([]) }
    found[found.size - 1].push(at)
  }

  found + [[high + 1]]
}

data Grid { region: Region, limit: Int, x: List<List<Int>>, y: List<List<Int>>, z: List<List<Int>> }

fn Grid.new(region: Region, step: Int, limit: Int) -> Grid {
  Region { low, high } = region
  Grid {
    region,
    limit,
    x: pieces(low.x, high.x, step),
    y: pieces(low.y, high.y, step),
    z: pieces(low.z, high.z, step),
  }
}

fn Grid.lumps(self) -> Region {
  Region { low: Point(1, 1, 1), high: Point(@x.size - 2, @y.size - 2, @z.size - 2) }
}

fn Grid.points(self, place: Point) -> List<Point> {
  @x[place.x].flat_map(x => @y[place.y].flat_map(y => @z[place.z].map(z => Point(x, y, z))))
}

fn Grid.stand_in(self, place: Point, block_at: fn(Point) -> Block) -> Block {
  if @lumps().has(place) { return @filling(place, block_at) }

  rules = block_rules()
  blocks = @points(place).map(block_at)
  bright = blocks.first_where(block => not rules.casts_shade(block))
  for side in Side.all {
    if not @lumps().has(place.step(side, -1)) { continue }
    behind = @filling(place.step(side, -1), block_at)
    if blocks.all(block => rules.hides(block, behind, side)) { return bright else blocks[0] }
  }

  // Neither of these hides anything, and only leaves cast shade.
  if bright is none { :leaves } else { :air }
}

fn Grid.filling(self, place: Point, block_at: fn(Point) -> Block) -> Block {
  points = @points(place)
  visible = points.filter(point => is_visible(block_at(point)))
  are_stray = visible.size <= @limit
    and visible.size < points.size
    and not visible.any(point => stays_on_a_wall(@region, point, block_at))
  top = points
    .filter(point => not (are_stray and visible.has(point)))
    .max_by(point => (rank(block_at(point)), point.y, -point.z, -point.x))
  block_at(top else panic("a lump has cells"))
}

fn is_visible(block: Block) -> Bool {
  Side.all.any(side => block_rules().look(block, side) is not none)
}

// Whether a speck is on a wall, and has a visible cell across it or is in a square of them on it.
fn stays_on_a_wall(region: Region, cell: Point, block_at: fn(Point) -> Block) -> Bool {
  Side.all.filter(side => not region.has(cell.step(side))).any(side => {
    wall = cells_of(region).filter(point => depth(point, side) == depth(cell, side))
    squares = wall.map(low => {
      cube = Region { low, high: Point(low.x + 1, low.y + 1, low.z + 1) }
      wall.filter(point => cube.has(point))
    })

    is_visible(block_at(cell.step(side)))
      or squares.any(
        square => square.has(cell) and square.all(point => is_visible(block_at(point)))
      )
  })
}

// The cells of the lumps that count as filled with something other than air.
pub fn filled_cells(
  region: Region,
  step: Int,
  block_at: fn(Point) -> Block,
  speck_limit: Int,
) -> List<Point> {
  grid = Grid(region, step, speck_limit)
  cells_of(grid.lumps())
    .filter(place => grid.filling(place, block_at) != :air)
    .flat_map(place => grid.points(place))
}

fn Grid.stretch(self, rectangle: Rectangle<Block>) -> Rectangle<Block> {
  side = rectangle.side
  points = cells_of(rectangle.cells).flat_map(place => @points(place))
  depths = points.map(point => depth(point, side))
  farthest = depths.max() else panic("a rectangle has cells")
  layer = points
    .filter(point => depth(point, side) == farthest)
    .sorted_by(point => (point.z, point.y, point.x))
  Rectangle { ..rectangle, cells: Region { low: layer[0], high: layer[layer.size - 1] } }
}

fn depth(point: Point, side: Side) -> Int {
  point.x * side.dx + point.y * side.dy + point.z * side.dz
}

pub fn model_skin(
  region: Region,
  step: Int,
  block_at: fn(Point) -> Block,
  speck_limit: Int = 0,
) -> List<Rectangle<Block>> {
  grid = Grid(region, step, speck_limit)
  blocks =
    Map.of(cells_of(grid.lumps().with_border()), place => (place, grid.stand_in(place, block_at)))
  skin = block_rules().skin(grid.lumps(), place => blocks[place])
  expect_skin(skin, grid.lumps(), place => blocks[place])
  skin.map(rectangle => grid.stretch(rectangle))
}
