// A plain version of the package that handles one face at a time, and some blocks to try it on. It
// uses the package's types, but none of its logic.

import skins { Point, Rectangle, Region, Rules, Side }

pub type Block = air | stone | dirt | grass | glass | leaves | slab

fn look(block: Block, side: Side) -> Block? {
  match block {
    :air => none
    :grass if side != :plus_y => :dirt
    else => block
  }
}

fn hides(neighbor: Block, block: Block, side: Side) -> Bool {
  match neighbor {
    :stone | :dirt | :grass => true
    :glass => block == :glass
    :slab => side == :plus_y  // It only hides what it lies on.
    :air | :leaves => false
  }
}

fn casts_shade(block: Block) -> Bool { block is :stone | :dirt | :grass | :leaves }

pub fn block_rules() -> Rules<Block, Block> { Rules { look, hides, casts_shade } }

pub fn cells_of(region: Region) -> List<Point> {
  var cells = List<Point>()
  for z in region.low.z..=region.high.z {
    for y in region.low.y..=region.high.y {
      for x in region.low.x..=region.high.x { cells.push(Point { x, y, z }) }
    }
  }

  cells
}

// The region of some thickness that shares one whole wall with another.
pub fn region_beyond(region: Region, side: Side, thickness: Int) -> Region {
  Region { low, high } = region
  wall = match side {
    :minus_x => Region { low, high: Point { ..high, x: low.x } }
    :plus_x => Region { low: Point { ..low, x: high.x }, high }
    :minus_y => Region { low, high: Point { ..high, y: low.y } }
    :plus_y => Region { low: Point { ..low, y: high.y }, high }
    :minus_z => Region { low, high: Point { ..high, z: low.z } }
    :plus_z => Region { low: Point { ..low, z: high.z }, high }
  }

  if side is :plus_x | :plus_y | :plus_z {
    Region { low: wall.low.step(side), high: wall.high.step(side, thickness) }
  } else {
    Region { low: wall.low.step(side, thickness), high: wall.high.step(side) }
  }
}

fn in_front(cell: Point, side: Side) -> Point {
  match side {
    :minus_x => Point { ..cell, x: cell.x - 1 }
    :plus_x => Point { ..cell, x: cell.x + 1 }
    :minus_y => Point { ..cell, y: cell.y - 1 }
    :plus_y => Point { ..cell, y: cell.y + 1 }
    :minus_z => Point { ..cell, z: cell.z - 1 }
    :plus_z => Point { ..cell, z: cell.z + 1 }
  }
}

fn corners_of(cell: Point) -> List<Point> {
  cells_of(Region { low: cell, high: Point(cell.x + 1, cell.y + 1, cell.z + 1) })
}

fn distance(a: Point, b: Point) -> Int { (a.x - b.x).abs() + (a.y - b.y).abs() + (a.z - b.z).abs() }

// The shade at one corner of a cell's face.
fn shade_at(corner: Point, cell: Point, side: Side, block_at: fn(Point) -> Block) -> Int {
  around = cells_of(Region { low: Point(corner.x - 1, corner.y - 1, corner.z - 1), high: corner })
  ahead = around.filter(other => distance(other, in_front(cell, side)) < distance(other, cell))
  dark = ahead.filter(other => casts_shade(block_at(other)))
  if dark.any(a => dark.any(b => distance(a, b) == 2)) { 3 } else { dark.size }
}

// The shade that a renderer gives a point of a rectangle, times the rectangle's area.
fn blended_shade(rectangle: Rectangle<Block>, point: Point) -> Int {
  corners = rectangle.corners()
  var total = 0
  for at, shade in rectangle.shading {
    far = corners[(at + 2) % 4]
    (x, y, z) = ((far.x - point.x).abs(), (far.y - point.y).abs(), (far.z - point.z).abs())
    total += Int(shade) * (x * y + y * z + z * x)
  }

  total
}

// Whether two rectangles that don't overlap are alike, and would make one rectangle together.
fn could_be_one(a: Rectangle<Block>, b: Rectangle<Block>) -> Bool {
  if (a.side, a.look, a.shading) != (b.side, b.look, b.shading) { return false }
  both = Rectangle { ..a, cells: Region { low: a.cells.low, high: b.cells.high } }
  both.cells.is_one_thick(a.side)
    and both.cells.has(a.cells.high)
    and both.cells.has(b.cells.low)
    and area(both) == area(a) + area(b)
}

fn area(rectangle: Rectangle<Block>) -> Int { rectangle.width() * rectangle.height() }

// Checks that a skin covers each exposed face of a region once, and nothing else, that it shows
// what drawing each face alone would, and that it leaves no two rectangles that could be one.
pub fn expect_skin(skin: [Rectangle<Block>], region: Region, block_at: fn(Point) -> Block) {
  var uncovered = Set<(Point, Side)>()
  for cell in cells_of(region) {
    block = block_at(cell)
    for side in Side.all {
      if look(block, side) is not none and not hides(block_at(in_front(cell, side)), block, side) {
        uncovered.add((cell, side))
      }
    }
  }

  for rectangle in skin {
    side = rectangle.side
    cells = cells_of(rectangle.cells)
    expect cells.size > 0 and cells.size == area(rectangle)
    expect not skin.any(other => could_be_one(rectangle, other))
    for cell in cells {
      expect uncovered.has((cell, side))
      uncovered.swap_remove((cell, side))
      expect look(block_at(cell), side) == rectangle.look

      beyond = corners_of(in_front(cell, side))
      for corner in corners_of(cell).filter(point => beyond.has(point)) {
        expect blended_shade(rectangle, corner)
          == cells.size * shade_at(corner, cell, side, block_at)
      }
    }
  }

  expect uncovered.is_empty()
}

test "the model sees two rectangles that share a whole edge" {
  top = Rectangle<Block> {
    side: :plus_y,
    cells: Region.between(Point(0, 0, 0), Point(1, 0, 1)),
    look: :stone,
    shading: [0; 4],
  }

  beside = Region.between(Point(2, 0, 0), Point(4, 0, 1))
  expect could_be_one(top, Rectangle { ..top, cells: beside })
  expect not could_be_one(top, Rectangle { ..top, cells: beside, look: :dirt })
  expect not could_be_one(top, Rectangle {
    ..top,
    cells: Region { ..beside, high: Point(4, 0, 2) },
  })
}
