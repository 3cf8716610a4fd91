// Points, directions and boxes on the grid. No axis is assumed to be "up".
import ./volume { exact_count, exact_index, row_index, rows_follow_each_other }

// The position of a cell or of a corner. The cell at (x, y, z) is the unit cube that reaches from
// that corner to (x + 1, y + 1, z + 1).
pub data Point { x: Int, y: Int, z: Int }

pub fn Point.new(x: Int, y: Int, z: Int) -> Point { Point { x, y, z } }

// Moves in the direction that a side faces.
pub fn Point.step(self, side: Side, count: Int = 1) -> Point {
  Point(@x + count * side.dx, @y + count * side.dy, @z + count * side.dz)
}

// Whether a loop over z, y and then x visits this point before the given one.
pub spec fn Point.is_before(self, x: Int, y: Int, z: Int) -> Bool {
  @z < z or (@z == z and (@y < y or (@y == y and @x < x)))
}

// A side of a cell, with its outward normal.
pub table Side | dx: Int | dy: Int | dz: Int {
  minus_x      | -1      | 0       | 0
  plus_x       | 1       | 0       | 0
  minus_y      | 0       | -1      | 0
  plus_y       | 0       | 1       | 0
  minus_z      | 0       | 0       | -1
  plus_z       | 0       | 0       | 1
}

internal fn Side.opposite(self) -> Side {
  match self {
    :minus_x => :plus_x
    :plus_x => :minus_x
    :minus_y => :plus_y
    :plus_y => :minus_y
    :minus_z => :plus_z
    :plus_z => :minus_z
  }
}

// The two directions along a face, in the order that makes the second a counterclockwise turn from
// the first for a viewer outside the cell, with right-handed axes.
pub fn Side.tangents(self) -> (Side, Side) {
  match self {
    :minus_x => (:plus_z, :plus_y)
    :plus_x => (:plus_y, :plus_z)
    :minus_y => (:plus_x, :plus_z)
    :plus_y => (:plus_z, :plus_x)
    :minus_z => (:plus_y, :plus_x)
    :plus_z => (:plus_x, :plus_y)
  }
}

// The directions in which a face is merged with its neighbors: first along, and then across.
internal fn Side.growth_directions(self) -> (Side, Side) {
  match self {
    :minus_x | :plus_x => (:plus_y, :plus_z)
    :minus_y | :plus_y => (:plus_x, :plus_z)
    :minus_z | :plus_z => (:plus_x, :plus_y)
  }
}

// A box of cells that includes both low and high. It's empty if low is past high on any axis.
pub data Region { low: Point, high: Point }

// The box with these two cells at opposite corners, in either order.
pub fn Region.between(a: Point, b: Point) -> Region {
  Region {
    low: Point(min(a.x, b.x), min(a.y, b.y), min(a.z, b.z)),
    high: Point(max(a.x, b.x), max(a.y, b.y), max(a.z, b.z)),
  }
}

pub fn Region.has(self, cell: Point) -> Bool {
  @low.x <= cell.x <= @high.x and @low.y <= cell.y <= @high.y and @low.z <= cell.z <= @high.z
}

pub fn Region.is_empty(self) -> Bool { @low.x > @high.x or @low.y > @high.y or @low.z > @high.z }

// Whether it's a single layer of cells, so that their faces on this side are in one plane.
pub fn Region.is_one_thick(self, side: Side) -> Bool {
  not @is_empty() and match side {
    :minus_x | :plus_x => @low.x == @high.x
    :minus_y | :plus_y => @low.y == @high.y
    :minus_z | :plus_z => @low.z == @high.z
  }
}

// Whether it has a cell and all 26 of that cell's neighbors.
pub fn Region.surrounds(self, cell: Point) -> Bool {
  @low.x < cell.x < @high.x and @low.y < cell.y < @high.y and @low.z < cell.z < @high.z
}

// Whether it has a cell or any of that cell's 26 neighbors.
pub spec fn Region.touches(self, cell: Point) -> Bool {
  @low.x - 1 <= cell.x <= @high.x + 1
    and @low.y - 1 <= cell.y <= @high.y + 1
    and @low.z - 1 <= cell.z <= @high.z + 1
}

// Whether another region starts just beyond one side of this one, and has all of that wall and no
// more. Each can be of any thickness.
pub spec fn Region.shares_a_wall(self, other: Region, side: Side) -> Bool {
  Region { low, high } = other
  lines_up(@low.x, @high.x, low.x, high.x, side.dx)
    and lines_up(@low.y, @high.y, low.y, high.y, side.dy)
    and lines_up(@low.z, @high.z, low.z, high.z, side.dz)
}

spec fn lines_up(low: Int, high: Int, other_low: Int, other_high: Int, direction: Int) -> Bool {
  if direction == 0 { return other_low == low and other_high == high }
  if direction > 0 { other_low == high + 1 } else { other_high == low - 1 }
}

// The cells that are in both regions.
pub fn Region.overlap(self, other: Region) -> Region {
  claim every cell: Point { result.has(cell) == (@has(cell) and other.has(cell)) }

  Region {
    low: Point(max(@low.x, other.low.x), max(@low.y, other.low.y), max(@low.z, other.low.z)),
    high: Point(min(@high.x, other.high.x), min(@high.y, other.high.y), min(@high.z, other.high.z)),
  }
}

// This region and the layer of cells around it, which is all that its faces depend on.
pub fn Region.with_border(self) -> Region {
  Region {
    low: Point(@low.x - 1, @low.y - 1, @low.z - 1),
    high: Point(@high.x + 1, @high.y + 1, @high.z + 1),
  }
}

// Whether any of the cells passes a test.
pub fn Region.any(self, passes: fn(Point) -> Bool) -> Bool {
  claim result == any cell: Point { @has(cell) and passes(cell) }

  if @is_empty() { return false }
  for z in @low.z..=@high.z {
    invariant every cell: Point {
      if @has(cell) and cell.z < z { not passes(cell) }
    }

    for y in @low.y..=@high.y {
      invariant every cell: Point {
        if @has(cell) and cell.z == z and cell.y < y { not passes(cell) }
      }

      for x in @low.x..=@high.x {
        invariant every cell: Point {
          if @has(cell) and cell.z == z and cell.y == y and cell.x < x { not passes(cell) }
        }

        if passes(Point(x, y, z)) { return true }
      }
    }
  }

  false
}

// Makes an item for each cell, in the order that a chunk holds them: x changes fastest, then y,
// then z.
pub fn Region.map<Item>(self, item_at: fn(Point) -> Item) -> List<Item> {
  claim result.size == if @is_empty() { 0 } else { exact_count(self) }
  claim every cell: Point {
    if @has(cell) { identical(result[exact_index(self, cell)], item_at(cell)) }
  }

  if @is_empty() { return [] }

  var items = List<Item>()
  items.reserve_exact((@high.x - @low.x + 1) * (@high.y - @low.y + 1) * (@high.z - @low.z + 1))
  proof rows_follow_each_other(self, 0, 0)
  for z in @low.z..=@high.z {
    invariant items.size == row_index(self, @low.y, z)
    invariant every cell: Point {
      if @has(cell) and cell.is_before(@low.x, @low.y, z) {
        exact_index(self, cell) < items.size
          and identical(items[exact_index(self, cell)], item_at(cell))
      }
    }

    proof rows_follow_each_other(self, @high.y, z)
    for y in @low.y..=@high.y {
      invariant items.size == row_index(self, y, z)
      invariant every cell: Point {
        if @has(cell) and cell.is_before(@low.x, y, z) {
          exact_index(self, cell) < items.size
            and identical(items[exact_index(self, cell)], item_at(cell))
        }
      }

      for x in @low.x..=@high.x {
        invariant items.size == row_index(self, y, z) + x - @low.x
        invariant every cell: Point {
          if @has(cell) and cell.is_before(x, y, z) {
            exact_index(self, cell) < items.size
              and identical(items[exact_index(self, cell)], item_at(cell))
          }
        }

        items.push(item_at(Point(x, y, z)))
      }
    }
  }

  items
}

pub fn Region.points(self) -> List<Point> { @map(cell => cell) }
