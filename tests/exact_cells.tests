// Plays generated edits with floats, some of which `==` can't tell apart, and compares their bits.

import skins { ChunkSize, Point, Region, World }
import ./model { cells_of }

table Value | number: F64 {
  zero      | 0.0
  minus     | -0.0
  one       | 1.0
  no_number | 0.0 / 0.0
}

// The edits are in a row of two chunks, so that they often overlap.
type X = Int where -4 <= it <= 3

type Edit = set(X, Value) | fill(X, X, Value) | put_chunk(X, [Value; 2]) | remove_chunk(X)

// Makes an edit, and returns the cells that it asked for.
fn apply(change: Edit, edit world: World<F64>) -> Map<Point, F64> {
  size = world.chunk_size
  match change {
    :set(x, value) => {
      _ = world.set(Point(x, 0, 0), value.number)
      Map.of_pairs([(Point(x, 0, 0), value.number)])
    }
    :fill(from, to, value) => {
      region = Region.between(Point(from, 0, 0), Point(to, 1, 1))
      _ = world.fill(region, value.number)
      Map.of(cells_of(region), point => (point, value.number))
    }
    :put_chunk(x, values) => {
      id = size.chunk_of(Point(x, 0, 0))
      cells = cells_of(size.region_of(id)).map(point => (point, values[point.z % 2].number))
      _ = world.put_chunk(id, cells.map(((_, cell)) => cell))
      Map.of_pairs(cells)
    }
    :remove_chunk(x) => {
      id = size.chunk_of(Point(x, 0, 0))
      _ = world.remove_chunk(id)
      Map.of(cells_of(size.region_of(id)), point => (point, world.background))
    }
  }
}

test "a stored chunk has the very cells that were last put there" (
  background: Value,
  has_palettes: Bool,
  changes: [Edit; 8],
) {
  size = if has_palettes { ChunkSize(4, 4, 4) } else { ChunkSize(4, 2, 2) }
  points = cells_of(Region.between(Point(-4, 0, 0), Point(3, 3, 3)))
  var world = World(size, background.number)
  for change in changes {
    before = world
    asked = apply(change, edit world)
    for point in points {
      wanted = asked.get(point) else before.get(point)
      if world.has_chunk(size.chunk_of(point)) {
        expect world.get(point).bits() == wanted.bits()
      } else {
        // No chunk is added for a cell that's equal to the background.
        expect wanted == world.background or wanted.bits() == world.background.bits()
      }
    }
  }
}
