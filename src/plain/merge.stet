// Greedy merging of equal faces into rectangles.

import ../rectangle { Rectangle }
import ../shading { Shading }
import ../space { Point, Region, Side }
import ../volume { Volume }

// What two faces have to agree on in order to merge.
pub data Face<Look: Owned> { look: Look, shading: Shading }

pub spec fn has_face<Look: Owned + Copy>(faces: Volume<Face<Look>?>, cell: Point) -> Bool {
  faces.region.has(cell) and faces.item(cell) is not none
}

pub spec fn is_clear<Look: Owned + Copy>(faces: Volume<Face<Look>?>) -> Bool {
  every cell: Point { not has_face(faces, cell) }
}

// Whether each of the cells has this face.
pub spec fn all_have<Look: Owned + Copy + Equal>(
  faces: Volume<Face<Look>?>,
  cells: Region,
  face: Face<Look>,
) -> Bool {
  every cell: Point {
    if cells.has(cell) { faces.region.has(cell) and faces.item(cell) == face }
  }
}

// Covers the faces that are pending on one side. `starts` lists the cells that have one. Nothing is
// left pending, so the volume is ready for the next side.
pub fn merge_side<Look: Owned + Copy + Equal>(
  edit pending: Volume<Face<Look>?>,
  starts: [Point],
  side: Side,
) -> List<Rectangle<Look>> {
  spec faces = old pending
  spec all_are_listed = every cell: Point {
    if has_face(faces, cell) { starts.has(cell) }
  }

  claim pending.region == faces.region
  claim if all_are_listed { is_clear(pending) }
  claim every cell: Point {
    result.count(rectangle => rectangle.cells.has(cell))
      == Int(has_face(faces, cell) and not has_face(pending, cell))
  }

  claim every rectangle in result {
    rectangle.side == side
      and rectangle.cells.is_one_thick(side)
      and all_have(faces, rectangle.cells, Face {
        look: rectangle.look,
        shading: rectangle.shading,
      })
  }

  (along, across) = growth_directions(side)
  var rectangles = List<Rectangle<Look>>()
  for at, start in starts {
    invariant every cell: Point {
      if faces.region.has(cell) and pending.item(cell) is not none {
        identical(pending.item(cell), faces.item(cell)) and not starts[..at].has(cell)
      }
    }

    // A face is covered once when it stops being pending, and never again.
    invariant every cell: Point {
      rectangles.count(rectangle => rectangle.cells.has(cell))
        == Int(has_face(faces, cell) and pending.item(cell) is none)
    }

    face = pending.at(start) else continue
    row = grow(pending, Region { low: start, high: start }, along, face)
    cells = grow(pending, row, across, face)
    rectangles.push(Rectangle { side, cells, look: face.look, shading: face.shading })
    pending.fill(cells, none)
  }

  rectangles
}

// A rectangle grows first along the axis whose cells are closer together in memory.
table growth_directions(side: Side) -> (Side, Side) {
  :minus_x or :plus_x => (:plus_y, :plus_z)
  :minus_y or :plus_y => (:plus_x, :plus_z)
  :minus_z or :plus_z => (:plus_x, :plus_y)
}

// Extends a box that's one cell thick in a positive direction, for as long as the whole of the next
// strip has this face.
fn grow<Look: Owned + Copy + Equal>(
  pending: Volume<Face<Look>?>,
  start: Region,
  direction: Side,
  face: Face<Look>,
) -> Region {
  require direction is :plus_x | :plus_y | :plus_z
  require start.is_one_thick(direction)
  claim if all_have(pending, start, face) { all_have(pending, result, face) }
  claim result.low == start.low and is_ahead(result.high, start.high, direction)

  var strip = start
  loop {
    invariant is_ahead(strip.low, start.low, direction)
      and is_ahead(strip.high, start.high, direction)
    invariant strip.is_one_thick(direction)

    next = Region { low: strip.low.step(direction), high: strip.high.step(direction) }
    if not pending.region.has(next.high) or next.any(cell => pending.at(cell) != face) {
      return Region { low: start.low, high: strip.high }
    }

    strip = next
  }
}

// Whether some steps in a positive direction, or none, lead from the origin to the point.
spec fn is_ahead(point: Point, origin: Point, direction: Side) -> Bool {
  (if direction == :plus_x { point.x >= origin.x } else { point.x == origin.x })
    and (if direction == :plus_y { point.y >= origin.y } else { point.y == origin.y })
    and (if direction == :plus_z { point.z >= origin.z } else { point.z == origin.z })
}
