// Greedy merging of equal faces into rectangles.

part lemmas/merge

import ../rectangle { Rectangle, Shading }
import ../space { Point, Region, Side }
import ../specs/meaning { are_in_order, is_after_first_row, is_in_next_row }
import ../volume { Volume }

// What two faces have to agree on in order to merge.
pub data Face<Look: Owned> { look: Look, shading: Shading }

pub spec fn has_face<Look: Owned + Copy>(faces: Volume<Face<Look>?>, cell: Point) -> Bool {
  faces.region.has(cell) and faces.item(cell) is not none
}

pub spec fn is_clear<Look: Owned + Copy>(faces: Volume<Face<Look>?>) -> Bool {
  every cell: Point { not has_face(faces, cell) }
}

// Whether each of the cells has this face.
pub spec fn all_have<Look: Owned + Copy + Equal>(
  faces: Volume<Face<Look>?>,
  cells: Region,
  face: Face<Look>,
) -> Bool {
  every cell: Point {
    if cells.has(cell) { faces.region.has(cell) and faces.item(cell) == face }
  }
}

pub spec fn are_sorted(cells: [Point]) -> Bool {
  every later in 0..cells.size {
    every earlier in 0..later {
      cells[earlier].is_before(cells[later].x, cells[later].y, cells[later].z)
    }
  }
}

pub spec fn matches<Look: Owned + Copy + Equal>(
  faces: Volume<Face<Look>?>,
  cell: Point,
  rectangle: Rectangle<Look>,
) -> Bool {
  faces.region.has(cell)
    and faces.item(cell) == Face { look: rectangle.look, shading: rectangle.shading }
}

// Whether the next row across has a face that doesn't match.
pub spec fn is_blocked<Look: Owned + Copy + Equal>(
  faces: Volume<Face<Look>?>,
  rectangle: Rectangle<Look>,
) -> Bool {
  any cell: Point {
    is_in_next_row(cell, rectangle.cells, rectangle.side) and not matches(faces, cell, rectangle)
  }
}

// Covers the faces that are pending on one side. `starts` lists the cells that have one. Nothing is
// left pending, so the volume is ready for the next side.
pub fn merge_side<Look: Owned + Copy + Equal>(
  edit pending: Volume<Face<Look>?>,
  starts: [Point],
  side: Side,
) -> List<Rectangle<Look>> {
  spec faces = old pending
  spec all_are_listed = every cell: Point {
    if has_face(faces, cell) { starts.has(cell) }
  }

  spec is_greedy = all_are_listed and are_sorted(starts)

  claim pending.region == faces.region
  claim if all_are_listed { is_clear(pending) }
  claim if is_greedy {
    are_in_order(result) and every rectangle in result { is_blocked(faces, rectangle) }
  }

  claim every cell: Point {
    result.count(rectangle => rectangle.cells.has(cell))
      == Int(has_face(faces, cell) and not has_face(pending, cell))
  }

  claim every rectangle in result {
    rectangle.side == side
      and rectangle.cells.is_one_thick(side)
      and all_have(faces, rectangle.cells, Face {
        look: rectangle.look,
        shading: rectangle.shading,
      })
  }

  var rectangles = List<Rectangle<Look>>()
  for at, start in starts {
    invariant every cell: Point {
      if faces.region.has(cell) and pending.item(cell) is not none {
        identical(pending.item(cell), faces.item(cell)) and not starts[..at].has(cell)
      }
    }

    // A face is covered once when it stops being pending, and never again.
    invariant every cell: Point {
      rectangles.count(rectangle => rectangle.cells.has(cell))
        == Int(has_face(faces, cell) and pending.item(cell) is none)
    }

    invariant every rectangle in rectangles { rectangle.side == side }
    invariant if is_greedy { is_open_across(pending, faces, side) }
    invariant if is_greedy {
      every rectangle in rectangles {
        is_blocked(faces, rectangle) and is_behind(rectangle, pending)
      }
    }

    face = pending.at(start) else continue

    spec before = pending
    taken = take_rectangle(edit pending, start, face, side)
    prove if is_greedy { is_blocked(faces, taken) } by { blocked_at_first(before, faces, taken) }

    prove if is_greedy { is_open_across(pending, faces, side) } by {
      stays_open(before, pending, faces, taken)
    }

    rectangles.push(taken)
  }

  rectangles
}

// Grows a rectangle from a pending face, and clears its faces.
fn take_rectangle<Look: Owned + Copy + Equal>(
  edit pending: Volume<Face<Look>?>,
  start: Point,
  take face: Face<Look>,
  side: Side,
) -> Rectangle<Look> {
  claim result.side == side and result.cells.low == start and result.cells.is_one_thick(side)
  claim result.look == old face.look and result.shading == old face.shading
  claim if matches(old pending, start, result) { all_have(old pending, result.cells, old face) }
  claim is_cleared(pending, old pending, result.cells) and is_blocked(old pending, result)
  claim every cell: Point {
    not (is_after_first_row(cell, result.cells, side) and matches(old pending, cell, result))
  }

  (along, across) = growth_directions(side)
  row = grow(pending, Region { low: start, high: start }, along, face)
  cells = grow(pending, row, across, face)
  pending.fill(cells, none)
  Rectangle { side, cells, look: face.look, shading: face.shading }
}

// A rectangle grows first along the axis whose cells are closer together in memory.
table growth_directions(side: Side) -> (Side, Side) {
  :minus_x or :plus_x => (:plus_y, :plus_z)
  :minus_y or :plus_y => (:plus_x, :plus_z)
  :minus_z or :plus_z => (:plus_x, :plus_y)
}

// Extends a box that's one cell thick in a positive direction, for as long as the whole of the next
// strip has this face.
fn grow<Look: Owned + Copy + Equal>(
  pending: Volume<Face<Look>?>,
  start: Region,
  direction: Side,
  face: Face<Look>,
) -> Region {
  require direction is :plus_x | :plus_y | :plus_z
  require start.is_one_thick(direction)
  claim if all_have(pending, start, face) { all_have(pending, result, face) }
  claim result.low == start.low and is_ahead(result.high, start.high, direction)
  claim any cell: Point {
    is_just_beyond(cell, result, direction)
      and not (pending.region.has(cell) and pending.item(cell) == face)
  }

  var strip = start
  loop {
    invariant is_ahead(strip.low, start.low, direction)
      and is_ahead(strip.high, start.high, direction)
    invariant strip.is_one_thick(direction)
    decreases pending.region.high.x
      - strip.high.x
      + pending.region.high.y
      - strip.high.y
      + pending.region.high.z
      - strip.high.z

    next = Region { low: strip.low.step(direction), high: strip.high.step(direction) }
    if not pending.region.has(next.high) or next.any(cell => pending.at(cell) != face) {
      return Region { low: start.low, high: strip.high }
    }

    strip = next
  }
}
