// Why the plain merging is greedy, and in order.

part of merge

// Whether the face that's next across from a pending one has never been taken. A rectangle could
// only have reached it through the pending one.
spec fn is_open_across<Look: Owned + Copy + Equal>(
  pending: Volume<Face<Look>?>,
  faces: Volume<Face<Look>?>,
  side: Side,
) -> Bool {
  every cell: Point, next: Point {
    if has_face(pending, cell)
        and is_in_next_row(next, Region { low: cell, high: cell }, side)
        and has_face(faces, next) {
      has_face(pending, next)
    }
  }
}

// Whether a rectangle that starts at any pending face could come after this one.
spec fn is_behind<Look: Owned + Copy + Equal>(
  rectangle: Rectangle<Look>,
  pending: Volume<Face<Look>?>,
) -> Bool {
  every cell: Point {
    if has_face(pending, cell) {
      rectangle.cells.low.is_before(cell.x, cell.y, cell.z)
        and not (is_after_first_row(cell, rectangle.cells, rectangle.side)
          and matches(pending, cell, rectangle))
    }
  }
}

spec fn is_cleared<Look: Owned + Copy>(
  after: Volume<Face<Look>?>,
  before: Volume<Face<Look>?>,
  cells: Region,
) -> Bool {
  after.region == before.region and every cell: Point {
    if before.region.has(cell) {
      if cells.has(cell) {
        after.item(cell) is none
      } else {
        identical(after.item(cell), before.item(cell))
      }
    }
  }
}

spec fn is_part_of<Look: Owned + Copy>(
  pending: Volume<Face<Look>?>,
  faces: Volume<Face<Look>?>,
) -> Bool {
  pending.region == faces.region and every cell: Point {
    if has_face(pending, cell) { identical(pending.item(cell), faces.item(cell)) }
  }
}

// The cell one row back from another, or that cell itself at the end of Int's range.
spec fn row_before(cell: Point, side: Side) -> Point {
  if side is :minus_z | :plus_z {
    Point { ..cell, y: max(cell.y - 1, Int.min_value()) }
  } else {
    Point { ..cell, z: max(cell.z - 1, Int.min_value()) }
  }
}

proof fn blocked_at_first<Look: Owned + Copy + Equal>(
  pending: Volume<Face<Look>?>,
  faces: Volume<Face<Look>?>,
  rectangle: Rectangle<Look>,
) {
  require is_part_of(pending, faces),
    is_open_across(pending, faces, rectangle.side),
    is_blocked(pending, rectangle)
  require rectangle.cells.is_one_thick(rectangle.side)
  require every cell: Point {
    if rectangle.cells.has(cell) { has_face(pending, cell) }
  }

  claim is_blocked(faces, rectangle)

  prove every cell: Point {
    if is_in_next_row(cell, rectangle.cells, rectangle.side) and matches(faces, cell, rectangle) {
      matches(pending, cell, rectangle)
    }
  } by {
    prove has_face(pending, row_before(cell, rectangle.side))
  }
}

proof fn stays_open<Look: Owned + Copy + Equal>(
  before: Volume<Face<Look>?>,
  after: Volume<Face<Look>?>,
  faces: Volume<Face<Look>?>,
  taken: Rectangle<Look>,
) {
  spec start = taken.cells.low

  require is_open_across(before, faces, taken.side),
    is_cleared(after, before, taken.cells),
    taken.cells.is_one_thick(taken.side)
  require every cell: Point {
    if has_face(before, cell) { not cell.is_before(start.x, start.y, start.z) }
  }

  claim is_open_across(after, faces, taken.side)
}

// Whether some steps in a positive direction, or none, lead from the origin to the point.
spec fn is_ahead(point: Point, origin: Point, direction: Side) -> Bool {
  (if direction == :plus_x { point.x >= origin.x } else { point.x == origin.x })
    and (if direction == :plus_y { point.y >= origin.y } else { point.y == origin.y })
    and (if direction == :plus_z { point.z >= origin.z } else { point.z == origin.z })
}

// Whether a cell is next to a box's far end, in a positive direction.
spec fn is_just_beyond(cell: Point, box: Region, direction: Side) -> Bool {
  (if direction == :plus_x { cell.x == box.high.x + 1 } else { box.low.x <= cell.x <= box.high.x })
    and (if direction == :plus_y {
      cell.y == box.high.y + 1
    } else {
      box.low.y <= cell.y <= box.high.y
    })
    and (if direction == :plus_z {
      cell.z == box.high.z + 1
    } else {
      box.low.z <= cell.z <= box.high.z
    })
}
