// Greedy merging of equal faces into rectangles.

import ./rectangle { Rectangle }
import ./shading { Shading }
import ./space { Point, Region, Side }
import ./volume { Volume }

// What two faces have to agree on in order to merge.
pub data Face<Look: Owned> { look: Look, shading: Shading }

// Covers the faces that are pending on one side, and adds the rectangles to `skin`. `starts` lists
// the cells that have a face. Nothing is left pending, so the volume is ready for the next side.
pub fn merge_side<Look: Owned + Copy + Equal>(
  edit pending: Volume<Face<Look>?>,
  starts: [Point],
  side: Side,
  edit skin: List<Rectangle<Look>>,
) {
  (along, across) = growth_directions(side)
  for start in starts {
    face = pending.at(start) else continue
    row = grow(pending, Region { low: start, high: start }, along, face)
    cells = grow(pending, row, across, face)
    skin.push(Rectangle { side, cells, look: face.look, shading: face.shading })
    pending.fill(cells, none)
  }
}

// A rectangle grows first along the axis whose cells are closer together in memory.
table growth_directions(side: Side) -> (Side, Side) {
  :minus_x or :plus_x => (:plus_y, :plus_z)
  :minus_y or :plus_y => (:plus_x, :plus_z)
  :minus_z or :plus_z => (:plus_x, :plus_y)
}

// Extends a box that's one cell thick in a positive direction, for as long as the whole of the next
// strip has this face.
fn grow<Look: Owned + Copy + Equal>(
  pending: Volume<Face<Look>?>,
  start: Region,
  direction: Side,
  face: Face<Look>,
) -> Region {
  var strip = start
  loop {
    next = Region { low: strip.low.step(direction), high: strip.high.step(direction) }
    if not pending.region.has(next.high) or next.any(cell => pending.at(cell) != face) {
      return Region { low: start.low, high: strip.high }
    }

    strip = next
  }
}
