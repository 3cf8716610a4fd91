// Finds the part of a noisy chunk that has anything to draw.

part of scan

// A box of whole rows that has every visible cell. Only noise is trimmed, since it's quicker to
// pass over long runs as they're scanned.
pub fn visible_part<Cell: Owned + Copy + Equal, Look: Owned + Copy + Equal>(
  rules: Rules<Cell, Look>,
  cells: Volume<Cell>,
) -> Region {
  claim result.is_empty() or (cells.region.has(result.low) and cells.region.has(result.high))
  claim every cell: Point, side: Side {
    if cells.region.has(cell) and rules.look(cells.item(cell), side) is not none {
      result.has(cell)
    }
  }

  var low = cells.region.low, high = cells.region.high
  if not is_noisy(cells.items) { return cells.region }

  while not any_is_visible(rules, cells, low, Point { ..high, z: low.z }) {
    decreases high.z - low.z

    low.z += 1
    if low.z > high.z { return Region { low, high } }
  }

  while high.z > low.z and not any_is_visible(rules, cells, Point { ..low, z: high.z }, high) {
    high.z -= 1
  }

  while low.y < high.y and not any_is_visible(rules, cells, low, Point { ..high, y: low.y }) {
    low.y += 1
  }

  while high.y > low.y and not any_is_visible(rules, cells, Point { ..low, y: high.y }, high) {
    high.y -= 1
  }

  Region { low, high }
}

// Whether there's a visible cell in the whole rows from one cell to another.
pub simd fn any_is_visible<Cell: Owned + Copy + Equal, Look: Owned + Copy + Equal>(
  rules: Rules<Cell, Look>,
  cells: Volume<Cell>,
  low: Point,
  high: Point,
) -> Bool {
  claim result or every cell: Point {
    not ((Region { low, high }).has(cell) and is_visible_at(rules, cells, cell))
  }

  for z in low.z..high.z + 1 {
    invariant every cell: Point {
      not ((Region { low, high }).has(cell) and cell.z < z and is_visible_at(rules, cells, cell))
    }

    (first, last) =
      (index_of(cells.region, Point { ..low, z }), index_of(cells.region, Point { ..high, z }))
    if cells.items[first..=last].any(cell => rules.is_visible(cell)) { return true }
    prove every at in first..=last { not rules.is_visible(cells.items[at]) }
    prove every cell: Point {
      if (Region { low, high }).has(cell) and cell.z == z and cells.region.has(cell) {
        first <= exact_index(cells.region, cell) <= last
      }
    }
  }

  false
}
