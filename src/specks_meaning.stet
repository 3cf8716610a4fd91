// Which specks are left out. This is only for proofs.

part of specks

pub spec fn is_visible<Cell: Owned + Copy + Equal, Look: Owned + Copy + Equal>(
  rules: Rules<Cell, Look>,
  cell: Cell,
) -> Bool {
  any side: Side { rules.look(cell, side) is not none }
}

// Whether a lump has visible cells, but no more than the limit, and has others too, and the next
// chunk relies on none of them.
pub spec fn are_stray<Cell: Owned + Copy + Equal, Look: Owned + Copy + Equal>(
  rules: Rules<Cell, Look>,
  cells: Volume<Cell>,
  region: Region,
  lump: Region,
  limit: SpeckLimit,
) -> Bool {
  opaque

  claim if limit == 0 { not result }

  1 <= visible_in(rules, cells, lump) <= limit
    and (any cell: Point {
      lump.has(cell) and cells.region.has(cell) and not is_visible(rules, cells.item(cell))
    })
    and every cell: Point {
      if lump.has(cell) { not may_hide_a_face(rules, cells, region, cell) }
    }
}

// The number of visible cells in a box.
spec fn visible_in<Cell: Owned + Copy + Equal, Look: Owned + Copy + Equal>(
  rules: Rules<Cell, Look>,
  cells: Volume<Cell>,
  box: Region,
) -> Int {
  opaque
  range_list(box.low.z, box.high.z + 1).sum(z => visible_in_layer(rules, cells, box, z))
}

spec fn visible_in_layer<Cell: Owned + Copy + Equal, Look: Owned + Copy + Equal>(
  rules: Rules<Cell, Look>,
  cells: Volume<Cell>,
  box: Region,
  z: Int,
) -> Int {
  range_list(box.low.y, box.high.y + 1).sum(y => visible_in_row(rules, cells, box, y, z))
}

spec fn visible_in_row<Cell: Owned + Copy + Equal, Look: Owned + Copy + Equal>(
  rules: Rules<Cell, Look>,
  cells: Volume<Cell>,
  box: Region,
  y: Int,
  z: Int,
) -> Int {
  Region { low, high } = cells.region
  range_list(box.low.x, box.high.x + 1).count(x => {
    low.x <= x <= high.x
      and low.y <= y <= high.y
      and low.z <= z <= high.z
      and is_visible(rules, cells.item(Point { x, y, z }))
  })
}

proof fn row_is_counted<Cell: Owned + Copy + Equal, Look: Owned + Copy + Equal>(
  rules: Rules<Cell, Look>,
  cells: Volume<Cell>,
  box: Region,
  y: Int,
  z: Int,
  row: [Cell],
) {
  require box.has(Point { x: box.low.x, y, z }),
    cells.region.has(box.low),
    cells.region.has(box.high)
  require row.size == box.high.x - box.low.x + 1
  require every at in 0..row.size {
    identical(row[at], cells.item(Point { x: box.low.x + at, y, z }))
  }

  claim row.count(cell => rules.has_any_look(cell)) == visible_in_row(rules, cells, box, y, z)
}
