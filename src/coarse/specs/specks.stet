// Which specks are left out. This is only for proofs.

part of specks

// Whether a lump has visible cells, but no more than the limit, and has others too, and none of
// them stays on a wall.
pub spec fn are_stray<Cell: Owned + Copy + Equal, Look: Owned + Copy + Equal>(
  rules: Rules<Cell, Look>,
  cells: Volume<Cell>,
  region: Region,
  lump: Region,
  limit: SpeckLimit,
) -> Bool {
  opaque

  claim if limit == 0 { not result }

  1 <= visible_in(rules, cells, lump) <= limit
    and (any cell: Point {
      lump.has(cell) and cells.region.has(cell) and not is_visible(rules, cells.item(cell))
    })
    and every cell: Point {
      if lump.has(cell) { not stays_on_a_wall(rules, cells, region, cell) }
    }
}

// The number of visible cells in a box.
spec fn visible_in<Cell: Owned + Copy + Equal, Look: Owned + Copy + Equal>(
  rules: Rules<Cell, Look>,
  cells: Volume<Cell>,
  box: Region,
) -> Int {
  opaque
  range_list(box.low.z, box.high.z + 1).sum(z => visible_in_layer(rules, cells, box, z))
}

spec fn visible_in_layer<Cell: Owned + Copy + Equal, Look: Owned + Copy + Equal>(
  rules: Rules<Cell, Look>,
  cells: Volume<Cell>,
  box: Region,
  z: Int,
) -> Int {
  range_list(box.low.y, box.high.y + 1).sum(y => visible_in_row(rules, cells, box, y, z))
}

spec fn visible_in_row<Cell: Owned + Copy + Equal, Look: Owned + Copy + Equal>(
  rules: Rules<Cell, Look>,
  cells: Volume<Cell>,
  box: Region,
  y: Int,
  z: Int,
) -> Int {
  Region { low, high } = cells.region
  range_list(box.low.x, box.high.x + 1).count(x => {
    low.x <= x <= high.x
      and low.y <= y <= high.y
      and low.z <= z <= high.z
      and is_visible(rules, cells.item(Point { x, y, z }))
  })
}

proof fn row_is_counted<Cell: Owned + Copy + Equal, Look: Owned + Copy + Equal>(
  rules: Rules<Cell, Look>,
  cells: Volume<Cell>,
  box: Region,
  y: Int,
  z: Int,
  row: [Cell],
) {
  require box.has(Point { x: box.low.x, y, z }),
    cells.region.has(box.low),
    cells.region.has(box.high)
  require row.size == box.high.x - box.low.x + 1
  require every at in 0..row.size {
    identical(row[at], cells.item(Point { x: box.low.x + at, y, z }))
  }

  claim row.count(cell => rules.is_visible(cell)) == visible_in_row(rules, cells, box, y, z)
}

// A lump that has other cells loses its one speck, if nothing next to that is visible and it isn't
// in a corner.
pub proof fn lone_speck_is_stray<Cell: Owned + Copy + Equal, Look: Owned + Copy + Equal>(
  rules: Rules<Cell, Look>,
  cells: Volume<Cell>,
  region: Region,
  lump: Region,
  limit: SpeckLimit,
  speck: Point,
) {
  spec low = region.low
  spec high = region.high

  require can_be_cut(region), cells.region == region.with_border(), limit > 0
  require region.has(lump.low), region.has(lump.high), lump.has(speck), lump.low != lump.high
  require low.x < speck.x < high.x or low.y < speck.y < high.y or low.z < speck.z < high.z
  require every side: Side { not is_visible(rules, cells.item(speck.step(side))) }
  require every cell: Point {
    if lump.has(cell) { is_visible(rules, cells.item(cell)) == (cell == speck) }
  }

  claim are_stray(rules, cells, region, lump, limit)

  prove every y in lump.low.y..=lump.high.y {
    every z in lump.low.z..=lump.high.z {
      visible_in_row(rules, cells, lump, y, z) == Int(y == speck.y and z == speck.z)
    }
  } by {
    one_is_counted(
      lump.low.x,
      lump.high.x + 1,
      speck.x,
      Int(y == speck.y and z == speck.z),
      x => Int(x == speck.x and y == speck.y and z == speck.z),
    )
  }

  prove every z in lump.low.z..=lump.high.z {
    visible_in_layer(rules, cells, lump, z) == Int(z == speck.z)
  } by {
    one_is_counted(
      lump.low.y,
      lump.high.y + 1,
      speck.y,
      Int(z == speck.z),
      y => visible_in_row(rules, cells, lump, y, z),
    )
  }

  one_is_counted(
    lump.low.z,
    lump.high.z + 1,
    speck.z,
    1,
    z => visible_in_layer(rules, cells, lump, z),
  )

  // Away from a corner, each square that the speck is in has one of its neighbors too.
  prove every wall: Side {
    region.has(speck.step(wall)) or not is_in_a_square(rules, cells, region, speck, wall)
  }
}

// A sum whose terms are all 0 but one comes to that one.
proof fn one_is_counted(start: Int, end: Int, only: Int, amount: Int, count: fn(Int) -> Int) {
  require every at in start..end {
    count(at) == if at == only { amount } else { 0 }
  }

  claim range_list(start, end).sum(count) == if start <= only < end { amount } else { 0 }
  decreases max(end - start, 0)

  if start < end { one_is_counted(start, end - 1, only, amount, count) }
}
