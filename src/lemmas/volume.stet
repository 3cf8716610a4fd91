// Facts about where a volume keeps each cell, and the invariants of its loops.

part of volume

pub proof fn steps_add_the_stride(region: Region, cell: Point, side: Side) {
  claim exact_index(region, cell.step(side, 1))
    == exact_index(region, cell) + exact_stride(region, side)
  claim exact_index(region, cell.step(side, -1))
    == exact_index(region, cell) - exact_stride(region, side)
}

pub proof fn cells_follow_their_rows(region: Region) {
  claim every cell: Point {
    exact_index(region, cell) == row_index(region, cell.y, cell.z) + cell.x - region.low.x
  }
}

pub proof fn rows_follow_each_other(region: Region, y: Int, z: Int) {
  claim row_index(region, region.low.y, region.low.z) == 0
  claim row_index(region, region.low.y, region.high.z + 1) == exact_count(region)
  claim row_index(region, y + 1, z) == row_index(region, y, z) + region.high.x - region.low.x + 1
  claim row_index(region, region.low.y, z + 1) == row_index(region, region.high.y + 1, z)
}

proof fn index_is_in_range(region: Region, cell: Point) {
  about exact_index(region, cell)
  claim if region.has(cell) { 0 <= exact_index(region, cell) < exact_count(region) }
}

proof fn indexes_are_in_order(region: Region, a: Point, b: Point) {
  about exact_index(region, a), exact_index(region, b)
  claim if region.has(a) and region.has(b) and a.is_before(b.x, b.y, b.z) {
    exact_index(region, a) < exact_index(region, b)
  }

  claim if a.y == b.y and a.z == b.z {
    exact_index(region, a) - a.x == exact_index(region, b) - b.x
  }
}

pub proof fn same_cells_are_one_volume<Item: Owned + Copy>(a: Volume<Item>, b: Volume<Item>) {
  require a.region == b.region
  require every cell: Point {
    if a.region.has(cell) { identical(a.item(cell), b.item(cell)) }
  }

  claim identical(a, b)

  prove every at in 0..a.items.size { identical(a.items[at], b.items[at]) } by {
    prove exact_index(a.region, cell_with_index(a.region, at)) == at
  }
}

spec fn cell_with_index(region: Region, index: Int) -> Point {
  opaque

  claim if not region.is_empty() and 0 <= index < exact_count(region) {
    region.has(result) and exact_index(region, result) == index
  }

  if region.is_empty() or not (0 <= index < exact_count(region)) { return region.low }
  Region { low, high } = region
  (width, height) = (high.x - low.x + 1, high.y - low.y + 1)
  row = index / width
  depth = high.z - low.z + 1
  proof quotient_is_below(index, width, depth * height)
  proof quotient_is_below(row, height, depth)
  Point { x: low.x + index % width, y: low.y + row % height, z: low.z + row / height }
}

proof fn index_leads_back(region: Region, cell: Point) {
  claim if region.has(cell) { cell_with_index(region, exact_index(region, cell)) == cell }
}

proof fn row_is_pasted<Item: Owned + Copy>(
  before: Volume<Item>,
  after: Volume<Item>,
  source: Volume<Item>,
  first: Point,
  length: Int,
) {
  spec to = exact_index(before.region, first)
  spec from = exact_index(source.region, first)

  require after.region == before.region and length > 0
  require before.region.has(first) and first.x + length - 1 <= before.region.high.x
  require source.region.has(first) and first.x + length - 1 <= source.region.high.x
  require every at in 0..after.items.size {
    if to <= at < to + length {
      source.items.get(from + at - to) is some(item) and identical(after.items[at], item)
    } else {
      identical(after.items[at], before.items[at])
    }
  }

  claim every cell: Point {
    if after.region.has(cell) {
      is_in_row = cell.y == first.y and cell.z == first.z and first.x <= cell.x < first.x + length
      identical(after.item(cell), if is_in_row { source.item(cell) } else { before.item(cell) })
    }
  }

  prove exact_index(before.region, Point { ..first, x: first.x + length - 1 }) == to + length - 1
}

proof fn quotient_is_below(number: Int, divisor: Int, limit: Int) {
  require divisor > 0 and 0 <= number < limit * divisor
  claim 0 <= number / divisor < limit
}

spec fn Volume.is_filled_to(
  self,
  x: Int,
  y: Int,
  z: Int,
  before: Volume<Item>,
  region: Region,
  item: Item,
) -> Bool {
  @region == before.region and every cell: Point {
    if @region.has(cell) {
      is_done = region.has(cell) and cell.is_before(x, y, z)
      identical(@item(cell), if is_done { item } else { before.item(cell) })
    }
  }
}

spec fn Volume.is_pasted_to(
  self,
  x: Int,
  y: Int,
  z: Int,
  before: Volume<Item>,
  source: Volume<Item>,
) -> Bool {
  @region == before.region and every cell: Point {
    if @region.has(cell) {
      is_done = source.region.has(cell) and cell.is_before(x, y, z)
      identical(@item(cell), if is_done { source.item(cell) } else { before.item(cell) })
    }
  }
}
