// Facts about where a volume keeps each cell, and the invariants of its loops.

part of volume

pub proof fn steps_add_the_stride(region: Region, cell: Point, side: Side) {
  claim exact_index(region, cell.step(side, 1))
    == exact_index(region, cell) + exact_stride(region, side)
  claim exact_index(region, cell.step(side, -1))
    == exact_index(region, cell) - exact_stride(region, side)
}

proof fn index_is_in_range(region: Region, cell: Point) {
  about exact_index(region, cell)
  claim if region.has(cell) { 0 <= exact_index(region, cell) < exact_count(region) }
}

proof fn indexes_are_in_order(region: Region, a: Point, b: Point) {
  about exact_index(region, a), exact_index(region, b)
  claim if region.has(a) and region.has(b) and a.is_before(b.x, b.y, b.z) {
    exact_index(region, a) < exact_index(region, b)
  }

  claim if a.y == b.y and a.z == b.z {
    exact_index(region, a) - a.x == exact_index(region, b) - b.x
  }
}

pub proof fn same_cells_are_one_volume<Item: Owned + Copy>(a: Volume<Item>, b: Volume<Item>) {
  require a.region == b.region
  require every cell: Point {
    if a.region.has(cell) { identical(a.item(cell), b.item(cell)) }
  }

  claim identical(a, b)

  prove every at in 0..a.items.size { identical(a.items[at], b.items[at]) } by {
    index_has_a_cell(a.region, at)
  }
}

proof fn index_has_a_cell(region: Region, index: Int) {
  require not region.is_empty() and 0 <= index < exact_count(region)
  claim any cell: Point { region.has(cell) and exact_index(region, cell) == index }

  Region { low, high } = region
  (width, height) = (high.x - low.x + 1, high.y - low.y + 1)
  row = index / width
  depth = high.z - low.z + 1
  quotient_is_below(index, width, depth * height)
  quotient_is_below(row, height, depth)
  found = Point { x: low.x + index % width, y: low.y + row % height, z: low.z + row / height }
  prove region.has(found) and exact_index(region, found) == index
}

proof fn quotient_is_below(number: Int, divisor: Int, limit: Int) {
  require divisor > 0 and 0 <= number < limit * divisor
  claim 0 <= number / divisor < limit
}

spec fn Volume.is_filled_to(
  self,
  x: Int,
  y: Int,
  z: Int,
  before: Volume<Item>,
  region: Region,
  item: Item,
) -> Bool {
  @region == before.region and every cell: Point {
    if @region.has(cell) {
      is_done = region.has(cell) and cell.is_before(x, y, z)
      identical(@item(cell), if is_done { item } else { before.item(cell) })
    }
  }
}

spec fn Volume.is_pasted_to(
  self,
  x: Int,
  y: Int,
  z: Int,
  before: Volume<Item>,
  source: Volume<Item>,
) -> Bool {
  @region == before.region and every cell: Point {
    if @region.has(cell) {
      is_done = source.region.has(cell) and cell.is_before(x, y, z)
      identical(@item(cell), if is_done { source.item(cell) } else { before.item(cell) })
    }
  }
}
