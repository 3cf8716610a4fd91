// Dense storage for a box of cells.

part lemmas/volume

import ./space { Point, Region, Side }

// An item for each cell of a region, in the order of Region.points.
pub type Volume<Item: Owned + Copy> { pub readonly region: Region, pub readonly items: List<Item> }
  claim not @region.is_empty() and @items.size == exact_count(@region)

// What `at` returns, for claims.
pub spec fn Volume.item(self, cell: Point) -> Item {
  require @region.has(cell)

  proof index_is_in_range(@region, cell)

  @items[exact_index(@region, cell)]
}

pub fn Volume.new(region: Region, take items: List<Item>) -> Volume<Item> {
  require not region.is_empty(), items.size == cell_count(region)

  Volume { region, items }
}

pub fn Volume.filled(region: Region, item: Item) -> Volume<Item> {
  claim result.region == region
  claim every cell: Point {
    if region.has(cell) { identical(result.item(cell), item) }
  }

  Volume.new(region, List.filled(cell_count(region), item))
}

// A volume that only a proof builds.
pub spec fn volume_of<Item: Owned + Copy>(
  region: Region,
  item_at: fn(Point) -> Item,
) -> Volume<Item> {
  opaque

  require not region.is_empty(), exact_count(region) <= 1 << 48
  claim result.region == region
  claim every cell: Point {
    if region.has(cell) { identical(result.item(cell), item_at(cell)) }
  } by {
    index_leads_back(region, cell)
  }

  Volume {
    region,
    items: range_list(0, exact_count(region)).map(at => item_at(cell_with_index(region, at))),
  }
}

pub fn Volume.at(self, cell: Point) -> read Item {
  require @region.has(cell)
  claim identical(result, @item(cell))
  claim never panics

  @items[index_of(@region, cell)]
}

pub fn Volume.set(edit self, cell: Point, take item: Item) {
  require @region.has(cell)
  claim @region == old @region
  claim every other: Point {
    if @region.has(other) {
      identical(@item(other), if other == cell { old item } else { (old self).item(other) })
    }
  }

  @items[index_of(@region, cell)] = item
}

// Sets the cells that this volume shares with a region.
pub fn Volume.fill(edit self, region: Region, item: Item) {
  claim @region == old @region
  claim every cell: Point {
    if @region.has(cell) {
      identical(@item(cell), if region.has(cell) { item } else { (old self).item(cell) })
    }
  }

  common = @region.overlap(region)
  if common.is_empty() { return }

  Region { low, high } = common
  for z in low.z..high.z + 1 {
    for y in low.y..high.y + 1 {
      for x in low.x..high.x + 1 {
        invariant @is_filled_to(x, y, z, old self, region, item)

        @set(Point(x, y, z), item)
      }
    }
  }
}

// Copies a box of this volume's cells.
pub fn Volume.part(self, box: Region) -> Volume<Item> {
  require not box.is_empty(), @region.has(box.low), @region.has(box.high)
  claim result.region == box
  claim every cell: Point {
    if box.has(cell) { identical(result.item(cell), @item(cell)) }
  }

  var part = Volume.filled(box, @at(box.low))
  part.paste(self)
  part
}

// Copies in the cells that this volume shares with another. It only works out an index for each
// layer, and not for each row.
pub simd fn Volume.paste(edit self, source: Volume<Item>) {
  claim @region == old @region
  claim every cell: Point {
    if @region.has(cell) {
      identical(
        @item(cell),
        if source.region.has(cell) { source.item(cell) } else { (old self).item(cell) },
      )
    }
  }

  common = @region.overlap(source.region)
  if common.is_empty() { return }

  (length, to_step, from_step) =
    (row_length(common), row_length(@region), row_length(source.region))
  for z in common.low.z..common.high.z + 1 {
    corner = Point { ..common.low, z }
    var to = index_of(@region, corner), from = index_of(source.region, corner)
    for y in common.low.y..common.high.y + 1 {
      invariant @is_pasted_to(common.low.x, y, z, old self, source)
      invariant to == exact_index(@region, Point { ..corner, y })
      invariant from == exact_index(source.region, Point { ..corner, y })

      spec before = self
      copy_span(edit @items, to, source.items, from, length)
      proof row_is_pasted(before, self, source, Point { ..corner, y }, length)
      to += to_step
      from += from_step
    }
  }
}

// A wall's rows are single cells, and the usual chunk's take a few vector instructions.
inline fn copy_span<Item: Owned + Copy>(
  edit target: [Item],
  to: Int,
  source: [Item],
  from: Int,
  length: Int,
) {
  claim every at in 0..target.size {
    identical(
      target[at],
      if to <= at < to + length { source[from + at - to] } else { (old target)[at] },
    )
  }

  match length {
    1 => target[to] = source[from]
    32 => copy_row(edit target[to..to + 32], source[from..from + 32])
    else => copy_row(edit target[to..to + length], source[from..from + length])
  }
}

fn copy_row<Item: Owned + Copy>(edit target: [Item], source: [Item]) {
  require target.size == source.size
  claim identical(target, source)

  for at, item in source { target[at] = item }
}

fn row_length(region: Region) -> Int { region.high.x - region.low.x + 1 }

fn rows_per_layer(region: Region) -> Int { region.high.y - region.low.y + 1 }

pub fn cell_count(region: Region) -> Int {
  claim result == exact_count(region)

  (region.high.z - region.low.z + 1) * rows_per_layer(region) * row_length(region)
}

// Where a cell's item is in a volume of this region.
pub inline fn index_of(region: Region, cell: Point) -> Int {
  require region.has(cell)
  claim result == exact_index(region, cell)

  proof index_is_in_range(region, cell)
  row = (cell.z - region.low.z) * rows_per_layer(region) + (cell.y - region.low.y)
  prove row >= 0 and row * row_length(region) + (cell.x - region.low.x) == exact_index(region, cell)
  row * row_length(region) + (cell.x - region.low.x)
}

// How much a cell's index grows with a step toward a side.
pub fn stride(region: Region, side: Side) -> Int {
  claim result == exact_stride(region, side)

  (side.dz * rows_per_layer(region) + side.dy) * row_length(region) + side.dx
}

pub spec fn exact_count(region: Region) -> Int {
  Region { low, high } = region
  (high.z - low.z + 1) * (high.y - low.y + 1) * (high.x - low.x + 1)
}

pub spec fn exact_index(region: Region, cell: Point) -> Int {
  opaque
  Region { low, high } = region
  ((cell.z - low.z) * (high.y - low.y + 1) + (cell.y - low.y)) * (high.x - low.x + 1)
    + (cell.x - low.x)
}

// The index of the first cell of a row.
pub spec fn row_index(region: Region, y: Int, z: Int) -> Int {
  opaque
  Region { low, high } = region
  ((z - low.z) * (high.y - low.y + 1) + (y - low.y)) * (high.x - low.x + 1)
}

pub spec fn exact_stride(region: Region, side: Side) -> Int {
  opaque
  Region { low, high } = region
  (side.dz * (high.y - low.y + 1) + side.dy) * (high.x - low.x + 1) + side.dx
}
