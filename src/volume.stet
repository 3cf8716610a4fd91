// Dense storage for a box of cells.

import ./space { Point, Region, Side }

// An item for each cell of a region, in the order of Region.points.
pub type Volume<Item: Owned + Copy> { pub readonly region: Region, pub readonly items: List<Item> }

pub fn Volume.new(region: Region, take items: List<Item>) -> Volume<Item> {
  require not region.is_empty(), items.size == cell_count(region)

  Volume { region, items }
}

pub fn Volume.filled(region: Region, item: Item) -> Volume<Item> {
  Volume.new(region, List.filled(cell_count(region), item))
}

pub fn Volume.at(self, cell: Point) -> read Item {
  require @region.has(cell)

  @items[index_of(@region, cell)]
}

pub fn Volume.set(edit self, cell: Point, take item: Item) {
  require @region.has(cell)

  @items[index_of(@region, cell)] = item
}

// Sets the cells that this volume shares with a region.
pub fn Volume.fill(edit self, region: Region, item: Item) {
  Region { low, high } = @region.overlap(region)
  for z in low.z..high.z + 1 {
    for y in low.y..high.y + 1 {
      for x in low.x..high.x + 1 { @set(Point(x, y, z), item) }
    }
  }
}

// Copies in the cells that this volume shares with another, a row at a time.
pub fn Volume.paste(edit self, source: Volume<Item>) {
  common = @region.overlap(source.region)
  if common.is_empty() { return }

  length = row_length(common)
  for z in common.low.z..common.high.z + 1 {
    for y in common.low.y..common.high.y + 1 {
      start = Point(common.low.x, y, z)
      from = index_of(source.region, start)
      to = index_of(@region, start)
      copy_row(edit @items[to..to + length], source.items[from..from + length])
    }
  }
}

fn copy_row<Item: Owned + Copy>(edit target: [Item], source: [Item]) {
  require target.size == source.size

  for at, item in source { target[at] = item }
}

pub fn row_length(region: Region) -> Int { region.high.x - region.low.x + 1 }

fn rows_per_layer(region: Region) -> Int { region.high.y - region.low.y + 1 }

pub fn cell_count(region: Region) -> Int {
  (region.high.z - region.low.z + 1) * rows_per_layer(region) * row_length(region)
}

// Where a cell's item is in a volume of this region.
pub fn index_of(region: Region, cell: Point) -> Int {
  row = (cell.z - region.low.z) * rows_per_layer(region) + (cell.y - region.low.y)
  row * row_length(region) + (cell.x - region.low.x)
}

// How much a cell's index grows with a step toward a side.
pub fn stride(region: Region, side: Side) -> Int {
  (side.dz * rows_per_layer(region) + side.dy) * row_length(region) + side.dx
}
