// Why each edit keeps the palettes up to date.

part of world

spec fn World.agrees_with(self, id: ChunkId, palette: Palette<Cell>) -> Bool {
  agrees(@chunk_size, @background, @chunks, id, palette)
}

// This takes fields and not a World, so that it plainly doesn't depend on the other palettes.
spec fn agrees<Cell: Owned + Copy + Equal>(
  size: ChunkSize,
  background: Cell,
  chunks: Chunks<Cell>,
  id: ChunkId,
  palette: Palette<Cell>,
) -> Bool {
  opaque
  size.is_region_of(id, palette.layout.region) and every point: Point {
    if size.touches(id, point) {
      palette.shows(point, cell_in(size, background, chunks, point))
    }
  }
}

spec fn Paint.puts(self, point: Point, cell: Cell) -> Bool {
  match self {
    :cells(cells) => cells.region.has(point) and identical(cell, cells.item(point))
    :all(only) => identical(cell, only)
  }
}

// Whether a palette shows the paint in a region, and elsewhere what it showed before.
spec fn is_repainted<Cell: Owned + Copy + Equal>(
  palette: Palette<Cell>,
  before: Palette<Cell>,
  region: Region,
  paint: Paint<Cell>,
) -> Bool {
  palette.layout == before.layout and every point: Point, cell: Cell {
    if palette.layout.region.touches(point)
        and if region.has(point) { paint.puts(point, cell) } else { before.shows(point, cell) } {
      palette.shows(point, cell)
    }
  }
}

// Whether just the listed palettes have been repainted. Some may have been dropped.
spec fn are_repainted<Cell: Owned + Copy + Equal>(
  palettes: Palettes<Cell>,
  kept: Palettes<Cell>,
  ids: [ChunkId],
  region: Region,
  paint: Paint<Cell>,
) -> Bool {
  opaque
  every id, palette in palettes {
    kept.get(id) is some(before)
      and if ids.has(id) {
        is_repainted(palette, before, region, paint)
      } else {
        identical(palette, before)
      }
  }
}

// It's enough to repaint the palettes of the stale chunks.
proof fn repainted_palettes_agree<Cell: Owned + Copy + Equal>(
  before: World<Cell>,
  after: World<Cell>,
  palettes: Palettes<Cell>,
  ids: [ChunkId],
  region: Region,
  paint: Paint<Cell>,
) {
  require after.chunk_size == before.chunk_size
  require are_repainted(palettes, before.palettes, ids, region, paint)
  require every id: ChunkId {
    if palettes.has(id) {
      after.has_chunk(id) and (ids.has(id) or not after.is_stale(before, id))
    }
  }

  require every point: Point {
    if region.has(point) {
      paint.puts(point, after.cell_at(point))
        or (paint is :all(cell) and after.has_stored(point, cell))
    } else {
      identical(after.cell_at(point), before.cell_at(point))
    }
  }

  claim every id, palette in palettes {
    after.has_chunk(id) and after.agrees_with(id, palette)
  } by {
    prove before.palettes.has(id)
    earlier = before.palettes[id]
    prove before.agrees_with(id, earlier) and palette.layout == earlier.layout
    prove after.chunk_size.is_region_of(id, palette.layout.region)
    prove every point: Point {
      if after.chunk_size.touches(id, point) { palette.shows(point, after.cell_at(point)) }
    } by {
      (was, now) = (before.cell_at(point), after.cell_at(point))
      prove earlier.shows(point, was) and palette.layout.region.touches(point)
      if not ids.has(id) {
        prove identical(palette, earlier) and is_same(now, was)
        equal_cells_show_alike(palette, point, was, now)
      } else {
        prove is_repainted(palette, earlier, region, paint)
        if region.has(point) and paint is :all(cell) {
          prove paint.puts(point, cell) and palette.shows(point, cell)
          equal_cells_show_alike(palette, point, cell, now)
        }
      }
    }
  }
}
