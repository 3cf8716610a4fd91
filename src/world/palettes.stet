// Keeps each chunk's palette in agreement with the cells in and around it.

part of world

// Gives a chunk that has no palette a new one, if its cells allow that.
fn World.start_palette(edit self, id: ChunkId) {
  if @palette_for(id) is some(palette) { @palettes[id] = palette }
}

fn World.palette_for(self, id: ChunkId) -> Palette<Cell>? {
  claim if result is some(palette) { @has_chunk(id) and @agrees_with(id, palette) }

  chunk = @chunks[id]
  if is_tiny(chunk.region) { return none }

  var palette = Palette(chunk.region, @background)
  if not palette.paint(chunk) { return none }

  around = chunk.region.with_border()
  ids = @chunk_size.chunks_in(around)
  for at, other in ids {
    invariant palette.layout.region == chunk.region
    invariant every point: Point {
      home = @chunk_size.chunk_of(point)
      if around.has(point) {
        palette.shows(
          point,
          if home == id or ids[..at].has(home) { @cell_at(point) } else { @background },
        )
      }
    }

    neighbor = @chunks.get(other) else continue
    if other != id and not palette.paint(neighbor.part(neighbor.region.overlap(around))) {
      return none
    }
  }

  palette
}

// What an edit puts in its region.
type Paint<Cell: Owned + Copy> = cells(read Volume<Cell>) | all(read Cell)

fn Paint.part(self, box: Region) -> Volume<Cell> {
  claim result.region == box
  claim every point: Point {
    if box.has(point) { @puts(point, result.item(point)) }
  }

  match self {
    :cells(cells) => cells.part(box)
    :all(cell) => Volume.filled(box, cell)
  }
}

// Tells the palettes of some chunks about an edit in a region, and drops any that run out of codes.
fn repaint<Cell: Owned + Copy + Equal>(
  edit palettes: Palettes<Cell>,
  ids: [ChunkId],
  region: Region,
  paint: Paint<Cell>,
) {
  claim are_repainted(palettes, old palettes, ids, region, paint)

  for at, id in ids {
    invariant every other, palette in palettes {
      (old palettes).get(other) is some(before)
        and if ids[..at].has(other) {
          is_repainted(palette, before, region, paint)
        } else {
          identical(palette, before)
        }
    }

    edit palette = palettes.get(id) else continue
    box = palette.layout.region.with_border().overlap(region)
    if not palette.paint(paint.part(box)) { palettes.swap_remove(id) }
  }
}
