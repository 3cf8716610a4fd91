// Each exposed face is covered once, by a rectangle with its look, and no other face is covered.

part of proved

// Counts the rectangles over one face, in the skin of any chunk.
pub fn times_covered(
  world: World<Int>,
  tables: Tables,
  id: ChunkId,
  cell: Point,
  side: Side,
) -> Int {
  spec is_exposed = tables.looks.has((world.get(cell), side))
    and not tables.hidden.has((world.get(cell.step(side)), world.get(cell), side))

  // There are no holes and no overlaps, even between chunks, and nothing buried is drawn.
  claim result == Int(is_exposed and world.has_chunk(id) and world.chunk_size.chunk_of(cell) == id)

  world.skin(id, tables.rules()).count(rectangle => rectangle.covers(cell, side))
}

pub fn skin(world: World<Int>, tables: Tables, id: ChunkId) -> List<Rectangle<Int>> {
  // No face is drawn with another's look.
  claim every rectangle in result {
    every cell: Point {
      if rectangle.cells.has(cell) {
        tables.looks.get((world.get(cell), rectangle.side)) == rectangle.look
      }
    }
  }

  // Faces do merge: no two rectangles that are alike share a whole edge.
  claim every a in 0..result.size {
    every b in 0..result.size { not could_be_one(result[a], result[b]) }
  } by {
    skin_is_merged(result, world, id, tables.rules())
  }

  world.skin(id, tables.rules())
}

pub fn times_covered_in_own_skin(
  own: OwnCells,
  tables: Tables,
  region: Region,
  cell: Point,
  side: Side,
) -> Int {
  spec is_exposed = tables.looks.has((own.get(cell), side))
    and not tables.hidden.has((own.get(cell.step(side)), own.get(cell), side))

  // There are no holes and no overlaps, and nothing buried is drawn.
  claim result == Int(region.has(cell) and is_exposed)

  own_skin(own, tables, region).count(rectangle => rectangle.covers(cell, side))
}

pub fn own_skin(own: OwnCells, tables: Tables, region: Region) -> List<Rectangle<Int>> {
  claim if region.is_empty() {
    result.is_empty()
  } else {
    any cells: Volume<Int> {
      own.are_in(cells, region) and is_skin(result, tables.rules(), cells)
    }
  }

  // No face is drawn with another's look.
  claim every rectangle in result {
    every cell: Point {
      if rectangle.cells.has(cell) {
        tables.looks.get((own.get(cell), rectangle.side)) == rectangle.look
      }
    }
  }

  tables.rules().skin(region, point => own.get(point))
}

pub fn coarse_skin(
  world: World<Int>,
  tables: Tables,
  rank: fn(Int) -> Int,
  id: ChunkId,
  step: Step,
) -> List<Rectangle<Int>> {
  spec rules = tables.rules()

  claim succeeds and (world.has_chunk(id) or result.is_empty())

  // Each exposed face of a lump is covered once, with its look and shading, and nothing else is.
  claim every cell: Point, side: Side {
    if succeeds and world.has_chunk(id) {
      grid_in(world, id, rules, step, rank, 0).is_drawn_right(result, cell, side)
    }
  } by {
    lump_faces_are_covered(result, grid_in(world, id, rules, step, rank, 0), cell, side)
  }

  world.coarse_skin(id, tables.rules(), step, rank)
}

pub fn coarse_skin_without_specks(
  world: World<Int>,
  tables: Tables,
  rank: fn(Int) -> Int,
  id: ChunkId,
  step: Step,
  limit: SpeckLimit,
) -> List<Rectangle<Int>> {
  spec rules = tables.rules()

  claim succeeds and (world.has_chunk(id) or result.is_empty())

  // Each exposed face of a lump is covered once, with its look and shading, and nothing else is.
  claim every cell: Point, side: Side {
    if succeeds and world.has_chunk(id) {
      grid_in(world, id, rules, step, rank, limit).is_drawn_right(result, cell, side)
    }
  } by {
    lump_faces_are_covered(result, grid_in(world, id, rules, step, rank, limit), cell, side)
  }

  world.coarse_skin_without_specks(id, tables.rules(), step, rank, limit)
}
