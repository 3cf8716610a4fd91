// The package's claims are proved for the types and rules that it's given here. Each cell and each
// look is a number, and the rules are arbitrary tables, so they stand for any that a user could
// write.
//
// The package has no `proved require`, since each program that imports it would have to prove that
// again for its own types, and a float's `==` breaks such proofs.

import ./skins { ChunkId, ChunkSize, Point, Rectangle, Region, Side, Tables, World }
import ./src/world { only_stale_skins_change, plain_skin }

// Counts the rectangles over one face, in the skin of any chunk.
pub fn times_covered(
  grid: World<Int>,
  tables: Tables,
  id: ChunkId,
  cell: Point,
  side: Side,
) -> Int {
  spec is_exposed = tables.looks.has((grid.get(cell), side))
    and not tables.hidden.has((grid.get(cell.step(side)), grid.get(cell), side))

  // There are no holes and no overlaps, even between chunks, and nothing buried is drawn.
  claim result == Int(is_exposed and grid.has_chunk(id) and grid.chunk_size.chunk_of(cell) == id)

  grid.skin(id, tables.rules()).count(rectangle => rectangle.covers(cell, side))
}

pub fn skin(grid: World<Int>, tables: Tables, id: ChunkId) -> List<Rectangle<Int>> {
  // No face is drawn with another's look.
  claim every rectangle in result {
    every cell: Point {
      if rectangle.cells.has(cell) {
        tables.looks.get((grid.get(cell), rectangle.side)) == rectangle.look
      }
    }
  }

  grid.skin(id, tables.rules())
}

// The tuning changed no rectangle, and nor did it change their order.
pub fn agrees_with_the_plain_mesher(grid: World<Int>, tables: Tables, id: ChunkId) -> Bool {
  claim result

  rules = tables.rules()
  (fast, plain) = (grid.skin(id, rules), plain_skin(grid, id, rules))
  proof only_stale_skins_change(grid, fast, grid, plain, id, rules)
  fast == plain
}

pub type Edit =
  | set(Point, Int)
  | fill(Region, Int)
  | put_chunk(ChunkId, List<Int>)
  | remove_chunk(ChunkId)

// Whatever the edit and whichever the chunk, rebuilding its skin only if it's named gives the same
// rectangles as rebuilding it regardless. An edit that's refused names nothing.
pub fn rebuilding_the_named_is_enough(
  edit grid: World<Int>,
  change: Edit,
  tables: Tables,
  id: ChunkId,
) -> Bool {
  claim result

  rules = tables.rules()
  kept = grid.skin(id, rules)
  named = apply(edit grid, change) catch _ { List<ChunkId>() }
  rebuilt = grid.skin(id, rules)
  proof only_stale_skins_change(old grid, kept, grid, rebuilt, id, rules)
  named.has(id) or kept == rebuilt
}

fn apply(edit grid: World<Int>, change: Edit) -> List<ChunkId> {
  match change {
    :set(point, cell) => grid.set(point, cell)
    :fill(region, cell) => grid.fill(region, cell)
    :put_chunk(id, cells) => grid.put_chunk(id, cells)
    :remove_chunk(id) => grid.remove_chunk(id)
  }
}
