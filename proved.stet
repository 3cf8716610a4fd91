// The package's claims are proved for the types and rules that it's given here. Each cell and each
// look is a number, and the rules are arbitrary tables, so they stand for any that a user could
// write.
//
// The claims about skins are proved of `plain_skin`. That `World.skin` agrees with it is only
// tested.
//
// The package has no `proved require`, since each program that imports it would have to prove that
// again for its own types, and a float's `==` breaks such proofs.

import ./skins { ChunkId, ChunkSize, Point, Rectangle, Region, Rules, Side, World }
import ./src/meaning { is_skin, there_is_one_skin }
import ./src/tables { Tables }
import ./src/volume { Volume }
import ./src/world { only_stale_skins_change, plain_skin }

// Counts the rectangles over one face, in the skin of any chunk.
pub fn times_covered(
  grid: World<Int>,
  tables: Tables,
  id: ChunkId,
  cell: Point,
  side: Side,
) -> Int {
  spec is_exposed = tables.looks.has((grid.get(cell), side))
    and not tables.hidden.has((grid.get(cell.step(side)), grid.get(cell), side))

  // There are no holes and no overlaps, even between chunks, and nothing buried is drawn.
  claim result == Int(is_exposed and grid.has_chunk(id) and grid.chunk_size.chunk_of(cell) == id)

  plain_skin(grid, id, tables.rules()).count(rectangle => rectangle.covers(cell, side))
}

pub fn skin(grid: World<Int>, tables: Tables, id: ChunkId) -> List<Rectangle<Int>> {
  // No face is drawn with another's look.
  claim every rectangle in result {
    every cell: Point {
      if rectangle.cells.has(cell) {
        tables.looks.get((grid.get(cell), rectangle.side)) == rectangle.look
      }
    }
  }

  plain_skin(grid, id, tables.rules())
}

pub type Edit =
  | set(Point, Int)
  | fill(Region, Int)
  | put_chunk(ChunkId, List<Int>)
  | remove_chunk(ChunkId)

// Whatever the edit and whichever the chunk, rebuilding its skin only if it's named gives the same
// rectangles as rebuilding it regardless. An edit that's refused names nothing.
pub fn rebuilding_the_named_is_enough(
  edit grid: World<Int>,
  change: Edit,
  tables: Tables,
  id: ChunkId,
) -> Bool {
  claim result

  rules = tables.rules()
  kept = plain_skin(grid, id, rules)
  named = apply(edit grid, change) catch _ { List<ChunkId>() }
  rebuilt = plain_skin(grid, id, rules)
  proof only_stale_skins_change(old grid, grid, id, rules)
  named.has(id) or kept == rebuilt
}

fn apply(edit grid: World<Int>, change: Edit) -> List<ChunkId> {
  match change {
    :set(point, cell) => grid.set(point, cell)
    :fill(region, cell) => grid.fill(region, cell)
    :put_chunk(id, cells) => grid.put_chunk(id, cells)
    :remove_chunk(id) => grid.remove_chunk(id)
  }
}

pub proof fn a_skin_is_unique(
  a: List<Rectangle<Int>>,
  b: List<Rectangle<Int>>,
  rules: Rules<Int, Int>,
  cells: Volume<Int>,
) {
  claim if is_skin(a, rules, cells) and is_skin(b, rules, cells) { a == b }

  there_is_one_skin(a, b, rules, cells)
}
