// The package's claims are proved for the types and rules that it's given here. Each cell and each
// look is a number, and the rules are arbitrary tables, so they stand for any that a user could
// write.

import ./skins { ChunkId, ChunkSize, Point, Rectangle, Region, Rules, Side, World }

pub data Tables { looks: Map<(Int, Side), Int>, hidden: Set<(Int, Int, Side)>, shady: Set<Int> }

pub fn Tables.rules(self) -> Rules<Int, Int> {
  Rules {
    look: look(_, _, @looks),
    hides: hides(_, _, _, @hidden),
    casts_shade: casts_shade(_, @shady),
  }
}

fn look(cell: Int, side: Side, looks: Map<(Int, Side), Int>) -> Int? { looks.get((cell, side)) }

fn hides(neighbor: Int, cell: Int, side: Side, hidden: Set<(Int, Int, Side)>) -> Bool {
  hidden.has((neighbor, cell, side))
}

fn casts_shade(cell: Int, shady: Set<Int>) -> Bool { shady.has(cell) }

pub fn skin(world: World<Int>, id: ChunkId, tables: Tables) -> List<Rectangle<Int>> {
  world.skin(id, tables.rules())
}
