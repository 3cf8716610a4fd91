// Rules that are arbitrary tables, and so stand for any that a user could write.

import ../rules { Rules }
import ../space { Side }

pub data Tables { looks: Map<(Int, Side), Int>, hidden: Set<(Int, Int, Side)>, shady: Set<Int> }

pub fn Tables.rules(self) -> Rules<Int, Int> {
  claim every cell: Int { result.casts_shade(cell) == @shady.has(cell) }

  Rules {
    look: look(_, _, @looks),
    hides: hides(_, _, _, @hidden),
    casts_shade: casts_shade(_, @shady),
  }
}

fn look(cell: Int, side: Side, looks: Map<(Int, Side), Int>) -> Int? { looks.get((cell, side)) }

fn hides(neighbor: Int, cell: Int, side: Side, hidden: Set<(Int, Int, Side)>) -> Bool {
  hidden.has((neighbor, cell, side))
}

fn casts_shade(cell: Int, shady: Set<Int>) -> Bool { shady.has(cell) }
