// Why coarse skins have no cracks: a lump with a solid block is filled with one, and a patch with
// an empty block hides nothing. This is only for proofs.

import ./coarse { is_top, top_of }
import ./cuts { Step, places_are_lumps, share_a_lump, steps_lead_to_the_next_place }
import ./rules { Rules }
import ./space { Point, Side }
import ./world { World, grid_in }

// Where each block is solid or empty, one side tells which.
pub spec fn is_solid<Cell: Owned + Copy + Equal, Look: Owned + Copy + Equal>(
  rules: Rules<Cell, Look>,
  block: Cell,
) -> Bool {
  rules.look(block, :plus_y) is not none
}

// Whether each block of a world is solid or empty, and solid outranks empty.
pub spec fn are_solid_or_empty<Cell: Owned + Copy + Equal, Look: Owned + Copy + Equal>(
  world: World<Cell>,
  rules: Rules<Cell, Look>,
  rank: fn(Cell) -> Int,
) -> Bool {
  every a: Point, b: Point, side: Side {
    (block, other) = (world.cell_at(a), world.cell_at(b))
    (rules.look(block, side) is not none) == is_solid(rules, block)
      and rules.hides(block, other, side) == is_solid(rules, block)
      and (is_solid(rules, other) or not is_solid(rules, block) or rank(block) > rank(other))
  }
}

// Whether a cell's lump has a solid block. Outside the stored chunks, that's whether the background
// is solid.
pub spec fn is_in_solid_lump<Cell: Owned + Copy + Equal, Look: Owned + Copy + Equal>(
  cell: Point,
  world: World<Cell>,
  step: Step,
  rules: Rules<Cell, Look>,
) -> Bool {
  any other: Point {
    share_a_lump(cell, other, world.chunk_size, step) and is_solid(rules, world.cell_at(other))
  }
}

pub proof fn surface_is_exposed<Cell: Owned + Copy + Equal, Look: Owned + Copy + Equal>(
  world: World<Cell>,
  rules: Rules<Cell, Look>,
  rank: fn(Cell) -> Int,
  step: Step,
  cell: Point,
  side: Side,
) {
  spec id = world.chunk_size.chunk_of(cell)
  spec next = cell.step(side)

  require are_solid_or_empty(world, rules, rank), world.has_chunk(id)
  require is_in_solid_lump(cell, world, step, rules), not is_solid(rules, world.cell_at(next))
  require world.chunk_size.chunk_of(next) != id or not is_in_solid_lump(next, world, step, rules)

  claim grid_in(world, id, rules, step, rank, 0).exposes(cell, side)

  lumps = grid_in(world, id, rules, step, rank, 0)
  cuts = lumps.cuts
  places_are_lumps(world.chunk_size, id, cuts, step)
  steps_lead_to_the_next_place(cuts, cell, side)
  solid_lump_is_filled_solid(world, rules, rank, step, cell)
  block = lumps.fillings.item(cuts.place_of(cell))
  if world.chunk_size.chunk_of(next) == id {
    solid_lump_is_filled_solid(world, rules, rank, step, next)
    prove not rules.hides(lumps.fillings.item(cuts.place_of(next)), block, side)
  } else {
    prove not cuts.lumps().has(cuts.place_of(next))
    prove not rules.hides(world.cell_at(next), block, side)
    prove cuts.cells_at(cuts.place_of(next)).has(next)
      and lumps.cells.item(next) == world.cell_at(next)
  }

  prove not lumps.hides(cuts.place_of(next), block, side)
}

proof fn solid_lump_is_filled_solid<Cell: Owned + Copy + Equal, Look: Owned + Copy + Equal>(
  world: World<Cell>,
  rules: Rules<Cell, Look>,
  rank: fn(Cell) -> Int,
  step: Step,
  cell: Point,
) {
  spec id = world.chunk_size.chunk_of(cell)
  spec lumps = grid_in(world, id, rules, step, rank, 0)

  require are_solid_or_empty(world, rules, rank), world.has_chunk(id)

  claim lumps.cuts.lumps().has(lumps.cuts.place_of(cell))
  claim any top: Point {
    lumps.fillings.item(lumps.cuts.place_of(cell)) == world.cell_at(top)
      and is_solid(rules, world.cell_at(top)) == is_in_solid_lump(cell, world, step, rules)
  }

  places_are_lumps(world.chunk_size, id, lumps.cuts, step)
  box = lumps.cuts.cells_at(lumps.cuts.place_of(cell))
  prove every other: Point {
    box.has(other) == share_a_lump(cell, other, world.chunk_size, step)
  }

  prove every other: Point {
    if box.has(other) {
      lumps.cells.region.has(other) and lumps.cells.item(other) == world.cell_at(other)
    }
  }

  top = top_of(lumps.cells, box, rank)
  prove is_top(top, lumps.cells, box, rank)
    and lumps.fillings.item(lumps.cuts.place_of(cell)) == world.cell_at(top)
  prove is_solid(rules, world.cell_at(top)) == is_in_solid_lump(cell, world, step, rules)
}
