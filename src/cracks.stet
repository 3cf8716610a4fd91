// Why coarse skins have no cracks: a lump with a solid block is filled with one, and a patch with
// an empty block hides nothing. A lump only loses its specks if each patch that they're in has an
// empty block, or faces an empty lump. This
// is only for proofs.

import ./coarse { filling, is_top, top_of }
import ./cuts {
  Cuts, Step, can_be_cut, exact_cuts, places_are_lumps, share_a_lump, steps_lead_to_the_next_place,
}
import ./rules { Rules }
import ./seams { may_hide_a_face }
import ./space { Point, Region, Side }
import ./specks { SpeckLimit, are_stray }
import ./volume { Volume }
import ./world { World, grid_in }

// Where each block is solid or empty, one side tells which.
pub spec fn is_solid<Cell: Owned + Copy + Equal, Look: Owned + Copy + Equal>(
  rules: Rules<Cell, Look>,
  block: Cell,
) -> Bool {
  rules.look(block, :plus_y) is not none
}

// Whether each block of a world is solid or empty, and solid outranks empty.
pub spec fn are_solid_or_empty<Cell: Owned + Copy + Equal, Look: Owned + Copy + Equal>(
  world: World<Cell>,
  rules: Rules<Cell, Look>,
  rank: fn(Cell) -> Int,
) -> Bool {
  every a: Point, b: Point, side: Side {
    (block, other) = (world.cell_at(a), world.cell_at(b))
    (rules.look(block, side) is not none) == is_solid(rules, block)
      and rules.hides(block, other, side) == is_solid(rules, block)
      and (is_solid(rules, other) or not is_solid(rules, block) or rank(block) > rank(other))
  }
}

// Whether a cell's lump has a solid block. Outside the stored chunks, that's whether the background
// is solid.
pub spec fn is_in_solid_lump<Cell: Owned + Copy + Equal, Look: Owned + Copy + Equal>(
  cell: Point,
  world: World<Cell>,
  step: Step,
  rules: Rules<Cell, Look>,
) -> Bool {
  any other: Point {
    share_a_lump(cell, other, world.chunk_size, step) and is_solid(rules, world.cell_at(other))
  }
}

pub proof fn surface_is_exposed<Cell: Owned + Copy + Equal, Look: Owned + Copy + Equal>(
  world: World<Cell>,
  rules: Rules<Cell, Look>,
  rank: fn(Cell) -> Int,
  step: Step,
  cell: Point,
  side: Side,
) {
  spec id = world.chunk_size.chunk_of(cell)
  spec next = cell.step(side)

  require are_solid_or_empty(world, rules, rank), world.has_chunk(id)
  require is_in_solid_lump(cell, world, step, rules), not is_solid(rules, world.cell_at(next))
  require world.chunk_size.chunk_of(next) != id or not is_in_solid_lump(next, world, step, rules)

  claim grid_in(world, id, rules, step, rank, 0).exposes(cell, side)

  lumps = grid_in(world, id, rules, step, rank, 0)
  cuts = lumps.cuts
  places_are_lumps(world.chunk_size, id, cuts, step)
  steps_lead_to_the_next_place(cuts, cell, side)
  solid_lump_is_filled_solid(world, rules, rank, step, cell)
  block = lumps.fillings.item(cuts.place_of(cell))
  if world.chunk_size.chunk_of(next) == id {
    solid_lump_is_filled_solid(world, rules, rank, step, next)
    prove not rules.hides(lumps.fillings.item(cuts.place_of(next)), block, side)
  } else {
    prove not cuts.lumps().has(cuts.place_of(next))
    prove not rules.hides(world.cell_at(next), block, side)
    prove cuts.cells_at(cuts.place_of(next)).has(next)
      and lumps.cells.item(next) == world.cell_at(next)
  }

  prove not lumps.hides(cuts.place_of(next), block, side)
}

proof fn solid_lump_is_filled_solid<Cell: Owned + Copy + Equal, Look: Owned + Copy + Equal>(
  world: World<Cell>,
  rules: Rules<Cell, Look>,
  rank: fn(Cell) -> Int,
  step: Step,
  cell: Point,
) {
  spec id = world.chunk_size.chunk_of(cell)
  spec lumps = grid_in(world, id, rules, step, rank, 0)

  require are_solid_or_empty(world, rules, rank), world.has_chunk(id)

  claim lumps.cuts.lumps().has(lumps.cuts.place_of(cell))
  claim any top: Point {
    lumps.fillings.item(lumps.cuts.place_of(cell)) == world.cell_at(top)
      and is_solid(rules, world.cell_at(top)) == is_in_solid_lump(cell, world, step, rules)
  }

  places_are_lumps(world.chunk_size, id, lumps.cuts, step)
  box = lumps.cuts.cells_at(lumps.cuts.place_of(cell))
  prove every other: Point {
    box.has(other) == share_a_lump(cell, other, world.chunk_size, step)
  }

  prove every other: Point {
    if box.has(other) {
      lumps.cells.region.has(other) and lumps.cells.item(other) == world.cell_at(other)
    }
  }

  top = top_of(lumps.cells, box, rank)
  prove is_top(top, lumps.cells, box, rank)
    and lumps.fillings.item(lumps.cuts.place_of(cell)) == world.cell_at(top)
  prove is_solid(rules, world.cell_at(top)) == is_in_solid_lump(cell, world, step, rules)
}

// The same as `are_solid_or_empty`, for the cells of a region and its border.
pub spec fn has_only_solid_or_empty<Cell: Owned + Copy + Equal, Look: Owned + Copy + Equal>(
  cells: Volume<Cell>,
  rules: Rules<Cell, Look>,
  rank: fn(Cell) -> Int,
) -> Bool {
  every a: Point, b: Point, side: Side {
    if cells.region.has(a) and cells.region.has(b) {
      (block, other) = (cells.item(a), cells.item(b))
      (rules.look(block, side) is not none) == is_solid(rules, block)
        and rules.hides(block, other, side) == is_solid(rules, block)
        and (is_solid(rules, other) or not is_solid(rules, block) or rank(block) > rank(other))
    }
  }
}

// How coarsely one chunk or region is drawn.
pub data Detail { step: Step, speck_limit: SpeckLimit }

// Whether a cell of a region is in a lump that counts as filled with a solid block.
pub spec fn is_filled_solid<Cell: Owned + Copy + Equal, Look: Owned + Copy + Equal>(
  cell: Point,
  region: Region,
  cells: Volume<Cell>,
  rules: Rules<Cell, Look>,
  rank: fn(Cell) -> Int,
  detail: Detail,
) -> Bool {
  require can_be_cut(region)

  cuts = exact_cuts(region, detail.step)
  is_solid(rules, filling(rules, cells, cuts, cuts.place_of(cell), rank, detail.speck_limit))
}

// Whether a cell's lump counts as filled with a solid block. Outside the stored chunks, that's
// whether the background is solid.
pub spec fn is_drawn_solid<Cell: Owned + Copy + Equal, Look: Owned + Copy + Equal>(
  cell: Point,
  world: World<Cell>,
  rules: Rules<Cell, Look>,
  rank: fn(Cell) -> Int,
  detail: Detail,
) -> Bool {
  id = world.chunk_size.chunk_of(cell)
  if not world.has_chunk(id) { return is_solid(rules, world.cell_at(cell)) }

  lumps = grid_in(world, id, rules, detail.step, rank, detail.speck_limit)
  is_solid(rules, lumps.fillings.item(lumps.cuts.place_of(cell)))
}

// `own` is for the cell's chunk, and `other` is for that of the next cell.
pub proof fn drawn_surface_is_exposed<Cell: Owned + Copy + Equal, Look: Owned + Copy + Equal>(
  world: World<Cell>,
  rules: Rules<Cell, Look>,
  rank: fn(Cell) -> Int,
  own: Detail,
  other: Detail,
  cell: Point,
  side: Side,
) {
  spec id = world.chunk_size.chunk_of(cell)
  spec next = cell.step(side)

  require are_solid_or_empty(world, rules, rank), world.has_chunk(id)
  require world.chunk_size.chunk_of(next) != id or own == other
  require is_drawn_solid(cell, world, rules, rank, own)
  require not is_drawn_solid(next, world, rules, rank, other)

  claim grid_in(world, id, rules, own.step, rank, own.speck_limit).exposes(cell, side)

  lumps = grid_in(world, id, rules, own.step, rank, own.speck_limit)
  cuts = lumps.cuts
  steps_lead_to_the_next_place(cuts, cell, side)
  lump_is_filled_from_inside(world, rules, rank, own, cell)
  block = lumps.fillings.item(cuts.place_of(cell))
  if world.chunk_size.chunk_of(next) == id {
    lump_is_filled_from_inside(world, rules, rank, own, next)
    prove not rules.hides(lumps.fillings.item(cuts.place_of(next)), block, side)
  } else {
    prove not cuts.lumps().has(cuts.place_of(next))
    patch = cuts.cells_at(cuts.place_of(next))
    prove patch.has(next)
    prove every point: Point {
      if patch.has(point) { lumps.cells.item(point) == world.cell_at(point) }
    }

    if world.has_chunk(world.chunk_size.chunk_of(next)) and every point: Point {
      if patch.has(point) { is_solid(rules, world.cell_at(point)) }
    } {
      solid_patch_is_relied_on(world, rules, rank, cuts, own.step, other, cell, side)
      relied_on_block_is_drawn(world, rules, rank, other, next)
    }

    prove any point: Point {
      patch.has(point) and not is_solid(rules, world.cell_at(point))
    }
  }

  prove not lumps.hides(cuts.place_of(next), block, side)
}

proof fn lump_is_filled_from_inside<Cell: Owned + Copy + Equal, Look: Owned + Copy + Equal>(
  world: World<Cell>,
  rules: Rules<Cell, Look>,
  rank: fn(Cell) -> Int,
  detail: Detail,
  cell: Point,
) {
  spec id = world.chunk_size.chunk_of(cell)
  spec lumps = grid_in(world, id, rules, detail.step, rank, detail.speck_limit)

  require world.has_chunk(id)

  claim lumps.cuts.lumps().has(lumps.cuts.place_of(cell))
  claim any top: Point {
    lumps.cuts.place_of(top) == lumps.cuts.place_of(cell)
      and lumps.fillings.item(lumps.cuts.place_of(cell)) == world.cell_at(top)
  }

  box = lumps.cuts.cells_at(lumps.cuts.place_of(cell))
  prove any top: Point {
    box.has(top) and lumps.fillings.item(lumps.cuts.place_of(cell)) == lumps.cells.item(top)
  }
}

// `cuts` are those of the cell's chunk. Its lump has a solid block, and the patch beyond is all
// solid.
proof fn solid_patch_is_relied_on<Cell: Owned + Copy + Equal, Look: Owned + Copy + Equal>(
  world: World<Cell>,
  rules: Rules<Cell, Look>,
  rank: fn(Cell) -> Int,
  cuts: Cuts,
  step: Step,
  other: Detail,
  cell: Point,
  side: Side,
) {
  spec next = cell.step(side)
  spec id = world.chunk_size.chunk_of(next)
  spec beyond = grid_in(world, id, rules, other.step, rank, other.speck_limit)

  require are_solid_or_empty(world, rules, rank), world.has_chunk(id)
  require id != world.chunk_size.chunk_of(cell), cuts.has_step(step)
  require world.chunk_size.is_region_of(world.chunk_size.chunk_of(cell), cuts.region())
  require any point: Point {
    cuts.place_of(point) == cuts.place_of(cell) and is_solid(rules, world.cell_at(point))
  }

  require every point: Point {
    if cuts.cells_at(cuts.place_of(next)).has(point) { is_solid(rules, world.cell_at(point)) }
  }

  claim may_hide_a_face(rules, beyond.cells, beyond.cuts.region(), next)
}

proof fn relied_on_block_is_drawn<Cell: Owned + Copy + Equal, Look: Owned + Copy + Equal>(
  world: World<Cell>,
  rules: Rules<Cell, Look>,
  rank: fn(Cell) -> Int,
  detail: Detail,
  cell: Point,
) {
  spec id = world.chunk_size.chunk_of(cell)
  spec lumps = grid_in(world, id, rules, detail.step, rank, detail.speck_limit)

  require are_solid_or_empty(world, rules, rank), world.has_chunk(id)
  require is_solid(rules, world.cell_at(cell))
  require may_hide_a_face(rules, lumps.cells, lumps.cuts.region(), cell)

  claim is_drawn_solid(cell, world, rules, rank, detail)

  box = lumps.cuts.cells_at(lumps.cuts.place_of(cell))
  prove box.has(cell) and lumps.cuts.lumps().has(lumps.cuts.place_of(cell))

  // The lump keeps its specks, so it's filled with its top cell, which is solid.
  prove not are_stray(rules, lumps.cells, lumps.cuts.region(), box, detail.speck_limit)
  top = top_of(lumps.cells, box, rank)
  prove is_top(top, lumps.cells, box, rank)
  prove lumps.cells.item(top) == world.cell_at(top)
    and lumps.cells.item(cell) == world.cell_at(cell)
  place = lumps.cuts.place_of(cell)
  filled = filling(rules, lumps.cells, lumps.cuts, place, rank, detail.speck_limit)
  prove lumps.fillings.item(place) == filled
}
