// Why coarse skins have no cracks: a lump with a solid block is filled with one, and a patch with
// an empty block hides nothing. A lump only loses its specks if each patch that they're in has an
// empty block, or faces an empty lump. This is only for proofs.

import ./chunks { ChunkSize }
import ./coarse { filling, grid_of, is_top, top_of }
import ./cuts {
  Cuts, Step, can_be_cut, exact_cuts, lumps_are_whole, places_are_lumps, share_a_lump,
  step_one_cuts_nothing, steps_lead_to_the_next_place,
}
import ./rules { Rules }
import ./seams { is_in_a_square, may_hide_a_face, square_has }
import ./space { Point, Region, Side }
import ./specks { SpeckLimit, are_stray, is_visible }
import ./volume { Volume }
import ./world { World, grid_in }

// Where each block is solid or empty, one side tells which.
pub spec fn is_solid<Cell: Owned + Copy + Equal, Look: Owned + Copy + Equal>(
  rules: Rules<Cell, Look>,
  block: Cell,
) -> Bool {
  rules.look(block, :plus_y) is not none
}

// Whether each block of a world is solid or empty, and solid outranks empty.
pub spec fn are_solid_or_empty<Cell: Owned + Copy + Equal, Look: Owned + Copy + Equal>(
  world: World<Cell>,
  rules: Rules<Cell, Look>,
  rank: fn(Cell) -> Int,
) -> Bool {
  every a: Point, b: Point, side: Side {
    (block, other) = (world.cell_at(a), world.cell_at(b))
    (rules.look(block, side) is not none) == is_solid(rules, block)
      and rules.hides(block, other, side) == is_solid(rules, block)
      and (is_solid(rules, other) or not is_solid(rules, block) or rank(block) > rank(other))
  }
}

// Whether a cell's lump has a solid block. Outside the stored chunks, that's whether the background
// is solid.
pub spec fn is_in_solid_lump<Cell: Owned + Copy + Equal, Look: Owned + Copy + Equal>(
  cell: Point,
  world: World<Cell>,
  step: Step,
  rules: Rules<Cell, Look>,
) -> Bool {
  any other: Point {
    share_a_lump(cell, other, world.chunk_size, step) and is_solid(rules, world.cell_at(other))
  }
}

pub proof fn surface_is_exposed<Cell: Owned + Copy + Equal, Look: Owned + Copy + Equal>(
  world: World<Cell>,
  rules: Rules<Cell, Look>,
  rank: fn(Cell) -> Int,
  step: Step,
  cell: Point,
  side: Side,
) {
  spec id = world.chunk_size.chunk_of(cell)
  spec next = cell.step(side)

  require are_solid_or_empty(world, rules, rank), world.has_chunk(id)
  require is_in_solid_lump(cell, world, step, rules), not is_solid(rules, world.cell_at(next))
  require world.chunk_size.chunk_of(next) != id or not is_in_solid_lump(next, world, step, rules)

  claim grid_in(world, id, rules, step, rank, 0).exposes(cell, side)

  lumps = grid_in(world, id, rules, step, rank, 0)
  cuts = lumps.cuts
  places_are_lumps(world.chunk_size, id, cuts, step)
  steps_lead_to_the_next_place(cuts, cell, side)
  solid_lump_is_filled_solid(world, rules, rank, step, cell)
  block = lumps.fillings.item(cuts.place_of(cell))
  if world.chunk_size.chunk_of(next) == id {
    solid_lump_is_filled_solid(world, rules, rank, step, next)
    prove not rules.hides(lumps.fillings.item(cuts.place_of(next)), block, side)
  } else {
    prove not cuts.lumps().has(cuts.place_of(next))
    prove cuts.cells_at(cuts.place_of(next)).has(next)
      and lumps.cells.item(next) == world.cell_at(next)
  }

  prove not lumps.hides(cuts.place_of(next), block, side)
}

proof fn solid_lump_is_filled_solid<Cell: Owned + Copy + Equal, Look: Owned + Copy + Equal>(
  world: World<Cell>,
  rules: Rules<Cell, Look>,
  rank: fn(Cell) -> Int,
  step: Step,
  cell: Point,
) {
  spec id = world.chunk_size.chunk_of(cell)
  spec lumps = grid_in(world, id, rules, step, rank, 0)

  require are_solid_or_empty(world, rules, rank), world.has_chunk(id)

  claim lumps.cuts.lumps().has(lumps.cuts.place_of(cell))
  claim any top: Point {
    lumps.fillings.item(lumps.cuts.place_of(cell)) == world.cell_at(top)
      and is_solid(rules, world.cell_at(top)) == is_in_solid_lump(cell, world, step, rules)
  }

  places_are_lumps(world.chunk_size, id, lumps.cuts, step)
  box = lumps.cuts.cells_at(lumps.cuts.place_of(cell))
  prove every other: Point {
    box.has(other) == share_a_lump(cell, other, world.chunk_size, step)
  }

  prove every other: Point {
    if box.has(other) {
      lumps.cells.region.has(other) and lumps.cells.item(other) == world.cell_at(other)
    }
  }

  top = top_of(lumps.cells, box, rank)
  prove is_top(top, lumps.cells, box, rank)
    and lumps.fillings.item(lumps.cuts.place_of(cell)) == world.cell_at(top)
  prove is_solid(rules, world.cell_at(top)) == is_in_solid_lump(cell, world, step, rules)
}

// The same as `are_solid_or_empty`, for the cells of a region and its border.
pub spec fn has_only_solid_or_empty<Cell: Owned + Copy + Equal, Look: Owned + Copy + Equal>(
  cells: Volume<Cell>,
  rules: Rules<Cell, Look>,
  rank: fn(Cell) -> Int,
) -> Bool {
  every a: Point, b: Point, side: Side {
    if cells.region.has(a) and cells.region.has(b) {
      (block, other) = (cells.item(a), cells.item(b))
      (rules.look(block, side) is not none) == is_solid(rules, block)
        and rules.hides(block, other, side) == is_solid(rules, block)
        and (is_solid(rules, other) or not is_solid(rules, block) or rank(block) > rank(other))
    }
  }
}

// How coarsely one chunk or region is drawn.
pub data Detail { step: Step, speck_limit: SpeckLimit }

// Whether a cell of a region is in a lump that counts as filled with a solid block.
pub spec fn is_filled_solid<Cell: Owned + Copy + Equal, Look: Owned + Copy + Equal>(
  cell: Point,
  region: Region,
  cells: Volume<Cell>,
  rules: Rules<Cell, Look>,
  rank: fn(Cell) -> Int,
  detail: Detail,
) -> Bool {
  require can_be_cut(region)

  cuts = exact_cuts(region, detail.step)
  is_solid(rules, filling(rules, cells, cuts, cuts.place_of(cell), rank, detail.speck_limit))
}

// Whether a cell's lump counts as filled with a solid block. Outside the stored chunks, that's
// whether the background is solid.
pub spec fn is_drawn_solid<Cell: Owned + Copy + Equal, Look: Owned + Copy + Equal>(
  cell: Point,
  world: World<Cell>,
  rules: Rules<Cell, Look>,
  rank: fn(Cell) -> Int,
  detail: Detail,
) -> Bool {
  id = world.chunk_size.chunk_of(cell)
  if not world.has_chunk(id) { return is_solid(rules, world.cell_at(cell)) }

  lumps = grid_in(world, id, rules, detail.step, rank, detail.speck_limit)
  is_solid(rules, lumps.fillings.item(lumps.cuts.place_of(cell)))
}

// `own` is for the cell's chunk, and `other` is for that of the next cell.
pub proof fn drawn_surface_is_exposed<Cell: Owned + Copy + Equal, Look: Owned + Copy + Equal>(
  world: World<Cell>,
  rules: Rules<Cell, Look>,
  rank: fn(Cell) -> Int,
  own: Detail,
  other: Detail,
  cell: Point,
  side: Side,
) {
  spec id = world.chunk_size.chunk_of(cell)
  spec next = cell.step(side)

  require are_solid_or_empty(world, rules, rank), world.has_chunk(id)
  require world.chunk_size.chunk_of(next) != id or own == other
  require is_drawn_solid(cell, world, rules, rank, own)
  require not is_drawn_solid(next, world, rules, rank, other)

  claim grid_in(world, id, rules, own.step, rank, own.speck_limit).exposes(cell, side)

  lumps = grid_in(world, id, rules, own.step, rank, own.speck_limit)
  cuts = lumps.cuts
  steps_lead_to_the_next_place(cuts, cell, side)
  lump_is_filled_from_inside(world, rules, rank, own, cell)
  block = lumps.fillings.item(cuts.place_of(cell))
  next_id = world.chunk_size.chunk_of(next)
  if next_id == id {
    lump_is_filled_from_inside(world, rules, rank, own, next)
    prove not rules.hides(lumps.fillings.item(cuts.place_of(next)), block, side)
  } else if world.has_chunk(next_id) {
    far = grid_in(world, next_id, rules, other.step, rank, other.speck_limit)
    (region, beyond) = (cuts.region(), far.cuts.region())
    chunks_share_a_wall(world.chunk_size, region, beyond, cell, side)
    chunk_is_a_region(world, rules, rank, own, cell)
    chunk_is_a_region(world, rules, rank, other, next)
    wall_is_exposed(rules, rank, region, lumps.cells, own, beyond, far.cells, other, cell, side)
  } else {
    prove not rules.hides(world.cell_at(next), block, side)
    prove cuts.cells_at(cuts.place_of(next)).has(next)
      and lumps.cells.item(next) == world.cell_at(next)
  }
}

proof fn lump_is_filled_from_inside<Cell: Owned + Copy + Equal, Look: Owned + Copy + Equal>(
  world: World<Cell>,
  rules: Rules<Cell, Look>,
  rank: fn(Cell) -> Int,
  detail: Detail,
  cell: Point,
) {
  spec id = world.chunk_size.chunk_of(cell)
  spec lumps = grid_in(world, id, rules, detail.step, rank, detail.speck_limit)

  require world.has_chunk(id)

  claim lumps.cuts.lumps().has(lumps.cuts.place_of(cell))
  claim any top: Point {
    lumps.cuts.place_of(top) == lumps.cuts.place_of(cell)
      and lumps.fillings.item(lumps.cuts.place_of(cell)) == world.cell_at(top)
  }

  box = lumps.cuts.cells_at(lumps.cuts.place_of(cell))
  prove any top: Point {
    box.has(top) and lumps.fillings.item(lumps.cuts.place_of(cell)) == lumps.cells.item(top)
  }
}

proof fn chunk_is_a_region<Cell: Owned + Copy + Equal, Look: Owned + Copy + Equal>(
  world: World<Cell>,
  rules: Rules<Cell, Look>,
  rank: fn(Cell) -> Int,
  detail: Detail,
  cell: Point,
) {
  spec id = world.chunk_size.chunk_of(cell)
  spec lumps = grid_in(world, id, rules, detail.step, rank, detail.speck_limit)
  spec region = lumps.cuts.region()

  require are_solid_or_empty(world, rules, rank), world.has_chunk(id)

  claim can_be_cut(region) and lumps.cuts == exact_cuts(region, detail.step)
  claim has_only_solid_or_empty(lumps.cells, rules, rank)
  claim is_drawn_solid(cell, world, rules, rank, detail)
    == is_filled_solid(cell, region, lumps.cells, rules, rank, detail)

  place = lumps.cuts.place_of(cell)
  prove lumps.cuts == exact_cuts(region, detail.step)
  prove lumps.cuts.lumps().has(place)
  prove lumps.fillings.item(place)
    == filling(rules, lumps.cells, lumps.cuts, place, rank, detail.speck_limit)
}

proof fn chunks_share_a_wall(
  size: ChunkSize,
  region: Region,
  beyond: Region,
  cell: Point,
  side: Side,
) {
  spec next = cell.step(side)

  require size.is_region_of(size.chunk_of(cell), region),
    size.is_region_of(size.chunk_of(next), beyond)
  require size.chunk_of(next) != size.chunk_of(cell)

  claim region.shares_a_wall(beyond, side)
}

// A solid lump's face is exposed where it meets an empty lump across a wall. `near` has the cells
// in and around `region`, and `far` those of `beyond`.
pub proof fn wall_is_exposed<Cell: Owned + Copy + Equal, Look: Owned + Copy + Equal>(
  rules: Rules<Cell, Look>,
  rank: fn(Cell) -> Int,
  region: Region,
  near: Volume<Cell>,
  own: Detail,
  beyond: Region,
  far: Volume<Cell>,
  other: Detail,
  cell: Point,
  side: Side,
) {
  spec next = cell.step(side)

  require can_be_cut(region), can_be_cut(beyond), region.shares_a_wall(beyond, side)
  require region.has(cell), beyond.has(next)
  require near.region == region.with_border(), far.region == beyond.with_border()
  require every point: Point {
    if near.region.has(point) and far.region.has(point) { near.item(point) == far.item(point) }
  }

  require has_only_solid_or_empty(near, rules, rank), has_only_solid_or_empty(far, rules, rank)
  require is_filled_solid(cell, region, near, rules, rank, own)
  require not is_filled_solid(next, beyond, far, rules, rank, other)

  claim grid_of(rules, near, exact_cuts(region, own.step), rank, own.speck_limit)
    .exposes(cell, side)

  cuts = exact_cuts(region, own.step)
  lumps = grid_of(rules, near, cuts, rank, own.speck_limit)
  back = side.opposite()
  prove not region.has(next) and not beyond.has(cell) and next.step(back) == cell
  steps_lead_to_the_next_place(cuts, cell, side)
  (lump, patch) = (cuts.cells_at(cuts.place_of(cell)), cuts.cells_at(cuts.place_of(next)))
  block = lumps.fillings.item(cuts.place_of(cell))
  prove is_solid(rules, block)
  prove any top: Point { lump.has(top) and block == near.item(top) }
  prove patch.has(next) and not cuts.lumps().has(cuts.place_of(next))

  // If the patch had no gap, the next lump would have kept its specks.
  if every point: Point {
    if patch.has(point) { is_solid(rules, near.item(point)) }
  } {
    if own.step == 1 {
      step_one_cuts_nothing(cuts)
      prove block == near.item(cell)
      prove is_visible(rules, far.item(cell))
    } else {
      low = Point(
        max(patch.low.x, next.x - 1),
        max(patch.low.y, next.y - 1),
        max(patch.low.z, next.z - 1),
      )
      patch_has_a_square(cuts, own.step, beyond, cell, side, low)
      prove every point: Point {
        if beyond.has(point) and square_has(low, back, point) { is_visible(rules, far.item(point)) }
      } by {
        prove patch.has(point) and is_solid(rules, near.item(point))
      }

      prove is_in_a_square(rules, far, beyond, next, back)
    }

    prove is_solid(rules, far.item(next)) and is_visible(rules, far.item(next))
    prove may_hide_a_face(rules, far, beyond, next)
    relied_on_block_is_drawn(rules, rank, beyond, far, other, next)
  }

  prove any point: Point { patch.has(point) and not is_solid(rules, near.item(point)) }
  prove not lumps.hides(cuts.place_of(next), block, side)
}

// Above step 1, each cell of a patch is in a square that the patch has all of. It starts at `low`.
proof fn patch_has_a_square(
  cuts: Cuts,
  step: Step,
  beyond: Region,
  cell: Point,
  side: Side,
  low: Point,
) {
  spec next = cell.step(side)
  spec patch = cuts.cells_at(cuts.place_of(next))

  require cuts.has_step(step), step > 1, cuts.region().shares_a_wall(beyond, side)
  require cuts.region().has(cell), beyond.has(next)
  require low == Point(
    max(patch.low.x, next.x - 1),
    max(patch.low.y, next.y - 1),
    max(patch.low.z, next.z - 1),
  )

  claim beyond.has(low) and square_has(low, side.opposite(), next) by { cases side }
  claim every point: Point {
    if beyond.has(point) and square_has(low, side.opposite(), point) { patch.has(point) }
  } by {
    cases side
  }

  lumps_are_whole(cuts, step, cell)
  prove patch.has(next)
}

proof fn relied_on_block_is_drawn<Cell: Owned + Copy + Equal, Look: Owned + Copy + Equal>(
  rules: Rules<Cell, Look>,
  rank: fn(Cell) -> Int,
  region: Region,
  cells: Volume<Cell>,
  detail: Detail,
  cell: Point,
) {
  require can_be_cut(region), cells.region == region.with_border(), region.has(cell)
  require has_only_solid_or_empty(cells, rules, rank), is_solid(rules, cells.item(cell))
  require may_hide_a_face(rules, cells, region, cell)

  claim is_filled_solid(cell, region, cells, rules, rank, detail)

  cuts = exact_cuts(region, detail.step)
  box = cuts.cells_at(cuts.place_of(cell))

  // The lump keeps its specks, so it's filled with its top cell, which is solid.
  prove not are_stray(rules, cells, region, box, detail.speck_limit)
}
