// Why coarse skins have no cracks: a lump with a solid block is filled with one, and a patch with
// an empty block hides nothing. A lump only loses its specks if each patch that they're in has an
// empty block, or faces an empty lump. This is only for proofs.
//
// The terms come first, and lemmas/cracks.stet has the argument.

part lemmas/cracks

import ../chunks { ChunkSize }
import ../coarse/coarse { filling, grid_of, is_top, top_of }
import ../coarse/cuts {
  Cuts, Step, can_be_cut, exact_cuts, lumps_are_whole, places_are_lumps, share_a_lump,
  step_one_cuts_nothing, steps_lead_to_the_next_place,
}
import ../coarse/specks { SpeckLimit, are_stray }
import ../coarse/walls { is_in_a_square, square_has, stays_on_a_wall }
import ../rules { Rules }
import ../space { Point, Region, Side }
import ../volume { Volume }
import ../world { World, grid_in }
import ./meaning { is_visible }

// How coarsely one chunk or region is drawn.
pub data Detail { step: Step, speck_limit: SpeckLimit }

// Where each block is solid or empty, one side tells which.
pub spec fn is_solid<Cell: Owned + Copy + Equal, Look: Owned + Copy + Equal>(
  rules: Rules<Cell, Look>,
  block: Cell,
) -> Bool {
  rules.look(block, :plus_y) is not none
}

// Whether each block of a world is solid or empty, and solid outranks empty.
pub spec fn is_world_solid_or_empty<Cell: Owned + Copy + Equal, Look: Owned + Copy + Equal>(
  world: World<Cell>,
  rules: Rules<Cell, Look>,
  rank: fn(Cell) -> Int,
) -> Bool {
  every a: Point, b: Point, side: Side {
    (block, other) = (world.cell_at(a), world.cell_at(b))
    (rules.look(block, side) is not none) == is_solid(rules, block)
      and rules.hides(block, other, side) == is_solid(rules, block)
      and (is_solid(rules, other) or not is_solid(rules, block) or rank(block) > rank(other))
  }
}

// The same as `is_world_solid_or_empty`, for the cells of a region and its border.
pub spec fn is_region_solid_or_empty<Cell: Owned + Copy + Equal, Look: Owned + Copy + Equal>(
  cells: Volume<Cell>,
  rules: Rules<Cell, Look>,
  rank: fn(Cell) -> Int,
) -> Bool {
  every a: Point, b: Point, side: Side {
    if cells.region.has(a) and cells.region.has(b) {
      (block, other) = (cells.item(a), cells.item(b))
      (rules.look(block, side) is not none) == is_solid(rules, block)
        and rules.hides(block, other, side) == is_solid(rules, block)
        and (is_solid(rules, other) or not is_solid(rules, block) or rank(block) > rank(other))
    }
  }
}

// Whether a cell of a region is in a lump that counts as filled with a solid block.
pub spec fn is_solid_lump_of_region<Cell: Owned + Copy + Equal, Look: Owned + Copy + Equal>(
  cell: Point,
  region: Region,
  cells: Volume<Cell>,
  rules: Rules<Cell, Look>,
  rank: fn(Cell) -> Int,
  detail: Detail,
) -> Bool {
  require can_be_cut(region)

  cuts = exact_cuts(region, detail.step)
  is_solid(rules, filling(rules, cells, cuts, cuts.place_of(cell), rank, detail.speck_limit))
}

// Whether a cell's lump counts as filled with a solid block. Outside the stored chunks, that's
// whether the background is solid.
pub spec fn is_solid_lump_of_world<Cell: Owned + Copy + Equal, Look: Owned + Copy + Equal>(
  cell: Point,
  world: World<Cell>,
  rules: Rules<Cell, Look>,
  rank: fn(Cell) -> Int,
  detail: Detail,
) -> Bool {
  id = world.chunk_size.chunk_of(cell)
  if not world.has_chunk(id) { return is_solid(rules, world.cell_at(cell)) }

  lumps = grid_in(world, id, rules, detail.step, rank, detail.speck_limit)
  is_solid(rules, lumps.fillings.item(lumps.cuts.place_of(cell)))
}

// Whether a cell's lump has a solid block. Outside the stored chunks, that's whether the background
// is solid.
pub spec fn lump_has_a_solid_block<Cell: Owned + Copy + Equal, Look: Owned + Copy + Equal>(
  cell: Point,
  world: World<Cell>,
  step: Step,
  rules: Rules<Cell, Look>,
) -> Bool {
  any other: Point {
    share_a_lump(cell, other, world.chunk_size, step) and is_solid(rules, world.cell_at(other))
  }
}
