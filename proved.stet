// The package's claims are proved for the types and rules that it's given here. Each cell and each
// look is an integer, and the rules are arbitrary tables, so they stand for any that a user could
// write. The edits are proved for floats, maps and sets as well.
//
// The package has no `proved require`, since each program that imports it would have to prove that
// again for its own types, and a float's `==` breaks such proofs.

import ./skins { ChunkId, ChunkSize, Point, Rectangle, Region, Side, Tables, World }
import ./src/coarse { filling, grid_of, lump_faces_are_covered }
import ./src/cracks {
  Detail, is_world_solid_or_empty, any_solid_block_fills_its_lump, is_region_solid_or_empty,
  is_solid_lump_of_world, is_solid_lump_of_region, lump_has_a_solid_block, is_solid,
  surface_is_exposed, wall_is_exposed,
}
import ./src/cuts { Cuts, Step, can_be_cut, exact_cuts, share_a_lump }
import ./src/meaning { could_be_one, is_skin, there_is_one_skin }
import ./src/plain/chunk { plain_skin }
import ./src/seams { may_hide_a_face }
import ./src/specks { SpeckLimit, is_visible, lone_speck_is_stray }
import ./src/volume { Volume, same_cells_are_one_volume }
import ./src/world {
  grid_in, only_stale_coarse_skins_change, only_stale_skins_change, skin_is_merged,
}

// Counts the rectangles over one face, in the skin of any chunk.
pub fn times_covered(
  grid: World<Int>,
  tables: Tables,
  id: ChunkId,
  cell: Point,
  side: Side,
) -> Int {
  spec is_exposed = tables.looks.has((grid.get(cell), side))
    and not tables.hidden.has((grid.get(cell.step(side)), grid.get(cell), side))

  // There are no holes and no overlaps, even between chunks, and nothing buried is drawn.
  claim result == Int(is_exposed and grid.has_chunk(id) and grid.chunk_size.chunk_of(cell) == id)

  grid.skin(id, tables.rules()).count(rectangle => rectangle.covers(cell, side))
}

pub fn skin(grid: World<Int>, tables: Tables, id: ChunkId) -> List<Rectangle<Int>> {
  // No face is drawn with another's look.
  claim every rectangle in result {
    every cell: Point {
      if rectangle.cells.has(cell) {
        tables.looks.get((grid.get(cell), rectangle.side)) == rectangle.look
      }
    }
  }

  // Faces do merge: no two rectangles that are alike share a whole edge.
  claim every a in 0..result.size {
    every b in 0..result.size { not could_be_one(result[a], result[b]) }
  } by {
    skin_is_merged(result, grid, id, tables.rules())
  }

  grid.skin(id, tables.rules())
}

// The tuning changed no rectangle, and nor did it change their order.
pub fn agrees_with_the_plain_mesher(grid: World<Int>, tables: Tables, id: ChunkId) -> Bool {
  claim result

  rules = tables.rules()
  (fast, plain) = (grid.skin(id, rules), plain_skin(grid, id, rules))
  proof only_stale_skins_change(grid, fast, grid, plain, id, rules)
  fast == plain
}

pub type Edit<Cell: Owned + Copy + Equal> =
  | set(Point, Cell)
  | fill(Region, Cell)
  | put_chunk(ChunkId, List<Cell>)
  | remove_chunk(ChunkId)

// Whatever the edit and whichever the chunk, rebuilding its skin only if it's named gives the same
// rectangles as rebuilding it regardless. An edit that's refused names nothing.
pub fn rebuilding_the_named_is_enough(
  edit grid: World<Int>,
  change: Edit<Int>,
  tables: Tables,
  id: ChunkId,
) -> Bool {
  claim result

  rules = tables.rules()
  kept = grid.skin(id, rules)
  named = apply(edit grid, change) catch _ { List<ChunkId>() }
  rebuilt = grid.skin(id, rules)
  proof only_stale_skins_change(old grid, kept, grid, rebuilt, id, rules)
  named.has(id) or kept == rebuilt
}

// A program whose own claims involve a World proves the edits' claims again, for its type of cell.
// So they have to hold for floats too, where NaN isn't equal to itself and 0.0 is equal to -0.0.
pub fn edit_floats(edit grid: World<F64>, change: Edit<F64>) -> List<ChunkId> {
  // No cell changes in a chunk that isn't named.
  claim every point: Point {
    (before, after) = ((old grid).cell_at(point), grid.cell_at(point))
    result.has(grid.chunk_size.chunk_of(point)) or after == before or identical(after, before)
  }

  apply(edit grid, change) catch _ { List<ChunkId>() }
}

pub type BlockState = air | block(properties: Map<Text, Text>, tags: Set<Text>)

// They also have to hold for maps and sets, which can be equal and yet be in different orders.
pub fn edit_block_states(edit grid: World<BlockState>, change: Edit<BlockState>) -> List<ChunkId> {
  // No cell changes in a chunk that isn't named.
  claim every point: Point {
    result.has(grid.chunk_size.chunk_of(point)) or grid.cell_at(point) == (old grid).cell_at(point)
  }

  apply(edit grid, change) catch _ { List<ChunkId>() }
}

fn apply<Cell: Owned + Copy + Equal>(edit grid: World<Cell>, change: Edit<Cell>) -> List<ChunkId> {
  match change {
    :set(point, cell) => grid.set(point, cell)
    :fill(region, cell) => grid.fill(region, cell)
    :put_chunk(id, cells) => grid.put_chunk(id, cells)
    :remove_chunk(id) => grid.remove_chunk(id)
  }
}

// The cells of a program that has no World. Any that aren't listed are `background`.
pub data OwnCells { listed: Map<Point, Int>, background: Int }

fn OwnCells.get(self, point: Point) -> Int { @listed.get(point) else @background }

spec fn OwnCells.are_in(self, cells: Volume<Int>, region: Region) -> Bool {
  (every point: Point {
    cells.region.has(point) == region.touches(point)
      and cells.region.surrounds(point) == region.has(point)
  })
    and every point: Point {
      if cells.region.has(point) { cells.item(point) == @get(point) }
    }
}

pub fn own_skin(own: OwnCells, tables: Tables, region: Region) -> List<Rectangle<Int>> {
  claim if region.is_empty() {
    result.is_empty()
  } else {
    any cells: Volume<Int> {
      own.are_in(cells, region) and is_skin(result, tables.rules(), cells)
    }
  }

  // No face is drawn with another's look.
  claim every rectangle in result {
    every cell: Point {
      if rectangle.cells.has(cell) {
        tables.looks.get((own.get(cell), rectangle.side)) == rectangle.look
      }
    }
  }

  tables.rules().skin(region, point => own.get(point))
}

pub fn times_covered_in(
  own: OwnCells,
  tables: Tables,
  region: Region,
  cell: Point,
  side: Side,
) -> Int {
  spec is_exposed = tables.looks.has((own.get(cell), side))
    and not tables.hidden.has((own.get(cell.step(side)), own.get(cell), side))

  // There are no holes and no overlaps, and nothing buried is drawn.
  claim result == Int(region.has(cell) and is_exposed)

  own_skin(own, tables, region).count(rectangle => rectangle.covers(cell, side))
}

// However the cells in a region change, a chunk that isn't near it keeps its rectangles.
pub fn rebuilding_the_near_is_enough(
  before: OwnCells,
  after: OwnCells,
  edited: Region,
  size: ChunkSize,
  tables: Tables,
  id: ChunkId,
) -> Bool {
  spec is_only_there = every point: Point {
    edited.has(point) or before.get(point) == after.get(point)
  }

  claim if is_only_there { result }

  region = size.region_of(id)
  (kept, rebuilt) = (own_skin(before, tables, region), own_skin(after, tables, region))
  if size.chunks_near(edited).has(id) { return true }

  spec rules = tables.rules()
  prove every a: Volume<Int>, b: Volume<Int> {
    if is_only_there
        and before.are_in(a, region)
        and after.are_in(b, region)
        and is_skin(kept, rules, a)
        and is_skin(rebuilt, rules, b) {
      kept == rebuilt
    }
  } by {
    same_cells_are_one_volume(a, b)
    there_is_one_skin(kept, rebuilt, rules, a)
  }

  kept == rebuilt
}

pub fn coarse_skin(
  grid: World<Int>,
  tables: Tables,
  rank: fn(Int) -> Int,
  id: ChunkId,
  step: Step,
) -> List<Rectangle<Int>> {
  spec rules = tables.rules()

  claim succeeds and (grid.has_chunk(id) or result.is_empty())

  // Each exposed face of a lump is covered once, with its look and shading, and nothing else is.
  claim every cell: Point, side: Side {
    if succeeds and grid.has_chunk(id) {
      grid_in(grid, id, rules, step, rank, 0).is_drawn_right(result, cell, side)
    }
  } by {
    lump_faces_are_covered(result, grid_in(grid, id, rules, step, rank, 0), cell, side)
  }

  grid.coarse_skin(id, tables.rules(), step, rank)
}

pub fn step_one_is_the_ordinary_skin(
  grid: World<Int>,
  tables: Tables,
  rank: fn(Int) -> Int,
  id: ChunkId,
) -> Bool {
  claim succeeds and result

  rules = tables.rules()
  (coarse, fine) = (grid.coarse_skin(id, rules, 1, rank), grid.skin(id, rules))
  proof only_stale_skins_change(grid, coarse, grid, fine, id, rules)
  coarse == fine
}

// A chunk that an edit doesn't name keeps its coarse skin, at any step.
pub fn coarsening_the_named_is_enough(
  edit grid: World<Int>,
  change: Edit<Int>,
  tables: Tables,
  rank: fn(Int) -> Int,
  id: ChunkId,
  step: Step,
) -> Bool {
  claim succeeds and result

  rules = tables.rules()
  kept = grid.coarse_skin(id, rules, step, rank)
  named = apply(edit grid, change) catch _ { List<ChunkId>() }
  rebuilt = grid.coarse_skin(id, rules, step, rank)
  proof only_stale_coarse_skins_change(old grid, kept, grid, rebuilt, id, rules, step, rank, 0)
  named.has(id) or kept == rebuilt
}

// There are no cracks. Whatever step each chunk has, a rectangle covers each face where a solid
// lump meets an empty lump or an empty background.
pub fn is_covered_coarsely(
  grid: World<Int>,
  tables: Tables,
  rank: fn(Int) -> Int,
  steps: Map<ChunkId, Step>,
  cell: Point,
  side: Side,
) -> Bool {
  spec next = cell.step(side)
  spec own_step = steps.get(grid.chunk_size.chunk_of(cell)) else 1
  spec next_step = steps.get(grid.chunk_size.chunk_of(next)) else 1
  spec is_surface = is_world_solid_or_empty(grid, tables.rules(), rank)
    and grid.has_chunk(grid.chunk_size.chunk_of(cell))
    and lump_has_a_solid_block(cell, grid, own_step, tables.rules())
    and not lump_has_a_solid_block(next, grid, next_step, tables.rules())

  claim if is_surface { succeeds and result }

  id = grid.chunk_size.chunk_of(cell)
  step = steps.get(id) else 1
  rules = tables.rules()
  skin = grid.coarse_skin(id, rules, step, rank)
  proof if is_surface {
    (own, other) = (Detail { step, speck_limit: 0 }, Detail { step: next_step, speck_limit: 0 })
    any_solid_block_fills_its_lump(grid, rules, rank, step, cell)
    any_solid_block_fills_its_lump(grid, rules, rank, next_step, next)
    surface_is_exposed(grid, rules, rank, own, other, cell, side)
    lump_faces_are_covered(skin, grid_in(grid, id, rules, step, rank, 0), cell, side)
  }

  skin.any(rectangle => rectangle.covers(cell, side))
}

pub fn coarse_skin_without_specks(
  grid: World<Int>,
  tables: Tables,
  rank: fn(Int) -> Int,
  id: ChunkId,
  step: Step,
  limit: SpeckLimit,
) -> List<Rectangle<Int>> {
  spec rules = tables.rules()

  claim succeeds and (grid.has_chunk(id) or result.is_empty())

  // Each exposed face of a lump is covered once, with its look and shading, and nothing else is.
  claim every cell: Point, side: Side {
    if succeeds and grid.has_chunk(id) {
      grid_in(grid, id, rules, step, rank, limit).is_drawn_right(result, cell, side)
    }
  } by {
    lump_faces_are_covered(result, grid_in(grid, id, rules, step, rank, limit), cell, side)
  }

  grid.coarse_skin_without_specks(id, tables.rules(), step, rank, limit)
}

pub fn limit_zero_is_no_limit(
  grid: World<Int>,
  tables: Tables,
  rank: fn(Int) -> Int,
  id: ChunkId,
  step: Step,
) -> Bool {
  claim succeeds and result

  rules = tables.rules()
  limited = grid.coarse_skin_without_specks(id, rules, step, rank, 0)
  whole = grid.coarse_skin(id, rules, step, rank)
  proof only_stale_coarse_skins_change(grid, limited, grid, whole, id, rules, step, rank, 0)
  limited == whole
}

pub fn step_one_ignores_the_limit(
  grid: World<Int>,
  tables: Tables,
  rank: fn(Int) -> Int,
  id: ChunkId,
  limit: SpeckLimit,
) -> Bool {
  claim succeeds and result

  rules = tables.rules()
  (coarse, fine) =
    (grid.coarse_skin_without_specks(id, rules, 1, rank, limit), grid.skin(id, rules))
  proof only_stale_skins_change(grid, coarse, grid, fine, id, rules)
  coarse == fine
}

// A chunk that an edit doesn't name keeps its coarse skin at any speck limit too.
pub fn specks_never_go_stale(
  edit grid: World<Int>,
  change: Edit<Int>,
  tables: Tables,
  rank: fn(Int) -> Int,
  id: ChunkId,
  step: Step,
  limit: SpeckLimit,
) -> Bool {
  claim succeeds and result

  rules = tables.rules()
  kept = grid.coarse_skin_without_specks(id, rules, step, rank, limit)
  named = apply(edit grid, change) catch _ { List<ChunkId>() }
  rebuilt = grid.coarse_skin_without_specks(id, rules, step, rank, limit)
  proof only_stale_coarse_skins_change(old grid, kept, grid, rebuilt, id, rules, step, rank, limit)
  named.has(id) or kept == rebuilt
}

// Leaving specks out opens no cracks. Whatever step and limit each chunk has, a rectangle covers
// each face where a lump that's filled solid meets one that isn't, or meets an empty background.
pub fn is_covered_without_specks(
  grid: World<Int>,
  tables: Tables,
  rank: fn(Int) -> Int,
  details: Map<ChunkId, Detail>,
  cell: Point,
  side: Side,
) -> Bool {
  spec next = cell.step(side)
  spec own = detail_of(grid.chunk_size.chunk_of(cell), details)
  spec other = detail_of(grid.chunk_size.chunk_of(next), details)
  spec is_surface = is_world_solid_or_empty(grid, tables.rules(), rank)
    and grid.has_chunk(grid.chunk_size.chunk_of(cell))
    and is_solid_lump_of_world(cell, grid, tables.rules(), rank, own)
    and not is_solid_lump_of_world(next, grid, tables.rules(), rank, other)

  claim if is_surface { succeeds and result }

  id = grid.chunk_size.chunk_of(cell)
  Detail { step, speck_limit } = detail_of(id, details)
  rules = tables.rules()
  skin = grid.coarse_skin_without_specks(id, rules, step, rank, speck_limit)
  proof if is_surface {
    surface_is_exposed(grid, rules, rank, own, other, cell, side)
    lump_faces_are_covered(skin, grid_in(grid, id, rules, step, rank, speck_limit), cell, side)
  }

  skin.any(rectangle => rectangle.covers(cell, side))
}

fn detail_of(id: ChunkId, details: Map<ChunkId, Detail>) -> Detail {
  details.get(id) else Detail { step: 1, speck_limit: 0 }
}

// Nor is there a crack between two regions of a program's own cells that share a whole wall,
// however thick each is. `near` has the cells in and around `region`, and `far` those of `beyond`.
pub fn is_covered_between_regions(
  own: OwnCells,
  tables: Tables,
  rank: fn(Int) -> Int,
  region: Region,
  near: Volume<Int>,
  detail: Detail,
  beyond: Region,
  far: Volume<Int>,
  other: Detail,
  cell: Point,
  side: Side,
) -> Bool {
  spec next = cell.step(side)
  spec is_surface = can_be_cut(region)
    and can_be_cut(beyond)
    and region.shares_a_wall(beyond, side)
    and region.has(cell)
    and beyond.has(next)
    and own.are_in(near, region)
    and own.are_in(far, beyond)
    and is_region_solid_or_empty(near, tables.rules(), rank)
    and is_region_solid_or_empty(far, tables.rules(), rank)
    and is_solid_lump_of_region(cell, region, near, tables.rules(), rank, detail)
    and not is_solid_lump_of_region(next, beyond, far, tables.rules(), rank, other)

  claim if is_surface { succeeds and result }

  Detail { step, speck_limit } = detail
  rules = tables.rules()
  skin = rules.coarse_skin_without_specks(region, point => own.get(point), step, rank, speck_limit)
  proof if is_surface {
    prove near.region == region.with_border() and far.region == beyond.with_border()
    grid = grid_of(rules, near, exact_cuts(region, step), rank, speck_limit)
    prove every cells: Volume<Int> {
      if own.are_in(cells, region) { cells == near }
    } by {
      same_cells_are_one_volume(cells, near)
    }

    prove grid.has_skin(skin)
    wall_is_exposed(rules, rank, region, near, detail, beyond, far, other, cell, side)
    lump_faces_are_covered(skin, grid, cell, side)
  }

  skin.any(rectangle => rectangle.covers(cell, side))
}

// Whatever the blocks, a lump keeps its specks if one hides a face of the cell across a wall.
// `cells` are those of a chunk or a region and of its border, and `cell` is in that border.
pub proof fn speck_that_hides_a_face_stays(
  cells: Volume<Int>,
  cuts: Cuts,
  tables: Tables,
  rank: fn(Int) -> Int,
  limit: SpeckLimit,
  cell: Point,
  side: Side,
) {
  spec speck = cell.step(side)
  spec rules = tables.rules()

  require cells.region == cuts.region().with_border()
  require cells.region.has(cell), not cuts.region().has(cell), cuts.region().has(speck)
  require is_visible(rules, cells.item(speck))
  require tables.looks.has((cells.item(cell), side))
  require tables.hidden.has((cells.item(speck), cells.item(cell), side))

  claim filling(rules, cells, cuts, cuts.place_of(speck), rank, limit)
    == filling(rules, cells, cuts, cuts.place_of(speck), rank, 0)

  prove is_visible(rules, cells.item(cell))
  prove may_hide_a_face(rules, cells, cuts.region(), speck)
}

// Whatever the rules, a speck that's alone in its lump and has nothing visible next to it is left
// out, unless it's in a corner.
pub proof fn lone_speck_goes(
  cells: Volume<Int>,
  cuts: Cuts,
  tables: Tables,
  rank: fn(Int) -> Int,
  step: Step,
  limit: SpeckLimit,
  speck: Point,
) {
  spec rules = tables.rules()
  spec low = cuts.region().low
  spec high = cuts.region().high

  require cells.region == cuts.region().with_border(), cuts.region().has(speck)
  require cuts.has_step(step), step > 1, limit > 0
  require low.x < speck.x < high.x or low.y < speck.y < high.y or low.z < speck.z < high.z
  require every side: Side { not is_visible(rules, cells.item(speck.step(side))) }
  require every other: Point {
    if cuts.cells_at(cuts.place_of(speck)).has(other) {
      is_visible(rules, cells.item(other)) == (other == speck)
    }
  }

  claim not is_visible(rules, filling(rules, cells, cuts, cuts.place_of(speck), rank, limit))

  lump = cuts.cells_at(cuts.place_of(speck))
  lone_speck_is_stray(rules, cells, cuts.region(), lump, limit, speck)
}

// Each call comes to an end, whatever the world and the rules.
pub fn every_call_ends(
  edit grid: World<Int>,
  change: Edit<Int>,
  tables: Tables,
  id: ChunkId,
  region: Region,
) -> Bool {
  claim terminates

  _ = apply(edit grid, change) catch _ { List<ChunkId>() }
  _ = grid.chunk_size.chunks_near(region)
  grid.skin(id, tables.rules()) == tables.rules().skin(region, point => grid.get(point))
}

pub fn every_coarse_skin_ends(
  grid: World<Int>,
  tables: Tables,
  rank: fn(Int) -> Int,
  id: ChunkId,
  region: Region,
  step: Int,
) -> Bool {
  claim terminates

  rules = tables.rules()
  grid.coarse_skin(id, rules, step, rank)
    == rules.coarse_skin(region, point => grid.get(point), step, rank)
}

pub fn every_skin_without_specks_ends(
  grid: World<Int>,
  tables: Tables,
  rank: fn(Int) -> Int,
  id: ChunkId,
  region: Region,
  step: Int,
  limit: Int,
) -> Bool {
  claim terminates

  rules = tables.rules()
  grid.coarse_skin_without_specks(id, rules, step, rank, limit)
    == rules.coarse_skin_without_specks(region, point => grid.get(point), step, rank, limit)
}
