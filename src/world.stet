// Stores chunks, and says which of them an edit has made stale.

part lemmas/world

import ./chunks { ChunkId, ChunkSize }
import ./coarse {
  Grid, InvalidStep, check_step, coarse_skin_of, grid_of, no_looks_need_no_rectangles,
  skin_is_coarse, there_is_one_coarse_skin,
}
import ./cuts { Cuts, Step }
import ./layout { is_tiny }
import ./meaning {
  could_be_one, exposes, is_part, is_skin, no_two_could_be_one, part_has_the_skin,
  there_is_one_skin,
}
import ./palette {
  Palette, equal_cells_show_alike, equality_is_symmetric, equality_is_transitive, is_same,
}
import ./palette_skin { palette_skin }
import ./rectangle { Rectangle }
import ./rules { Rules }
import ./scan { any_has_look, drawn_part, skin_of }
import ./space { Point, Region, Side }
import ./specks { InvalidSpeckLimit, SpeckLimit, check_speck_limit }
import ./volume {
  Volume, cell_count, exact_count, exact_index, same_cells_are_one_volume, volume_of,
}

// This far from the origin, the corners of the largest chunks still fit in an Int.
const farthest_chunk = 1 << 46

// A grid of cells. Those that aren't in a stored chunk are all `background`, and aren't drawn.
//
// Each edit returns the chunks to rebuild: any that it added or removed, and each stored chunk that
// holds or touches a cell that changed. An edit that fails changes nothing.
pub type World<Cell: Owned + Copy + Equal> {
  pub readonly chunk_size: ChunkSize,
  pub readonly background: Cell,
  chunks: Map<ChunkId, Volume<Cell>>,

  // Each edit keeps these up to date. A chunk has none if it's tiny, or has had too many kinds of
  // cell since it was put in.
  palettes: Map<ChunkId, Palette<Cell>>,
}
  claim every id, chunk in @chunks {
    is_in_range(id) and @chunk_size.is_region_of(id, chunk.region)
  }
  // Each palette agrees with the cells in and around its chunk.
  claim every id, palette in @palettes { @has_chunk(id) and @agrees_with(id, palette) }

pub type EditError = wrong_cell_count(expected: Int, given: Int) | too_far(ChunkId)

EditError is Shown {
  fn text(self) -> Text {
    match self {
      :wrong_cell_count(expected, given) => "a chunk needs {expected} cells, but {given} were given"
      :too_far(id) =>
        "chunk ({id.x}, {id.y}, {id.z}) is over {farthest_chunk} chunks from the origin"
    }
  }
}

pub fn World.new(chunk_size: ChunkSize, take background: Cell) -> World<Cell> {
  World { chunk_size, background, chunks: Map(), palettes: Map() }
}

pub fn World.get(self, point: Point) -> read Cell {
  claim identical(result, @cell_at(point))
  claim never panics

  if @chunks.get(@chunk_size.chunk_of(point)) is some(chunk) {
    chunk.at(point)
  } else {
    @background
  }
}

// What `get` returns, for claims.
pub spec fn World.cell_at(self, point: Point) -> Cell {
  cell_in(@chunk_size, @background, @chunks, point)
}

pub fn World.has_chunk(self, id: ChunkId) -> Bool { @chunks.has(id) }

pub fn World.chunk_ids(self) -> List<ChunkId> { @chunks.keys() }

// A stored chunk's cells, in the order that put_chunk takes them.
pub fn World.cells_of(self, id: ChunkId) -> [Cell]? { (try @chunks.get(id)).items }

// Covers a chunk's exposed faces with rectangles. A chunk that isn't stored has none.
pub fn World.skin<Cell: Owned + Copy + Equal, Look: Owned + Copy + Equal>(
  self,
  id: ChunkId,
  rules: Rules<Cell, Look>,
) -> List<Rectangle<Look>> {
  claim is_skin_of(result, self, id, rules)

  if @palettes.get(id) is some(palette) {
    return palette_skin(rules, palette, proof_only(@cells_around(id)))
  }

  region = drawn_part(rules, @chunks.get(id) else return [])
  prove every point: Point, side: Side {
    if exposes(rules, @cells_around(id), point, side) { region.has(point) }
  }

  if region.is_empty() { return [] }

  cells = @cells_in(region.with_border())
  prove is_part(cells, @cells_around(id))
  rectangles = skin_of(rules, region, cells)
  proof part_has_the_skin(rectangles, rules, cells, @cells_around(id))
  rectangles
}

pub spec fn is_skin_of<Cell: Owned + Copy + Equal, Look: Owned + Copy + Equal>(
  rectangles: [Rectangle<Look>],
  world: World<Cell>,
  id: ChunkId,
  rules: Rules<Cell, Look>,
) -> Bool {
  if world.has_chunk(id) {
    is_skin(rectangles, rules, world.cells_around(id))
  } else {
    rectangles.is_empty()
  }
}

// Skins a chunk as lumps that are `step` cells long, which leaves no cracks whatever steps its
// neighbors have. Each lump counts as filled with its highest-ranked cell. `rank` has to treat
// equal cells alike, and is only asked about those in the chunk. This fails if the step is below 1.
pub fn World.coarse_skin<Cell: Owned + Copy + Equal, Look: Owned + Copy + Equal>(
  self,
  id: ChunkId,
  rules: Rules<Cell, Look>,
  step: Int,
  rank: fn(Cell) -> Int,
) -> List<Rectangle<Look>> fails InvalidStep {
  claim succeeds == (step >= 1)
  claim if succeeds { is_coarse_skin_of(result, self, id, rules, step, rank, 0) }
  claim if succeeds and step == 1 { is_skin_of(result, self, id, rules) }

  @skin_lumps(id, rules, check_step(step), rank, 0)
}

// Like `coarse_skin`, but passes over a lump's visible cells if it has no more than `speck_limit`,
// unless it has no others or that could open a crack. This fails if the limit is below 0 too.
pub fn World.coarse_skin_without_specks<Cell: Owned + Copy + Equal, Look: Owned + Copy + Equal>(
  self,
  id: ChunkId,
  rules: Rules<Cell, Look>,
  step: Int,
  rank: fn(Cell) -> Int,
  speck_limit: Int,
) -> List<Rectangle<Look>> fails InvalidStep | InvalidSpeckLimit {
  claim succeeds == (step >= 1 and speck_limit >= 0)
  claim if succeeds {
    is_coarse_skin_of(result, self, id, rules, step, rank, speck_limit)
  }

  claim if succeeds and step == 1 { is_skin_of(result, self, id, rules) }

  @skin_lumps(id, rules, check_step(step), rank, check_speck_limit(speck_limit))
}

fn World.skin_lumps<Cell: Owned + Copy + Equal, Look: Owned + Copy + Equal>(
  self,
  id: ChunkId,
  rules: Rules<Cell, Look>,
  step: Step,
  rank: fn(Cell) -> Int,
  limit: SpeckLimit,
) -> List<Rectangle<Look>> {
  claim is_coarse_skin_of(result, self, id, rules, step, rank, limit)
  claim if step == 1 { is_skin_of(result, self, id, rules) }

  chunk = @chunks.get(id) else return []
  cuts = Cuts(chunk.region, step)
  if step == 1 {
    skin = @skin(id, rules)
    proof skin_is_coarse(skin, rules, @cells_around(id), cuts, rank, limit)
    return skin
  }

  if not any_has_look(rules, chunk, chunk.region.low, chunk.region.high) {
    proof no_looks_need_no_rectangles(rules, @cells_around(id), cuts, rank, limit)
    return []
  }

  cells = @cells_in(chunk.region.with_border())
  proof same_cells_are_one_volume(cells, @cells_around(id))
  coarse_skin_of(rules, cells, cuts, rank, limit)
}

pub spec fn is_coarse_skin_of<Cell: Owned + Copy + Equal, Look: Owned + Copy + Equal>(
  rectangles: [Rectangle<Look>],
  world: World<Cell>,
  id: ChunkId,
  rules: Rules<Cell, Look>,
  step: Step,
  rank: fn(Cell) -> Int,
  limit: SpeckLimit,
) -> Bool {
  if world.has_chunk(id) {
    grid_in(world, id, rules, step, rank, limit).has_skin(rectangles)
  } else {
    rectangles.is_empty()
  }
}

// A stored chunk's lumps and patches, for claims.
pub spec fn grid_in<Cell: Owned + Copy + Equal, Look: Owned + Copy + Equal>(
  world: World<Cell>,
  id: ChunkId,
  rules: Rules<Cell, Look>,
  step: Step,
  rank: fn(Cell) -> Int,
  limit: SpeckLimit,
) -> Grid<Cell, Look> {
  require world.has_chunk(id)

  grid_of(rules, world.cells_around(id), world.cuts_of(id, step), rank, limit)
}

// How a stored chunk is cut, for claims.
spec fn World.cuts_of(self, id: ChunkId, step: Step) -> Cuts {
  require @has_chunk(id)
  claim @chunk_size.is_region_of(id, result.region()) and result.has_step(step)
  claim @cells_around(id).region == result.region().with_border()

  proof chunk_has_room(@chunk_size, id, @chunks[id].region)

  Cuts(@chunks[id].region, step)
}

// A stored chunk's cells and their border, for claims.
internal spec fn World.cells_around(self, id: ChunkId) -> Volume<Cell> {
  opaque

  require @has_chunk(id)
  claim result.region == @chunks[id].region.with_border()
  claim every point: Point { result.region.has(point) == @chunk_size.touches(id, point) }
  claim every point: Point {
    result.region.surrounds(point) == (@chunk_size.chunk_of(point) == id)
  }

  claim every point: Point {
    if result.region.has(point) { result.item(point) == @cell_at(point) }
  }

  proof chunk_has_room(@chunk_size, id, @chunks[id].region)

  Region { low, high } = @chunks[id].region
  around = Region {
    low: Point { x: low.x - 1, y: low.y - 1, z: low.z - 1 },
    high: Point { x: high.x + 1, y: high.y + 1, z: high.z + 1 },
  }

  volume_of(around, point => @cell_at(point))
}

// Copies any box of cells.
fn World.cells_in(self, region: Region) -> Volume<Cell> {
  claim result.region == region
  claim every point: Point {
    if region.has(point) { result.item(point) == @cell_at(point) }
  }

  ids = @chunk_size.chunks_in(region)
  var cells = Volume.filled(region, @background)
  for at, nearby in ids {
    invariant every point: Point {
      if region.has(point) {
        cells.item(point)
          == if ids[..at].has(@chunk_size.chunk_of(point)) { @cell_at(point) } else { @background }
      }
    }

    if @chunks.get(nearby) is some(chunk) { cells.paste(chunk) }
  }

  cells
}

// Whether a chunk has come or gone since an earlier state of the world, or is stored and holds or
// touches a cell that changed.
pub spec fn World.is_stale(self, before: World<Cell>, id: ChunkId) -> Bool {
  @has_chunk(id) != before.has_chunk(id)
    or (@has_chunk(id) and any point: Point {
      @chunk_size.touches(id, point) and not is_same(@cell_at(point), before.cell_at(point))
    })
}

// Whether an edit named just the chunks that it made stale. Code can't tell that a NaN is
// unchanged, so a chunk that touches one may be named as well.
pub spec fn World.are_the_stale(self, before: World<Cell>, named: [ChunkId]) -> Bool {
  every id: ChunkId {
    named.has(id) == @is_stale(before, id)
      or (named.has(id) and any point: Point {
        @chunk_size.touches(id, point) and @cell_at(point) != @cell_at(point)
      })
  }
}

// Adds or replaces a chunk. Its cells are in the order of Region.map, with x changing fastest.
pub fn World.put_chunk(edit self, id: ChunkId, take cells: List<Cell>) -> List<ChunkId>
    fails EditError {
  claim succeeds
    == (is_in_range(id) and (old cells).size == @chunk_size.x * @chunk_size.y * @chunk_size.z)
  claim if fails { identical(self, old self) }
  claim if succeeds {
    @cells_of(id) is some(stored) and identical(stored, old cells)
  }

  claim every point: Point {
    if succeeds and @chunk_size.chunk_of(point) == id {
      (old cells).get(@chunk_size.position_of(point)) is some(given)
        and identical(@cell_at(point), given)
    }
  }

  claim every other: ChunkId {
    @has_chunk(other) == ((old self).has_chunk(other) or (succeeds and other == id))
  }

  claim every point: Point {
    @chunk_size.chunk_of(point) == id or identical(@cell_at(point), (old self).cell_at(point))
  }

  claim if succeeds { @are_the_stale(old self, result) }

  check_range(id)
  region = @chunk_size.region_of(id)
  if cells.size != cell_count(region) { fail :wrong_cell_count(cell_count(region), cells.size) }

  chunk = Volume.new(region, cells)
  stale = if @chunks.get(id) is some(previous) {
    prove every point: Point {
      if region.has(point) {
        previous.region.has(point) and identical(previous.at(point), @cell_at(point))
      }
    }

    @chunks_affected(region, point => chunk.at(point) != previous.at(point))
  } else {
    @chunks_affected(region, point => chunk.at(point) != @background) + [id]
  }

  // In both cases, a stored chunk is named if it touches a cell that's about to change.
  spec added = chunk
  prove every other: ChunkId {
    stale.has(other)
      == if @has_chunk(other) {
        any point: Point {
          @chunk_size.touches(other, point)
            and region.has(point)
            and added.item(point) != @cell_at(point)
        }
      } else {
        other == id
      }
  }

  var palettes = replace(edit @palettes, Map())  // They're set aside while they're out of date.
  palettes.swap_remove(id)
  spec kept = palettes
  repaint(edit palettes, stale, region, :cells(chunk))
  @chunks[id] = chunk
  prove every point: Point {
    identical(
      @cell_at(point),
      if region.has(point) { added.item(point) } else { (old self).cell_at(point) },
    )
  }

  prove every point: Point {
    if region.has(point) { exact_index(region, point) == @chunk_size.position_of(point) }
  } by {
    positions_are_indexes(@chunk_size, id, region, point)
  }

  prove every point: Point {
    if region.has(point) {
      @differs_at(old self, point) == (added.item(point) != (old self).cell_at(point))
    }
  } by {
    change_is_seen(old self, self, point, added.item(point))
  }

  prove every other: ChunkId {
    if (old self).has_chunk(other) { stale.has(other) == @differs_near(old self, other, region) }
  }

  proof changed_chunks_are_stale(old self, self, region, stale)
  proof repainted_palettes_agree(old self, self, kept, palettes, stale, region, :cells(added))
  @palettes = palettes
  @start_palette(id)
  stale
}

// Turns a chunk back into background. It's named too, so that its skin is rebuilt as an empty one.
pub fn World.remove_chunk(edit self, id: ChunkId) -> List<ChunkId> {
  claim every other: ChunkId {
    @has_chunk(other) == ((old self).has_chunk(other) and other != id)
  }

  claim every point: Point {
    @chunk_size.chunk_of(point) == id or identical(@cell_at(point), (old self).cell_at(point))
  }

  claim @are_the_stale(old self, result)

  chunk = @chunks.swap_remove(id) else return []
  var palettes = replace(edit @palettes, Map())  // They're set aside while they're out of date.
  prove every point: Point {
    if chunk.region.has(point) {
      identical(@cell_at(point), @background)
        and identical((old self).cell_at(point), chunk.at(point))
    } else {
      identical(@cell_at(point), (old self).cell_at(point))
    }
  }

  neighbors = @chunks_affected(chunk.region, point => chunk.at(point) != @background)
  palettes.swap_remove(id)
  spec kept = palettes
  repaint(edit palettes, neighbors, chunk.region, :all(@background))
  prove every other: ChunkId {
    neighbors.has(other)
      == (@has_chunk(other) and any point: Point {
        @chunk_size.touches(other, point)
          and chunk.region.has(point)
          and (old self).cell_at(point) != @background
      })
  }

  proof filled_chunks_are_stale(old self, self, chunk.region, @background, neighbors + [id])
  proof repainted_palettes_agree(
    old self,
    self,
    kept,
    palettes,
    neighbors,
    chunk.region,
    :all(@background),
  )
  @palettes = palettes
  neighbors + [id]
}

// Whether a point has this very cell. Outside the chunks, one that's equal to the background will
// do.
pub spec fn World.has_stored(self, point: Point, cell: Cell) -> Bool {
  if @has_chunk(@chunk_size.chunk_of(point)) {
    identical(@cell_at(point), cell)
  } else {
    @cell_at(point) == cell
  }
}

// Changes one cell, as fill does.
pub fn World.set(edit self, point: Point, cell: Cell) -> List<ChunkId> fails EditError {
  claim succeeds == is_in_range(@chunk_size.chunk_of(point))
  claim if fails { identical(self, old self) }
  claim every other: Point {
    if succeeds and other == point {
      @has_stored(point, cell)
    } else {
      identical(@cell_at(other), (old self).cell_at(other))
    }
  }

  claim every id: ChunkId {
    @has_chunk(id)
      == ((old self).has_chunk(id)
        or (succeeds and cell != @background and @chunk_size.chunk_of(point) == id))
  }

  claim if succeeds { @are_the_stale(old self, result) }

  @fill(Region { low: point, high: point }, cell)
}

// Changes all of a region's cells, and adds any chunks that are needed to hold them. Filling with
// the background needs none.
pub fn World.fill(edit self, region: Region, cell: Cell) -> List<ChunkId> fails EditError {
  claim succeeds
    == (region.is_empty()
      or (is_in_range(@chunk_size.chunk_of(region.low))
        and is_in_range(@chunk_size.chunk_of(region.high))))
  claim if fails { identical(self, old self) }
  claim every point: Point {
    if succeeds and region.has(point) {
      @has_stored(point, cell)
    } else {
      identical(@cell_at(point), (old self).cell_at(point))
    }
  }

  // It removes no chunk, and only adds those that it has to.
  claim every id: ChunkId {
    @has_chunk(id)
      == ((old self).has_chunk(id)
        or (succeeds
          and cell != @background
          and any point: Point { region.has(point) and @chunk_size.chunk_of(point) == id }))
  }

  claim if succeeds { @are_the_stale(old self, result) }

  if region.is_empty() { return [] }
  check_range(@chunk_size.chunk_of(region.low))
  check_range(@chunk_size.chunk_of(region.high))

  if cell != @background { @add_missing_chunks(@chunk_size.chunks_in(region)) }
  stale = @chunks_affected(region, point => @get(point) != cell)
  spec unfilled = self
  var palettes = replace(edit @palettes, Map())  // They're set aside while they're out of date.
  @fill_chunks(region, cell)
  spec kept = palettes
  repaint(edit palettes, stale, region, :all(cell))

  // A chunk is only missing if the cell is equal to the background.
  prove every point: Point {
    if region.has(point) { @has_stored(point, cell) }
  } by {
    if not @has_chunk(@chunk_size.chunk_of(point)) {
      prove cell == @background
      prove identical(@cell_at(point), @background)
      equality_is_symmetric(cell, @background)
    }
  }

  prove every id: ChunkId {
    stale.has(id)
      == (@has_chunk(id) and any point: Point {
        @chunk_size.touches(id, point) and region.has(point) and (old self).cell_at(point) != cell
      })
  }

  prove every id: ChunkId {
    if @has_chunk(id) != (old self).has_chunk(id) { stale.has(id) }
  } by {
    added_chunk_changes(old self, region, cell, id)
  }

  proof filled_chunks_are_stale(old self, self, region, cell, stale)

  // Adding the missing chunks changed no cell.
  prove every point: Point {
    identical(unfilled.cell_at(point), (old self).cell_at(point))
  }

  proof repainted_palettes_agree(unfilled, self, kept, palettes, stale, region, :all(cell))
  @palettes = palettes
  stale
}

// Writes to every stored chunk, stale or not, since a cell may differ from one that's equal to it.
fn World.fill_chunks(edit self, region: Region, cell: Cell) {
  require @palettes.is_empty()
  claim every id: ChunkId { @has_chunk(id) == (old self).has_chunk(id) }
  claim every point: Point {
    is_filled = region.has(point) and @has_chunk(@chunk_size.chunk_of(point))
    identical(@cell_at(point), if is_filled { cell } else { (old self).cell_at(point) })
  }

  ids = if @is_vast(region) { @chunk_ids() } else { @chunk_size.chunks_in(region) }
  for at, id in ids {
    invariant every other: ChunkId { @has_chunk(other) == (old self).has_chunk(other) }
    invariant every point: Point {
      home = @chunk_size.chunk_of(point)
      is_filled = region.has(point) and @has_chunk(home) and ids[..at].has(home)
      identical(@cell_at(point), if is_filled { cell } else { (old self).cell_at(point) })
    }

    if edit @chunks.get(id) is some(chunk) { chunk.fill(region, cell) }
  }
}

fn World.add_missing_chunks(edit self, ids: [ChunkId]) {
  require ids.all(is_in_range)
  claim every point: Point { identical(@cell_at(point), (old self).cell_at(point)) }
  claim every id: ChunkId { @has_chunk(id) == ((old self).has_chunk(id) or ids.has(id)) }

  for id in ids {
    invariant every point: Point { identical(@cell_at(point), (old self).cell_at(point)) }

    if not @has_chunk(id) {
      @chunks[id] = Volume.filled(@chunk_size.region_of(id), @background)
      @start_palette(id)
    }
  }
}

// Gives a chunk that has no palette a new one, if its cells allow that.
fn World.start_palette(edit self, id: ChunkId) {
  if @palette_for(id) is some(palette) { @palettes[id] = palette }
}

fn World.palette_for(self, id: ChunkId) -> Palette<Cell>? {
  claim if result is some(palette) { @has_chunk(id) and @agrees_with(id, palette) }

  chunk = @chunks[id]
  if is_tiny(chunk.region) { return none }

  var palette = Palette(chunk.region, @background)
  if not palette.paint(chunk) { return none }

  around = chunk.region.with_border()
  ids = @chunk_size.chunks_in(around)
  for at, other in ids {
    invariant palette.layout.region == chunk.region
    invariant every point: Point {
      home = @chunk_size.chunk_of(point)
      if around.has(point) {
        palette.shows(
          point,
          if home == id or ids[..at].has(home) { @cell_at(point) } else { @background },
        )
      }
    }

    neighbor = @chunks.get(other) else continue
    if other != id and not palette.paint(neighbor.part(neighbor.region.overlap(around))) {
      return none
    }
  }

  palette
}

// What an edit puts in its region.
type Paint<Cell: Owned + Copy> = cells(read Volume<Cell>) | all(read Cell)

fn Paint.part(self, box: Region) -> Volume<Cell> {
  claim result.region == box
  claim every point: Point {
    if box.has(point) { @puts(point, result.item(point)) }
  }

  match self {
    :cells(cells) => cells.part(box)
    :all(cell) => Volume.filled(box, cell)
  }
}

// Tells the palettes of some chunks about an edit in a region, and drops any that run out of codes.
fn repaint<Cell: Owned + Copy + Equal>(
  edit palettes: Map<ChunkId, Palette<Cell>>,
  ids: [ChunkId],
  region: Region,
  paint: Paint<Cell>,
) {
  claim are_repainted(palettes, old palettes, ids, region, paint)

  for at, id in ids {
    invariant every other, palette in palettes {
      (old palettes).get(other) is some(before)
        and if ids[..at].has(other) {
          is_repainted(palette, before, region, paint)
        } else {
          identical(palette, before)
        }
    }

    edit palette = palettes.get(id) else continue
    box = palette.layout.region.with_border().overlap(region)
    if not palette.paint(paint.part(box)) { palettes.swap_remove(id) }
  }
}

// Lists the stored chunks that hold or touch a changed cell, given a region that has all of those.
fn World.chunks_affected(self, region: Region, is_changed: fn(Point) -> Bool) -> List<ChunkId> {
  claim every id: ChunkId {
    result.has(id)
      == (@has_chunk(id) and any point: Point {
        @chunk_size.touches(id, point) and region.has(point) and is_changed(point)
      })
  }

  candidates = if @is_vast(region) { @chunk_ids() } else { @chunk_size.chunks_near(region) }
  candidates.filter(
    id => @has_chunk(id) and @chunk_size.region_of(id).with_border().overlap(region).any(is_changed)
  )
}

// A region that's being cleared may be vastly larger than all that's stored.
fn World.is_vast(self, region: Region) -> Bool {
  @chunk_size.rough_chunk_count(region) > F64(@chunks.size)
}

fn check_range(id: ChunkId) fails EditError {
  if not is_in_range(id) { fail :too_far(id) }
}

fn is_in_range(id: ChunkId) -> Bool {
  spec limit = 1 << 46

  // The edits' claims say when they fail in terms of this, so here's the limit in the README.
  claim result == (-limit <= id.x <= limit and -limit <= id.y <= limit and -limit <= id.z <= limit)

  -farthest_chunk <= min(id.x, min(id.y, id.z)) and max(id.x, max(id.y, id.z)) <= farthest_chunk
}
