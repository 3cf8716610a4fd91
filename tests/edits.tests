// Plays generated edits on a World and on a plain map of cells, and rebuilds skins as a game would.

import skins { ChunkId, ChunkSize, Point, Rectangle, Region, World }
import ../src/plain/chunk { plain_skin }
import ./model { Block, block_rules, cells_of, expect_skin }

// These ranges are small, so that edits often overlap and cross borders.
type Coordinate = Int where -2 <= it <= 2
type ChunkCoordinate = Int where -1 <= it <= 0
type SmallEdge = Int where 1 <= it <= 4

type Edit =
  | set([Coordinate; 3], Block)
  | fill([Coordinate; 3], [Coordinate; 3], Block)
  | put_chunk([ChunkCoordinate; 3], pattern: [Block; 5])
  | remove_chunk([ChunkCoordinate; 3])

// `blocks` has every cell of every stored chunk.
type PlainWorld { size: ChunkSize, background: Block, blocks: Map<Point, Block> = Map() }

fn PlainWorld.get(self, cell: Point) -> Block { @blocks.get(cell) else @background }

fn PlainWorld.region_of(self, id: ChunkId) -> Region {
  Region {
    low: Point(id.x * @size.x, id.y * @size.y, id.z * @size.z),
    high: Point((id.x + 1) * @size.x - 1, (id.y + 1) * @size.y - 1, (id.z + 1) * @size.z - 1),
  }
}

fn PlainWorld.chunk_of(self, cell: Point) -> ChunkId {
  ChunkId(cell.x.floor_div(@size.x), cell.y.floor_div(@size.y), cell.z.floor_div(@size.z))
}

fn PlainWorld.chunk_ids(self) -> Set<ChunkId> { Set.of(@blocks.map((cell, _) => @chunk_of(cell))) }

fn PlainWorld.set(edit self, cell: Point, block: Block) {
  if @get(cell) == block { return }
  if not @blocks.has(cell) {
    for other in cells_of(@region_of(@chunk_of(cell))) { @blocks[other] = @background }
  }

  @blocks[cell] = block
}

fn point(at: [Coordinate; 3]) -> Point { Point(at[0], at[1], at[2]) }

// Makes an edit in both worlds, and returns the chunks that the real one names.
fn apply(change: Edit, edit world: World<Block>, edit plain: PlainWorld) -> List<ChunkId> {
  match change {
    :set(at, block) => {
      plain.set(point(at), block)
      world.set(point(at), block)
    }
    :fill(from, to, block) => {
      region = Region.between(point(from), point(to))
      for cell in cells_of(region) { plain.set(cell, block) }
      world.fill(region, block)
    }
    :put_chunk([x, y, z], pattern) => {
      cells = cells_of(plain.region_of(ChunkId(x, y, z)))
      for at, cell in cells { plain.blocks[cell] = pattern[at % pattern.size] }
      world.put_chunk(ChunkId(x, y, z), cells.map(cell => plain.get(cell)))
    }
    :remove_chunk([x, y, z]) => {
      for cell in cells_of(plain.region_of(ChunkId(x, y, z))) { plain.blocks.swap_remove(cell) }
      world.remove_chunk(ChunkId(x, y, z))
    }
  }
}

// The chunks that came or went, and those that have a changed cell in them or next to them.
fn touched_chunks(before: PlainWorld, after: PlainWorld) -> Set<ChunkId> {
  (old_ids, new_ids) = (before.chunk_ids(), after.chunk_ids())
  var touched = old_ids.difference(new_ids).union(new_ids.difference(old_ids))
  for cell in Set.of(before.blocks.keys() + after.blocks.keys()) {
    if before.get(cell) == after.get(cell) { continue }
    for offset in cells_of(Region { low: Point(-1, -1, -1), high: Point(1, 1, 1) }) {
      id = after.chunk_of(Point(cell.x + offset.x, cell.y + offset.y, cell.z + offset.z))
      if new_ids.has(id) { touched.add(id) }
    }
  }

  touched
}

test "rebuilding the named chunks is the same as rebuilding all" (
  edges: [SmallEdge; 3],
  background: Block,
  changes: [Edit; 8],
) {
  size = ChunkSize(edges[0], edges[1], edges[2])
  var world = World(size, background), plain = PlainWorld { size, background }
  var skins = Map<ChunkId, List<Rectangle<Block>>>()
  for change in changes {
    before = plain
    named = apply(change, edit world, edit plain)
    expect Set.of(named) == touched_chunks(before, plain) and Set.of(named).size == named.size
    expect Set.of(world.chunk_ids()) == plain.chunk_ids()

    for id in named {
      skins[id] = world.skin(id, block_rules())
      expect skins[id] == plain_skin(world, id, block_rules())
    }

    for id, skin in skins { expect skin == world.skin(id, block_rules()) }
  }

  for cell, block in plain.blocks { expect world.get(cell) == block }
  for id in plain.chunk_ids() {
    expect_skin(skins[id], plain.region_of(id), cell => plain.get(cell))
  }

  for id, skin in skins { expect world.has_chunk(id) or skin == [] }
}
