// Times tiny chunks, cells that own memory, and slow or arbitrary rules.

import skins { ChunkSize, Point, Region, Rules, Side, World }
import ./checksum { checksum, scramble }

const everything = Region.between(Point(0, 0, 0), Point(63, 63, 63))

// Hills of kind 1 and up, in strata or at random.
fn kind_at(cell: Point, kinds: Int, is_noisy: Bool = false) -> Int {
  ground = 40.0 + 5.0 * (F64(cell.x) / 9.0).sin() + 4.0 * (F64(cell.z) / 13.0).sin()
  if F64(cell.y) > ground { return 0 }
  1 + if is_noisy { Int(scramble(cell) >> 8) % kinds } else { (cell.y + 7 * cell.z) % kinds }
}

fn listed_look(kind: Int, _side: Side, looks: Map<Int, Int>) -> Int? { looks.get(kind) }

// Each kind is hidden by a different set of kinds, which is the worst case for a palette.
fn outranks(neighbor: Int, kind: Int, _side: Side) -> Bool { neighbor >= kind }

fn is_solid(kind: Int) -> Bool { kind != 0 }

fn named_look(name: Text, _side: Side) -> Int? {
  if is_named(name) { name.size } else { none }
}

fn name_hides(neighbor: Text, _name: Text, _side: Side) -> Bool { is_named(neighbor) }

fn is_named(name: Text) -> Bool { name != "" }

fn time_world<Cell: Owned + Copy + Equal>(
  name: Str,
  size: ChunkSize,
  rules: Rules<Cell, Int>,
  cell_at: fn(Point) -> Cell,
) {
  var world = World(size, cell_at(everything.high))
  chunks = size.chunks_in(everything).map(id => (id, size.region_of(id).map(cell_at)))
  start = Clock.monotonic()
  for (id, cells) in take chunks { _ = world.put_chunk(id, cells) }

  loaded = Clock.monotonic()
  meshes = world.chunk_ids().map(id => world.skin(id, rules))
  time = Clock.monotonic() - loaded
  sum = checksum(0, meshes.flatten(), look => look)
  Console.print("{name}: {loaded - start} to load and {time} to skin, with checksum {sum.hex(16)}")
}

fn time_regions(name: Str, size: ChunkSize, rules: Rules<Int, Int>) {
  start = Clock.monotonic()
  count = size.chunks_in(everything)
    .sum(id => rules.skin(size.region_of(id), cell => Int(4 * cell.y < 100 + cell.x + cell.z)).size)
  Console.print("{name}: {Clock.monotonic() - start} for {count} rectangles")
}

fn cube(edge: skins.Edge) -> ChunkSize { ChunkSize(edge, edge, edge) }

fn main() {
  looks = Map.of_pairs(List.filled_by(100, kind => (kind + 1, kind % 7)))
  rules = Rules { look: listed_look(_, _, looks), hides: outranks, casts_shade: is_solid }
  for edge in [1, 2, 4, 8, 16, 64] {
    time_world("cubes of {edge}", cube(edge), rules, cell => kind_at(cell, 1))
  }

  time_world("slices", ChunkSize(1, 64, 64), rules, cell => kind_at(cell, 1))
  time_world("30 kinds", cube(32), rules, cell => kind_at(cell, 30))
  time_world("100 kinds", cube(32), rules, cell => kind_at(cell, 100))
  time_world("noise", cube(32), rules, cell => kind_at(cell, 100, is_noisy: true))

  names = Rules<Text, Int> { look: named_look, hides: name_hides, casts_shade: is_named }
  time_world("texts", cube(32), names, cell => "x".repeat(kind_at(cell, 20)))

  for edge in [2, 8, 32] { time_regions("regions of {edge}", cube(edge), rules) }
}
