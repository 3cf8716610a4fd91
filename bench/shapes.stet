// Times speck limits on chunks that are very tall or very wide.

import skins { ChunkId, ChunkSize, Point, Rules, Side, World }

type Pattern = edge | disc | scaffold

fn Pattern.has(self, cell: Point, size: ChunkSize) -> Bool {
  match self {
    :edge => cell.x == 0 and cell.z == size.z - 1
    :disc => (cell.x - size.x / 2).pow(2) + (cell.z - size.z / 2).pow(2) <= (size.x * 2 / 5).pow(2)
    :scaffold => cell.x % 2 + cell.y % 2 + cell.z % 2 <= 1
  }
}

fn look(is_stone: Bool, _side: Side) -> Int? {
  if is_stone { 1 } else { none }
}

fn hides(neighbor: Bool, _is_stone: Bool, _side: Side) -> Bool { neighbor }

fn casts_shade(is_stone: Bool) -> Bool { is_stone }

const home = ChunkId(0, 0, 0)

fn time_skin(world: World<Bool>, step: Int, limit: Int) -> Duration {
  rules = Rules { look, hides, casts_shade }
  start = Clock.monotonic()
  skin = world.coarse_skin_without_specks(home, rules, step, is_stone => Int(is_stone), limit)
  time = Clock.monotonic() - start
  Console.print("  step {step}, limit {limit}: {time} for {skin.size} rectangles")
  time
}

// The time allowed is generous, since the machine may be busy.
fn is_quick(pattern: Pattern, size: ChunkSize, step: Int, limit: Int) -> Bool {
  var world = World(size, false)
  _ = world.put_chunk(home, size.region_of(home).map(cell => pattern.has(cell, size)))
  Console.print("{pattern} in {size.x} x {size.y} x {size.z}")
  usual = time_skin(world, step, 0)
  time_skin(world, step, limit) <= usual * 10 + 1s
}

// Exits with 1 if a limit makes any of the skins much slower.
fn main() -> u8 {
  results = [
    is_quick(:edge, ChunkSize(16, 65_534, 16), 2, 2),
    is_quick(:disc, ChunkSize(1024, 1, 1024), 64, 4095),
    is_quick(:disc, ChunkSize(1024, 1, 1024), 16, 128),
    is_quick(:scaffold, ChunkSize(1024, 16, 1024), 2, 4),
  ]

  if results.has(false) { 1 } else { 0 }
}
