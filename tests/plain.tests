// Compares the package's skins with the plain mesher's, rectangle for rectangle.

import random
import skins { ChunkId, ChunkSize, Point, Region, Rules, Side, World }
import ../src/world { plain_skin }

// The answer to some question, from 0 up to `choices`, which is always the same for one seed.
fn answer(seed: Int, question: Int, choices: Int) -> Int {
  Int((u64.wrap(seed + question + 1) *% u64.wrap(question + 7) *% 0x9e37_79b9_7f4a_7c15) >> 40)
    % choices
}

// Orderly rules have few looks and many hidden faces, as a game's do. The others are arbitrary.
data Style { seed: Int, is_orderly: Bool }

fn look(cell: u8, side: Side, style: Style) -> Int? {
  number = answer(style.seed, 6 * Int(cell) + Int(side), 3)
  if cell == 0 or (number == 0 and not style.is_orderly) { none } else { number }
}

fn hides(neighbor: u8, cell: u8, side: Side, style: Style) -> Bool {
  if style.is_orderly { return neighbor > 1 or neighbor == cell }
  answer(style.seed, 6 * (256 * Int(neighbor) + cell) + Int(side), 3) != 0
}

fn casts_shade(cell: u8, style: Style) -> Bool {
  if style.is_orderly { cell > 1 } else { answer(style.seed, cell, 3) == 0 }
}

fn rules_in(style: Style) -> Rules<u8, Int> {
  Rules {
    look: look(_, _, style),
    hides: hides(_, _, _, style),
    casts_shade: casts_shade(_, style),
  }
}

fn any_cell_of(region: Region, edit rng: random.Rng) -> Point {
  Region { low, high } = region
  Point(rng.between(low.x, high.x), rng.between(low.y, high.y), rng.between(low.z, high.z))
}

// A word has 32 cells, so these are on both sides of one and two words, and of half a word.
const widths = [1, 2, 15, 16, 17, 31, 32, 33, 63, 64, 65, 100]

test "edited worlds have the plain mesher's skins" (seed: u32, is_orderly: Bool) {
  set_time_limit(120s)
  var rng = random.new(seed)
  rules = rules_in(Style { seed, is_orderly })
  kinds = [2, 3, 5, 9, 20, 40, 200][rng.below(7)]
  width = widths[rng.below(widths.size)]
  size = ChunkSize(width, rng.between(1, if width <= 2 { 70 } else { 5 }), rng.between(1, 4))
  home = ChunkId(rng.between(-1, 1), rng.between(-1, 1), rng.between(-1, 1))
  around = size.region_of(home).with_border()

  var world = World(size, u8(rng.below(3)))
  for _ in 0..6 {
    (cell, kind) = (any_cell_of(around, edit rng), u8(rng.below(kinds)))
    id = if rng.chance(0.5) { home } else { size.chunk_of(cell) }
    noise = [0.0, 0.02, 1.0][rng.below(3)]
    named = match rng.below(7) {
      0 => world.remove_chunk(id)
      1 => world.set(cell, kind)
      2 | 3 => world.put_chunk(id, size.region_of(id)
        .map(_ => if rng.chance(noise) { u8(rng.below(kinds)) } else { kind }))
      else => world.fill(Region.between(cell, any_cell_of(around, edit rng)), kind)
    }

    checked = rng.choice(named) else home
    expect world.skin(checked, rules) == plain_skin(world, checked, rules)
  }

  expected = plain_skin(world, home, rules)
  expect world.skin(home, rules) == expected
  if world.has_chunk(home) {
    expect rules.skin(size.region_of(home), cell => world.get(cell)) == expected
  }
}
