// Compares the package's skins with the plain mesher's, rectangle for rectangle.

import random
import skins { ChunkId, ChunkSize, Point, Rectangle, Region, Rules, Side, World }
import ../src/plain/chunk { plain_skin }
import ./draws { any_box, any_point }

// The answer to some question, from 0 up to `choices`, which is always the same for one seed.
fn answer(seed: Int, question: Int, choices: Int) -> Int {
  Int((u64.wrap(seed + question + 1) *% u64.wrap(question + 7) *% 0x9e37_79b9_7f4a_7c15) >> 40)
    % choices
}

// Orderly rules have few looks and many hidden faces, as a game's do. The others are arbitrary.
data Style { seed: Int, is_orderly: Bool }

fn look(cell: u8, side: Side, style: Style) -> Int? {
  number = answer(style.seed, 6 * Int(cell) + Int(side), 3)
  if cell == 0 or (number == 0 and not style.is_orderly) { none } else { number }
}

fn hides(neighbor: u8, cell: u8, side: Side, style: Style) -> Bool {
  if style.is_orderly { return neighbor > 1 or neighbor == cell }
  answer(style.seed, 6 * (256 * Int(neighbor) + cell) + Int(side), 3) != 0
}

fn casts_shade(cell: u8, style: Style) -> Bool {
  if style.is_orderly { cell > 1 } else { answer(style.seed, cell, 3) == 0 }
}

fn rules_in(style: Style) -> Rules<u8, Int> {
  Rules {
    look: look(_, _, style),
    hides: hides(_, _, _, style),
    casts_shade: casts_shade(_, style),
  }
}

// A word has 32 cells, so these are on both sides of one and two words, and of half a word.
const widths = [1, 2, 15, 16, 17, 31, 32, 33, 63, 64, 65, 100]

test "edited worlds have the plain mesher's skins" (seed: u32, is_orderly: Bool) {
  set_time_limit(120s)
  var rng = random.new(seed)
  rules = rules_in(Style { seed, is_orderly })
  kinds = [2, 3, 5, 9, 20, 40, 200][rng.below(7)]
  width = widths[rng.below(widths.size)]
  size = ChunkSize(width, rng.between(1, if width <= 2 { 70 } else { 5 }), rng.between(1, 4))
  home = ChunkId(rng.between(-1, 1), rng.between(-1, 1), rng.between(-1, 1))
  around = size.region_of(home).with_border()

  var world = World(size, u8(rng.below(3)))
  for _ in 0..6 {
    (cell, kind) = (any_point(around, edit rng), u8(rng.below(kinds)))
    id = if rng.chance(0.5) { home } else { size.chunk_of(cell) }
    noise = [0.0, 0.02, 1.0][rng.below(3)]
    named = match rng.below(7) {
      0 => world.remove_chunk(id)
      1 => world.set(cell, kind)
      2 | 3 => world.put_chunk(id, size.region_of(id)
        .map(_ => if rng.chance(noise) { u8(rng.below(kinds)) } else { kind }))
      else => world.fill(Region.between(cell, any_point(around, edit rng)), kind)
    }

    checked = rng.choice(named) else home
    expect world.skin(checked, rules) == plain_skin(world, checked, rules)
  }

  expected = plain_skin(world, home, rules)
  expect world.skin(home, rules) == expected
  if world.has_chunk(home) {
    expect rules.skin(size.region_of(home), cell => world.get(cell)) == expected
  }
}

// A ball of one kind or of noise, in a chunk that's otherwise empty or has noise with no look.
test "whole chunks and their neighbors have the plain mesher's skins" {
  set_time_limit(120s)
  noise = each(1, 5, 100)
  rules = Rules { look: dense_look, hides: dense_hides, casts_shade: is_dense }
  size = ChunkSize(32, 32, 32)
  var world = World(size, u8(0)), rng = random.new(1)
  for id in [ChunkId(0, 0, 0), ChunkId(-1, 0, 0)] {
    _ = world.put_chunk(id, size.region_of(id).map(Point { x, y, z } => {
      is_in_ball = (x - 5).pow(2) + (y - 14).pow(2) + (z - 17).pow(2) < 130
      u8(128 * Int(is_in_ball) + rng.below(noise))
    }))
  }

  for id in world.chunk_ids() {
    skin = world.skin(id, rules)
    expect skin.size > 100 and skin == plain_skin(world, id, rules)
  }
}

fn is_dense(cell: u8) -> Bool { cell >= 128 }

fn dense_look(cell: u8, _side: Side) -> Int? {
  if is_dense(cell) { cell / 64 } else { none }
}

fn dense_hides(neighbor: u8, _cell: u8, _side: Side) -> Bool { is_dense(neighbor) }

fn look_on(cell: u8, side: Side, only: Side) -> Int? {
  if side == only { dense_look(cell, side) } else { none }
}

test "a cell in noise is found even if just one of its sides has a look" {
  side = each(Side.all)
  rules = Rules { look: look_on(_, _, side), hides: dense_hides, casts_shade: is_dense }
  var world = World(ChunkSize(5, 5, 5), u8(0))
  _ = world.put_chunk(ChunkId(0, 0, 0), List.filled_by(125, at => u8(at)))
  _ = world.set(Point(1, 2, 3), 200)
  skin = world.skin(ChunkId(0, 0, 0), rules)
  expect skin.size == 1 and skin[0].covers(Point(1, 2, 3), side)
}

test "a chunk's skin stays right as it gains more kinds than a palette holds" {
  rules = rules_in(Style { seed: 1, is_orderly: each(true, false) })
  var world = World(ChunkSize(8, 3, 3), u8(0))
  for kind in 1..40 {
    for id in world.set(Point(kind % 9, kind / 9 % 3, kind / 27), u8(kind)) {
      expect world.skin(id, rules) == plain_skin(world, id, rules)
    }
  }
}

fn never_hides(_neighbor: u8, _cell: u8, _side: Side) -> Bool { false }

test "a beam is cut where its look changes, even between two words" {
  cut = each(31, 32, 33, 64)
  rules = Rules { look: dense_look, hides: never_hides, casts_shade: is_dense }
  var world = World(ChunkSize(70, 1, 1), u8(each(0, 128, 255)))
  _ = world.put_chunk(
    ChunkId(0, 0, 0),
    List.filled_by(70, x => u8(if x < cut { 128 } else { 255 })),
  )
  tops = world.skin(ChunkId(0, 0, 0), rules).filter(rectangle => rectangle.side == :plus_y)
  expect tops.map(rectangle => rectangle.cells.low.x) == [0, cut]
}

fn float_look(value: F64, _side: Side) -> F64? {
  if value == 0.0 { none } else if value == 3.0 { 0.0 / 0.0 } else { value }
}

fn float_hides(neighbor: F64, _value: F64, _side: Side) -> Bool { is_heavy(neighbor) }

fn is_heavy(value: F64) -> Bool { not (value < 2.0) }

// The proofs don't cover cells or looks that aren't equal to themselves. Nor can `==` compare the
// rectangles that have such looks.
test "worlds with NaN cells and looks have the plain mesher's skins" (seed: u32) {
  var rng = random.new(seed)
  rules = Rules { look: float_look, hides: float_hides, casts_shade: is_heavy }
  values = [0.0, -0.0, 1.0, 2.0, 3.0, 0.0 / 0.0]
  size = ChunkSize([4, 33][seed % 2], 4, 4)
  around = size.region_of(ChunkId(0, 0, 0)).with_border()
  var world = World(size, values[rng.below(6)])
  for _ in 0..6 {
    _ = world.fill(any_box(around, edit rng), values[rng.below(6)])
    id = rng.choice(world.chunk_ids()) else continue
    expected = plain_skin(world, id, rules).map(with_look_as_bits)
    expect world.skin(id, rules).map(with_look_as_bits) == expected
    expect rules.skin(size.region_of(id), cell => world.get(cell)).map(with_look_as_bits)
      == expected
  }
}

fn with_look_as_bits(rectangle: Rectangle<F64>) -> Rectangle<u64> {
  Rectangle {
    side: rectangle.side,
    cells: rectangle.cells,
    look: rectangle.look.bits(),
    shading: rectangle.shading,
  }
}
