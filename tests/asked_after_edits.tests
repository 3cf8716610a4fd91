// Plays generated edits, and skins each chunk with rules that know only the cells that are there.

import random
import skins { ChunkId, ChunkSize, Point, Region, Rules, Side, World }
import ../src/plain/chunk { plain_skin }
import ./draws { Editor }
import ./model { cells_of }

// Some kinds have no look, and some have one on just one side.
fn has_look(cell: Int, side: Side) -> Bool { cell % 4 > 1 or (cell % 4 == 1 and side == :plus_y) }

fn look(cell: Int, side: Side, known: Set<Int>) -> Int? {
  if not known.has(cell) { panic("look was asked about a cell that it needn't know") }
  if has_look(cell, side) { cell % 3 } else { none }
}

fn hides(neighbor: Int, cell: Int, side: Side, inside: Set<Int>, near: Set<Int>) -> Bool {
  if not inside.has(cell) { panic("hides was asked about a cell that isn't inside") }
  if not has_look(cell, side) { panic("hides was asked about a face with no look") }
  if not near.has(neighbor) { panic("hides was asked about a neighbor that isn't near") }
  neighbor % 4 == 3 or neighbor == cell
}

fn casts_shade(cell: Int, near: Set<Int>) -> Bool {
  if not near.has(cell) { panic("casts_shade was asked about a cell that isn't near") }
  cell % 4 > 1
}

fn rank(cell: Int, inside: Set<Int>) -> Int {
  if not inside.has(cell) { panic("rank was asked about a cell that isn't inside") }
  cell % 5
}

fn rules_for(inside: Set<Int>, near: Set<Int>) -> Rules<Int, Int> {
  Rules {
    look: look(_, _, inside),
    hides: hides(_, _, _, inside, near),
    casts_shade: casts_shade(_, near),
  }
}

fn kinds_in(world: World<Int>, region: Region) -> Set<Int> {
  Set.of(cells_of(region).map(point => world.get(point)))
}

// `step` is for the coarse skins, and is over 1.
fn expect_no_other_questions(world: World<Int>, id: ChunkId, step: Int, speck_limit: Int) {
  region = world.chunk_size.region_of(id)
  (inside, near) = (kinds_in(world, region), kinds_in(world, region.with_border()))
  expected = plain_skin(world, id, rules_for(inside, near))
  expect rules_for(inside, near).skin(region, point => world.get(point)) == expected
  expect world.skin(id, rules_for(inside, near.union(Set.of([world.background])))) == expected

  rules = rules_for(inside, near)
  expect world.coarse_skin(id, rules, step, cell => rank(cell, inside))
    == rules.coarse_skin(region, point => world.get(point), step, cell => rank(cell, inside))

  // Only a limit above 0 lets a skin ask for the looks of the border.
  for (limit, known) in [(0, inside), (speck_limit, near)] {
    limited = Rules { ..rules, look: look(_, _, known) }
    expect world.coarse_skin_without_specks(id, limited, step, cell => rank(cell, inside), limit)
      == limited.coarse_skin_without_specks(
        region,
        point => world.get(point),
        step,
        cell => rank(cell, inside),
        limit,
      )
  }
}

fn editor_of(kinds: Int) -> Editor<Int> {
  Editor {
    aim: :near_the_walls,
    edits: [:remove_chunk, :put_noise, :fill, :fill, :set, :set, :set, :set],
    kinds: List.filled_by(kinds, kind => kind),
    noises: [0.0, 0.05, 1.0],
  }
}

// The narrowest chunks are too small for a palette, and noise of 200 kinds is too much for one.
test "a skin only asks about the cells that are now in and around its chunk" (seed: u32) {
  set_time_limit(120s)
  var rng = random.new(seed)
  size = ChunkSize([1, 4, 8, 16, 31, 32, 33, 64, 65][rng.below(9)], 3, 3)
  kinds = [4, 12, 30, 200][rng.below(4)]
  (home, editor) = (ChunkId(0, 0, 0), editor_of(kinds))
  var world = World(size, rng.below(4)), point = Point(0, 0, 0)
  _ = world.fill(size.region_of(home), rng.below(kinds))
  for turn in 0..16 {
    // An edit in the same place often takes away the last block of a kind.
    if rng.chance(0.5) { point = editor.aim.any_target(size, edit rng) }
    named = editor.any_edit(edit world, point, edit rng)
    for id in [home, rng.choice(named) else home] {
      if world.has_chunk(id) {
        expect_no_other_questions(world, id, [2, 3, 8, 100][turn % 4], [1, 5, 1000][turn % 3])
      }
    }
  }
}
