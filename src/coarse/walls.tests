import random
import ../../tests/model { region_beyond }

fn look(is_solid: Bool, _side: Side) -> Int? {
  if is_solid { 1 } else { none }
}

fn hides(neighbor: Bool, _is_solid: Bool, _side: Side) -> Bool { neighbor }

fn casts_shade(is_solid: Bool) -> Bool { is_solid }

fn rules() -> Rules<Bool, Int> { Rules { look, hides, casts_shade } }

const chunk = Region.between(Point(0, 0, 0), Point(15, 15, 15))

fn staying(region: Region, solid: [Point]) -> List<Point> {
  around = region.with_border()
  cells = Volume.new(around, around.map(point => solid.has(point)))
  solid.filter(
    cell => region.has(cell) and any_speck_stays(rules(), cells, region, Region.between(cell, cell))
  )
}

test "a lone cell only stays if it touches one across the wall" {
  cell = Point(0, 5, 5)
  expect staying(chunk, [cell]) == []
  expect staying(chunk, [cell, Point(-1, 6, 5)]) == []
  expect staying(chunk, [cell, Point(-1, 5, 5)]) == [cell]
}

test "a square stays if it's on a wall" {
  low = each(4, 5)
  square = Region.between(Point(15, low, low), Point(15, low + 1, low + 1)).points()
  expect staying(chunk, square) == square
  expect staying(chunk, square[1..]) == []
  expect staying(chunk, Region.between(Point(14, 4, 4), Point(14, 5, 5)).points()) == []
}

test "a square that's cut short by a far edge can be two cells, or one" {
  pair = [Point(0, 15, 5), Point(0, 15, 6)]
  expect staying(chunk, pair) == pair
  expect staying(chunk, [Point(0, 0, 5), Point(0, 0, 6)]) == []

  corners = [Point(15, 15, 15), Point(0, 15, 15)]
  expect staying(chunk, corners + [Point(0, 0, 15), Point(0, 0, 0)]) == corners
}

// Makes a thick next region as solid as the border allows, and looks for a step at which it draws a
// lump against the cell, but not the face between them.
fn is_ever_hidden_behind(region: Region, solid: [Point], cell: Point, side: Side) -> Bool {
  next = region_beyond(region, side, 2)
  if not next.has(cell.step(side)) { return false }

  around = region.with_border()
  filled = Set.of(solid + next.points().filter(point => not around.has(point)))
  for step in 1..10 {
    beside = rules().coarse_skin(next, point => filled.has(point), step, is_solid => Int(is_solid))
    alone = rules().coarse_skin(
      next,
      point => next.has(point) and filled.has(point),
      step,
      is_solid => Int(is_solid),
    )
    if alone.any(face => face.covers(cell.step(side), side.opposite()))
        and not beside.any(face => face.covers(cell.step(side), side.opposite())) {
      return true
    }
  }

  false
}

test "a cell stays if some neighbor would hide a face behind it" (seed: u32) {
  set_time_limit(120s)
  var rng = random.new(seed)
  low = Point(rng.between(-9, 9), rng.between(-9, 9), rng.between(-9, 9))
  high = Point(low.x + rng.below(8), low.y + rng.below(7), low.z + rng.below(6))
  region = Region { low, high }
  (inside, outside) = ([0.2, 0.7, 0.9][rng.below(3)], [0.0, 0.1][rng.below(2)])
  solid = region.with_border()
    .points()
    .filter(point => rng.chance(if region.has(point) { inside } else { outside }))
  found = staying(region, solid)
  for _ in 0..6 {
    cell = rng.choice(solid.filter(point => region.has(point))) else return
    expect found.has(cell)
      or not Side.all.any(side => is_ever_hidden_behind(region, solid, cell, side))
  }
}
