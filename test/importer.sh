#!/bin/sh
# Adds the package to a separate program, whose cells and looks are floats and texts, and checks
# that the program builds, proves and runs. NaN isn't equal to itself, so this fails if the package
# asks its importers to prove something about `==`. It also fails if they're told that a loop may
# not end.
set -eu
. test/support/new_app.sh
if grep 'may not terminate' "$report"; then exit 1; fi

cat > src/main.stet <<'END'
import blocks/skins { ChunkId, ChunkSize, InvalidStep, Point, Region, Rules, Side, World }

fn is_dense(value: F64) -> Bool { value > 0.5 }

fn gray(value: F64, _side: Side) -> F64? {
  if is_dense(value) { value } else { none }
}

fn density_hides(neighbor: F64, _value: F64, _side: Side) -> Bool { is_dense(neighbor) }

fn is_named(name: Text) -> Bool { name != "" }

fn paint(name: Text, _side: Side) -> Text? {
  if is_named(name) { name.lower_ascii() } else { none }
}

fn name_hides(neighbor: Text, _name: Text, _side: Side) -> Bool { is_named(neighbor) }

// Makes each kind of edit, and prints the rectangles of a box from each way of skinning it.
fn show<Cell: Owned + Copy + Equal>(rules: Rules<Cell, Cell>, empty: Cell, solid: Cell) {
  (size, home, east) = (ChunkSize(8, 8, 8), ChunkId(0, 0, 0), ChunkId(1, 0, 0))
  var world = World(size, empty)
  _ = world.put_chunk(east, size.region_of(east).map(_ => solid))
  _ = world.fill(Region.between(Point(1, 0, 0), Point(7, 0, 0)), solid)
  _ = world.set(Point(0, 0, 0), solid)
  _ = world.remove_chunk(east)

  skin = world.skin(home, rules)
  own = rules.skin(size.region_of(home), cell => world.get(cell))
  coarse = world.coarse_skin(home, rules, 2, cell => Int(cell == solid))
  own_coarse =
    rules.coarse_skin(size.region_of(home), cell => world.get(cell), 3, cell => Int(cell == solid))
  sparse = world.coarse_skin_without_specks(home, rules, 2, cell => Int(cell == solid), 2)
  Console.print("{skin.size} {own.size} {coarse.size} {own_coarse.size} {sparse.size}")
}

// A program that gives no speck limit has just one failure to name.
fn coarse_count(world: World<F64>, rules: Rules<F64, F64>, step: Int) -> Int fails InvalidStep {
  world.coarse_skin(ChunkId(0, 0, 0), rules, step, value => Int(is_dense(value))).size
}

fn main() {
  densities = Rules<F64, F64> { look: gray, hides: density_hides, casts_shade: is_dense }
  Console.print("{coarse_count(World(ChunkSize(8, 8, 8), 0.0), densities, 0) catch e { e.step }}")
  show(densities, 0.0, 0.75)
  show(Rules<Text, Text> { look: paint, hides: name_hides, casts_shade: is_named }, "", "RED")
}
END

stet prove
stet build -o tmp/app
found=$(tmp/app | paste -s -d ' ' -)
[ "$found" = "0 6 6 6 6 0 6 6 6 6 0" ] || { echo "the program printed $found"; exit 1; }
