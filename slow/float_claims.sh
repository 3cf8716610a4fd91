#!/bin/sh
# Proves a separate program that has float cells, and claims of its own about each call on a World.
# It has to prove the package's claims again for floats, so this fails if NaN makes one false.
set -eu
. test/support/new_app.sh

cat > src/main.stet <<'END'
import blocks/skins { ChunkId, ChunkSize, Point, Region, Rules, Side, World }

const home = ChunkId(0, 0, 0)

fn is_dense(value: F64) -> Bool { value > 0.5 }

fn gray(value: F64, _side: Side) -> F64? {
  if is_dense(value) { value } else { none }
}

fn hides(neighbor: F64, _value: F64, _side: Side) -> Bool { is_dense(neighbor) }

fn load(edit scan: World<F64>, value: F64) {
  claim if succeeds { scan.has_chunk(home) }

  _ = scan.put_chunk(home, scan.chunk_size.region_of(home).map(_ => value))
}

fn unload(edit scan: World<F64>) {
  claim not scan.has_chunk(home)

  _ = scan.remove_chunk(home)
}

fn paint(edit scan: World<F64>, point: Point, value: F64) -> Int {
  claim if succeeds { result >= 0 }

  scan.set(point, value).size + scan.fill(Region.between(point, Point(3, 3, 3)), value).size
}

fn vertex_count(scan: World<F64>) -> Int {
  claim result % 4 == 0

  4 * scan.skin(home, Rules { look: gray, hides, casts_shade: is_dense }).size
}

fn coarse_vertex_count(scan: World<F64>, step: Int) -> Int {
  claim if succeeds { result % 4 == 0 }

  rules = Rules { look: gray, hides, casts_shade: is_dense }
  4 * scan.coarse_skin(home, rules, step, value => Int(is_dense(value))).size
}

fn main() {
  var scan = World(ChunkSize(4, 4, 4), 0.0)
  load(edit scan, 0.25)
  Console.print("{paint(edit scan, Point(1, 1, 1), 0.75)} {vertex_count(scan)}")
  Console.print("{coarse_vertex_count(scan, 2)}")
  unload(edit scan)
}
END

stet prove
