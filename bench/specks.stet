// Times speck limits on a scan of a ball, in a cube of 128 cells where one in a thousand is noise.

import skins { ChunkSize, Point, Region, Rules, Side, World }
import ./checksum { checksum, scramble }

fn is_set_at(cell: Point) -> Bool {
  (cell.x - 64).pow(2) + (cell.y - 64).pow(2) + (cell.z - 64).pow(2) < 40 * 40
    or scramble(cell) % 1000 == 0
}

fn look(is_set: Bool, _side: Side) -> Int? {
  if is_set { 1 } else { none }
}

fn hides(neighbor: Bool, _is_set: Bool, _side: Side) -> Bool { neighbor }

fn casts_shade(is_set: Bool) -> Bool { is_set }

fn noisy_scan() -> World<Bool> {
  size = ChunkSize(32, 32, 32)
  var scan = World(size, false)
  for id in size.chunks_in(Region.between(Point(0, 0, 0), Point(127, 127, 127))) {
    _ = scan.put_chunk(id, size.region_of(id).map(is_set_at))
  }

  scan
}

fn main() {
  scan = noisy_scan()
  (rules, ids) = (Rules { look, hides, casts_shade }, scan.chunk_ids())
  for limit in [0, 1, 2] {
    start = Clock.monotonic()
    meshes =
      ids.map(id => scan.coarse_skin_without_specks(id, rules, 4, is_set => Int(is_set), limit))
    time = Clock.monotonic() - start

    var sum: u64 = 0
    for mesh in meshes { sum = checksum(sum, mesh, look => look) }
    count = meshes.sum(mesh => mesh.size)
    Console.print("limit {limit}: {time} for {count} rectangles, with checksum {sum.hex(16)}")
  }
}
