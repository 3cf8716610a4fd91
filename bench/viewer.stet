// Times a volume viewer that skins a noisy scan of 256 x 256 x 256 cells at four thresholds.

import skins { ChunkSize, Point, Region, Rules, Side, World }
import ./checksum { checksum, scramble }

// A hollow ball whose wall fades out on both sides.
fn density_at(cell: Point) -> u16 {
  (x, y, z) = (F64(cell.x) - 127.5, F64(cell.y) - 127.5, F64(cell.z) - 127.5)
  from_wall = ((x * x + y * y + z * z).sqrt() - 100.0).abs()
  wall = (56_000.0 - 4000.0 * from_wall).to_int_clamped(0, 56_000)
  u16(wall + Int(scramble(cell) % 4096))
}

// There are eight shades of gray.
fn gray(density: u16, _side: Side, threshold: u16) -> u8? {
  if density >= threshold { u8(density >> 13) } else { none }
}

fn hides(neighbor: u16, _density: u16, _side: Side, threshold: u16) -> Bool {
  neighbor >= threshold
}

fn is_dense(density: u16, threshold: u16) -> Bool { density >= threshold }

const thresholds: [u16; 4] = [10_000, 20_000, 30_000, 45_000]

fn main() {
  size = ChunkSize(32, 32, 32)
  ids = size.chunks_in(Region.between(Point(0, 0, 0), Point(255, 255, 255)))
  var scan = World(size, u16(0)), loading = 0s
  for id in ids {
    cells = size.region_of(id).map(density_at)
    start = Clock.monotonic()
    _ = scan.put_chunk(id, cells)
    loading += Clock.monotonic() - start
  }

  Console.print("{ids.size} chunks: {loading}")

  for threshold in thresholds {
    rules = Rules {
      look: gray(_, _, threshold),
      hides: hides(_, _, _, threshold),
      casts_shade: is_dense(_, threshold),
    }

    start = Clock.monotonic()
    meshes = ids.map(id => scan.skin(id, rules))
    time = Clock.monotonic() - start

    var sum: u64 = 0
    for mesh in meshes { sum = checksum(sum, mesh, look => Int(look)) }
    count = meshes.sum(mesh => mesh.size)
    Console.print("over {threshold}: {time} for {count} rectangles, with checksum {sum.hex(16)}")
  }
}
