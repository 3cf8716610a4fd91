// Draws random points and edits. Each test says where its own fall, and how often.

import random
import skins { ChunkId, ChunkSize, Point, Region, World }

fn any_of<Item: Owned + Copy>(items: [Item], edit rng: random.Rng) -> Item {
  items[rng.below(items.size)]
}

pub fn any_point(region: Region, edit rng: random.Rng) -> Point {
  Region { low, high } = region
  Point(rng.between(low.x, high.x), rng.between(low.y, high.y), rng.between(low.z, high.z))
}

// A box whose corners are both in a region.
pub fn any_box(region: Region, edit rng: random.Rng) -> Region {
  Region.between(any_point(region, edit rng), any_point(region, edit rng))
}

// Where edits fall: anywhere in the eight chunks that meet at the origin, mostly close to where
// those meet, or mostly on one side or the other of a wall of chunk (0, 0, 0).
pub type Aim = anywhere | near_the_origin | near_the_walls

fn Aim.any_coordinate(self, edge: Int, edit rng: random.Rng) -> Int {
  match self {
    :near_the_origin if rng.chance(0.7) => rng.between(-2, 1)
    :near_the_origin | :anywhere => rng.between(-edge, edge - 1)
    :near_the_walls => any_of([-2, -1, 0, edge - 1, edge, rng.below(edge)], edit rng)
  }
}

pub fn Aim.any_target(self, size: ChunkSize, edit rng: random.Rng) -> Point {
  x = @any_coordinate(size.x, edit rng)
  y = @any_coordinate(size.y, edit rng)
  Point(x, y, @any_coordinate(size.z, edit rng))
}

pub type Edit = remove_chunk | put_noise | put_ground | put_again | fill | set

pub data Editor<Cell: Owned + Copy + Equal> {
  aim: Aim,

  // An edit that's listed twice is made twice as often.
  edits: List<Edit>,

  // The cells that it places. The first is air, and `extra_air` is the chance that an edit places
  // that without drawing a kind.
  kinds: List<Cell>,
  extra_air: F64 = 0.0,

  // Each `put_noise` draws one of these, as the share of its cells that get a kind of their own.
  noises: List<F64> = [1.0],
}

// Makes one edit at or near a point, and returns the chunks that it names.
pub fn Editor.any_edit(
  self,
  edit world: World<Cell>,
  point: Point,
  edit rng: random.Rng,
) -> List<ChunkId> {
  (size, air) = (world.chunk_size, @kinds[0])
  id = size.chunk_of(point)
  kind = if rng.chance(@extra_air) { air } else { any_of(@kinds, edit rng) }
  match any_of(@edits, edit rng) {
    :remove_chunk => world.remove_chunk(id)
    :put_noise => {
      noise = any_of(@noises, edit rng)
      world.put_chunk(id, size.region_of(id)
        .map(_ => if rng.chance(noise) { any_of(@kinds, edit rng) } else { kind }))
    }
    :put_ground =>
      world.put_chunk(id, size.region_of(id).map(cell => if cell.y < point.y { kind } else { air }))
    :put_again => {
      // The same cells again, but for a few. Those may be nowhere near a neighbor.
      var cells = size.region_of(id).map(cell => copy world.get(cell))
      for _ in 0..any_of([0, 1, 60], edit rng) {
        cells[rng.below(cells.size)] = any_of(@kinds, edit rng)
      }

      world.put_chunk(id, cells)
    }
    :fill => world.fill(Region.between(point, @aim.any_target(size, edit rng)), kind)
    :set => world.set(point, kind)
  }
}
