// The game's world: hills of grass, dirt and stone, with lakes, caves and ore.

import skins { Point }
import ./checksum { scramble }

pub const world_width = 512
pub const world_height = 256
const lake_level = 118

pub type Block = air | water | grass | dirt | stone | ore

// The sines are looked up, so that making the cells doesn't take most of a run.
pub type Terrain { heights: List<Int>, waves: List<F32> }

pub fn Terrain.new() -> Terrain {
  Terrain {
    heights: List.filled_by(
      world_width * world_width,
      at => ground_height(F64(at % world_width), F64(at / world_width)),
    ),
    waves: List.filled_by(16 * world_width, at => F32((F64(at) / 60.0).sin())),
  }
}

fn ground_height(x: F64, z: F64) -> Int {
  hills = 18.0 * (x / 41.0).sin() * (z / 53.0).cos() + 7.0 * ((x + 2.0 * z) / 37.0).sin()
  bumps = 2.0 * (x / 7.0).sin() * (z / 9.0).sin()
  (128.0 + hills + bumps).to_int_clamped(0, world_height - 1)
}

pub fn Terrain.block_at(self, cell: Point) -> Block {
  depth = @heights[cell.z * world_width + cell.x] - cell.y
  if depth < 0 {
    return if cell.y <= lake_level { :water } else { :air }
  }

  if depth == 0 { return :grass }
  if depth < 4 { return :dirt }
  if @is_cave(cell) { return :air }
  if scramble(cell) % 50 == 0 { :ore } else { :stone }
}

fn Terrain.is_cave(self, cell: Point) -> Bool {
  Point { x, y, z } = cell
  @waves[5 * x + 2 * y] + @waves[7 * y + z] + @waves[x + 4 * z] + @waves[2 * x + 3 * y + 3 * z]
    > 2.3
}
