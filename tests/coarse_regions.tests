// Coarse skins for a program that stores its own cells.

import random
import skins { InvalidSpeckLimit, InvalidStep, Point, Rectangle, Region }
import ./coarse_model { model_skin, rank }
import ./model { Block, block_rules, cells_of }

const box = Region.between(Point(1, 1, 1), Point(6, 6, 6))
const nowhere = Region { low: Point(0, 0, 0), high: Point(3, -1, 3) }

fn one_stone(cell: Point) -> Block {
  if cell == Point(4, 4, 4) { :stone } else { :air }
}

test "a region is cut from its own low corner" {
  skin = block_rules().coarse_skin(box, one_stone, 4, rank)
  lump = Region.between(Point(1, 1, 1), Point(4, 4, 4))
  expect skin.size == 6
  expect skin == block_rules().skin(box, cell => if lump.has(cell) { :stone } else { :air })
}

test "an empty region has no coarse skin" {
  expect block_rules().coarse_skin(nowhere, _ => :stone, each(1, 4), rank) == []
}

test "a step below 1 is refused, even for an empty region" {
  region = each(box, nowhere)
  expect block_rules().coarse_skin(region, one_stone, 0, rank) fails InvalidStep { step: 0 }
  expect block_rules().coarse_skin(region, one_stone, -1, rank) fails InvalidStep { step: -1 }
}

test "a patch can hide a face and cast no shade, or cast shade and hide nothing" {
  beyond = each(Block.glass, :leaves)
  skin =
    block_rules().coarse_skin(box, cell => if box.has(cell) { :glass } else { beyond }, 3, rank)
  expect skin.size == if beyond == :glass { 0 } else { 6 }
  expect skin.all(rectangle => rectangle.shading == [3; 4])
}

test "the largest step works on a region that's as far out as any chunk" {
  corner = each(1 << 62, -(1 << 62))
  far = Region.between(Point(corner, corner, corner), Point(corner + 5, corner + 5, corner + 5))
  (rules, step) = (block_rules(), each(4, Int.max_value()))
  skin = rules.coarse_skin(far, cell => if far.has(cell) { :stone } else { :air }, step, rank)
  expect skin == rules.skin(far, cell => if far.has(cell) { :stone } else { :air })
}

// Boxes make patches that are all of one kind, and specks make those that nearly are.
fn any_blocks(region: Region, edit rng: random.Rng) -> Map<Point, Block> {
  points = cells_of(region)
  ground = Block.all[rng.below(Block.all.size)]
  var blocks = Map.of(points, point => (point, ground))
  for _ in 0..rng.below(6) {
    block = Block.all[rng.below(Block.all.size)]
    corner = points[rng.below(points.size)]
    for point in cells_of(Region.between(corner, points[rng.below(points.size)])) {
      blocks[point] = block
    }
  }

  noise = [0.0, 0.03, 0.2, 1.0][rng.below(4)]
  for point in points {
    if rng.chance(noise) { blocks[point] = Block.all[rng.below(Block.all.size)] }
  }

  blocks
}

fn order_of(rectangle: Rectangle<Block>) -> (Int, Int, Int, Int) {
  low = rectangle.cells.low
  (Int(rectangle.side), low.z, low.y, low.x)
}

// The second size has enough lumps for the fast mesher, and the third has over a word of them.
test "a coarse skin is the model's, rectangle for rectangle" (seed: u32) {
  set_time_limit(120s)
  var rng = random.new(seed)
  most = [Point(7, 7, 7), Point(11, 9, 9), Point(70, 3, 3)][rng.below(3)]
  low = Point(rng.between(-9, 9), rng.between(-9, 9), rng.between(-9, 9))
  high = Point(
    low.x + most.x - rng.below(8),
    low.y + most.y - rng.below(4),
    low.z + most.z - rng.below(4),
  )
  region = Region { low, high }
  blocks = any_blocks(region.with_border(), edit rng)
  step = [1, 2, 2, 2, 3, 3, 4, 5, 8, 100][rng.below(10)]
  skin = block_rules().coarse_skin(region, cell => blocks[cell], step, rank)
  expect skin == model_skin(region, step, cell => blocks[cell])
  expect skin.map(order_of).is_sorted()
}

test "a region's lumps are each counted on their own" {
  stones = [Point(2, 2, 2), Point(6, 6, 6), Point(7, 6, 6)]
  (rules, region) = (block_rules(), Region.between(Point(1, 1, 1), Point(8, 8, 8)))
  skin = rules.coarse_skin_without_specks(
    region,
    cell => if stones.has(cell) { :stone } else { :air },
    4,
    rank,
    1,
  )
  lump = Region.between(Point(5, 5, 5), Point(8, 8, 8))
  expect skin.size == 6
  expect skin == rules.skin(region, cell => if lump.has(cell) { :stone } else { :air })
}

test "a speck limit below 0 is refused, even for an empty region" {
  (rules, region) = (block_rules(), each(box, nowhere))
  expect rules.coarse_skin_without_specks(
    region,
    one_stone,
    each(1, 4),
    rank,
    -1,
  ) fails InvalidSpeckLimit { limit: -1 }
  expect rules.coarse_skin_without_specks(
    region,
    one_stone,
    0,
    rank,
    each(-1, 1),
  ) fails InvalidStep { step: 0 }
}

test "a coarse skin without specks is the model's too" (seed: u32) {
  set_time_limit(120s)
  var rng = random.new(seed)
  low = Point(rng.between(-9, 9), rng.between(-9, 9), rng.between(-9, 9))
  region = Region {
    low,
    high: Point(low.x + rng.below(9), low.y + rng.below(7), low.z + rng.below(7)),
  }

  var blocks = any_blocks(region.with_border(), edit rng)
  thinning = [0.0, 0.3, 0.9][rng.below(3)]
  for point in cells_of(region.with_border()) {
    if rng.chance(thinning) { blocks[point] = :air }
  }

  step = [1, 2, 2, 2, 3, 3, 4, 5, 100][rng.below(9)]
  limit = [0, 1, 1, 2, 3, 7, 20, Int.max_value()][rng.below(8)]
  skin = block_rules().coarse_skin_without_specks(region, cell => blocks[cell], step, rank, limit)
  expect skin == model_skin(region, step, cell => blocks[cell], limit)
}
