import random
import skins { Point, Rectangle, Region, Rules, Side }
import ./draws { any_box }
import ./model { Block, block_rules, cells_of, expect_skin }

const origin = Point(0, 0, 0)

// Skins a region, and checks the result against the model.
fn checked_skin(region: Region, block_at: fn(Point) -> Block) -> List<Rectangle<Block>> {
  skin = block_rules().skin(region, block_at)
  expect_skin(skin, region, block_at)
  skin
}

fn skin_of_pair(lower: Block, upper: Block) -> List<Rectangle<Block>> {
  above = Point(0, 1, 0)
  checked_skin(Region.between(origin, above), cell => if cell == origin {
    lower
  } else if cell == above {
    upper
  } else {
    :air
  })
}

test "a solid box takes six rectangles" {
  box = Region.between(Point(-3, -1, 2), Point(2, 3, 4))
  expect checked_skin(box, cell => if box.has(cell) { :stone } else { :air }).size == 6
}

test "there's nothing to draw in open air, in solid rock or in an empty region" {
  expect checked_skin(Region.between(origin, Point(3, 3, 3)), _ => :air) == []
  expect checked_skin(Region.between(origin, Point(3, 3, 3)), _ => :stone) == []
  expect checked_skin(Region { low: origin, high: Point(3, -1, 3) }, _ => :leaves) == []
}

test "the user's rules decide what's hidden and what merges" {
  expect skin_of_pair(:glass, :glass).size == 6
  expect skin_of_pair(:leaves, :leaves).size == 8  // Each is seen through the other.
  expect skin_of_pair(:stone, :glass).size == 11   // Only the stone is.
  expect skin_of_pair(:dirt, :grass).size == 6     // Their sides look alike.
  expect skin_of_pair(:slab, :slab).size == 7
}

test "every pair of blocks matches the model" { _ = skin_of_pair(each(Block.all), each(Block.all)) }

test "a block outside the region shades the floor inside it" {
  floor = Region.between(origin, Point(3, 0, 3))
  skin =
    checked_skin(floor, cell => if cell.y <= 0 or cell == Point(4, 1, 4) { :stone } else { :air })
  expect skin.map(rectangle => rectangle.shading) == [[0, 0, 0, 0], [0, 0, 0, 0], [0, 0, 1, 0]]
}

test "a long beam isn't cut into pieces" {
  beam = Region.between(origin, each(Point(600, 0, 0), Point(0, 600, 0), Point(0, 0, 600)))
  expect checked_skin(beam, cell => if beam.has(cell) { :stone } else { :air }).size == 6
}

fn paint(name: Text, _side: Side) -> Text? {
  if name == "" { none } else { name.lower_ascii() }
}

fn is_painted(name: Text) -> Bool { name != "" }

fn paint_hides(neighbor: Text, _name: Text, _side: Side) -> Bool { is_painted(neighbor) }

test "cells and looks can own memory" {
  rules = Rules<Text, Text> { look: paint, hides: paint_hides, casts_shade: is_painted }
  names: List<Text> = ["red", "RED", "blue"]
  row = Region.between(origin, Point(2, 0, 0))
  skin = rules.skin(row, cell => if row.has(cell) { names[cell.x] } else { "" })
  fronts = skin.filter(rectangle => rectangle.side == :plus_z)
  expect fronts.map(rectangle => "{rectangle.width()} {rectangle.look}") == ["2 red", "1 blue"]
}

test "noise matches the model" (blocks: [Block; 120]) {
  region = Region.between(Point(1, 1, 1), Point(4, 3, 2))
  _ = checked_skin(region, cell => blocks[cell.x + 6 * cell.y + 30 * cell.z])
}

// Noise seldom has two faces that can merge, and boxes have many.
test "overlapping boxes match the model" (seed: u32) {
  reach = Region.between(Point(-3, -3, -3), Point(3, 3, 3))
  var rng = random.new(seed), blocks = Map<Point, Block>()
  for _ in 0..rng.between(1, 8) {
    block = Block.all[rng.below(Block.all.size)]
    for cell in cells_of(any_box(reach, edit rng)) { blocks[cell] = block }
  }

  _ = checked_skin(any_box(reach, edit rng).with_border(), cell => blocks.get(cell) else :air)
}

// These cross the words of 32 cells in which faces are merged.
test "long boxes match the model" (seed: u32) {
  reach = Region.between(Point(-1, -1, -1), Point(70, 2, 2))
  var rng = random.new(seed), blocks = Map<Point, Block>()
  for _ in 0..rng.between(1, 8) {
    block = Block.all[rng.below(Block.all.size)]
    for cell in cells_of(any_box(reach, edit rng)) { blocks[cell] = block }
  }

  _ = checked_skin(Region.between(origin, Point(69, 1, 1)), cell => blocks.get(cell) else :air)
}
