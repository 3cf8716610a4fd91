// Hashes, to make noise and to show that two builds give the same rectangles in the same order.

import skins { Point, Rectangle }

fn mix(hash: u64, number: Int) -> u64 {
  product = (hash +% u64.wrap(number)) *% 0x9e37_79b9_7f4a_7c15
  product ^ (product >> 29)
}

pub fn scramble(cell: Point, seed: u64 = 1) -> u64 { mix(mix(mix(seed, cell.z), cell.y), cell.x) }

pub fn checksum<Look: Owned>(start: u64, skin: [Rectangle<Look>], number: fn(Look) -> Int) -> u64 {
  var sum = start
  for rectangle in skin {
    sum = scramble(rectangle.cells.high, scramble(rectangle.cells.low, sum))
    sum = mix(mix(sum, Int(rectangle.side)), number(rectangle.look))
    for shade in rectangle.shading { sum = mix(sum, shade) }
  }

  sum
}
