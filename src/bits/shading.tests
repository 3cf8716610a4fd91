import random
import ../plain/corners { shading_of }
import ../space { Point, Region }
import ../volume { Volume }

test "a word's faces are shaded as they are one at a time" (seed: u32, side: Side) {
  var rng = random.new(seed)
  row = Region.between(Point(0, 0, 0), Point(39, 0, 0))
  (layout, around, density) = (Layout(row), row.with_border(), rng.float())
  cells = Volume.new(around, around.map(_ => rng.chance(density)))
  var casters = Mask(layout)
  casters.paint(layout, around, cells.items, casts_shade => casts_shade)

  shadows = Shadows(layout, casters)
  (along, across) = shadows.evenly_shaded(shadows.fronts(side), 0)
  (right, up) = if side.growth_directions() == side.tangents() {
    (along, across)
  } else {
    (across, along)
  }

  for cell in row.points() {
    (word, bit) = (cell.x / 32, cell.x % 32)
    [a, b, c, d] = shading_of(cells, cell, side, casts_shade => casts_shade)
    expect shadows.shading(side, word, bit) == [a, b, c, d]
    expect ((right[word] >> bit) & 1 == 1) == (a == b and d == c)
    expect ((up[word] >> bit) & 1 == 1) == (a == d and b == c)
  }
}
