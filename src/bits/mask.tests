import random

test "a painted cell's bit is at its own place, and is seen from both sides" (seed: u32) {
  var rng = random.new(seed)
  width = [1, 5, 31, 32, 33, 64, 70][rng.below(7)]
  region = Region.between(
    Point(-3, 4, -1),
    Point(width - 4, if width <= 32 { rng.between(4, 44) } else { 6 }, 0),
  )
  layout = Layout(region)
  around = region.with_border().points()

  var mask = Mask(layout), painted = Map<Point, Bool>()
  for _ in 0..4 {
    box = Region.between(around[rng.below(around.size)], around[rng.below(2) * (around.size - 1)])
    cells = box.points()
    for cell in cells { painted[cell] = rng.chance(0.5) }
    mask.paint(layout, box, cells, cell => painted[cell])

    for cell in rng.sample(around, 9) {
      painted[cell] = rng.chance(0.5)
      mask.set(layout, cell, painted[cell])
    }
  }

  views = Views(layout, mask)
  for cell in region.points() {
    x = cell.x - region.low.x
    (word, bit) = (layout.row_start(cell.y, cell.z) + x / 32, x % 32)
    expect layout.cell_at(word, bit) == cell

    (dx, dy, dz) = (rng.between(-1, 1), rng.between(-1, 1), rng.between(-1, 1))
    seen = views.words[
      views.origin
        + word
        + dx * views.step(:plus_x)
        + dy * views.step(:plus_y)
        + dz * views.step(:plus_z)
    ]
    is_painted = painted.get(Point(cell.x + dx, cell.y + dy, cell.z + dz)) else false
    expect ((seen >> bit) & 1 == 1) == is_painted
  }
}
