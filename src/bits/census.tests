import ../space { Point, Region }
import ../volume { Volume }

// The last kind takes one to five planes, and a row takes part of a word, or up to three words.
test "one cell is counted wherever it is, and only until it's replaced" {
  set_time_limit(120s)
  region = Region.between(Point(0, 0, 0), Point(each(0, 15, 30, 31, 32, 63, 64), 2, 6))
  last = each(1, 2, 5, 31)
  var palette = Palette(region, 0)
  for kind in 1..=last {
    expect palette.paint(Volume.filled(region.with_border(), kind))
  }

  expect palette.paint(Volume.filled(region.with_border(), 0))

  kind = u32(1) << last
  for point in region.with_border().points() {
    cell = Region.between(point, point)
    expect Census(palette) == Census { inside: 1, near: 1 }
    expect palette.paint(Volume.filled(cell, last))
    expect Census(palette)
      == Census { inside: if region.has(point) { 1 | kind } else { 1 }, near: 1 | kind }
    expect palette.paint(Volume.filled(cell, 0))
  }
}
