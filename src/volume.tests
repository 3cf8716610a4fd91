type Near = Int where -4 <= it <= 4

const box = Region.between(Point(-1, 0, -2), Point(0, 2, 1))

test "items are in the order of the region's points, and a stride leads to a neighbor" {
  volume = Volume.new(box, box.points())
  cell = each(box.points())
  expect volume.at(cell) == cell

  side = each(Side.all)
  if box.has(cell.step(side)) {
    expect volume.items[index_of(box, cell) + stride(box, side)] == cell.step(side)
  }
}

test "fill and paste change only the shared cells" (a: [Near; 3], b: [Near; 3]) {
  other = Region.between(Point(a[0], a[1], a[2]), Point(b[0], b[1], b[2]))
  var filled = Volume.filled(box, false)
  filled.fill(other, true)
  expect filled.items == box.points().map(cell => other.has(cell))

  blank = Point(9, 9, 9)
  var pasted = Volume.filled(box, blank)
  pasted.paste(Volume.new(other, other.points()))
  expect pasted.items == box.points().map(cell => if other.has(cell) { cell } else { blank })
}

test "a part has the items of its own cells" {
  inner = Region.between(each(box.points()), each(box.low, box.high))
  expect Volume.new(box, box.points()).part(inner).items == inner.points()
}
