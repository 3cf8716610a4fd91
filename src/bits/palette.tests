import ../space { Point }
import ./mask { Views, low_bits, word_of }

const row = Region.between(Point(0, 0, 0), Point(31, 0, 0))

test "a selection has just the cells of its kinds" (count: Code, chosen: u32) {
  var palette = Palette(row, 0)
  expect palette.paint(Volume.new(row, row.map(cell => cell.x % (count + 1))))
  expect palette.kinds.size == count + 1

  selected = Views(palette.layout, palette.select(chosen & low_bits(count + 1))).own()[0]
  expect selected == word_of(32, x => (chosen >> (x % (count + 1))) & 1 == 1)
}

test "a palette refuses a 33rd kind, and a cell that isn't equal to itself" {
  var crowded = Palette(row, -1), odd = Palette(row, 0.0)
  expect not crowded.paint(Volume.new(row, row.map(cell => cell.x)))
  expect not odd.paint(Volume.filled(row, 0.0 / 0.0))
}
