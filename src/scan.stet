// Skins cells by asking the rules about each of them.

import masks
import ./layout { Layout, block_at, word_bits }
import ./mask { Mask, Views, low_bits, word_of }
import ./mesher { mesh }
import ./plain/mesher as plain { plain_skin_of }
import ./rectangle { Rectangle }
import ./rules { Rules }
import ./shading { Shadows }
import ./space { Point, Region, Side }
import ./volume { Volume, index_of, stride }

pub fn skin_of<Cell: Owned + Copy + Equal, Look: Owned + Copy + Equal>(
  rules: Rules<Cell, Look>,
  region: Region,
  cells: Volume<Cell>,
) -> List<Rectangle<Look>> {
  require not region.is_empty(), cells.region == region.with_border()
  tested claim same as plain_skin_of

  layout = Layout(region)
  changes = Views(layout, run_starts(layout, cells))
  mesh(
    layout,
    Shadows(layout, casters(rules, layout, cells)),
    (side, edit exposed) => expose(rules, layout, cells, changes, side, edit exposed),
    (side, blocks, edit faces) => {
      (along, across) = side.growth_directions()
      keep_alike(rules, layout, cells, side, along, blocks, edit faces.joins_along)
      keep_alike(rules, layout, cells, side, across, blocks, edit faces.joins_across)
    },
    (side, _, _, cell) => rules.look(cells.at(cell), side) else panic("an exposed face has a look"),
  )
}

// Marks the cells that differ from the one before them, which is their neighbor at x - 1.
simd fn run_starts<Cell: Owned + Copy + Equal>(layout: Layout, cells: Volume<Cell>) -> Mask {
  var differs = List.filled(cells.items.size, u8(1))
  for at in 1..differs.size {
    differs[at] = u8(Int(cells.items[at] != cells.items[at - 1]))
  }

  var mask = Mask(layout)
  mask.paint(layout, cells.region, differs, flag => flag != 0)
  mask
}

// With more runs than this in a word, it's quicker to ask the rules about all of its cells at once.
const few_runs = 8

simd fn expose<Cell: Owned + Copy + Equal, Look: Owned + Copy + Equal>(
  rules: Rules<Cell, Look>,
  layout: Layout,
  cells: Volume<Cell>,
  changes: Views,
  side: Side,
  edit exposed: [u32],
) {
  Region { low, high } = layout.region
  (to_neighbor, to_next_row) = (stride(cells.region, side), stride(cells.region, :plus_y))
  (own_changes, next_changes) = (changes.own(), changes.toward(side))
  for column in 0..layout.y_step {
    x = low.x + column * word_bits
    count = min(high.x - x + 1, word_bits)
    for z in low.z..=high.z {
      var at = index_of(cells.region, Point(x, low.y, z))
      var word = layout.row_start(low.y, z) + column
      for _ in low.y..=high.y {
        (own, next) = (cells.items[at..][..count], cells.items[at + to_neighbor..][..count])
        exposed[word] = word_by_runs(
          count,
          own_changes[word] | next_changes[word],
          k => rules.look(own[k], side) is not none and not rules.hides(next[k], own[k], side),
        )
        at += to_next_row
        word += layout.y_step
      }
    }
  }
}

// Like word_of, given that a bit can only differ from the one below it where `starts` has one.
inline fn word_by_runs(count: Int, starts: u32, is_set: fn(Int) -> Bool) -> u32 {
  var left = (starts | 1) & low_bits(count), word: u32 = 0
  if left.count_ones() > few_runs { return word_of(count, bit => is_set(bit)) }
  while left != 0 {
    bit = left.trailing_zeros()
    rest = u32.max_value() <<% bit
    word = if is_set(bit) { word | rest } else { word & ~rest }
    left &= left - 1
  }

  word & low_bits(count)
}

simd fn casters<Cell: Owned + Copy + Equal, Look: Owned + Copy + Equal>(
  rules: Rules<Cell, Look>,
  layout: Layout,
  cells: Volume<Cell>,
) -> Mask {
  var mask = Mask(layout)
  mask.paint(layout, cells.region, cells.items, cell => rules.casts_shade(cell))
  mask
}

simd fn keep_alike<Cell: Owned + Copy + Equal, Look: Owned + Copy + Equal>(
  rules: Rules<Cell, Look>,
  layout: Layout,
  cells: Volume<Cell>,
  side: Side,
  direction: Side,
  blocks: [Size],
  edit joins: [u32],
) {
  to_neighbor = stride(cells.region, direction)
  for start in blocks {
    joined = block_at(joins, start)
    var words = masks.bitmask_x16(k => joined[k] != 0)
    while words != 0 {
      word = start + words.trailing_zeros()
      words &= words - 1
      var left = joins[word]
      first = index_of(cells.region, layout.cell_at(word, 0))
      while left != 0 {
        bit = left.trailing_zeros()
        left &= left - 1
        differs = rules.look(cells.items[first + bit], side)
          != rules.look(cells.items[first + bit + to_neighbor], side)
        joins[word] ^= u32(Int(differs)) << bit
      }
    }
  }
}
