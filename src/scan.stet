// Skins cells by asking the rules about each of them, or each run of equal ones. This is for cells
// that have no palette.

import masks
import ./layout { Layout, block_at, each_bit, is_tiny, word_bits }
import ./mask { Mask, Views, low_bits, word_of }
import ./mesher { mesh }
import ./plain/mesher as plain { plain_skin_of }
import ./rectangle { Rectangle }
import ./rules { Rules }
import ./shading { Shadows }
import ./space { Point, Region, Side }
import ./volume { Volume, index_of, stride }

pub fn skin_of<Cell: Owned + Copy + Equal, Look: Owned + Copy + Equal>(
  rules: Rules<Cell, Look>,
  region: Region,
  cells: Volume<Cell>,
) -> List<Rectangle<Look>> {
  require not region.is_empty(), cells.region == region.with_border()
  tested claim same as plain_skin_of

  if is_tiny(region) { return plain_skin_of(rules, region, cells) }

  first = cells.items[0]
  if is_all(cells.items, first) and not Side.all.any(side => rules.exposes(first, first, side)) {
    return []
  }

  layout = Layout(region)
  runs: Views? = if is_noisy(cells.items) { none } else { Views(layout, run_starts(layout, cells)) }
  mesh(
    layout,
    Shadows(layout, casters(rules, layout, cells)),
    (side, edit exposed) => expose(rules, layout, cells, runs, side, edit exposed),
    (side, blocks, edit faces) => {
      (along, across) = side.growth_directions()
      keep_alike(rules, layout, cells, side, along, blocks, edit faces.joins_along)
      keep_alike(rules, layout, cells, side, across, blocks, edit faces.joins_across)
    },
    (side, _, _, cell) => rules.look(cells.at(cell), side) else panic("an exposed face has a look"),
  )
}

simd fn is_all<Cell: Equal>(cells: [Cell], kind: Cell) -> Bool { cells.all(cell => cell == kind) }

// Guesses from a sample whether runs of equal cells are too short to be worth finding. A wrong
// guess only costs time.
fn is_noisy<Cell: Equal>(cells: [Cell]) -> Bool {
  var pairs = 0, unequal = 0
  for at in 1..cells.size by (cells.size / 24) | 1 {
    pairs += 1
    unequal += Int(cells[at] != cells[at - 1])
  }

  unequal * word_bits > pairs * few_runs
}

// A box of whole rows that has every cell with a look. Only noise is trimmed, since it's quicker to
// pass over long runs as they're scanned.
pub fn drawn_part<Cell: Owned + Copy + Equal, Look: Owned + Copy + Equal>(
  rules: Rules<Cell, Look>,
  cells: Volume<Cell>,
) -> Region {
  var low = cells.region.low, high = cells.region.high
  if not is_noisy(cells.items) { return cells.region }

  while not any_has_look(rules, cells, low, Point { ..high, z: low.z }) {
    low.z += 1
    if low.z > high.z { return Region { low, high } }
  }

  while not any_has_look(rules, cells, Point { ..low, z: high.z }, high) { high.z -= 1 }
  while not any_has_look(rules, cells, low, Point { ..high, y: low.y }) { low.y += 1 }
  while not any_has_look(rules, cells, Point { ..low, y: high.y }, high) { high.y -= 1 }
  Region { low, high }
}

// Whether there's anything to draw in the whole rows from one cell to another.
simd fn any_has_look<Cell: Owned + Copy + Equal, Look: Owned + Copy + Equal>(
  rules: Rules<Cell, Look>,
  cells: Volume<Cell>,
  low: Point,
  high: Point,
) -> Bool {
  for z in low.z..=high.z {
    (first, last) =
      (index_of(cells.region, Point { ..low, z }), index_of(cells.region, Point { ..high, z }))
    if cells.items[first..=last].any(cell => rules.has_any_look(cell)) { return true }
  }

  false
}

// Marks the cells that differ from the one before them, which is their neighbor at x - 1.
simd fn run_starts<Cell: Owned + Copy + Equal>(layout: Layout, cells: Volume<Cell>) -> Mask {
  var differs = List.filled(cells.items.size, u8(1))
  for at in 1..differs.size {
    differs[at] = u8(Int(cells.items[at] != cells.items[at - 1]))
  }

  var mask = Mask(layout)
  mask.paint(layout, cells.region, differs, flag => flag != 0)
  mask
}

// With more runs than this in a word, it's quicker to ask the rules about all of its cells at once.
const few_runs = 8

simd fn expose<Cell: Owned + Copy + Equal, Look: Owned + Copy + Equal>(
  rules: Rules<Cell, Look>,
  layout: Layout,
  cells: Volume<Cell>,
  runs: Views?,
  side: Side,
  edit exposed: [u32],
) {
  if runs is some(starts) {
    (own_starts, next_starts) = (starts.own(), starts.toward(side))
    each_word(layout, cells, side, (word, own, next) => {
      exposed[word] = word_by_runs(
        own.size,
        own_starts[word] | next_starts[word],
        k => rules.exposes(own[k], next[k], side),
      )
    })
  } else {
    each_word(layout, cells, side, (word, own, next) => {
      exposed[word] = word_of(own.size, k => rules.exposes(own[k], next[k], side))
    })
  }
}

// Visits each word of a layout, with its cells and their neighbors on a side.
inline fn each_word<Cell: Owned + Copy>(
  layout: Layout,
  cells: Volume<Cell>,
  side: Side,
  visit: fn(Int, [Cell], [Cell]),
) {
  Region { low, high } = layout.region
  (to_neighbor, to_next_row) = (stride(cells.region, side), stride(cells.region, :plus_y))
  for column in 0..layout.y_step {
    x = low.x + column * word_bits
    count = min(high.x - x + 1, word_bits)
    for z in low.z..=high.z {
      first = index_of(cells.region, Point(x, low.y, z))
      (own, next) = (cells.items[first..], cells.items[first + to_neighbor..])
      var word = layout.row_start(low.y, z) + column
      for at in 0..(high.y - low.y + 1) * to_next_row by to_next_row {
        visit(word, own[at..at + count], next[at..at + count])
        word += layout.y_step
      }
    }
  }
}

// Like word_of, given that a bit can only differ from the one below it where `starts` has one.
inline fn word_by_runs(count: Int, starts: u32, is_set: fn(Int) -> Bool) -> u32 {
  var left = (starts | 1) & low_bits(count), word: u32 = 0
  if left.count_ones() > few_runs { return word_of(count, bit => is_set(bit)) }
  while left != 0 {
    bit = left.trailing_zeros()
    rest = u32.max_value() <<% bit
    word = if is_set(bit) { word | rest } else { word & ~rest }
    left &= left - 1
  }

  word & low_bits(count)
}

simd fn casters<Cell: Owned + Copy + Equal, Look: Owned + Copy + Equal>(
  rules: Rules<Cell, Look>,
  layout: Layout,
  cells: Volume<Cell>,
) -> Mask {
  var mask = Mask(layout)
  mask.paint(layout, cells.region, cells.items, rules.casts_shade)
  mask
}

// Clears the joins toward a direction where the two faces' looks aren't equal.
simd fn keep_alike<Cell: Owned + Copy + Equal, Look: Owned + Copy + Equal>(
  rules: Rules<Cell, Look>,
  layout: Layout,
  cells: Volume<Cell>,
  side: Side,
  direction: Side,
  blocks: [Size],
  edit joins: [u32],
) {
  to_neighbor = stride(cells.region, direction)
  for start in blocks {
    joined = block_at(joins, start)
    each_bit(masks.bitmask_x16(k => joined[k] != 0), k => {
      first = index_of(cells.region, layout.cell_at(start + k, 0))
      (own, next) = (cells.items[first..], cells.items[first + to_neighbor..])
      var kept: u32 = 0
      each_bit(joined[k], bit => {
        kept |= u32(Int(rules.look(own[bit], side) == rules.look(next[bit], side))) << bit
      })

      joins[start + k] = kept
    })
  }
}
