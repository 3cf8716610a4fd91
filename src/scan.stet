// Skins cells by asking the rules about each of them, or each run of equal ones. This is for cells
// that have no palette.

import ./greedy { Faces, Job }
import ./layout {
  Bit, Layout, block_at, block_words, each_place_has_a_word, is_set, is_tiny, occupied_words,
  step_back, take_lowest, word_bits,
}
import ./mask { Mask, Views, low_bits, word_of }
import ./meaning { exposes, is_skin }
import ./mesher { Pieces, join_exposed }
import ./occupied { Occupied, is_in_blocks, lists_blocks }
import ./plain/mesher as plain { plain_skin_of }
import ./rectangle { Rectangle }
import ./rules { Rules }
import ./scene { Scene }
import ./shading { Shadows }
import ./space { Point, Region, Side }
import ./volume { Volume, exact_index, exact_stride, index_of, steps_add_the_stride, stride }

pub fn skin_of<Cell: Owned + Copy + Equal, Look: Owned + Copy + Equal>(
  rules: Rules<Cell, Look>,
  region: Region,
  cells: Volume<Cell>,
) -> List<Rectangle<Look>> {
  require not region.is_empty(), cells.region == region.with_border()
  claim is_skin(result, rules, cells)

  if is_tiny(region) { return plain_skin_of(rules, region, cells) }

  first = cells.items[0]
  if is_all(cells.items, first) and not Side.all.any(side => rules.exposes(first, first, side)) {
    prove every cell: Point, side: Side { not exposes(rules, cells, cell, side) }
    return []
  }

  scan(rules, Layout(region), cells)
}

fn scan<Cell: Owned + Copy + Equal, Look: Owned + Copy + Equal>(
  rules: Rules<Cell, Look>,
  layout: Layout,
  cells: Volume<Cell>,
) -> List<Rectangle<Look>> {
  spec scene = Scene { rules, cells, layout }

  require cells.region == layout.region.with_border()
  claim is_skin(result, rules, cells)

  goal: ProofOnly<Scene<Cell, Look>> = proof_only(scene)
  runs: Views? = if is_noisy(cells.items) {
    none
  } else {
    Views(layout, run_starts(layout, cells, goal))
  }

  shadows = Shadows(layout, casters(rules, layout, cells))
  prove scene.has_shadows(shadows)
  var faces = Faces(layout), occupied = Occupied(layout), pieces = Pieces.new(goal)
  for at, side in Side.all {
    invariant pieces.cover(scene, at)

    expose(rules, layout, cells, runs, side, edit faces.pending)
    join_exposed(edit faces, edit occupied, shadows, side, goal)
    keep_alike(rules, layout, cells, side, occupied.blocks(), edit faces)
    pieces.add(edit faces, occupied, layout, side, goal)
  }

  pieces.rectangles(shadows, :by_cell(rules, cells), goal)
}

simd fn is_all<Cell: Equal>(cells: [Cell], kind: Cell) -> Bool { cells.all(cell => cell == kind) }

// Guesses from a sample whether runs of equal cells are too short to be worth finding. A wrong
// guess only costs time.
fn is_noisy<Cell: Equal>(cells: [Cell]) -> Bool {
  var pairs = 0, unequal = 0
  for at in 1..cells.size by (cells.size / 24) | 1 {
    pairs += 1
    unequal += Int(cells[at] != cells[at - 1])
  }

  unequal * word_bits > pairs * few_runs
}

spec fn is_drawn<Cell: Owned + Copy + Equal, Look: Owned + Copy + Equal>(
  rules: Rules<Cell, Look>,
  cells: Volume<Cell>,
  cell: Point,
) -> Bool {
  cells.region.has(cell) and any side: Side { rules.look(cells.item(cell), side) is not none }
}

// A box of whole rows that has every cell with a look. Only noise is trimmed, since it's quicker to
// pass over long runs as they're scanned.
pub fn drawn_part<Cell: Owned + Copy + Equal, Look: Owned + Copy + Equal>(
  rules: Rules<Cell, Look>,
  cells: Volume<Cell>,
) -> Region {
  claim result.is_empty() or (cells.region.has(result.low) and cells.region.has(result.high))
  claim every cell: Point, side: Side {
    if cells.region.has(cell) and rules.look(cells.item(cell), side) is not none {
      result.has(cell)
    }
  }

  var low = cells.region.low, high = cells.region.high
  if not is_noisy(cells.items) { return cells.region }

  while not any_has_look(rules, cells, low, Point { ..high, z: low.z }) {
    invariant has_all_drawn(Region { low, high }, rules, cells) and low.z <= high.z
    decreases high.z - low.z

    low.z += 1
    if low.z > high.z { return Region { low, high } }
  }

  while high.z > low.z and not any_has_look(rules, cells, Point { ..low, z: high.z }, high) {
    invariant has_all_drawn(Region { low, high }, rules, cells)

    high.z -= 1
  }

  while low.y < high.y and not any_has_look(rules, cells, low, Point { ..high, y: low.y }) {
    invariant has_all_drawn(Region { low, high }, rules, cells)

    low.y += 1
  }

  while high.y > low.y and not any_has_look(rules, cells, Point { ..low, y: high.y }, high) {
    invariant has_all_drawn(Region { low, high }, rules, cells)

    high.y -= 1
  }

  Region { low, high }
}

spec fn has_all_drawn<Cell: Owned + Copy + Equal, Look: Owned + Copy + Equal>(
  part: Region,
  rules: Rules<Cell, Look>,
  cells: Volume<Cell>,
) -> Bool {
  cells.region.has(part.low) and cells.region.has(part.high) and every cell: Point {
    if is_drawn(rules, cells, cell) { part.has(cell) }
  }
}

// Whether there's anything to draw in the whole rows from one cell to another.
simd fn any_has_look<Cell: Owned + Copy + Equal, Look: Owned + Copy + Equal>(
  rules: Rules<Cell, Look>,
  cells: Volume<Cell>,
  low: Point,
  high: Point,
) -> Bool {
  claim result or every cell: Point {
    not ((Region { low, high }).has(cell) and is_drawn(rules, cells, cell))
  }

  for z in low.z..high.z + 1 {
    invariant every cell: Point {
      not ((Region { low, high }).has(cell) and cell.z < z and is_drawn(rules, cells, cell))
    }

    (first, last) =
      (index_of(cells.region, Point { ..low, z }), index_of(cells.region, Point { ..high, z }))
    if cells.items[first..=last].any(cell => rules.has_any_look(cell)) { return true }
    prove every at in first..=last { not rules.has_any_look(cells.items[at]) }
    prove every cell: Point {
      if (Region { low, high }).has(cell) and cell.z == z and cells.region.has(cell) {
        first <= exact_index(cells.region, cell) <= last
      }
    }
  }

  false
}

// Whether a mask has each cell that differs from its neighbor at x - 1.
spec fn has_run_starts<Cell: Owned + Copy + Equal, Look: Owned + Copy + Equal>(
  mask: Mask,
  scene: Scene<Cell, Look>,
) -> Bool {
  opaque
  every word: Int, bit: Int {
    if bit >= 0 and scene.layout.touches(word, bit) {
      mask.has(scene.layout, word, bit) or scene.cell(word, bit) == scene.cell(word, bit - 1)
    }
  }
}

// Marks the cells that differ from the one before them, which is their neighbor at x - 1.
simd fn run_starts<Cell: Owned + Copy + Equal, Look: Owned + Copy + Equal>(
  layout: Layout,
  cells: Volume<Cell>,
  scene: ProofOnly<Scene<Cell, Look>>,
) -> Mask {
  spec is_ready = scene.layout == layout and identical(scene.cells, cells) and scene.is_valid()

  claim if is_ready { has_run_starts(result, scene) }

  var differs = List.filled(cells.items.size, u8(1))
  for at in 1..differs.size {
    invariant differs.size == cells.items.size and every other in 0..differs.size {
      differs[other] != 0 or (other > 0 and cells.items[other] == cells.items[other - 1])
    }

    differs[at] = u8(Int(cells.items[at] != cells.items[at - 1]))
  }

  var mask = Mask(layout)
  mask.paint(layout, cells.region, differs, flag => flag != 0)
  prove every word: Int, bit: Int {
    if is_ready and bit >= 0 and layout.touches(word, bit) {
      mask.has(layout, word, bit) or scene.cell(word, bit) == scene.cell(word, bit - 1)
    }
  } by {
    prove exact_index(cells.region, layout.cell(word, bit - 1))
      == exact_index(cells.region, layout.cell(word, bit)) - 1
  }

  mask
}

// With more runs than this in a word, it's quicker to ask the rules about all of its cells at once.
const few_runs = 8

spec fn are_runs<Cell: Owned + Copy + Equal, Look: Owned + Copy + Equal>(
  runs: Views?,
  scene: Scene<Cell, Look>,
) -> Bool {
  scene.is_valid()
    and if runs is some(starts) {
      starts.layout == scene.layout and has_run_starts(starts.mask, scene)
    }
}

// Whether some words have the exposed faces of the columns so far, and of one column up to a row.
spec fn is_exposed_to<Cell: Owned + Copy + Equal, Look: Owned + Copy + Equal>(
  exposed: [u32],
  scene: Scene<Cell, Look>,
  side: Side,
  column: Int,
  y: Int,
  z: Int,
) -> Bool {
  every word: Int, bit: Bit {
    place = scene.layout.place(word)
    is_done = place.column < column
      or (place.column == column and (place.z < z or (place.z == z and place.y < y)))
    is_set(exposed, word, bit) == (is_done and scene.exposes(side, word, bit))
  }
}

simd fn expose<Cell: Owned + Copy + Equal, Look: Owned + Copy + Equal>(
  rules: Rules<Cell, Look>,
  layout: Layout,
  cells: Volume<Cell>,
  runs: Views?,
  side: Side,
  edit exposed: [u32],
) {
  spec scene = Scene { rules, cells, layout }

  claim if are_runs(runs, scene) { scene.has_faces(exposed, side) }

  exposed.fill(0)
  Region { low, high } = layout.region
  for column in 0..layout.y_step {
    invariant if are_runs(runs, scene) { is_exposed_to(exposed, scene, side, column, low.y, low.z) }

    count = min(high.x - low.x + 1 - column * word_bits, word_bits)
    for z in low.z..high.z + 1 {
      invariant if are_runs(runs, scene) { is_exposed_to(exposed, scene, side, column, low.y, z) }

      // Whole words of noise get their own copy of the loop.
      if runs is none and count == word_bits {
        expose_layer(rules, layout, cells, none, side, column, word_bits, z, edit exposed)
      } else {
        expose_layer(rules, layout, cells, runs, side, column, count, z, edit exposed)
      }
    }
  }
}

// Writes one column's words in a layer. Each has `count` cells.
inline fn expose_layer<Cell: Owned + Copy + Equal, Look: Owned + Copy + Equal>(
  rules: Rules<Cell, Look>,
  layout: Layout,
  cells: Volume<Cell>,
  runs: Views?,
  side: Side,
  column: Size,
  count: Int,
  z: Int,
  edit exposed: [u32],
) {
  spec scene = Scene { rules, cells, layout }
  spec is_ready = are_runs(runs, scene)
    and column < layout.y_step
    and count == min(layout.region.high.x - layout.region.low.x + 1 - column * word_bits, word_bits)
    and layout.region.low.z <= z <= layout.region.high.z
    and is_exposed_to(old exposed, scene, side, column, layout.region.low.y, z)

  claim if is_ready {
    is_exposed_to(exposed, scene, side, column, layout.region.low.y, z + 1)
  }

  Region { low, high } = layout.region
  goal: ProofOnly<Scene<Cell, Look>> = proof_only(scene)
  x = low.x + column * word_bits
  first = index_of(cells.region, Point(x, low.y, z))
  to_next_row = stride(cells.region, :plus_y)
  (own_rows, next_rows) = (cells.items[first..], cells.items[first + stride(cells.region, side)..])
  var word = layout.row_start(low.y, z) + column
  spec var y = low.y
  for at in 0..(high.y - low.y + 1) * to_next_row by to_next_row {
    invariant low.y <= y <= high.y and at == (y - low.y) * to_next_row
    invariant first + at == exact_index(cells.region, Point { x, y, z })
      and word == layout.word_at(0, y, z) + column
    invariant if is_ready { is_exposed_to(exposed, scene, side, column, y, z) }

    proof each_place_has_a_word(layout, column, y, z)
    proof steps_add_the_stride(cells.region, Point { x, y, z }, :plus_y)
    prove if is_ready {
      layout.has(word, 0) and layout.cell(word, 0) == Point { x, y, z }
    }

    (own, next) = (own_rows[at..at + count], next_rows[at..at + count])
    prove every bit in 0..count {
      if is_ready {
        own[bit] == scene.cell(word, bit)
          and next[bit] == scene.cell(word + layout.step(side), bit + side.dx)
      }
    } by {
      cells_are_in_a_row(scene, side, word, bit)
    }

    bits = if runs is none {
      word_of(count, bit => rules.exposes(own[bit], next[bit], side))
    } else {
      exposed_word(rules, own, next, starts_in(runs, side, word, goal), side)
    }

    prove every bit: Bit {
      if is_ready { has_bit32(bits, bit) == scene.exposes(side, word, bit) }
    }

    exposed[word] = bits
    word += layout.y_step
    spec y += 1
  }
}

// Where a volume has the cell of a bit, and its neighbor.
proof fn cells_are_in_a_row<Cell: Owned + Copy + Equal, Look: Owned + Copy + Equal>(
  scene: Scene<Cell, Look>,
  side: Side,
  word: Int,
  bit: Int,
) {
  spec at = exact_index(scene.cells.region, scene.layout.cell(word, 0)) + bit
  spec (next_word, next_bit) = (word + scene.layout.step(side), bit + side.dx)

  require scene.is_valid(), scene.layout.has(word, bit)

  claim scene.layout.touches(next_word, next_bit)
  claim scene.cells.items.get(at) == scene.cell(word, bit)
  claim scene.cells.items.get(at + exact_stride(scene.cells.region, side))
    == scene.cell(next_word, next_bit)

  cell = scene.layout.cell(word, bit)
  step_back(scene.layout, word)
  prove scene.layout.touches(next_word, next_bit)
      and scene.layout.cell(next_word, next_bit) == cell.step(side) by {
    cases side
  }

  prove exact_index(scene.cells.region, cell) == at
  steps_add_the_stride(scene.cells.region, cell, side)
}

// The bits of a word where its cells or their neighbors may differ from those before them.
inline fn starts_in<Cell: Owned + Copy + Equal, Look: Owned + Copy + Equal>(
  runs: Views?,
  side: Side,
  word: Size,
  scene: ProofOnly<Scene<Cell, Look>>,
) -> u32 {
  claim every bit in 1..word_bits {
    if are_runs(runs, scene) and scene.layout.has(word, bit) and not has_bit32(result, bit) {
      next = word + scene.layout.step(side)
      scene.cell(word, bit) == scene.cell(word, bit - 1)
        and scene.cell(next, bit + side.dx) == scene.cell(next, bit + side.dx - 1)
    }
  } by {
    if scene.is_valid() and scene.layout.has(word, bit) {
      cells_are_in_a_row(scene, side, word, bit)
    }
  }

  starts = runs else return u32.max_value()
  (own, next) = (starts.own(), starts.toward(side))
  own[word] | next[word]
}

// Asks the rules about each cell, or just about those where `starts` has a bit.
inline fn exposed_word<Cell: Owned + Copy + Equal, Look: Owned + Copy + Equal>(
  rules: Rules<Cell, Look>,
  own: [Cell],
  next: [Cell],
  starts: u32,
  side: Side,
) -> u32 {
  spec is_ready = every bit in 1..own.size {
    has_bit32(starts, bit) or (own[bit] == own[bit - 1] and next[bit] == next[bit - 1])
  }

  require own.size <= word_bits, next.size == own.size
  claim every bit: Bit {
    if is_ready {
      has_bit32(result, bit) == (bit < own.size and rules.exposes(own[bit], next[bit], side))
    }
  }

  var left = (starts | 1) & low_bits(own.size), word: u32 = 0
  if left.count_ones() > few_runs {
    return word_of(own.size, bit => rules.exposes(own[bit], next[bit], side))
  }

  spec var last = -1
  while left != 0 {
    invariant -1 <= last < own.size
    invariant every bit: Bit {
      has_bit32(left, bit) == (last < bit < own.size and (bit == 0 or has_bit32(starts, bit)))
    }

    invariant every bit: Bit {
      if is_ready and last >= 0 {
        has_bit32(word, bit) == rules.exposes(own[min(bit, last)], next[min(bit, last)], side)
      }
    }

    decreases left

    start = take_lowest(edit left)
    prove last >= 0 or start == 0
    prove every bit in last..start {
      if is_ready and last >= 0 { own[bit] == own[last] and next[bit] == next[last] }
    }

    rest = u32.max_value() <<% start
    word = if rules.exposes(own[start], next[start], side) { word | rest } else { word & ~rest }
    spec last = start
  }

  prove last >= 0 or own.is_empty() by { prove not has_bit32(left, 0) }
  prove every bit in last..own.size {
    if is_ready and last >= 0 { own[bit] == own[last] and next[bit] == next[last] }
  }

  word & low_bits(own.size)
}

simd fn casters<Cell: Owned + Copy + Equal, Look: Owned + Copy + Equal>(
  rules: Rules<Cell, Look>,
  layout: Layout,
  cells: Volume<Cell>,
) -> Mask {
  claim every word: Int, bit: Int {
    if layout.touches(word, bit) and cells.region.has(layout.cell(word, bit)) {
      result.has(layout, word, bit) == rules.casts_shade(cells.item(layout.cell(word, bit)))
    }
  }

  var mask = Mask(layout)
  mask.paint(layout, cells.region, cells.items, rules.casts_shade)
  mask
}

// Clears the joins where the two faces' looks aren't equal.
fn keep_alike<Cell: Owned + Copy + Equal, Look: Owned + Copy + Equal>(
  rules: Rules<Cell, Look>,
  layout: Layout,
  cells: Volume<Cell>,
  side: Side,
  blocks: [Size],
  edit faces: Faces,
) {
  spec scene = Scene { rules, cells, layout }
  spec job = Job { layout, side, faces: old faces }
  spec is_ready = scene.has_job(job, false) and lists_blocks(blocks, (old faces).pending)

  claim faces.pending == old faces.pending
  claim if is_ready { scene.keeps_alike(job, faces) }

  (along, across) = side.growth_directions()
  keep_toward(rules, layout, cells, side, along, blocks, edit faces.joins_along)
  keep_toward(rules, layout, cells, side, across, blocks, edit faces.joins_across)
  prove every word: Int, bit: Bit {
    if is_ready and job.has(word, bit) {
      scene.is_valid() and layout.has(word, bit) and is_in_blocks(word, blocks)
    }
  }

  prove every word: Int, bit: Bit {
    if is_ready and job.has(word, bit) and job.joins_along(word, bit) {
      scene.cell(word + layout.step(along), bit + along.dx)
        == scene.cell(job.next_word(word, bit), job.next_bit(bit))
    }
  } by {
    prove job.has_next(word, bit) and layout.has(job.next_word(word, bit), job.next_bit(bit))
  }

  prove every word: Int, bit: Bit {
    if is_ready and job.has(word, bit) {
      is_set(faces.joins_along, word, bit)
        == (job.joins_along(word, bit)
          and scene.look(side, word, bit)
            == scene.look(side, job.next_word(word, bit), job.next_bit(bit)))
    }
  }
}

spec fn is_alike<Cell: Owned + Copy + Equal, Look: Owned + Copy + Equal>(
  scene: Scene<Cell, Look>,
  side: Side,
  direction: Side,
  word: Int,
  bit: Int,
) -> Bool {
  scene.look(side, word, bit)
    == scene.look(side, word + scene.layout.step(direction), bit + direction.dx)
}

simd fn keep_toward<Cell: Owned + Copy + Equal, Look: Owned + Copy + Equal>(
  rules: Rules<Cell, Look>,
  layout: Layout,
  cells: Volume<Cell>,
  side: Side,
  direction: Side,
  blocks: [Size],
  edit joins: [u32],
) {
  spec scene = Scene { rules, cells, layout }

  claim every word: Int, bit: Bit {
    if scene.is_valid() and layout.has(word, bit) {
      is_set(joins, word, bit)
        == (is_set(old joins, word, bit)
          and (not is_in_blocks(word, blocks) or is_alike(scene, side, direction, word, bit)))
    }
  }

  to_neighbor = stride(cells.region, direction)
  for at, start in blocks {
    invariant every word: Int, bit: Bit {
      if scene.is_valid() and layout.has(word, bit) {
        is_set(joins, word, bit)
          == (is_set(old joins, word, bit)
            and (not is_in_blocks(word, blocks[..at])
              or is_alike(scene, side, direction, word, bit)))
      }
    }

    spec before = joins
    var left = occupied_words(block_at(joins, start))
    while left != 0 {
      invariant every k: Bit {
        if has_bit32(left, k) { k < block_words }
      }

      invariant every word: Int, bit: Bit {
        if scene.is_valid() and layout.has(word, bit) {
          is_set(joins, word, bit)
            == (is_set(before, word, bit)
              and (not (start <= word < start + block_words)
                or has_bit32(left, word - start)
                or is_alike(scene, side, direction, word, bit)))
        }
      }

      decreases left

      word = start + take_lowest(edit left)
      first = index_of(cells.region, layout.cell_at(word, 0))
      kept = alike_bits(
        joins[word],
        rules,
        side,
        cells.items[first..],
        cells.items[first + to_neighbor..],
      )
      prove every bit: Bit {
        if scene.is_valid() and layout.has(word, bit) {
          has_bit32(kept, bit)
            == (is_set(joins, word, bit) and is_alike(scene, side, direction, word, bit))
        }
      } by {
        cells_are_in_a_row(scene, direction, word, bit)
      }

      joins[word] = kept
    }
  }
}

inline fn alike_bits<Cell: Owned + Copy + Equal, Look: Owned + Copy + Equal>(
  bits: u32,
  rules: Rules<Cell, Look>,
  side: Side,
  own: [Cell],
  next: [Cell],
) -> u32 {
  claim every bit in 0..min(own.size, next.size) {
    has_bit32(result, bit)
      == (has_bit32(bits, bit) and rules.look(own[bit], side) == rules.look(next[bit], side))
  }

  var left = bits, kept: u32 = 0
  while left != 0 {
    invariant every bit: Bit {
      if has_bit32(left, bit) { has_bit32(bits, bit) }
    }

    invariant every bit in 0..min(own.size, next.size) {
      has_bit32(kept, bit)
        == (has_bit32(bits, bit)
          and not has_bit32(left, bit)
          and rules.look(own[bit], side) == rules.look(next[bit], side))
    }

    decreases left

    bit = take_lowest(edit left)
    kept |= u32(Int(rules.look(own[bit], side) == rules.look(next[bit], side))) << bit
  }

  kept
}
