// Finds the exposed faces of cells that have no palette.

part of scan

// Marks the cells that differ from the one before them, which is their neighbor at x - 1.
simd fn run_starts<Cell: Owned + Copy + Equal, Look: Owned + Copy + Equal>(
  layout: Layout,
  cells: Volume<Cell>,
  scene: ProofOnly<Scene<Cell, Look>>,
) -> Mask {
  spec is_ready = scene.layout == layout and identical(scene.cells, cells) and scene.is_valid()

  claim if is_ready { has_run_starts(result, scene) }

  var differs = List.filled(cells.items.size, u8(1))
  for at in 1..differs.size {
    invariant differs.size == cells.items.size and every other in 0..differs.size {
      differs[other] != 0 or (other > 0 and cells.items[other] == cells.items[other - 1])
    }

    differs[at] = u8(Int(cells.items[at] != cells.items[at - 1]))
  }

  var mask = Mask(layout)
  mask.paint(layout, cells.region, differs, flag => flag != 0)

  mask
}

// With more runs than this in a word, it's quicker to ask the rules about all of its cells at once.
const few_runs = 8

simd fn expose<Cell: Owned + Copy + Equal, Look: Owned + Copy + Equal>(
  rules: Rules<Cell, Look>,
  layout: Layout,
  cells: Volume<Cell>,
  runs: Views?,
  side: Side,
  edit exposed: [u32],
) {
  spec scene = Scene { rules, cells, layout }

  claim if are_runs(runs, scene) { scene.has_faces(exposed, side) }

  exposed.fill(0)
  Region { low, high } = layout.region
  for column in 0..layout.y_step {
    invariant if are_runs(runs, scene) { is_exposed_to(exposed, scene, side, column, low.y, low.z) }

    count = min(high.x - low.x + 1 - column * word_bits, word_bits)
    for z in low.z..high.z + 1 {
      invariant if are_runs(runs, scene) { is_exposed_to(exposed, scene, side, column, low.y, z) }

      // Whole words of noise get their own copy of the loop.
      if runs is none and count == word_bits {
        expose_layer(rules, layout, cells, none, side, column, word_bits, z, edit exposed)
      } else {
        expose_layer(rules, layout, cells, runs, side, column, count, z, edit exposed)
      }
    }
  }
}

// Writes one column's words in a layer. Each has `count` cells.
inline fn expose_layer<Cell: Owned + Copy + Equal, Look: Owned + Copy + Equal>(
  rules: Rules<Cell, Look>,
  layout: Layout,
  cells: Volume<Cell>,
  runs: Views?,
  side: Side,
  column: Size,
  count: Int,
  z: Int,
  edit exposed: [u32],
) {
  spec scene = Scene { rules, cells, layout }
  spec is_ready = are_runs(runs, scene)
    and column < layout.y_step
    and count == min(layout.region.high.x - layout.region.low.x + 1 - column * word_bits, word_bits)
    and layout.region.low.z <= z <= layout.region.high.z
    and is_exposed_to(old exposed, scene, side, column, layout.region.low.y, z)

  claim if is_ready {
    is_exposed_to(exposed, scene, side, column, layout.region.low.y, z + 1)
  }

  Region { low, high } = layout.region
  goal: ProofOnly<Scene<Cell, Look>> = proof_only(scene)
  x = low.x + column * word_bits
  first = index_of(cells.region, Point(x, low.y, z))
  to_next_row = stride(cells.region, :plus_y)
  (own_rows, next_rows) = (cells.items[first..], cells.items[first + stride(cells.region, side)..])
  var word = layout.row_start(low.y, z) + column
  spec var y = low.y
  for at in 0..(high.y - low.y + 1) * to_next_row by to_next_row {
    invariant low.y <= y <= high.y and at == (y - low.y) * to_next_row
    invariant first + at == exact_index(cells.region, Point { x, y, z })
      and word == layout.word_at(0, y, z) + column
    invariant if is_ready { is_exposed_to(exposed, scene, side, column, y, z) }

    proof each_place_has_a_word(layout, column, y, z)
    prove if is_ready {
      layout.has(word, 0) and layout.cell(word, 0) == Point { x, y, z }
    }

    (own, next) = (own_rows[at..at + count], next_rows[at..at + count])
    prove every bit in 0..count {
      if is_ready {
        own[bit] == scene.cell(word, bit)
          and next[bit] == scene.cell(word + layout.step(side), bit + side.dx)
      }
    } by {
      cells_are_in_a_row(scene, side, word, bit)
    }

    bits = if runs is none {
      word_of(count, bit => rules.exposes(own[bit], next[bit], side))
    } else {
      exposed_word(rules, own, next, starts_in(runs, side, word, goal), side)
    }

    prove every bit: Bit {
      if is_ready { has_bit32(bits, bit) == scene.exposes(side, word, bit) }
    }

    exposed[word] = bits
    word += layout.y_step
    spec y += 1
  }
}

// The bits of a word where its cells or their neighbors may differ from those before them.
inline fn starts_in<Cell: Owned + Copy + Equal, Look: Owned + Copy + Equal>(
  runs: Views?,
  side: Side,
  word: Size,
  scene: ProofOnly<Scene<Cell, Look>>,
) -> u32 {
  claim every bit in 1..word_bits {
    if are_runs(runs, scene) and scene.layout.has(word, bit) and not has_bit32(result, bit) {
      next = word + scene.layout.step(side)
      scene.cell(word, bit) == scene.cell(word, bit - 1)
        and scene.cell(next, bit + side.dx) == scene.cell(next, bit + side.dx - 1)
    }
  } by {
    if scene.is_valid() and scene.layout.has(word, bit) {
      cells_are_in_a_row(scene, side, word, bit)
    }
  }

  starts = runs else return u32.max_value()
  (own, next) = (starts.own(), starts.toward(side))
  own[word] | next[word]
}

// Asks the rules about each cell, or just about those where `starts` has a bit.
inline fn exposed_word<Cell: Owned + Copy + Equal, Look: Owned + Copy + Equal>(
  rules: Rules<Cell, Look>,
  own: [Cell],
  next: [Cell],
  starts: u32,
  side: Side,
) -> u32 {
  spec is_ready = every bit in 1..own.size {
    has_bit32(starts, bit) or (own[bit] == own[bit - 1] and next[bit] == next[bit - 1])
  }

  require own.size <= word_bits, next.size == own.size
  claim every bit: Bit {
    if is_ready {
      has_bit32(result, bit) == (bit < own.size and rules.exposes(own[bit], next[bit], side))
    }
  }

  var left = (starts | 1) & low_bits(own.size), word: u32 = 0
  if left.count_ones() > few_runs {
    return word_of(own.size, bit => rules.exposes(own[bit], next[bit], side))
  }

  spec var last = -1
  while left != 0 {
    invariant every bit: Bit {
      has_bit32(left, bit) == (last < bit < own.size and (bit == 0 or has_bit32(starts, bit)))
    }

    invariant every bit: Bit {
      if is_ready and last >= 0 {
        has_bit32(word, bit) == rules.exposes(own[min(bit, last)], next[min(bit, last)], side)
      }
    }

    decreases left

    start = take_lowest(edit left)
    prove last >= 0 or start == 0
    prove every bit in last..start {
      if is_ready and last >= 0 { own[bit] == own[last] and next[bit] == next[last] }
    }

    rest = u32.max_value() <<% start
    word = if rules.exposes(own[start], next[start], side) { word | rest } else { word & ~rest }
    spec last = start
  }

  prove last >= 0 or own.is_empty() by { prove not has_bit32(left, 0) }
  prove every bit in last..own.size {
    if is_ready and last >= 0 { own[bit] == own[last] and next[bit] == next[last] }
  }

  word & low_bits(own.size)
}
