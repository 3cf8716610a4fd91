// How a scan's indexes and runs stand for the scene's cells.

part of scan

spec fn is_visible_at<Cell: Owned + Copy + Equal, Look: Owned + Copy + Equal>(
  rules: Rules<Cell, Look>,
  cells: Volume<Cell>,
  cell: Point,
) -> Bool {
  cells.region.has(cell) and is_visible(rules, cells.item(cell))
}

// Whether a mask has each cell that differs from its neighbor at x - 1.
spec fn has_run_starts<Cell: Owned + Copy + Equal, Look: Owned + Copy + Equal>(
  mask: Mask,
  scene: Scene<Cell, Look>,
) -> Bool {
  opaque
  every word: Int, bit: Int {
    if bit >= 0 and scene.layout.touches(word, bit) {
      mask.has(scene.layout, word, bit) or scene.cell(word, bit) == scene.cell(word, bit - 1)
    }
  }
}

spec fn are_runs<Cell: Owned + Copy + Equal, Look: Owned + Copy + Equal>(
  runs: Views?,
  scene: Scene<Cell, Look>,
) -> Bool {
  scene.is_valid()
    and if runs is some(starts) {
      starts.layout == scene.layout and has_run_starts(starts.mask, scene)
    }
}

// Whether some words have the exposed faces of the columns so far, and of one column up to a row.
spec fn is_exposed_to<Cell: Owned + Copy + Equal, Look: Owned + Copy + Equal>(
  exposed: [u32],
  scene: Scene<Cell, Look>,
  side: Side,
  column: Int,
  y: Int,
  z: Int,
) -> Bool {
  every word: Int, bit: Bit {
    place = scene.layout.place(word)
    is_done = place.column < column
      or (place.column == column and (place.z < z or (place.z == z and place.y < y)))
    is_set(exposed, word, bit) == (is_done and scene.exposes(side, word, bit))
  }
}

// Where a volume has the cell of a bit, and its neighbor.
proof fn cells_are_in_a_row<Cell: Owned + Copy + Equal, Look: Owned + Copy + Equal>(
  scene: Scene<Cell, Look>,
  side: Side,
  word: Int,
  bit: Int,
) {
  spec at = exact_index(scene.cells.region, scene.layout.cell(word, 0)) + bit
  spec (next_word, next_bit) = (word + scene.layout.step(side), bit + side.dx)

  require scene.is_valid(), scene.layout.has(word, bit)

  claim scene.layout.touches(next_word, next_bit)
  claim scene.cells.items.get(at) == scene.cell(word, bit)
  claim scene.cells.items.get(at + exact_stride(scene.cells.region, side))
    == scene.cell(next_word, next_bit)

  cell = scene.layout.cell(word, bit)
  step_back(scene.layout, word)
  prove scene.layout.touches(next_word, next_bit)
      and scene.layout.cell(next_word, next_bit) == cell.step(side) by {
    cases side
  }

  prove exact_index(scene.cells.region, cell) == at
  steps_add_the_stride(scene.cells.region, cell, side)
}

spec fn is_alike<Cell: Owned + Copy + Equal, Look: Owned + Copy + Equal>(
  scene: Scene<Cell, Look>,
  side: Side,
  direction: Side,
  word: Int,
  bit: Int,
) -> Bool {
  scene.look(side, word, bit)
    == scene.look(side, word + scene.layout.step(direction), bit + direction.dx)
}
