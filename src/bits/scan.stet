// Skins cells by asking the rules about each of them, or each run of equal ones. This is for cells
// that have no palette.

part lemmas/scan, scan_trim, scan_faces

import ../plain/mesher as plain { plain_skin_of }
import ../rectangle { Rectangle }
import ../rules { Rules }
import ../space { Point, Region, Side }
import ../specs/meaning { exposes, is_skin, is_visible }
import ../specs/scene { Scene }
import ../volume { Volume, exact_index, exact_stride, index_of, steps_add_the_stride, stride }
import ./greedy { Faces, Job }
import ./layout {
  Bit, Layout, block_at, block_words, each_place_has_a_word, is_set, is_tiny, occupied_words,
  step_back, take_lowest, word_bits,
}
import ./mask { Mask, Views, low_bits, word_of }
import ./mesher { Pieces, join_exposed }
import ./occupied { Occupied, is_in_blocks, lists_blocks }
import ./shading { Shadows }

pub fn skin_of<Cell: Owned + Copy + Equal, Look: Owned + Copy + Equal>(
  rules: Rules<Cell, Look>,
  region: Region,
  cells: Volume<Cell>,
) -> List<Rectangle<Look>> {
  require not region.is_empty(), cells.region == region.with_border()
  claim is_skin(result, rules, cells)

  if is_tiny(region) { return plain_skin_of(rules, region, cells) }

  first = cells.items[0]
  if is_all(cells.items, first) and not Side.all.any(side => rules.exposes(first, first, side)) {
    prove every cell: Point, side: Side { not exposes(rules, cells, cell, side) }
    return []
  }

  scan(rules, Layout(region), cells)
}

fn scan<Cell: Owned + Copy + Equal, Look: Owned + Copy + Equal>(
  rules: Rules<Cell, Look>,
  layout: Layout,
  cells: Volume<Cell>,
) -> List<Rectangle<Look>> {
  spec scene = Scene { rules, cells, layout }

  require cells.region == layout.region.with_border()
  claim is_skin(result, rules, cells)

  goal: ProofOnly<Scene<Cell, Look>> = proof_only(scene)
  runs: Views? = if is_noisy(cells.items) {
    none
  } else {
    Views(layout, run_starts(layout, cells, goal))
  }

  shadows = Shadows(layout, casters(rules, layout, cells))
  prove scene.has_shadows(shadows)
  var faces = Faces(layout), occupied = Occupied(layout), pieces = Pieces.new(goal)
  for at, side in Side.all {
    // The pieces so far are those of the earlier sides.
    invariant pieces.cover(scene, at)

    expose(rules, layout, cells, runs, side, edit faces.pending)
    join_exposed(edit faces, edit occupied, shadows, side, goal)
    keep_alike(rules, layout, cells, side, occupied.blocks(), edit faces)
    pieces.add(edit faces, occupied, layout, side, goal)
  }

  pieces.rectangles(shadows, :by_cell(rules, cells), goal)
}

simd fn is_all<Cell: Equal>(cells: [Cell], kind: Cell) -> Bool { cells.all(cell => cell == kind) }

// Guesses from a sample whether runs of equal cells are too short to be worth finding. A wrong
// guess only costs time.
fn is_noisy<Cell: Equal>(cells: [Cell]) -> Bool {
  var pairs = 0, unequal = 0
  for at in 1..cells.size by (cells.size / 24) | 1 {
    pairs += 1
    unequal += Int(cells[at] != cells[at - 1])
  }

  unequal * word_bits > pairs * few_runs
}

simd fn casters<Cell: Owned + Copy + Equal, Look: Owned + Copy + Equal>(
  rules: Rules<Cell, Look>,
  layout: Layout,
  cells: Volume<Cell>,
) -> Mask {
  claim every word: Int, bit: Int {
    if layout.touches(word, bit) and cells.region.has(layout.cell(word, bit)) {
      result.has(layout, word, bit) == rules.casts_shade(cells.item(layout.cell(word, bit)))
    }
  }

  var mask = Mask(layout)
  mask.paint(layout, cells.region, cells.items, rules.casts_shade)
  mask
}

// Clears the joins where the two faces' looks aren't equal.
fn keep_alike<Cell: Owned + Copy + Equal, Look: Owned + Copy + Equal>(
  rules: Rules<Cell, Look>,
  layout: Layout,
  cells: Volume<Cell>,
  side: Side,
  blocks: [Size],
  edit faces: Faces,
) {
  spec scene = Scene { rules, cells, layout }
  spec job = Job { layout, side, faces: old faces }
  spec is_ready = scene.has_job(job, false) and lists_blocks(blocks, (old faces).pending)

  claim faces.pending == old faces.pending
  claim if is_ready { scene.keeps_alike(job, faces) }

  (along, across) = side.growth_directions()
  keep_toward(rules, layout, cells, side, along, blocks, edit faces.joins_along)
  keep_toward(rules, layout, cells, side, across, blocks, edit faces.joins_across)
  prove every word: Int, bit: Bit {
    if is_ready and job.has(word, bit) {
      scene.is_valid() and layout.has(word, bit) and is_in_blocks(word, blocks)
    }
  }

  prove every word: Int, bit: Bit {
    if is_ready and job.has(word, bit) {
      is_set(faces.joins_along, word, bit)
        == (job.joins_along(word, bit)
          and scene.look(side, word, bit)
            == scene.look(side, job.next_word(word, bit), job.next_bit(bit)))
    }
  }
}

simd fn keep_toward<Cell: Owned + Copy + Equal, Look: Owned + Copy + Equal>(
  rules: Rules<Cell, Look>,
  layout: Layout,
  cells: Volume<Cell>,
  side: Side,
  direction: Side,
  blocks: [Size],
  edit joins: [u32],
) {
  spec scene = Scene { rules, cells, layout }

  claim every word: Int, bit: Bit {
    if scene.is_valid() and layout.has(word, bit) {
      is_set(joins, word, bit)
        == (is_set(old joins, word, bit)
          and (not is_in_blocks(word, blocks) or is_alike(scene, side, direction, word, bit)))
    }
  }

  to_neighbor = stride(cells.region, direction)
  for start in blocks {
    spec before = joins
    var left = occupied_words(block_at(joins, start))
    while left != 0 {
      invariant every k: Bit {
        if has_bit32(left, k) { k < block_words }
      }

      invariant every word: Int, bit: Bit {
        if scene.is_valid() and layout.has(word, bit) {
          is_set(joins, word, bit)
            == (is_set(before, word, bit)
              and (not (start <= word < start + block_words)
                or has_bit32(left, word - start)
                or is_alike(scene, side, direction, word, bit)))
        }
      }

      decreases left

      word = start + take_lowest(edit left)
      first = index_of(cells.region, layout.cell_at(word, 0))
      kept = alike_bits(
        joins[word],
        rules,
        side,
        cells.items[first..],
        cells.items[first + to_neighbor..],
      )
      prove every bit: Bit {
        if scene.is_valid() and layout.has(word, bit) {
          has_bit32(kept, bit)
            == (is_set(joins, word, bit) and is_alike(scene, side, direction, word, bit))
        }
      } by {
        cells_are_in_a_row(scene, direction, word, bit)
      }

      joins[word] = kept
    }
  }
}

inline fn alike_bits<Cell: Owned + Copy + Equal, Look: Owned + Copy + Equal>(
  bits: u32,
  rules: Rules<Cell, Look>,
  side: Side,
  own: [Cell],
  next: [Cell],
) -> u32 {
  claim every bit in 0..min(own.size, next.size) {
    has_bit32(result, bit)
      == (has_bit32(bits, bit) and rules.look(own[bit], side) == rules.look(next[bit], side))
  }

  var left = bits, kept: u32 = 0
  while left != 0 {
    invariant every bit: Bit {
      if has_bit32(left, bit) { has_bit32(bits, bit) }
    }

    invariant every bit in 0..min(own.size, next.size) {
      has_bit32(kept, bit)
        == (has_bit32(bits, bit)
          and not has_bit32(left, bit)
          and rules.look(own[bit], side) == rules.look(next[bit], side))
    }

    decreases left

    bit = take_lowest(edit left)
    kept |= u32(Int(rules.look(own[bit], side) == rules.look(next[bit], side))) << bit
  }

  kept
}
