// Turns the bits of exposed faces into the same rectangles as the plain mesher's, in its order.

import masks
import ./greedy { Faces, Piece }
import ./layout { Bit, Layout, batch_words, word_bits }
import ./mask { Views }
import ./rectangle { Rectangle }
import ./shading { Fronts, block_words }
import ./space { Point, Region, Side }

// - `casters` has the cells that cast shade.
// - `expose` writes the bits of a side's exposed faces.
// - `keep_alike` is given the joins between faces and their neighbors in a direction, and the words
//   that may have some. It clears those whose looks aren't equal.
pub fn mesh<Look: Owned>(
  layout: Layout,
  casters: Views,
  expose: fn(Side, edit [u32]),
  keep_alike: fn(side: Side, direction: Side, words: [Size], edit joins: [u32]),
  look_at: fn(Side, word: Size, Bit, Point) -> Look,
) -> List<Rectangle<Look>> {
  size = layout.word_count + layout.z_step
  var faces = Faces {
    pending: List.filled(size, 0),
    joins_along: List.filled(size, 0),
    joins_across: List.filled(size, 0),
  }

  var pieces = List<Piece>(), ends = [0; 7], words = List<Size>(), blocks = List<Size>()
  for at, side in Side.all {
    ends[at + 1] = pieces.size
    expose(side, edit faces.pending[..layout.word_count])
    find_occupied(faces.pending[..layout.word_count], edit words, edit blocks)
    if words.is_empty() { continue }

    (along, across) = side.growth_directions()
    join_by_shading(edit faces, layout, Fronts(casters, side), side, blocks)
    keep_alike(side, along, words, edit faces.joins_along)
    keep_alike(side, across, words, edit faces.joins_across)
    if along == :plus_x {
      faces.merge_rows(words, layout.step(across), edit pieces)
    } else {
      faces.merge_columns(words, layout, edit pieces)
    }

    ends[at + 1] = pieces.size
  }

  var skin = List<Rectangle<Look>>()
  skin.reserve_exact(pieces.size)
  for at, side in Side.all {
    add_rectangles(
      edit skin,
      pieces[ends[at]..ends[at + 1]],
      layout,
      Fronts(casters, side),
      side,
      look_at,
    )
  }

  skin
}

// Lists the words that aren't zero, and the starts of the blocks that have such a word.
simd fn find_occupied(bits: [u32], edit words: List<Size>, edit blocks: List<Size>) {
  words.clear()
  blocks.clear()
  for start in 0..bits.size by batch_words {
    batch = bits[start..start + batch_words]
    var occupied = masks.bitmask_x64(k => batch[k] != 0)
    for offset in 0..batch_words by block_words {
      if (occupied >> offset) & 0xffff != 0 { blocks.push(start + offset) }
    }

    while occupied != 0 {
      words.push(start + masks.first_set_bit(occupied))
      occupied = masks.clear_first_set_bit(occupied)
    }
  }
}

// Joins each face in the blocks to those of its neighbors that have the same shading.
simd fn join_by_shading(
  edit faces: Faces,
  layout: Layout,
  fronts: Fronts,
  side: Side,
  blocks: [Size],
) {
  for start in blocks {
    (along, across) = fronts.evenly_shaded(start)
    faces.joins_along[start..start + block_words].copy_from(along)
    faces.joins_across[start..start + block_words].copy_from(across)
  }

  (along, across) = side.growth_directions()
  join_words(edit faces.joins_across, faces.pending, layout.step(across), blocks, (_, next) => next)
  if along != :plus_x {
    join_words(edit faces.joins_along, faces.pending, layout.y_step, blocks, (_, next) => next)
  } else if layout.y_step == 1 {
    join_words(edit faces.joins_along, faces.pending, 0, blocks, (own, _) => own >> 1)
  } else {
    join_words(
      edit faces.joins_along,
      faces.pending,
      1,
      blocks,
      (own, next) => (own >> 1) | (next <<% 31),
    )
    for row_end in layout.y_step - 1..layout.word_count by layout.y_step {
      faces.joins_along[row_end] &= u32.max_value() >> 1
    }
  }
}

inline fn join_words(
  edit joins: [u32],
  exposed: [u32],
  step: Size,
  blocks: [Size],
  neighbors: fn(u32, u32) -> u32,
) {
  for start in blocks {
    var own = [u32(0); block_words], next = [u32(0); block_words]
    (a, b) = (exposed[start..start + block_words], exposed[start + step..][..block_words])
    ahead = joins[start + step..][..block_words]
    for k in 0..block_words { next[k] = ahead[k] & b[k] }
    edit here = joins[start..start + block_words]
    for k in 0..block_words { own[k] = here[k] & a[k] }
    for k in 0..block_words { here[k] = own[k] & neighbors(own[k], next[k]) }
  }
}

simd fn add_rectangles<Look: Owned>(
  edit skin: List<Rectangle<Look>>,
  pieces: [Piece],
  layout: Layout,
  fronts: Fronts,
  side: Side,
  look_at: fn(Side, Size, Bit, Point) -> Look,
) {
  (along, across) = side.growth_directions()
  for Piece { word, bit, more_along, more_across } in pieces {
    low = layout.cell_at(word, bit)
    skin.push(Rectangle {
      side,
      cells: Region { low, high: low.step(along, more_along).step(across, more_across) },
      look: look_at(side, word, bit, low),
      shading: fronts.shading(word, bit),
    })
  }
}
