// Turns the bits of exposed faces into the same rectangles as the plain mesher's, in its order.

import masks
import ./greedy { Faces, Piece }
import ./layout { Bit, Layout, block_at, block_words }
import ./rectangle { Rectangle }
import ./shading { Shadows }
import ./space { Point, Region, Side }

// - `casters` has the cells that cast shade.
// - `expose` writes the bits of a side's exposed faces.
// - `keep_alike` is given the joins between faces and their neighbors in a direction, and the words
//   that may have some. It clears those whose looks aren't equal.
pub fn mesh<Look: Owned>(
  layout: Layout,
  shadows: Shadows,
  expose: fn(Side, edit [u32]),
  keep_alike: fn(Side, blocks: [Size], edit Faces),
  look_at: fn(Side, word: Size, Bit, Point) -> Look,
) -> List<Rectangle<Look>> {
  size = layout.word_count + layout.z_step
  var faces = Faces {
    pending: List.filled(size, 0),
    joins_along: List.filled(size, 0),
    joins_across: List.filled(size, 0),
  }

  var pieces = List<Piece>(), ends = [0; 7]
  var word_room = List.filled(layout.word_count, Size(0))
  var block_room = List.filled(layout.word_count / block_words, Size(0))
  for at, side in Side.all {
    ends[at + 1] = pieces.size
    expose(side, edit faces.pending[..layout.word_count])
    (word_count, block_count) =
      find_occupied(faces.pending[..layout.word_count], edit word_room, edit block_room)
    if word_count == 0 { continue }
    (words, blocks) = (word_room[..word_count], block_room[..block_count])
    if pieces.is_empty() { pieces.reserve(12 * word_count) }

    (along, across) = side.growth_directions()
    join_by_shading(edit faces, layout, shadows, side, blocks)
    keep_alike(side, blocks, edit faces)
    if along == :plus_x {
      faces.merge_rows(words, layout.step(across), edit pieces)
    } else {
      faces.merge_columns(words, layout, edit pieces)
    }

    ends[at + 1] = pieces.size
  }

  var skin = List<Rectangle<Look>>()
  skin.reserve_exact(pieces.size)
  for at, side in Side.all {
    add_rectangles(edit skin, pieces[ends[at]..ends[at + 1]], layout, shadows, side, look_at)
  }

  skin
}

// Lists the words that aren't zero, and the starts of the blocks that have such a word.
simd fn find_occupied(bits: [u32], edit words: [Size], edit blocks: [Size]) -> (Size, Size) {
  require bits.size == words.size, bits.size == blocks.size * block_words

  var word_count: Size = 0, block_count: Size = 0
  for number in 0..blocks.size {
    invariant word_count <= number * block_words, block_count <= number

    start = number * block_words
    block = block_at(bits, start)
    occupied = masks.bitmask_x16(k => block[k] != 0)
    blocks[block_count] = start
    block_count += Int(occupied != 0)
    (low, high) = (u8(occupied & 255), u8(occupied >> 8))
    for k in 0..8 { words[word_count + k] = start + set_bits[low][k] }
    word_count += low.count_ones()
    for k in 0..8 { words[word_count + k] = start + 8 + set_bits[high][k] }
    word_count += high.count_ones()
  }

  (word_count, block_count)
}

type Place = u8 where it < 8

// For each byte, the positions of its set bits, followed by zeros.
const set_bits: [[Place; 8]; 256] = list_set_bits()

fn list_set_bits() -> [[Place; 8]; 256] {
  var places = [[Place(0); 8]; 256]
  for byte in 0..256 {
    var count = 0
    for bit in 0..8 {
      if (byte >> bit) & 1 == 0 { continue }
      places[byte][count] = Place(bit)
      count += 1
    }
  }

  places
}

// Joins each face in the blocks to those of its neighbors that have the same shading.
simd fn join_by_shading(
  edit faces: Faces,
  layout: Layout,
  shadows: Shadows,
  side: Side,
  blocks: [Size],
) {
  fronts = shadows.fronts(side)
  for start in blocks {
    (along, across) = shadows.evenly_shaded(fronts, start)
    faces.joins_along[start..start + block_words].copy_from(along)
    faces.joins_across[start..start + block_words].copy_from(across)
  }

  (along, across) = side.growth_directions()
  join_words(edit faces.joins_across, faces.pending, layout.step(across), blocks, (_, next) => next)
  if along != :plus_x {
    join_words(edit faces.joins_along, faces.pending, layout.y_step, blocks, (_, next) => next)
  } else if layout.y_step == 1 {
    join_words(edit faces.joins_along, faces.pending, 0, blocks, (own, _) => own >> 1)
  } else {
    join_words(
      edit faces.joins_along,
      faces.pending,
      1,
      blocks,
      (own, next) => (own >> 1) | (next <<% 31),
    )
    for row_end in layout.y_step - 1..layout.word_count by layout.y_step {
      faces.joins_along[row_end] &= u32.max_value() >> 1
    }
  }
}

inline fn join_words(
  edit joins: [u32],
  exposed: [u32],
  step: Size,
  blocks: [Size],
  neighbors: fn(u32, u32) -> u32,
) {
  for start in blocks {
    var own = [u32(0); block_words], next = [u32(0); block_words]
    (a, b) = (exposed[start..start + block_words], exposed[start + step..][..block_words])
    ahead = joins[start + step..][..block_words]
    for k in 0..block_words { next[k] = ahead[k] & b[k] }
    edit here = joins[start..start + block_words]
    for k in 0..block_words { own[k] = here[k] & a[k] }
    for k in 0..block_words { here[k] = own[k] & neighbors(own[k], next[k]) }
  }
}

simd fn add_rectangles<Look: Owned>(
  edit skin: List<Rectangle<Look>>,
  pieces: [Piece],
  layout: Layout,
  shadows: Shadows,
  side: Side,
  look_at: fn(Side, Size, Bit, Point) -> Look,
) {
  match side {
    :minus_x => add_side(edit skin, pieces, layout, shadows, :minus_x, look_at)
    :plus_x => add_side(edit skin, pieces, layout, shadows, :plus_x, look_at)
    :minus_y => add_side(edit skin, pieces, layout, shadows, :minus_y, look_at)
    :plus_y => add_side(edit skin, pieces, layout, shadows, :plus_y, look_at)
    :minus_z => add_side(edit skin, pieces, layout, shadows, :minus_z, look_at)
    :plus_z => add_side(edit skin, pieces, layout, shadows, :plus_z, look_at)
  }
}

inline fn add_side<Look: Owned>(
  edit skin: List<Rectangle<Look>>,
  pieces: [Piece],
  layout: Layout,
  shadows: Shadows,
  side: Side,
  look_at: fn(Side, Size, Bit, Point) -> Look,
) {
  for Piece { word, bit, more_along, more_across } in pieces {
    low = layout.cell_at(word, bit)
    high = match side {
      :minus_x | :plus_x => Point(low.x, low.y + more_along, low.z + more_across)
      :minus_y | :plus_y => Point(low.x + more_along, low.y, low.z + more_across)
      :minus_z | :plus_z => Point(low.x + more_along, low.y + more_across, low.z)
    }

    skin.prefetch(skin.size + 40)  // A new list is seldom in the cache.
    skin.push(Rectangle {
      side,
      cells: Region { low, high },
      look: look_at(side, word, bit, low),
      shading: shadows.shading(side, word, bit),
    })
  }
}
