// Decides which neighboring faces have the same shading.

import ./greedy { Faces }
import ./layout { Layout, block_at, block_words }
import ./shading { Shadows }
import ./space { Side }

// Joins each face in the blocks to those of its neighbors that have the same shading.
pub simd fn join_by_shading(
  edit faces: Faces,
  layout: Layout,
  shadows: Shadows,
  side: Side,
  blocks: [Size],
) {
  fronts = shadows.fronts(side)
  for start in blocks {
    (along, across) = shadows.evenly_shaded(fronts, start)
    faces.joins_along[start..start + block_words].copy_from(along)
    faces.joins_across[start..start + block_words].copy_from(across)
  }

  (along, across) = side.growth_directions()
  join_words(edit faces.joins_across, faces.pending, layout.step(across), blocks, (_, next) => next)
  if along != :plus_x {
    join_words(edit faces.joins_along, faces.pending, layout.y_step, blocks, (_, next) => next)
  } else if layout.y_step == 1 {
    join_words(edit faces.joins_along, faces.pending, 0, blocks, (own, _) => own >> 1)
  } else {
    join_words(
      edit faces.joins_along,
      faces.pending,
      1,
      blocks,
      (own, next) => (own >> 1) | (next <<% 31),
    )

    // The word after a row's last belongs to another row.
    for row_end in layout.y_step - 1..layout.word_count by layout.y_step {
      faces.joins_along[row_end] &= u32.max_value() >> 1
    }
  }
}

// Turns the bits of evenly shaded faces into joins. `neighbors` is given a word and the one that's
// `step` further on, and lines up each face's neighbor with it. Outside the blocks `joins` has bits
// from an earlier side, but nothing there is exposed.
inline fn join_words(
  edit joins: [u32],
  exposed: [u32],
  step: Size,
  blocks: [Size],
  neighbors: fn(u32, u32) -> u32,
) {
  for start in blocks {
    (even, faces) = (block_at(joins, start), block_at(exposed, start))
    (next_even, next_faces) = (block_at(joins, start + step), block_at(exposed, start + step))
    for k in 0..block_words {
      own = even[k] & faces[k]
      joins[start + k] = own & neighbors(own, next_even[k] & next_faces[k])
    }
  }
}
