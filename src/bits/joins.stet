// Decides which neighboring faces have the same shading.

part lemmas/joins

import ../space { Side }
import ./greedy { Faces, Job }
import ./layout { Bit, Layout, block_at, block_words, is_set, rows_end_regularly }
import ./occupied { are_apart, is_in_blocks, lists_blocks }
import ./shading { Shadows, is_even_across, is_even_along }

// Whether each face is joined to just those of its neighbors that have the same shading. That's
// where the shading of both is even in that direction.
pub spec fn is_joined_by_shading(job: Job, shadows: Shadows) -> Bool {
  opaque
  (every word: Int, bit: Bit {
    if job.has(word, bit) {
      job.joins_along(word, bit)
        == (job.has_next(word, bit)
          and is_even_along(shadows.front(job.side, word, bit))
          and is_even_along(shadows.front(job.side, job.next_word(word, bit), job.next_bit(bit))))
    }
  })
    and every word: Int, bit: Bit {
      if job.has(word, bit) {
        job.joins_across(word, bit)
          == (job.has(word + job.step(), bit)
            and is_even_across(shadows.front(job.side, word, bit))
            and is_even_across(shadows.front(job.side, word + job.step(), bit)))
      }
    }
}

// Joins each face in the blocks to those of its neighbors that have the same shading.
pub simd fn join_by_shading(edit faces: Faces, shadows: Shadows, side: Side, blocks: [Size]) {
  spec is_ready = lists_blocks(blocks, (old faces).pending)
    and (old faces).has_none_past(shadows.layout.word_count)

  claim faces.pending == old faces.pending
  claim if is_ready {
    is_joined_by_shading(Job { layout: shadows.layout, side, faces }, shadows)
  }

  layout = shadows.layout
  mark_even_faces(edit faces.joins_along, edit faces.joins_across, shadows, side, blocks)
  spec even = faces
  prove every word: Int, bit: Bit {
    if is_ready and is_set(faces.pending, word, bit) {
      is_set(even.joins_along, word, bit) == is_even_along(shadows.front(side, word, bit))
        and is_set(even.joins_across, word, bit) == is_even_across(shadows.front(side, word, bit))
    }
  }

  (along, across) = side.growth_directions()
  join_words(edit faces.joins_across, faces.pending, layout.step(across), blocks, 0, 0)
  if along != :plus_x {
    join_words(edit faces.joins_along, faces.pending, layout.y_step, blocks, 0, 0)
  } else if layout.y_step == 1 {
    join_words(edit faces.joins_along, faces.pending, 0, blocks, 1, 0)
  } else {
    join_words(edit faces.joins_along, faces.pending, 1, blocks, 1, 1)
    cut_at_row_ends(edit faces.joins_along, layout)
  }
}

inline fn mark_even_faces(
  edit along: [u32],
  edit across: [u32],
  shadows: Shadows,
  side: Side,
  blocks: [Size],
) {
  claim every word in 0..shadows.layout.word_count {
    if is_in_blocks(word, blocks) { is_marked(along, across, shadows, side, word) }
  }

  fronts = shadows.fronts(side)
  for at, start in blocks {
    invariant every word in 0..shadows.layout.word_count {
      if is_in_blocks(word, blocks[..at]) { is_marked(along, across, shadows, side, word) }
    }

    (even_along, even_across) = shadows.evenly_shaded(fronts, start)
    along[start..start + block_words].copy_from(even_along)
    across[start..start + block_words].copy_from(even_across)
  }
}

// Turns the bits of evenly shaded faces into joins. If `shift` is 0, a face's neighbor is at the
// same bit, `step` words further on. Otherwise it's the next bit, and the last bit's is only in
// that later word if `carry` is 1. Outside the blocks `joins` has bits from an earlier side, but
// nothing there is exposed.
inline fn join_words(
  edit joins: [u32],
  exposed: [u32],
  step: Size,
  blocks: [Size],
  shift: Bit,
  carry: Bit,
) {
  claim every word: Int, bit: Bit {
    if are_apart(blocks) and is_in_blocks(word, blocks) {
      is_set(joins, word, bit) == are_both_even(old joins, exposed, word, bit, step, shift, carry)
    }
  }

  for at, start in blocks {
    invariant every word: Int, bit: Bit {
      if are_apart(blocks) and is_in_blocks(word, blocks[..at]) {
        is_set(joins, word, bit) == are_both_even(old joins, exposed, word, bit, step, shift, carry)
      }
    }

    prove every word in start..joins.size {
      if are_apart(blocks) { joins[word] == (old joins)[word] }
    }

    join_block(edit joins, exposed, step, start, shift, carry)
  }
}

inline fn join_block(
  edit joins: [u32],
  exposed: [u32],
  step: Size,
  start: Size,
  shift: Bit,
  carry: Bit,
) {
  claim every word in 0..joins.size {
    (start <= word < start + block_words) or joins[word] == (old joins)[word]
  }

  claim every word in start..start + block_words {
    every bit: Bit {
      is_set(joins, word, bit) == are_both_even(old joins, exposed, word, bit, step, shift, carry)
    }
  }

  (even, faces) = (block_at(joins, start), block_at(exposed, start))
  (next_even, next_faces) = (block_at(joins, start + step), block_at(exposed, start + step))
  for k in 0..block_words {
    invariant every word in start..start + k {
      every bit: Bit {
        is_set(joins, word, bit) == are_both_even(old joins, exposed, word, bit, step, shift, carry)
      }
    }

    (own, next) = (even[k] & faces[k], next_even[k] & next_faces[k])
    joins[start + k] = own
      & if shift == 0 { next } else if carry == 0 { own >> 1 } else { (own >> 1) | (next <<% 31) }
  }
}

// The word after a row's last belongs to another row.
inline fn cut_at_row_ends(edit joins: [u32], layout: Layout) {
  claim every word in 0..layout.word_count {
    every bit: Bit {
      is_set(joins, word, bit)
        == (is_set(old joins, word, bit)
          and not (bit == 31 and layout.place(word).column == layout.y_step - 1))
    }
  }

  var row_end = layout.y_step - 1
  while row_end < layout.word_count {
    invariant layout.place(row_end).column == layout.y_step - 1
    invariant every word in 0..layout.word_count {
      every bit: Bit {
        is_set(joins, word, bit)
          == (is_set(old joins, word, bit)
            and not (word < row_end
              and bit == 31
              and layout.place(word).column == layout.y_step - 1))
      }
    }

    proof rows_end_regularly(layout, row_end)
    joins[row_end] &= u32.max_value() >> 1
    row_end += layout.y_step
  }
}
