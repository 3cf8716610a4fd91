// What joining has done to some words so far.

part of joins

spec fn is_marked(along: [u32], across: [u32], shadows: Shadows, side: Side, word: Int) -> Bool {
  every bit: Bit {
    is_set(along, word, bit) == is_even_along(shadows.front(side, word, bit))
      and is_set(across, word, bit) == is_even_across(shadows.front(side, word, bit))
  }
}

spec fn are_both_even(
  even: [u32],
  exposed: [u32],
  word: Int,
  bit: Int,
  step: Int,
  shift: Int,
  carry: Int,
) -> Bool {
  (next_word, next_bit) = if shift == 0 {
    (word + step, bit)
  } else if bit == 31 and carry != 0 {
    (word + step, 0)
  } else {
    (word, bit + 1)
  }

  is_set(even, word, bit)
    and is_set(exposed, word, bit)
    and is_set(even, next_word, next_bit)
    and is_set(exposed, next_word, next_bit)
}
