// How a palette's codes stand for looks.

part of palette_skin

proof fn looks_are_found<Cell: Owned + Copy + Equal, Look: Owned + Copy + Equal>(
  scene: Scene<Cell, Look>,
  palette: Palette<Cell>,
  looks: [Look?],
  codes: Codes,
) {
  claim if is_of(palette, scene)
      and has_looks(looks, scene.rules, palette)
      and codes.layout == palette.layout
      and every word: Int, bit: Int {
        if palette.layout.touches(word, bit) { codes.code(word, bit) == palette.code_at(word, bit) }
      } {
    are_looks(looks, palette.kinds.size, codes, scene)
  }
}

spec fn look_by_code<Look: Owned + Copy + Equal>(
  looks: [Look?],
  codes: Codes,
  word: Int,
  bit: Int,
) -> Look? {
  if codes.code(word, bit) < looks.size { looks[codes.code(word, bit)] } else { none }
}

// Whether a cell has the look of the one that's `step` words and `shift` bits further on.
spec fn is_alike<Look: Owned + Copy + Equal>(
  looks: [Look?],
  codes: Codes,
  word: Int,
  bit: Int,
  step: Int,
  shift: Int,
) -> Bool {
  (next_word, next_bit) = if bit + shift < 32 {
    (word + step, bit + shift)
  } else {
    (word + step + 1, bit + shift - 32)
  }

  look_by_code(looks, codes, word, bit) == look_by_code(looks, codes, next_word, next_bit)
}
