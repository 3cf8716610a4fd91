// Finds which of a palette's kinds still have a cell, so that the rules aren't asked about others.

import ./layout { Bit, is_set }
import ./mask { is_anywhere, is_in_interior, spell }
import ./palette { Code, Kinds, Palette, padding_has_code_zero }

// `inside` has the kinds of the region's own cells. `near` has those, the border's and the
// background.
pub data Census { inside: Kinds, near: Kinds }

// Whether a kind has a cell in the palette's region.
pub spec fn is_kind_inside<Cell: Owned + Copy + Equal>(palette: Palette<Cell>, code: Int) -> Bool {
  opaque
  0 <= code < palette.kinds.size and any word: Int, bit: Int {
    palette.layout.has(word, bit) and palette.code_at(word, bit) == code
  }
}

// Whether a kind has a cell in the palette's region or its border.
pub spec fn is_kind_near<Cell: Owned + Copy + Equal>(palette: Palette<Cell>, code: Int) -> Bool {
  opaque
  0 <= code < palette.kinds.size and any word: Int, bit: Int {
    palette.layout.touches(word, bit) and palette.code_at(word, bit) == code
  }
}

pub spec fn Census.is_of<Cell: Owned + Copy + Equal>(self, palette: Palette<Cell>) -> Bool {
  every code: Code {
    has_bit32(@inside, code) == is_kind_inside(palette, code)
      and has_bit32(@near, code) == (code == 0 or is_kind_near(palette, code))
  }
}

// Each search stops at the first cell that it finds, and a kind that's gone only takes one.
pub fn Census.new<Cell: Owned + Copy + Equal>(palette: Palette<Cell>) -> Census {
  claim result.is_of(palette)

  if palette.planes.is_empty() { return Census { inside: 1, near: 1 } }

  var inside: Kinds = 0, near: Kinds = 0
  interior = palette.layout.interior()
  for code in 0..palette.kinds.size {
    invariant every other: Code {
      has_bit32(inside, other) == (other < code and is_kind_inside(palette, other))
    }

    invariant every other: Code {
      has_bit32(near, other) == (other < code and (other == 0 or is_kind_near(palette, other)))
    }

    if not find_near(palette, code) { continue }
    near |= u32(1) << code
    if find_inside(palette, interior, code) { inside |= u32(1) << code }
  }

  Census { inside, near }
}

fn find_inside<Cell: Owned + Copy + Equal>(
  palette: Palette<Cell>,
  interior: [u32],
  code: Code,
) -> Bool {
  spec layout = palette.layout

  require code < palette.kinds.size
  claim if every word: Int, bit: Bit { is_set(interior, word, bit) == layout.has(word, bit) } {
    result == is_kind_inside(palette, code)
  }

  proof planes_spell_the_code(palette, code)
  is_in_interior(palette.planes, palette.layout, interior, u32(code))
}

// The background has code 0. So does the padding, where a search for it would be misled.
fn find_near<Cell: Owned + Copy + Equal>(palette: Palette<Cell>, code: Code) -> Bool {
  require code < palette.kinds.size
  claim result == (code == 0 or is_kind_near(palette, code))

  proof planes_spell_the_code(palette, code)
  proof padding_has_code_zero(palette)
  code == 0 or is_anywhere(palette.planes, proof_only(palette.layout), u32(code))
}

proof fn planes_spell_the_code<Cell: Owned + Copy + Equal>(palette: Palette<Cell>, code: Code) {
  require code < palette.kinds.size
  claim every word: Int, bit: Int {
    spell(palette.planes, palette.planes.size, u32(code), palette.layout, word, bit)
      == (palette.code_at(word, bit) == code)
  } by {
    cases palette.planes.size
  }
}
