// What painting has done to a mask so far.

part of mask

spec fn has_end(ends: [u32], word: Int) -> Bool {
  opaque
  word >= 0 and is_set(ends, word / word_bits, word % word_bits)
}

// Where a box's items have the row of a word.
spec fn index_in(box: Region, layout: Layout, word: Int) -> Int {
  row_index(box, layout.place(word).y, layout.place(word).z)
}

// Whether a word is in a column, and in one of the box's rows before (y, z).
spec fn is_done(layout: Layout, word: Int, column: Int, box: Region, y: Int, z: Int) -> Bool {
  place = layout.place(word)
  place.column == column
    and box.low.y <= place.y <= box.high.y
    and box.low.z <= place.z
    and (place.z < z or (place.z == z and place.y < y))
}

spec fn is_in(layout: Layout, word: Int, column: Int, box: Region) -> Bool {
  is_done(layout, word, column, box, box.low.y, box.high.z + 1)
}

proof fn rows_are_side_by_side(
  layout: Layout,
  box: Region,
  column: Int,
  y: Int,
  z: Int,
  count: Int,
) {
  spec first = layout.word_at(0, y, z) + column
  spec width = box.high.x - box.low.x + 1

  require 0 <= column < layout.y_step and (count == 1 or layout.y_step == 1)
  require layout.region.low.y - 1 <= y < y + count <= layout.region.high.y + 2

  claim every word: Int {
    (first <= word < first + count)
      == (layout.place(word).column == column
        and layout.place(word).z == z
        and y <= layout.place(word).y < y + count)
  } by {
    each_place_has_a_word(layout, column, y + word - first, z)
  }

  claim every word in first..first + count {
    index_in(box, layout, word)
      == ((z - box.low.z) * (box.high.y - box.low.y + 1) + (y - box.low.y)) * width
        + (word - first) * width
  } by {
    each_place_has_a_word(layout, column, y + word - first, z)
  }
}
