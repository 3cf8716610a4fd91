// What a layout's words and bits stand for. Other proofs use these facts, and so never have to
// multiply or divide by a step.

part of layout

// Whether a bit of a list is set. None is beyond the list's ends.
pub spec fn is_set(words: [u32], word: Int, bit: Int) -> Bool {
  0 <= word < words.size and has_bit32(words[word], bit)
}

spec fn has_room_for_its_rows(region: Region, y_step: Int, z_step: Int, word_count: Int) -> Bool {
  opaque
  z_step == (region.high.y - region.low.y + 3) * y_step
    and word_count >= (region.high.z - region.low.z + 1) * z_step - 2 * y_step
}

// The row that a word is in, and how many of that row's words come before it.
pub spec data Place { column: Int, y: Int, z: Int }

pub spec fn Layout.word_at(self, column: Int, y: Int, z: Int) -> Int {
  opaque
  (z - @region.low.z) * @z_step + (y - @region.low.y) * @y_step + column
}

pub spec fn Layout.place(self, word: Int) -> Place {
  opaque

  claim 0 <= result.column < @y_step and @region.low.y - 1 <= result.y <= @region.high.y + 1
  claim word == @word_at(result.column, result.y, result.z)

  rest = (word + @y_step).floor_mod(@z_step)
  Place {
    column: rest % @y_step,
    y: @region.low.y - 1 + rest / @y_step,
    z: @region.low.z + (word + @y_step).floor_div(@z_step),
  }
}

// The word that's up to one step away along y and z.
pub spec fn Layout.word_toward(self, word: Int, dy: Int, dz: Int) -> Int {
  word
    + (if dy < 0 { -@y_step } else if dy > 0 { @y_step } else { 0 })
    + (if dz < 0 { -@z_step } else if dz > 0 { @z_step } else { 0 })
}

// A word's bit -1 is the cell just before it, and its bit 32 is the cell just after.
pub spec fn Layout.x_at(self, word: Int, bit: Int) -> Int {
  @region.low.x + word_bits * @place(word).column + bit
}

// Whether a bit stands for one of the region's own cells.
pub spec fn Layout.has(self, word: Int, bit: Int) -> Bool {
  0 <= bit < word_bits
    and @x_at(word, bit) <= @region.high.x
    and @region.low.y <= @place(word).y <= @region.high.y
    and @region.low.z <= @place(word).z <= @region.high.z
}

// Whether a bit stands for a cell of the region or of its border.
pub spec fn Layout.touches(self, word: Int, bit: Int) -> Bool {
  -1 <= bit <= word_bits
    and @x_at(word, bit) <= @region.high.x + 1
    and @region.low.z - 1 <= @place(word).z <= @region.high.z + 1
}

// The cell that such a bit stands for.
pub spec fn Layout.cell(self, word: Int, bit: Int) -> Point {
  opaque

  claim if @touches(word, bit) {
    result.x == @x_at(word, bit) and result.y == @place(word).y and result.z == @place(word).z
  }

  if not @touches(word, bit) { return @region.low }
  Point { x: @x_at(word, bit), y: @place(word).y, z: @place(word).z }
}

proof fn words_are_in_order(layout: Layout, a: Place, b: Place) {
  require 0 <= a.column < layout.y_step
    and layout.region.low.y - 1 <= a.y <= layout.region.high.y + 1
  require 0 <= b.column < layout.y_step
    and layout.region.low.y - 1 <= b.y <= layout.region.high.y + 1
  claim if a.z < b.z or (a.z == b.z and (a.y < b.y or (a.y == b.y and a.column < b.column))) {
    layout.word_at(a.column, a.y, a.z) < layout.word_at(b.column, b.y, b.z)
  }
}

pub proof fn each_place_has_a_word(layout: Layout, column: Int, y: Int, z: Int) {
  spec place = layout.place(layout.word_at(column, y, z))

  claim layout.word_at(column, y, z) == layout.word_at(0, y, z) + column
  claim layout.word_at(0, y + 1, z) == layout.word_at(0, y, z) + layout.y_step
  claim if 0 <= column < layout.y_step
      and layout.region.low.y - 1 <= y <= layout.region.high.y + 1 {
    place.column == column and place.y == y and place.z == z
  }

  if 0 <= column < layout.y_step and layout.region.low.y - 1 <= y <= layout.region.high.y + 1 {
    words_are_in_order(layout, place, Place { column, y, z })
  }
}

// How the places of any two words compare.
pub proof fn places_are_in_order(layout: Layout, first: Int, second: Int) {
  about layout.place(first), layout.place(second)

  spec a = layout.place(first)
  spec b = layout.place(second)

  claim (first < second)
    == (a.z < b.z or (a.z == b.z and (a.y < b.y or (a.y == b.y and a.column < b.column))))
  claim (a.y == b.y and a.z == b.z) == (0 <= a.column + second - first < layout.y_step)
  claim if a.y == b.y and a.z == b.z { b.column == a.column + second - first }
  claim (b.column == a.column and b.y == a.y + 1 and b.z == a.z)
    == (second == first + layout.y_step and a.y <= layout.region.high.y)
  claim (b.column == a.column and b.y == a.y and b.z == a.z + 1)
    == (second == first + layout.z_step)
}

pub proof fn step_back(layout: Layout, word: Int) {
  spec place = layout.place(word)

  claim layout.place(word - layout.z_step) == Place { ..place, z: place.z - 1 }
  claim if place.y >= layout.region.low.y {
    layout.place(word - layout.y_step) == Place { ..place, y: place.y - 1 }
  }

  claim if place.column > 0 {
    layout.place(word - 1) == Place { ..place, column: place.column - 1 }
  }
}

pub proof fn rows_end_regularly(layout: Layout, word: Int) {
  claim layout.place(-1).column == layout.y_step - 1
  claim layout.place(word + layout.y_step).column == layout.place(word).column

  Region { low, high } = layout.region
  place = layout.place(word)
  each_place_has_a_word(layout, place.column, low.y - 1, place.z + 1)
}

// The region's rows are among the layout's words, and its border's are within a margin of those.
pub proof fn rows_are_in_range(layout: Layout, word: Int) {
  about layout.place(word)

  spec place = layout.place(word)
  spec margin = layout.z_step + layout.y_step

  claim (word >= 0)
    == (place.z > layout.region.low.z
      or (place.z == layout.region.low.z and place.y >= layout.region.low.y))
  claim if place.y <= layout.region.high.y and place.z <= layout.region.high.z {
    word < layout.word_count
  }

  claim if layout.region.low.z - 1 <= place.z <= layout.region.high.z + 1 {
    -margin <= word < layout.word_count + margin
  }
}

proof fn place_by_division(layout: Layout, word: Size) {
  spec rest = word % layout.z_step

  claim if layout.place(word).y >= layout.region.low.y {
    layout.place(word).column == rest % layout.y_step
      and layout.place(word).y == layout.region.low.y + rest / layout.y_step
      and layout.place(word).z == layout.region.low.z + word / layout.z_step
  }

  Region { low, high } = layout.region
  place = layout.place(word)
  if place.y < low.y { return }
}

// What `interior` has for a word in one of the region's layers.
spec fn Layout.inner_word(self, word: Int, last_word: u32) -> u32 {
  if not (@region.low.y <= @place(word).y <= @region.high.y) { return 0 }
  if @place(word).column == @y_step - 1 { last_word } else { u32.max_value() }
}

proof fn layer_is_between(layout: Layout, z: Int) {
  spec first = layout.place(z * layout.z_step)
  spec end = layout.place((z + 1) * layout.z_step - 2 * layout.y_step)

  claim (first.column, first.y, first.z) == (0, layout.region.low.y, layout.region.low.z + z)
  claim (end.column, end.y, end.z) == (0, layout.region.high.y + 1, layout.region.low.z + z)
}
