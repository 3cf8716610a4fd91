// Sets a mask's bits from cells.

part of mask

// Sets the bit of a cell in the region or its border, wherever the mask has it.
pub fn Mask.set(edit self, layout: Layout, cell: Point, is_on: Bool) {
  claim @words.size == old @words.size
  claim if layout.region.touches(cell) and (old self).has_clear_padding(layout) {
    @has_clear_padding(layout)
  }

  claim every word: Int, bit: Int {
    if layout.region.touches(cell) and layout.touches(word, bit) {
      @has(layout, word, bit)
        == if layout.cell(word, bit) == cell { is_on } else { (old self).has(layout, word, bit) }
    }
  }

  (x, value) = (cell.x - layout.region.low.x, u32(Int(is_on)))
  (column, bit) = (x.floor_div(word_bits), x.floor_mod(word_bits))
  proof each_place_has_a_word(layout, 0, cell.y, cell.z)
  word = margin(layout) + layout.row_start(cell.y, cell.z) + column
  if 0 <= column < layout.y_step { set_bits(edit @words[word], bit, 1, value) }
  if bit == 0 and column > 0 { set_ends(edit @after, word - 1, 1, value) }
  if bit == word_bits - 1 and column + 1 < layout.y_step {
    set_ends(edit @before, word + 1, 1, value)
  }
}

// Sets the bits of a box's cells to whether their items pass a test. `items` has one for each cell,
// in the order of `box.points()`.
pub simd fn Mask.paint<Item>(
  edit self,
  layout: Layout,
  box: Region,
  items: [Item],
  passes: fn(Item) -> Bool,
) {
  require can_be_painted(box, layout)
  claim @words.size == old @words.size
  claim if (old self).has_clear_padding(layout) { @has_clear_padding(layout) }
  claim every word: Int, bit: Int {
    if layout.touches(word, bit) {
      cell = layout.cell(word, bit)
      @has(layout, word, bit)
        == if box.has(cell) {
          passes_at(items, exact_index(box, cell), passes)
        } else {
          (old self).has(layout, word, bit)
        }
    }
  }

  proof cells_follow_their_rows(box)
  (low, high) = (box.low.x - layout.region.low.x, box.high.x - layout.region.low.x)
  for column in max(low - 1, 0) / word_bits..min((high + 1) / word_bits + 1, layout.y_step) {
    invariant every word: Int, bit: Int {
      if layout.touches(word, bit) {
        @has(layout, word, bit)
          == if layout.place(word).column < column and box.has(layout.cell(word, bit)) {
            passes_at(
              items,
              index_in(box, layout, word) + layout.x_at(word, bit) - box.low.x,
              passes,
            )
          } else {
            (old self).has(layout, word, bit)
          }
      }
    }

    @paint_column(layout, box, column, items, passes)
  }
}

// Whether a box has some cells, and only those of the layout's region and its border.
pub fn can_be_painted(box: Region, layout: Layout) -> Bool {
  around = layout.region.with_border()
  not box.is_empty() and around.has(box.low) and around.has(box.high)
}

pub spec fn passes_at<Item>(items: [Item], at: Int, passes: fn(Item) -> Bool) -> Bool {
  0 <= at < items.size and passes(items[at])
}

inline fn Mask.paint_column<Item>(
  edit self,
  layout: Layout,
  box: Region,
  column: Int,
  items: [Item],
  passes: fn(Item) -> Bool,
) {
  require can_be_painted(box, layout), 0 <= column < layout.y_step
  claim @words.size == old @words.size
  claim if (old self).has_clear_padding(layout) { @has_clear_padding(layout) }
  claim every word: Int, bit: Int {
    if layout.touches(word, bit) {
      x = layout.x_at(word, bit)
      @has(layout, word, bit)
        == if is_in(layout, word, column, box) and box.low.x <= x <= box.high.x {
          passes_at(items, index_in(box, layout, word) + x - box.low.x, passes)
        } else {
          (old self).has(layout, word, bit)
        }
    }
  }

  first = box.low.x - layout.region.low.x - column * word_bits
  last = first + (box.high.x - box.low.x)
  if first < 0 <= last + 1 {
    paint_ends(edit @before, layout, box, column, -1 - first, items, passes)
  }

  if first <= word_bits <= last {
    paint_ends(edit @after, layout, box, column, word_bits - first, items, passes)
  }

  // Whole words get their own copy of the loop.
  from = max(first, 0)
  count = min(last + 1, word_bits) - from
  if count == word_bits {
    paint_words(edit @words, layout, box, column, 0, word_bits, -first, items, passes)
  } else if count > 0 {
    paint_words(edit @words, layout, box, column, from, count, from - first, items, passes)
  }
}

// Sets one bit of `ends` for each of a box's rows, by the item that's `offset` along that row.
inline fn paint_ends<Item>(
  edit ends: [u32],
  layout: Layout,
  box: Region,
  column: Int,
  offset: Size,
  items: [Item],
  passes: fn(Item) -> Bool,
) {
  require can_be_painted(box, layout), 0 <= column < layout.y_step
  claim every word: Int {
    has_end(ends, margin(layout) + word)
      == if is_in(layout, word, column, box) {
        passes_at(items, index_in(box, layout, word) + offset, passes)
      } else {
        has_end(old ends, margin(layout) + word)
      }
  }

  (width, height) = (box.high.x - box.low.x + 1, box.high.y - box.low.y + 1)

  // If a row is just one word, then the rows of a layer have their bits side by side.
  group = if layout.y_step == 1 { word_bits } else { 1 }
  for z in box.low.z..box.high.z + 1 {
    var y = 0
    while y < height {
      invariant every word: Int {
        has_end(ends, margin(layout) + word)
          == if is_done(layout, word, column, box, box.low.y + y, z) {
            passes_at(items, index_in(box, layout, word) + offset, passes)
          } else {
            has_end(old ends, margin(layout) + word)
          }
      }

      count = min(height - y, group)
      start = ((z - box.low.z) * height + y) * width + offset
      bits = bits_apart(items, start, count, width, passes)
      first = layout.row_start(box.low.y + y, z) + column
      proof rows_are_side_by_side(layout, box, column, box.low.y + y, z, count)

      set_ends(edit ends, margin(layout) + first, count, bits)
      y += count
    }
  }
}

// Sets the bits that `ends` has for `count` words in a row.
inline fn set_ends(edit ends: [u32], word: Size, count: Int, bits: u32) {
  claim if count > 0 and every k in count..word_bits { not has_bit32(bits, k) } {
    every other: Int {
      has_end(ends, other)
        == if word <= other < word + count {
          has_bit32(bits, other - word)
        } else {
          has_end(old ends, other)
        }
    }
  }

  room = word_bits - word % word_bits
  set_bits(edit ends[word / word_bits], word % word_bits, count, bits)
  if count > room {
    set_bits(edit ends[word / word_bits + 1], 0, count - room, bits >> room)
  }
}

// Sets `count` bits of a column's word in each of a box's rows, by the items from `offset` on.
inline fn paint_words<Item>(
  edit words: [u32],
  layout: Layout,
  box: Region,
  column: Int,
  from: Bit,
  count: Size,
  offset: Size,
  items: [Item],
  passes: fn(Item) -> Bool,
) {
  require can_be_painted(box, layout), 0 <= column < layout.y_step
  claim every word: Int, bit: Bit {
    is_set(words, margin(layout) + word, bit)
      == if is_in(layout, word, column, box) and from <= bit < from + count {
        passes_at(items, index_in(box, layout, word) + offset + bit - from, passes)
      } else {
        is_set(old words, margin(layout) + word, bit)
      }
  }

  width: Size = box.high.x - box.low.x + 1
  var at: Size = offset
  for z in box.low.z..box.high.z + 1 {
    invariant at == row_index(box, box.low.y, z) + offset

    var word: Size = margin(layout) + layout.row_start(box.low.y, z) + column
    for y in box.low.y..box.high.y + 1 {
      invariant at == row_index(box, y, z) + offset
      invariant word == margin(layout) + layout.word_at(0, y, z) + column
      invariant every other: Int, bit: Bit {
        is_set(words, margin(layout) + other, bit)
          == if is_done(layout, other, column, box, y, z) and from <= bit < from + count {
            passes_at(items, index_in(box, layout, other) + offset + bit - from, passes)
          } else {
            is_set(old words, margin(layout) + other, bit)
          }
      }

      proof each_place_has_a_word(layout, column, y, z)
      set_bits(edit words[word], from, count, bits_of(items[at..at + count], passes))
      word += layout.y_step
      at += width
    }
  }
}

// Tests `count` items that are `gap` apart.
inline fn bits_apart<Item>(
  items: [Item],
  start: Int,
  count: Int,
  gap: Size,
  passes: fn(Item) -> Bool,
) -> u32 {
  require count > 0
  claim every bit: Bit {
    has_bit32(result, bit) == (bit < count and passes_at(items, start + bit * gap, passes))
  }

  rows = items[start..=start + (count - 1) * gap]
  if gap == 1 { bits_of(rows, passes) } else { word_of(count, k => passes(rows[k * gap])) }
}

inline fn bits_of<Item>(items: [Item], passes: fn(Item) -> Bool) -> u32 {
  claim every bit: Bit { has_bit32(result, bit) == passes_at(items, bit, passes) }

  word_of(items.size, k => passes(items[k]))
}

// Replaces `count` bits, or as many of them as the word has room for.
inline fn set_bits(edit word: u32, from: Bit, count: Int, bits: u32) {
  claim every bit: Bit {
    has_bit32(word, bit)
      == (has_bit32(bits, bit - from)
        or (has_bit32(old word, bit) and not (from <= bit < from + count)))
  }

  word = (word & ~(low_bits(count) <<% from)) | (bits <<% from)
}
