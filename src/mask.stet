// A bit for each cell of a region and of its border.

import masks
import ./layout { Bit, Layout, each_place_has_a_word, is_set, word_bits }
import ./space { Point, Region, Side }
import ./volume { cells_follow_their_rows, exact_index, row_index, rows_follow_each_other }

// `words` has the layout's words, with a margin at each end for the border. The cells just before
// and after each word along x have their bits in `before` and `after`, one for each word.
pub type Mask { pub readonly words: List<u32>, before: List<u32>, after: List<u32> }
  where words.size == word_bits * before.size, after.size == before.size

// Whether it's long enough for a layout.
pub fn Mask.fits(self, layout: Layout) -> Bool {
  @words.size >= layout.word_count + 2 * margin(layout)
}

// Reads a bit from -1 to 32 of one of the layout's words.
pub spec fn Mask.has(self, layout: Layout, word: Int, bit: Int) -> Bool {
  opaque
  at = margin(layout) + word
  if bit == -1 {
    has_end(@before, at)
  } else if bit == word_bits {
    has_end(@after, at)
  } else {
    is_set(@words, at, bit)
  }
}

spec fn has_end(ends: [u32], word: Int) -> Bool {
  opaque
  word >= 0 and is_set(ends, word / word_bits, word % word_bits)
}

// Where a mask has the layout's word 0.
pub inline fn margin(layout: Layout) -> Int { layout.z_step + layout.y_step }

pub fn Mask.new(layout: Layout, is_full: Bool = false) -> Mask {
  claim result.fits(layout)
  claim every word: Int, bit: Int {
    if layout.touches(word, bit) { result.has(layout, word, bit) == is_full }
  }

  count = (layout.word_count + 2 * margin(layout)).ceil_div(word_bits)
  word = if is_full { u32.max_value() } else { 0 }
  Mask {
    words: List.filled(count * word_bits, word),
    before: List.filled(count, word),
    after: List.filled(count, word),
  }
}

pub inline fn Mask.combine(edit self, other: Mask, mix: fn(u32, u32) -> u32) {
  claim @words.size == old @words.size
  claim every layout: Layout, word: Int, bit: Int {
    if is_bitwise(mix) and @fits(layout) and layout.touches(word, bit) {
      @has(layout, word, bit)
        == mixed((old self).has(layout, word, bit), other.has(layout, word, bit), mix)
    }
  }

  combine_words(edit @words, other.words, mix)
  combine_words(edit @before, other.before, mix)
  combine_words(edit @after, other.after, mix)
}

inline fn combine_words(edit words: [u32], others: [u32], mix: fn(u32, u32) -> u32) {
  require words.size == others.size
  claim every at in 0..words.size { words[at] == mix((old words)[at], others[at]) }

  for at in 0..words.size { words[at] = mix(words[at], others[at]) }
}

// What `mix` makes of one bit from each word.
pub spec fn mixed(own: Bool, other: Bool, mix: fn(u32, u32) -> u32) -> Bool {
  has_bit32(mix(if own { 1 } else { 0 }, if other { 1 } else { 0 }), 0)
}

pub spec fn is_bitwise(mix: fn(u32, u32) -> u32) -> Bool {
  every own: u32, other: u32, bit: Bit {
    has_bit32(mix(own, other), bit) == mixed(has_bit32(own, bit), has_bit32(other, bit), mix)
  }
}

// A mask that's ready to be read at each cell's neighbors. It has three copies of the mask's words,
// whose bits are those at x - 1, at x and at x + 1. The middle one has the layout's word 0 at
// `origin`.
pub type Views {
  pub readonly layout: Layout,
  pub readonly x_step: Size,
  pub readonly origin: Size,
  pub readonly words: List<u32>,
  pub readonly mask: ProofOnly<Mask>,
}
  where x_step >= layout.word_count + 2 * margin(layout),
    words.size == 3 * x_step,
    origin == x_step + margin(layout)
  claim are_views(@words, @x_step, @layout, @mask, @x_step)

// Whether the three copies have the first `count` of a mask's words.
pub spec fn are_views(words: [u32], x_step: Int, layout: Layout, mask: Mask, count: Int) -> Bool {
  every word in -margin(layout)..count - margin(layout) {
    every bit: Bit {
      at = x_step + margin(layout) + word
      is_set(words, at - x_step, bit) == mask.has(layout, word, bit - 1)
        and is_set(words, at, bit) == mask.has(layout, word, bit)
        and is_set(words, at + x_step, bit) == mask.has(layout, word, bit + 1)
    }
  }
}

pub simd fn Views.new(layout: Layout, mask: Mask) -> Views {
  require mask.fits(layout)
  claim result.layout == layout and identical(result.mask, mask)

  size = mask.words.size
  var words = List.filled(3 * size, u32(0))
  for at, before in mask.before {
    invariant words.size == 3 * size and every word in 0..at * word_bits {
      words[word]
          == (mask.words[word] <<% 1) | ((mask.before[word / word_bits] >> (word % word_bits)) & 1)
        and words[size + word] == mask.words[word]
        and words[2 * size + word]
          == (mask.words[word] >> 1) | ((mask.after[word / word_bits] >> (word % word_bits)) <<% 31)
    }

    (own, after) = (mask.words.chunk(at, word_bits), mask.after[at])
    edit low = words[at * word_bits..][..word_bits]
    for k in 0..word_bits { low[k] = (own[k] <<% 1) | ((before >> k) & 1) }
    edit middle = words[size + at * word_bits..][..word_bits]
    for k in 0..word_bits { middle[k] = own[k] }
    edit high = words[2 * size + at * word_bits..][..word_bits]
    for k in 0..word_bits { high[k] = (own[k] >> 1) | ((after >> k) <<% 31) }
  }

  Views { layout, x_step: size, origin: size + margin(layout), words, mask: proof_only(mask) }
}

// How far it is from a word to the one that has its cells' neighbors at the same bits.
pub inline fn Views.step(self, side: Side) -> Int { side.dx * @x_step + @layout.step(side) }

// The layout's words.
pub fn Views.own(self) -> [u32] {
  claim result.size == @layout.word_count
  claim every word in 0..result.size {
    every bit: Bit { is_set(result, word, bit) == @mask.has(@layout, word, bit) }
  }

  @words[@origin..][..@layout.word_count]
}

// The layout's words, in which each cell has the bit of its neighbor on a side.
pub fn Views.toward(self, side: Side) -> [u32] {
  claim result.size == @layout.word_count
  claim every word in 0..result.size {
    every bit: Bit {
      is_set(result, word, bit) == @mask.has(@layout, word + @layout.step(side), bit + side.dx)
    }
  }

  @words[@origin + @step(side)..][..@layout.word_count]
}

pub spec fn Views.are_wide(self, wide: [u64]) -> Bool {
  wide.size == @x_step and every word in -margin(@layout)..@x_step - margin(@layout) {
    every bit in 0..word_bits + 2 {
      has_bit(wide[margin(@layout) + word], bit) == @mask.has(@layout, word, bit - 1)
    }
  }
}

// Each of the mask's words as 34 bits, from the cell before it to the cell after it.
pub simd fn Views.wide_words(self) -> List<u64> {
  claim @are_wide(result)

  (low, high) = (@words[..@x_step], @words[2 * @x_step..][..@x_step])
  List.filled_by(@x_step, at => u64(low[at]) | (u64(high[at]) << 2))
}

// Sets the bit of a cell in the region or its border, wherever the mask has it.
pub fn Mask.set(edit self, layout: Layout, cell: Point, is_on: Bool) {
  claim @words.size == old @words.size
  claim every word: Int, bit: Int {
    if layout.region.touches(cell) and layout.touches(word, bit) {
      @has(layout, word, bit)
        == if layout.cell(word, bit) == cell { is_on } else { (old self).has(layout, word, bit) }
    }
  }

  (x, value) = (cell.x - layout.region.low.x, u32(Int(is_on)))
  (column, bit) = (x.floor_div(word_bits), x.floor_mod(word_bits))
  proof each_place_has_a_word(layout, 0, cell.y, cell.z)
  word = margin(layout) + layout.row_start(cell.y, cell.z) + column
  if 0 <= column < layout.y_step { set_bits(edit @words[word], bit, 1, value) }
  if bit == 0 and column > 0 { set_ends(edit @after, word - 1, 1, value) }
  if bit == word_bits - 1 and column + 1 < layout.y_step {
    set_ends(edit @before, word + 1, 1, value)
  }
}

// Sets the bits of a box's cells to whether their items pass a test. `items` has one for each cell,
// in the order of `box.points()`.
pub simd fn Mask.paint<Item>(
  edit self,
  layout: Layout,
  box: Region,
  items: [Item],
  passes: fn(Item) -> Bool,
) {
  require is_near(box, layout)
  claim @words.size == old @words.size
  claim every word: Int, bit: Int {
    if layout.touches(word, bit) {
      cell = layout.cell(word, bit)
      @has(layout, word, bit)
        == if box.has(cell) {
          passes_at(items, exact_index(box, cell), passes)
        } else {
          (old self).has(layout, word, bit)
        }
    }
  }

  proof cells_follow_their_rows(box)
  (low, high) = (box.low.x - layout.region.low.x, box.high.x - layout.region.low.x)
  for column in max(low - 1, 0) / word_bits..min((high + 1) / word_bits + 1, layout.y_step) {
    invariant @words.size == old @words.size
    invariant every word: Int, bit: Int {
      if layout.touches(word, bit) {
        @has(layout, word, bit)
          == if layout.place(word).column < column and box.has(layout.cell(word, bit)) {
            passes_at(
              items,
              index_in(box, layout, word) + layout.x_at(word, bit) - box.low.x,
              passes,
            )
          } else {
            (old self).has(layout, word, bit)
          }
      }
    }

    @paint_column(layout, box, column, items, passes)
  }
}

// Whether a box has some cells, and only those of the layout's region and its border.
pub fn is_near(box: Region, layout: Layout) -> Bool {
  around = layout.region.with_border()
  not box.is_empty() and around.has(box.low) and around.has(box.high)
}

pub spec fn passes_at<Item>(items: [Item], at: Int, passes: fn(Item) -> Bool) -> Bool {
  0 <= at < items.size and passes(items[at])
}

// Where a box's items have the row of a word.
spec fn index_in(box: Region, layout: Layout, word: Int) -> Int {
  row_index(box, layout.place(word).y, layout.place(word).z)
}

// Whether a word is in a column, and in one of the box's rows before (y, z).
spec fn is_done(layout: Layout, word: Int, column: Int, box: Region, y: Int, z: Int) -> Bool {
  place = layout.place(word)
  place.column == column
    and box.low.y <= place.y <= box.high.y
    and box.low.z <= place.z
    and (place.z < z or (place.z == z and place.y < y))
}

spec fn is_in(layout: Layout, word: Int, column: Int, box: Region) -> Bool {
  is_done(layout, word, column, box, box.low.y, box.high.z + 1)
}

inline fn Mask.paint_column<Item>(
  edit self,
  layout: Layout,
  box: Region,
  column: Int,
  items: [Item],
  passes: fn(Item) -> Bool,
) {
  require is_near(box, layout), 0 <= column < layout.y_step
  claim @words.size == old @words.size
  claim every word: Int, bit: Int {
    if layout.touches(word, bit) {
      x = layout.x_at(word, bit)
      @has(layout, word, bit)
        == if is_in(layout, word, column, box) and box.low.x <= x <= box.high.x {
          passes_at(items, index_in(box, layout, word) + x - box.low.x, passes)
        } else {
          (old self).has(layout, word, bit)
        }
    }
  }

  first = box.low.x - layout.region.low.x - column * word_bits
  last = first + (box.high.x - box.low.x)
  if first < 0 <= last + 1 {
    paint_ends(edit @before, layout, box, column, -1 - first, items, passes)
  }

  if first <= word_bits <= last {
    paint_ends(edit @after, layout, box, column, word_bits - first, items, passes)
  }

  // Whole words get their own copy of the loop.
  from = max(first, 0)
  count = min(last + 1, word_bits) - from
  if count == word_bits {
    paint_words(edit @words, layout, box, column, 0, word_bits, -first, items, passes)
  } else if count > 0 {
    paint_words(edit @words, layout, box, column, from, count, from - first, items, passes)
  }
}

// Sets one bit of `ends` for each of a box's rows, by the item that's `offset` along that row.
inline fn paint_ends<Item>(
  edit ends: [u32],
  layout: Layout,
  box: Region,
  column: Int,
  offset: Size,
  items: [Item],
  passes: fn(Item) -> Bool,
) {
  require is_near(box, layout), 0 <= column < layout.y_step
  claim every word: Int {
    has_end(ends, margin(layout) + word)
      == if is_in(layout, word, column, box) {
        passes_at(items, index_in(box, layout, word) + offset, passes)
      } else {
        has_end(old ends, margin(layout) + word)
      }
  }

  (width, height) = (box.high.x - box.low.x + 1, box.high.y - box.low.y + 1)

  // If a row is just one word, then the rows of a layer have their bits side by side.
  group = if layout.y_step == 1 { word_bits } else { 1 }
  for z in box.low.z..box.high.z + 1 {
    invariant every word: Int {
      has_end(ends, margin(layout) + word)
        == if is_done(layout, word, column, box, box.low.y, z) {
          passes_at(items, index_in(box, layout, word) + offset, passes)
        } else {
          has_end(old ends, margin(layout) + word)
        }
    }

    var y = 0
    while y < height {
      invariant 0 <= y <= height
      invariant every word: Int {
        has_end(ends, margin(layout) + word)
          == if is_done(layout, word, column, box, box.low.y + y, z) {
            passes_at(items, index_in(box, layout, word) + offset, passes)
          } else {
            has_end(old ends, margin(layout) + word)
          }
      }

      count = min(height - y, group)
      start = ((z - box.low.z) * height + y) * width + offset
      bits = bits_apart(items, start, count, width, passes)
      first = layout.row_start(box.low.y + y, z) + column
      proof rows_are_side_by_side(layout, box, column, box.low.y + y, z, count)
      prove every word in first..first + count {
        has_bit32(bits, word - first)
          == passes_at(items, index_in(box, layout, word) + offset, passes)
      }

      set_ends(edit ends, margin(layout) + first, count, bits)
      y += count
    }
  }
}

proof fn rows_are_side_by_side(
  layout: Layout,
  box: Region,
  column: Int,
  y: Int,
  z: Int,
  count: Int,
) {
  spec first = layout.word_at(0, y, z) + column
  spec width = box.high.x - box.low.x + 1

  require 0 <= column < layout.y_step and (count == 1 or layout.y_step == 1)
  require layout.region.low.y - 1 <= y < y + count <= layout.region.high.y + 2

  claim every word: Int {
    (first <= word < first + count)
      == (layout.place(word).column == column
        and layout.place(word).z == z
        and y <= layout.place(word).y < y + count)
  } by {
    each_place_has_a_word(layout, column, y + word - first, z)
  }

  claim every word in first..first + count {
    index_in(box, layout, word)
      == ((z - box.low.z) * (box.high.y - box.low.y + 1) + (y - box.low.y)) * width
        + (word - first) * width
  } by {
    each_place_has_a_word(layout, column, y + word - first, z)
  }
}

// Sets the bits that `ends` has for `count` words in a row.
inline fn set_ends(edit ends: [u32], word: Size, count: Int, bits: u32) {
  claim if count > 0 and every k in count..word_bits { not has_bit32(bits, k) } {
    every other: Int {
      has_end(ends, other)
        == if word <= other < word + count {
          has_bit32(bits, other - word)
        } else {
          has_end(old ends, other)
        }
    }
  }

  room = word_bits - word % word_bits
  set_bits(edit ends[word / word_bits], word % word_bits, count, bits)
  if count > room {
    set_bits(edit ends[word / word_bits + 1], 0, count - room, bits >> room)
  }
}

// Sets `count` bits of a column's word in each of a box's rows, by the items from `offset` on.
inline fn paint_words<Item>(
  edit words: [u32],
  layout: Layout,
  box: Region,
  column: Int,
  from: Bit,
  count: Size,
  offset: Size,
  items: [Item],
  passes: fn(Item) -> Bool,
) {
  require is_near(box, layout), 0 <= column < layout.y_step
  claim every word: Int, bit: Bit {
    is_set(words, margin(layout) + word, bit)
      == if is_in(layout, word, column, box) and from <= bit < from + count {
        passes_at(items, index_in(box, layout, word) + offset + bit - from, passes)
      } else {
        is_set(old words, margin(layout) + word, bit)
      }
  }

  width: Size = box.high.x - box.low.x + 1
  var at: Size = offset
  proof rows_follow_each_other(box, 0, 0)
  for z in box.low.z..box.high.z + 1 {
    invariant at == row_index(box, box.low.y, z) + offset
    invariant every other: Int, bit: Bit {
      is_set(words, margin(layout) + other, bit)
        == if is_done(layout, other, column, box, box.low.y, z) and from <= bit < from + count {
          passes_at(items, index_in(box, layout, other) + offset + bit - from, passes)
        } else {
          is_set(old words, margin(layout) + other, bit)
        }
    }

    var word: Size = margin(layout) + layout.row_start(box.low.y, z) + column
    for y in box.low.y..box.high.y + 1 {
      invariant at == row_index(box, y, z) + offset
      invariant word == margin(layout) + layout.word_at(0, y, z) + column
      invariant every other: Int, bit: Bit {
        is_set(words, margin(layout) + other, bit)
          == if is_done(layout, other, column, box, y, z) and from <= bit < from + count {
            passes_at(items, index_in(box, layout, other) + offset + bit - from, passes)
          } else {
            is_set(old words, margin(layout) + other, bit)
          }
      }

      proof each_place_has_a_word(layout, column, y, z)
      proof rows_follow_each_other(box, y, z)
      set_bits(edit words[word], from, count, bits_of(items[at..at + count], passes))
      word += layout.y_step
      at += width
    }

    proof rows_follow_each_other(box, 0, z)
  }
}

// Tests `count` items that are `gap` apart.
inline fn bits_apart<Item>(
  items: [Item],
  start: Int,
  count: Int,
  gap: Size,
  passes: fn(Item) -> Bool,
) -> u32 {
  require count > 0
  claim every bit: Bit {
    has_bit32(result, bit) == (bit < count and passes_at(items, start + bit * gap, passes))
  }

  rows = items[start..=start + (count - 1) * gap]
  prove every k in 0..count { 0 <= k * gap < rows.size }
  if gap == 1 { bits_of(rows, passes) } else { word_of(count, k => passes(rows[k * gap])) }
}

inline fn bits_of<Item>(items: [Item], passes: fn(Item) -> Bool) -> u32 {
  claim every bit: Bit { has_bit32(result, bit) == passes_at(items, bit, passes) }

  word_of(items.size, k => passes(items[k]))
}

// Replaces `count` bits, or as many of them as the word has room for.
inline fn set_bits(edit word: u32, from: Bit, count: Int, bits: u32) {
  claim every bit: Bit {
    has_bit32(word, bit)
      == (has_bit32(bits, bit - from)
        or (has_bit32(old word, bit) and not (from <= bit < from + count)))
  }

  word = (word & ~(low_bits(count) <<% from)) | (bits <<% from)
}

pub inline fn low_bits(count: Int) -> u32 {
  require 0 <= count <= word_bits
  claim every bit: Bit { has_bit32(result, bit) == (bit < count) }

  u32((1 << count) - 1)
}

// Makes a word of `count` bits. The usual widths of a chunk can become vector instructions.
pub inline fn word_of(count: Int, is_on: fn(Bit) -> Bool) -> u32 {
  require 0 <= count <= word_bits
  claim every bit: Bit { has_bit32(result, bit) == (bit < count and is_on(bit)) }

  if count == word_bits { return masks.bitmask_x32(bit => is_on(bit)) }
  if count == 16 { return masks.bitmask_x16(bit => is_on(bit)) }
  var word: u32 = 0
  for bit in 0..count {
    invariant every other: Bit { has_bit32(word, other) == (other < bit and is_on(other)) }

    word |= u32(Int(is_on(bit))) <<% bit
  }

  word
}
