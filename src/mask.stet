// A bit for each cell of a region and of its border.

import masks
import ./layout { Bit, Layout, word_bits }
import ./space { Point, Region, Side }

// `words` has the layout's words, with a margin at each end for the border. The cells just before
// and after each word along x have their bits in `before` and `after`, one for each word.
pub data Mask { words: List<u32>, before: List<u32>, after: List<u32> }

// Where a mask has the layout's word 0.
pub inline fn margin(layout: Layout) -> Int { layout.z_step + layout.y_step }

pub fn Mask.new(layout: Layout, is_full: Bool = false) -> Mask {
  count = (layout.word_count + 2 * margin(layout)).ceil_div(word_bits)
  word = if is_full { u32.max_value() } else { 0 }
  Mask {
    words: List.filled(count * word_bits, word),
    before: List.filled(count, word),
    after: List.filled(count, word),
  }
}

pub inline fn Mask.combine(edit self, other: Mask, mix: fn(u32, u32) -> u32) {
  combine_words(edit @words, other.words, mix)
  combine_words(edit @before, other.before, mix)
  combine_words(edit @after, other.after, mix)
}

inline fn combine_words(edit words: [u32], others: [u32], mix: fn(u32, u32) -> u32) {
  require words.size == others.size

  for at in 0..words.size { words[at] = mix(words[at], others[at]) }
}

// A mask that's ready to be read at each cell's neighbors. It has three copies of the mask's words,
// whose bits are those at x - 1, at x and at x + 1. The middle one has the layout's word 0 at
// `origin`.
pub type Views {
  layout: Layout,
  x_step: Size,
  pub readonly origin: Size,
  pub readonly words: List<u32>,
}

pub simd fn Views.new(layout: Layout, mask: Mask) -> Views {
  size = mask.words.size
  var words = List.filled(3 * size, u32(0))
  for at, before in mask.before {
    (own, after) = (mask.words.chunk(at, word_bits), mask.after[at])
    edit low = words[at * word_bits..][..word_bits]
    for k in 0..word_bits { low[k] = (own[k] <<% 1) | ((before >> k) & 1) }
    edit middle = words[size + at * word_bits..][..word_bits]
    for k in 0..word_bits { middle[k] = own[k] }
    edit high = words[2 * size + at * word_bits..][..word_bits]
    for k in 0..word_bits { high[k] = (own[k] >> 1) | ((after >> k) <<% 31) }
  }

  Views { layout, x_step: size, origin: size + margin(layout), words }
}

// How far it is from a word to the one that has its cells' neighbors at the same bits.
pub inline fn Views.step(self, side: Side) -> Int { side.dx * @x_step + @layout.step(side) }

// The layout's words.
pub fn Views.own(self) -> [u32] { @words[@origin..][..@layout.word_count] }

// The layout's words, in which each cell has the bit of its neighbor on a side.
pub fn Views.toward(self, side: Side) -> [u32] {
  @words[@origin + @step(side)..][..@layout.word_count]
}

// Each of the mask's words as 34 bits, from the cell before it to the cell after it.
pub simd fn Views.wide_words(self) -> List<u64> {
  (low, high) = (@words[..@x_step], @words[2 * @x_step..][..@x_step])
  List.filled_by(@x_step, at => u64(low[at]) | (u64(high[at]) << 2))
}

// Sets the bit of a cell in the region or its border, wherever the mask has it.
pub fn Mask.set(edit self, layout: Layout, cell: Point, is_set: Bool) {
  (x, value) = (cell.x - layout.region.low.x, u32(Int(is_set)))
  (column, bit) = (x.floor_div(word_bits), x.floor_mod(word_bits))
  word = margin(layout) + layout.row_start(cell.y, cell.z) + column
  if 0 <= column < layout.y_step { set_bits(edit @words[word], bit, 1, value) }
  if bit == 0 and column > 0 { set_ends(edit @after, word - 1, 1, value) }
  if bit == word_bits - 1 and column + 1 < layout.y_step {
    set_ends(edit @before, word + 1, 1, value)
  }
}

// Sets the bits of a box's cells to whether their items pass a test. `items` has one for each cell,
// in the order of `box.points()`.
pub simd fn Mask.paint<Item>(
  edit self,
  layout: Layout,
  box: Region,
  items: [Item],
  passes: fn(Item) -> Bool,
) {
  (low, high) = (box.low.x - layout.region.low.x, box.high.x - layout.region.low.x)
  for column in max(low - 1, 0) / word_bits..min((high + 1) / word_bits + 1, layout.y_step) {
    (first, last) = (low - column * word_bits, high - column * word_bits)
    if first < 0 {
      paint_ends(edit @before, layout, box, column, items[-1 - first..], passes)
    }

    if last >= word_bits {
      paint_ends(edit @after, layout, box, column, items[word_bits - first..], passes)
    }

    from = max(first, 0)
    count = min(last + 1, word_bits) - from
    if count == word_bits {
      each_row(layout, box, column, -first, (word, at) => {
        @words[word] = bits_of(items[at..at + word_bits], passes)
      })
    } else if count > 0 {
      each_row(layout, box, column, from - first, (word, at) => {
        set_bits(edit @words[word], from, count, bits_of(items[at..at + count], passes))
      })
    }
  }
}

// Sets one bit of `ends` for each of a box's rows, by the first item of that row.
inline fn paint_ends<Item>(
  edit ends: [u32],
  layout: Layout,
  box: Region,
  column: Int,
  items: [Item],
  passes: fn(Item) -> Bool,
) {
  (width, height) = (box.high.x - box.low.x + 1, box.high.y - box.low.y + 1)

  // If a row is just one word, then the rows of a layer have their bits side by side.
  group = if layout.y_step == 1 { word_bits } else { 1 }
  for z in box.low.z..=box.high.z {
    for y in 0..height by group {
      count = min(height - y, group)
      rows = items[((z - box.low.z) * height + y) * width..]
      bits = if width == 1 {
        bits_of(rows[..count], passes)
      } else {
        word_of(count, k => passes(rows[k * width]))
      }

      set_ends(edit ends, margin(layout) + layout.row_start(box.low.y + y, z) + column, count, bits)
    }
  }
}

// Sets the bits that `ends` has for `count` words in a row.
inline fn set_ends(edit ends: [u32], word: Size, count: Int, bits: u32) {
  room = word_bits - word % word_bits
  set_bits(edit ends[word / word_bits], word % word_bits, count, bits)
  if count > room {
    set_bits(edit ends[word / word_bits + 1], 0, count - room, bits >> room)
  }
}

// Visits each of a box's rows, with the index in a mask of its word in this column, and the
// position in the box of the cell that's `offset` along it.
inline fn each_row(layout: Layout, box: Region, column: Int, offset: Int, visit: fn(Size, Size)) {
  width: Size = box.high.x - box.low.x + 1
  var at: Size = offset
  for z in box.low.z..=box.high.z {
    var word: Size = margin(layout) + layout.row_start(box.low.y, z) + column
    for _ in box.low.y..=box.high.y {
      visit(word, at)
      word += layout.y_step
      at += width
    }
  }
}

inline fn bits_of<Item>(items: [Item], passes: fn(Item) -> Bool) -> u32 {
  word_of(items.size, k => passes(items[k]))
}

// Replaces `count` bits, or as many of them as the word has room for.
inline fn set_bits(edit word: u32, from: Bit, count: Int, bits: u32) {
  word = (word & ~(low_bits(count) <<% from)) | (bits <<% from)
}

pub inline fn low_bits(count: Int) -> u32 {
  require 0 <= count <= word_bits

  u32((1 << count) - 1)
}

// Makes a word of `count` bits. The usual widths of a chunk can become vector instructions.
pub inline fn word_of(count: Int, is_set: fn(Bit) -> Bool) -> u32 {
  require 0 <= count <= word_bits

  if count == word_bits { return masks.bitmask_x32(bit => is_set(bit)) }
  if count == 16 { return masks.bitmask_x16(bit => is_set(bit)) }
  var word: u32 = 0
  for bit in 0..count { word |= u32(Int(is_set(bit))) <<% bit }
  word
}
