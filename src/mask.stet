// A bit for each cell of a region and of its border.

import masks
import ./layout { Bit, Layout, word_bits }
import ./space { Point, Region, Side }

// `words` has the layout's words, with a margin at each end for the border. The cells just before
// and after each word along x have their bits in `before` and `after`, one for each word.
pub data Mask { words: List<u32>, before: List<u32>, after: List<u32> }

// Where a mask has the layout's word 0.
pub fn margin(layout: Layout) -> Size { layout.z_step + layout.y_step }

pub fn Mask.new(layout: Layout) -> Mask {
  count = (layout.word_count + 2 * margin(layout)).ceil_div(word_bits)
  Mask {
    words: List.filled(count * word_bits, 0),
    before: List.filled(count, 0),
    after: List.filled(count, 0),
  }
}

// A mask that's ready to be read at each cell's neighbors. It has a list for x - 1, x and x + 1.
pub type Views { layout: Layout, by_x: [List<u32>; 3] }

pub simd fn Views.new(layout: Layout, take mask: Mask) -> Views {
  before = shifted(mask.words, mask.before, (word, end) => (word <<% 1) | end)
  after = shifted(mask.words, mask.after, (word, end) => (word >> 1) | (end <<% 31))
  Views { layout, by_x: [before, take mask.words, after] }
}

// The layout's words, in which each cell has the bit of its neighbor at this offset.
pub fn Views.at(self, dx: Int, dy: Int, dz: Int) -> [u32] {
  start = margin(@layout) + dz * @layout.z_step + dy * @layout.y_step
  @by_x[dx + 1][start..start + @layout.word_count]
}

pub fn Views.own(self) -> [u32] { @at(0, 0, 0) }

pub fn Views.toward(self, side: Side) -> [u32] { @at(side.dx, side.dy, side.dz) }

inline fn shifted(words: [u32], ends: [u32], shift: fn(u32, u32) -> u32) -> List<u32> {
  var moved = copy words
  for at, bits in ends {
    edit part = moved.chunk(at, word_bits)
    for k in 0..word_bits { part[k] = shift(part[k], (bits >> k) & 1) }
  }

  moved
}

// Sets the bits of a box of cells. `bits_from(cell, count)` gives those of up to 32 cells in a row.
pub inline fn Mask.paint(edit self, layout: Layout, box: Region, bits_from: fn(Point, Int) -> u32) {
  for column in 0..layout.y_step {
    start = layout.region.low.x + column * word_bits
    (first, last) = (box.low.x - start, box.high.x - start)
    if first <= -1 <= last {
      each_row(layout, box, column, (at, y, z) => {
        set_bits(
          edit @before[at / word_bits],
          at % word_bits,
          1,
          bits_from(Point(start - 1, y, z), 1),
        )
      })
    }

    if first < word_bits and last >= 0 {
      from = max(first, 0)
      count = min(last + 1, word_bits) - from
      each_row(layout, box, column, (at, y, z) => {
        set_bits(edit @words[at], from, count, bits_from(Point(start + from, y, z), count))
      })
    }

    if first <= word_bits <= last {
      each_row(layout, box, column, (at, y, z) => {
        set_bits(
          edit @after[at / word_bits],
          at % word_bits,
          1,
          bits_from(Point(start + word_bits, y, z), 1),
        )
      })
    }
  }
}

// Visits one word of each of a box's rows, with its index in a mask, its y and its z.
inline fn each_row(layout: Layout, box: Region, column: Int, visit: fn(Size, Int, Int)) {
  for z in box.low.z..=box.high.z {
    var at: Size = margin(layout) + layout.row_start(box.low.y, z) + column
    for y in box.low.y..=box.high.y {
      visit(at, y, z)
      at += layout.y_step
    }
  }
}

inline fn set_bits(edit word: u32, from: Bit, count: Int, bits: u32) {
  word = (word & ~(low_bits(count) <<% from)) | (bits <<% from)
}

pub inline fn low_bits(count: Int) -> u32 {
  require 0 <= count <= word_bits

  u32((1 << count) - 1)
}

// Makes a word of `count` bits. A whole word is written so that it can become vector instructions.
pub inline fn word_of(count: Int, is_set: fn(Bit) -> Bool) -> u32 {
  require 0 <= count <= word_bits

  if count == word_bits { return masks.bitmask_x32(bit => is_set(bit)) }
  var word: u32 = 0
  for bit in 0..count { word |= u32(Int(is_set(bit))) <<% bit }
  word
}
