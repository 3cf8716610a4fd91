// Where a region's cells are among words of 32 bits, so that one instruction can handle many.

part lemmas/layout

import masks
import ../space { Point, Region, Side }
import ../volume { cell_count }

pub const word_bits = 32

// Vector loops take a block of words at a time, so lists of them are padded.
pub const block_words = 16

pub type Block = [u32; block_words]
pub type Bit = Int where 0 <= it < word_bits

// Each row of cells along x takes `y_step` words, whose lowest bits come first. Word 0 starts at
// the region's low corner. After the rows of each layer there's room for two rows of the border, so
// the same step leads from any word to its neighbor.
pub type Layout {
  pub readonly region: Region,
  pub readonly y_step: Size,
  pub readonly z_step: Size,
  pub readonly word_count: Size,
} where 1 <= y_step, 3 * y_step <= z_step, word_count % block_words == 0
  claim not @region.is_empty() and has_room_for_a_border(@region)
  claim 0 <= @y_step * word_bits - (@region.high.x - @region.low.x + 1) < word_bits
  claim has_room_for_its_rows(@region, @y_step, @z_step, @word_count)

// Whether a region has so few cells that turning them into bits would cost more than it saves.
pub fn is_tiny(region: Region) -> Bool { cell_count(region) < 64 }

pub fn Layout.new(region: Region) -> Layout {
  require not region.is_empty(), has_room_for_a_border(region)
  claim result.region == region

  Region { low, high } = region
  y_step = (high.x - low.x + 1).ceil_div(word_bits)
  z_step = (high.y - low.y + 3) * y_step
  used = (high.z - low.z + 1) * z_step - 2 * y_step
  Layout { region, y_step, z_step, word_count: used.round_up(block_words) }
}

fn has_room_for_a_border(region: Region) -> Bool {
  Region { low, high } = region
  min(low.x, min(low.y, low.z)) > Int.min_value()
    and max(high.x, max(high.y, high.z)) < Int.max_value()
}

// How far it is from a word to the one with its cells' neighbors. Along x, it's the same word.
pub inline fn Layout.step(self, side: Side) -> Int {
  match side {
    :minus_x | :plus_x => 0
    :minus_y => -@y_step
    :plus_y => @y_step
    :minus_z => -@z_step
    :plus_z => @z_step
  }
}

// The first word of a row, which is negative for some rows of the border.
pub fn Layout.row_start(self, y: Int, z: Int) -> Int {
  claim result == @word_at(0, y, z)

  (z - @region.low.z) * @z_step + (y - @region.low.y) * @y_step
}

pub inline fn Layout.cell_at(self, word: Size, bit: Bit) -> Point {
  claim if @has(word, bit) { result == @cell(word, bit) }

  proof place_by_division(self, word)
  (z, rest) = (word / @z_step, word % @z_step)
  (y, column) = if @y_step == 1 { (rest, 0) } else { (rest / @y_step, rest % @y_step) }
  Point(@region.low.x + (column * word_bits + bit), @region.low.y + y, @region.low.z + z)
}

// The bits that stand for the region's own cells, and not for its border or for padding.
pub fn Layout.interior(self) -> List<u32> {
  claim result.size == @word_count
  claim every word: Int, bit: Bit { is_set(result, word, bit) == @has(word, bit) }

  var words = List.filled(@word_count, u32(0))
  last_word = u32.max_value() >> (@y_step * word_bits - (@region.high.x - @region.low.x + 1))
  for z in 0..@region.high.z - @region.low.z + 1 {
    invariant words.size == @word_count and every word in 0..words.size {
      words[word]
        == if @place(word).z < @region.low.z + z { @inner_word(word, last_word) } else { 0 }
    }

    spec start = z * @z_step
    spec size = (z + 1) * @z_step - 2 * @y_step - start
    spec earlier = words
    proof layer_is_between(self, z)
    edit layer = words[z * @z_step..(z + 1) * @z_step - 2 * @y_step]
    layer.fill(last_word)
    if @y_step == 1 { continue }
    var row = 0
    while row < layer.size {
      invariant row >= 0 and @place(start + row).column == 0
      invariant every at in 0..layer.size {
        layer[at] == if at < row { @inner_word(start + at, last_word) } else { last_word }
      }

      layer[row..row + @y_step - 1].fill(u32.max_value())
      row += @y_step
    }

    prove every word in 0..words.size {
      (start <= word < start + size) or words[word] == earlier[word]
    }
  }

  prove every bit: Bit {
    has_bit32(last_word, bit) == (@region.low.x + word_bits * (@y_step - 1) + bit <= @region.high.x)
  }

  words
}

pub inline fn block_at(words: [u32], start: Int) -> Block {
  require 0 <= start <= words.size - block_words
  claim every k in 0..block_words { result[k] == words[start + k] }

  var block = [u32(0); block_words]
  for k in 0..block_words { block[k] = words[start + k] }
  block
}

// Clears the lowest of the bits that are set, and returns it.
pub inline fn take_lowest(edit word: u32) -> Bit {
  require word != 0
  claim word < old word and has_bit32(old word, result)
  claim every bit: Bit {
    has_bit32(word, bit) == (has_bit32(old word, bit) and bit != result)
  }

  claim every bit in 0..result { not has_bit32(old word, bit) }

  lowest = word.trailing_zeros()
  word &= word - 1
  lowest
}

// Has a bit for each of a block's words that isn't zero.
pub inline fn occupied_words(block: Block) -> u32 {
  claim every k: Bit { has_bit32(result, k) == (k < block_words and block[k] != 0) }

  masks.bitmask_x16(k => block[k] != 0)
}
