// Finds the words that have any faces, so that the later steps can skip the rest.

import masks
import ./layout { Bit, Layout, block_at, block_words, is_set }

pub type Occupied {
  word_room: List<Size>,
  block_room: List<Size>,
  word_count: Size = 0,
  block_count: Size = 0,
}

pub fn Occupied.new(layout: Layout) -> Occupied {
  Occupied {
    word_room: List.filled(layout.word_count, 0),
    block_room: List.filled(layout.word_count / block_words, 0),
  }
}

// Whether a list has, in order, all the words that aren't zero.
pub spec fn lists_words(words: [Size], bits: [u32]) -> Bool {
  (every later in 0..words.size {
    every earlier in 0..later { words[earlier] < words[later] }
  })
    and every word: Int, bit: Bit {
      if is_set(bits, word, bit) { words.has(word) }
    }
}

pub fn Occupied.find(edit self, bits: [u32]) {
  (@word_count, @block_count) = find_occupied(bits, edit @word_room, edit @block_room)
}

// The words that weren't zero, in order.
pub fn Occupied.words(self) -> [Size] { @word_room[..@word_count] }

// The first word of each block that has one of those.
pub fn Occupied.blocks(self) -> [Size] { @block_room[..@block_count] }

// Writes more than it counts, and then overwrites that, so that it needs no branch.
simd fn find_occupied(bits: [u32], edit words: [Size], edit blocks: [Size]) -> (Size, Size) {
  require bits.size == words.size, bits.size == blocks.size * block_words

  var word_count: Size = 0, block_count: Size = 0
  for number in 0..blocks.size {
    // So there is room for what is written beyond the counts.
    invariant word_count <= number * block_words, block_count <= number

    start = number * block_words
    block = block_at(bits, start)
    occupied = masks.bitmask_x16(k => block[k] != 0)
    blocks[block_count] = start
    block_count += Int(occupied != 0)
    (low, high) = (u8(occupied & 255), u8(occupied >> 8))
    for k in 0..8 { words[word_count + k] = start + set_bits[low][k] }
    word_count += low.count_ones()
    for k in 0..8 { words[word_count + k] = start + 8 + set_bits[high][k] }
    word_count += high.count_ones()
  }

  (word_count, block_count)
}

type Place = u8 where it < 8

// For each byte, the positions of its set bits, followed by zeros.
const set_bits: [[Place; 8]; 256] = list_set_bits()

fn list_set_bits() -> [[Place; 8]; 256] {
  var places = [[Place(0); 8]; 256]
  for byte in 0..256 {
    var count = 0
    for bit in 0..8 {
      if (byte >> bit) & 1 == 0 { continue }
      places[byte][count] = Place(bit)
      count += 1
    }
  }

  places
}
