// Finds the words that have any faces, so that the later steps can skip the rest.

part lemmas/occupied

import masks
import ./layout { Bit, Layout, block_at, block_words, is_set }

pub type Occupied {
  word_room: List<Size>,
  block_room: List<Size>,
  word_count: Size = 0,
  block_count: Size = 0,
}

pub fn Occupied.new(layout: Layout) -> Occupied {
  Occupied {
    word_room: List.filled(layout.word_count, 0),
    block_room: List.filled(layout.word_count / block_words, 0),
  }
}

// Whether a list has, in order, all the words that aren't zero.
pub spec fn lists_words(words: [Size], bits: [u32]) -> Bool {
  (every later in 0..words.size {
    every earlier in 0..later { words[earlier] < words[later] }
  })
    and every word: Int, bit: Bit {
      if is_set(bits, word, bit) { words.has(word) }
    }
}

// The same for the first words of blocks.
pub spec fn lists_blocks(blocks: [Size], bits: [u32]) -> Bool {
  are_apart(blocks) and every word: Int, bit: Bit {
    if is_set(bits, word, bit) { is_in_blocks(word, blocks) }
  }
}

pub spec fn are_apart(blocks: [Size]) -> Bool {
  every later in 0..blocks.size {
    every earlier in 0..later { blocks[earlier] + block_words <= blocks[later] }
  }
}

pub spec fn is_in_blocks(word: Int, blocks: [Size]) -> Bool {
  any start in blocks { start <= word < start + block_words }
}

// Whether it has what's set in some words, which is all before `end`.
pub spec fn Occupied.lists(self, bits: [u32], end: Int) -> Bool {
  @word_count <= @word_room.size
    and @block_count <= @block_room.size
    and lists_words(@words(), bits)
    and lists_blocks(@blocks(), bits)
    and every word in @words() { word < end }
}

pub fn Occupied.find(edit self, bits: [u32]) {
  claim @lists(bits, bits.size)

  (@word_count, @block_count) = find_occupied(bits, edit @word_room, edit @block_room)
}

// The words that weren't zero, in order.
pub fn Occupied.words(self) -> [Size] { @word_room[..@word_count] }

// The first word of each block that has one of those.
pub fn Occupied.blocks(self) -> [Size] { @block_room[..@block_count] }

// Writes more than it counts, and then overwrites that, so that it needs no branch.
simd fn find_occupied(bits: [u32], edit words: [Size], edit blocks: [Size]) -> (Size, Size) {
  require bits.size == words.size, bits.size == blocks.size * block_words
  claim result.0 <= words.size and has_words_to(words[..result.0], bits, bits.size)
  claim result.1 <= blocks.size and lists_blocks(blocks[..result.1], bits)

  var word_count: Size = 0, block_count: Size = 0
  for number in 0..blocks.size {
    // So there is room for what is written beyond the counts.
    invariant word_count <= number * block_words, block_count <= number
    invariant has_words_to(words[..word_count], bits, number * block_words)
    invariant are_apart(blocks[..block_count])
      and every start in blocks[..block_count] { start + block_words <= number * block_words }
    invariant every word in 0..number * block_words {
      bits[word] == 0 or is_in_blocks(word, blocks[..block_count])
    }

    start = number * block_words
    block = block_at(bits, start)
    occupied = masks.bitmask_x16(k => block[k] != 0)
    blocks[block_count] = start
    block_count += Int(occupied != 0)
    (low, high) = (u8(occupied & 255), u8(occupied >> 8))

    word_count = add_words(edit words, word_count, start, low, proof_only(bits))
    word_count = add_words(edit words, word_count, start + 8, high, proof_only(bits))
  }

  (word_count, block_count)
}

// Adds those of the eight words from `start` that `occupied` has, and returns the new count.
inline fn add_words(
  edit words: [Size],
  count: Size,
  start: Size,
  occupied: u8,
  bits: ProofOnly<List<u32>>,
) -> Size {
  spec is_ready = count <= words.size
    and has_words_to((old words)[..count], bits, start)
    and start + 8 <= bits.size
    and every k in 0..8 { has_bit32(occupied, k) == (bits[start + k] != 0) }

  claim result <= count + 8 and result <= words.size
  claim if is_ready { has_words_to(words[..result], bits, start + 8) }

  for k in 0..8 { words[count + k] = start + set_bits[occupied][k] }
  proof set_bits_are_listed(occupied)
  prove words[..count] == (old words)[..count]
  prove every word in start..start + 8 {
    if has_bit32(occupied, word - start) { words[..count + occupied.count_ones()].has(word) }
  } by {
    prove words[count + rank(occupied, word - start)] == word
  }

  count + occupied.count_ones()
}

type Place = u8 where it < 8

// For each byte, the positions of its set bits, followed by zeros.
const set_bits: [[Place; 8]; 256] = list_set_bits()

fn list_set_bits() -> [[Place; 8]; 256] {
  var places = [[Place(0); 8]; 256]
  for byte in 0..256 {
    var count = 0
    for bit in 0..8 {
      if (byte >> bit) & 1 == 0 { continue }
      places[byte][count] = Place(bit)
      count += 1
    }
  }

  places
}
