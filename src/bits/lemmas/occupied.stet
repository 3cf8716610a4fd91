// What the lists of words hold so far.

part of occupied

// Whether a list has, in order, the words before `end` that aren't zero.
spec fn has_words_to(words: [Size], bits: [u32], end: Int) -> Bool {
  (every later in 0..words.size {
    every earlier in 0..later { words[earlier] < words[later] }
  })
    and (every word in words { word < end })
    and every word in 0..min(end, bits.size) { bits[word] == 0 or words.has(word) }
}

// How many of a byte's bits below this one are set.
spec fn rank(byte: u8, bit: Int) -> Int {
  require 0 <= bit < 8

  (byte & u8((1 << bit) - 1)).count_ones()
}

spec fn lists_bits(places: [Place; 8], byte: u8) -> Bool {
  (every bit in 0..8 {
    (byte >> bit) & 1 == 0
      or (rank(byte, bit) < byte.count_ones() and places[rank(byte, bit)] == bit)
  })
    and every later in 0..byte.count_ones() {
      every earlier in 0..later { places[earlier] < places[later] }
    }
}

proof fn set_bits_are_listed(byte: u8) { claim lists_bits(set_bits[byte], byte) }
