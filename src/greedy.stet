// Greedy merging of faces, which are given as bits.

import ./layout { Bit, Layout }
import ./space { Side }

// The faces on one side that no piece covers yet, and which of them match the next face in each of
// the side's growth directions. Each has a bit for each cell, as the layout says.
pub data Faces { pending: List<u32>, joins_along: List<u32>, joins_across: List<u32> }

// A rectangle's first cell, and how many more it has in each growth direction.
pub data Piece { word: Size, bit: Bit, more_along: Int, more_across: Int }

// Each list has a spare layer of words, so that every face has a neighbor to look at.
pub fn Faces.new(layout: Layout) -> Faces {
  size = layout.word_count + layout.z_step
  Faces {
    pending: List.filled(size, 0),
    joins_along: List.filled(size, 0),
    joins_across: List.filled(size, 0),
  }
}

// Covers a side's faces. `words` lists the words that have any, in order.
//
// A piece that grows across needn't ask whether the next strip is pending, since an earlier piece
// could only have reached that through this one's faces.
pub fn Faces.merge(edit self, layout: Layout, side: Side, words: [Size], edit pieces: List<Piece>) {
  (along, across) = side.growth_directions()
  if along == :plus_x {
    @merge_rows(words, layout.step(across), edit pieces)
  } else {
    @merge_columns(words, layout, edit pieces)
  }
}

// Covers faces that merge along x, and then across by `step` words. There are no vectors here, but
// `simd` also allows the newer instructions for bits.
simd fn Faces.merge_rows(edit self, words: [Size], step: Size, edit pieces: List<Piece>) {
  require @joins_along.size == @pending.size, @joins_across.size == @pending.size

  for word in words {
    var left = @pending[word]
    joins = @joins_along[word]
    while left != 0 {
      bit = left.trailing_zeros()

      // The carry of this sum runs through the joined faces, and stops at the last.
      links = joins & (left >> 1)
      run = (links +% (u32(1) << bit)) ^ links
      left ^= run
      if (run & joins) >> 31 != 0 {
        pieces.push(@take_wide_piece(word, bit, step))
        break
      }

      var at: Int = word, more_across = 0
      while run & ~@joins_across[at] == 0 {
        at += step
        more_across += 1
        @pending[at] ^= run
      }

      pieces.push(Piece { word, bit, more_along: run.count_ones() - 1, more_across })
    }
  }
}

// Grows a piece whose first row reaches the end of its word, and may go on into the next ones.
fn Faces.take_wide_piece(edit self, word: Size, bit: Bit, step: Size) -> Piece {
  var runs: List<u32> = [u32.max_value() <<% bit], last = word
  while (runs[last - word] & @joins_along[last]) >> 31 != 0 and @pending[last + 1] & 1 != 0 {
    last += 1
    links = @joins_along[last] & (@pending[last] >> 1)
    run = (links +% 1) ^ links
    @pending[last] ^= run
    runs.push(run)
  }

  var at: Int = word, more_across = 0
  while has_all(@joins_across[at..], runs) {
    at += step
    more_across += 1
    for offset, run in runs { @pending[at + offset] ^= run }
  }

  Piece { word, bit, more_along: runs.sum(run => run.count_ones()) - 1, more_across }
}

fn has_all(words: [u32], runs: [u32]) -> Bool {
  for at, run in runs {
    if words[at] & run != run { return false }
  }

  true
}

// Covers faces that merge along y and then across z, so that each stays at one bit of its words.
simd fn Faces.merge_columns(edit self, words: [Size], layout: Layout, edit pieces: List<Piece>) {
  require @joins_along.size == @pending.size, @joins_across.size == @pending.size

  for word in words {
    var left = @pending[word]
    while left != 0 {
      bit = left.trailing_zeros()
      face = u32(1) << bit
      left ^= face

      var last: Int = word, more_along = 0, goes_on = face & @joins_across[word]
      while @joins_along[last] & @pending[last + layout.y_step] & face != 0 {
        last += layout.y_step
        more_along += 1
        @pending[last] ^= face
        goes_on &= @joins_across[last]
      }

      var first: Int = word, more_across = 0
      while goes_on != 0 {
        first += layout.z_step
        last += layout.z_step
        more_across += 1
        var at = first
        loop {
          @pending[at] ^= face
          goes_on &= @joins_across[at]
          if at == last { break }
          at += layout.y_step
        }
      }

      pieces.push(Piece { word, bit, more_along, more_across })
    }
  }
}
