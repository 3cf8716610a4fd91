// Greedy merging of faces, which are given as bits.

part lemmas/greedy, lemmas/greedy_growth, greedy_columns

import ../space { Side }
import ../specs/meaning { Spot, spot_at, spot_of }
import ./layout { Bit, Layout, Place, each_place_has_a_word, is_set }
import ./occupied { lists_words }

// The faces on one side that no piece covers yet, and which of them match the next face in each of
// the side's growth directions. Each has a bit for each cell, as the layout says.
pub data Faces { pending: List<u32>, joins_along: List<u32>, joins_across: List<u32> }

// A rectangle's first cell, and how many more it has in each growth direction.
pub data Piece { word: Size, bit: Bit, more_along: Int, more_across: Int }

pub spec fn Faces.has_none_past(self, end: Int) -> Bool {
  every word: Int, bit: Bit {
    if is_set(@pending, word, bit) { word < end }
  }
}

// Each list has a spare layer of words, so that every face has a neighbor to look at.
pub fn Faces.new(layout: Layout) -> Faces {
  claim result.has_none_past(0)

  size = layout.word_count + layout.z_step
  Faces {
    pending: List.filled(size, 0),
    joins_along: List.filled(size, 0),
    joins_across: List.filled(size, 0),
  }
}

// Covers a side's faces. `words` lists the words that have any, in order.
pub fn Faces.merge(edit self, layout: Layout, side: Side, words: [Size], edit pieces: List<Piece>) {
  if side is :minus_x | :plus_x {
    @merge_columns(layout, side, words, edit pieces)
  } else {
    @merge_rows(layout, side, words, edit pieces)
  }
}

// Each of these has its own copy of the loop. There are no vectors here, but `simd` also allows the
// newer instructions for bits.
simd fn Faces.merge_rows(
  edit self,
  layout: Layout,
  side: Side,
  words: [Size],
  edit pieces: List<Piece>,
) {
  @cover(layout, side, true, words, edit pieces)
}

simd fn Faces.merge_columns(
  edit self,
  layout: Layout,
  side: Side,
  words: [Size],
  edit pieces: List<Piece>,
) {
  @cover(layout, side, false, words, edit pieces)
}

inline fn Faces.cover(
  edit self,
  layout: Layout,
  side: Side,
  is_along_x: Bool,
  words: [Size],
  edit pieces: List<Piece>,
) {
  spec job = Job { layout, side, faces: old self }
  spec is_ready = job.is_sound()
    and is_along_x == job.is_along_x()
    and lists_words(words, old @pending)
    and every word in words { word < layout.word_count }

  require @joins_along.size == @pending.size, @joins_across.size == @pending.size
  claim @pending.size == old @pending.size and (old pieces).is_prefix_of(pieces)
  claim if is_ready {
    job.is_done(pieces[old pieces.size..]) and @has_none_past(layout.word_count)
  }

  step = if side is :minus_z | :plus_z { layout.y_step } else { layout.z_step }
  spec var added: [Piece] = []
  spec var done_to = -1
  for number, word in words {
    invariant pieces == old pieces + added and @pending.size == old @pending.size
    invariant done_to == if number == 0 { -1 } else { words[number - 1] }
    invariant if is_ready {
      job.is_done_but(added, Rest { pending: @pending, word: done_to, left: 0 })
    }

    var left = @pending[word]

    proof words_are_skipped(job, added, Rest { pending: @pending, word: done_to, left: 0 }, word)
    while left != 0 {
      invariant if is_ready {
        job.is_done_but(added, Rest { pending: @pending, word, left })
      }

      decreases left

      spec before = Rest { pending: @pending, word, left }
      piece = if is_along_x {
        @take_rows(step, word, edit left, proof_only(job))
      } else {
        @take_columns(layout, word, edit left, proof_only(job))
      }

      proof piece_is_added(job, added, piece, before, Rest { pending: @pending, word, left })
      pieces.push(piece)
      spec added += [piece]
    }

    spec done_to = word
  }

  proof all_is_done(job, added, Rest { pending: @pending, word: done_to, left: 0 })
}

// Takes the piece that starts at the lowest of the faces that are `left` in a word. It merges along
// x, and then across by `step` words.
//
// A piece that grows across needn't ask whether the next row is pending, since an earlier piece
// could only have reached that through this one's faces.
inline fn Faces.take_rows(
  edit self,
  step: Size,
  word: Size,
  edit left: u32,
  job: ProofOnly<Job>,
) -> Piece {
  spec before = Rest { pending: old @pending, word, left: old left }
  spec is_ready =
    job.has_joins_of(old self) and job.is_along_x() and job.step() == step and job.is_open(before)

  require left != 0
  claim left < old left
  claim @pending.size == old @pending.size
  claim if is_ready {
    job.is_next(result, before, Rest { pending: @pending, word, left })
  }

  bit: Bit = left.trailing_zeros()
  joins = @joins_along[word]
  run = run_from(bit, joins & (left >> 1))
  prove every other: Bit {
    if has_bit32(run, other) { has_bit32(left, other) }
  }

  left = without_run(left, run)

  piece = Piece { word, bit, more_along: run.count_ones() - 1, more_across: 0 }
  proof takes_a_run(job, piece, before, run)
  if (run & joins) >> 31 != 0 {
    return @take_wide_rows(piece, run, step, job, proof_only(before), proof_only(left))
  }

  proof row_ends(job, piece, before, word, piece.bit + piece.more_along)
  Piece {
    ..piece,
    more_across: @take_runs_across(piece, [run], step, job, proof_only(before), proof_only(left)),
  }
}

// Takes out a run that starts at the lowest bit. Clearing that bit too shows any check that the
// word gets smaller.
inline fn without_run(word: u32, run: u32) -> u32 {
  require word != 0
  claim result < word
  claim if has_bit32(run, word.trailing_zeros()) and every bit: Bit {
    if has_bit32(run, bit) { has_bit32(word, bit) }
  } {
    result == word ^ run
  }

  word & (word - 1) & ~run
}

// The faces from a bit on that are linked, each to the next. The carry of this sum runs through
// them, and stops at the last.
inline fn run_from(bit: Bit, links: u32) -> u32 {
  spec end = bit + result.count_ones()

  require links >> 31 == 0
  claim bit < end <= 32 and not has_bit32(links, end - 1)
  claim every other: Bit { has_bit32(result, other) == (bit <= other < end) }
  claim every other in bit..end - 1 { has_bit32(links, other) }

  run = (links +% (u32(1) << bit)) ^ links
  spec stop = bit + (~(links >> bit)).trailing_zeros() + 1
  prove bit < stop <= 32 and not has_bit32(links, stop - 1)

  // The sum flips just the bits from `bit` up to `stop`.
  prove every other in 0..32 { has_bit32(run, other) == (bit <= other < stop) }
  prove bit + run.count_ones() == stop
  run
}

// Goes on with a piece whose first row reaches the end of its word, and may run into the next ones.
fn Faces.take_wide_rows(
  edit self,
  start: Piece,
  first_run: u32,
  step: Size,
  job: ProofOnly<Job>,
  before: ProofOnly<Rest>,
  left: ProofOnly<u32>,
) -> Piece {
  spec is_ready = job.has_joins_of(old self)
    and job.is_along_x()
    and job.step() == step
    and job.has_taken(start, before, Rest { pending: old @pending, word: start.word, left })
    and job.has_runs(start, start.word, [first_run])
    and start.more_across == 0
    and start.bit + start.more_along == 31

  claim @pending.size == old @pending.size
  claim if is_ready {
    job.is_next(result, before, Rest { pending: @pending, word: start.word, left })
  }

  var piece = start, runs: List<u32> = [first_run], last = start.word, last_bit = 31
  while last_bit == 31 and @joins_along[last] >> 31 != 0 and @pending[last + 1] & 1 != 0 {
    invariant @pending.size == old @pending.size
      and last == start.word + runs.size - 1
      and runs.size > 0
      and 0 <= last_bit < 32
    invariant if is_ready {
      job.has_taken(piece, before, Rest { pending: @pending, word: start.word, left })
    }

    invariant if is_ready {
      job.has_runs(piece, start.word, runs) and job.ends_at(piece, last, last_bit)
    }

    invariant if is_ready and last_bit < 31 { job.is_long(piece, before) }
    decreases @pending.size - last

    spec now = Rest { pending: @pending, word: start.word, left }
    spec shorter = piece
    last += 1
    run = run_from(0, @joins_along[last] & (@pending[last] >> 1))
    @pending[last] ^= run
    last_bit = run.count_ones() - 1
    piece.more_along += last_bit + 1
    proof takes_another_run(job, shorter, piece, before, now, runs, run)
    proof row_ends(job, piece, before, last, last_bit)
    runs.push(run)
  }

  Piece { ..piece, more_across: @take_runs_across(piece, runs, step, job, before, left) }
}

// Grows a piece of one row, whose faces are `runs`. Returns how many more rows it has.
inline fn Faces.take_runs_across(
  edit self,
  piece: Piece,
  runs: [u32],
  step: Size,
  job: ProofOnly<Job>,
  before: ProofOnly<Rest>,
  left: ProofOnly<u32>,
) -> Int {
  spec is_ready = job.has_joins_of(old self)
    and job.step() == step
    and job.has_taken(piece, before, Rest { pending: old @pending, word: piece.word, left })
    and job.has_runs(piece, piece.word, runs)
    and piece.more_across == 0

  require step > 0, not runs.is_empty()
  claim @pending.size == old @pending.size
  claim if is_ready {
    job.has_taken(Piece { ..piece, more_across: result }, before, Rest {
      pending: @pending,
      word: piece.word,
      left,
    }) and job.is_blocked(Piece { ..piece, more_across: result })
  }

  var at: Int = piece.word, more_across = 0
  while has_all(@joins_across, at, runs) {
    decreases @pending.size - at
    invariant if is_ready {
      job.has_taken(Piece { ..piece, more_across }, before, Rest {
        pending: @pending,
        word: piece.word,
        left,
      })
    }

    invariant if is_ready { job.has_runs(Piece { ..piece, more_across }, at, runs) }

    spec now = Rest { pending: @pending, word: piece.word, left }
    spec shorter = Piece { ..piece, more_across }
    at += step
    more_across += 1
    flip_all(edit @pending, at, runs)
    proof grows_across(job, shorter, Piece { ..piece, more_across }, before, now, Rest {
      ..now,
      pending: @pending,
    })
  }

  more_across
}

inline fn has_all(words: [u32], at: Int, runs: [u32]) -> Bool {
  claim result == every word: Int, bit: Bit {
    if is_set(runs, word - at, bit) { is_set(words, word, bit) }
  }

  for offset, run in runs {
    missing = run & ~words[at + offset]
    if missing != 0 { return false }
  }

  true
}

inline fn flip_all(edit words: [u32], at: Int, runs: [u32]) {
  require 0 <= at <= words.size - runs.size
  claim every word: Int, bit: Bit {
    is_set(words, word, bit) == (is_set(old words, word, bit) != is_set(runs, word - at, bit))
  }

  for offset, run in runs { words[at + offset] ^= run }
}
