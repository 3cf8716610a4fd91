// What the merging of bits has done at each stage.

part of greedy

// The faces of one side, as they were before any was covered.
pub spec data Job { layout: Layout, side: Side, faces: Faces }

pub spec fn Job.has(self, word: Int, bit: Int) -> Bool { is_set(@faces.pending, word, bit) }

pub spec fn Job.joins_along(self, word: Int, bit: Int) -> Bool {
  is_set(@faces.joins_along, word, bit)
}

pub spec fn Job.joins_across(self, word: Int, bit: Int) -> Bool {
  is_set(@faces.joins_across, word, bit)
}

pub spec fn Job.spot(self, word: Int, bit: Int) -> Spot {
  spot_at(@layout.x_at(word, bit), @layout.place(word).y, @layout.place(word).z, @side)
}

pub spec fn Job.is_along_x(self) -> Bool { @side is not (:minus_x | :plus_x) }

// How many words it is to the next row across.
pub spec fn Job.step(self) -> Int {
  if @side is :minus_z | :plus_z { @layout.y_step } else { @layout.z_step }
}

// The word and the bit of the next cell along.
pub spec fn Job.next_word(self, word: Int, bit: Int) -> Int {
  if @is_along_x() { word + Int(bit == 31) } else { word + @layout.y_step }
}

pub spec fn Job.next_bit(self, bit: Int) -> Int {
  if not @is_along_x() { bit } else if bit == 31 { 0 } else { bit + 1 }
}

// The same for the cell before.
pub spec fn Job.last_word(self, word: Int, bit: Int) -> Int {
  if @is_along_x() { word - Int(bit == 0) } else { word - @layout.y_step }
}

pub spec fn Job.last_bit(self, bit: Int) -> Int {
  if not @is_along_x() { bit } else if bit == 0 { 31 } else { bit - 1 }
}

// Whether the next cell along has a face. The word after a row's last belongs to another row.
pub spec fn Job.has_next(self, word: Int, bit: Int) -> Bool {
  @has(@next_word(word, bit), @next_bit(bit))
    and not (@is_along_x() and bit == 31 and @layout.place(word).column == @layout.y_step - 1)
}

// Whether the faces are all in the region, and are only joined to other faces.
pub spec fn Job.is_sound(self) -> Bool {
  opaque
  (every word: Int, bit: Bit {
    if @has(word, bit) { @layout.has(word, bit) }
  })
    and (every word: Int, bit: Bit {
      if @has(word, bit) and @joins_along(word, bit) { @has_next(word, bit) }
    })
    and (every word: Int, bit: Bit {
      if @has(word, bit) and @joins_across(word, bit) { @has(word + @step(), bit) }
    })
}

pub spec fn Job.covers(self, piece: Piece, word: Int, bit: Int) -> Bool {
  (spot, start) = (@spot(word, bit), @spot(piece.word, piece.bit))
  0 <= bit < 32
    and spot.depth == start.depth
    and start.along <= spot.along <= start.along + piece.more_along
    and start.across <= spot.across <= start.across + piece.more_across
}

pub spec fn Job.is_in_last_row(self, piece: Piece, word: Int, bit: Int) -> Bool {
  @covers(piece, word, bit)
    and @spot(word, bit).across == @spot(piece.word, piece.bit).across + piece.more_across
}

// Whether a piece is in the region, and has only faces that are joined up: along its first row, and
// across from there.
pub spec fn Job.is_whole(self, piece: Piece) -> Bool {
  opaque

  (start, end) = (@spot(piece.word, piece.bit), spot_of(@layout.region.high, @side))
  @layout.has(piece.word, piece.bit)
    and 0 <= piece.more_along <= end.along - start.along
    and 0 <= piece.more_across <= end.across - start.across
    and every word: Int, bit: Bit {
      spot = @spot(word, bit)
      if @covers(piece, word, bit) {
        @has(word, bit)
          and (@joins_along(word, bit)
            or spot.across > start.across
            or spot.along == start.along + piece.more_along)
          and (@joins_across(word, bit) or spot.across == start.across + piece.more_across)
      }
    }
}

// Whether some face of a piece's last row doesn't join the next one across.
pub spec fn Job.is_blocked(self, piece: Piece) -> Bool {
  opaque
  any word: Int, bit: Bit {
    @is_in_last_row(piece, word, bit) and not @joins_across(word, bit)
  }
}

// Whether a face is just after a piece's first row, and is joined to it.
pub spec fn Job.runs_into(self, piece: Piece, word: Int, bit: Int) -> Bool {
  (spot, start) = (@spot(word, bit), @spot(piece.word, piece.bit))
  spot.depth == start.depth
    and spot.across == start.across
    and spot.along == start.along + piece.more_along + 1
    and @joins_along(@last_word(word, bit), @last_bit(bit))
}

// Whether a later piece could start at a face.
pub spec fn Job.leaves(self, piece: Piece, word: Int, bit: Int) -> Bool {
  opaque
  (piece.word < word or (piece.word == word and piece.bit < bit))
    and not @runs_into(piece, word, bit)
}

// The faces that no piece covers yet: `left` in one word, and those that are pending in later ones.
pub spec data Rest { pending: List<u32>, word: Int, left: u32 }

pub spec fn Rest.has(self, word: Int, bit: Int) -> Bool {
  if word == @word { has_bit32(@left, bit) } else { word > @word and is_set(@pending, word, bit) }
}

// Whether what's left is some of the faces, and has the next face across from each of those.
spec fn Job.is_open(self, rest: Rest) -> Bool {
  opaque
  @is_sound()
    and (every word: Int, bit: Bit {
      if rest.has(word, bit) { @has(word, bit) }
    })
    and (every word: Int, bit: Bit {
      if rest.has(word, bit) and @has(word + @step(), bit) { rest.has(word + @step(), bit) }
    })
}

// Whether some pieces cover all of the faces once, and none could have been larger.
pub spec fn Job.is_done(self, pieces: [Piece]) -> Bool {
  opaque
  (every piece in pieces { @is_whole(piece) and @is_blocked(piece) })
    and @are_in_order(pieces)
    and every word: Int, bit: Bit {
      pieces.count(piece => @covers(piece, word, bit)) == Int(@has(word, bit))
    }
}

pub spec fn Job.are_in_order(self, pieces: [Piece]) -> Bool {
  every later in 0..pieces.size {
    every earlier in 0..later {
      @leaves(pieces[earlier], pieces[later].word, pieces[later].bit)
    }
  }
}

spec fn Job.is_done_but(self, pieces: [Piece], rest: Rest) -> Bool {
  opaque
  @is_open(rest)
    and (every piece in pieces { @is_whole(piece) and @is_blocked(piece) })
    and @are_in_order(pieces)
    and (every piece in pieces {
      every word: Int, bit: Bit {
        if rest.has(word, bit) { @leaves(piece, word, bit) }
      }
    })
    and every word: Int, bit: Bit {
      pieces.count(piece => @covers(piece, word, bit))
        == Int(@has(word, bit) and not rest.has(word, bit))
    }
}

// Whether a piece starts at the first face that was left, and has taken just the faces it covers.
spec fn Job.has_taken(self, piece: Piece, before: Rest, after: Rest) -> Bool {
  opaque
  @is_open(before)
    and @is_whole(piece)
    and piece.word == before.word
    and (every bit in 0..piece.bit { not has_bit32(before.left, bit) })
    and (every word: Int, bit: Bit {
      if @covers(piece, word, bit) { before.has(word, bit) }
    })
    and every word: Int, bit: Bit {
      after.has(word, bit) == (before.has(word, bit) and not @covers(piece, word, bit))
    }
}

// Whether a piece's first row is as long as it can be.
spec fn Job.is_long(self, piece: Piece, before: Rest) -> Bool {
  every word: Int, bit: Bit { not (before.has(word, bit) and @runs_into(piece, word, bit)) }
}

spec fn Job.is_next(self, piece: Piece, before: Rest, after: Rest) -> Bool {
  @has_taken(piece, before, after) and @is_long(piece, before) and @is_blocked(piece)
}

spec fn Job.has_joins_of(self, faces: Faces) -> Bool {
  @faces.joins_along == faces.joins_along and @faces.joins_across == faces.joins_across
}

// Whether a piece's last row is some runs of bits, in the words from `at` on.
spec fn Job.has_runs(self, piece: Piece, at: Int, runs: [u32]) -> Bool {
  every word: Int, bit: Bit {
    @is_in_last_row(piece, word, bit) == is_set(runs, word - at, bit)
  }
}

// Whether a piece's last row is its bit of the words of a column.
spec fn Job.has_column(self, piece: Piece, first: Int, last: Int) -> Bool {
  is_in_column(@layout, first, last, last) and every word: Int, bit: Bit {
    @is_in_last_row(piece, word, bit)
      == (bit == piece.bit and is_in_column(@layout, first, last, word))
  }
}

spec fn is_in_column(layout: Layout, first: Int, last: Int, word: Int) -> Bool {
  (place, start) = (layout.place(word), layout.place(first))
  place.column == start.column and place.z == start.z and first <= word <= last
}

// Whether a piece has one row, which ends at this face.
spec fn Job.ends_at(self, piece: Piece, word: Int, bit: Int) -> Bool {
  piece.more_across == 0
    and @covers(piece, word, bit)
    and @spot(word, bit).along == @spot(piece.word, piece.bit).along + piece.more_along
}

spec fn Job.goes_on(self, piece: Piece) -> Bool {
  every word: Int, bit: Bit {
    if @is_in_last_row(piece, word, bit) { @joins_across(word, bit) }
  }
}

proof fn piece_is_added(job: Job, pieces: [Piece], piece: Piece, before: Rest, after: Rest) {
  claim if job.is_done_but(pieces, before) and job.is_next(piece, before, after) {
    job.is_done_but(pieces + [piece], after)
  }

  if not (job.is_done_but(pieces, before) and job.is_next(piece, before, after)) { return }
  rest_stays_open(job, piece, before, after)
  prove every word: Int, bit: Bit {
    if after.has(word, bit) { job.leaves(piece, word, bit) }
  }

  prove job.are_in_order(pieces + [piece])
}

// A piece could only reach a face through the one before it across, since its first row is earlier.
proof fn rest_stays_open(job: Job, piece: Piece, before: Rest, after: Rest) {
  require job.has_taken(piece, before, after)
  claim job.is_open(after)

  prove every word: Int, bit: Bit {
    if before.has(word, bit) and job.covers(piece, word + job.step(), bit) {
      job.covers(piece, word, bit)
    }
  }
}

// Words that never had a face can be skipped.
proof fn words_are_skipped(job: Job, pieces: [Piece], rest: Rest, word: Int) {
  spec next = Rest { ..rest, word, left: rest.pending.get(word) else 0 }
  spec is_ready = job.is_done_but(pieces, rest)
    and rest.left == 0
    and word > rest.word
    and job.has_none_in(rest.word + 1, word)

  claim if is_ready { job.is_done_but(pieces, next) }

  if not is_ready { return }
  prove every other: Int, bit: Bit { rest.has(other, bit) == next.has(other, bit) }
}

spec fn Job.has_none_in(self, first: Int, end: Int) -> Bool {
  every word: Int, bit: Bit { not (first <= word < end and @has(word, bit)) }
}

proof fn all_is_done(job: Job, pieces: [Piece], rest: Rest) {
  claim if job.is_done_but(pieces, rest)
      and rest.left == 0
      and job.has_none_in(rest.word + 1, job.faces.pending.size) {
    job.is_done(pieces) and every word: Int, bit: Bit { not rest.has(word, bit) }
  }
}
