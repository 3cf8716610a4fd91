// What the merging of bits has done at each stage.

part of greedy

// The faces of one side, as they were before any was covered.
pub spec data Job { layout: Layout, side: Side, faces: Faces }

pub spec fn Job.has(self, word: Int, bit: Int) -> Bool { is_set(@faces.pending, word, bit) }

pub spec fn Job.joins_along(self, word: Int, bit: Int) -> Bool {
  is_set(@faces.joins_along, word, bit)
}

pub spec fn Job.joins_across(self, word: Int, bit: Int) -> Bool {
  is_set(@faces.joins_across, word, bit)
}

pub spec fn Job.spot(self, word: Int, bit: Int) -> Spot {
  spot_at(@layout.x_at(word, bit), @layout.place(word).y, @layout.place(word).z, @side)
}

pub spec fn Job.is_along_x(self) -> Bool { @side is not (:minus_x | :plus_x) }

// How many words it is to the next row across.
pub spec fn Job.step(self) -> Int {
  if @side is :minus_z | :plus_z { @layout.y_step } else { @layout.z_step }
}

// The word and the bit of the next cell along.
pub spec fn Job.next_word(self, word: Int, bit: Int) -> Int {
  if @is_along_x() { word + Int(bit == 31) } else { word + @layout.y_step }
}

pub spec fn Job.next_bit(self, bit: Int) -> Int {
  if not @is_along_x() { bit } else if bit == 31 { 0 } else { bit + 1 }
}

// The same for the cell before.
pub spec fn Job.last_word(self, word: Int, bit: Int) -> Int {
  if @is_along_x() { word - Int(bit == 0) } else { word - @layout.y_step }
}

pub spec fn Job.last_bit(self, bit: Int) -> Int {
  if not @is_along_x() { bit } else if bit == 0 { 31 } else { bit - 1 }
}

// Whether the next cell along has a face. The word after a row's last belongs to another row.
pub spec fn Job.has_next(self, word: Int, bit: Int) -> Bool {
  @has(@next_word(word, bit), @next_bit(bit))
    and not (@is_along_x() and bit == 31 and @layout.place(word).column == @layout.y_step - 1)
}

// Whether the faces are all in the region, and are only joined to other faces.
pub spec fn Job.is_sound(self) -> Bool {
  opaque
  (every word: Int, bit: Bit {
    if @has(word, bit) { @layout.has(word, bit) }
  })
    and (every word: Int, bit: Bit {
      if @has(word, bit) and @joins_along(word, bit) { @has_next(word, bit) }
    })
    and (every word: Int, bit: Bit {
      if @has(word, bit) and @joins_across(word, bit) { @has(word + @step(), bit) }
    })
}

pub spec fn Job.covers(self, piece: Piece, word: Int, bit: Int) -> Bool {
  (spot, start) = (@spot(word, bit), @spot(piece.word, piece.bit))
  0 <= bit < 32
    and spot.depth == start.depth
    and start.along <= spot.along <= start.along + piece.more_along
    and start.across <= spot.across <= start.across + piece.more_across
}

pub spec fn Job.is_in_last_row(self, piece: Piece, word: Int, bit: Int) -> Bool {
  @covers(piece, word, bit)
    and @spot(word, bit).across == @spot(piece.word, piece.bit).across + piece.more_across
}

// Whether a piece is in the region, and has only faces that are joined up: along its first row, and
// across from there.
pub spec fn Job.is_whole(self, piece: Piece) -> Bool {
  opaque

  (start, end) = (@spot(piece.word, piece.bit), spot_of(@layout.region.high, @side))
  @layout.has(piece.word, piece.bit)
    and 0 <= piece.more_along <= end.along - start.along
    and 0 <= piece.more_across <= end.across - start.across
    and every word: Int, bit: Bit {
      spot = @spot(word, bit)
      if @covers(piece, word, bit) {
        @has(word, bit)
          and (@joins_along(word, bit)
            or spot.across > start.across
            or spot.along == start.along + piece.more_along)
          and (@joins_across(word, bit) or spot.across == start.across + piece.more_across)
      }
    }
}

// Whether some face of a piece's last row doesn't join the next one across.
pub spec fn Job.is_blocked(self, piece: Piece) -> Bool {
  opaque
  any word: Int, bit: Bit {
    @is_in_last_row(piece, word, bit) and not @joins_across(word, bit)
  }
}

// Whether a face is just after a piece's first row, and is joined to it.
pub spec fn Job.runs_into(self, piece: Piece, word: Int, bit: Int) -> Bool {
  (spot, start) = (@spot(word, bit), @spot(piece.word, piece.bit))
  spot.depth == start.depth
    and spot.across == start.across
    and spot.along == start.along + piece.more_along + 1
    and @joins_along(@last_word(word, bit), @last_bit(bit))
}

// Whether a later piece could start at a face.
pub spec fn Job.leaves(self, piece: Piece, word: Int, bit: Int) -> Bool {
  opaque
  (piece.word < word or (piece.word == word and piece.bit < bit))
    and not @runs_into(piece, word, bit)
}

// The faces that no piece covers yet: `left` in one word, and those that are pending in later ones.
pub spec data Rest { pending: List<u32>, word: Int, left: u32 }

pub spec fn Rest.has(self, word: Int, bit: Int) -> Bool {
  if word == @word { has_bit32(@left, bit) } else { word > @word and is_set(@pending, word, bit) }
}

// Whether what's left is some of the faces, and has the next face across from each of those.
spec fn Job.is_open(self, rest: Rest) -> Bool {
  opaque
  @is_sound()
    and (every word: Int, bit: Bit {
      if rest.has(word, bit) { @has(word, bit) }
    })
    and (every word: Int, bit: Bit {
      if rest.has(word, bit) and @has(word + @step(), bit) { rest.has(word + @step(), bit) }
    })
}

// Whether some pieces cover all of the faces once, and none could have been larger.
pub spec fn Job.is_done(self, pieces: [Piece]) -> Bool {
  opaque
  (every piece in pieces { @is_whole(piece) and @is_blocked(piece) })
    and @are_in_order(pieces)
    and every word: Int, bit: Bit {
      pieces.count(piece => @covers(piece, word, bit)) == Int(@has(word, bit))
    }
}

pub spec fn Job.are_in_order(self, pieces: [Piece]) -> Bool {
  every later in 0..pieces.size {
    every earlier in 0..later {
      @leaves(pieces[earlier], pieces[later].word, pieces[later].bit)
    }
  }
}

spec fn Job.is_done_but(self, pieces: [Piece], rest: Rest) -> Bool {
  opaque
  @is_open(rest)
    and (every piece in pieces { @is_whole(piece) and @is_blocked(piece) })
    and @are_in_order(pieces)
    and (every piece in pieces {
      every word: Int, bit: Bit {
        if rest.has(word, bit) { @leaves(piece, word, bit) }
      }
    })
    and every word: Int, bit: Bit {
      pieces.count(piece => @covers(piece, word, bit))
        == Int(@has(word, bit) and not rest.has(word, bit))
    }
}

// Whether a piece starts at the first face that was left, and has taken just the faces it covers.
spec fn Job.has_taken(self, piece: Piece, before: Rest, after: Rest) -> Bool {
  opaque
  @is_open(before)
    and @is_whole(piece)
    and piece.word == before.word
    and (every bit in 0..piece.bit { not has_bit32(before.left, bit) })
    and (every word: Int, bit: Bit {
      if @covers(piece, word, bit) { before.has(word, bit) }
    })
    and every word: Int, bit: Bit {
      after.has(word, bit) == (before.has(word, bit) and not @covers(piece, word, bit))
    }
}

// Whether a piece's first row is as long as it can be.
spec fn Job.is_long(self, piece: Piece, before: Rest) -> Bool {
  every word: Int, bit: Bit { not (before.has(word, bit) and @runs_into(piece, word, bit)) }
}

spec fn Job.is_next(self, piece: Piece, before: Rest, after: Rest) -> Bool {
  @has_taken(piece, before, after) and @is_long(piece, before) and @is_blocked(piece)
}

spec fn Job.has_joins_of(self, faces: Faces) -> Bool {
  @faces.joins_along == faces.joins_along and @faces.joins_across == faces.joins_across
}

// Whether a piece's last row is some runs of bits, in the words from `at` on.
spec fn Job.has_runs(self, piece: Piece, at: Int, runs: [u32]) -> Bool {
  every word: Int, bit: Bit {
    @is_in_last_row(piece, word, bit) == is_set(runs, word - at, bit)
  }
}

// Whether a piece's last row is its bit of the words of a column.
spec fn Job.has_column(self, piece: Piece, first: Int, last: Int) -> Bool {
  is_in_column(@layout, first, last, last) and every word: Int, bit: Bit {
    @is_in_last_row(piece, word, bit)
      == (bit == piece.bit and is_in_column(@layout, first, last, word))
  }
}

spec fn is_in_column(layout: Layout, first: Int, last: Int, word: Int) -> Bool {
  (place, start) = (layout.place(word), layout.place(first))
  place.column == start.column and place.z == start.z and first <= word <= last
}

// Whether a piece has one row, which ends at this face.
spec fn Job.ends_at(self, piece: Piece, word: Int, bit: Int) -> Bool {
  piece.more_across == 0
    and @covers(piece, word, bit)
    and @spot(word, bit).along == @spot(piece.word, piece.bit).along + piece.more_along
}

spec fn Job.goes_on(self, piece: Piece) -> Bool {
  every word: Int, bit: Bit {
    if @is_in_last_row(piece, word, bit) { @joins_across(word, bit) }
  }
}

proof fn nothing_is_done(job: Job) {
  claim if job.is_sound() {
    job.is_done_but([], Rest { pending: job.faces.pending, word: -1, left: 0 })
  }
}

proof fn piece_is_added(job: Job, pieces: [Piece], piece: Piece, before: Rest, after: Rest) {
  claim if job.is_done_but(pieces, before) and job.is_next(piece, before, after) {
    job.is_done_but(pieces + [piece], after)
  }

  if not (job.is_done_but(pieces, before) and job.is_next(piece, before, after)) { return }
  prove job.covers(piece, piece.word, piece.bit) and before.has(piece.word, piece.bit)
  rest_stays_open(job, piece, before, after)
  prove every word: Int, bit: Bit {
    if after.has(word, bit) { job.leaves(piece, word, bit) }
  }

  prove job.are_in_order(pieces + [piece])
}

// A piece could only reach a face through the one before it across, since its first row is earlier.
proof fn rest_stays_open(job: Job, piece: Piece, before: Rest, after: Rest) {
  require job.has_taken(piece, before, after)
  claim job.is_open(after)

  prove every word: Int, bit: Bit {
    if before.has(word, bit) and job.covers(piece, word + job.step(), bit) {
      job.covers(piece, word, bit)
    }
  } by {
    prove job.layout.has(word, bit) and word >= piece.word
  }
}

// Words that never had a face can be skipped.
proof fn words_are_skipped(job: Job, pieces: [Piece], rest: Rest, word: Int) {
  spec next = Rest { ..rest, word, left: rest.pending.get(word) else 0 }
  spec is_ready = job.is_done_but(pieces, rest)
    and rest.left == 0
    and word > rest.word
    and job.has_none_in(rest.word + 1, word)

  claim if is_ready { job.is_done_but(pieces, next) }

  if not is_ready { return }
  prove every other: Int, bit: Bit { rest.has(other, bit) == next.has(other, bit) }
  prove job.is_open(next)
}

spec fn Job.has_none_in(self, first: Int, end: Int) -> Bool {
  every word: Int, bit: Bit { not (first <= word < end and @has(word, bit)) }
}

proof fn all_is_done(job: Job, pieces: [Piece], rest: Rest) {
  claim if job.is_done_but(pieces, rest)
      and rest.left == 0
      and job.has_none_in(rest.word + 1, job.faces.pending.size) {
    job.is_done(pieces) and every word: Int, bit: Bit { not rest.has(word, bit) }
  }
}

// A piece takes the next row across, if all of its last row is joined to that.
proof fn grows_across(job: Job, piece: Piece, taller: Piece, before: Rest, now: Rest, after: Rest) {
  spec is_ready = job.has_taken(piece, before, now)
    and (taller.word, taller.bit, taller.more_along) == (piece.word, piece.bit, piece.more_along)
    and taller.more_across == piece.more_across + 1
    and (every word: Int, bit: Bit {
      if job.is_in_last_row(piece, word, bit) { job.joins_across(word, bit) }
    })
    and every word: Int, bit: Bit {
      after.has(word, bit)
        == (now.has(word, bit) != job.is_in_last_row(piece, word - job.step(), bit))
    }

  claim if is_ready { job.has_taken(taller, before, after) }
  claim if is_ready {
    every word: Int, bit: Bit {
      job.is_in_last_row(taller, word, bit) == job.is_in_last_row(piece, word - job.step(), bit)
    }
  }

  if not is_ready { return }
  corner = corner_word(job, piece)
  prove job.is_in_last_row(piece, corner, piece.bit)
  prove job.has(corner, piece.bit)
    and job.has(corner + job.step(), piece.bit)
    and job.layout.has(corner + job.step(), piece.bit)
  prove job.spot(piece.word, piece.bit).across + taller.more_across
    <= spot_of(job.layout.region.high, job.side).across
  rows_follow(job, piece, taller)
  prove every word: Int, bit: Bit {
    job.covers(taller, word, bit)
      == (job.covers(piece, word, bit) or job.is_in_last_row(taller, word, bit))
  }

  prove every word: Int, bit: Bit {
    if job.is_in_last_row(taller, word, bit) {
      before.has(word, bit) and not job.covers(piece, word, bit)
    }
  } by {
    prove job.is_in_last_row(piece, word - job.step(), bit) and before.has(word - job.step(), bit)
  }

  prove job.is_whole(taller)
}

proof fn rows_follow(job: Job, piece: Piece, taller: Piece) {
  require job.layout.has(piece.word, piece.bit), piece.more_across >= 0
  require (taller.word, taller.bit, taller.more_along) == (piece.word, piece.bit, piece.more_along)
    and taller.more_across == piece.more_across + 1
  require job.spot(piece.word, piece.bit).across + taller.more_across
    <= spot_of(job.layout.region.high, job.side).across
  claim every word: Int, bit: Bit {
    job.is_in_last_row(taller, word, bit) == job.is_in_last_row(piece, word - job.step(), bit)
  } by {
    step_back(job.layout, word)
  }
}

// The word where a piece's last row starts.
spec fn corner_word(job: Job, piece: Piece) -> Int {
  opaque

  claim if job.is_whole(piece) {
    job.is_in_last_row(piece, result, piece.bit) and 0 <= result < job.layout.word_count
  }

  Place { column, y, z } = job.layout.place(piece.word)
  (last_y, last_z) = if job.side is :minus_z | :plus_z {
    (y + piece.more_across, z)
  } else {
    (y, z + piece.more_across)
  }

  proof each_place_has_a_word(job.layout, column, last_y, last_z)
  job.layout.word_at(column, last_y, last_z)
}

// A piece starts with some joined faces of one word.
proof fn takes_a_run(job: Job, piece: Piece, before: Rest, run: u32) {
  spec end = piece.bit + piece.more_along
  spec is_ready = job.is_open(before)
    and piece.word == before.word
    and piece.more_across == 0
    and piece.bit <= end < 32
    and (job.is_along_x() or piece.more_along == 0)
    and (every bit: Bit { has_bit32(run, bit) == (piece.bit <= bit <= end) })
    and (every bit in 0..end + 1 { has_bit32(before.left, bit) == (bit >= piece.bit) })
    and every bit in piece.bit..end { job.joins_along(piece.word, bit) }

  claim if is_ready {
    job.has_taken(piece, before, Rest { ..before, left: before.left ^ run })
  }

  claim if is_ready {
    job.has_runs(piece, piece.word, [run]) and job.ends_at(piece, piece.word, end)
  }

  if not is_ready { return }
  prove before.has(piece.word, piece.bit) and before.has(piece.word, end)
  prove job.layout.has(piece.word, piece.bit) and job.layout.has(piece.word, end)
  prove every word: Int, bit: Bit {
    job.covers(piece, word, bit) == (word == piece.word and has_bit32(run, bit))
  }

  prove every word: Int, bit: Bit {
    if job.covers(piece, word, bit) { before.has(word, bit) }
  }

  prove job.is_whole(piece)
}

// A first row that reaches the end of a word takes some joined faces of the next.
proof fn takes_another_run(
  job: Job,
  piece: Piece,
  longer: Piece,
  before: Rest,
  now: Rest,
  runs: [u32],
  run: u32,
) {
  spec next = piece.word + runs.size
  spec count = longer.more_along - piece.more_along
  spec is_ready = job.is_along_x()
    and job.has_taken(piece, before, now)
    and job.has_runs(piece, piece.word, runs)
    and job.ends_at(piece, next - 1, 31)
    and job.joins_along(next - 1, 31)
    and now.word == piece.word
    and longer == Piece { ..piece, more_along: longer.more_along }
    and 0 < count <= 32
    and 0 <= next < now.pending.size
    and runs.size > 0
    and (every bit: Bit { has_bit32(run, bit) == (bit < count) })
    and (every bit in 0..count { now.has(next, bit) })
    and every bit in 0..count - 1 { job.joins_along(next, bit) }

  claim if is_ready {
    job.has_taken(longer, before, Rest {
      ..now,
      pending: now.pending.with_item_at(next, now.pending[next] ^ run),
    })
  }

  claim if is_ready {
    job.has_runs(longer, piece.word, runs + [run]) and job.ends_at(longer, next, count - 1)
  }

  claim if is_ready {
    every bit: Bit { before.has(next, bit) == now.has(next, bit) }
  }

  if not is_ready { return }
  prove before.has(next - 1, 31) and job.has(next - 1, 31) and job.has_next(next - 1, 31)
  prove now.has(next, count - 1) and before.has(next, count - 1) and job.layout.has(next, count - 1)
  prove job.layout.place(next)
    == Place { ..job.layout.place(next - 1), column: job.layout.place(next - 1).column + 1 }
  prove every bit: Bit { not job.covers(piece, next, bit) }
  prove every word: Int, bit: Bit {
    job.covers(longer, word, bit)
      == (job.covers(piece, word, bit) or (word == next and bit < count))
  }

  prove every word: Int, bit: Bit {
    if job.covers(longer, word, bit) { before.has(word, bit) }
  }

  prove job.is_whole(longer)
}

// A first row along y takes the next face.
proof fn takes_a_face(
  job: Job,
  piece: Piece,
  longer: Piece,
  before: Rest,
  now: Rest,
  after: Rest,
  next: Int,
) {
  spec last = next - job.layout.y_step
  spec is_ready = not job.is_along_x()
    and job.has_taken(piece, before, now)
    and job.ends_at(piece, last, piece.bit)
    and job.joins_along(last, piece.bit)
    and now.has(next, piece.bit)
    and longer == Piece { ..piece, more_along: longer.more_along }
    and longer.more_along == piece.more_along + 1
    and every word: Int, bit: Bit {
      after.has(word, bit) == (now.has(word, bit) and (word, bit) != (next, piece.bit))
    }

  claim if is_ready {
    job.has_taken(longer, before, after) and job.ends_at(longer, next, piece.bit)
  }

  claim if is_ready {
    job.goes_on(longer) == (job.goes_on(piece) and job.joins_across(next, piece.bit))
  }

  if not is_ready { return }
  prove before.has(last, piece.bit) and job.layout.has(last, piece.bit)
  prove before.has(next, piece.bit) and job.layout.has(next, piece.bit)
  prove every word: Int, bit: Bit {
    job.covers(longer, word, bit)
      == (job.covers(piece, word, bit) or (word == next and bit == piece.bit))
  }

  prove job.is_in_last_row(longer, next, piece.bit)
  prove every word: Int, bit: Bit {
    job.is_in_last_row(longer, word, bit)
      == (job.is_in_last_row(piece, word, bit) or (word == next and bit == piece.bit))
  }

  prove job.is_whole(longer)
}

// A first row is as long as it can be if its last face isn't joined to one that was left.
proof fn row_ends(job: Job, piece: Piece, before: Rest, last: Int, last_bit: Int) {
  spec (next, next_bit) = (job.next_word(last, last_bit), job.next_bit(last_bit))

  claim if job.ends_at(piece, last, last_bit) and job.layout.has(piece.word, piece.bit) {
    not job.covers(piece, next, next_bit)
      and (job.is_long(piece, before)
        or (job.joins_along(last, last_bit) and before.has(next, next_bit)))
  }

  if not job.ends_at(piece, last, last_bit) { return }
  prove every word: Int, bit: Bit {
    if job.runs_into(piece, word, bit) { word == next and bit == next_bit }
  }
}

proof fn column_moves_on(layout: Layout, first: Int, last: Int) {
  claim every word: Int {
    is_in_column(layout, first + layout.z_step, last + layout.z_step, word)
      == is_in_column(layout, first, last, word - layout.z_step)
  } by {
    step_back(layout, word)
    step_back(layout, first + layout.z_step)
  }
}

proof fn row_is_a_column(job: Job, piece: Piece, last: Int) {
  claim if not job.is_along_x() and job.ends_at(piece, last, piece.bit) {
    job.has_column(piece, piece.word, last)
  }
}

proof fn column_goes_on(job: Job, piece: Piece, first: Int, last: Int) {
  claim if job.has_column(piece, first, last) {
    job.goes_on(piece) == every word: Int {
      if is_in_column(job.layout, first, last, word) { job.joins_across(word, piece.bit) }
    }
  }

  if not job.has_column(piece, first, last) { return }
  prove every word: Int {
    job.is_in_last_row(piece, word, piece.bit) == is_in_column(job.layout, first, last, word)
  }
}
