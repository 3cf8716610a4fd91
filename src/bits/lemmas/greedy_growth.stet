// Why each way of growing a piece takes only faces that are left.

part of greedy

// A piece takes the next row across, if all of its last row is joined to that.
proof fn grows_across(job: Job, piece: Piece, taller: Piece, before: Rest, now: Rest, after: Rest) {
  spec is_ready = job.has_taken(piece, before, now)
    and (taller.word, taller.bit, taller.more_along) == (piece.word, piece.bit, piece.more_along)
    and taller.more_across == piece.more_across + 1
    and (every word: Int, bit: Bit {
      if job.is_in_last_row(piece, word, bit) { job.joins_across(word, bit) }
    })
    and every word: Int, bit: Bit {
      after.has(word, bit)
        == (now.has(word, bit) != job.is_in_last_row(piece, word - job.step(), bit))
    }

  claim if is_ready { job.has_taken(taller, before, after) }
  claim if is_ready {
    every word: Int, bit: Bit {
      job.is_in_last_row(taller, word, bit) == job.is_in_last_row(piece, word - job.step(), bit)
    }
  }

  if not is_ready { return }
  corner = corner_word(job, piece)
  prove job.is_in_last_row(piece, corner, piece.bit)
  prove job.has(corner, piece.bit)
    and job.has(corner + job.step(), piece.bit)
    and job.layout.has(corner + job.step(), piece.bit)
  rows_follow(job, piece, taller)
  prove every word: Int, bit: Bit {
    job.covers(taller, word, bit)
      == (job.covers(piece, word, bit) or job.is_in_last_row(taller, word, bit))
  }

  prove every word: Int, bit: Bit {
    if job.is_in_last_row(taller, word, bit) {
      before.has(word, bit) and not job.covers(piece, word, bit)
    }
  }

  prove job.is_whole(taller)
}

proof fn rows_follow(job: Job, piece: Piece, taller: Piece) {
  require job.layout.has(piece.word, piece.bit), piece.more_across >= 0
  require (taller.word, taller.bit, taller.more_along) == (piece.word, piece.bit, piece.more_along)
    and taller.more_across == piece.more_across + 1
  require job.spot(piece.word, piece.bit).across + taller.more_across
    <= spot_of(job.layout.region.high, job.side).across
  claim every word: Int, bit: Bit {
    job.is_in_last_row(taller, word, bit) == job.is_in_last_row(piece, word - job.step(), bit)
  }
}

// The word where a piece's last row starts.
spec fn corner_word(job: Job, piece: Piece) -> Int {
  opaque

  claim if job.is_whole(piece) {
    job.is_in_last_row(piece, result, piece.bit) and 0 <= result < job.layout.word_count
  }

  Place { column, y, z } = job.layout.place(piece.word)
  (last_y, last_z) = if job.side is :minus_z | :plus_z {
    (y + piece.more_across, z)
  } else {
    (y, z + piece.more_across)
  }

  proof each_place_has_a_word(job.layout, column, last_y, last_z)
  job.layout.word_at(column, last_y, last_z)
}

// A piece starts with some joined faces of one word.
proof fn takes_a_run(job: Job, piece: Piece, before: Rest, run: u32) {
  spec end = piece.bit + piece.more_along
  spec is_ready = job.is_open(before)
    and piece.word == before.word
    and piece.more_across == 0
    and piece.bit <= end < 32
    and (job.is_along_x() or piece.more_along == 0)
    and (every bit: Bit { has_bit32(run, bit) == (piece.bit <= bit <= end) })
    and (every bit in 0..end + 1 { has_bit32(before.left, bit) == (bit >= piece.bit) })
    and every bit in piece.bit..end { job.joins_along(piece.word, bit) }

  claim if is_ready {
    job.has_taken(piece, before, Rest { ..before, left: before.left ^ run })
  }

  claim if is_ready {
    job.has_runs(piece, piece.word, [run]) and job.ends_at(piece, piece.word, end)
  }

  if not is_ready { return }
  prove before.has(piece.word, piece.bit) and before.has(piece.word, end)
  prove job.layout.has(piece.word, piece.bit) and job.layout.has(piece.word, end)
  prove every word: Int, bit: Bit {
    job.covers(piece, word, bit) == (word == piece.word and has_bit32(run, bit))
  }

  prove every word: Int, bit: Bit {
    if job.covers(piece, word, bit) { before.has(word, bit) }
  }

  prove job.is_whole(piece)
}

// A first row that reaches the end of a word takes some joined faces of the next.
proof fn takes_another_run(
  job: Job,
  piece: Piece,
  longer: Piece,
  before: Rest,
  now: Rest,
  runs: [u32],
  run: u32,
) {
  spec next = piece.word + runs.size
  spec count = longer.more_along - piece.more_along
  spec is_ready = job.is_along_x()
    and job.has_taken(piece, before, now)
    and job.has_runs(piece, piece.word, runs)
    and job.ends_at(piece, next - 1, 31)
    and job.joins_along(next - 1, 31)
    and now.word == piece.word
    and longer == Piece { ..piece, more_along: longer.more_along }
    and 0 < count <= 32
    and 0 <= next < now.pending.size
    and runs.size > 0
    and (every bit: Bit { has_bit32(run, bit) == (bit < count) })
    and (every bit in 0..count { now.has(next, bit) })
    and every bit in 0..count - 1 { job.joins_along(next, bit) }

  claim if is_ready {
    job.has_taken(longer, before, Rest {
      ..now,
      pending: now.pending.with_item_at(next, now.pending[next] ^ run),
    })
  }

  claim if is_ready {
    job.has_runs(longer, piece.word, runs + [run]) and job.ends_at(longer, next, count - 1)
  }

  claim if is_ready {
    every bit: Bit { before.has(next, bit) == now.has(next, bit) }
  }

  if not is_ready { return }
  prove before.has(next - 1, 31) and job.has(next - 1, 31) and job.has_next(next - 1, 31)
  prove now.has(next, count - 1) and before.has(next, count - 1) and job.layout.has(next, count - 1)
  prove job.layout.place(next)
    == Place { ..job.layout.place(next - 1), column: job.layout.place(next - 1).column + 1 }
  prove every bit: Bit { not job.covers(piece, next, bit) }
  prove every word: Int, bit: Bit {
    job.covers(longer, word, bit)
      == (job.covers(piece, word, bit) or (word == next and bit < count))
  }

  prove every word: Int, bit: Bit {
    if job.covers(longer, word, bit) { before.has(word, bit) }
  }

  prove job.is_whole(longer)
}

// A first row along y takes the next face.
proof fn takes_a_face(
  job: Job,
  piece: Piece,
  longer: Piece,
  before: Rest,
  now: Rest,
  after: Rest,
  next: Int,
) {
  spec last = next - job.layout.y_step
  spec is_ready = not job.is_along_x()
    and job.has_taken(piece, before, now)
    and job.ends_at(piece, last, piece.bit)
    and job.joins_along(last, piece.bit)
    and now.has(next, piece.bit)
    and longer == Piece { ..piece, more_along: longer.more_along }
    and longer.more_along == piece.more_along + 1
    and every word: Int, bit: Bit {
      after.has(word, bit) == (now.has(word, bit) and (word, bit) != (next, piece.bit))
    }

  claim if is_ready {
    job.has_taken(longer, before, after) and job.ends_at(longer, next, piece.bit)
  }

  claim if is_ready {
    job.goes_on(longer) == (job.goes_on(piece) and job.joins_across(next, piece.bit))
  }

  if not is_ready { return }
  prove before.has(last, piece.bit) and job.layout.has(last, piece.bit)
  prove before.has(next, piece.bit) and job.layout.has(next, piece.bit)
  prove every word: Int, bit: Bit {
    job.covers(longer, word, bit)
      == (job.covers(piece, word, bit) or (word == next and bit == piece.bit))
  }

  prove job.is_in_last_row(longer, next, piece.bit)

  prove job.is_whole(longer)
}

// A first row is as long as it can be if its last face isn't joined to one that was left.
proof fn row_ends(job: Job, piece: Piece, before: Rest, last: Int, last_bit: Int) {
  spec (next, next_bit) = (job.next_word(last, last_bit), job.next_bit(last_bit))

  claim if job.ends_at(piece, last, last_bit) and job.layout.has(piece.word, piece.bit) {
    not job.covers(piece, next, next_bit)
      and (job.is_long(piece, before)
        or (job.joins_along(last, last_bit) and before.has(next, next_bit)))
  }

  if not job.ends_at(piece, last, last_bit) { return }
}

proof fn row_is_a_column(job: Job, piece: Piece, last: Int) {
  claim if not job.is_along_x() and job.ends_at(piece, last, piece.bit) {
    job.has_column(piece, piece.word, last)
  }
}

proof fn column_goes_on(job: Job, piece: Piece, first: Int, last: Int) {
  claim if job.has_column(piece, first, last) {
    job.goes_on(piece) == every word: Int {
      if is_in_column(job.layout, first, last, word) { job.joins_across(word, piece.bit) }
    }
  }

  if not job.has_column(piece, first, last) { return }
}
