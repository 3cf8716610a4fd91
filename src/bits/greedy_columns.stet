// Grows the pieces that face along x.

part of greedy

// Like take_rows, for faces that merge along y and then across z. The piece stays at one bit of its
// words.
inline fn Faces.take_columns(
  edit self,
  layout: Layout,
  word: Size,
  edit left: u32,
  job: ProofOnly<Job>,
) -> Piece {
  spec before = Rest { pending: old @pending, word, left: old left }
  spec is_ready = job.has_joins_of(old self)
    and not job.is_along_x()
    and job.layout == layout
    and job.is_open(before)

  require left != 0
  claim left < old left
  claim @pending.size == old @pending.size
  claim if is_ready {
    job.is_next(result, before, Rest { pending: @pending, word, left })
  }

  bit: Bit = left.trailing_zeros()
  face = u32(1) << bit
  left = without_run(left, face)

  var piece = Piece { word, bit, more_along: 0, more_across: 0 }
  var last: Int = word, goes_on = @joins_across[word] & face != 0
  proof takes_a_run(job, piece, before, face)
  while @joins_along[last] & @pending[last + layout.y_step] & face != 0 {
    invariant @pending.size == old @pending.size
      and (piece.word, piece.bit) == (word, bit)
      and last >= word
    invariant if is_ready {
      job.has_taken(piece, before, Rest { pending: @pending, word, left })
    }

    invariant if is_ready {
      job.ends_at(piece, last, bit) and goes_on == job.goes_on(piece)
    }

    decreases @pending.size - last

    spec now = Rest { pending: @pending, word, left }
    spec shorter = piece
    last += layout.y_step
    piece.more_along += 1
    @pending[last] ^= face
    goes_on &= @joins_across[last] & face != 0

    proof takes_a_face(job, shorter, piece, before, now, Rest { ..now, pending: @pending }, last)
  }

  prove not (has_bit32(@joins_along[last], bit) and has_bit32(@pending[last + layout.y_step], bit))
  proof row_ends(job, piece, before, last, bit)
  prove if is_ready { job.is_long(piece, before) }
  proof row_is_a_column(job, piece, last)
  if not goes_on { return piece }
  Piece {
    ..piece,
    more_across: @take_columns_across(
      piece,
      layout,
      last,
      job,
      proof_only(before),
      proof_only(left),
    ),
  }
}

// Grows a piece of one row that ends at `end`, and is known to join the next row. Returns how many
// more rows it has.
inline fn Faces.take_columns_across(
  edit self,
  piece: Piece,
  layout: Layout,
  end: Int,
  job: ProofOnly<Job>,
  before: ProofOnly<Rest>,
  left: ProofOnly<u32>,
) -> Int {
  spec is_ready = job.has_joins_of(old self)
    and job.layout == layout
    and not job.is_along_x()
    and job.has_taken(piece, before, Rest { pending: old @pending, word: piece.word, left })
    and job.has_column(piece, piece.word, end)
    and piece.more_across == 0
    and job.goes_on(piece)

  claim @pending.size == old @pending.size
  claim if is_ready {
    job.has_taken(Piece { ..piece, more_across: result }, before, Rest {
      pending: @pending,
      word: piece.word,
      left,
    }) and job.is_blocked(Piece { ..piece, more_across: result })
  }

  var first: Int = piece.word, last = end, more_across = 0, goes_on = true
  while goes_on {
    decreases @pending.size - first
    invariant if is_ready {
      job.has_taken(Piece { ..piece, more_across }, before, Rest {
        pending: @pending,
        word: piece.word,
        left,
      })
    }

    invariant if is_ready { job.has_column(Piece { ..piece, more_across }, first, last) }
    invariant if is_ready { goes_on == job.goes_on(Piece { ..piece, more_across }) }

    spec now = Rest { pending: @pending, word: piece.word, left }
    spec shorter = Piece { ..piece, more_across }
    first += layout.z_step
    last += layout.z_step
    more_across += 1
    prove if is_ready { is_in_column(layout, first, last, last) }
    goes_on = @flip_column(layout, first, last, piece.bit)
    prove every word: Int, bit: Bit {
      if is_ready {
        job.is_in_last_row(shorter, word - job.step(), bit)
          == (bit == piece.bit and is_in_column(layout, first, last, word))
      }
    }

    proof grows_across(job, shorter, Piece { ..piece, more_across }, before, now, Rest {
      ..now,
      pending: @pending,
    })

    prove if is_ready { job.has_column(Piece { ..piece, more_across }, first, last) }
    proof column_goes_on(job, Piece { ..piece, more_across }, first, last)
  }

  more_across
}

// Flips one bit in each word of a column. Returns whether all of those faces join across.
inline fn Faces.flip_column(edit self, layout: Layout, first: Int, last: Int, bit: Bit) -> Bool {
  spec is_ready = is_in_column(layout, first, last, last)

  require 0 <= first <= last < @pending.size
  claim @pending.size == old @pending.size
  claim every word: Int, other: Bit {
    if is_ready {
      is_set(@pending, word, other)
        == (is_set(old @pending, word, other)
          != (other == bit and is_in_column(layout, first, last, word)))
    }
  }

  claim if is_ready {
    result == every word: Int {
      if is_in_column(layout, first, last, word) { is_set(@joins_across, word, bit) }
    }
  }

  face = u32(1) << bit
  var at = first, goes_on = face
  loop {
    invariant @pending.size == old @pending.size and goes_on & ~face == 0
    invariant if is_ready { is_in_column(layout, first, last, at) }
    invariant every word: Int, other: Bit {
      if is_ready {
        is_set(@pending, word, other)
          == (is_set(old @pending, word, other)
            != (other == bit and word < at and is_in_column(layout, first, last, word)))
      }
    }

    invariant if is_ready {
      (goes_on != 0) == every word: Int {
        if word < at and is_in_column(layout, first, last, word) {
          is_set(@joins_across, word, bit)
        }
      }
    }

    decreases @pending.size - at

    @pending[at] ^= face
    goes_on &= @joins_across[at]
    if at == last { return goes_on != 0 }
    at += layout.y_step
  }
}
