// Why the rectangles for a job's pieces are the skin of its side.

part of scene

pub spec fn Scene.draws_all(
  self,
  rectangles: [Rectangle<Look>],
  pieces: [Piece],
  side: Side,
) -> Bool {
  rectangles.size == pieces.size
    and every at in 0..pieces.size { @draws(rectangles[at], pieces[at], side) }
}

pub proof fn pieces_make_a_skin<Cell: Owned + Copy + Equal, Look: Owned + Copy + Equal>(
  scene: Scene<Cell, Look>,
  job: Job,
  pieces: [Piece],
  rectangles: [Rectangle<Look>],
) {
  spec is_ready = scene.has_job(job, true)
    and job.is_done(pieces)
    and scene.draws_all(rectangles, pieces, job.side)

  claim if is_ready {
    skins_sides(rectangles, scene.rules, scene.cells, Int(job.side), Int(job.side) + 1)
  }

  if not is_ready { return }
  prove every at in 0..pieces.size {
    rectangles[at].side == job.side and fits(scene.rules, scene.cells, rectangles[at])
  } by {
    rectangle_fits(scene, job, pieces[at], rectangles[at])
  }

  prove every at in 0..pieces.size { not could_grow(scene.rules, scene.cells, rectangles[at]) } by {
    rectangle_is_blocked(scene, job, pieces[at], rectangles[at])
  }

  prove every later in 0..pieces.size {
    every earlier in 0..later { precedes(rectangles[earlier], rectangles[later]) }
  } by {
    rectangles_are_in_order(
      scene,
      job,
      pieces[earlier],
      rectangles[earlier],
      pieces[later],
      rectangles[later],
    )
  }

  prove every cell: Point, side: Side {
    rectangles.count(rectangle => rectangle.covers(cell, side))
      == Int(side == job.side and exposes(scene.rules, scene.cells, cell, side))
  } by {
    face_is_covered(scene, job, pieces, rectangles, cell, side)
  }
}

pub proof fn starts_are_exposed<Cell: Owned + Copy + Equal, Look: Owned + Copy + Equal>(
  scene: Scene<Cell, Look>,
  job: Job,
  piece: Piece,
) {
  claim if scene.has_job(job, true) and job.is_whole(piece) {
    scene.exposes(job.side, piece.word, piece.bit)
  }

  if job.is_whole(piece) { piece_is_inside(job, piece, piece.word, piece.bit) }
}

spec fn Scene.has_drawn(self, job: Job, piece: Piece, rectangle: Rectangle<Look>) -> Bool {
  @has_job(job, true) and job.is_whole(piece) and @draws(rectangle, piece, job.side)
}

// The word and the bit of one of the region's cells.
pub spec fn bit_for(layout: Layout, cell: Point) -> (Int, Int) {
  opaque

  claim if layout.region.has(cell) {
    layout.has(result.0, result.1) and layout.cell(result.0, result.1) == cell
  }

  x = max(cell.x - layout.region.low.x, 0)
  proof each_place_has_a_word(layout, x / 32, cell.y, cell.z)
  (layout.word_at(x / 32, cell.y, cell.z), x % 32)
}

proof fn rectangle_has_its_bits<Cell: Owned + Copy + Equal, Look: Owned + Copy + Equal>(
  scene: Scene<Cell, Look>,
  job: Job,
  piece: Piece,
  rectangle: Rectangle<Look>,
  cell: Point,
) {
  spec found = bit_for(job.layout, cell)

  require scene.has_drawn(job, piece, rectangle)

  claim rectangle.side == job.side and rectangle.cells.is_one_thick(job.side)
  claim rectangle.cells.has(cell)
    == (job.layout.region.has(cell) and job.covers(piece, found.0, found.1))
}

proof fn face_is_covered<Cell: Owned + Copy + Equal, Look: Owned + Copy + Equal>(
  scene: Scene<Cell, Look>,
  job: Job,
  pieces: [Piece],
  rectangles: [Rectangle<Look>],
  cell: Point,
  side: Side,
) {
  require scene.has_job(job, true), job.is_done(pieces), rectangles.size == pieces.size
  require every at in 0..pieces.size { scene.has_drawn(job, pieces[at], rectangles[at]) }
  claim rectangles.count(rectangle => rectangle.covers(cell, side))
    == Int(side == job.side and exposes(scene.rules, scene.cells, cell, side))

  (word, bit) = bit_for(job.layout, cell)
  is_inside = side == job.side and job.layout.region.has(cell)
  prove every at in 0..pieces.size {
    rectangles[at].covers(cell, side) == (is_inside and job.covers(pieces[at], word, bit))
  }

  if not is_inside { return }
  faces_agree(scene, side, word, bit)
  prove rectangles.count(rectangle => rectangle.covers(cell, side))
    == pieces.count(piece => job.covers(piece, word, bit))
  prove pieces.count(piece => job.covers(piece, word, bit)) == Int(job.has(word, bit))
}

// Each face of a piece is joined to an earlier one, and so in the end to the first.
proof fn piece_is_alike<Cell: Owned + Copy + Equal, Look: Owned + Copy + Equal>(
  scene: Scene<Cell, Look>,
  job: Job,
  piece: Piece,
  word: Int,
  bit: Int,
) {
  require scene.has_job(job, true), job.is_whole(piece), job.covers(piece, word, bit)
  decreases job.spot(word, bit).along
    - job.spot(piece.word, piece.bit).along
    + job.spot(word, bit).across
    - job.spot(piece.word, piece.bit).across
  claim job.has(word, bit) and scene.are_alike(job.side, piece.word, piece.bit, word, bit, true)

  (spot, start) = (job.spot(word, bit), job.spot(piece.word, piece.bit))
  piece_is_inside(job, piece, word, bit)
  step_back(job.layout, word)
  if spot.across > start.across {
    piece_is_alike(scene, job, piece, word - job.step(), bit)
    prove job.joins_across(word - job.step(), bit)
  } else if spot.along > start.along {
    (last_word, last_bit) = (job.last_word(word, bit), job.last_bit(bit))
    prove job.covers(piece, last_word, last_bit)
      and job.spot(last_word, last_bit) == Spot { ..spot, along: spot.along - 1 }
    piece_is_alike(scene, job, piece, last_word, last_bit)
    prove job.joins_along(last_word, last_bit)
  }
}

proof fn piece_is_inside(job: Job, piece: Piece, word: Int, bit: Int) {
  require job.is_whole(piece), job.covers(piece, word, bit)
  claim job.layout.has(word, bit) and job.layout.has(piece.word, piece.bit) and job.has(word, bit)
}

proof fn rectangle_fits<Cell: Owned + Copy + Equal, Look: Owned + Copy + Equal>(
  scene: Scene<Cell, Look>,
  job: Job,
  piece: Piece,
  rectangle: Rectangle<Look>,
) {
  require scene.has_drawn(job, piece, rectangle)
  claim rectangle.side == job.side and fits(scene.rules, scene.cells, rectangle)

  prove every cell: Point {
    if rectangle.cells.has(cell) {
      gives(scene.rules, scene.cells, cell, job.side, rectangle.look, rectangle.shading)
    }
  } by {
    (word, bit) = bit_for(job.layout, cell)
    rectangle_has_its_bits(scene, job, piece, rectangle, cell)
    piece_is_alike(scene, job, piece, word, bit)
  }
}

proof fn rectangle_is_blocked<Cell: Owned + Copy + Equal, Look: Owned + Copy + Equal>(
  scene: Scene<Cell, Look>,
  job: Job,
  piece: Piece,
  rectangle: Rectangle<Look>,
) {
  require scene.has_drawn(job, piece, rectangle), job.is_blocked(piece)
  claim not could_grow(scene.rules, scene.cells, rectangle)

  prove every word: Int, bit: Bit {
    if job.is_in_last_row(piece, word, bit) and could_grow(scene.rules, scene.cells, rectangle) {
      job.joins_across(word, bit)
    }
  } by {
    next = word + job.step()
    cell = job.layout.cell(next, bit)
    piece_is_alike(scene, job, piece, word, bit)
    piece_is_inside(job, piece, word, bit)
    prove job.layout.touches(next, bit) and is_in_next_row(cell, rectangle.cells, job.side) by {
      cases job.side
    }

    prove exposes(scene.rules, scene.cells, cell, job.side)
      and gives(scene.rules, scene.cells, cell, job.side, rectangle.look, rectangle.shading)
    faces_agree(scene, job.side, next, bit)
    prove job.has(next, bit) and scene.are_alike(job.side, word, bit, next, bit, true)
  }
}

proof fn rectangles_are_in_order<Cell: Owned + Copy + Equal, Look: Owned + Copy + Equal>(
  scene: Scene<Cell, Look>,
  job: Job,
  piece: Piece,
  rectangle: Rectangle<Look>,
  later_piece: Piece,
  later: Rectangle<Look>,
) {
  require scene.has_drawn(job, piece, rectangle), scene.has_drawn(job, later_piece, later)
  require job.leaves(piece, later_piece.word, later_piece.bit)
  claim precedes(rectangle, later)

  (word, bit) = (later_piece.word, later_piece.bit)
  piece_is_inside(job, later_piece, word, bit)
  piece_is_inside(job, piece, piece.word, piece.bit)
  prove rectangle.cells.low.is_before(later.cells.low.x, later.cells.low.y, later.cells.low.z)
  if not is_after_first_row(later.cells.low, rectangle.cells, job.side) { return }

  (last_word, last_bit) = (job.last_word(word, bit), job.last_bit(bit))
  step_back(job.layout, word)
  prove job.covers(piece, last_word, last_bit)
      and job.has_next(last_word, last_bit)
      and not job.joins_along(last_word, last_bit) by {
    cases job.side
  }

  piece_is_alike(scene, job, piece, last_word, last_bit)
}

pub proof fn no_faces_need_no_rectangles<Cell: Owned + Copy + Equal, Look: Owned + Copy + Equal>(
  scene: Scene<Cell, Look>,
) {
  spec is_ready = scene.is_valid()
    and every side: Side, word: Int, bit: Bit { not scene.exposes(side, word, bit) }

  claim if is_ready { is_skin([], scene.rules, scene.cells) }

  if not is_ready { return }
  prove every cell: Point, side: Side { not exposes(scene.rules, scene.cells, cell, side) } by {
    (word, bit) = bit_for(scene.layout, cell)
    if scene.layout.region.has(cell) { faces_agree(scene, side, word, bit) }
  }
}
