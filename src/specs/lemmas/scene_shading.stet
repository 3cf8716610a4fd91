// Why the shading of bits is that of their cells.

part of scene

pub proof fn shading_agrees<Cell: Owned + Copy + Equal, Look: Owned + Copy + Equal>(
  scene: Scene<Cell, Look>,
  shadows: Shadows,
  side: Side,
  word: Int,
  bit: Int,
) {
  claim if scene.has_shadows(shadows) and scene.layout.has(word, bit) {
    shadows.shading_at(side, word, bit) == scene.shading(side, word, bit)
  }

  if not (scene.has_shadows(shadows) and scene.layout.has(word, bit)) { return }
  fronts_agree(scene, shadows, side, word, bit)
  front_gives_shading(scene, scene.layout.cell(word, bit), side)
}

pub proof fn joins_follow_shading<Cell: Owned + Copy + Equal, Look: Owned + Copy + Equal>(
  scene: Scene<Cell, Look>,
  shadows: Shadows,
  job: Job,
) {
  spec is_ready = scene.has_shadows(shadows)
    and job.layout == scene.layout
    and scene.has_faces(job.faces.pending, job.side)
    and is_joined_by_shading(job, shadows)

  claim if is_ready { scene.has_job(job, false) }

  if not is_ready { return }
  side = job.side
  prove every word: Int, bit: Bit {
    if job.has(word, bit) {
      job.joins_along(word, bit)
        == (job.has_next(word, bit)
          and scene.shading(side, word, bit)
            == scene.shading(side, job.next_word(word, bit), job.next_bit(bit)))
    }
  } by {
    even_along_is_alike(scene, shadows, job, word, bit)
  }

  prove every word: Int, bit: Bit {
    if job.has(word, bit) {
      job.joins_across(word, bit)
        == (job.has(word + job.step(), bit)
          and scene.shading(side, word, bit) == scene.shading(side, word + job.step(), bit))
    }
  } by {
    even_across_is_alike(scene, shadows, job, word, bit)
  }
}

proof fn even_along_is_alike<Cell: Owned + Copy + Equal, Look: Owned + Copy + Equal>(
  scene: Scene<Cell, Look>,
  shadows: Shadows,
  job: Job,
  word: Int,
  bit: Int,
) {
  spec (side, next_word, next_bit) = (job.side, job.next_word(word, bit), job.next_bit(bit))
  spec (own, next) = (shadows.front(side, word, bit), shadows.front(side, next_word, next_bit))

  require scene.has_shadows(shadows), job.layout == scene.layout, scene.layout.has(word, bit)

  claim if job.has_next(word, bit) and scene.layout.has(next_word, next_bit) {
    (is_even_along(own) and is_even_along(next))
      == (scene.shading(side, word, bit) == scene.shading(side, next_word, next_bit))
  }

  if not (job.has_next(word, bit) and scene.layout.has(next_word, next_bit)) { return }
  shading_agrees(scene, shadows, side, word, bit)
  fronts_agree(scene, shadows, side, word, bit)
  fronts_overlap(scene, scene.layout.cell(word, bit), scene.layout.cell(next_word, next_bit), side)
  shared_corners_agree(own, next, side)
}

proof fn even_across_is_alike<Cell: Owned + Copy + Equal, Look: Owned + Copy + Equal>(
  scene: Scene<Cell, Look>,
  shadows: Shadows,
  job: Job,
  word: Int,
  bit: Int,
) {
  spec (side, next_word) = (job.side, word + job.step())
  spec (own, next) = (shadows.front(side, word, bit), shadows.front(side, next_word, bit))

  require scene.has_shadows(shadows), job.layout == scene.layout, scene.layout.has(word, bit)

  claim if scene.layout.has(next_word, bit) {
    (is_even_across(own) and is_even_across(next))
      == (scene.shading(side, word, bit) == scene.shading(side, next_word, bit))
  }

  if not scene.layout.has(next_word, bit) { return }
  shading_agrees(scene, shadows, side, word, bit)
  fronts_agree(scene, shadows, side, word, bit)
  fronts_overlap(scene, scene.layout.cell(word, bit), scene.layout.cell(next_word, bit), side)
  shared_corners_agree(own, next, side)
}

spec fn is_next_along(own: Front, next: Front) -> Bool {
  every row in 0..3 { own[row][1] == next[row][0] and own[row][2] == next[row][1] }
}

spec fn is_next_across(own: Front, next: Front) -> Bool { own[1] == next[0] and own[2] == next[1] }

// Neighboring faces agree on the corners that they share.
proof fn shared_corners_agree(own: Front, next: Front, side: Side) {
  spec are_same = shading_by(own, side) == shading_by(next, side)

  claim if is_next_along(own, next) { are_same == (is_even_along(own) and is_even_along(next)) }
  claim if is_next_across(own, next) { are_same == (is_even_across(own) and is_even_across(next)) }
}

spec fn Scene.front(self, cell: Point, side: Side) -> Front {
  opaque
  [@front_row(cell, side, -1), @front_row(cell, side, 0), @front_row(cell, side, 1)]
}

spec fn Scene.front_row(self, cell: Point, side: Side, across: Int) -> [Bool; 3] {
  [@casts(cell, side, -1, across), @casts(cell, side, 0, across), @casts(cell, side, 1, across)]
}

spec fn Scene.casts(self, cell: Point, side: Side, along: Int, across: Int) -> Bool {
  (dx, dy, dz) = offset_in_front(side, along, across)
  @casts_at(cell.x + dx, cell.y + dy, cell.z + dz)
}

spec fn Scene.casts_at(self, x: Int, y: Int, z: Int) -> Bool {
  opaque
  (low, high) = (@cells.region.low, @cells.region.high)
  low.x <= x <= high.x
    and low.y <= y <= high.y
    and low.z <= z <= high.z
    and @rules.casts_shade(@cells.item(Point { x, y, z }))
}

proof fn fronts_overlap<Cell: Owned + Copy + Equal, Look: Owned + Copy + Equal>(
  scene: Scene<Cell, Look>,
  cell: Point,
  next: Point,
  side: Side,
) {
  spec (a, b) = (spot_of(cell, side), spot_of(next, side))

  claim if (b.along, b.across, b.depth) == (a.along + 1, a.across, a.depth) {
    is_next_along(scene.front(cell, side), scene.front(next, side))
  }

  claim if (b.along, b.across, b.depth) == (a.along, a.across + 1, a.depth) {
    is_next_across(scene.front(cell, side), scene.front(next, side))
  }
}

proof fn front_gives_shading<Cell: Owned + Copy + Equal, Look: Owned + Copy + Equal>(
  scene: Scene<Cell, Look>,
  cell: Point,
  side: Side,
) {
  require scene.cells.region.surrounds(cell)
  claim plain_shading(scene.cells, cell, side, scene.rules.casts_shade)
    == shading_by(scene.front(cell, side), side)
}

proof fn fronts_agree<Cell: Owned + Copy + Equal, Look: Owned + Copy + Equal>(
  scene: Scene<Cell, Look>,
  shadows: Shadows,
  side: Side,
  word: Int,
  bit: Int,
) {
  require scene.has_shadows(shadows), scene.layout.has(word, bit)
  claim shadows.front(side, word, bit) == scene.front(scene.layout.cell(word, bit), side)

  cell = scene.layout.cell(word, bit)
  prove every along in -1..2 {
    every across in -1..2 {
      shadows.casts(side, word, bit, along, across) == scene.casts(cell, side, along, across)
    }
  } by {
    (dx, dy, dz) = offset_in_front(side, along, across)
    casters_agree(scene, shadows, word, bit, dx, dy, dz)
  }
}

proof fn casters_agree<Cell: Owned + Copy + Equal, Look: Owned + Copy + Equal>(
  scene: Scene<Cell, Look>,
  shadows: Shadows,
  word: Int,
  bit: Int,
  dx: Int,
  dy: Int,
  dz: Int,
) {
  spec cell = scene.layout.cell(word, bit)
  spec near = scene.layout.word_toward(word, dy, dz)

  require scene.has_shadows(shadows),
    scene.layout.has(word, bit),
    -1 <= dx <= 1,
    -1 <= dy <= 1,
    -1 <= dz <= 1

  claim shadows.casters.mask.has(scene.layout, near, bit + dx)
    == scene.casts_at(cell.x + dx, cell.y + dy, cell.z + dz)

  between = scene.layout.word_toward(word, dy, 0)
  step_back(scene.layout, word)
  step_back(scene.layout, between)
  prove scene.layout.touches(near, bit + dx)
  prove scene.layout.cell(near, bit + dx)
    == Point { x: cell.x + dx, y: cell.y + dy, z: cell.z + dz }
}
