// Turns the bits of exposed faces into the same rectangles as the plain mesher's, in its order.
//
// For each side in turn, its user writes the bits of the exposed faces, calls `join_exposed`,
// clears the joins between faces whose looks aren't equal, and calls `Pieces.add`.

import ../rectangle { Rectangle }
import ../rules { Rules }
import ../space { Point, Region, Side }
import ../specs/meaning { is_skin, sides_add_up, skins_sides }
import ../specs/scene {
  Scene, joins_follow_shading, pieces_make_a_skin, shading_agrees, starts_are_exposed,
}
import ../volume { Volume }
import ./codes { Codes }
import ./greedy { Faces, Job, Piece }
import ./joins { join_by_shading }
import ./layout { Bit, Layout }
import ./occupied { Occupied }
import ./shading { Shadows }

// Finds the words that have exposed faces, and joins the faces that have the same shading.
pub fn join_exposed<Cell: Owned + Copy + Equal, Look: Owned + Copy + Equal>(
  edit faces: Faces,
  edit occupied: Occupied,
  shadows: Shadows,
  side: Side,
  scene: ProofOnly<Scene<Cell, Look>>,
) {
  spec is_ready = scene.has_shadows(shadows) and scene.has_faces((old faces).pending, side)

  claim if is_ready {
    scene.has_job(Job { layout: scene.layout, side, faces }, false)
      and occupied.lists(faces.pending, scene.layout.word_count)
  }

  prove if is_ready {
    shadows.layout == scene.layout and faces.has_none_past(shadows.layout.word_count)
  }

  occupied.find(faces.pending[..shadows.layout.word_count])

  join_by_shading(edit faces, shadows, side, occupied.blocks())
  proof joins_follow_shading(scene, shadows, Job { layout: scene.layout, side, faces })
}

// The pieces of the sides so far. Each side's start at its entry in `ends`, and end at the next.
pub type Pieces { list: List<Piece>, ends: [Size; 7], jobs: ProofOnly<List<Job>> }

// Whether they cover the first `count` sides.
pub spec fn Pieces.cover<Cell: Owned + Copy + Equal, Look: Owned + Copy + Equal>(
  self,
  scene: Scene<Cell, Look>,
  count: Int,
) -> Bool {
  opaque
  0 <= count <= 6 and @jobs.size == count and @ends[count] == @list.size and every at in 0..count {
    @ends[at] <= @ends[at + 1] <= @list.size
      and Int(@jobs[at].side) == at
      and scene.has_job(@jobs[at], true)
      and @jobs[at].is_done(@list[@ends[at]..@ends[at + 1]])
  }
}

pub fn Pieces.new<Cell: Owned + Copy + Equal, Look: Owned + Copy + Equal>(
  scene: ProofOnly<Scene<Cell, Look>>,
) -> Pieces {
  claim result.cover(scene, 0)

  Pieces { list: [], ends: [0; 7], jobs: proof_only([]) }
}

// Merges the next side's faces.
pub fn Pieces.add<Cell: Owned + Copy + Equal, Look: Owned + Copy + Equal>(
  edit self,
  edit faces: Faces,
  occupied: Occupied,
  layout: Layout,
  side: Side,
  scene: ProofOnly<Scene<Cell, Look>>,
) {
  spec job = Job { layout, side, faces: old faces }
  spec is_ready = (old self).cover(scene, Int(side))
    and scene.has_job(job, true)
    and occupied.lists((old faces).pending, layout.word_count)

  claim if is_ready {
    @cover(scene, Int(side) + 1) and faces.has_none_past(layout.word_count)
  }

  // Terrain has about two pieces for each word, on each of the six sides.
  if @list.is_empty() { @list.reserve(12 * occupied.words().size) }
  faces.merge(layout, side, occupied.words(), edit @list)
  @ends[Int(side) + 1] = @list.size
  @jobs = proof_only(@jobs + [job])
}

// Where to find a face's look. `by_kind` has the looks of `count` kinds for each side in turn.
pub type Looks<Cell: Owned + Copy + Equal, Look: Owned + Copy + Equal> =
  | by_kind(looks: [Look?], count: Size, codes: Codes)
  | by_cell(read Rules<Cell, Look>, read Volume<Cell>)

pub spec fn Looks.are_of(self, scene: Scene<Cell, Look>) -> Bool {
  match self {
    :by_kind(looks, count, codes) => are_looks(looks, count, codes, scene)
    :by_cell(rules, cells) =>
      identical(rules, scene.rules) and identical(cells, scene.cells) and scene.is_valid()
  }
}

pub spec fn are_looks<Cell: Owned + Copy + Equal, Look: Owned + Copy + Equal>(
  looks: [Look?],
  count: Int,
  codes: Codes,
  scene: Scene<Cell, Look>,
) -> Bool {
  opaque
  every side: Side, word: Int, bit: Bit {
    at = Int(side) * count + codes.code(word, bit)
    if scene.layout.has(word, bit) {
      codes.code(word, bit) < count
        and 0 <= at < looks.size
        and looks[at] == scene.look(side, word, bit)
    }
  }
}

inline fn Looks.at(
  self,
  side: Side,
  word: Size,
  bit: Bit,
  cell: Point,
  scene: ProofOnly<Scene<Cell, Look>>,
) -> Look? {
  claim if @are_of(scene) and scene.layout.has(word, bit) and cell == scene.layout.cell(word, bit) {
    result == scene.look(side, word, bit)
  }

  match self {
    :by_kind(looks, count, codes) => looks[Int(side) * count + codes.at(word, bit)]
    :by_cell(rules, cells) => rules.look(cells.at(cell), side)
  }
}

// Draws the pieces of all six sides.
pub fn Pieces.rectangles<Cell: Owned + Copy + Equal, Look: Owned + Copy + Equal>(
  self,
  shadows: Shadows,
  looks: Looks<Cell, Look>,
  scene: ProofOnly<Scene<Cell, Look>>,
) -> List<Rectangle<Look>> {
  spec is_ready = @cover(scene, 6) and scene.has_shadows(shadows) and looks.are_of(scene)

  claim if is_ready { is_skin(result, scene.rules, scene.cells) }

  // Callers keep skins, so all the pieces are counted first, and this has no spare room.
  var skin = List<Rectangle<Look>>()
  skin.reserve_exact(@list.size)
  for at, side in Side.all {
    invariant if is_ready { skins_sides(skin, scene.rules, scene.cells, 0, at) }

    spec earlier = skin
    pieces = @list[@ends[at]..@ends[at + 1]]
    prove if is_ready {
      @jobs[at].side == side and scene.has_job(@jobs[at], true) and @jobs[at].is_done(pieces)
    }

    prove every piece in pieces {
      if is_ready { scene.exposes(side, piece.word, piece.bit) }
    } by {
      starts_are_exposed(scene, @jobs[at], piece)
    }

    add_rectangles(edit skin, pieces, shadows, side, looks, scene)
    spec added = skin[earlier.size..]
    prove if is_ready { skins_sides(added, scene.rules, scene.cells, at, at + 1) } by {
      pieces_make_a_skin(scene, @jobs[at], pieces, added)
    }

    // So the skin has one more side.
    proof sides_add_up(earlier, added, scene.rules, scene.cells, side)
  }

  skin
}

// Each way of finding looks gets its own copy of the loops.
simd fn add_rectangles<Cell: Owned + Copy + Equal, Look: Owned + Copy + Equal>(
  edit skin: List<Rectangle<Look>>,
  pieces: [Piece],
  shadows: Shadows,
  side: Side,
  looks: Looks<Cell, Look>,
  scene: ProofOnly<Scene<Cell, Look>>,
) {
  match looks {
    :by_kind(list, count, codes) => add_by_side(
      edit skin,
      pieces,
      shadows,
      side,
      Looks<Cell, Look>.by_kind(list, count, codes),
      scene,
    )
    :by_cell(rules, cells) =>
      add_by_side(edit skin, pieces, shadows, side, Looks<Cell, Look>.by_cell(rules, cells), scene)
  }
}

// So does each side, in which its directions are constants.
inline fn add_by_side<Cell: Owned + Copy + Equal, Look: Owned + Copy + Equal>(
  edit skin: List<Rectangle<Look>>,
  pieces: [Piece],
  shadows: Shadows,
  side: Side,
  looks: Looks<Cell, Look>,
  scene: ProofOnly<Scene<Cell, Look>>,
) {
  claim (old skin).is_prefix_of(skin)
  claim if can_draw(scene, pieces, shadows, side, looks) {
    scene.draws_all(skin[old skin.size..], pieces, side)
  }

  match side {
    :minus_x => add_side(edit skin, pieces, shadows, :minus_x, looks, scene)
    :plus_x => add_side(edit skin, pieces, shadows, :plus_x, looks, scene)
    :minus_y => add_side(edit skin, pieces, shadows, :minus_y, looks, scene)
    :plus_y => add_side(edit skin, pieces, shadows, :plus_y, looks, scene)
    :minus_z => add_side(edit skin, pieces, shadows, :minus_z, looks, scene)
    :plus_z => add_side(edit skin, pieces, shadows, :plus_z, looks, scene)
  }
}

spec fn can_draw<Cell: Owned + Copy + Equal, Look: Owned + Copy + Equal>(
  scene: Scene<Cell, Look>,
  pieces: [Piece],
  shadows: Shadows,
  side: Side,
  looks: Looks<Cell, Look>,
) -> Bool {
  scene.has_shadows(shadows)
    and looks.are_of(scene)
    and every piece in pieces { scene.exposes(side, piece.word, piece.bit) }
}

inline fn add_side<Cell: Owned + Copy + Equal, Look: Owned + Copy + Equal>(
  edit skin: List<Rectangle<Look>>,
  pieces: [Piece],
  shadows: Shadows,
  side: Side,
  looks: Looks<Cell, Look>,
  scene: ProofOnly<Scene<Cell, Look>>,
) {
  spec is_ready = can_draw(scene, pieces, shadows, side, looks)
  spec first = old skin.size

  claim (old skin).is_prefix_of(skin)
  claim if is_ready { scene.draws_all(skin[first..], pieces, side) }

  for piece in pieces {
    skin.prefetch(skin.size + 40)  // A new list is seldom in the cache.
    skin.push(rectangle_for(piece, shadows, side, looks, scene))
  }
}

inline fn rectangle_for<Cell: Owned + Copy + Equal, Look: Owned + Copy + Equal>(
  piece: Piece,
  shadows: Shadows,
  side: Side,
  looks: Looks<Cell, Look>,
  scene: ProofOnly<Scene<Cell, Look>>,
) -> Rectangle<Look> {
  claim if scene.has_shadows(shadows)
      and looks.are_of(scene)
      and scene.exposes(side, piece.word, piece.bit) {
    scene.draws(result, piece, side)
  }

  Piece { word, bit, more_along, more_across } = piece
  low = shadows.layout.cell_at(word, bit)
  high = match side {
    :minus_x | :plus_x => Point(low.x, low.y + more_along, low.z + more_across)
    :minus_y | :plus_y => Point(low.x + more_along, low.y, low.z + more_across)
    :minus_z | :plus_z => Point(low.x + more_along, low.y + more_across, low.z)
  }

  proof shading_agrees(scene, shadows, side, word, bit)
  look = looks.at(side, word, bit, low, scene) else panic("an exposed face has a look")
  Rectangle { side, cells: Region { low, high }, look, shading: shadows.shading(side, word, bit) }
}
