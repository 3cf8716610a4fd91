// What the fast mesher's bits should be for some cells and rules. This is only for proofs.

part lemmas/scene_shading, lemmas/scene_pieces

import ../bits/greedy { Faces, Job, Piece }
import ../bits/joins { is_joined_by_shading }
import ../bits/layout { Bit, Layout, each_place_has_a_word, is_set, step_back }
import ../bits/shading {
  Front, Shadows, is_even_across, is_even_along, offset_in_front, shading_by,
}
import ../plain/corners { plain_shading }
import ../rectangle { Rectangle, Shading }
import ../rules { Rules }
import ../space { Point, Side }
import ../volume { Volume }
import ./meaning {
  Spot, could_grow, exposes, fits, gives, is_after_first_row, is_in_next_row, is_skin, precedes,
  skins_sides, spot_of,
}

pub spec data Scene<Cell: Owned + Copy + Equal, Look: Owned + Copy + Equal> {
  rules: Rules<Cell, Look>,
  cells: Volume<Cell>,
  layout: Layout,
}

// Whether the cells are those of the layout's region and its border.
pub spec fn Scene.is_valid(self) -> Bool { @cells.region == @layout.region.with_border() }

// The cell that a bit stands for.
pub spec fn Scene.cell(self, word: Int, bit: Int) -> Cell {
  opaque

  claim if @is_valid() and @layout.touches(word, bit) {
    identical(result, @cells.item(@layout.cell(word, bit)))
  }

  point = @layout.cell(word, bit)
  @cells.item(if @cells.region.has(point) { point } else { @cells.region.low })
}

pub spec fn Scene.look(self, side: Side, word: Int, bit: Int) -> Look? {
  @rules.look(@cell(word, bit), side)
}

pub spec fn Scene.shading(self, side: Side, word: Int, bit: Int) -> Shading {
  opaque
  point = @layout.cell(word, bit)
  if @cells.region.surrounds(point) {
    plain_shading(@cells, point, side, @rules.casts_shade)
  } else {
    [0; 4]
  }
}

pub spec fn Scene.exposes(self, side: Side, word: Int, bit: Int) -> Bool {
  @layout.has(word, bit)
    and @look(side, word, bit) is not none
    and not @rules.hides(@cell(word + @layout.step(side), bit + side.dx), @cell(word, bit), side)
}

// Whether some words have just the faces that are exposed on a side.
pub spec fn Scene.has_faces(self, words: [u32], side: Side) -> Bool {
  every word: Int, bit: Bit { is_set(words, word, bit) == @exposes(side, word, bit) }
}

pub spec fn Scene.has_shadows(self, shadows: Shadows) -> Bool {
  opaque
  @is_valid() and shadows.layout == @layout and every word: Int, bit: Int {
    if @layout.touches(word, bit) {
      shadows.casters.mask.has(@layout, word, bit) == @rules.casts_shade(@cell(word, bit))
    }
  }
}

// Whether a job has the exposed faces, and joins those that have the same shading. With
// `by_look`, they have to have the same look too.
pub spec fn Scene.has_job(self, job: Job, by_look: Bool) -> Bool {
  opaque

  claim if result { job.is_sound() }

  @is_valid()
    and job.layout == @layout
    and @has_faces(job.faces.pending, job.side)
    and (every word: Int, bit: Bit {
      if job.has(word, bit) {
        job.joins_along(word, bit)
          == (job.has_next(word, bit)
            and @are_alike(
              job.side,
              word,
              bit,
              job.next_word(word, bit),
              job.next_bit(bit),
              by_look,
            ))
      }
    })
    and every word: Int, bit: Bit {
      if job.has(word, bit) {
        job.joins_across(word, bit)
          == (job.has(word + job.step(), bit)
            and @are_alike(job.side, word, bit, word + job.step(), bit, by_look))
      }
    }
}

pub spec fn Scene.are_alike(
  self,
  side: Side,
  word: Int,
  bit: Int,
  other_word: Int,
  other_bit: Int,
  by_look: Bool,
) -> Bool {
  @shading(side, word, bit) == @shading(side, other_word, other_bit)
    and (not by_look or @look(side, word, bit) == @look(side, other_word, other_bit))
}

// Whether some faces are a job's, without the joins between those whose looks aren't equal.
pub spec fn Scene.keeps_alike(self, job: Job, faces: Faces) -> Bool {
  opaque

  claim if result and @has_job(job, false) { @has_job(Job { ..job, faces }, true) }

  faces.pending == job.faces.pending
    and (every word: Int, bit: Bit {
      if job.has(word, bit) {
        is_set(faces.joins_along, word, bit)
          == (job.joins_along(word, bit)
            and @look(job.side, word, bit)
              == @look(job.side, job.next_word(word, bit), job.next_bit(bit)))
      }
    })
    and every word: Int, bit: Bit {
      if job.has(word, bit) {
        is_set(faces.joins_across, word, bit)
          == (job.joins_across(word, bit)
            and @look(job.side, word, bit) == @look(job.side, word + job.step(), bit))
      }
    }
}

// Whether a rectangle is the one for a piece.
pub spec fn Scene.draws(self, rectangle: Rectangle<Look>, piece: Piece, side: Side) -> Bool {
  opaque
  (low, high) = (spot_of(rectangle.cells.low, side), spot_of(rectangle.cells.high, side))
  rectangle.side == side
    and rectangle.cells.low == @layout.cell(piece.word, piece.bit)
    and (high.along, high.across, high.depth)
      == (low.along + piece.more_along, low.across + piece.more_across, low.depth)
    and @look(side, piece.word, piece.bit) == rectangle.look
    and @shading(side, piece.word, piece.bit) == rectangle.shading
}

// A bit is exposed just if its cell's face is.
proof fn faces_agree<Cell: Owned + Copy + Equal, Look: Owned + Copy + Equal>(
  scene: Scene<Cell, Look>,
  side: Side,
  word: Int,
  bit: Int,
) {
  require scene.is_valid(), scene.layout.touches(word, bit), 0 <= bit < 32
  claim scene.exposes(side, word, bit)
    == exposes(scene.rules, scene.cells, scene.layout.cell(word, bit), side)

  if not scene.layout.has(word, bit) { return }
  step_back(scene.layout, word)
}
