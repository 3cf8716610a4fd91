// Skins a chunk from its palette, by asking the rules about each kind of cell.

part lemmas/palette_skin

import ../rectangle { Rectangle }
import ../rules { Rules }
import ../space { Point, Side }
import ../specs/meaning { is_skin }
import ../specs/scene { Scene, no_faces_need_no_rectangles }
import ../volume { Volume }
import ./census { Census, is_kind_near }
import ./codes { Codes }
import ./exposer { Exposer, face_has_a_group, groups_of, has_looks, has_side_looks, is_of }
import ./greedy { Faces, Job }
import ./layout { Bit, Layout, block_at, block_words, is_set, occupied_words, take_lowest }
import ./mask { Mask }
import ./mesher { Pieces, are_looks, join_exposed }
import ./occupied { Occupied, is_in_blocks, lists_blocks }
import ./palette { Palette }
import ./shading { Shadows }

// `cells` are those that the palette stands for.
pub fn palette_skin<Cell: Owned + Copy + Equal, Look: Owned + Copy + Equal>(
  rules: Rules<Cell, Look>,
  palette: Palette<Cell>,
  cells: ProofOnly<Volume<Cell>>,
) -> List<Rectangle<Look>> {
  spec scene = Scene { rules, cells, layout: palette.layout }
  spec is_ready = scene.is_valid() and every point: Point {
    if cells.region.has(point) { palette.shows(point, cells.item(point)) }
  }

  claim if is_ready { is_skin(result, rules, cells) }

  prove if is_ready { is_of(palette, scene) }
  palette.prefetch()
  census = Census(palette)
  looks = looks_of(rules, palette, census)
  groups = groups_of(rules, palette, census, looks)
  if groups.is_empty() {
    prove every side: Side, word: Int, bit: Bit {
      not (is_ready and scene.exposes(side, word, bit))
    } by {
      face_has_a_group(scene, palette, groups, side, word, bit)
    }

    proof no_faces_need_no_rectangles(scene)
    return []
  }

  layout = palette.layout
  casters = palette.kinds_where(census.near, rules.casts_shade)
  shadows = Shadows(layout, palette.select(casters))
  prove every word: Int, bit: Int {
    if is_ready and layout.touches(word, bit) {
      is_kind_near(palette, palette.code_at(word, bit))
        and palette.holds(word, bit, scene.cell(word, bit))
    }
  }

  prove if is_ready { scene.has_shadows(shadows) }
  var exposer = Exposer(palette, census, casters, shadows.casters)

  // A palette of one kind has no planes, and its code is 0.
  blank: List<Mask> = if palette.planes.is_empty() { [Mask(layout)] } else { [] }
  codes = Codes(layout, if blank.is_empty() { palette.planes } else { blank })
  prove every word: Int, bit: Int {
    if layout.touches(word, bit) { codes.code(word, bit) == palette.code_at(word, bit) }
  }

  count = palette.kinds.size
  proof looks_are_found(scene, palette, looks, codes)

  goal: ProofOnly<Scene<Cell, Look>> = proof_only(scene)
  var faces = Faces(layout), occupied = Occupied(layout), pieces = Pieces.new(goal)
  for at, side in Side.all {
    invariant if is_ready {
      exposer.is_for(palette) and faces.has_none_past(layout.word_count) and pieces.cover(scene, at)
    }

    exposer.expose(palette, groups, side, edit faces.pending, goal)
    join_exposed(edit faces, edit occupied, shadows, side, goal)
    keep_alike(edit faces, layout, codes, looks, count, side, occupied.blocks(), goal)
    pieces.add(edit faces, occupied, layout, side, goal)
  }

  pieces.rectangles(shadows, :by_kind(looks, count, codes), goal)
}

// For each side in turn, each kind's look. The rules are only asked about the kinds that are
// inside, and the others get none.
fn looks_of<Cell: Owned + Copy + Equal, Look: Owned + Copy + Equal>(
  rules: Rules<Cell, Look>,
  palette: Palette<Cell>,
  census: Census,
) -> List<Look?> {
  spec is_ready = census.is_of(palette)

  claim if is_ready { has_looks(result, rules, palette) }

  var looks = List<Look?>()
  looks.reserve_exact(Side.all.size * palette.kinds.size)
  for at, side in Side.all {
    invariant looks.size == at * palette.kinds.size
    invariant every done: Side {
      if is_ready and Int(done) < at {
        has_side_looks(looks, rules, palette, done, palette.kinds.size)
      }
    }

    spec earlier = looks
    for code, kind in palette.kinds {
      invariant looks.size == earlier.size + code and earlier.is_prefix_of(looks)
      invariant if is_ready { has_side_looks(looks, rules, palette, side, code) }

      looks.push(if (census.inside >> code) & 1 == 1 { rules.look(kind, side) } else { none })
    }
  }

  looks
}

// Cells of one kind look alike, so this only compares looks where the kind changes. It also does at
// the end of a word, which `differences` can't see past.
simd fn keep_alike<Cell: Owned + Copy + Equal, Look: Owned + Copy + Equal>(
  edit faces: Faces,
  layout: Layout,
  codes: Codes,
  all_looks: [Look?],
  count: Size,
  side: Side,
  blocks: [Size],
  scene: ProofOnly<Scene<Cell, Look>>,
) {
  spec job = Job { layout, side, faces: old faces }
  spec is_ready = scene.has_job(job, false)
    and lists_blocks(blocks, (old faces).pending)
    and are_looks(all_looks, count, codes, scene)

  claim faces.pending == old faces.pending
  claim if is_ready { scene.keeps_alike(job, faces) }

  looks = all_looks[Int(side) * count..][..count]
  prove every word: Int, bit: Bit {
    if is_ready and job.has(word, bit) {
      look_by_code(looks, codes, word, bit) == scene.look(side, word, bit)
        and is_in_blocks(word, blocks)
    }
  }

  // A look such as NaN doesn't even match itself.
  always = if looks.any(look => look != look) { u32.max_value() } else { 0 }
  (along, across) = side.growth_directions()
  keep_in_blocks(edit faces.joins_across, codes, looks, always, blocks, layout.step(across), 0)
  prove every word: Int, bit: Bit {
    if is_ready and job.has(word, bit) {
      is_set(faces.joins_across, word, bit)
        == (job.joins_across(word, bit)
          and scene.look(side, word, bit) == scene.look(side, word + job.step(), bit))
    }
  }

  if along == :plus_x {
    keep_in_blocks(edit faces.joins_along, codes, looks, always | (1 << 31), blocks, 0, 1)
  } else {
    keep_in_blocks(edit faces.joins_along, codes, looks, always, blocks, layout.y_step, 0)
  }

  prove every word: Int, bit: Bit {
    if is_ready and job.has(word, bit) {
      is_set(faces.joins_along, word, bit)
        == (job.joins_along(word, bit)
          and scene.look(side, word, bit)
            == scene.look(side, job.next_word(word, bit), job.next_bit(bit)))
    }
  }
}

inline fn keep_in_blocks<Look: Owned + Copy + Equal>(
  edit joins: [u32],
  codes: Codes,
  looks: [Look?],
  always: u32,
  blocks: [Size],
  step: Size,
  shift: Bit,
) {
  spec is_ready = shift == 0 or (shift == 1 and has_bit32(always, 31))

  claim every word: Int, bit: Bit {
    if is_ready {
      is_set(joins, word, bit)
        == (is_set(old joins, word, bit)
          and (not is_in_blocks(word, blocks) or is_alike(looks, codes, word, bit, step, shift)))
    }
  }

  for start in blocks {
    keep_in_block(edit joins, codes, looks, always, start, step, shift)
  }
}

inline fn keep_in_block<Look: Owned + Copy + Equal>(
  edit joins: [u32],
  codes: Codes,
  looks: [Look?],
  always: u32,
  start: Size,
  step: Size,
  shift: Bit,
) {
  spec is_ready = shift == 0 or (shift == 1 and has_bit32(always, 31))

  claim every word: Int, bit: Bit {
    if is_ready {
      is_set(joins, word, bit)
        == (is_set(old joins, word, bit)
          and (not (start <= word < start + block_words)
            or is_alike(looks, codes, word, bit, step, shift)))
    }
  }

  differences = codes.differences(start, step, shift)
  var unsure = block_at(joins, start)
  for k in 0..block_words { unsure[k] &= differences[k] | always }

  var left = occupied_words(unsure)
  while left != 0 {
    invariant every word: Int, bit: Bit {
      if is_ready {
        is_set(joins, word, bit)
          == (is_set(old joins, word, bit)
            and (not (start <= word < start + block_words)
              or has_bit32(left, word - start)
              or is_alike(looks, codes, word, bit, step, shift)))
      }
    }

    decreases left

    k = take_lowest(edit left)
    joins[start + k] &= ~unlike_bits(unsure[k], codes, looks, start + k, step, shift)
  }
}

inline fn unlike_bits<Look: Owned + Copy + Equal>(
  bits: u32,
  codes: Codes,
  looks: [Look?],
  word: Size,
  step: Size,
  shift: Bit,
) -> u32 {
  claim every bit: Bit {
    has_bit32(result, bit)
      == (has_bit32(bits, bit) and not is_alike(looks, codes, word, bit, step, shift))
  }

  var left = bits, unlike: u32 = 0
  while left != 0 {
    invariant every bit: Bit {
      if has_bit32(left, bit) { has_bit32(bits, bit) }
    }

    invariant every bit: Bit {
      has_bit32(unlike, bit)
        == (has_bit32(bits, bit)
          and not has_bit32(left, bit)
          and not is_alike(looks, codes, word, bit, step, shift))
    }

    decreases left

    bit = take_lowest(edit left)
    next = codes.at(word + step + (bit + shift) / 32, (bit + shift) % 32)
    is_unlike = looks[codes.at(word, bit)] != looks[next]
    unlike |= u32(Int(is_unlike)) << bit
  }

  unlike
}
