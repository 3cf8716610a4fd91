// Skins a chunk from its palette, by asking the rules about each kind of cell.

import masks
import ./greedy { Faces }
import ./layout { Bit, Layout, block_at, block_words, each_bit }
import ./mask { Mask, Views }
import ./mesher { mesh }
import ./palette { Codes, Kinds, Palette }
import ./rectangle { Rectangle }
import ./rules { Rules }
import ./shading { Shadows }
import ./space { Side }

// Some kinds that have a look on a side, and are hidden there by the same kinds.
data Group { side: Side, members: Kinds, hidden_by: Kinds }

pub fn palette_skin<Cell: Owned + Copy + Equal, Look: Owned + Copy + Equal>(
  rules: Rules<Cell, Look>,
  palette: Palette<Cell>,
) -> List<Rectangle<Look>> {
  palette.prefetch()
  count = palette.kinds.size
  var looks = List<Look?>(), groups = List<Group>()
  for side in Side.all {
    for code, kind in palette.kinds {
      look = if (palette.inside >> code) & 1 == 1 { rules.look(kind, side) } else { none }
      if look is not none {
        hidden_by = palette.kinds_where(neighbor => rules.hides(neighbor, kind, side))
        if hidden_by != palette.all() {
          join(edit groups, Group { side, members: u32(1) << code, hidden_by })
        }
      }

      looks.push(look)
    }
  }

  if groups.is_empty() { return [] }

  casters = palette.kinds_where(rules.casts_shade)
  layout = palette.layout
  shadows = Shadows(layout, palette.select(casters))
  interior = layout.interior()
  blank: List<Mask> = if palette.planes.is_empty() { [Mask(layout)] } else { [] }
  codes = Codes(layout, if blank.is_empty() { palette.planes } else { blank })
  var selected = List<(Kinds, Views)>()
  mesh(
    layout,
    shadows,
    (side, edit exposed) => {
      var is_first = true
      for group in groups {
        if group.side != side { continue }
        if selected.size > 8 { selected.clear() }
        members = if group.members == casters & palette.inside { casters } else { group.members }
        for kinds in [members, group.hidden_by] {
          if kinds != casters and not selected.any(entry => entry.0 == kinds) {
            selected.push((kinds, Views(layout, palette.select(kinds))))
          }
        }

        add_exposed(
          edit exposed,
          is_first,
          interior,
          views_of(members, selected, shadows).own(),
          views_of(group.hidden_by, selected, shadows).toward(side),
        )
        is_first = false
      }

      if is_first { exposed.fill(0) }
    },
    (side, blocks, edit faces) => keep_alike(
      edit faces,
      layout,
      codes,
      looks[Int(side) * count..][..count],
      side,
      blocks,
    ),
    (side, word, bit, _) => looks[Int(side) * count + codes.at(word, bit)]
      else panic("an exposed face has a look"),
  )
}

fn views_of(kinds: Kinds, selected: [(Kinds, Views)], shadows: Shadows) -> read Views {
  if selected.first_where(entry => entry.0 == kinds) is some(entry) {
    entry.1
  } else {
    shadows.casters
  }
}

fn join(edit groups: List<Group>, added: Group) {
  if edit groups.last_where(
    group => group.side == added.side and group.hidden_by == added.hidden_by
  ) is some(group) {
    group.members |= added.members
  } else {
    groups.push(added)
  }
}

simd fn add_exposed(
  edit exposed: [u32],
  is_first: Bool,
  interior: [u32],
  members: [u32],
  hiders: [u32],
) {
  require interior.size == exposed.size, members.size == exposed.size, hiders.size == exposed.size

  kept = if is_first { 0 } else { u32.max_value() }
  for number in 0..exposed.size / block_words {
    at = number * block_words
    (a, b, c, d) =
      (block_at(exposed, at), block_at(interior, at), block_at(members, at), block_at(hiders, at))
    for k in 0..block_words { exposed[at + k] = (a[k] & kept) | (b[k] & c[k] & ~d[k]) }
  }
}

simd fn keep_alike<Look: Owned + Equal>(
  edit faces: Faces,
  layout: Layout,
  codes: Codes,
  looks: [Look?],
  side: Side,
  blocks: [Size],
) {
  // A look such as NaN doesn't even match itself.
  always = if looks.any(look => look != look) { u32.max_value() } else { 0 }
  (along, across) = side.growth_directions()
  step: Size = layout.step(across)
  for start in blocks {
    keep_in_block(edit faces.joins_across, codes, looks, always, start, step, 0)
    if along == :plus_x {
      keep_in_block(edit faces.joins_along, codes, looks, always | (1 << 31), start, 0, 1)
    } else {
      keep_in_block(edit faces.joins_along, codes, looks, always, start, layout.y_step, 0)
    }
  }
}

inline fn keep_in_block<Look: Owned + Equal>(
  edit joins: [u32],
  codes: Codes,
  looks: [Look?],
  always: u32,
  start: Size,
  step: Size,
  shift: Bit,
) {
  var unsure = codes.differences(start, step, shift)
  joined = block_at(joins, start)
  for k in 0..block_words { unsure[k] = (unsure[k] | always) & joined[k] }
  each_bit(masks.bitmask_x16(k => unsure[k] != 0), k => each_bit(unsure[k], bit => {
    word = start + k
    next = codes.at(word + step + (bit + shift) / 32, (bit + shift) % 32)
    joins[word] ^= u32(Int(looks[codes.at(word, bit)] != looks[next])) << bit
  }))
}
