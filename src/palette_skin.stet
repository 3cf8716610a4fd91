// Skins a chunk from its palette, by asking the rules about each kind of cell.

import ./mask { Mask, Views, margin }
import ./mesher { mesh }
import ./palette { Kinds, Palette }
import ./rectangle { Rectangle }
import ./rules { Rules }
import ./space { Side }

// Some kinds that have a look on a side, and are hidden there by the same kinds.
data Group { side: Side, members: Kinds, hidden_by: Kinds }

pub fn palette_skin<Cell: Owned + Copy + Equal, Look: Owned + Copy + Equal>(
  rules: Rules<Cell, Look>,
  palette: Palette<Cell>,
) -> List<Rectangle<Look>> {
  count = palette.kinds.size
  var looks = List<Look?>(), groups = List<Group>()
  for side in Side.all {
    for code, kind in palette.kinds {
      look = if (palette.inside >> code) & 1 == 1 { rules.look(kind, side) } else { none }
      if look is not none {
        hidden_by = palette.kinds_where(neighbor => rules.hides(neighbor, kind, side))
        if hidden_by != palette.all() {
          join(edit groups, Group { side, members: u32(1) << code, hidden_by })
        }
      }

      looks.push(look)
    }
  }

  if groups.is_empty() { return [] }

  casters = palette.kinds_where(rules.casts_shade)
  var sets: List<Kinds> = [casters]
  for group in groups {
    sets.push_unique(group.members)
    sets.push_unique(group.hidden_by)
  }

  layout = palette.layout
  views = sets.map(kinds => Views(layout, palette.select(kinds)))
  interior = layout.interior()
  seams = [
    seams_toward(palette, :plus_x),
    seams_toward(palette, :plus_y),
    seams_toward(palette, :plus_z),
  ]
  is_odd = looks.any(look => look != look)
  mesh(
    layout,
    views[0],
    (side, edit exposed) => {
      exposed.fill(0)
      for group in groups {
        if group.side != side { continue }
        members = views[sets.find(group.members) else panic("it was listed")].own()
        hiders = views[sets.find(group.hidden_by) else panic("it was listed")].toward(side)
        add_exposed(edit exposed, interior, members, hiders)
      }
    },
    (side, direction, words, edit joins) => keep_alike(
      palette,
      looks[Int(side) * count..][..count],
      if is_odd { interior } else { seams[Int(direction) / 2] },
      direction,
      words,
      edit joins,
    ),
    (side, word, bit, _) => looks[Int(side) * count + palette.code_at(word, bit)]
      else panic("an exposed face has a look"),
  )
}

fn join(edit groups: List<Group>, added: Group) {
  if edit groups.last_where(
    group => group.side == added.side and group.hidden_by == added.hidden_by
  ) is some(group) {
    group.members |= added.members
  } else {
    groups.push(added)
  }
}

simd fn add_exposed(edit exposed: [u32], interior: [u32], members: [u32], hiders: [u32]) {
  require interior.size == exposed.size, members.size == exposed.size, hiders.size == exposed.size

  for at in 0..exposed.size { exposed[at] |= interior[at] & members[at] & ~hiders[at] }
}

// Marks the cells whose neighbor in a direction may be of another kind.
simd fn seams_toward<Cell: Owned + Copy + Equal>(
  palette: Palette<Cell>,
  direction: Side,
) -> List<u32> {
  layout = palette.layout
  var seams = List.filled(layout.word_count, u32(direction.dx) << 31)
  for plane in palette.planes {
    own = plane.words[margin(layout)..][..seams.size]
    next = plane.words[margin(layout) + layout.step(direction)..][..seams.size]
    if direction == :plus_x {
      for at in 0..seams.size { seams[at] |= own[at] ^ (own[at] >> 1) }
    } else {
      for at in 0..seams.size { seams[at] |= own[at] ^ next[at] }
    }
  }

  seams
}

simd fn keep_alike<Cell: Owned + Copy + Equal, Look: Owned + Copy + Equal>(
  palette: Palette<Cell>,
  looks: [Look?],
  seams: [u32],
  direction: Side,
  words: [Size],
  edit joins: [u32],
) {
  step = 32 * palette.layout.step(direction) + direction.dx
  for word in words {
    var left = joins[word] & seams[word]
    while left != 0 {
      bit = left.trailing_zeros()
      left &= left - 1
      next = 32 * word + bit + step
      differs = looks[palette.code_at(word, bit)] != looks[palette.code_at(next / 32, next % 32)]
      joins[word] ^= u32(Int(differs)) << bit
    }
  }
}
