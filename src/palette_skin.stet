// Skins a chunk from its palette, by asking the rules about each kind of cell.

import masks
import ./codes { Codes }
import ./greedy { Faces }
import ./layout { Bit, Layout, block_at, block_words, each_bit }
import ./mask { Mask, Views }
import ./mesher { mesh }
import ./palette { Kinds, Palette }
import ./rectangle { Rectangle }
import ./rules { Rules }
import ./shading { Shadows }
import ./space { Side }

// Some kinds that have a look on a side, and are hidden there by the same kinds.
data Group { side: Side, members: Kinds, hidden_by: Kinds }

pub fn palette_skin<Cell: Owned + Copy + Equal, Look: Owned + Copy + Equal>(
  rules: Rules<Cell, Look>,
  palette: Palette<Cell>,
) -> List<Rectangle<Look>> {
  palette.prefetch()
  count = palette.kinds.size
  looks = looks_of(rules, palette)
  groups = groups_of(rules, palette, looks)
  if groups.is_empty() { return [] }

  layout = palette.layout
  casters = palette.kinds_where(rules.casts_shade)
  shadows = Shadows(layout, palette.select(casters))
  var exposer = Exposer { interior: layout.interior(), casters, caster_views: shadows.casters }

  // A palette of one kind has no planes, and its code is 0.
  blank: List<Mask> = if palette.planes.is_empty() { [Mask(layout)] } else { [] }
  codes = Codes(layout, if blank.is_empty() { palette.planes } else { blank })
  mesh(
    layout,
    shadows,
    (side, edit exposed) => exposer.expose(palette, groups, side, edit exposed),
    (side, blocks, edit faces) => {
      keep_alike(edit faces, layout, codes, looks.chunk(Int(side), count), side, blocks)
    },
    (side, word, bit, _) => looks[Int(side) * count + codes.at(word, bit)]
      else panic("an exposed face has a look"),
  )
}

// For each side in turn, each kind's look. The rules aren't asked about a kind that has only been
// in the border, since a background may have no look to give.
fn looks_of<Cell: Owned + Copy + Equal, Look: Owned + Copy + Equal>(
  rules: Rules<Cell, Look>,
  palette: Palette<Cell>,
) -> List<Look?> {
  var looks = List<Look?>()
  looks.reserve_exact(Side.all.size * palette.kinds.size)
  for side in Side.all {
    for code, kind in palette.kinds {
      looks.push(if (palette.inside >> code) & 1 == 1 { rules.look(kind, side) } else { none })
    }
  }

  looks
}

// Leaves out the kinds that every neighbor hides.
fn groups_of<Cell: Owned + Copy + Equal, Look: Owned + Copy + Equal>(
  rules: Rules<Cell, Look>,
  palette: Palette<Cell>,
  looks: [Look?],
) -> List<Group> {
  var groups = List<Group>()
  for side in Side.all {
    first = groups.size
    for code, kind in palette.kinds {
      if looks[Int(side) * palette.kinds.size + code] is none { continue }

      hidden_by = palette.kinds_where(neighbor => rules.hides(neighbor, kind, side))
      if edit groups[first..].first_where(other => other.hidden_by == hidden_by) is some(group) {
        group.members |= u32(1) << code
      } else if hidden_by != palette.all() {
        groups.push(Group { side, members: u32(1) << code, hidden_by })
      }
    }
  }

  groups
}

// Finds the groups' exposed faces. They mostly ask for the same few sets of kinds, so it keeps
// those that it has selected. In many games, the kinds that cast shade are the only set that's
// needed.
type Exposer {
  interior: List<u32>,
  casters: Kinds,
  caster_views: read Views,
  selected: List<Kinds> = [],
  views: List<Views> = [],
}

// Arbitrary rules can ask for hundreds of sets, so they're forgotten once there are more than this.
const most_selected = 8

fn Exposer.expose<Cell: Owned + Copy + Equal>(
  edit self,
  palette: Palette<Cell>,
  groups: [Group],
  side: Side,
  edit exposed: [u32],
) {
  var is_first = true
  for group in groups {
    if group.side != side { continue }
    if @selected.size > most_selected { (@selected, @views) = ([], []) }

    members = if group.members == @casters & palette.inside { @casters } else { group.members }
    @select(palette, members)
    @select(palette, group.hidden_by)
    hiders = @views_of(group.hidden_by).toward(side)
    add_exposed(edit exposed, is_first, @interior, @views_of(members).own(), hiders)
    is_first = false
  }

  if is_first { exposed.fill(0) }
}

fn Exposer.select<Cell: Owned + Copy + Equal>(edit self, palette: Palette<Cell>, kinds: Kinds) {
  if kinds == @casters or @selected.has(kinds) { return }
  @selected.push(kinds)
  @views.push(Views(palette.layout, palette.select(kinds)))
}

fn Exposer.views_of(self, kinds: Kinds) -> read Views {
  if kinds == @casters { return @caster_views }
  @views[@selected.find(kinds) else panic("these kinds were selected")]
}

// The first group of a side overwrites what `exposed` had.
simd fn add_exposed(
  edit exposed: [u32],
  is_first: Bool,
  interior: [u32],
  members: [u32],
  hiders: [u32],
) {
  require interior.size == exposed.size, members.size == exposed.size, hiders.size == exposed.size

  kept = if is_first { 0 } else { u32.max_value() }
  for number in 0..exposed.size / block_words {
    at = number * block_words
    (earlier, inside) = (block_at(exposed, at), block_at(interior, at))
    (drawn, hidden) = (block_at(members, at), block_at(hiders, at))
    for k in 0..block_words {
      exposed[at + k] = (earlier[k] & kept) | (inside[k] & drawn[k] & ~hidden[k])
    }
  }
}

// Cells of one kind look alike, so this only compares looks where the kind changes. It also does at
// the end of a word, which `differences` can't see past.
simd fn keep_alike<Look: Owned + Equal>(
  edit faces: Faces,
  layout: Layout,
  codes: Codes,
  looks: [Look?],
  side: Side,
  blocks: [Size],
) {
  // A look such as NaN doesn't even match itself.
  always = if looks.any(look => look != look) { u32.max_value() } else { 0 }
  (along, across) = side.growth_directions()
  step: Size = layout.step(across)
  for start in blocks {
    keep_in_block(edit faces.joins_across, codes, looks, always, start, step, 0)
    if along == :plus_x {
      keep_in_block(edit faces.joins_along, codes, looks, always | (1 << 31), start, 0, 1)
    } else {
      keep_in_block(edit faces.joins_along, codes, looks, always, start, layout.y_step, 0)
    }
  }
}

inline fn keep_in_block<Look: Owned + Equal>(
  edit joins: [u32],
  codes: Codes,
  looks: [Look?],
  always: u32,
  start: Size,
  step: Size,
  shift: Bit,
) {
  var unsure = codes.differences(start, step, shift)
  joined = block_at(joins, start)
  for k in 0..block_words { unsure[k] = (unsure[k] | always) & joined[k] }
  each_bit(masks.bitmask_x16(k => unsure[k] != 0), k => each_bit(unsure[k], bit => {
    word = start + k
    next = codes.at(word + step + (bit + shift) / 32, (bit + shift) % 32)
    joins[word] ^= u32(Int(looks[codes.at(word, bit)] != looks[next])) << bit
  }))
}
