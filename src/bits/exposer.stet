// Finds a palette's exposed faces, for whole groups of kinds at once.

part lemmas/exposer

import ../rules { Rules }
import ../space { Side }
import ../specs/scene { Scene }
import ./census { Census, is_kind_inside, is_kind_near }
import ./layout { Bit, block_at, block_words, is_set, step_back }
import ./mask { Views }
import ./palette { Code, Kinds, Palette }

// Some kinds that have a look on a side, and are hidden there by the same kinds.
pub data Group { side: Side, members: Kinds, hidden_by: Kinds }

pub spec fn is_of<Cell: Owned + Copy + Equal, Look: Owned + Copy + Equal>(
  palette: Palette<Cell>,
  scene: Scene<Cell, Look>,
) -> Bool {
  opaque

  claim if result { scene.is_valid() and scene.layout == palette.layout }

  scene.is_valid() and scene.layout == palette.layout and every word: Int, bit: Int {
    if palette.layout.touches(word, bit) { palette.holds(word, bit, scene.cell(word, bit)) }
  }
}

// Whether a list has, for each side in turn, each kind's look.
pub spec fn has_looks<Cell: Owned + Copy + Equal, Look: Owned + Copy + Equal>(
  looks: [Look?],
  rules: Rules<Cell, Look>,
  palette: Palette<Cell>,
) -> Bool {
  every side: Side {
    has_side_looks(looks, rules, palette, side, palette.kinds.size)
  }
}

pub spec fn has_side_looks<Cell: Owned + Copy + Equal, Look: Owned + Copy + Equal>(
  looks: [Look?],
  rules: Rules<Cell, Look>,
  palette: Palette<Cell>,
  side: Side,
  count: Int,
) -> Bool {
  first = Int(side) * palette.kinds.size
  0 <= first
    and first + count <= looks.size
    and every code in 0..count { looks[first + code] == look_of(rules, palette, code, side) }
}

pub spec fn are_groups<Cell: Owned + Copy + Equal, Look: Owned + Copy + Equal>(
  groups: [Group],
  rules: Rules<Cell, Look>,
  palette: Palette<Cell>,
) -> Bool {
  opaque
  are_groups_to(groups, rules, palette, 6, 0)
}

// Leaves out the kinds that every neighbor hides.
pub fn groups_of<Cell: Owned + Copy + Equal, Look: Owned + Copy + Equal>(
  rules: Rules<Cell, Look>,
  palette: Palette<Cell>,
  census: Census,
  looks: [Look?],
) -> List<Group> {
  spec is_ready = census.is_of(palette) and has_looks(looks, rules, palette)

  claim if is_ready { are_groups(result, rules, palette) }

  var groups = List<Group>()
  for at, side in Side.all {
    invariant if is_ready { are_groups_to(groups, rules, palette, at, 0) }

    first = groups.size
    for code, kind in palette.kinds {
      invariant if is_ready { are_groups_to(groups, rules, palette, at, code) }

      if looks[at * palette.kinds.size + code] is none { continue }

      hidden_by = palette.kinds_where(census.near, neighbor => rules.hides(neighbor, kind, side))

      if hidden_by == census.near {
        prove if is_ready { is_never_seen(rules, palette, code, side) }
        continue
      }

      alone = Group { side, members: u32(1) << code, hidden_by }
      add_group(edit groups, first, alone, rules, palette)
    }
  }

  groups
}

// Adds its members to a group from `first` on that's hidden alike, if there is one.
inline fn add_group<Cell: Owned + Copy + Equal, Look: Owned + Copy + Equal>(
  edit groups: List<Group>,
  first: Size,
  added: Group,
  rules: Rules<Cell, Look>,
  palette: Palette<Cell>,
) {
  claim if is_group(added, rules, palette)
      and every group in old groups { is_group(group, rules, palette) } {
    every group in groups { is_group(group, rules, palette) }
  }

  claim every side: Side, code: Code {
    if has_member(old groups, code, side)
        or (side == added.side and has_bit32(added.members, code)) {
      has_member(groups, code, side)
    }
  }

  found = groups[first..].find_where(
    other => other.side == added.side and other.hidden_by == added.hidden_by
  )
  if found is some(at) { groups[first + at].members |= added.members } else { groups.push(added) }
}

// Finds the groups' exposed faces. They mostly ask for the same few sets of kinds, so it keeps
// those that it has selected. In many games, the kinds that cast shade are the only set that's
// needed.
pub type Exposer {
  interior: List<u32>,
  inside: Kinds,
  casters: Kinds,
  caster_views: read Views,
  selected: List<Kinds> = [],
  views: List<Views> = [],
}

// Arbitrary rules can ask for hundreds of sets, so they're forgotten once there are more than this.
const most_selected = 8

pub spec fn Exposer.is_for<Cell: Owned + Copy + Equal>(self, palette: Palette<Cell>) -> Bool {
  opaque
  (every word: Int, bit: Bit {
    is_set(@interior, word, bit) == palette.layout.has(word, bit)
  })
    and (every code: Code { has_bit32(@inside, code) == is_kind_inside(palette, code) })
    and are_views_of(@caster_views, palette, @casters)
    and @selected.size == @views.size
    and every at in 0..@views.size { are_views_of(@views[at], palette, @selected[at]) }
}

pub fn Exposer.new<Cell: Owned + Copy + Equal>(
  palette: Palette<Cell>,
  census: Census,
  casters: Kinds,
  caster_views: Views,
) -> Exposer {
  claim if census.is_of(palette)
      and caster_views.layout == palette.layout
      and palette.selects(caster_views.mask, casters) {
    result.is_for(palette)
  }

  Exposer { interior: palette.layout.interior(), inside: census.inside, casters, caster_views }
}

// Writes the bits of a side's exposed faces, over those of the last side.
pub fn Exposer.expose<Cell: Owned + Copy + Equal, Look: Owned + Copy + Equal>(
  edit self,
  palette: Palette<Cell>,
  groups: [Group],
  side: Side,
  edit pending: [u32],
  scene: ProofOnly<Scene<Cell, Look>>,
) {
  spec is_ready = (old self).is_for(palette)
    and is_of(palette, scene)
    and are_groups(groups, scene.rules, palette)
    and every word: Int, bit: Bit {
      if is_set(old pending, word, bit) { word < palette.layout.word_count }
    }

  claim if is_ready { @is_for(palette) and scene.has_faces(pending, side) }

  count = palette.layout.word_count
  var is_first = true
  for at, group in groups {
    invariant if is_ready { @is_for(palette) }
    invariant every word in count..pending.size { pending[word] == (old pending)[word] }
    invariant is_first == every done in groups[..at] { done.side != side }
    invariant every word in 0..count {
      every bit: Bit {
        if is_ready and not is_first {
          is_set(pending, word, bit)
            == (scene.exposes(side, word, bit)
              and has_member(groups[..at], palette.code_at(word, bit), side))
        }
      }
    }

    if group.side != side { continue }
    @expose_group(palette, group, is_first, edit pending[..count], scene)

    is_first = false
  }

  if is_first { pending[..count].fill(0) }
  prove every word: Int, bit: Bit {
    if is_ready and scene.exposes(side, word, bit) {
      has_member(groups, palette.code_at(word, bit), side)
    }
  } by {
    face_has_a_group(scene, palette, groups, side, word, bit)
  }
}

inline fn Exposer.expose_group<Cell: Owned + Copy + Equal, Look: Owned + Copy + Equal>(
  edit self,
  palette: Palette<Cell>,
  group: Group,
  is_first: Bool,
  edit exposed: [u32],
  scene: ProofOnly<Scene<Cell, Look>>,
) {
  spec is_ready =
    (old self).is_for(palette) and is_of(palette, scene) and is_group(group, scene.rules, palette)

  claim if is_ready { @is_for(palette) }
  claim every word: Int, bit: Bit {
    if is_ready {
      is_set(exposed, word, bit)
        == ((not is_first and is_set(old exposed, word, bit))
          or (scene.exposes(group.side, word, bit)
            and has_bit32(group.members, palette.code_at(word, bit))))
    }
  }

  if @selected.size > most_selected { (@selected, @views) = ([], []) }
  members = if group.members == @casters & @inside { @casters } else { group.members }
  own_at = @select(palette, members)
  hiders_at = @select(palette, group.hidden_by)
  (own_views, hider_views) = (@views_at(own_at), @views_at(hiders_at))
  prove if is_ready {
    are_views_of(own_views, palette, members)
      and are_views_of(hider_views, palette, group.hidden_by)
  }

  (own, hiders) = (own_views.own(), hider_views.toward(group.side))
  prove every word: Int, bit: Bit {
    if is_ready and palette.layout.has(word, bit) {
      (is_set(own, word, bit) and not is_set(hiders, word, bit))
        == (scene.exposes(group.side, word, bit)
          and has_bit32(group.members, palette.code_at(word, bit)))
    }
  } by {
    codes_decide(scene, palette, group.side, word, bit)
  }

  add_exposed(edit exposed, is_first, @interior, own, hiders)
}

// Returns where `views` has these kinds, or none if they're the casters.
fn Exposer.select<Cell: Owned + Copy + Equal>(
  edit self,
  palette: Palette<Cell>,
  kinds: Kinds,
) -> Size? {
  claim if (old self).is_for(palette) { @is_for(palette) }
  claim (old @selected).is_prefix_of(@selected)
  claim if result is some(at) { @selected.get(at) == kinds } else { kinds == @casters }

  if kinds == @casters { return none }
  if @selected.find(kinds) is some(at) { return at }
  @selected.push(kinds)
  @views.push(Views(palette.layout, palette.select(kinds)))
  @selected.size - 1
}

fn Exposer.views_at(self, position: Size?) -> read Views {
  if position is some(at) { @views[at] } else { @caster_views }
}

// The first group of a side overwrites what `exposed` had.
simd fn add_exposed(
  edit exposed: [u32],
  is_first: Bool,
  interior: [u32],
  members: [u32],
  hiders: [u32],
) {
  require interior.size == exposed.size, members.size == exposed.size, hiders.size == exposed.size
  require exposed.size % block_words == 0
  claim every word: Int, bit: Bit {
    is_set(exposed, word, bit)
      == ((not is_first and is_set(old exposed, word, bit))
        or (is_set(interior, word, bit)
          and is_set(members, word, bit)
          and not is_set(hiders, word, bit)))
  }

  kept = if is_first { 0 } else { u32.max_value() }
  for number in 0..exposed.size / block_words {
    at = number * block_words
    (earlier, inside) = (block_at(exposed, at), block_at(interior, at))
    (drawn, hidden) = (block_at(members, at), block_at(hiders, at))
    for k in 0..block_words {
      invariant every word in 0..exposed.size {
        exposed[word]
          == if word < at + k {
            ((old exposed)[word] & kept) | (interior[word] & members[word] & ~hiders[word])
          } else {
            (old exposed)[word]
          }
      }

      exposed[at + k] = (earlier[k] & kept) | (inside[k] & drawn[k] & ~hidden[k])
    }
  }
}
