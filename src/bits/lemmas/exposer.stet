// Why groups of kinds have just the exposed faces.

part of exposer

// A kind's look, if it's inside the chunk.
spec fn look_of<Cell: Owned + Copy + Equal, Look: Owned + Copy + Equal>(
  rules: Rules<Cell, Look>,
  palette: Palette<Cell>,
  code: Int,
  side: Side,
) -> Look? {
  if 0 <= code < palette.kinds.size and is_kind_inside(palette, code) {
    rules.look(palette.kinds[code], side)
  } else {
    none
  }
}

spec fn is_hidden<Cell: Owned + Copy + Equal, Look: Owned + Copy + Equal>(
  rules: Rules<Cell, Look>,
  palette: Palette<Cell>,
  neighbor: Int,
  code: Int,
  side: Side,
) -> Bool {
  0 <= neighbor < palette.kinds.size
    and 0 <= code < palette.kinds.size
    and rules.hides(palette.kinds[neighbor], palette.kinds[code], side)
}

spec fn is_group<Cell: Owned + Copy + Equal, Look: Owned + Copy + Equal>(
  group: Group,
  rules: Rules<Cell, Look>,
  palette: Palette<Cell>,
) -> Bool {
  opaque
  every code: Code {
    if has_bit32(group.members, code) {
      look_of(rules, palette, code, group.side) is not none and every neighbor: Code {
        if is_kind_near(palette, neighbor) {
          has_bit32(group.hidden_by, neighbor)
            == is_hidden(rules, palette, neighbor, code, group.side)
        }
      }
    }
  }
}

spec fn has_member(groups: [Group], code: Int, side: Side) -> Bool {
  any group in groups { group.side == side and has_bit32(group.members, code) }
}

spec fn is_never_seen<Cell: Owned + Copy + Equal, Look: Owned + Copy + Equal>(
  rules: Rules<Cell, Look>,
  palette: Palette<Cell>,
  code: Int,
  side: Side,
) -> Bool {
  opaque
  look_of(rules, palette, code, side) is none or every neighbor: Code {
    if is_kind_near(palette, neighbor) { is_hidden(rules, palette, neighbor, code, side) }
  }
}

// Whether some groups have each kind that could be seen, up to a side's number and a code.
spec fn are_groups_to<Cell: Owned + Copy + Equal, Look: Owned + Copy + Equal>(
  groups: [Group],
  rules: Rules<Cell, Look>,
  palette: Palette<Cell>,
  sides: Int,
  codes: Int,
) -> Bool {
  (every group in groups { is_group(group, rules, palette) }) and every side: Side, code: Code {
    if code < palette.kinds.size and (Int(side) < sides or (Int(side) == sides and code < codes)) {
      is_never_seen(rules, palette, code, side) or has_member(groups, code, side)
    }
  }
}

pub proof fn face_has_a_group<Cell: Owned + Copy + Equal, Look: Owned + Copy + Equal>(
  scene: Scene<Cell, Look>,
  palette: Palette<Cell>,
  groups: [Group],
  side: Side,
  word: Int,
  bit: Int,
) {
  claim if is_of(palette, scene)
      and are_groups(groups, scene.rules, palette)
      and scene.exposes(side, word, bit) {
    has_member(groups, palette.code_at(word, bit), side)
  }

  if not (is_of(palette, scene) and scene.exposes(side, word, bit)) { return }
  codes_decide(scene, palette, side, word, bit)
  prove not is_never_seen(scene.rules, palette, palette.code_at(word, bit), side)
}

proof fn codes_decide<Cell: Owned + Copy + Equal, Look: Owned + Copy + Equal>(
  scene: Scene<Cell, Look>,
  palette: Palette<Cell>,
  side: Side,
  word: Int,
  bit: Int,
) {
  spec (next_word, next_bit) = (word + palette.layout.step(side), bit + side.dx)
  spec (code, neighbor) = (palette.code_at(word, bit), palette.code_at(next_word, next_bit))

  require is_of(palette, scene), palette.layout.has(word, bit)

  claim palette.layout.touches(next_word, next_bit)
    and max(code, neighbor) < palette.kinds.size
    and is_kind_inside(palette, code)
    and is_kind_near(palette, neighbor)
  claim scene.exposes(side, word, bit)
    == (look_of(scene.rules, palette, code, side) is not none
      and not is_hidden(scene.rules, palette, neighbor, code, side))

  step_back(palette.layout, word)
  prove palette.holds(word, bit, scene.cell(word, bit))
    and palette.holds(next_word, next_bit, scene.cell(next_word, next_bit))
}

spec fn are_views_of<Cell: Owned + Copy + Equal>(
  views: Views,
  palette: Palette<Cell>,
  kinds: Kinds,
) -> Bool {
  opaque
  views.layout == palette.layout and palette.selects(views.mask, kinds)
}
