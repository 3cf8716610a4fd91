// How skins are put together, and why some cells have only one.

part of meaning

pub proof fn sides_add_up<Cell: Owned + Copy + Equal, Look: Owned + Copy + Equal>(
  earlier: [Rectangle<Look>],
  added: [Rectangle<Look>],
  rules: Rules<Cell, Look>,
  cells: Volume<Cell>,
  side: Side,
) {
  claim if skins_sides(earlier, rules, cells, 0, Int(side))
      and skins_sides(added, rules, cells, Int(side), Int(side) + 1) {
    skins_sides(earlier + added, rules, cells, 0, Int(side) + 1)
  }
}

// Cells that have no look can be left out, if they aren't next to those that are kept.
pub proof fn part_has_the_skin<Cell: Owned + Copy + Equal, Look: Owned + Copy + Equal>(
  skin: [Rectangle<Look>],
  rules: Rules<Cell, Look>,
  part: Volume<Cell>,
  whole: Volume<Cell>,
) {
  spec is_ready = is_skin(skin, rules, part)
    and is_part(part, whole)
    and every cell: Point, side: Side {
      if exposes(rules, whole, cell, side) { part.region.surrounds(cell) }
    }

  claim if is_ready { is_skin(skin, rules, whole) }

  if not is_ready { return }

  prove every cell: Point, side: Side {
    if part.region.surrounds(cell) {
      plain_shading(part, cell, side, rules.casts_shade)
        == plain_shading(whole, cell, side, rules.casts_shade)
    }
  } by {
    part_has_the_shading(rules, part, whole, cell, side)
  }
}

// A skin depends only on which faces are exposed, and on their looks and shading.
pub proof fn same_faces_have_the_skin<Cell: Owned + Copy + Equal, Other: Owned + Copy + Equal, Look: Owned + Copy + Equal>(
  skin: [Rectangle<Look>],
  rules: Rules<Cell, Look>,
  cells: Volume<Cell>,
  other_rules: Rules<Other, Look>,
  others: Volume<Other>,
) {
  require is_skin(skin, rules, cells), others.region == cells.region
  require every cell: Point, side: Side {
    exposes(other_rules, others, cell, side) == exposes(rules, cells, cell, side)
  }

  require every cell: Point, side: Side {
    if exposes(other_rules, others, cell, side) {
      other_rules.look(others.item(cell), side) == rules.look(cells.item(cell), side)
        and plain_shading(others, cell, side, other_rules.casts_shade)
          == plain_shading(cells, cell, side, rules.casts_shade)
    }
  }

  claim is_skin(skin, other_rules, others)

  prove every at in 0..skin.size {
    every cell: Point {
      if skin[at].cells.has(cell) {
        gives(other_rules, others, cell, skin[at].side, skin[at].look, skin[at].shading)
      }
    }
  }

  prove every rectangle in skin {
    if could_grow(other_rules, others, rectangle) { could_grow(rules, cells, rectangle) }
  }
}

pub spec fn is_part<Cell: Owned + Copy + Equal>(part: Volume<Cell>, whole: Volume<Cell>) -> Bool {
  whole.region.has(part.region.low) and whole.region.has(part.region.high) and every cell: Point {
    if part.region.has(cell) { part.item(cell) == whole.item(cell) }
  }
}

proof fn part_has_the_shading<Cell: Owned + Copy + Equal, Look: Owned + Copy + Equal>(
  rules: Rules<Cell, Look>,
  part: Volume<Cell>,
  whole: Volume<Cell>,
  cell: Point,
  side: Side,
) {
  require is_part(part, whole), part.region.surrounds(cell)
  claim plain_shading(part, cell, side, rules.casts_shade)
      == plain_shading(whole, cell, side, rules.casts_shade) by {
    cases side
  }
}

pub proof fn no_two_could_be_one<Cell: Owned + Copy + Equal, Look: Owned + Copy + Equal>(
  skin: [Rectangle<Look>],
  rules: Rules<Cell, Look>,
  cells: Volume<Cell>,
  a: Int,
  b: Int,
) {
  require is_skin(skin, rules, cells), 0 <= a < skin.size, 0 <= b < skin.size
  claim not could_be_one(skin[a], skin[b])

  if not could_be_one(skin[a], skin[b]) { return }
  prove precedes(skin[min(a, b)], skin[max(a, b)])
  prove every cell: Point {
    if is_in_next_row(cell, skin[a].cells, skin[a].side) {
      exposes(rules, cells, cell, skin[a].side)
        and gives(rules, cells, cell, skin[a].side, skin[a].look, skin[a].shading)
    }
  } by {
    faces_match(skin, rules, cells, b, cell)
  }

  // No rectangle of a skin can do this.
  prove could_grow(rules, cells, skin[a])
}

pub proof fn there_is_one_skin<Cell: Owned + Copy + Equal, Look: Owned + Copy + Equal>(
  a: [Rectangle<Look>],
  b: [Rectangle<Look>],
  rules: Rules<Cell, Look>,
  cells: Volume<Cell>,
) {
  claim if is_skin(a, rules, cells) and is_skin(b, rules, cells) { a == b }

  if not (is_skin(a, rules, cells) and is_skin(b, rules, cells)) { return }
  count = min(a.size, b.size)
  skins_start_alike(a, b, rules, cells, count)
  if a.size > count { other_starts_no_later(a, b, rules, cells, count) }
  if b.size > count { other_starts_no_later(b, a, rules, cells, count) }
}

proof fn skins_start_alike<Cell: Owned + Copy + Equal, Look: Owned + Copy + Equal>(
  a: [Rectangle<Look>],
  b: [Rectangle<Look>],
  rules: Rules<Cell, Look>,
  cells: Volume<Cell>,
  count: Int,
) {
  require is_skin(a, rules, cells), is_skin(b, rules, cells), 0 <= count <= min(a.size, b.size)
  decreases count
  claim every at in 0..count { a[at] == b[at] }

  if count == 0 { return }
  at = count - 1
  skins_start_alike(a, b, rules, cells, at)
  other_starts_no_later(a, b, rules, cells, at)
  other_starts_no_later(b, a, rules, cells, at)
  faces_match(a, rules, cells, at, a[at].cells.low)
  faces_match(b, rules, cells, at, a[at].cells.low)
  other_is_no_longer(a, b, rules, cells, at)
  other_is_no_longer(b, a, rules, cells, at)
  other_is_no_taller(a, b, rules, cells, at)
  other_is_no_taller(b, a, rules, cells, at)
}

// The other skin covers this rectangle's first face too, and not with one that they share.
proof fn other_starts_no_later<Cell: Owned + Copy + Equal, Look: Owned + Copy + Equal>(
  own: [Rectangle<Look>],
  other: [Rectangle<Look>],
  rules: Rules<Cell, Look>,
  cells: Volume<Cell>,
  at: Int,
) {
  require is_skin(own, rules, cells), is_skin(other, rules, cells)
  require 0 <= at < own.size,
    at <= other.size,
    every shared in 0..at { own[shared] == other[shared] }
  claim at < other.size and Int(other[at].side) <= Int(own[at].side)
  claim if other[at].side == own[at].side {
    start = other[at].cells.low
    not own[at].cells.low.is_before(start.x, start.y, start.z)
  }

  (cell, side) = (own[at].cells.low, own[at].side)
  faces_match(own, rules, cells, at, cell)
  found = position_over(other, rules, cells, cell, side)
  if found < at { covers_alone(own, rules, cells, found, at, cell, side) }
  if found > at { prove precedes(other[at], other[found]) }
}

// If it were longer, the face after this one's first row would have to start a matching rectangle.
proof fn other_is_no_longer<Cell: Owned + Copy + Equal, Look: Owned + Copy + Equal>(
  own: [Rectangle<Look>],
  other: [Rectangle<Look>],
  rules: Rules<Cell, Look>,
  cells: Volume<Cell>,
  at: Int,
) {
  require is_skin(own, rules, cells), is_skin(other, rules, cells)
  require 0 <= at < min(own.size, other.size),
    every shared in 0..at { own[shared] == other[shared] }
  require start_alike(own[at], other[at])
  claim spot_of(other[at].cells.high, own[at].side).along
    <= spot_of(own[at].cells.high, own[at].side).along

  Rectangle { side, cells: Region { low, high }, .. } = own[at]
  if spot_of(other[at].cells.high, side).along <= spot_of(high, side).along { return }

  next = if side is :minus_x | :plus_x {
    Point { ..low, y: high.y + 1 }
  } else {
    Point { ..low, x: high.x + 1 }
  }

  faces_match(own, rules, cells, at, low)
  faces_match(other, rules, cells, at, next)
  found = position_over(own, rules, cells, next, side)
  faces_match(own, rules, cells, found, next)
  if found < at { covers_alone(other, rules, cells, found, at, next, side) }
  if found > at {
    prove precedes(own[at], own[found])
    covers_alone(own, rules, cells, at, found, own[found].cells.low, side)
  }
}

proof fn other_is_no_taller<Cell: Owned + Copy + Equal, Look: Owned + Copy + Equal>(
  own: [Rectangle<Look>],
  other: [Rectangle<Look>],
  rules: Rules<Cell, Look>,
  cells: Volume<Cell>,
  at: Int,
) {
  require is_skin(own, rules, cells), is_skin(other, rules, cells)
  require 0 <= at < min(own.size, other.size), start_alike(own[at], other[at])
  require spot_of(other[at].cells.high, own[at].side).along
    == spot_of(own[at].cells.high, own[at].side).along
  claim spot_of(other[at].cells.high, own[at].side).across
    <= spot_of(own[at].cells.high, own[at].side).across

  side = own[at].side
  if spot_of(other[at].cells.high, side).across <= spot_of(own[at].cells.high, side).across {
    return
  }

  prove every cell: Point {
    if is_in_next_row(cell, own[at].cells, side) {
      exposes(rules, cells, cell, side)
        and gives(rules, cells, cell, side, own[at].look, own[at].shading)
    }
  }
}

spec fn start_alike<Look: Owned + Copy + Equal>(a: Rectangle<Look>, b: Rectangle<Look>) -> Bool {
  a.side == b.side and a.cells.low == b.cells.low and a.look == b.look and a.shading == b.shading
}

pub proof fn faces_match<Cell: Owned + Copy + Equal, Look: Owned + Copy + Equal>(
  skin: [Rectangle<Look>],
  rules: Rules<Cell, Look>,
  cells: Volume<Cell>,
  at: Int,
  cell: Point,
) {
  require is_skin(skin, rules, cells), 0 <= at < skin.size
  claim skin[at].cells.is_one_thick(skin[at].side)
  claim if skin[at].cells.has(cell) {
    exposes(rules, cells, cell, skin[at].side)
      and gives(rules, cells, cell, skin[at].side, skin[at].look, skin[at].shading)
  }

  side = skin[at].side
  prove skin.count(rectangle => rectangle.covers(cell, side))
    == Int(exposes(rules, cells, cell, side))
}

// Which rectangle covers an exposed face.
spec fn position_over<Cell: Owned + Copy + Equal, Look: Owned + Copy + Equal>(
  skin: [Rectangle<Look>],
  rules: Rules<Cell, Look>,
  cells: Volume<Cell>,
  cell: Point,
  side: Side,
) -> Int {
  opaque

  claim if is_skin(skin, rules, cells) and exposes(rules, cells, cell, side) {
    0 <= result < skin.size and skin[result].covers(cell, side)
  }

  prove if is_skin(skin, rules, cells) {
    skin.count(rectangle => rectangle.covers(cell, side)) == Int(exposes(rules, cells, cell, side))
  }

  skin.find_where(rectangle => rectangle.covers(cell, side)) else 0
}

proof fn covers_alone<Cell: Owned + Copy + Equal, Look: Owned + Copy + Equal>(
  skin: [Rectangle<Look>],
  rules: Rules<Cell, Look>,
  cells: Volume<Cell>,
  earlier: Int,
  later: Int,
  cell: Point,
  side: Side,
) {
  require is_skin(skin, rules, cells), 0 <= earlier < later < skin.size
  claim not (skin[earlier].covers(cell, side) and skin[later].covers(cell, side))
}
