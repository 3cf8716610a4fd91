// Why each lump has one top cell, and what follows from being a coarse skin.

part of coarse

// The cell that beats all the others in a box.
pub spec fn top_of<Cell: Owned + Copy, Rank: Exact + Ordered>(
  cells: Volume<Cell>,
  box: Region,
  rank: fn(Cell) -> Rank,
) -> Point {
  opaque

  claim cells.region.has(result)
  claim if box.has(box.low) and cells.region.has(box.low) { is_top(result, cells, box, rank) }

  points = volume_of(cells.region, point => point).items
  prove every point: Point {
    if cells.region.has(point) { points.has(point) }
  }

  top_among(points, cells, box, rank)
}

spec fn top_among<Cell: Owned + Copy, Rank: Exact + Ordered>(
  points: [Point],
  cells: Volume<Cell>,
  box: Region,
  rank: fn(Cell) -> Rank,
) -> Point {
  claim cells.region.has(result)
  claim if box.has(box.low) and cells.region.has(box.low) {
    box.has(result) and every other in points {
      if box.has(other) and cells.region.has(other) and other != result {
        beats(result, rank(cells.item(result)), other, rank(cells.item(other)))
      }
    }
  }

  last = points.last()
    else return if cells.region.has(box.low) { box.low } else { cells.region.low }
  top = top_among(points[..points.size - 1], cells, box, rank)
  wins = box.has(last)
    and cells.region.has(last)
    and beats(last, rank(cells.item(last)), top, rank(cells.item(top)))
  if wins { last } else { top }
}

// Whether a cell beats those that the search of a box comes to before (x, y, z), and would win a
// tie with the rest.
spec fn leads<Cell: Owned + Copy, Rank: Exact + Ordered>(
  top: Point,
  cells: Volume<Cell>,
  box: Region,
  x: Int,
  y: Int,
  z: Int,
  rank: fn(Cell) -> Rank,
) -> Bool {
  box.has(top) and cells.region.has(top) and every other: Point {
    if box.has(other) and cells.region.has(other) and other != top {
      is_seen = other.y > y or (other.y == y and (other.z < z or (other.z == z and other.x < x)))
      if is_seen {
        beats(top, rank(cells.item(top)), other, rank(cells.item(other)))
      } else {
        beats(top, 0, other, 0)
      }
    }
  }
}

proof fn fewer_lumps_than_cells(lumps: Region, cells: Region) {
  require not lumps.is_empty(), cells.has(lumps.low), cells.has(lumps.high)
  claim exact_count(lumps) <= exact_count(cells)

  (width, most_width) = (lumps.high.x - lumps.low.x + 1, cells.high.x - cells.low.x + 1)
  (height, most_height) = (lumps.high.y - lumps.low.y + 1, cells.high.y - cells.low.y + 1)
  (depth, most_depth) = (lumps.high.z - lumps.low.z + 1, cells.high.z - cells.low.z + 1)
  product_grows(depth, height, most_depth, most_height)
  product_grows(depth * height, width, most_depth * most_height, most_width)
}

// At step 1, each lump and each patch is one cell.
pub proof fn skin_is_coarse_at_step_one<Cell: Owned + Copy + Equal, Look: Owned + Copy + Equal>(
  skin: List<Rectangle<Look>>,
  rules: Rules<Cell, Look>,
  cells: Volume<Cell>,
  cuts: Cuts,
  rank: fn(Cell) -> Int,
  limit: SpeckLimit,
) {
  require cuts.has_step(1), cells.region == cuts.region().with_border(), is_skin(skin, rules, cells)
  claim grid_of(rules, cells, cuts, rank, limit).has_skin(skin)

  grid = grid_of(rules, cells, cuts, rank, limit)
  step_one_cuts_nothing(cuts)
  prove every place: Point {
    if cuts.lumps().has(place) { grid.fillings.item(place) == cells.item(place) }
  }

  lumps_have_the_skin(skin, grid)
}

proof fn lumps_have_the_skin<Cell: Owned + Copy + Equal, Look: Owned + Copy + Equal>(
  skin: List<Rectangle<Look>>,
  grid: Grid<Cell, Look>,
) {
  require grid.cuts.has_step(1), is_skin(skin, grid.rules, grid.cells)
  require every place: Point {
    if grid.cuts.lumps().has(place) { grid.fillings.item(place) == grid.cells.item(place) }
  }

  claim grid.has_skin(skin)

  (rules, cells, lumps) = (grid.rules, grid.cells, grid.lumps())
  step_one_cuts_nothing(grid.cuts)
  prove lumps.region == cells.region
  prove every place: Point {
    if cells.region.has(place) {
      lumps.item(place).casts_shade == rules.casts_shade(cells.item(place))
    }
  }

  prove every place: Point, side: Side {
    if cells.region.surrounds(place) {
      lumps.item(place).faces[Int(side)]
        == if exposes(rules, cells, place, side) {
          rules.look(cells.item(place), side)
        } else {
          none
        }
    }
  }

  prove every place: Point, side: Side {
    exposes(lump_rules<Look>(), lumps, place, side) == exposes(rules, cells, place, side)
  }

  prove every place: Point, side: Side {
    if cells.region.surrounds(place) {
      plain_shading(lumps, place, side, lump_rules<Look>().casts_shade)
        == plain_shading(cells, place, side, rules.casts_shade)
    }
  } by {
    cases side
  }

  same_faces_have_the_skin(skin, rules, cells, lump_rules<Look>(), lumps)
  prove every at in 0..skin.size { grid.cuts.is_flat(skin[at].cells, skin[at].side) } by {
    faces_match(skin, rules, cells, at, skin[at].cells.low)
    faces_match(skin, rules, cells, at, skin[at].cells.high)
  }

  prove are_stretched(skin, skin, grid.cuts)
}

pub proof fn no_looks_need_no_rectangles<Cell: Owned + Copy + Equal, Look: Owned + Copy + Equal>(
  rules: Rules<Cell, Look>,
  cells: Volume<Cell>,
  cuts: Cuts,
  rank: fn(Cell) -> Int,
  limit: SpeckLimit,
) {
  require cells.region == cuts.region().with_border()
  require every cell: Point, side: Side {
    if cuts.region().has(cell) { rules.look(cells.item(cell), side) is none }
  }

  claim grid_of(rules, cells, cuts, rank, limit).has_skin([])

  grid = grid_of(rules, cells, cuts, rank, limit)
  prove every place: Point, side: Side { grid.exposed_look(place, side) is none }
  prove every place: Point, side: Side {
    not exposes(lump_rules<Look>(), grid.lumps(), place, side)
  }

  small = List<Rectangle<Look>>()
  prove is_skin(small, lump_rules<Look>(), grid.lumps()) and are_stretched([], small, cuts)
}

// A face is covered once if it's part of a lump's exposed face, and otherwise it isn't covered.
pub proof fn lump_faces_are_covered<Cell: Owned + Copy + Equal, Look: Owned + Copy + Equal>(
  skin: [Rectangle<Look>],
  grid: Grid<Cell, Look>,
  cell: Point,
  side: Side,
) {
  require grid.has_skin(skin)
  claim grid.is_drawn_right(skin, cell, side)

  prove every small: List<Rectangle<Look>> {
    if is_skin(small, lump_rules<Look>(), grid.lumps()) and are_stretched(skin, small, grid.cuts) {
      grid.is_drawn_right(skin, cell, side)
    }
  } by {
    stretching_covers_the_cells(skin, small, grid, cell, side)
  }
}

proof fn stretching_covers_the_cells<Cell: Owned + Copy + Equal, Look: Owned + Copy + Equal>(
  skin: [Rectangle<Look>],
  small: [Rectangle<Look>],
  grid: Grid<Cell, Look>,
  cell: Point,
  side: Side,
) {
  require is_skin(small, lump_rules<Look>(), grid.lumps()), are_stretched(skin, small, grid.cuts)
  claim grid.is_drawn_right(skin, cell, side)

  (rules, lumps, cuts) = (lump_rules<Look>(), grid.lumps(), grid.cuts)
  place = cuts.place_of(cell)
  prove every at in 0..small.size { cuts.is_flat(small[at].cells, small[at].side) } by {
    faces_match(small, rules, lumps, at, small[at].cells.low)
    faces_match(small, rules, lumps, at, small[at].cells.high)
  }

  is_outermost = cuts.is_outermost(cell, side)
  prove every at in 0..small.size {
    skin[at].covers(cell, side) == (is_outermost and small[at].covers(place, side))
  }

  prove exposes(rules, lumps, place, side) == (grid.exposed_look(place, side) is not none)
  prove skin.count(rectangle => rectangle.covers(cell, side))
    == if is_outermost { small.count(rectangle => rectangle.covers(place, side)) } else { 0 }

  prove every at in 0..skin.size {
    if skin[at].covers(cell, side) { grid.gives(place, skin[at]) }
  } by {
    faces_match(small, rules, lumps, at, place)
  }
}

pub proof fn there_is_one_coarse_skin<Cell: Owned + Copy + Equal, Look: Owned + Copy + Equal>(
  a: [Rectangle<Look>],
  b: [Rectangle<Look>],
  grid: Grid<Cell, Look>,
) {
  require grid.has_skin(a), grid.has_skin(b)
  claim a == b

  prove every small: List<Rectangle<Look>>, other: List<Rectangle<Look>> {
    if is_skin(small, lump_rules<Look>(), grid.lumps())
        and is_skin(other, lump_rules<Look>(), grid.lumps()) {
      small == other
    }
  } by {
    there_is_one_skin(small, other, lump_rules<Look>(), grid.lumps())
  }
}
