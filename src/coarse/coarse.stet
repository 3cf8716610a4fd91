// Skins a region coarsely, by giving the mesher one cell for each lump and each patch.

part specs/coarse, lemmas/coarse

import ../bits/scan { skin_of }
import ../plain/corners { plain_shading }
import ../rectangle { Rectangle }
import ../rules { Rules }
import ../space { Point, Region, Side }
import ../specs/meaning {
  exposes, faces_match, is_skin, is_visible, same_faces_have_the_skin, there_is_one_skin,
}
import ../volume { Volume, exact_count, index_of, same_cells_are_one_volume, volume_of }
import ./cuts { Cuts, Step, step_one_cuts_nothing }
import ./specks { SpeckLimit, are_stray, has_stray_specks }

pub data InvalidStep { step: Int }

InvalidStep is Shown {
  fn text(self) -> Text { "a step has to be 1 or more, but {@step} was given" }
}

pub fn check_step(step: Int) -> Step fails InvalidStep {
  Step.of(step) else fail InvalidStep { step }
}

// What the user's rules say of a lump or a patch: the look of each exposed face, by side, and
// whether it casts shade. The mesher gets these answers, since rules that asked the user's for it
// would have to own a copy of all their tables.
pub data Lump<Look: Owned + Copy + Equal> { faces: [Look?; 6], casts_shade: Bool }

pub fn lump_rules<Look: Owned + Copy + Equal>() -> Rules<Lump<Look>, Look> {
  Rules { look: face_of, hides: hides_nothing, casts_shade: is_shady }
}

// A program that never calls for a coarse skin has its claims proved for integers, which takes some
// rules of that type.
pub fn integer_lump_rules() -> Rules<Lump<Int>, Int> { lump_rules<Int>() }

fn face_of<Look: Owned + Copy + Equal>(lump: Lump<Look>, side: Side) -> Look? {
  lump.faces[Int(side)]
}

fn hides_nothing<Look: Owned + Copy + Equal>(
  _next: Lump<Look>,
  _lump: Lump<Look>,
  _side: Side,
) -> Bool {
  false
}

fn is_shady<Look: Owned + Copy + Equal>(lump: Lump<Look>) -> Bool { lump.casts_shade }

// `cells` are those of the region that was cut, and of its border.
pub fn coarse_skin_of<Cell: Owned + Copy + Equal, Look: Owned + Copy + Equal>(
  rules: Rules<Cell, Look>,
  cells: Volume<Cell>,
  cuts: Cuts,
  rank: fn(Cell) -> Int,
  limit: SpeckLimit,
) -> List<Rectangle<Look>> {
  require cells.region == cuts.region().with_border()
  claim grid_of(rules, cells, cuts, rank, limit).has_skin(result)

  var fillings = fillings_of(cells, cuts, rank)
  if limit > 0 {
    pass_over_specks(edit fillings, rules, cells, cuts, rank, limit)
  }

  prove every place: Point {
    if cuts.lumps().has(place) {
      fillings.item(place) == filling(rules, cells, cuts, place, rank, limit)
    }
  }

  grid = Grid { rules, cells, cuts, fillings }
  proof same_cells_are_one_volume(grid.fillings, grid_of(rules, cells, cuts, rank, limit).fillings)

  around = cuts.lumps().with_border()
  lumps = Volume.new(around, around.map(place => grid.lump_at(place)))
  prove every place: Point {
    if around.has(place) { grid.is_lump_at(lumps.item(place), place) }
  }

  proof same_cells_are_one_volume(lumps, grid.lumps())

  var skin = skin_of(lump_rules<Look>(), cuts.lumps(), lumps)
  spec small = skin
  for edit rectangle in skin {
    rectangle.cells = cuts.outer_layer(rectangle.cells, rectangle.side)
  }

  prove are_stretched(skin, small, cuts)
  skin
}

fn fillings_of<Cell: Owned + Copy + Equal>(
  cells: Volume<Cell>,
  cuts: Cuts,
  rank: fn(Cell) -> Int,
) -> Volume<Cell> {
  claim result.region == cuts.lumps()
  claim every place: Point {
    if result.region.has(place) {
      result.item(place) == cells.item(top_of(cells, cuts.cells_at(place), rank))
    }
  }

  Region { low, high } = cuts.lumps()
  var fillings = Volume.filled(cuts.lumps(), cells.at(low))
  for z in low.z..high.z + 1 {
    for y in low.y..high.y + 1 {
      for x in low.x..high.x + 1 {
        invariant fillings.region == cuts.lumps() and every place: Point {
          if fillings.region.has(place) and place.is_before(x, y, z) {
            fillings.item(place) == cells.item(top_of(cells, cuts.cells_at(place), rank))
          }
        }

        fillings.set(Point(x, y, z), top_cell(cells, cuts.cells_at(Point(x, y, z)), rank))
      }
    }
  }

  fillings
}

// Refills each lump that has stray specks. This is a pass of its own, so that a skin with no limit
// doesn't pay for it.
fn pass_over_specks<Cell: Owned + Copy + Equal, Look: Owned + Copy + Equal>(
  edit fillings: Volume<Cell>,
  rules: Rules<Cell, Look>,
  cells: Volume<Cell>,
  cuts: Cuts,
  rank: fn(Cell) -> Int,
  limit: SpeckLimit,
) {
  require cells.region == cuts.region().with_border(), fillings.region == cuts.lumps()
  claim fillings.region == cuts.lumps()
  claim every place: Point {
    if fillings.region.has(place) {
      fillings.item(place)
        == if are_stray(rules, cells, cuts.region(), cuts.cells_at(place), limit) {
          invisible_filling(rules, cells, cuts.cells_at(place), rank)
        } else {
          (old fillings).item(place)
        }
    }
  }

  Region { low, high } = cuts.lumps()
  for z in low.z..high.z + 1 {
    for y in low.y..high.y + 1 {
      for x in low.x..high.x + 1 {
        invariant fillings.region == cuts.lumps() and every place: Point {
          if fillings.region.has(place) {
            fillings.item(place)
              == if place.is_before(x, y, z)
                  and are_stray(rules, cells, cuts.region(), cuts.cells_at(place), limit) {
                    invisible_filling(rules, cells, cuts.cells_at(place), rank)
                  } else {
                    (old fillings).item(place)
                  }
          }
        }

        lump = cuts.cells_at(Point(x, y, z))
        if has_stray_specks(rules, cells, cuts.region(), lump, limit) {
          fillings.set(Point(x, y, z), top_invisible_cell(rules, cells, lump, rank))
        }
      }
    }
  }
}

// Returns the highest-ranked of a box's cells that aren't visible, if it has any.
fn top_invisible_cell<Cell: Owned + Copy + Equal, Look: Owned + Copy + Equal>(
  rules: Rules<Cell, Look>,
  cells: Volume<Cell>,
  box: Region,
  rank: fn(Cell) -> Int,
) -> Cell {
  require not box.is_empty(), cells.region.surrounds(box.low), cells.region.surrounds(box.high)
  claim result == invisible_filling(rules, cells, box, rank)

  prove every cell: Cell { rules.is_visible(cell) == is_visible(rules, cell) }
  top_cell(cells, box, cell => (not rules.is_visible(cell), rank(cell)))
}

// Returns a box's highest-ranked cell. The loops go in the order that settles a tie.
inline fn top_cell<Cell: Owned + Copy + Equal, Rank: Plain + Ordered>(
  cells: Volume<Cell>,
  box: Region,
  rank: fn(Cell) -> Rank,
) -> Cell {
  require not box.is_empty(), cells.region.surrounds(box.low), cells.region.surrounds(box.high)
  claim any point: Point {
    is_top(point, cells, box, rank) and result == cells.item(point)
  }

  Region { low, high } = box
  var top = copy cells.at(Point { ..low, y: high.y })
  var top_rank = rank(top)
  spec var found = Point { ..low, y: high.y }
  for y in reverse low.y..high.y + 1 {
    for z in low.z..high.z + 1 {
      invariant leads(found, cells, box, low.x, y, z, rank)

      first = index_of(cells.region, Point { ..low, y, z })
      for at, cell in cells.items[first..first + (high.x - low.x + 1)] {
        invariant top == cells.item(found) and top_rank == rank(top)
        invariant leads(found, cells, box, low.x + at, y, z, rank)

        // Most cells are equal to the top one, and needn't be ranked.
        if cell != top and rank(cell) > top_rank {
          (top, top_rank) = (cell, rank(cell))
          spec found = Point(low.x + at, y, z)
        }
      }
    }
  }

  top
}

// Some cells that have been cut up. `fillings` has the cell that each lump counts as filled with.
pub type Grid<Cell: Owned + Copy + Equal, Look: Owned + Copy + Equal> {
  rules: read Rules<Cell, Look>,
  pub readonly cells: read Volume<Cell>,
  pub readonly cuts: Cuts,
  pub readonly fillings: Volume<Cell>,
}
  claim @cells.region == @cuts.region().with_border() and @fillings.region == @cuts.lumps()

inline fn Grid.lump_at(self, place: Point) -> Lump<Look> {
  claim @is_lump_at(result, place)

  if not @fillings.region.has(place) {
    has_gap = @cuts.cells_at(place).any(point => not @rules.casts_shade(@cells.at(point)))
    return Lump { faces: [none; 6], casts_shade: not has_gap }
  }

  cell = @fillings.at(place)
  Lump {
    faces: [
      @face(place, cell, :minus_x),
      @face(place, cell, :plus_x),
      @face(place, cell, :minus_y),
      @face(place, cell, :plus_y),
      @face(place, cell, :minus_z),
      @face(place, cell, :plus_z),
    ],
    casts_shade: @rules.casts_shade(cell),
  }
}

// The look of one face of a lump that's filled with `cell`, if that face is exposed.
inline fn Grid.face(self, place: Point, cell: Cell, side: Side) -> Look? {
  require @fillings.region.has(place)
  claim if cell == @fillings.item(place) { result == @exposed_look(place, side) }

  look = try @rules.look(cell, side)
  next = place.step(side)
  is_exposed = if @fillings.region.has(next) {
    not @rules.hides(@fillings.at(next), cell, side)
  } else {
    @cuts.cells_at(next).any(point => not @rules.hides(@cells.at(point), cell, side))
  }

  if is_exposed { look } else { none }
}
