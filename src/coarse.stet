// Skins a region coarsely, by giving the mesher one cell for each lump and each patch.

import ./cuts { Cuts, Step }
import ./rectangle { Rectangle }
import ./rules { Rules }
import ./scan { skin_of }
import ./space { Point, Region, Side }
import ./volume { Volume, index_of }

pub data InvalidStep { step: Int }

InvalidStep is Shown {
  fn text(self) -> Text { "a step has to be 1 or more, but {@step} was given" }
}

pub fn check_step(step: Int) -> Step fails InvalidStep {
  Step.of(step) else fail InvalidStep { step }
}

// What the user's rules say of a lump or a patch: the look of each exposed face, by side, and
// whether it casts shade. The mesher gets these answers, since rules that asked the user's for it
// would have to own a copy of all their tables.
pub data Lump<Look: Owned + Copy + Equal> { faces: [Look?; 6], casts_shade: Bool }

fn lump_rules<Look: Owned + Copy + Equal>() -> Rules<Lump<Look>, Look> {
  Rules { look: face_of, hides: hides_nothing, casts_shade: is_shady }
}

// A program that never calls for a coarse skin has its claims proved for integers, which takes some
// rules of that type.
pub fn integer_lump_rules() -> Rules<Lump<Int>, Int> { lump_rules<Int>() }

fn face_of<Look: Owned + Copy + Equal>(lump: Lump<Look>, side: Side) -> Look? {
  lump.faces[Int(side)]
}

fn hides_nothing<Look: Owned + Copy + Equal>(
  _next: Lump<Look>,
  _lump: Lump<Look>,
  _side: Side,
) -> Bool {
  false
}

fn is_shady<Look: Owned + Copy + Equal>(lump: Lump<Look>) -> Bool { lump.casts_shade }

pub fn coarse_skin_of<Cell: Owned + Copy + Equal, Look: Owned + Copy + Equal>(
  rules: Rules<Cell, Look>,
  region: Region,
  cells: Volume<Cell>,
  step: Step,
  rank: fn(Cell) -> Int,
) -> List<Rectangle<Look>> {
  require not region.is_empty(), cells.region == region.with_border()

  cuts = Cuts(region, step)
  (inside, around) = (cuts.lumps(), cuts.lumps().with_border())
  fillings = Volume.new(inside, inside.map(place => top_cell(cells, cuts.cells_at(place), rank)))
  grid = Grid { rules, cells, cuts, fillings }
  lumps = Volume.new(around, around.map(place => grid.lump_at(place)))

  var skin = skin_of(lump_rules<Look>(), inside, lumps)
  for edit rectangle in skin {
    rectangle.cells = cuts.outer_layer(rectangle.cells, rectangle.side)
  }

  skin
}

// Finds a box's highest-ranked cell. The loops go in the order that settles a tie.
inline fn top_cell<Cell: Owned + Copy + Equal>(
  cells: Volume<Cell>,
  box: Region,
  rank: fn(Cell) -> Int,
) -> Cell {
  Region { low, high } = box
  var top = copy cells.at(Point { ..low, y: high.y })
  var top_rank = rank(top)
  for y in reverse low.y..high.y + 1 {
    for z in low.z..high.z + 1 {
      first = index_of(cells.region, Point { ..low, y, z })
      for cell in cells.items[first..first + (high.x - low.x + 1)] {
        // Most cells are equal to the top one, and needn't be ranked.
        if cell != top and rank(cell) > top_rank { (top, top_rank) = (cell, rank(cell)) }
      }
    }
  }

  top
}

// Some cells that have been cut up. `fillings` has the cell that each lump counts as filled with.
type Grid<Cell: Owned + Copy + Equal, Look: Owned + Copy + Equal> {
  rules: read Rules<Cell, Look>,
  cells: read Volume<Cell>,
  cuts: Cuts,
  fillings: Volume<Cell>,
}

inline fn Grid.lump_at(self, place: Point) -> Lump<Look> {
  if not @fillings.region.has(place) {
    has_gap = @cuts.cells_at(place).any(point => not @rules.casts_shade(@cells.at(point)))
    return Lump { faces: [none; 6], casts_shade: not has_gap }
  }

  cell = @fillings.at(place)
  Lump {
    faces: [
      @face(place, cell, :minus_x),
      @face(place, cell, :plus_x),
      @face(place, cell, :minus_y),
      @face(place, cell, :plus_y),
      @face(place, cell, :minus_z),
      @face(place, cell, :plus_z),
    ],
    casts_shade: @rules.casts_shade(cell),
  }
}

// The look of one face of a lump that's filled with `cell`, if that face is exposed.
inline fn Grid.face(self, place: Point, cell: Cell, side: Side) -> Look? {
  look = try @rules.look(cell, side)
  next = place.step(side)
  is_exposed = if @fillings.region.has(next) {
    not @rules.hides(@fillings.at(next), cell, side)
  } else {
    @cuts.cells_at(next).any(point => not @rules.hides(@cells.at(point), cell, side))
  }

  if is_exposed { look } else { none }
}
