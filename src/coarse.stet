// Skins a region coarsely, by giving the mesher one cell for each lump and each patch.

import ./cuts { Cuts, Step }
import ./rectangle { Rectangle }
import ./rules { Rules }
import ./scan { skin_of }
import ./space { Point, Region, Side }
import ./volume { Volume }

pub data InvalidStep { step: Int }

InvalidStep is Shown {
  fn text(self) -> Text { "a step has to be 1 or more, but {@step} was given" }
}

pub fn check_step(step: Int) -> Step fails InvalidStep {
  Step.of(step) else fail InvalidStep { step }
}

// What the user's rules say of a lump or a patch: the look of each exposed face, by side, and
// whether it casts shade. The mesher gets these answers, since rules that asked the user's for it
// would have to own a copy of all their tables.
data Lump<Look: Owned + Copy + Equal> { faces: [Look?; 6], casts_shade: Bool }

fn lump_rules<Look: Owned + Copy + Equal>() -> Rules<Lump<Look>, Look> {
  Rules { look: face_of, hides: hides_nothing, casts_shade: is_shady }
}

fn face_of<Look: Owned + Copy + Equal>(lump: Lump<Look>, side: Side) -> Look? {
  lump.faces[Int(side)]
}

fn hides_nothing<Look: Owned + Copy + Equal>(
  _next: Lump<Look>,
  _lump: Lump<Look>,
  _side: Side,
) -> Bool {
  false
}

fn is_shady<Look: Owned + Copy + Equal>(lump: Lump<Look>) -> Bool { lump.casts_shade }

pub fn coarse_skin_of<Cell: Owned + Copy + Equal, Look: Owned + Copy + Equal>(
  rules: Rules<Cell, Look>,
  region: Region,
  cells: Volume<Cell>,
  step: Step,
  rank: fn(Cell) -> Int,
) -> List<Rectangle<Look>> {
  require not region.is_empty(), cells.region == region.with_border()

  cuts = Cuts(region, step)
  (inside, around) = (cuts.lumps(), cuts.lumps().with_border())
  fillings = Volume.new(
    inside,
    inside.map(place => copy cells.at(top_of(cells, cuts.cells_at(place), rank))),
  )
  lumps = Volume.new(around, around.map(place => lump_at(rules, cells, cuts, fillings, place)))

  var skin = skin_of(lump_rules<Look>(), inside, lumps)
  for edit rectangle in skin {
    rectangle.cells = cuts.outer_layer(rectangle.cells, rectangle.side)
  }

  skin
}

// Finds a box's highest-ranked cell. The loops go in the order that settles a tie.
fn top_of<Cell: Owned + Copy + Equal>(
  cells: Volume<Cell>,
  box: Region,
  rank: fn(Cell) -> Int,
) -> Point {
  Region { low, high } = box
  var top = Point { ..low, y: high.y }
  var top_rank = rank(cells.at(top))
  for y in reverse low.y..high.y + 1 {
    for z in low.z..high.z + 1 {
      for x in low.x..high.x + 1 {
        own_rank = rank(cells.at(Point(x, y, z)))
        if own_rank > top_rank { (top, top_rank) = (Point(x, y, z), own_rank) }
      }
    }
  }

  top
}

// `fillings` has the cell that each lump counts as filled with.
fn lump_at<Cell: Owned + Copy + Equal, Look: Owned + Copy + Equal>(
  rules: Rules<Cell, Look>,
  cells: Volume<Cell>,
  cuts: Cuts,
  fillings: Volume<Cell>,
  place: Point,
) -> Lump<Look> {
  var faces: [Look?; 6] = [none; 6]
  if not fillings.region.has(place) {
    has_gap = cuts.cells_at(place).any(point => not rules.casts_shade(cells.at(point)))
    return Lump { faces, casts_shade: not has_gap }
  }

  cell = fillings.at(place)
  for at, side in Side.all {
    look = rules.look(cell, side) else continue
    next = place.step(side)
    is_exposed = if fillings.region.has(next) {
      not rules.hides(fillings.at(next), cell, side)
    } else {
      cuts.cells_at(next).any(point => not rules.hides(cells.at(point), cell, side))
    }

    if is_exposed { faces[at] = look }
  }

  Lump { faces, casts_shade: rules.casts_shade(cell) }
}
