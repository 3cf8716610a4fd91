// Finds the exposed faces of a region by the user's rules, and has them shaded and merged.

import ./merge { Face, merge_side }
import ./rectangle { Rectangle }
import ./shading { shading_of }
import ./space { Point, Region, Side }
import ./volume { Volume }

// What the user's cells mean. Each function has to treat equal cells alike, since one call may
// stand for many cells.
pub data Rules<Cell: Owned + Copy + Equal, Look: Owned + Copy + Equal> {
  // How one side of a cell looks, or none if there's nothing to draw, as for air. Two faces look
  // alike if their looks are equal.
  look: fn(cell: Cell, side: Side) -> Look?,

  // Whether a cell's face on a side is hidden by the neighbor on that side.
  hides: fn(neighbor: Cell, cell: Cell, side: Side) -> Bool,

  // Whether a cell darkens the corners of the faces around it.
  casts_shade: fn(cell: Cell) -> Bool,
}

// Covers the exposed faces of a region's cells, for a program that stores the cells itself.
// `cell_at` is asked once about each cell of `region.with_border()`.
pub fn Rules.skin(self, region: Region, cell_at: fn(Point) -> Cell) -> List<Rectangle<Look>> {
  if region.is_empty() { return [] }
  around = region.with_border()
  skin_of(self, region, Volume.new(around, around.map(cell_at)))
}

pub fn skin_of<Cell: Owned + Copy + Equal, Look: Owned + Copy + Equal>(
  rules: Rules<Cell, Look>,
  region: Region,
  cells: Volume<Cell>,
) -> List<Rectangle<Look>> {
  require not region.is_empty(), cells.region == region.with_border()

  var skin = List<Rectangle<Look>>()
  var pending = Volume<Face<Look>?>.filled(region, none)
  for side in Side.all {
    exposed = exposed_cells(rules, region, cells, side)
    for cell in exposed {
      shading = shading_of(cells, cell, side, rules.casts_shade)
      pending.set(cell, rules.look(cells.at(cell), side).map(look => Face { look, shading }))
    }

    merge_side(edit pending, exposed, side, edit skin)
  }

  skin
}

// Lists the cells whose face on a side is exposed.
fn exposed_cells<Cell: Owned + Copy + Equal, Look: Owned + Copy + Equal>(
  rules: Rules<Cell, Look>,
  region: Region,
  cells: Volume<Cell>,
  side: Side,
) -> List<Point> {
  region.points().filter(cell => rules.is_exposed(cells.at(cell), cells.at(cell.step(side)), side))
}

fn Rules.is_exposed(self, cell: Cell, neighbor: Cell, side: Side) -> Bool {
  @look(cell, side) is not none and not @hides(neighbor, cell, side)
}
